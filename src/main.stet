// COOKS=name:token,… [TILLS=name:token,…] soldout --listen HOST:PORT --menu FILE [--data DIR]
//
// A broker that turns a kitchen's shortages into notices for menu screens. README.md has the
// protocol.
import cli
import net
import semaphore
import settings
import system
import tasks
import server/listener
import server/saved_state
import ./board
import ./cooks
import ./latest
import ./memory/backlog { Backlog }
import ./memory/budget { Budget, Memory }
import ./memory/shared_board { Latest }
import ./menu { Menu }
import ./menu_file { MenuFile }
import ./orders
import ./protocol
import ./sauces
import ./state { database, State }
import ./talk
import ./tills { Turns }
import ./tokens { Tokens }

// The saved data is only changed for a connection that has signed in, as a till for an order or a
// cancel, and as a cook for anything else. The one exception is the notes that a start adds.
claim before cooks.Cook.publish_shortage inside talk.handle_connection { cooks.sign_in returned _ }
claim before cooks.Cook.publish_return inside talk.handle_connection { cooks.sign_in returned _ }
claim before cooks.Cook.publish_count inside talk.handle_connection { cooks.sign_in returned _ }
claim before tills.Till.place_order inside talk.handle_connection { tills.sign_in returned _ }
claim before tills.Till.cancel_order inside talk.handle_connection { tills.sign_in returned _ }

claim never uses saved_state.Database.change except [
  cooks.Cook.publish_shortage,
  cooks.Cook.publish_return,
  cooks.Cook.publish_count,
  tills.Till.place_order,
  tills.Till.cancel_order,
  sauces.save_missing_notes,
]

// Client.respond's claims tie each of those changes to the request for it.
claim never uses cooks.Cook.publish_shortage except [talk.Client.respond]
claim never uses cooks.Cook.publish_return except [talk.Client.respond]
claim never uses cooks.Cook.publish_count except [talk.Client.respond]
claim never uses tills.Till.place_order except [talk.Client.respond]
claim never uses tills.Till.cancel_order except [talk.Client.respond]

// Portions are only taken, and orders only remembered, under `orders.place`'s claims.
claim never uses State.take_portions except [orders.place]
claim never uses State.remember except [orders.place]

// They're only given back, and orders only cancelled, under `orders.cancel`'s.
claim never uses State.give_back except [orders.cancel]
claim never uses State.mark_cancelled except [orders.cancel]
claim never uses orders.cancel except [tills.Till.cancel_order]

// Everything that's out or counted is on the menu that's being served. These claims cover what was
// saved before the start, and Cook's cover what's added afterward.
claim before run_listener(_, menu, _) { check_saved_names(menu) returned _ }
claim never uses listener.serve except [run_listener]

// A start changes nothing, and doesn't listen, until it has found room to serve the kitchen.
claim before sauces.save_missing_notes { budget.check_room_to_serve returned _ }

// No sauce is served before it has a note.
claim before run_listener(_, menu, _) { sauces.save_missing_notes(menu) returned _ }

// Every board is made from the saved shortages, counts and notes.
claim never uses board.Board.new except [latest.current_board]

// A board takes megabytes on a large menu, so a connection only makes or keeps one once it has
// asked to subscribe. Otherwise every till in a rush would keep its own.
claim before latest.current_board inside talk.handle_connection {
  protocol.parse returned :subscribe(_)
}

data Options is cli.Cli {
  listen: net.Address,  // where cooks, tills and screens connect
  menu: cli.File,       // the recipes, in JSON
  data: cli.File?,      // the folder for shortages, counts, notes and orders (data by default)
}

fn read_menu(path: Path) -> Menu {
  settings.json_file<MenuFile>(path, menu_file.max_bytes).to_menu() catch menu_file.Mistake(e) {
    fail settings.invalid("--menu", "has a mistake: {e}")
  }
}

// A name that has left the menu may only have been changed, and its dishes would then come back.
fn check_saved_names(menu: Menu) {
  claim any saved_state.Database<State>.state(_) returned saved {
    succeeds == saved.is_covered_by(menu)
  }

  state = database.state()
  lost_shortages = state.lost_shortages(menu)
  lost_counts = state.lost_counts(menu)
  if lost_shortages.is_empty() and lost_counts.is_empty() { return }

  // Each name has a line of its own, since the log cuts off a long value.
  for name in lost_shortages {
    Log.line("out, but not an ingredient or a sauce in the menu file: {name}")
  }

  for name in lost_counts {
    Log.line("counted, but not an ingredient or a sauce in the menu file: {name}")
  }

  fail settings.invalid(
    "--menu",
    "lacks the names above. Keep each in the file until a cook has sent BACK for it. To rename one, follow the steps in README.md, or screens will be told that it's back",
  )
}

fn run_listener(address: net.Address, menu: Menu, tokens: Tokens) {
  has_listened = listener.serve(
    address.host,
    address.port,
    talk.options(),
    port => Console.line("listening on {address.line_with_port(port)}"),
    connection => talk.handle_connection(edit connection, menu, tokens),
    talk.send_goodbye,
  )
  if not has_listened { tasks.quit(1) }
}

// The exit code is 2 for a bad setting or menu, a menu that lacks a shortage or a count, or too
// little memory. It's 3 if the data is in use, 4 if it's damaged, and 1 for any other failure.
pub fn main() {
  system.private_file_modes()  // so that this machine's other users can't read what it saves
  options = cli.read<Options>("soldout")
  menu = read_menu(options.menu.path())
  tokens = tokens.from_env()
  memory = Budget(menu)
  turns = memory.till_turns()
  data: Path = options.data?.path() else "data"
  with saved_state.Store = database.open_in(data),
      Latest = shared_board.Cache(),
      Backlog = backlog.Writes(),
      Memory = take memory,
      Turns = semaphore.Semaphore(turns) {
    check_saved_names(menu)
    budget.check_room_to_serve()
    sauces.save_missing_notes(menu)
    database.upkeep().run(() => run_listener(options.listen, menu, tokens))
  }
}
