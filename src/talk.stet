// Handles one connection. A shortage or a return gets its reply only once it's on disk.
import error
import net
import server/listener
import server/rules
import ./board { Topic }
import ./menu { Menu }
import ./name { Name }
import ./protocol { Refusal, Request }
import ./screen { Screen }
import ./state { database, Shortage }

const max_line_size = 4_096

pub const options: listener.Options = listener.Options {
  read_timeout: 30s,
  request_read_timeout: 30s,
  shutdown_timeout: 4s,
  files_per_connection: 0,
}

pub fn handle_connection(edit connection: listener.Connection, menu: Menu) {
  var screen = Screen(menu)
  loop {
    line = wait_for_line(edit connection, edit screen, menu)
    reply = respond(edit connection, edit screen, menu, protocol.parse(line)) catch e {
      match e {
        // The client may be speaking another protocol, so its later lines mustn't run as commands.
        Refusal(:unknown) => return connection.send(Refusal.unknown.line())
        Refusal(refusal) => refusal.line()
        listener.EndReason(reason) => fail reason
        error.Error(failure) => {
          Log.line("can't save a change: {failure}")
          "ERR down\n"
        }
      }
    }

    // A client that has a reply has also heard of all that was confirmed before its request.
    screen.catch_up(edit connection, menu)
    connection.send(reply)
  }
}

// Sends the screen its notices until a request arrives.
fn wait_for_line(
  edit connection: listener.Connection,
  edit screen: Screen,
  menu: Menu,
) -> List<u8> {
  // A screen may only listen. TCP keepalive drops one that has died.
  connection.idle_timeout = if screen.is_subscribed() { forever } else { options.idle_timeout }
  loop {
    known = screen.revision()
    news = database.watch(state => state.revision != known) catch e {
      Log.line("can't watch the shortages: {e}")
      fail listener.EndReason.aborted
    }

    connection.mark_idle()  // A shutdown doesn't wait for a connection that is between requests.
    if connection.read_line_or(max_line_size, news.key, () => news.is_due()) is some(line) {
      return line
    }

    screen.catch_up(edit connection, menu)
  }
}

fn respond(
  edit connection: listener.Connection,
  edit screen: Screen,
  menu: Menu,
  request: Request,
) -> Text {
  match request {
    :out(names) => publish_shortage(menu, names)
    :back(names) => publish_return(menu, names)
    :shortages => return list_shortages() + "OK\n"
    :subscribe(topic) => {
      check_topic(menu, topic)
      screen.subscribe(edit connection, menu, topic)
    }
    :unsubscribe(topic) => {
      check_topic(menu, topic)
      screen.unsubscribe(topic)
    }
    :ping => {}
  }

  "OK\n"
}

fn check_topic(menu: Menu, topic: Topic) {
  if not topic.is_on(menu) { fail Refusal.missing(protocol.topic_word(topic)) }
}

fn publish_shortage(menu: Menu, names: [Name]) {
  for name in names {
    if not menu.has_item(name) { fail Refusal.missing(name) }
  }

  database.change(rules.no_caller(), (state, tx) => {
    state.run_out(names, Shortage { since: tx.now })
  })
}

fn publish_return(menu: Menu, names: [Name]) {
  // A shortage that was saved under an earlier menu can still be ended.
  for name in names {
    if not menu.has_item(name) and not database.state().shortages.has(name) {
      fail Refusal.missing(name)
    }
  }

  database.change(rules.no_caller(), (state, _) => state.bring_back(names))
}

fn list_shortages() -> Text {
  var lines = ""
  for row in database.state().shortages.all() {
    lines.add("SHORT {row.key()} {row.value().since}\n")
  }

  lines
}

pub fn send_goodbye(socket: net.Conn, reason: listener.EndReason) {
  match reason {
    :full => _ = Net.write(socket, "ERR full\n")
    :too_long => _ = Net.write(socket, "ERR too-long\n")
    :draining | :idle | :stopped(_) | :closed | :aborted => {}
  }
}
