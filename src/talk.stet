// Handles one connection. A shortage or a return gets its reply only once it's on disk.
import error
import net
import server/listener
import server/rules
import ./menu { Menu }
import ./name { Name }
import ./protocol { Refusal, Request }
import ./state { database, Shortage }

const max_line_size = 4_096

pub const options: listener.Options = listener.Options {
  request_read_timeout: 30s,
  shutdown_timeout: 4s,
  files_per_connection: 0,
}

pub fn handle_connection(edit connection: listener.Connection, menu: Menu) {
  loop {
    connection.mark_idle()  // A shutdown doesn't wait for a connection that is between requests.
    line = connection.read_line(max_line_size)
    reply = respond(menu, protocol.parse(line)) catch e {
      match e {
        // The client may be speaking another protocol, so its later lines mustn't run as commands.
        Refusal(:unknown) => return connection.send(Refusal.unknown.line())
        Refusal(refusal) => refusal.line()
        error.Error(failure) => {
          Log.line("can't save a change: {failure}")
          "ERR down\n"
        }
      }
    }

    connection.send(reply)
  }
}

fn respond(menu: Menu, request: Request) -> Text {
  match request {
    :out(names) => publish_shortage(menu, names)
    :back(names) => publish_return(menu, names)
    :shortages => return list_shortages() + "OK\n"
  }

  "OK\n"
}

fn publish_shortage(menu: Menu, names: [Name]) {
  for name in names {
    if not menu.has_item(name) { fail Refusal.missing(name) }
  }

  database.change(rules.no_caller(), (state, tx) => {
    state.run_out(names, Shortage { since: tx.now })
  })
}

fn publish_return(menu: Menu, names: [Name]) {
  // A shortage that was saved under an earlier menu can still be ended.
  for name in names {
    if not menu.has_item(name) and not database.state().shortages.has(name) {
      fail Refusal.missing(name)
    }
  }

  database.change(rules.no_caller(), (state, _) => state.bring_back(names))
}

fn list_shortages() -> Text {
  var lines = ""
  for row in database.state().shortages.all() {
    lines.add("SHORT {row.key()} {row.value().since}\n")
  }

  lines
}

pub fn send_goodbye(socket: net.Conn, reason: listener.EndReason) {
  match reason {
    :full => _ = Net.write(socket, "ERR full\n")
    :too_long => _ = Net.write(socket, "ERR too-long\n")
    :draining | :idle | :stopped(_) | :closed | :aborted => {}
  }
}
