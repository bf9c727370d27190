// Handles one connection. A change gets its reply only once it's on disk.
import error
import net
import server/listener
import ./board { Topic }
import ./cooks { Cook }
import ./memory/backlog
import ./memory/shared_board { SharedBoard }
import ./menu { Menu }
import ./portions { Counts }
import ./protocol { max_line_size, Refusal, Request }
import ./screen { Screen }
import ./state { database }
import ./tills { Till }
import ./tokens { Tokens }

const base_options: listener.Options = listener.Options {
  read_timeout: 30s,
  request_read_timeout: 30s,
  shutdown_timeout: 4s,
  files_per_connection: 0,
  memory_per_connection: 64 << 10,
}

// By default, one device on the restaurant's own network could take every place and shut the cooks
// out. With a limit of half, the listener also keeps the last places for devices that have few.
pub fn options() -> listener.Options {
  listener.Options {
    ..base_options,
    max_per_address: base_options.effective_max_connections().ceil_div(2),
  }
}

// What a client has set up on its connection. One that has signed in may subscribe too. It has
// a screen only while it's subscribed to something.
type Client { screen: Screen? = none, cook: Cook? = none, till: Till? = none }

pub fn handle_connection(edit connection: listener.Connection, menu: Menu, tokens: Tokens) {
  var client = Client {}
  loop {
    line = client.wait_for_line(edit connection, menu)
    reply = client.respond(edit connection, menu, tokens, protocol.parse(line)) catch e {
      match e {
        Refusal(refusal) if refusal.ends_connection() => return connection.send(refusal.line())
        Refusal(refusal) => refusal.line()
        listener.EndReason(reason) => fail reason
        error.Error(failure) => {
          Log.line("can't save a change: {failure}")
          "ERR down\n"
        }
      }
    }

    // A client that has a reply has also heard of all that was confirmed before its request.
    if edit client.screen is some(screen) { screen.catch_up(edit connection, menu) }
    backlog.while_holding(reply.size, client.boards(), () => connection.send(reply))
  }
}

fn Client.boards(self) -> List<Frozen<SharedBoard>> {
  if @screen is some(screen) { [screen.held_board()] } else { [] }
}

// Sends the screen its notices until a request arrives.
fn Client.wait_for_line(edit self, edit connection: listener.Connection, menu: Menu) -> List<u8> {
  // A screen, a cook or a till may be silent all evening. TCP keepalive drops one that has died.
  may_be_silent = @screen is not none or @cook is not none or @till is not none
  connection.idle_timeout = if may_be_silent { forever } else { base_options.idle_timeout }
  loop {
    // With nothing left to write, it can't get stuck until a line or a change wakes it.
    backlog.while_holding(0, @boards(), () => connection.flush())
    connection.mark_idle()  // A shutdown doesn't wait for a connection that is between requests.
    edit screen = @screen else return connection.read_line(max_line_size)
    known = screen.revision()
    news = database.watch(state => state.revision != known) catch e {
      Log.line("can't watch the shortages: {e}")
      fail listener.EndReason.aborted
    }

    received = connection.read_line_or(max_line_size, news.key, () => news.is_due())
    if received is some(line) { return line }
    screen.catch_up(edit connection, menu)
  }
}

fn Client.respond(
  edit self,
  edit connection: listener.Connection,
  menu: Menu,
  tokens: Tokens,
  request: Request,
) -> Text {
  // A request for a change only gets OK once it has been saved as it was sent.
  claim if succeeds and request is :out(names) { Cook.publish_shortage(names: names) returned _ }
  claim if succeeds and request is :back(names) { Cook.publish_return(names: names) returned _ }
  claim if succeeds and request is :count(name, portions) {
    Cook.publish_count(name: name, portions: portions) returned _
  }

  claim if succeeds and request is :order(order) { Till.place_order(order: order) returned _ }
  claim if succeeds and request is :cancel(id) { Till.cancel_order(id: id) returned _ }

  // No dish goes off or comes back unless a cook or a till asked for that.
  claim before Cook.publish_shortage(_, _, names) { request == :out(names) }
  claim before Cook.publish_return(_, _, names) { request == :back(names) }
  claim before Cook.publish_count(_, _, name, portions) { request == :count(name, portions) }
  claim before Till.place_order(_, _, order) { request == :order(order) }
  claim before Till.cancel_order(_, id) { request == :cancel(id) }

  match request {
    :sign_in_cook(token) => @cook = cooks.sign_in(connection.socket, token, tokens)
    :sign_in_till(token) => @till = tills.sign_in(connection.socket, token, tokens)
    :out(names) => @as_cook().publish_shortage(menu, names)
    :back(names) => @as_cook().publish_return(menu, names)
    :count(name, portions) => @as_cook().publish_count(menu, name, portions)
    :order(order) => return @as_till().place_order(menu, order) + "OK\n"
    :cancel(id) => return list_counts(@as_till().cancel_order(id)) + "OK\n"
    :shortages => return list_shortages() + "OK\n"
    :counts => return list_counts(database.state().counts_by_name()) + "OK\n"
    :subscribe(topic) => {
      check_topic(menu, topic)
      var screen = @screen.take() else Screen(menu)
      screen.subscribe(edit connection, menu, topic)
      @screen = screen
    }
    :unsubscribe(topic) => {
      check_topic(menu, topic)
      if edit @screen is some(screen) { screen.unsubscribe(topic) }
      if @screen?.is_subscribed() == false { @screen = none }
    }
    :ping => {}
  }

  "OK\n"
}

fn Client.as_cook(self) -> Cook { @cook else fail Refusal.cooks_only }

fn Client.as_till(self) -> Till { @till else fail Refusal.tills_only }

fn check_topic(menu: Menu, topic: Topic) {
  if not topic.is_on(menu) { fail Refusal.missing(protocol.topic_word(topic)) }
}

fn list_shortages() -> Text {
  var lines = ""
  for row in database.state().shortages.all() {
    lines.add("SHORT {row.key()} {row.value().since}\n")
  }

  lines
}

// The counts are already in name order, since they come from a table.
fn list_counts(counts: Counts) -> Text {
  var lines = ""
  for name, count in counts { lines.add("LEFT {name} {count}\n") }
  lines
}

pub fn send_goodbye(socket: net.Conn, reason: listener.EndReason) {
  match reason {
    :full => _ = Net.write(socket, "ERR full\n")
    :too_long => _ = Net.write(socket, "ERR too-long\n")
    :draining | :idle | :stopped(_) | :closed | :aborted => {}
  }
}
