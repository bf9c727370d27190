// What the scenes in this folder share. A scene is a test that runs the real main on a simulated
// network, disk and clock.
import shlex
import server/scenarios { start, write_bytes }
import ../main
import ../samples { menu_json }

pub const ann_token = "5d1f0c8e7a3b49e6"
pub const bo_token = "c42a9be07f6d1835"
pub const web_token = "9c2e41b7d0a85f36"
pub const bar_token = "47a0e3c9b1d6285f"

// The labels of the sample menu's soup and sorbet, and those of its risotto.
pub const all_labels = "vegan,vegetarian,gluten-free,nut-free"
pub const risotto_labels = "vegan,vegetarian,gluten-free"

// ## Starting the broker

// Starts the broker, and signs in a cook on the connection "ann", and a till on "web".
pub fn with_server(scenario: fn()) {
  scenarios.run(
    main.main,
    settings: [
      "--listen",
      "127.0.0.1:8090",
      "--menu",
      "menu.json",
      "COOKS=ann:{ann_token},bo:{bo_token}",
      "TILLS=web:{web_token},bar:{bar_token}",
    ],
    files: [("menu.json", menu_json)],
    () => {
      sign_in("ann", ann_token)
      open_till("web", web_token)
      scenario()
    },
  )
}

// Starts the broker again, stopping it first if need be, and signs "ann" and "web" back in.
pub fn restart(settings: [Text] = []) {
  start(settings)
  for connection in ["ann", "web"] { scenarios.close(connection) }
  sign_in("ann", ann_token)
  open_till("web", web_token)
}

pub fn restart_with_menu(contents: [u8]) {
  scenarios.write_file("menu.json", contents)
  restart()
}

pub fn restart_with_data(files: [(Str, [u8])]) {
  for (name, contents) in files { scenarios.write_file("old/{name}", contents) }
  restart(["--listen", "127.0.0.1:8090", "--menu", "menu.json", "--data", "old"])
}

// Stops the broker, and expects it to refuse to start again. Returns its error.
pub fn refused_restart(cooks: Str = "ann:{ann_token}", tills: Str = "web:{web_token}") -> Text {
  scenarios.send_sigterm()
  refused_start(cooks, tills)
}

// The same, for a broker that has already stopped.
pub fn refused_start(cooks: Str = "ann:{ann_token}", tills: Str = "web:{web_token}") -> Text {
  tokens = "COOKS={shlex.quote(cooks)} TILLS={shlex.quote(tills)}"
  broker = scenarios.start_command("{tokens} --listen 127.0.0.1:8090 --menu menu.json")
  expect broker.wait_for_exit(10s) == 2
  expect broker.stdout() == ""
  broker.stderr()
}

// ## Any connection

// Sends a request on the named connection, which stays open, and returns the lines that arrive.
pub fn send(connection: Str, request: Str) -> List<Text> {
  lines_of(write_bytes(connection, "{request}\n", 10s))
}

// Sends the requests together, and reads on through any pauses until each has its reply.
pub fn send_all(connection: Str, requests: [Text]) -> List<Text> {
  lines_of(scenarios.write_bytes_until(connection, requests.join("\n") + "\n", 60s, reply => {
    reply.bytes().ends_with("\n") and lines_of(reply).count(ends_reply) == requests.size
  }))
}

fn ends_reply(line: Text) -> Bool { line == "OK" or line.starts_with("ERR ") }

// Returns the lines that arrive without a request.
pub fn receive(connection: Str) -> List<Text> { lines_of(write_bytes(connection, "", 1s)) }

pub fn lines_of(reply: scenarios.Reply) -> List<Text> {
  reply.bytes().utf8_lossy().lines().map(line => "{line}")
}

pub fn sign_in(connection: Str, token: Str) { expect send(connection, "COOK {token}") == ["OK"] }

pub fn open_till(connection: Str, token: Str) { expect send(connection, "TILL {token}") == ["OK"] }

// Tries a token on a new connection, with a shortage right behind it, and expects to be cut off.
pub fn guess(token: Str) -> Text {
  reply = write_bytes("guesser", "COOK {token}\nOUT basil\n", 1s)
  expect reply.is_closed()
  scenarios.close("guesser")
  reply.bytes().utf8_lossy()
}

// ## The cook on "ann", and the till on "web"

pub fn publish(request: Str) { expect send("ann", request) == ["OK"] }

pub fn order(arguments: Str) -> List<Text> { send("web", "ORDER {arguments}") }

pub fn cancel(id: Str) -> List<Text> { send("web", "CANCEL {id}") }

// The reply to an order that's taken.
pub fn taken(
  id: Str,
  labels: Str = all_labels,
  swapped: Str = "",
  without: Str = "",
) -> List<Text> {
  ["TAKEN {id} labels={labels} swapped={swapped} without={without}", "OK"]
}

pub fn order_soups(count: Int) {
  for ids in List.filled_by(count, at => "soup-{at}").chunks(500) {
    requests = ids.map(id => "ORDER {id} tomato-soup 1")
    expect send_all("web", requests) == ids.flat_map(id => taken(id))
  }
}

// A number of portions or an order's id, for a generated step.
pub type SmallCount = Int where 0 <= it <= 5

// ## What the broker shows

// The names that SHORTAGES lists.
pub fn shortages() -> List<Text> {
  lines = send("auditor", "SHORTAGES")
  scenarios.close("auditor")
  expect lines.last() == "OK"
  lines[..lines.size - 1].map(line => "{line.words().list()[1]}")
}

// The lines that COUNTS gives before its OK.
pub fn counts() -> List<Text> {
  var lines = send("auditor", "COUNTS")
  scenarios.close("auditor")
  expect lines.pop() == "OK"
  lines
}

pub fn subscribe(connection: Str, topic: Str) {
  expect send(connection, "SUB {topic}").last() == "OK"
}

// What a screen shows after these lines, which is the last notice for each topic and dish.
pub fn display(lines: [Text]) -> Map<Text, Text> {
  var shown = Map<Text, Text>()
  for line in lines {
    [_, topic, dish, ..] = line.words().list() else continue
    expect shown.get("{topic} {dish}") != line  // Each notice is news.
    shown["{topic} {dish}"] = line
  }

  shown
}

// What a new screen shows after these requests.
pub fn fresh_display(requests: Str) -> Map<Text, Text> {
  lines = send("fresh", requests)
  scenarios.close("fresh")
  display(lines)
}
