// These tests run the real main on a simulated network, disk and clock.
import server/scenarios { power_loss, set_disk_fault, start, wait, write_bytes }
import ./samples { menu_json }

with scenarios

fn with_server(scenario: fn()) {
  scenarios.run(
    main,
    settings: ["--listen", "127.0.0.1:8090", "--menu", "menu.json"],
    files: [("menu.json", menu_json)],
    scenario,
  )
}

// Sends a request on the named connection, which stays open, and returns the lines that arrive.
fn send(connection: Str, request: Str) -> List<Text> {
  write_bytes(connection, "{request}\n", 10s).bytes().utf8_lossy().lines().map(line => "{line}")
}

// The names that SHORTAGES lists.
fn shortages() -> List<Text> {
  lines = send("auditor", "SHORTAGES")
  scenarios.close("auditor")
  expect lines.last() == "OK"
  lines[..lines.size - 1].map(line => "{line.words().list()[1]}")
}

// ## Shortages and returns

test "a shortage lasts until its return, and repeating either one changes nothing" {
  with_server(() => {
    expect send("ann", "OUT rocket basil basil") == ["OK"]
    expect shortages() == ["basil", "rocket"]

    first_report = send("ann", "SHORTAGES")
    wait(5s)
    expect send("ann", "OUT basil") == ["OK"]
    expect send("ann", "SHORTAGES") == first_report

    expect send("ann", "BACK basil\nBACK basil") == ["OK", "OK"]
    expect shortages() == ["rocket"]
  })
}

test "a malformed request changes nothing" {
  with_server(() => {
    for request in ["OUT", "BACK", "OUT basil Rocket", "SHORTAGES now"] {
      expect send("ann", request) == ["ERR bad"]
    }

    expect shortages() == []
  })
}

test "a line that isn't a command closes the connection, and the lines after it aren't run" {
  with_server(() => {
    reply = write_bytes("ann", "HELLO\nOUT basil\n", 1s)
    expect reply.bytes() == "ERR unknown\n" and reply.is_closed()
    expect shortages() == []
  })
}

test "a line can have 4,096 bytes, and no more" {
  with_server(() => {
    expect send("ann", "OUT basil".pad_end(4_096)) == ["OK"]
    expect send("ann", "OUT rocket".pad_end(4_097)) == ["ERR too-long"]
    expect shortages() == ["basil"]
  })
}

// ## The menu

test "a request with a name that isn't on the menu changes nothing" {
  with_server(() => {
    expect send("ann", "OUT pesto") == ["OK"]
    expect send("ann", "OUT rocket bazil") == ["ERR missing bazil"]
    expect send("ann", "BACK pesto bazil") == ["ERR missing bazil"]
    expect shortages() == ["pesto"]
  })
}

test "a shortage outlasts its place on the menu, until a cook ends it" {
  with_server(() => {
    expect send("ann", "OUT lemon") == ["OK"]
    scenarios.write_file("menu.json", menu_json.replace("lemon", "lime"))
    start([])
    expect shortages() == ["lemon"]
    expect send("bo", "BACK lemon\nBACK lemon") == ["OK", "ERR missing lemon"]
  })
}

test "the broker doesn't start with a mistake in its menu" {
  scenarios.run(main, autostart: false, () => {
    scenarios.write_file("menu.json", menu_json.replace(`["lemon"]`, `["lime"]`))
    result = scenarios.run_command("--listen 127.0.0.1:8090 --menu menu.json")
    expect result.exit_code == 2
    expect result.stderr.contains("which isn't an ingredient or an earlier sauce")
  })
}

// ## Failures

test "confirmed shortages and returns survive a power cut" {
  with_server(() => {
    expect send("ann", "OUT basil rocket\nBACK rocket") == ["OK", "OK"]
    power_loss()
    start([])
    expect shortages() == ["basil"]
  })
}

test "a cook is told when a shortage can't be saved" {
  with_server(() => {
    set_disk_fault(:full)
    expect send("ann", "OUT basil") == ["ERR down"]
    expect shortages() == []

    set_disk_fault(:ok)
    expect send("ann", "OUT basil") == ["OK"]
  })
}

test "whatever fails, a request is saved whole or not at all, and a confirmed one is kept" {
  with_server(() => {
    reply = simulate(() => send("ann", "OUT basil rocket"))
    saved = shortages()
    expect saved == ["basil", "rocket"] or (saved == [] and reply != ["OK"])
  })
}
