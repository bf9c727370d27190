// Who may do what, what a wrong token gets, and what the log says of them.
import json
import net
import server/scenarios { start, wait, write_bytes }
import ./helpers {
  ann_token, bar_token, bo_token, counts, guess, open_till, publish, receive, send, shortages,
  sign_in, subscribe, web_token, with_server,
}

with scenarios

// ## Cooks

test "only a cook can publish" {
  with_server(() => {
    publish("OUT basil")
    expect send("screen", "OUT lemon\nBACK basil") == ["ERR cooks-only", "ERR cooks-only"]
    expect shortages() == ["basil"]
  })
}

test "a wrong token closes the connection, and the lines after it aren't run" {
  with_server(() => {
    reply = write_bytes("ann", "COOK ann\nOUT basil\n", 1s)
    expect reply.bytes() == "ERR denied\n" and reply.is_closed()
    expect shortages() == []
  })
}

test "a local address may try any number of wrong tokens" {
  with_server(() => {
    for _ in 0..50 { expect guess("short") == "ERR denied\n" }
    expect shortages() == []
  })
}

test "a public address is cut off after 30 wrong tokens, but only for short ones" {
  with_server(() => {
    // A scene's clients are all local, so this answers for the network, with answers to spare.
    outsider = net.PeerKey { network: 7, subnet: 7, is_public: true }
    for _ in 0..200 { Net.peer_key.answer_next(outsider) }
    for _ in 0..30 { expect guess("short") == "ERR denied\n" }
    expect guess("short") == "ERR try-later\n"
    expect guess("0123456789abcdef") == "ERR denied\n"
    expect shortages() == []
    sign_in("bo", bo_token)
  })
}

test "the log says who published, and has no token" {
  with_server(() => {
    since = scenarios.checkpoint()
    sign_in("bo", bo_token)
    expect send("bo", "OUT basil") == ["OK"]
    expect since.was_logged(`"bo" says out: basil`)
    expect not since.was_logged(bo_token)
  })
}

test "a second cook on a connection replaces the first" {
  with_server(() => {
    since = scenarios.checkpoint()
    sign_in("ann", bo_token)
    publish("OUT basil")
    expect since.was_logged(`"bo" says out: basil`) and not since.was_logged(`"ann" says`)
  })
}

test "the log has the last name of a long request" {
  with_server(() => {
    since = scenarios.checkpoint()
    publish("OUT {"vegetable-stock ".repeat(100)}lemon")
    expect since.was_logged("lemon")
  })
}

// As many names as fit in a request.
type NameCount = Int where 1 <= it <= 99

test "the log gives the cook for every name in a request" (count: NameCount) {
  names = List.filled_by(count, at => "{at}-".pad_end(40, 'x'))
  ingredients = Map.of(names, name => (name, List<Text>()))
  with_server(() => {
    scenarios.write_file(
      "menu.json",
      `{"dishes": [], "ingredients": ` + json.encode(ingredients) + "}",
    )
    start([])
    sign_in("bo", bo_token)
    for command in ["OUT", "BACK"] {
      since = scenarios.checkpoint()
      expect send("bo", "{command} {names.join(" ")}") == ["OK"]
      lines = since.log_lines().filter(line => line.contains(`"bo" says ` + command.lower_ascii()))
      expect names.filter(name => not lines.any(line => line.contains(name))) == []
    }
  })
}

test "a token that's mistyped, or sent in the wrong way, isn't repeated, logged or saved" {
  with_server(() => {
    since = scenarios.checkpoint()
    expect guess("{bo_token}0") == "ERR denied\n"
    expect send("clumsy", "COOK bo {bo_token}\n{bo_token}") == ["ERR bad", "ERR unknown"]
    sign_in("bo", bo_token)
    expect send("bo", "OUT basil") == ["OK"]

    expect since.places_reached("basil") == [:log]
      and scenarios.count_writes_containing("basil") > 0
    expect since.places_reached(bo_token) == [] and scenarios.count_writes_containing(bo_token) == 0
  })
}

test "a stranger's replies don't depend on the cooks' names or tokens" {
  with_server(() => {
    publish("OUT basil")
    requests = "SHORTAGES\nSUB label:vegan\nBACK basil\nCOOK\nCOOK {ann_token[..15]}"
    replies = send("stranger", requests)
    expect replies.last() == "ERR denied"
    start(["COOKS=cy:90e3b1c7d24f6a58"])
    expect send("stranger again", requests) == replies
    expect guess(ann_token) == "ERR denied\n"
  })
}

// ## Tills

test "a till may subscribe or stay silent, but can't publish" {
  with_server(() => {
    open_till("bar", bar_token)
    subscribe("bar", "section:desserts")
    wait(12h)
    expect send("web", "COUNT lemon 1\nOUT lemon\nBACK lemon") == List.filled(3, "ERR cooks-only")
    expect counts() == [] and shortages() == []

    publish("OUT lemon")
    expect receive("bar") == ["OFF section:desserts sorbet"]
  })
}

test "a cook's token doesn't sign a till in, nor a till's a cook" {
  with_server(() => {
    expect send("stranger", "TILL\nTILL web {web_token}") == ["ERR bad", "ERR bad"]
    reply =
      write_bytes("stranger", each("TILL {ann_token}\nPING\n", "COOK {web_token}\nPING\n"), 1s)
    expect reply.bytes() == "ERR denied\n" and reply.is_closed()
  })
}
