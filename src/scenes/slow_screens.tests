// Clients that stop reading, or read slowly.
import json
import server/scenarios { write_bytes }
import ../menu_file { MenuFile }
import ../name { Name }
import ./helpers {
  cancel, counts, display, fresh_display, lines_of, order, publish, receive, restart_with_menu,
  send, subscribe, with_server,
}

with scenarios

test "a screen that stops reading holds up nobody, and then skips ahead" {
  with_server(() => {
    requests = "SUB label:vegan\nSUB label:vegetarian\nSUB section:mains\nSUB section:starters"
    snapshot = send("stalled", requests)
    subscribe("screen", "section:desserts")

    // Each of these changes nine of the stalled screen's lines, and its socket can't hold them all.
    replies = send("ann", "OUT basil\nBACK basil\n".repeat(100) + "OUT basil lemon")
    expect replies == List.filled(201, "OK")
    expect receive("screen") == ["OFF section:desserts sorbet"]

    heard = receive("stalled")
    expect heard.size < 201 * 9
    expect display(snapshot + heard) == fresh_display(requests)
  })
}

const herbs: List<Text> = ["chives", "dill", "mint", "parsley", "sage", "thyme"]

// Each of this menu's boards takes about 2.5 MB, and each herb is a garnish for all 999 mains.
fn large_menu() -> Text {
  labels: List<Name> = List.filled_by(32, at => "label-{at}")
  mains = List.filled_by(999, at => menu_file.DishEntry {
    name: "main-{at}",
    section: "mains",
    labels,
    needs: [["rice"]],
    garnishes: herbs.map(herb => [herb]),
  })

  sorbet = menu_file.DishEntry { name: "sorbet", section: "desserts", needs: [["lemon"]] }
  var file = MenuFile { labels, ingredients: Map(), dishes: mains + [sorbet] }
  for name in herbs + ["lemon", "rice"] { file.ingredients[name] = labels }
  json.encode(file)
}

// Stalls a screen in its subscription, on a board whose mains differ from every other round's.
fn stall_screen(round: Int) {
  for at, herb in herbs {
    if round % (1 << at) == 0 {
      publish("{if ((round >> at) & 1) == 1 { "OUT" } else { "BACK" }} {herb}")
    }
  }

  _ = write_bytes("stalled {round}", "SUB section:mains\n", 0s)
}

test "when stalled screens keep too many boards, the longest stuck are closed, and nobody else" {
  with_server(() => {
    restart_with_menu(large_menu())
    subscribe("screen", "section:desserts")
    expect send("quiet", "PING") == ["OK"]

    since = scenarios.checkpoint()
    for round in 1..=32 {
      stall_screen(round)
      if round == 20 { expect not since.was_logged("too far behind") }
    }

    expect since.was_logged("too far behind")
    reply = write_bytes("stalled 1", "", 1s)
    expect reply.is_closed() and not lines_of(reply).has("OK")
    expect receive("stalled 20").has("OK")

    publish("OUT lemon")
    expect receive("screen") == ["OFF section:desserts sorbet"]
    expect send("screen", "PING") == ["OK"] and send("quiet", "PING") == ["OK"]
  })
}

test "on a large menu, a till that stops reading after its order is saved is still closed" {
  with_server(() => {
    restart_with_menu(large_menu())
    subscribe("web", "section:mains")

    publish("COUNT rice 9")
    expect send("web", "PING").last() == "OK"
    _ = write_bytes("web", "ORDER a1 main-0 1\n", 0s)
    expect counts() == ["LEFT rice 8"]
    for round in 1..=32 { stall_screen(round) }
    expect write_bytes("web", "", 1s).is_closed() and counts() == ["LEFT rice 8"]
  })
}

test "on a large menu, no run of orders closes a screen that's partway through its dishes" {
  portions = each(1, 9_999)  // With one, every order and cancel turns all the mains off or on.
  with_server(() => {
    restart_with_menu(large_menu())
    publish("COUNT rice {portions}")
    subscribe("screen", "section:desserts")
    _ = write_bytes("slow", "SUB section:mains\n", 0s)
    for at in 0..40 {
      expect order("a{at} main-0 1").last() == "OK"
      if portions == 1 or at % 2 == 0 { expect cancel("a{at}").last() == "OK" }
    }

    expect display(receive("slow")) == fresh_display("SUB section:mains")
    expect send("slow", "PING") == ["OK"]
  })
}
