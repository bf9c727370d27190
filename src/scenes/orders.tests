// Which orders are taken, what they take, and what a retry gets.
import json
import server/scenarios { start, wait, write_bytes }
import ../menu_file { MenuFile }
import ../samples { menu_json }
import ./helpers {
  all_labels, bar_token, bo_token, counts, open_till, order, order_soups, publish, receive, restart,
  restart_with_menu, send, shortages, sign_in, subscribe, taken, web_token, with_server,
}

with scenarios

// ## Orders

test "orders take the last sorbets, and then it's out" {
  with_server(() => {
    for section in ["desserts", "mains"] { subscribe(section, "section:{section}") }
    sorbet = "AVAILABLE section:desserts sorbet labels={all_labels}"
    publish("COUNT lemon 3")
    expect receive("desserts") == ["{sorbet} left=3"]

    expect order("a1 sorbet 2") == taken("a1")
    expect receive("desserts") == ["{sorbet} left=1"]
    expect order("a2 sorbet 2") == ["ERR only 1"]
    expect order("a2 sorbet 1") == taken("a2")
    expect receive("desserts") == ["OFF section:desserts sorbet"]
    expect shortages() == ["lemon"] and counts() == []
    expect order("a3 sorbet 1 vegan") == ["ERR off"]

    publish("COUNT lemon 9999")
    expect receive("desserts") == ["{sorbet} left=9999"] and shortages() == []
    publish("BACK lemon")
    expect receive("desserts") == [sorbet]
    expect receive("mains") == []
  })
}

test "once the last oat cream is taken, the pasta isn't sold as vegan" {
  with_server(() => {
    publish("COUNT oat-cream 2")
    for label in ["vegan", "vegetarian"] { subscribe(label, "label:{label}") }
    expect order("a1 green-pasta 3") == ["ERR only 2"]
    expect order("a1 green-pasta 2 vegan") == taken("a1", "vegan,vegetarian")
    altered =
      "ALTERED label:vegetarian green-pasta labels=vegetarian swapped=oat-cream:cream without="
    expect receive("vegan") == ["OFF label:vegan green-pasta"]
      and receive("vegetarian") == [altered]

    expect order("a2 green-pasta 1 vegetarian vegan") == ["ERR not vegan"]
    expect order("a2 green-pasta 1 vegetarian") == taken("a2", "vegetarian", "oat-cream:cream")
    publish("COUNT cream 4")
    expect receive("vegan") == [] and receive("vegetarian") == ["{altered} left=4"]
  })
}

test "dishes share their counts, and an unused substitute keeps its own" {
  with_server(() => {
    for count in ["basil 5", "pesto 3", "rocket 1"] { publish("COUNT {count}") }
    soup = "AVAILABLE label:vegan tomato-soup labels={all_labels}"
    expect send("screen", "SUB label:vegan") == [
      "{soup} left=5",
      "AVAILABLE label:vegan green-pasta labels=vegan,vegetarian left=3",
      "AVAILABLE label:vegan risotto labels=vegan,vegetarian,gluten-free left=3",
      "AVAILABLE label:vegan sorbet labels={all_labels}",
      "OK",
    ]

    expect order("a1 tomato-soup 1") == taken("a1")
    expect receive("screen") == ["{soup} left=4"]
    expect order("a2 risotto 3") == taken("a2", "vegan,vegetarian,gluten-free")
    expect receive("screen") == [
      "{soup} left=1",
      "OFF label:vegan green-pasta",
      "ALTERED label:vegan risotto labels=vegan,vegetarian,gluten-free swapped= without=pesto",
    ]
    expect counts() == ["LEFT basil 1", "LEFT rocket 1"]
  })
}

test "a plate takes one portion of what's on it twice, and none of what's left off" {
  with_server(() => {
    restart_with_menu(
      menu_json.replace(`"garnishes": [["pesto"]]`, `"garnishes": [["pesto"], ["basil"]]`)
    )
    for count in ["basil 2", "pine-nuts 4"] { publish("COUNT {count}") }
    labels = "vegan,vegetarian,gluten-free"
    expect order("a1 risotto 1") == taken("a1", labels)
    expect counts() == ["LEFT basil 1", "LEFT pine-nuts 3"]

    for request in ["COUNT olive-oil 0", "BACK basil"] { publish(request) }
    expect order("a2 risotto 99") == taken("a2", labels, without: "pesto")
    expect counts() == ["LEFT pine-nuts 3"]
    publish("OUT pine-nuts")
    expect counts() == []
  })
}

test "a refused order gets the first reason that applies, and changes nothing" {
  with_server(() => {
    for request in ["COUNT rice 1", "OUT tomato"] { publish(request) }
    for connection in ["screen", "ann"] {
      expect send(connection, "ORDER a1 sorbet 0") == ["ERR bad"]
      expect send(connection, "ORDER a1 sorbet 1\nORDER a1 lemon 1")
        == List.filled(2, "ERR tills-only")
    }

    for (arguments, reason) in [
      ("a1 sorbet 0", "bad"),
      ("a1 sorbet 100", "bad"),
      ("a1 sorbet +1", "bad"),
      ("a1 sorbet", "bad"),
      ("A1 sorbet 1", "bad"),
      ("a1 lemon 1 Vegan", "bad"),
      ("a1 lemon 1 halal", "missing lemon"),
      ("a1 sorbet 1 halal", "missing halal"),
      ("a1 tomato-soup 1 vegan kosher halal", "missing kosher"),
      ("a1 risotto 2 nut-free halal", "missing halal"),
      ("a1 risotto 1 nut-free", "not nut-free"),
      ("a1 risotto 2 nut-free", "not nut-free"),
      ("a1 green-pasta 1 vegan nut-free gluten-free", "not nut-free"),
      ("a1 risotto 2 vegan", "only 1"),
    ] {
      expect order(arguments) == ["ERR {reason}"]
    }

    expect counts() == ["LEFT rice 1"] and shortages() == ["tomato"]
  })
}

test "an order's notices come before its reply, and the log says which till took the last" {
  with_server(() => {
    for count in ["tomato 2", "basil 3"] { publish("COUNT {count}") }
    subscribe("web", "section:starters")
    since = scenarios.checkpoint()
    expect order("a1 tomato-soup 2") == ["OFF section:starters tomato-soup"] + taken("a1")
    expect since.log_lines().count(line => line.contains(`"web" took the last`)) == 1
    expect since.was_logged("tomato")
  })
}

test "orders don't keep a silent stranger's connection open" {
  with_server(() => {
    publish("COUNT lemon 99")
    _ = write_bytes("stranger", each("PING\n", "PING\nPI"), 1s)
    for at in 0..8 {
      wait(10s)
      expect order("a{at} sorbet 1") == taken("a{at}")
    }

    expect write_bytes("stranger", "", 1s).is_closed()
  })
}

test "a connection that has signed in both ways can publish and order" {
  with_server(() => {
    sign_in("web", bo_token)
    open_till("ann", bar_token)
    connection = each("web", "ann")
    expect send(connection, "COUNT lemon 1\nORDER a1 sorbet 1") == ["OK"] + taken("a1")
  })
}

// ## Retries

test "a retry gets the first reply whatever has changed, until 10,000 later orders are taken" {
  with_server(() => {
    publish("COUNT lemon 5")
    expect order("a1 sorbet 2") == taken("a1")
    scenarios.kill()
    restart()
    expect order("a1 sorbet 2") == taken("a1") and counts() == ["LEFT lemon 3"]
    expect order("a1 sorbet 1") == ["ERR reused"]

    open_till("bar", bar_token)
    expect send("bar", "ORDER a1 sorbet 2") == taken("a1") and counts() == ["LEFT lemon 1"]

    var file = json.decode<MenuFile>(menu_json)
    file.dishes.retain(dish => dish.name != "sorbet")
    restart_with_menu(json.encode(file))
    expect order("a1 sorbet 2") == taken("a1")
    expect order("a2 sorbet 1") == ["ERR missing sorbet"]

    order_soups(9_998)
    expect order("a1 sorbet 2") == taken("a1")
    restart()
    expect order("one-more tomato-soup 1") == taken("one-more")
    expect order("a1 sorbet 2") == ["ERR missing sorbet"]

    open_till("bar again", bar_token)
    expect send("bar again", "ORDER a1 sorbet 2") == taken("a1")
  })
}

test "an id that's used again for anything else gets ERR reused, before any other reason" {
  with_server(() => {
    publish("COUNT lemon 5")
    expect order("a1 sorbet 2 vegan nut-free") == taken("a1")
    for other in [
      "tomato-soup 2 vegan nut-free",
      "sorbet 99 vegan nut-free",
      "sorbet 2",
      "sorbet 2 vegan",
      "sorbet 2 nut-free vegan",
      "sorbet 2 vegan nut-free nut-free",
      "lemon 2 halal",
    ] {
      expect order("a1 {other}") == ["ERR reused"]
    }

    expect order("a1  sorbet 02 vegan nut-free ") == taken("a1") and counts() == ["LEFT lemon 3"]
  })
}

test "a retry takes nothing from a later count, and is answered after the dish has changed" {
  with_server(() => {
    publish("COUNT oat-cream 1")
    first = taken("a1", "vegan,vegetarian")
    expect order("a1 green-pasta 1 vegan") == first
    expect order("a1 green-pasta 1 vegan") == first and shortages() == ["oat-cream"]
    publish("COUNT oat-cream 1")
    expect order("a1 green-pasta 1 vegan") == first and counts() == ["LEFT oat-cream 1"]
  })
}

test "ids go by the till's name, whichever of its tokens it signs in with" {
  with_server(() => {
    expect order("a1 sorbet 2") == taken("a1")
    start(["TILLS=web:{bar_token},bar:{web_token}"])
    open_till("new web", bar_token)
    expect send("new web", "ORDER a1 sorbet 1") == ["ERR reused"]
    open_till("new web", web_token)
    expect send("new web", "ORDER a1 sorbet 1") == taken("a1")
  })
}
