// What a screen hears, and when.
import json
import server/scenarios { wait, write_bytes }
import ../menu_file { MenuFile }
import ../samples { menu_json }
import ./helpers {
  all_labels, order, publish, receive, restart_with_menu, send, subscribe, with_server,
}

with scenarios

test "a new subscriber is told about each of its dishes" {
  with_server(() => {
    publish("OUT basil rocket vegetable-stock")
    expect send("screen", "SUB section:mains") == [
      "OFF section:mains green-pasta",
      "ALTERED section:mains risotto labels=gluten-free swapped=vegetable-stock:chicken-stock without=pesto",
      "OK",
    ]
    expect send("screen", "SUB label:nut-free") == [
      "ALTERED label:nut-free tomato-soup labels=gluten-free,nut-free swapped=vegetable-stock:chicken-stock without=basil",
      "AVAILABLE label:nut-free sorbet labels=vegan,vegetarian,gluten-free,nut-free",
      "OK",
    ]
  })
}

test "a substitute takes a dish off one screen, while it stays on another" {
  with_server(() => {
    for topic in ["label:vegan", "label:vegetarian"] { subscribe(topic, topic) }

    publish("OUT oat-cream")
    expect receive("label:vegan") == ["OFF label:vegan green-pasta"]
    expect receive("label:vegetarian")
      == ["ALTERED label:vegetarian green-pasta labels=vegetarian swapped=oat-cream:cream without="]

    // The dish isn't on the vegan screen now, so that one hears no more of it until it's back.
    publish("OUT cream")
    expect receive("label:vegan") == []
    expect receive("label:vegetarian") == ["OFF label:vegetarian green-pasta"]

    publish("BACK oat-cream")
    expect receive("label:vegan") == ["AVAILABLE label:vegan green-pasta labels=vegan,vegetarian"]
  })
}

test "a dish returns only when everything that it requires has a choice" {
  with_server(() => {
    publish("OUT tomato vegetable-stock chicken-stock")
    subscribe("screen", "section:starters")
    publish("BACK tomato")
    expect receive("screen") == []
    publish("BACK chicken-stock")
    expect receive("screen") == [
      "ALTERED section:starters tomato-soup labels=gluten-free,nut-free swapped=vegetable-stock:chicken-stock without=",
    ]
  })
}

test "a screen hears nothing when its own dishes are unaffected" {
  with_server(() => {
    subscribe("screen", "section:starters")
    for request in ["OUT lemon", "OUT chicken-stock", "OUT pesto", "BACK tomato", "BACK lemon"] {
      publish(request)
      expect receive("screen") == []
    }
  })
}

test "a screen hears when the number left changes or goes away, and only then" {
  with_server(() => {
    subscribe("screen", "section:starters")
    soup = "AVAILABLE section:starters tomato-soup labels={all_labels}"
    publish("COUNT tomato 5")
    expect receive("screen") == ["{soup} left=5"]

    for request in ["COUNT tomato 5", "COUNT basil 7", "COUNT chicken-stock 1", "COUNT lemon 1"] {
      publish(request)
      expect receive("screen") == []
    }

    publish("BACK tomato")
    expect receive("screen") == ["{soup} left=7"]
    publish("BACK basil")
    expect receive("screen") == [soup]
    publish("OUT vegetable-stock")
    expect receive("screen") == [
      "ALTERED section:starters tomato-soup labels=gluten-free,nut-free swapped=vegetable-stock:chicken-stock without= left=1",
    ]
  })
}

test "a counted sauce still needs its ingredients, and keeps its count without them" {
  with_server(() => {
    publish("COUNT pesto 3")
    publish("OUT olive-oil")
    expect send("screen", "SUB section:mains") == [
      "OFF section:mains green-pasta",
      "ALTERED section:mains risotto labels=vegan,vegetarian,gluten-free swapped= without=pesto",
      "OK",
    ]

    publish("BACK olive-oil")
    expect receive("screen") == [
      "AVAILABLE section:mains green-pasta labels=vegan,vegetarian left=3",
      "AVAILABLE section:mains risotto labels=vegan,vegetarian,gluten-free left=3",
    ]
  })
}

test "a topic is heard once however often it's asked for, and not after UNSUB" {
  with_server(() => {
    for topic in ["section:desserts", "label:vegan", "section:desserts"] {
      subscribe("screen", topic)
    }

    publish("OUT lemon")
    expect receive("screen") == ["OFF section:desserts sorbet", "OFF label:vegan sorbet"]
    expect send("screen", "UNSUB label:vegan") == ["OK"]
    publish("BACK lemon")
    expect receive("screen")
      == ["AVAILABLE section:desserts sorbet labels=vegan,vegetarian,gluten-free,nut-free"]
  })
}

test "a screen that has dropped its last topic can subscribe again, and is a stranger until then" {
  with_server(() => {
    for screen in ["screen", "idle"] {
      subscribe(screen, "section:desserts")
      expect send(screen, "UNSUB section:desserts\nUNSUB section:desserts") == ["OK", "OK"]
    }

    publish("OUT lemon")
    expect send("screen", "SUB section:desserts") == ["OFF section:desserts sorbet", "OK"]
    wait(2m)
    expect write_bytes("idle", "", 1s).is_closed() and send("screen", "PING") == ["OK"]
  })
}

test "a topic has to be on the menu" {
  with_server(() => {
    expect send("screen", "SUB label:mains") == ["ERR missing label:mains"]
    expect send("screen", "UNSUB section:vegan") == ["ERR missing section:vegan"]
    for request in ["SUB", "SUB vegan", "SUB dish:sorbet", "SUB label:", "PING me"] {
      expect send("screen", request) == ["ERR bad"]
    }
  })
}

test "a label that no dish has is still on the menu" {
  var file = json.decode<MenuFile>(menu_json)
  file.labels.push("halal")
  with_server(() => {
    restart_with_menu(json.encode(file))
    expect send("screen", "SUB label:halal") == ["OK"]
    expect order("a1 sorbet 1 halal") == ["ERR not halal"]
  })
}

test "a request's notices come before its reply" {
  with_server(() => {
    subscribe("ann", "section:desserts")
    expect send("ann", "OUT lemon\nPING") == ["OFF section:desserts sorbet", "OK", "OK"]
  })
}

test "a screen or a cook may be silent for hours, but a stranger may not" {
  with_server(() => {
    subscribe("screen", "section:desserts")
    expect send("stranger", "PING") == ["OK"]
    wait(12h)
    expect write_bytes("stranger", "", 1s).is_closed()
    publish("OUT lemon")
    expect receive("screen") == ["OFF section:desserts sorbet"]
  })
}
