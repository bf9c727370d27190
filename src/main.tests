// These tests run the real main on a simulated network, disk and clock.
import json
import random
import runtime
import tasks
import server/scenarios { power_loss, set_disk_fault, start, wait, write_bytes }
import ./plain_broker
import ./scenes/helpers {
  all_labels, ann_token, bar_token, bo_token, cancel, counts, display, fresh_display, open_till,
  order, order_soups, publish, receive, refused_restart, restart, restart_with_menu, send, send_all,
  shortages, sign_in, subscribe, taken, web_token, with_server,
}

with scenarios

// ## Against a plain version

test "on a random menu, screens and tills hear just what the plain version says" (seed: u16) {
  var rng = random.new(seed)
  file = plain_broker.random_file(edit rng)
  with_server(() => {
    open_till("bar", bar_token)
    scenarios.write_file("menu.json", json.encode(file))
    var stock = plain_broker.Stock {}, topics = List<Text>()
    for step in 0..80 {
      if step % 40 == 0 {
        power_loss()
        restart()
        scenarios.close("bar")
        open_till("bar", bar_token)
        topics.clear()
      }

      screen = "screen {step / 40}"  // A new one connects after each restart.
      topic = plain_broker.topics[rng.below(plain_broker.topics.size)]
      names = List.filled_by(
        1 + rng.below(2),
        _ => plain_broker.item_names[rng.below(plain_broker.item_names.size)],
      )
      shown = topics.flat_map(each => plain_broker.notices(file, stock, each))
      (till, id) = (if rng.below(2) == 0 { "web" } else { "bar" }, "a{rng.below(12)}")
      match rng.below(19) {
        0 | 1 => {
          expect send(screen, "SUB {topic}") == plain_broker.notices(file, stock, topic) + ["OK"]
          topics.push_unique(topic)
          continue
        }
        2 => {
          expect send(screen, "UNSUB {topic}") == ["OK"]
          topics.retain(each => each != topic)
          continue
        }
        3 | 4 => {
          publish("OUT {names.join(" ")}")
          for name in names { stock.mark_out(name) }
        }
        5..=7 => {
          publish("BACK {names.join(" ")}")
          for name in names { stock.bring_back(name) }
        }
        8..=10 => {
          portions = rng.below(6)
          publish("COUNT {names[0]} {portions}")
          stock.count(file, names[0], portions)
        }
        11..=13 => {
          // It's often one of the latest orders, whose portions are likelier to come back.
          recent = rng.choice(stock.orders.keys().last_items(3))
          key = if rng.below(3) > 0 and recent is some(found) { found } else { (till, id) }
          expect send(key.0, "CANCEL {key.1}") == stock.cancel(key.0, key.1)
        }
        else => {
          wanted = match stock.orders.get((till, id)) {
            some(first) if rng.below(2) == 0 => copy first.order
            else => plain_broker.random_order(edit rng)
          }

          request = "ORDER {id} {wanted.dish} {wanted.plates} {wanted.labels.join(" ")}"
          expect send(till, request) == stock.order(file, till, id, wanted)
        }
      }

      due = topics.flat_map(each => plain_broker.notices(file, stock, each))
      expect receive(screen) == due.filter(line => not shown.has(line))
      expect counts()
        == stock.counts.keys().sorted().map(name => "LEFT {name} {stock.counts[name]}")
      expect shortages() == stock.out.keys().sorted()
    }
  })
}

// The test above seldom counts a sauce while a substitute is in use, and then ends that shortage.
test "on a random menu, sauces that are counted in shortages keep what the plain version says" (
  seed: u16,
) {
  var rng = random.new(seed)
  file = plain_broker.random_file(edit rng)
  ingredients = file.ingredients.keys()
  with_server(() => {
    restart_with_menu(json.encode(file))
    var stock = plain_broker.Stock {}
    for round in 0..20 {
      short = ingredients.filter(_ => rng.below(3) == 0)
      for name in short {
        publish("OUT {name}")
        stock.mark_out(name)
      }

      (sauce, portions) = (file.sauces[rng.below(file.sauces.size)].name, rng.below(5))
      publish("COUNT {sauce} {portions}")
      stock.count(file, sauce, portions)
      for name in short {
        publish("BACK {name}")
        stock.bring_back(name)
      }

      wanted = plain_broker.random_order(edit rng)
      expect order("a{round} {wanted.dish} {wanted.plates} {wanted.labels.join(" ")}")
        == stock.order(file, "web", "a{round}", wanted)
      if rng.below(2) == 0 { expect cancel("a{round}") == stock.cancel("web", "a{round}") }
      for topic in plain_broker.topics {
        expect send("screen", "SUB {topic}\nUNSUB {topic}")
          == plain_broker.notices(file, stock, topic) + ["OK", "OK"]
      }
    }
  })
}

// ## Several clients at once

test "a screen that subscribes while two cooks publish misses nothing" {
  with_server(() => {
    sign_in("bo", bo_token)
    requests = "SUB label:vegan\nSUB section:mains"
    (from_ann, from_bo, heard) = simulate(
      only: [],
      () => tasks.all(
        () => send("ann", "OUT basil\nOUT oat-cream\nBACK basil"),
        () => send("bo", "OUT rocket\nOUT vegetable-stock"),
        () => send("screen", requests),
      ),
    )

    expect from_ann == ["OK", "OK", "OK"] and from_bo == ["OK", "OK"]
    expect shortages() == ["oat-cream", "rocket", "vegetable-stock"]
    expect display(heard + receive("screen")) == fresh_display(requests)
  })
}

test "in a rush, just the counted portions are taken, and each retry gets the same reply" {
  with_server(() => {
    publish("COUNT oat-cream 50")
    for page in 0..20 { open_till("page {page}", web_token) }
    ids = List.filled_by(20, page => List.filled_by(10, at => "a{page}-{at}"))
    requests = ids.map(own => own.map(id => "ORDER {id} green-pasta 1 vegan"))
    replies = tasks.map_index(20, page => send_all("page {page}", requests[page]))

    lines = replies.flat_map(own => own)
    expect ids.flat_map(own => own).count(id => lines.has(taken(id, "vegan,vegetarian")[0])) == 50
    expect lines.count(line => line == "ERR not vegan") == 150 and lines.size == 250
    expect tasks.map_index(20, page => send_all("page {page}", requests[page])) == replies
    expect counts() == [] and shortages() == ["oat-cream"]
  })
}

test "an order that races its own retry, and another till's order, is taken once" {
  with_server(() => {
    publish("COUNT lemon 3")
    open_till("retry", web_token)
    open_till("bar", bar_token)
    (first, again, other) = simulate(
      only: [],
      () => tasks.all(
        () => order("a1 sorbet 2"),
        () => send("retry", "ORDER a1 sorbet 2"),
        () => send("bar", "ORDER a1 sorbet 2"),
      ),
    )

    expect again == first and [first, other].sorted() == [["ERR only 1"], taken("a1")]
    expect counts() == ["LEFT lemon 1"]
  })
}

test "an order that races a cook's shortage is either made before it or refused" {
  with_server(() => {
    for count in ["oat-cream 5", "pasta 5"] { publish("COUNT {count}") }
    (reply, _) = simulate(
      only: [],
      () => tasks.all(() => order("a1 green-pasta 2 vegan"), () => publish("OUT oat-cream")),
    )

    expect shortages() == ["oat-cream"]
    expect (reply, counts()) == (taken("a1", "vegan,vegetarian"), ["LEFT pasta 3"])
      or (reply, counts()) == (["ERR not vegan"], ["LEFT pasta 5"])
  })
}

test "of twenty cancels at once, one gives the portions back" {
  with_server(() => {
    publish("COUNT lemon 5")
    expect order("a1 sorbet 5") == taken("a1")
    for page in 0..20 { open_till("page {page}", web_token) }
    replies = tasks.map_index(20, page => send("page {page}", "CANCEL a1"))
    expect replies.count(reply => reply == ["LEFT lemon 5", "OK"]) == 1
    expect replies.count(reply => reply == ["OK"]) == 19 and counts() == ["LEFT lemon 5"]
  })
}

test "a cancel that races its own repeat, its order's retry and a new order is done once" {
  with_server(() => {
    publish("COUNT lemon 3")
    expect order("a1 sorbet 3") == taken("a1")
    for connection in ["repeat", "retry"] { open_till(connection, web_token) }
    open_till("bar", bar_token)
    (first, again, retry, other) = simulate(
      only: [],
      () => tasks.all(
        () => cancel("a1"),
        () => send("repeat", "CANCEL a1"),
        () => send("retry", "ORDER a1 sorbet 3"),
        () => send("bar", "ORDER b1 sorbet 2"),
      ),
    )

    expect [first, again].sorted() == [["LEFT lemon 3", "OK"], ["OK"]]
    expect retry == taken("a1") or retry == ["ERR cancelled"]
    expect (other, counts()) == (taken("b1"), ["LEFT lemon 1"])
      or (other, counts()) == (["ERR off"], ["LEFT lemon 3"])
  })
}

test "whichever comes first, a cook's shortage outlasts a cancel" {
  with_server(() => {
    publish("COUNT lemon 2")
    expect order("a1 sorbet 2") == taken("a1")
    (reply, _) = simulate(only: [], () => tasks.all(() => cancel("a1"), () => publish("OUT lemon")))
    expect reply == ["LEFT lemon 2", "OK"] or reply == ["OK"]
    expect shortages() == ["lemon"] and counts() == []
  })
}

// ## Failures

test "confirmed shortages and returns survive a power cut" {
  with_server(() => {
    expect send("ann", "OUT basil rocket\nBACK rocket") == ["OK", "OK"]
    power_loss()
    start([])
    expect shortages() == ["basil"]
  })
}

test "the shortages are kept in the folder that --data names" {
  with_server(() => {
    publish("OUT basil")
    start(["--listen", "127.0.0.1:8090", "--menu", "menu.json", "--data", "other"])
    expect shortages() == []
    start(["--listen", "127.0.0.1:8090", "--menu", "menu.json", "--data", "data"])
    expect shortages() == ["basil"]
  })
}

test "a second broker on the same data exits with 3, and the first carries on" {
  with_server(() => {
    publish("OUT lemon")
    second =
      scenarios.start_command("COOKS=ann:{ann_token} --listen 127.0.0.1:8091 --menu menu.json")
    expect second.wait_for_exit(60s) == 3 and second.stdout() == ""
    expect shortages() == ["lemon"]
  })
}

test "a cook is told when a shortage can't be saved" {
  with_server(() => {
    set_disk_fault(:full)
    expect send("ann", "OUT basil") == ["ERR down"]
    expect shortages() == []

    set_disk_fault(:ok)
    expect send("ann", "OUT basil") == ["OK"]
  })
}

// The second change gets the revision that the first would have had, so a board that was made from
// the first would pass for the second's.
test "a change that wasn't saved leaves nothing in the shared board" {
  with_server(() => {
    subscribe("screen", "section:desserts")
    set_disk_fault(each(:full, :error))
    expect send("ann", "OUT tomato") == ["ERR down"]
    expect send("screen", "PING") == ["OK"]

    set_disk_fault(:ok)
    wait(30s)
    publish("OUT lemon")
    expect receive("screen") == ["OFF section:desserts sorbet"]
    expect send("screen", "SUB section:starters")[0].starts_with("AVAILABLE")
  })
}

test "whatever became of a return, a shortage that's confirmed after it is kept" {
  with_server(() => {
    publish("OUT lemon")
    replies = simulate(() => send("ann", "BACK lemon\nOUT lemon"))
    if each(true, false) { scenarios.kill() } else { power_loss() }
    start([])
    expect shortages() == ["lemon"] or replies.get(1) != "OK"
  })
}

test "a shortage and its return are still saved when other files have filled the disk" {
  with_server(() => {
    scenarios.main_host().edit_disk((edit disk) => disk.free_bytes = 0)
    publish("OUT basil rocket")
    start([])
    scenarios.main_host().edit_disk((edit disk) => disk.free_bytes = 0)
    sign_in("bo", bo_token)
    expect send("bo", "BACK rocket") == ["OK"]
    power_loss()
    start([])
    expect shortages() == ["basil"]
  })
}

test "whatever fails, a request is saved whole or not at all, and a confirmed one is kept" {
  with_server(() => {
    reply = simulate(() => send("ann", "OUT basil rocket"))
    saved = shortages()
    expect saved == ["basil", "rocket"] or (saved == [] and reply != ["OK"])
  })
}

test "whatever fails, a screen isn't told that a dish is back unless that was saved" {
  with_server(() => {
    publish("OUT lemon")
    subscribe("screen", "section:desserts")
    heard = simulate(() => {
      (_, lines) = tasks.all(() => send("ann", "BACK lemon"), () => receive("screen"))
      lines
    })

    expect heard.is_empty() or shortages() == []
  })
}

test "whatever fails, a confirmed order is kept, and a retry leaves it taken exactly once" {
  with_server(() => {
    for count in ["tomato 5", "basil 2"] { publish("COUNT {count}") }
    reply = simulate(() => order("a1 tomato-soup 2"))
    if each(true, false) { scenarios.kill() } else { power_loss() }
    restart()
    after: (List<Text>, List<Text>) = (["LEFT tomato 3"], ["basil"])
    saved = (counts(), shortages())
    expect saved == after
      or (saved == (["LEFT basil 2", "LEFT tomato 5"], []) and reply != taken("a1"))

    expect order("a1 tomato-soup 2") == taken("a1") and (counts(), shortages()) == after
  })
}

test "an order that gets ERR down can be sent again" {
  with_server(() => {
    publish("COUNT lemon 5")
    set_disk_fault(each(:full, :error))
    expect order("a1 sorbet 2") == ["ERR down"]
    expect order("a1 sorbet 2") == ["ERR down"]

    set_disk_fault(:ok)
    wait(30s)
    expect order("a1 sorbet 2") == taken("a1") and counts() == ["LEFT lemon 3"]
  })
}

test "while the disk is failing, a confirmed order still gets its first reply" {
  with_server(() => {
    expect order("a1 sorbet 2") == taken("a1")
    set_disk_fault(each(:full, :error))
    expect order("a2 sorbet 1") == ["ERR down"]
    expect order("a1 sorbet 2") == taken("a1")
    expect order("a1 sorbet 1") == ["ERR reused"]
  })
}

test "orders leave a full disk's reserve to the cooks" {
  with_server(() => {
    scenarios.main_host().edit_disk((edit disk) => disk.free_bytes = 0)
    replies = send_all("web", List.filled_by(2_000, at => "ORDER a{at} sorbet 1"))
    expect replies.last() == "ERR down"
    publish("OUT lemon")
  })
}

test "whatever fails, a confirmed cancel is kept, and a repeat leaves it done exactly once" {
  with_server(() => {
    for count in ["tomato 5", "basil 2"] { publish("COUNT {count}") }
    expect order("a1 tomato-soup 2") == taken("a1")
    reply = simulate(() => cancel("a1"))
    if each(true, false) { scenarios.kill() } else { power_loss() }
    restart()
    raised: List<Text> = ["LEFT basil 2", "LEFT tomato 5"]
    if counts() == raised {
      expect order("a1 tomato-soup 2") == ["ERR cancelled"] and cancel("a1") == ["OK"]
    } else {
      expect reply.last() != "OK" and counts() == ["LEFT tomato 3"] and shortages() == ["basil"]
      expect cancel("a1") == raised + ["OK"]
    }

    expect counts() == raised and shortages() == []
  })
}

test "nobody is told of a cancel while it's still on its way to the disk" {
  with_server(() => {
    publish("COUNT lemon 5")
    expect order("a1 sorbet 2") == taken("a1")
    for connection in ["other", "retry"] { open_till(connection, web_token) }
    set_disk_fault(:slow(2s))
    expect write_bytes("web", "CANCEL a1\n", 200ms).bytes() == ""
    expect write_bytes("other", "CANCEL a1\n", 200ms).bytes() == ""
    expect send("retry", "ORDER a1 sorbet 2") == taken("a1")

    wait(10s)
    expect receive("web") == ["LEFT lemon 5", "OK"] and receive("other") == ["OK"]
  })
}

test "a cancel that gets ERR down can be sent again, and a confirmed one still gets OK" {
  with_server(() => {
    publish("COUNT lemon 5")
    for id in ["a1", "a2"] { expect order("{id} sorbet 2") == taken(id) }
    expect cancel("a1") == ["LEFT lemon 3", "OK"]
    set_disk_fault(each(:full, :error))
    expect cancel("a2") == ["ERR down"] and cancel("a2") == ["ERR down"]
    expect cancel("a1") == ["OK"] and order("a1 sorbet 2") == ["ERR cancelled"]

    set_disk_fault(:ok)
    wait(30s)
    expect cancel("a2").last() == "OK" and counts() == ["LEFT lemon 5"]
  })
}

test "cancels leave a full disk's reserve to the cooks" {
  with_server(() => {
    order_soups(2_000)
    scenarios.main_host().edit_disk((edit disk) => disk.free_bytes = 0)
    replies = send_all("web", List.filled_by(2_000, at => "CANCEL soup-{at}"))
    expect replies.last() == "ERR down"
    publish("OUT lemon")
  })
}

// This shortage is past even the store's reserve, so cooks can only end things, and add nothing.
test "while memory is short, a new order gets ERR down, but a retry, a cancel and a return don't" {
  with_server(() => {
    publish("COUNT lemon 5")
    expect order("a1 sorbet 2") == taken("a1")
    runtime.simulate_memory_shortage(true)
    expect order("a2 sorbet 1") == ["ERR down"] and order("a1 sorbet 2") == taken("a1")
    expect cancel("a1") == ["LEFT lemon 5", "OK"]

    subscribe("screen", "section:desserts")
    publish("BACK lemon")
    expect receive("screen") == ["AVAILABLE section:desserts sorbet labels={all_labels}"]
  })
}

test "the broker doesn't start while memory is short, and keeps its data" {
  with_server(() => {
    for request in ["OUT basil", "COUNT lemon 5"] { publish(request) }
    runtime.simulate_memory_shortage(true)
    expect refused_restart().contains("STET_MEMORY")

    runtime.simulate_memory_shortage(false)
    start([])
    expect shortages() == ["basil"] and counts() == ["LEFT lemon 5"]
  })
}

test "a shutdown closes the screens at once, and they find their dishes still off afterward" {
  with_server(() => {
    publish("OUT lemon")
    subscribe("screen", "section:desserts")
    since = scenarios.checkpoint()
    scenarios.send_sigterm()
    expect since.exit_codes() == [0]
    expect scenarios.checkpoint().at - since.at < 1_000
    expect write_bytes("screen", "", 1s).is_closed()

    start([])
    expect send("again", "SUB section:desserts") == ["OFF section:desserts sorbet", "OK"]
  })
}
