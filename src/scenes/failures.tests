// Crashes, power cuts, a failing disk and short memory.
import runtime
import tasks
import server/scenarios { power_loss, set_disk_fault, start, wait, write_bytes }
import ./helpers {
  all_labels, ann_token, bo_token, cancel, counts, open_till, order, order_soups, publish, receive,
  refused_restart, restart, send, send_all, shortages, sign_in, subscribe, taken, web_token,
  with_server,
}

with scenarios

test "confirmed shortages and returns survive a power cut" {
  with_server(() => {
    expect send("ann", "OUT basil rocket\nBACK rocket") == ["OK", "OK"]
    power_loss()
    start([])
    expect shortages() == ["basil"]
  })
}

test "the shortages are kept in the folder that --data names" {
  with_server(() => {
    publish("OUT basil")
    start(["--listen", "127.0.0.1:8090", "--menu", "menu.json", "--data", "other"])
    expect shortages() == []
    start(["--listen", "127.0.0.1:8090", "--menu", "menu.json", "--data", "data"])
    expect shortages() == ["basil"]
  })
}

test "a second broker on the same data exits with 3, and the first carries on" {
  with_server(() => {
    publish("OUT lemon")
    second =
      scenarios.start_command("COOKS=ann:{ann_token} --listen 127.0.0.1:8091 --menu menu.json")
    expect second.wait_for_exit(60s) == 3 and second.stdout() == ""
    expect shortages() == ["lemon"]
  })
}

test "a cook is told when a shortage can't be saved" {
  with_server(() => {
    set_disk_fault(:full)
    expect send("ann", "OUT basil") == ["ERR down"]
    expect shortages() == []

    set_disk_fault(:ok)
    expect send("ann", "OUT basil") == ["OK"]
  })
}

// The second change gets the revision that the first would have had, so a board that was made from
// the first would pass for the second's.
test "a change that wasn't saved leaves nothing in the shared board" {
  with_server(() => {
    subscribe("screen", "section:desserts")
    set_disk_fault(each(:full, :error))
    expect send("ann", "OUT tomato") == ["ERR down"]
    expect send("screen", "PING") == ["OK"]

    set_disk_fault(:ok)
    wait(30s)
    publish("OUT lemon")
    expect receive("screen") == ["OFF section:desserts sorbet"]
    expect send("screen", "SUB section:starters")[0].starts_with("AVAILABLE")
  })
}

test "whatever became of a return, a shortage that's confirmed after it is kept" {
  with_server(() => {
    publish("OUT lemon")
    replies = simulate(() => send("ann", "BACK lemon\nOUT lemon"))
    if each(true, false) { scenarios.kill() } else { power_loss() }
    start([])
    expect shortages() == ["lemon"] or replies.get(1) != "OK"
  })
}

test "a shortage and its return are still saved when other files have filled the disk" {
  with_server(() => {
    scenarios.main_host().edit_disk((edit disk) => disk.free_bytes = 0)
    publish("OUT basil rocket")
    start([])
    scenarios.main_host().edit_disk((edit disk) => disk.free_bytes = 0)
    sign_in("bo", bo_token)
    expect send("bo", "BACK rocket") == ["OK"]
    power_loss()
    start([])
    expect shortages() == ["basil"]
  })
}

test "whatever fails, a request is saved whole or not at all, and a confirmed one is kept" {
  with_server(() => {
    reply = simulate(() => send("ann", "OUT basil rocket"))
    saved = shortages()
    expect saved == ["basil", "rocket"] or (saved == [] and reply != ["OK"])
  })
}

test "whatever fails, a screen isn't told that a dish is back unless that was saved" {
  with_server(() => {
    publish("OUT lemon")
    subscribe("screen", "section:desserts")
    heard = simulate(() => {
      (_, lines) = tasks.all(() => send("ann", "BACK lemon"), () => receive("screen"))
      lines
    })

    expect heard.is_empty() or shortages() == []
  })
}

test "whatever fails, a confirmed order is kept, and a retry leaves it taken exactly once" {
  with_server(() => {
    for count in ["tomato 5", "basil 2"] { publish("COUNT {count}") }
    reply = simulate(() => order("a1 tomato-soup 2"))
    if each(true, false) { scenarios.kill() } else { power_loss() }
    restart()
    after: (List<Text>, List<Text>) = (["LEFT tomato 3"], ["basil"])
    saved = (counts(), shortages())
    expect saved == after
      or (saved == (["LEFT basil 2", "LEFT tomato 5"], []) and reply != taken("a1"))

    expect order("a1 tomato-soup 2") == taken("a1") and (counts(), shortages()) == after
  })
}

test "an order that gets ERR down can be sent again" {
  with_server(() => {
    publish("COUNT lemon 5")
    set_disk_fault(each(:full, :error))
    expect order("a1 sorbet 2") == ["ERR down"]
    expect order("a1 sorbet 2") == ["ERR down"]

    set_disk_fault(:ok)
    wait(30s)
    expect order("a1 sorbet 2") == taken("a1") and counts() == ["LEFT lemon 3"]
  })
}

test "while the disk is failing, a confirmed order still gets its first reply" {
  with_server(() => {
    expect order("a1 sorbet 2") == taken("a1")
    set_disk_fault(each(:full, :error))
    expect order("a2 sorbet 1") == ["ERR down"]
    expect order("a1 sorbet 2") == taken("a1")
    expect order("a1 sorbet 1") == ["ERR reused"]
  })
}

test "orders leave a full disk's reserve to the cooks" {
  with_server(() => {
    scenarios.main_host().edit_disk((edit disk) => disk.free_bytes = 0)
    replies = send_all("web", List.filled_by(2_000, at => "ORDER a{at} sorbet 1"))
    expect replies.last() == "ERR down"
    publish("OUT lemon")
  })
}

test "whatever fails, a confirmed cancel is kept, and a repeat leaves it done exactly once" {
  with_server(() => {
    for count in ["tomato 5", "basil 2"] { publish("COUNT {count}") }
    expect order("a1 tomato-soup 2") == taken("a1")
    reply = simulate(() => cancel("a1"))
    if each(true, false) { scenarios.kill() } else { power_loss() }
    restart()
    raised: List<Text> = ["LEFT basil 2", "LEFT tomato 5"]
    if counts() == raised {
      expect order("a1 tomato-soup 2") == ["ERR cancelled"] and cancel("a1") == ["OK"]
    } else {
      expect reply.last() != "OK" and counts() == ["LEFT tomato 3"] and shortages() == ["basil"]
      expect cancel("a1") == raised + ["OK"]
    }

    expect counts() == raised and shortages() == []
  })
}

test "nobody is told of a cancel while it's still on its way to the disk" {
  with_server(() => {
    publish("COUNT lemon 5")
    expect order("a1 sorbet 2") == taken("a1")
    for connection in ["other", "retry"] { open_till(connection, web_token) }
    set_disk_fault(:slow(2s))
    expect write_bytes("web", "CANCEL a1\n", 200ms).bytes() == ""
    expect write_bytes("other", "CANCEL a1\n", 200ms).bytes() == ""
    expect send("retry", "ORDER a1 sorbet 2") == taken("a1")

    wait(10s)
    expect receive("web") == ["LEFT lemon 5", "OK"] and receive("other") == ["OK"]
  })
}

test "a cancel that gets ERR down can be sent again, and a confirmed one still gets OK" {
  with_server(() => {
    publish("COUNT lemon 5")
    for id in ["a1", "a2"] { expect order("{id} sorbet 2") == taken(id) }
    expect cancel("a1") == ["LEFT lemon 3", "OK"]
    set_disk_fault(each(:full, :error))
    expect cancel("a2") == ["ERR down"] and cancel("a2") == ["ERR down"]
    expect cancel("a1") == ["OK"] and order("a1 sorbet 2") == ["ERR cancelled"]

    set_disk_fault(:ok)
    wait(30s)
    expect cancel("a2").last() == "OK" and counts() == ["LEFT lemon 5"]
  })
}

test "cancels leave a full disk's reserve to the cooks" {
  with_server(() => {
    order_soups(2_000)
    scenarios.main_host().edit_disk((edit disk) => disk.free_bytes = 0)
    replies = send_all("web", List.filled_by(2_000, at => "CANCEL soup-{at}"))
    expect replies.last() == "ERR down"
    publish("OUT lemon")
  })
}

// This shortage is past even the store's reserve, so cooks can only end things, and add nothing.
test "while memory is short, a new order gets ERR down, but a retry, a cancel and a return don't" {
  with_server(() => {
    publish("COUNT lemon 5")
    expect order("a1 sorbet 2") == taken("a1")
    runtime.simulate_memory_shortage(true)
    expect order("a2 sorbet 1") == ["ERR down"] and order("a1 sorbet 2") == taken("a1")
    expect cancel("a1") == ["LEFT lemon 5", "OK"]

    subscribe("screen", "section:desserts")
    publish("BACK lemon")
    expect receive("screen") == ["AVAILABLE section:desserts sorbet labels={all_labels}"]
  })
}

test "the broker doesn't start while memory is short, and keeps its data" {
  with_server(() => {
    for request in ["OUT basil", "COUNT lemon 5"] { publish(request) }
    runtime.simulate_memory_shortage(true)
    expect refused_restart().contains("STET_MEMORY")

    runtime.simulate_memory_shortage(false)
    start([])
    expect shortages() == ["basil"] and counts() == ["LEFT lemon 5"]
  })
}

test "a shutdown closes the screens at once, and they find their dishes still off afterward" {
  with_server(() => {
    publish("OUT lemon")
    subscribe("screen", "section:desserts")
    since = scenarios.checkpoint()
    scenarios.send_sigterm()
    expect since.exit_codes() == [0]
    expect scenarios.checkpoint().at - since.at < 1_000
    expect write_bytes("screen", "", 1s).is_closed()

    start([])
    expect send("again", "SUB section:desserts") == ["OFF section:desserts sorbet", "OK"]
  })
}
