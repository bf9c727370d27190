// Several clients at once.
import tasks
import server/scenarios
import ./helpers {
  bar_token, bo_token, cancel, counts, display, fresh_display, open_till, order, publish, receive,
  send, send_all, shortages, sign_in, taken, web_token, with_server,
}

with scenarios

test "a screen that subscribes while two cooks publish misses nothing" {
  with_server(() => {
    sign_in("bo", bo_token)
    requests = "SUB label:vegan\nSUB section:mains"
    (from_ann, from_bo, heard) = simulate(
      only: [],
      () => tasks.all(
        () => send("ann", "OUT basil\nOUT oat-cream\nBACK basil"),
        () => send("bo", "OUT rocket\nOUT vegetable-stock"),
        () => send("screen", requests),
      ),
    )

    expect from_ann == ["OK", "OK", "OK"] and from_bo == ["OK", "OK"]
    expect shortages() == ["oat-cream", "rocket", "vegetable-stock"]
    expect display(heard + receive("screen")) == fresh_display(requests)
  })
}

test "in a rush, just the counted portions are taken, and each retry gets the same reply" {
  with_server(() => {
    publish("COUNT oat-cream 50")
    for page in 0..20 { open_till("page {page}", web_token) }
    ids = List.filled_by(20, page => List.filled_by(10, at => "a{page}-{at}"))
    requests = ids.map(own => own.map(id => "ORDER {id} green-pasta 1 vegan"))
    replies = tasks.map_index(20, page => send_all("page {page}", requests[page]))

    lines = replies.flat_map(own => own)
    expect ids.flat_map(own => own).count(id => lines.has(taken(id, "vegan,vegetarian")[0])) == 50
    expect lines.count(line => line == "ERR not vegan") == 150 and lines.size == 250
    expect tasks.map_index(20, page => send_all("page {page}", requests[page])) == replies
    expect counts() == [] and shortages() == ["oat-cream"]
  })
}

test "an order that races its own retry, and another till's order, is taken once" {
  with_server(() => {
    publish("COUNT lemon 3")
    open_till("retry", web_token)
    open_till("bar", bar_token)
    (first, again, other) = simulate(
      only: [],
      () => tasks.all(
        () => order("a1 sorbet 2"),
        () => send("retry", "ORDER a1 sorbet 2"),
        () => send("bar", "ORDER a1 sorbet 2"),
      ),
    )

    expect again == first and [first, other].sorted() == [["ERR only 1"], taken("a1")]
    expect counts() == ["LEFT lemon 1"]
  })
}

test "an order that races a cook's shortage is either made before it or refused" {
  with_server(() => {
    for count in ["oat-cream 5", "pasta 5"] { publish("COUNT {count}") }
    (reply, _) = simulate(
      only: [],
      () => tasks.all(() => order("a1 green-pasta 2 vegan"), () => publish("OUT oat-cream")),
    )

    expect shortages() == ["oat-cream"]
    expect (reply, counts()) == (taken("a1", "vegan,vegetarian"), ["LEFT pasta 3"])
      or (reply, counts()) == (["ERR not vegan"], ["LEFT pasta 5"])
  })
}

test "of twenty cancels at once, one gives the portions back" {
  with_server(() => {
    publish("COUNT lemon 5")
    expect order("a1 sorbet 5") == taken("a1")
    for page in 0..20 { open_till("page {page}", web_token) }
    replies = tasks.map_index(20, page => send("page {page}", "CANCEL a1"))
    expect replies.count(reply => reply == ["LEFT lemon 5", "OK"]) == 1
    expect replies.count(reply => reply == ["OK"]) == 19 and counts() == ["LEFT lemon 5"]
  })
}

test "a cancel that races its own repeat, its order's retry and a new order is done once" {
  with_server(() => {
    publish("COUNT lemon 3")
    expect order("a1 sorbet 3") == taken("a1")
    for connection in ["repeat", "retry"] { open_till(connection, web_token) }
    open_till("bar", bar_token)
    (first, again, retry, other) = simulate(
      only: [],
      () => tasks.all(
        () => cancel("a1"),
        () => send("repeat", "CANCEL a1"),
        () => send("retry", "ORDER a1 sorbet 3"),
        () => send("bar", "ORDER b1 sorbet 2"),
      ),
    )

    expect [first, again].sorted() == [["LEFT lemon 3", "OK"], ["OK"]]
    expect retry == taken("a1") or retry == ["ERR cancelled"]
    expect (other, counts()) == (taken("b1"), ["LEFT lemon 1"])
      or (other, counts()) == (["ERR off"], ["LEFT lemon 3"])
  })
}

test "whichever comes first, a cook's shortage outlasts a cancel" {
  with_server(() => {
    publish("COUNT lemon 2")
    expect order("a1 sorbet 2") == taken("a1")
    (reply, _) = simulate(only: [], () => tasks.all(() => cancel("a1"), () => publish("OUT lemon")))
    expect reply == ["LEFT lemon 2", "OK"] or reply == ["OK"]
    expect shortages() == ["lemon"] and counts() == []
  })
}
