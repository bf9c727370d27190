// What a cancel gives back, and what it leaves alone.
import server/scenarios
import ../samples { menu_json }
import ./helpers {
  all_labels, bar_token, cancel, counts, open_till, order, order_soups, publish, receive, restart,
  restart_with_data, restart_with_menu, risotto_labels, send, shortages, SmallCount, subscribe,
  taken, with_server,
}

with scenarios

test "when a card is declined, the last vegan pastas go back on sale" {
  with_server(() => {
    subscribe("vegan", "label:vegan")
    subscribe("desserts", "section:desserts")
    pasta = "AVAILABLE label:vegan green-pasta labels=vegan,vegetarian left=2"
    publish("COUNT oat-cream 2")
    expect receive("vegan") == [pasta]
    expect order("a1 green-pasta 2 vegan") == taken("a1", "vegan,vegetarian")
    expect receive("vegan") == ["OFF label:vegan green-pasta"]

    expect cancel("a1") == ["LEFT oat-cream 2", "OK"]
    expect receive("vegan") == [pasta] and shortages() == []
    expect order("a2 green-pasta 2 vegan") == taken("a2", "vegan,vegetarian")
    expect receive("desserts") == []
  })
}

test "each cancel gives back just what its own order took" {
  with_server(() => {
    for count in ["basil 5", "pesto 3"] { publish("COUNT {count}") }
    expect order("a1 risotto 2") == taken("a1", risotto_labels)
    expect order("a2 green-pasta 1") == taken("a2", "vegan,vegetarian")
    expect order("a3 risotto 1") == taken("a3", risotto_labels, without: "pesto")
    expect cancel("a1") == ["LEFT basil 4", "LEFT pesto 2", "OK"]
    expect cancel("a3") == ["OK"]
    expect cancel("a2") == ["LEFT basil 5", "LEFT pesto 3", "OK"]
  })
}

test "a cancel gives back the substitute that was used, even once the usual choice is back" {
  with_server(() => {
    for request in ["OUT basil", "COUNT rocket 4"] { publish(request) }
    expect order("a1 risotto 3") == taken("a1", risotto_labels, "basil:rocket")
    publish("BACK basil")
    subscribe("screen", "section:mains")
    expect cancel("a1") == ["LEFT rocket 4", "OK"] and receive("screen") == []
  })
}

test "an order is cancelled once, across restarts" {
  with_server(() => {
    publish("COUNT lemon 5")
    expect order("a1 sorbet 2") == taken("a1")
    replies: List<List<Text>> = [["LEFT lemon 5", "OK"], ["OK"]]
    for reply in replies {
      scenarios.kill()
      restart()
      expect cancel("a1") == reply
    }

    expect order("a1 sorbet 2") == ["ERR cancelled"] and order("a1 sorbet 1") == ["ERR reused"]
    expect counts() == ["LEFT lemon 5"]
  })
}

test "a cancel leaves alone whatever a cook has reported since the order, and gives back the rest" {
  portions = each(2, 5)  // The order takes the last of the tomato, or leaves some.
  report =
    each("OUT tomato", "BACK tomato", "COUNT tomato 0", "COUNT tomato 3", "COUNT tomato 9999")
  with_server(() => {
    for count in ["tomato {portions}", "basil 4"] { publish("COUNT {count}") }
    expect order("a1 tomato-soup 2") == taken("a1")
    publish(report)
    out = send("ann", "SHORTAGES")
    tomato = counts().filter(line => line.contains("tomato"))
    expect cancel("a1") == ["LEFT basil 4", "OK"]
    expect send("ann", "SHORTAGES") == out and counts() == ["LEFT basil 4"] + tomato
  })
}

test "when a later count sells out, only the orders that took from it bring it back" {
  with_server(() => {
    expect order("a0 sorbet 1") == taken("a0")
    for id in ["a1", "a2"] {
      publish("COUNT lemon 2")
      expect order("{id} sorbet 2") == taken(id)
    }

    expect cancel("a0") == ["OK"] and cancel("a1") == ["OK"] and shortages() == ["lemon"]
    expect cancel("a2") == ["LEFT lemon 2", "OK"] and shortages() == []
  })
}

test "a cancel gives back what was taken, in name order, even if the dish has left the menu" {
  with_server(() => {
    for count in ["tomato 9999", "basil 99"] { publish("COUNT {count}") }
    expect order("a1 tomato-soup 99") == taken("a1")
    restart_with_menu(menu_json.replace("tomato-soup", "red-soup"))
    expect cancel("a1") == ["LEFT basil 99", "LEFT tomato 9999", "OK"]
  })
}

test "a cancel doesn't count something that has been dropped from the menu" {
  with_server(() => {
    publish("COUNT lemon 2")
    expect order("a1 sorbet 2") == taken("a1")
    publish("BACK lemon")
    restart_with_menu(menu_json.replace("lemon", "lime"))
    expect cancel("a1") == ["OK"] and counts() == []
  })
}

test "a cancel's notices come before its reply, and the log says which till brought what back" {
  with_server(() => {
    for count in ["tomato 2", "basil 3"] { publish("COUNT {count}") }
    expect order("a1 tomato-soup 2") == taken("a1")
    subscribe("web", "section:starters")
    since = scenarios.checkpoint()
    expect cancel("a1") == [
      "AVAILABLE section:starters tomato-soup labels={all_labels} left=2",
      "LEFT basil 3",
      "LEFT tomato 2",
      "OK",
    ]
    expect since.log_lines().count(line => line.contains(`"web" cancelled`)) == 1
    expect since.was_logged("tomato")
  })
}

test "two tills with the same id each cancel their own order" {
  with_server(() => {
    publish("COUNT lemon 5")
    open_till("bar", bar_token)
    expect order("a1 sorbet 1") == taken("a1") and send("bar", "ORDER a1 sorbet 3") == taken("a1")
    expect send("bar", "CANCEL a1\nCANCEL a1") == ["LEFT lemon 4", "OK", "OK"]
    expect order("a1 sorbet 1") == taken("a1") and cancel("a1") == ["LEFT lemon 5", "OK"]
  })
}

test "a refused cancel gets the first reason that applies, and changes nothing" {
  with_server(() => {
    publish("COUNT lemon 5")
    expect order("a1 sorbet 1") == taken("a1")
    open_till("bar", bar_token)
    for connection in ["web", "ann", "screen"] {
      expect send(connection, "CANCEL\nCANCEL a1 a2\nCANCEL A1") == List.filled(3, "ERR bad")
    }

    for connection in ["ann", "screen"] {
      expect send(connection, "CANCEL a1\nCANCEL a2") == List.filled(2, "ERR tills-only")
    }

    expect cancel("a2") == ["ERR missing a2"]
    expect send("bar", "CANCEL a1\nPING") == ["ERR missing a1", "OK"]
    expect order("a1 sorbet 1") == taken("a1")

    order_soups(10_000)
    expect cancel("a1") == ["ERR missing a1"] and counts() == ["LEFT lemon 4"]
  })
}

test "a cancel that arrives before its order isn't remembered" {
  with_server(() => {
    publish("COUNT lemon 5")
    expect cancel("a1") == ["ERR missing a1"]
    expect order("a1 sorbet 2") == taken("a1") and counts() == ["LEFT lemon 3"]
    expect order("a1 sorbet 2") == taken("a1")
    expect cancel("a1") == ["LEFT lemon 5", "OK"]
  })
}

test "a cancelled order keeps its id, and its place among the latest 10,000" {
  with_server(() => {
    for id in ["a1", "a2"] { expect order("{id} sorbet 1") == taken(id) }
    order_soups(9_998)
    expect cancel("a2") == ["OK"] and cancel("a1") == ["OK"] and cancel("a1") == ["OK"]
    expect order("a1 sorbet 1") == ["ERR cancelled"] and order("a1 sorbet 2") == ["ERR reused"]

    expect order("a3 sorbet 1") == taken("a3")
    expect cancel("a1") == ["ERR missing a1"] and order("a2 sorbet 1") == ["ERR cancelled"]
    expect order("a1 sorbet 1") == taken("a1") and order("a1 sorbet 1") == taken("a1")
  })
}

// The last build without CANCEL saved these after `COUNT lemon 5` and web's `ORDER a1 sorbet 2`.
// The zeros at the end of state.1 have been cut off.
const data_before_cancels = embed "../../test/before_cancels/"

test "an order that was saved before there were cancels can be cancelled, and gives nothing back" {
  with_server(() => {
    restart_with_data(data_before_cancels)
    expect order("a1 sorbet 2") == taken("a1")
    expect cancel("a1") == ["OK"]
    expect order("a1 sorbet 2") == ["ERR cancelled"] and counts() == ["LEFT lemon 3"]
  })
}

test "a count that was saved before there were cancels gets back only what new orders took" {
  with_server(() => {
    restart_with_data(data_before_cancels)
    expect order("a2 sorbet 3") == taken("a2")
    expect cancel("a1") == ["OK"] and shortages() == ["lemon"]
    expect cancel("a2") == ["LEFT lemon 3", "OK"]
  })
}

// This knows nothing of batches, or of what a cancel should give back.
type SorbetStep = count(SmallCount) | out | order(SmallCount) | cancel(SmallCount)

test "whatever is cancelled, no more sorbets are sold or on sale than the cook last counted" (
  steps: List<SorbetStep>,
) {
  with_server(() => {
    publish("COUNT lemon 5")
    var counted = 5, sold_since = Map<Int, Int>()
    for step in steps {
      match step {
        :count(_) | :out => {
          counted = if step is :count(portions) { portions } else { 0 }
          publish(if step is :out { "OUT lemon" } else { "COUNT lemon {counted}" })
          sold_since.clear()
        }
        :order(at) => {
          is_new = order("a{at} no-dish 1") != ["ERR reused"]
          plates = 1 + at % 3
          if order("a{at} sorbet {plates}") == taken("a{at}") and is_new { sold_since[at] = plates }
        }
        :cancel(at) => if cancel("a{at}").last() == "OK" { sold_since.swap_remove(at) }
      }

      left = counted - sold_since.values().sum()
      expect counts() == if left == 0 { [] } else { ["LEFT lemon {left}"] }
      expect shortages().has("lemon") == (left == 0)
    }
  })
}
