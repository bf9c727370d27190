// The broker against the plain version in src/plain_broker.tests, on random menus and requests.
import json
import random
import server/scenarios { power_loss }
import ../plain_broker
import ./helpers {
  bar_token, cancel, counts, open_till, order, publish, receive, restart, restart_with_menu, send,
  shortages, with_server,
}

with scenarios

test "on a random menu, screens and tills hear just what the plain version says" (seed: u16) {
  var rng = random.new(seed)
  file = plain_broker.random_file(edit rng)
  with_server(() => {
    open_till("bar", bar_token)
    scenarios.write_file("menu.json", json.encode(file))
    var stock = plain_broker.Stock {}, topics = List<Text>()
    for step in 0..80 {
      if step % 40 == 0 {
        power_loss()
        restart()
        scenarios.close("bar")
        open_till("bar", bar_token)
        topics.clear()
      }

      screen = "screen {step / 40}"  // A new one connects after each restart.
      topic = plain_broker.topics[rng.below(plain_broker.topics.size)]
      names = List.filled_by(
        1 + rng.below(2),
        _ => plain_broker.item_names[rng.below(plain_broker.item_names.size)],
      )
      shown = topics.flat_map(each => plain_broker.notices(file, stock, each))
      (till, id) = (if rng.below(2) == 0 { "web" } else { "bar" }, "a{rng.below(12)}")
      match rng.below(19) {
        0 | 1 => {
          expect send(screen, "SUB {topic}") == plain_broker.notices(file, stock, topic) + ["OK"]
          topics.push_unique(topic)
          continue
        }
        2 => {
          expect send(screen, "UNSUB {topic}") == ["OK"]
          topics.retain(each => each != topic)
          continue
        }
        3 | 4 => {
          publish("OUT {names.join(" ")}")
          for name in names { stock.mark_out(name) }
        }
        5..=7 => {
          publish("BACK {names.join(" ")}")
          for name in names { stock.bring_back(name) }
        }
        8..=10 => {
          portions = rng.below(6)
          publish("COUNT {names[0]} {portions}")
          stock.count(file, names[0], portions)
        }
        11..=13 => {
          // It's often one of the latest orders, whose portions are likelier to come back.
          recent = rng.choice(stock.orders.keys().last_items(3))
          key = if rng.below(3) > 0 and recent is some(found) { found } else { (till, id) }
          expect send(key.0, "CANCEL {key.1}") == stock.cancel(key.0, key.1)
        }
        else => {
          wanted = match stock.orders.get((till, id)) {
            some(first) if rng.below(2) == 0 => copy first.order
            else => plain_broker.random_order(edit rng)
          }

          request = "ORDER {id} {wanted.dish} {wanted.plates} {wanted.labels.join(" ")}"
          expect send(till, request) == stock.order(file, till, id, wanted)
        }
      }

      due = topics.flat_map(each => plain_broker.notices(file, stock, each))
      expect receive(screen) == due.filter(line => not shown.has(line))
      expect counts()
        == stock.counts.keys().sorted().map(name => "LEFT {name} {stock.counts[name]}")
      expect shortages() == stock.out.keys().sorted()
    }
  })
}

// The test above seldom counts a sauce while a substitute is in use, and then ends that shortage.
test "on a random menu, sauces that are counted in shortages keep what the plain version says" (
  seed: u16,
) {
  var rng = random.new(seed)
  file = plain_broker.random_file(edit rng)
  ingredients = file.ingredients.keys()
  with_server(() => {
    restart_with_menu(json.encode(file))
    var stock = plain_broker.Stock {}
    for round in 0..20 {
      short = ingredients.filter(_ => rng.below(3) == 0)
      for name in short {
        publish("OUT {name}")
        stock.mark_out(name)
      }

      (sauce, portions) = (file.sauces[rng.below(file.sauces.size)].name, rng.below(5))
      publish("COUNT {sauce} {portions}")
      stock.count(file, sauce, portions)
      for name in short {
        publish("BACK {name}")
        stock.bring_back(name)
      }

      wanted = plain_broker.random_order(edit rng)
      expect order("a{round} {wanted.dish} {wanted.plates} {wanted.labels.join(" ")}")
        == stock.order(file, "web", "a{round}", wanted)
      if rng.below(2) == 0 { expect cancel("a{round}") == stock.cancel("web", "a{round}") }
      for topic in plain_broker.topics {
        expect send("screen", "SUB {topic}\nUNSUB {topic}")
          == plain_broker.notices(file, stock, topic) + ["OK", "OK"]
      }
    }
  })
}
