import random
import ./samples { sample_menu }

// Describes a dish of the sample menu as its labels and then its changes.
fn describe(dish: Str, out: [Text]) -> Text {
  menu = sample_menu()
  index = menu.dishes.find_where(each => each.name == dish) else panic("no such dish")
  served = offers(menu, Stock { out: Set.of(out) })[index] else return "off"
  changes = served.changes.map(change => match change.substitute {
    some(id) => "{menu.items[id].name} for {menu.items[change.usual].name}"
    none => "no {menu.items[change.usual].name}"
  })

  "{served.labels.join(" ")}: {changes.join(", ")}"
}

test "a shortage is followed through a sauce inside a sauce" {
  expect describe("green-pasta", []) == "vegan vegetarian: "
  expect describe("green-pasta", ["basil"]) == "vegan vegetarian: rocket for basil"
  expect describe("green-pasta", ["basil", "rocket"]) == "off"
  expect describe("green-pasta", ["pesto"]) == "off"
}

test "a substitute takes away just the labels that it breaks" {
  expect describe("green-pasta", ["oat-cream"]) == "vegetarian: cream for oat-cream"
  expect describe("risotto", ["vegetable-stock"])
    == "gluten-free: chicken-stock for vegetable-stock"
}

test "a garnish that can't be made is left off, along with its own substitutes" {
  expect describe("risotto", ["basil", "olive-oil"]) == "vegan vegetarian gluten-free: no pesto"
}

test "a substitute that isn't in use changes nothing by running out" {
  expect describe("green-pasta", ["rocket", "cream"]) == describe("green-pasta", [])
}

test "a dish doesn't gain a label from a shortage" {
  expect describe("risotto", ["pine-nuts"])
    == "vegan vegetarian gluten-free: sunflower-seeds for pine-nuts"
}

// ## A plain model
// It works from the top down, as a cook would, and lists everything that goes on the plate.

type Plating { items: List<ItemId> = [], changes: List<Change> = [] }

fn plate_plainly(menu: Menu, out: [Text], recipe: [Part]) -> Plating? {
  var plating = Plating {}
  for part in recipe {
    var is_filled = false
    for id in part.choices {
      if out.has(menu.items[id].name) { continue }
      inner = plate_plainly(menu, out, menu.items[id].recipe) else continue
      if id != part.choices[0] {
        plating.changes.push(Change { usual: part.choices[0], substitute: id })
      }

      plating.items += [id] + inner.items
      plating.changes += inner.changes
      is_filled = true
      break
    }

    if is_filled { continue }
    if not part.is_garnish { return none }
    plating.changes.push(Change { usual: part.choices[0], substitute: none })
  }

  plating
}

fn random_recipe(edit rng: random.Rng, item_count: Int) -> List<Part> {
  List.filled_by(1 + rng.below(3), _ => Part {
    choices: List.filled_by(1 + rng.below(3), _ => rng.below(item_count)),
    is_garnish: rng.below(3) == 0,
  })
}

// It has four ingredients, three sauces and three dishes.
fn random_menu(edit rng: random.Rng) -> Menu {
  labels: List<Name> = ["a", "b", "c"]
  items = List.filled_by(7, id => Item {
    name: "item-{id}",
    breaks: labels.filter(_ => id < 4 and rng.below(4) == 0),
    recipe: if id < 4 { [] } else { random_recipe(edit rng, id) },
  })

  dishes = List.filled_by(3, id => Dish {
    name: "dish-{id}",
    section: "mains",
    labels: labels.filter(_ => rng.below(4) > 0),
    recipe: random_recipe(edit rng, items.size),
  })

  Menu { labels, items, dishes }
}

test "on a random menu, every set of shortages gives what the plain model does" (seed: u16) {
  var rng = random.new(seed)
  menu = random_menu(edit rng)
  counted = menu.items.filter(_ => rng.below(3) == 0)
  counts: Counts = Map.of(counted, item => (item.name, 1 + rng.below(9)))
  for mask in 0..1 << menu.items.size {
    var out = List<Text>()
    for id, item in menu.items {
      if ((mask >> id) & 1) == 1 { out.push(item.name) }
    }

    for index, served in offers(menu, Stock { out: Set.of(out), counts }) {
      dish = menu.dishes[index]
      expect served == plate_plainly(menu, out, dish.recipe).map(plating => Offer {
        labels: Frozen.of(dish.labels.filter(label => {
          plating.items.all(id => not menu.items[id].breaks.has(label))
        })),
        changes: Frozen.of(Set.of(plating.changes).into_list()),
        left: plating.items.filter_map(id => counts.get(menu.items[id].name)).min(),
      })
    }
  }
}
