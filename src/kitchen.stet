// Follows the recipes to decide what the kitchen can serve while some items are out.
import ./menu { Dish, Item, ItemId, Menu, Part }
import ./name { Name }

// A part that isn't made with its usual choice. With no substitute, it's a garnish that's left off.
pub data Change { usual: ItemId, substitute: ItemId? }

// A dish that can be served. It's altered if it has any changes.
pub data Offer { labels: List<Name>, changes: List<Change> }

// An ingredient, a sauce or a dish as it's made now, counting all that goes into it.
data Portion { breaks: Set<Text> = Set(), changes: Set<Change> = Set() }

// Returns an offer for each of the menu's dishes, or none for one that's off.
pub fn offers(menu: Menu, out: Set<Text>) -> List<Offer?> {
  portions = prepare_items(menu.items, out)
  menu.dishes.map(dish => offer(dish, portions))
}

// Returns a portion of each item, or none for one that isn't available.
fn prepare_items(items: [Item], out: Set<Text>) -> List<Portion?> {
  var portions = List<Portion?>()
  for item in items { portions.push(prepare_item(item, out, portions)) }
  portions
}

fn prepare_item(item: Item, out: Set<Text>, portions: [Portion?]) -> Portion? {
  if out.has(item.name) { return none }
  var portion = try follow(item.recipe, portions)
  for label in item.breaks { portion.breaks.add(label) }
  portion
}

fn offer(dish: Dish, portions: [Portion?]) -> Offer? {
  plate = try follow(dish.recipe, portions)
  Offer {
    labels: dish.labels.filter(label => not plate.breaks.has(label)),
    changes: plate.changes.keys(),
  }
}

// Makes each part with its first available choice. Returns none if a required part has none.
fn follow(recipe: [Part], portions: [Portion?]) -> Portion? {
  var made = Portion {}
  for part in recipe {
    usual = part.choices[0]
    chosen = part.choices.first_where(id => portions[id] is not none) else {
      if not part.is_garnish { return none }
      made.changes.add(Change { usual, substitute: none })
      continue
    }

    if chosen != usual { made.changes.add(Change { usual, substitute: chosen }) }
    portion = portions[chosen] else panic("it was chosen because it's available")
    made.breaks.add_all(portion.breaks)
    made.changes.add_all(portion.changes)
  }

  made
}
