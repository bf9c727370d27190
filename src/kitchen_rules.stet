// What the claims mean by a right offer or plate, and by the kitchen's steps toward one. These
// functions never run. They're a part of the module so that they can see its private types.
part of kitchen

// Of the `wanted` labels, `kept` has just those that nothing on the plate breaks, and that were
// noted for each of its counted sauces.
pub spec fn has_right_labels(
  items: [Item],
  stock: Stock,
  recipe: [Part],
  wanted: [Name],
  kept: [Name],
) -> Bool {
  every label: Name {
    kept.has(label)
      == (wanted.has(label)
        and not plate_breaks(items, stock.out, recipe, label)
        and not note_breaks(items, stock, recipe, label))
  }
}

pub spec fn is_right_plate(items: [Item], stock: Stock, dish: Dish, plate: Plate?) -> Bool {
  made = plate else return is_right_offer(items, stock, dish, none)
  is_right_offer(items, stock, dish, made.offer) and every name: Text {
    made.counted.has(name)
      == (stock.counts.has(name) and plate_has(items, stock.out, dish.recipe, name))
  }
}

pub spec fn is_right_offer(items: [Item], stock: Stock, dish: Dish, offer: Offer?) -> Bool {
  // A dish is offered exactly when everything that it requires has an available choice.
  served = offer else return not can_make(items, stock.out, dish.recipe)

  can_make(items, stock.out, dish.recipe)
    and has_right_labels(items, stock, dish.recipe, dish.labels, served.labels)
    // Its labels are the menu's own list unless it has lost one.
    and (served.labels == dish.labels) == dish.labels.all(label => served.labels.has(label))
    // It lists every change to its plate, and no other.
    and every change: Change {
      served.changes.has(change) == plate_has_change(items, stock.out, dish.recipe, change)
    }
    // So it has no changes exactly when nothing that usually goes into it has run out.
    and served.changes.is_empty() == plate_is_as_usual(items, stock.out, dish.recipe)
    and is_smallest_count(items, stock, dish.recipe, served.left)
}

spec fn is_right_preparation(
  items: [Item],
  stock: Stock,
  id: Int,
  preparation: Preparation?,
) -> Bool {
  made = preparation
    else return not is_available(items, stock.out, id) and not is_as_usual(items, stock.out, id)
  is_available(items, stock.out, id)
    and every label: Name {
      made.breaks.has(label) == item_breaks(items, stock.out, id, label)
    }
    and every change: Change {
      made.changes.has(change) == item_has_change(items, stock.out, id, change)
    }
    and made.changes.is_empty() == is_as_usual(items, stock.out, id)
    and every name: Text {
      made.counted.has(name) == (stock.counts.has(name) and item_has(items, stock.out, id, name))
    }
}

spec fn Kitchen.has_prepared(self, id: Int) -> Bool { @is_prepared.get(id) == true }

spec fn Kitchen.is_ready_for(self, recipe: [Part]) -> Bool {
  every part in recipe {
    every id in part.choices { @has_prepared(id) }
  }
}

// ## The harm that a right offer rules out

// A dish is never offered under a label that one of its substitutes breaks, and is never changed
// without need. `is_right_offer` doesn't have to say so, since its labels and changes are exact.
pub proof fn right_offers_do_no_harm(menu: Menu, stock: Stock, dish: Dish, offer: Offer) {
  require is_right_offer(menu.items, stock, dish, offer)

  claim every change in offer.changes {
    is_needed(menu.items, stock.out, change)
      and every label in offer.labels { not substitute_breaks(menu.items, change, label) }
  }

  prove every id in 0..menu.items.size { has_sound_changes(menu.items, stock.out, id) } by {
    changes_are_sound(menu.items, stock.out, id)
  }
}

// Nothing is replaced or left off while it's available, and no substitute has run out.
spec fn is_needed(items: [Item], out: Set<Text>, change: Change) -> Bool {
  not is_available(items, out, change.usual)
    and if change.substitute is some(id) { is_available(items, out, id) }
}

spec fn substitute_breaks(items: [Item], change: Change, label: Name) -> Bool {
  change.substitute is some(id) and id < items.size and items[id].breaks.has(label)
}

// Each of the item's changes is needed, and the item breaks whatever their substitutes do.
spec fn has_sound_changes(items: [Item], out: Set<Text>, id: Int) -> Bool {
  every change: Change {
    if item_has_change(items, out, id, change) {
      is_needed(items, out, change) and every label: Name {
        if substitute_breaks(items, change, label) { item_breaks(items, out, id, label) }
      }
    }
  }
}

proof fn changes_are_sound(items: [Item], out: Set<Text>, id: Int) {
  require items_are_in_order(items) and 0 <= id < items.size
  claim has_sound_changes(items, out, id)
  decreases id

  prove every earlier in 0..id { has_sound_changes(items, out, earlier) } by {
    changes_are_sound(items, out, earlier)
  }
}
