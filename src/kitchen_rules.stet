// What the claims mean by a right offer or plate, and by the kitchen's steps toward one. These
// functions never run. They're a part of the module so that they can see its private types.
part of kitchen

// Of the `wanted` labels, `kept` has just those that nothing on the plate breaks, and that were
// noted for each of its counted sauces.
pub spec fn has_right_labels(
  items: [Item],
  stock: Stock,
  recipe: [Part],
  wanted: [Name],
  kept: [Name],
) -> Bool {
  every label: Name {
    kept.has(label)
      == (wanted.has(label)
        and not plate_breaks(items, stock.out, recipe, label)
        and not note_breaks(items, stock, recipe, label))
  }
}

pub spec fn is_right_plate(items: [Item], stock: Stock, dish: Dish, plate: Plate?) -> Bool {
  made = plate else return is_right_offer(items, stock, dish, none)
  is_right_offer(items, stock, dish, made.offer) and every name: Text {
    made.counted.has(name)
      == (stock.counts.has(name) and plate_has(items, stock.out, dish.recipe, name))
  }
}

pub spec fn is_right_offer(items: [Item], stock: Stock, dish: Dish, offer: Offer?) -> Bool {
  // A dish is offered exactly when everything that it requires has an available choice.
  served = offer else return not can_make(items, stock.out, dish.recipe)

  can_make(items, stock.out, dish.recipe)
    and has_right_labels(items, stock, dish.recipe, dish.labels, served.labels)
    // Its labels are the menu's own list unless it has lost one.
    and (served.labels == dish.labels) == dish.labels.all(label => served.labels.has(label))
    and every change in served.changes {
      is_needed(items, stock.out, change)
        and every label in served.labels { not substitute_breaks(items, change, label) }
    }
    // It lists every change to its plate, and no other.
    and every change: Change {
      served.changes.has(change) == plate_has_change(items, stock.out, dish.recipe, change)
    }
    // So it has no changes exactly when nothing that usually goes into it has run out.
    and served.changes.is_empty() == plate_is_as_usual(items, stock.out, dish.recipe)
    and is_smallest_count(items, stock, dish.recipe, served.left)
}

// Nothing is replaced or left off while it's available, and no substitute has run out.
pub spec fn is_needed(items: [Item], out: Set<Text>, change: Change) -> Bool {
  not is_available(items, out, change.usual)
    and if change.substitute is some(id) { is_available(items, out, id) }
}

pub spec fn substitute_breaks(items: [Item], change: Change, label: Name) -> Bool {
  change.substitute is some(id) and id < items.size and items[id].breaks.has(label)
}

spec fn has_right_changes(items: [Item], out: Set<Text>, portion: Portion) -> Bool {
  every change in portion.changes {
    is_needed(items, out, change) and every label: Name {
      if substitute_breaks(items, change, label) { portion.breaks.has(label) }
    }
  }
}

spec fn is_right_portion(items: [Item], stock: Stock, id: Int, portion: Portion?) -> Bool {
  made = portion
    else return not is_available(items, stock.out, id) and not is_as_usual(items, stock.out, id)
  is_available(items, stock.out, id)
    and has_right_changes(items, stock.out, made)
    and every label: Name {
      made.breaks.has(label) == item_breaks(items, stock.out, id, label)
    }
    and every change: Change {
      made.changes.has(change) == item_has_change(items, stock.out, id, change)
    }
    and made.changes.is_empty() == is_as_usual(items, stock.out, id)
    and every name: Text {
      made.counted.has(name) == (stock.counts.has(name) and item_has(items, stock.out, id, name))
    }
}

spec fn Kitchen.has_prepared(self, id: Int) -> Bool { @is_prepared.get(id) == true }

spec fn Kitchen.is_ready_for(self, recipe: [Part]) -> Bool {
  every part in recipe {
    every id in part.choices { @has_prepared(id) }
  }
}
