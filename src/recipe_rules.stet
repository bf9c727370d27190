// What the claims mean by "available", "breaks a label", "changed" and "on the plate". These
// functions read the recipes from the top down, share no logic with the code that they judge, and
// never run.
import ./kitchen { Change }
import ./menu { Item, Part }
import ./name { Name }
import ./portions { Count, Notes }
import ./stock { Stock }

// An item is available if it hasn't run out, and each required part has an available choice.
pub spec fn is_available(items: [Item], out: Set<Text>, id: Int) -> Bool {
  decreases id

  0 <= id < items.size and not out.has(items[id].name) and every part in items[id].recipe {
    part.is_garnish
      or any choice in part.choices { choice < id and is_available(items, out, choice) }
  }
}

pub spec fn can_make(items: [Item], out: Set<Text>, recipe: [Part]) -> Bool {
  every part in recipe {
    part.is_garnish or any choice in part.choices { is_available(items, out, choice) }
  }
}

// The choice that a part is made with.
pub spec fn choice_in_use(items: [Item], out: Set<Text>, part: Part) -> Size? {
  part.choices.first_where(choice => is_available(items, out, choice))
}

// An item breaks a label if it does so itself, or if anything that now goes into it does.
pub spec fn item_breaks(items: [Item], out: Set<Text>, id: Int, label: Name) -> Bool {
  decreases id

  0 <= id < items.size
    and (items[id].breaks.has(label) or any part in items[id].recipe {
      choice_in_use(items, out, part) is some(choice)
        and choice < id
        and item_breaks(items, out, choice, label)
    })
}

pub spec fn plate_breaks(items: [Item], out: Set<Text>, recipe: [Part], label: Name) -> Bool {
  any part in recipe {
    choice_in_use(items, out, part) is some(choice) and item_breaks(items, out, choice, label)
  }
}

// Whether the change names this part's usual choice, and what's in use instead, if anything is.
pub spec fn is_change_to(items: [Item], out: Set<Text>, part: Part, change: Change) -> Bool {
  change.usual == part.choices[0]
    and change.substitute == choice_in_use(items, out, part)
    and change.substitute != change.usual
}

// An item has the changes to its own parts, and those of whatever now goes into it.
pub spec fn item_has_change(items: [Item], out: Set<Text>, id: Int, change: Change) -> Bool {
  decreases id

  0 <= id < items.size and any part in items[id].recipe {
    is_change_to(items, out, part, change)
      or (choice_in_use(items, out, part) is some(choice)
        and choice < id
        and item_has_change(items, out, choice, change))
  }
}

pub spec fn plate_has_change(
  items: [Item],
  out: Set<Text>,
  recipe: [Part],
  change: Change,
) -> Bool {
  any part in recipe {
    is_change_to(items, out, part, change)
      or (choice_in_use(items, out, part) is some(choice)
        and item_has_change(items, out, choice, change))
  }
}

// An item is as usual if neither it nor anything that usually goes into it has run out. This is how
// a diner would put it, so it doesn't rest on the rules above.
pub spec fn is_as_usual(items: [Item], out: Set<Text>, id: Int) -> Bool {
  decreases id

  0 <= id < items.size and not out.has(items[id].name) and every part in items[id].recipe {
    part.choices[0] < id and is_as_usual(items, out, part.choices[0])
  }
}

pub spec fn plate_is_as_usual(items: [Item], out: Set<Text>, recipe: [Part]) -> Bool {
  every part in recipe { is_as_usual(items, out, part.choices[0]) }
}

// An item has itself in it, and all that now goes into it.
pub spec fn item_has(items: [Item], out: Set<Text>, id: Int, name: Text) -> Bool {
  decreases id

  0 <= id < items.size
    and (items[id].name == name or any part in items[id].recipe {
      choice_in_use(items, out, part) is some(choice)
        and choice < id
        and item_has(items, out, choice, name)
    })
}

pub spec fn plate_has(items: [Item], out: Set<Text>, recipe: [Part], name: Text) -> Bool {
  any part in recipe {
    choice_in_use(items, out, part) is some(choice) and item_has(items, out, choice, name)
  }
}

// Whether something on the plate is counted, and didn't suit the label when it was.
pub spec fn note_breaks(items: [Item], stock: Stock, recipe: [Part], label: Name) -> Bool {
  any name: Text {
    stock.counts.has(name)
      and plate_has(items, stock.out, recipe, name)
      and is_ruled_out(stock.notes, name, label)
  }
}

pub spec fn is_ruled_out(notes: Notes, name: Text, label: Name) -> Bool {
  notes.get(name) is some(note) and not note.has(label)
}

// Whether the item suits the label however it's made, even from sauces that were counted earlier.
pub spec fn all_choices_suit(items: [Item], notes: Notes, id: Int, label: Name) -> Bool {
  decreases id

  0 <= id < items.size and not items[id].breaks.has(label) and every part in items[id].recipe {
    every choice in part.choices {
      choice < id
        and all_choices_suit(items, notes, choice, label)
        and not is_ruled_out(notes, items[choice].name, label)
    }
  }
}

// Whether `left` is the smallest count of anything on the plate, or none if nothing there has one.
pub spec fn is_smallest_count(items: [Item], stock: Stock, recipe: [Part], left: Count?) -> Bool {
  every name, count in stock.counts {
    if plate_has(items, stock.out, recipe, name) { left is some(smallest) and smallest <= count }
  }
    and if left is some(smallest) {
      any name, count in stock.counts {
        plate_has(items, stock.out, recipe, name) and count == smallest
      }
    }
}
