// What the claims mean by "available" and "breaks a label". These functions read the recipes from
// the top down, share nothing with the code that they judge, and never run.
import ./menu { Item, Part }
import ./name { Name }

// An item is available if it hasn't run out, and each required part has an available choice.
pub spec fn is_available(items: [Item], out: Set<Text>, id: Int) -> Bool {
  decreases id

  0 <= id < items.size and not out.has(items[id].name) and every part in items[id].recipe {
    part.is_garnish
      or any choice in part.choices { choice < id and is_available(items, out, choice) }
  }
}

pub spec fn can_make(items: [Item], out: Set<Text>, recipe: [Part]) -> Bool {
  every part in recipe {
    part.is_garnish or any choice in part.choices { is_available(items, out, choice) }
  }
}

// The choice that a part is made with.
pub spec fn choice_in_use(items: [Item], out: Set<Text>, part: Part) -> Size? {
  part.choices.first_where(choice => is_available(items, out, choice))
}

// An item breaks a label if it does so itself, or if anything that now goes into it does.
pub spec fn item_breaks(items: [Item], out: Set<Text>, id: Int, label: Name) -> Bool {
  decreases id

  0 <= id < items.size
    and (items[id].breaks.has(label) or any part in items[id].recipe {
      choice_in_use(items, out, part) is some(choice)
        and choice < id
        and item_breaks(items, out, choice, label)
    })
}

pub spec fn plate_breaks(items: [Item], out: Set<Text>, recipe: [Part], label: Name) -> Bool {
  any part in recipe {
    choice_in_use(items, out, part) is some(choice) and item_breaks(items, out, choice, label)
  }
}
