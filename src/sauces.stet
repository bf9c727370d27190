// Notes which labels a sauce suits when it's counted, since its portions stay as they were made
// whatever runs out or comes back later.
import server/rules
import ./kitchen
import ./menu { Item, Menu }
import ./name { Name }
import ./portions { Note, Notes }
import ./recipe_rules { all_choices_suit, is_ruled_out }
import ./sauce_rules { is_right_note }
import ./state { database, State }

// The labels that the sauce suits if it's counted now, or none if the name is an ingredient's.
pub fn note_for(state: State, menu: Menu, name: Name) -> Note? {
  claim is_right_note(state, menu, name, result)

  id = try menu.items.find_where(item => item.name == name)
  if not menu.items[id].is_sauce() { return none }
  stock = state.stock()
  if kitchen.labels_suited(menu, stock, id) is some(labels) { return Set.of(labels) }

  Set.of(menu.labels.filter(label => suited_however_made(menu, stock.notes, label)[id]))
}

// Notes the sauces that were counted while they were ingredients, or by a broker that kept no
// notes. That's saved, so that they can't gain a label when a choice leaves the menu.
pub fn save_missing_notes(menu: Menu) {
  if not menu.items.any(item => lacks_note(database.state(), item)) { return }
  database.change(rules.no_caller(), (state, tx) => {
    tx.allow_when_full()
    add_missing_notes(edit state, menu)
  })
}

fn add_missing_notes(edit state: State, menu: Menu) {
  // It leaves the shortages and counts alone, and allows no label that wasn't allowed.
  claim identical(state.shortages, (old state).shortages)
    and identical(state.counts, (old state).counts)
  claim every name: Text, label: Name {
    if state.allows(name, label) { (old state).allows(name, label) }
  }

  notes = state.notes_by_name()
  suited = Map.of(menu.labels, label => (label, suited_however_made(menu, notes, label)))
  for id, item in menu.items {
    if lacks_note(state, item) {
      state.limit_note(item.name, Set.of(menu.labels.filter(label => suited[label][id])))
    }
  }
}

// A batch that has sold out needs one too, since a cancel can bring it back.
fn lacks_note(state: State, item: Item) -> Bool {
  item.is_sauce()
    and (state.counts.has(item.name) or state.batches.has(item.name))
    and not state.notes.has(item.name)
}

// Whether each of the menu's items suits the label, whichever choices go into it.
fn suited_however_made(menu: Menu, notes: Notes, label: Name) -> List<Bool> {
  claim result.size == menu.items.size
  claim every id, suits in result { suits == all_choices_suit(menu.items, notes, id, label) }

  var suited = List<Bool>(), may_go_in = List<Bool>()
  for at, item in menu.items {
    invariant suited.size == at and may_go_in.size == at
    invariant every id in 0..at {
      suited[id] == all_choices_suit(menu.items, notes, id, label)
        and may_go_in[id] == (suited[id] and not is_ruled_out(notes, menu.items[id].name, label))
    }

    suits = not item.breaks.has(label)
      and item.recipe.all(part => part.choices.all(choice => may_go_in[choice]))
    suited.push(suits)
    may_go_in.push(suits and notes.get(item.name)?.has(label) != false)
  }

  suited
}
