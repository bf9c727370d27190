// What the claims mean by the saved data's shortages, counts, notes and batches. These functions
// never run. They're a part of the module so that they can be methods of State.
part of state

pub spec fn State.is_out(self, name: Text) -> Bool { @shortages.row(name) is not none }

pub spec fn State.is_counted(self, name: Text) -> Bool { @counts.row(name) is not none }

// Whether the name has this count, or is out and uncounted if that's 0.
pub spec fn State.has_portions(self, name: Text, portions: Int) -> Bool {
  if portions == 0 {
    @is_out(name) and not @is_counted(name)
  } else {
    not @is_out(name) and @counts.row(name) is some(count) and count == portions
  }
}

// Whether the name's shortage, count and note are as they were, and its batch too.
pub spec fn State.has_same_stock(self, earlier: State, name: Text) -> Bool {
  @shortages.row(name) == earlier.shortages.row(name)
    and @counts.row(name) == earlier.counts.row(name)
    and @batches.row(name) == earlier.batches.row(name)
    and @notes.row(name) == earlier.notes.row(name)
}

// After a count, the name's note allows just the labels that it suits now, and that any portions
// left from before were allowed. A count of 0 leaves no note.
pub spec fn State.has_noted(
  self,
  earlier: State,
  name: Text,
  portions: Int,
  suited: Note?,
) -> Bool {
  if portions == 0 { return @notes.row(name) is none }
  every label: Name {
    @allows(name, label)
      == (suited?.has(label) != false
        and if earlier.is_counted(name) { earlier.allows(name, label) })
  }
}

pub spec fn State.allows(self, name: Text, label: Name) -> Bool {
  if @notes.row(name) is some(note) { note.has(label) }
}

// Whether these names have no counts, batches or notes, and the others have the ones that they had.
pub spec fn State.has_forgotten_portions(self, earlier: State, names: [Name]) -> Bool {
  every name: Text {
    if names.any(each => each == name) {
      not @is_counted(name) and @batches.row(name) is none and @notes.row(name) is none
    } else {
      @counts.row(name) == earlier.counts.row(name)
        and @batches.row(name) == earlier.batches.row(name)
        and @notes.row(name) == earlier.notes.row(name)
    }
  }
}

pub spec fn State.portions_left(self, name: Text) -> Int { @counts.row(name) else 0 }

pub spec fn State.is_among(self, batches: [Batch], name: Text) -> Bool {
  @batches.row(name) is some(batch) and batches.has(batch)
}

// Whether cancelling this order now would give back portions of this name.
pub spec fn State.would_refund(self, key: OrderKey, name: Text) -> Bool {
  @orders.row(key) is some(order)
    and not order.is_cancelled
    and @is_among(order.receipt.batches, name)
}

// No two names share a batch, no number is used before it's given out, and a name with a batch is
// out or counted, and so on the menu.
pub spec fn State.has_valid_batches(self) -> Bool {
  every name: Text {
    if @batches.row(name) is some(batch) {
      batch <= @last_batch and (@is_out(name) or @is_counted(name)) and every other: Text {
        if other != name { @batches.row(other) != batch }
      }
    }
  }
    and every key: OrderKey {
      if @orders.row(key) is some(order) {
        every batch in order.receipt.batches { batch <= @last_batch }
      }
    }
}

// That covers a new data folder, and one from before there were cancels.
pub proof fn data_starts_valid(state: State) {
  require every name: Text { state.batches.row(name) is none }
  require every key: OrderKey {
    if state.orders.row(key) is some(order) { order.receipt.batches.is_empty() }
  }

  claim state.has_valid_batches()
}

// Whether everything that's out or counted is one of the menu's ingredients or sauces.
pub spec fn State.is_covered_by(self, menu: Menu) -> Bool {
  every name: Text {
    if @is_out(name) or @is_counted(name) {
      any item in menu.items { item.name == name }
    }
  }
}
