// What the claims mean by the right line for a notice or an order. These functions follow
// README.md, share no logic with the code that they judge, and never run.
import ./board { Notice, Topic }
import ./kitchen { Change, Offer }
import ./menu { Menu }
import ./name { Name }

// The three forms of a notice, as README.md gives them.
pub spec fn is_line_for(menu: Menu, topic: Topic, notice: Notice, line: [u8]) -> Bool {
  if notice.dish >= menu.dishes.size { return false }
  subject = match topic {
    :section(name) => "section:{name} {menu.dishes[notice.dish].name}"
    :label(name) => "label:{name} {menu.dishes[notice.dish].name}"
  }

  offer = notice.offer else return line == "OFF {subject}\n"
  labels = offer.labels.join(",")
  ending = match offer.left {
    some(count) => " left={count}\n"
    none => "\n"
  }

  if is_unaltered(menu, notice.dish, offer) {
    return line == "AVAILABLE {subject} labels={labels}{ending}"
  }

  swapped = swapped_words(menu, offer.changes).join(",")
  without = without_words(menu, offer.changes).join(",")
  line == "ALTERED {subject} labels={labels} swapped={swapped} without={without}{ending}"
}

pub spec fn is_unaltered(menu: Menu, dish: Size, offer: Offer) -> Bool {
  dish < menu.dishes.size
    and offer.changes.is_empty()
    and offer.labels.value == menu.dishes[dish].labels
}

pub spec fn is_taken_line(menu: Menu, id: Name, offer: Offer, line: [u8]) -> Bool {
  swapped = swapped_words(menu, offer.changes).join(",")
  without = without_words(menu, offer.changes).join(",")
  line == "TAKEN {id} labels={offer.labels.join(",")} swapped={swapped} without={without}\n"
}

pub spec fn swapped_words(menu: Menu, changes: [Change]) -> List<List<u8>> {
  changes.filter(change => change.substitute is not none).map(change => word_for(menu, change))
}

pub spec fn without_words(menu: Menu, changes: [Change]) -> List<List<u8>> {
  changes.filter(change => change.substitute is none).map(change => word_for(menu, change))
}

spec fn word_for(menu: Menu, change: Change) -> [u8] {
  substitute = change.substitute else return name_of(menu, change.usual)
  name_of(menu, change.usual) + ":" + name_of(menu, substitute)
}

spec fn name_of(menu: Menu, id: Size) -> [u8] { menu.items.get(id)?.name else "" }
