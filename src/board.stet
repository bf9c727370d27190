// What's on offer at one moment, and what a screen has to be told about it.
part board_rules

import ./kitchen { is_right_offer, Offer }
import ./menu { Dish, Menu }
import ./name { Name }
import ./recipe_rules { can_make, note_breaks, plate_breaks }
import ./stock { Stock }

// What a screen subscribes to.
pub type Topic = section(Name) | label(Name)

// `offers` has an entry for each of the menu's dishes, as of one revision of the saved state.
pub type Board { pub readonly revision: Int, pub readonly offers: List<Offer?> }

// Tells a screen what to show for the dish at this position in the menu. With no offer, it's off.
pub data Notice { dish: Size, offer: read Offer? }

pub fn Board.new(menu: Menu, revision: Int, stock: Stock) -> Board {
  claim result.revision == revision

  Board { revision, offers: kitchen.offers(menu, stock) }
}

// Keeps this offer in place of the dish's own, but only if no screen could tell them apart.
pub fn Board.replace_if_equal(edit self, dish: Size, take offer: Offer) -> Bool {
  claim @revision == old @revision and @offers == old @offers

  if @offers[dish] != offer { return false }
  @offers[dish] = offer
  true
}

// A label that no dish has yet is still a topic.
pub fn Topic.is_on(self, menu: Menu) -> Bool {
  match self {
    :section(section) => menu.dishes.any(dish => dish.section == section)
    :label(label) => menu.labels.has(label)
  }
}

// Whether the dish is one of this topic's own, even if it's off at the moment.
fn Topic.covers(self, dish: Dish) -> Bool {
  match self {
    :section(section) => dish.section == section
    :label(label) => dish.labels.has(label)
  }
}

// A dish that can be served is still off under a label that it has lost.
fn Board.offer_under(self, topic: Topic, dish: Size) -> read Offer? {
  claim @shows(topic, dish, result)

  offer = try @offers[dish]
  if topic is :label(label) and not offer.labels.has(label) { return none }
  offer
}

// What a new subscriber is told.
pub fn Board.snapshot(self, menu: Menu, topic: Topic) -> List<Notice> {
  // It hears about each of its own dishes and no others, and what it hears is right.
  claim every notice in result { @is_right_notice(menu, topic, notice) }
  claim every index, dish in menu.dishes {
    if belongs_to(topic, dish) {
      any notice in result { notice.dish == index }
    }
  }

  claim has_each_dish_once(result)

  var notices = List<Notice>()
  for index, dish in menu.dishes {
    if topic.covers(dish) {
      notices.push(Notice { dish: index, offer: @offer_under(topic, index) })
    }
  }

  notices
}

// What a subscriber is told if it last heard about `earlier`.
pub fn Board.news_since(self, earlier: Board, menu: Menu, topic: Topic) -> List<Notice> {
  // It hears about one of its own dishes exactly when what it should show has changed.
  claim every notice in result {
    @is_right_notice(menu, topic, notice) and not earlier.shows(topic, notice.dish, notice.offer)
  }

  claim every index, dish in menu.dishes {
    if belongs_to(topic, dish) and @offer_under(topic, index) != earlier.offer_under(topic, index) {
      any notice in result { notice.dish == index }
    }
  }

  // However the rest of the menu has changed, it hears nothing if its own dishes haven't.
  spec is_unaffected = every index, dish in menu.dishes {
    if belongs_to(topic, dish) { @offers.get(index) == earlier.offers.get(index) }
  }

  claim if is_unaffected { result.is_empty() }
  claim has_each_dish_once(result)

  @snapshot(menu, topic).filter(notice => notice.offer != earlier.offer_under(topic, notice.dish))
}
