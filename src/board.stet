// What's on offer at one moment, and what a screen has to be told about it.
import ./kitchen { Offer }
import ./menu { Dish, Menu }
import ./name { Name }

// What a screen subscribes to.
pub type Topic = section(Name) | label(Name)

// `offers` has an entry for each of the menu's dishes, as of one revision of the shortages.
pub type Board { pub readonly revision: Int, offers: List<Offer?> }

// Tells a screen what to show for the dish at this position in the menu. With no offer, it's off.
pub data Notice { dish: Size, offer: read Offer? }

pub fn Board.new(menu: Menu, revision: Int, out: Set<Text>) -> Board {
  Board { revision, offers: kitchen.offers(menu, out) }
}

// A label that no dish has yet is still a topic.
pub fn Topic.is_on(self, menu: Menu) -> Bool {
  match self {
    :section(section) => menu.dishes.any(dish => dish.section == section)
    :label(label) => menu.labels.has(label)
  }
}

// Whether the dish is one of this topic's own, even if it's off at the moment.
fn Topic.covers(self, dish: Dish) -> Bool {
  match self {
    :section(section) => dish.section == section
    :label(label) => dish.labels.has(label)
  }
}

// A dish that can be served is still off under a label that it has lost.
fn Board.offer_under(self, topic: Topic, dish: Size) -> read Offer? {
  offer = try @offers[dish]
  if topic is :label(label) and not offer.labels.has(label) { return none }
  offer
}

// What a new subscriber is told.
pub fn Board.snapshot(self, menu: Menu, topic: Topic) -> List<Notice> {
  var notices = List<Notice>()
  for index, dish in menu.dishes {
    if topic.covers(dish) {
      notices.push(Notice { dish: index, offer: @offer_under(topic, index) })
    }
  }

  notices
}

// What a subscriber is told if it last heard about `earlier`.
pub fn Board.news_since(self, earlier: Board, menu: Menu, topic: Topic) -> List<Notice> {
  @snapshot(menu, topic).filter(notice => notice.offer != earlier.offer_under(topic, notice.dish))
}
