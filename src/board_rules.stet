// What the claims mean by a right notice, and the proof that notices follow the recipes. These
// functions never run. They're a part of the module so that they can be methods of Board.
part of board

spec fn belongs_to(topic: Topic, dish: Dish) -> Bool {
  topic == :section(dish.section) or any label in dish.labels { topic == :label(label) }
}

spec fn has_each_dish_once(notices: [Notice]) -> Bool {
  notices.all_distinct(notice => notice.dish)
}

// Whether `shown` is what a screen on this topic should have for the dish.
spec fn Board.shows(self, topic: Topic, dish: Size, shown: read Offer?) -> Bool {
  if dish >= @offers.size { return false }
  offer = @offers[dish] else return shown is none
  match topic {
    :label(label) if not offer.labels.has(label) => shown is none
    else => shown == offer
  }
}

spec fn Board.is_right_notice(self, menu: Menu, topic: Topic, notice: Notice) -> Bool {
  notice.dish < menu.dishes.size
    and belongs_to(topic, menu.dishes[notice.dish])
    and @shows(topic, notice.dish, notice.offer)
}

// Whether the notice offers its dish just if it can be made and, on a label's screen, keeps to it,
// and whether it then has the right labels, changes and number left.
spec fn follows_recipe(menu: Menu, stock: Stock, topic: Topic, notice: Notice) -> Bool {
  if notice.dish >= menu.dishes.size { return false }
  recipe = menu.dishes[notice.dish].recipe
  is_broken = topic is :label(label)
    and (plate_breaks(menu.items, stock.out, recipe, label)
      or note_breaks(menu.items, stock, recipe, label))
  (notice.offer is not none) == (can_make(menu.items, stock.out, recipe) and not is_broken)
    and if notice.offer is some(offer) {
      is_right_offer(menu.items, stock, menu.dishes[notice.dish], offer)
    }
}

// From the shortages to the notices: no screen is offered a dish that can't be made or that breaks
// its label, and none is told that any other dish is off.
pub proof fn notices_follow_recipes(
  menu: Menu,
  revision: Int,
  stock: Stock,
  earlier: Board,
  topic: Topic,
) {
  require earlier.offers.size == menu.dishes.size  // Both boards are for the same menu.

  claim if Board.new(menu, revision, stock) returns board {
    every notice in board.snapshot(menu, topic) { follows_recipe(menu, stock, topic, notice) }
  }

  claim if Board.new(menu, revision, stock) returns board {
    every notice in board.news_since(earlier, menu, topic) {
      follows_recipe(menu, stock, topic, notice)
    }
  }
}
