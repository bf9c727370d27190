// What the claims mean by an order that can be served, and by taking its portions. These functions
// follow README.md, share no logic with the code that they judge, and never run.
import ./menu { Dish, Item, Menu }
import ./protocol { Order }
import ./recipe_rules { can_make, note_breaks, plate_breaks, plate_has }
import ./state { Receipt, State }
import ./stock { Stock }

// The dish isn't off, has every label that the guest needs, and has enough of all that's counted.
pub spec fn can_be_served(menu: Menu, stock: Stock, dish: Dish, order: Order) -> Bool {
  can_make(menu.items, stock.out, dish.recipe)
    and every label in order.labels {
      menu.labels.has(label)
        and dish.labels.has(label)
        and not plate_breaks(menu.items, stock.out, dish.recipe, label)
        and not note_breaks(menu.items, stock, dish.recipe, label)
    }
    and every name, count in stock.counts {
      if plate_has(menu.items, stock.out, dish.recipe, name) { order.plates <= count }
    }
}

// Each counted name on the plate had enough, and has lost one portion for each plate. Every other
// name is as it was.
pub spec fn has_taken(
  before: State,
  after: State,
  items: [Item],
  out: Set<Text>,
  dish: Dish,
  plates: Int,
) -> Bool {
  every name: Text {
    if before.counts.row(name) is some(count) and plate_has(items, out, dish.recipe, name) {
      plates <= count and after.has_portions(name, count - plates)
    } else {
      after.has_same_stock(before, name)
    }
  }
}

pub spec fn is_receipt_for(receipt: Receipt, order: Order) -> Bool {
  receipt.dish == order.dish
    and receipt.plates == order.plates
    and receipt.labels == order.labels.join(",")
}
