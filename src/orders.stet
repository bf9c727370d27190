// Decides whether an order is taken, and takes its portions once however often it's sent.
import ./kitchen { Plate }
import ./menu { Menu }
import ./portions { Counts }
import ./protocol { Order, Refusal }
import ./state { Receipt, Shortage, State }

// `sold_out` has the names whose last portions the order took.
pub data Confirmation { reply: Text, sold_out: Set<Text> }

pub fn place(edit state: State, menu: Menu, till: Text, order: Order, now: Moment) -> Confirmation {
  if first_reply(state, till, order) is some(reply) {
    return Confirmation { reply, sold_out: Set() }
  }

  plate = plate_for(menu, state.out_names(), state.counts_by_name(), order)
  state.take_portions(plate.counted, order.plates, Shortage { since: now })
  reply = protocol.taken_line(menu, order.id, plate.offer)
  receipt = Receipt {
    dish: order.dish,
    plates: order.plates,
    labels: order.labels.join(","),
    reply,
  }

  state.remember((till, order.id), receipt)
  Confirmation { reply, sold_out: plate.counted.filter(name => state.shortages.has(name)) }
}

// The reply that this order has already had, or none if its id is free.
pub fn first_reply(state: State, till: Text, order: Order) -> Text? {
  first = (try state.orders.get((till, order.id))).receipt
  is_repeat = first.dish == order.dish
    and first.plates == order.plates
    and first.labels == order.labels.join(",")
  if not is_repeat { fail Refusal.reused }
  first.reply
}

// How each of the order's plates is to be made. It fails with the first reason to refuse the order.
fn plate_for(menu: Menu, out: Set<Text>, counts: Counts, order: Order) -> Plate {
  dish =
    menu.dishes.find_where(each => each.name == order.dish) else fail Refusal.missing(order.dish)
  if order.labels.first_where(label => not menu.labels.has(label)) is some(label) {
    fail Refusal.missing(label)
  }

  plate = kitchen.plate(menu, out, counts, dish) else fail Refusal.off
  if order.labels.first_where(label => not plate.offer.labels.has(label)) is some(label) {
    fail Refusal.lacks(label)
  }

  if plate.offer.left is some(left) and left < order.plates { fail Refusal.only(left) }
  plate
}
