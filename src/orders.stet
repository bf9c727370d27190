// Decides whether an order is taken or cancelled, and does each once however often it's sent.
import ./kitchen { is_right_offer, is_right_plate, Offer, Plate }
import ./menu { Menu }
import ./name { Name }
import ./order_rules { can_be_served, has_taken, is_receipt_for }
import ./portions { Counts }
import ./protocol { Order, Refusal }
import ./protocol_rules { is_taken_line }
import ./recipe_rules { plate_has }
import ./state { Receipt, Shortage, State }
import ./stock { Stock }

// `sold_out` has the names whose last portions the order took.
pub data Confirmation { reply: Text, sold_out: Set<Text> }

pub fn place(edit state: State, menu: Menu, till: Text, order: Order, now: Moment) -> Confirmation {
  spec earlier = (old state).orders.row((till, order.id))
  spec stock = (old state).stock()
  spec named = menu.dishes.first_where(dish => dish.name == order.dish)

  // A refusal or a repeat changes nothing, and a repeat gets the first reply.
  claim if fails or earlier is not none { identical(state, old state) }
  claim if earlier is some(first) {
    succeeds == (is_receipt_for(first.receipt, order) and not first.is_cancelled)
  }

  claim if succeeds {
    state.orders.row((till, order.id)) is some(saved)
      and is_receipt_for(saved.receipt, order)
      and saved.receipt.reply == result.reply
  }

  // A new order is taken exactly when it can be served, and then it takes just its own portions.
  claim if earlier is none {
    succeeds == (named is some(dish) and can_be_served(menu, stock, dish, order))
  }

  claim if earlier is none and succeeds and named is some(dish) {
    has_taken(old state, state, menu.items, stock.out, dish, order.plates)
  }

  // Cancelling it would give back just those names.
  claim if earlier is none
      and succeeds
      and named is some(dish)
      and (old state).has_valid_batches() {
    every name: Text {
      state.would_refund((till, order.id), name)
        == (stock.counts.has(name) and plate_has(menu.items, stock.out, dish.recipe, name))
    }
  }

  // Its reply says how the dish was made before that.
  claim if earlier is none and succeeds and named is some(dish) {
    any offer: Offer {
      is_right_offer(menu.items, stock, dish, offer)
        and is_taken_line(menu, order.id, offer, result.reply)
    }
  }

  // Whatever is ordered, nothing comes back, no count rises, and only what was counted runs out.
  claim every name: Text {
    if (old state).counts.row(name) is some(count) {
      state.is_out(name) or (state.counts.row(name) is some(left) and left <= count)
    } else {
      state.has_same_stock(old state, name)
    }
  }

  claim identical(state.notes, (old state).notes)

  if first_reply(state, till, order) is some(reply) {
    return Confirmation { reply, sold_out: Set() }
  }

  plate = plate_for(menu, state.stock(), order)
  batches = state.take_portions(plate.counted, order.plates, Shortage { since: now })
  reply = protocol.taken_line(menu, order.id, plate.offer)
  receipt = Receipt {
    dish: order.dish,
    plates: order.plates,
    labels: order.labels.join(","),
    reply,
    batches,
  }

  state.remember((till, order.id), receipt)
  Confirmation { reply, sold_out: plate.counted.filter(name => state.shortages.has(name)) }
}

// The reply that this order has already had, or none if its id is free.
pub fn first_reply(state: State, till: Text, order: Order) -> Text? {
  claim match state.orders.row((till, order.id)) {
    some(first) if is_receipt_for(first.receipt, order) and not first.is_cancelled =>
      succeeds and result == first.receipt.reply
    some(_) => fails
    none => succeeds and result is none
  }

  saved = try state.orders.get((till, order.id))
  first = saved.receipt
  is_repeat = first.dish == order.dish
    and first.plates == order.plates
    and first.labels == order.labels.join(",")
  if not is_repeat { fail Refusal.reused }
  if saved.is_cancelled { fail Refusal.cancelled }
  first.reply
}

// `raised` has each count that rose, and `restocked` has those of its names that had sold out.
pub data Cancellation { raised: Counts = Map(), restocked: List<Text> = [] }

pub fn cancel(edit state: State, till: Text, id: Name) -> Cancellation {
  spec earlier = (old state).orders.row((till, id))

  // Only this till's own order is cancelled, and a refusal or a repeat changes nothing.
  claim succeeds == (earlier is not none)
  claim if fails or earlier?.is_cancelled == true { identical(state, old state) }
  claim if succeeds { state.orders.row((till, id))?.is_cancelled == true }
  claim state.orders.differs_only_at((old state).orders, (till, id))

  // Each name that it's due gets a portion for each plate, and is listed. The rest are untouched.
  claim if succeeds and earlier is some(sold) {
    every name: Text {
      if (old state).would_refund((till, id), name) {
        result.raised.get(name) is some(count)
          and count == (old state).portions_left(name) + sold.receipt.plates
          and state.has_portions(name, count)
      } else {
        not result.raised.has(name) and state.has_same_stock(old state, name)
      }
    }
  }

  // Whatever is cancelled, nothing runs out, no count falls, and nothing new is out or counted.
  claim every name: Text {
    state.portions_left(name) >= (old state).portions_left(name)
      and if state.is_out(name) { (old state).is_out(name) }
  }

  claim if (old state).has_valid_batches() {
    every name: Text {
      if state.is_counted(name) { (old state).is_counted(name) or (old state).is_out(name) }
    }
  }

  claim identical(state.notes, (old state).notes)

  order = state.orders.get((till, id)) else fail Refusal.missing(id)
  if order.is_cancelled { return Cancellation {} }
  state.mark_cancelled((till, id))
  plates = order.receipt.plates
  raised = state.give_back(order.receipt.batches, plates)
  Cancellation { raised, restocked: raised.keys().filter(name => raised[name] == plates) }
}

// How each of the order's plates is to be made. It fails with the first reason to refuse the order.
fn plate_for(menu: Menu, stock: Stock, order: Order) -> Plate {
  spec named = menu.dishes.first_where(each => each.name == order.dish)
  claim succeeds == (named is some(found) and can_be_served(menu, stock, found, order))
  claim if succeeds and named is some(found) { is_right_plate(menu.items, stock, found, result) }

  dish =
    menu.dishes.find_where(each => each.name == order.dish) else fail Refusal.missing(order.dish)
  if order.labels.first_where(label => not menu.labels.has(label)) is some(label) {
    fail Refusal.missing(label)
  }

  plate = kitchen.plate(menu, stock, dish) else fail Refusal.off
  if order.labels.first_where(label => not plate.offer.labels.has(label)) is some(label) {
    fail Refusal.lacks(label)
  }

  if plate.offer.left is some(left) and left < order.plates { fail Refusal.only(left) }
  plate
}
