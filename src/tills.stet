// What ordering pages may do. Only `sign_in` can make a Till.
import error
import net
import semaphore
import tasks
import server/auth_throttle
import server/rules
import server/saved_state
import ./memory/budget { Memory }
import ./menu { Menu }
import ./name { Name }
import ./orders
import ./portions { Counts }
import ./protocol { Order, Refusal }
import ./state { database, State }
import ./tokens { Tokens }

pub type Till { name: Text }

// Orders and cancels take turns here, so that a cook's change never has many ahead of it.
pub shared port Turns = semaphore.Semaphore

fn in_turn<R: Any, E>(save: fn() -> R fails E) -> R {
  semaphore.with_permit(Turns, save) catch tasks.CancelReason(_) {
    fail error.new(503, "the broker is stopping")
  }
}

pub fn sign_in(socket: net.Conn, token: Str, tokens: Tokens) -> Till {
  claim succeeds
    == auth_throttle.verify_token_text(token: token, tokens: tokens.tills) returned :valid(_)

  match auth_throttle.verify_token_text(socket, token, tokens.tills) {
    :valid(name) => Till { name }
    :invalid => fail Refusal.denied
    :try_later => fail Refusal.try_later
  }
}

// Returns the order's TAKEN line once it's on disk.
pub fn Till.place_order(self, menu: Menu, order: Order) -> Text {
  claim if succeeds {
    saved_state.Database.change returned _ or orders.first_reply returned some(_)
  }

  claim saved_state.Database.change.calls.size <= 1

  // The order is looked up and placed as it was sent, and under this till's own name.
  claim before orders.first_reply(_, till, repeat) { till == @name and repeat == order }
  claim before orders.place(_, for_menu, till, placed, _) {
    identical(for_menu, menu) and till == @name and placed == order
  }

  // An order that's already on disk gets its reply even while the store can't take changes.
  if orders.first_reply(database.state(), @name, order) is some(reply) { return reply }

  // The order is decided inside the change, and not from the screens' board, which lacks the
  // orders that are still on their way to the disk.
  in_turn(() => {
    has_room = Memory.has_room_for_orders()
    database.change(rules.no_caller(), (state, tx) => {
      // The change does just what `orders.place` does, once, and passes its reply on.
      claim orders.place.calls.size == 1
      claim if succeeds {
        any orders.place(after, _, _, _, _) returned placed {
          identical(after, state) and result == placed.reply
        }
      }

      confirmation = orders.place(edit state, menu, @name, order, tx.now)
      if not has_room {
        fail error.new(507, "the memory that's left is kept for the kitchen")
      }

      for name in confirmation.sold_out {
        tx.log_after_commit("{@name} took the last in order {order.id}: {name}")
      }

      confirmation.reply
    })
  })
}

// Returns the counts that rose, once the cancel is on disk.
pub fn Till.cancel_order(self, id: Name) -> Counts {
  claim if succeeds {
    saved_state.Database.change returned _ or State.has_cancelled returned true
  }

  claim saved_state.Database.change.calls.size <= 1

  // The order is looked up and cancelled under this till's own name.
  claim before State.has_cancelled(_, key) { key == (@name, id) }
  claim before orders.cancel(_, till, cancelled) { till == @name and cancelled == id }

  // A cancel that's already on disk gets its OK even while the store can't take changes.
  if database.state().has_cancelled((@name, id)) { return Counts() }

  in_turn(() => database.change(rules.no_caller(), (state, tx) => {
    // The change does just what `orders.cancel` does, once, and passes its counts on.
    claim orders.cancel.calls.size == 1
    claim if succeeds {
      any orders.cancel(after, _, _) returned done {
        identical(after, state) and identical(result, done.raised)
      }
    }

    cancellation = orders.cancel(edit state, @name, id)
    for name in cancellation.restocked {
      tx.log_after_commit("{@name} cancelled order {id}, which brought back: {name}")
    }

    cancellation.raised
  }))
}
