// Keeps enough memory free for the kitchen: for what cooks save, for making a board, and for
// screens that are behind. It allows for the most that the menu could ever need.
import runtime
import serving
import settings
import ../menu { count_parts, Menu }
import ./sizes

// Only this many bytes of orders are saved at a time, so no more can be on their way when memory
// runs short.
const max_saving_bytes = 1 << 20

const max_backlog_bytes = 64 << 20

pub shared port Memory = Budget { backlog_bytes, has_room_to_serve, has_room_for_orders }

// Each is a number of bytes. `to_serve` has to be free at a start, and `for_orders` for an order to
// be taken. The second is larger by all that can be saved afterward, so a restart still finds room.
pub type Budget { backlog: Int, to_serve: Int, for_orders: Int, one_order: Int }

pub fn Budget.new(menu: Menu) -> Budget {
  var part_counts = List<Int>()
  for item in menu.items { part_counts.push(count_parts(item.recipe, part_counts)) }
  one_board = menu.dishes.sum(
    dish => sizes.max_dish_bytes(dish.labels.size, count_parts(dish.recipe, part_counts))
  )
  stock = menu.items.sum(item => sizes.max_stock_bytes(menu, item))
  var preparations = 0
  for id, item in menu.items {
    preparations += sizes.max_preparation_bytes(menu, item, part_counts[id])
  }

  // One screen can keep two old boards. The connections themselves get a share too.
  share = min(limit() / 32, max_backlog_bytes)
  backlog = max(2 * one_board + stock, share)

  // A new board is made from a copy of the stock, while the last one is still there.
  to_serve = stock + preparations + 2 * one_board + backlog
  for_orders = to_serve + stock + max_saving_bytes + share

  most_parts = menu.dishes.map(dish => count_parts(dish.recipe, part_counts)).max() else 0
  Budget { backlog, to_serve, for_orders, one_order: sizes.max_order_bytes(menu, most_parts) }
}

fn limit() -> Int { runtime.read(:memory_limit) else Int.max_value() }

// Past this share of the limit, the runtime stops a connection that makes a board.
fn free_bytes() -> Int {
  serving.Split.large.of(limit()) - (runtime.read(:memory_long_lived) else 0)
}

fn Budget.backlog_bytes(self) -> Int { @backlog }

// How many of the tills' changes may be saved at a time.
pub fn Budget.till_turns(self) -> Size { max_saving_bytes / @one_order }

fn Budget.has_room_to_serve(self) -> Bool { free_bytes() >= @to_serve }

fn Budget.has_room_for_orders(self) -> Bool { free_bytes() >= @for_orders }

pub fn check_room_to_serve() {
  if Memory.has_room_to_serve() { return }
  fail settings.invalid(
    "STET_MEMORY",
    "is too small to serve this menu and the saved data. Raise it, as README.md describes under Memory",
  )
}
