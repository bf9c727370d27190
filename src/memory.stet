// Keeps enough memory free for the kitchen: for what cooks save, for making a board, and for
// screens that are behind. The sizes are the most that the menu could ever need, and were measured.
import runtime
import serving
import settings
import ./board
import ./menu { count_parts, Item, Menu }
import ./protocol { max_line_size }

// Only this many bytes of orders are saved at a time, so no more can be on their way when memory
// runs short.
const max_saving_bytes = 1 << 20

const max_backlog_bytes = 64 << 20

pub shared port Memory = Budget { backlog_bytes, has_room_to_serve, has_room_for_orders }

// Each is a number of bytes. `to_serve` has to be free at a start, and `for_orders` for an order to
// be taken. The second is larger by all that can be saved afterward, so a restart still finds room.
pub type Budget { backlog: Int, to_serve: Int, for_orders: Int, one_order: Int }

pub fn Budget.new(menu: Menu) -> Budget {
  var part_counts = List<Int>()
  for item in menu.items { part_counts.push(count_parts(item.recipe, part_counts)) }
  one_board = menu.dishes.sum(
    dish => board.max_dish_bytes(dish.labels.size, count_parts(dish.recipe, part_counts))
  )
  stock = menu.items.sum(item => stock_bytes(menu, item))
  var portions = 0
  for id, item in menu.items { portions += portion_bytes(menu, item, part_counts[id]) }

  // One screen can keep two old boards. The connections themselves get a share too.
  share = min(limit() / 32, max_backlog_bytes)
  backlog = max(2 * one_board + stock, share)

  // A new board is made from a copy of the stock, while the last one is still there.
  to_serve = stock + portions + 2 * one_board + backlog
  for_orders = to_serve + stock + max_saving_bytes + share

  // An order keeps its request, and its reply has two names for each part and one for each label.
  most_parts = menu.dishes.map(dish => count_parts(dish.recipe, part_counts)).max() else 0
  one_order = max_line_size + 96 * most_parts + 48 * menu.labels.size
  Budget { backlog, to_serve, for_orders, one_order }
}

// Its shortage or count, and a sauce's note.
fn stock_bytes(menu: Menu, item: Item) -> Int {
  160 + if item.is_sauce() { 96 * menu.labels.size } else { 0 }
}

// What the kitchen keeps about an item while it makes a board.
fn portion_bytes(menu: Menu, item: Item, parts: Int) -> Int {
  labels = if item.is_sauce() { menu.labels.size } else { item.breaks.size }
  capacity = 1 << parts.bit_width()  // A set doubles as it grows.
  256 + 56 * labels + 100 * capacity
}

fn limit() -> Int { runtime.read(:memory_limit) else Int.max_value() }

// Past this share of the limit, the runtime stops a connection that makes a board.
fn free_bytes() -> Int {
  serving.Split.large.of(limit()) - (runtime.read(:memory_long_lived) else 0)
}

fn Budget.backlog_bytes(self) -> Int { @backlog }

// How many of the tills' changes may be saved at a time.
pub fn Budget.till_turns(self) -> Size { max_saving_bytes / @one_order }

fn Budget.has_room_to_serve(self) -> Bool { free_bytes() >= @to_serve }

fn Budget.has_room_for_orders(self) -> Bool { free_bytes() >= @for_orders }

pub fn check_room_to_serve() {
  if Memory.has_room_to_serve() { return }
  fail settings.invalid(
    "STET_MEMORY",
    "is too small to serve this menu and the saved data. Raise it, as README.md describes under Memory",
  )
}
