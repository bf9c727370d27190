// How many bytes the broker's data takes. The sizes were measured with names of 40 bytes, and each
// says which type it's for, so measure it again if you change that type. test/least_memory.py
// checks that together they leave enough room.
import ../menu { Item, Menu }
import ../protocol { max_line_size }

// ## A board

// A dish's `Offer?` and its entry in `SharedBoard.made_at`, which no two boards share.
pub const offer_bytes = 48

const empty_lists_bytes = 128   // `Offer.labels` and `Offer.changes`, with nothing in them
const offered_label_bytes = 72  // a `Name` in `Offer.labels`, with its text
const change_bytes = 24         // a `Change` in `Offer.changes`

// An offer's two lists, which boards can share.
pub fn list_bytes(labels: Int, changes: Int) -> Int {
  empty_lists_bytes + offered_label_bytes * labels + change_bytes * changes
}

// The most that a dish with this many labels and parts can take in a board.
pub fn max_dish_bytes(labels: Int, parts: Int) -> Int { offer_bytes + list_bytes(labels, parts) }

// ## The stock

const stock_row_bytes = 160   // a row of `State.shortages` or `State.counts`, with its name
const noted_label_bytes = 96  // a `Name` in a `Note`, with its text

// The most that an item's shortage or count, and a sauce's note, can take.
pub fn max_stock_bytes(menu: Menu, item: Item) -> Int {
  stock_row_bytes + if item.is_sauce() { noted_label_bytes * menu.labels.size } else { 0 }
}

// ## What the kitchen keeps while it makes a board

const empty_preparation_bytes = 256  // a `Preparation?`, with nothing in its sets
const broken_label_bytes = 56        // a label in its `breaks`
const part_slot_bytes = 100          // a slot in its `changes`, and one in its `counted`

// The most that it can keep about an item with this many parts.
pub fn max_preparation_bytes(menu: Menu, item: Item, parts: Int) -> Int {
  labels = if item.is_sauce() { menu.labels.size } else { item.breaks.size }
  slots = 1 << parts.bit_width()  // A set doubles as it grows.
  empty_preparation_bytes + broken_label_bytes * labels + part_slot_bytes * slots
}

// ## An order

const reply_name_bytes = 48  // a name in `Receipt.reply`, with its punctuation

// The most that the `Receipt` for a dish with this many parts can take. It keeps the request, and
// its reply has two names for each part and one for each label.
pub fn max_order_bytes(menu: Menu, parts: Int) -> Int {
  max_line_size + reply_name_bytes * (2 * parts + menu.labels.size)
}
