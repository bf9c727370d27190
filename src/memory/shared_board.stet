// A board as the screens hold it. Boards share whichever lists they have in common, so a screen
// that's behind keeps little of its own, and this module works out how much that is.
import ../board { Board }
import ../kitchen { Offer }
import ./sizes

// For each dish, `made_at` has the revision of the board that its lists were made for.
pub type SharedBoard { pub readonly board: Board, made_at: List<Int> }

pub fn SharedBoard.new(take board: Board) -> SharedBoard {
  made_at = List.filled(board.offers.size, board.revision)
  SharedBoard { board, made_at }
}

// Uses the earlier board's lists in place of its own wherever they're the same. That's usual, since
// most orders only change the numbers left.
pub fn SharedBoard.share_lists(edit self, earlier: SharedBoard) {
  claim @board.revision == old @board.revision and @board.offers == old @board.offers

  for dish, theirs in earlier.board.offers {
    if @made_at[dish] != @board.revision { continue }
    (some(ours), some(other)) = (@board.offers[dish], theirs) else continue
    if @board.replace_if_equal(dish, Offer { ..other, left: ours.left }) {
      @made_at[dish] = earlier.made_at[dish]
    }
  }
}

// The board that was made last, which is kept whether or not a screen holds it.
pub shared port Latest = Cache { get, put }

pub type Cache { latest: Frozen<SharedBoard>? = none }

pub fn Cache.new() -> Cache { Cache {} }

fn Cache.get(self) -> Frozen<SharedBoard>? { @latest }

fn Cache.put(edit self, take latest: Frozen<SharedBoard>) { @latest = latest }

// What some boards have in memory between them. `lists` has each one's dish and `made_at`.
pub type Footprint { revisions: Set<Int> = Set(), lists: Set<(Int, Int)> = Set() }

pub fn Footprint.new() -> Footprint { Footprint {} }

pub fn Footprint.add(edit self, held: SharedBoard) {
  if not @revisions.add(held.board.revision) { return }
  for dish, revision in held.made_at { @lists.add((dish, revision)) }
}

// Roughly how much more memory they would take with this board among them.
pub fn Footprint.bytes_to_add(self, held: SharedBoard) -> Int {
  if @revisions.has(held.board.revision) { return 0 }
  var bytes = sizes.offer_bytes * held.board.offers.size
  for dish, offer in held.board.offers {
    if offer is some(own) and not @lists.has((dish, held.made_at[dish])) {
      bytes += sizes.list_bytes(own.labels.size, own.changes.size)
    }
  }

  bytes
}
