// The saved data: the kitchen's shortages and counts, the labels noted for its counted sauces, the
// latest orders, and the batches that they took their portions from.
part state_rules

import server/saved_state
import server/store
import ./menu { Menu }
import ./name { Name }
import ./portions { Count, Counts, Note, Notes, PlateCount, Portions }
import ./stock { Stock }

pub data Shortage { since: Moment }

pub const max_receipts = 10_000

// A till's name, and the id that it gave an order.
pub type OrderKey = (Text, Text)

// A batch is the portions in one cook's count of one name. It gets its number, which is never used
// again, when an order first takes from it. It lasts, even once it has sold out, until a cook next
// sends OUT, BACK or COUNT for that name. A cancel only gives portions back to a batch that has
// lasted, so it never overrules a cook.
pub type Batch = Int

// What a confirmed order asked for, and its TAKEN line. Its labels are joined with commas, since a
// request can repeat one 2,000 times, and a list of those would take 20 times the memory.
// `batches` are the ones that it took portions from. An order from before there were cancels has
// none.
pub data Receipt {
  dish: Text,
  plates: PlateCount,
  labels: Text,
  reply: Text,
  batches: List<Batch> = [],
}

// A confirmed order. Orders are numbered from 1 as they're confirmed.
pub data SavedOrder { number: Int, receipt: Receipt, is_cancelled: Bool = false }

pub data OrderIndexes { number: store.Index<Int> }

pub OrderIndexes is store.Indexes<OrderKey, SavedOrder> {
  fn add_keys(edit self, _key: OrderKey, order: SavedOrder) { @number.add_unique(order.number) }
}

pub type State {
  pub readonly shortages: store.Table<Text, Shortage> = store.Table(),
  pub readonly counts: store.Table<Text, Count> = store.Table(),
  pub readonly revision: Int = 0,  // This goes up whenever the shortages, counts or notes change.
  pub readonly orders: store.Table<OrderKey, SavedOrder, store.InMemory, OrderIndexes> =
    store.Table(),
  pub readonly orders_taken: Int = 0,
  pub readonly batches: store.Table<Text, Batch> = store.Table(),
  pub readonly last_batch: Batch = 0,
  pub readonly notes: store.Table<Text, Note> = store.Table(),
}

pub State is store.Tables

pub State is saved_state.Stored {
  // Screens and the shared board look only at the revision to tell whether they're up to date, so
  // one revision must never stand for two different stocks.
  fn rules(before: State, after: State, edit tx: saved_state.Tx) {
    kept_order = tx.keeps_rule("the revision never goes down", after.revision >= before.revision)
    proved require kept_order

    is_unchanged = after.shortages.all_changes(before.shortages, (_, _, _) => false)
      and after.counts.all_changes(before.counts, (_, _, _) => false)
      and after.notes.all_changes(before.notes, (_, _, _) => false)
    kept_rise = tx.keeps_rule(
      "the revision rises when the stock changes",
      is_unchanged or after.revision > before.revision,
    )
    proved require kept_rise

    kept_apart = tx.keeps_rule(
      "nothing is both out and counted",
      after.counts.all_changes(before.counts, (name, _, _) => not after.has_both(name))
        and after.shortages.all_changes(before.shortages, (name, _, _) => not after.has_both(name)),
    )
    proved require kept_apart

    kept_notes = tx.keeps_rule(
      "portions that stay counted never gain a label",
      after.notes.all_changes(before.notes, (name, earlier, later) => {
        note = earlier else return true
        if not (before.counts.has(name) and after.counts.has(name)) { return true }
        later is some(kept) and note.has_all(kept)
      }),
    )
    proved require kept_notes

    kept_orders = tx.keeps_rule(
      "an order is kept until 10,000 more are taken, and can only be cancelled",
      after.orders.all_changes(before.orders, (_, earlier, later) => {
        order = earlier else return true
        order.number + max_receipts <= after.orders_taken
          or later == SavedOrder { ..order, is_cancelled: true }
      }),
    )
    proved require kept_orders

    // These two are only proved, since checking them would read every order.
    if not tx.skips_proof {
      proved require if before.has_valid_batches() { after.has_valid_batches() }

      // An order that's no longer due a name, after its cancel or a cook's report, never is again.
      proved require if before.has_valid_batches() {
        every key: OrderKey, name: Text {
          if before.orders.row(key) is some(order)
              and after.orders.row(key)?.number == order.number
              and after.would_refund(key, name) {
            before.would_refund(key, name)
          }
        }
      }
    }
  }
}

pub const database = saved_state.Database<State>.new()

fn State.has_both(self, name: Text) -> Bool { @shortages.has(name) and @counts.has(name) }

// A copy of the shortages, counts and notes, for the kitchen to work from.
pub fn State.stock(self) -> Stock {
  claim every name: Text { result.out.has(name) == @is_out(name) }
  claim every name: Text { result.counts.get(name) == @counts.row(name) }
  claim every name: Text { result.notes.get(name) == @notes.row(name) }

  Stock { out: Set.of(@shortages.all().keys()), counts: @counts_by_name(), notes: @notes_by_name() }
}

pub fn State.counts_by_name(self) -> Counts {
  claim every name: Text { result.get(name) == @counts.row(name) }

  @counts.all().to_map()
}

pub fn State.notes_by_name(self) -> Notes {
  claim every name: Text { result.get(name) == @notes.row(name) }

  @notes.all().to_map()
}

pub fn State.run_out(edit self, names: [Name], shortage: Shortage) {
  claim every name in names { @is_out(name) }
  claim every other: Text {
    if (old self).is_out(other) or not names.any(name => name == other) {
      @shortages.row(other) == (old @shortages).row(other)
    }
  }

  claim @has_forgotten_portions(old self, names)

  for name in names {
    @forget_portions(name)
    @mark_out(name, shortage)
  }
}

// A name that's already out keeps its first report.
fn State.mark_out(edit self, name: Text, shortage: Shortage) {
  @end_count(name)
  if @shortages.has(name) { return }
  @shortages.insert(name, shortage)
  @revision += 1
}

pub fn State.bring_back(edit self, names: [Name]) {
  claim every name in names { not @is_out(name) }
  claim every other: Text {
    if not names.any(name => name == other) { @shortages.row(other) == (old @shortages).row(other) }
  }

  claim @has_forgotten_portions(old self, names)

  for name in names {
    @forget_portions(name)
    if not @shortages.has(name) { continue }
    @shortages.remove(name)
    @revision += 1
  }
}

// A cook's OUT or BACK ends all that was known of the name's portions.
fn State.forget_portions(edit self, name: Text) {
  @batches.remove(name)
  @end_note(name)
  @end_count(name)
}

fn State.end_count(edit self, name: Text) {
  if not @counts.has(name) { return }
  @counts.remove(name)
  @revision += 1
}

fn State.end_note(edit self, name: Text) {
  if not @notes.has(name) { return }
  @notes.remove(name)
  @revision += 1
}

// Notes these labels, apart from any that the name's note already lacks.
pub fn State.limit_note(edit self, name: Text, suited: Note) {
  @notes.put(
    name,
    if @notes.get(name) is some(earlier) { suited.intersection(earlier) } else { suited },
  )
  @revision += 1
}

// Replaces any earlier count or shortage with what a cook has counted. For a sauce, `suited` has
// the labels that it suits now.
pub fn State.recount(edit self, name: Text, portions: Portions, suited: Note?, shortage: Shortage) {
  claim @has_portions(name, portions) and @batches.row(name) is none
  claim @has_noted(old self, name, portions, suited)
  claim every other: Text {
    if other != name { @has_same_stock(old self, other) }
  }

  // Portions that were left may be among those that are counted now, so their note still applies.
  if portions == 0 or not @counts.has(name) { @end_note(name) }
  if portions > 0 and suited is some(labels) { @limit_note(name, labels) }
  @batches.remove(name)
  @set_portions(name, portions, shortage)
}

// With no portions, the name is out.
fn State.set_portions(edit self, name: Text, portions: Portions, shortage: Shortage) {
  claim @has_portions(name, portions)
  claim every other: Text {
    if other != name { @has_same_stock(old self, other) }
  }

  match Count.of(portions) {
    some(count) => @set_count(name, count)
    none => @mark_out(name, shortage)
  }
}

fn State.set_count(edit self, name: Text, count: Count) {
  @shortages.remove(name)
  @counts.put(name, count)
  @revision += 1
}

// Takes one portion of each name for each plate, and returns the batches that they came from.
pub fn State.take_portions(
  edit self,
  names: Set<Text>,
  plates: PlateCount,
  shortage: Shortage,
) -> List<Batch> {
  proved require every name in names { @counts.row(name) is some(count) and count >= plates }
  claim every name: Text {
    if names.has(name) {
      (old @counts).row(name) is some(count) and @has_portions(name, count - plates)
    } else {
      @has_same_stock(old self, name)
    }
  }

  claim if (old self).has_valid_batches() {
    @has_valid_batches()
      and every batch in result { batch <= @last_batch }
      and every name: Text { @is_among(result, name) == names.has(name) }
  }

  // A batch that has a number keeps it, and a new one's has never been used.
  claim every name: Text {
    if (old @batches).row(name) is some(batch) {
      @batches.row(name) == batch
    } else {
      if @batches.row(name) is some(batch) { batch > old @last_batch }
    }
  }

  var batches = List<Batch>()
  for name in names {
    count = @counts.get(name) else panic("each of the names is counted")
    @set_portions(name, count - plates, shortage)
    batches.push(@batch_of(name))
  }

  batches
}

// Numbers the name's batch, if no order has taken from it yet.
fn State.batch_of(edit self, name: Text) -> Batch {
  if @batches.get(name) is some(batch) { return batch }
  @last_batch += 1
  @batches.insert(name, @last_batch)
  @last_batch
}

// Gives one portion for each plate to those of the batches that have lasted. Returns their counts.
pub fn State.give_back(edit self, batches: [Batch], plates: PlateCount) -> Counts {
  claim every name: Text {
    if (old self).is_among(batches, name) {
      result.get(name) is some(count)
        and count == (old self).portions_left(name) + plates
        and @has_portions(name, count)
    } else {
      not result.has(name) and @has_same_stock(old self, name)
    }
  }

  var raised = Counts()
  for name, batch in @batches.all().to_map() {
    if not batches.has(batch) { continue }
    left = @counts.get(name) else 0  // A batch with no count has sold out.
    count = Count.of(left + plates) else panic("a batch never has more than the cook counted")
    @set_count(name, count)
    raised[name] = count
  }

  raised
}

// Remembers a new order, and forgets the one that's no longer among the latest.
pub fn State.remember(edit self, key: OrderKey, take receipt: Receipt) {
  proved require @orders.row(key) is none
  claim @orders.row(key) is some(saved) and saved.receipt == old receipt
  claim @orders_taken == old @orders_taken + 1 and @orders.row(key)?.number == @orders_taken

  @orders_taken += 1
  @orders.insert(key, SavedOrder { number: @orders_taken, receipt })
  if @orders.find(it => it.number, @orders_taken - max_receipts) is some((oldest, _)) {
    @orders.remove(oldest)
  }
}

pub fn State.has_cancelled(self, key: OrderKey) -> Bool {
  claim result == (@orders.row(key) is some(order) and order.is_cancelled)

  @orders.get(key)?.is_cancelled == true
}

pub fn State.mark_cancelled(edit self, key: OrderKey) {
  order = @orders.get(key) else panic("the order is remembered")
  @orders.put(key, SavedOrder { ..order, is_cancelled: true })
}

// The names that are out, but aren't among the menu's ingredients and sauces.
pub fn State.lost_shortages(self, menu: Menu) -> List<Text> {
  claim every name: Text {
    result.has(name) == (@is_out(name) and not menu.items.any(item => item.name == name))
  }

  @shortages.all().keys().filter(name => not menu.has_item(name))
}

// The names that are counted, but aren't among the menu's ingredients and sauces.
pub fn State.lost_counts(self, menu: Menu) -> List<Text> {
  claim every name: Text {
    result.has(name) == (@is_counted(name) and not menu.items.any(item => item.name == name))
  }

  @counts.all().keys().filter(name => not menu.has_item(name))
}
