// The writes that are waiting for their clients to read. Each keeps its bytes in memory, and a
// screen's keeps a board or two. If together they keep too much, those stuck the longest are ended.
import tasks
import ./budget { Memory }
import ./shared_board { Footprint, Latest, SharedBoard }

// The listener allows each connection more than this, so such a write needn't make room.
const small_write = 48 << 10

const write_ended = tasks.Notify.new()

pub shared port Backlog = Writes { add, remove, waiting }

data Write { id: Int, bytes: Int, boards: List<Frozen<SharedBoard>> }

// `writes` has the oldest first. A screen that keeps reading begins a new one for each batch.
pub type Writes { writes: List<Write> = [], last_id: Int = 0 }

pub fn Writes.new() -> Writes { Writes {} }

fn Writes.add(edit self, bytes: Int, take boards: List<Frozen<SharedBoard>>) -> Int {
  @last_id += 1
  @writes.push(Write { id: @last_id, bytes, boards })
  @last_id
}

fn Writes.remove(edit self, id: Int) { @writes.retain(write => write.id != id) }

fn Writes.waiting(self) -> List<Write> { @writes }

unique type Place { id: Int } cleanup Backlog.remove(id)

// Runs a write that keeps these bytes and boards in memory, and cancels it if it has to make room.
pub fn while_holding<E>(bytes: Int, boards: [Frozen<SharedBoard>], write: fn() fails E) {
  place = Place { id: Backlog.add(bytes, boards) }
  if bytes > small_write { make_room() }
  tasks.cancel_on_wake(write_ended.derive(place.id), write)
}

// The boards that the writes are keeping, each once.
pub fn boards() -> List<Frozen<SharedBoard>> {
  Map
    .of(Backlog.waiting().flat_map(write => write.boards), held => (held.board.revision, held))
    .values()
}

pub fn make_room() {
  for id in excess(Backlog.waiting(), Latest.get(), Memory.backlog_bytes()) {
    Log.line("closing a connection that has fallen too far behind")
    Backlog.remove(id)
    write_ended.derive(id).wake_all()
  }
}

// The writes that don't fit in `room` beside the newer ones. What's in the current board is free.
fn excess(writes: [Write], current: Frozen<SharedBoard>?, room: Int) -> List<Int> {
  var kept = Footprint(), ended = List<Int>(), used = 0
  if current is some(board) { kept.add(board) }
  for write in reverse writes {
    bytes = write.bytes + write.boards.sum(board => kept.bytes_to_add(board))
    if bytes > room - used {
      ended.push(write.id)
      continue
    }

    used += bytes
    for board in write.boards { kept.add(board) }
  }

  ended
}
