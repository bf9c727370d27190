// A connection that's stuck in a write keeps an old board in memory, and each could keep a
// different one. So it's closed once too many newer boards have been made.
import ./latest { board_made, Latest }

// This is about eight of the largest menu's boards, and hundreds of a real menu's.
const max_bytes = 64 << 20

// Each connection has its own.
pub shared port Backlog = Mark { clear, bytes }

// `bytes_made` is how many bytes of boards had been made when the backlog was last cleared.
pub type Mark { bytes_made: Int }

pub fn Mark.new() -> Mark { Mark { bytes_made: Latest.bytes_made() } }

fn Mark.clear(edit self) { @bytes_made = Latest.bytes_made() }

fn Mark.bytes(self) -> Int { Latest.bytes_made() - @bytes_made }

pub fn wait_until_too_large() {
  if board_made.wait_until(() => Backlog.bytes() > max_bytes) {
    Log.line("closing a connection that has fallen too far behind")
  }
}
