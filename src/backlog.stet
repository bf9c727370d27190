// A connection that's stuck in a write keeps an old board in memory, and each could keep a
// different one. So it's closed once too many newer boards have been made.
import ./latest { board_made, Latest }

// This is about eight of the largest menu's boards, and hundreds of a real menu's.
const max_bytes = 64 << 20

// Each connection has its own.
pub shared port Backlog = Mark { pause, resume, bytes }

// `bytes_made` is how many bytes of boards had been made when the latest pause ended. It's none
// during a pause.
pub type Mark { bytes_made: Int? }

pub fn Mark.new() -> Mark { Mark { bytes_made: Latest.bytes_made() } }

// For a wait that isn't a write. In a rush, any number of boards can be made before it's this
// connection's turn.
fn Mark.pause(edit self) { @bytes_made = none }

fn Mark.resume(edit self) {
  if @bytes_made is none { @bytes_made = Latest.bytes_made() }
}

fn Mark.bytes(self) -> Int {
  if @bytes_made is some(earlier) { Latest.bytes_made() - earlier } else { 0 }
}

pub fn wait_until_too_large() {
  if board_made.wait_until(() => Backlog.bytes() > max_bytes) {
    Log.line("closing a connection that has fallen too far behind")
  }
}
