// The board for the saved shortages. It's worked out once after each change, and all the screens
// share it.
import ./board { Board }
import ./menu { Menu }
import ./state { database }

pub shared port Latest = Cache { get, put }

pub type Cache { board: Frozen<Board>? = none }

pub fn Cache.new() -> Cache { Cache {} }

fn Cache.get(self) -> Frozen<Board>? { @board }

fn Cache.put(edit self, take board: Frozen<Board>) { @board = board }

pub fn current_board(menu: Menu) -> Frozen<Board> {
  state = database.state()
  if Latest.get() is some(cached) and cached.revision == state.revision { return cached }

  // This is done outside the port, where a panic would end the whole broker.
  fresh = Frozen.of(Board(menu, state.revision, Set.of(state.shortages.all().keys())))
  Latest.put(fresh)
  fresh
}
