// The board for the saved shortages, counts and notes. It's worked out when a screen first asks for
// it after a change, and all the screens share it.
import server/saved_state
import ./board { Board }
import ./memory/backlog
import ./memory/shared_board { Latest, SharedBoard }
import ./menu { Menu }
import ./state { database, State }

pub fn current_board(menu: Menu) -> Frozen<SharedBoard> {
  // Whether it's cached or not, the board has the revision that's saved now.
  claim any saved_state.Database<State>.state(_) returned state {
    result.board.revision == state.revision
  }

  // A board is only made from the shortages, counts and notes that were saved under its revision.
  // State.rules keeps a revision from being used twice, so a cached board is as good as a fresh
  // one.
  claim before Board.new(for_menu, revision, stock) {
    last saved_state.Database<State>.state(_) returned state
      and identical(for_menu, menu)
      and revision == state.revision
      and every name: Text { stock.out.has(name) == state.is_out(name) }
      and every name: Text { stock.counts.get(name) == state.counts.row(name) }
      and every name: Text { stock.notes.get(name) == state.notes.row(name) }
  }

  state = database.state()
  if Latest.get() is some(cached) and cached.board.revision == state.revision { return cached }

  // This is done outside the port, where a panic would end the whole broker.
  var made = SharedBoard(Board(menu, state.revision, state.stock()))
  if Latest.get() is some(previous) { made.share_lists(previous) }
  for held in backlog.boards() { made.share_lists(held) }
  fresh = Frozen.of(made)
  Latest.put(fresh)
  backlog.make_room()
  fresh
}
