// What cooks may do and screens and tills may not. Only `sign_in` can make a Cook.
import net
import server/auth_throttle
import server/rules
import server/saved_state
import ./menu { Menu }
import ./name { Name }
import ./portions { Note, Portions }
import ./protocol { Refusal }
import ./sauce_rules { is_right_note }
import ./sauces
import ./state { database, Shortage }
import ./tokens { Tokens }

pub type Cook { name: Text }

pub fn sign_in(socket: net.Conn, token: Str, tokens: Tokens) -> Cook {
  claim succeeds
    == auth_throttle.verify_token_text(token: token, tokens: tokens.cooks) returned :valid(_)

  match auth_throttle.verify_token_text(socket, token, tokens.cooks) {
    :valid(name) => Cook { name }
    :invalid => fail Refusal.denied
    :try_later => fail Refusal.try_later
  }
}

// Returns once the shortage is on disk.
pub fn Cook.publish_shortage(self, menu: Menu, names: [Name]) {
  claim if succeeds { saved_state.Database.change returned _ }
  claim saved_state.Database.change.calls.size <= 1

  // Nothing is marked out unless it's one of the menu's ingredients or sauces.
  claim before saved_state.Database.change {
    every name in names {
      any item in menu.items { item.name == name }
    }
  }

  check_names(menu, names)
  database.change(rules.no_caller(), (state, tx) => {
    claim every name: Text {
      state.is_out(name) == ((old state).is_out(name) or names.any(each => each == name))
    }

    claim state.has_forgotten_portions(old state, names)
    claim saved_state.Tx.allow_when_full called

    tx.allow_when_full()  // The menu bounds this data, and a diner's safety may depend on it.
    state.run_out(names, Shortage { since: tx.now })
    @log_names(edit tx, "out", names)
  })
}

// Returns once the return is on disk.
pub fn Cook.publish_return(self, menu: Menu, names: [Name]) {
  claim if succeeds { saved_state.Database.change returned _ }
  claim saved_state.Database.change.calls.size <= 1

  check_names(menu, names)
  database.change(rules.no_caller(), (state, tx) => {
    claim every name: Text {
      state.is_out(name) == ((old state).is_out(name) and not names.any(each => each == name))
    }

    claim state.has_forgotten_portions(old state, names)

    state.bring_back(names)
    @log_names(edit tx, "back", names)
  })
}

// Returns once the count is on disk.
pub fn Cook.publish_count(self, menu: Menu, name: Name, portions: Portions) {
  claim if succeeds { saved_state.Database.change returned _ }
  claim saved_state.Database.change.calls.size <= 1

  // Nothing is counted or marked out unless it's one of the menu's ingredients or sauces.
  claim before saved_state.Database.change {
    any item in menu.items { item.name == name }
  }

  check_names(menu, [name])
  database.change(rules.no_caller(), (state, tx) => {
    claim state.has_portions(name, portions) and state.batches.row(name) is none
    claim every other: Text {
      if other != name { state.has_same_stock(old state, other) }
    }

    claim any suited: Note? {
      is_right_note(old state, menu, name, suited)
        and state.has_noted(old state, name, portions, suited)
    }

    claim saved_state.Tx.allow_when_full called

    tx.allow_when_full()  // A count of 0 is a shortage, and the menu bounds the others too.
    suited = sauces.note_for(state, menu, name)
    state.recount(name, portions, suited, Shortage { since: tx.now })
    if portions == 0 {
      @log_names(edit tx, "out", [name])
    } else {
      tx.log_after_commit("{@name} says {portions} left: {name}")
    }
  })
}

fn check_names(menu: Menu, names: [Name]) {
  for name in names {
    if not menu.has_item(name) { fail Refusal.missing(name) }
  }
}

// Each name has a line of its own, since the log cuts off a long value.
fn Cook.log_names(self, edit tx: saved_state.Tx, verb: Str, names: [Name]) {
  for name in names { tx.log_after_commit("{@name} says {verb}: {name}") }
}
