// The saved data: what the kitchen has run out of.
import server/saved_state
import server/store
import ./menu { Menu }
import ./name { Name }

pub data Shortage { since: Moment }

pub type State {
  pub readonly shortages: store.Table<Text, Shortage> = store.Table(),
  pub readonly revision: Int = 0,  // This goes up whenever the shortages change.
}

pub State is store.Tables

pub State is saved_state.Stored {
  // Screens and the shared board look only at the revision to tell whether they're up to date, so
  // one revision must never stand for two sets of shortages.
  fn rules(before: State, after: State, edit tx: saved_state.Tx) {
    kept_order = tx.keeps_rule("the revision never goes down", after.revision >= before.revision)
    proved require kept_order

    is_unchanged = after.shortages.all_changes(before.shortages, (_, _, _) => false)
    kept_rise = tx.keeps_rule(
      "the revision rises when the shortages change",
      is_unchanged or after.revision > before.revision,
    )
    proved require kept_rise
  }
}

pub const database = saved_state.Database<State>.new()

// A name that's already out keeps its first report.
pub fn State.run_out(edit self, names: [Name], shortage: Shortage) {
  claim every name in names { @is_out(name) }
  claim every other: Text {
    if (old self).is_out(other) or not names.any(name => name == other) {
      @shortages.row(other) == (old @shortages).row(other)
    }
  }

  for name in names {
    if @shortages.has(name) { continue }
    @shortages.insert(name, shortage)
    @revision += 1
  }
}

pub fn State.bring_back(edit self, names: [Name]) {
  claim every name in names { not @is_out(name) }
  claim every other: Text {
    if not names.any(name => name == other) { @shortages.row(other) == (old @shortages).row(other) }
  }

  for name in names {
    if not @shortages.has(name) { continue }
    @shortages.remove(name)
    @revision += 1
  }
}

// The names that are out, but aren't among the menu's ingredients and sauces.
pub fn State.lost_shortages(self, menu: Menu) -> List<Text> {
  claim every name: Text {
    result.has(name) == (@is_out(name) and not menu.items.any(item => item.name == name))
  }

  claim result.is_empty() == @is_covered_by(menu)

  @shortages.all().keys().filter(name => not menu.has_item(name))
}

pub spec fn State.is_out(self, name: Text) -> Bool { @shortages.row(name) is not none }

// Whether everything that's out is one of the menu's ingredients or sauces.
pub spec fn State.is_covered_by(self, menu: Menu) -> Bool {
  every name: Text {
    if @is_out(name) {
      any item in menu.items { item.name == name }
    }
  }
}
