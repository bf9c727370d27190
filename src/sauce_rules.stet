// What the claims mean by the right note for a counted sauce. This function follows README.md,
// and never runs.
import ./menu { Menu }
import ./name { Name }
import ./portions { Note }
import ./recipe_rules { all_choices_suit, can_make, note_breaks, plate_breaks }
import ./state { State }

// A sauce is noted as it would be made now. If it can't be made, it goes by all of its choices.
pub spec fn is_right_note(state: State, menu: Menu, name: Name, note: Note?) -> Bool {
  id = menu.items.find_where(item => item.name == name) else return note is none
  recipe = menu.items[id].recipe
  stock = state.stock()
  noted = note else return recipe.is_empty()
  not recipe.is_empty() and every label: Name {
    noted.has(label)
      == (menu.labels.has(label)
        and if can_make(menu.items, stock.out, recipe) {
          not plate_breaks(menu.items, stock.out, recipe, label)
            and not note_breaks(menu.items, stock, recipe, label)
        } else {
          all_choices_suit(menu.items, stock.notes, id, label)
        })
  }
}
