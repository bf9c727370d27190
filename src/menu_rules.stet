// What the claims mean by a menu that says what its file does. These functions follow README.md,
// share no logic with the reader, and never run.
import ./menu { Dish, Item, Menu, Part }
import ./menu_file { Choices, DishEntry, MenuFile, SauceEntry }
import ./name { Name }
import ./recipe_rules { plate_breaks }

// The menu has the file's ingredients, then its sauces, then its dishes, and nothing else.
pub spec fn is_menu_for(file: MenuFile, menu: Menu) -> Bool {
  menu.labels == file.labels
    and menu.items.size == file.ingredients.size + file.sauces.size
    and menu.dishes.size == file.dishes.size
    and has_ingredients(file, menu.items, file.ingredients.size)
    and has_sauces(file, menu.items, file.sauces.size)
    and every at, dish in menu.dishes { is_dish_for(menu.items, file.dishes[at], dish) }
}

// Whether the items begin with the file's first `count` ingredients.
pub spec fn has_ingredients(file: MenuFile, items: [Item], count: Int) -> Bool {
  entries = file.ingredients.entry_list()
  count <= entries.size and count <= items.size and every id in 0..count {
    is_ingredient_for(file.labels, entries[id].key, entries[id].value, items[id])
  }
}

// Whether the file's first `count` sauces come after the ingredients.
pub spec fn has_sauces(file: MenuFile, items: [Item], count: Int) -> Bool {
  first = file.ingredients.size
  count <= file.sauces.size
    and first + count <= items.size
    and every at in 0..count { is_sauce_for(items, file.sauces[at], items[first + at]) }
}

// An ingredient breaks every one of the menu's labels that it doesn't list.
pub spec fn is_ingredient_for(labels: [Name], name: Str, suits: [Name], item: Item) -> Bool {
  item.name == name and item.recipe.is_empty() and every label: Name {
    item.breaks.has(label) == (labels.has(label) and not suits.has(label))
  }
}

pub spec fn is_sauce_for(items: [Item], entry: SauceEntry, sauce: Item) -> Bool {
  sauce.name == entry.name
    and sauce.breaks.is_empty()
    and is_recipe_for(items, entry.needs, entry.garnishes, sauce.recipe)
}

pub spec fn is_dish_for(items: [Item], entry: DishEntry, dish: Dish) -> Bool {
  dish.name == entry.name
    and dish.section == entry.section
    and is_recipe_for(items, entry.needs, entry.garnishes, dish.recipe)
    and every label: Name { dish.labels.has(label) == entry.labels.has(label) }
}

// A recipe has a part for each need, and then one for each garnish.
pub spec fn is_recipe_for(
  items: [Item],
  needs: [Choices],
  garnishes: [Choices],
  recipe: [Part],
) -> Bool {
  recipe.size == needs.size + garnishes.size and every at, part in recipe {
    part.is_garnish == (at >= needs.size)
      and are_named(
        items,
        part.choices,
        if at < needs.size { needs[at] } else { garnishes[at - needs.size] },
      )
  }
}

// Whether the ids stand for these names, in the chef's order.
pub spec fn are_named(items: [Item], ids: [Size], names: [Name]) -> Bool {
  ids.size == names.size and every at, id in ids { id < items.size and items[id].name == names[at] }
}

// With nothing out, every dish keeps to all of its labels.
pub spec fn keeps_labels_as_usual(menu: Menu) -> Bool {
  every dish in menu.dishes {
    every label in dish.labels { not plate_breaks(menu.items, Set(), dish.recipe, label) }
  }
}
