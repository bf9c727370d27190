import ./samples { menu_json, sample_menu }

// Reads the sample menu with one piece of its text replaced.
fn read_with(piece: Str, replacement: Str) -> Menu {
  expect menu_json.contains(piece)
  json.decode_strict<MenuFile>(menu_json.replace(piece, replacement)).to_menu()
}

test "an ingredient breaks every label that it doesn't list" {
  stock = sample_menu().items.first_where(item => item.name == "chicken-stock")
  expect stock?.breaks == ["vegan", "vegetarian"]
}

test "a recipe keeps its choices in the chef's order" {
  menu = sample_menu()
  soup = menu.dishes[0].recipe
  expect soup.map(part => part.choices.map(id => menu.items[id].name).join("/"))
    == ["tomato", "vegetable-stock/chicken-stock", "basil"]
  expect soup.map(part => part.is_garnish) == [false, false, true]
}

test "a mistake in a name is refused" {
  expect read_with(`"lemon":`, `"Lemon":`) fails Mistake { at: "Lemon", problem: :bad_name }
  expect read_with(`"name": "pesto"`, `"name": "rice"`) fails Mistake {
    at: "rice",
    problem: :listed_twice,
  }

  expect read_with(`"sorbet"`, `"risotto"`) fails Mistake { at: "risotto", problem: :listed_twice }
  expect read_with(`["lemon"]`, `["lime"]`) fails Mistake {
    at: "sorbet",
    problem: :unknown_item("lime"),
  }

  expect read_with(`["gluten-free", "nut-free"]`, `["halal"]`) fails Mistake {
    at: "chicken-stock",
    problem: :unknown_label("halal"),
  }

  expect read_with(`["vegan", "vegetarian"]`, `["halal"]`) fails Mistake {
    at: "green-pasta",
    problem: :unknown_label("halal"),
  }
}

test "a sauce can't go into itself, even as a substitute or through another sauce" {
  expect read_with(`["olive-oil"]`, `["olive-oil", "pesto"]`) fails Mistake {
    at: "pesto",
    problem: :unknown_item("pesto"),
  }

  expect read_with(`["olive-oil"]`, `["green-cream"]`) fails Mistake {
    at: "pesto",
    problem: :unknown_item("green-cream"),
  }
}

test "a recipe needs something, and a part has a choice" {
  expect read_with(`[["lemon"]]`, `[]`) fails json.Error { .. }
  expect read_with(`[["lemon"]]`, `[[]]`) fails json.Error { .. }
}

test "a recipe has 250 parts at most, counting those of its substitute sauces" {
  // Pesto has three parts, so each of these counts as four.
  parts = `["lemon", "pesto"], `.repeat(62)
  expect read_with(`["lemon"]`, parts + `["lemon"], ["rice"]`).dishes[3].recipe.size == 64
  expect read_with(`["lemon"]`, parts + `["lemon"], ["rice"], ["rice"]`) fails Mistake {
    at: "sorbet",
    problem: :too_many_parts,
  }
}

test "a dish can't have a label that its usual recipe breaks" {
  expect read_with(`["vegan", "vegetarian"]`, `["vegan", "nut-free"]`) fails Mistake {
    at: "green-pasta",
    problem: :broken_label("nut-free"),
  }
}
