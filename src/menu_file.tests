import ./samples { menu_json, sample_menu }

// Reads the sample menu with one piece of its text replaced.
fn read_with(piece: Str, replacement: Str) -> Menu {
  expect menu_json.contains(piece)
  json.decode_strict<MenuFile>(menu_json.replace(piece, replacement)).to_menu()
}

test "an ingredient breaks every label that it doesn't list" {
  stock = sample_menu().items.first_where(item => item.name == "chicken-stock")
  expect stock?.breaks == ["vegan", "vegetarian"]
}

test "a recipe keeps its choices in the chef's order" {
  menu = sample_menu()
  soup = menu.dishes[0].recipe
  expect soup.map(part => part.choices.map(id => menu.items[id].name).join("/"))
    == ["tomato", "vegetable-stock/chicken-stock", "basil"]
  expect soup.map(part => part.is_garnish) == [false, false, true]
}

test "a sauce's garnish is on the plate, so it can break a dish's label" {
  olive_oil = `["olive-oil"]]`
  expect read_with(olive_oil, olive_oil + `, "garnishes": [["cream"]]`) fails Mistake {
    at: "green-pasta",
    problem: :broken_label("vegan"),
  }

  menu = read_with(olive_oil, olive_oil + `, "garnishes": [["lemon", "cream"]]`)
  expect kitchen.offers(menu, Stock {})[1]?.labels.value == ["vegan", "vegetarian"]
  expect kitchen.offers(menu, Stock { out: Set.of<Text>(["lemon"]) })[1]?.labels.value
    == ["vegetarian"]
  expect kitchen.offers(menu, Stock { out: Set.of<Text>(["lemon", "cream"]) })[1]?.labels.value
    == ["vegan", "vegetarian"]
}

test "a name can't have the protocol's punctuation, and has 1 to 40 characters" {
  expect read_with("sorbet", "x".repeat(40)).dishes[3].name.size == 40
  name = each("", "x".repeat(41), "a b", "a,b", "a:b", "a=b", `a\nb`, "crème")
  expect read_with("sorbet", name) fails json.Error { .. }
}

test "a mistake in a name is refused" {
  expect read_with(`"lemon":`, `"Lemon":`) fails Mistake { at: "Lemon", problem: :bad_name }
  expect read_with(`"name": "pesto"`, `"name": "rice"`) fails Mistake {
    at: "rice",
    problem: :listed_twice,
  }

  expect read_with(`"sorbet"`, `"risotto"`) fails Mistake { at: "risotto", problem: :listed_twice }
  expect read_with(`["lemon"]`, `["lime"]`) fails Mistake {
    at: "sorbet",
    problem: :unknown_item("lime"),
  }

  expect read_with(`["gluten-free", "nut-free"]`, `["halal"]`) fails Mistake {
    at: "chicken-stock",
    problem: :unknown_label("halal"),
  }

  expect read_with(`["vegan", "vegetarian"]`, `["halal"]`) fails Mistake {
    at: "green-pasta",
    problem: :unknown_label("halal"),
  }
}

test "a sauce can't go into itself, even as a substitute or through another sauce" {
  expect read_with(`["olive-oil"]`, `["olive-oil", "pesto"]`) fails Mistake {
    at: "pesto",
    problem: :unknown_item("pesto"),
  }

  expect read_with(`["olive-oil"]`, `["green-cream"]`) fails Mistake {
    at: "pesto",
    problem: :unknown_item("green-cream"),
  }
}

test "a recipe needs something, and a part has 1 to 8 choices" {
  expect read_with(`[["lemon"]]`, `[]`) fails json.Error { .. }
  expect read_with(`[["lemon"]]`, `[[]]`) fails json.Error { .. }
  expect read_with(`["lemon"]`, `["lemon"` + `, "rice"`.repeat(7) + "]") succeeds
  expect read_with(`["lemon"]`, `["lemon"` + `, "rice"`.repeat(8) + "]") fails json.Error { .. }
}

test "a recipe has 250 parts at most, counting those of its substitute sauces" {
  // Pesto has three parts, so each of these counts as four.
  parts = `["lemon", "pesto"], `.repeat(62)
  expect read_with(`["lemon"]`, parts + `["lemon"], ["rice"]`).dishes[3].recipe.size == 64
  expect read_with(`["lemon"]`, parts + `["lemon"], ["rice"], ["rice"]`) fails Mistake {
    at: "sorbet",
    problem: :too_many_parts,
  }
}

test "a dish can't have a label that its usual recipe breaks" {
  expect read_with(`["vegan", "vegetarian"]`, `["vegan", "nut-free"]`) fails Mistake {
    at: "green-pasta",
    problem: :broken_label("nut-free"),
  }
}
