// A slow, plain version of the broker, written from README.md. It works on the file's own names,
// and uses none of the broker's logic.
import random
import ./menu_file { Choices, DishEntry, MenuFile, SauceEntry }
import ./name { Name }

// Everything that goes on a plate, and the words for how it differs from the usual one.
type Plate { names: List<Text> = [], swapped: List<Text> = [], without: List<Text> = [] }

fn make_item(file: MenuFile, out: Set<Text>, name: Name) -> Plate? {
  if out.has(name) { return none }
  sauce = file.sauces.first_where(each => each.name == name) else return Plate { names: [name] }
  make_recipe(file, out, sauce.needs, sauce.garnishes)
}

fn make_recipe(file: MenuFile, out: Set<Text>, needs: [Choices], garnishes: [Choices]) -> Plate? {
  var plate = Plate {}
  for at, choices in needs + garnishes {
    chosen = choices.first_where(name => make_item(file, out, name) is not none) else {
      if at < needs.size { return none }
      plate.without.push(choices[0])
      continue
    }

    if chosen != choices[0] { plate.swapped.push("{choices[0]}:{chosen}") }
    inner = try make_item(file, out, chosen)
    plate.names += inner.names
    plate.swapped += inner.swapped
    plate.without += inner.without
  }

  plate
}

fn labels_kept(file: MenuFile, plate: Plate, labels: [Name]) -> List<Name> {
  labels.filter(label => plate.names.all(name => file.ingredients[name].has(label)))
}

fn listed(words: [Text]) -> Text { Set.of(words).into_list().join(",") }

fn notice(file: MenuFile, out: Set<Text>, topic: Str, dish: DishEntry) -> Text {
  off = "OFF {topic} {dish.name}"
  plate = make_recipe(file, out, dish.needs, dish.garnishes) else return off
  labels = labels_kept(file, plate, dish.labels)
  if topic.strip_prefix("label:") is some(label) and not labels.any(each => each == label) {
    return off
  }

  offer = "{topic} {dish.name} labels={labels.join(",")}"
  if plate.swapped.is_empty() and plate.without.is_empty() { return "AVAILABLE {offer}" }
  "ALTERED {offer} swapped={listed(plate.swapped)} without={listed(plate.without)}"
}

// The notice for each of the topic's dishes.
pub fn notices(file: MenuFile, out: Set<Text>, topic: Str) -> List<Text> {
  file.dishes
    .filter(
      dish => topic == "section:{dish.section}"
        or dish.labels.any(label => topic == "label:{label}")
    )
    .map(dish => notice(file, out, topic, dish))
}

// ## Random menus

// The ingredients come first, and then the sauces.
pub const item_names: List<Name> = ["a", "b", "c", "d", "e", "sauce-f", "sauce-g", "sauce-h"]
const ingredient_count = 5

pub const topics: List<Text> = ["section:mains", "section:sides", "label:x", "label:y", "label:z"]

fn random_parts(edit rng: random.Rng, count: Int, names: [Name]) -> List<Choices> {
  List.filled_by(count, _ => List.filled_by(1 + rng.below(3), _ => names[rng.below(names.size)]))
}

// It has four dishes, each with all the labels that its usual recipe allows.
pub fn random_file(edit rng: random.Rng) -> MenuFile {
  labels: List<Name> = ["x", "y", "z"]
  var file = MenuFile { labels, ingredients: Map(), dishes: [] }
  for name in item_names[..ingredient_count] {
    file.ingredients[name] = labels.filter(_ => rng.below(5) > 0)
  }

  for at in ingredient_count..item_names.size {
    file.sauces.push(SauceEntry {
      name: item_names[at],
      needs: random_parts(edit rng, 1 + rng.below(2), item_names[..at]),
      garnishes: random_parts(edit rng, rng.below(3), item_names[..at]),
    })
  }

  for at in 0..4 {
    needs = random_parts(edit rng, 1 + rng.below(2), item_names)
    garnishes = random_parts(edit rng, rng.below(3), item_names)
    usual = make_recipe(file, Set(), needs, garnishes) else panic("nothing is out")
    file.dishes.push(DishEntry {
      name: "dish-{at}",
      section: if at < 2 { "mains" } else { "sides" },
      labels: labels_kept(file, usual, labels),
      needs,
      garnishes,
    })
  }

  file
}
