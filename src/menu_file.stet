// Checks the operator's menu file, and turns its names into links. README.md has the format.
import json { Json }
import ./kitchen
import ./menu { count_parts, Dish, Item, ItemId, Menu, Part }
import ./menu_rules {
  are_named, has_ingredients, has_sauces, is_dish_for, is_menu_for, is_recipe_for,
  keeps_labels_as_usual,
}
import ./name { Name }
import ./stock { Stock }

// These limits are far above a real menu's. They bound the work and the notices for one shortage.
pub const max_bytes = 32 << 20
const max_parts = 250  // in one recipe, counting those of its sauces

type Labels = List<Name> where it.size <= 32, "can have 32 labels at most"
pub type Choices = List<Name> where 1 <= it.size <= 8, "must have 1 to 8 choices"
type Needs = List<Choices> where it.size > 0, "can't be empty"

pub data SauceEntry { name: Name, needs: Needs, garnishes: List<Choices> = [] }

pub data DishEntry {
  name: Name,
  section: Name,
  labels: Labels = [],
  needs: Needs,
  garnishes: List<Choices> = [],
}

pub data MenuFile is Json {
  labels: Labels = [],
  ingredients: Map<Text, Labels>,  // Each one's list has the labels that it suits.
  sauces: List<SauceEntry> = [],
  dishes: List<DishEntry>,
}
  where ingredients.size <= 5_000 and sauces.size <= 1_000 and dishes.size <= 1_000,
    "can have 5,000 ingredients, 1,000 sauces and 1,000 dishes at most"

// `at` names the ingredient, sauce or dish whose entry is wrong.
pub data Mistake { at: Text, problem: Problem }

pub type Problem =
  | bad_name
  | listed_twice
  | unknown_label(Name)
  | unknown_item(Name)
  | too_many_parts
  | broken_label(Name)

pub Mistake is Shown {
  fn text(self) -> LogLine {
    match @problem {
      :bad_name => "{@at} must be 1 to 40 lower-case letters, digits and hyphens"
      :listed_twice => "{@at} is listed twice"
      :unknown_label(label) => "{@at} has the label {label}, which isn't in the menu's labels"
      :unknown_item(item) => "{@at} uses {item}, which isn't an ingredient or an earlier sauce"
      :too_many_parts => "{@at} has more than {max_parts} parts, counting those of its sauces"
      :broken_label(label) => "{@at} has the label {label}, which its usual recipe breaks"
    }
  }
}

pub fn MenuFile.to_menu(self) -> Menu {
  claim if succeeds { is_menu_for(self, result) }

  // A name means one thing, to the cooks and to the screens.
  claim if succeeds { result.items.all_distinct(item => item.name) }
  claim if succeeds { result.dishes.all_distinct(dish => dish.name) }

  // No dish has a label that the ingredients weren't asked about, which nothing could ever break.
  claim if succeeds {
    every dish in result.dishes {
      every label in dish.labels { result.labels.has(label) }
    }
  }

  claim if succeeds { keeps_labels_as_usual(result) }

  var pantry = Pantry {}
  for key, suits in @ingredients {
    invariant has_ingredients(self, pantry.items, pantry.items.size)
    invariant @ingredients.entry_list()[pantry.items.size..] == _rest.entry_list()

    name = Name.of(key) else fail Mistake { at: key, problem: :bad_name }
    @check_labels(name, suits)

    // A label that was forgotten counts as broken, which is the safe mistake.
    pantry.add(Item { name, breaks: @labels.filter(label => not suits.has(label)), recipe: [] })
  }

  for at, sauce in @sauces {
    invariant pantry.items.size == @ingredients.size + at

    // Items are only added at the end, so the earlier sauces' links still name the same ones.
    invariant has_sauces(self, pantry.items, at)

    recipe = pantry.link_recipe(sauce.name, sauce.needs, sauce.garnishes)
    pantry.add(Item { name: sauce.name, breaks: [], recipe })
  }

  var dishes = List<Dish>(), dish_names = Set<Text>()
  for at, dish in @dishes {
    invariant dishes.size == at
    invariant every index, made in dishes { is_dish_for(pantry.items, @dishes[index], made) }
    invariant every made in dishes { dish_names.has(made.name) }
    invariant every made in dishes {
      every label in made.labels { @labels.has(label) }
    }

    if not dish_names.add(dish.name) { fail Mistake { at: dish.name, problem: :listed_twice } }
    @check_labels(dish.name, dish.labels)
    dishes.push(Dish {
      name: dish.name,
      section: dish.section,
      labels: Set.of(dish.labels).into_list(),
      recipe: pantry.link_recipe(dish.name, dish.needs, dish.garnishes),
    })
  }

  menu = Menu { labels: @labels, items: pantry.items, dishes }
  check_usual_recipes(menu)
  menu
}

// Without this, a dish could earn a label just while something is out.
fn check_usual_recipes(menu: Menu) {
  claim succeeds == keeps_labels_as_usual(menu)

  for index, offer in kitchen.offers(menu, Stock {}) {
    dish = menu.dishes[index]
    usual = offer else panic("with nothing out, every dish can be made")
    if dish.labels.first_where(label => not usual.labels.has(label)) is some(label) {
      fail Mistake { at: dish.name, problem: :broken_label(label) }
    }
  }
}

fn MenuFile.check_labels(self, at: Name, labels: [Name]) {
  for label in labels {
    if not @labels.has(label) { fail Mistake { at, problem: :unknown_label(label) } }
  }
}

// The items that have been read so far, and the most parts that each one can bring to a plate.
type Pantry { items: List<Item> = [], ids: Map<Text, ItemId> = Map(), part_counts: List<Int> = [] }
  claim every name, id in @ids { id < @items.size and @items[id].name == name }
  claim every id, item in @items { @ids.get(item.name) == id }

fn Pantry.add(edit self, take item: Item) {
  if @ids.has(item.name) { fail Mistake { at: item.name, problem: :listed_twice } }
  @part_counts.push(count_parts(item.recipe, @part_counts))
  @ids[item.name] = @items.size
  @items.push(item)
}

fn Pantry.link_recipe(self, at: Name, needs: [Choices], garnishes: [Choices]) -> List<Part> {
  claim if succeeds { is_recipe_for(@items, needs, garnishes, result) }

  recipe = needs.map(choices => Part { choices: @link_choices(at, choices), is_garnish: false })
    + garnishes.map(choices => Part { choices: @link_choices(at, choices), is_garnish: true })
  if count_parts(recipe, @part_counts) > max_parts { fail Mistake { at, problem: :too_many_parts } }
  recipe
}

fn Pantry.link_choices(self, at: Name, choices: Choices) -> List<ItemId> {
  claim if succeeds { are_named(@items, result, choices) }

  choices.map(name => @ids.get(name) else fail Mistake { at, problem: :unknown_item(name) })
}
