// The menu as the chef wrote it. It doesn't change while the broker runs.
import ./name { Name }

// A position in `Menu.items`.
pub type ItemId = Size

// One line of a recipe. The first choice is the usual one, and the rest are its approved
// substitutes, best first. A garnish is left off if none of them is available.
pub data Part { choices: List<ItemId>, is_garnish: Bool } where choices.size > 0

// Something that can run out. An ingredient has no recipe, and a sauce breaks no labels of its own.
pub data Item { name: Name, breaks: List<Name>, recipe: List<Part> }

pub fn Item.is_sauce(self) -> Bool { not @recipe.is_empty() }

// `labels` are the ones that it's offered under while its plate keeps to them.
pub data Dish { name: Name, section: Name, labels: List<Name>, recipe: List<Part> }

// A sauce uses only the items before it, so no sauce goes into itself.
pub data Menu { labels: List<Name>, items: List<Item>, dishes: List<Dish> }
  where items_are_in_order(items) and dishes.all(dish => uses_only_first(items.size, dish.recipe))

pub fn Menu.has_item(self, name: Str) -> Bool { @items.any(item => item.name == name) }

// The most parts that a recipe can bring to a plate, given that number for each item that it uses.
pub fn count_parts(recipe: [Part], part_counts: [Int]) -> Int {
  recipe.sum(part => {
    largest = part.choices.map(id => part_counts[id]).max() else panic("a part has a choice")
    1 + largest
  })
}

pub fn items_are_in_order(items: [Item]) -> Bool {
  every id in 0..items.size { uses_only_first(id, items[id].recipe) }
}

fn uses_only_first(count: Int, recipe: [Part]) -> Bool {
  recipe.all(part => part.choices.all(choice => choice < count))
}
