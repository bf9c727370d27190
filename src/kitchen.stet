// Follows the recipes to decide what the kitchen can serve from its stock: which dishes can be
// made, with which changes and labels, and how many of each are left.
part kitchen_rules

import ./menu { Dish, Item, ItemId, items_are_in_order, Menu, Part }
import ./name { Name }
import ./portions { Count, Counts, Notes }
import ./recipe_rules {
  is_smallest_count, item_has, plate_has, can_make, choice_in_use, is_as_usual, is_available,
  is_ruled_out, item_breaks, item_has_change, note_breaks, plate_breaks, plate_has_change,
  plate_is_as_usual,
}
import ./stock { Stock }

// A part that isn't made with its usual choice. With no substitute, it's a garnish that's left off.
pub data Change { usual: ItemId, substitute: ItemId? }

// A dish that can be served. It's altered if it has any changes, or has lost a label. `left` is how
// many more can be made just this way, if anything on its plate is counted. The lists are frozen so
// that boards can share them.
pub data Offer { labels: Frozen<List<Name>>, changes: Frozen<List<Change>>, left: Count? }

// Each plate of a dish takes one portion of each of the names in `counted`.
pub data Plate { offer: Offer, counted: Set<Text> }

// Returns an offer for each of the menu's dishes, or none for one that's off.
pub fn offers(menu: Menu, stock: Stock) -> List<Offer?> {
  claim result.size == menu.dishes.size
  claim every index, dish in menu.dishes { is_right_offer(menu.items, stock, dish, result[index]) }

  var kitchen = Kitchen(menu, stock)
  for at in 0..menu.items.size {
    invariant every id in 0..at { kitchen.has_prepared(id) }

    kitchen.keep(at, kitchen.prepare(at))
  }

  menu.dishes.map(dish => kitchen.plate(dish)?.offer)
}

// How the dish at this position in the menu is made now, or none if it's off.
pub fn plate(menu: Menu, stock: Stock, dish: Size) -> Plate? {
  require dish < menu.dishes.size
  claim is_right_plate(menu.items, stock, menu.dishes[dish], result)

  var kitchen = Kitchen(menu, stock)
  kitchen.get_ready_for(menu.dishes[dish].recipe)
  kitchen.plate(menu.dishes[dish])
}

// The menu's labels that the sauce suits as it's made now, or none if it can't be made.
pub fn labels_suited(menu: Menu, stock: Stock, sauce: ItemId) -> List<Name>? {
  require sauce < menu.items.size

  spec recipe = menu.items[sauce].recipe
  claim (result is not none) == can_make(menu.items, stock.out, recipe)
  claim if result is some(suited) {
    has_right_labels(menu.items, stock, recipe, menu.labels, suited)
  }

  var kitchen = Kitchen(menu, stock)
  kitchen.get_ready_for(menu.items[sauce].recipe)
  whole = try kitchen.follow(menu.items[sauce].recipe)
  whole.keeps(menu.labels, stock.notes)
}

// An ingredient, a sauce or a dish as it's made now, counting all that goes into it. It borrows
// its names from the menu, since copies would double the memory that making a board takes.
data Preparation {
  breaks: Set<Str> = Set(),
  changes: Set<Change> = Set(),
  counted: Set<Str> = Set(),
}

// Those of the labels that nothing in it breaks, or broke when it was counted.
fn Preparation.keeps(self, labels: [Name], notes: Notes) -> List<Name> {
  claim every label: Name {
    result.has(label)
      == (labels.has(label)
        and not @breaks.has(label)
        and every name in @counted { not is_ruled_out(notes, name, label) })
  }

  claim (result == labels) == labels.all(label => result.has(label))

  noted = @counted.keys().filter(name => notes.has(name))
  labels.filter(label => not @breaks.has(label) and noted.all(name => notes[name].has(label)))
}

fn Preparation.smallest_count(self, counts: Counts) -> Count? {
  proved require every name in @counted { counts.has(name) }
  claim every name in @counted { result is some(smallest) and smallest <= counts[name] }
  claim if result is some(smallest) {
    any name in @counted { counts[name] == smallest }
  }

  @counted.keys().map(name => counts[name]).min()
}

// `preparations` has one for each item that's been prepared so far, or none if it isn't available.
type Kitchen {
  items: [Item],
  stock: read Stock,
  is_prepared: List<Bool>,
  preparations: List<Preparation?>,
}
  claim items_are_in_order(@items)
  claim @is_prepared.size == @items.size and @preparations.size == @items.size
  claim every id, preparation in @preparations {
    if @is_prepared[id] { is_right_preparation(@items, @stock, id, preparation) }
  }

fn Kitchen.new(menu: Menu, stock: Stock) -> Kitchen {
  Kitchen {
    items: menu.items,
    stock,
    is_prepared: List.filled(menu.items.size, false),
    preparations: List.filled(menu.items.size, none),
  }
}

// Prepares just the items that could go into the recipe, so that an order needn't wait for the
// whole menu.
fn Kitchen.get_ready_for(edit self, recipe: [Part]) {
  claim @is_ready_for(recipe)
  claim every id in 0..@items.size {
    if (old self).has_prepared(id) { @has_prepared(id) }
  }

  claim identical(self, Kitchen {
    ..old self,
    is_prepared: @is_prepared,
    preparations: @preparations,
  })

  items = @items
  for part in recipe {
    for id in part.choices {
      if @is_prepared[id] { continue }

      // allow(may-not-terminate): a sauce uses only earlier ones, and they're 250 deep at most
      @get_ready_for(items[id].recipe)
      @keep(id, @prepare(id))
    }
  }
}

fn Kitchen.keep(edit self, id: ItemId, take preparation: Preparation?) {
  proved require id < @items.size and is_right_preparation(@items, @stock, id, preparation)

  @preparations[id] = preparation
  @is_prepared[id] = true
}

fn Kitchen.prepare(self, id: ItemId) -> Preparation? {
  proved require id < @items.size and @is_ready_for(@items[id].recipe)
  claim is_right_preparation(@items, @stock, id, result)

  item = @items[id]
  if @stock.out.has(item.name) { return none }
  var preparation = try @follow(item.recipe)
  preparation.breaks.extend(item.breaks)
  if @stock.counts.has(item.name) { preparation.counted.add(item.name) }
  preparation
}

fn Kitchen.plate(self, dish: Dish) -> Plate? {
  proved require @is_ready_for(dish.recipe)
  claim is_right_plate(@items, @stock, dish, result)

  whole = try @follow(dish.recipe)
  offer = Offer {
    labels: Frozen.of(whole.keeps(dish.labels, @stock.notes)),
    changes: Frozen.of(whole.changes.keys()),
    left: whole.smallest_count(@stock.counts),
  }

  Plate { offer, counted: Set.of<Text>(whole.counted.map(name => name)) }
}

// Makes each part with its first available choice. Returns none if a required part has none.
fn Kitchen.follow(self, recipe: [Part]) -> Preparation? {
  proved require @is_ready_for(recipe)
  claim (result is not none) == can_make(@items, @stock.out, recipe)
  claim if result is some(whole) {
    every label: Name {
      whole.breaks.has(label) == plate_breaks(@items, @stock.out, recipe, label)
    }
  }

  claim if result is some(whole) {
    every change: Change {
      whole.changes.has(change) == plate_has_change(@items, @stock.out, recipe, change)
    }
  }

  claim (result is some(whole) and whole.changes.is_empty())
    == plate_is_as_usual(@items, @stock.out, recipe)

  claim if result is some(whole) {
    every name: Text {
      whole.counted.has(name)
        == (@stock.counts.has(name) and plate_has(@items, @stock.out, recipe, name))
    }
  }

  var made = Preparation {}
  for at, part in recipe {
    invariant can_make(@items, @stock.out, recipe[..at])
    invariant every label: Name {
      made.breaks.has(label) == plate_breaks(@items, @stock.out, recipe[..at], label)
    }

    invariant every change: Change {
      made.changes.has(change) == plate_has_change(@items, @stock.out, recipe[..at], change)
    }

    invariant made.changes.is_empty() == plate_is_as_usual(@items, @stock.out, recipe[..at])
    invariant every name: Text {
      made.counted.has(name)
        == (@stock.counts.has(name) and plate_has(@items, @stock.out, recipe[..at], name))
    }

    usual = part.choices[0]
    chosen = @choose(part) else {
      if not part.is_garnish { return none }
      made.changes.add(Change { usual, substitute: none })
      continue
    }

    if chosen != usual { made.changes.add(Change { usual, substitute: chosen }) }
    preparation = @preparations[chosen] else panic("it was chosen because it's available")
    made.breaks.add_all(preparation.breaks)
    made.changes.add_all(preparation.changes)
    made.counted.add_all(preparation.counted)
  }

  made
}

fn Kitchen.choose(self, part: Part) -> ItemId? {
  proved require every id in part.choices { @has_prepared(id) }
  claim result == choice_in_use(@items, @stock.out, part)

  part.choices.first_where(id => @preparations[id] is not none)
}
