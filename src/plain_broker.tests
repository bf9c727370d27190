// A slow, plain version of the broker, written from README.md. It works on the file's own names,
// and uses none of the broker's logic.
import random
import ./menu_file { Choices, DishEntry, MenuFile, SauceEntry }
import ./name { Name }

// Everything that goes on a plate, and the words for how it differs from the usual one.
type Plate {
  names: List<Text> = [],
  sauces: List<Text> = [],
  swapped: List<Text> = [],
  without: List<Text> = [],
}

fn make_item(file: MenuFile, out: Set<Text>, name: Name) -> Plate? {
  if out.has(name) { return none }
  sauce = file.sauces.first_where(each => each.name == name) else return Plate { names: [name] }
  var plate = try make_recipe(file, out, sauce.needs, sauce.garnishes)
  plate.sauces.push(name)
  plate
}

fn make_recipe(file: MenuFile, out: Set<Text>, needs: [Choices], garnishes: [Choices]) -> Plate? {
  var plate = Plate {}
  for at, choices in needs + garnishes {
    chosen = choices.first_where(name => make_item(file, out, name) is not none) else {
      if at < needs.size { return none }
      plate.without.push(choices[0])
      continue
    }

    if chosen != choices[0] { plate.swapped.push("{choices[0]}:{chosen}") }
    inner = try make_item(file, out, chosen)
    plate.names += inner.names
    plate.sauces += inner.sauces
    plate.swapped += inner.swapped
    plate.without += inner.without
  }

  plate
}

fn labels_kept(file: MenuFile, plate: Plate, labels: [Name]) -> List<Name> {
  labels.filter(label => plate.names.all(name => file.ingredients[name].has(label)))
}

fn listed(words: [Text]) -> Text { Set.of(words).into_list().join(",") }

// `orders` has each confirmed order, under its till and id. No test takes 10,000 of them. `noted`
// has the labels that each sauce suited when it was counted.
pub data Stock {
  out: Set<Text> = Set(),
  counts: Map<Text, Int> = Map(),
  orders: Map<(Text, Text), Sale> = Map(),
  noted: Map<Text, List<Name>> = Map(),
}

// `refund` has the names that it took, apart from those that a cook has reported since.
pub data Sale { order: Order, reply: Text, refund: List<Text>, is_cancelled: Bool = false }

pub data Order { dish: Text, plates: Int, labels: List<Name> }

fn Stock.counted_on(self, plate: Plate) -> List<Text> {
  @counts.keys().filter(name => plate.names.has(name) or plate.sauces.has(name))
}

fn Stock.left_of(self, plate: Plate) -> Int? { @counted_on(plate).map(name => @counts[name]).min() }

fn Stock.labels_on(self, file: MenuFile, plate: Plate, labels: [Name]) -> List<Name> {
  labels_kept(file, plate, labels)
    .filter(label => plate.sauces.all(sauce => @noted.get(sauce)?.has(label) != false))
}

fn all_choices_suit(file: MenuFile, name: Name, label: Name) -> Bool {
  sauce =
    file.sauces.first_where(each => each.name == name) else return file.ingredients[name].has(label)
  parts = sauce.needs + sauce.garnishes
  parts.all(choices => choices.all(choice => all_choices_suit(file, choice, label)))
}

pub fn Stock.mark_out(edit self, name: Text) {
  @bring_back(name)
  @out.add(name)
}

pub fn Stock.bring_back(edit self, name: Text) {
  @noted.swap_remove(name)
  @out.swap_remove(name)
  @counts.swap_remove(name)
  for key in @orders.keys() { @orders[key].refund.retain(each => each != name) }
}

pub fn Stock.count(edit self, file: MenuFile, name: Name, portions: Int) {
  if portions == 0 { return @mark_out(name) }
  allowed =
    file.labels.filter(label => not @counts.has(name) or @noted.get(name)?.has(label) != false)
  @bring_back(name)
  @counts[name] = portions
  if file.ingredients.has(name) { return }
  @noted[name] = match make_item(file, @out, name) {
    some(plate) => @labels_on(file, plate, allowed)
    none => allowed.filter(label => all_choices_suit(file, name, label))
  }
}

// Returns the lines of the reply.
pub fn Stock.order(edit self, file: MenuFile, till: Text, id: Text, order: Order) -> List<Text> {
  if @orders.get((till, id)) is some(first) {
    if first.order != order { return ["ERR reused"] }
    return if first.is_cancelled { ["ERR cancelled"] } else { [first.reply, "OK"] }
  }

  dish = file.dishes.first_where(each => each.name == order.dish)
    else return ["ERR missing {order.dish}"]
  for label in order.labels {
    if not file.labels.has(label) { return ["ERR missing {label}"] }
  }

  plate = make_recipe(file, @out, dish.needs, dish.garnishes) else return ["ERR off"]
  labels = @labels_on(file, plate, dish.labels)
  for label in order.labels {
    if not labels.has(label) { return ["ERR not {label}"] }
  }

  if @left_of(plate) is some(left) and order.plates > left { return ["ERR only {left}"] }
  refund = @counted_on(plate)
  for name in refund {
    @counts[name] -= order.plates
    if @counts[name] > 0 { continue }
    @counts.swap_remove(name)
    @out.add(name)
  }

  reply = "TAKEN {id} labels={labels.join(",")} swapped={listed(plate.swapped)} without={listed(plate.without)}"
  @orders[(till, id)] = Sale { order, reply, refund }
  [reply, "OK"]
}

// Returns the lines of the reply.
pub fn Stock.cancel(edit self, till: Text, id: Text) -> List<Text> {
  sale = @orders.get((till, id)) else return ["ERR missing {id}"]
  if sale.is_cancelled { return ["OK"] }
  for name in sale.refund {
    @out.swap_remove(name)
    @counts.get_or_insert(name, 0) += sale.order.plates
  }

  @orders[(till, id)].is_cancelled = true
  sale.refund.sorted().map(name => "LEFT {name} {@counts[name]}") + ["OK"]
}

fn notice(file: MenuFile, stock: Stock, topic: Str, dish: DishEntry) -> Text {
  off = "OFF {topic} {dish.name}"
  plate = make_recipe(file, stock.out, dish.needs, dish.garnishes) else return off
  labels = stock.labels_on(file, plate, dish.labels)
  if topic.strip_prefix("label:") is some(label) and not labels.any(each => each == label) {
    return off
  }

  offer = "{topic} {dish.name} labels={labels.join(",")}"
  left = stock.left_of(plate).map(count => " left={count}") else ""
  is_usual = plate.swapped.is_empty() and plate.without.is_empty() and labels == dish.labels
  if is_usual { return "AVAILABLE {offer}{left}" }
  "ALTERED {offer} swapped={listed(plate.swapped)} without={listed(plate.without)}{left}"
}

// The notice for each of the topic's dishes.
pub fn notices(file: MenuFile, stock: Stock, topic: Str) -> List<Text> {
  file.dishes
    .filter(
      dish => topic == "section:{dish.section}"
        or dish.labels.any(label => topic == "label:{label}")
    )
    .map(dish => notice(file, stock, topic, dish))
}

// ## Random menus

// The ingredients come first, and then the sauces.
pub const item_names: List<Name> = ["a", "b", "c", "d", "e", "sauce-f", "sauce-g", "sauce-h"]
const ingredient_count = 5

pub const topics: List<Text> = ["section:mains", "section:sides", "label:x", "label:y", "label:z"]

fn random_parts(edit rng: random.Rng, count: Int, names: [Name]) -> List<Choices> {
  List.filled_by(count, _ => List.filled_by(1 + rng.below(3), _ => names[rng.below(names.size)]))
}

// It has four dishes, each with all the labels that its usual recipe allows.
pub fn random_file(edit rng: random.Rng) -> MenuFile {
  labels: List<Name> = ["x", "y", "z"]
  var file = MenuFile { labels, ingredients: Map(), dishes: [] }
  for name in item_names[..ingredient_count] {
    file.ingredients[name] = labels.filter(_ => rng.below(5) > 0)
  }

  for at in ingredient_count..item_names.size {
    file.sauces.push(SauceEntry {
      name: item_names[at],
      needs: random_parts(edit rng, 1 + rng.below(2), item_names[..at]),
      garnishes: random_parts(edit rng, rng.below(3), item_names[..at]),
    })
  }

  for at in 0..4 {
    needs = random_parts(edit rng, 1 + rng.below(2), item_names)
    garnishes = random_parts(edit rng, rng.below(3), item_names)
    usual = make_recipe(file, Set(), needs, garnishes) else panic("nothing is out")
    file.dishes.push(DishEntry {
      name: "dish-{at}",
      section: if at < 2 { "mains" } else { "sides" },
      labels: labels_kept(file, usual, labels),
      needs,
      garnishes,
    })
  }

  file
}

// Now and then it names a dish or a label that the menu doesn't have.
pub fn random_order(edit rng: random.Rng) -> Order {
  labels: List<Name> = ["x", "y", "z", "x", "y", "z", "halal"]
  Order {
    dish: "dish-{rng.below(17) / 4}",
    plates: 1 + rng.below(3),
    labels: List.filled_by(rng.below(5) / 2, _ => labels[rng.below(labels.size)]),
  }
}
