// The lines that clients send and receive. README.md lists them.
import ./board { Notice, Topic }
import ./kitchen { Change, Offer }
import ./menu { Menu }
import ./name { Name }
import ./portions { Count, PlateCount, Portions }
import ./protocol_rules { is_line_for, is_taken_line, is_unaltered, swapped_words, without_words }

pub const max_line_size = 4_096
pub const max_token_size = max_line_size - "COOK ".size

// `labels` are the ones that the guest needs.
pub data Order { id: Name, dish: Name, plates: PlateCount, labels: List<Name> }

pub type Request =
  | sign_in_cook(token: Text)
  | sign_in_till(token: Text)
  | out(List<Name>)
  | back(List<Name>)
  | count(Name, Portions)
  | order(Order)
  | cancel(id: Name)
  | shortages
  | counts
  | subscribe(Topic)
  | unsubscribe(Topic)
  | ping

// Why a request was refused. A refused request changes nothing.
pub type Refusal =
  | unknown        // There's no such command.
  | bad            // Its arguments are malformed, or there are too many or too few.
  | missing(Text)  // The menu has nothing by that name, or the till has no order with that id.
  | cooks_only     // No cook has signed in on this connection.
  | tills_only     // No till has signed in on this connection.
  | reused         // The till has already given this id to a different order.
  | cancelled      // The till has cancelled this order.
  | off            // The dish can't be made.
  | lacks(Name)    // The dish doesn't have this label now.
  | only(Count)    // The order wants more plates than are left.
  | denied         // The token isn't a cook's after COOK, or a till's after TILL.
  | try_later      // The client's address has tried too many wrong tokens.

// After a line that isn't a command, the client may be speaking another protocol, so its later
// lines mustn't run. After a rejected token, it mustn't go on guessing.
pub fn Refusal.ends_connection(self) -> Bool { self is :unknown | :denied | :try_later }

pub fn parse(line: [u8]) -> Request {
  text = line.utf8() else fail Refusal.unknown
  words = text.words().list()
  match words[..] {
    ["COOK", token] => :sign_in_cook(token)
    ["TILL", token] => :sign_in_till(token)
    ["OUT", _, ..] => :out(words[1..].map(parse_name))
    ["BACK", _, ..] => :back(words[1..].map(parse_name))
    ["COUNT", name, portions] => :count(parse_name(name), parse_portions(portions))
    ["ORDER", id, dish, plates, ..] => :order(Order {
      id: parse_name(id),
      dish: parse_name(dish),
      plates: parse_plates(plates),
      labels: words[4..].map(parse_name),
    })
    ["CANCEL", id] => :cancel(parse_name(id))
    ["SHORTAGES"] => :shortages
    ["COUNTS"] => :counts
    ["SUB", topic] => :subscribe(parse_topic(topic))
    ["UNSUB", topic] => :unsubscribe(parse_topic(topic))
    ["PING"] => :ping
    ["COOK" | "TILL" | "OUT" | "BACK" | "COUNT" | "ORDER" | "CANCEL", ..] => fail Refusal.bad
    ["SHORTAGES" | "COUNTS" | "SUB" | "UNSUB" | "PING", ..] => fail Refusal.bad
    else => fail Refusal.unknown
  }
}

// Whether the token fits in a COOK or a TILL line, and is read back from each unchanged.
pub fn can_send_token(token: Str) -> Bool {
  if token.size > max_token_size { return false }
  requests = (parse("COOK {token}"), parse("TILL {token}")) catch _ { return false }
  requests == (Request.sign_in_cook(token), Request.sign_in_till(token))
}

fn parse_name(word: Str) -> Name { Name.of(word) else fail Refusal.bad }

fn parse_number(word: Str) -> u64 { word.to_u64() else fail Refusal.bad }

fn parse_portions(word: Str) -> Portions { Portions.of(parse_number(word)) else fail Refusal.bad }

fn parse_plates(word: Str) -> PlateCount { PlateCount.of(parse_number(word)) else fail Refusal.bad }

fn parse_topic(word: Str) -> Topic {
  match word.cut(':') {
    ("section", some(name)) => :section(parse_name(name))
    ("label", some(name)) => :label(parse_name(name))
    else => fail Refusal.bad
  }
}

pub fn topic_word(topic: Topic) -> Text {
  match topic {
    :section(name) => "section:{name}"
    :label(name) => "label:{name}"
  }
}

pub fn notice_line(menu: Menu, topic: Topic, notice: Notice) -> Text {
  claim is_line_for(menu, topic, notice, result)

  // An altered dish is never sent as AVAILABLE, and one that's off is never sent as anything else.
  claim result.starts_with("AVAILABLE")
    == (notice.offer is some(offer) and is_unaltered(menu, notice.dish, offer))
  claim result.starts_with("OFF") == (notice.offer is none)

  dish = menu.dishes[notice.dish]
  subject = "{topic_word(topic)} {dish.name}"
  offer = notice.offer else return "OFF {subject}\n"
  labels = offer.labels.join(",")
  left = if offer.left is some(count) { " left={count}" } else { "" }
  if offer.changes.is_empty() and offer.labels.value == dish.labels {
    return "AVAILABLE {subject} labels={labels}{left}\n"
  }

  "ALTERED {subject} labels={labels} {change_lists(menu, offer.changes)}{left}\n"
}

pub fn taken_line(menu: Menu, id: Name, offer: Offer) -> Text {
  claim is_taken_line(menu, id, offer, result)

  "TAKEN {id} labels={offer.labels.join(",")} {change_lists(menu, offer.changes)}\n"
}

fn change_lists(menu: Menu, changes: [Change]) -> Text {
  var swapped = List<Text>(), without = List<Text>()
  for at, change in changes {
    invariant swapped == swapped_words(menu, changes[..at])
    invariant without == without_words(menu, changes[..at])

    usual = menu.items[change.usual].name
    match change.substitute {
      some(id) => swapped.push("{usual}:{menu.items[id].name}")
      none => without.push(usual)
    }
  }

  "swapped={swapped.join(",")} without={without.join(",")}"
}

pub fn Refusal.line(self) -> Text {
  match self {
    :unknown => "ERR unknown\n"
    :bad => "ERR bad\n"
    :missing(name) => "ERR missing {name}\n"
    :cooks_only => "ERR cooks-only\n"
    :tills_only => "ERR tills-only\n"
    :reused => "ERR reused\n"
    :cancelled => "ERR cancelled\n"
    :off => "ERR off\n"
    :lacks(label) => "ERR not {label}\n"
    :only(left) => "ERR only {left}\n"
    :denied => "ERR denied\n"
    :try_later => "ERR try-later\n"
  }
}
