// The lines that clients send and receive. README.md lists them.
import ./board { Notice, Topic }
import ./menu { Menu }
import ./name { Name }

pub type Request =
  | sign_in(token: Text)
  | out(List<Name>)
  | back(List<Name>)
  | shortages
  | subscribe(Topic)
  | unsubscribe(Topic)
  | ping

// Why a request was refused. A refused request changes nothing.
pub type Refusal =
  | unknown        // There's no such command.
  | bad            // Its arguments are malformed, or there are too many or too few.
  | missing(Text)  // The menu has nothing by that name.
  | cooks_only     // The client hasn't signed in.
  | denied         // The token isn't a cook's.
  | try_later      // The client's address has tried too many wrong tokens.

// After a line that isn't a command, the client may be speaking another protocol, so its later
// lines mustn't run. After a rejected token, it mustn't go on guessing.
pub fn Refusal.ends_connection(self) -> Bool { self is :unknown | :denied | :try_later }

pub fn parse(line: [u8]) -> Request {
  text = line.utf8() else fail Refusal.unknown
  words = text.words().list()
  match words[..] {
    ["COOK", token] => :sign_in(token)
    ["OUT", _, ..] => :out(words[1..].map(parse_name))
    ["BACK", _, ..] => :back(words[1..].map(parse_name))
    ["SHORTAGES"] => :shortages
    ["SUB", topic] => :subscribe(parse_topic(topic))
    ["UNSUB", topic] => :unsubscribe(parse_topic(topic))
    ["PING"] => :ping
    ["COOK" | "OUT" | "BACK" | "SHORTAGES" | "SUB" | "UNSUB" | "PING", ..] => fail Refusal.bad
    else => fail Refusal.unknown
  }
}

fn parse_name(word: Str) -> Name { Name.of(word) else fail Refusal.bad }

fn parse_topic(word: Str) -> Topic {
  match word.cut(':') {
    ("section", some(name)) => :section(parse_name(name))
    ("label", some(name)) => :label(parse_name(name))
    else => fail Refusal.bad
  }
}

pub fn topic_word(topic: Topic) -> Text {
  match topic {
    :section(name) => "section:{name}"
    :label(name) => "label:{name}"
  }
}

pub fn notice_line(menu: Menu, topic: Topic, notice: Notice) -> Text {
  subject = "{topic_word(topic)} {menu.dishes[notice.dish].name}"
  offer = notice.offer else return "OFF {subject}\n"
  labels = offer.labels.join(",")
  if offer.changes.is_empty() { return "AVAILABLE {subject} labels={labels}\n" }

  var swapped = List<Text>(), without = List<Text>()
  for change in offer.changes {
    usual = menu.items[change.usual].name
    match change.substitute {
      some(id) => swapped.push("{usual}:{menu.items[id].name}")
      none => without.push(usual)
    }
  }

  "ALTERED {subject} labels={labels} swapped={swapped.join(",")} without={without.join(",")}\n"
}

pub fn Refusal.line(self) -> Text {
  match self {
    :unknown => "ERR unknown\n"
    :bad => "ERR bad\n"
    :missing(name) => "ERR missing {name}\n"
    :cooks_only => "ERR cooks-only\n"
    :denied => "ERR denied\n"
    :try_later => "ERR try-later\n"
  }
}
