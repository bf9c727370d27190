// Parses a line into a request. README.md lists the commands.
import ./name { Name }

pub type Request = out(List<Name>) | back(List<Name>) | shortages

// Why a request was refused. A refused request changes nothing.
pub type Refusal =
  | unknown        // There's no such command.
  | bad            // Its arguments are malformed, or there are too many or too few.
  | missing(Text)  // The menu has nothing by that name.

pub fn parse(line: [u8]) -> Request {
  text = line.utf8() else fail Refusal.unknown
  words = text.words().list()
  match words[..] {
    ["OUT", _, ..] => :out(words[1..].map(parse_name))
    ["BACK", _, ..] => :back(words[1..].map(parse_name))
    ["SHORTAGES"] => :shortages
    ["OUT" | "BACK" | "SHORTAGES", ..] => fail Refusal.bad
    else => fail Refusal.unknown
  }
}

fn parse_name(word: Str) -> Name { Name.of(word) else fail Refusal.bad }

pub fn Refusal.line(self) -> Text {
  match self {
    :unknown => "ERR unknown\n"
    :bad => "ERR bad\n"
    :missing(name) => "ERR missing {name}\n"
  }
}
