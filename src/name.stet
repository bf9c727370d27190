// The name of an ingredient, a sauce, a dish, a section or a label. It has no spaces or punctuation
// that the protocol uses, and only one way to be spelled.
pub type Name = Text where is_name(it), "must be 1 to 40 lower-case letters, digits and hyphens"

fn is_name(text: Str) -> Bool {
  1 <= text.size <= 40 and text.bytes.all(c => c is 'a'..='z' | '0'..='9' | '-')
}
