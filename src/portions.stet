// How many unsold portions there are of an ingredient or a sauce, and which labels they suit.
import ./name { Name }

pub const max_portions = 9_999

// What a cook may report.
pub type Portions = Int where 0 <= it <= max_portions

// What's kept, since something that has none left is out and no longer counted.
pub type Count = Int where 1 <= it <= max_portions

// The count for each name that has one.
pub type Counts = Map<Text, Count>

// The labels that a sauce suited when it was counted.
pub type Note = Set<Name>

// The note for each sauce that's counted, or that orders have sold out.
pub type Notes = Map<Text, Note>

// How many plates one order may ask for.
pub type PlateCount = Int where 1 <= it <= 99
