// All that decides how the dishes are made, apart from the menu.
import ./portions { Counts, Notes }

// `out` has the ingredients and sauces that have run out.
pub data Stock { out: Set<Text> = Set(), counts: Counts = Map(), notes: Notes = Map() }
