// The limit on an answer's colours, and the one on an item's conflicts.

// The most different colours that an answer may have.
pub type Limit = Int where it >= 0

pub const no_limit = Int.max_value()

// With more conflicts than this for one item, its score in DSATUR's order might not fit in an Int.
pub const max_degree = 1_000_000_000

pub fn too_many_conflicts() -> never { panic("an item has more than {max_degree} conflicts") }

pub spec fn exceed_max_degree(neighbours: [List<u32>]) -> Bool {
  any others in neighbours { others.size > max_degree }
}

// The claims about panics only name this number, so this holds it to what README.md promises.
expect max_degree == 1_000_000_000
