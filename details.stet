// What a buyer can search by, apart from where a home is.

// A set of kinds has a bit for each, and fits in a u64.
pub const kind_count = 64

// The site chooses what each kind means.
pub type Kind = Int where 0 <= it < kind_count

pub type Price = u64

pub data Details { kind: Kind = 0, price: Price? = none }
