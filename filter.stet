// Which homes a buyer wants to see.

import ./details { Details, Kind, Price, kind_count }

// A bit for each kind.
pub type Kinds = u64

const all_kinds: Kinds = u64.max_value()

// Both limits are inclusive.
data PriceRange { lowest: Price, highest: Price }

// Every bubble has a filter, so to keep it small, this range stands for having neither limit.
const no_limit = PriceRange { lowest: 1, highest: 0 }

pub type Filter { internal kinds: Kinds, prices: PriceRange }

Filter is Equal

pub type FilterError = bad_kind(Int) | lowest_above_highest

FilterError is Shown {
  fn text(self) -> Text {
    match self {
      :bad_kind(kind) => "{kind} isn't a kind, which is from 0 to {kind_count - 1}"
      :lowest_above_highest => "the filter's lowest price is above its highest"
    }
  }
}

// It matches every home.
pub const no_filter = Filter { kinds: all_kinds, prices: no_limit }

// A home matches if it meets all that's given. Both limits are inclusive, and a home with no price
// meets neither. An empty list of kinds matches nothing. Check a price from a client with
// `Price.of(n)`.
pub fn Filter.new(
  kinds: [Int]? = none,
  lowest_price: Price? = none,
  highest_price: Price? = none,
) -> Filter fails FilterError {
  spec has_bad_kind = kinds is some(given) and any kind in given { kind < 0 or kind >= kind_count }
  spec is_upside_down = lowest_price is some(low) and highest_price is some(high) and low > high

  claim fails == (has_bad_kind or is_upside_down)
  claim if succeeds {
    result.limits_price() == (lowest_price is not none or highest_price is not none)
  }

  claim if succeeds {
    every home: Details {
      result.matches(home)
        == ((kinds is not some(given) or given.has(home.kind))
          and (lowest_price is not some(low) or (home.price is some(price) and price >= low))
          and (highest_price is not some(high) or (home.price is some(price) and price <= high)))
    }
  }

  var filter = no_filter
  if kinds is some(given) { filter.kinds = set_of(given) }
  if lowest_price is none and highest_price is none { return filter }

  (lowest, highest) = (lowest_price else 0, highest_price else u64.max_value())
  if lowest > highest { fail :lowest_above_highest }
  filter.prices = PriceRange { lowest, highest }
  filter
}

fn set_of(kinds: [Int]) -> Kinds fails FilterError {
  claim fails == any kind in kinds { kind < 0 or kind >= kind_count }
  claim if succeeds {
    every kind in 0..kind_count { has_kind(result, kind) == kinds.has(kind) }
  }

  var set: Kinds = 0
  for number in kinds {
    kind = Kind.of(number) else fail :bad_kind(number)
    set = with_kind(set, kind)
  }

  set
}

inline fn with_kind(kinds: Kinds, added: Kind) -> Kinds {
  claim every kind in 0..kind_count {
    has_kind(result, kind) == (kind == added or has_kind(kinds, kind))
  } by bits

  kinds | (u64(1) << added)
}

pub inline fn has_kind(kinds: Kinds, kind: Kind) -> Bool { (kinds >> kind) & 1 == 1 }

// The first of the kinds from this one on, or kind_count if there's none.
pub inline fn next_kind(kinds: Kinds, from: Int) -> Int {
  require 0 <= from <= kind_count
  claim from <= result <= kind_count and (result == kind_count or has_kind(kinds, result)) by bits
  claim every kind in 0..kind_count {
    if from <= kind < result { not has_kind(kinds, kind) }
  } by bits

  if from == kind_count { kind_count } else { ((kinds >> from) << from).trailing_zeros() }
}

internal fn Filter.limits_price(self) -> Bool { @prices != no_limit }

internal inline fn Filter.allows(self, price: Price?) -> Bool {
  not @limits_price() or (price is some(amount) and @prices.lowest <= amount <= @prices.highest)
}

pub inline fn Filter.matches(self, details: Details) -> Bool {
  has_kind(@kinds, details.kind) and @allows(details.price)
}
