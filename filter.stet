// Which homes a buyer wants to see.

import ./details { Details, Kind, Price }

// A bit for each kind.
pub type Kinds = u64

const all_kinds: Kinds = u64.max_value()

// Both limits are inclusive.
data PriceRange { lowest: Price, highest: Price }

// Every bubble has a filter, so to keep it small, this range stands for having neither limit.
const no_limit = PriceRange { lowest: 1, highest: 0 }

pub type Filter { internal kinds: Kinds, prices: PriceRange }

Filter is Equal

pub type FilterError = bad_kind(Int) | lowest_above_highest

FilterError is Shown {
  fn text(self) -> Text {
    match self {
      :bad_kind(kind) => "{kind} isn't a kind, which is from 0 to 63"
      :lowest_above_highest => "the filter's lowest price is above its highest"
    }
  }
}

// It matches every home.
pub const no_filter = Filter { kinds: all_kinds, prices: no_limit }

// A home matches if it meets all that's given. Both limits are inclusive, and a home with no price
// meets neither. An empty list of kinds matches nothing.
pub fn Filter.new(
  kinds: [Int]? = none,
  lowest_price: Price? = none,
  highest_price: Price? = none,
) -> Filter fails FilterError {
  var filter = no_filter
  if kinds is some(given) { filter.kinds = set_of(given) }
  if lowest_price is none and highest_price is none { return filter }

  (lowest, highest) = (lowest_price else 0, highest_price else u64.max_value())
  if lowest > highest { fail :lowest_above_highest }
  filter.prices = PriceRange { lowest, highest }
  filter
}

fn set_of(kinds: [Int]) -> Kinds fails FilterError {
  var set: Kinds = 0
  for number in kinds {
    kind = Kind.of(number) else fail :bad_kind(number)
    set |= u64(1) << kind
  }

  set
}

pub inline fn has_kind(kinds: Kinds, kind: Kind) -> Bool { (kinds >> kind) & 1 == 1 }

internal fn Filter.limits_price(self) -> Bool { @prices != no_limit }

pub inline fn Filter.matches(self, details: Details) -> Bool {
  has_kind(@kinds, details.kind)
    and (not @limits_price()
      or (details.price is some(price) and @prices.lowest <= price <= @prices.highest))
}
