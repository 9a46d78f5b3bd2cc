// Gives the totals of some homes in any cell, in a time that doesn't depend on how many there are.
//
// There's one of these for each kind. A pyramid would do, but it has a cell at every zoom for any
// two homes that are close together, so a block of flats would need them all again for each kind.
//
// This is a quadtree with at most one inner node for four buildings, wherever they are and whatever
// it had before. An inner node may be many zooms further in than its parent, which lists the
// buildings that its inner nodes leave out. So a node is only needed where it has several buildings
// of its own, or where two inner nodes part.

part proofs/totals_tree

import ./buildings { Buildings, KeyedListing, no_buildings_add_nothing, only_the_buildings_matter }
import ./cell {
  Listing, Sums, Totals, a_home_can_join_either_part, totals_can_be_regrouped, totals_of,
}
import ./grid { CellKey, Quarter, Zoom }
import ./homes { Homes, a_home_is_added, a_home_is_taken_away }
import ./square {
  Square, a_quarter_is_a_square, a_square_has_its_cells_homes, everywhere, squares_nest,
}

// A node that lists more buildings than this gives those of its fullest quarter to a new one.
const most_buildings = 32

// A node that's down to fewer than this isn't worth its memory. A new one always has more, so one
// home that comes and goes can't keep making it again.
const fewest_buildings = most_buildings / 4

type Branch = Box<Node>?

// The sums are those of all of its homes. Each quarter has at most one inner node.
type Node { square: Square, quarters: [Branch; 4], sums: Sums, buildings: Buildings }

// A tree with no homes has no root.
pub type TotalsTree { root: Branch, pub readonly homes: ProofOnly<Homes> }

// Each cell's totals are those of the homes inside it.
pub spec fn TotalsTree.is_valid(self) -> Bool {
  opaque
  (@root is not some(root) or (root.is_valid() and root.square == everywhere))
    and every square: Square, key: CellKey {
      if square.is_cell(key, @homes.max_zoom) { totals_under(@root, square) == @homes.totals(key) }
    }
}

pub fn TotalsTree.new(max_zoom: ProofOnly<Zoom>) -> TotalsTree {
  claim result.is_valid() and identical(result.homes, Homes { max_zoom })

  TotalsTree { root: none, homes: proof_only(Homes { max_zoom }) }
}

// The last key is that of the home's cell at the map's last zoom.
pub fn TotalsTree.add(edit self, listing: Listing, last_key: CellKey) {
  proved require @is_valid() and last_key == @homes.key_of(listing)
  claim @is_valid() and identical(@homes, (old @homes).plus(listing))

  spec before = self
  proof no_buildings_add_nothing(Buildings.new())
  if @root is none { @root = Box.of(Node.new(everywhere, Buildings.new(), none)) }
  if edit @root is some(root) { root.add(KeyedListing { last_key, listing }) }
  @homes = proof_only(@homes.plus(listing))
  proof {
    a_home_is_added(before.homes, listing)
    a_home_is_in_its_cells(@homes, before.homes, listing)
  }
}

pub fn TotalsTree.remove(edit self, listing: Listing, last_key: CellKey) {
  proved require @is_valid() and last_key == @homes.key_of(listing) and @homes.listings.has(listing)
  claim @is_valid() and identical(@homes, (old @homes).minus(listing))

  spec before = self
  some(root) = edit @root else panic("the home was added")
  root.remove(KeyedListing { last_key, listing })
  if root.buildings.size() == 0 and root.inner_count() == 0 {
    proof no_buildings_add_nothing(root.buildings)
    @root = none
  }

  @homes = proof_only(@homes.minus(listing))
  proof {
    a_home_is_taken_away(before.homes, listing)
    a_home_is_in_its_cells(before.homes, @homes, listing)
  }

  prove every square: Square, key: CellKey {
    if square.is_cell(key, @homes.max_zoom) { totals_under(@root, square) == @homes.totals(key) }
  } by {
    a_part_can_be_canceled(
      totals_under(@root, square),
      @homes.totals(key),
      KeyedListing { last_key, listing }.totals(square),
    )
  }
}

pub inline fn TotalsTree.sums_in(self, square: Square) -> Sums {
  claim every key: CellKey {
    if @is_valid() and square.is_cell(key, @homes.max_zoom) {
      result.totals() == @homes.totals(key)
    }
  }

  if @root is some(root) { root.sums_in(square) } else { Sums.empty() }
}

// A walk down a tree waits for memory at each step. This makes two at once, so that they share the
// waits, and leaves both paths in the cache.
pub fn prefetch_both(a: TotalsTree, b: TotalsTree, last_key: CellKey) {
  if a.root is some(first) and b.root is some(second) {
    prefetch_paths(first.value, second.value, last_key)
  }
}

fn prefetch_paths(a: Node, b: Node, last_key: CellKey) {
  (first, second) = (a.inner_with(last_key), b.inner_with(last_key))
  if first is none and second is none {
    a.buildings.prefetch()
    b.buildings.prefetch()
  } else {
    prefetch_paths(first else a, second else b, last_key)
  }
}

inline fn Node.inner_with(self, last_key: CellKey) -> read Node? {
  inner = try @quarters[@square.quarter_of(last_key)]
  if inner.square.has(last_key) { inner.value } else { none }
}

fn Node.new(square: Square, take buildings: Buildings, take branch: Branch) -> Node {
  proved require can_share(square, buildings, branch)
  claim result.is_valid() and result.square == square
  claim every other: Square {
    result.totals(other) == buildings.totals(other).plus_all(totals_under(branch, other))
  }

  var node = Node {
    square,
    quarters: [none, none, none, none],
    sums: buildings.sums_in(square),
    buildings,
  }

  if take branch is some(inner) {
    proof a_node_is_inside_or_outside(inner.value, square)
    node.sums.add_all(inner.sums)
    quarter = square.quarter_of(inner.square.last_key)
    node.quarters[quarter] = inner
  }

  node
}

inline fn Node.inner_count(self) -> Int {
  claim result
    == Int(@quarters[0] is not none)
      + Int(@quarters[1] is not none)
      + Int(@quarters[2] is not none)
      + Int(@quarters[3] is not none)

  @quarters.count(branch => branch is not none)
}

// The totals of a square that's smaller than the node's, and inside it.
inline fn Node.sums_in(self, square: Square) -> Sums {
  spec is_sound = @is_valid() and square.height < @square.height and @square.covers(square)
  claim if is_sound { result.totals() == @totals(square) }

  var node: read Node = self, sums = Sums.empty()
  loop {
    // Each node on the way has all of the square's homes.
    invariant sums.totals() == Totals {}
      and if is_sound {
        node.is_valid()
          and square.height < node.square.height
          and node.square.covers(square)
          and node.totals(square) == @totals(square)
      }

    quarter = node.square.quarter_of(square.last_key)
    proof if is_sound { one_quarter_has_a_square(node, quarter, square) }
    inner = node.quarters[quarter] else break
    if square.height < inner.square.height {
      if not inner.square.has(square.last_key) { break }
      node = inner.value
    } else {
      if not square.has(inner.square.last_key) { break }
      if square.height == inner.square.height { return inner.sums }
      sums = inner.sums
      break
    }
  }

  sums.add_all(node.buildings.sums_in(square))
  sums
}

fn Node.add(edit self, home: KeyedListing) {
  proved require @is_valid() and @square.includes(home.last_key)
  claim @is_valid() and @is_one_more_than(old self, home)

  spec before = self
  @sums.add(home.listing)
  quarter = @square.quarter_of(home.last_key)
  if edit @quarters[quarter] is some(inner) and inner.square.has(home.last_key) {
    inner.add(home)
  } else {
    @buildings.add(home)
  }

  proof {
    one_quarter_gains_a_home(self, before, quarter, home)
    a_home_can_join_either_part(before.sums.totals(), Totals {}, home.listing)
    a_node_stays_valid(self, before, quarter)
  }

  @tidy(quarter)
}

fn Node.remove(edit self, home: KeyedListing) {
  proved require @is_valid() and @square.includes(home.last_key)
  claim @is_valid() and (old self).is_one_more_than(self, home)

  spec before = self
  @sums.remove(home.listing)
  quarter = @square.quarter_of(home.last_key)
  if edit @quarters[quarter] is some(inner) and inner.square.has(home.last_key) {
    inner.remove(home)
  } else {
    @buildings.remove(home)
  }

  proof {
    one_quarter_gains_a_home(before, self, quarter, home)
    a_node_stays_valid(self, before, quarter)
  }

  @tidy(quarter)
}

// Call this after a change in a quarter. Even an add can leave an inner node with too few
// buildings, by dividing it.
inline fn Node.tidy(edit self, quarter: Quarter) {
  proved require @is_valid()
  claim @is_rearranged(old self)

  if @quarters[quarter] is some(inner)
      and (inner.buildings.size() < fewest_buildings) & (inner.inner_count() < 2) {
    @absorb(quarter)
  }

  if @buildings.size() > most_buildings { @divide() }
}

// Takes over an inner node's buildings, and its own inner node if it has one.
fn Node.absorb(edit self, quarter: Quarter) {
  proved require @is_valid() and @quarters[quarter] is some(inner) and inner.inner_count() < 2
  claim @is_rearranged(old self)

  spec before = self
  var gone = @quarters[quarter].take() else panic("the quarter has a node")
  @buildings.extend(gone.buildings)
  heir = gone.quarters.find_where(branch => branch is not none) else 0
  spec absorbed = gone.value
  @quarters[quarter] = gone.quarters[heir].take()
  proof a_node_is_absorbed(self, before, absorbed, quarter, heir)
}

// If the new node has too many buildings too, it's divided in turn by the next change there.
fn Node.divide(edit self) {
  proved require @is_valid()
  claim @is_rearranged(old self)

  spec before = self
  (quarter, square) = @fullest_quarter()
  buildings = @buildings.split_off(square)
  spec given = buildings
  inner = Node.new(square, buildings, @quarters[quarter].take())
  @quarters[quarter] = Box.of(inner)
  proof a_node_is_divided(self, before, quarter, given)
}

// The quarter that has the most of the node's own buildings, and the smallest square that has them
// and the quarter's inner node.
fn Node.fullest_quarter(self) -> (Quarter, Square) {
  proved require @is_valid()
  claim @has_in_quarter(result.1, result.0) and is_inside(@quarters[result.0], result.1)

  keys = @buildings.keys()
  var counts = [0; 4]
  for key in keys { counts[@square.quarter_of(key)] += 1 }

  first = keys.max_by(key => counts[@square.quarter_of(key)]) else panic("the node is full")
  quarter = @square.quarter_of(first)
  proof a_quarter_is_a_square(@square, first)
  var square = Square { last_key: first, height: 0 }
  for key in keys {
    invariant square.last_key == first and square.height < @square.height

    if @square.quarter_of(key) == quarter { square = square.widened(key) }
  }

  if @quarters[quarter] is some(inner) {
    square = square.widened(inner.square.last_key)
    proof squares_nest(inner.square, Square {
      ..square,
      height: min(square.height, inner.square.height),
    })
  }

  (quarter, square)
}
