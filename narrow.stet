// Works out a bubble's cell as it would be if the map had only the homes that match a filter.

import ./catalog { Catalog, a_kind_is_in_one_set, the_other_kinds_are_the_rest }
import ./cell { Cell, Listing, never_splits, totals_of }
import ./current { Current }
import ./filter { Kinds, has_kind }
import ./grid { CellKey, Zoom, level, outer_key, zooms_to_meet }
import ./homes { last_key_of }
import ./marker { Bubble }

// The cell that has just these listings. They have to share a cell at zoom 0.
pub fn cell_of(listings: [Listing], max_zoom: Zoom) -> Cell {
  claim result.holds(listings)
  claim every home: Listing {
    if result.totals() == totals_of(home) { listings.has(home) }
  }

  var cell = Cell.empty()
  first = listings.first() else return cell
  first_key = last_key_of(first.position, max_zoom)
  var zooms_apart = 0
  for at, listing in listings {
    invariant cell.holds(listings[..at])

    cell.add(listing)
    zooms_apart =
      max(zooms_apart, zooms_to_meet(first_key, last_key_of(listing.position, max_zoom)))
  }

  if zooms_apart > 0 { cell.splits_at = u8(max_zoom + 1 - zooms_apart) }
  cell
}

// A map's homes of some kinds.
pub data OfKinds { all: Current, catalog: read Catalog, kinds: Kinds }

pub spec fn OfKinds.is_for(self, key: CellKey) -> Bool {
  @all.is_for(key)
    and level(key) <= @catalog.max_zoom
    and @catalog.is_valid()
    and identical(@catalog.homes, @all.homes())
}

// Their part of an unfiltered bubble. It doesn't look at any homes.
pub fn OfKinds.cell(self, bubble: Bubble) -> Cell {
  claim if @is_for(bubble.key) {
    result.totals() == @catalog.of_kinds(@kinds).totals(bubble.key)
  }

  var cell = @totals(bubble.key)

  // They can't split before all of the bubble's homes do.
  cell.splits_at = if cell.count > 1 and bubble.splits_at is some(earliest) {
    @split_zoom(cell, earliest)
  } else {
    never_splits
  }

  cell
}

// The kind 0 has no totals of its own, and is whatever the other kinds leave.
fn OfKinds.totals(self, key: CellKey) -> Cell {
  claim if @is_for(key) { result.totals() == @catalog.of_kinds(@kinds).totals(key) }

  if not has_kind(@kinds, 0) { return @catalog.cell(key, @kinds) }
  proof {
    a_kind_is_in_one_set(@kinds)
    the_other_kinds_are_the_rest(@catalog, @kinds, key)
  }

  var cell = @all.totals(key)
  cell.remove_all(@catalog.cell(key, ~@kinds))
  cell
}

// While homes share a cell, their mean is in it too. So it's enough to follow the mean's cells.
fn OfKinds.split_zoom(self, cell: Cell, earliest: Zoom) -> u8 {
  max_zoom = @catalog.max_zoom
  last_key = last_key_of(cell.center(), max_zoom)
  if not has_kind(@kinds, 0) { return @catalog.split_zoom(@kinds, last_key, earliest) }

  for zoom in earliest..=max_zoom {
    key = outer_key(last_key, max_zoom - zoom)
    count = @all.totals(key).count
    if count < cell.count or count - @catalog.cell(key, ~@kinds).count < cell.count {
      return u8(zoom)
    }
  }

  never_splits
}
