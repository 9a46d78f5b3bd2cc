// Turns a query's unfiltered markers into those of a map that has only the homes that match a
// filter. A pin stays or goes. A bubble is worked out again, from its homes if the filter limits
// the price, and otherwise from the kinds' trees.

import ./catalog {
  Catalog, a_kind_is_in_one_set, a_lone_home_matches_or_goes, only_kinds_matter,
  the_other_kinds_are_the_rest,
}
import ./cell { Cell, Listing, Sums, never_splits, totals_of }
import ./current { Current }
import ./filter { Filter, Kinds, has_kind, next_kind }
import ./grid { CellKey, Zoom, contains, level, outer_key, zooms_to_meet }
import ./homes { Homes, a_lone_home_stands_for_the_rest }
import ./locate { last_key_of }
import ./marker { Bubble, Marker }
import ./query { show_their_cells, tally }
import ./square { Square }
import ./tables { Tables }
import ./tap { matching_listings }

// A buyer is never shown the pin of a home that doesn't match, and a bubble remembers the filter.
pub spec fn is_for_filter(marker: Marker, filter: Filter, catalog: Catalog) -> Bool {
  match marker {
    :pin(listing) => filter.matches(catalog.lookup(listing.number))
    :bubble(bubble) => bubble.filter == filter
  }
}

pub fn narrowed_markers(
  tables: Tables,
  all: [Marker],
  filter: Filter,
  zoom: ProofOnly<Zoom>,
) -> List<Marker> {
  spec homes = tables.catalog.homes
  spec matching = tables.catalog.matching(filter)
  proved require tables.are_valid(homes.max_zoom) and show_their_cells(all, homes, zoom)
  proved require every marker in all { level(marker.cell_key(zoom, homes.max_zoom)) == zoom }
  claim every marker in result { is_for_filter(marker, filter, tables.catalog) }
  claim if not filter.limits_price() { are_narrowed(result, all, matching, zoom) }

  var found = List<Marker>()
  for at, marker in all {
    invariant if not filter.limits_price() { are_narrowed(found, all[..at], matching, zoom) }

    if narrowed_marker(tables, marker, filter, zoom) is some(narrowed) { found.push(narrowed) }
  }

  found
}

// Each cell that has a matching home keeps its marker, which now shows just the matching homes.
pub spec fn are_narrowed(markers: [Marker], all: [Marker], matching: Homes, zoom: Zoom) -> Bool {
  show_their_cells(markers, matching, zoom) and every key: CellKey {
    tally(markers, key, zoom, matching.max_zoom)
      == if matching.count(key) > 0 { tally(all, key, zoom, matching.max_zoom) } else { 0 }
  }
}

// It's none if none of the marker's homes match.
fn narrowed_marker(
  tables: Tables,
  marker: Marker,
  filter: Filter,
  zoom: ProofOnly<Zoom>,
) -> Marker? {
  spec homes = tables.catalog.homes
  spec matching = tables.catalog.matching(filter)
  spec key = marker.cell_key(zoom, homes.max_zoom)
  proved require tables.are_valid(homes.max_zoom)
    and marker.shows(homes.totals(key))
    and level(key) == zoom
  claim if not filter.limits_price() {
    match result {
      some(narrowed) =>
        narrowed.shows(matching.totals(key)) and narrowed.cell_key(zoom, homes.max_zoom) == key
      none => matching.count(key) == 0
    }
  }

  claim if result is some(narrowed) { is_for_filter(narrowed, filter, tables.catalog) }

  match marker {
    :pin(listing) => {
      proof a_lone_home_matches_or_goes(tables.catalog, filter, key, listing)
      if tables.catalog.matches(listing.number, filter) { marker } else { none }
    }
    :bubble(bubble) => {
      proof if not filter.limits_price() { only_kinds_matter(tables.catalog, filter) }
      cell = if filter.limits_price() {
        cell_of(matching_listings(tables, bubble.key, filter), tables.pyramid.max_zoom)
      } else {
        OfKinds { all: tables.current(), catalog: tables.catalog, kinds: filter.kinds }.cell(bubble)
      }

      narrowed = Marker.of(cell, bubble.key, filter)
      proof if not filter.limits_price() and narrowed is some(:pin(home)) {
        a_lone_home_stands_for_the_rest(matching, key, key, home)
      }

      narrowed
    }
  }
}

// The cell that has just these listings. They have to share a cell at zoom 0.
fn cell_of(listings: [Listing], max_zoom: Zoom) -> Cell {
  claim has_totals_of(result.sums(), Homes { listings, max_zoom })
  claim every home: Listing {
    if result.totals() == totals_of(home) { listings.has(home) }
  }

  first = listings.first() else return Cell.empty()
  first_key = last_key_of(first.position, max_zoom)
  var sums = Sums.empty(), zooms_apart = 0
  for at, listing in listings {
    invariant has_totals_of(sums, Homes { listings: listings[..at], max_zoom })

    sums.add(listing)
    zooms_apart =
      max(zooms_apart, zooms_to_meet(first_key, last_key_of(listing.position, max_zoom)))
  }

  Cell.new(sums, if zooms_apart > 0 { u8(max_zoom + 1 - zooms_apart) } else { never_splits })
}

// Whether these are the totals of any cell that has all of these homes.
spec fn has_totals_of(sums: Sums, homes: Homes) -> Bool {
  every key: CellKey {
    if every listing in homes.listings { contains(key, homes.key_of(listing)) } {
      sums.totals() == homes.totals(key)
    }
  }
}

// A map's homes of some kinds.
data OfKinds { all: Current, catalog: read Catalog, kinds: Kinds }

spec fn OfKinds.is_for(self, key: CellKey) -> Bool {
  @all.is_for(key)
    and level(key) <= @catalog.max_zoom
    and @catalog.is_valid()
    and identical(@catalog.homes, @all.homes())
}

// Their part of an unfiltered bubble. It doesn't look at any homes.
fn OfKinds.cell(self, bubble: Bubble) -> Cell {
  claim if @is_for(bubble.key) {
    result.totals() == @catalog.of_kinds(@kinds).totals(bubble.key)
  }

  sums = @sums(bubble.key)

  // They can't split before all of the bubble's homes do.
  splits_at = if sums.count > 1 and bubble.splits_at is some(earliest) {
    @split_zoom(sums, earliest)
  } else {
    never_splits
  }

  Cell.new(sums, splits_at)
}

// The kind 0 has no totals of its own, and is whatever the other kinds leave.
fn OfKinds.sums(self, key: CellKey) -> Sums {
  claim if @is_for(key) { result.totals() == @catalog.of_kinds(@kinds).totals(key) }

  if not has_kind(@kinds, 0) { return @catalog.sums(key, @kinds) }
  proof {
    a_kind_is_in_one_set(@kinds)
    the_other_kinds_are_the_rest(@catalog, @kinds, key)
  }

  var sums = @all.sums(key)
  sums.remove_all(@catalog.sums(key, ~@kinds))
  sums
}

// The first zoom at which these homes aren't all in one cell. They're all together at the zoom
// before the earliest. While homes share a cell, their mean is in it too, so they split at the
// first zoom where the mean's cell has lost one of them.
//
// Counting that cell's homes of every kind at each zoom would always do. But it reads many trees at
// each zoom, and going a kind at a time can usually stop after the first tree. That's only possible
// if each of the kinds has a tree, and the kind 0 has none.
fn OfKinds.split_zoom(self, sums: Sums, earliest: Zoom) -> u8 {
  mean_key = last_key_of(sums.center(), @catalog.max_zoom)
  if has_kind(@kinds, 0) {
    @find_split_by_zoom(sums.count, mean_key, earliest)
  } else {
    @find_split_by_kind(mean_key, earliest)
  }
}

inline fn OfKinds.find_split_by_zoom(self, count: u32, mean_key: CellKey, earliest: Zoom) -> u8 {
  max_zoom = @catalog.max_zoom
  for zoom in earliest..=max_zoom {
    key = outer_key(mean_key, max_zoom - zoom)

    // If the cell has too few homes in all, the other kinds' trees needn't be read.
    all_count = @all.sums(key).count
    if all_count < count or all_count - @catalog.sums(key, ~@kinds).count < count {
      return u8(zoom)
    }
  }

  never_splits
}

// The homes split as soon as the mean's cell loses a home of any one kind. So each kind only has to
// try the zooms before the best so far, and the search ends once that's the earliest possible.
simd fn OfKinds.find_split_by_kind(self, mean_key: CellKey, earliest: Zoom) -> u8 {
  max_zoom = @catalog.max_zoom
  whole = Square { last_key: mean_key, height: max_zoom - (earliest - 1) }
  var best = max_zoom + 1, kind = next_kind(@kinds, 0)
  while kind < @catalog.kind_limit() and best > earliest {
    count = @catalog.count_in(kind, whole)
    if count > 0 {
      for zoom in earliest..best {
        if @catalog.count_in(kind, Square { ..whole, height: max_zoom - zoom }) < count {
          best = zoom
          break
        }
      }
    }

    kind = next_kind(@kinds, kind + 1)
  }

  if best > max_zoom { never_splits } else { u8(best) }
}
