// Reads the cells as they will be once the backlog has been applied.

part proofs/current

import ./backlog { Backlog, Change, is_step, max_backlog }
import ./cell { Cell, ListingNumber, Sums, never_splits }
import ./grid {
  CellKey, Zoom, deepest_zoom, level, levels_are_zooms, outer_key, outer_keys_are_ancestors,
  quarter_key, zoom_of,
}
import ./homes { Homes, a_home_is_taken_away }
import ./marker { Marker }
import ./pyramid { Pyramid }
import ./query { are_markers_in_window, is_wanted, markers_in, tally }
import ./window { Window }

pub const max_extra_cells = max_backlog * (deepest_zoom + 1)

pub type ExtraCells = Int where -max_extra_cells <= it <= max_extra_cells

pub type Current { pyramid: read Pyramid, backlog: read Backlog }

pub fn Current.new(pyramid: read Pyramid, backlog: read Backlog) -> Current {
  Current { pyramid, backlog }
}

pub spec fn Current.homes(self) -> Homes { @backlog.homes() }

// Whether the map is in order, and has this cell.
pub spec fn Current.is_for(self, key: CellKey) -> Bool {
  @backlog.is_valid(@pyramid) and 0 <= level(key) <= @pyramid.max_zoom
}

pub fn Current.markers_in(self, window: Window, zoom: Zoom) -> List<Marker> {
  proved require @backlog.is_valid(@pyramid) and @backlog.homes().max_zoom == @pyramid.max_zoom
  claim are_markers_in_window(result, @backlog.homes(), window, zoom)

  var found = markers_in(@pyramid, window, zoom)
  changed = @changed_keys(window, zoom)
  for at, key in changed {
    invariant are_updated(found, @pyramid.homes, @backlog.homes(), changed[..at], window, zoom)

    @update_marker(key, edit found, proof_only(changed[..at]), proof_only(window), proof_only(zoom))
  }

  found
}

// The cells in a window that the backlog will change.
inline fn Current.changed_keys(self, window: Window, zoom: Zoom) -> List<CellKey> {
  proved require @backlog.is_valid(@pyramid) and zoom <= @pyramid.max_zoom
  claim are_the_changed_keys(result, @pyramid.homes, @backlog.homes(), window, zoom)

  var changed = List<CellKey>()
  for at in @backlog.applied..@backlog.pushed {
    invariant @backlog.homes_before(at).max_zoom == @pyramid.max_zoom
    invariant are_the_changed_keys(changed, @pyramid.homes, @backlog.homes_before(at), window, zoom)

    (change, last_key) = @backlog.change_at(at, @pyramid)
    proof {
      a_step_changes_one_home(@backlog.homes_before(at), change, @backlog.homes_before(at + 1))
      outer_keys_are_ancestors(last_key, @pyramid.max_zoom - zoom)
    }

    key = outer_key(last_key, @pyramid.max_zoom - zoom)
    if window.has(key) { changed.push_unique(key) }
  }

  changed
}

inline fn Current.update_marker(
  self,
  key: CellKey,
  edit found: List<Marker>,
  done: ProofOnly<List<CellKey>>,
  window: ProofOnly<Window>,
  zoom: ProofOnly<Zoom>,
) {
  spec before = @pyramid.homes
  spec now = @backlog.homes()
  proved require @is_for(key)
    and now.max_zoom == before.max_zoom
    and level(key) == zoom
    and window.has(key)
    and not done.has(key)
  proved require are_updated(found, before, now, done, window, zoom)
  claim are_updated(found, before, now, done + [key], window, zoom)

  spec earlier = found
  if Marker.of(@pyramid.cell(key), key) is some(outdated) {
    proof a_marker_is_for_its_cell(outdated, before, key)
    at = found.find(outdated) else panic("a cell in the window has a marker")
    found.swap_remove(at)
  }

  prove every other: CellKey {
    tally(found, other, zoom, now.max_zoom)
      == if other == key { 0 } else { tally(earlier, other, zoom, now.max_zoom) }
  }

  prove every marker in found {
    earlier.has(marker) and marker.cell_key(zoom, now.max_zoom) != key
  }

  if Marker.of(@cell(key), key) is some(marker) {
    proof a_marker_is_for_its_cell(marker, now, key)
    found.push(marker)
  }
}

pub fn Current.cell(self, key: CellKey) -> Cell {
  claim if @is_for(key) { result.totals() == @backlog.homes().totals(key) }

  sums = @sums(key)
  Cell.new(sums, if sums.count > 1 { @split_zoom(key, sums.count) } else { never_splits })
}

// How many more occupied cells there are than the pyramid counts.
pub fn Current.extra_cell_count(self) -> ExtraCells {
  var extra = 0, changed = List<CellKey>()
  @backlog.for_each(@pyramid, (_, key) => changed.push_unique(key))
  while not changed.is_empty() {
    var parents = List<CellKey>()
    for key in changed {
      (was_occupied, is_occupied) = (@pyramid.cell(key).count > 0, @sums(key).count > 0)
      extra += Int(is_occupied) - Int(was_occupied)
      if was_occupied != is_occupied and zoom_of(key) > 0 { parents.push_unique(outer_key(key, 1)) }
    }

    changed = parents
  }

  extra
}

// This is quicker than `cell`, which has to find the split again.
pub fn Current.sums(self, key: CellKey) -> Sums {
  claim if @is_for(key) { result.totals() == @backlog.homes().totals(key) }

  var sums = @pyramid.cell(key).sums()
  zooms_out = @pyramid.max_zoom - zoom_of(key)
  proof if @is_for(key) { levels_are_zooms(key, level(key)) }
  for at in @backlog.applied..@backlog.pushed {
    invariant if @is_for(key) {
      sums.totals() == @backlog.homes_before(at).totals(key)
        and @backlog.homes_before(at).max_zoom == @pyramid.max_zoom
    }

    (change, last_key) = @backlog.change_at(at, @pyramid)
    proof if @is_for(key) {
      a_step_changes_one_home(@backlog.homes_before(at), change, @backlog.homes_before(at + 1))
      outer_keys_are_ancestors(last_key, zooms_out)
    }

    if outer_key(last_key, zooms_out) != key { continue }
    if change.is_add { sums.add(change.listing) } else { sums.remove(change.listing) }
  }

  sums
}

// Follows a cell down for as long as one quarter has all of its homes.
fn Current.split_zoom(self, start: CellKey, count: u32) -> u8 {
  var key = start
  for zoom in zoom_of(start) + 1..=@pyramid.max_zoom {
    var quarter_count: u32 = 0, quarter = -1
    while quarter_count == 0 {
      quarter += 1
      quarter_count = @sums(quarter_key(key, quarter)).count
    }

    if quarter_count < count { return u8(zoom) }
    key = quarter_key(key, quarter)
  }

  never_splits
}

// The numbers of all the homes that could be in a window at max_zoom, each once. Some of them may
// have been withdrawn or moved.
pub fn Current.candidates_in(self, window: Window) -> List<ListingNumber> {
  proved require @backlog.is_valid(@pyramid)

  var recent = List<ListingNumber>(), numbers = List<ListingNumber>()
  @backlog.for_each(@pyramid, (change, _) => recent.push_unique(change.listing.number))
  for marker in markers_in(@pyramid, window, @pyramid.max_zoom) {
    match marker {
      :pin(listing) => numbers.push(listing.number)
      :bubble(building) => @pyramid.rosters.add_numbers_in(building.key, edit numbers)
    }
  }

  numbers.retain(number => not recent.has(number))
  numbers + recent
}
