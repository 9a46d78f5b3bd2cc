// The cells at every zoom, and how a change reaches one of them at each.
//
// A home that's alone in a cell is alone at every deeper zoom, where its cells would all be the
// same. So only the first is stored, and it stands for the rest. In other words, the table has the
// cells at zoom 0, and the occupied quarters of each crowded cell.

import ./cell { Cell, Listing, never_splits }
import ./grid { CellKey, Zoom, outer_key, zoom_of, zooms_to_meet }
import ./locate { locate }
import ./rosters { Rosters }
import ./tile { Tile, siblings_of, spot_bit, spot_of, tile_of }
import ./tile_table { TileTable }

pub type Pyramid {
  pub readonly max_zoom: Zoom,
  pub readonly cells: TileTable,
  pub readonly rosters: Rosters,

  // The occupied cells over all zooms, including those that another stands for.
  pub readonly cell_count: Size,
}

pub fn Pyramid.new(max_zoom: Zoom) -> Pyramid {
  Pyramid { max_zoom, cells: TileTable.new(), rosters: Rosters.new(), cell_count: 0 }
}

// The last key is that of the listing's cell at max_zoom.
pub inline fn Pyramid.add(edit self, listing: Listing, last_key: CellKey) {
  for zoom in 0..=@max_zoom {
    key = outer_key(last_key, @max_zoom - zoom)
    tile = @cells.tile(tile_of(key))
    if not tile.is_crowded(key) {
      if tile.has(key) {
        @add_second_home(listing, last_key, zoom, tile.place_of(spot_of(key)))
      } else {
        @add_first_home(listing, key, zoom, tile)
      }

      return
    }

    @cells.cell(tile.place_of(spot_of(key))).add(listing)
  }

  @rosters.add(last_key, listing.number)
}

// The listing has to be one that was added, with the same position and key.
pub inline fn Pyramid.remove(edit self, listing: Listing, last_key: CellKey) {
  for zoom in 0..=@max_zoom {
    key = outer_key(last_key, @max_zoom - zoom)
    tile = @cells.tile(tile_of(key))
    if not tile.is_crowded(key) {
      @remove_only_home(key, zoom, tile)
      return
    }

    edit cell = @cells.cell(tile.place_of(spot_of(key)))
    cell.remove(listing)
    if cell.count == 1 {
      @leave_one_home(last_key, zoom, replace(edit cell.splits_at, never_splits))
      return
    }
  }

  @rosters.remove(last_key, listing.number)
}

inline fn Pyramid.add_first_home(
  edit self,
  listing: Listing,
  key: CellKey,
  zoom: Zoom,
  tile: Tile,
) {
  @cells.insert(key, Cell.of(listing))
  @cell_count += @max_zoom + 1 - zoom
  if (tile.occupied & siblings_of(key)).count_ones() == 1 { @move_split(key, zoom, u8(zoom)) }
}

// The two homes now need cells of their own, down to the zoom at which they part.
inline fn Pyramid.add_second_home(
  edit self,
  listing: Listing,
  last_key: CellKey,
  zoom: Zoom,
  place: Int,
) {
  var cell = @cells.cell(place)
  neighbor = cell.only_listing()
  neighbor_key = locate(neighbor.position, @max_zoom)
  zooms_apart = zooms_to_meet(last_key, neighbor_key)
  last_shared_zoom = @max_zoom - zooms_apart
  cell.add(listing)
  cell.splits_at = if zooms_apart == 0 { never_splits } else { u8(last_shared_zoom + 1) }
  @cells.cell(place) = cell
  @cells.toggle_crowded(outer_key(last_key, @max_zoom - zoom))
  @cell_count += zooms_apart

  for shared_zoom in zoom + 1..=last_shared_zoom {
    @cells.insert(outer_key(last_key, @max_zoom - shared_zoom), cell)
  }

  if zooms_apart == 0 {
    @rosters.add(last_key, neighbor.number)
    @rosters.add(last_key, listing.number)
  } else {
    @cells.insert_pair(
      outer_key(last_key, zooms_apart - 1),
      Cell.of(listing),
      outer_key(neighbor_key, zooms_apart - 1),
      Cell.of(neighbor),
    )
  }
}

inline fn Pyramid.remove_only_home(edit self, key: CellKey, zoom: Zoom, tile: Tile) {
  if (tile.occupied & siblings_of(key)).count_ones() == 2 {
    // The cell that they were both in has the other's homes alone, so it splits when that does.
    others = (tile.occupied & siblings_of(key)) ^ spot_bit(key)
    @move_split(key, zoom, @cells.cell(tile.place_of(others.trailing_zeros())).splits_at)
  }

  @cells.remove(key)
  @cell_count -= @max_zoom + 1 - zoom
}

// The totals of the cell at this zoom now name the home that's left, so the cells inside it go.
inline fn Pyramid.leave_one_home(edit self, last_key: CellKey, zoom: Zoom, split_zoom: u8) {
  @cells.toggle_crowded(outer_key(last_key, @max_zoom - zoom))
  for inner_zoom in zoom + 1..=min(Int(split_zoom), @max_zoom) {
    @cells.remove_with_siblings(outer_key(last_key, @max_zoom - inner_zoom))
  }

  if split_zoom == never_splits {
    @rosters.drop(last_key)
  } else {
    @cell_count -= @max_zoom + 1 - split_zoom
  }
}

// Sets the zoom at which a cell's parent splits, and likewise for each larger cell that has just
// the same homes. Those are the ones that didn't split before this cell's zoom.
inline fn Pyramid.move_split(edit self, key: CellKey, zoom: Zoom, split_zoom: u8) {
  for zooms_out in 1..=zoom {
    edit cell = @cells.get(outer_key(key, zooms_out)) else panic("a cell's parent is in the table")
    if cell.splits_at < zoom { return }
    cell.splits_at = split_zoom
  }
}

// The totals of any cell, which may be empty.
pub fn Pyramid.cell(self, key: CellKey) -> Cell {
  zoom = zoom_of(key)
  for zooms_out in 0..=zoom {
    cell = @cells.get(outer_key(key, zooms_out)) else continue
    is_here =
      zooms_out == 0 or (cell.count == 1 and locate(cell.only_listing().position, zoom) == key)
    return if is_here { cell } else { Cell.empty() }
  }

  Cell.empty()
}
