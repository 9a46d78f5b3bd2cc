// Groups the homes on a property map into markers, at every zoom level, as listings come and go.

pub module

import ./cell { max_listings }
import ./cell_table { CellTable, max_cells }
import ./grid { Point, key_at, project, quarter_at, zoom_of }
import ./hash_table { HashTable }
import ./marker
import ./position
import ./query
import ./rosters { Rosters }
import ./viewport

pub type Position = position.Position
pub type LatitudeE7 = position.LatitudeE7
pub type LongitudeE7 = position.LongitudeE7
pub type CoordinateError = position.CoordinateError
pub type ListingNumber = cell.ListingNumber
pub type Listing = cell.Listing
pub type Zoom = grid.Zoom
pub type Viewport = viewport.Viewport
pub type ViewportError = viewport.ViewportError
pub type Marker = marker.Marker
pub type Bubble = marker.Bubble

pub type AddError = already_listed(ListingNumber) | full

AddError is Shown {
  fn text(self) -> Text {
    match self {
      :already_listed(number) => "listing {number} is already on the map"
      :full => "the map can't hold more than {max_listings} listings or {max_cells} cells"
    }
  }
}

pub type ClusterMap {
  pub readonly max_zoom: Zoom,

  // A cell can't tell whether a listing is in it, and its totals would be spoiled for good by a
  // repeat or a wrong position. So the map remembers where it put each listing, by its number.
  positions: HashTable<Position>,
  cells: CellTable,
  rosters: Rosters,
}

// Makes an empty map with cells at each zoom from 0 to max_zoom. At zoom 20 a cell is under ten
// meters wide.
pub fn ClusterMap.new(max_zoom: Zoom = 20) -> ClusterMap {
  positions = HashTable.new(Position { latitude_e7: 0, longitude_e7: 0 })
  ClusterMap { max_zoom, positions, cells: CellTable.new(), rosters: Rosters.new() }
}

// The number of active listings.
pub fn ClusterMap.size(self) -> Size { @positions.size() }

// The number of occupied cells, over all zooms.
pub fn ClusterMap.cell_count(self) -> Size { @cells.size() }

pub fn ClusterMap.position_of(self, number: ListingNumber) -> Position? { @positions.get(number) }

// Puts a listing on the map. To move one, withdraw it first.
pub simd fn ClusterMap.add(edit self, number: ListingNumber, position: Position) fails AddError {
  spec has_room =
    (old self).size() < (1 << 32) - 1 and (old @cells).size() + old @max_zoom < 1 << 31

  tested claim succeeds == ((old self).position_of(number) is none and has_room)
  tested claim if fails { identical(self, old self) } else { @position_of(number) == position }
  tested claim if succeeds { @size() == (old self).size() + 1 }
  tested claim every other: ListingNumber {
    other == number or @position_of(other) == (old self).position_of(other)
  }

  if @positions.get(number) is not none { fail :already_listed(number) }
  if @is_full() { fail :full }

  point = project(position)
  @prefetch_cells(point)
  @positions.insert(number, position)
  last_key = key_at(point, @max_zoom)
  if @cells.get(last_key) is some(cell) {
    if cell.count == 1 { @rosters.add(last_key, cell.only_listing().number) }
    @rosters.add(last_key, number)
  }

  for zoom in 0..=@max_zoom {
    has_quarters = zoom < @max_zoom
    @cells.update(key_at(point, zoom), (edit cell) => {
      cell.add(Listing { number, position })
      if has_quarters { cell.mark_quarter(quarter_at(point, zoom)) }
    })
  }
}

// Takes a listing off the map and returns where it was, or returns none if it wasn't there.
pub simd fn ClusterMap.withdraw(edit self, number: ListingNumber) -> Position? {
  tested claim result == (old self).position_of(number) and @position_of(number) is none
  tested claim if result is none {
    identical(self, old self)
  } else {
    @size() == (old self).size() - 1
  }

  tested claim every other: ListingNumber {
    other == number or @position_of(other) == (old self).position_of(other)
  }

  position = try @positions.remove(number)
  point = project(position)
  @prefetch_cells(point)
  last_key = key_at(point, @max_zoom)
  if @cells.get(last_key) is some(cell) and cell.count > 1 { @rosters.remove(last_key, number) }

  // The smallest cell goes first, so that each one knows whether the home's quarter was emptied.
  var was_emptied = false
  for zoom in reverse 0..@max_zoom + 1 {
    @cells.update(key_at(point, zoom), (edit cell) => {
      cell.remove(Listing { number, position })
      if was_emptied { cell.clear_quarter(quarter_at(point, zoom)) }
      was_emptied = cell.count == 0
    })
  }

  position
}

// Returns a marker for each occupied cell that the viewport overlaps, in no particular order.
// Beyond max_zoom, the markers are those of max_zoom.
pub fn ClusterMap.markers(self, viewport: Viewport, zoom: Zoom) -> List<Marker> {
  query.markers(@cells, viewport, min(zoom, @max_zoom))
}

// Returns the listings that are now in a bubble's cell, in no particular order. It's the way to
// reach homes that never split.
pub fn ClusterMap.listings_in(self, bubble: Bubble) -> List<Listing> {
  zoom = zoom_of(bubble.key)
  var listings = List<Listing>()
  for marker in @markers(Viewport.of_cell(bubble.key), @max_zoom) {
    match marker {
      :pin(listing) => listings.push(listing)
      :bubble(building) => @rosters.for_each_in(building.key, number => {
        position = @positions.get(number) else panic("a roster has only active listings")
        listings.push(Listing { number, position })
      })
    }
  }

  // A bubble from another map may be for a smaller cell than this map has.
  if zoom > @max_zoom {
    listings.retain(listing => key_at(project(listing.position), zoom) == bubble.key)
  }

  listings
}

// One more listing could need a new cell at every zoom.
fn ClusterMap.is_full(self) -> Bool {
  @size() >= max_listings or @cell_count() + @max_zoom + 1 > max_cells
}

fn ClusterMap.prefetch_cells(self, point: Point) {
  for zoom in 0..=@max_zoom { @cells.prefetch_slot(key_at(point, zoom)) }
  for zoom in 0..=@max_zoom { @cells.prefetch_cell(key_at(point, zoom)) }
}
