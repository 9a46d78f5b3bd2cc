import random { Rng }
import ./cell { Cell }
import ./grid { key_at, project }
import ./helpers { any_map, are_reordered, at, change_both, stands_for, used_map, viewport_of }
import ./model
import ./samples { Place, bounds_through, position_near }
import ./test/support/answers { by_number, listings_behind, listings_of, numbers_in }
import ./window { Window }

fn ClusterMap.cell_at(self, position: Position, zoom: Zoom) -> Cell? {
  cell = @tables.current().cell(key_at(project(position), zoom))
  if cell.count == 0 { none } else { cell }
}

fn expect_cells_of(homes: [Listing], map: ClusterMap) {
  var occupied = 0
  for zoom in 0..=map.max_zoom {
    for group in model.groups(homes, zoom) {
      cell = map.cell_at(group[0].position, zoom) else panic("a home has no cell")
      expect cell.count == group.size and cell.sums().center() == model.mean(group)
      if group.size == 1 { expect cell.sums().only_listing() == group[0] }
      occupied += 1
    }
  }

  expect map.cell_count() == occupied and map.size() == homes.size
}

test "the cells are those of the homes that are left" (place: Place, max_zoom: Zoom, seed: u32) {
  var rng = random.new(seed), map = any_map(max_zoom, edit rng), homes = List<DetailedListing>()
  for step in 1..=120 {
    change_both(edit map, edit homes, :plain, place, edit rng)
    if step % 20 == 0 { expect_cells_of(listings_of(homes), map) }
  }

  for home in homes { expect map.withdraw(home.number) == home.position }
  expect map.cell_count() == 0
}

test "position_of and size follow each change" (place: Place, seed: u32) {
  var rng = random.new(seed), map = any_map(20, edit rng), homes = List<DetailedListing>()
  for _ in 0..100 {
    change_both(edit map, edit homes, :plain, place, edit rng)
    expect map.size() == homes.size
    for small in 0..24 {
      for number in [u64(small), ~u64(small)] {
        expect map.position_of(number) == homes.first_where(home => home.number == number)?.position
      }
    }
  }
}

fn ClusterMap.cells_of(self, homes: [Listing]) -> List<Cell?> {
  var cells = List<Cell?>()
  for home in homes {
    for zoom in 0..=@max_zoom { cells.push(@cell_at(home.position, zoom)) }
  }

  cells
}

test "adding and then withdrawing a listing restores every cell" (place: Place, seed: u32) {
  var rng = random.new(seed), map = any_map(20, edit rng), homes = List<DetailedListing>()
  for _ in 0..30 { change_both(edit map, edit homes, :plain, place, edit rng) }
  visitor = Listing { number: 1000, position: position_near(place, edit rng) }
  listings = listings_of(homes) + [visitor]
  before = (map.cells_of(listings), map.cell_count())

  map.add(visitor.number, visitor.position)
  expect map.withdraw(visitor.number) == visitor.position
  expect (map.cells_of(listings), map.cell_count()) == before
}

test "a repeated number is refused, and the first position stands" {
  var map = ClusterMap.new()
  map.add(7, at(51.5, -0.12))
  expect map.add(7, at(48.85, 2.35)) fails :already_listed(7)
  expect map.position_of(7) == at(51.5, -0.12) and map.cell_count() == 21
}

test "a viewport's markers are the model's" (place: Place, max_zoom: Zoom, seed: u32) {
  var rng = random.new(seed)
  (map, homes) = used_map(:plain, place, max_zoom, edit rng)
  for zoom in 0..=29 {
    bounds = bounds_through(position_near(place, edit rng), position_near(place, edit rng))
    markers = map.markers(viewport_of(bounds), zoom)
    shown_zoom = min(zoom, max_zoom)
    groups = model.groups(listings_of(homes), shown_zoom)
      .filter(group => bounds.overlaps_cell_of(group[0].position, shown_zoom))
    expect markers.size == groups.size
    expect groups.all(group => markers.any(marker => stands_for(marker, group, max_zoom)))
  }
}

test "at every zoom, the counts add up to the active listings" (place: Place, seed: u32) {
  var rng = random.new(seed)
  (map, homes) = used_map(:plain, place, 29, edit rng)
  for zoom in 0..=29 {
    expect map.markers(Viewport.world(), zoom).sum(marker => Int(marker.count())) == homes.size
  }
}

test "a home on the very edge of the viewport isn't missed" (place: Place, seed: u32) {
  var rng = random.new(seed), map = any_map(29, edit rng)
  home = Listing { number: 1, position: position_near(place, edit rng) }
  map.add(home.number, home.position)
  other = position_near(place, edit rng)
  for (a, b) in [(home.position, other), (other, home.position), (home.position, home.position)] {
    for zoom in 0..=29 {
      expect map.markers(viewport_of(bounds_through(a, b)), zoom) == [:pin(home)]
    }
  }
}

test "a bubble turns back into a pin, and then into nothing" {
  var map = ClusterMap.new()
  map.add(1041, at(51.5033635, -0.1276248))
  map.add(2077, at(51.5013640, -0.1418900))
  london = Viewport.from_degrees(-0.5, 51.3, 0.3, 51.7)
  expect map.markers(london, 8) is [:bubble(bubble)] and bubble.count == 2

  _ = map.withdraw(1041)
  expect map.markers(london, 8)
    == [:pin(Listing { number: 2077, position: at(51.501364, -0.14189) })]

  _ = map.withdraw(2077)
  expect map.markers(london, 8).is_empty()
}

fn bubbles(map: ClusterMap, zoom: Zoom) -> List<Bubble> {
  map.markers(Viewport.world(), zoom)
    .filter_map(marker => if marker is :bubble(bubble) { bubble } else { none })
}

fn point_viewport(position: Position) -> Viewport {
  viewport_of(bounds_through(position, position))
}

test "a bubble is whole until the zoom that it names, and no longer" (place: Place, seed: u32) {
  var rng = random.new(seed)
  (map, _) = used_map(:plain, place, 20, edit rng)
  for zoom in 0..=20 {
    for bubble in bubbles(map, zoom) {
      for deeper in zoom..=20 {
        is_whole = map.markers(point_viewport(bubble.position), deeper)
          .any(marker => marker.count() == bubble.count)
        expect is_whole == (deeper < (bubble.splits_at else 21))
      }
    }
  }
}

test "the zoom at which a bubble splits follows its homes" {
  var map = ClusterMap.new()
  map.add(1, at(10.0, 10.0))
  map.add(2, at(10.0, 10.0))
  expect bubbles(map, 0).map(bubble => bubble.splits_at) == [none]

  // The first line between 10 and 12 degrees east is at 11.25, which is 90 halved three times.
  map.add(3, at(10.0, 12.0))
  expect bubbles(map, 0).map(bubble => bubble.splits_at) == [3]

  _ = map.withdraw(3)
  expect bubbles(map, 0).map(bubble => bubble.splits_at) == [none]
}

test "a bubble's listings are the homes that it stands for" (place: Place, seed: u32) {
  var rng = random.new(seed)
  (map, homes) = used_map(:plain, place, 29, edit rng)
  for zoom in 0..=29 {
    groups = model.groups(listings_of(homes), zoom).map(group => Set.of(group))
    for bubble in bubbles(map, zoom) {
      listings = map.listings_in(bubble)
      expect groups.has(Set.of(listings)) and stands_for(:bubble(bubble), listings, 29)
    }
  }
}

test "a bubble lists the same homes, whether it's a small share of the map or a large one" {
  var map = ClusterMap.new()
  map.min_size_for_backlog = each(0, 1000)
  flats = [
    Listing { number: 0, position: at(51.5, -0.12) },
    Listing { number: 1, position: at(51.5, -0.12) },
  ]
  for flat in flats { map.add(flat.number, flat.position) }
  [building] = bubbles(map, 20) else panic("there should be one bubble")
  for number in 2..40 {
    map.add(u64(number), at(F64(number), 10.0))
    expect by_number(map.listings_in(building)) == flats
  }
}

test "flats in one building never split, and can still be reached" {
  var map = ClusterMap.new()
  for number in [1, 2, 3] { map.add(u64(number), at(51.5, -0.12)) }
  map.add(4, at(51.5, -0.13))
  [building] = bubbles(map, 29) else panic("there should be one bubble")
  expect building.splits_at is none
  expect numbers_in(map, building) == [1, 2, 3]
}

test "a bubble from another map, or from earlier, lists the homes that are in its cell now" (
  place: Place,
  max_zoom: Zoom,
  seed: u32,
) {
  var rng = random.new(seed)
  (other_map, other_homes) = used_map(:plain, place, 29, edit rng)
  (map, homes) = used_map(:plain, place, max_zoom, edit rng)
  for zoom in 0..=29 by 4 {
    for bubble in bubbles(other_map, zoom) {
      inside = other_map.listings_in(bubble)[0]
      cell = model.column_and_row(inside.position, zoom)
      expected = homes.filter(home => model.column_and_row(home.position, zoom) == cell)
      expect listings_of(other_homes).has(inside)
      expect by_number(map.listings_in(bubble)) == by_number(listings_of(expected))
    }
  }
}

// The homes keep coming back to a few spots, so that changes in the backlog often share a cell.
test "a backlog can't be seen, after any change" (place: Place, max_zoom: Zoom, seed: u32) {
  var rng = random.new(seed), plain = ClusterMap.new(max_zoom), map = ClusterMap.new(max_zoom)
  map.min_size_for_backlog = 0
  spots = List.filled_by(6, _ => position_near(place, edit rng))
  for _ in 0..80 {
    number = u64(rng.below(10))
    expect map.withdraw(number) == plain.withdraw(number)
    if rng.chance(0.6) {
      position = spots[rng.below(spots.size)]
      map.add(number, position)
      plain.add(number, position)
    }

    zoom = rng.between(0, max_zoom)
    markers = map.markers(Viewport.world(), zoom)
    expected = plain.markers(Viewport.world(), zoom)
    expect markers.size == expected.size and expected.all(marker => markers.has(marker))
    expect map.cell_count() == plain.cell_count()
    for bubble in bubbles(plain, zoom) {
      listings = plain.listings_in(bubble)
      expect by_number(map.listings_in(bubble)) == by_number(listings)

      // Those may have come from a scan, since the map is so small.
      candidates = map.tables.current().candidates_in(Window.inside(bubble.key, max_zoom - zoom))
      expect Set.of(candidates).size == candidates.size
      expect listings.all(listing => candidates.has(listing.number))
    }
  }
}

// All of the tiles at zoom 6 grow in step, so no run fits an earlier one's gap.
test "routes that were traced before an add packed the cells again aren't used" {
  var map = ClusterMap.new(6), homes = List<Listing>()
  map.min_size_for_backlog = 0
  for spot in 0..16 {
    for tile in 0..200 {
      (column, row) = (4 * (tile % 50) + spot % 4, 4 * (tile / 50) + spot / 4)
      position = at(1.4 * (F64(row) + 0.5) - 11.2, 360.0 / 256.0 * (F64(column) + 0.5) - 180.0)
      homes.push(Listing { number: u64(homes.size), position })
      map.add(u64(homes.size - 1), position)
    }
  }

  expect_cells_of(homes, map)
}

// So many withdrawals leave enough gaps for the table to close them.
test "routes that were traced before a withdrawal packed the cells again aren't used" {
  var rng = random.new(1), map = ClusterMap.new(), homes = List<Listing>()
  map.min_size_for_backlog = 0
  for number in 0..1000 {
    homes.push(Listing { number: u64(number), position: at(50.0 + rng.float(), rng.float()) })
    map.add(homes[number].number, homes[number].position)
  }

  while homes.size > 30 {
    home = homes.swap_remove(rng.below(homes.size))
    expect map.withdraw(home.number) == home.position
  }

  expect_cells_of(homes, map)
}

test "a refused change leaves the markers as they were" (place: Place, seed: u32) {
  var rng = random.new(seed)
  (used, homes) = used_map(:plain, place, 20, edit rng)
  var map = copy used
  for home in homes.first_items(2) {
    expect map.add(home.number, position_near(place, edit rng)) fails :already_listed(_)
    expect map.withdraw(1000) is none
  }

  expect map.cell_count() == used.cell_count()
  for zoom in 0..=20 {
    expect map.markers(Viewport.world(), zoom) == used.markers(Viewport.world(), zoom)
  }
}

// The history leaves enough homes for a backlog. One add in five is a flat in one of 100 blocks.
fn map_with_history(take empty: ClusterMap) -> ClusterMap {
  var map = empty, rng = random.new(1), numbers = List<ListingNumber>()
  blocks = List.filled_by(100, _ => position_near(:london, edit rng))
  for _ in 0..50_000 {
    if not numbers.is_empty() and rng.chance(0.25) {
      expect map.withdraw(numbers.swap_remove(rng.below(numbers.size))) is not none
    } else {
      number = rng.next()
      is_flat = rng.chance(0.2)
      map.add(
        number,
        if is_flat { blocks[rng.below(100)] } else { position_near(:london, edit rng) },
      )
      numbers.push(number)
    }
  }

  map
}

test "the secret changes no answer but its order" {
  set_time_limit(120s)
  plain = map_with_history(ClusterMap.new())
  map = map_with_history(ClusterMap.new(secret: each(0, 1, u64.max_value())))
  expect map.size() == plain.size() and map.cell_count() == plain.cell_count()
  for zoom in 0..=20 {
    expect are_reordered(map.markers(Viewport.world(), zoom), plain.markers(Viewport.world(), zoom))
    for bubble in bubbles(map, zoom) {
      listings = map.listings_in(bubble)
      expect listings.size == bubble.count and are_reordered(listings, plain.listings_in(bubble))
    }
  }
}

// The numbers of the pins in a viewport that has no bubbles.
fn ClusterMap.pins(self, zoom: Zoom, west: F64, south: F64, east: F64, north: F64) -> List<u64> {
  @markers(Viewport.from_degrees(west, south, east, north), zoom)
    .map(marker => if marker is :pin(listing) { listing.number } else { panic("it's a bubble") })
    .sorted()
}

test "an edge beyond a pole counts as that pole" {
  var map = ClusterMap.new()
  map.add(1, at(51.5, -0.1))
  map.add(2, at(90.0, 0.0))
  map.add(3, at(-33.9, 151.2))
  expect map.pins(4, -170.0, -17.3, 170.0, 102.6) == [1, 2]
  expect map.pins(4, -170.0, -1_000_000.0, 170.0, 1_000_000.0) == [1, 2, 3]
  expect map.pins(4, -170.0, 91.0, 170.0, 95.0) == [2]
}

// It's anything from nothing to far more than a float can hold in a Position's units.
fn any_padding(edit rng: Rng) -> F64 {
  rng.float() * F64(10).powi(if rng.chance(0.8) { rng.between(-8, 3) } else { rng.between(4, 308) })
}

test "a home on a padded screen is in exactly one marker" (place: Place, zoom: Zoom, seed: u32) {
  var rng = random.new(seed)
  (map, homes) = used_map(:plain, place, 20, edit rng)
  center = position_near(place, edit rng)
  (south, north) =
    (center.latitude() - any_padding(edit rng), center.latitude() + any_padding(edit rng))
  reach = min(any_padding(edit rng), 9e11 - 180.0)
  (west, east) = (center.longitude() - reach, center.longitude() + reach)
  shown = map.markers(Viewport.from_degrees(west, south, east, north), zoom)
    .flat_map(marker => listings_behind(map, marker))

  for home in listings_of(homes) {
    is_in_view = south <= home.position.latitude() <= north
      and [-360.0, 0.0, 360.0].any(turn => west <= home.position.longitude() + turn <= east)
    if is_in_view { expect shown.count(listing => listing == home) == 1 }
  }
}

fn pins_between(west: F64, east: F64) -> List<u64> {
  var map = ClusterMap.new()
  map.add(1, at(-16.8, 180.0))
  map.add(2, at(-16.8, -180.0))
  map.pins(8, west, -20.0, east, -10.0)
}

// An edge that wraps onto the antimeridian counts as 180, but -180 itself is the map's west edge.
test pins_between {
  530.0, 540.0   => [1]
  540.0, 550.0   => [1, 2]
  -550.0, -540.0 => [1]
  -540.0, -530.0 => [1, 2]
  170.0, 180.0   => [1]
  -180.0, -170.0 => [2]
}

// It's on a multiple of 90 degrees or just beside one, up to two and a half turns from Greenwich.
fn awkward_edge(edit rng: Rng) -> Int { 900_000_000 * rng.between(-10, 10) + rng.between(-1, 1) }

test "a viewport whose edges are off the map shows the model's cells" (zoom: Zoom, seed: u32) {
  var rng = random.new(seed), map = ClusterMap.new(29), homes = List<Listing>()
  for latitude in [-90.0, 0.0, 90.0] {
    for longitude in [-180.0, -90.0, 0.0, 90.0, 180.0] {
      homes.push(Listing { number: u64(homes.size), position: at(latitude, longitude) })
      map.add(u64(homes.size - 1), at(latitude, longitude))
    }
  }

  for _ in 0..50 {
    (west, east) = (awkward_edge(edit rng), awkward_edge(edit rng))
    (a, b) = (awkward_edge(edit rng), awkward_edge(edit rng))
    (south, north) = (min(a, b), max(a, b))
    bounds = model.bounds_of_screen(west, south, east, north)
    viewport =
      Viewport.from_degrees(F64(west) / 1e7, F64(south) / 1e7, F64(east) / 1e7, F64(north) / 1e7)
    markers = map.markers(viewport, zoom)
    groups =
      model.groups(homes, zoom).filter(group => bounds.overlaps_cell_of(group[0].position, zoom))
    expect markers.size == groups.size
    expect groups.all(group => markers.any(marker => stands_for(marker, group, 29)))
  }
}
