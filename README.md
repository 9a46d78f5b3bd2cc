# clusters
Groups the homes on a property map into markers: one numbered bubble for a crowded district, and separate pins as the user zooms in. Adding or withdrawing a listing updates every zoom level at once, so there's never an index to rebuild.

Add it to a Stet program with `stet add PATH_TO_THIS_FOLDER local/clusters`.

```stet
import local/clusters { ClusterMap, Position, Viewport }

fn main() {
  var map = ClusterMap.new()
  map.add(101, Position.from_degrees(latitude: 51.5362, longitude: -0.1033))
  map.add(102, Position.from_degrees(latitude: 51.5390, longitude: -0.1010))
  map.add(301, Position.from_degrees(latitude: 51.4613, longitude: -0.3037))
  map.add(302, Position.from_degrees(latitude: 51.4620, longitude: -0.3030))
  _ = map.withdraw(302)

  london = Viewport.from_degrees(west: -0.5, south: 51.3, east: 0.3, north: 51.7)
  for marker in map.markers(london, zoom: 10) {
    match marker {
      :pin(listing) => Console.print("listing {listing.number} at {listing.position}")
      :bubble(bubble) => {
        Console.print("{bubble.count} homes around {bubble.position}")
        if bubble.splits_at is some(zoom) { Console.print("  which split at zoom {zoom}") }
      }
    }
  }
}
```
```text
listing 301 at 51.4613000, -0.3037000
2 homes around 51.5376000, -0.1021500
  which split at zoom 15
```

demo/main.stet goes on from there, and clicks through the bubbles down to one building. Build it with `stet build demo/main.stet -o tmp/demo`.

| Call | What it does |
|-|-|
| `ClusterMap.new(max_zoom)` | Makes an empty map with zooms from 0 to `max_zoom`, which is 20 unless you choose, and at most 29. |
| `add(number, position)` | Adds a listing, whose number is any u64. It fails if that number is on the map, so to move a home, withdraw it first. |
| `withdraw(number)` | Removes a listing and returns where it was, or none if it wasn't there. |
| `markers(viewport, zoom)` | Returns a marker for each occupied cell that the viewport overlaps, in no particular order. Check a zoom from a client with `Zoom.of(n)`. |
| `listings_in(bubble)` | Returns a bubble's homes, in no particular order. It's for a click on a bubble that never splits, such as a block of flats. |
| `position_of(number)`, `size()`, `cell_count()` | Say what's on the map. |

Positions are kept to seven decimal places, which is about a centimeter. Zooms are those of Web Mercator with 256-pixel tiles, on which a cell is 64 pixels square. A viewport may cross the antimeridian, either as 170 to -170 or as 170 to 190.

## How it works
One hash table, keyed by zoom and cell, holds each occupied cell's count, its sums of latitudes and longitudes, and the XOR of its listing numbers. A bubble is drawn at the mean. When the count is 1, the sums are the home's position and the XOR is its number.
- **The 16 cells of a map tile share an entry** in the table, and are side by side in memory (tile_table.stet).
- **A lone home's cell is stored once,** at the first zoom where it's alone, and stands for the identical cells at deeper zooms. A cell with several homes keeps the zoom at which it splits (pyramid.stet).
- **In a large map, a change reaches the cells a few changes late,** once the memory that it needs has been fetched. Every call allows for that backlog, so its answer is always current (backlog.stet and current.stet).
- **Homes that never split are on a roster,** which only `listings_in` reads (rosters.stet).

## Speed
bench/main.stet adds a million listings, most of them in 200 cities. Then it mixes two million changes with 200,000 queries of 160 markers on average, and 2,000 clicks. These times are from one core of a virtual AMD EPYC.

| | Time |
|-|-|
| The million adds | 0.3 s |
| The mix | 1.2 s |
| An add or a withdrawal | 0.3 µs on average, and up to 15 ms when a table is resized |
| A query | 2.5 µs on average |
| A click on a block of flats | 3 µs on average |

The benchmark's peak memory is 110 MB, of which about 20 MB is its own. Ten million listings take 965 MB. In a large map, `cell_count()` takes about a microsecond, and `listings_in` takes 50 ms for a bubble of a million homes.

The hashes aren't seeded. Someone who could choose very many listing numbers or exact positions could slow the map down, though its answers would stay right.

## What's proved
For one cell, and for calls that don't panic:
- After any adds, and removals of listings that it has, its count, sums and XOR are those of the listings that are left.
- With one listing left, it gives that home's exact position and number.
- Adding a listing and then removing it restores its count, sums and XOR.
- Its center is its sums divided by its count, rounded down, and is inside any box that has all of its homes.

For the grid, different cells and zooms never share a key, a home's quarter leads to its cell at the next zoom, and its key at one zoom gives its key at each earlier one.

For the map, `add` is refused only for a number that `position_of` finds, or a full map (2^32 - 1 listings, or about 2^31 cells by `cell_count`). `withdraw` returns what `position_of` gave. A refused add, or a withdrawal of an unknown number, leaves every listing's position as it was. Any other add or withdrawal changes `size` by one.

## What's only tested
The hash tables, the projection, the backlog, the rosters, the queries, and that each change reaches the right cells. So it's tested, and not proved, that `position_of` follows each change, that a refused change leaves the markers alone, that the counts add up at every zoom, that empty cells are removed, that no home in view is missed, and that a bubble splits where it says. The tests compare the package with a plain list of homes, with and without a backlog, including at the poles and the antimeridian. test/million.stet checks the counts, pins and flats of a million listings. slow/projection.stet checks at every latitude that the projection keeps its order, and that the quick estimate of a home's row is close enough. Indexes and overflow are checked at run time.
