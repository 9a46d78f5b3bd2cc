# clusters
Groups the homes on a property map into markers: one numbered bubble for a crowded district, and separate pins as the user zooms in. Adding or withdrawing a listing updates every zoom level at once, so there's never an index to rebuild. Buyers can filter the map by kind of home and by price, and see a bubble's cheapest homes.

Add it to a Stet program with `stet add PATH_TO_THIS_FOLDER local/clusters`.

```stet
import local/clusters { ClusterMap, Position, Viewport }

fn main() {
  var map = ClusterMap.new(secret: Random.bytes(8).load_le64(0))
  map.add(101, Position.from_degrees(latitude: 51.5362, longitude: -0.1033))
  map.add(102, Position.from_degrees(latitude: 51.5390, longitude: -0.1010))
  map.add(301, Position.from_degrees(latitude: 51.4613, longitude: -0.3037))
  map.add(302, Position.from_degrees(latitude: 51.4620, longitude: -0.3030))
  _ = map.withdraw(302)

  london = Viewport.from_degrees(west: -0.5, south: 51.3, east: 0.3, north: 51.7)
  for marker in map.markers(london, zoom: 10) {
    match marker {
      :pin(listing) => Console.print("listing {listing.number} at {listing.position}")
      :bubble(bubble) => {
        Console.print("{bubble.count} homes around {bubble.position}")
        if bubble.splits_at is some(zoom) { Console.print("  which split at zoom {zoom}") }
      }
    }
  }
}
```
```text
listing 301 at 51.4613000, -0.3037000
2 homes around 51.5376000, -0.1021500
  which split at zoom 15
```

demo/main.stet goes on from there, and clicks through the bubbles down to one building. Build it with `stet build demo/main.stet -o tmp/demo`.

| Call | What it does |
|-|-|
| `ClusterMap.new(max_zoom, secret)` | Makes an empty map with zooms from 0 to `max_zoom`, which is 20 unless you choose, and at most 29. The secret is any u64, and may be left out. |
| `add(number, position, kind, price)` | Adds a listing, whose number is any u64. Left out, the kind is 0 and there's no price. It fails if that number is on the map, so to move a home, withdraw it first. |
| `amend(number, kind, price)` | Replaces a listing's kind and price, and `none` takes its price away. It fails if that number isn't on the map. |
| `withdraw(number)` | Removes a listing and returns where it was, or none if it wasn't there. |
| `markers(viewport, zoom, filter)` | Returns a marker for each occupied cell that the viewport overlaps, in no particular order. The filter may be left out. Check a zoom from a client with `Zoom.of(n)`. |
| `listings_in(bubble)` | Returns the homes that are in a bubble's cell and match its filter now, in no particular order. It's for a click on a bubble that never splits, such as a block of flats. |
| `cheapest_in(bubble, count)` | Returns that many of the homes that `listings_in` would, with the cheapest first. It fails if the count is negative. |
| `position_of(number)`, `details_of(number)`, `size()`, `cell_count()` | Say what's on the map. The details are a listing's `kind` and `price`. |

Positions are kept to seven decimal places, which is about a centimeter. Zooms are those of Web Mercator with 256-pixel tiles, on which a cell is 64 pixels square. A viewport may cross the antimeridian, either as 170 to -170 or as 170 to 190. A south or north edge beyond a pole counts as that pole, so you can pad a screen without clamping it.

## Filters
A listing has a kind from 0 to 63, whose meaning you choose, and may have a price, which is any u64. Any query can be given any filter, and returns what a map of only the matching homes would.

```stet
import local/clusters { ClusterMap, Filter, Position, Viewport }

const house = 1
const flat = 2

fn main() {
  var map = ClusterMap.new(secret: Random.bytes(8).load_le64(0))
  map.add(101, Position.from_degrees(51.5362, -0.1033), kind: house, price: 450_000)
  map.add(102, Position.from_degrees(51.5390, -0.1010), kind: flat, price: 600_000)
  map.add(103, Position.from_degrees(51.5203, -0.0968), kind: house, price: 700_000)
  map.add(301, Position.from_degrees(51.4613, -0.3037), kind: flat)
  map.amend(102, kind: flat, price: 495_000)

  london = Viewport.from_degrees(west: -0.5, south: 51.3, east: 0.3, north: 51.7)
  filter = Filter.new(kinds: [house, flat], highest_price: 500_000)
  for marker in map.markers(london, zoom: 10, filter: filter) {
    Console.print("{marker.count()} at {marker.position()}")
    if marker is :bubble(bubble) {
      Console.print("  {map.listings_in(bubble).map(listing => listing.number).sorted()}")
    }
  }
}
```
```text
2 at 51.5376000, -0.1021500
  [101, 102]
```

`Filter.new` takes `kinds`, `lowest_price` and `highest_price`, and any may be left out. Both limits are inclusive. A home with no price matches only a filter that has neither, and an empty list of kinds matches nothing.

`Filter.new` fails with a `FilterError` for a kind outside 0 to 63, or a lowest price above the highest, so you can give it a client's kinds as they come. Other values need checking first:
- **Check a client's price for `Filter.new`, `add` or `amend` with `Price.of(n)`,** which is none if it's negative. `Price(n)` would panic before the call could refuse it. Refuse the request if it's none, and don't pass that on, since it would mean no limit or no price.
- **Check a client's kind for `add` or `amend` with `Kind.of(n)`,** which is none if it's out of range, since those calls would panic.

```stet
import local/clusters { ClusterMap, Filter, Kind, Position, Price, Viewport }

type Refusal = bad_price(Int) | bad_kind(Int)

Refusal is Shown {
  fn text(self) -> Text {
    match self {
      :bad_price(n) => "{n} isn't a price"
      :bad_kind(n) => "{n} isn't a kind"
    }
  }
}

fn checked_price(n: Int) -> Price { Price.of(n) else fail Refusal.bad_price(n) }

fn checked_kind(n: Int) -> Kind { Kind.of(n) else fail Refusal.bad_kind(n) }

fn main() {
  var map = ClusterMap.new(secret: Random.bytes(8).load_le64(0))
  position = Position.from_degrees(51.5362, -0.1033)

  // These stand for whole numbers that clients sent.
  for (kind, price) in [(1, -1), (1, 450_000)] {
    map.add(101, position, checked_kind(kind), checked_price(price)) catch e {
      Console.print("add: {e}")
    }

    map.amend(101, checked_kind(kind), checked_price(price)) catch e { Console.print("amend: {e}") }

    filter = Filter.new(kinds: [kind], highest_price: checked_price(price)) catch e {
      Console.print("search: {e}")
      continue
    }

    Console.print("found {map.markers(Viewport.world(), zoom: 10, filter: filter).size}")
  }
}
```
```text
add: -1 isn't a price
amend: -1 isn't a price
search: -1 isn't a price
found 1
```

With no price limit, a query's time depends on the cells in view and on the kinds, but not on the homes in those cells. With one, it looks at every home in those cells. So does a click, whatever its filter (see A bubble's cheapest homes). These times are for the benchmark's million homes (see Speed), with 64 kinds in use.

| Filter | An average screen | The whole country, at zoom 5 |
|-|-|-|
| 2 kinds | 30 µs | 75 µs |
| 32 kinds | 0.5 ms | 1 ms |
| A highest price | 4 ms | 90 ms |

The kind 0 is worked out from the others, so a filter that has it costs from one to two times as much as one for the kinds that it leaves out.

With a kind and a price on every home, an add or a withdrawal takes about 1.3 µs, which is three times as long as without. So does an amendment that changes the kind. The benchmark's peak memory goes from 110 MB to 270 MB, which includes listing and sorting its largest bubble. With ten million homes, changes take about 2.3 µs, which is four to five times as long as without, and the peak goes from 965 MB to 2.3 GB. A map that has no kinds or prices pays almost nothing for them.

With kinds and prices, a map takes at most four times the memory that it would without, however small it is, and whatever has been withdrawn or amended. They cost most where each building's flats are all of different kinds. These are the peaks of slow/peaks.sh.

| Maps | Without | With |
|-|-|-|
| 864,000 flats of 64 kinds, after three times as many were withdrawn | 42 MB | 110 MB |
| 617,000 flats of 51 kinds, added in an order that wastes memory | 27 MB | 79 MB |
| 20,000 maps of one home | 52 MB | 65 MB |
| 20,000 maps of ten homes | 111 MB | 159 MB |

## A bubble's cheapest homes
`cheapest_in` is for the card that a buyer sees on tapping a bubble. It chooses among the homes that are in the bubble's cell and match its filter now, and gives each one's `number`, `position`, `kind` and `price` as a `DetailedListing`.

```stet
import local/clusters { ClusterMap, Position, Viewport }

fn main() {
  var map = ClusterMap.new(secret: Random.bytes(8).load_le64(0))
  map.add(101, Position.from_degrees(51.5362, -0.1033), kind: 1, price: 450_000)
  map.add(102, Position.from_degrees(51.5390, -0.1010), kind: 2, price: 600_000)
  map.add(201, Position.from_degrees(51.5196, -0.0940), kind: 3, price: 300_000)
  map.add(202, Position.from_degrees(51.5196, -0.0940), kind: 3)

  london = Viewport.from_degrees(west: -0.5, south: 51.3, east: 0.3, north: 51.7)
  for marker in map.markers(london, zoom: 10) {
    :bubble(bubble) = marker else continue
    for home in map.cheapest_in(bubble, count: 3) {
      price = if home.price is some(amount) { "{amount}" } else { "no price" }
      Console.print("listing {home.number} of kind {home.kind} at {home.position}: {price}")
    }
  }
}
```
```text
listing 201 of kind 3 at 51.5196000, -0.0940000: 300000
listing 101 of kind 1 at 51.5362000, -0.1033000: 450000
listing 102 of kind 2 at 51.5390000, -0.1010000: 600000
```

Homes with no price come last. If there are fewer homes than the count, it returns them all. The count can be any Int, and a negative one fails with `NegativeCount`, so you can give it a client's value as it comes.

It looks at every home in the cell, as a click does, but only sorts the ones that it returns. The map stores nothing for it. While it runs, it needs a click's memory, and room for the homes that it returns, however large the count. These times are for cells among the benchmark's million homes, each with a kind and a price.

| Cell | Filter | A click | The cheapest 4 | All, cheapest first |
|-|-|-|-|-|
| A block of 200 flats | None | 4 µs | 6 µs | 9 µs |
| | 2 kinds | 5 µs | 5 µs | |
| A city of 76,000 homes | None | 4.5 ms | 6 ms | 11 ms |
| | 2 kinds | 4.7 ms | 5 ms | |
| 700,000 homes | None | 22 ms | 38 ms | 95 ms |
| | 2 kinds | 31 ms | 32 ms | |
| | 32 kinds and a highest price | 38 ms | 42 ms | |

A filtered tap's time depends on the homes that are in the cell now, and hardly on how many match or how old the bubble is. Among a million flats in pairs, either call takes 25 to 50 ms for a bubble of 3, and a click takes the same when all million match.

## The secret
If other people choose the listings' numbers, positions, kinds or prices, draw a secret at random for each map, as the example does. It decides where things go in the map's tables, so someone who has the source but not the secret can't choose listings or amendments that crowd them. It changes no answer, except the order of results that have no particular order, and there's no need to save it.

**There's no promise against someone who learns the secret,** such as from timings or from the order of results. The hash is a fast one, and isn't cryptographic. A map that's given no secret has the secret 0, which everyone knows. Someone who knows a map's secret can stall it, though its answers stay right: 200,000 chosen listings take over 10 s to add in place of 0.1 s, and twice as many take four times as long.

## How it works
One hash table, keyed by zoom and cell, holds each occupied cell's count, its sums of latitudes and longitudes, and the XOR of its listing numbers. A bubble is drawn at the mean. When the count is 1, the sums are the home's position and the XOR is its number.
- **The 16 cells of a map tile share an entry** in the table, and are side by side in memory (tile_table.stet).
- **A lone home's cell is stored once,** at the first zoom where it's alone, and stands for the identical cells at deeper zooms. A cell with several homes keeps the zoom at which it splits (pyramid.stet).
- **In a large map, a change reaches the cells a few changes late,** once the memory that it needs has been fetched. Every call allows for that backlog, so its answer is always current (backlog.stet and current.stet).
- **Homes that never split are on a roster,** which only `listings_in`, `cheapest_in` and price limits read (rosters.stet).
- **Each kind but 0 has a small quadtree of its totals,** with at most one inner node for four buildings, wherever they are (catalog.stet, totals_tree.stet and buildings.stet). A filtered query starts from the unfiltered markers, and narrows each bubble by adding up those trees, or with a price limit by going through its homes (narrow.stet).

## Speed
bench/main.stet adds a million listings, most of them in 200 cities. Then it mixes two million changes with 200,000 queries of 160 markers on average, and 2,000 clicks. These times are from one core of a virtual AMD EPYC. Those above, with kinds and prices, are from a virtual Intel Xeon that runs this load about as fast.

| | Time |
|-|-|
| The million adds | 0.4 s |
| The mix | 1.4 s |
| An add or a withdrawal | 0.4 µs on average, and up to about 20 ms when a table is resized |
| A query | 2.5 µs on average |
| A click on a block of flats | 3 µs on average |

The benchmark's peak memory is 110 MB, of which about 20 MB is its own. Ten million listings take 965 MB. Those figures depend on where the homes are. Small buildings far apart cost more, since each has a cell at every zoom: a million flats in pairs all over the world take about 630 MB, and a withdrawal can pause for 0.2 s. Changes and queries then take about five times as long as for single homes, whatever the secret.

In a large map, `cell_count()` takes about a microsecond, and `listings_in` takes 25 to 50 ms for a bubble of a million homes.

Listings cost about the same to add or withdraw in the order that `markers` or `listings_in` returns them as in any other.

## What's proved
These hold for any map that a caller can have, of any size and with any secret. They're about calls that return, so they don't rule out a panic or an endless loop. Most of the claims are in clusters.stet, cheapest.stet and proofs/map_laws.stet, and homes.stet has the plain list of homes that they refer to.

**Changes**
- A new map is empty, and has the `max_zoom` that you asked for. After an add, `position_of` gives the new position, and after a withdrawal it gives none. Neither changes another listing's position, kind or price.
- After an add or an amendment, `details_of` gives the new kind and price. `amend` is refused only for a number that isn't listed, and then changes nothing. It moves no home, and changes no other listing.
- `add` is refused only for a number that `position_of` finds, or a full map (2^32 - 1 listings, or about 2^31 cells by `cell_count`), and its error says which. `withdraw` returns what `position_of` gave.
- A refused add, or a withdrawal of an unknown number, changes nothing at all, so the markers stay as they were. Any other add or withdrawal changes `size` by one.
- Adding a listing and then withdrawing it restores every cell's count, sums and XOR.

**Markers**
- With no filter, `markers` returns one marker for each occupied cell that's in view, and never two for a cell. Each shows the active listings in its cell at that moment, whatever their kinds and prices.
- A cell with one home is a pin, with that home's exact position and number. A cell with more is a bubble, with their count and their mean position, rounded to the south and west.
- An empty cell has no marker, and the table has no record of it once the backlog has been applied.
- A viewport is never refused if its south and north edges are finite and the right way up, and its west and east edges are within 9 × 10^11 degrees of Greenwich.
- At every zoom, the counts of the whole world's markers add up to `size`.

**Filters**
- `Filter.new` is refused just for a bad kind, or a lowest price above the highest. Otherwise its filter matches just the homes that meet all that was given.
- With no price limit, `markers` returns one marker for each cell in view that has a matching home, and no others. Each is the pin, or has the count and mean position, of just the matching homes.
- Under any filter, no pin or click shows a home whose kind or price doesn't match.
- A refused change leaves the markers as they were under any filter. Adding and then withdrawing a listing, or amending one and amending it back, restores the totals of any filter's homes in every cell.

**A bubble's cheapest homes**
- `cheapest_in` is refused just for a negative count. Otherwise it returns that many homes, or as many as `listings_in` lists if that's fewer. They're in order of price, and those with none are last.
- Each is one that `listings_in` lists, with its current kind and price, and it's shown no more often than it's listed. No listed home that's passed over is cheaper than one that's shown.

The proved rules rest on proofs of the hash table, the tile table, the pyramid, the backlog, the query and the kinds' trees. It's also proved that a mean is inside any box that has all of its homes, and that different cells and zooms never share a key.

**Finding a bubble's homes is only tested.** It isn't proved that `listings_in` finds each of them just once, at its exact position, or that it leaves out homes that were withdrawn or are in another cell. `cheapest_in` chooses among those homes. A query with a price limit finds its homes in the same way, so which markers it returns, and their counts and positions, are only tested too.

**Turning degrees into cells is partly tested.** For speed, a home's row is found from an estimate (locate.stet). If that's close enough, it's proved that the home is in the right cell, and isn't missed when it's in view. slow/projection.stet checks the estimate at every latitude, and the tests check a sample. The proofs also trust the map projection, and that `Viewport.from_degrees` puts the edges where you asked.

A program that uses the package proves some of these claims again, which adds about a minute to its first `stet prove`. slow/as_a_user.sh tries that.

## What's only tested
- The zoom at which a bubble splits, with or without a filter, `cell_count`, and that `listings_in` finds a cell's homes and no others. That includes that the secret doesn't change them.
- That the secret doesn't change which of the homes at one price `cheapest_in` returns.
- The markers under a price limit, apart from the rule that no pin shows a home that doesn't match.
- The projection, the reading of degrees, which includes moving an edge to a pole or wrapping it, and that a query leaves out the cells that aren't in view.
- What a change costs. test/cost.stet compares times in a large map and a small one, in each order that the package returns, and for homes at even steps. test/chosen.stet does so for listings that were chosen to crowd each table, on a map with a random secret, and for their amendments. hash_table.tests counts the steps of searches, under many secrets.
- What filters cost. test/filtered.stet compares queries in a large map and a small one, and changes with and without kinds and prices. test/cheapest.stet compares the cheapest few homes with a click. test/taps.stet compares taps under narrow filters and wide ones, for new bubbles and old.
- What kinds and prices add to the memory. memory.tests counts the bytes that maps keep through random histories, and test/memory.stet does so for the costliest loads that are known. Those loads' peaks are measured by hand, with slow/peaks.sh.
- That calls return. Indexes and overflow are checked at run time, and so is that a query's corners are the right way round.

The tests compare the package with a plain list of homes, with and without a backlog, including at the poles and the antimeridian. That model has its own projection, and only follows the package's for a home within a thousandth of a millimeter of a row's border. test/fresh.stet compares the filtered markers of 50,000 homes with fresh maps of the matching ones. test/cheapest.stet checks the cheapest homes of such a map straight after changes, and then sorts a million. test/million.stet checks the counts, pins and flats of a million listings. test/readme.sh runs this page's examples. slow/projection.stet also checks that the projection keeps the latitudes in order.
