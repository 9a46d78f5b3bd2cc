# clusters
This Stet package groups the homes on a property map into markers. A crowded district is one numbered bubble, which splits into separate pins as the user zooms in. Each change updates every zoom level, so there's never an index to rebuild. Buyers can filter the map by kind of home and by price, and tap a bubble to see its cheapest homes.

## Using it
Add it to your program with `stet add PATH_TO_THIS_FOLDER local/clusters`. Then keep one map, tell it about each listing, and ask it for the markers on each screen.

```stet
import local/clusters { ClusterMap, Filter, Position, Viewport }

const house = 1
const flat = 2

fn main() {
  var map = ClusterMap.new(secret: Random.bytes(8).load_le64(0))
  map.add(101, Position.from_degrees(51.5362, -0.1033), kind: house, price: 450_000)
  map.add(102, Position.from_degrees(51.5390, -0.1010), kind: flat, price: 600_000)
  map.add(103, Position.from_degrees(51.5203, -0.0968), kind: house, price: 700_000)
  map.add(301, Position.from_degrees(51.4613, -0.3037), kind: flat, price: 380_000)
  map.add(302, Position.from_degrees(51.4620, -0.3030), kind: flat, price: 390_000)
  map.amend(102, kind: flat, price: 425_000)
  _ = map.withdraw(302)

  london = Viewport.from_degrees(west: -0.5, south: 51.3, east: 0.3, north: 51.7)
  filter = Filter.new(kinds: [house, flat], highest_price: 500_000)
  for marker in map.markers(london, zoom: 10, filter: filter) {
    match marker {
      :pin(listing) => Console.print("listing {listing.number} at {listing.position}")
      :bubble(bubble) => {
        Console.print("{bubble.count} homes around {bubble.position}")
        if bubble.splits_at is some(zoom) { Console.print("  which split at zoom {zoom}") }
        for home in map.cheapest_in(bubble, count: 3) { Console.print("  listing {home.number}") }
      }
    }
  }
}
```
```text
listing 301 at 51.4613000, -0.3037000
2 homes around 51.5376000, -0.1021500
  which split at zoom 15
  listing 102
  listing 101
```

| Call | What it does |
|-|-|
| `ClusterMap.new(max_zoom, secret)` | It makes an empty map. The last zoom is 20 unless you choose another, up to 29. |
| `add(number, position, kind, price)` | It adds a listing, and fails if that number is on the map. The kind is 0 and there's no price unless you give them. |
| `amend(number, kind, price)` | It replaces both the kind and the price, and fails if that number isn't on the map. To move a home, withdraw it and add it again. |
| `withdraw(number)` | It removes a listing and returns where it was, or none if it wasn't there. |
| `markers(viewport, zoom, filter)` | It returns a marker for each occupied cell in view, in no particular order. The filter may be left out. |
| `listings_in(bubble)` | It returns the homes that are in the bubble's cell and match its filter now, in no particular order. |
| `cheapest_in(bubble, count)` | It returns up to that many of those homes, cheapest first, with their kinds and prices. Homes with no price come last. |
| `position_of(number)`, `details_of(number)`, `size()`, `cell_count()` | They say what's on the map. |

Zooms are those of Web Mercator, and a cell is 64 pixels square. Numbers and prices are any u64, and a kind is from 0 to 63, with a meaning that you choose. `Filter.new` takes any of `kinds`, `lowest_price` and `highest_price`. Both limits are inclusive, and a home with no price matches only a filter that has neither. NOTES.md has the finer rules, and demo/main.stet is a longer example.

## Check a client's values
**A client's price, kind or zoom can panic unless you check it first.** Use `Price.of(n)` for any price, `Kind.of(n)` for a kind in `add` or `amend`, and `Zoom.of(n)` for a zoom. Each is none for a bad value, and you should then refuse the request. Don't pass the none on as a price, since that means no limit or no price.

Degrees, a filter's kinds and the count for `cheapest_in` need no check, since the call fails if one is bad.

```stet
import local/clusters { ClusterMap, Filter, Kind, Position, Price, Viewport }

type Refusal = bad_price(Int) | bad_kind(Int)

Refusal is Shown {
  fn text(self) -> Text {
    match self {
      :bad_price(n) => "{n} isn't a price"
      :bad_kind(n) => "{n} isn't a kind"
    }
  }
}

fn checked_price(n: Int) -> Price { Price.of(n) else fail Refusal.bad_price(n) }

fn checked_kind(n: Int) -> Kind { Kind.of(n) else fail Refusal.bad_kind(n) }

fn main() {
  var map = ClusterMap.new(secret: Random.bytes(8).load_le64(0))
  position = Position.from_degrees(51.5362, -0.1033)

  // These stand for whole numbers that clients sent.
  for (kind, price) in [(1, -1), (1, 450_000)] {
    map.add(101, position, checked_kind(kind), checked_price(price)) catch e {
      Console.print("add: {e}")
    }

    map.amend(101, checked_kind(kind), checked_price(price)) catch e { Console.print("amend: {e}") }

    filter = Filter.new(kinds: [kind], highest_price: checked_price(price)) catch e {
      Console.print("search: {e}")
      continue
    }

    Console.print("found {map.markers(Viewport.world(), zoom: 10, filter: filter).size}")
  }
}
```
```text
add: -1 isn't a price
amend: -1 isn't a price
search: -1 isn't a price
found 1
```

## Give each map a secret
**If other people choose the listings, draw a secret at random for each map,** as the examples do. It keeps them from choosing numbers, positions, kinds or prices that slow the map down. It changes only the order of results that have no particular order, and you needn't save it.

Someone who knows the secret can stall the map, though its answers stay right. A map that's given no secret has the secret 0, which everyone knows. The hash isn't cryptographic, so there's no promise against someone who learns the secret from timings or from the order of results.

## What it costs
These figures are for a million homes, most of them in cities, on one core of a virtual AMD EPYC. They come from bench/main.stet.

| Job | Cost |
|-|-|
| An add | 0.3 µs, or 1 µs with a kind and a price |
| A screen with no filter | A few µs |
| A screen filtered by 2 or by 32 kinds | 25 µs or 0.4 ms |
| A screen with a price limit | 3 ms, or 70 ms for the whole country |
| A tap on 200 homes or on 700,000 | 5 µs or 30 ms |
| Peak memory | 110 MB, or 270 MB with kinds and prices |

A price limit or a tap looks at every home in its cells, so a busy site may need to ration those. Now and then a change pauses while a table is resized, for up to about 20 ms. Small buildings far apart cost the most: a million flats in pairs all over the world take about 630 MB, and can pause for 0.2 s.

## What's proved
These rules are proved for any map and any secret, by the claims in clusters.stet, filter.stet and proved.stet. They're about calls that return, so they don't rule out a panic or an endless loop. Your program's first `stet prove` checks some of them again, which takes about a minute.

- A change does what the table above says, and alters no other listing. It's refused only for the reason given there, or because the map is full, and then it changes nothing.
- Adding and then withdrawing a listing, or amending one and amending it back, restores every cell's count and sums under any filter.
- Unless there's a price limit, `markers` returns exactly one marker for each cell in view that has a matching home. A pin has that home's exact number and position, and a bubble has its homes' count and mean position.
- With no filter, the counts of the whole world's markers add up to `size` at every zoom.
- A filter matches just the homes that meet all that was given. No pin or tap shows a home whose kind or price doesn't match.
- `cheapest_in` returns as many homes as you asked for, or all that `listings_in` lists, in order of price. Each is one of those, and none that's passed over is cheaper.

## What's only tested
The tests compare the package's answers with those of a plain list of homes, and time it on maps of up to a million. They alone cover these things:

- `listings_in` finds each of a cell's homes once, and no others. `cheapest_in` and price limits rely on that search.
- Under a price limit, the right markers come back, with the right counts and positions.
- A bubble splits at the zoom that it names, and `cell_count` is right.
- Degrees are turned into the right cells, and a viewport covers just the cells that it should. The proofs take both on trust.
- The secret doesn't change a split, a tap's homes or which homes win a tie on price.
- Time and memory stay within the limits in NOTES.md, even for listings that were chosen to slow the map down.
