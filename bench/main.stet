// Times the package as a property site would use it. The listings are added one at a time, and then
// twice as many changes are mixed with queries and clicks. A small load is repeated.
//
//   main [LISTINGS [MAX_ZOOM [cities | world | one_spot [SECRET [KINDS]]]]]
//
// With KINDS, every home has a price and one of that many kinds, which changes no answer. A few
// filtered searches are then timed too, and so are some bubbles' cheapest homes.
//
// The times go to standard error. Standard output sums up every answer, so two builds can be
// compared. README.md's costs are from `main` and `main 1000000 20 cities 12345 64`. With ten
// million listings, those peak at about 940 MB and 2.3 GB.

import clusters { ClusterMap, Filter, Marker, Position, Viewport, Zoom }
import ./site { Request, Site, Spread }

const full_load = 1_000_000

// The requests are made up in small batches, while the clock is stopped.
const batch_size = 1024

data BadArguments {}

BadArguments is Shown {
  fn text(self) -> Text {
    "usage: main [LISTINGS [MAX_ZOOM [cities | world | one_spot [SECRET [KINDS]]]]]"
  }
}

// The checksum doesn't depend on the order of a call's answers.
data Tally { markers: Int = 0, flats: Int = 0, checksum: u64 = 0 }

fn digest(number: u64, position: Position) -> u64 {
  (number +% u64.wrap(position.latitude_e7)) *% (u64.wrap(position.longitude_e7) | 1)
}

fn marker_digest(marker: Marker) -> u64 {
  match marker {
    :pin(listing) => digest(listing.number, listing.position)
    :bubble(bubble) =>
      digest(u64.wrap(bubble.count * 32 + (bubble.splits_at else 0)), bubble.position)
  }
}

// The numbers are well mixed, so they can choose the kinds and prices.
inline fn add(edit map: ClusterMap, number: u64, position: Position, kind_count: u64) {
  if kind_count == 0 { return map.add(number, position) }
  map.add(number, position, kind: 63 - Int(number % kind_count), price: (number >> 8) % 1_000_000)
}

fn serve(edit map: ClusterMap, request: Request, kind_count: u64, edit tally: Tally) {
  match request {
    :add(number, position) => add(edit map, number, position, kind_count)
    :withdraw(number) => tally.checksum +%= digest(number, map.withdraw(number) else panic("lost"))
    :correct(number, position) => {
      _ = map.withdraw(number)
      add(edit map, number, position, kind_count)
    }
    :look(viewport, zoom) => {
      markers = map.markers(viewport, zoom)
      tally.markers += markers.size
      for marker in markers { tally.checksum +%= marker_digest(marker) }
    }
    :click(spot) => if map.markers(spot, map.max_zoom) is [:bubble(bubble)] {
      flats = map.listings_in(bubble)
      tally.flats += flats.size
      for flat in flats { tally.checksum +%= digest(flat.number, flat.position) }
    }
  }
}

fn time<E>(
  edit map: ClusterMap,
  kind_count: u64,
  edit tally: Tally,
  count: Int,
  next: fn() -> Request fails E,
) -> Duration {
  var total = 0s
  for done in 0..count by batch_size {
    requests = List.filled_by(min(batch_size, count - done), _ => next())
    start = Clock.monotonic()
    for request in requests { serve(edit map, request, kind_count, edit tally) }
    total += Clock.monotonic() - start
  }

  total
}

fn time_searches(map: ClusterMap, edit site: Site) {
  screens = List.filled_by(1000, _ => site.any_screen())
  for (what, filter) in [
    ("2 kinds", Filter.new(kinds: [62, 63])),
    ("32 kinds", Filter.new(kinds: List.filled_by(32, at => 2 * at + 1))),
    ("a highest price", Filter.new(highest_price: 500_000)),
  ] {
    usual = average_time(map, screens, filter)
    whole = average_time(map, [(Viewport.world(), 5)], filter)
    Log.line("{what}: {usual} on an average screen, and {whole} for the world at zoom 5")
  }
}

fn average_time(map: ClusterMap, screens: [(Viewport, Zoom)], filter: Filter) -> Duration {
  start = Clock.monotonic()
  shown = screens.sum(((viewport, zoom)) => Int(map.markers(viewport, zoom, filter).size))
  if shown == 0 { Log.line("nothing matched") }
  (Clock.monotonic() - start) / screens.size
}

// Times the largest bubble at each of a few zooms.
fn time_cheapest(map: ClusterMap) {
  for zoom in [0, 7, 20] {
    largest = map.markers(Viewport.world(), zoom).max_by(marker => marker.count())
    some(:bubble(bubble)) = largest else continue
    click = best_time(() => map.listings_in(bubble).size)
    few = best_time(() => map.cheapest_in(bubble, 4).size)
    all = best_time(() => map.cheapest_in(bubble, bubble.count).size)
    Log.line("{bubble.count} homes: {click} for a click, {few} for the cheapest 4, {all} for all")
  }
}

fn best_time<E>(count_homes: fn() -> Int fails E) -> Duration {
  var best = 1h
  for _ in 0..5 {
    start = Clock.monotonic()
    if count_homes() == 0 { panic("a bubble has no homes") }
    best = min(best, Clock.monotonic() - start)
  }

  best
}

fn main() {
  args = Env.args()
  count = if args.size > 0 { args[0].to_int() else fail BadArguments {} } else { full_load }
  zoom = if args.size > 1 { args[1].to_int() else fail BadArguments {} } else { 20 }
  spread: Spread = if args.size > 2 {
    Spread.from_name(args[2]) else fail BadArguments {}
  } else {
    :cities
  }

  secret: u64 = if args.size > 3 { args[3].to_u64() else fail BadArguments {} } else { 0 }
  kind_count: u64 = if args.size > 4 { args[4].to_u64() else fail BadArguments {} } else { 0 }
  max_zoom = Zoom.of(zoom) else fail BadArguments {}
  if count < 1 or kind_count > 64 { fail BadArguments {} }

  var tally = Tally {}, cells = 0, adding = 0s, serving = 0s
  for _ in 0..full_load.ceil_div(count) {
    var site = Site.new(count, spread), map = ClusterMap.new(max_zoom, secret)
    adding += time(edit map, kind_count, edit tally, count, () => site.new_listing())
    serving += time(
      edit map,
      kind_count,
      edit tally,
      count * 2202 / 1000,
      () => site.next_request(),
    )
    cells = map.cell_count()
    if kind_count > 0 and count >= full_load {
      time_searches(map, edit site)
      time_cheapest(map)
    }
  }

  Console.print(
    "{cells} cells, {tally.markers} markers, {tally.flats} flats, checksum {tally.checksum}"
  )
  Log.line("adds {adding.ms()} ms, then the mix {serving.ms()} ms")
}
