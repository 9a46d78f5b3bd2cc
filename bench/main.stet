// Times the package on made-up listings, most of them crowded into cities. The argument is how
// many, and is a million if it's left out.

import clusters { ClusterMap, Position, Viewport, Zoom }
import random { Rng }

const city_count = 200
const query_count = 2000

data BadCount {}

BadCount is Shown {
  fn text(self) -> Text { "the argument has to be a number of listings, from 1 up" }
}

// One home in ten is in the country, and the first cities are the largest.
fn made_up_homes(count: Int, edit rng: Rng) -> List<Position> {
  cities = List.filled_by(city_count, _ => anywhere(edit rng))
  List.filled_by(count, _ => {
    if rng.chance(0.1) { return anywhere(edit rng) }
    city = cities[rng.below(rng.below(city_count) + 1)]
    Position.from_degrees(
      city.latitude() + 0.08 * rng.normal(),
      city.longitude() + 0.1 * rng.normal(),
    )
  })
}

fn anywhere(edit rng: Rng) -> Position {
  Position.from_degrees(26.0 + 22.0 * rng.float(), -123.0 + 52.0 * rng.float())
}

// About 1920 by 1080 pixels.
fn screen_around(center: Position, zoom: Zoom) -> Viewport {
  half_width = 960.0 * 360.0 / F64(256 << zoom)
  half_height = half_width * 9.0 / 16.0 * center.latitude().to_radians().cos()
  Viewport.from_degrees(
    west: center.longitude() - half_width,
    south: center.latitude() - half_height,
    east: center.longitude() + half_width,
    north: center.latitude() + half_height,
  )
}

fn report(name: Str, start: MonotonicTime, calls: Int, note: Str = "") {
  nanoseconds = (Clock.monotonic() - start).float_seconds() * 1e9 / F64(calls)
  Console.print("{name.pad_end(20)}{nanoseconds.to_fixed(0).pad_start(9)} ns  {note}".trim_end())
}

fn main() {
  count = if Env.args() is [argument, ..] {
    argument.to_int() else fail BadCount {}
  } else {
    1_000_000
  }

  if count < 1 { fail BadCount {} }

  var rng = random.new(1), map = ClusterMap.new()
  homes = made_up_homes(count, edit rng)

  // The slowest add is one that makes the table grow.
  var start = Clock.monotonic(), previous = start, slowest = 0s
  for number, home in homes {
    map.add(u64(number), home)
    now = Clock.monotonic()
    slowest = max(slowest, now - previous)
    previous = now
  }

  report("add", start, count, "{map.cell_count().with_commas()} cells, slowest {slowest.ms()} ms")

  for zoom in [4, 8, 12, 16, 20] {
    screens = List.filled_by(query_count, _ => screen_around(homes[rng.below(count)], zoom))
    var marker_count = 0
    start = Clock.monotonic()
    for screen in screens { marker_count += map.markers(screen, zoom).size }
    report("screen at zoom {zoom}", start, query_count, "{marker_count / query_count} markers")
  }

  var numbers = List.filled_by(count, number => u64(number))
  rng.shuffle(edit numbers)
  new_homes = made_up_homes(count, edit rng)
  start = Clock.monotonic()
  for index, number in numbers {
    _ = map.withdraw(number)
    map.add(number, new_homes[index])
  }

  report("withdraw and add", start, count)

  rng.shuffle(edit numbers)
  start = Clock.monotonic()
  for number in numbers { _ = map.withdraw(number) }
  report("withdraw", start, count, "{map.cell_count()} cells")
}
