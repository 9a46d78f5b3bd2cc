// Checks the bytes that maps keep with kinds and prices, against the same maps without, and that
// they still give the right answers. slow/peaks.sh also counts what the allocator wastes.

import bytes
import clusters { ClusterMap, Filter, Marker, Viewport }
import ./support/answers { numbers_in }
import ./support/loads { Load }

const most_times_larger = 4

fn size_of(maps: List<ClusterMap>) -> Int { bytes.memory_size(maps) else panic("a map has a size") }

fn in_words(map: ClusterMap, marker: Marker) -> Text {
  match marker {
    :pin(listing) => "pin {listing.number}"
    :bubble(bubble) => {
      numbers = numbers_in(map, bubble)
      "{bubble.count} at {bubble.position} split at {bubble.splits_at else 0}: {numbers}"
    }
  }
}

fn check_shown(map: ClusterMap, viewport: Viewport, kinds: [Int], expected: Str) {
  markers = map.markers(viewport, zoom: 10, filter: Filter.new(kinds: kinds))
  shown = markers.map(marker => in_words(map, marker)).join(" and ")
  if shown != expected { panic("the kinds {kinds} show {shown}, and not {expected}") }
}

fn check_answers(load: Load, map: ClusterMap) {
  if load is :quarter_left | :half_left | :small_buildings and map.size() != 864_000 {
    panic("{load} leaves {map.size()} homes")
  }

  world = Viewport.world()
  match load {
    :quarter_left => check_shown(
      map,
      Viewport.from_degrees(-120.01, 29.99, -119.99, 30.01),
      [5],
      "9 at 30.0000666, -119.9996000 split at 15: [5, 69, 133, 197, 261, 325, 389, 453, 517]",
    )
    :lists_of_10 => {
      check_shown(map, world, [63], "pin 0")
      check_shown(map, world, [54, 55], "2 at 51.5008500, 0.0008500 split at 18: [8, 9]")
      check_shown(map, world, [1, 53], "")
    }
    :amended_lists => {
      check_shown(map, world, [1], "pin 0")
      check_shown(map, world, [63], "")
    }
    else => {}
  }
}

fn main() {
  var too_large = List<Load>()
  for load in Load.all {
    maps = load.maps(is_plain: false)
    check_answers(load, maps[0])
    (size, plain) = (size_of(maps), size_of(load.maps(is_plain: true)))
    Console.print("{load}: {size.with_commas()} bytes, against {plain.with_commas()}")
    if size > most_times_larger * plain { too_large.push(load) }
  }

  if not too_large.is_empty() {
    panic("kinds and prices take too much memory in {too_large}")
  }
}
