// A program that uses the package. A buyer zooms in on London by clicking the largest bubble until
// it won't split, and then one of the flats that they found is sold.

import clusters { Bubble, ClusterMap, Marker, Position, Viewport, Zoom }

const homes: List<(u64, F64, F64)> = [
  (101, 51.5362, -0.1033),  // Two houses in Islington
  (102, 51.5390, -0.1010),
  (201, 51.5196, -0.0940),  // Two flats in one tower at the Barbican
  (202, 51.5196, -0.0940),
  (203, 51.5203, -0.0968),  // Their neighbor
  (301, 51.4613, -0.3037),  // Richmond
]

// Prints what a map would draw, and returns its largest bubble.
fn show(map: ClusterMap, viewport: Viewport, zoom: Zoom) -> Bubble? {
  Console.print("Zoom {zoom}")
  markers = map.markers(viewport, zoom).sorted_by(marker => -marker.position().latitude_e7)
  for marker in markers { Console.print("  {marker.position()}  {label(marker)}") }
  if markers.max_by(marker => marker.count()) is some(:bubble(bubble)) { bubble } else { none }
}

fn label(marker: Marker) -> Text {
  match marker {
    :pin(listing) => "listing {listing.number}"
    :bubble(bubble) => match bubble.splits_at {
      some(zoom) => "{bubble.count} homes, which split at zoom {zoom}"
      none => "{bubble.count} homes, which never split"
    }
  }
}

// A real map would take these edges from its screen.
fn viewport_around(center: Position, zoom: Zoom) -> Viewport {
  reach = 360.0 / F64(1 << zoom)
  Viewport.from_degrees(
    west: center.longitude() - reach,
    south: center.latitude() - reach / 2.0,
    east: center.longitude() + reach,
    north: center.latitude() + reach / 2.0,
  )
}

fn main() {
  var map = ClusterMap.new()
  for (number, latitude, longitude) in homes {
    map.add(number, Position.from_degrees(latitude, longitude))
  }

  var viewport = Viewport.world(), zoom: Zoom = 3
  while show(map, viewport, zoom) is some(bubble) {
    if bubble.splits_at is some(deeper) {
      zoom = deeper
      viewport = viewport_around(bubble.position, zoom)
    } else {
      numbers = map.listings_in(bubble).map(listing => listing.number).sorted()
      Console.print("The building has listings {numbers}. Listing {numbers[0]} is sold.")
      _ = map.withdraw(numbers[0])
    }
  }
}
