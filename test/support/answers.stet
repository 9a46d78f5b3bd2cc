// Ways to read a map's answers. Both the scripts and the .tests files use these.

import clusters { Bubble, ClusterMap, DetailedListing, Details, Listing, Marker }

// The markers have to be one bubble, with no pins.
pub fn only_bubble(markers: [Marker]) -> Bubble {
  [:bubble(bubble)] = markers else panic("there should be just one marker, which is a bubble")
  bubble
}

pub fn bubble_beside_pins(markers: [Marker]) -> Bubble {
  only_bubble(markers.filter(marker => marker is :bubble(_)))
}

// The homes that a marker stands for, in the order that a caller gets them.
pub fn listings_behind(map: ClusterMap, marker: Marker) -> List<Listing> {
  match marker {
    :pin(listing) => [listing]
    :bubble(bubble) => map.listings_in(bubble)
  }
}

pub fn numbers_in(map: ClusterMap, bubble: Bubble) -> List<u64> {
  map.listings_in(bubble).map(listing => listing.number).sorted()
}

pub fn cheapest_numbers(map: ClusterMap, bubble: Bubble, count: Int) -> List<u64> {
  map.cheapest_in(bubble, count).map(home => home.number)
}

pub fn by_number(listings: [Listing]) -> List<Listing> {
  listings.sorted_by(listing => listing.number)
}

pub fn listings_of(homes: [DetailedListing]) -> List<Listing> {
  homes.map(home => Listing { number: home.number, position: home.position })
}

pub fn details_of(home: DetailedListing) -> Details {
  Details { kind: home.kind, price: home.price }
}
