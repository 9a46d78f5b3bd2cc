// Checks that listings which were chosen to crowd a map's tables cost about what ordinary ones do,
// on a map with a secret. Times are only compared with each other.
//
// There's an attack on each kind of table: the listings' positions, the tiles, the buildings that
// have rosters, and a building's roster. Amending the chosen numbers attacks the tables of kinds
// and prices too.

import random { Rng }
import ../clusters { ClusterMap, Details, Filter, Listing, Position, Viewport }
import ../hash { Hash }
import ../locate { locate }
import ../tile { tile_of }
import ./support/timing { check_timing, time }

const home_count = 200_000
const most_times_slower = 3
const tries = 5

// What anyone who has the source can work out.
const known_hash = Hash.new(0)

data Cost {
  adds: Duration,
  query: Duration,
  clicks: Duration,
  amendments: Duration,
  withdrawals: Duration,
}

fn mixed_details(at: Int) -> Details { Details { kind: at % 64, price: u64(at) } }

fn cost_of(homes: [Listing], secret: u64?, details: fn(Int) -> Details) -> Cost {
  var map = if secret is some(given) { ClusterMap.new(secret: given) } else { ClusterMap.new() }
  Cost {
    adds: time(() => {
      for home in homes { map.add(home.number, home.position) }
    }),
    query: time(() => {
      shown = map.markers(Viewport.world(), 20).sum(marker => Int(marker.count()))
      if shown != homes.size { panic("the query shows {shown} homes") }
    }),
    clicks: time(() => {
      listed = map.markers(Viewport.world(), 12).sum(marker => match marker {
        :pin(_) => 1
        :bubble(bubble) => map.listings_in(bubble).size
      })

      if listed != homes.size { panic("the clicks list {listed} homes") }
    }),
    amendments: time(() => {
      for at, home in homes { map.amend(home.number, details(at).kind, details(at).price) }
      priced = map.markers(Viewport.world(), 0, Filter.new(lowest_price: 0))
      if priced.sum(marker => Int(marker.count())) != homes.size { panic("a price is missing") }
      for home in homes { map.amend(home.number, kind: 0, price: none) }
    }),
    withdrawals: time(() => {
      for home in homes { _ = map.withdraw(home.number) }
    }),
  }
}

fn Cost.is_near(self, usual: Cost) -> Bool {
  @adds <= usual.adds * most_times_slower
    and @query <= usual.query * most_times_slower
    and @clicks <= usual.clicks * most_times_slower
    and @amendments <= usual.amendments * most_times_slower
    and @withdrawals <= usual.withdrawals * most_times_slower
}

// Every try has the same secret, so that a poor one isn't let off.
fn check(what: Str, chosen: [Listing], ordinary: [Listing], details: fn(Int) -> Details) {
  secret = Random.bytes(8).load_le64(0)
  Console.print("{what}, with the secret {secret}:")
  check_timing(tries, "{what} are too slow", () => {
    (cost, usual) = (cost_of(chosen, secret, details), cost_of(ordinary, secret, mixed_details))
    Console.print("  {cost}, against {usual}")
    cost.is_near(usual)
  })
}

// An attack shows nothing unless it works on a map that has no secret. A share of it is enough.
fn check_attack(what: Str, chosen: [Listing], ordinary: [Listing]) {
  check(what, chosen, ordinary, mixed_details)
  share = home_count / 10
  check_timing(tries, "{what} don't crowd a map that has no secret", () => {
    cost = cost_of(chosen[..share], none, mixed_details)
    usual = cost_of(ordinary[..share], none, mixed_details)
    cost.adds > usual.adds * most_times_slower
  })
}

fn anywhere(edit rng: Rng) -> Position { Position.from_degrees(51.0 + rng.float(), rng.float()) }

fn listings(numbers: [u64], positions: [Position]) -> List<Listing> {
  List.filled_by(home_count, at => Listing { number: numbers[at], position: positions[at] })
}

// Whether a key with this hash belongs in the first 64th of a table.
fn is_crowding(hash: u64) -> Bool { hash >> 58 == 0 }

// The hash that numbers had in a version with no secrets.
fn unseeded_hash(number: u64) -> u64 {
  mixed = number *% 0x9e37_79b9_7f4a_7c15
  (mixed ^ (mixed >> 32)) *% 0xd6e8_feb8_6659_fd93
}

fn first_numbers(is_wanted: fn(u64) -> Bool) -> List<u64> {
  var numbers = List<u64>(), number: u64 = 1
  while numbers.size < home_count {
    if is_wanted(number) { numbers.push(number) }
    number += 1
  }

  numbers
}

// Next-door neighbors who only part at zoom 20, so that their tile there has to be stored.
fn neighbors_in_crowding_tiles(edit rng: Rng) -> List<Position> {
  var positions = List<Position>()
  while positions.size < home_count {
    home = anywhere(edit rng)
    key = locate(home, 20)
    if not is_crowding(known_hash.of(tile_of(key))) { continue }
    neighbor = Position { ..home, longitude_e7: home.longitude_e7 + 858 }
    if locate(neighbor, 20) == key ^ 1 { positions.extend([home, neighbor]) }
  }

  positions
}

// Each building has the same number of flats, which are listed one after another.
fn flats(per_building: Int, edit rng: Rng, is_wanted: fn(Position) -> Bool) -> List<Position> {
  var positions = List<Position>()
  while positions.size < home_count {
    building = anywhere(edit rng)
    if is_wanted(building) { positions.grow_by(per_building, building) }
  }

  positions
}

fn main() {
  var rng = random.new(1)
  numbers = first_numbers(_ => true)
  scattered = List.filled_by(home_count, _ => anywhere(edit rng))
  ordinary = listings(numbers, scattered)

  reported = first_numbers(number => is_crowding(unseeded_hash(number)))
  if reported[..5] != [156, 200, 235, 242, 290] or reported.last() != 12_781_551 {
    panic("these aren't the numbers that were reported")
  }

  check("the reported numbers", listings(reported, scattered), ordinary, mixed_details)

  chosen = first_numbers(number => is_crowding(known_hash.of(number)))
  check_attack("chosen numbers", listings(chosen, scattered), ordinary)

  check("homes of one kind and price", ordinary, ordinary, _ => Details { kind: 63, price: 0 })
  check("chosen prices", ordinary, ordinary, at => Details { kind: 1, price: chosen[at] })

  neighbors = neighbors_in_crowding_tiles(edit rng)
  check_attack("chosen positions", listings(numbers, neighbors), ordinary)

  buildings = flats(2, edit rng, building => is_crowding(known_hash.of(locate(building, 20))))
  any_buildings = flats(2, edit rng, _ => true)
  check_attack("chosen buildings", listings(numbers, buildings), listings(numbers, any_buildings))

  // Each is a small enough share of the map that a click reads its roster.
  towers = flats(home_count / 10, edit rng, _ => true)
  check_attack("chosen numbers in towers", listings(chosen, towers), listings(numbers, towers))
}
