// Made-up traffic for a national property site.

import clusters { Listing, ListingNumber, Position, Viewport, Zoom }
import random { Rng }

const city_count = 200

// Where the homes are. The last two are there to show that nothing depends on the first.
pub type Spread = cities | world | one_spot

pub type Request =
  | add(ListingNumber, Position)
  | withdraw(ListingNumber)
  | correct(ListingNumber, Position)
  | look(Viewport, Zoom)
  | click(Viewport)

data City { center: Position, radius: F64 }

pub type Site {
  spread: Spread,
  rng: Rng,
  cities: List<City>,

  // A building's position is here once for each of its flats.
  flats: List<Position> = [],
  active: List<Listing> = [],
  listed_count: u64 = 0,
}

pub fn Site.new(listing_count: Int, spread: Spread) -> Site {
  var rng = random.new(1)
  cities = List.filled_by(city_count, rank => {
    City { center: in_the_country(edit rng), radius: 0.15 / F64(rank + 1).pow(0.3) }
  })

  var site = Site { spread, rng, cities }
  while site.flats.size <= listing_count * 27 / 100 {
    building = site.in_a_city()
    site.flats.grow_by(site.rng.between(2, site.rng.between(2, 200)), building)
  }

  site
}

pub fn Site.new_listing(edit self) -> Request {
  @listed_count += 1
  mixed = @listed_count *% 0x2545_f491_4f6c_dd1d
  home = Listing { number: mixed ^ (mixed >> 29), position: @new_position() }
  @active.push(home)
  :add(home.number, home.position)
}

// For every thousand changes, there are a hundred queries and one click.
pub fn Site.next_request(edit self) -> Request {
  if @active.is_empty() { return @new_listing() }
  at = @rng.below(@active.size)
  match @rng.below(1101) {
    0..=449 => @new_listing()
    450..=899 => :withdraw(@active.swap_remove(at).number)
    900..=999 => {
      @active[at].position = @nudged(@active[at].position)
      :correct(@active[at].number, @active[at].position)
    }
    1000..=1099 => {
      (viewport, zoom) = @screen_at(@active[at].position)
      :look(viewport, zoom)
    }
    else => {
      spot = if @spread is :cities { @a_flat() } else { @active[at].position }
      :click(screen_around(spot, 20, 0.0, 0.0))
    }
  }
}

pub fn Site.any_screen(edit self) -> (Viewport, Zoom) {
  at = @rng.below(@active.size)
  @screen_at(@active[at].position)
}

fn Site.screen_at(edit self, center: Position) -> (Viewport, Zoom) {
  zoom = if @rng.chance(0.8) { @rng.between(10, 16) } else { @rng.between(3, 20) }
  (width, height) = if @rng.chance(0.5) { (390.0, 844.0) } else { (1920.0, 1080.0) }
  (screen_around(center, zoom, width, height), zoom)
}

fn Site.new_position(edit self) -> Position {
  match @spread {
    :cities => match @rng.below(100) {
      0..=9 => in_the_country(edit @rng)
      10..=36 => @a_flat()
      else => @in_a_city()
    }
    :world => Position.from_degrees(178.0 * @rng.float() - 89.0, 358.0 * @rng.float() - 179.0)
    :one_spot => @cities[0].center
  }
}

fn Site.a_flat(edit self) -> Position { @flats[@rng.below(@flats.size)] }

// A city's size is inversely proportional to its rank.
fn Site.in_a_city(edit self) -> Position {
  City { center, radius } =
    @cities[F64(city_count + 1).pow(@rng.float()).to_int_clamped(1, city_count) - 1]
  Position.from_degrees(
    center.latitude() + 0.8 * radius * @rng.normal(),
    center.longitude() + radius * @rng.normal(),
  )
}

fn Site.nudged(edit self, position: Position) -> Position {
  Position.from_degrees(
    position.latitude() + 0.001 * (@rng.float() - 0.5),
    position.longitude() + 0.001 * (@rng.float() - 0.5),
  )
}

fn in_the_country(edit rng: Rng) -> Position {
  Position.from_degrees(26.0 + 22.0 * rng.float(), -123.0 + 52.0 * rng.float())
}

// The width and height are in pixels.
fn screen_around(center: Position, zoom: Zoom, width: F64, height: F64) -> Viewport {
  degrees_per_pixel = 360.0 / F64(256 << zoom)
  half_width = width / 2.0 * degrees_per_pixel
  half_height = height / 2.0 * degrees_per_pixel * center.latitude().to_radians().cos()
  Viewport.from_degrees(
    west: center.longitude() - half_width,
    south: center.latitude() - half_height,
    east: center.longitude() + half_width,
    north: center.latitude() + half_height,
  )
}
