// The last few changes, which haven't reached the cells yet.
//
// In a large map a change waits for memory twice, for its tiles and then for its cells, and that
// takes far longer than the work itself. So each change asks for them ahead of time, and is applied
// a few changes later, when they've arrived. Everything that reads the cells allows for the
// backlog, so a caller can't tell that it's there.

import ./cell { Listing }
import ./grid { CellKey, Zoom }
import ./homes { Homes }
import ./locate { home_key, last_key_of }
import ./position { Position }
import ./pyramid { Pyramid, Route, keeps_routes }

pub data Change { listing: Listing, is_add: Bool }

// Only a listing that's there can be withdrawn.
pub spec fn Change.suits(self, homes: Homes) -> Bool { @is_add or homes.listings.has(@listing) }

pub spec fn Change.applied_to(self, homes: Homes) -> Homes {
  if @is_add { homes.plus(@listing) } else { homes.minus(@listing) }
}

// How many newer changes there are when one has its route traced, and when it's applied.
const trace_age = 2
const apply_age = 4

pub const max_backlog = apply_age + 1

const ring_size = 8

type Entry { change: Change, last_key: CellKey = 0, has_route: Bool = false, route: Route }

pub type Backlog {
  ring: [Entry; ring_size],

  // How many changes have ever got as far as each stage.
  pub readonly pushed: Size = 0,
  located: Size = 0,
  pub readonly applied: Size = 0,

  // The homes before each change that there has ever been, and then after the last.
  history: ProofOnly<List<Homes>>,
}

pub spec fn Backlog.homes_before(self, at: Int) -> Homes {
  @history.get(at) else Homes { max_zoom: 0 }
}

// The homes as they are now, to a caller.
pub spec fn Backlog.homes(self) -> Homes { @homes_before(@pushed) }

// Applying the waiting changes in order would take the pyramid's homes to the present ones.
pub spec fn Backlog.is_valid(self, pyramid: Pyramid) -> Bool {
  opaque

  claim if result {
    pyramid.is_valid() and @applied <= @pushed and identical(@homes_before(@applied), pyramid.homes)
  }

  @is_sound(pyramid) and @located - @applied <= apply_age
}

spec fn Backlog.is_sound(self, pyramid: Pyramid) -> Bool {
  pyramid.is_valid()
    and @applied <= @located <= @pushed <= @located + 1
    and @pushed - @applied <= max_backlog
    and @history.size == @pushed + 1
    and identical(@homes_before(@applied), pyramid.homes)
    and every at in @applied..@pushed { @is_recorded(at) and @is_prepared(at, pyramid) }
}

spec fn Backlog.is_recorded(self, at: Int) -> Bool {
  is_step(@homes_before(at), @entry(at).change, @homes_before(at + 1))
}

pub spec fn is_step(before: Homes, change: Change, after: Homes) -> Bool {
  opaque
  change.suits(before) and identical(after, change.applied_to(before))
}

// What has been worked out for a change so far is still right.
spec fn Backlog.is_prepared(self, at: Int, pyramid: Pyramid) -> Bool {
  Entry { change, last_key, has_route, route } = @entry(at)
  (at >= @located or last_key == home_key(change.listing.position, pyramid.max_zoom))
    and (not has_route or (at + trace_age < @located and route.fits(pyramid.cells, last_key)))
}

spec fn Backlog.has_room(self) -> Bool { @located == @pushed }

pub fn Backlog.new(pyramid: Pyramid) -> Backlog {
  claim if pyramid.is_valid() {
    result.is_valid(pyramid) and identical(result.homes(), pyramid.homes)
  }

  filler = Listing { number: 0, position: Position { latitude_e7: 0, longitude_e7: 0 } }
  entry = Entry { change: Change { listing: filler, is_add: false }, route: Route.new() }
  Backlog { ring: [entry; ring_size], history: proof_only([pyramid.homes]) }
}

// A change that's waiting, with the key of its cell at max_zoom.
pub inline fn Backlog.change_at(self, at: Int, pyramid: Pyramid) -> (Change, CellKey) {
  claim if @is_valid(pyramid) and @applied <= at < @pushed {
    is_step(@homes_before(at), result.0, @homes_before(at + 1))
      and result.1 == home_key(result.0.listing.position, pyramid.max_zoom)
  }

  Entry { change, last_key, .. } = @entry(at)
  (
    change,
    if at < @located { last_key } else { last_key_of(change.listing.position, pyramid.max_zoom) },
  )
}

// Visits the changes from the oldest on.
pub inline fn Backlog.for_each(self, pyramid: Pyramid, visit: fn(Change, CellKey)) {
  for at in @applied..@pushed {
    (change, last_key) = @change_at(at, pyramid)
    visit(change, last_key)
  }
}

// Takes a new change, and applies it at once unless it can wait.
pub inline fn Backlog.submit(
  edit self,
  change: Change,
  preview: Preview,
  edit pyramid: Pyramid,
  can_wait: Bool,
) {
  proved require @is_valid(pyramid) and preview.is_for(self, pyramid) and change.suits(@homes())
  claim @is_valid(pyramid) and identical(@homes(), change.applied_to((old self).homes()))
  claim pyramid.max_zoom == old pyramid.max_zoom

  @advance(preview, edit pyramid)
  @push(change, proof_only(pyramid))
  if not can_wait { @drain(edit pyramid) }
}

inline fn Backlog.push(edit self, change: Change, pyramid: ProofOnly<Pyramid>) {
  proved require @is_valid(pyramid) and @has_room() and change.suits(@homes())
  claim @is_valid(pyramid) and identical(@homes(), change.applied_to((old self).homes()))

  @history = proof_only(@history + [change.applied_to(@homes())])
  edit entry = @entry(@pushed)
  entry.change = change
  entry.has_route = false
  @pushed += 1
}

// What `advance` needs that can be worked out without an edit.
pub type Preview { route: Route, newest_key: CellKey = 0 }

pub spec fn Preview.is_for(self, backlog: Backlog, pyramid: Pyramid) -> Bool {
  opaque
  newest = backlog.pushed - 1
  backlog.has_room()
    or (@newest_key == home_key(backlog.entry(newest).change.listing.position, pyramid.max_zoom)
      and (newest - trace_age < backlog.applied
        or @route.fits(pyramid.cells, backlog.entry(newest - trace_age).last_key)))
}

// This also starts to fetch the memory that later steps will need.
pub simd fn Backlog.preview(self, pyramid: Pyramid) -> Preview {
  claim if @is_valid(pyramid) { result.is_for(self, pyramid) }

  var preview = Preview { route: Route.new() }
  if @located == @pushed { return preview }
  newest = @pushed - 1
  if newest - trace_age >= @applied {
    pyramid.trace(@entry(newest - trace_age).last_key, edit preview.route)
  }

  // This comes last, since a withdrawal's position may still be on its way from memory.
  preview.newest_key = last_key_of(@entry(newest).change.listing.position, pyramid.max_zoom)
  pyramid.prefetch_tiles(preview.newest_key)
  preview
}

// Takes each change a step further, if there's been a new one since the last call.
simd fn Backlog.advance(edit self, preview: Preview, edit pyramid: Pyramid) {
  proved require @is_valid(pyramid) and preview.is_for(self, pyramid)
  claim @is_valid(pyramid) and @has_room() and identical(@homes(), (old self).homes())
  claim pyramid.max_zoom == old pyramid.max_zoom

  if @located == @pushed { return }
  newest = @pushed - 1
  @entry(newest).last_key = preview.newest_key
  @located += 1
  if newest - trace_age >= @applied {
    edit entry = @entry(newest - trace_age)
    (entry.route, entry.has_route) = (preview.route, true)
  }

  if newest - apply_age >= @applied { @apply_oldest(edit pyramid) }
}

// Applies all of the changes now.
simd fn Backlog.drain(edit self, edit pyramid: Pyramid) {
  proved require @is_valid(pyramid)
  claim @is_valid(pyramid) and identical(@homes(), (old self).homes())
  claim pyramid.max_zoom == old pyramid.max_zoom

  if @located < @pushed {
    edit entry = @entry(@located)
    entry.last_key = last_key_of(entry.change.listing.position, pyramid.max_zoom)
    @located += 1
  }

  while @applied < @pushed { @apply_oldest(edit pyramid) }
}

inline fn Backlog.entry(self, at: Int) -> edit Entry { @ring[at & (ring_size - 1)] }

inline fn Backlog.apply_oldest(edit self, edit pyramid: Pyramid) {
  proved require @is_sound(pyramid) and @has_room() and @applied < @pushed
  claim @is_sound(pyramid)
    and @applied == old @applied + 1
    and pyramid.max_zoom == old pyramid.max_zoom
  claim @has_room() and @pushed == old @pushed and identical(@history, old @history)

  prove @is_recorded(@applied) and @is_prepared(@applied, pyramid)
  last_key = @entry(@applied).last_key
  changed_zoom = @entry(@applied).apply(edit pyramid)
  @applied += 1

  // Only the next two changes can have been traced.
  if changed_zoom is some(zoom) {
    @entry(@applied).drop_route_through(last_key, zoom, pyramid)
    @entry(@applied + 1).drop_route_through(last_key, zoom, pyramid)
  }

  prove every at in @applied..@pushed { @is_recorded(at) and @is_prepared(at, pyramid) }
}

inline fn Entry.apply(edit self, edit pyramid: Pyramid) -> Zoom? {
  proved require pyramid.is_valid()
    and @change.suits(pyramid.homes)
    and @last_key == pyramid.homes.key_of(@change.listing)
  proved require not @has_route or @route.fits(pyramid.cells, @last_key)
  claim pyramid.is_valid() and identical(pyramid.homes, (old @change).applied_to(old pyramid.homes))
  claim keeps_routes(pyramid.cells, old pyramid.cells, old @last_key, result)

  if not @has_route { pyramid.trace(@last_key, edit @route) }
  if @change.is_add {
    pyramid.add(@change.listing, @last_key, @route)
  } else {
    pyramid.remove(@change.listing, @last_key, @route)
  }
}

inline fn Entry.drop_route_through(edit self, last_key: CellKey, zoom: Zoom, pyramid: Pyramid) {
  @has_route &= not pyramid.share_a_tile(@last_key, last_key, zoom)
}
