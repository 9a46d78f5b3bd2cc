// The last few changes, which haven't reached the cells yet.
//
// In a large map a change waits for memory twice, for its tiles and then for its cells, and that
// takes far longer than the work itself. So each change asks for them ahead of time, and is applied
// a few changes later, when they've arrived. Everything that reads the cells allows for the
// backlog, so a caller can't tell that it's there.

import ./cell { Listing }
import ./grid { CellKey, Zoom }
import ./locate { locate }
import ./position { Position }
import ./pyramid { Pyramid, Route }

pub data Change { listing: Listing, is_add: Bool }

// How many newer changes there are when one has its route traced, and when it's applied.
const trace_age = 2
const apply_age = 4

pub const max_backlog = apply_age + 1

const ring_size = 8

type Entry { change: Change, last_key: CellKey = 0, has_route: Bool = false, route: Route }

pub type Backlog {
  ring: [Entry; ring_size],

  // How many changes have ever got as far as each stage.
  pushed: Size = 0,
  located: Size = 0,
  applied: Size = 0,
}

pub fn Backlog.new() -> Backlog {
  filler = Listing { number: 0, position: Position { latitude_e7: 0, longitude_e7: 0 } }
  entry = Entry { change: Change { listing: filler, is_add: false }, route: Route.new() }
  Backlog { ring: [entry; ring_size] }
}

// Visits the changes from the oldest on, each with the key of its cell at max_zoom.
pub inline fn Backlog.for_each(self, max_zoom: Zoom, visit: fn(Change, CellKey)) {
  for at in @applied..@pushed {
    Entry { change, last_key, .. } = @entry(at)
    visit(change, if at < @located { last_key } else { locate(change.listing.position, max_zoom) })
  }
}

// There has to be a call of `advance` or `drain` between any two of these.
pub inline fn Backlog.push(edit self, change: Change) {
  edit entry = @entry(@pushed)
  entry.change = change
  entry.has_route = false
  @pushed += 1
}

// What `advance` needs that can be worked out without an edit.
pub type Preview { route: Route, newest_key: CellKey = 0 }

// This also starts to fetch the memory that later steps will need.
pub simd fn Backlog.preview(self, pyramid: Pyramid) -> Preview {
  var preview = Preview { route: Route.new() }
  if @located == @pushed { return preview }
  newest = @pushed - 1
  if newest - trace_age >= @applied {
    pyramid.trace(@entry(newest - trace_age).last_key, edit preview.route)
  }

  // This comes last, since a withdrawal's position may still be on its way from memory.
  preview.newest_key = locate(@entry(newest).change.listing.position, pyramid.max_zoom)
  pyramid.prefetch_tiles(preview.newest_key)
  preview
}

// Takes each change a step further, if there's been a new one since the last call.
pub simd fn Backlog.advance(edit self, preview: Preview, edit pyramid: Pyramid) {
  if @located == @pushed { return }
  newest = @pushed - 1
  @entry(newest).last_key = preview.newest_key
  @located += 1
  if newest - trace_age >= @applied {
    edit entry = @entry(newest - trace_age)
    (entry.route, entry.has_route) = (preview.route, true)
  }

  if newest - apply_age >= @applied { @apply_oldest(edit pyramid) }
}

// Applies all of the changes now.
pub simd fn Backlog.drain(edit self, edit pyramid: Pyramid) {
  if @located < @pushed { @locate_newest(pyramid.max_zoom) }
  while @applied < @pushed { @apply_oldest(edit pyramid) }
}

inline fn Backlog.entry(self, at: Int) -> edit Entry { @ring[at & (ring_size - 1)] }

inline fn Backlog.locate_newest(edit self, max_zoom: Zoom) {
  edit entry = @entry(@located)
  entry.last_key = locate(entry.change.listing.position, max_zoom)
  @located += 1
}

inline fn Entry.trace(edit self, pyramid: Pyramid) {
  pyramid.trace(@last_key, edit @route)
  @has_route = true
}

inline fn Backlog.apply_oldest(edit self, edit pyramid: Pyramid) {
  edit entry = @entry(@applied)
  if not entry.has_route { entry.trace(pyramid) }
  last_key = entry.last_key
  changed_zoom = if entry.change.is_add {
    pyramid.add(entry.change.listing, last_key, entry.route)
  } else {
    pyramid.remove(entry.change.listing, last_key, entry.route)
  }

  @applied += 1
  if changed_zoom is some(zoom) {
    for ahead in 0..apply_age - trace_age {
      edit later = @entry(@applied + ahead)
      later.has_route &= not pyramid.share_a_tile(later.last_key, last_key, zoom)
    }
  }
}
