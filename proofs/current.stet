// Why the markers allow for the backlog: each cell that it changes has its marker replaced.

part of current

proof fn a_step_changes_one_home(before: Homes, change: Change, after: Homes) {
  require is_step(before, change, after)
  claim if change.is_add {
    after.is_one_more_than(before, change.listing)
  } else {
    before.is_one_more_than(after, change.listing)
  }

  if change.is_add {} else { a_home_is_taken_away(before, change.listing) }
}

spec fn are_the_changed_keys(
  keys: [CellKey],
  before: Homes,
  now: Homes,
  window: Window,
  zoom: Int,
) -> Bool {
  (every b in 0..keys.size, a in 0..b { keys[a] != keys[b] })
    and (every key in keys { level(key) == zoom and window.has(key) })
    and every key: CellKey {
      if level(key) == zoom and window.has(key) and not keys.has(key) {
        now.totals(key) == before.totals(key)
      }
    }
}

// The cells that are done have their present markers, and the rest have their earlier ones.
spec fn are_updated(
  markers: [Marker],
  before: Homes,
  now: Homes,
  done: [CellKey],
  window: Window,
  zoom: Int,
) -> Bool {
  (every marker in markers {
    key = marker.cell_key(zoom, now.max_zoom)
    level(key) == zoom
      and window.has(key)
      and marker.shows(if done.has(key) { now.totals(key) } else { before.totals(key) })
  })
    and every key: CellKey {
      tally(markers, key, zoom, now.max_zoom) == Int(
        if done.has(key) {
          is_wanted(key, now, window, zoom)
        } else {
          is_wanted(key, before, window, zoom)
        }
      )
    }
}

proof fn a_marker_is_for_its_cell(marker: Marker, homes: Homes, key: CellKey) {
  require marker.shows(homes.totals(key)), if marker is :bubble(bubble) { bubble.key == key }
  claim marker.cell_key(level(key), homes.max_zoom) == key
}
