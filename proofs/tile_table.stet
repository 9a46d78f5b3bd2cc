// Why a change to one tile's cells leaves the other cells alone: no two runs ever overlap.

part of tile_table

// A stretch of the list of cells.
spec data Run { start: Int, size: Int }

spec fn run_of(tile: Tile) -> Run { Run { start: tile.start, size: rank(tile.occupied, 16) } }

spec fn no_run() -> Run { Run { start: 0, size: 0 } }

spec fn Run.has(self, place: Int) -> Bool { @start <= place < @start + @size }

spec fn Run.is_within(self, size: Int) -> Bool {
  @size <= 0 or (0 <= @start and @start + @size <= size)
}

spec fn are_apart(a: Run, b: Run) -> Bool {
  a.size <= 0 or b.size <= 0 or a.start + a.size <= b.start or b.start + b.size <= a.start
}

spec fn Runs.is_valid(self) -> Bool {
  opaque
  (every size in 0..@gaps.size, at in 0..@gaps[size].size {
    Run { start: @gaps[size][at], size }.is_within(@cells.size)
  })
    and every size in 0..@gaps.size, at in 0..@gaps[size].size, other_size in 0..@gaps.size, other in 0..@gaps[other_size].size {
      (size == other_size and at == other)
        or are_apart(
          Run { start: @gaps[size][at], size },
          Run { start: @gaps[other_size][other], size: other_size },
        )
    }
}

spec fn Runs.is_taken(self, run: Run) -> Bool {
  opaque

  claim if result { run.is_within(@cells.size) }
  claim if run.size <= 0 { result }

  run.is_within(@cells.size) and every size in 0..@gaps.size, at in 0..@gaps[size].size {
    are_apart(run, Run { start: @gaps[size][at], size })
  }
}

// One run was given up and another was taken, and the rest are as they were.
spec fn Runs.has_swapped(self, earlier: Runs, given_up: Run, taken: Run) -> Bool {
  @is_valid()
    and @is_taken(taken)
    and (every run: Run {
      if earlier.is_taken(run) and are_apart(run, given_up) {
        @is_taken(run) and are_apart(run, taken)
      }
    })
    and every place in 0..earlier.cells.size {
      taken.has(place) or @cells.get(place) == earlier.cells[place]
    }
}

proof fn writes_keep_the_runs(earlier: Runs, now: Runs) {
  require identical(now.gaps, earlier.gaps), now.cells.size == earlier.cells.size
  claim now.is_valid() == earlier.is_valid()
  claim every run: Run { now.is_taken(run) == earlier.is_taken(run) }
}

spec fn tile_in(tiles: HashTable<Tile>, key: TileKey) -> Tile { tiles.lookup(key) else Tile {} }

spec fn is_sound(tile: Tile) -> Bool {
  every spot in 0..16 {
    if has_spot(tile.crowded, spot) { has_spot(tile.occupied, spot) }
  }
}

spec fn has_sound_tiles(tiles: HashTable<Tile>) -> Bool {
  tiles.is_valid()
    and tiles.lookup(0) is none
    and every key: TileKey { is_sound(tile_in(tiles, key)) }
}

// What a tile's bits say about a cell.
pub proof fn tiles_describe_cells(table: TileTable, key: CellKey) {
  claim (table.stored(key) is not none) == table.has(key)
  claim if table.is_valid() and table.is_crowded(key) { table.has(key) }
  claim table.is_crowded(key) == has_spot(table.tile_at(tile_of(key)).crowded, spot_of(key))
}

proof fn cells_have_their_own_places(table: TileTable, a: CellKey, b: CellKey) {
  require table.is_valid()
  claim if a != b and table.has(a) and table.has(b) { table.place_of(a) != table.place_of(b) }

  ranks_rise(table.tile_at(tile_of(a)).occupied, spot_of(a), 16)
  ranks_rise(
    table.tile_at(tile_of(a)).occupied,
    min(spot_of(a), spot_of(b)),
    max(spot_of(a), spot_of(b)),
  )
}

proof fn empty_cells_are_empty_spots(table: TileTable, first: CellKey, last: CellKey) {
  require tile_of(first) == tile_of(last)
  require every key: CellKey {
    if first <= key <= last { table.stored(key) is none }
  }

  claim every spot in spot_of(first)..spot_of(last) + 1 {
    not has_spot(table.tile_at(tile_of(first)).occupied, spot)
  } by {
    tiles_describe_cells(table, u64(16 * tile_of(first) + spot))
  }
}

proof fn ranks_around_a_block(whole: Spots, block: Spots, kept: Spots, first: Int, last: Int) {
  require is_union(whole, block, kept), is_block(block, kept, first, last)
  claim rank(whole, first) == rank(kept, first)
    and rank(whole, 16) == rank(kept, 16) + rank(block, 16)
  claim every spot in 0..16 {
    if has_spot(kept, spot) {
      rank(kept, spot) < rank(kept, 16)
        and rank(whole, spot)
          == rank(kept, spot)
            + if rank(kept, spot) < rank(kept, first) { 0 } else { rank(block, 16) }
    }
  } by {
    a_block_shifts_ranks(whole, block, kept, first, last, spot)
    ranks_rise(kept, spot, 16)
  }

  a_block_shifts_ranks(whole, block, kept, first, last, 16)
}

proof fn ranks_of_a_pair(spots: Spots, first: Int, last: Int) {
  require 0 <= first <= last, has_spot(spots, first)
  require every spot in first + 1..last { not has_spot(spots, spot) }
  claim rank(spots, last) == rank(spots, first) + Int(first < last)
  decreases last

  if first < last { ranks_of_a_pair(spots, first, last - 1) }
}

proof fn one_tile_moved(earlier: TileTable, now: TileTable, key: TileKey) {
  require earlier.is_valid(), now.tiles.follows(earlier.tiles, key, now.tiles.lookup(key))
  require now.tiles.lookup(0) is none, is_sound(now.tile_at(key))
  require now.runs.has_swapped(earlier.runs, run_of(earlier.tile_at(key)), run_of(now.tile_at(key)))
  claim now.is_valid() and now.keeps_tiles_but(earlier, key)
  claim every cell: CellKey { tile_of(cell) == key or now.keeps_cell(earlier, cell) } by {
    ranks_rise(earlier.tile_at(tile_of(cell)).occupied, spot_of(cell), 16)
  }

  prove every other: TileKey {
    other == key
      or (now.runs.is_taken(run_of(earlier.tile_at(other)))
        and are_apart(run_of(earlier.tile_at(other)), run_of(now.tile_at(key))))
  }
}

spec fn keeps_bits(now: Tile, earlier: Tile, spot: Int) -> Bool {
  has_spot(now.occupied, spot) == has_spot(earlier.occupied, spot)
    and has_spot(now.crowded, spot) == has_spot(earlier.crowded, spot)
}

// The cells at these spots of a tile went with it to its new run.
spec fn keeps_spots(now: TileTable, earlier: TileTable, key: TileKey, kept: Spots) -> Bool {
  (before, after) = (earlier.tile_at(key), now.tile_at(key))
  every spot in 0..16 {
    if has_spot(kept, spot) {
      now.runs.cells.get(after.start + rank(after.occupied, spot))
        == earlier.runs.cells.get(before.start + rank(before.occupied, spot))
    }
  }
}

proof fn spots_describe_cells(now: TileTable, earlier: TileTable, key: TileKey, kept: Spots) {
  require keeps_spots(now, earlier, key, kept)
  claim every cell: CellKey {
    if tile_of(cell) == key
        and keeps_bits(now.tile_at(key), earlier.tile_at(key), spot_of(cell))
        and (has_spot(kept, spot_of(cell)) or not now.has(cell)) {
      now.keeps_cell(earlier, cell)
    }
  }
}

// The tiles that are done have their cells in the new list, and the rest are as they were.
spec fn is_packing(
  earlier: TileTable,
  tiles: HashTable<Tile>,
  packed: [Cell],
  done: [TileKey],
) -> Bool {
  opaque
  tiles.is_valid()
    and tiles.lookup(0) is none
    and (every key: TileKey {
      if done.has(key) {
        is_packed(earlier.tile_at(key), earlier.runs.cells, tile_in(tiles, key), packed)
      } else {
        tiles.lookup(key) == earlier.tiles.lookup(key)
      }
    })
    and every a: TileKey, b: TileKey {
      if a != b and done.has(a) and done.has(b) {
        are_apart(run_of(tile_in(tiles, a)), run_of(tile_in(tiles, b)))
      }
    }
}

spec fn is_packed(before: Tile, cells: [Cell], now: Tile, packed: [Cell]) -> Bool {
  now.occupied == before.occupied
    and now.crowded == before.crowded
    and run_of(now).is_within(packed.size)
    and every at in 0..run_of(now).size {
      packed.get(now.start + at) == cells.get(before.start + at)
    }
}

proof fn a_key_comes_once(keys: [TileKey], at: Int) {
  require 0 <= at < keys.size, keys.count_of(keys[at]) <= 1
  claim not keys[..at].has(keys[at]) and keys[..at + 1] == keys[..at] + [keys[at]]
}

proof fn packing_keeps_the_cells(earlier: TileTable, now: TileTable, keys: [TileKey]) {
  require earlier.is_valid(),
    is_packing(earlier, now.tiles, now.runs.cells, keys),
    now.runs.is_valid()
  require every run: Run { now.runs.is_taken(run) == run.is_within(now.runs.cells.size) }
  require every key: TileKey {
    keys.count_of(key) == Int(key != 0 and earlier.tiles.lookup(key) is not none)
  }

  claim now.is_valid()
  claim every key: CellKey { now.keeps_cell(earlier, key) } by {
    ranks_rise(earlier.tile_at(tile_of(key)).occupied, spot_of(key), 16)
  }

  zero_is_no_spots()
  prove every key: TileKey {
    keys.has(key) or (earlier.tiles.lookup(key) is none and now.tiles.lookup(key) is none)
  }
}
