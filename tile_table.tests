import random
import ./cell { Listing }
import ./position { Position }

fn cell_with(count: Int, number: u64) -> Cell {
  var cell = Cell.empty()
  for _ in 0..count {
    cell.add(Listing { number, position: Position { latitude_e7: 1, longitude_e7: i32(number) } })
  }

  cell
}

fn agrees(table: TileTable, plain: Map<CellKey, Cell>) -> Bool {
  var stored = 0, tile_count = 0
  table.tiles.for_each((_, tile) => {
    stored += tile.size()
    tile_count += 1
  })

  stored == plain.size
    and stored == table.runs.cells.size - table.runs.cells_in_gaps
    and tile_count == Set.of(plain.map((key, _) => tile_of(key))).size
    and plain.all((key, cell) => {
      table.get(key) == cell and table.tile(tile_of(key)).is_crowded(key) == (cell.count > 1)
    })
}

test "the table agrees with a Map of cells" (seed: u32) {
  var rng = random.new(seed), table = TileTable.new(Hash.new(0)), plain = Map<CellKey, Cell>()
  for step in 0..150 {
    key = u64(rng.between(16, 63))
    cell = cell_with(rng.between(1, 2), u64(step))
    if plain.all((other, _) => other >> 2 != key >> 2) and rng.chance(0.5) {
      sibling = key ^ u64(rng.between(1, 3))
      plain[key] = cell_with(1, key)
      plain[sibling] = cell_with(1, sibling)
      table.insert_pair(key, plain[key], sibling, plain[sibling])
    } else if not plain.has(key) {
      expect table.get(key) is none
      table.insert(key, cell)
      plain[key] = cell
    } else if rng.chance(0.2) {
      table.remove_with_siblings(key)
      plain.retain((other, _) => other >> 2 != key >> 2)
    } else if rng.chance(0.5) {
      table.remove(key)
      plain.swap_remove(key)
    } else {
      plain[key] = cell_with(3 - plain[key].count, key)
      table.set_cell(proof_only(key), table.tile(tile_of(key)).place_of(spot_of(key)), plain[key])
      table.toggle_crowded(key)
    }

    expect agrees(table, plain)
  }
}

// No run ever fits an earlier one's gap, since all of the tiles grow and shrink in step.
test "gaps are closed, and the memory is given back" {
  var table = TileTable.new(Hash.new(0)), plain = Map<CellKey, Cell>()
  for is_adding in [true, false] {
    for spot in 0..16 {
      for tile in 1..=200 {
        key = u64(tile * 16 + spot)
        if is_adding {
          plain[key] = cell_with(1, key)
          table.insert(key, plain[key])
        } else {
          plain.swap_remove(key)
          table.remove(key)
        }

        table.tidy()
        expect table.runs.cells.size <= plain.size * 3 / 2 + 2 * tolerated_gaps
      }

      expect agrees(table, plain)
    }
  }
}

test "a steady turnover needs no more memory" {
  var table = TileTable.new(Hash.new(0))
  for tile in 1..5000 {
    table.insert(u64(tile + 20) * 16, cell_with(1, 7))
    if tile > 20 { table.remove(u64(tile) * 16) }
  }

  expect table.runs.cells.size == 21
}
