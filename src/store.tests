import system { FakeDisk }
import ./grid { max_length }
import ./helpers/maps { open_map }

with Fs, Disk, FileInfo, FileControl = FakeDisk.new()

const largest_grid = Grid { width: max_length, height: max_length, tile_side: 2 }

fn commit_tiles(keys: [TileKey], cells: Tile, patches: [(PatchId, Patch?)] = []) {
  var map = open_map(:writing)
  for key in keys { map.write_tile(key, map.read_tile(key), cells) }
  graph = map.graph()
  summary = Report { number: 1, cleared: 0, grown: 0, forested: 0, events: [] }
  expect map.commit(graph, patches, Totals {}, summary) is :applied
}

fn stored_tiles(x: Int, y: Int, width: Int, height: Int) -> List<TileKey> {
  rect = largest_grid.rect(x, y, width, height) else panic("it's inside")
  open_map(:reading).tiles_in(largest_grid.tiles_under(rect))
}

test "only tiles with forest are stored, and they're found in a rectangle of any size" {
  create("map", largest_grid)
  (near, beside, far) = (tile_key(1, 1), tile_key(9, 1), tile_key(1, 1_000_000_000))
  cells = Tile.label(2, [true, false, false, true])
  commit_tiles([near, beside, far], cells)
  expect open_map(:reading).read_tile(far) == cells
  expect stored_tiles(0, 0, 4, 4) == [near]
  expect stored_tiles(0, 0, 4, max_length) == [near, far]

  commit_tiles([near, tile_key(5, 5)], Tile.bare(2))
  expect stored_tiles(0, 0, max_length, max_length) == [beside, far]
  map = open_map(:reading)
  expect map.read_tile(near) == Tile.bare(2) and map.tile_count() == 2
}

test "patches are stored by identity until they end" {
  create("map", largest_grid)
  patch = Patch { area: 3, marker: Cell { x: 1, y: 2 } }
  commit_tiles([], Tile.bare(2), [(9, patch), (4, patch), (6, patch)])
  commit_tiles([], Tile.bare(2), [(6, none)])
  map = open_map(:reading)
  var ids = List<Int>()
  map.each_patch((id, _) => ids.push(id))
  expect ids == [4, 9] and map.patch(4) == patch and map.patch(6) is none
}

test "a patch under a key that's no identity is called damage" {
  create("map", largest_grid)
  var map = open_map(:writing)
  stored = bytes.encode(Patch { area: 1, marker: Cell { x: 0, y: 0 } })
  map.root.patches.apply(edit map.pages, [Change { key: 0, value: stored }])
  expect map.each_patch((_, _) => {}) fails Damaged { detail: "a patch has no identity" }
}

// Loses count of the tiles, as a faulty update might.
pub fn miscount(edit map: Store) { map.root.tile_count += 1 }
