import system { FakeDisk }
import ./edits
import ./grid { Cell, Grid, tile_key }
import ./patch_graph { FragmentId, Graph }
import ./report { Report }
import ./update

with Fs, Disk, FileInfo, FileControl = FakeDisk.new()

// Patch 1 is the first four cells of a row, and patch 2 is the last.
fn sample() -> Store {
  grid = Grid { width: 6, height: 1, tile_side: 2 }
  store.create("map", grid)
  _ = update.apply(Store.open("map", :writing), edits.parse(grid, "grow 0 0 4 1\ngrow 5 0"))
  Store.open("map", :writing)
}

fn open_and_check() { check(Store.open("map", :reading)) }

// Commits what a faulty update might, and returns what the audit finds.
fn fault_after(take map: Store, take graph: Graph, patches: [(PatchId, Patch?)] = []) -> Text {
  totals = store.Totals { ..map.totals(), updates: 2 }
  _ = map.commit(graph, patches, totals, Report {
    number: 2,
    cleared: 0,
    grown: 0,
    forested: 5,
    events: [],
  })

  open_and_check() catch Damaged(damage) { return damage.detail }
  "nothing"
}

fn moved(map: Store, column: Int, patch: PatchId) -> Graph {
  var graph = map.graph()
  graph.load(map.pages, tile_key(column, 0))
  graph.assign(FragmentId { tile: tile_key(column, 0), number: 0 }, patch)
  graph
}

fn first_patch(area: Int, x: Int) -> (PatchId, Patch?) {
  (1, Patch { area, marker: Cell { x, y: 0 } })
}

test "a sound map passes" {
  map = sample()
  expect fault_after(map, map.graph()) == "nothing"
}

test "a wrong area or marker is found" {
  map = sample()
  wrong = each(first_patch(5, 0), first_patch(4, 5))
  expect fault_after(map, map.graph(), [wrong]) == "patch 1 doesn't match its cells"
}

test "a missed split is found" {
  map = sample()
  expect fault_after(map, moved(map, 2, 1), [first_patch(5, 0), (2, none)])
    == "a patch isn't connected"
}

test "a missed merger is found" {
  map = sample()
  expect fault_after(map, moved(map, 1, 2)) == "forest connects two patches"
}

test "cells that changed without their outline are found" {
  var map = sample()
  map.write_tile(tile_key(1, 0), Tile.label(2, [true, false, false, false]))
  expect fault_after(map, map.graph()) == "the tile at 2 0 doesn't match its outline"
}

test "damage to any page is found" {
  _ = sample()
  number = each(0..8)
  Fs.files["map/pages"][number * page.size + 100] ^= 1
  expect open_and_check() fails Damaged { .. }
}
