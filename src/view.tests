import random
import system { FakeDisk }
import ./audit
import ./helpers/inputs { scattered_edits }
import ./helpers/maps { apply_lines, create_map, open_map }

with Fs, Disk, FileInfo, FileControl = FakeDisk.new()

// All that a map says of itself.
data Answers {
  totals: Totals,
  listed: List<(PatchId, Patch)> = [],
  by_identity: List<Patch?>,
  tiles: List<TileKey>,
  cells: List<List<PatchId?>>,
}

const side = 12
const last_asked_id = 40

fn every_tile(grid: Grid) -> List<TileKey> {
  count = side.ceil_div(grid.tile_side)
  List.filled_by(count * count, at => tile_key(at % count, at / count))
}

// This leaves out the first column of tiles.
const span = TileSpan { left: 1, top: 0, right: side, bottom: side }

// Asks the store itself, which knows nothing of the past. This mustn't go through a View, or share
// code with `answers_of`, since it's what views are checked against.
fn answers_today() -> Answers {
  map = open_map(:reading)
  var answers = Answers {
    totals: map.totals(),
    by_identity: List.filled_by(last_asked_id, at => map.patch(at + 1)),
    tiles: map.tiles_in(span),
    cells: every_tile(map.grid()).map(key => map.cell_patches(key)),
  }

  map.each_patch((id, patch) => answers.listed.push((id, patch)))
  answers
}

fn answers_of(view: View) -> Answers {
  var answers = Answers {
    totals: view.totals,
    by_identity: List.filled_by(last_asked_id, at => view.patch(at + 1)),
    tiles: view.tiles_in(span),
    cells: every_tile(view.grid()).map(key => view.cell_patches(key)),
  }

  view.each_patch((id, patch) => answers.listed.push((id, patch)))
  answers
}

test "a view of each update says what the map said at the time" (seed: u64) {
  set_time_limit(120s)
  var rng = random.new(seed)
  create_map(side, side, 2 + rng.below(5))
  var said = Map.of_pairs([(0, answers_today())])
  for round in 0..8 {
    count = if round == 0 { 100 } else { 1 + rng.below(12) }
    _ = apply_lines(scattered_edits(edit rng, side, count, usual_reach: 2))
    answers = answers_today()
    said[answers.totals.updates] = answers
  }

  map = open_map(:reading)
  audit.check(map)
  for number, answers in said { expect answers_of(View.of(map, number)) == answers }
}

test "a tile that changes in every update has all of its past, in a tree of its own" {
  create_map(side, side, 64)
  var rng = random.new(1), said = Map<Int, Answers>()
  for _ in 0..40 {
    _ = apply_lines(scattered_edits(edit rng, side, 6, usual_reach: 2))
    answers = answers_today()
    said[answers.totals.updates] = answers
  }

  map = open_map(:reading)
  audit.check(map)
  for number, answers in said { expect answers_of(View.of(map, number)) == answers }
}

test "a past whose cells and identities disagree is called damage" {
  create_map(side, side, 4)
  _ = apply_lines("grow 0 0\ngrow 2 0")
  _ = apply_lines("clear 2 0")
  map = open_map(:reading)
  view = View { ..View.of(map, 1), past: Past { ..map.past(), identities: Archive {} } }
  expect view.cell_patches(0) fails Damaged { detail: "the tile at 0 0 doesn't match its past" }
}
