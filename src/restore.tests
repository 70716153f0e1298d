import random
import system { FakeDisk }
import ./audit
import ./comparison
import ./edits
import ./grid { Cell, TileSide, tile_key }
import ./helpers/inputs { forest_in }
import ./helpers/maps { open_map, restore_to }
import ./model { Model }
import ./page
import ./store { Store }
import ./update

with Fs, Disk, FileInfo, FileControl = FakeDisk.new()

// A map on disk, with the model as it was after each update.
type Trial { grid: Grid, models: List<Model> }

fn Trial.new(width: Size, height: Size, tile_side: TileSide) -> Trial {
  grid = Grid { width, height, tile_side }
  store.create("map", grid)
  Trial { grid, models: [Model.new(width, height)] }
}

fn Trial.last(self) -> Size { @models.size - 1 }

fn Trial.forest(self, number: Size) -> List<Bool> { @models[number].ids.map(id => id != 0) }

fn Trial.observe(edit self, forest: [Bool]) {
  lines = List.filled_by(
    forest.size,
    at => "{if forest[at] { "grow" } else { "clear" }} {at % @grid.width} {at / @grid.width}",
  )
  _ = update.apply(open_map(:writing), edits.parse(@grid, lines.join("\n")))
  var next = @models[@last()]
  if next.update(forest) is not none { @models.push(next) }
}

// Returns each cell's patch, or 0 if it's cleared.
fn Trial.stored_ids(self) -> List<Int> {
  map = open_map(:reading)
  List.filled_by(
    @grid.width * @grid.height,
    at => View.latest(map).patch_at(Cell { x: at % @grid.width, y: at / @grid.width }) else 0,
  )
}

// Restores both, and compares their reports and cells.
fn Trial.restore(edit self, number: Size) {
  (before, printed, ids) = (@last(), restore_to(number), @stored_ids())
  var next = @models[before]
  expect printed == (next.restore(@models[number]) else "") and ids == next.ids

  // These don't rest on the model's rule: the cells are back, and no identity is used again.
  expect ids.map(id => id != 0) == @forest(number)
  expect ids.all(id => id == 0 or @models[before].ids.has(id) or id >= @models[before].next_id)

  map = open_map(:reading)
  audit.check(map)
  if printed == "" { return }
  @models.push(next)
  expect comparison.between(View.of(map, before), View.latest(map)).lines().cut('\n').1
    == printed.cut('\n').1
}

// Makes one row go through these states, restores the first, and shows each cell's patch.
fn back_to_first(rows: [Str]) -> Text {
  var trial = Trial.new(rows[0].size, 1, each(1, 2, 3, 64))
  for row in rows { trial.observe(forest_in(row)) }
  trial.restore(1)
  trial.stored_ids().map(id => if id == 0 { "." } else { "{id}" }).join("")
}

test "pieces that are joined again get the identity of the time, though another is larger" {
  expect back_to_first(["############", "######.#####", "#......#####"]) == "111111111111"
}

test "a split's largest piece keeps its identity from a smaller one that's home" {
  expect back_to_first(["######.#", "###.##.#", "#...##..", "#...####"]) == "333333.4"
}

test "a split's largest piece keeps the identity, though a smaller piece had it at the time" {
  expect back_to_first(["##.####", "##.....", "#######"]) == "33.1111"
}

test "a piece isn't home in one patch because its identity was another's" {
  expect back_to_first(["#.###..#", "##.##.##", "..#.####"]) == "5.444..6"
}

test "an identity that has merged or vanished doesn't come back" {
  expect back_to_first(["###.##", each("######", "###...")]) == "111.33"
}

test "a patch that was cleared and regrew keeps its new identity" {
  expect back_to_first(["##.#", "...#", each("##.#", "#..#")]) == "33.2"
}

test "an identity ends if the restore clears all of its cells" {
  expect back_to_first(["#...", "####", "...#"]) == "2..."
}

test "a restore works without the pages of the tiles that haven't changed since" {
  var trial = Trial.new(12, 1, 2)
  for row in ["############", "####.#######"] { trial.observe(forest_in(row)) }

  // The tiles were given pages 1 to 6, from the left. The clearing is in the third.
  for number in [1, 2, 4, 5, 6] { Fs.files["map/pages"][number * page.size] ^= 1 }
  expect trial.stored_ids() fails page.Damaged { .. }
  expect restore_to(1).contains("merged 1 2 -> 1\n")
  expect restore_to(2).contains("split 1 -> 1 3\n")
}

test "every restore agrees with the model, and can be taken back" (seed: u64) {
  set_time_limit(120s)
  var rng = random.new(seed)
  var trial = Trial.new(3 + rng.below(9), 1 + rng.below(6), 1 + rng.below(4))
  trial.observe(trial.forest(0).map(_ => rng.below(3) > 0))
  for _ in 0..3 {
    for _ in 0..=rng.below(3) {
      var forest = trial.forest(trial.last())
      for _ in 0..=rng.below(10) {
        at = rng.below(forest.size)
        forest[at] = not forest[at]
      }

      trial.observe(forest)
    }

    before = trial.last()
    trial.restore(rng.below(before + 1))
    if rng.below(2) == 0 { trial.restore(before) }
  }
}

// Fills some tiles with noise, in one update, and returns how each is stored. Such a tile is too
// large to share a page with another, and its bytes are like no other's.
fn fill_with_noise(edit rng: random.Rng, grid: Grid, keys: [TileKey]) -> List<List<u8>> {
  changes = keys.map(key => repaint(grid, key, List.filled_by(64 * 64, _ => rng.below(2) == 0)))
  _ = update.apply(open_map(:writing), changes)
  map = open_map(:reading)
  keys.map(key => map.read_tile(key).encode())
}

// Garbles every page that has the start of one of these, or if they're garbled, mends them.
fn garble_pages_with(tiles: [List<u8>]) {
  for start in 0..Fs.files["map/pages"].size by page.size {
    if tiles.any(cells => Fs.files["map/pages"][start..start + page.size].contains(cells[..32])) {
      Fs.files["map/pages"][start] ^= 1
    }
  }
}

test "a restore works without any cells, old or present, of the tiles that haven't changed" (
  seed: u64,
) {
  set_time_limit(120s)
  var rng = random.new(seed)
  grid = Grid { width: 256, height: 64, tile_side: 64 }
  store.create("map", grid)
  every_tile = List.filled_by(4, column => tile_key(column, 0))
  (when, last) = (2 + rng.below(2), 4)
  var versions = Map<TileKey, List<List<u8>>>(), touched = Set<TileKey>()
  for number in 1..=last {
    keys = if number == 1 {
      copy every_tile
    } else {
      Set.of([0, 1].map(_ => every_tile[rng.below(4)])).keys()
    }

    for at, cells in fill_with_noise(edit rng, grid, keys) {
      versions.get_or_insert(keys[at], []).push(cells)
    }

    if number > when { touched.extend(keys) }
  }

  untouched = every_tile.filter(key => not touched.has(key)).flat_map(key => copy versions[key])
  garble_pages_with(untouched)
  expect restore_to(when) != ""
  garble_pages_with(untouched)

  map = open_map(:reading)
  audit.check(map)
  expect comparison.between(View.of(map, when), View.latest(map))
    is comparison.Comparison { cleared: 0, grown: 0, .. }
}
