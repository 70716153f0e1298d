import random
import system { FakeDisk }
import ./audit
import ./comparison
import ./grid { tile_key }
import ./helpers/inputs { flip_some }
import ./helpers/maps { apply_edits, create_map, garble, open_map, restore_to }
import ./helpers/trial { Trial }
import ./page

with Fs, Disk, FileInfo, FileControl = FakeDisk.new()

// Makes one row go through these states, restores the first, and shows each cell's patch.
fn back_to_first(rows: [Str]) -> Text {
  var trial = Trial.new(rows[0].size, 1, each(1, 2, 3, 64))
  for row in rows { _ = trial.draw(row) }
  trial.restore(1)
  trial.stored_ids().map(id => if id == 0 { "." } else { "{id}" }).join("")
}

test "pieces that are joined again get the identity of the time, though another is larger" {
  expect back_to_first(["############", "######.#####", "#......#####"]) == "111111111111"
}

test "a split's largest piece keeps its identity from a smaller one that's home" {
  expect back_to_first(["######.#", "###.##.#", "#...##..", "#...####"]) == "333333.4"
}

test "a split's largest piece keeps the identity, though a smaller piece had it at the time" {
  expect back_to_first(["##.####", "##.....", "#######"]) == "33.1111"
}

test "a piece isn't home in one patch because its identity was another's" {
  expect back_to_first(["#.###..#", "##.##.##", "..#.####"]) == "5.444..6"
}

test "an identity that has merged or vanished doesn't come back" {
  expect back_to_first(["###.##", each("######", "###...")]) == "111.33"
}

test "a patch that was cleared and regrew keeps its new identity" {
  expect back_to_first(["##.#", "...#", each("##.#", "#..#")]) == "33.2"
}

test "an identity ends if the restore clears all of its cells" {
  expect back_to_first(["#...", "####", "...#"]) == "2..."
}

test "a restore works without the pages of the tiles that haven't changed since" {
  var trial = Trial.new(12, 1, 2)
  for row in ["############", "####.#######"] { _ = trial.draw(row) }

  // The tiles were given pages 1 to 6, from the left. The clearing is in the third.
  garble([1, 2, 4, 5, 6])
  expect trial.stored_ids() fails page.Damaged { .. }
  expect restore_to(1).contains("merged 1 2 -> 1\n")
  expect restore_to(2).contains("split 1 -> 1 3\n")
}

test "every restore agrees with the model, and can be taken back" (seed: u64) {
  set_time_limit(120s)
  var rng = random.new(seed)
  var trial = Trial.new(3 + rng.below(9), 1 + rng.below(6), 1 + rng.below(4))
  _ = trial.observe(trial.forest().map(_ => rng.below(3) > 0))
  for _ in 0..3 {
    for _ in 0..=rng.below(3) {
      var forest = trial.forest()
      flip_some(edit rng, edit forest, most: 10)
      _ = trial.observe(forest)
    }

    before = trial.last()
    trial.restore(rng.below(before + 1))
    if rng.below(2) == 0 { trial.restore(before) }
  }
}

// Fills some tiles with noise, in one update, and returns how each is stored. Such a tile is too
// large to share a page with another, and its bytes are like no other's.
fn fill_with_noise(edit rng: random.Rng, keys: [TileKey]) -> List<List<u8>> {
  grid = open_map(:reading).grid()
  changes = keys.map(key => repaint(grid, key, List.filled_by(64 * 64, _ => rng.below(2) == 0)))
  _ = apply_edits(changes)
  map = open_map(:reading)
  keys.map(key => map.read_tile(key).encode())
}

// Garbles every page that has the start of one of these, or if they're garbled, mends them.
fn garble_pages_with(tiles: [List<u8>]) {
  for start in 0..Fs.files["map/pages"].size by page.size {
    if tiles.any(cells => Fs.files["map/pages"][start..start + page.size].contains(cells[..32])) {
      garble([start / page.size])
    }
  }
}

test "a restore works without any cells, old or present, of the tiles that haven't changed" (
  seed: u64,
) {
  set_time_limit(120s)
  var rng = random.new(seed)
  create_map(256, 64, 64)
  every_tile = List.filled_by(4, column => tile_key(column, 0))
  (when, last) = (2 + rng.below(2), 4)
  var versions = Map<TileKey, List<List<u8>>>(), touched = Set<TileKey>()
  for number in 1..=last {
    keys = if number == 1 {
      copy every_tile
    } else {
      Set.of([0, 1].map(_ => every_tile[rng.below(4)])).keys()
    }

    for at, cells in fill_with_noise(edit rng, keys) {
      versions.get_or_insert(keys[at], []).push(cells)
    }

    if number > when { touched.extend(keys) }
  }

  untouched = every_tile.filter(key => not touched.has(key)).flat_map(key => copy versions[key])
  garble_pages_with(untouched)
  expect restore_to(when) != ""
  garble_pages_with(untouched)

  map = open_map(:reading)
  audit.check(map)
  expect comparison.between(View.of(map, when), View.latest(map))
    is comparison.Comparison { cleared: 0, grown: 0, .. }
}
