import random
import system { FakeDisk }
import ./edits { Paint }
import ./grid { Cell, max_length }
import ./helpers/inputs { drawing_of, painted }
import ./helpers/maps { apply_edits, apply_lines, create_map, garble, open_map }
import ./helpers/trial { Trial }
import ./patch_graph
import ./view { View }

with Fs, Disk, FileInfo, FileControl = FakeDisk.new()

test "the largest piece keeps the identity, and a tie goes to the first" {
  var trial = Trial.new(9, 1, each(1, 2, 4, 64))
  _ = trial.draw("#########")
  expect trial.draw("#.#######").ends_with("split 1 -> 1 2\narea 1 9 -> 7\narea 2 0 -> 1\n")
  expect trial.draw("#.###.###").ends_with("split 1 -> 1 3\narea 1 7 -> 3\narea 3 0 -> 3\n")
  expect trial.model().ids == [2, 0, 1, 1, 1, 0, 3, 3, 3]
}

fn id_at(x: Int, y: Int) -> PatchId? { View.latest(open_map(:reading)).patch_at(Cell { x, y }) }

test "on a wide map, a tie goes to the higher piece and not to the one further left" {
  create_map(max_length, 3, 64)
  _ = apply_lines("grow 0 1 70000 1\ngrow 70000 0 1 2")
  expect apply_lines("clear 1 1 70000 1").contains("split 1 -> 1 2\n")
  expect id_at(70_000, 0) == 1 and id_at(0, 1) == 2
}

test "new patches are numbered in reading order, from one side of the widest map to the other" {
  last = max_length - 1
  create_map(max_length, max_length, each(1, 3, 64))
  _ = apply_lines("grow {last} {last}\ngrow 0 {last}\ngrow 0 1\ngrow {last} 0")
  expect [id_at(last, 0), id_at(0, 1), id_at(0, last), id_at(last, last)] == [1, 2, 3, 4]
}

test "a ring only splits at its second cut" {
  var trial = Trial.new(5, 4, each(1, 2, 3))
  _ = trial.draw("##### #...# #...# #####")
  expect not trial.draw("##.## #...# #...# #####").contains("split")
  expect trial.draw("##.## #...# #...# #.###").contains("split 1 -> 1 2\n")
}

test "a patch that's cut and bridged in one update hasn't split" {
  var trial = Trial.new(5, 2, each(1, 2, 3))
  _ = trial.draw("##### .....")
  expect trial.draw("##.## .###.") == "update 2: 1 cleared, 3 grown, 7 forested\narea 1 5 -> 7\n"
}

test "edits that undo each other aren't an update" {
  var trial = Trial.new(5, 5, 2)
  expect trial.update([painted(:grow, 1, 1, 3, 3), painted(:clear, 0, 0, 5, 5)]) == ""
}

test "a small piece that's cut out between two wounds leaves the rest in two" {
  var trial = Trial.new(20, 1, each(1, 2, 3))
  _ = trial.draw("####################")
  expect trial.draw("######.###.#########").contains("split 1 -> 1 2 3\n")
}

test "a piece that spans more tiles but has fewer cells loses the identity" {
  var trial = Trial.new(20, 4, 4)
  _ = trial.draw(
    "#################### ####................ ####................ ####................"
  )
  _ = trial.update([painted(:clear, 4, 0)])
  trial.check_cells()
  expect trial.model().ids[0] == 1 and trial.model().ids[19] == 2
}

// Returns how many times an update reads from the disk.
fn reads_for(changes: [Edit]) -> Int {
  before = Disk.read_at.calls.size
  expect apply_edits(changes) != ""
  Disk.read_at.calls.size - before
}

test "small updates to a patch of 4,096 tiles only read about their own tiles" {
  var trial = Trial.new(128, 128, 2)
  _ = trial.update([painted(:grow, 0, 0, 128, 128)])
  far_apart = [painted(:clear, 10, 10), painted(:clear, 120, 120)]
  island = [painted(:clear, 60, 60, 3, 3), painted(:grow, 61, 61)]
  bridge = [painted(:grow, 61, 60)]
  whole_tile = [painted(:clear, 30, 90, 2, 2)]
  updates: [[Edit]] = [far_apart, island, bridge, whole_tile]
  for changes in updates { expect 0 < reads_for(changes) < 150 }
}

test "an update works without the pages of the tiles that it doesn't touch" {
  var trial = Trial.new(12, 2, 2)
  _ = trial.draw("############ ............")

  // The tiles were given pages 1 to 6, from the left. The edits are in the third.
  garble([1, 2, 4, 5, 6])
  expect id_at(0, 0) fails Damaged { .. }
  expect id_at(11, 0) fails Damaged { .. }
  expect trial.update([painted(:clear, 4, 0)]).contains("split 1 -> 1 2\n")
  expect trial.update([painted(:grow, 4, 0)]).contains("merged 1 2 -> 1\n")
}

test "an edit that fills a tile to its edges works without the pages of the eight around it" {
  var trial = Trial.new(6, 6, 2)
  _ = trial.update([painted(:grow, 0, 0, 6, 6)])
  expect trial.untouched_pages([painted(:clear, 2, 2, 2, 2)]).size == 8
  expect trial.update([painted(:clear, 2, 2, 2, 2)]).ends_with("area 1 36 -> 32\n")
  expect trial.update([painted(:grow, 2, 2, 2, 2)]).ends_with("area 1 32 -> 36\n")
}

test "an update isn't committed if its areas don't add up" {
  var trial = Trial.new(2, 1, 1)
  _ = trial.draw("#.")

  // A fragment that's in no patch would be counted as growth.
  map = open_map(:writing)
  var graph = map.graph(), outline = map.read_outline(0)
  outline.fragments[0].patch = none
  patch_graph.overwrite(edit graph, 0, outline)
  totals = map.totals()
  summary = Report { number: 1, cleared: 0, grown: 1, forested: 1, events: [] }
  _ = map.commit(graph, [], totals, summary)

  pages = copy Fs.files["map/pages"]
  expect apply_lines("grow 1 0") fails Damaged {
    detail: "the patches' areas wouldn't add up to the forested cells",
  }

  expect Fs.files["map/pages"] == pages
}

test "an update isn't committed if a tile doesn't match its outline" {
  var trial = Trial.new(3, 1, 3)
  _ = trial.draw("###")

  // This takes a cell away behind the graph's back.
  var map = open_map(:writing)
  map.write_tile(0, map.read_tile(0), Tile.label(3, List.filled_by(9, at => at < 2)))
  (graph, totals) = (map.graph(), map.totals())
  _ = map.commit(graph, [], totals, Report {
    number: 1,
    cleared: 0,
    grown: 3,
    forested: 3,
    events: [],
  })

  pages = copy Fs.files["map/pages"]
  expect apply_edits([painted(:clear, 0, 0)]) fails Damaged { .. }
  expect Fs.files["map/pages"] == pages
}

type SmallSide = Int where 1 <= it <= 5
type Percent = Int where 0 <= it <= 100

test "random updates agree with the model" (seed: u64, tile_side: SmallSide, growth: Percent) {
  var rng = random.new(seed)
  (width, height) = (6 + rng.below(9), 1 + rng.below(12))
  var trial = Trial.new(width, height, tile_side)

  // About two thirds forest makes long, winding patches that one cell can cut.
  _ = trial.draw(drawing_of(width, height, (_, _) => rng.below(3) > 0))
  for _ in 0..12 {
    var changes = List<Edit>()
    for _ in 0..=rng.below(6) {
      (x, y) = (rng.below(width), rng.below(height))
      paint: Paint = if rng.below(100) < growth { :grow } else { :clear }
      changes.push(match rng.below(12) {
        0 => painted(paint, x, y, 1 + rng.below(width - x), 1 + rng.below(height - y))
        1 => painted(paint, x, y, 1 + rng.below(width - x), 1)
        else => painted(paint, x, y)
      })
    }

    _ = trial.update(changes)
  }

  trial.check_cells()
}

test "an identity isn't used again, even once the map is bare" {
  var trial = Trial.new(3, 1, each(1, 3))
  _ = trial.draw("#.#")
  _ = trial.draw("###")
  _ = trial.draw("...")
  expect trial.draw("#.#").contains("appeared 3\nappeared 4\n")
}

// The search takes each wound's arms on their own, so the one that splits mustn't hide among them.
test "one cut is found among many holes that split nothing" {
  var trial = Trial.new(41, 3, each(1, 2))
  _ = trial.update([painted(:grow, 0, 0, 41, 3)])
  cut = each(4, 20, 36)
  printed = trial.draw(drawing_of(41, 3, (x, y) => x != cut and (y != 1 or x % 4 != 2)))
  expect printed.contains("split 1 -> 1 2\n")
}

test "every way to cut up a square and grow the rest back agrees with the model" {
  (pattern, tile_side) = (each(0..512), each(1, 2))
  var trial = Trial.new(3, 3, tile_side)
  _ = trial.draw("### ### ###")
  _ = trial.draw(drawing_of(3, 3, (x, y) => ((pattern >> (y * 3 + x)) & 1) == 1))
  _ = trial.draw("### ### ###")
}

// Streets that cross leave many loops, which only come apart when several far wounds combine.
test "many wounds at once in a lattice agree with the model" (seed: u64, tile_side: SmallSide) {
  set_time_limit(120s)
  var rng = random.new(seed), trial = Trial.new(21, 21, tile_side)
  spacing = 2 + rng.below(4)
  _ = trial.draw(drawing_of(21, 21, (x, y) => x % spacing == 0 or y % spacing == 0))
  for _ in 0..3 {
    var changes = List<Edit>()
    for _ in 0..10 + rng.below(50) {
      paint: Paint = if rng.below(5) == 0 { :grow } else { :clear }
      changes.push(painted(paint, rng.below(21), rng.below(21)))
    }

    _ = trial.update(changes)
  }

  trial.check_cells()
}

test "an update isn't committed if a patch that it follows to its end has another area" {
  var trial = Trial.new(3, 1, 1)
  _ = trial.draw("###")
  map = open_map(:writing)
  (graph, totals) = (map.graph(), map.totals())
  wrong = Patch { area: each(2, 4), marker: Cell { x: 0, y: 0 } }
  _ = map.commit(graph, [(1, wrong)], totals, Report {
    number: 1,
    cleared: 0,
    grown: 3,
    forested: 3,
    events: [],
  })

  expect apply_lines("clear 0 0 3 1") fails Damaged {
    detail: "the fragments of patch 1 don't add up to its area",
  }
}

test "forest that comes and goes doesn't use up pages, but for those of the past" {
  create_map(8, 8, 2)
  var sizes = Set<Int>()
  for _ in 0..4 {
    _ = apply_lines("grow 0 0 8 8")
    sizes.add(size_without_past())
    _ = apply_lines("clear 0 0 8 8")
  }

  expect sizes.size == 1
}

fn size_without_past() -> Int {
  map = open_map(:reading)
  var size: Int = Fs.files["map/pages"].size
  map.past().each_page(map.pages, _ => size -= page.size)
  size
}
