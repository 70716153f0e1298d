import random
import system { FakeDisk }
import ./edits
import ./grid { Grid, TileSide }
import ./helpers/inputs { forest_in }
import ./helpers/maps { open_map }
import ./model { Model }
import ./store { Store }
import ./update

with Fs, Disk, FileInfo, FileControl = FakeDisk.new()

// A map on disk, with the model as it was after each update, and that update's report.
type Study { grid: Grid, models: List<Model>, reports: List<Text> = [""] }

fn Study.new(width: Size, height: Size, tile_side: TileSide) -> Study {
  grid = Grid { width, height, tile_side }
  store.create("map", grid)
  Study { grid, models: [Model.new(width, height)] }
}

fn Study.observe(edit self, forest: [Bool]) {
  lines = List.filled_by(
    forest.size,
    at => "{if forest[at] { "grow" } else { "clear" }} {at % @grid.width} {at / @grid.width}",
  )
  made = update.apply(open_map(:writing), edits.parse(@grid, lines.join("\n"))) else return
  var next = @models[@models.size - 1]
  _ = next.update(forest)
  @models.push(next)
  @reports.push(made.report.lines())
}

fn Study.compare(self, from: Size, to: Size) -> Text {
  map = open_map(:reading)
  printed = between(View.of(map, from), View.of(map, to)).lines()
  expect printed == @models[from].compare(@models[to])
  printed
}

// Compares the first of these states of one row with the last.
fn first_to_last(rows: [Str]) -> Text {
  var study = Study.new(rows[0].size, 1, each(1, 2, 64))
  for row in rows { study.observe(forest_in(row)) }
  study.compare(1, rows.size)
}

test "a cut that has healed, and a patch that came and went, aren't named" {
  expect first_to_last(["#####..", "##.##.#", "#####.."])
    == "compare 1 to 3: 0 cleared, 0 grown, 5 forested\n"
}

test "a patch that was cleared and regrew has become another, with no cell changed" {
  expect first_to_last(["##", "..", "##"])
    == "compare 1 to 3: 0 cleared, 0 grown, 2 forested\nbecame 1 -> 2\narea 1 2 -> 0\narea 2 0 -> 2\n"
}

test "a patch that has crept off all its cells has vanished and appeared" {
  expect first_to_last(["#...", "####", "...#"])
    == "compare 1 to 3: 1 cleared, 1 grown, 1 forested\nvanished 1\nappeared 1\n"
}

test "a patch whose identity went with an arm that it grew hasn't vanished" {
  expect first_to_last(["#...", "####", "#.##"]).contains("forested\nbecame 1 -> 2\nappeared 1\n")
}

test "every comparison agrees with the model, and with the report if it spans one update" (
  seed: u64,
) {
  set_time_limit(120s)
  var rng = random.new(seed)
  var study = Study.new(3 + rng.below(8), 1 + rng.below(7), 1 + rng.below(4))
  var forest = study.models[0].ids.map(_ => rng.below(5) < 3)
  for _ in 0..7 {
    study.observe(forest)
    for _ in 0..=rng.below(8) {
      at = rng.below(forest.size)
      forest[at] = not forest[at]
    }
  }

  for to, printed in study.reports {
    for from in 0..=to {
      events = study.compare(from, to).cut('\n').1
      if from == to { expect events == "" }
      if from + 1 == to { expect events == printed.cut('\n').1 }
    }
  }
}
