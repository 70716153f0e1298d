import random
import system { FakeDisk }
import ./helpers/inputs { flip_some }
import ./helpers/trial { Trial }

with Fs, Disk, FileInfo, FileControl = FakeDisk.new()

// Compares the first of these states of one row with the last.
fn first_to_last(rows: [Str]) -> Text {
  var trial = Trial.new(rows[0].size, 1, each(1, 2, 64))
  for row in rows { _ = trial.draw(row) }
  trial.compare(1, rows.size)
}

test "a cut that has healed, and a patch that came and went, aren't named" {
  expect first_to_last(["#####..", "##.##.#", "#####.."])
    == "compare 1 to 3: 0 cleared, 0 grown, 5 forested\n"
}

test "a patch that was cleared and regrew has become another, with no cell changed" {
  expect first_to_last(["##", "..", "##"])
    == "compare 1 to 3: 0 cleared, 0 grown, 2 forested\nbecame 1 -> 2\narea 1 2 -> 0\narea 2 0 -> 2\n"
}

test "a patch that has crept off all its cells has vanished and appeared" {
  expect first_to_last(["#...", "####", "...#"])
    == "compare 1 to 3: 1 cleared, 1 grown, 1 forested\nvanished 1\nappeared 1\n"
}

test "a patch whose identity went with an arm that it grew hasn't vanished" {
  expect first_to_last(["#...", "####", "#.##"]).contains("forested\nbecame 1 -> 2\nappeared 1\n")
}

test "every comparison agrees with the model, and with the report if it spans one update" (
  seed: u64,
) {
  set_time_limit(120s)
  var rng = random.new(seed)
  var trial = Trial.new(3 + rng.below(8), 1 + rng.below(7), 1 + rng.below(4))
  var forest = trial.forest().map(_ => rng.below(5) < 3)
  for _ in 0..7 {
    _ = trial.observe(forest)
    flip_some(edit rng, edit forest, most: 8)
  }

  for to, printed in trial.reports {
    for from in 0..=to {
      events = trial.compare(from, to).cut('\n').1
      if from == to { expect events == "" }
      if from + 1 == to { expect events == printed.cut('\n').1 }
    }
  }
}
