import ./grid { max_length }
import ./helpers/inputs { painted }

const largest_grid = Grid { width: max_length, height: max_length, tile_side: 3 }

test "an edit only changes its own cells of a tile" {
  var forest = List.filled(9, false)
  painted(:grow, 4, 0, 9, 5).apply(largest_grid, tile_key(1, 1), edit forest)
  expect forest == [false, true, true, false, true, true, false, false, false]
}

test "clearing the whole map only visits tiles that have forest, or may have by then" {
  changes = [painted(:grow, 2, 0, 2, 1), painted(:clear, 0, 0, max_length, max_length)]
  plan = by_tile(largest_grid, changes, _ => [tile_key(1, 0), tile_key(7, 7)])
  expect plan.size == 3
  expect plan[tile_key(0, 0)] == [0, 1]
    and plan[tile_key(1, 0)] == [0, 1]
    and plan[tile_key(7, 7)] == [1]
}

test "cells and rectangles are read, and comments and blank lines are skipped" {
  expect parse(largest_grid, "# survey\r\n\r\n grow 1 2 3 4\r\nclear\t5 6 # storm")
    == [painted(:grow, 1, 2, 3, 4), painted(:clear, 5, 6, 1, 1)]
}

test "a bad line is named" {
  line = each(
    "cut 1 2",
    "grow",
    "grow 1 2 3",
    "grow 1 y",
    "grow 1 2 3 4 5",
    "grow 1 99999999999999999999",
  )
  expect parse(largest_grid, "\n{line}") fails BadLine { number: 2, problem: :not_an_edit }
  expect parse(largest_grid, "grow 1 2 0 1") fails BadLine { number: 1, problem: :empty }
  expect parse(largest_grid, "grow -1 2") fails BadLine { number: 1, problem: :outside }
}

test "clearings of bare land visit no tiles, however they build up" {
  clearings = List.filled_by(29, power => painted(:clear, 0, 3 * power + 3, 3 << power, 3))
  expect by_tile(largest_grid, [painted(:grow, 0, 0, 1, 1)] + clearings, _ => []).size == 1
}

test "only growth can be too large for memory by its size alone" {
  expect not painted(:grow, 0, 0, 6, 6).is_too_large(largest_grid, 4096)
  expect painted(:grow, 0, 0, 7, 6).is_too_large(largest_grid, 4096)
  expect not painted(:clear, 0, 0, max_length, max_length).is_too_large(largest_grid, 4096)
}

test "a comment doesn't hide the edits on later lines that end in CR" {
  expect parse(largest_grid, "# survey\rgrow 1 2\r") == [painted(:grow, 1, 2, 1, 1)]
}

table LineEnd | characters: Str {
  lf          | "\n"
  cr_lf       | "\r\n"
  cr          | "\r"
}

data Line { has_edit: Bool, has_comment: Bool, end: LineEnd }

test "every line is read and counted, however it ends" (lines: List<Line>) {
  var text = "", expected = List<Edit>()
  for x, line in lines {
    if line.has_edit {
      text.add("grow {x} 0")
      expected.push(painted(:grow, x, 0, 1, 1))
    }

    text.add(if line.has_comment { " # clear 0 0" } else { " " })
    text.add(line.end.characters)
  }

  expect parse(largest_grid, text) == expected
  expect parse(largest_grid, text + "cut") fails BadLine { number, .. } and number == lines.size + 1
}
