import ./grid { max_length }

const largest_grid = Grid { width: max_length, height: max_length, tile_side: 3 }

fn painted(paint: Paint, x: Int, y: Int, width: Int, height: Int) -> Edit {
  Edit { rect: largest_grid.rect(x, y, width, height) else panic("it's inside"), paint }
}

test "an edit only changes its own cells of a tile" {
  var forest = List.filled(9, false)
  painted(:grow, 4, 0, 9, 5).apply(largest_grid, tile_key(1, 1), edit forest)
  expect forest == [false, true, true, false, true, true, false, false, false]
}

test "clearing the whole map only visits tiles that have forest, or may have by then" {
  changes = [painted(:grow, 2, 0, 2, 1), painted(:clear, 0, 0, max_length, max_length)]
  plan = by_tile(largest_grid, changes, _ => [tile_key(1, 0), tile_key(7, 7)])
  expect plan.size == 3
  expect plan[tile_key(0, 0)] == [0, 1]
    and plan[tile_key(1, 0)] == [0, 1]
    and plan[tile_key(7, 7)] == [1]
}
