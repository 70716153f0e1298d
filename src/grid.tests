test "a cell is found again from its tile and its index" (cell: Cell, tile_side: TileSide) {
  grid = Grid { width: max_length, height: max_length, tile_side }
  expect grid.cell_at(grid.tile_of(cell), grid.index_of(cell)) == cell
}

test "tiles have no neighbors past the map's border" {
  grid = Grid { width: 5, height: 4, tile_side: 4 }
  expect Edge.all.map(edge => grid.neighbor(0, edge)) == [none, none, tile_key(1, 0), none]
  expect Edge.all.map(edge => grid.neighbor(tile_key(1, 0), edge)) == [none, 0, none, none]
}

test "the last column doesn't wrap around to the next row" {
  grid = Grid { width: max_length, height: max_length, tile_side: 1 }
  expect grid.neighbor(tile_key(max_length - 1, 0), :right) is none
}

test "a rectangle has to be inside the map" {
  grid = Grid { width: 5, height: 4, tile_side: 4 }
  expect grid.rect(0, 0, 5, 4)?.area() == 20
  expect grid.rect(1, 0, 5, 4) is none and grid.rect(0, 1, 5, 4) is none
  expect grid.rect(-1, 0, 1, 1) is none and grid.rect(0, 0, 0, 1) is none
  expect grid.rect(Int.max_value(), 0, Int.max_value(), 1) is none
}
