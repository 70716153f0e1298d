import ./helpers/inputs { drawn_tile }

test "cells that only meet at a corner are in different fragments" {
  expect drawn_tile("#. .#").labels == [0, -1, -1, 1]
}

test "a row doesn't wrap around to the next" {
  expect drawn_tile("..# #.. ...").labels == [-1, -1, 0, 1, -1, -1, -1, -1, -1]
}

test "arms that join further down are one fragment" {
  tile = drawn_tile("#.#. #.#. ###. ...#")
  expect tile.extents() == [Extent { first: 0, area: 7 }, Extent { first: 15, area: 1 }]
}

test "every tile of three by three reads back from its page" {
  for pattern in 0..512 {
    tile = Tile.label(3, List.filled_by(9, at => ((pattern >> at) & 1) == 1))
    expect Tile.decode(3, tile.encode()) == tile
  }
}

test "the largest checkerboard reads back from its page" {
  side = max_tile_side
  tile = Tile.label(side, List.filled_by(side * side, at => (at / side + at % side) % 2 == 0))
  expect tile.extents().size == 2048
  expect tile.encode().size == 3328
  expect Tile.decode(side, tile.encode()) == tile
}

test "a tile's page has a bit for each cell, and a number for each run" {
  expect drawn_tile("#. .#").encode() == [0b1000_0000, 0b0000_0010, 0b0000_0000, 0b0100_0000]
}

test "a page that's cut short is refused" { expect Tile.decode(8, [0]) is none }
