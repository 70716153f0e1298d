// Each piece is a source, a target, an area and a position. Returns the keepers' sources and
// targets.
fn kept(pieces: [(Int, Int, Int, Int)]) -> List<(Int, Int)> {
  found = keepers(pieces.map(((source, target, area, position)) => Piece {
    source,
    target,
    area,
    position,
  }))

  found.map(piece => (Int(piece.source), piece.target)).sorted()
}

test "the largest piece of a split keeps the identity" {
  expect kept([(1, 0, 4, 0), (1, 1, 9, 10), (1, 2, 5, 20)]) == [(1, 1)]
}

test "a tie goes to the piece that comes first, in whatever order they're given" {
  expect kept([(1, 0, 4, 10), (1, 1, 4, 3)]) == [(1, 1)]
  expect kept([(1, 1, 4, 3), (1, 0, 4, 10)]) == [(1, 1)]
}

test "the largest patch of a merger keeps its identity, or else the first" {
  expect kept([(1, 0, 4, 0), (2, 0, 5, 10)]) == [(2, 0)]
  expect kept([(1, 0, 5, 10), (2, 0, 5, 0)]) == [(2, 0)]
}

test "a splinter doesn't take the identity of the smaller patch that it joins" {
  expect kept([(1, 0, 90, 0), (1, 1, 10, 100), (2, 1, 3, 200)]) == [(1, 0), (2, 1)]
}

test "an identity ends if its largest piece joins a larger patch" {
  expect kept([(1, 0, 5, 0), (1, 1, 6, 10), (2, 1, 50, 20)]) == [(2, 1)]
}

test "no pieces keep nothing" { expect kept([]).is_empty() }

test "patches that inherit no identity get the next ones, in order of position" {
  var next_id: PatchId = 5
  pieces = [Piece { source: 2, target: 1, area: 1, position: 0 }]
  ids = name_patches(pieces, [0, 1, 2], target => 10 - target, edit next_id)
  expect ids == Map.of_pairs([(0, 6), (1, 2), (2, 5)]) and next_id == 7
}
