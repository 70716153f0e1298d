fn drawn(picture: Str) -> Tile {
  Tile.label(3, picture.replace(" ", "").bytes.map(cell => cell == '#'))
}

// The old fragments are in patches 1, 2 and so on.
fn revise(old_picture: Str, new_picture: Str) -> Revision {
  var before = Outline.of(drawn(old_picture))
  for number in 0..before.fragments.size { before.fragments[number].patch = number + 1 }
  Revision.of(before, drawn(old_picture), drawn(new_picture))
}

test "an intact fragment keeps its patch under a new number" {
  revision = revise("... ... ###", "#.. ... ###")
  expect revision.renumbered == [1] and revision.overlaps.is_empty()
  expect revision.after.fragments.map(fragment => fragment.patch) == [none, 1]
  expect (revision.cleared, revision.grown) == (0, 1)
}

test "a fragment that moves isn't intact, though it's as large and starts where it did" {
  revision = revise("##. ... ...", "#.. #.. ...")
  expect revision.renumbered == [none]
  expect revision.overlaps == [Overlap { number: 0, source: 1, first: 0, area: 1 }]
}

test "overlaps say where each patch's cells went" {
  expect revise("### ... ###", "#.# ..# ###").overlaps == [
    Overlap { number: 0, source: 1, first: 0, area: 1 },
    Overlap { number: 1, source: 1, first: 2, area: 1 },
    Overlap { number: 1, source: 2, first: 6, area: 3 },
  ]
}
