import ./helpers/inputs { drawn_tile }

// The old fragments are in patches 1, 2 and so on.
fn revise(old_drawing: Str, new_drawing: Str) -> Revision {
  var before = Outline.of(drawn_tile(old_drawing))
  for number in 0..before.fragments.size { before.fragments[number].patch = number + 1 }
  Revision.of(before, drawn_tile(old_drawing), drawn_tile(new_drawing))
}

test "an intact fragment keeps its patch under a new number" {
  revision = revise("... ... ###", "#.. ... ###")
  expect revision.renumbered == [1] and revision.overlaps.is_empty()
  expect revision.after.fragments.map(fragment => fragment.patch) == [none, 1]
  expect (revision.cleared, revision.grown) == (0, 1)
}

test "a fragment that moves isn't intact, though it's as large and starts where it did" {
  revision = revise("##. ... ...", "#.. #.. ...")
  expect revision.renumbered == [none]
  expect revision.overlaps == [Overlap { number: 0, source: 1, first: 0, area: 1 }]
}

test "overlaps say where each patch's cells went" {
  expect revise("### ... ###", "#.# ..# ###").overlaps == [
    Overlap { number: 0, source: 1, first: 0, area: 1 },
    Overlap { number: 1, source: 1, first: 2, area: 1 },
    Overlap { number: 1, source: 2, first: 6, area: 3 },
  ]
}
