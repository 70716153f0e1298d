test "a patch that's as large as it was has no events" {
  expect events(Map.of_pairs([(1, 5)]), Map.of_pairs([(1, 5)]), [(1, 1)]).is_empty()
}

test "every kind of event is found, and printed in order" {
  found = events(Map.of_pairs([(3, 1), (2, 4), (1, 20)]), Map.of_pairs([(4, 2), (1, 12), (2, 9)]), [
    (2, 2),
    (1, 2),
    (1, 1),
  ])
  expect Report { number: 7, cleared: 5, grown: 3, forested: 23, events: found }.lines() == """
    update 7: 5 cleared, 3 grown, 23 forested
    split 1 -> 1 2
    merged 1 2 -> 2
    vanished 3
    appeared 4
    area 1 20 -> 12
    area 2 4 -> 9
    area 3 1 -> 0
    area 4 0 -> 2

    """
}

fn lines_for(old_ids: [PatchId], new_ids: [PatchId], descents: [Descent]) -> Text {
  found = events(Map.of(old_ids, id => (id, 1)), Map.of(new_ids, id => (id, 1)), descents)
  found.filter(event => event is not :area(_, _, _)).map(event => event.line()).join(", ")
}

test "renamed patches follow the mergers, in order of their old identities" {
  expect lines_for([5, 4, 3, 2, 1], [9, 8, 4], [(3, 8), (2, 9), (4, 4), (5, 4)])
    == "merged 4 5 -> 4, became 2 -> 9, became 3 -> 8, vanished 1"
}

test "a patch that splits or merges under new identities hasn't become another" {
  expect lines_for([1], [2, 3], [(1, 2), (1, 3)]) == "split 1 -> 2 3"
  expect lines_for([1, 2], [3], [(1, 3), (2, 3)]) == "merged 1 2 -> 3"
}

test "an identity that has moved off its cells has only vanished if they were cleared" {
  expect lines_for([1], [1], []) == "vanished 1, appeared 1"
  expect lines_for([1], [1, 2], [(1, 2)]) == "became 1 -> 2, appeared 1"
  expect lines_for([1, 2], [1, 2], [(1, 2), (2, 1)]) == "became 1 -> 2, became 2 -> 1"
}
