test "a patch that's as large as it was has no events" {
  expect events(Map.of_pairs([(1, 5)]), Map.of_pairs([(1, 5)]), [(1, 1)]).is_empty()
}

test "every kind of event is found, and printed in order" {
  found = events(Map.of_pairs([(3, 1), (2, 4), (1, 20)]), Map.of_pairs([(4, 2), (1, 12), (2, 9)]), [
    (2, 2),
    (1, 2),
    (1, 1),
  ])
  expect Report { number: 7, cleared: 5, grown: 3, forested: 23, events: found }.lines() == """
    update 7: 5 cleared, 3 grown, 23 forested
    split 1 -> 1 2
    merged 1 2 -> 2
    vanished 3
    appeared 4
    area 1 20 -> 12
    area 2 4 -> 9
    area 3 1 -> 0
    area 4 0 -> 2

    """
}
