import ./page { Damaged }

test "output is gathered up to the limit, and none is lost" (parts: List<List<u8>>, limit: u8) {
  var printed = List<List<u8>>()
  hold_back(limit, part => printed.push(part), print => for part in parts { print(part) })
  whole = parts.join([])
  expect printed.join([]) == whole
  if whole.size <= limit { expect printed == [whole] }
  expect printed.all(part => part.size <= limit or parts.has(part))
}

test "what was printed before a failure is passed on" {
  var printed = List<u8>()
  expect hold_back(
    100,
    part => printed.extend(part),
    print => {
      print("update 1")
      fail Damaged { detail: "the rest can't be read" }
    },
  ) fails Damaged { .. }
  expect printed == "update 1".bytes
}
