test "a page reads back, but only in its own place" (kind: Kind, payload: Payload, number: u32) {
  stored = Page { kind, payload }.encode(number)
  expect Page.decode(number, stored) == Page { kind, payload }
  expect Page.decode(Int(number) + 1, stored) is none
}

test "a full page reads back" {
  full = Page { kind: :tile, payload: List.filled(capacity, u8(7)) }
  expect Page.decode(1, full.encode(1)) == full
}

test "a change to any byte is noticed" (at: u16) {
  var stored = Page { kind: :tile, payload: [1, 2, 3] }.encode(5)
  stored[Int(at) % size] ^= 1
  expect Page.decode(5, stored) is none
}
