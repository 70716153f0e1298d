fn drawing(input: [u8]) -> Text {
  read_back = parse(input)
  var text = ""
  for y in 0..read_back.height {
    for x in 0..read_back.width {
      text.add(if read_back.is_forest(x, y) { "#" } else { "." })
    }

    text.add(" ")
  }

  text
}

test "plain and raw pictures are read alike, with comments and padding" {
  expected = "..#.....# ....#.#.. "
  expect drawing("P1\n# survey\n9 2\n0 0 1 0 0 0 0 0 1\n000010100\n") == expected
  expect drawing(concat(["P4 9 # wide\n2\n", [u8(' '), 0xff, u8('\n'), 0x7f]])) == expected
}

test "a picture that isn't whole is refused" {
  expect parse(each("", "P2 1 1 1", "P1 1 1 2", "P4 1 1xx")) fails :not_pbm
  expect parse(each("P1", "P1 0 1", "P4 1 -1", "P4 2147483649 1")) fails :bad_size
  expect parse(each("P1 2 1 1", "P1 1 1 11", "P4 1 1", "P4 1 1 xx")) fails :wrong_length
  expect parse(each("P1 2147483648 2147483648 1", "P4 2147483648 2147483648 x")) fails :wrong_length
}
