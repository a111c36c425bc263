fn explained(old_text: Str, new_text: Str) -> Text {
  explain(old_text, delta.diff(old_text, new_text))
}

test "an empty patch has only a summary" {
  expect explained("a 0 1\n", "a 0 1\n") == "0 tasks moved, 0 corrections, 11 bytes\n"
}

test "each edit and each surprise has a line" {
  before = "gone 0 1 crew:bo\na 0 10 crew:ana\nb 10 10 crew:ana\nc 20 5 after:b\n"
  after = "# rev 2\na 3 10 crew:ana\nx 13 2 crew:ana\nb 15 10 crew:ana\nc 25 6 after:b\n"
  expect explained(before, after).lines() == [
    "edited the opening comments",
    "removed gone",
    "edited c",
    "added x",
    "placed 1 task in the order for ana",
    "corrected a to 3, predicted 0",
    "3 tasks moved, 1 correction, {delta.diff(before, after).size} bytes",
  ]
}

test "a name can't send codes to the terminal" {
  expect not explained("\u{1b}[2J 0 1\n", "").contains("\u{1b}")
}

test "lines that no sorting explains are counted" {
  expect explained("a 0 1\nb 1 1\nc 2 1\n", "c 2 1\na 0 1\nb 1 1\n")
    == "placed 1 line in the file\n0 tasks moved, 0 corrections, 12 bytes\n"
}
