fn explained(old_text: Str, new_text: Str) -> Text {
  explain(old_text, delta.diff(old_text, new_text))
}

test "an empty patch has only a summary" {
  expect explained("a 0 1\n", "a 0 1\n") == "0 tasks moved, 0 corrections, 11 bytes\n"
}

test "each edit and each surprise has a line" {
  before = "gone 0 1 crew:bo\na 0 10 crew:ana\nb 10 10 crew:ana\nc 20 5 after:b\n"
  after = "# rev 2\na 3 10 crew:ana\nx 13 2 crew:ana\nb 15 10 crew:ana\nc 25 6 after:b\n"
  expect explained(before, after).lines() == [
    "edited the opening comments",
    "removed gone",
    "edited c",
    "added x",
    "placed 1 task in the order for ana",
    "corrected a to 3, predicted 0",
    "3 tasks moved, 1 correction, {delta.diff(before, after).size} bytes",
  ]
}

// Also checks that the patch works.
fn explained_lines(old_text: Str, new_text: Str) -> List<Text> {
  expect delta.apply(old_text, delta.diff(old_text, new_text)) == new_text.bytes
  text = explained(old_text, new_text)
  text.lines().map(line => copy line)
}

test "tasks that wait for morning and for a pass need no correction" {
  before = """
    # Two days, in minutes
    day 360 840 opens:ana opens:bo every:1440
    pass 10 30 opens:comms every:92
    unload 900 120 crew:ana
    stow 1020 150 crew:ana
    downlink 1850 20 crew:bo after:stow during:comms
    review 1870 60 crew:bo
    dinner 2500 45 crew:ana crew:bo

    """
  after = before
    .replace("unload 900", "unload 960")
    .replace("stow 1020", "stow 1800")
    .replace("downlink 1850", "downlink 1950")
    .replace("review 1870", "review 1970")
  expect explained_lines(before, after)
    == ["corrected unload to 960, predicted 900", "4 tasks moved, 1 correction, 13 bytes"]
}

test "nor do tasks whose pass moves, that find no fit, or that didn't fit before" {
  before = """
    prep 560 50 crew:bo
    call 700 15 crew:bo during:comms  # needs a pass
    log 715 10 crew:bo during:nowhere
    warm-up 660 40
    image 700 30 after:warm-up during:comms  # needs the last pass
    drain 1240 60
    night-check 1300 30 crew:ana after:drain  # outside ana's hours
    charge 0 2
    probe 2 5 after:charge during:a during:b  # a and b only agree once
    shift 360 840 opens:ana every:1440
    pass-1 600 20 opens:comms
    pass-2 700 30 opens:comms
    even 0 10 opens:a every:20
    once 0 10 opens:b
    odd 30 10 opens:b every:20

    """
  after = before
    .replace("call 700", "call 640")
    .replace("log 715", "log 655")
    .replace("warm-up 660", "warm-up 690")
    .replace("image 700", "image 730")
    .replace("drain 1240", "drain 1260")
    .replace("night-check 1300", "night-check 1320")
    .replace("charge 0", "charge 6")
    .replace("probe 2", "probe 8")
    .replace("pass-1 600", "pass-1 640")
  expect explained_lines(before, after) == [
    "corrected warm-up to 690, predicted 660",
    "corrected drain to 1260, predicted 1240",
    "corrected charge to 6, predicted 0",
    "corrected pass-1 to 640, predicted 600",
    "9 tasks moved, 4 corrections, 18 bytes",
  ]
}

test "a name can't send codes to the terminal" {
  expect not explained("\u{1b}[2J 0 1\n", "").contains("\u{1b}")
}

test "lines that no sorting explains are counted" {
  expect explained("a 0 1\nb 1 1\nc 2 1\n", "c 2 1\na 0 1\nb 1 1\n")
    == "placed 1 line in the file\n0 tasks moved, 0 corrections, 12 bytes\n"
}
