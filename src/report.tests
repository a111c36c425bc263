fn explained(old_text: Str, new_text: Str) -> Text {
  explain(old_text, delta.diff(old_text, new_text))
}

test "an empty patch has only a summary" {
  expect explained("a 0 1\n", "a 0 1\n") == "0 tasks moved, 0 corrections, 11 bytes\n"
}

test "each edit and each surprise has a line" {
  before = "gone 0 1 crew:bo\na 0 10 crew:ana\nb 10 10 crew:ana\nc 20 5 after:b\n"
  after = "# rev 2\na 3 10 crew:ana\nx 13 2 crew:ana\nb 15 10 crew:ana\nc 25 6 after:b\n"
  expect explained(before, after).lines() == [
    "edited the opening comments",
    "removed gone",
    "edited c",
    "added x",
    "placed 1 task in the order for ana",
    "corrected a to 3, predicted 0",
    "3 tasks moved, 1 correction, {delta.diff(before, after).size} bytes",
  ]
}

// Also checks that the patch works.
fn explained_lines(old_text: Str, new_text: Str) -> List<Text> {
  expect delta.apply(old_text, delta.diff(old_text, new_text)) == new_text.bytes
  text = explained(old_text, new_text)
  text.lines().map(line => copy line)
}

test "tasks that wait for morning and for a pass need no correction" {
  before = """
    # Two days, in minutes
    day 360 840 opens:ana opens:bo every:1440
    pass 10 30 opens:comms every:92
    unload 900 120 crew:ana
    stow 1020 150 crew:ana
    downlink 1850 20 crew:bo after:stow during:comms
    review 1870 60 crew:bo
    dinner 2500 45 crew:ana crew:bo

    """
  after = before
    .replace("unload 900", "unload 960")
    .replace("stow 1020", "stow 1800")
    .replace("downlink 1850", "downlink 1950")
    .replace("review 1870", "review 1970")
  expect explained_lines(before, after)
    == ["corrected unload to 960, predicted 900", "4 tasks moved, 1 correction, 13 bytes"]
}

test "nor do tasks whose pass moves, that find no fit, or that didn't fit before" {
  before = """
    prep 560 50 crew:bo
    call 700 15 crew:bo during:comms  # needs a pass
    log 715 10 crew:bo during:nowhere
    warm-up 660 40
    image 700 30 after:warm-up during:comms  # needs the last pass
    drain 1240 60
    night-check 1300 30 crew:ana after:drain  # outside ana's hours
    charge 0 2
    probe 2 5 after:charge during:a during:b  # a and b only agree once
    shift 360 840 opens:ana every:1440
    pass-1 600 20 opens:comms
    pass-2 700 30 opens:comms
    even 0 10 opens:a every:20
    once 0 10 opens:b
    odd 30 10 opens:b every:20

    """
  after = before
    .replace("call 700", "call 640")
    .replace("log 715", "log 655")
    .replace("warm-up 660", "warm-up 690")
    .replace("image 700", "image 730")
    .replace("drain 1240", "drain 1260")
    .replace("night-check 1300", "night-check 1320")
    .replace("charge 0", "charge 6")
    .replace("probe 2", "probe 8")
    .replace("pass-1 600", "pass-1 640")
  expect explained_lines(before, after) == [
    "corrected warm-up to 690, predicted 660",
    "corrected drain to 1260, predicted 1240",
    "corrected charge to 6, predicted 0",
    "corrected pass-1 to 640, predicted 600",
    "9 tasks moved, 4 corrections, 18 bytes",
  ]
}

test "a correction is given in clock times, and what it pushes past midnight needs none" {
  before = """
    # Days 45 and 46
    day 045/06:00 840 opens:ana every:1440
    prebreathe 045/07:45 60 crew:ana
    spacewalk 045/08:55 240 crew:ana after:prebreathe+10
    debrief 045/12:55 400 crew:ana
    recharge 045/19:35 250 after:debrief
    self-test 045/23:45 20 after:recharge  # needs nobody
    dinner 046/18:00 45 crew:ana

    """
  after = before
    .replace("spacewalk 045/08:55", "spacewalk 045/09:35")
    .replace("debrief 045/12:55", "debrief 046/06:00")
    .replace("recharge 045/19:35", "recharge 046/12:40")
    .replace("self-test 045/23:45", "self-test 046/16:50")
  expect explained_lines(before, after) == [
    "corrected spacewalk to 045/09:35, predicted 045/08:55",
    "4 tasks moved, 1 correction, 13 bytes",
  ]
}

test "a prediction past the last clock time stays a plain number" {
  before = "wake 000/00:00 30\nwash 000/00:30 15 after:wake\n"
    + "vent 999/20:00 60\nseal 999/21:00 30 after:vent\n"
  after = "wake 000/23:45 30\nwash 001/00:15 15 after:wake\n"
    + "vent 999/23:00 60\nseal 999/21:00 30 after:vent\n"
  expect explained_lines(before, after) == [
    "corrected wake to 000/23:45, predicted 000/00:00",
    "corrected vent to 999/23:00, predicted 999/20:00",
    "corrected seal to 999/21:00, predicted 1440000",
    "3 tasks moved, 3 corrections, 18 bytes",
  ]
}

// The new start's notation decides, whatever the old one's was.
fn correction(was: Str, now: Str) -> Text {
  lines = explained_lines("a {was} 1\n", "a {now} 1\n")
  lines[lines.size - 2]
}

test correction {
  "5/08:55", "45/09:35"  => "corrected a to 045/09:35, predicted 005/08:55"
  "65335", "045/09:35"   => "corrected a to 045/09:35, predicted 045/08:55"
  "045/08:55", "65375"   => "corrected a to 65375, predicted 65335"
  "-1", "0/00:00"        => "corrected a to 000/00:00, predicted -1"
  "1439999", "0/00:00"   => "corrected a to 000/00:00, predicted 999/23:59"
  "000/00:00", "-1"      => "corrected a to -1, predicted 0"
  "999/23:59", "1440000" => "corrected a to 1440000, predicted 1439999"
}

test "a name can't send codes to the terminal" {
  expect not explained("\u{1b}[2J 0 1\n", "").contains("\u{1b}")
}

test "lines that no sorting explains are counted" {
  expect explained("a 0 1\nb 1 1\nc 2 1\n", "c 2 1\na 0 1\nb 1 1\n")
    == "placed 1 line in the file\n0 tasks moved, 0 corrections, 12 bytes\n"
}
