fn rewritten(text: [u8], delay: Int = 0) -> List<u8> {
  var catalog = Catalog.new()
  plan = catalog.read_plan(text)
  var out = copy plan.preamble
  for task in plan.tasks { task.write(task.start + delay, edit out) }
  out
}

test "a line gives a name, a start, a duration and links" {
  var catalog = Catalog.new()
  plan = catalog.read_plan("walk -30 90 after:suit-up+5 with:film crew:ana  # outside\n")
  [task] = plan.tasks else panic("expected one task")
  expect catalog.spelling(task.name) == "walk".bytes and task.start == -30 and task.duration == 90

  links = catalog.links_of(task)
  expect links.map(link => link.kind) == [:after(5), :beside(0), :crew]
  expect links.map(link => catalog.spelling(link.target).utf8_lossy()) == ["suit-up", "film", "ana"]
}

test "any task's start may be a clock time, among plain numbers" {
  var catalog = Catalog.new()
  plan = catalog.read_plan("a 045/08:55 240\nb 65335 1\nday 45/08:55\t9 opens:ana every:1440\n")
  expect plan.tasks.map(task => task.start) == [65335, 65335, 65335]
}

test "a period goes with each window that its task opens, wherever it's written" {
  var catalog = Catalog.new()
  plan = catalog.read_plan("day 0 9 opens:ana every:24 opens:bo\nx 0 1 opens:a\ny 0 1 during:a\n")
  expect plan.tasks.map(task => catalog.links_of(task).map(link => link.kind))
    == [[:opens(24), :opens(24)], [:opens(0)], [:during]]
}

fn mentions_windows(text: Str) -> Bool {
  var catalog = Catalog.new()
  _ = catalog.read_plan(text)
  catalog.mentions_windows
}

test mentions_windows {
  "a 0 1 opens:ana"                         => true
  "a 0 1 during:nowhere"                    => true
  "a 0 1 crew:ana # during:comms"           => false
  "opens:a 0 1 after:every:5 crew:during:a" => false
}

test "two plans in one catalog share their names" {
  var catalog = Catalog.new()
  before = catalog.read_plan("a 0 1\nb 1 1\n")
  revised = catalog.read_plan("c 0 1\nb 1 1\n")
  expect before.tasks.map(task => catalog.positions(revised.tasks)[task.name]) == [none, 1]
}

test "a plan is written back byte for byte" {
  text = each(
    "",
    "# only a comment",
    "\u{feff}# day 1\r\n\r\n  a\t0  5 \r\n# later\r\nb 5 0#note\r\n ",
    "réveil -999999999999999999 999999999999999999 after:nobody+999999999999999999",
    "day 0 9\tevery:999999999999999999  opens:ana#note\ncall 1 1 during:ana",
    "a 5/00:00 1\nb 05/00:00 1\nc 005/00:00 1\nd 7200 1\ne\t999/23:59\r1",
  )
  expect rewritten(text) == text.bytes
}

test "only the start changes when a task is written with another" {
  expect rewritten("# 7\na7  7 7 after:b+7 # 7\n", 93) == "# 7\na7  100 7 after:b+7 # 7\n".bytes
}

test "a clock time keeps its padding when it's written with another start" {
  expect rewritten("a 9/23:59 1\nb 08/23:59 1\nc 098/23:59 1 # 098/23:59\n", 1)
    == "a 10/00:00 1\nb 09/00:00 1\nc 099/00:00 1 # 098/23:59\n".bytes
}

fn mistake_in(line: Str) -> Mistake? {
  _ = rewritten("# first\nfirst 0 1\n\n{line}\nlast 0 1\n") catch e {
    expect e.number == 4
    return e.mistake
  }

  none
}

test mistake_in {
  "a 0 1"                                   => none
  "a+b 0 1"                                 => :bad_name
  "a 0 1 after:"                            => :bad_name
  "a 0 1 crew:ana,bo"                       => :bad_name
  "a 0 1 crew:ana+5"                        => :bad_name
  "a"                                       => :bad_start
  "a 0830 1"                                => :bad_start
  "a 8:30 1"                                => :bad_start
  "a -0 1"                                  => :bad_start
  "a +1 1"                                  => :bad_start
  "a 1000000000000000000 1"                 => :bad_start
  "a 045/24:00 1"                           => :bad_start
  "a 045/6:30 1"                            => :bad_start
  "a -45/06:30 1"                           => :bad_start
  "a 045/06:30x 1"                          => :bad_start
  "a 045/ 06:30 1"                          => :bad_start
  "a 045/06:30# 1"                          => :bad_duration
  "a 045/06:30 000/00:15"                   => :bad_duration
  "a 0 1 after:b+0/00:15"                   => :bad_lag
  "a 0 1 opens:w every:1/00:00"             => :bad_period
  "a 0 # 1"                                 => :bad_duration
  "a 0 -1"                                  => :bad_duration
  "a 0 1 after:b+"                          => :bad_lag
  "a 0 1 after:b+-5"                        => :bad_lag
  "a 0 1 before:b"                          => :bad_link
  "first 5 1"                               => :repeated_name
  "a 0 1 opens:w opens:w every:1"           => none
  "a 0 1 opens:w after:first"               => :linked_opening
  "a 0 1 with:nobody opens:w"               => :linked_opening
  "a 0 1 opens:w crew:ana"                  => :linked_opening
  "a 0 1 opens:w during:v"                  => :linked_opening
  "a 0 1 opens:w every:5 every:5"           => :repeated_period
  "a 0 1 every:5"                           => :stray_period
  "a 0 1 during:w every:5"                  => :stray_period
  "a 0 1 opens:w every:"                    => :bad_period
  "a 0 1 opens:w every:0"                   => :bad_period
  "a 0 1 opens:w every:05"                  => :bad_period
  "a 0 1 opens:w every:-5"                  => :bad_period
  "a 0 1 opens:w every:5+1"                 => :bad_period
  "a 0 1 opens:w every:1000000000000000000" => :bad_period
  "a 0 1 opens:"                            => :bad_name
  "a 0 1 opens:w+5"                         => :bad_name
  "a 0 1 during:"                           => :bad_name
  "a 0 1 during:w+5"                        => :bad_name
  "a 0 1 during:v,w"                        => :bad_name
}
