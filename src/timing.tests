import ./roster { Edits }

// Lists the surprises in a revision, and checks that they lead to its starts. Lines end with `;`.
fn surprises_in(old_text: Str, new_text: Str) -> Text {
  (old_lines, new_lines) = (old_text.replace(";", "\n") + "\n", new_text.replace(";", "\n") + "\n")
  var catalog = Catalog.new()
  before = catalog.read_plan(old_lines)
  after = catalog.read_plan(new_lines)
  edits = Edits.between(catalog, before, after)
  texts = edits.texts(before) else panic("the edits fit")
  draft = edits.draft(edit catalog, before.tasks, texts, catalog.mentions_clock_times)
    else panic("the edits fit")
  positions = catalog.positions(after.tasks)
  actual = draft.tasks.filter_map(task => after.tasks[try positions[task.name]].start)

  surprises = Surprises.find(formats.latest, catalog, before.tasks, draft, actual)
  expect surprises.starts(catalog, before.tasks, draft) == actual

  var words = surprises.queues.map(change => "{change.moves.size} moved")
  if surprises.habit != :push_and_pull { words.push(surprises.habit.name) }
  for correction in surprises.corrections {
    name = catalog.spelling(draft.tasks[correction.task].name)
    words.push("{name.utf8_lossy()} {correction.amount}")
  }

  words.join(", ")
}

// The chain is listed backwards, so the order of the lines is no help.
fn chain_becomes(revised: Str) -> Text {
  surprises_in("d 40 5 after:c;c 20 10 after:b;b 10 10 after:a;a 0 10", revised)
}

test chain_becomes {
  "d 40 5 after:c;c 20 10 after:b;b 10 10 after:a;a 0 10"                 => ""
  "d 40 5 after:c;c 25 10 after:b;b 15 10 after:a;a 5 10"                 => "a 5"
  "d 60 5 after:c;c 50 10 after:b;b 40 10 after:a;a 30 10"                => "a 30"
  "d 40 5 after:c;c 13 10 after:b;b 3 10 after:a;a -7 10"                 => "a -7"
  "d 45 5 after:c;c 35 10 after:b;b 25 10 after:a;a 0 25"                 => ""
  "d 40 5 after:c;c 10 10 after:a;a 0 10"                                 => ""
  "d 40 5 after:c;c 20 10 after:b;a 0 10"                                 => ""
  "d 42 5 after:c;c 32 10 after:x;x 20 12 after:b;b 10 10 after:a;a 0 10" => ""
  "d 40 5 after:c;c 20 10 after:b;b 10 10 after:a;a 5 10"                 => "b -5, a 5"
}

test "the sender picks the habit that fits" {
  expect chain_becomes("d 40 5 after:c;c 20 10 after:b;b 10 10 after:a;a 0 4") == "push_only"
  expect chain_becomes("d 45 5 after:c;c 25 10 after:b;b 15 10 after:a;a 5 10") == "keep_slack, a 5"
}

fn shift_becomes(revised: Str) -> Text {
  lines = revised.replace(";", " crew:ana;") + " crew:ana"
  surprises_in("c 20 10 crew:ana;a 0 10 crew:ana;b 10 10 crew:ana;d 30 10 crew:ana", lines)
}

test shift_becomes {
  "a 99 10;b 109 10;c 119 10;d 129 10"    => "a 99"
  "a 0 10;c 10 10;d 20 10"                => ""
  "a 0 10;x 10 3;b 13 10;c 23 10;d 33 10" => "1 moved"
  "a 0 10;b 10 10;c 20 10;d 30 10;x 40 3" => ""
  "a 0 10;c 10 10;d 20 10;b 30 10"        => "1 moved"
}

// Task c starts 3 too early for a, and just on time for b.
fn overlap_becomes(a: Int, b: Int, c: Int) -> Text {
  surprises_in(
    "a 0 13;b 0 10;c 10 5 after:a with:a+11 after:b",
    "a {a} 13;b {b} 10;c {c} 5 after:a with:a+11 after:b",
  )
}

test overlap_becomes {
  0, 0, 10  => ""
  5, 0, 15  => "a 5"
  0, 5, 15  => "b 5"
  -5, -5, 5 => "a -5, b -5"
  0, 0, 13  => "c 3"
}

fn circle_becomes(revised: Str) -> Text {
  surprises_in("a 0 10 after:c;b 10 10 after:a;c 20 10 after:b;d 30 1 after:c after:d", revised)
}

test circle_becomes {
  "a 0 10 after:c;b 10 10 after:a;c 20 10 after:b;d 30 1 after:c after:d" => ""
  "a 5 10 after:c;b 15 10 after:a;c 25 10 after:b;d 35 1 after:c after:d" => "b 5"
}

// Ana works from 0 to 100 in every 200, and b has to wait for her second day.
fn night_becomes(revised: Str) -> Text {
  day = "day 0 100 opens:ana every:200"
  surprises_in("{day};a 50 40 crew:ana;b 200 20 crew:ana;c 220 5 after:b", "{day};{revised}")
}

test night_becomes {
  "a 60 40 crew:ana;b 200 20 crew:ana;c 220 5 after:b"  => "a 10"
  "a 260 40 crew:ana;b 400 20 crew:ana;c 420 5 after:b" => "a 210"
  "a 40 40 crew:ana;b 80 20 crew:ana;c 100 5 after:b"   => "a -10"  // It only waited for morning.
  "a 50 40 crew:ana;b 90 10 crew:ana;c 100 5 after:b"   => ""  // It's now short enough.
  "a 50 40 crew:ana;b 90 20 after:a;c 110 5 after:b"    => ""  // It no longer has a window.
  "a 50 40 crew:ana;b 90 20 crew:ana;c 110 5 after:b"   => "b -110"  // It breaks its window.
  "a 200 60 crew:ana;b 260 20 crew:ana;c 280 5 after:b" => ""  // It has no links, and is too long.
}

// The openings are listed last, and t waits for the second.
fn passes_become(revised: Str) -> Text {
  surprises_in(
    "a 0 15;t 50 10 after:a during:w;p 10 10 opens:w;q 50 10 opens:w",
    "a 0 15;{revised}",
  )
}

test passes_become {
  "t 70 10 after:a during:w;p 10 10 opens:w;q 70 10 opens:w"                 => "q 20"
  "t 30 10 after:a during:w;p 30 10 opens:w;q 50 10 opens:w"                 => "p 20"
  "t 15 10 after:a during:w;p 10 15 opens:w;q 50 10 opens:w"                 => ""
  "t 35 10 after:a during:w;p 10 10 opens:w every:25"                        => ""
  "t 15 10 after:a during:w;p 10 10 opens:w"                                 => ""  // There's no fit,
  "t 15 10 after:a during:w;p 10 10;q 50 10"                                 => ""  // or no window.
  "t 20 10 after:a during:w;p 10 10 opens:w;q 50 10 opens:w;r 20 10 opens:w" => "r 20"
  "t 50 10 after:a during:w;p 10 10 opens:w;q 50 10 opens:w;x 10 5 during:w" => ""
}

test "a task that didn't fit has no windows in either plan" {
  // It's pushed past an opening, and its new windows are ignored too.
  old_text = "p 30 10 opens:w;a 0 15;t 15 10 after:a during:w"
  expect surprises_in(old_text, "p 30 10 opens:w;a 5 15;t 20 10 after:a during:w") == "a 5"
  expect surprises_in(old_text, "p 30 10 opens:v;a 0 15;t 15 10 after:a during:v") == ""

  // It had slack, though its links would have had it wait for a later opening.
  expect surprises_in(
    "p 30 10 opens:w;a 0 15;t 20 10 after:a during:w",
    "p 30 10 opens:w;a 0 5;t 20 10 after:a during:w",
  ) == ""
}

test "a task whose window had no opening did fit, so it goes by a new one" {
  expect surprises_in("p 30 10;t 0 10 crew:ana", "p 30 10 opens:ana;t 30 10 crew:ana") == ""
}

test "a link to an opening goes by its first occurrence" {
  expect surprises_in(
    "t 110 5 after:p during:w;u 20 5 after:p;p 10 10 opens:w every:100",
    "t 117 5 after:p during:w;u 27 5 after:p;p 17 10 opens:w every:100",
  ) == "p 7"
}

test "a broken link's overlap is allowed before the time is fitted" {
  expect surprises_in(
    "p 0 20 opens:w every:100;a 0 13;t 10 10 after:a during:w",
    "p 0 20 opens:w every:100;a 1 13;t 100 10 after:a during:w",
  ) == "a 1"
}

test "starts can jump from one end of time to the other" {
  far = plan.max_time
  expect surprises_in(
    "a {far} {far};b -{far} 0 after:a+{far};c {far} 0",
    "a -{far} 0;b {far} 0 after:a;c -{far} 0",
  ) == "a {-2 * far}, b {6 * far}, c {-2 * far}"
}

test "surprises that don't fit the draft are refused" {
  var catalog = Catalog.new()
  tasks = catalog.read_plan("a 5 1 crew:ana").tasks
  surprises = each(
    Surprises { queues: [QueueChange { member: 1, moves: [] }] },
    Surprises {
      queues: [QueueChange { member: 0, moves: [Move { source: 1, target: 0, count: 1 }] }],
    },
    Surprises { corrections: [Correction { task: 1, amount: 1 }] },
    Surprises { corrections: [Correction { task: 0, amount: plan.max_time }] },
    Surprises { corrections: [Correction { task: 0, amount: Int.max_value() }] },
  )
  expect surprises.starts(catalog, tasks, Draft { tasks, origins: [0] }) is none
}
