const morning = "# day 1\nwake 0 10\nwash 10 5 after:wake\neat 15 20 after:wash\n"

fn edits_to(revised: Str) -> Edits {
  var catalog = Catalog.new()
  before = catalog.read_plan(morning)
  after = catalog.read_plan(revised)
  Edits.between(catalog, before, after)
}

// The text of the draft, with its notation's number for every start.
fn drafted(edits: Edits, carries_clock_times: Bool = false) -> Text? {
  var catalog = Catalog.new()
  before = catalog.read_plan(morning)
  texts = try edits.texts(before)
  draft = try edits.draft(edit catalog, before.tasks, texts, carries_clock_times)
  concat([texts.preamble, draft.tasks.flat_map(task => wording(task))]).utf8_lossy()
}

test "new starts and a new order of lines aren't edits" {
  expect edits_to("# day 1\neat -5 20 after:wash\nwake 1000 10\nwash 7 5 after:wake\n") == Edits {}
}

fn is_edit(was: Str, now: Str) -> Bool {
  var catalog = Catalog.new()
  (old_text, new_text) = ("a {was} 1", "a {now} 1")
  before = catalog.read_plan(old_text)
  after = catalog.read_plan(new_text)
  not Edits.between(catalog, before, after).reworded.is_empty()
}

test is_edit {
  "099/23:00", "100/01:00" => false
  "100/01:00", "009/23:00" => false
  "9/23:00", "10/01:00"    => false
  "10/01:00", "9/23:00"    => false
  "99/23:00", "100/01:00"  => false
  "09/23:00", "10/01:00"   => false
  "100/01:00", "99/23:00"  => true
  "10/01:00", "09/23:00"   => true
  "045/08:55", "45/08:55"  => true
  "045/08:55", "65335"     => true
  "65335", "045/08:55"     => true
}

test "a rewording holds only what changed" {
  splice = Splice { front: 7, back: 13, middle: "2" }
  expect edits_to(morning.replace("wash 10 5", "wash 99 25"))
    == Edits { reworded: [Rewording { task: 1, splice }] }
}

test "a change of notation takes one byte of text" {
  edits = edits_to(morning.replace("wash 10", "wash 000/00:10") + "run 1/00:00 9\n")
  expect edits.reworded
    == [Rewording { task: 1, splice: Splice { front: 5, back: 14, middle: "3" } }]
  expect drafted(edits, carries_clock_times: true)
    == "# day 1\nwake 0 10\nwash 3 5 after:wake\neat 0 20 after:wash\nrun 1 9\n"
}

test "the draft has the kept tasks in their old order, and then the added ones" {
  edits = edits_to("# day 2\nrun-1 0 9\neat 15 20 after:run-2\nrun-2 9 9\nwake 0 10\n")
  expect edits.removed == [1]
  expect edits.added[1] == Splice { front: 4, back: 5, middle: "2" }
  expect drafted(edits) == "# day 2\nwake 0 10\neat 0 20 after:run-2\nrun-1 0 9\nrun-2 0 9\n"
}

fn replacing(text: Str) -> Splice { Splice { front: 0, back: 0, middle: text.bytes } }

test "edits that don't fit the plan are refused" {
  edits = each(
    Edits { preamble: Splice { front: 5, back: 4, middle: [] } },
    Edits { removed: [3] },
    Edits { reworded: [Rewording { task: 3, splice: replacing("a 0 1") }] },
    Edits { removed: [1], reworded: [Rewording { task: 1, splice: replacing("a 0 1") }] },
    Edits { added: [replacing("")] },
    Edits { added: [replacing("no task")] },
    Edits { added: [replacing("a 0 1\nb 0 1\n")] },
    Edits { added: [replacing("wake 0 1\n")] },
    Edits { added: [replacing("a 0 1\n"), replacing("a 0 2\n")] },
    Edits { reworded: [Rewording { task: 0, splice: replacing("eat 0 1\n") }] },
  )
  expect drafted(edits) is none
}

test "a wording with no such notation is refused, in a patch that carries clock times" {
  edits = Edits { added: [replacing(each("a 4 1", "a -1 1"))] }
  expect drafted(edits, carries_clock_times: true) is none
  expect drafted(edits, carries_clock_times: false) is not none
}

const long_task = "a 0 1 #" + "x".repeat(40_000) + "\n"

// Adds the long task, and then copies of it that begin with each of these in place of its name.
fn copies_named(names: [Text]) -> Edits {
  copies = names.map(name => Splice { front: 0, back: long_task.size - 1, middle: name.bytes })
  Edits { added: [replacing(long_task)] + copies }
}

// Spelled out, these would take 600 MB.
test "long copies that can't be a plan are refused before they're spelled out" {
  var catalog = Catalog.new()
  before = catalog.read_plan(morning)
  names = match each(0..3) {
    0 => List<Text>.filled(15_000, "a")
    1 => List.filled_by(15_000, at => "t{at % 3}")
    else => List.filled_by(15_000, at => "not+a+name{at}")
  }

  expect copies_named(names).texts(before) is none
}

test "long copies with names of their own are accepted" {
  text = drafted(copies_named(["b", "c"])) else panic("the edits fit")
  expect text.ends_with(long_task + "b" + long_task[1..] + "c" + long_task[1..])
}
