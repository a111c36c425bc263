// What the receiver does with a patch that's damaged, forged or made for another plan.
import xxh
import ./delta
import ./forecast
import ./formats { Format }
import ./lines { Order }
import ./moves { Move }
import ./patch { Patch }
import ./plan { Catalog }
import ./report
import ./roster { Rewording, Splice }
import ./samples { Few, Sketch, monday, tuesday }
import ./timing { QueueChange }
import ./walk { Correction }

fn honest_patch(old_text: Str, new_text: Str) -> Patch {
  patch.decode(delta.diff(old_text, new_text))
}

test "a patch with any one bit flipped never gives a wrong plan" {
  bytes = delta.diff(monday, tuesday)
  for bit in 0..8 * bytes.size {
    var flipped = copy bytes
    flipped[bit / 8] ^= u8(1) << (bit % 8)
    rebuilt = delta.apply(monday, flipped) catch _ { continue }
    expect rebuilt == tuesday.bytes
  }
}

test "a patch is refused for any plan but its own" {
  bytes = delta.diff(monday, tuesday)
  expect delta.apply(monday, bytes) == tuesday.bytes
  expect delta.apply(
    each(tuesday, "", "no plan", monday.replace("b 10", "b 11")),
    bytes,
  ) fails :wrong_plan
}

test "a refusal says what's wrong with the patch" {
  changes = honest_patch(monday, tuesday)
  expect delta.apply(monday, "") fails :not_a_patch
  expect delta.apply(monday, tuesday) fails :not_a_patch
  expect delta.apply(monday, changes.encode()[..12]) fails :damaged
  expect delta.apply(monday, Patch { ..changes, lines: Order {} }.encode()) fails :damaged
}

// These make a patch wrong in ways that still decode, so that they reach the code that applies it.
type Shift = (Few, Few, Few)
type Amount = small(Few) | any_at_all(Int)
data Cut { front: Few, back: Few, middle: Phrase }

table Phrase | text: Str {
  nothing    | ""
  letter     | "x"
  link       | " after:t1 crew:true\n"
  own_task   | "x 0 3 with:t0 crew:false\n"
  same_name  | "t1 0 999999999999999999 after:t2+999999999999999999\n"
  opening    | "w 0 4 opens:true every:5\n"
  on_clock   | "z 45/08:55 1\n"
  unfinished | "y 7 1"
}

type Tampering =
  | preamble(Cut)
  | remove(Few)
  | reword(Few, Cut)
  | add(Cut)
  | reorder_queue(Few, Shift)
  | format(Format)
  | habit(forecast.Habit)
  | correct(Few, Amount)
  | sort(lines.Sorting)
  | move_lines(Shift)

fn Cut.splice(self) -> Splice {
  Splice { front: @front, back: @back, middle: @middle.text.bytes }
}

// The format can only hold rising lists, so a new item replaces those that it doesn't follow.
fn shift(edit list: List<Move>, numbers: Shift) {
  (source, target, count) = numbers
  list.retain(move => move.target + move.count <= target)
  list.push(Move { source, target, count: 1 + count / 3 })
}

fn tamper(edit changes: Patch, tampering: Tampering) {
  edit edits = changes.edits
  edit surprises = changes.surprises
  match tampering {
    :preamble(cut) => edits.preamble = cut.splice()
    :remove(task) => edits.removed = edits.removed.filter(other => other < task) + [task]
    :reword(task, cut) => {
      edits.reworded.retain(other => other.task < task)
      edits.reworded.push(Rewording { task, splice: cut.splice() })
    }
    :add(cut) => edits.added.push(cut.splice())
    :reorder_queue(member, numbers) => {
      var list = copy surprises.queues.first_where(other => other.member == member)?.moves else []
      shift(edit list, numbers)
      surprises.queues.retain(other => other.member < member)
      surprises.queues.push(QueueChange { member, moves: list })
    }
    :format(format) => surprises.format = format
    :habit(habit) => surprises.habit = habit
    :correct(task, size) => {
      amount: Int = match size {
        :small(number) => number
        :any_at_all(number) => number
      }

      surprises.corrections.retain(other => other.task < task)
      if amount != 0 { surprises.corrections.push(Correction { task, amount }) }
    }
    :sort(sorting) => changes.lines.sorting = sorting
    :move_lines(numbers) => shift(edit changes.lines.moves, numbers)
  }
}

// The text that a patch stands for, whatever its check says. No task may be lost or repeated.
fn spelled_out(old_text: Str, changes: Patch) -> List<u8>? {
  var catalog = Catalog.new()
  before = catalog.read_plan(old_text) catch _ { panic("a sketch is a valid plan") }
  texts = try changes.edits.texts(before)
  carries_clock_times = changes.surprises.format.carries_clock_times
  draft = try changes.edits.draft(edit catalog, before.tasks, texts, carries_clock_times)
  if catalog.mentions_clock_times and not carries_clock_times { return none }
  starts = try changes.surprises.starts(catalog, before.tasks, draft)
  order = try changes.lines.arrange(catalog, draft.tasks, starts)
  expect Set.of(order.map(task => draft.tasks[task].name)).size == order.size
  expect order.size == before.tasks.size - changes.edits.removed.size + changes.edits.added.size

  var text = copy texts.preamble
  for task in order { draft.tasks[task].write(starts[task], edit text) }
  text
}

fn expect_no_wrong_plan(old_text: Str, new_text: Str, changes: Patch) {
  bytes = changes.encode()
  expect patch.decode(bytes) == changes

  spelled = spelled_out(old_text, changes)
  if spelled == new_text.bytes {
    expect delta.apply(old_text, bytes) == new_text.bytes
  } else {
    expect delta.apply(old_text, bytes) fails :damaged
    expect report.explain(old_text, bytes) fails :damaged
  }

  // A forger can work out the new plan's check too, and mustn't be able to cause a crash with it.
  if spelled is some(text) {
    forged = Patch { ..changes, new_check: u32.wrap(xxh.xxh64(text, xxh.xxh64(old_text))) }.encode()
    expect delta.apply(old_text, forged) == text
    expect report.explain(old_text, forged) succeeds
  }
}

test "a patch that's tampered with gives the new plan or is refused" (
  before: Sketch,
  after: Sketch,
  tamperings: List<Tampering>,
) {
  (old_text, new_text) = (before.text(), after.text())
  honest = honest_patch(old_text, new_text)
  var piled_up = copy honest
  for tampering in tamperings {
    var once = copy honest
    tamper(edit once, tampering)
    expect_no_wrong_plan(old_text, new_text, once)

    // Those that fit are kept, so that the patch drifts far from any that a sender would make.
    var again = copy piled_up
    tamper(edit again, tampering)
    expect_no_wrong_plan(old_text, new_text, again)
    if spelled_out(old_text, again) is not none { piled_up = again }
  }
}

test "the largest numbers that decode are refused, wherever they are" {
  huge: Size = (1 << 56) - 1
  splice = each(
    Splice { front: huge, back: huge, middle: [] },
    Splice { front: 0, back: huge, middle: [] },
  )
  list = [
    each(Move { source: huge, target: 0, count: huge }, Move { source: 0, target: huge, count: 1 }),
  ]
  var changes = honest_patch(monday, monday)
  match each(0..8) {
    0 => changes.edits.preamble = splice
    1 => changes.edits.removed = [huge]
    2 => changes.edits.reworded = [Rewording { task: each(0, huge), splice }]
    3 => changes.edits.added = [splice]
    4 => changes.surprises.queues = [QueueChange { member: each(0, huge), moves: list }]
    5 => changes.surprises.corrections = [Correction { task: huge, amount: 1 }]
    6 => changes.surprises.corrections = [Correction { task: 1, amount: Int.min_value() }]
    else => changes.lines.moves = list
  }

  expect_no_wrong_plan(monday, monday, changes)
}

test "a patch that carries the check of a plan that can't be read is refused" {
  changes = Patch { ..honest_patch("", ""), old_check: u32.wrap(xxh.xxh64("no plan")) }
  expect delta.apply("no plan", changes.encode()) fails :wrong_plan
}
