import random
import ./planner { Job, plan_text, random_jobs, schedule }

// Plans made of these have repeated, circular, broken and dangling links, and ties.
type Few = Int where 0 <= it < 6
type Word = after(Few, Few) | beside(Few) | crew(Bool)
type Start = near(Few) | anywhere(plan.Time)

table Ending | text: Str {
  plain      | "\n"
  windows    | "\r\n"
  comment    | " # é\n\n# more\n"
}

data Line { name: Few, start: Start, duration: plan.Length, words: List<Word>, ending: Ending }
data Sketch { has_title: Bool, lines: List<Line>, is_cut_short: Bool }

fn Sketch.text(self) -> Text {
  var text = if @has_title { "# title\n" } else { "" }, names = Set<Int>()
  for line in @lines {
    if names.has(line.name) { continue }
    names.add(line.name)
    start: Int = match line.start {
      :near(time) => time
      :anywhere(time) => time
    }

    text.add("t{line.name} {start} {line.duration}")
    for word in line.words {
      text.add(match word {
        :after(name, lag) => " after:t{name}+{lag}"
        :beside(name) => " with:t{name}"
        :crew(member) => " crew:{member}"
      })
    }

    text.add(line.ending.text)
  }

  if @is_cut_short { text.trim_end() } else { text }
}

test "any plan can be turned into any other" (before: Sketch, after: Sketch) {
  (old_text, new_text) = (before.text(), after.text())
  expect apply(old_text, diff(old_text, new_text)) == new_text.bytes
}

test "the starts can change in any way at all" (before: Sketch, starts: List<Start>) {
  var after = copy before
  for at, edit line in after.lines { line.start = starts.get(at) else line.start }
  (old_text, new_text) = (before.text(), after.text())
  expect apply(old_text, diff(old_text, new_text)) == new_text.bytes
}

test "a plan that hasn't changed needs nothing, however tangled its links" (sketch: Sketch) {
  changes = compare(sketch.text(), sketch.text())
  expect changes.edits == Edits {} and changes.surprises == Surprises {}
  expect changes.encode().size == 11
}

const monday = "# Monday\na 0 10 crew:ana\nb 10 5 after:a\nc 15 5 crew:ana\nd 20 5 with:c+5\n"
const tuesday = "# Tuesday\nd 9 6 with:c+5\nx 3 1 crew:ana\nc 4 5 crew:ana\na 9 10 crew:ana\n"

test "a patch with any one bit flipped never gives a wrong plan" {
  bytes = diff(monday, tuesday)
  for bit in 0..8 * bytes.size {
    var flipped = copy bytes
    flipped[bit / 8] ^= u8(1) << (bit % 8)
    rebuilt = apply(monday, flipped) catch _ { continue }
    expect rebuilt == tuesday.bytes
  }
}

test "a patch is refused for any plan but its own" {
  bytes = diff(monday, tuesday)
  expect apply(monday, bytes) == tuesday.bytes
  expect apply(
    each(tuesday, "", "no plan", monday.replace("b 10", "b 11")),
    bytes,
  ) fails :wrong_plan
}

test "a refusal says what's wrong with the patch" {
  changes = compare(monday, tuesday)
  expect apply(monday, "") fails :not_a_patch
  expect apply(monday, tuesday) fails :not_a_patch
  expect apply(monday, changes.encode()[..12]) fails :damaged
  expect apply(monday, Patch { ..changes, lines: Order {} }.encode()) fails :damaged
}

test "a mistake is traced to its plan" {
  expect diff("a 0", monday) fails :old_plan(BadLine { number: 1, mistake: :bad_duration })
  expect diff(monday, "\na") fails :new_plan(BadLine { number: 2, mistake: :bad_start })
}

// Checks that the patch works, and returns how many corrections it has.
fn correction_count(before: [Job], after: [Job]) -> Int {
  (old_text, new_text) = (plan_text(before), plan_text(after))
  bytes = diff(old_text, new_text)
  expect apply(old_text, bytes) == new_text.bytes
  patch.decode(bytes).surprises.corrections.size
}

test "a delay is the only correction, whatever it pushes" (seed: u32) {
  var rng = random.new(seed), jobs = random_jobs(edit rng, 30)
  for edit job in jobs {
    if rng.chance(0.2) { job.not_before = rng.below(600) }
  }

  var delayed = copy jobs
  late = rng.below(jobs.size)
  delayed[late].not_before = schedule(jobs)[late] + 1 + rng.below(200)
  expect correction_count(jobs, delayed) == 1
}

type Change = resize | remove | link | reassign | insert | postpone

test "what other edits push or pull needs no correction" (seed: u32, changes: List<Change>) {
  var rng = random.new(seed)
  jobs = random_jobs(edit rng, 30)
  var edited = copy jobs
  for step, change in changes.first_items(8) {
    at = 1 + rng.below(edited.size - 1)
    match change {
      :resize => edited[at].duration = 1 + rng.below(120)
      :remove => edited.remove(at)
      :link => edited[at].follows.push((edited[rng.below(at)].id, 0))
      :reassign => edited[at].crew = [rng.below(5)]
      :insert => {
        job = Job { id: 100 + step, duration: 5, follows: [(0, 0)], crew: [rng.below(4)] }
        edited.insert(at, job)
      }
      :postpone => {
        // The scheduler only looks back, so a job can't be put after one that's linked to it.
        job = edited.remove(at)
        follower = edited.find_where(other => {
          (other.follows + other.joins).any(((id, _)) => id == job.id)
        })

        edited.insert(at + rng.below((follower else edited.size) - at + 1), job)
      }
    }
  }

  expect correction_count(jobs, edited) == 0
  expect correction_count(edited, jobs) == 0
}

test "a link that's broken as soon as it's added costs a correction" {
  first = Job { id: 0, duration: 10 }
  jobs = [first, Job { id: 1, duration: 5, follows: [(0, 0)] }]
  added = Job { id: 2, duration: 5, follows: [(0, 0)] }
  expect correction_count(jobs, [first, Job { ..jobs[1], follows: [(0, 0), (2, 0)] }, added]) == 1
}

test "a delay that moves hundreds of tasks takes at most 14 bytes" {
  var rng = random.new(1)
  jobs = random_jobs(edit rng, 400)
  var delayed = copy jobs
  delayed[0].not_before = 45
  expect schedule(delayed) == schedule(jobs).map(start => start + 45)
  expect diff(plan_text(jobs), plan_text(delayed)).size <= 14
}

fn listed_by_start(jobs: [Job]) -> Text {
  starts = schedule(jobs)
  rows = List.filled_by(jobs.size, at => (starts[at], planner.line(jobs[at], starts[at])))
  rows.sorted().map(row => row.1).join("")
}

test "in a plan that's listed by start, the lines that a delay shuffles cost nothing" (seed: u32) {
  var rng = random.new(seed)
  jobs = random_jobs(edit rng, 40)
  var delayed = copy jobs
  delayed[1 + rng.below(5)].not_before = 500

  changes = patch.decode(diff(listed_by_start(jobs), listed_by_start(delayed)))
  expect changes.lines.moves == [] and changes.surprises.corrections.size == 1
}
