import random
import ./forecast
import ./moves { Move }
import ./planner { Job, Manner, plan_text, random_jobs, schedule }
import ./report
import ./roster { Rewording, Splice }
import ./timing { QueueChange }
import ./walk { Correction }

// Plans made of these have repeated, circular, broken and dangling links, and ties.
type Few = Int where 0 <= it < 6
type Word = after(Few, Few) | beside(Few) | crew(Bool)
type Start = near(Few) | anywhere(plan.Time) | on_clock(Day, minute: Few, day_width: Few)

// These are where a day gains a digit.
table Day | number: Int {
  first   | 0
  ninth   | 9
  tenth   | 10
  late    | 99
  later   | 100
  last    | 999
}

table Ending | text: Str {
  plain      | "\n"
  windows    | "\r\n"
  comment    | " # é\n\n# more\n"
}

// The windows have the crew members' names. A period of 0 is left out.
type Role = plain | during(Bool) | opens(Bool, plan.Length)

data Line {
  name: Few,
  start: Start,
  duration: plan.Length,
  words: List<Word>,
  role: Role,
  ending: Ending,
}

data Sketch {
  has_title: Bool,
  has_windows: Bool,
  has_clock_times: Bool,
  lines: List<Line>,
  is_cut_short: Bool,
}

fn Sketch.text(self) -> Text {
  var text = if @has_title { "# title\n" } else { "" }, names = Set<Int>()
  for line in @lines {
    if names.has(line.name) { continue }
    names.add(line.name)
    start = match line.start {
      :near(time) => "{time}"
      :anywhere(time) => "{time}"
      :on_clock(day, minute, _) if not @has_clock_times => "{1440 * day.number + minute}"
      :on_clock(day, minute, width) => planner.clock_time(1440 * day.number + minute, min(width, 3))
    }

    text.add("t{line.name} {start} {line.duration}")
    role = if @has_windows { line.role } else { Role.plain }
    text.add(match role {
      :plain => ""
      :during(window) => " during:{window}"
      :opens(window, 0) => " opens:{window}"
      :opens(window, period) => " opens:{window} every:{period}"
    })

    for word in line.words {
      if role is :opens(_, _) { break }
      text.add(match word {
        :after(name, lag) => " after:t{name}+{lag}"
        :beside(name) => " with:t{name}"
        :crew(member) => " crew:{member}"
      })
    }

    text.add(line.ending.text)
  }

  if @is_cut_short { text.trim_end() } else { text }
}

test "any plan can be turned into any other" (before: Sketch, after: Sketch) {
  (old_text, new_text) = (before.text(), after.text())
  expect apply(old_text, diff(old_text, new_text)) == new_text.bytes
}

test "the starts can change in any way at all" (before: Sketch, starts: List<Start>) {
  var after = copy before
  for at, edit line in after.lines { line.start = starts.get(at) else line.start }
  (old_text, new_text) = (before.text(), after.text())
  expect apply(old_text, diff(old_text, new_text)) == new_text.bytes
}

test "a plan that hasn't changed needs nothing, however tangled its links" (sketch: Sketch) {
  changes = compare(sketch.text(), sketch.text())
  has_windows = ["opens:", "during:"].any(word => sketch.text().contains(word))
  format: Format = if sketch.text().contains("/") {
    if has_windows { :sixth } else { :fourth }
  } else {
    if has_windows { :third } else { :first }
  }

  expect changes.edits == Edits {} and changes.surprises == Surprises { format }
  expect changes.encode().size == 11
}

test "windows at the ends of time, that never agree, still give the new plan" {
  far = plan.max_time
  (early, late, length) = (each(-far, far), each(-far, 0, far), each(0, far))
  windows =
    "a {early} {length} opens:a every:{each(1, far - 1)}\nb 1 {length} opens:b every:{far}\n"
  links = "{length} after:x+{far} during:a during:b"
  old_text = "{windows}x -{far} 0\nt 1 {links}\n"
  new_text = "{windows}x {far} {far}\nt {late} {links}\nadded -{far} {links}\n"
  expect apply(old_text, diff(old_text, new_text)) == new_text.bytes
  expect apply(new_text, diff(new_text, old_text)) == old_text.bytes
}

test "a start that's written in another way is rebuilt, and needs no correction" {
  spellings = ["7735", "5/08:55", "05/08:55", "005/08:55"]
  (was, now) = (spellings[each(0..4)], spellings[each(0..4)])
  expect corrections_in("a {was} 5\nb 7740 1 after:a\n", "a {now} 5\nb 7740 1 after:a\n") == 0
}

// Names and gaps that a wording might not keep when it's read again on its own.
const odd_names: List<Text> = ["a", "0", "-5", "after:a", "\u{feff}a", "é\u{0}"]
const odd_gaps: List<Text> = [" ", "\t", "  ", "\r", " \t ", " "]
const odd_endings: List<Text> = ["\n", "\r\n", "#\n", " \n\n ", "\n\t# a 0 1\n", "\r\r\n"]

data OddLine { name: Few, gap: Few, start: i8, leader: Few, member: Few, ending: Few }

// The first line is a comment or a byte-order mark, so that a name can begin with one.
fn odd_text(has_mark: Bool, list: [OddLine]) -> Text {
  var text = if has_mark { "\u{feff}" } else { "#\n" }
  for at, line in list {
    if list[..at].any(other => other.name == line.name) { continue }
    links = ["after:{odd_names[line.leader]}", "crew:{odd_names[line.member]}"]
    words = [odd_names[line.name], "{line.start}", "0", links[0], links[1]]
    text.add(words.join(odd_gaps[line.gap]) + odd_endings[line.ending])
  }

  text
}

test "odd names and spacing are rebuilt byte for byte" (
  marks: (Bool, Bool),
  before: List<OddLine>,
  after: List<OddLine>,
) {
  (old_text, new_text) = (odd_text(marks.0, before), odd_text(marks.1, after))
  expect apply(old_text, diff(old_text, new_text)) == new_text.bytes
}

const monday = "# Monday\na 0 10 crew:ana\nb 10 5 after:a\nc 15 5 crew:ana\nd 20 5 with:c+5\n"
const tuesday = "# Tuesday\nd 9 6 with:c+5\nx 3 1 crew:ana\nc 4 5 crew:ana\na 9 10 crew:ana\n"

test "a patch with any one bit flipped never gives a wrong plan" {
  bytes = diff(monday, tuesday)
  for bit in 0..8 * bytes.size {
    var flipped = copy bytes
    flipped[bit / 8] ^= u8(1) << (bit % 8)
    rebuilt = apply(monday, flipped) catch _ { continue }
    expect rebuilt == tuesday.bytes
  }
}

test "a patch is refused for any plan but its own" {
  bytes = diff(monday, tuesday)
  expect apply(monday, bytes) == tuesday.bytes
  expect apply(
    each(tuesday, "", "no plan", monday.replace("b 10", "b 11")),
    bytes,
  ) fails :wrong_plan
}

test "a refusal says what's wrong with the patch" {
  changes = compare(monday, tuesday)
  expect apply(monday, "") fails :not_a_patch
  expect apply(monday, tuesday) fails :not_a_patch
  expect apply(monday, changes.encode()[..12]) fails :damaged
  expect apply(monday, Patch { ..changes, lines: Order {} }.encode()) fails :damaged
}

test "a mistake is traced to its plan" {
  expect diff("a 0", monday) fails :old_plan(BadLine { number: 1, mistake: :bad_duration })
  expect diff(monday, "\na") fails :new_plan(BadLine { number: 2, mistake: :bad_start })
}

test "a patch has the third format if either plan has a word about windows" {
  windowed = monday + each("day 0 9 opens:ana\n", "call 0 9 during:nowhere\n")
  (old_text, new_text) = each((monday, windowed), (windowed, monday), (windowed, windowed))
  changes = compare(old_text, new_text)
  expect changes.encode()[0] == 0xc7
  expect apply(old_text, changes.encode()) == new_text.bytes

  // The earlier formats are neither made nor accepted.
  format = each(Format.first, :second)
  expect diff(old_text, new_text, format) fails :has_windows
  relabeled = Patch { ..changes, surprises: Surprises { ..changes.surprises, format } }
  expect apply(old_text, relabeled.encode()) fails :damaged
}

// The builds that know the first three formats can't read a clock time.
test "a patch has a later format if either plan has a clock time" {
  (plain, byte, format) =
    each((monday, 0xc8, Format.first), (monday + "day 0 9 opens:ana\n", 0xca, Format.third))
  clocked = plain + "call 045/08:55 9\n"
  (old_text, new_text) = each((plain, clocked), (clocked, plain), (clocked, clocked))
  changes = compare(old_text, new_text)
  expect changes.encode()[0] == byte
  expect apply(old_text, changes.encode()) == new_text.bytes

  // The earlier formats are neither made nor accepted.
  expect diff(old_text, new_text, :third) fails :has_clock_times
  relabeled = Patch { ..changes, surprises: Surprises { ..changes.surprises, format } }
  expect apply(old_text, relabeled.encode()) fails :damaged
}

test "a clock time in a comment or a name doesn't change the format" {
  text = "045/08:55 0 1 after:045/08:55 # 045/08:55\n"
  expect diff(text, text)[0] == 0xc5
}

// Checks that the patch works, and returns how many corrections it has.
fn corrections_in(old_text: Str, new_text: Str) -> Int {
  bytes = diff(old_text, new_text)
  expect apply(old_text, bytes) == new_text.bytes
  patch.decode(bytes).surprises.corrections.size
}

fn correction_count(before: [Job], after: [Job]) -> Int {
  corrections_in(plan_text(before), plan_text(after))
}

test "a delay is the only correction, whatever it pushes" (seed: u32) {
  var rng = random.new(seed), jobs = random_jobs(edit rng, 30)
  for edit job in jobs {
    if rng.chance(0.2) { job.not_before = rng.below(600) }
  }

  var delayed = copy jobs
  late = rng.below(jobs.size)
  delayed[late].not_before = schedule(jobs)[late] + 1 + rng.below(200)
  expect correction_count(jobs, delayed) == 1
}

// Checks that the patch works, and returns the name and the amount of each correction.
fn corrections_between(jobs: [Job], was: [Int], now: [Int]) -> List<(Text, Int)> {
  (old_text, new_text) = (planner.text_at(jobs, was), planner.text_at(jobs, now))
  var found = List<(Text, Int)>()
  rebuilt = apply_and_inspect(old_text, diff(old_text, new_text), (catalog, revision) => {
    for correction in revision.patch.surprises.corrections {
      name = catalog.spelling(revision.draft.tasks[correction.task].name)
      found.push((name.utf8_lossy(), correction.amount))
    }
  })

  expect rebuilt == new_text.bytes
  found
}

test "one move is the only correction, with broken links and any habit" (seed: u32) {
  var rng = random.new(seed)
  jobs = random_jobs(edit rng, 20)
  was = planner.careless_starts(edit rng, jobs)
  (moved, start) = planner.random_move(edit rng, jobs, was)
  for manner in Manner.all {
    now = planner.replan(manner, jobs, was, moved, start)
    expect corrections_between(jobs, was, now) == [("t{moved}", start - was[moved])]
  }
}

test "a delay is the only correction, however many nights and passes it crosses" (seed: u32) {
  var rng = random.new(seed), jobs = random_jobs(edit rng, 30)
  if rng.chance(0.5) { planner.make_milestones(edit rng, edit jobs) }
  planner.add_nights_and_passes(edit rng, edit jobs)

  var delayed = copy jobs
  delayed[0].not_before += 1 + rng.below(2000)
  expect correction_count(jobs, delayed) == 1
  expect correction_count(delayed, jobs) == 1
}

// The plan begins shortly before a midnight, at which the day may gain a digit.
test "a delay is the only correction in clock times, across midnight too" (seed: u32, day: Day) {
  var rng = random.new(seed), jobs = random_jobs(edit rng, 30)
  if rng.chance(0.5) { planner.add_nights_and_passes(edit rng, edit jobs) }
  for edit job in jobs { job.not_before += 1440 * min(day.number, 900) + 1200 }
  var delayed = copy jobs
  delayed[0].not_before += 1 + rng.below(2000)

  // A width of 0 leaves a plain number.
  mixed = List.filled_by(jobs.size, _ => rng.below(4))
  for widths in [mixed, mixed.map(_ => 1), mixed.map(_ => 3)] {
    early = planner.in_clock_times(plan_text(jobs), widths)
    late = planner.in_clock_times(plan_text(delayed), widths)
    expect corrections_in(early, late) == 1 and corrections_in(late, early) == 1
  }
}

// The task that moves may be an opening.
test "one move is the only correction, with odd windows, broken links and any habit" (seed: u32) {
  var rng = random.new(seed), jobs = random_jobs(edit rng, 12)
  planner.add_odd_windows(edit rng, edit jobs)
  was = planner.careless_starts(edit rng, jobs)
  (moved, start) = planner.random_move(edit rng, jobs, was)
  for manner in Manner.all {
    now = planner.replan(manner, jobs, was, moved, start)
    expect corrections_between(jobs, was, now) == [("t{moved}", start - was[moved])]
  }
}

test "each circle that a move disturbs costs at most one more correction" (seed: u32) {
  var rng = random.new(seed), jobs = random_jobs(edit rng, 20)
  circles = [(3, 5), (8, 12), (14, 17)]
  for (first, end) in circles { planner.make_chain(edit jobs, first, end) }
  was = planner.careless_starts(edit rng, jobs)
  for (first, end) in circles { jobs[first].follows.push((end - 1, 0)) }

  (moved, start) = planner.random_move(edit rng, jobs, was)
  for manner in Manner.all {
    now = planner.replan(manner, jobs, was, moved, start)
    disturbed = circles.count(((first, end)) => now[first..end] != was[first..end])
    expect 1 <= corrections_between(jobs, was, now).size <= 1 + disturbed
  }
}

// The planners take no notice of their stray links, which may be old or come with the revision.
test "one move costs at most one more correction for each task that starts before its leader" (
  seed: u32,
) {
  var rng = random.new(seed)
  jobs = random_jobs(edit rng, 40)
  was = if rng.chance(0.7) { schedule(jobs) } else { planner.careless_starts(edit rng, jobs) }
  var tangled = copy jobs
  for _ in 0..=rng.below(3) { planner.add_stray_link(edit rng, edit tangled, was) }

  (moved, start) = planner.random_move(edit rng, jobs, was)
  for manner in Manner.all {
    new_text = planner.text_at(tangled, planner.replan(manner, jobs, was, moved, start))
    for old_text in [planner.text_at(tangled, was), planner.text_at(jobs, was)] {
      expect corrections_in(old_text, new_text) <= 1 + planner.count_early_jobs(tangled, was)
    }
  }
}

// The first line's link closes three circles.
test "a delay is the only correction, though a stray link closes several circles" {
  branches = List.filled_by(3, at => Job { id: 1 + at, duration: 5, follows: [(0, 0)] })
  last = Job { id: 4, duration: 5, follows: [(1, 0), (2, 0), (3, 0)] }
  jobs = [Job { id: 0, duration: 10, follows: [(4, 0)] }] + branches + [last]
  expect corrections_between(jobs, [0, 10, 10, 10, 15], [7, 17, 17, 17, 22]) == [("t0", 7)]
}

test "tasks that take no time are pushed in the order of their links, and not of their lines" {
  old_text = "eva 0 10 crew:ana\nlog 10 0 crew:ana after:seal\nseal 10 0 crew:ana\n"
  new_text = "eva 7 10 crew:ana\nlog 17 0 crew:ana after:seal\nseal 17 0 crew:ana\n"
  expect corrections_in(old_text, new_text) == 1
}

test "a delay is the only correction in a plan with milestones, old or new" (seed: u32) {
  var rng = random.new(seed), jobs = random_jobs(edit rng, 30)
  planner.make_milestones(edit rng, edit jobs)
  for edit job in jobs {
    if job.duration > 0 and rng.chance(0.2) { job.not_before = rng.below(300) }
  }

  var delayed = copy jobs
  delayed[0].not_before += 1 + rng.below(200)
  expect correction_count(jobs, delayed) == 1

  // The revision adds some of the milestones, too.
  expect correction_count(jobs.filter(job => job.duration > 0 or rng.chance(0.7)), delayed) == 1
}

test "a milestone that marks the start of its crew member's task is pushed with it" {
  old_text = "air 0 10\neva 10 60 crew:ana after:air\ncall 10 0 crew:ana with:eva\n"
  new_text = "air 7 10\neva 17 60 crew:ana after:air\ncall 17 0 crew:ana with:eva\n"
  expect corrections_in(old_text, new_text) == 1
}

test "a delay is the only correction, however many milestones mark the tasks' starts" (seed: u32) {
  var rng = random.new(seed)
  jobs = random_jobs(edit rng, 20)
  was = schedule(jobs)
  marked = List.filled_by(rng.below(20), _ => rng.below(jobs.size))
  markers = List.filled_by(marked.size, at => {
    Job { id: jobs.size + at, duration: 0, joins: [(marked[at], 0)], crew: jobs[marked[at]].crew }
  })

  moved = rng.below(jobs.size)
  delayed = planner.replan(:closes_gaps, jobs, was, moved, was[moved] + 1 + rng.below(200))
  early = planner.text_at(jobs + markers, was + marked.map(job => was[job]))
  late = planner.text_at(jobs + markers, delayed + marked.map(job => delayed[job]))
  expect corrections_in(early, late) == 1
  expect corrections_in(late, early) == 1
}

test "a crew member's tied tasks keep their order in a plan with windows, if nothing changed it" {
  tied = each(
    "a 0 0 after:b crew:ana\nb 0 0 after:a crew:ana\n",
    "a 0 5 crew:ana\nb 0 5 crew:ana\nmark 0 0 with:b\n",
  )

  text = "day 0 100 opens:ana\n{tied}"
  expect diff(text, text).size == 11
  expect corrections_in(text, text + "other 0 1\n") == 0
  expect corrections_in(text + "other 0 1\n", text + "other 7 1\n") == 1
}

// Most tasks tie, and there are only two lengths.
test "in a plan with windows and many ties, tasks that nothing moved need no correction" (
  seed: u32,
) {
  var rng = random.new(seed), text = "day 0 {rng.below(9)} opens:c0 every:{1 + rng.below(9)}\n"
  for id in 0..10 {
    text.add("t{id} {rng.below(2)} {5 * rng.below(2)} crew:c{rng.below(2)}")
    for _ in 0..rng.below(3) {
      text.add(" {if rng.chance(0.5) { "after" } else { "with" }}:t{rng.below(10)}")
    }

    text.add("\n")
  }

  expect diff(text, text).size == 11
  expect corrections_in(text + "other 0 1\n", text + "other 7 2\n") == 1
}

type Change = resize | remove | link | reassign | insert | postpone

test "what other edits push or pull needs no correction" (seed: u32, changes: List<Change>) {
  var rng = random.new(seed), jobs = random_jobs(edit rng, 30)
  if each(false, true) { planner.add_nights_and_passes(edit rng, edit jobs) }
  openings = jobs.split_off(30)
  var edited = copy jobs
  for step, change in changes.first_items(8) {
    at = 1 + rng.below(edited.size - 1)
    match change {
      :resize => edited[at].duration = 1 + rng.below(120)
      :remove => edited.remove(at)
      :link => edited[at].follows.push((edited[rng.below(at)].id, 0))
      :reassign => edited[at].crew = [rng.below(5)]
      :insert => {
        job = Job { id: 100 + step, duration: 5, follows: [(0, 0)], crew: [rng.below(4)] }
        edited.insert(at, job)
      }
      :postpone => {
        // The scheduler only looks back, so a job can't be put after one that's linked to it.
        job = edited.remove(at)
        follower = edited.find_where(other => {
          (other.follows + other.joins).any(((id, _)) => id == job.id)
        })

        edited.insert(at + rng.below((follower else edited.size) - at + 1), job)
      }
    }
  }

  expect correction_count(jobs + openings, edited + openings) == 0
  expect correction_count(edited + openings, jobs + openings) == 0
}

test "a link that's broken as soon as it's added costs a correction" {
  first = Job { id: 0, duration: 10 }
  jobs = [first, Job { id: 1, duration: 5, follows: [(0, 0)] }]
  added = Job { id: 2, duration: 5, follows: [(0, 0)] }
  expect correction_count(jobs, [first, Job { ..jobs[1], follows: [(0, 0), (2, 0)] }, added]) == 1
}

test "a delay that moves hundreds of tasks takes at most 14 bytes" {
  var rng = random.new(1)
  jobs = random_jobs(edit rng, 400)
  var delayed = copy jobs
  delayed[0].not_before = 45
  expect schedule(delayed) == schedule(jobs).map(start => start + 45)
  expect diff(plan_text(jobs), plan_text(delayed)).size <= 14

  clocked = [jobs, delayed].map(list => planner.in_clock_times(plan_text(list), list.map(_ => 3)))
  expect diff(clocked[0], clocked[1]).size <= 14
}

fn listed_by_start(jobs: [Job]) -> Text {
  starts = schedule(jobs)
  rows = List.filled_by(jobs.size, at => (starts[at], planner.line(jobs[at], starts[at])))
  rows.sorted().map(row => row.1).join("")
}

test "in a plan that's listed by start, the lines that a delay shuffles cost nothing" (seed: u32) {
  var rng = random.new(seed)
  jobs = random_jobs(edit rng, 40)
  var delayed = copy jobs
  delayed[1 + rng.below(5)].not_before = 500

  changes = patch.decode(diff(listed_by_start(jobs), listed_by_start(delayed)))
  expect changes.lines.moves == [] and changes.surprises.corrections.size == 1
}

// Lists the tasks by start, under a comment for each hour, and leaves out the last line's end.
fn by_the_hour(jobs: [Job], starts: [Int]) -> Text {
  var text = "", hour = -1
  for at in List.filled_by(jobs.size, at => at).sorted_by(at => starts[at]) {
    if starts[at] / 60 != hour { text.add("# A new hour\n") }
    hour = starts[at] / 60
    text.add(planner.line(jobs[at], starts[at]))
  }

  text.trim_end()
}

// In a plan that's listed by the hour, moves also hand comments and line ends to other tasks.
test "moves take as many bytes with three-digit days as in plain numbers" (seed: u32, day: Day) {
  var rng = random.new(seed), jobs = random_jobs(edit rng, 20)
  if rng.chance(0.5) { planner.make_milestones(edit rng, edit jobs) }
  if rng.chance(0.3) { planner.add_odd_windows(edit rng, edit jobs) }
  was = planner.careless_starts(edit rng, jobs)
  (moved, start) = planner.random_move(edit rng, jobs, was)
  var now = planner.replan(:closes_gaps, jobs, was, moved, start)
  for _ in 0..rng.below(4) { now[rng.below(now.size)] = rng.below(600) }
  for _ in 0..rng.below(3) { planner.add_stray_link(edit rng, edit jobs[..20], was) }

  base = 1440 * day.number.clamp(1, 900) + 1200
  is_by_the_hour = each(false, true)
  plain = [was, now].map(starts => {
    shifted = starts.map(time => base + time)
    if is_by_the_hour { by_the_hour(jobs, shifted) } else { planner.text_at(jobs, shifted) }
  })

  clocked = plain.map(text => planner.in_clock_times(text, List.filled(text.size, 3)))
  (plain_bytes, bytes) = (diff(plain[0], plain[1]), diff(clocked[0], clocked[1]))
  expect apply(clocked[0], bytes) == clocked[1].bytes
  expect bytes.size == plain_bytes.size
  expect bytes[0] == if plain_bytes[0] == 0xcb { 0xcc } else { plain_bytes[0] + 3 }
}

// These make a patch wrong in ways that still decode, so that they reach the code that applies it.
type Shift = (Few, Few, Few)
type Amount = small(Few) | any_at_all(Int)
data Cut { front: Few, back: Few, middle: Phrase }

table Phrase | text: Str {
  nothing    | ""
  letter     | "x"
  link       | " after:t1 crew:true\n"
  own_task   | "x 0 3 with:t0 crew:false\n"
  same_name  | "t1 0 999999999999999999 after:t2+999999999999999999\n"
  opening    | "w 0 4 opens:true every:5\n"
  on_clock   | "z 45/08:55 1\n"
  unfinished | "y 7 1"
}

type Tampering =
  | preamble(Cut)
  | remove(Few)
  | reword(Few, Cut)
  | add(Cut)
  | reorder_queue(Few, Shift)
  | format(Format)
  | habit(forecast.Habit)
  | correct(Few, Amount)
  | sort(lines.Sorting)
  | move_lines(Shift)

fn Cut.splice(self) -> Splice {
  Splice { front: @front, back: @back, middle: @middle.text.bytes }
}

// The format can only hold rising lists, so a new item replaces those that it doesn't follow.
fn shift(edit list: List<Move>, numbers: Shift) {
  (source, target, count) = numbers
  list.retain(move => move.target + move.count <= target)
  list.push(Move { source, target, count: 1 + count / 3 })
}

fn tamper(edit changes: Patch, tampering: Tampering) {
  edit edits = changes.edits
  edit surprises = changes.surprises
  match tampering {
    :preamble(cut) => edits.preamble = cut.splice()
    :remove(task) => edits.removed = edits.removed.filter(other => other < task) + [task]
    :reword(task, cut) => {
      edits.reworded.retain(other => other.task < task)
      edits.reworded.push(Rewording { task, splice: cut.splice() })
    }
    :add(cut) => edits.added.push(cut.splice())
    :reorder_queue(member, numbers) => {
      var list = copy surprises.queues.first_where(other => other.member == member)?.moves else []
      shift(edit list, numbers)
      surprises.queues.retain(other => other.member < member)
      surprises.queues.push(QueueChange { member, moves: list })
    }
    :format(format) => surprises.format = format
    :habit(habit) => surprises.habit = habit
    :correct(task, size) => {
      amount: Int = match size {
        :small(number) => number
        :any_at_all(number) => number
      }

      surprises.corrections.retain(other => other.task < task)
      if amount != 0 { surprises.corrections.push(Correction { task, amount }) }
    }
    :sort(sorting) => changes.lines.sorting = sorting
    :move_lines(numbers) => shift(edit changes.lines.moves, numbers)
  }
}

// The text that a patch stands for, whatever its check says. No task may be lost or repeated.
fn spelled_out(old_text: Str, changes: Patch) -> List<u8>? {
  var catalog = Catalog.new()
  before = catalog.read_plan(old_text) catch _ { panic("a sketch is a valid plan") }
  texts = try changes.edits.texts(before)
  carries_clock_times = changes.surprises.format.carries_clock_times
  draft = try changes.edits.draft(edit catalog, before.tasks, texts, carries_clock_times)
  if catalog.mentions_clock_times and not carries_clock_times { return none }
  starts = try changes.surprises.starts(catalog, before.tasks, draft)
  order = try changes.lines.arrange(catalog, draft.tasks, starts)
  expect Set.of(order.map(task => draft.tasks[task].name)).size == order.size
  expect order.size == before.tasks.size - changes.edits.removed.size + changes.edits.added.size

  var text = copy texts.preamble
  for task in order { draft.tasks[task].write(starts[task], edit text) }
  text
}

fn expect_no_wrong_plan(old_text: Str, new_text: Str, changes: Patch) {
  bytes = changes.encode()
  expect patch.decode(bytes) == changes

  spelled = spelled_out(old_text, changes)
  if spelled == new_text.bytes {
    expect apply(old_text, bytes) == new_text.bytes
  } else {
    expect apply(old_text, bytes) fails :damaged
    expect report.explain(old_text, bytes) fails :damaged
  }

  // A forger can work out the new plan's check too, and mustn't be able to cause a crash with it.
  if spelled is some(text) {
    forged = Patch { ..changes, new_check: new_check(xxh.xxh64(old_text), text) }.encode()
    expect apply(old_text, forged) == text
    expect report.explain(old_text, forged) succeeds
  }
}

test "a patch that's tampered with gives the new plan or is refused" (
  before: Sketch,
  after: Sketch,
  tamperings: List<Tampering>,
) {
  (old_text, new_text) = (before.text(), after.text())
  honest = compare(old_text, new_text)
  var piled_up = copy honest
  for tampering in tamperings {
    var once = copy honest
    tamper(edit once, tampering)
    expect_no_wrong_plan(old_text, new_text, once)

    // Those that fit are kept, so that the patch drifts far from any that a sender would make.
    var again = copy piled_up
    tamper(edit again, tampering)
    expect_no_wrong_plan(old_text, new_text, again)
    if spelled_out(old_text, again) is not none { piled_up = again }
  }
}

test "the largest numbers that decode are refused, wherever they are" {
  huge: Size = (1 << 56) - 1
  splice = each(
    Splice { front: huge, back: huge, middle: [] },
    Splice { front: 0, back: huge, middle: [] },
  )
  list = [
    each(Move { source: huge, target: 0, count: huge }, Move { source: 0, target: huge, count: 1 }),
  ]
  var changes = compare(monday, monday)
  match each(0..8) {
    0 => changes.edits.preamble = splice
    1 => changes.edits.removed = [huge]
    2 => changes.edits.reworded = [Rewording { task: each(0, huge), splice }]
    3 => changes.edits.added = [splice]
    4 => changes.surprises.queues = [QueueChange { member: each(0, huge), moves: list }]
    5 => changes.surprises.corrections = [Correction { task: huge, amount: 1 }]
    6 => changes.surprises.corrections = [Correction { task: 1, amount: Int.min_value() }]
    else => changes.lines.moves = list
  }

  expect_no_wrong_plan(monday, monday, changes)
}

test "a patch that carries the check of a plan that can't be read is refused" {
  changes = Patch { ..compare("", ""), old_check: u32.wrap(xxh.xxh64("no plan")) }
  expect apply("no plan", changes.encode()) fails :wrong_plan
}
