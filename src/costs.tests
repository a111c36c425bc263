// What a revision costs, in corrections and in bytes. Most of these revisions come from the plain
// planners of planner.tests. Tasks that start together are in ties.tests.
import random
import ./delta
import ./patch
import ./planner { Job, Manner, plan_text, random_jobs, schedule }
import ./samples { Day }

// Checks that the patch works, and returns how many corrections it has.
pub fn corrections_in(old_text: Str, new_text: Str) -> Int {
  bytes = delta.diff(old_text, new_text)
  expect delta.apply(old_text, bytes) == new_text.bytes
  patch.decode(bytes).surprises.corrections.size
}

pub fn correction_count(before: [Job], after: [Job]) -> Int {
  corrections_in(plan_text(before), plan_text(after))
}

test "a delay is the only correction, whatever it pushes" (seed: u32) {
  var rng = random.new(seed), jobs = random_jobs(edit rng, 30)
  for edit job in jobs {
    if rng.chance(0.2) { job.not_before = rng.below(600) }
  }

  var delayed = copy jobs
  late = rng.below(jobs.size)
  delayed[late].not_before = schedule(jobs)[late] + 1 + rng.below(200)
  expect correction_count(jobs, delayed) == 1
}

// Checks that the patch works, and returns the name and the amount of each correction.
fn corrections_between(jobs: [Job], was: [Int], now: [Int]) -> List<(Text, Int)> {
  (old_text, new_text) = (planner.text_at(jobs, was), planner.text_at(jobs, now))
  var found = List<(Text, Int)>()
  rebuilt = delta.apply_and_inspect(
    old_text,
    delta.diff(old_text, new_text),
    (catalog, revision) => {
      for correction in revision.patch.surprises.corrections {
        name = catalog.spelling(revision.draft.tasks[correction.task].name)
        found.push((name.utf8_lossy(), correction.amount))
      }
    },
  )

  expect rebuilt == new_text.bytes
  found
}

test "one move is the only correction, with broken links and any habit" (seed: u32) {
  var rng = random.new(seed)
  jobs = random_jobs(edit rng, 20)
  was = planner.careless_starts(edit rng, jobs)
  (moved, start) = planner.random_move(edit rng, jobs, was)
  for manner in Manner.all {
    now = planner.replan(manner, jobs, was, moved, start)
    expect corrections_between(jobs, was, now) == [("t{moved}", start - was[moved])]
  }
}

test "a delay is the only correction, however many nights and passes it crosses" (seed: u32) {
  var rng = random.new(seed), jobs = random_jobs(edit rng, 30)
  if rng.chance(0.5) { planner.make_milestones(edit rng, edit jobs) }
  planner.add_nights_and_passes(edit rng, edit jobs)

  var delayed = copy jobs
  delayed[0].not_before += 1 + rng.below(2000)
  expect correction_count(jobs, delayed) == 1
  expect correction_count(delayed, jobs) == 1
}

// The plan begins shortly before a midnight, at which the day may gain a digit.
test "a delay is the only correction in clock times, across midnight too" (seed: u32, day: Day) {
  var rng = random.new(seed), jobs = random_jobs(edit rng, 30)
  if rng.chance(0.5) { planner.add_nights_and_passes(edit rng, edit jobs) }
  for edit job in jobs { job.not_before += 1440 * min(day.number, 900) + 1200 }
  var delayed = copy jobs
  delayed[0].not_before += 1 + rng.below(2000)

  // A width of 0 leaves a plain number.
  mixed = List.filled_by(jobs.size, _ => rng.below(4))
  for widths in [mixed, mixed.map(_ => 1), mixed.map(_ => 3)] {
    early = planner.in_clock_times(plan_text(jobs), widths)
    late = planner.in_clock_times(plan_text(delayed), widths)
    expect corrections_in(early, late) == 1 and corrections_in(late, early) == 1
  }
}

// The task that moves may be an opening.
test "one move is the only correction, with odd windows, broken links and any habit" (seed: u32) {
  var rng = random.new(seed), jobs = random_jobs(edit rng, 12)
  planner.add_odd_windows(edit rng, edit jobs)
  was = planner.careless_starts(edit rng, jobs)
  (moved, start) = planner.random_move(edit rng, jobs, was)
  for manner in Manner.all {
    now = planner.replan(manner, jobs, was, moved, start)
    expect corrections_between(jobs, was, now) == [("t{moved}", start - was[moved])]
  }
}

test "each circle that a move disturbs costs at most one more correction" (seed: u32) {
  var rng = random.new(seed), jobs = random_jobs(edit rng, 20)
  circles = [(3, 5), (8, 12), (14, 17)]
  for (first, end) in circles { planner.make_chain(edit jobs, first, end) }
  was = planner.careless_starts(edit rng, jobs)
  for (first, end) in circles { jobs[first].follows.push((end - 1, 0)) }

  (moved, start) = planner.random_move(edit rng, jobs, was)
  for manner in Manner.all {
    now = planner.replan(manner, jobs, was, moved, start)
    disturbed = circles.count(((first, end)) => now[first..end] != was[first..end])
    expect 1 <= corrections_between(jobs, was, now).size <= 1 + disturbed
  }
}

// The planners take no notice of their stray links, which may be old or come with the revision.
test "one move costs at most one more correction for each task that starts before its leader" (
  seed: u32,
) {
  var rng = random.new(seed)
  jobs = random_jobs(edit rng, 40)
  was = if rng.chance(0.7) { schedule(jobs) } else { planner.careless_starts(edit rng, jobs) }
  var tangled = copy jobs
  for _ in 0..=rng.below(3) { planner.add_stray_link(edit rng, edit tangled, was) }

  (moved, start) = planner.random_move(edit rng, jobs, was)
  for manner in Manner.all {
    new_text = planner.text_at(tangled, planner.replan(manner, jobs, was, moved, start))
    for old_text in [planner.text_at(tangled, was), planner.text_at(jobs, was)] {
      expect corrections_in(old_text, new_text) <= 1 + planner.count_early_jobs(tangled, was)
    }
  }
}

// The first line's link closes three circles.
test "a delay is the only correction, though a stray link closes several circles" {
  branches = List.filled_by(3, at => Job { id: 1 + at, duration: 5, follows: [(0, 0)] })
  last = Job { id: 4, duration: 5, follows: [(1, 0), (2, 0), (3, 0)] }
  jobs = [Job { id: 0, duration: 10, follows: [(4, 0)] }] + branches + [last]
  expect corrections_between(jobs, [0, 10, 10, 10, 15], [7, 17, 17, 17, 22]) == [("t0", 7)]
}

type Change = resize | remove | link | reassign | insert | postpone

test "what other edits push or pull needs no correction" (seed: u32, changes: List<Change>) {
  var rng = random.new(seed), jobs = random_jobs(edit rng, 30)
  if each(false, true) { planner.add_nights_and_passes(edit rng, edit jobs) }
  openings = jobs.split_off(30)
  var edited = copy jobs
  for step, change in changes.first_items(8) {
    at = 1 + rng.below(edited.size - 1)
    match change {
      :resize => edited[at].duration = 1 + rng.below(120)
      :remove => edited.remove(at)
      :link => edited[at].follows.push((edited[rng.below(at)].id, 0))
      :reassign => edited[at].crew = [rng.below(5)]
      :insert => {
        job = Job { id: 100 + step, duration: 5, follows: [(0, 0)], crew: [rng.below(4)] }
        edited.insert(at, job)
      }
      :postpone => {
        // The scheduler only looks back, so a job can't be put after one that's linked to it.
        job = edited.remove(at)
        follower = edited.find_where(other => {
          (other.follows + other.joins).any(((id, _)) => id == job.id)
        })

        edited.insert(at + rng.below((follower else edited.size) - at + 1), job)
      }
    }
  }

  expect correction_count(jobs + openings, edited + openings) == 0
  expect correction_count(edited + openings, jobs + openings) == 0
}

test "a link that's broken as soon as it's added costs a correction" {
  first = Job { id: 0, duration: 10 }
  jobs = [first, Job { id: 1, duration: 5, follows: [(0, 0)] }]
  added = Job { id: 2, duration: 5, follows: [(0, 0)] }
  expect correction_count(jobs, [first, Job { ..jobs[1], follows: [(0, 0), (2, 0)] }, added]) == 1
}

test "a start that's written in another way is rebuilt, and needs no correction" {
  spellings = ["7735", "5/08:55", "05/08:55", "005/08:55"]
  (was, now) = (spellings[each(0..4)], spellings[each(0..4)])
  expect corrections_in("a {was} 5\nb 7740 1 after:a\n", "a {now} 5\nb 7740 1 after:a\n") == 0
}

test "a delay that moves hundreds of tasks takes at most 14 bytes" {
  var rng = random.new(1)
  jobs = random_jobs(edit rng, 400)
  var delayed = copy jobs
  delayed[0].not_before = 45
  expect schedule(delayed) == schedule(jobs).map(start => start + 45)
  expect delta.diff(plan_text(jobs), plan_text(delayed)).size <= 14

  clocked = [jobs, delayed].map(list => planner.in_clock_times(plan_text(list), list.map(_ => 3)))
  expect delta.diff(clocked[0], clocked[1]).size <= 14
}

fn listed_by_start(jobs: [Job]) -> Text {
  starts = schedule(jobs)
  rows = List.filled_by(jobs.size, at => (starts[at], planner.line(jobs[at], starts[at])))
  rows.sorted().map(row => row.1).join("")
}

test "in a plan that's listed by start, the lines that a delay shuffles cost nothing" (seed: u32) {
  var rng = random.new(seed)
  jobs = random_jobs(edit rng, 40)
  var delayed = copy jobs
  delayed[1 + rng.below(5)].not_before = 500

  changes = patch.decode(delta.diff(listed_by_start(jobs), listed_by_start(delayed)))
  expect changes.lines.moves == [] and changes.surprises.corrections.size == 1
}

// Lists the tasks by start, under a comment for each hour, and leaves out the last line's end.
fn by_the_hour(jobs: [Job], starts: [Int]) -> Text {
  var text = "", hour = -1
  for at in List.filled_by(jobs.size, at => at).sorted_by(at => starts[at]) {
    if starts[at] / 60 != hour { text.add("# A new hour\n") }
    hour = starts[at] / 60
    text.add(planner.line(jobs[at], starts[at]))
  }

  text.trim_end()
}

// In a plan that's listed by the hour, moves also hand comments and line ends to other tasks.
test "moves take as many bytes with three-digit days as in plain numbers" (seed: u32, day: Day) {
  var rng = random.new(seed), jobs = random_jobs(edit rng, 20)
  if rng.chance(0.5) { planner.make_milestones(edit rng, edit jobs) }
  if rng.chance(0.3) { planner.add_odd_windows(edit rng, edit jobs) }
  was = planner.careless_starts(edit rng, jobs)
  (moved, start) = planner.random_move(edit rng, jobs, was)
  var now = planner.replan(:closes_gaps, jobs, was, moved, start)
  for _ in 0..rng.below(4) { now[rng.below(now.size)] = rng.below(600) }
  for _ in 0..rng.below(3) { planner.add_stray_link(edit rng, edit jobs[..20], was) }

  base = 1440 * day.number.clamp(1, 900) + 1200
  is_by_the_hour = each(false, true)
  plain = [was, now].map(starts => {
    shifted = starts.map(time => base + time)
    if is_by_the_hour { by_the_hour(jobs, shifted) } else { planner.text_at(jobs, shifted) }
  })

  clocked = plain.map(text => planner.in_clock_times(text, List.filled(text.size, 3)))
  (plain_bytes, bytes) = (delta.diff(plain[0], plain[1]), delta.diff(clocked[0], clocked[1]))
  expect delta.apply(clocked[0], bytes) == clocked[1].bytes
  expect bytes.size == plain_bytes.size
  expect bytes[0] == if plain_bytes[0] == 0xcb { 0xcc } else { plain_bytes[0] + 3 }
}
