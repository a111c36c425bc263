// A stand-in for the planners' own scheduler. It's slow and plain, and shares no code with the
// program, so the tests can ask whether the program predicts what a planner would do.
import random

pub data Job {
  id: Int,
  duration: Int,
  not_before: Int = 0,
  follows: List<(Int, Int)> = [],  // Each is an id and a lag,
  joins: List<(Int, Int)> = [],    // and so are these.
  crew: List<Int> = [],
  during: List<Int> = [],  // Windows are numbered as crew members are.
  opens: List<Int> = [],
  period: Int? = none,
}

// Jobs only depend on earlier ones, and all of them follow the first.
pub fn random_jobs(edit rng: random.Rng, count: Size) -> List<Job> {
  var jobs: List<Job> = [Job { id: 0, duration: 10 }]
  for id in 1..count {
    var job = Job { id, duration: 2 + rng.below(60), follows: [(0, 0)] }
    for _ in 0..rng.below(3) { job.follows.push((rng.below(id), rng.below(4))) }
    for _ in 0..rng.below(2) { job.joins.push((rng.below(id), rng.below(9))) }
    for _ in 0..rng.below(3) { job.crew.push(rng.below(4)) }
    jobs.push(job)
  }

  jobs
}

// Has about half of the jobs take no time. Each is linked to follow its crew's previous jobs, since
// nothing else in a plan's text could say which of two that start together comes first.
pub fn make_milestones(edit rng: random.Rng, edit jobs: [Job]) {
  for at in 1..jobs.size {
    if rng.chance(0.5) { continue }
    jobs[at].duration = 0
    for leader in crew_leaders(jobs, at) { jobs[at].follows.push((jobs[leader].id, 0)) }
  }
}

// Returns more milestones, each with the position of a job that it starts with, and some of that
// job's crew. One that isn't linked to the job is linked to another of the job's milestones.
pub fn random_markers(edit rng: random.Rng, jobs: [Job]) -> List<(Job, Int)> {
  var markers = List<(Job, Int)>()
  for at, job in jobs {
    if job.duration == 0 or not job.opens.is_empty() or rng.chance(0.5) { continue }
    first = jobs.size + markers.size
    for count in 0..=rng.below(4) {
      crew = job.crew.filter(_ => rng.chance(0.8))
      var marker = Job { id: first + count, duration: 0, crew }
      if count == 0 or rng.chance(0.2) {
        marker.joins = [(job.id, 0)]
      } else if rng.chance(0.5) {
        marker.joins = [(first + rng.below(count), 0)]
      } else {
        marker.follows = [(first + rng.below(count), 0)]
      }

      markers.push((marker, at))
    }
  }

  markers
}

// Crew members 0 to 2 get working hours, and some jobs need a pass. Every job fits sooner or later.
pub fn add_nights_and_passes(edit rng: random.Rng, edit jobs: List<Job>) {
  for edit job in jobs[1..] {
    if rng.chance(0.3) { job.during.push(9) }
  }

  day = Job { id: jobs.size, duration: 300, not_before: -20, opens: [0, 1], period: 500 }
  jobs.push(day)
  jobs.push(Job { ..day, id: jobs.size, not_before: rng.below(50), opens: [2] })
  jobs.push(Job {
    id: jobs.size,
    duration: 125,
    not_before: rng.below(90),
    opens: [9],
    period: 190,
  })
}

// These may be too short, run out, overlap or never agree.
pub fn add_odd_windows(edit rng: random.Rng, edit jobs: List<Job>) {
  for edit job in jobs {
    if rng.chance(0.3) { job.during.push(rng.below(6)) }
  }

  for _ in 0..=rng.below(12) {
    jobs.push(Job {
      id: jobs.size,
      duration: rng.below(120),
      not_before: rng.below(600) - 100,
      opens: List.filled_by(1 + rng.below(2), _ => rng.below(5)),
      period: if rng.chance(0.5) { none } else { 50 + 50 * rng.below(4) },
    })
  }
}

// Goes through the occurrences of an opening until one has room for the job.
fn first_start(opening: Job, opens_at: Int, job: Job, time: Int) -> Int? {
  if job.duration > opening.duration { return none }
  var begins = opens_at
  while max(begins, time) + job.duration > begins + opening.duration {
    begins += try opening.period
  }

  max(begins, time)
}

// For each of a job's windows that has an opening, the first start that it alone allows.
fn first_starts(jobs: [Job], starts: [Int], job: Job, time: Int) -> List<Int?> {
  var firsts = List<Int?>()
  for window in job.crew + job.during {
    places = List.filled_by(jobs.size, at => at).filter(at => jobs[at].opens.has(window))
    if places.is_empty() { continue }
    firsts.push(places.filter_map(at => first_start(jobs[at], starts[at], job, time)).min())
  }

  firsts
}

fn fits(jobs: [Job], starts: [Int], job: Job, time: Int) -> Bool {
  first_starts(jobs, starts, job, time).all(first => first == time)
}

fn fit(jobs: [Job], starts: [Int], job: Job, original: Int) -> Int {
  var time = original, jumps = 0
  while not fits(jobs, starts, job, time) {
    if jumps == 100 { return original }
    for first in first_starts(jobs, starts, job, time) {
      time = max(time, first else return original)
    }

    jumps += 1
  }

  time
}

// Starts each job as soon as it can. A crew member takes their jobs in the order of the list.
pub fn schedule(jobs: [Job]) -> List<Int> {
  opening_starts = jobs.map(job => job.not_before)
  var starts = List<Int>()
  for at, job in jobs {
    var start = job.not_before
    for earlier, other in jobs[..at] {
      end = starts[earlier] + other.duration
      if job.crew.any(member => other.crew.has(member)) { start = max(start, end) }
      for (id, lag) in job.follows {
        if id == other.id { start = max(start, end + lag) }
      }

      for (id, lag) in job.joins {
        if id == other.id { start = max(start, starts[earlier] + lag) }
      }
    }

    starts.push(fit(jobs, opening_starts, job, start))
  }

  starts
}

pub fn line(job: Job, start: Int) -> Text {
  var text = "t{job.id} {start} {job.duration}"
  for (id, lag) in job.follows { text.add(" after:t{id}+{lag}") }
  for (id, lag) in job.joins { text.add(" with:t{id}+{lag}") }
  for member in job.crew { text.add(" crew:c{member}") }
  for window in job.during { text.add(" during:c{window}") }
  for window in job.opens { text.add(" opens:c{window}") }
  if job.period is some(period) { text.add(" every:{period}") }
  text + "\n"
}

pub fn plan_text(jobs: [Job]) -> Text { text_at(jobs, schedule(jobs)) }

// The lines are in an order that has nothing to do with the links or the starts.
pub fn text_at(jobs: [Job], starts: [Int]) -> Text {
  places = List.filled_by(jobs.size, at => at).sorted_by(at => jobs[at].id * 37 % 101)
  places.map(at => line(jobs[at], starts[at])).join("")
}

pub fn clock_time(time: Int, day_width: Int) -> Text {
  hours = time / 60
  "{(hours / 24).zero_pad(day_width)}/{(hours % 24).zero_pad(2)}:{(time % 60).zero_pad(2)}"
}

// Rewrites the start on each line, with that line's width for its day, unless the width is 0.
pub fn in_clock_times(text: Str, day_widths: [Int]) -> Text {
  var rows = List<Text>()
  for at, row in text.split('\n').list() {
    var words = row.split(' ').map(word => copy word)
    if words.get(1)?.to_int() is some(time) and day_widths[at] > 0 {
      words[1] = clock_time(time, day_widths[at])
    }

    rows.push(words.join(" "))
  }

  rows.join("\n")
}

// The rest revises a plan by hand, as planners do. Here a job's id is its position.

// A follower may start `gap` after its leader starts.
data Bond { leader: Int, gap: Int }

// The previous job of each of this one's crew members.
fn crew_leaders(jobs: [Job], at: Int) -> List<Int> {
  jobs[at].crew.filter_map(member => jobs[..at].find_last_where(other => other.crew.has(member)))
}

fn bonds(jobs: [Job], at: Int) -> List<Bond> {
  jobs[at].follows.map(((leader, lag)) => Bond { leader, gap: jobs[leader].duration + lag })
    + jobs[at].joins.map(((leader, lag)) => Bond { leader, gap: lag })
    + crew_leaders(jobs, at).map(leader => Bond { leader, gap: jobs[leader].duration })
}

fn earliest(list: [Bond], starts: [Int]) -> Int? {
  list.map(bond => starts[bond.leader] + bond.gap).max()
}

// A job may overlap its crew's previous ones, but mustn't change places with them.
fn in_turn(jobs: [Job], at: Int, starts: [Int], wanted: Int) -> Int {
  crew_leaders(jobs, at).map(leader => starts[leader] + 1).max().map(first => max(first, wanted))
    else wanted
}

// Some jobs start on time, some have slack, and some break their links or their windows.
pub fn careless_starts(edit rng: random.Rng, jobs: [Job]) -> List<Int> {
  var starts = jobs.map(job => job.not_before)
  for at, job in jobs {
    if not job.opens.is_empty() { continue }
    error = if rng.chance(0.5) { 0 } else { rng.below(80) - 40 }
    starts[at] = in_turn(jobs, at, starts, (earliest(bonds(jobs, at), starts) else 0) + error)
    if rng.chance(0.8) { starts[at] = fit(jobs, starts, job, starts[at]) }
  }

  starts
}

// Returns a job and another start for it, which may be earlier or later.
pub fn random_move(edit rng: random.Rng, jobs: [Job], starts: [Int]) -> (Int, Int) {
  at = rng.below(jobs.size)
  start = in_turn(jobs, at, starts, starts[at] + rng.below(200) - 100)
  (at, if start == starts[at] { start + 1 } else { start })
}

// Has each of these jobs follow the one before it, with no other link between any two of them.
pub fn make_chain(edit jobs: [Job], first: Int, end: Int) {
  for at in first + 1..end {
    edit job = jobs[at]
    job.follows = job.follows.filter(((id, _)) => id < first) + [(at - 1, 0)]
    job.joins.retain(((id, _)) => id < first)
    job.crew.clear()
  }
}

// Links a job to one that starts later, as by a slip of the pen.
pub fn add_stray_link(edit rng: random.Rng, edit jobs: [Job], starts: [Int]) {
  (at, other) = (rng.below(jobs.size), rng.below(jobs.size))
  if starts[other] > starts[at] { jobs[at].follows.push((other, 0)) }
  if starts[other] < starts[at] { jobs[other].follows.push((at, 0)) }
}

// How many jobs start before one of their leaders does.
pub fn count_early_jobs(jobs: [Job], starts: [Int]) -> Int {
  List
    .filled_by(jobs.size, at => at)
    .count(at => bonds(jobs, at).any(bond => starts[bond.leader] > starts[at]))
}

pub type Manner = closes_gaps | never_pulls | keeps_slack

// Moves one job, and goes over the others again and again until none has to move. A link that was
// broken may stay as broken as it was, and a job that was outside its windows ignores them.
pub fn replan(manner: Manner, jobs: [Job], was: [Int], moved: Int, start: Int) -> List<Int> {
  accepted = List.filled_by(jobs.size, at => {
    bonds(jobs, at).map(bond => Bond { ..bond, gap: min(bond.gap, was[at] - was[bond.leader]) })
  })

  var now = copy was
  now[moved] = start
  loop {
    previous = copy now
    for at, list in accepted {
      if at == moved { continue }
      job = if fits(jobs, was, jobs[at], was[at]) {
        jobs[at]
      } else {
        Job { ..jobs[at], crew: [], during: [] }
      }

      var wanted = was[at]
      if (earliest(list, was), earliest(list, now)) is (some(could), some(linked)) {
        slack = was[at] - fit(jobs, was, job, could)
        can = fit(jobs, now, job, linked)
        wanted = match manner {
          :keeps_slack => can + slack
          :closes_gaps if slack == 0 => can
          else => max(can, was[at])
        }
      }

      now[at] = fit(jobs, now, job, wanted)
    }

    if now == previous { return now }
  }
}
