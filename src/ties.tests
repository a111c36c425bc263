// What a delay costs where a crew member has tasks that start together.
import random
import ./costs { correction_count, corrections_in }
import ./delta
import ./planner { Job, random_jobs, schedule }
import ./report

test "tasks that take no time are pushed in the order of their links, and not of their lines" {
  old_text = "eva 0 10 crew:ana\nlog 10 0 crew:ana after:seal\nseal 10 0 crew:ana\n"
  new_text = "eva 7 10 crew:ana\nlog 17 0 crew:ana after:seal\nseal 17 0 crew:ana\n"
  expect corrections_in(old_text, new_text) == 1
}

test "a delay is the only correction in a plan with milestones, old or new" (seed: u32) {
  var rng = random.new(seed), jobs = random_jobs(edit rng, 30)
  planner.make_milestones(edit rng, edit jobs)
  for edit job in jobs {
    if job.duration > 0 and rng.chance(0.2) { job.not_before = rng.below(300) }
  }

  var delayed = copy jobs
  delayed[0].not_before += 1 + rng.below(200)
  expect correction_count(jobs, delayed) == 1

  // The revision adds some of the milestones, too.
  expect correction_count(jobs.filter(job => job.duration > 0 or rng.chance(0.7)), delayed) == 1
}

test "a milestone that marks the start of its crew member's task is pushed with it" {
  old_text = "air 0 10\neva 10 60 crew:ana after:air\ncall 10 0 crew:ana with:eva\n"
  new_text = "air 7 10\neva 17 60 crew:ana after:air\ncall 17 0 crew:ana with:eva\n"
  expect corrections_in(old_text, new_text) == 1
}

test "a delay is the only correction, however many milestones mark the tasks' starts" (seed: u32) {
  var rng = random.new(seed)
  jobs = random_jobs(edit rng, 20)
  was = schedule(jobs)
  marked = List.filled_by(rng.below(20), _ => rng.below(jobs.size))
  markers = List.filled_by(marked.size, at => {
    Job { id: jobs.size + at, duration: 0, joins: [(marked[at], 0)], crew: jobs[marked[at]].crew }
  })

  moved = rng.below(jobs.size)
  delayed = planner.replan(:closes_gaps, jobs, was, moved, was[moved] + 1 + rng.below(200))
  early = planner.text_at(jobs + markers, was + marked.map(job => was[job]))
  late = planner.text_at(jobs + markers, delayed + marked.map(job => delayed[job]))
  expect corrections_in(early, late) == 1
  expect corrections_in(late, early) == 1
}

// Moves the first `count` lines' starts.
fn shifted(lines: [Text], count: Int, amount: Int) -> Text {
  var text = ""
  for at, line in lines {
    var words = line.split(' ').map(word => copy word)
    start = words[1].to_int() else panic("a start is a number")
    words[1] = "{start + if at < count { amount } else { 0 }}"
    text.add(words.join(" ") + "\n")
  }

  text
}

// Delays the first `count` lines or pulls them back, in either notation, with or without hours.
fn expect_only_the_first_is_corrected(lines: [Text], count: Int, delay: Int) {
  hours = each("", "shift 0 900 opens:ana opens:bo every:1440\n")
  width = each(0, 3)
  (was, now) = each((0, delay), (delay, 0))
  texts = [was, now].map(amount => {
    planner.in_clock_times(shifted(lines, count, amount) + hours, [width; 9])
  })

  times = [was, now].map(time => if width == 0 { "{time}" } else { planner.clock_time(time, 3) })
  expect report.explain(texts[0], delta.diff(texts[0], texts[1]))
    == "corrected {lines[0].cut(' ').0} to {times[1]}, predicted {times[0]}\n"
      + "{count} tasks moved, 1 correction, 12 bytes\n"
}

test "a milestone that follows a start marker moves with it" {
  lines: List<Text> = [
    "prep 0 30 crew:ana",
    "go 30 0 crew:ana with:eva",
    "log 30 0 crew:ana {each("after", "with")}:go",
    "eva 30 60 crew:ana",
  ]

  expect_only_the_first_is_corrected(lines, 4, 10)
}

test "another task's link doesn't swap tied milestones, in a plan with a window" {
  lines: List<Text> = [
    "prep 0 30",
    "watch 30 {each("20 crew:bo", "0 crew:bo", "0 crew:ana")} after:go",
    "ready 30 0 crew:ana after:prep",
    "go 30 0 crew:ana",
    "day 0 1000 opens:ana",
  ]

  expect_only_the_first_is_corrected(lines, 4, 10)
}

// Returns a plan with markers and shuffled lines, before and after any one job is delayed. A crew
// member's milestones are listed in turn, unless they `are_linked` in their order.
fn draw_delay(edit rng: random.Rng, take jobs: List<Job>, are_linked: Bool = true) -> (Text, Text) {
  late = rng.below(jobs.size)
  has_windows = rng.chance(0.5)
  if has_windows { planner.add_nights_and_passes(edit rng, edit jobs) }
  var delayed = copy jobs
  delayed[late].not_before = schedule(jobs)[late] + 1 + rng.below(600)

  markers = planner.random_markers(edit rng, jobs)
  all = jobs + markers.map(((marker, _)) => marker)
  var places = all.map(_ => rng.below(1000))
  for at, job in jobs {
    for earlier, other in jobs[..at] {
      is_tie =
        job.duration == 0 and other.duration == 0 and job.crew.any(one => other.crew.has(one))
      if is_tie and not are_linked { places[at] = max(places[at], places[earlier]) }
    }
  }

  var order = List.filled_by(all.size, at => at).sorted_by(at => places[at])

  // A milestone that's listed after a marker is in a circle with it, where neither its own windows
  // nor its line are sure to count.
  if has_windows or not are_linked { order.sort_by(at => at >= jobs.size) }
  texts = [schedule(jobs), schedule(delayed)].map(own => {
    starts = own + markers.map(((_, job)) => own[job])
    order.map(at => planner.line(all[at], starts[at])).join("")
  })

  (texts[0], texts[1])
}

fn expect_one_correction(early: Str, late: Str) {
  expect corrections_in(early, late) == 1

  // A pull costs none if a crew member's new order explains it.
  expect corrections_in(late, early) <= 1
}

test "a delay is the only correction, however milestones are linked to a task's start" (seed: u32) {
  var rng = random.new(seed), jobs = random_jobs(edit rng, 20)
  if rng.chance(0.5) { planner.make_milestones(edit rng, edit jobs) }
  (early, late) = draw_delay(edit rng, jobs)
  expect_one_correction(early, late)
}

test "a delay is the only correction, where only the lines give milestones' order" (seed: u32) {
  var rng = random.new(seed), jobs = random_jobs(edit rng, 20)
  for edit job in jobs[1..] {
    if rng.chance(0.6) { job.duration = 0 }

    // With no lags, most tasks start together with one that they're linked to.
    for edit link in job.follows { link.1 = 0 }
    for edit link in job.joins { link.1 = 0 }
  }

  (early, late) = draw_delay(edit rng, jobs, are_linked: false)
  expect_one_correction(early, late)
}

// Ten tasks with names and a crew of their own. Most of them tie, since they have only two starts
// and two lengths, and their links go anywhere.
fn bystanders(edit rng: random.Rng, shortest: Int) -> Text {
  var text = ""
  for id in 0..10 {
    text.add("b{id} {rng.below(2)} {shortest + 5 * rng.below(2)} crew:d{rng.below(2)}")
    for _ in 0..rng.below(3) {
      text.add(" {if rng.chance(0.5) { "after" } else { "with" }}:b{rng.below(10)}")
    }

    text.add("\n")
  }

  text
}

test "tasks that don't move add no correction to a delay elsewhere" (seed: u32) {
  var rng = random.new(seed)
  (early, late) = draw_delay(edit rng, random_jobs(edit rng, 10))
  shortest = rng.below(2)
  others = bystanders(edit rng, shortest)
  expect_one_correction(early + others, late + others)

  // This needs more than the first format too, though it has no milestone.
  strays = [0, 7].map(at => {
    "a {at} 10 after:d\nb {at + 10} 5 after:a\nc {at + 10} 5 after:a\nd {at + 15} 5 after:b after:c\n"
  })

  expect_one_correction(strays[0] + others, strays[1] + others)
}

test "a double booking that doesn't move adds nothing to a delay" {
  lines: List<Text> = [
    "air 0 10",
    "eva 10 60 crew:ana after:air",
    "call 10 0 crew:ana with:eva",
    "meal 500 30 crew:bo",
    "brief 500 30 crew:bo",
    "photo 500 5 crew:cy with:brief",
  ]

  expect_only_the_first_is_corrected(lines, 3, 7)
}

test "a crew member's tied tasks keep their order in a plan with windows, if nothing changed it" {
  tied = each(
    "a 0 0 after:b crew:ana\nb 0 0 after:a crew:ana\n",
    "a 0 5 crew:ana\nb 0 5 crew:ana\nmark 0 0 with:b\n",
  )

  text = "day 0 100 opens:ana\n{tied}"
  expect delta.diff(text, text).size == 11
  expect corrections_in(text, text + "other 0 1\n") == 0
  expect corrections_in(text + "other 0 1\n", text + "other 7 1\n") == 1
}

test "in a plan with windows and many ties, tasks that nothing moved need no correction" (
  seed: u32,
) {
  var rng = random.new(seed), text = "day 0 {rng.below(9)} opens:d0 every:{1 + rng.below(9)}\n"
  text.add(bystanders(edit rng, shortest: 0))
  expect delta.diff(text, text).size == 11
  expect corrections_in(text + "other 0 1\n", text + "other 7 2\n") == 1
}

// A first task, and 200 groups that each have all three kinds of tie and start where it ends.
fn many_groups(start: Int, duration: Int, hours: Str) -> Text {
  var text = "t0 {start} {duration} crew:ana\n{hours}"
  for n in 1..=200 {
    at = start + duration + 50 * (n - 1)
    text.add("go{n} {at} 0 crew:ana with:eva{n}\nlog{n} {at} 0 crew:ana after:go{n}\n")
    text.add("eva{n} {at} 30 crew:ana after:t{n - 1}\nt{n} {at + 30} 20 crew:bo after:set{n}\n")
    text.add("ready{n} {at + 30} 0 crew:cy after:eva{n}\nset{n} {at + 30} 0 crew:cy\n")
    text.add("meal{n} {n} 1 crew:di\nbrief{n} {n} 1 crew:di\nphoto{n} {n} 0 with:brief{n}\n")
  }

  text
}

test "a delay through 200 groups takes 12 bytes, and a longer task costs no correction" {
  hours = each("", "day 0 100000 opens:ana opens:cy\n")
  (early, late) = (many_groups(0, 30, hours), many_groups(10, 30, hours))
  expect delta.diff(early, late).size == 12 and delta.diff(late, early).size == 12

  longer = many_groups(0, 45, hours)
  expect corrections_in(early, longer) == 0 and corrections_in(longer, early) == 0
}

test "markers that are added to a pushed task cost no correction" {
  bare = "prep 0 30 crew:ana\neva 30 60 crew:ana\n"
  marked = "prep 0 45 crew:ana\neva 45 60 crew:ana\n"
    + "log 45 0 crew:ana after:go\ngo 45 0 crew:ana with:eva\n"
  expect corrections_in(bare, marked) == 0 and corrections_in(marked, bare) == 0
}
