// What a delay costs where a crew member has tasks that start together.
import random
import ./delta
import ./patch
import ./planner { Job, schedule }
import ./report

// Moves the first `count` lines' starts.
fn shifted(lines: [Text], count: Int, amount: Int) -> Text {
  var text = ""
  for at, line in lines {
    var words = line.split(' ').map(word => copy word)
    start = words[1].to_int() else panic("a start is a number")
    words[1] = "{start + if at < count { amount } else { 0 }}"
    text.add(words.join(" ") + "\n")
  }

  text
}

fn corrections_in(old_text: Str, new_text: Str) -> Int {
  patch.decode(delta.diff(old_text, new_text)).surprises.corrections.size
}

// Delays the first `count` lines or pulls them back, in either notation, with or without hours.
fn expect_only_the_first_is_corrected(lines: [Text], count: Int, delay: Int) {
  hours = each("", "shift 0 900 opens:ana opens:bo every:1440\n")
  width = each(0, 3)
  (was, now) = each((0, delay), (delay, 0))
  texts = [was, now].map(amount => {
    planner.in_clock_times(shifted(lines, count, amount) + hours, [width; 9])
  })

  times = [was, now].map(time => if width == 0 { "{time}" } else { planner.clock_time(time, 3) })
  expect report.explain(texts[0], delta.diff(texts[0], texts[1]))
    == "corrected {lines[0].cut(' ').0} to {times[1]}, predicted {times[0]}\n"
      + "{count} tasks moved, 1 correction, 12 bytes\n"
}

test "a milestone that follows a start marker moves with it" {
  lines: List<Text> = [
    "prep 0 30 crew:ana",
    "go 30 0 crew:ana with:eva",
    "log 30 0 crew:ana {each("after", "with")}:go",
    "eva 30 60 crew:ana",
  ]

  expect_only_the_first_is_corrected(lines, 4, 10)
}

test "another task's link doesn't swap tied milestones, in a plan with a window" {
  lines: List<Text> = [
    "prep 0 30",
    "watch 30 {each("20 crew:bo", "0 crew:bo", "0 crew:ana")} after:go",
    "ready 30 0 crew:ana after:prep",
    "go 30 0 crew:ana",
    "day 0 1000 opens:ana",
  ]

  expect_only_the_first_is_corrected(lines, 4, 10)
}

// Returns a plan with markers and shuffled lines, before and after any one job is delayed. A crew
// member's milestones are listed in turn, unless they `are_linked` in their order.
fn draw_delay(edit rng: random.Rng, take jobs: List<Job>, are_linked: Bool = true) -> (Text, Text) {
  late = rng.below(jobs.size)
  has_windows = rng.chance(0.5)
  if has_windows { planner.add_nights_and_passes(edit rng, edit jobs) }
  var delayed = copy jobs
  delayed[late].not_before = schedule(jobs)[late] + 1 + rng.below(600)

  markers = planner.random_markers(edit rng, jobs)
  all = jobs + markers.map(((marker, _)) => marker)
  var places = all.map(_ => rng.below(1000))
  for at, job in jobs {
    for earlier, other in jobs[..at] {
      is_tie =
        job.duration == 0 and other.duration == 0 and job.crew.any(one => other.crew.has(one))
      if is_tie and not are_linked { places[at] = max(places[at], places[earlier]) }
    }
  }

  var order = List.filled_by(all.size, at => at).sorted_by(at => places[at])

  // A milestone that's listed after a marker is in a circle with it, where neither its own windows
  // nor its line are sure to count.
  if has_windows or not are_linked { order.sort_by(at => at >= jobs.size) }
  texts = [schedule(jobs), schedule(delayed)].map(own => {
    starts = own + markers.map(((_, job)) => own[job])
    order.map(at => planner.line(all[at], starts[at])).join("")
  })

  (texts[0], texts[1])
}

fn expect_one_correction(early: Str, late: Str) {
  expect corrections_in(early, late) == 1

  // A pull costs none if a crew member's new order explains it.
  expect corrections_in(late, early) <= 1
}

test "a delay is the only correction, however milestones are linked to a task's start" (seed: u32) {
  var rng = random.new(seed), jobs = planner.random_jobs(edit rng, 20)
  if rng.chance(0.5) { planner.make_milestones(edit rng, edit jobs) }
  (early, late) = draw_delay(edit rng, jobs)
  expect_one_correction(early, late)
}

test "a delay is the only correction, where only the lines give milestones' order" (seed: u32) {
  var rng = random.new(seed), jobs = planner.random_jobs(edit rng, 20)
  for edit job in jobs[1..] {
    if rng.chance(0.6) { job.duration = 0 }

    // With no lags, most tasks start together with one that they're linked to.
    for edit link in job.follows { link.1 = 0 }
    for edit link in job.joins { link.1 = 0 }
  }

  (early, late) = draw_delay(edit rng, jobs, are_linked: false)
  expect_one_correction(early, late)
}

// These have names and a crew of their own. Most of them tie, and their links go anywhere.
fn bystanders(edit rng: random.Rng) -> Text {
  var text = ""
  shortest = rng.below(2)
  for id in 0..10 {
    text.add("b{id} {rng.below(2)} {shortest + 5 * rng.below(2)} crew:d{rng.below(2)}")
    for _ in 0..rng.below(3) {
      text.add(" {if rng.chance(0.5) { "after" } else { "with" }}:b{rng.below(10)}")
    }

    text.add("\n")
  }

  text
}

test "tasks that don't move add no correction to a delay elsewhere" (seed: u32) {
  var rng = random.new(seed)
  (early, late) = draw_delay(edit rng, planner.random_jobs(edit rng, 10))
  others = bystanders(edit rng)
  expect_one_correction(early + others, late + others)

  // This needs more than the first format too, though it has no milestone.
  strays = [0, 7].map(at => {
    "a {at} 10 after:d\nb {at + 10} 5 after:a\nc {at + 10} 5 after:a\nd {at + 15} 5 after:b after:c\n"
  })

  expect_one_correction(strays[0] + others, strays[1] + others)
}

test "a double booking that doesn't move adds nothing to a delay" {
  lines: List<Text> = [
    "air 0 10",
    "eva 10 60 crew:ana after:air",
    "call 10 0 crew:ana with:eva",
    "meal 500 30 crew:bo",
    "brief 500 30 crew:bo",
    "photo 500 5 crew:cy with:brief",
  ]

  expect_only_the_first_is_corrected(lines, 3, 7)
}

// A first task, and 200 groups that each have all three kinds of tie and start where it ends.
fn many_groups(start: Int, duration: Int, hours: Str) -> Text {
  var text = "t0 {start} {duration} crew:ana\n{hours}"
  for n in 1..=200 {
    at = start + duration + 50 * (n - 1)
    text.add("go{n} {at} 0 crew:ana with:eva{n}\nlog{n} {at} 0 crew:ana after:go{n}\n")
    text.add("eva{n} {at} 30 crew:ana after:t{n - 1}\nt{n} {at + 30} 20 crew:bo after:set{n}\n")
    text.add("ready{n} {at + 30} 0 crew:cy after:eva{n}\nset{n} {at + 30} 0 crew:cy\n")
    text.add("meal{n} {n} 1 crew:di\nbrief{n} {n} 1 crew:di\nphoto{n} {n} 0 with:brief{n}\n")
  }

  text
}

test "a delay through 200 groups takes 12 bytes, and a longer task costs no correction" {
  hours = each("", "day 0 100000 opens:ana opens:cy\n")
  (early, late) = (many_groups(0, 30, hours), many_groups(10, 30, hours))
  expect delta.diff(early, late).size == 12 and delta.diff(late, early).size == 12

  longer = many_groups(0, 45, hours)
  expect corrections_in(early, longer) == 0 and corrections_in(longer, early) == 0
}

test "markers that are added to a pushed task cost no correction" {
  bare = "prep 0 30 crew:ana\neva 30 60 crew:ana\n"
  marked = "prep 0 45 crew:ana\neva 45 60 crew:ana\n"
    + "log 45 0 crew:ana after:go\ngo 45 0 crew:ana with:eva\n"
  expect corrections_in(bare, marked) == 0 and corrections_in(marked, bare) == 0
}
