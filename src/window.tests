import random
import ./plan { max_time }

// The first start in a window that opens from 10 to 40, and then after each period.
fn first_start_in_pass(period: Length, time: Prediction, duration: Length) -> Int? {
  Window.new([Opening { start: 10, duration: 30, period }]).first_start(time, duration)
}

test first_start_in_pass {
  0, -500, 5  => 10
  0, 35, 5    => 35  // Its ends are included.
  0, 36, 5    => none
  0, 40, 0    => 40
  0, 0, 30    => 10
  0, 0, 31    => none
  92, -500, 5 => 10  // It doesn't recur backwards.
  92, 36, 5   => 102
  92, 955, 5  => 955
  92, 956, 5  => 1022
  30, 36, 5   => 40  // Occurrences don't merge when they touch,
  20, 21, 20  => 30  // or when they overlap.
  1, 0, 31    => none
}

test "openings never merge, and a short one doesn't hide a long one" {
  window = Window.new([
    Opening { start: 100, duration: 20 },
    Opening { start: 0, duration: 100 },
    Opening { start: 5, duration: 1 },
  ])

  expect window.first_start(50, 10) == 50
  expect window.first_start(95, 10) == 100
  expect window.first_start(95, 21) is none
}

test "an opening recurs past the end of time" {
  window = Window.new([Opening { start: -max_time, duration: 0, period: max_time }])
  expect window.first_start(8 * max_time - 1, 0) == 8 * max_time
}

// Tries every start and every occurrence.
fn first_start_by_trial(openings: [Opening], time: Int, duration: Int) -> Int? {
  for start in time..300 {
    for opening in openings {
      var opens: Int = opening.start
      while opens <= start {
        if start + duration <= opens + opening.duration { return start }
        if opening.period == 0 { break }
        opens += opening.period
      }
    }
  }

  none
}

test "the first start is the one that's found by trying them all" (seed: u32) {
  var rng = random.new(seed)
  openings = List.filled_by(rng.below(60), _ => {
    Opening {
      start: rng.below(200) - 20,
      duration: rng.below(if rng.chance(0.2) { 30 } else { 6 }),
      period: if rng.chance(0.03) { 1 + rng.below(40) } else { 0 },
    }
  })

  window = Window.new(openings)
  for _ in 0..20 {
    (time, duration) = (rng.below(240) - 30, rng.below(30))
    expect window.first_start(time, duration) == first_start_by_trial(openings, time, duration)
  }
}
