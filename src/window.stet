// One window, such as a crew member's working hours, and the starts that it allows.
import ./forecast { Prediction }
import ./plan { Length, Time }

// With a `period` of 0, it only happens once.
pub data Opening { start: Time, duration: Length, period: Length = 0 }

// Returns the first start, from `time` on, at which a task lies within one occurrence.
fn Opening.first_start(self, time: Prediction, duration: Length) -> Int? {
  if duration > @duration { return none }
  if time <= @start { return @start }

  spare = @duration - duration
  if @period == 0 {
    return if time - @start <= spare { time } else { none }
  }

  late = (time - @start) % @period
  if late <= spare { time } else { time - late + @period }
}

// No one-off from some position up to `end` takes more time than the `longest`.
data Stretch { end: Size, longest: Length }

// A window may have thousands of one-offs, so they're sorted by start and indexed.
pub type Window {
  recurring: List<Opening>,
  one_offs: List<Opening>,
  latest_ends: List<Int>,    // For each one-off, the latest end of it and those before it.
  stretches: List<Stretch>,  // The one that begins at each one-off.
}

pub fn Window.new(openings: [Opening]) -> Window {
  var one_offs = openings.filter(opening => opening.period == 0)
  one_offs.sort_by_int(opening => opening.start)
  Window {
    recurring: openings.filter(opening => opening.period > 0),
    latest_ends: latest_ends_of(one_offs),
    stretches: stretches_of(one_offs),
    one_offs,
  }
}

fn latest_ends_of(one_offs: [Opening]) -> List<Int> {
  var ends = List<Int>()
  for opening in one_offs {
    end = opening.start + opening.duration
    ends.push(max(ends.last() else end, end))
  }

  ends
}

// A one-off's stretch takes in the next two, if those are of one size. They nest like a balanced
// tree, so a search gets past any number of short openings in a few steps.
fn stretches_of(one_offs: [Opening]) -> List<Stretch> {
  var stretches =
    List.filled_by(one_offs.size, at => { Stretch { end: at + 1, longest: one_offs[at].duration } })

  for at in reverse 0..one_offs.size {
    first = stretches.get(at + 1) else continue
    second = stretches.get(first.end) else continue
    if first.end - (at + 1) != second.end - first.end { continue }
    longest = max(one_offs[at].duration, max(first.longest, second.longest))
    stretches[at] = Stretch { end: second.end, longest }
  }

  stretches
}

// Returns the first start, from `time` on, that this window allows a task.
pub fn Window.first_start(self, time: Prediction, duration: Length) -> Int? {
  var first = @first_one_off(time, duration)
  for opening in @recurring {
    if first == time { break }
    start = opening.first_start(time, duration) else continue
    first = min(first else start, start)
  }

  first
}

// The search begins at the first one-off that ends late enough. If that's too short, it starts
// after `time`, and so do the rest. So the first that's long enough will do.
fn Window.first_one_off(self, time: Prediction, duration: Length) -> Int? {
  var at = @latest_ends.partition_point(end => end < time + duration)
  while at < @one_offs.size {
    opening = @one_offs[at]
    if opening.duration >= duration { return max(time, opening.start) }
    stretch = @stretches[at]
    at = if stretch.longest < duration { stretch.end } else { at + 1 }
  }

  none
}
