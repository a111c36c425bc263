// One window, such as a crew member's working hours, and the starts that it allows.
part proofs/window

import ./forecast { Prediction }
import ./plan { Length, Time }

// With a `period` of 0, it only happens once.
pub data Opening { start: Time, duration: Length, period: Length = 0 }

spec data Periods { count: Int }

// Whether a task lies wholly within the occurrence that comes after so many `periods`.
spec fn Opening.holds_in(self, periods: Periods, start: Int, duration: Int) -> Bool {
  opens = @start + periods.count * @period
  periods.count >= 0 and opens <= start and start + duration <= opens + @duration
}

spec fn Opening.holds(self, start: Int, duration: Int) -> Bool {
  opaque

  any periods: Periods { @holds_in(periods, start, duration) }
}

// Whether a task lies wholly within one occurrence of one opening.
pub spec fn allows(openings: [Opening], start: Int, duration: Int) -> Bool {
  any opening in openings { opening.holds(start, duration) }
}

// The first start, from `time` on, that the openings allow a task.
pub spec fn first_start_in(openings: [Opening], time: Prediction, duration: Length) -> Int? {
  opaque

  claim if result is some(first) { first >= time and allows(openings, first, duration) }
  claim every start: Prediction {
    if start >= time and allows(openings, start, duration) {
      result is some(first) and first <= start
    }
  }

  claim is_earliest(result, openings, time, duration)

  opening = openings.last() else return none
  others = first_start_in(openings[..openings.size - 1], time, duration)
  own = opening.first_start(time, duration) else return others
  min(others else own, own)
}

// Returns the first start, from `time` on, at which a task lies within one occurrence.
fn Opening.first_start(self, time: Prediction, duration: Length) -> Int? {
  claim never panics
  claim if result is some(first) { first >= time and @holds(first, duration) }
  claim every start: Prediction {
    if start >= time and @holds(start, duration) { result is some(first) and first <= start }
  }

  proof only_the_latest_occurrence_matters(self, duration)
  if duration > @duration { return none }
  if time <= @start { return @start }

  spare = @duration - duration
  if @period == 0 {
    return if time - @start <= spare { time } else { none }
  }

  late = (time - @start) % @period
  if late <= spare { time } else { time - late + @period }
}

// No one-off from some position up to `end` takes more time than the `longest`.
data Stretch { end: Size, longest: Length }

// A window may have thousands of one-offs, so they're sorted by start and indexed.
pub type Window {
  recurring: List<Opening>,
  one_offs: List<Opening>,
  latest_ends: List<Int>,    // For each one-off, the latest end of it and those before it.
  stretches: List<Stretch>,  // The one that begins at each one-off.
  pub readonly openings: ProofOnly<List<Opening>>,
}
  claim are_split(@openings, @recurring, @one_offs) and are_in_order(@one_offs)
  claim are_latest_ends(@latest_ends, @one_offs) and are_stretches(@stretches, @one_offs)

pub fn Window.new(openings: [Opening]) -> Window {
  claim result.openings == openings

  var one_offs = openings.filter(opening => opening.period == 0)
  one_offs.sort_by_int(opening => opening.start)
  Window {
    recurring: openings.filter(opening => opening.period > 0),
    latest_ends: latest_ends_of(one_offs),
    stretches: stretches_of(one_offs),
    one_offs,
    openings: proof_only(openings),
  }
}

fn latest_ends_of(one_offs: [Opening]) -> List<Int> {
  claim are_latest_ends(result, one_offs)

  var ends = List<Int>()
  for opening in one_offs {
    end = opening.start + opening.duration
    ends.push(max(ends.last() else end, end))
  }

  ends
}

// A one-off's stretch takes in the next two, if those are of one size. They nest like a balanced
// tree, so a search gets past any number of short openings in a few steps.
fn stretches_of(one_offs: [Opening]) -> List<Stretch> {
  claim are_stretches(result, one_offs)

  var stretches =
    List.filled_by(one_offs.size, at => { Stretch { end: at + 1, longest: one_offs[at].duration } })

  for at in reverse 0..one_offs.size {
    first = stretches.get(at + 1) else continue
    second = stretches.get(first.end) else continue
    if first.end - (at + 1) != second.end - first.end { continue }
    longest = max(one_offs[at].duration, max(first.longest, second.longest))
    stretches[at] = Stretch { end: second.end, longest }
  }

  stretches
}

// Returns the first start, from `time` on, that this window allows a task.
pub fn Window.first_start(self, time: Prediction, duration: Length) -> Int? {
  claim result == first_start_in(@openings, time, duration)

  var first = @first_one_off(time, duration)
  for at, opening in @recurring {
    invariant is_earliest(first, @one_offs + @recurring[..at], time, duration)

    if first == time { break }
    start = opening.first_start(time, duration) else continue
    first = min(first else start, start)
  }

  first
}

// The search begins at the first one-off that ends late enough. If that's too short, it starts
// after `time`, and so do the rest. So the first that's long enough will do.
fn Window.first_one_off(self, time: Prediction, duration: Length) -> Int? {
  claim is_earliest(result, @one_offs, time, duration)

  var at = @latest_ends.partition_point(end => end < time + duration)
  spec first = at
  while at < @one_offs.size {
    invariant first <= at <= @one_offs.size
    invariant every passed in first..at { @one_offs[passed].duration < duration }
    decreases @one_offs.size - at

    opening = @one_offs[at]
    if opening.duration >= duration { return max(time, opening.start) }
    stretch = @stretches[at]
    at = if stretch.longest < duration { stretch.end } else { at + 1 }
  }

  none
}
