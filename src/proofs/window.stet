// Why a window's index finds the same start as a look at each of its openings would.
part of window

// Whether no opening has an earlier start to offer than `first`, and one has just that.
spec fn is_earliest(first: Int?, openings: [Opening], time: Prediction, duration: Length) -> Bool {
  (first is none or any opening in openings { opening.first_start(time, duration) == first })
    and every opening in openings {
      if opening.first_start(time, duration) is some(own) { first is some(best) and best <= own }
    }
}

spec fn are_split(openings: [Opening], recurring: [Opening], one_offs: [Opening]) -> Bool {
  (every opening in openings { recurring.has(opening) or one_offs.has(opening) })
    and (every opening in recurring { openings.has(opening) })
    and every opening in one_offs { openings.has(opening) and opening.period == 0 }
}

spec fn are_in_order(one_offs: [Opening]) -> Bool {
  every later, opening in one_offs {
    every at in 0..later { one_offs[at].start <= opening.start }
  }
}

spec fn Opening.end(self) -> Int { @start + @duration }

spec fn are_latest_ends(ends: [Int], one_offs: [Opening]) -> Bool {
  ends.size == one_offs.size and every later, end in ends {
    (end == one_offs[later].end() or (later > 0 and end == ends[later - 1]))
      and every at in 0..=later { one_offs[at].end() <= end }
  }
}

spec fn are_stretches(stretches: [Stretch], one_offs: [Opening]) -> Bool {
  stretches.size == one_offs.size and every first, stretch in stretches {
    first < stretch.end <= one_offs.size
      and every at in first..stretch.end { one_offs[at].duration <= stretch.longest }
  }
}

// How long before `start` the latest occurrence began.
spec fn Opening.age_at(self, start: Int) -> Int {
  if @period == 0 { start - @start } else { (start - @start) % @period }
}

proof fn only_the_latest_occurrence_matters(opening: Opening, duration: Length) {
  claim every start: Int {
    opening.holds(start, duration)
      == (start >= opening.start and opening.age_at(start) + duration <= opening.duration)
  } by {
    count = if opening.period == 0 { 0 } else { (start - opening.start) / opening.period }
    prove if start >= opening.start and opening.age_at(start) + duration <= opening.duration {
      opening.holds_in(Periods { count }, start, duration)
    }
  }
}
