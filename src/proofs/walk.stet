// Why both ends make the same predictions: at each step, they know the same starts.
part of walk

// The starts after some steps: the actual ones of the tasks that were visited, and else the old.
spec fn Walk.known(self, steps: Int, actual: [Time]) -> List<Time> {
  decreases steps
  claim result.size == @starts.size

  if steps <= 0 { return @starts }
  earlier = @known(steps - 1, actual)
  task = @order.get(steps - 1) else return earlier
  if task < earlier.size and task < actual.size {
    earlier.with_item_at(task, actual[task])
  } else {
    earlier
  }
}

// Whether `readies` has the ready time that each of the first steps finds.
spec fn Walk.finds(self, readies: [Ready?], actual: [Time], steps: Int) -> Bool {
  readies.size == @starts.size and actual.size == @starts.size and every step, task in @order {
    if step < steps {
      task < readies.size
        and readies[task]
          == @hours.timetable(actual).fit_ready(task, @graph.ready_time(task, @known(step, actual)))
    }
  }
}

spec fn are_fitted(readies: [Ready?], times: Timetable) -> Bool {
  every task, ready in readies { times.fit_ready(task, ready) == ready }
}

// Whether the amounts take each opening to its actual start.
spec fn Walk.corrects_openings(self, habit: Habit, amounts: [Int], actual: [Time]) -> Bool {
  every task: Size {
    if @hours.is_opening(task) {
      task < amounts.size
        and task < actual.size
        and predict(habit, @pasts.get(task), none) + amounts[task] == actual[task]
    }
  }
}

// An opening has no links and no windows, so its prediction needs no other start.
proof fn openings_are_corrected(
  walk: Walk,
  habit: Habit,
  corrections: [Correction],
  amounts: [Int],
) {
  require amounts.size == walk.starts.size, spreads(amounts, corrections)
  claim every actual: List<Time> {
    if walk.leads_to(habit, corrections, actual) { walk.corrects_openings(habit, amounts, actual) }
  }
}

// Whether each task has the amount of a correction for it, or 0 if there's none.
spec fn spreads(amounts: [Int], corrections: [Correction]) -> Bool {
  (every correction in corrections {
    correction.task < amounts.size and amounts[correction.task] != 0
  })
    and every task, amount in amounts {
      amount == 0
        or any correction in corrections { correction.task == task and correction.amount == amount }
    }
}

proof fn visited_once(walk: Walk, step: Int) {
  require 0 <= step < walk.order.size
  claim every at in 0..step { walk.order[at] != walk.order[step] }

  task = walk.order[step]
  prove walk.order.count_of(task) == 1
}

proof fn visited_tasks_are_known(walk: Walk, steps: Int, actual: [Time]) {
  require 0 <= steps <= walk.order.size, actual.size == walk.starts.size
  claim every at in 0..steps {
    walk.known(steps, actual).get(walk.order[at]) == actual.get(walk.order[at])
  }

  decreases steps

  if steps > 0 { visited_tasks_are_known(walk, steps - 1, actual) }
}

proof fn all_is_known_at_the_end(walk: Walk) {
  claim every actual: List<Time> {
    if actual.size == walk.starts.size { walk.known(walk.order.size, actual) == actual }
  } by {
    visited_tasks_are_known(walk, walk.order.size, actual)
  }
}

proof fn misses_are_surprises(walk: Walk, readies: [Ready?], actual: [Time]) {
  require walk.finds(readies, actual, walk.order.size)

  spec times = walk.hours.timetable(actual)
  claim every habit: Habit {
    every task in 0..actual.size {
      if misses(habit, times, walk.pasts, readies, actual, task) {
        walk.is_surprise(habit, task, actual)
      }
    }
  }

  claim every habit: Habit {
    tasks_below(actual.size).count(task => misses(habit, times, walk.pasts, readies, actual, task))
      <= tasks_below(actual.size).count(task => walk.is_surprise(habit, task, actual))
  }

  prove every step, task in walk.order {
    walk.graph.is_in_circle(task)
      or readies[task] == times.fit_ready(task, walk.graph.ready_time(task, actual))
  } by {
    visited_tasks_are_known(walk, step, actual)

    // Its leaders have all been visited, so the starts that were known are the actual ones.
    links.only_earlier_starts_matter(walk.graph, walk.order, step, walk.known(step, actual), actual)
  }
}
