// The walk through the new plan, which visits each task once, in dependency order. The sender takes
// it to find the corrections, and the receiver to follow them.
//
// Where a circle was cut, the leader hasn't been visited yet and still has its old start, so a
// circle that nothing disturbed stays where it is. Openings have no links, so their starts are
// settled before the walk begins, and a window is never in a circle.
part proofs/walk

import ./forecast { Habit, Past, Prediction, Ready, predict }
import ./hours { Calendar, Hours, Timetable }
import ./links { Cuts, Graph, has_each_once }
import ./plan { Time }

// A task starts `amount` later than predicted.
pub data Correction { task: Size, amount: Int } where amount != 0

pub type Walk {
  graph: Graph,
  order: List<Size>,
  hours: Hours,
  pasts: List<Past>,   // Only the kept tasks have one.
  starts: List<Time>,  // The old starts, and 0 for each added task.
}
  claim has_each_once(@order, @starts.size) and @graph.puts_leaders_first(@order)
  claim every task: Size {
    if @hours.is_opening(task) {
      task < @starts.size and not @graph.is_led(task) and not @hours.has_windows(task)
    }
  }

pub fn Walk.new(
  take graph: Graph,
  cuts: Cuts,
  take hours: Hours,
  take pasts: List<Past>,
  take starts: List<Time>,
) -> Walk {
  proved require graph.task_count() == starts.size, graph.are_in_circles(cuts)
  require hours.opening_tasks()
    .all(task => task < starts.size and not graph.has_leaders(task) and not hours.has_windows(task))
  claim result.task_count() == starts.size

  order = graph.dependency_order(cuts)
  Walk { graph, order, hours, pasts, starts }
}

pub fn Walk.has_circle(self) -> Bool { @graph.is_cut_by(@order) }

pub spec fn Walk.task_count(self) -> Int { @starts.size }

// Whether a task is in a circle, or starts anywhere but where the actual starts of its leaders and
// its windows' openings predict.
spec fn Walk.is_surprise(self, habit: Habit, task: Size, actual: [Time]) -> Bool {
  times = @hours.timetable(actual)
  ready = times.fit_ready(task, @graph.ready_time(task, actual))
  @graph.is_in_circle(task)
    or times.predict(task, habit, @pasts.get(task), ready) != actual.get(task)
}

// Only surprises are corrected, and there are no more corrections than any habit has surprises.
pub spec fn Walk.needs(self, habit: Habit, corrections: [Correction], actual: [Time]) -> Bool {
  (every correction in corrections { @is_surprise(habit, correction.task, actual) })
    and every other: Habit {
      corrections.size <= tasks_below(actual.size).count(task => @is_surprise(other, task, actual))
    }
}

spec fn tasks_below(count: Size) -> List<Size> { List<Size>.filled_by(count, task => task) }

// Whether these lead to the `actual` starts. What that means is settled by the claim of `follow`.
pub spec fn Walk.leads_to(self, habit: Habit, corrections: [Correction], actual: [Time]) -> Bool {
  opaque

  any readies: List<Ready?> {
    @finds(readies, actual, @order.size)
      and corrects(corrections, habit, @hours.timetable(actual), @pasts, readies, actual)
  }
}

// Returns the habit that leaves the fewest surprises, and the corrections for those.
pub fn Walk.correct(self, actual: [Time]) -> (Habit, List<Correction>) {
  require actual.size == @starts.size
  claim @leads_to(result.0, result.1, actual)
  claim @needs(result.0, result.1, actual)

  calendar = @hours.calendar(actual)
  var starts = copy @starts, readies = List<Ready?>.filled(actual.size, none)
  for step, task in @order {
    invariant starts == @known(step, actual) and @finds(readies, actual, step)

    proof visited_once(self, step)
    readies[task] = calendar.fit_ready(task, @graph.ready(task, starts))
    starts[task] = actual[task]
  }

  (habit, corrections) = choose_habit(calendar, @pasts, readies, actual)
  proof misses_are_surprises(self, readies, actual)
  (habit, corrections)
}

// Whether just the tasks that miss their prediction have a correction, of the right amount.
spec fn corrects(
  corrections: [Correction],
  habit: Habit,
  times: Timetable,
  pasts: [Past],
  readies: [Ready?],
  actual: [Time],
) -> Bool {
  readies.size == actual.size
    // A task that lands where it's predicted has no correction, since an amount is never 0.
    and (every correction in corrections {
      correction.task < actual.size
        and times.predict(
          correction.task,
          habit,
          pasts.get(correction.task),
          readies[correction.task],
        ) + correction.amount == actual[correction.task]
    })
    // Every other task has one.
    and every task, start in actual {
      times.predict(task, habit, pasts.get(task), readies[task]) == start
        or corrections.any(correction => correction.task == task)
    }
}

spec fn misses(
  habit: Habit,
  times: Timetable,
  pasts: [Past],
  readies: [Ready?],
  actual: [Time],
  task: Size,
) -> Bool {
  times.predict(task, habit, pasts.get(task), readies.get(task) else none) != actual.get(task)
}

fn choose_habit(
  calendar: Calendar,
  pasts: [Past],
  readies: [Ready?],
  actual: [Time],
) -> (Habit, List<Correction>) {
  require readies.size == actual.size
  spec times = calendar.timetable()
  proved require are_fitted(readies, times)
  claim corrects(result.1, result.0, times, pasts, readies, actual)
  claim every habit: Habit {
    result.1.size
      <= tasks_below(actual.size).count(task => misses(habit, times, pasts, readies, actual, task))
  }

  var best = Habit.push_and_pull, fewest = corrections_for(best, calendar, pasts, readies, actual)
  for habit in [Habit.push_only, :keep_slack] {
    corrections = corrections_for(habit, calendar, pasts, readies, actual)
    if corrections.size < fewest.size { (best, fewest) = (habit, corrections) }
  }

  (best, fewest)
}

fn corrections_for(
  habit: Habit,
  calendar: Calendar,
  pasts: [Past],
  readies: [Ready?],
  actual: [Time],
) -> List<Correction> {
  require readies.size == actual.size
  spec times = calendar.timetable()
  proved require are_fitted(readies, times)
  claim corrects(result, habit, times, pasts, readies, actual)
  claim result.size
    == tasks_below(actual.size).count(task => misses(habit, times, pasts, readies, actual, task))

  var corrections = List<Correction>()
  for task, start in actual {
    invariant corrections.size == tasks_below(actual.size)[..task]
      .count(each => misses(habit, times, pasts, readies, actual, each))

    amount = start - calendar.predict(task, habit, pasts.get(task), readies[task])
    if amount != 0 { corrections.push(Correction { task, amount }) }
  }

  corrections
}

// Returns each task's start, or none if the corrections don't fit.
pub fn Walk.follow(self, habit: Habit, corrections: [Correction]) -> List<Time>? {
  claim every actual: List<Time> {
    if @leads_to(habit, corrections, actual) { result == actual }
  }

  amounts = try amounts_by_task(corrections, @starts.size)
  proof openings_are_corrected(self, habit, corrections, amounts)
  opening_starts = try @opening_starts(habit, amounts)
  calendar = @hours.calendar(opening_starts)
  prove every actual: List<Time> {
    if @leads_to(habit, corrections, actual) { calendar.timetable() == @hours.timetable(actual) }
  } by {
    // The sender's calendar came from all the new starts, and this one from just the openings'.
    hours.only_openings_matter(@hours, opening_starts, actual)
  }

  var starts = copy @starts
  for step, task in @order {
    invariant every actual: List<Time> {
      if @leads_to(habit, corrections, actual) { starts == @known(step, actual) }
    }

    ready = calendar.fit_ready(task, @graph.ready(task, starts))
    prediction = calendar.predict(task, habit, @pasts.get(task), ready)
    starts[task] = try corrected(prediction, amounts[task])
  }

  proof all_is_known_at_the_end(self)
  starts
}

// Returns the starts with just the openings moved, or none if a correction doesn't fit.
fn Walk.opening_starts(self, habit: Habit, amounts: [Int]) -> List<Time>? {
  require amounts.size == @starts.size
  claim every actual: List<Time> {
    if @corrects_openings(habit, amounts, actual) {
      result is some(found) and every task: Size {
        if @hours.is_opening(task) { found.get(task) == actual.get(task) }
      }
    }
  }

  var starts = copy @starts
  for task in @hours.opening_tasks() {
    starts[task] = try corrected(predict(habit, @pasts.get(task), none), amounts[task])
  }

  starts
}

fn corrected(prediction: Prediction, amount: Int) -> Time? {
  Time.of(try amount.checked_add(prediction))
}

// Returns none if a correction is for a task that isn't there.
fn amounts_by_task(corrections: [Correction], count: Size) -> List<Int>? {
  claim (result is not none) == corrections.all(correction => correction.task < count)
  claim if result is some(amounts) { amounts.size == count and spreads(amounts, corrections) }

  var amounts = List.filled(count, 0)
  for correction in corrections {
    if correction.task >= count { return none }
    amounts[correction.task] = correction.amount
  }

  amounts
}
