// Works out the new plan's starts from the old plan and the surprises. Sender and receiver take the
// same walk, so they make the same predictions. A task is known here by its position in the draft.
import ./forecast { Habit, Past, Ready, predict }
import ./links { Crew, Graph, Overlaps, Queues }
import ./moves { Move, has_no_repeats }
import ./plan { Catalog, Task, Time }
import ./roster { Draft }

// A crew member does their tasks in another order, or has a new one that isn't their last.
pub data QueueChange { member: Size, moves: List<Move> }

// A task starts `amount` later than predicted.
pub data Correction { task: Size, amount: Int } where amount != 0

// Both lists are rising, by member and by task.
pub data Surprises {
  queues: List<QueueChange> = [],
  habit: Habit = :push_and_pull,
  corrections: List<Correction> = [],
}

// What both ends know before any surprise.
type Baseline {
  pasts: List<Past>,   // Only the kept tasks have one.
  starts: List<Time>,  // The old starts, and 0 for each added task.
  queues: Queues,      // The kept tasks in their old order, and then the added ones.
  overlaps: Overlaps,
}

fn Baseline.new(catalog: Catalog, before: [Task], draft: Draft) -> Baseline {
  claim every queue in result.queues { has_no_repeats(queue) }

  old_starts = before.map(task => task.start)
  var old_queues = Crew.of(catalog, before).queues
  for edit queue in old_queues { links.sort_queue(edit queue, before, old_starts) }
  old_graph = Graph.new(catalog, before, old_queues)
  pasts = draft.origins.map(origin => {
    start = old_starts[origin]
    Past { start, ready: old_graph.ready(origin, old_starts).map(ready => Time(min(ready, start))) }
  })

  var starts = pasts.map(past => past.start)
  starts.grow_to(draft.tasks.size, 0)
  var queues = Crew.of(catalog, draft.tasks).queues
  for edit queue in queues {
    invariant every each in queues { has_no_repeats(each) }

    kept = queue.partition_point(task => task < pasts.size)
    spec listed = queue
    links.sort_queue(edit queue[..kept], draft.tasks, starts)
    prove is_permutation(queue, listed)
    proof permutation_distinct(queue, listed, task => task)
  }

  Baseline { pasts, starts, queues, overlaps: old_graph.overlaps(before, old_starts) }
}

// Whether the changes, of which a member has at most one, turn the first queues into the second.
spec fn lead_to(changes: [QueueChange], before: [List<Size>], after: [List<Size>]) -> Bool {
  before.size == after.size
    and (every later, change in changes {
      change.member < before.size
        and moves.turns_into(change.moves, before[change.member], after[change.member])
        and every at in 0..later { changes[at].member < change.member }
    })
    and every member, queue in before {
      queue == after[member] or any change in changes { change.member == member }
    }
}

// Puts the queues in the order of the `actual` starts, and returns what that changed.
fn sort_queues(edit queues: Queues, tasks: [Task], actual: [Time]) -> List<QueueChange> {
  proved require every queue in queues { has_no_repeats(queue) }
  claim lead_to(result, old queues, queues)

  var changes = List<QueueChange>(), scratch = List<Size>.filled(actual.size, 0)
  for member in 0..queues.size {
    invariant lead_to(changes, old queues, queues)
      and every change in changes { change.member < member }
    invariant every at in member..queues.size { queues[at] == (old queues)[at] }

    edit queue = queues[member]
    expected = copy queue
    links.sort_queue(edit queue, tasks, actual)
    if queue != expected {
      changes.push(QueueChange { member, moves: moves.between(expected, queue, edit scratch) })
    }
  }

  changes
}

// Returns false if the changes don't fit.
fn change_queues(edit queues: Queues, changes: [QueueChange]) -> Bool {
  claim every sorted: Queues {
    if lead_to(changes, old queues, sorted) { result and queues == sorted }
  }

  for at, change in changes {
    invariant every sorted: Queues {
      if lead_to(changes, old queues, sorted) { lead_to(changes[at..], queues, sorted) }
    }

    if change.member >= queues.size { return false }
    queues[change.member] = moves.apply(queues[change.member], change.moves) else return false
  }

  true
}

// The new plan's graph, once the queues are in their new order.
fn Baseline.graph(self, catalog: Catalog, draft: Draft) -> Graph {
  var graph = Graph.new(catalog, draft.tasks, @queues)
  graph.allow(@overlaps, draft.tasks)
  graph
}

// Visits each task once, in dependency order, and gives it the start that `settle` returns for its
// ready time. Where a circle was cut, the leader hasn't been visited yet and still has its old
// start, so a circle that nothing disturbed stays where it is.
fn walk<E>(graph: Graph, edit starts: [Time], settle: fn(Size, Ready?) -> Time fails E) {
  for task in graph.dependency_order() { starts[task] = settle(task, graph.ready(task, starts)) }
}

// Returns what the receiver has to be told, to arrive at the `actual` starts of the draft's tasks.
pub fn Surprises.find(catalog: Catalog, before: [Task], draft: Draft, actual: [Time]) -> Surprises {
  var baseline = Baseline.new(catalog, before, draft)
  var surprises = Surprises { queues: sort_queues(edit baseline.queues, draft.tasks, actual) }
  var readies = List<Ready?>.filled(actual.size, none)
  graph = baseline.graph(catalog, draft)
  walk(graph, edit baseline.starts, (task, ready) => {
    readies[task] = ready
    actual[task]
  })

  (surprises.habit, surprises.corrections) = fit(baseline.pasts, readies, actual)
  surprises
}

// Returns the habit that leaves the fewest surprises, and the corrections for those.
fn fit(pasts: [Past], readies: [Ready?], actual: [Time]) -> (Habit, List<Correction>) {
  require readies.size == actual.size

  var best = Habit.push_and_pull, fewest = corrections_for(best, pasts, readies, actual)
  for habit in [Habit.push_only, :keep_slack] {
    corrections = corrections_for(habit, pasts, readies, actual)
    if corrections.size < fewest.size { (best, fewest) = (habit, corrections) }
  }

  (best, fewest)
}

fn corrections_for(
  habit: Habit,
  pasts: [Past],
  readies: [Ready?],
  actual: [Time],
) -> List<Correction> {
  require readies.size == actual.size

  // A task that lands where it's predicted has no correction, since an amount is never 0.
  claim every correction in result {
    correction.task < actual.size
      and predict(habit, pasts.get(correction.task), readies[correction.task]) + correction.amount
        == actual[correction.task]
  }

  // Every other task has one.
  claim every task, start in actual {
    predict(habit, pasts.get(task), readies[task]) == start
      or result.any(correction => correction.task == task)
  }

  var corrections = List<Correction>()
  for task, start in actual {
    amount = start - predict(habit, pasts.get(task), readies[task])
    if amount != 0 { corrections.push(Correction { task, amount }) }
  }

  corrections
}

type OutOfRange {}

// Returns the start of each of the draft's tasks, or none if the surprises don't fit it.
pub fn Surprises.starts(self, catalog: Catalog, before: [Task], draft: Draft) -> List<Time>? {
  var baseline = Baseline.new(catalog, before, draft)
  if not change_queues(edit baseline.queues, @queues) { return none }

  var amounts = List.filled(draft.tasks.size, 0)
  for correction in @corrections {
    if correction.task >= amounts.size { return none }
    amounts[correction.task] = correction.amount
  }

  graph = baseline.graph(catalog, draft)
  walk(graph, edit baseline.starts, (task, ready) => {
    start = amounts[task].checked_add(predict(@habit, baseline.pasts.get(task), ready))
      else fail OutOfRange {}
    Time.of(start) else fail OutOfRange {}
  }) catch OutOfRange(_) {
    return none
  }

  take baseline.starts
}
