// Works out the new plan's starts from the old plan and the surprises. Sender and receiver take the
// same walk, so they make the same predictions. A task is known here by its position in the draft.
import ./forecast { Habit, Past, Ready, predict }
import ./links { Graph, Overlaps, Queues }
import ./moves { Move }
import ./plan { Catalog, Task, Time }
import ./roster { Draft }

// A crew member does their tasks in another order, or has a new one that isn't their last.
pub data QueueChange { member: Size, moves: List<Move> }

// A task starts `amount` later than predicted.
pub data Correction { task: Size, amount: Int } where amount != 0

// Both lists are rising, by member and by task.
pub data Surprises {
  queues: List<QueueChange> = [],
  habit: Habit = :push_and_pull,
  corrections: List<Correction> = [],
}

// What both ends know before any surprise.
type Baseline {
  pasts: List<Past>,   // Only the kept tasks have one.
  starts: List<Time>,  // The old starts, and 0 for each added task.
  queues: Queues,      // The kept tasks in their old order, and then the added ones.
  overlaps: Overlaps,
}

fn Baseline.new(catalog: Catalog, before: [Task], draft: Draft) -> Baseline {
  old_starts = before.map(task => task.start)
  var old_queues = links.crew_queues(catalog, before)
  for _, edit queue in old_queues { links.sort_queue(edit queue, before, old_starts) }
  old_graph = Graph.new(catalog, before, old_queues)
  pasts = draft.origins.map(origin => {
    start = old_starts[origin]
    Past { start, ready: old_graph.ready(origin, old_starts).map(ready => Time(min(ready, start))) }
  })

  var starts = pasts.map(past => past.start)
  starts.grow_to(draft.tasks.size, 0)
  var queues = links.crew_queues(catalog, draft.tasks)
  for _, edit queue in queues {
    kept = queue.partition_point(task => task < pasts.size)
    links.sort_queue(edit queue[..kept], draft.tasks, starts)
  }

  Baseline { pasts, starts, queues, overlaps: old_graph.overlaps(before, old_starts) }
}

// The new plan's graph, once the queues are in their new order.
fn Baseline.graph(self, catalog: Catalog, draft: Draft) -> Graph {
  var graph = Graph.new(catalog, draft.tasks, @queues)
  graph.allow(@overlaps, draft.tasks)
  graph
}

// Visits each task once, in dependency order, and gives it the start that `settle` returns for its
// ready time. Where a circle was cut, the leader hasn't been visited yet and still has its old
// start, so a circle that nothing disturbed stays where it is.
fn walk<E>(graph: Graph, edit starts: [Time], settle: fn(Size, Ready?) -> Time fails E) {
  for task in graph.dependency_order() { starts[task] = settle(task, graph.ready(task, starts)) }
}

// Returns what the receiver has to be told, to arrive at the `actual` starts of the draft's tasks.
pub fn Surprises.find(catalog: Catalog, before: [Task], draft: Draft, actual: [Time]) -> Surprises {
  var baseline = Baseline.new(catalog, before, draft), surprises = Surprises {}
  var scratch = List<Size>.filled(actual.size, 0)
  for member in 0..baseline.queues.size {
    edit queue = baseline.queues.value_at(member)
    expected = copy queue
    links.sort_queue(edit queue, draft.tasks, actual)
    changes = moves.between(expected, queue, edit scratch)
    if not changes.is_empty() {
      surprises.queues.push(QueueChange { member, moves: changes })
    }
  }

  var readies = List<Ready?>.filled(actual.size, none)
  graph = baseline.graph(catalog, draft)
  walk(graph, edit baseline.starts, (task, ready) => {
    readies[task] = ready
    actual[task]
  })

  (surprises.habit, surprises.corrections) = fit(baseline.pasts, readies, actual)
  surprises
}

// Returns the habit that leaves the fewest surprises, and the corrections for those.
fn fit(pasts: [Past], readies: [Ready?], actual: [Time]) -> (Habit, List<Correction>) {
  require readies.size == actual.size

  var best = Habit.push_and_pull, fewest = corrections_for(best, pasts, readies, actual)
  for habit in [Habit.push_only, :keep_slack] {
    corrections = corrections_for(habit, pasts, readies, actual)
    if corrections.size < fewest.size { (best, fewest) = (habit, corrections) }
  }

  (best, fewest)
}

fn corrections_for(
  habit: Habit,
  pasts: [Past],
  readies: [Ready?],
  actual: [Time],
) -> List<Correction> {
  require readies.size == actual.size

  // A task that lands where it's predicted has no correction, since an amount is never 0.
  claim every correction in result {
    correction.task < actual.size
      and predict(habit, pasts.get(correction.task), readies[correction.task]) + correction.amount
        == actual[correction.task]
  }

  // Every other task has one.
  claim every task, start in actual {
    predict(habit, pasts.get(task), readies[task]) == start
      or result.any(correction => correction.task == task)
  }

  var corrections = List<Correction>()
  for task, start in actual {
    amount = start - predict(habit, pasts.get(task), readies[task])
    if amount != 0 { corrections.push(Correction { task, amount }) }
  }

  corrections
}

type OutOfRange {}

// Returns the start of each of the draft's tasks, or none if the surprises don't fit it.
pub fn Surprises.starts(self, catalog: Catalog, before: [Task], draft: Draft) -> List<Time>? {
  var baseline = Baseline.new(catalog, before, draft)
  for change in @queues {
    if change.member >= baseline.queues.size { return none }
    edit queue = baseline.queues.value_at(change.member)
    queue = try moves.apply(queue, change.moves)
  }

  var amounts = List.filled(draft.tasks.size, 0)
  for correction in @corrections {
    if correction.task >= amounts.size { return none }
    amounts[correction.task] = correction.amount
  }

  graph = baseline.graph(catalog, draft)
  walk(graph, edit baseline.starts, (task, ready) => {
    start = amounts[task].checked_add(predict(@habit, baseline.pasts.get(task), ready))
      else fail OutOfRange {}
    Time.of(start) else fail OutOfRange {}
  }) catch OutOfRange(_) {
    return none
  }

  take baseline.starts
}
