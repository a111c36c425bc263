// Works out the new plan's starts from the old plan and the surprises. Sender and receiver take the
// same walk, so they make the same predictions. A task is known here by its position in the draft.
part sender

import ./forecast { Habit, Past }
import ./formats { Format, Predictor, TieOrder }
import ./hours { Hours }
import ./links { Crew, Graph, Overlaps, Queues }
import ./moves { Move, has_no_repeats }
import ./plan { Catalog, Task, Time }
import ./roster { Draft }
import ./walk { Correction, Walk }

// A crew member does their tasks in another order, or has a new one that isn't their last.
pub data QueueChange { member: Size, moves: List<Move> }

fn list_order(tasks: [Task]) -> List<Size> { List<Size>.filled_by(tasks.size, task => task) }

// With these, sorting a queue leaves its ties in the order that they have.
fn equal_ranks(tasks: [Task]) -> List<Size> { List<Size>.filled(tasks.size, 0) }

// Returns the ranks that settle ties in the old plan's queues.
fn rank_ties(tie_order: TieOrder, catalog: Catalog, tasks: [Task], starts: [Time]) -> List<Size> {
  match tie_order {
    :lines_only => equal_ranks(tasks)
    :links_first => links.rank_by_links(catalog, tasks, starts, list_order(tasks))
    :lines_first => links.rank_by_lines(catalog, tasks, starts)
  }
}

// Returns the graph that a plan is predicted by, and the overlaps that it allows. `overlaps_in`
// gives those, and sees the links as they're written.
fn graph_for(
  predictor: Predictor,
  catalog: Catalog,
  tasks: [Task],
  queues: Queues,
  overlaps_in: fn(Graph) -> Overlaps,
) -> (Graph, Overlaps) {
  claim result.0.task_count() == tasks.size

  var graph = Graph.new(catalog, tasks, queues, passes_markers: predictor.passes_markers)
  overlaps = overlaps_in(graph)
  graph.allow(overlaps, tasks)
  if predictor.unties_knots { graph.untie_knots(tasks) }
  (graph, overlaps)
}

// Both lists are rising, by member and by task.
pub data Surprises {
  format: Format = :first,
  queues: List<QueueChange> = [],
  habit: Habit = :push_and_pull,
  corrections: List<Correction> = [],
}

// What both ends know before any surprise.
type Baseline {
  predictor: Predictor,
  pasts: List<Past>,   // Only the kept tasks have one.
  starts: List<Time>,  // The old starts, and 0 for each added task.
  ranks: List<Size>,   // Only the kept tasks have one.
  queues: Queues,      // The kept tasks in their old order, and then the added ones.
  overlaps: Overlaps,
  hours: Hours,   // A task that didn't fit in the old plan has no windows.
  graph: Graph?,  // The old plan's, if no task was edited. It's slow to make again.
}

fn Baseline.new(predictor: Predictor, catalog: Catalog, before: [Task], draft: Draft) -> Baseline {
  claim result.starts.size == draft.tasks.size
  claim every queue in result.queues { has_no_repeats(queue) }
  claim if result.graph is some(graph) { graph.task_count() == draft.tasks.size }

  old_starts = before.map(task => task.start)
  old_ranks = rank_ties(predictor.tie_order, catalog, before, old_starts)
  var old_queues = Crew.of(catalog, before).queues
  for edit queue in old_queues { links.sort_queue(edit queue, before, old_starts, old_ranks) }

  (old_graph, overlaps) =
    graph_for(predictor, catalog, before, old_queues, graph => graph.overlaps(before, old_starts))
  old_hours = Hours.of(catalog, before)
  old_calendar = old_hours.calendar(old_starts)
  var hours = Hours.of(catalog, draft.tasks)
  pasts = List.filled_by(draft.origins.size, task => {
    origin = draft.origins[task]
    start = old_starts[origin]
    ready = old_graph.ready(origin, old_starts).map(time => Time(min(time, start)))
    if old_calendar.fits(origin, start) {
      Past { start, ready: ready.map(time => Time(old_calendar.fit(origin, time))) }
    } else {
      hours.excuse(task)
      Past { start, ready }
    }
  })

  if draft.origins.size == before.size and draft.tasks == before {
    return Baseline {
      predictor,
      pasts,
      starts: old_starts,
      ranks: old_ranks,
      queues: old_queues,
      hours,
      overlaps,
      graph: old_graph,
    }
  }

  starts = List<Time>.filled_by(draft.tasks.size, task => pasts.get(task)?.start else 0)
  ranks = draft.origins.map(origin => old_ranks[origin])
  var queues = Crew.of(catalog, draft.tasks).queues
  for edit queue in queues {
    kept = queue.partition_point(task => task < pasts.size)
    links.sort_queue(edit queue[..kept], draft.tasks, starts, ranks)
  }

  Baseline { predictor, pasts, starts, ranks, queues, hours, overlaps, graph: none }
}

// Whether the new plan has the old one's tasks, word for word.
fn Baseline.is_unedited(self) -> Bool { @graph is not none }

// The order that all the queues are in: the kept tasks by their old starts, and then the added
// ones.
fn Baseline.order(self, tasks: [Task]) -> List<Size> {
  var order = list_order(tasks)
  links.sort_queue(edit order[..@pasts.size], tasks, @starts, @ranks)
  order
}

// Whether the changes, of which a member has at most one, turn the first queues into the second.
spec fn lead_to(changes: [QueueChange], before: [List<Size>], after: [List<Size>]) -> Bool {
  before.size == after.size
    and (every later, change in changes {
      change.member < before.size
        and moves.turns_into(change.moves, before[change.member], after[change.member])
        and every at in 0..later { changes[at].member < change.member }
    })
    and every member, queue in before {
      queue == after[member] or any change in changes { change.member == member }
    }
}

// Puts the queues in the order of the `actual` starts, and returns what that changed.
fn sort_queues(
  edit queues: Queues,
  tasks: [Task],
  actual: [Time],
  ranks: [Size],
) -> List<QueueChange> {
  proved require every queue in queues { has_no_repeats(queue) }
  claim lead_to(result, old queues, queues)

  var changes = List<QueueChange>(), scratch = List<Size>.filled(actual.size, 0)
  for member in 0..queues.size {
    invariant lead_to(changes, old queues, queues)
      and every change in changes { change.member < member }

    edit queue = queues[member]
    expected = copy queue
    links.sort_queue(edit queue, tasks, actual, ranks)
    if queue != expected {
      changes.push(QueueChange { member, moves: moves.between(expected, queue, edit scratch) })
    }
  }

  changes
}

// Returns false if the changes don't fit.
fn change_queues(edit queues: Queues, changes: [QueueChange]) -> Bool {
  claim every sorted: Queues {
    if lead_to(changes, old queues, sorted) { result and queues == sorted }
  }

  for at, change in changes {
    invariant every sorted: Queues {
      if lead_to(changes, old queues, sorted) { lead_to(changes[at..], queues, sorted) }
    }

    if change.member >= queues.size { return false }
    queues[change.member] = moves.apply(queues[change.member], change.moves) else return false
  }

  true
}

// The walk through the new plan, once those changes have been made to the queues.
fn Baseline.walk(take self, catalog: Catalog, draft: Draft, changes: [QueueChange]) -> Walk {
  proved require @starts.size == draft.tasks.size
  proved require if @graph is some(graph) { graph.task_count() == draft.tasks.size }
  claim result.task_count() == draft.tasks.size

  if not changes.is_empty() { @graph = none }
  graph = take @graph else {
    graph_for(@predictor, catalog, draft.tasks, @queues, _ => replace(edit @overlaps, Map())).0
  }

  kept_starts = @starts[..@pasts.size]
  cuts = if @predictor.cuts_backward_links { graph.backward_links(kept_starts) } else { Set() }
  Walk.new(graph, cuts, take @hours, take @pasts, take @starts)
}

// Returns the receiver's walk, or none if the format or the changes to the queues don't fit the
// draft.
pub fn Surprises.walk(self, catalog: Catalog, before: [Task], draft: Draft) -> Walk? {
  if not @format.can_carry(catalog) { return none }
  var baseline = Baseline.new(@format.predictor, catalog, before, draft)
  if not change_queues(edit baseline.queues, @queues) { return none }
  baseline.walk(catalog, draft, @queues)
}

// Returns the start of each of the draft's tasks, or none if the surprises don't fit it.
pub fn Surprises.starts(self, catalog: Catalog, before: [Task], draft: Draft) -> List<Time>? {
  (try @walk(catalog, before, draft)).follow(@habit, @corrections)
}
