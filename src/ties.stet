// Deals with tasks that start together, in the seventh format.
//
// Links that leave no time between starts can make a circle without breaking any of them, as when a
// milestone follows a task's start marker, and comes before that task in their crew member's order.
// The tasks in such a *knot* can only start together, so they move as one.
part of links

// Returns each set of a crew member's tasks that have the same start and duration, as it's listed.
pub fn ties_in(catalog: Catalog, tasks: [Task]) -> Queues {
  var queues = Crew.of(catalog, tasks).queues, ties: Queues = []
  for edit queue in queues {
    queue.sort_by(task => (tasks[task].start, tasks[task].duration))
    for run in queue.chunks_by(task => (tasks[task].start, tasks[task].duration)) {
      if run.size > 1 { ties.push(run) }
    }
  }

  ties
}

// Gives each knot's links to its longest task, whose windows are the hardest to fit, and has the
// others just start with that one.
pub fn Graph.untie_knots(edit self, tasks: [Task]) {
  claim @task_count() == old @task_count()

  var gapless = copy self
  gapless.keep((_, edge) => edge.offset == 0)
  order = gapless.dependency_order(Set())
  if not gapless.is_cut_by(order) { return }

  groups = gapless.groups(order)
  var longest = List<Size?>.filled(tasks.size, none)
  for task, group in groups {
    if longest[group] is some(other) and tasks[other].duration >= tasks[task].duration { continue }
    longest[group] = task
  }

  heads = groups.map(group => longest[group] else panic("a group has a task"))
  self = Graph.of(tasks.size, add => {
    for task, head in heads {
      if task != head { add(task, Edge { leader: head, offset: 0 }) }
      for edge in @edges_of(task) {
        if heads[edge.leader] != head { add(head, edge) }
      }
    }
  })
}

// Returns each task's group, which has just the tasks that are in a circle with it. A group is
// known by its last place in the dependency `order`, which is after that of any that it waits for.
fn Graph.groups(self, order: [Size]) -> List<Size> {
  followers = @turned_around()
  var groups = List<Size?>.filled(order.size, none), waiting = List<Size>()
  for place, root in reverse order {
    waiting.push(root)
    loop {
      decreases (groups.count(group => group is none), waiting.size)

      task = waiting.pop() else break
      if groups[task] is not none { continue }
      groups[task] = place
      for edge in followers.edges_of(task) { waiting.push(edge.leader) }
    }
  }

  groups.map(group => group else panic("the order has every task"))
}

// Each leader becomes the follower.
fn Graph.turned_around(self) -> Graph {
  Graph.of(@firsts.size, add => {
    for task in 0..@firsts.size {
      for edge in @edges_of(task) { add(edge.leader, Edge { ..edge, leader: task }) }
    }
  })
}

// `list` gives each edge with its follower. It's called twice, first to count them.
fn Graph.of(count: Size, list: fn(fn(Size, Edge))) -> Graph {
  claim result.task_count() == count

  var sizes = List<Size>.filled(count, 0), firsts = List<Size>(), room: Size = 0
  list((follower, _) => sizes[follower] += 1)
  for size in sizes {
    firsts.push(room)
    room += size
  }

  edges = List.filled(room, Edge { leader: 0, offset: 0 })
  var graph = Graph { edges, firsts, ends: firsts }
  list((follower, edge) => graph.add(follower, edge))
  graph
}
