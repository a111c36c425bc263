// Deals with tasks that start together, in the seventh format.
//
// Links that leave no time between starts can make a circle without breaking any of them, as when a
// milestone follows a task's start marker, and comes before that task in their crew member's order.
// The tasks in such a *knot* can only start together, so they move as one.
part of links

// Returns each set of a crew member's tasks that have the same start and duration, as it's listed.
pub fn ties_in(catalog: Catalog, tasks: [Task]) -> Queues {
  var queues = Crew.of(catalog, tasks).queues, ties: Queues = []
  for edit queue in queues {
    queue.sort_by(task => (tasks[task].start, tasks[task].duration))
    for run in queue.chunks_by(task => (tasks[task].start, tasks[task].duration)) {
      if run.size > 1 { ties.push(run) }
    }
  }

  ties
}

// Returns each task's rank. A crew member's tied tasks keep the order of their lines, unless that
// makes a circle with the links. Unlike in `rank_by_links`, no link from outside one can swap them.
pub fn rank_by_lines(catalog: Catalog, tasks: [Task], starts: [Time]) -> List<Size> {
  var linked = Graph.new(catalog, tasks, [])
  linked.keep_ties(starts)
  var listed = copy linked
  for tie in ties_in(catalog, tasks) {
    for at in 1..tie.size {
      listed.edges.add(tie[at], Edge { leader: tie[at - 1], offset: 0 })
    }
  }

  var order = listed.dependency_order(Set())
  if listed.is_cut_by(order) {
    groups = listed.groups(order)
    linked.edges.keep((follower, edge) => groups[follower] == groups[edge.leader])
    order = linked.waiting_order()
    order.sort_by_int(task => groups[task])
  }

  var ranks = List<Size>.filled(tasks.size, 0)
  for rank, task in order { ranks[task] = rank }
  ranks
}

// Takes the first task whose leaders have all been taken, again and again. Any that a circle holds
// up come last.
fn Graph.waiting_order(self) -> List<Size> {
  followers = @followers()
  var waits = List<Int>.filled_by(@edges.size(), task => @edges_of(task).size), order = List<Size>()
  var next: Size = 0, passed = Heap<Size>()  // The heap has the free tasks from before `next`.
  for _ in 0..waits.size {
    task = passed.pop((a, b) => a < b) else {
      next += 1 + (waits[next..].find(0) else break)
      next - 1
    }

    order.push(task)
    for follower in followers.at(task) {
      waits[follower] -= 1
      if waits[follower] == 0 and follower < next { passed.push(follower, (a, b) => a < b) }
    }
  }

  for task, count in waits {
    if count > 0 { order.push(task) }
  }

  order
}

// Gives each knot's links to its longest task, whose windows are the hardest to fit, and has the
// others just start with that one.
pub fn Graph.untie_knots(edit self, tasks: [Task]) {
  claim if old @task_count() == tasks.size { @task_count() == tasks.size }

  var gapless = copy self
  gapless.edges.keep((_, edge) => edge.offset == 0)
  order = gapless.dependency_order(Set())
  if not gapless.is_cut_by(order) { return }

  groups = gapless.groups(order)
  var longest = List<Size?>.filled(tasks.size, none)
  for task, group in groups {
    if longest[group] is some(other) and tasks[other].duration >= tasks[task].duration { continue }
    longest[group] = task
  }

  heads = groups.map(group => longest[group] else panic("a group has a task"))
  var rooms = List<Size>.filled(tasks.size, 0)
  for task, head in heads { rooms[head] += @edges_of(task).size }

  var untied =
    Graph.with_room(tasks.size, task => if task == heads[task] { rooms[task] } else { 1 })
  for task, head in heads {
    if task != head { untied.edges.add(task, Edge { leader: head, offset: 0 }) }
    for edge in @edges_of(task) {
      if heads[edge.leader] != head { untied.edges.add(head, edge) }
    }
  }

  self = untied
}

// Returns each task's group, which has just the tasks that are in a circle with it. A group is
// known by its last place in the dependency `order`, which is after that of any that it waits for.
fn Graph.groups(self, order: [Size]) -> List<Size> {
  followers = @followers()
  var groups = List<Size?>.filled(order.size, none), waiting = List<Size>()
  for place, root in reverse order {
    waiting.push(root)
    loop {
      decreases (groups.count(group => group is none), waiting.size)

      task = waiting.pop() else break
      if groups[task] is not none { continue }
      groups[task] = place
      waiting.extend(followers.at(task))
    }
  }

  groups.map(group => group else panic("the order has every task"))
}
