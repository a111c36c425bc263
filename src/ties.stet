// Deals with tasks that start together, for the predictor `for_ties` of formats.stet.
//
// Links that leave no time between starts can make a circle without breaking any of them, as when a
// milestone follows a task's start marker, and comes before that task in their crew member's order.
// The tasks in such a *knot* can only start together, so they move as one.
part of links

// Returns each set of a crew member's tasks that have the same start and duration, as it's listed.
pub fn ties_in(catalog: Catalog, tasks: [Task]) -> Queues {
  var queues = Crew.of(catalog, tasks).queues, ties: Queues = []
  for edit queue in queues {
    queue.sort_by(task => (tasks[task].start, tasks[task].duration))
    for run in queue.chunks_by(task => (tasks[task].start, tasks[task].duration)) {
      if run.size > 1 { ties.push(run) }
    }
  }

  ties
}

// Returns each task's rank. A crew member's tied tasks keep the order of their lines, unless that
// makes a circle with the links. Unlike in `rank_by_links`, no link from outside one can swap them.
pub fn rank_by_lines(catalog: Catalog, tasks: [Task], starts: [Time]) -> List<Size> {
  var linked = Graph.new(catalog, tasks, [])
  linked.keep_ties(starts)
  var listed = copy linked
  for tie in ties_in(catalog, tasks) {
    for at in 1..tie.size {
      listed.edges.add(tie[at], Edge { leader: tie[at - 1], offset: 0 })
    }
  }

  order = listed.dependency_order(Set())
  if not listed.is_cut_by(order) { return places_in(order) }

  // A task is listed above one that it's linked to follow, so the lines have to give way. They only
  // do so inside that circle's group, where the task waits for its leaders and the others go ahead
  // of it. The groups themselves stay in the order that the lines and the links agree on.
  places = places_in(order)
  groups = listed.group_heads(order).map(head => places[head])
  linked.edges.keep((follower, edge) => groups[follower] == groups[edge.leader])
  var untangled = linked.waiting_order()
  untangled.sort_by_int(task => groups[task])
  places_in(untangled)
}

// Takes the first task whose leaders have all been taken, again and again. Any that a circle holds
// up come last.
fn Graph.waiting_order(self) -> List<Size> {
  followers = @followers()
  var waits = List<Int>.filled_by(@edges.size(), task => @edges_of(task).size), order = List<Size>()
  var next: Size = 0, passed = Heap<Size>()  // The heap has the free tasks from before `next`.
  for _ in 0..waits.size {
    task = passed.pop((a, b) => a < b) else {
      next += 1 + (waits[next..].find(0) else break)
      next - 1
    }

    order.push(task)
    for follower in followers.at(task) {
      waits[follower] -= 1
      if waits[follower] == 0 and follower < next { passed.push(follower, (a, b) => a < b) }
    }
  }

  for task, count in waits {
    if count > 0 { order.push(task) }
  }

  order
}

// Gives each knot's links to its *anchor*, and has the others just start with that one. The anchor
// is the longest task, whose windows are the hardest to fit, or the first listed of those.
pub fn Graph.untie_knots(edit self, tasks: [Task]) {
  claim if old @task_count() == tasks.size { @task_count() == tasks.size }

  var gapless = copy self
  gapless.edges.keep((_, edge) => edge.offset == 0)
  order = gapless.dependency_order(Set())
  if not gapless.is_cut_by(order) { return }

  groups = gapless.group_heads(order)
  var longest = List<Size?>.filled(tasks.size, none)
  for task, group in groups {
    if longest[group] is some(other) and tasks[other].duration >= tasks[task].duration { continue }
    longest[group] = task
  }

  anchors = groups.map(group => longest[group] else panic("a group has a task"))
  var rooms = List<Size>.filled(tasks.size, 0)
  for task, anchor in anchors {
    rooms[anchor] += @edges_of(task).size
    if task != anchor { rooms[task] = 1 }
  }

  var untied = Graph.with_room(tasks.size, task => rooms[task])
  for task, anchor in anchors {
    if task != anchor { untied.edges.add(task, Edge { leader: anchor, offset: 0 }) }
    for edge in @edges_of(task) {
      if anchors[edge.leader] != anchor { untied.edges.add(anchor, edge) }
    }
  }

  self = untied
}
