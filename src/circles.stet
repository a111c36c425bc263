// Finds circles, and chooses where to cut them. One link to a task that starts later can put most
// of a plan in a circle, and it's the one to cut, since the planners can't have been keeping to it.
part of links

// The leader and the follower of each link that's cut.
pub type Cuts = Set<(Size, Size)>

pub spec fn Graph.are_in_circles(self, cuts: Cuts) -> Bool {
  every cut in cuts { @waits_for(cut.0, cut.1) }
}

// Whether any task comes before one of its leaders.
pub fn Graph.is_cut_by(self, order: [Size]) -> Bool {
  var is_visited = List.filled(order.size, false)
  for task in order {
    if @edges_of(task).any(edge => not is_visited[edge.leader]) { return true }
    is_visited[task] = true
  }

  false
}

// Returns the head of each task's *group*, which has just the tasks that are in a circle with it.
// The head is the group's last task in the dependency `order`. This is Kosaraju's method.
fn Graph.group_heads(self, order: [Size]) -> List<Size> {
  claim result.size == @task_count() and every task, head in result { @waits_for(task, head) }

  followers = @followers()
  heads = first_to_reach(followers, order.reversed())
  proof all_wait_for_their_roots(self, followers, heads)
  heads.map(head => head else panic("the order has every task"))
}

// Returns the links that are in a circle, and whose leader starts later than its follower. A task
// past the end of `starts` is taken to start with its latest leader.
pub fn Graph.backward_links(self, starts: [Time]) -> Cuts {
  claim @are_in_circles(result)

  order = @dependency_order(Set())
  if not @is_cut_by(order) { return Set() }
  leaders = @edges.map(edge => edge.leader)
  var times = List<Time>.filled_by(order.size, task => starts.get(task) else (-max_time))
  for task in order {
    if task < starts.size { continue }
    for leader in leaders.at(task) { times[task] = max(times[task], times[leader]) }
  }

  // Each task waits for its group's head. A second search, along the links, finds the same groups.
  // It's there for the proof, which learns from it that the head waits for each task too.
  heads = @group_heads(order)
  reached_from = first_to_reach(leaders, order.filter(task => heads[task] == task))

  var cuts: Cuts = Set()
  for task in 0..order.size {
    head = reached_from[task] else continue
    for leader in leaders.at(task) {
      if heads[leader] != head or times[leader] <= times[task] { continue }
      proof waits_by_way_of(self, leaders, leader, head, task)
      cuts.add((leader, task))
    }
  }

  cuts
}

// Returns, for each task, the first of the `roots` that leads to it by way of `next`.
fn first_to_reach(next: Lists<Size>, roots: [Size]) -> List<Size?> {
  claim are_reached(result, next)

  var found = List<Size?>.filled(next.size(), none), waiting = List<Size>()
  for root in roots {
    waiting.push(root)
    loop {
      invariant are_reached(found, next) and (root < next.size() or waiting == [root])
      invariant every task in waiting { task >= next.size() or reaches(next, root, task) }
      decreases (found.count(finder => finder is none), waiting.size)

      task = waiting.pop() else break
      if found[task] is not none { continue }
      found[task] = root
      waiting.extend(next.at(task))
    }
  }

  found
}
