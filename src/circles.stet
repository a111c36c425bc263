// Chooses where to cut circles. One link to a task that starts later can put most of a plan in a
// circle, and it's the one to cut, since the planners can't have been keeping to it.
part of links

// The leader and the follower of each link that's cut.
pub type Cuts = Set<(Size, Size)>

pub spec fn Graph.are_in_circles(self, cuts: Cuts) -> Bool {
  every cut in cuts { @waits_for(cut.0, cut.1) }
}

// Whether any task comes before one of its leaders.
pub fn Graph.is_cut_by(self, order: [Size]) -> Bool {
  var is_visited = List.filled(order.size, false)
  for task in order {
    if @edges_of(task).any(edge => not is_visited[edge.leader]) { return true }
    is_visited[task] = true
  }

  false
}

// Returns the links that are in a circle, and whose leader starts later than its follower. A task
// past the end of `starts` is taken to start with its latest leader.
pub fn Graph.backward_links(self, starts: [Time]) -> Cuts {
  claim @are_in_circles(result)

  order = @dependency_order(Set())
  if not @is_cut_by(order) { return Set() }
  leaders = List<List<Size>>.filled_by(order.size, task => @edges_of(task).map(edge => edge.leader))
  var times = List<Time>.filled_by(order.size, task => starts.get(task) else (-max_time))
  for task in order {
    if task < starts.size { continue }
    for leader in leaders[task] { times[task] = max(times[task], times[leader]) }
  }

  // This is Kosaraju's method. Each group of circles gets a head, which all its tasks wait for.
  // The second search finds the same groups, and shows that the head waits for them too.
  followers = followers_of(leaders)
  below = first_to_reach(followers, order.reversed())
  above = first_to_reach(leaders, order.filter(task => below[task] == task))

  var cuts: Cuts = Set()
  for task, list in leaders {
    head = above[task] else continue
    for leader in list {
      if below[leader] != head or times[leader] <= times[task] { continue }
      proof waits_by_way_of(self, leaders, followers, leader, head, task)
      cuts.add((leader, task))
    }
  }

  cuts
}

fn followers_of(leaders: [List<Size>]) -> List<List<Size>> {
  claim turns_around(result, leaders)

  var followers = List.filled(leaders.size, List<Size>())
  for task, list in leaders {
    for leader in list { followers[leader].push(task) }
  }

  followers
}

// Returns, for each task, the first of the `roots` that leads to it by way of `next`.
fn first_to_reach(next: [List<Size>], roots: [Size]) -> List<Size?> {
  claim are_reached(result, next)

  var found = List<Size?>.filled(next.size, none), waiting = List<Size>()
  for root in roots {
    waiting.push(root)
    loop {
      invariant are_reached(found, next) and (root < next.size or waiting == [root])
      invariant every task in waiting { task >= next.size or reaches(next, root, task) }
      decreases (found.count(finder => finder is none), waiting.size)

      task = waiting.pop() else break
      if found[task] is not none { continue }
      found[task] = root
      waiting.extend(next[task])
    }
  }

  found
}
