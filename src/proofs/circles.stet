// Why a link that `backward_links` returns is in a circle: its leader waits for the head of their
// group, and the head waits for its follower.
part of links

// Whether a group has every task that comes next after one of its own.
spec fn holds_next(group: [Size], next: Lists<Size>) -> Bool {
  every task in group {
    every other in next.items_of(task) { other >= next.size() or group.has(other) }
  }
}

spec fn reaches(next: Lists<Size>, root: Size, task: Size) -> Bool {
  opaque

  every group: List<Size> {
    if holds_next(group, next) and group.has(root) { group.has(task) }
  }
}

spec fn are_reached(found: [Size?], next: Lists<Size>) -> Bool {
  found.size == next.size() and every task, finder in found {
    if finder is some(root) { root < next.size() and reaches(next, root, task) }
  }
}

// Whether each task in a list waits for the one whose list it is.
spec fn Graph.has_followers(self, followers: Lists<Size>) -> Bool {
  followers.size() == @task_count() and every leader in 0..followers.size() {
    every task in followers.items_of(leader) { @waits_for(task, leader) }
  }
}

// Whether each task waits for all those in its list.
spec fn Graph.waits_for_all(self, leaders: Lists<Size>) -> Bool {
  every task in 0..leaders.size() {
    every leader in leaders.items_of(task) { @waits_for(task, leader) }
  }
}

proof fn waits_by_way_of(graph: Graph, leaders: Lists<Size>, first: Size, head: Size, last: Size) {
  require graph.waits_for_all(leaders), head < leaders.size()
  require graph.waits_for(first, head), reaches(leaders, head, last)
  claim graph.waits_for(first, last)

  the_root_waits(graph, leaders, head, last)
}

proof fn waiting_carries_over(graph: Graph, first: Size, middle: Size, last: Size) {
  claim if graph.waits_for(first, middle) and graph.waits_for(middle, last) {
    graph.waits_for(first, last)
  }
}

proof fn all_wait_for_their_roots(graph: Graph, followers: Lists<Size>, found: [Size?]) {
  require graph.has_followers(followers), are_reached(found, followers)
  claim every task, finder in found {
    if finder is some(root) { graph.waits_for(task, root) }
  } by {
    if finder is some(root) { waits_for_the_root(graph, followers, root, task) }
  }
}

proof fn waits_for_the_root(graph: Graph, followers: Lists<Size>, root: Size, task: Size) {
  require graph.has_followers(followers), root < followers.size(), reaches(followers, root, task)
  claim graph.waits_for(task, root)

  tasks = List<Size>.filled_by(followers.size(), one => one)
  group = tasks.filter(one => graph.waits_for(one, root))
  prove every one in 0..followers.size() { group.has(one) == graph.waits_for(one, root) }

  prove every one in group {
    every other in followers.items_of(one) { other >= followers.size() or group.has(other) }
  } by {
    waiting_carries_over(graph, other, one, root)
  }

  prove holds_next(group, followers) and group.has(root)
}

proof fn the_root_waits(graph: Graph, leaders: Lists<Size>, root: Size, task: Size) {
  require graph.waits_for_all(leaders), root < leaders.size(), reaches(leaders, root, task)
  claim graph.waits_for(root, task)

  tasks = List<Size>.filled_by(leaders.size(), one => one)
  group = tasks.filter(one => graph.waits_for(root, one))
  prove every one in 0..leaders.size() { group.has(one) == graph.waits_for(root, one) }

  prove every one in group {
    every other in leaders.items_of(one) { other >= leaders.size() or group.has(other) }
  } by {
    waiting_carries_over(graph, root, one, other)
  }

  prove holds_next(group, leaders) and group.has(root)
}
