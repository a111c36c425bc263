// Why a link that `backward_links` returns is in a circle: its leader waits for the head of their
// group, and the head waits for its follower.
part of links

// Whether a group has every task that comes next after one of its own.
spec fn holds_next(group: [Size], next: [List<Size>]) -> Bool {
  every task in group {
    if task < next.size {
      every other in next[task] { other >= next.size or group.has(other) }
    }
  }
}

spec fn reaches(next: [List<Size>], root: Size, task: Size) -> Bool {
  opaque

  every group: List<Size> {
    if holds_next(group, next) and group.has(root) { group.has(task) }
  }
}

spec fn are_reached(found: [Size?], next: [List<Size>]) -> Bool {
  found.size == next.size and every task, finder in found {
    if finder is some(root) { root < next.size and reaches(next, root, task) }
  }
}

spec fn turns_around(followers: [List<Size>], leaders: [List<Size>]) -> Bool {
  followers.size == leaders.size and every leader, list in followers {
    every task in list { task < leaders.size and leaders[task].has(leader) }
  }
}

spec fn Graph.waits_for_all(self, leaders: [List<Size>]) -> Bool {
  every task, list in leaders {
    every leader in list { @waits_for(task, leader) }
  }
}

proof fn waits_by_way_of(
  graph: Graph,
  leaders: [List<Size>],
  followers: [List<Size>],
  first: Size,
  head: Size,
  last: Size,
) {
  require graph.waits_for_all(leaders), turns_around(followers, leaders), head < leaders.size
  require reaches(followers, head, first), reaches(leaders, head, last)
  claim graph.waits_for(first, last)

  waits_for_the_root(graph, leaders, followers, head, first)
  the_root_waits(graph, leaders, head, last)
}

proof fn waiting_carries_over(graph: Graph, first: Size, middle: Size, last: Size) {
  claim if graph.waits_for(first, middle) and graph.waits_for(middle, last) {
    graph.waits_for(first, last)
  }
}

proof fn waits_for_the_root(
  graph: Graph,
  leaders: [List<Size>],
  followers: [List<Size>],
  root: Size,
  task: Size,
) {
  require graph.waits_for_all(leaders), turns_around(followers, leaders)
  require root < leaders.size, reaches(followers, root, task)
  claim graph.waits_for(task, root)

  tasks = List<Size>.filled_by(leaders.size, one => one)
  group = tasks.filter(one => graph.waits_for(one, root))
  prove every one in 0..leaders.size { group.has(one) == graph.waits_for(one, root) }

  prove every one in group {
    every other in followers[one] { group.has(other) }
  } by {
    prove graph.waits_for(other, one)
  }
}

proof fn the_root_waits(graph: Graph, leaders: [List<Size>], root: Size, task: Size) {
  require graph.waits_for_all(leaders), root < leaders.size, reaches(leaders, root, task)
  claim graph.waits_for(root, task)

  tasks = List<Size>.filled_by(leaders.size, one => one)
  group = tasks.filter(one => graph.waits_for(root, one))
  prove every one in 0..leaders.size { group.has(one) == graph.waits_for(root, one) }

  prove every one in group {
    every other in leaders[one] { other >= leaders.size or group.has(other) }
  } by {
    waiting_carries_over(graph, root, one, other)
  }

  prove holds_next(group, leaders) and group.has(root)
}
