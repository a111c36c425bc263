fn graph_of(text: Str) -> (Graph, List<Time>) {
  var catalog = Catalog.new()
  tasks = catalog.read_plan(text).tasks
  starts = tasks.map(task => task.start)
  var queues = Crew.of(catalog, tasks).queues
  ranks = rank_by_links(catalog, tasks, starts, List<Size>.filled_by(tasks.size, task => task))
  for edit queue in queues { sort_queue(edit queue, tasks, starts, ranks) }
  (Graph.new(catalog, tasks, queues), starts)
}

// The ready time of a task that's listed before three others.
fn ready_for(line: Str) -> Int? {
  (graph, starts) = graph_of("{line}\na 10 5 crew:ana\nb 20 7 crew:bo\nc 90 1 crew:ana\n")
  graph.ready(0, starts)
}

test ready_for {
  "t 50 1"                   => none
  "t 50 1 after:a"           => 15
  "t 50 1 after:a+3"         => 18
  "t 50 1 with:b"            => 20
  "t 50 1 with:b+3"          => 23
  "t 50 1 after:b after:a"   => 27
  "t 50 1 after:c"           => 91
  "t 50 1 after:nobody"      => none
  "t 50 1 after:ana"         => none
  "t 50 1 after:t"           => none
  "t 50 1 crew:ana"          => 15
  "t 50 1 crew:ana crew:ana" => 15
  "t 50 1 crew:ana crew:bo"  => 27
  "t 95 1 crew:ana"          => 91
  "t 10 0 crew:ana"          => none
  "t 10 9 crew:ana"          => 15
  "t 50 1 crew:a"            => none
  "t 50 1 during:a"          => none
  "t 50 1 opens:a"           => none
}

// The ranks of three tasks, which have so far been in the order c, a, b.
fn ranks_in(text: Str) -> List<Size> {
  var catalog = Catalog.new()
  tasks = catalog.read_plan(text).tasks
  rank_by_links(catalog, tasks, tasks.map(task => task.start), [2, 0, 1])
}

test ranks_in {
  "a 0 0\nb 0 0\nc 0 0"                 => [1, 2, 0]
  "a 0 0 after:b\nb 0 0\nc 0 0"         => [2, 1, 0]
  "a 0 0 after:b\nb 0 0\nc 0 0 with:a"  => [1, 0, 2]
  "a 5 0 after:b\nb 0 0\nc 0 0 after:a" => [1, 2, 0]
}

type Few = Int where 0 <= it < 7

// Whether a chain of links leads from one task to another.
fn leads_to(pairs: [(Few, Few)], first: Int, last: Int) -> Bool {
  var reached = Set.of([first])
  for _ in 0..7 {
    for (follower, leader) in pairs {
      if reached.has(leader) { reached.add(follower) }
    }
  }

  reached.has(last)
}

fn linked(pairs: [(Few, Few)]) -> Graph {
  var lines = List.filled_by(7, task => "t{task} 0 1")
  for (follower, leader) in pairs { lines[follower].add(" after:t{leader}") }
  graph_of(lines.join("\n")).0
}

test "every task comes once, and after each leader that's not in a circle with it" (
  pairs: List<(Few, Few)>,
  starts: [Time; 7],
) {
  graph = linked(pairs)
  order = graph.dependency_order(each(Set(), graph.backward_links(starts)))

  expect order.sorted() == [0, 1, 2, 3, 4, 5, 6]
  expect graph.is_cut_by(order)
    == pairs.any(((follower, leader)) => follower != leader and leads_to(pairs, follower, leader))
  for (follower, leader) in pairs {
    expect try order.find(leader) < try order.find(follower) or leads_to(pairs, follower, leader)
  }
}

test "the links that are cut are those in a circle whose leader starts later" (
  pairs: List<(Few, Few)>,
  starts: [Time; 7],
) {
  var expected: Cuts = Set()
  for (follower, leader) in pairs {
    if starts[leader] > starts[follower] and leads_to(pairs, follower, leader) {
      expected.add((leader, follower))
    }
  }

  expect linked(pairs).backward_links(starts) == expected
}

test "a task that has no start yet goes by its latest leader's" {
  graph = linked([(1, 0), (2, 1), (3, 2), (0, 3), (2, 0)])
  expect graph.backward_links([-20, -10]) == Set.of([(3, 0)])
}
