// Turns a plan's links into a graph, and finds the order in which to walk it. A task is known here
// by its position in the list of tasks.
part circles, ties, proofs/circles, proofs/links

import ./forecast { Ready }
import ./lists { Lists }
import ./moves { has_no_repeats }
import ./plan { Catalog, Link, Name, Task, Time, max_time }

// Each crew member's tasks, in the order that they do them. A patch knows a member by their
// position here, which follows their first mention, since a Name can differ between sender and
// receiver.
pub type Queues = List<List<Size>>

// `members` has the position of each member's queue.
pub data Crew { members: Map<Name, Size>, queues: Queues }

// The queues are left in the order of the list.
pub fn Crew.of(catalog: Catalog, tasks: [Task]) -> Crew {
  claim every queue in result.queues { has_no_repeats(queue) }

  var members = Map<Name, Size>(), queues: Queues = []
  for position, task in tasks {
    for link in catalog.links_of(task) {
      invariant every queue in queues { rises_below(queue, position + 1) }

      if link.kind is not :crew { continue }
      member = members.get_or_insert(link.target, queues.size)
      if member == queues.size { queues.push([]) }
      if queues[member].last() != position { queues[member].push(position) }
    }
  }

  Crew { members, queues }
}

// Sorts a queue by start. Of two tasks that start together the shorter comes first, so that one
// that takes no time isn't seen to overlap the other. If they still tie, the ranks decide.
pub fn sort_queue(edit queue: [Size], tasks: [Task], starts: [Time], ranks: [Size]) {
  claim is_permutation(queue, old queue)

  if queue.is_sorted_by(task => (starts[task], tasks[task].duration, ranks[task])) { return }
  queue.sort_by(task => (starts[task], tasks[task].duration, ranks[task]))
}

// Returns each task's rank, which is its place in `order`, except that it comes after any task that
// starts with it and that it's linked to follow.
pub fn rank_by_links(catalog: Catalog, tasks: [Task], starts: [Time], order: [Size]) -> List<Size> {
  var graph = Graph.new(catalog, order.map(task => tasks[task]), [])
  graph.keep_ties(order.map(task => starts[task]))
  places_in(graph.dependency_order(Set()).map(at => order[at]))
}

// Returns each task's place in an order that has them all.
fn places_in(order: [Size]) -> List<Size> {
  var places = List<Size>.filled(order.size, 0)
  for place, task in order { places[task] = place }
  places
}

type Offset = Int where -4 * max_time <= it <= 2 * max_time

// A task may start `offset` after its `leader` starts.
data Edge { leader: Size, offset: Offset }

// Each task has a list of the edges to its leaders.
pub type Graph { edges: Lists<Edge> }

fn Graph.with_room(count: Size, room_for: fn(Size) -> Size) -> Graph {
  Graph { edges: Lists.with_room(count, Edge { leader: 0, offset: 0 }, room_for) }
}

// Each task has room for an edge for each of its links, whether or not it gets one here.
//
// A link from a task to itself, or to one that isn't in the list, is ignored. If it
// `passes_markers`, a task follows its crew member's previous one that isn't a marker of its own.
pub fn Graph.new(
  catalog: Catalog,
  tasks: [Task],
  queues: Queues,
  passes_markers: Bool = false,
) -> Graph {
  claim result.task_count() == tasks.size

  var graph = Graph.with_room(tasks.size, task => catalog.links_of(tasks[task]).size)
  positions = catalog.positions(tasks)
  for follower, task in tasks {
    for link in catalog.links_of(task) {
      :after(lag) | :beside(lag) = link.kind else continue
      leader = positions[link.target] else continue
      if leader == follower { continue }
      offset = if link.kind is :after(_) { tasks[leader].duration + lag } else { lag }
      graph.edges.add(follower, Edge { leader, offset })
    }
  }

  for queue in queues {
    for place, follower in queue {
      leader = queue[..place].last_where(other => {
        not (passes_markers and is_marker(catalog, tasks[other], tasks[follower]))
      }) else continue

      graph.edges.add(follower, Edge { leader, offset: tasks[leader].duration })
    }
  }

  graph
}

// Whether a task takes no time and starts with another, so that it can't hold that one up.
fn is_marker(catalog: Catalog, marker: Task, marked: Task) -> Bool {
  marker.duration == 0
    and catalog.links_of(marker).has(Link { kind: :beside(0), target: marked.name })
}

// Drops every link but those between tasks that start together.
fn Graph.keep_ties(edit self, starts: [Time]) {
  @edges.keep((follower, edge) => starts[edge.leader] == starts[follower])
}

pub spec fn Graph.task_count(self) -> Int { @edges.size() }

spec fn Graph.links(self, task: Int) -> [Edge] { @edges.items_of(task) }

fn Graph.edges_of(self, task: Size) -> [Edge] {
  claim result == @links(task)

  @edges.at(task)
}

// Returns the tasks that follow each one, with a repeat for each further edge.
fn Graph.followers(self) -> Lists<Size> {
  claim @has_followers(result)

  var counts = List<Size>.filled(@edges.size(), 0)
  for task in 0..counts.size {
    for edge in @edges_of(task) { counts[edge.leader] += 1 }
  }

  var followers = Lists<Size>.with_room(counts.size, 0, task => counts[task])
  for task in 0..counts.size {
    for edge in @edges_of(task) { followers.add(edge.leader, task) }
  }

  followers
}

pub fn Graph.has_leaders(self, task: Size) -> Bool {
  claim result == @is_led(task)

  not @edges_of(task).is_empty()
}

pub spec fn Graph.is_led(self, task: Size) -> Bool { not @links(task).is_empty() }

// The earliest start that all of a task's links allow, or none if it has none to go by.
pub spec fn Graph.ready_time(self, task: Int, starts: [Time]) -> Ready? {
  earliest_start(@links(task), starts)
}

spec fn earliest_start(edges: [Edge], starts: [Time]) -> Ready? {
  edge = edges.last() else return none
  allowed: Ready = (starts.get(edge.leader) else 0) + edge.offset
  max(earliest_start(edges[..edges.size - 1], starts) else allowed, allowed)
}

pub fn Graph.ready(self, task: Size, starts: [Time]) -> Ready? {
  claim result == @ready_time(task, starts)

  edges = @edges_of(task)
  if edges.is_empty() { return none }

  var latest: Ready = -5 * max_time
  for at, edge in edges {
    invariant latest == (earliest_start(edges[..at], starts) else (-5 * max_time))

    latest = max(latest, starts[edge.leader] + edge.offset)
  }

  latest
}

// How much too early a follower starts, by the names of each leader and follower whose link is
// broken.
pub type Overlaps = Map<(Name, Name), Int>

pub fn Graph.overlaps(self, tasks: [Task], starts: [Time]) -> Overlaps {
  var overlaps: Overlaps = Map()
  for follower, start in starts {
    for edge in @edges_of(follower) {
      overlap = starts[edge.leader] + edge.offset - start
      if overlap <= 0 { continue }
      edit largest = overlaps.get_or_insert((tasks[edge.leader].name, tasks[follower].name), 0)
      largest = max(largest, overlap)
    }
  }

  overlaps
}

// Loosens each broken link by the overlap that the planners have already accepted. It then pushes
// and pulls like any other, and doesn't hide the follower's other links.
pub fn Graph.allow(edit self, overlaps: Overlaps, tasks: [Task]) {
  claim @task_count() == old @task_count()

  if overlaps.is_empty() { return }
  for follower, task in tasks {
    for edit edge in @edges.at(follower) {
      if overlaps.get((tasks[edge.leader].name, task.name)) is some(overlap) {
        edge.offset -= overlap
      }
    }
  }
}

// Whether a group has the leaders of all its tasks.
spec fn Graph.is_closed(self, group: [Size]) -> Bool {
  every task in group {
    every edge in @links(task) { group.has(edge.leader) }
  }
}

// Whether a chain of links leads from `task` back to `other`, or they're the same task.
spec fn Graph.waits_for(self, task: Size, other: Size) -> Bool {
  opaque

  every group: List<Size> {
    if @is_closed(group) and group.has(task) { group.has(other) }
  }
}

pub spec fn Graph.is_in_circle(self, task: Size) -> Bool {
  any edge in @links(task) { @waits_for(edge.leader, task) }
}

// Whether the list has each number below `count` just once, and no others.
pub spec fn has_each_once(order: [Size], count: Int) -> Bool {
  (every task in order { task < count }) and every task in 0..count { order.count_of(task) == 1 }
}

// Whether each task comes after all its leaders, apart from any that's in a circle with it.
pub spec fn Graph.puts_leaders_first(self, order: [Size]) -> Bool {
  every at, task in order {
    every edge in @links(task) {
      order[..at].has(edge.leader) or @waits_for(edge.leader, task)
    }
  }
}

type Step = enter(Size) | leave(Size)

// The `cuts` aren't followed, and any circle that's left is cut at the link that closes it. The
// search keeps its own stack, since a chain can be as long as the plan.
pub fn Graph.dependency_order(self, cuts: Cuts) -> List<Size> {
  proved require @are_in_circles(cuts)
  claim terminates
  claim has_each_once(result, @task_count())
  claim @puts_leaders_first(result)

  var order = List<Size>(), steps = List<Step>()
  var is_entered = List.filled(@edges.size(), false)
  for root in 0..@edges.size() {
    invariant steps.is_empty() and is_entered.size == @task_count()
    invariant is_tallied(order, steps, is_entered) and @puts_leaders_first(order)
    invariant every task in 0..root { is_entered[task] }

    steps.push(:enter(root))
    loop {
      invariant @is_searching(order, steps, is_entered)
      invariant is_entered[root] or steps == [Step.enter(root)]
      decreases (is_entered.count(entered => not entered), steps.size)

      spec was_entered = is_entered
      match steps.pop() else break {
        :leave(task) => {
          proof leaving(self, order, steps, is_entered, task)
          order.push(task)
        }
        :enter(task) => if not is_entered[task] {
          is_entered[task] = true
          spec below = steps
          steps.push(:leave(task))
          @push_leaders(task, cuts, is_entered, edit steps)
          proof entering(self, order, below, was_entered, task, steps[below.size + 1..])
        } else {
          proof skipping(self, order, steps, is_entered, task)
        }
      }
    }
  }

  order
}

fn Graph.push_leaders(self, task: Size, cuts: Cuts, is_entered: [Bool], edit steps: List<Step>) {
  proved require @are_in_circles(cuts)
  claim (old steps).is_prefix_of(steps)
  claim @enters_leaders(steps[old steps.size..], task, is_entered)

  for edge in @edges_of(task) {
    if is_entered[edge.leader] or cuts.has((edge.leader, task)) { continue }
    steps.push(:enter(edge.leader))
  }
}
