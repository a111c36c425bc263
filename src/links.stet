// Turns a plan's links into a graph, and finds the order in which to walk it. A task is known here
// by its position in the list of tasks.
import ./forecast { Ready }
import ./plan { Catalog, Name, Task, Time, max_time }

// Each crew member's tasks, in the order that they do them. A patch knows a member by their
// position here, which follows their first mention, since a Name can differ between sender and
// receiver.
pub type Queues = Map<Name, List<Size>>

// The queues are left in the order of the list.
pub fn crew_queues(catalog: Catalog, tasks: [Task]) -> Queues {
  var queues: Queues = Map()
  for position, task in tasks {
    for link in catalog.links_of(task) {
      if link.kind != :crew { continue }
      edit queue = queues.get_or_insert(link.target, [])
      if queue.last() != position { queue.push(position) }
    }
  }

  queues
}

// Sorts a queue by start. Of two tasks that start together the shorter comes first, so that one
// that takes no time isn't seen to overlap the other.
pub fn sort_queue(edit queue: [Size], tasks: [Task], starts: [Time]) {
  if queue.is_sorted_by(task => (starts[task], tasks[task].duration)) { return }
  queue.sort_by(task => (starts[task], tasks[task].duration))
}

type Offset = Int where -4 * max_time <= it <= 2 * max_time

// A task may start `offset` after its `leader` starts.
data Edge { leader: Size, offset: Offset }

// A task's edges are `edges[firsts[task]..ends[task]]`. It has room for one for each of its links.
pub type Graph { edges: List<Edge>, firsts: List<Size>, ends: List<Size> }

// A link from a task to itself, or to one that isn't in the list, is ignored.
pub fn Graph.new(catalog: Catalog, tasks: [Task], queues: Queues) -> Graph {
  var firsts = List<Size>(), room: Size = 0
  for task in tasks {
    firsts.push(room)
    room += catalog.links_of(task).size
  }

  edges = List.filled(room, Edge { leader: 0, offset: 0 })
  var graph = Graph { edges, firsts, ends: firsts }
  positions = catalog.positions(tasks)
  for follower, task in tasks {
    for link in catalog.links_of(task) {
      if link.kind == :crew { continue }
      leader = positions[link.target] else continue
      if leader == follower { continue }
      offset = if link.kind == :after { tasks[leader].duration + link.lag } else { link.lag }
      graph.add(follower, Edge { leader, offset })
    }
  }

  for _, queue in queues {
    for place in 1..queue.size {
      leader = queue[place - 1]
      graph.add(queue[place], Edge { leader, offset: tasks[leader].duration })
    }
  }

  graph
}

fn Graph.add(edit self, follower: Size, edge: Edge) {
  @edges[@ends[follower]] = edge
  @ends[follower] += 1
}

fn Graph.edges_of(self, task: Size) -> [Edge] { @edges[@firsts[task]..@ends[task]] }

// The earliest start that all of a task's links allow, or none if it has none to go by.
pub fn Graph.ready(self, task: Size, starts: [Time]) -> Ready? {
  edges = @edges_of(task)
  if edges.is_empty() { return none }

  var latest: Ready = -5 * max_time
  for edge in edges { latest = max(latest, starts[edge.leader] + edge.offset) }
  latest
}

// How much too early a follower starts, by the names of each leader and follower whose link is
// broken.
pub type Overlaps = Map<(Name, Name), Int>

pub fn Graph.overlaps(self, tasks: [Task], starts: [Time]) -> Overlaps {
  var overlaps: Overlaps = Map()
  for follower, start in starts {
    for edge in @edges_of(follower) {
      overlap = starts[edge.leader] + edge.offset - start
      if overlap <= 0 { continue }
      edit largest = overlaps.get_or_insert((tasks[edge.leader].name, tasks[follower].name), 0)
      largest = max(largest, overlap)
    }
  }

  overlaps
}

// Loosens each broken link by the overlap that the planners have already accepted. It then pushes
// and pulls like any other, and doesn't hide the follower's other links.
pub fn Graph.allow(edit self, overlaps: Overlaps, tasks: [Task]) {
  if overlaps.is_empty() { return }
  for follower, task in tasks {
    for edit edge in @edges[@firsts[follower]..@ends[follower]] {
      if overlaps.get((tasks[edge.leader].name, task.name)) is some(overlap) {
        edge.offset -= overlap
      }
    }
  }
}

type Step = enter(Size) | leave(Size)

// Returns every task once, each after its leaders. A circle is cut at the link that closes it. The
// search keeps its own stack, since a chain can be as long as the plan.
pub fn Graph.dependency_order(self) -> List<Size> {
  claim terminates

  var order = List<Size>(), steps = List<Step>()
  var is_entered = List.filled(@firsts.size, false)
  for root in 0..@firsts.size {
    steps.push(:enter(root))
    loop {
      decreases (is_entered.count(entered => not entered), steps.size)

      match steps.pop() else break {
        :leave(task) => order.push(task)
        :enter(task) => if not is_entered[task] {
          is_entered[task] = true
          steps.push(:leave(task))
          for edge in @edges_of(task) {
            if not is_entered[edge.leader] { steps.push(:enter(edge.leader)) }
          }
        }
      }
    }
  }

  order
}
