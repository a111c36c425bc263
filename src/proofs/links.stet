// Proofs for links.stet. Most say what stays true during the search in `dependency_order`, with a
// lemma for each kind of step.
part of links

spec fn rises_below(queue: [Size], limit: Int) -> Bool {
  every later, task in queue {
    task < limit and every at in 0..later { queue[at] < task }
  }
}

spec fn Step.task(self) -> Size {
  match self {
    :enter(task) | :leave(task) => task
  }
}

// A task that has been entered is either in the order or waiting to be left, and just once.
spec fn is_tallied(order: [Size], steps: [Step], is_entered: [Bool]) -> Bool {
  (every task in order { task < is_entered.size })
    and (every step in steps { step is :enter(_) or step.task() < is_entered.size })
    and every task, entered in is_entered {
      order.count_of(task) + steps.count(step => step is :leave(left) and left == task)
        == Int(entered)
    }
}

// A task that hasn't been left waits for all those above it on the stack.
spec fn Graph.is_chain(self, steps: [Step]) -> Bool {
  every upper in 0..steps.size {
    every lower in 0..upper {
      if steps[lower] is :leave(task) { @waits_for(task, steps[upper].task()) }
    }
  }
}

// Each of a task's leaders will have been entered by the time that it's left, or is in its circle.
spec fn Graph.covers_leaders(self, steps: [Step], is_entered: [Bool]) -> Bool {
  every at, step in steps {
    if step is :leave(task) {
      every edge in @links(task) {
        is_entered.get(edge.leader) == true
          or @waits_for(edge.leader, task)
          or any later in at + 1..steps.size { steps[later] == :enter(edge.leader) }
      }
    }
  }
}

spec fn Graph.enters_leaders(self, steps: [Step], task: Size, is_entered: [Bool]) -> Bool {
  (every step in steps {
    any edge in @links(task) { step == :enter(edge.leader) }
  })
    and every edge in @links(task) {
      is_entered.get(edge.leader) == true
        or @waits_for(edge.leader, task)
        or steps.has(:enter(edge.leader))
    }
}

spec fn Graph.is_searching(self, order: [Size], steps: [Step], is_entered: [Bool]) -> Bool {
  is_tallied(order, steps, is_entered)
    and @puts_leaders_first(order)
    and @is_chain(steps)
    and @covers_leaders(steps, is_entered)
}

proof fn leaving(graph: Graph, order: [Size], steps: [Step], is_entered: [Bool], task: Size) {
  require graph.is_searching(order, steps + [:leave(task)], is_entered)
  claim graph.is_searching(order + [task], steps, is_entered)
}

proof fn skipping(graph: Graph, order: [Size], steps: [Step], is_entered: [Bool], task: Size) {
  require graph.is_searching(order, steps + [:enter(task)], is_entered),
    is_entered.get(task) == true
  claim graph.is_searching(order, steps, is_entered)
}

proof fn entering(
  graph: Graph,
  order: [Size],
  steps: [Step],
  is_entered: [Bool],
  task: Size,
  leaders: [Step],
) {
  require graph.is_searching(order, steps + [:enter(task)], is_entered),
    is_entered.get(task) == false
  require graph.enters_leaders(leaders, task, is_entered.with_item_at(task, true))
  claim graph.is_searching(
    order,
    steps + [:leave(task)] + leaders,
    is_entered.with_item_at(task, true),
  )

  prove every step in steps {
    if step is :leave(follower) {
      every edge in graph.links(task) { graph.waits_for(follower, edge.leader) }
    }
  }
}

// Outside a circle, a task's ready time only depends on the starts of those that come before it.
pub proof fn only_earlier_starts_matter(
  graph: Graph,
  order: [Size],
  step: Int,
  known: [Time],
  actual: [Time],
) {
  require graph.puts_leaders_first(order), 0 <= step < order.size
  require every task in order[..step] { known.get(task) == actual.get(task) }
  claim graph.is_in_circle(order[step])
    or graph.ready_time(order[step], known) == graph.ready_time(order[step], actual)
}
