// The order of the new plan's lines. Timelines are often listed by start, and then one delay
// shuffles many lines. That's an effect too, so the receiver can be told to sort them itself.
import ./moves { Move, has_no_repeats }
import ./plan { Catalog, Task, Time }

// Tasks that tie stay in the draft's order.
pub type Sorting = unsorted | by_start | by_start_and_name

// The draft's tasks are sorted, and then the moves are made.
pub data Order { sorting: Sorting = :unsorted, moves: List<Move> = [] }

fn Sorting.arrange(self, catalog: Catalog, tasks: [Task], starts: [Time]) -> List<Size> {
  claim result.size == tasks.size
    and has_no_repeats(result)
    and every task in result { task < tasks.size }

  var order = List<Size>.filled_by(tasks.size, task => task)
  match self {
    :unsorted => {}
    :by_start => order.sort_by_int(task => starts[task])
    :by_start_and_name => order.sort_by(task => (starts[task], catalog.spelling(tasks[task].name)))
  }

  order
}

// `actual` has the position in the draft of each line's task.
pub fn Order.find(catalog: Catalog, tasks: [Task], starts: [Time], actual: [Size]) -> Order {
  require actual.size == tasks.size, every task in actual { task < tasks.size }

  // The receiver lists the tasks in just this order.
  claim if has_no_repeats(actual) {
    if result.arrange(catalog, tasks, starts) returns arranged { arranged == actual }
  }

  var scratch = List<Size>.filled(tasks.size, 0), best = Order {}, steps_back = 0
  for line in 1..actual.size {
    steps_back += Int(starts[actual[line]] < starts[actual[line - 1]])
  }

  for at, sorting in Sorting.all {
    invariant if at > 0 and has_no_repeats(actual) {
      moves.turns_into(best.moves, best.sorting.arrange(catalog, tasks, starts), actual)
    }

    sorted = sorting.arrange(catalog, tasks, starts)
    proof hold_the_same_tasks(actual, sorted)
    list = moves.between(sorted, actual, edit scratch)
    if sorting == :unsorted or list.size < best.moves.size { best = Order { sorting, moves: list } }

    // Sorting leaves about one move for each line that starts before the one above it.
    if best.moves.size <= steps_back { break }
  }

  best
}

// Returns the task for each line, or none if the moves don't fit.
pub fn Order.arrange(self, catalog: Catalog, tasks: [Task], starts: [Time]) -> List<Size>? {
  moves.apply(@sorting.arrange(catalog, tasks, starts), @moves)
}

proof fn hold_the_same_tasks(left: [Size], right: [Size]) {
  require left.size == right.size,
    every task in left { task < left.size },
    every task in right { task < left.size }
  claim if has_no_repeats(left) and has_no_repeats(right) { is_permutation(left, right) }

  if has_no_repeats(left) and has_no_repeats(right) {
    pigeonhole_in_range(left, task => task, 0, left.size)
    pigeonhole_in_range(right, task => task, 0, left.size)
  }
}
