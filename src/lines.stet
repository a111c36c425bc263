// The order of the new plan's lines. Timelines are often listed by start, and then one delay
// shuffles many lines. That's an effect too, so the receiver can be told to sort them itself.
import ./moves { Move }
import ./plan { Catalog, Task, Time }

// Tasks that tie stay in the draft's order.
pub type Sorting = unsorted | by_start | by_start_and_name

// The draft's tasks are sorted, and then the moves are made.
pub data Order { sorting: Sorting = :unsorted, moves: List<Move> = [] }

fn Sorting.arrange(self, catalog: Catalog, tasks: [Task], starts: [Time]) -> List<Size> {
  var order = List<Size>.filled_by(tasks.size, task => task)
  match self {
    :unsorted => {}
    :by_start => order.sort_by_int(task => starts[task])
    :by_start_and_name => order.sort_by(task => (starts[task], catalog.spelling(tasks[task].name)))
  }

  order
}

// `actual` has the position in the draft of each line's task.
pub fn Order.find(catalog: Catalog, tasks: [Task], starts: [Time], actual: [Size]) -> Order {
  require actual.size == tasks.size, every task in actual { task < tasks.size }

  var scratch = List<Size>.filled(tasks.size, 0), best = Order {}, steps_back = 0
  for line in 1..actual.size {
    steps_back += Int(starts[actual[line]] < starts[actual[line - 1]])
  }

  for sorting in Sorting.all {
    list = moves.between(sorting.arrange(catalog, tasks, starts), actual, edit scratch)
    if sorting == :unsorted or list.size < best.moves.size { best = Order { sorting, moves: list } }

    // Sorting leaves about one move for each line that starts before the one above it.
    if best.moves.size <= steps_back { break }
  }

  best
}

// Returns the task for each line, or none if the moves don't fit.
pub fn Order.arrange(self, catalog: Catalog, tasks: [Task], starts: [Time]) -> List<Size>? {
  moves.apply(@sorting.arrange(catalog, tasks, starts), @moves)
}
