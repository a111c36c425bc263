// Why `apply` undoes `between`. Both are tied to a list of *sources*, which has the old place of
// each item, in the new order.
part of moves

spec fn Move.end(self) -> Int { @target + @count }

// Each old place is used once.
spec fn is_shuffle(sources: [Size]) -> Bool {
  has_no_repeats(sources) and (every source in sources { source < sources.size })
}

spec fn is_drawn_from(after: [Size], before: [Size], sources: [Size]) -> Bool {
  after.size == sources.size and every at, item in after { before.get(sources[at]) == item }
}

spec fn is_placed(moves: [Move], target: Int) -> Bool {
  any move in moves { move.target <= target < move.end() }
}

// The moves are in order, and each takes a run of items from its source to its target.
spec fn are_runs(moves: [Move], sources: [Size]) -> Bool {
  (every later in 0..moves.size {
    every at in 0..later { moves[at].end() <= moves[later].target }
  })
    and every move in moves {
      move.count > 0 and move.end() <= sources.size and every target in move.target..move.end() {
        sources[target] == move.source + target - move.target
      }
    }
}

// The moves account for the shuffle, since all the items that they leave stay in order.
spec fn fits(moves: [Move], size: Int, sources: [Size]) -> Bool {
  sources.size == size
    and is_shuffle(sources)
    and are_runs(moves, sources)
    and (every move in moves { move.source + move.count <= sources.size })
    and every later in 0..sources.size {
      every at in 0..later {
        is_placed(moves, at) or is_placed(moves, later) or sources[at] < sources[later]
      }
    }
}

spec fn marks_rising(marks: [Bool], values: [Size]) -> Bool {
  marks.size == values.size and every later in 0..values.size {
    every at in 0..later {
      if marks[at] and marks[later] { values[at] < values[later] }
    }
  }
}

// Just the sources of the moved items are marked, up to the target `end`.
spec fn marks_sources(is_moved: [Bool], moves: [Move], size: Int, end: Int) -> Bool {
  is_moved.size == size and every sources: List<Size> {
    if fits(moves, size, sources) {
      every target, source in sources {
        is_moved.get(source) == (target < end and is_placed(moves, target))
      }
    }
  }
}

// `out` is the start of the new order. It has the moves before `next_move`, and the items before
// `place` that stay.
spec fn is_under_way(
  out: [Size],
  items: [Size],
  moves: [Move],
  sources: [Size],
  next_move: Int,
  place: Int,
) -> Bool {
  out.size <= sources.size
    and (every at, item in out { items.get(sources[at]) == item })
    and (every at, move in moves {
      if at < next_move { move.end() <= out.size } else { out.size <= move.target }
    })
    and every target, source in sources {
      is_placed(moves, target) or (target < out.size) == (source < place)
    }
}

spec fn is_on_course(
  out: [Size],
  items: [Size],
  moves: [Move],
  next_move: Int,
  place: Int,
) -> Bool {
  0 <= next_move <= moves.size and every sources: List<Size> {
    if fits(moves, items.size, sources) {
      is_under_way(out, items, moves, sources, next_move, place)
    }
  }
}

proof fn no_moves_change_nothing(items: [Size]) {
  require items.size <= Size.max_items()
  claim turns_into([], items, items)

  sources = List<Size>.filled_by(items.size, at => at)
  prove fits([], items.size, sources) and is_drawn_from(items, items, sources)
}

proof fn after_a_move(out: [Size], items: [Size], moves: [Move], next_move: Int, place: Int) {
  require is_on_course(out, items, moves, next_move, place), next_move < moves.size

  spec move = moves[next_move]

  require move.target == out.size or place == items.size

  claim if move.source + move.count <= items.size {
    is_on_course(
      out + items[move.source..move.source + move.count],
      items,
      moves,
      next_move + 1,
      place,
    )
  }

  prove every sources: List<Size> {
    if fits(moves, items.size, sources) { move.target == out.size }
  }
}

proof fn after_an_item(
  out: [Size],
  items: [Size],
  moves: [Move],
  next_move: Int,
  place: Int,
  is_moved: [Bool],
) {
  require is_on_course(out, items, moves, next_move, place),
    moves.get(next_move)?.target != out.size
  require marks_sources(is_moved, moves, items.size, items.size), is_moved.get(place) == false
  claim is_on_course(out + [items[place]], items, moves, next_move, place + 1)

  prove every sources: List<Size> {
    if fits(moves, items.size, sources) {
      is_under_way(out + [items[place]], items, moves, sources, next_move, place + 1)
    }
  } by {
    pigeonhole_in_range(sources, item => item, 0, sources.size)
  }
}
