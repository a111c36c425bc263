// Describes a new order for a list by the fewest items that have to move. The rest stay in order,
// and fill the places between them.
part proofs/moves

// The `count` items that were at `source` end up at `target`.
pub data Move { source: Size, target: Size, count: Size }

pub spec fn has_no_repeats(items: [Size]) -> Bool { items.all_distinct(item => item) }

// Whether the moves turn `before` into `after`. What that means is settled by the claim of `apply`.
pub spec fn turns_into(moves: [Move], before: [Size], after: [Size]) -> Bool {
  opaque

  any sources: List<Size> {
    fits(moves, before.size, sources) and is_drawn_from(after, before, sources)
  }
}

// Returns the moves that turn `before` into `after`, in the order of their targets. The two lists
// hold the same items, each once. `scratch` must have a place for every item, and is overwritten.
pub fn between(before: [Size], after: [Size], edit scratch: [Size]) -> List<Move> {
  require before.size == after.size
  claim if has_no_repeats(before) and is_permutation(after, before) {
    turns_into(result, before, after)
  }

  claim if before == after { result.is_empty() }

  if before == after {
    proof no_moves_change_nothing(before)
    return []
  }

  for place, item in before {
    invariant if has_no_repeats(before) {
      every at in 0..place { scratch.get(before[at]) == at }
    }

    scratch[item] = place
  }

  sources = after.map(item => scratch[item])
  moves_for(sources)
}

// `sources` has the old place of each item, in the new order.
fn moves_for(sources: [Size]) -> List<Move> {
  claim if is_shuffle(sources) { fits(result, sources.size, sources) }

  var moves = List<Move>()
  stays = longest_rising(sources)
  for target, source in sources {
    invariant are_runs(moves, sources) and every move in moves { move.end() <= target }
    invariant every at in 0..target { stays[at] or is_placed(moves, at) }

    if stays[target] { continue }
    if edit moves.last() is some(last)
        and last.source + last.count == source
        and last.target + last.count == target {
      last.count += 1
    } else {
      moves.push(Move { source, target, count: 1 })
    }
  }

  moves
}

// Marks a longest rising subsequence, by patience sorting.
fn longest_rising(values: [Size]) -> List<Bool> {
  claim result.size == values.size and marks_rising(result, values)

  // ends[n] is the place of the lowest value that ends a rising subsequence of n + 1 values.
  var ends = List<Size>(), previous = List<Size?>()
  for place, value in values {
    invariant previous.size == place and every end in ends { end < place }
    invariant every at, link in previous {
      if link is some(lower) { lower < at and values[lower] < values[at] }
    }

    is_highest = if ends.last() is some(last) { values[last] < value } else { true }
    length = if is_highest { ends.size } else { ends.partition_point(end => values[end] < value) }
    previous.push(ends.get(length - 1))
    if is_highest { ends.push(place) } else { ends[length] = place }
  }

  var is_in = List.filled(values.size, false), next = ends.last()
  for _ in 0..ends.size {
    invariant is_in.size == values.size and marks_rising(is_in, values)
    invariant if next is some(lower) {
      lower < values.size and every at, is_marked in is_in {
        if is_marked { lower < at and values[lower] < values[at] }
      }
    }

    place = next else panic("a subsequence is as long as its place in `ends` says")
    is_in[place] = true
    next = previous[place]
  }

  is_in
}

// Returns none if the moves are out of order, overlap or reach outside the list.
pub fn apply(items: [Size], moves: [Move]) -> List<Size>? {
  claim every after: List<Size> {
    if turns_into(moves, items, after) { result == after }
  }

  is_moved = try mark_moved(items.size, moves)
  var out = List<Size>(), next_move = 0
  out.reserve(items.size)
  for place, item in items {
    // For moves that `between` made, `out` is always the start of the sender's order.
    invariant is_on_course(out, items, moves, next_move, place)

    if is_moved[place] { continue }
    while moves.get(next_move) is some(move) and move.target == out.size {
      proof after_a_move(out, items, moves, next_move, place)
      out.extend(items[move.source..move.source + move.count])
      next_move += 1
    }

    proof after_an_item(out, items, moves, next_move, place, is_moved)
    out.push(item)
  }

  for at, move in moves[next_move..] {
    invariant is_on_course(out, items, moves, next_move + at, items.size)

    out.extend(items[move.source..move.source + move.count])
  }

  out
}

// Marks the places that items move from, or returns none if the moves are impossible.
fn mark_moved(size: Size, moves: [Move]) -> List<Bool>? {
  claim if any sources: List<Size> { fits(moves, size, sources) } { result is not none }
  claim if result is some(is_moved) { marks_sources(is_moved, moves, size, size) }

  var is_moved = List.filled(size, false), filled = 0
  for at, move in moves {
    invariant filled == if at == 0 { 0 } else { moves[at - 1].end() }
    invariant marks_sources(is_moved, moves, size, filled)

    if move.target < filled or max(move.source, move.target) + move.count > size { return none }
    filled = move.target + move.count
    for place in move.source..move.source + move.count {
      spec target = move.target + place - move.source
      prove every sources: List<Size> {
        if fits(moves, size, sources) { sources[target] == place and is_placed(moves, target) }
      }

      if is_moved[place] { return none }
      is_moved[place] = true
    }
  }

  is_moved
}
