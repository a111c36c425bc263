// Describes a new order for a list by the fewest items that have to move. The rest stay in order,
// and fill the places between them.

// The `count` items that were at `source` end up at `target`.
pub data Move { source: Size, target: Size, count: Size }

// Returns the moves that turn `before` into `after`, in the order of their targets. The two lists
// hold the same items, each once. `scratch` must have a place for every item, and is overwritten.
pub fn between(before: [Size], after: [Size], edit scratch: [Size]) -> List<Move> {
  require before.size == after.size

  var moves = List<Move>()
  if before == after { return moves }

  for place, item in before { scratch[item] = place }
  sources = after.map(item => scratch[item])
  stays = longest_rising(sources)
  for target, source in sources {
    if stays[target] { continue }
    if edit moves.last() is some(last)
        and last.source + last.count == source
        and last.target + last.count == target {
      last.count += 1
    } else {
      moves.push(Move { source, target, count: 1 })
    }
  }

  moves
}

// Marks a longest rising subsequence, by patience sorting.
fn longest_rising(values: [Size]) -> List<Bool> {
  // ends[n] is the place of the lowest value that ends a rising subsequence of n + 1 values.
  var ends = List<Size>(), previous = List<Size?>()
  for place, value in values {
    is_highest = if ends.last() is some(last) { values[last] < value } else { true }
    length = if is_highest { ends.size } else { ends.partition_point(end => values[end] < value) }
    previous.push(ends.get(length - 1))
    if is_highest { ends.push(place) } else { ends[length] = place }
  }

  var is_in = List.filled(values.size, false), next = ends.last()
  for _ in 0..ends.size {
    place = next else panic("a subsequence is as long as its place in `ends` says")
    is_in[place] = true
    next = previous[place]
  }

  is_in
}

// Returns none if the moves are out of order, overlap or reach outside the list.
pub fn apply(items: [Size], moves: [Move]) -> List<Size>? {
  var is_moved = List.filled(items.size, false), filled = 0
  for move in moves {
    if move.target < filled or max(move.source, move.target) + move.count > items.size {
      return none
    }

    filled = move.target + move.count
    for place in move.source..move.source + move.count {
      if is_moved[place] { return none }
      is_moved[place] = true
    }
  }

  var out = List<Size>(), next_move = 0
  out.reserve(items.size)
  for place, item in items {
    if is_moved[place] { continue }
    while moves.get(next_move) is some(move) and move.target == out.size {
      out.extend(items[move.source..move.source + move.count])
      next_move += 1
    }

    out.push(item)
  }

  for move in moves[next_move..] { out.extend(items[move.source..move.source + move.count]) }
  out
}
