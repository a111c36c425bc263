import random

fn in_order(size: Size) -> List<Size> { List.filled_by(size, item => item) }

fn moves_to(after: [Size]) -> List<Move> {
  var scratch = in_order(after.size)
  between(in_order(after.size), after, edit scratch)
}

test moves_to {
  []                 => []
  [0, 1, 2]          => []
  [1, 2, 3, 0]       => [Move { source: 0, target: 3, count: 1 }]
  [3, 0, 1, 2]       => [Move { source: 3, target: 0, count: 1 }]
  [0, 4, 5, 1, 2, 3] => [Move { source: 4, target: 1, count: 2 }]
}

// The length of the longest subsequence that two lists share, by the textbook's table.
fn shared_length(left: [Size], right: [Size]) -> Int {
  var row = List.filled(right.size + 1, 0)
  for item in left {
    above = row
    for at, other in right {
      row[at + 1] = if item == other { above[at] + 1 } else { max(row[at], above[at + 1]) }
    }
  }

  row[right.size]
}

test "the moves give the new order, and move as few items as can be" (size: u8, seed: u32) {
  var rng = random.new(seed), before = in_order(size % 24), after = in_order(size % 24)
  var scratch = in_order(24)
  rng.shuffle(edit before)
  rng.shuffle(edit after)

  moves = between(before, after, edit scratch)
  expect apply(before, moves) == after
  expect moves.sum(move => move.count) == before.size - shared_length(before, after)
}

type Small = Int where 0 <= it <= 5

test "no moves at all can lose or repeat an item" (numbers: List<(Small, Small, Small)>) {
  moves = numbers.map(((source, target, count)) => Move { source, target, count })
  if apply(in_order(5), moves) is some(after) { expect after.sorted() == in_order(5) }
}

test "impossible moves are refused" {
  first = Move { source: 0, target: 1, count: 2 }
  second = each(
    Move { source: 1, target: 3, count: 1 },
    Move { source: 2, target: 2, count: 1 },
    Move { source: 4, target: 3, count: 1 },
    Move { source: 2, target: 4, count: 1 },
  )
  expect apply(in_order(4), [first, second]) is none
}
