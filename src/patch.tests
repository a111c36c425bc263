fn empty() -> Patch {
  Patch {
    old_check: 0x01020304,
    new_check: 0xa1a2a3a4,
    edits: Edits {},
    surprises: Surprises {},
    lines: Order {},
  }
}

fn with_every_part() -> Patch {
  splice = Splice { front: 3, back: 70, middle: "text".bytes }
  list = [Move { source: 9, target: 0, count: 2 }, Move { source: 1, target: 2, count: 1 }]
  amounts = [5, 5, -5, Int.min_value(), Int.max_value()]
  Patch {
    ..empty(),
    edits: Edits {
      preamble: splice,
      removed: [0, 1, 900],
      reworded: [Rewording { task: 2, splice }, Rewording { task: 7, splice }],
      added: [splice, splice],
    },
    surprises: Surprises {
      format: :second,
      queues: [QueueChange { member: 1, moves: list }, QueueChange { member: 2, moves: list }],
      habit: :keep_slack,
      corrections: List.filled_by(5, at => Correction { task: at * at, amount: amounts[at] }),
    },
    lines: Order { sorting: :by_start_and_name, moves: list },
  }
}

test "the format, worked by hand" {
  header: List<u8> = [0xc5, 1, 2, 3, 4, 0xa1, 0xa2, 0xa3, 0xa4]
  expect empty().encode() == header + [0b0_111_111_1, 0b1_0000000]

  // After the empty lists and the habit come a size of 1, a skip of 2, and 3 as the number 6.
  surprises = Surprises { corrections: [Correction { task: 2, amount: 3 }] }
  expect Patch { ..empty(), surprises }.encode()
    == header + [0b0_111_11_01, 0b0_0110_001, 0b0010_11_00]
}

test "a patch is read back as it was written" {
  var patch = each(empty(), with_every_part())
  patch.surprises.format = each(Format.all)
  expect decode(patch.encode()) == patch
}

test "a patch that's cut short anywhere, or too long, is refused" {
  bytes = with_every_part().encode()
  for size in 0..bytes.size { expect decode(bytes[..size]) fails Malformed {} }
  expect decode(bytes + [0]) fails Malformed {}
}

test "a list that claims to be huge is refused at once" {
  var out = Writer.new()
  out.field(Format.first.byte, 8)
  out.field(0, 64)
  out.field(0, 1)
  out.size(1 << 55)
  expect decode(out.finish()) fails Malformed {}
}
