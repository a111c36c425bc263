// A patch's contents, and its bytes. Numbers are in the codes of codes.stet.
//
//     8 bits       the format's byte, as formats.stet lists them
//     32 bits      the old plan's check
//     32 bits      the new plan's check
//     preamble     a bit, and a splice if it's 1
//     removed      a list of: task
//     reworded     a list of: task, splice
//     added        a list of: splice
//     queues       a list of: member, moves
//     habit        its number
//     corrections  a list of: task, signed amount, which is 0 to repeat the one before
//     lines        the sorting's number, moves
//
// A list begins with its size. Its tasks, members or targets are rising, so each is written as the
// number that were skipped to reach it. A splice is: front, back, bytes. Moves are a list of:
// target, signed distance to the source, count - 1. Zeros fill the last byte.
//
// Every format has this layout. The checks and the predictions are a part of a format too, and
// builds.tests pins them all.
import ./codes { Malformed, Reader, Writer }
import ./forecast { Habit }
import ./formats { Format }
import ./lines { Order, Sorting }
import ./moves { Move }
import ./roster { Edits, Rewording, Splice }
import ./timing { QueueChange, Surprises }
import ./walk { Correction }

pub data Patch { old_check: u32, new_check: u32, edits: Edits, surprises: Surprises, lines: Order }

pub fn is_patch(input: [u8]) -> Bool {
  input.first() is some(byte) and Format.of_byte(byte) is not none
}

pub fn Patch.encode(self) -> List<u8> {
  var out = Writer.new()
  out.field(@surprises.format.byte, 8)
  out.field(@old_check, 32)
  out.field(@new_check, 32)
  write_edits(edit out, @edits)
  write_surprises(edit out, @surprises)
  out.size(Int(@lines.sorting))
  write_moves(edit out, @lines.moves)
  out.finish()
}

pub fn decode(bytes: [u8]) -> Patch fails Malformed {
  claim never panics
  claim terminates

  var input = Reader.new(bytes)
  format = Format.of_byte(u8(input.field(8))) else fail Malformed {}
  patch = Patch {
    old_check: u32(input.field(32)),
    new_check: u32(input.field(32)),
    edits: read_edits(edit input),
    surprises: read_surprises(edit input, format),
    lines: read_order(edit input),
  }

  input.finish()
  patch
}

fn write_edits(edit out: Writer, edits: Edits) {
  out.field(u64(Int(edits.preamble is not none)), 1)
  if edits.preamble is some(splice) { write_splice(edit out, splice) }

  var next: Size = 0
  out.size(edits.removed.size)
  for task in edits.removed { write_rising(edit out, task, edit next) }

  next = 0
  out.size(edits.reworded.size)
  for change in edits.reworded {
    write_rising(edit out, change.task, edit next)
    write_splice(edit out, change.splice)
  }

  out.size(edits.added.size)
  for splice in edits.added { write_splice(edit out, splice) }
}

// Here and below, every item takes at least a bit, so a false size soon runs out of input.
fn read_edits(edit input: Reader) -> Edits {
  var edits = Edits {}
  if input.field(1) == 1 { edits.preamble = read_splice(edit input) }

  var next: Size = 0
  for _ in 0..input.size() { edits.removed.push(read_rising(edit input, edit next)) }

  next = 0
  for _ in 0..input.size() {
    task = read_rising(edit input, edit next)
    edits.reworded.push(Rewording { task, splice: read_splice(edit input) })
  }

  for _ in 0..input.size() { edits.added.push(read_splice(edit input)) }
  edits
}

fn write_surprises(edit out: Writer, surprises: Surprises) {
  var next: Size = 0
  out.size(surprises.queues.size)
  for change in surprises.queues {
    write_rising(edit out, change.member, edit next)
    write_moves(edit out, change.moves)
  }

  out.size(Int(surprises.habit))

  next = 0
  var previous = 0
  out.size(surprises.corrections.size)
  for correction in surprises.corrections {
    write_rising(edit out, correction.task, edit next)
    out.signed(if correction.amount == previous { 0 } else { correction.amount })
    previous = correction.amount
  }
}

fn read_surprises(edit input: Reader, format: Format) -> Surprises {
  var surprises = Surprises { format }, next: Size = 0
  for _ in 0..input.size() {
    member = read_rising(edit input, edit next)
    surprises.queues.push(QueueChange { member, moves: read_moves(edit input) })
  }

  surprises.habit = Habit.all.get(input.size()) else fail Malformed {}

  next = 0
  var amount = 0
  for _ in 0..input.size() {
    task = read_rising(edit input, edit next)
    written = input.signed()
    if written != 0 { amount = written }
    if amount == 0 { fail Malformed {} }
    surprises.corrections.push(Correction { task, amount })
  }

  surprises
}

fn read_order(edit input: Reader) -> Order {
  sorting = Sorting.all.get(input.size()) else fail Malformed {}
  Order { sorting, moves: read_moves(edit input) }
}

fn write_moves(edit out: Writer, list: [Move]) {
  var next: Size = 0
  out.size(list.size)
  for move in list {
    out.size(move.target - next)
    out.signed(move.source - move.target)
    out.size(move.count - 1)
    next = move.target + move.count
  }
}

fn read_moves(edit input: Reader) -> List<Move> {
  var list = List<Move>(), next: Size = 0
  for _ in 0..input.size() {
    target = offset(next, input.size())
    source = offset(target, input.signed())
    count = offset(1, input.size())
    list.push(Move { source, target, count })
    next = offset(target, count)
  }

  list
}

fn write_splice(edit out: Writer, splice: Splice) {
  out.size(splice.front)
  out.size(splice.back)
  out.bytes(splice.middle)
}

fn read_splice(edit input: Reader) -> Splice {
  Splice { front: input.size(), back: input.size(), middle: input.bytes() }
}

// `next` is the lowest that the position can be.
fn write_rising(edit out: Writer, position: Size, edit next: Size) {
  out.size(position - next)
  next = position + 1
}

fn read_rising(edit input: Reader, edit next: Size) -> Size {
  position = offset(next, input.size())
  next = offset(position, 1)
  position
}

fn offset(position: Size, distance: Int) -> Size {
  Size.of(i128(position) + distance) else fail Malformed {}
}
