// The bits of a number's code, with the zeros that fill the last byte.
fn code_of(value: u64) -> Text {
  var writer = Writer.new()
  writer.number(value)
  writer.finish().map(byte => Int(byte).to_radix(2, 8)).join(" ")
}

test code_of {
  0    => "10000000"
  1    => "01000000"
  2    => "01100000"
  3    => "01110000"
  6    => "00100100"
  1000 => "00010111 11101000"
}

test "what's written is read back" (fields: List<(u64, Int, List<u8>)>) {
  var writer = Writer.new()
  for (number, signed, text) in fields {
    writer.number(number)
    writer.signed(signed)
    writer.bytes(text)
  }

  written = writer.finish()
  var reader = Reader.new(written)
  for field in fields {
    expect (reader.number(), reader.signed(), reader.bytes()) == field
  }

  expect reader.finish() succeeds
}

test "the first and last numbers of every width are read back" {
  lowest = u64(1) << each(0..64)
  var writer = Writer.new()
  for value in [lowest, lowest | (lowest - 1)] { writer.number(value) }

  written = writer.finish()
  var reader = Reader.new(written)
  expect reader.number() == lowest and reader.number() == lowest | (lowest - 1)
}

fn only_number(input: [u8]) -> u64 {
  var reader = Reader.new(input)
  number = reader.number()
  reader.finish()
  number
}

test "a number that's cut short, too wide or followed by more is refused" {
  expect only_number([]) fails Malformed {}
  expect only_number([0b00010111]) fails Malformed {}
  expect only_number([0b00000010, 0b00010000, 0, 0, 0, 0, 0, 0, 0, 0]) fails Malformed {}
  expect only_number([0b10000001]) fails Malformed {}
  expect only_number([0b10000000, 0]) fails Malformed {}
}
