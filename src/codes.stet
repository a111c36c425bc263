// Packs numbers into bits, highest bit first, so that small ones are short.
//
// A number is written as its width in bits, and then its bits below the leading 1. The width is
// written as width + 1 in binary, after one 0 for each of its digits but the first. This is Elias's
// delta code, extended to 0. It takes 1 bit for 0, 3 for 1, 4 for 2 or 3, and 16 for 1,000.
must not panic

import leb128
import cursor/bits

// The bits ended too soon, or hold something that's never written.
pub data Malformed {}

pub type Writer { stream: bits.Writer }

pub fn Writer.new() -> Writer { Writer { stream: bits.Writer.new() } }

pub fn Writer.finish(take self) -> List<u8> { @stream.finish() }

pub fn Writer.field(edit self, value: u64, width: Int) {
  require 0 <= width <= 64

  if width > 32 { @stream.put(u32(value >> 32), width - 32) }
  @stream.put(u32.wrap(value), min(width, 32))
}

pub fn Writer.number(edit self, value: u64) {
  width = value.bit_width()
  prefix = u64(width + 1)
  @field(prefix, 2 * prefix.bit_width() - 1)
  if width > 1 { @field(value, width - 1) }
}

pub fn Writer.size(edit self, value: Size) { @number(u64(value)) }

// Writes 0, -1, 1, -2, 2… as 0, 1, 2, 3, 4…
pub fn Writer.signed(edit self, value: Int) { @number(leb128.zigzag(value)) }

pub fn Writer.bytes(edit self, text: [u8]) {
  @size(text.size)
  for byte in text { @stream.put(byte, 8) }
}

pub type Reader { stream: bits.Reader }

pub fn Reader.new(input: [u8]) -> Reader { Reader { stream: bits.reader(input) } }

// Fails unless all that's left is the zeros that fill the last byte.
pub fn Reader.finish(edit self) fails Malformed {
  if @stream.align() != 0 or @stream.remaining() > 0 { fail Malformed {} }
}

pub fn Reader.field(edit self, width: Int) -> u64 fails Malformed {
  require 0 <= width <= 64

  high = @stream.unsigned(max(width - 32, 0)) catch _ { fail Malformed {} }
  low = @stream.unsigned(min(width, 32)) catch _ { fail Malformed {} }
  (u64(high) << 32) | u64(low)
}

pub fn Reader.number(edit self) -> u64 fails Malformed {
  zeros = @stream.peek().leading_zeros()
  if zeros > 6 { fail Malformed {} }
  prefix = @field(2 * zeros + 1)
  if prefix > 65 { fail Malformed {} }
  width = Int(prefix) - 1
  if width <= 0 { return 0 }
  (u64(1) << (width - 1)) | @field(width - 1)
}

pub fn Reader.size(edit self) -> Size fails Malformed { Size.of(@number()) else fail Malformed {} }

pub fn Reader.signed(edit self) -> Int fails Malformed { leb128.from_zigzag(@number()) }

// The list grows as it's read, so a false size can't reserve more memory than the input has bytes.
pub fn Reader.bytes(edit self) -> List<u8> fails Malformed {
  var text = List<u8>()
  for _ in 0..@size() {
    text.push(u8(@stream.unsigned(8) catch _ { fail Malformed {} }))
  }

  text
}
