// The ways to write a start: as a plain number, or as a clock time, DAY/HH:MM.

const minutes_per_hour = 60
const minutes_per_day = 24 * minutes_per_hour

// From 000/00:00 to 999/23:59.
pub type ClockTime = Int where 0 <= it < 1000 * minutes_per_day

// A clock time's day is padded with zeros to the width. Patches know these by their positions.
pub table Notation | day_width: Int {
  plain            | 0
  unpadded_day     | 1
  two_digit_day    | 2
  three_digit_day  | 3
}

// Whether a time is written as a clock time. One that no clock time means stays a plain number.
pub fn Notation.uses_clock(self, time: Int) -> Bool {
  self != :plain and ClockTime.of(time) is not none
}

pub fn Notation.write(self, time: Int, edit out: List<u8>) {
  if not @uses_clock(time) {
    out.extend_number(time, 10)
    return
  }

  day = time / minutes_per_day
  if day >= 100 or @day_width == 3 { out.push(digit(day / 100)) }
  if day >= 10 or @day_width >= 2 { out.push(digit(day / 10)) }
  hour = time % minutes_per_day / minutes_per_hour
  minute = time % minutes_per_hour
  out.extend([
    digit(day),
    '/',
    digit(hour / 10),
    digit(hour),
    ':',
    digit(minute / 10),
    digit(minute),
  ])
}

fn digit(number: Size) -> u8 { '0' + u8(number % 10) }

pub fn Notation.text(self, time: Int) -> Text {
  var out = List<u8>()
  @write(time, edit out)
  out.utf8_lossy()
}

// Whether two notations write a time in the same way.
pub fn Notation.agrees_with(self, other: Notation, time: Int) -> Bool {
  self == other or @text(time) == other.text(time)
}

// Reads a whole word, and also returns a notation that writes it back as it was.
pub fn read_clock_time(word: [u8]) -> (ClockTime, Notation)? {
  width = word.size - "/HH:MM".size
  if not (1 <= width <= 3) or word[width] != '/' or word[width + 3] != ':' { return none }
  day = try word[..width].parse_digits(10)
  hour = try word[width + 1..width + 3].parse_digits(10)
  minute = try word[width + 4..].parse_digits(10)
  if hour > 23 or minute > 59 { return none }

  // Day 45 is taken to be unpadded, and day 145 to be padded, though neither shows it.
  notation: Notation = match width {
    3 => :three_digit_day
    2 if day < 10 => :two_digit_day
    else => :unpadded_day
  }

  (day * minutes_per_day + hour * minutes_per_hour + minute, notation)
}
