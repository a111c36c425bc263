// The ways to write a start: as a plain number, or as a clock time, DAY/HH:MM.

const minutes_per_hour = 60
const minutes_per_day = 24 * minutes_per_hour

// From 000/00:00 to 999/23:59.
pub type ClockTime = Int where 0 <= it < 1000 * minutes_per_day

// A clock time's day is padded with zeros to the width. Patches know these by their positions.
pub table Notation | day_width: Int {
  plain            | 0
  unpadded_day     | 1
  two_digit_day    | 2
  three_digit_day  | 3
}

// How a time is written. A clock time means DAY × 1440 + HH × 60 + MM.
pub spec fn Notation.spelling(self, time: Int) -> [u8] {
  if self != :plain and 0 <= time <= 999 * 1440 + 23 * 60 + 59 {
    clock_spelling(time / 1440, time / 60 % 24, time % 60, @day_width)
  } else {
    signed_decimal(time)
  }
}

spec fn clock_spelling(day: Int, hour: Int, minute: Int, day_width: Int) -> [u8] {
  zero_padded(day, day_width) + ['/'] + zero_padded(hour, 2) + [':'] + zero_padded(minute, 2)
}

// Whether a time is written as a clock time. One that no clock time means stays a plain number.
pub fn Notation.uses_clock(self, time: Int) -> Bool {
  self != :plain and ClockTime.of(time) is not none
}

pub fn Notation.write(self, time: Int, edit out: List<u8>) {
  claim out == old out + @spelling(time)

  if not @uses_clock(time) {
    out.extend_number(time, 10)
    return
  }

  day = time / minutes_per_day
  if day >= 100 or @day_width == 3 { out.push(digit(day / 100)) }
  if day >= 10 or @day_width >= 2 { out.push(digit(day / 10)) }
  hour = time % minutes_per_day / minutes_per_hour
  minute = time % minutes_per_hour
  out.extend([
    digit(day),
    '/',
    digit(hour / 10),
    digit(hour),
    ':',
    digit(minute / 10),
    digit(minute),
  ])
}

fn digit(number: Size) -> u8 { '0' + u8(number % 10) }

pub fn Notation.text(self, time: Int) -> Text {
  var out = List<u8>()
  @write(time, edit out)
  out.utf8_lossy()
}

// Whether two notations write a time in the same way.
pub fn Notation.agrees_with(self, other: Notation, time: Int) -> Bool {
  self == other or @text(time) == other.text(time)
}

// Reads a whole word, and also returns a notation that writes it back as it was.
pub fn read_clock_time(word: [u8]) -> (ClockTime, Notation)? {
  claim if result is some((time, notation)) {
    notation != :plain and notation.spelling(time) == word
  }

  // Every clock time is read, as the number that it means.
  claim every day in 0..1000 {
    every hour in 0..24 {
      every minute in 0..60 {
        every width in 1..4 {
          if word == clock_spelling(day, hour, minute, width) {
            result is some((time, _)) and time == day * 1440 + hour * 60 + minute
          }
        }
      }
    }
  }

  width = word.size - "/HH:MM".size
  if not (1 <= width <= 3) or word[width] != '/' or word[width + 3] != ':' { return none }
  day = try word[..width].parse_digits(10)
  hour = try word[width + 1..width + 3].parse_digits(10)
  minute = try word[width + 4..].parse_digits(10)
  if hour > 23 or minute > 59 { return none }

  // Day 45 is taken to be unpadded, and day 145 to be padded, though neither shows it.
  notation: Notation = match width {
    3 => :three_digit_day
    2 if day < 10 => :two_digit_day
    else => :unpadded_day
  }

  proof is_padded_to_its_size(word[..width])
  proof is_padded_to_its_size(word[width + 1..width + 3])
  proof is_padded_to_its_size(word[width + 4..])
  prove zero_padded(day, notation.day_width) == word[..width]
  prove word == word[..width] + ['/'] + word[width + 1..width + 3] + [':'] + word[width + 4..]
  prove word == clock_spelling(day, hour, minute, notation.day_width)
  proof spells_its_parts(notation, day, hour, minute)
  (day * minutes_per_day + hour * minutes_per_hour + minute, notation)
}

proof fn is_padded_to_its_size(digits: [u8]) {
  require 1 <= digits.size <= 3, every byte in digits { '0' <= byte <= '9' }
  claim digits == zero_padded(value_of_digits(digits, 10), digits.size)
}

proof fn spells_its_parts(notation: Notation, day: Int, hour: Int, minute: Int) {
  require notation != :plain, 0 <= day < 1000, 0 <= hour < 24, 0 <= minute < 60
  claim notation.spelling(day * 1440 + hour * 60 + minute)
    == clock_spelling(day, hour, minute, notation.day_width)
}
