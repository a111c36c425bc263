// Reads and writes plans. A plan is a text with a task on each line:
//
//     NAME START DURATION [after:TASK[+LAG] | with:TASK[+LAG] | crew:MEMBER | during:WINDOW]...
//     NAME START DURATION opens:WINDOW... [every:PERIOD]
//
// A start is a plain number or a clock time. A comment runs from # to the end of its line. Nothing
// is lost by reading: each task keeps its start's notation and the text on both sides of it, so it
// can be written again with another start and no other change.
import ./notation { Notation, read_clock_time }

// With 18 digits, a prediction and its correction both fit in an Int.
pub const max_time = 999_999_999_999_999_999

pub type Time = Int where -max_time <= it <= max_time
pub type Length = Int where 0 <= it <= max_time

// The number that a Catalog gave to the name of a task, a crew member or a window.
pub type Name = Size

pub type LinkKind =
  | after(lag: Length)
  | beside(lag: Length)  // This is written `with:`.
  | crew
  | during
  | opens(period: Length)  // The period is 0 if the opening doesn't recur.

pub data Link { kind: LinkKind, target: Name }

pub data Task {
  name: Name,
  start: Time,
  duration: Length,
  first_link: Size,  // Its links are this range of the Catalog's.
  end_link: Size,
  text: [u8],      // Its line, with any comment lines and blank lines that follow.
  start_at: Size,  // Where its start is in the text.
  start_size: u8,  // This shares a word with the notation, since larger tasks slow every pass.
  notation: Notation,
} where start_at + start_size <= text.size

// The text before the start.
pub fn Task.head(self) -> [u8] { @text[..@start_at] }

// The text after it.
pub fn Task.tail(self) -> [u8] { @text[@start_at + @start_size..] }

pub spec fn Task.text_at(self, start: Time) -> [u8] {
  @head() + @notation.spelling(start) + @tail()
}

spec fn text_of(tasks: [Task]) -> [u8] { tasks.flat_map(task => task.text_at(task.start)) }

// The preamble is all the text before the first task's line.
pub data Plan { preamble: [u8], tasks: List<Task> }

pub table Mistake | message: Str {
  bad_name        | "a name can't be empty, or contain + or a comma"
  bad_start       | "expected a start: a whole number of up to 18 digits, with no leading zero, or a clock time, DAY/HH:MM, from 0/00:00 to 999/23:59"
  bad_duration    | "expected a duration: a number of up to 18 digits, with no sign or leading zero"
  bad_lag         | "expected a lag: a number of up to 18 digits, with no sign or leading zero"
  bad_link        | "expected after:TASK, with:TASK, crew:MEMBER, during:WINDOW, opens:WINDOW or every:PERIOD"
  bad_period      | "expected a period: a number from 1, of up to 18 digits, with no sign or leading zero"
  repeated_period | "a task can't have every: twice"
  stray_period    | "only a task with opens: can have every:"
  linked_opening  | "a task with opens: can't have after:, with:, crew: or during:"
  repeated_name   | "an earlier task has the same name"
}

pub data BadLine { number: Int, mistake: Mistake }

// The names and links of every task that has been read. Plans that are read into one Catalog have
// the same number for the same name, so their tasks can be matched and mixed.
pub type Catalog {
  names: Map<[u8], Name>,
  links: List<Link>,
  pub readonly mentions_windows: Bool = false,
  pub readonly mentions_clock_times: Bool = false,
}

pub fn Catalog.new() -> Catalog { Catalog { names: Map(), links: [] } }

pub fn Catalog.name_count(self) -> Size { @names.size }

pub fn Catalog.spelling(self, name: Name) -> [u8] { @names.key_at(name) }

pub fn Catalog.links_of(self, task: Task) -> [Link] { @links[task.first_link..task.end_link] }

// Returns, for each name, the position of the task that has it.
pub fn Catalog.positions(self, tasks: [Task]) -> List<Size?> {
  var positions = List<Size?>.filled(@name_count(), none)
  for position, task in tasks { positions[task.name] = position }
  positions
}

const byte_order_mark: [u8] = [0xef, 0xbb, 0xbf]
const blanks = ascii_set(" \t\r")
const word_ends = ascii_set(" \t\r\n#")
const name_ends = ascii_set(" \t\r\n#+,")

pub fn Catalog.read_plan(edit self, take text: [u8]) -> Plan fails BadLine {
  from text

  // Writing each task with its own start gives the text back, byte for byte.
  claim if succeeds { result.preamble + text_of(result.tasks) == text }

  var at = next_task_line(text, if text.starts_with(byte_order_mark) { 3 } else { 0 })
  preamble = text[..at]
  var tasks = List<Task>(), is_taken = List<Bool>()
  while at < text.size {
    invariant at <= text.size and preamble + text_of(tasks) == text[..at]

    line = at
    task = @read_task(text, edit at) catch mistake { fail bad_line(text, line, mistake) }
    is_taken.grow_to(@name_count(), false)
    if is_taken[task.name] { fail bad_line(text, line, :repeated_name) }
    is_taken[task.name] = true
    tasks.push(task)
  }

  Plan { preamble, tasks }
}

fn bad_line(text: [u8], at: Size, mistake: Mistake) -> BadLine {
  BadLine { number: 1 + text[..at].count(byte => byte == '\n'), mistake }
}

// Reads the task whose line begins at `at`, and moves on to the next task's line.
pub fn Catalog.read_task(edit self, take text: [u8], edit at: Size) -> Task fails Mistake {
  from text
  claim if succeeds { old at < at <= text.size }
  claim if succeeds { result.text_at(result.start) == text[old at..at] }

  line = at
  at = text.skip(at, blanks)
  name = @read_name(text, edit at)
  if not is_word_end(text, at) { fail Mistake.bad_name }

  start_begins = text.skip(at, blanks)
  at = start_begins
  (start, notation) = read_start(text, edit at) else fail Mistake.bad_start
  start_ends = at
  if notation != :plain { @mentions_clock_times = true }

  at = text.skip(at, blanks)
  duration = read_length(text, edit at) else fail Mistake.bad_duration

  first_link = @links.size
  var period: Length = 0
  loop {
    decreases text.size - at

    at = text.skip(at, blanks)
    if is_word_end(text, at) { break }
    if skip_prefix(text, edit at, "every:") {
      if period > 0 { fail Mistake.repeated_period }
      period = read_length(text, edit at) else fail Mistake.bad_period
      if period == 0 { fail Mistake.bad_period }
    } else {
      @links.push(@read_link(text, edit at))
    }
  }

  finish_opening(edit @links[first_link..], period)
  at = next_task_line(text, next_line(text, at))
  Task {
    name,
    start,
    duration,
    first_link,
    end_link: @links.size,
    text: text[line..at],
    start_at: start_begins - line,
    start_size: u8(start_ends - start_begins),
    notation,
  }
}

// If a task is an opening, checks that it has no other links, and gives it its period.
fn finish_opening(edit links: [Link], period: Length) fails Mistake {
  if links.any(link => link.kind is :opens(_)) {
    if links.any(link => link.kind is not :opens(_)) { fail Mistake.linked_opening }
    for edit link in links { link.kind = :opens(period) }
  } else if period > 0 {
    fail Mistake.stray_period
  }
}

fn Catalog.read_link(edit self, text: [u8], edit at: Size) -> Link fails Mistake {
  from text
  claim if succeeds { old at < at <= text.size }

  var kind: LinkKind = if skip_prefix(text, edit at, "after:") {
    :after(0)
  } else if skip_prefix(text, edit at, "crew:") {
    :crew
  } else if skip_prefix(text, edit at, "with:") {
    :beside(0)
  } else if skip_prefix(text, edit at, "during:") {
    :during
  } else if skip_prefix(text, edit at, "opens:") {
    :opens(0)
  } else {
    fail Mistake.bad_link
  }

  if kind is :during | :opens(_) { @mentions_windows = true }
  target = @read_name(text, edit at)
  if edit kind is :after(lag) | :beside(lag) and skip_prefix(text, edit at, "+") {
    lag = read_length(text, edit at) else fail Mistake.bad_lag
  } else if not is_word_end(text, at) {
    fail Mistake.bad_name
  }

  Link { kind, target }
}

fn Catalog.read_name(edit self, text: [u8], edit at: Size) -> Name fails Mistake {
  from text

  size = text[at..].find_in_or_end(name_ends)
  if size == 0 { fail Mistake.bad_name }
  spelling = text[at..at + size]
  at += size
  @names.get_or_insert(spelling, @names.size)
}

inline fn read_start(text: [u8], edit at: Size) -> (Time, Notation)? {
  claim if result is some((start, notation)) {
    old at < at <= text.size and text[old at..at] == notation.spelling(start)
  }

  first = at
  is_negative = skip_prefix(text, edit at, "-")
  if read_length(text, edit at) is some(distance) {
    if is_negative and distance == 0 { return none }
    return (if is_negative { -distance } else { distance }, :plain)
  }

  at = first + text[first..].find_in_or_end(word_ends)
  (time, notation) = try read_clock_time(text[first..at])
  (time, notation)
}

// Reads a whole word as a number. A number has only one spelling, so it's written back as it was.
fn read_length(text: [u8], edit at: Size) -> Length? {
  claim if result is some(length) {
    old at < at <= text.size and text[old at..at] == decimal(length)
  }

  first = at
  var value: Length = 0
  while at < text.size and text[at].is_digit() {
    invariant if at > first { value == value_of_digits(text[first..at], 10) } else { value == 0 }

    if value > max_time / 10 { return none }
    value = value * 10 + (text[at] - '0')
    at += 1
  }

  if at == first or not is_word_end(text, at) { return none }
  if text[first] == '0' and at > first + 1 { return none }
  value
}

inline fn skip_prefix(text: [u8], edit at: Size, prefix: [u8]) -> Bool {
  if not text[at..].starts_with(prefix) { return false }
  at += prefix.size
  true
}

fn is_word_end(text: [u8], at: Size) -> Bool { at == text.size or word_ends.has(text[at]) }

fn next_line(text: [u8], at: Size) -> Size { min(at + text[at..].find_or_end('\n') + 1, text.size) }

// Skips blank lines and comments, starting with the line that begins at `line`.
fn next_task_line(text: [u8], line: Size) -> Size {
  var at = line
  while at < text.size {
    word = text.skip(at, blanks)
    if not is_word_end(text, word) { break }
    at = next_line(text, word)
  }

  at
}

pub fn Task.write(self, start: Time, edit out: List<u8>) {
  claim out == old out + @text_at(start)

  out.extend(@head())
  @notation.write(start, edit out)
  out.extend(@tail())
}
