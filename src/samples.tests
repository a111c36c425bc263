// Plans that several files of tests share: two fixed ones, and sketches to generate others from.
import ./plan
import ./planner

pub const monday = "# Monday\na 0 10 crew:ana\nb 10 5 after:a\nc 15 5 crew:ana\nd 20 5 with:c+5\n"
pub const tuesday = "# Tuesday\nd 9 6 with:c+5\nx 3 1 crew:ana\nc 4 5 crew:ana\na 9 10 crew:ana\n"

// Plans made of these have repeated, circular, broken and dangling links, and ties.
pub type Few = Int where 0 <= it < 6
type Word = after(Few, Few) | beside(Few) | crew(Bool)
pub type Start = near(Few) | anywhere(plan.Time) | on_clock(Day, minute: Few, day_width: Few)

// These are where a day gains a digit.
pub table Day | number: Int {
  first       | 0
  ninth       | 9
  tenth       | 10
  late        | 99
  later       | 100
  last        | 999
}

table Ending | text: Str {
  plain      | "\n"
  crlf       | "\r\n"
  comment    | " # é\n\n# more\n"
}

// The windows have the crew members' names. A period of 0 is left out.
type Role = plain | during(Bool) | opens(Bool, plan.Length)

pub data Line {
  name: Few,
  start: Start,
  duration: plan.Length,
  words: List<Word>,
  role: Role,
  ending: Ending,
}

pub data Sketch {
  has_title: Bool,
  has_windows: Bool,
  has_clock_times: Bool,
  lines: List<Line>,
  is_cut_short: Bool,
}

pub fn Sketch.text(self) -> Text {
  var text = if @has_title { "# title\n" } else { "" }, names = Set<Int>()
  for line in @lines {
    if names.has(line.name) { continue }
    names.add(line.name)
    start = match line.start {
      :near(time) => "{time}"
      :anywhere(time) => "{time}"
      :on_clock(day, minute, _) if not @has_clock_times => "{1440 * day.number + minute}"
      :on_clock(day, minute, width) => planner.clock_time(1440 * day.number + minute, min(width, 3))
    }

    text.add("t{line.name} {start} {line.duration}")
    role = if @has_windows { line.role } else { Role.plain }
    text.add(match role {
      :plain => ""
      :during(window) => " during:{window}"
      :opens(window, 0) => " opens:{window}"
      :opens(window, period) => " opens:{window} every:{period}"
    })

    for word in line.words {
      if role is :opens(_, _) { break }
      text.add(match word {
        :after(name, lag) => " after:t{name}+{lag}"
        :beside(name) => " with:t{name}"
        :crew(member) => " crew:{member}"
      })
    }

    text.add(line.ending.text)
  }

  if @is_cut_short { text.trim_end() } else { text }
}
