import ./plan { max_time }

const openings = """
  day 360 840 opens:ana opens:bo every:1440
  pass 10 30 opens:comms every:92
  late 5000 20 opens:dock
  early 600 20 opens:dock
  """

// Fits the start of the first task in a plan.
fn fitted_in(text: Str) -> Int {
  var catalog = Catalog.new()
  tasks = catalog.read_plan(text).tasks
  hours = Hours.of(catalog, tasks)
  hours.calendar(tasks.map(task => task.start)).fit(0, tasks[0].start)
}

fn fitted(line: Str) -> Int { fitted_in("{line}\n{openings}") }

test fitted {
  "t 0 20"                          => 0
  "t 0 20 crew:ana"                 => 360
  "t 0 20 during:bo"                => 360
  "t 1180 20 crew:ana"              => 1180
  "t 1181 20 crew:ana"              => 1800
  "t 0 20 crew:cy during:nowhere"   => 0  // A window with no opening is ignored,
  "t 0 20 during:day after:ana"     => 0  // and a task's name isn't a window's.
  "t 1181 20 crew:ana during:comms" => 1850
  "t 0 20 during:dock"              => 600
  "t 601 20 during:dock crew:ana"   => 5000
  "t 5001 20 during:dock crew:ana"  => 5001  // There's no opening left,
  "t 0 31 crew:ana during:comms"    => 0     // or none that's long enough.
}

// The windows take turns, so each jump is 10 long, until both are open at the `meeting`.
fn fitted_with_meeting(meeting: Int) -> Int {
  fitted_in(
    "t 0 1 during:a during:b\neven 0 1 opens:a every:20\nodd 10 1 opens:b every:20\n"
      + "both {meeting} 1 opens:a opens:b"
  )
}

test fitted_with_meeting {
  990  => 990
  1000 => 1000
  1001 => 0
}

test "a fit may be past the end of time, but windows that never agree don't overflow" {
  text = "t {max_time} 1 during:a during:b\na 0 1 opens:a every:{max_time - 1}\n"
  expect fitted_in(text) == 2 * max_time - 2
  expect fitted_in(text + "b 1 1 opens:b every:{max_time - 1}") == max_time
}

test "a task fits if it lies within all its windows" {
  var catalog = Catalog.new()
  text = "t 0 20 crew:ana during:comms\n{openings}"
  tasks = catalog.read_plan(text).tasks
  hours = Hours.of(catalog, tasks)
  calendar = hours.calendar(tasks.map(task => task.start))
  expect [10, 377, 378, 388, 389].map(start => calendar.fits(0, start))
    == [false, false, true, true, false]
}
