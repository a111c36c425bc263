// Keeps tasks inside their windows. A task is known here by its position in the list of tasks, and
// a window by the order in which they're first opened.
part timetable

import ./forecast { Habit, Past, Prediction, Ready, max_ready }
import ./plan { Catalog, Length, Name, Task, Time }
import ./window { Opening, Window }

const max_jumps = 100

// A task that opens a window.
data Opener { task: Size, duration: Length, period: Length }

// A task has to lie within all these windows.
data Need { duration: Length, windows: List<Size> }

// What a plan says about windows, which is known before its starts are.
pub type Hours {
  openers: List<List<Opener>>,  // Each window has at least one.
  needs: List<Need>,            // One for each task, or none at all if there are no windows.
}

pub fn Hours.of(catalog: Catalog, tasks: [Task]) -> Hours {
  if not catalog.mentions_windows { return Hours { openers: [], needs: [] } }

  var windows = Map<Name, Size>(), openers = List<List<Opener>>()
  for position, task in tasks {
    for link in catalog.links_of(task) {
      :opens(period) = link.kind else continue
      number = windows.get_or_insert(link.target, openers.size)
      if number == openers.size { openers.push([]) }
      openers[number].push(Opener { task: position, duration: task.duration, period })
    }
  }

  needs = tasks.map(task => {
    var need = Need { duration: task.duration, windows: [] }
    for link in catalog.links_of(task) {
      if link.kind is :crew | :during and windows.get(link.target) is some(number) {
        need.windows.push(number)
      }
    }

    need
  })

  Hours { openers, needs }
}

// The tasks that open windows. One that opens several is listed for each.
pub fn Hours.opening_tasks(self) -> List<Size> {
  claim every task: Size { result.has(task) == @is_opening(task) }

  @openers.flat_map(openers => openers.map(opener => opener.task))
}

pub fn Hours.has_windows(self, task: Size) -> Bool {
  @needs.get(task) is some(need) and not need.windows.is_empty()
}

// From now on, the task has no windows.
pub fn Hours.excuse(edit self, task: Size) { @needs[task].windows.clear() }

// The windows at their times.
pub type Calendar { hours: read Hours, windows: List<Window> }

// Only the openings' `starts` matter.
pub fn Hours.calendar(self, starts: [Time]) -> Calendar {
  from self
  claim result.timetable() == @timetable(starts)

  windows = @openers.map(openers => {
    Window.new(openers.map(opener => {
      Opening { start: starts[opener.task], duration: opener.duration, period: opener.period }
    }))
  })

  Calendar { hours: self, windows }
}

pub fn Calendar.fits(self, task: Size, start: Time) -> Bool {
  claim result == @timetable().fits(task, start)

  need = @hours.needs.get(task) else return true
  @jump(need, start) == start
}

// Returns the first start from `time` on at which a task fits, or `time` if the search finds none.
pub fn Calendar.fit(self, task: Size, time: Prediction) -> Prediction {
  claim result == @timetable().fit(task, time)

  need = @hours.needs.get(task) else return time
  var start = time
  for jumps in 0..max_jumps + 1 {
    invariant @timetable().search(task, time, 100)
      == if jumps <= 100 { @timetable().search(task, start, 100 - jumps) } else { none }

    next = @jump(need, start) else break
    if next == start { return start }
    start = next
  }

  time
}

pub fn Calendar.fit_ready(self, task: Size, ready: Ready?) -> Ready? {
  claim result == @timetable().fit_ready(task, ready)

  Ready(@fit(task, try ready))
}

// Returns the habit's prediction, fitted. The `ready` time has been fitted already, and a search
// can be long, so that one isn't made again.
pub fn Calendar.predict(self, task: Size, habit: Habit, past: Past?, ready: Ready?) -> Prediction {
  proved require @timetable().fit_ready(task, ready) == ready
  claim result == @timetable().predict(task, habit, past, ready)

  time = forecast.predict(habit, past, ready)
  if time == ready { time } else { @fit(task, time) }
}

// Returns the latest of the first starts that each window allows, or none if one has no more. The
// search also ends far past the last time that a plan can hold, where no correction could undo it.
fn Calendar.jump(self, need: Need, time: Prediction) -> Ready? {
  claim result == @timetable().jump(need, time)

  var latest: Int = time
  for at, number in need.windows {
    invariant @timetable().latest_first_start(need.windows[..at], time, need.duration) == latest

    latest = max(latest, try @windows[number].first_start(time, need.duration))
  }

  Ready.of(latest)
}
