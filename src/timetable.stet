// The rules for windows, stated plainly, and what follows from them. A Calendar is proved to give
// the same answers.
part of hours

// What each task needs, and each window's openings.
pub spec type Timetable { needs: List<Need>, windows: List<List<Opening>> }

pub spec fn Hours.timetable(self, starts: [Time]) -> Timetable {
  Timetable { needs: @needs, windows: @openers.map(openers => openings_at(openers, starts)) }
}

pub spec fn Hours.is_opening(self, task: Size) -> Bool {
  any openers in @openers {
    any opener in openers { opener.task == task }
  }
}

spec fn openings_at(openers: [Opener], starts: [Time]) -> [Opening] {
  openers.map(opener => {
    Opening {
      start: starts.get(opener.task) else 0,
      duration: opener.duration,
      period: opener.period,
    }
  })
}

pub spec fn Calendar.timetable(self) -> Timetable {
  Timetable { needs: @hours.needs, windows: @windows.map(each => each.openings) }
}

spec fn Timetable.openings(self, number: Size) -> [Opening] {
  if number < @windows.size { @windows[number] } else { [] }
}

spec fn Timetable.all_allow(self, numbers: [Size], start: Int, duration: Length) -> Bool {
  every number in numbers { window.allows(@openings(number), start, duration) }
}

// Whether, for each of its windows, a task lies wholly within one occurrence of one opening.
pub spec fn Timetable.fits(self, task: Size, start: Int) -> Bool {
  need = @needs.get(task) else return true
  @all_allow(need.windows, start, need.duration)
}

// The latest of the first starts that each window alone allows, or none if one has none.
spec fn Timetable.latest_first_start(
  self,
  numbers: [Size],
  time: Prediction,
  duration: Length,
) -> Int? {
  claim (result is none) == any number in numbers {
    window.first_start_in(@openings(number), time, duration) is none
  }

  claim if result is some(latest) { latest >= time }
  claim (result == time) == @all_allow(numbers, time, duration)
  claim every start: Prediction {
    if start >= time and @all_allow(numbers, start, duration) {
      result is some(latest) and latest <= start
    }
  }

  number = numbers.last() else return time
  others = try @latest_first_start(numbers[..numbers.size - 1], time, duration)
  max(others, try window.first_start_in(@openings(number), time, duration))
}

spec fn Timetable.jump(self, need: Need, time: Prediction) -> Ready? {
  Ready.of(try @latest_first_start(need.windows, time, need.duration))
}

// The fit that's found with so many jumps, if any is.
spec fn Timetable.search(self, task: Size, time: Prediction, jumps: Int) -> Prediction? {
  decreases jumps
  claim if result is some(found) {
    @fits(task, found) and (found == time or time < found <= max_ready)
  }

  // No jump passes over a start that fits.
  claim every start: Prediction {
    if result is some(found) and time <= start < found { not @fits(task, start) }
  }

  need = @needs.get(task) else return time
  if @fits(task, time) { return time }
  if jumps <= 0 { return none }
  @search(task, try @jump(need, time), jumps - 1)
}

pub spec fn Timetable.fit(self, task: Size, time: Prediction) -> Prediction {
  opaque

  claim result == time or (time < result <= max_ready and @fits(task, result))
  claim if @fits(task, time) { result == time }

  @search(task, time, 100) else time
}

pub spec fn Timetable.fit_ready(self, task: Size, ready: Ready?) -> Ready? {
  Ready(@fit(task, try ready))
}

// The `ready` time is one that has been fitted.
pub spec fn Timetable.predict(
  self,
  task: Size,
  habit: Habit,
  past: Past?,
  ready: Ready?,
) -> Prediction {
  @fit(task, forecast.predict(habit, past, ready))
}

// A task is never predicted outside its windows, unless the search finds no fit.
pub proof fn windows_are_kept(
  times: Timetable,
  task: Size,
  habit: Habit,
  past: Past?,
  ready: Ready?,
) {
  claim times.fits(task, times.predict(task, habit, past, ready))
    or times.search(task, forecast.predict(habit, past, ready), 100) is none
}

// A task doesn't wait past a start that fits.
pub proof fn no_fit_is_missed(times: Timetable, task: Size, time: Prediction, start: Prediction) {
  require time <= start, times.fits(task, start)
  claim times.fit(task, time) <= start
}

// Windows never make a prediction earlier than the task's links allow.
pub proof fn links_are_kept(times: Timetable, task: Size, habit: Habit, past: Past?, ready: Ready) {
  claim times.predict(task, habit, past, times.fit_ready(task, ready)) >= ready
}

// A task that fits is predicted to stay, if its links and windows are as they were.
pub proof fn undisturbed_task_stays(times: Timetable, task: Size, habit: Habit, past: Past) {
  require times.fits(task, past.start)
  claim times.predict(task, habit, past, past.ready) == past.start
}

pub proof fn only_openings_matter(hours: Hours, some_starts: [Time], other_starts: [Time]) {
  require every task: Size {
    if hours.is_opening(task) { some_starts.get(task) == other_starts.get(task) }
  }

  claim hours.timetable(some_starts) == hours.timetable(other_starts)
}
