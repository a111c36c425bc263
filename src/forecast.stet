// Predicts one task's start from what its links did.
//
// A task's *ready time* is the earliest start that all its links allow, or none if it has no link
// to go by. If it has windows, that time is fitted to them. Its *slack* is how long after that it
// starts.

import ./plan { Time, max_time }

// No task waits longer than this for a window, so that every correction fits in an Int.
pub const max_ready = 6 * max_time

// Another task's start, plus its duration and a lag, less any overlap that's allowed. Waiting for a
// window can make it later.
pub type Ready = Int where -5 * max_time <= it <= max_ready

// A prediction may lie outside the times that a plan can hold. It's then simply wrong.
pub type Prediction = Int where -5 * max_time <= it <= 8 * max_time

// Where a task stood in the old plan. A link that it broke counts as one that it just met.
pub data Past { start: Time, ready: Time? } where if ready is some(time) { time <= start }

// How the planners move tasks. The sender picks the habit that fits a revision best.
pub type Habit =
  | push_and_pull  // Slack absorbs a push, and only a task that had none is pulled.
  | push_only      // Slack absorbs a push, and nothing is pulled.
  | keep_slack     // Every task moves just as far as its ready time does.

// `past` is none for a task that has just been added.
pub fn predict(habit: Habit, past: Past?, ready: Ready?) -> Prediction {
  claim never panics

  was = past else return ready else 0
  earliest = ready else return was.start
  pushed = max(was.start, earliest)
  was_ready = was.ready else return pushed
  match habit {
    :push_and_pull => if was_ready == was.start { earliest } else { pushed }
    :push_only => pushed
    :keep_slack => earliest + (was.start - was_ready)
  }
}

// A task whose links didn't move is predicted to stay.
pub proof fn undisturbed_task_stays(habit: Habit, past: Past) {
  claim predict(habit, past, past.ready) == past.start
}

// A prediction is never earlier than the task's links allow.
pub proof fn links_are_kept(habit: Habit, past: Past?, ready: Ready) {
  claim predict(habit, past, ready) >= ready
}

// A task never moves against its links, or further than they did.
pub proof fn moves_no_further_than_its_links(
  habit: Habit,
  start: Time,
  was_ready: Time,
  ready: Ready,
) {
  require was_ready <= start

  claim min(ready - was_ready, 0)
    <= predict(habit, Past { start, ready: was_ready }, ready) - start
    <= max(ready - was_ready, 0)
}

// A task that started as soon as its links allowed is pushed and pulled with them.
pub proof fn tight_task_follows(start: Time, ready: Ready) {
  claim predict(:push_and_pull, Past { start, ready: start }, ready) == ready
}
