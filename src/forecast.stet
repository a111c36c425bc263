// Predicts one task's start from what its links did.
//
// A task's *ready time* is the earliest start that all its links allow, or none if it has no link
// to go by. Its *slack* is how long after that it starts, and is negative if a link is broken.

import ./plan { Time, max_time }

// Another task's start, plus its duration and a lag.
pub type Ready = Int where -max_time <= it <= 3 * max_time

// A prediction may lie outside the times that a plan can hold. It's then simply wrong.
pub type Prediction = Int where -5 * max_time <= it <= 5 * max_time

// Where a task stood in the old plan.
pub data Past { start: Time, ready: Ready? }

// `past` is none for a task that has just been added.
pub fn predict(past: Past?, ready: Ready?) -> Prediction {
  claim never panics

  was = past else return ready else 0
  earliest = ready else return was.start
  was_ready = was.ready else return max(was.start, earliest)

  // Slack absorbs a push, and a task that has some isn't pulled. Any other task moves with its
  // links, and keeps the overlap that the planners have already accepted.
  slack = was.start - was_ready
  if slack > 0 { max(was.start, earliest) } else { earliest + slack }
}

// A task whose links didn't move is predicted to stay, even if they're broken.
pub proof fn undisturbed_task_stays(past: Past) { claim predict(past, past.ready) == past.start }

// A prediction never breaks a link of a task that kept all of them, or of a new task.
pub proof fn no_link_is_newly_broken(past: Past?, ready: Ready) {
  require if past is some(was) and was.ready is some(was_ready) { was_ready <= was.start }

  claim predict(past, ready) >= ready
}

// A task never moves against its links, or further than they did.
pub proof fn moves_no_further_than_its_links(start: Time, was_ready: Ready, ready: Ready) {
  claim min(ready - was_ready, 0)
    <= predict(Past { start, ready: was_ready }, ready) - start
    <= max(ready - was_ready, 0)
}

// A task that started as soon as its links allowed is pushed and pulled with them.
pub proof fn tight_task_follows(start: Time, ready: Ready) {
  claim predict(Past { start, ready: start }, ready) == ready
}
