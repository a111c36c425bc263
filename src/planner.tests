// A stand-in for the planners' own scheduler. It's slow and plain, and shares no code with the
// program, so the tests can ask whether the program predicts what a planner would do.
import random

pub data Job {
  id: Int,
  duration: Int,
  not_before: Int = 0,
  follows: List<(Int, Int)> = [],  // Each is an id and a lag,
  joins: List<(Int, Int)> = [],    // and so are these.
  crew: List<Int> = [],
}

// Jobs only depend on earlier ones, and all of them follow the first.
pub fn random_jobs(edit rng: random.Rng, count: Size) -> List<Job> {
  var jobs: List<Job> = [Job { id: 0, duration: 10 }]
  for id in 1..count {
    var job = Job { id, duration: 2 + rng.below(60), follows: [(0, 0)] }
    for _ in 0..rng.below(3) { job.follows.push((rng.below(id), rng.below(4))) }
    for _ in 0..rng.below(2) { job.joins.push((rng.below(id), rng.below(9))) }
    for _ in 0..rng.below(3) { job.crew.push(rng.below(4)) }
    jobs.push(job)
  }

  jobs
}

// Starts each job as soon as it can. A crew member takes their jobs in the order of the list.
pub fn schedule(jobs: [Job]) -> List<Int> {
  var starts = List<Int>()
  for at, job in jobs {
    var start = job.not_before
    for earlier, other in jobs[..at] {
      end = starts[earlier] + other.duration
      if job.crew.any(member => other.crew.has(member)) { start = max(start, end) }
      for (id, lag) in job.follows {
        if id == other.id { start = max(start, end + lag) }
      }

      for (id, lag) in job.joins {
        if id == other.id { start = max(start, starts[earlier] + lag) }
      }
    }

    starts.push(start)
  }

  starts
}

pub fn line(job: Job, start: Int) -> Text {
  var text = "t{job.id} {start} {job.duration}"
  for (id, lag) in job.follows { text.add(" after:t{id}+{lag}") }
  for (id, lag) in job.joins { text.add(" with:t{id}+{lag}") }
  for member in job.crew { text.add(" crew:c{member}") }
  text + "\n"
}

// The lines are in an order that has nothing to do with the links or the starts.
pub fn plan_text(jobs: [Job]) -> Text {
  starts = schedule(jobs)
  places = List.filled_by(jobs.size, at => at).sorted_by(at => jobs[at].id * 37 % 101)
  places.map(at => line(jobs[at], starts[at])).join("")
}
