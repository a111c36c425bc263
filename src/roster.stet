// All that a revision changes besides its starts and the order of its lines: which tasks there
// are, and their durations, links, comments and notations.
//
// A task's *wording* is its text with one digit for its start, so it stays the same when the task
// moves. The digit is its notation's number, which is 0 for a plain one. A wording is thus as long
// with a clock time as without, and an edit to it costs no more.
import ./notation { Notation }
import ./plan { Catalog, Plan, Task }

// Keeps `front` bytes at the front of a text and `back` bytes at its back, with `middle` between.
pub data Splice { front: Size, back: Size, middle: List<u8> }

pub fn Splice.between(before: [u8], after: [u8]) -> Splice {
  claim result.apply(before) == after

  front = before.common_prefix(after).size
  back = before[front..].common_suffix(after[front..]).size
  Splice { front, back, middle: after[front..after.size - back] }
}

// Returns none if the text is too short.
pub fn Splice.apply(self, text: [u8]) -> List<u8>? {
  if @front + @back > text.size { return none }
  var out = copy text[..@front]
  out.extend(@middle)
  out.extend(text[text.size - @back..])
  out
}

pub data Rewording { task: Size, splice: Splice }

// A task is known here by its position in the old plan, and both lists of them are rising.
pub data Edits {
  preamble: Splice? = none,
  removed: List<Size> = [],
  reworded: List<Rewording> = [],
  added: List<Splice> = [],  // Each is made from the wording before it, since they're often alike.
}

fn wording(task: Task) -> List<u8> {
  var out = List<u8>()
  Task { ..task, notation: :plain }.write(Int(task.notation), edit out)
  out
}

// Tasks are matched by name, so a task that's renamed is removed and added.
pub fn Edits.between(catalog: Catalog, before: Plan, after: Plan) -> Edits {
  var edits = Edits {}
  if before.preamble != after.preamble {
    edits.preamble = Splice.between(before.preamble, after.preamble)
  }

  positions = catalog.positions(after.tasks)
  var is_kept = List.filled(after.tasks.size, false)
  for task, was in before.tasks {
    position = positions[was.name] else {
      edits.removed.push(task)
      continue
    }

    is_kept[position] = true
    now = after.tasks[position]
    keeps_notation = was.notation.agrees_with(now.notation, now.start)
    if was.head() != now.head() or was.tail() != now.tail() or not keeps_notation {
      edits.reworded.push(Rewording { task, splice: Splice.between(wording(was), wording(now)) })
    }
  }

  var previous = List<u8>()
  for position, task in after.tasks {
    if is_kept[position] { continue }
    text = wording(task)
    edits.added.push(Splice.between(previous, text))
    previous = text
  }

  edits
}

// The texts that the edits spell out, which a Draft's tasks borrow.
pub data Texts { preamble: List<u8>, reworded: List<List<u8>>, added: List<List<u8>> }

// A few bytes of a patch can copy a whole wording, again and again. So a copy of more bytes than
// this has to be a task with a name of its own before the next is made. Shorter ones can wait for
// the draft, which saves reading them twice.
const long_copy = 256

// Returns none if the edits don't fit the plan.
pub fn Edits.texts(self, before: Plan) -> Texts? {
  var texts = Texts { preamble: before.preamble, reworded: [], added: [] }
  if @preamble is some(splice) { texts.preamble = try splice.apply(before.preamble) }
  for change in @reworded {
    texts.reworded.push(try change.splice.apply(wording(try before.tasks.get(change.task))))
  }

  var long_copies = Set<List<u8>>()
  for splice in @added {
    text =
      try splice.apply(if texts.added.last() is some(previous) { previous[..] } else { "".bytes })
    if splice.front + splice.back > long_copy {
      name = try name_in(text)
      if long_copies.has(name) { return none }
      long_copies.add(name)
    }

    texts.added.push(text)
  }

  texts
}

// Returns none if the text isn't one task.
fn name_in(text: [u8]) -> List<u8>? {
  var catalog = Catalog.new()
  task = try read_wording(edit catalog, text)
  copy catalog.spelling(task.name)
}

// The new plan's tasks, before their starts are known. Those that were kept come first, in their
// old order, and `origins` has their positions in the old plan. The added ones follow.
pub data Draft { tasks: List<Task>, origins: List<Size> }

// Only the edited tasks are read again. Their wordings only give a notation in a patch that
// `carries_clock_times`. Returns none if the edits don't fit the plan.
pub fn Edits.draft(
  self,
  edit catalog: Catalog,
  take before: [Task],
  take texts: read Texts,
  carries_clock_times: Bool,
) -> Draft? {
  from before, texts

  var draft = Draft { tasks: [], origins: [] }, removals = 0, rewordings = 0
  draft.tasks.reserve(before.size + texts.added.size)
  draft.origins.reserve(before.size)
  for origin, task in before {
    if @removed.get(removals) == origin {
      removals += 1
      continue
    }

    draft.origins.push(origin)
    if @reworded.get(rewordings)?.task == origin {
      text = texts.reworded[rewordings]
      draft.tasks.push(try read_edited(edit catalog, text, carries_clock_times))
      rewordings += 1
    } else {
      draft.tasks.push(task)
    }
  }

  if removals < @removed.size or rewordings < @reworded.size { return none }
  for text in texts.added {
    draft.tasks.push(try read_edited(edit catalog, text, carries_clock_times))
  }

  if has_repeated_name(catalog, draft.tasks) { return none }
  draft
}

fn has_repeated_name(catalog: Catalog, tasks: [Task]) -> Bool {
  var is_taken = List.filled(catalog.name_count(), false)
  for task in tasks {
    if is_taken[task.name] { return true }
    is_taken[task.name] = true
  }

  false
}

// In the formats without clock times, a wording's start means nothing.
fn read_edited(edit catalog: Catalog, take text: [u8], carries_clock_times: Bool) -> Task? {
  from text

  var task = try read_wording(edit catalog, text)
  if carries_clock_times { task.notation = try Notation.all.get(task.start) }
  task
}

fn read_wording(edit catalog: Catalog, take text: [u8]) -> Task? {
  from text

  var at: Size = 0
  task = catalog.read_task(text, edit at) catch _ { return none }
  if at == text.size { task } else { none }
}
