// Makes a patch from two plans, and applies it to the first.
import xxh
import ./formats { Format }
import ./lines { Order }
import ./patch { Patch }
import ./plan { BadLine, Catalog, Task, Time }
import ./roster { Draft, Edits }
import ./timing { Surprises }

// The last two are for a plan that has more than the `newest` format can carry.
pub type BadPlan = old_plan(BadLine) | new_plan(BadLine) | has_windows | has_clock_times

pub table Refusal | message: Str {
  not_a_patch     | "this isn't a patch"
  wrong_plan      | "the patch was made for another plan, or is damaged"
  damaged         | "the patch is damaged"
}

// Returns the patch that turns the first plan into the second, in no later format than the
// `newest`, which has to be able to carry them.
pub fn diff(old_text: [u8], new_text: [u8], newest: Format = formats.latest) -> List<u8>
    fails BadPlan {
  claim terminates
  claim if succeeds { rebuilds(old_text, result, new_text) }
  claim if succeeds { result == compare(old_text, new_text, newest).encode() }

  bytes = compare(old_text, new_text, newest).encode()
  if not rebuilds(old_text, bytes, new_text) { panic("a patch didn't rebuild its own plan") }
  bytes
}

// The sender tries each patch itself, since a bad one is cheaper to find before it's sent.
fn rebuilds(old_text: [u8], bytes: [u8], new_text: [u8]) -> Bool {
  rebuilt = apply(old_text, bytes) catch _ { return false }
  rebuilt == new_text
}

fn compare(old_text: [u8], new_text: [u8], newest: Format = formats.latest) -> Patch fails BadPlan {
  // The patch has just the surprises that were found, so the claims of `find` are true of it.
  claim if succeeds {
    last Surprises.find returned found and result.surprises == found
  }

  var catalog = Catalog.new()
  before = catalog.read_plan(old_text) catch line { fail BadPlan.old_plan(line) }
  after = catalog.read_plan(new_text) catch line { fail BadPlan.new_plan(line) }
  if catalog.mentions_windows and not newest.carries_windows { fail BadPlan.has_windows }
  if catalog.mentions_clock_times and not newest.carries_clock_times {
    fail BadPlan.has_clock_times
  }

  edits = Edits.between(catalog, before, after)
  texts = edits.texts(before) else panic("edits fit the plan that they came from")
  draft = edits.draft(edit catalog, before.tasks, texts, catalog.mentions_clock_times) else {
    panic("edits fit the plan that they came from")
  }

  positions = catalog.positions(draft.tasks)
  order = after.tasks.map(task => positions[task.name] else panic("the draft has every new task"))
  var starts = List<Time>.filled(order.size, 0)
  for line, task in order { starts[task] = after.tasks[line].start }

  old_hash = xxh.xxh64(old_text)
  Patch {
    old_check: u32.wrap(old_hash),
    new_check: new_check(old_hash, new_text),
    edits,
    surprises: Surprises.find(newest, catalog, before.tasks, draft, starts),
    lines: Order.find(catalog, draft.tasks, starts, order),
  }
}

// Returns the new plan.
pub fn apply(old_text: [u8], bytes: [u8]) -> List<u8> fails Refusal {
  claim terminates

  // No plan is returned unless both it and the old one match the patch's checks.
  claim if succeeds {
    patch.decode(bytes) returns changes
      and changes.old_check == u32.wrap(xxh.xxh64(old_text))
      and changes.new_check == u32.wrap(xxh.xxh64(result, xxh.xxh64(old_text)))
  }

  apply_and_inspect(old_text, bytes, (_, _) => {})
}

// What the receiver worked out on the way. `starts` has one for each of the draft's tasks.
pub data Revision { patch: read Patch, before: [Task], draft: read Draft, starts: [Time] }

// Calls `inspect` once the new plan has passed its check.
pub fn apply_and_inspect(old_text: [u8], bytes: [u8], inspect: fn(Catalog, Revision)) -> List<u8>
    fails Refusal {
  if not patch.is_patch(bytes) { fail Refusal.not_a_patch }
  changes = patch.decode(bytes) catch _ { fail Refusal.damaged }
  old_hash = xxh.xxh64(old_text)
  if u32.wrap(old_hash) != changes.old_check { fail Refusal.wrong_plan }

  // No patch is ever made for a plan that can't be read.
  var catalog = Catalog.new()
  before = catalog.read_plan(old_text) catch _ { fail Refusal.wrong_plan }
  texts = changes.edits.texts(before) else fail Refusal.damaged
  format = changes.surprises.format
  draft = changes.edits.draft(edit catalog, before.tasks, texts, format.carries_clock_times)
    else fail Refusal.damaged
  starts = changes.surprises.starts(catalog, before.tasks, draft) else fail Refusal.damaged
  order = changes.lines.arrange(catalog, draft.tasks, starts) else fail Refusal.damaged

  var new_text = copy texts.preamble
  new_text.reserve(old_text.size)
  for task in order { draft.tasks[task].write(starts[task], edit new_text) }
  if new_check(old_hash, new_text) != changes.new_check { fail Refusal.damaged }

  inspect(catalog, Revision { patch: changes, before: before.tasks, draft, starts })
  new_text
}

// The old plan's whole hash is the seed, so a wrong old plan has to get past both checks.
fn new_check(old_hash: u64, new_text: [u8]) -> u32 { u32.wrap(xxh.xxh64(new_text, old_hash)) }
