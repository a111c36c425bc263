// Says in words what a patch holds, so that a planner can see what it's paying for.
import printf
import ./delta { Refusal, Revision }
import ./links { Crew }
import ./notation { Notation }
import ./plan { Catalog, Name }

pub fn explain(old_text: [u8], bytes: [u8]) -> Text fails Refusal {
  var text = ""
  _ = delta.apply_and_inspect(old_text, bytes, (catalog, revision) => {
    text = describe_edits(catalog, revision) + describe_surprises(catalog, revision)
    text.add(summary(revision, bytes.size))
  })

  text
}

fn describe_edits(catalog: Catalog, revision: Revision) -> Text {
  edits = revision.patch.edits
  var text = if edits.preamble is none { "" } else { "edited the opening comments\n" }
  for task in edits.removed {
    text.add("removed {shown(catalog, revision.before[task].name)}\n")
  }

  for change in edits.reworded {
    text.add("edited {shown(catalog, revision.before[change.task].name)}\n")
  }

  for task in revision.draft.tasks[revision.draft.origins.size..] {
    text.add("added {shown(catalog, task.name)}\n")
  }

  text
}

fn describe_surprises(catalog: Catalog, revision: Revision) -> Text {
  surprises = revision.patch.surprises
  members = Crew.of(catalog, revision.draft.tasks).members
  var text = ""
  for change in surprises.queues {
    count = change.moves.sum(move => Int(move.count)).with_noun("task", "tasks")
    text.add("placed {count} in the order for {shown(catalog, members.key_at(change.member))}\n")
  }

  for correction in surprises.corrections {
    task = revision.draft.tasks[correction.task]
    start = revision.starts[correction.task]
    notation: Notation = if task.notation.uses_clock(start) { :three_digit_day } else { :plain }
    (actual, predicted) = (notation.text(start), notation.text(start - correction.amount))
    text.add("corrected {shown(catalog, task.name)} to {actual}, predicted {predicted}\n")
  }

  count = revision.patch.lines.moves.sum(move => Int(move.count))
  if count > 0 {
    text.add("placed {count.with_noun("line", "lines")} in the file\n")
  }

  text
}

fn summary(revision: Revision, patch_size: Int) -> Text {
  var moved = 0
  for task, origin in revision.draft.origins {
    moved += Int(revision.starts[task] != revision.before[origin].start)
  }

  corrections = revision.patch.surprises.corrections.size.with_noun("correction", "corrections")
  "{moved.with_noun("task", "tasks")} moved, {corrections}, {patch_size} bytes\n"
}

// A name may hold any bytes, and these are going to a terminal.
fn shown(catalog: Catalog, name: Name) -> Text {
  printf.replace_control_chars(catalog.spelling(name).utf8_lossy())
}
