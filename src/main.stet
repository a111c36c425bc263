// The command line. This is the only module that touches files.
import cli
import file_changes { Snapshot }
import file_details
import io
import system
import ./delta { Refusal }
import ./formats { Format }
import ./report

// The only way that a file changes is that it's replaced whole.
claim never uses files except [files.read, write, revise, bring_up_to_date]

// Sends a revised timeline as the few edits that caused it.
type Command =
  | diff(Diff)        // make the patch that turns OLD into NEW
  | apply(Apply)      // rebuild the new plan from OLD and a patch
  | explain(Explain)  // list the edits and corrections in a patch

data Diff {
  old_plan: cli.File,
  new_plan: cli.FileOrDash,  // or - for standard input
  out: cli.File?,            // save the patch here, instead of printing it
  first_format: Bool,        // make a patch that the first builds can apply, even if it's larger
}

data Apply {
  old_plan: cli.File,
  patch: cli.FileOrDash,  // or - for standard input
  out: cli.File?,         // save the new plan here, which may be OLD, instead of printing it
}

data Explain {
  old_plan: cli.File,
  patch: cli.FileOrDash,  // or - for standard input
}

Command is cli.Cli

Diff is cli.Cli {
  old_plan as "OLD", new_plan as "NEW", out as "-o --out PATCH", first_format as "--first-format"
}

Apply is cli.Cli { old_plan as "OLD", patch as "PATCH", out as "-o --out NEW" }
Explain is cli.Cli { old_plan as "OLD", patch as "PATCH" }

table Trouble  | exit_code: u8 {
  bad_input    | 1
  cannot_start | 2
  output_lost  | 3
}

data Failure { trouble: Trouble, message: Text }

fn cannot_start(message: Str) -> Failure { Failure { trouble: :cannot_start, message } }

// Reads standard input if there's no path. Fails if the input is the file that `out` names.
fn read(path: Path?, out: cli.File? = none) -> List<u8> {
  {
    if path is some(file) {
      refuse_to_overwrite(io.stat(file), out)
      return io.read(file)
    }

    redirected = io.open_stdin() else return io.read_stdin()
    refuse_to_overwrite(redirected.stat(), out)
    redirected.read_all()
  } catch io.Error(e) {
    fail cannot_start("{e}")
  }
}

fn refuse_to_overwrite(input: io.Stat?, out: cli.File?) {
  (some(source), some(file)) = (input, out) else return
  if io.stat(file.path()) is some(target) and source.is_same_file(target) {
    fail cannot_start("--out would overwrite an input")
  }
}

// A file is replaced whole or not at all.
fn write(out: cli.File?, bytes: [u8]) {
  claim never uses files except [io.save_or_print]

  io.save_or_print(out?.path(), add => add(bytes)) catch e {
    fail Failure { trouble: :output_lost, message: "{e}" }
  }
}

// Saves over a plan, unless it has changed since it was read. Runs that do this take turns.
fn revise(plan: cli.File, take old_text: List<u8>, new_text: [u8]) -> Bool {
  claim never uses files except [Snapshot.replace_if_unchanged]

  Snapshot { bytes: old_text }.replace_if_unchanged(plan.path(), new_text) catch e {
    if e.reason is :changed { return false }
    fail Failure { trouble: :output_lost, message: "{e}" }
  }

  true
}

// Saves the new plan, unless the file holds anything but that or the old one. It takes turns too.
fn bring_up_to_date(plan: cli.File, old_text: [u8], new_text: [u8]) -> Bool {
  claim never uses files except [io.update]

  io.update(plan.path(), held => {
    if held is some(text) and text != old_text and text != new_text {
      fail io.error(plan.path(), :changed)
    }

    copy new_text
  }) catch e {
    if e.reason is :changed { return false }
    fail Failure { trouble: :output_lost, message: "{e}" }
  }

  true
}

// Whether both paths lead to one name of a regular file. The files themselves can't be compared,
// since another run may be replacing them.
fn is_same_plan(first: cli.File, second: cli.File) -> Bool {
  (is_file(first) and is_file(second) and io.is_within(first.path(), second.path())) catch e {
    if e.reason is :denied { return false }  // As for /dev/fd/3, if its file has no name.
    fail cannot_start("{e}")
  }
}

fn is_file(file: cli.File) -> Bool { io.stat(file.path())?.kind == :file }

// Ask before reading, since a named pipe may be gone afterwards.
fn is_pipe(file: cli.File) -> Bool {
  stat = io.stat(file.path()) catch e { fail cannot_start("{e}") }
  stat?.kind is some(:pipe | :socket)
}

// Whether this is the name of a regular file, or is free to become one.
fn is_ordinary(file: cli.File) -> Bool {
  stat = io.stat(file.path()) catch _ { return true }  // Saving there will say what's wrong.
  stat?.kind is none | some(:file) and not is_descriptor(file)
}

// Whether this is an open descriptor, such as /dev/fd/3, or a link to one, such as /dev/stdin.
fn is_descriptor(file: cli.File) -> Bool {
  {
    if io.stat_no_follow(file.path())?.kind != :link or not io.exists(file.path()) { return false }

    // The limits only let the first link be read. A longer chain shows if its file has no name.
    _ = io.real_path(file.path())
    match file_details.link_target(file.path()).split('/').list() {
      [.., "dev", "stdin" | "stdout" | "stderr"] => true
      [.., "dev", "fd", _] | [.., "proc", _, "fd", _] => true
      else => false
    }
  } catch e {
    // A descriptor is itself a link, which the limits let a program follow but not read.
    if e.reason is :denied | :missing { return true }
    fail cannot_start("{e}")
  }
}

fn run_diff(command: Diff) {
  // What's sent is the patch that `diff` has tried.
  claim before write(_, bytes) { last delta.diff returned tried and bytes == tried }

  if command.out is none and Terminal.is_terminal(:output) {
    fail cannot_start("a patch isn't text, so save it with --out")
  }

  old_text = read(command.old_plan.path(), command.out)
  is_streamed = if command.new_plan.file() is some(file) { is_pipe(file) } else { true }
  new_text = read(command.new_plan.path(), command.out)

  // An export that failed looks just like one of a plan with no tasks.
  if is_streamed and new_text.is_empty() {
    fail cannot_start("{command.new_plan.text()}: the new plan is empty")
  }

  newest: Format = if command.first_format { :first } else { formats.latest }
  patch = delta.diff(old_text, new_text, newest) catch e {
    (file, line) = match e {
      :old_plan(line) => (command.old_plan.text(), line)
      :new_plan(line) => (command.new_plan.text(), line)
      :has_windows => {
        fail Failure { trouble: :bad_input, message: "the first format can't carry windows" }
      }
      :has_clock_times => {
        fail Failure { trouble: :bad_input, message: "the first format can't carry clock times" }
      }
    }

    fail Failure { trouble: :bad_input, message: "{file}:{line.number}: {line.mistake.message}" }
  }

  write(command.out, patch)
}

fn run_apply(command: Apply) {
  // A refused patch leaves the station's plan alone.
  claim before io.save_or_print(_, _) { delta.apply returned _ }

  // What's written is the plan that passed the checks.
  claim before write(_, bytes) { last delta.apply returned checked and bytes == checked }
  claim before revise(_, was, bytes) {
    last delta.apply(old_text: was) returned checked and bytes == checked
  }

  claim before bring_up_to_date(_, was, bytes) {
    last delta.apply(old_text: was) returned checked and bytes == checked
  }

  // The patch may be slow to arrive, and the plan may move on meanwhile.
  patch = read(command.patch.path(), command.out)
  is_piped = is_pipe(command.old_plan)
  old_text = read(command.old_plan.path())
  new_text = delta.apply(old_text, patch) catch e { fail refused(command.patch, e) }
  out = command.out else return write(none, new_text)

  // A pipe or a descriptor doesn't say which file its plan came from, so it may be this one.
  is_same = is_same_plan(command.old_plan, out)  // Ask first, as the file may lose its name.
  if (is_piped or is_descriptor(command.old_plan)) and is_ordinary(out) {
    if not bring_up_to_date(out, old_text, new_text) { fail refused(command.patch, :wrong_plan) }
  } else if is_same {
    if not revise(out, old_text, new_text) { fail refused(command.patch, :wrong_plan) }
  } else {
    write(out, new_text)
  }
}

fn run_explain(command: Explain) {
  old_text = read(command.old_plan.path())
  patch = read(command.patch.path())
  text = report.explain(old_text, patch) catch e { fail refused(command.patch, e) }
  write(none, text)
}

fn refused(patch: cli.FileOrDash, refusal: Refusal) -> Failure {
  Failure { trouble: :bad_input, message: "{patch.text()}: {refusal.message}" }
}

fn main() -> u8 {
  command = cli.read<Command>("cause") catch e { return cli.report(e) }
  {
    match command {
      :diff(options) => run_diff(options)
      :apply(options) => run_apply(options)
      :explain(options) => run_explain(options)
    }
  } catch failure {
    return io.report(failure.trouble.exit_code, "cause: {system.unquoted_line(failure.message)}")
  }

  0
}
