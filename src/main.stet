// The command line. This is the only module that touches files.
import cli
import file_changes { Snapshot }
import file_details
import io
import system
import ./delta { Refusal }
import ./formats { Format }
import ./report

// The only way that a file changes is that it's replaced whole.
claim never uses files except [files.read, save_or_print, save_if_unchanged, save_if_old_or_new]

// Sends a revised timeline as the few edits that caused it.
type Command =
  | diff(Diff)        // make the patch that turns OLD into NEW
  | apply(Apply)      // rebuild the new plan from OLD and a patch
  | explain(Explain)  // list the edits and corrections in a patch

data Diff {
  old_plan: cli.File,
  new_plan: cli.FileOrDash,  // or - for standard input
  out: cli.File?,            // save the patch here, instead of printing it
  first_format: Bool,        // make a patch that the first builds can apply, even if it's larger
}

data Apply {
  old_plan: cli.File,
  patch: cli.FileOrDash,  // or - for standard input
  out: cli.File?,         // save the new plan here, which may be OLD, instead of printing it
}

data Explain {
  old_plan: cli.File,
  patch: cli.FileOrDash,  // or - for standard input
}

Command is cli.Cli

Diff is cli.Cli {
  old_plan as "OLD", new_plan as "NEW", out as "-o --out PATCH", first_format as "--first-format"
}

Apply is cli.Cli { old_plan as "OLD", patch as "PATCH", out as "-o --out NEW" }
Explain is cli.Cli { old_plan as "OLD", patch as "PATCH" }

table Trouble  | exit_code: u8 {
  bad_input    | 1
  cannot_start | 2
  output_lost  | 3
}

data Failure { trouble: Trouble, message: Text }

fn cannot_start(message: Str) -> Failure { Failure { trouble: :cannot_start, message } }

fn bad_input(message: Str) -> Failure { Failure { trouble: :bad_input, message } }

fn output_lost(error: io.Error) -> Failure { Failure { trouble: :output_lost, message: "{error}" } }

// `is_streamed` means that it was given as `-`, or came from a pipe.
data Input { bytes: List<u8>, is_streamed: Bool }

// Reads standard input if there's no path. Fails if the input is the file that `out` names.
fn read(path: Path?, out: cli.File? = none) -> Input {
  {
    if path is some(file) {
      stat = io.stat(file)  // A named pipe may be gone once it has been read.
      refuse_to_overwrite(stat, out)
      return Input { bytes: io.read(file), is_streamed: stat?.kind is some(:pipe | :socket) }
    }

    redirected = io.open_stdin() else return Input { bytes: io.read_stdin(), is_streamed: true }
    refuse_to_overwrite(redirected.stat(), out)
    Input { bytes: redirected.read_all(), is_streamed: true }
  } catch io.Error(e) {
    fail cannot_start("{e}")
  }
}

fn refuse_to_overwrite(input: io.Stat?, out: cli.File?) {
  (some(source), some(file)) = (input, out) else return
  if io.stat(file.path()) is some(target) and source.is_same_file(target) {
    fail cannot_start("--out would overwrite an input")
  }
}

// Replaces whatever the file holds.
fn save_or_print(out: cli.File?, bytes: [u8]) {
  claim never uses files except [io.save_or_print]

  io.save_or_print(out?.path(), add => add(bytes)) catch e { fail output_lost(e) }
}

// Fails with `changed` unless the file still holds the old plan. Runs that do this take turns.
fn save_if_unchanged(out: cli.File, take old_text: List<u8>, new_text: [u8]) {
  claim never uses files except [Snapshot.replace_if_unchanged]

  Snapshot { bytes: old_text }.replace_if_unchanged(out.path(), new_text)
}

// Fails with `changed` if the file is there, and holds neither plan. It takes turns too.
fn save_if_old_or_new(out: cli.File, old_text: [u8], new_text: [u8]) {
  claim never uses files except [io.update]

  io.update(out.path(), held => {
    if held is some(text) and text != old_text and text != new_text {
      fail io.error(out.path(), :changed)
    }

    copy new_text
  })
}

// What `apply`'s --out is to its old plan.
type Destination =
  | old_plan        // It names the same file.
  | maybe_old_plan  // It's an ordinary file, and the old plan came from a pipe or a descriptor.
  | elsewhere

fn destination(out: cli.File, old_plan: cli.File, is_piped: Bool) -> Destination {
  // Another run may replace the plan at any moment, and a descriptor's file then loses its name.
  // With this asked first, it's either seen to be the output, or else seen to be a descriptor.
  is_old_plan = name_one_file(old_plan, out)
  if (is_piped or is_descriptor(old_plan)) and is_ordinary(out) { return :maybe_old_plan }
  if is_old_plan { :old_plan } else { :elsewhere }
}

// Whether both paths lead to one name of a regular file. The files themselves can't be compared,
// since another run may be replacing them.
fn name_one_file(first: cli.File, second: cli.File) -> Bool {
  {
    io.stat(first.path())?.kind == :file
      and io.stat(second.path())?.kind == :file
      and io.is_within(first.path(), second.path())
  } catch e {
    if e.reason is :denied { return false }  // As for /dev/fd/3, if its file has no name.
    fail cannot_start("{e}")
  }
}

// Whether this is the name of a regular file, or is free to become one.
fn is_ordinary(file: cli.File) -> Bool {
  stat = io.stat(file.path()) catch _ { return true }  // Saving there will say what's wrong.
  stat?.kind is none | some(:file) and not is_descriptor(file)
}

// Whether this is an open descriptor, such as /dev/fd/3, or a link to one, such as /dev/stdin.
fn is_descriptor(file: cli.File) -> Bool {
  {
    if io.stat_no_follow(file.path())?.kind != :link or not io.exists(file.path()) { return false }

    // The limits only let the first link be read. A longer chain shows if its file has no name.
    _ = io.real_path(file.path())
    match file_details.link_target(file.path()).split('/').list() {
      [.., "dev", "stdin" | "stdout" | "stderr"] => true
      [.., "dev", "fd", _] | [.., "proc", _, "fd", _] => true
      else => false
    }
  } catch e {
    // A descriptor is itself a link, which the limits let a program follow but not read.
    if e.reason is :denied | :missing { return true }
    fail cannot_start("{e}")
  }
}

fn run_diff(command: Diff) {
  // What's sent is the patch that `diff` has tried.
  claim before save_or_print(_, bytes) { last delta.diff returned tried and bytes == tried }

  if command.out is none and Terminal.is_terminal(:output) {
    fail cannot_start("a patch isn't text, so save it with --out")
  }

  old_plan = read(command.old_plan.path(), command.out)
  new_plan = read(command.new_plan.path(), command.out)

  // An export that failed looks just like one of a plan with no tasks.
  if new_plan.is_streamed and new_plan.bytes.is_empty() {
    fail cannot_start("{command.new_plan.text()}: the new plan is empty")
  }

  newest: Format = if command.first_format { :first } else { formats.latest }
  patch = delta.diff(old_plan.bytes, new_plan.bytes, newest) catch e {
    (file, line) = match e {
      :old_plan(line) => (command.old_plan.text(), line)
      :new_plan(line) => (command.new_plan.text(), line)
      :has_windows => fail bad_input("the first format can't carry windows")
      :has_clock_times => fail bad_input("the first format can't carry clock times")
    }

    fail bad_input("{file}:{line.number}: {line.mistake.message}")
  }

  save_or_print(command.out, patch)
}

fn run_apply(command: Apply) {
  // A refused patch leaves the station's plan alone.
  claim before io.save_or_print(_, _) { delta.apply returned _ }

  // What's written is the plan that passed the checks.
  claim before save_or_print(_, bytes) { last delta.apply returned checked and bytes == checked }
  claim before save_if_unchanged(_, was, bytes) {
    last delta.apply(old_text: was) returned checked and bytes == checked
  }

  claim before save_if_old_or_new(_, was, bytes) {
    last delta.apply(old_text: was) returned checked and bytes == checked
  }

  // The patch may be slow to arrive, and the plan may move on meanwhile.
  patch = read(command.patch.path(), command.out).bytes
  Input { bytes: old_text, is_streamed } = read(command.old_plan.path())
  new_text = delta.apply(old_text, patch) catch e { fail refused(command.patch, e) }
  out = command.out else return save_or_print(none, new_text)

  // A late patch mustn't replace a newer plan.
  {
    match destination(out, command.old_plan, is_piped: is_streamed) {
      :old_plan => save_if_unchanged(out, old_text, new_text)
      :maybe_old_plan => save_if_old_or_new(out, old_text, new_text)
      :elsewhere => save_or_print(out, new_text)
    }
  } catch io.Error(e) {
    fail if e.reason is :changed { refused(command.patch, :wrong_plan) } else { output_lost(e) }
  }
}

fn run_explain(command: Explain) {
  old_text = read(command.old_plan.path()).bytes
  patch = read(command.patch.path()).bytes
  text = report.explain(old_text, patch) catch e { fail refused(command.patch, e) }
  save_or_print(none, text)
}

fn refused(patch: cli.FileOrDash, refusal: Refusal) -> Failure {
  bad_input("{patch.text()}: {refusal.message}")
}

fn main() -> u8 {
  command = cli.read<Command>("cause") catch e { return cli.report(e) }
  {
    match command {
      :diff(options) => run_diff(options)
      :apply(options) => run_apply(options)
      :explain(options) => run_explain(options)
    }
  } catch failure {
    return io.report(failure.trouble.exit_code, "cause: {system.unquoted_line(failure.message)}")
  }

  0
}
