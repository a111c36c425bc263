// These tests run the real main on a simulated machine.
import server/scenarios {
  write_file, CommandResult, check_all_or_nothing, check_concurrent, read_file, read_file_bytes,
  run_command, start_command,
}

const planned = "# Day 1\nwake 0 10 crew:ana\neat 10 20 crew:ana\ncall 35 5 after:eat+5\n"
const revised = "# Day 1\nwake 7 10 crew:ana\neat 17 20 crew:ana\ncall 42 5 after:eat+5\n"
const extended = revised + "nap 47 9 after:call\n"

const bad_start = "expected a start: a whole number of up to 18 digits, with no leading zero, "
  + "or a clock time, DAY/HH:MM, from 0/00:00 to 999/23:59"

// The scene starts with the plans, and the patch from the old one to the new.
fn with_tool(scene: fn()) {
  files = [("old", planned), ("new", revised), ("newer", extended), ("typo", "a 0 1\nb 8:30 1\n")]
  scenarios.run(main, autostart: false, files: files.map(x => (x.0, x.1.bytes)), () => {
    expect run_command("diff old new -o patch") == CommandResult {}
    scene()
  })
}

fn failed(exit_code: Int, message: Str) -> CommandResult {
  CommandResult { exit_code, stderr: "cause: {message}\n" }
}

test "a patch rebuilds the new plan, printed or saved" with scenarios {
  with_tool(() => {
    expect run_command("apply old patch") == CommandResult { stdout: revised }
    expect run_command("apply old patch -o old") == CommandResult {}
    expect read_file("old") == revised
  })
}

test "explain names the cause" with scenarios {
  with_tool(() => {
    expect run_command("explain old patch") == CommandResult {
      stdout: "corrected wake to 7, predicted 0\n3 tasks moved, 1 correction, 12 bytes\n",
    }

    expect run_command("explain old new") == failed(1, "new: this isn't a patch")
  })
}

// Vent's link to seal closes two circles.
fn venting(start: Int) -> Text {
  "vent {start} 10 after:seal\npurge {start + 10} 5 after:vent\ncheck {start + 10} 5 after:vent\n"
    + "seal {start + 15} 5 after:purge after:check\n"
}

test "--first-format makes a patch for the first builds, at the cost of corrections"
    with scenarios {
  (option, byte, explanation) = each(
    ("", 0xc6, "corrected vent to 7, predicted 0\n4 tasks moved, 1 correction, 12 bytes\n"),
    (
      "--first-format",
      0xc5,
      "corrected purge to 17, predicted 10\ncorrected check to 17, predicted 10\n"
        + "4 tasks moved, 2 corrections, 13 bytes\n",
    ),
  )

  with_tool(() => {
    write_file("old", venting(0))
    write_file("new", venting(7))
    expect run_command("diff old new -o patch {option}") == CommandResult {}
    expect read_file_bytes("patch") is some(bytes) and bytes[0] == byte
    expect run_command("explain old patch") == CommandResult { stdout: explanation }
    expect run_command("apply old patch").stdout == read_file("new")
  })
}

test "a removed task and an added one cost no correction" with scenarios {
  with_tool(() => {
    before = "wake 0 10 crew:ana\njog 10 20 crew:ana\neat 30 15 crew:ana\ncall 45 5 after:eat\n"
    after = "wake 0 10 crew:ana\neat 10 15 crew:ana\ncall 25 5 after:eat\nlog 30 5 after:call\n"
    write_file("old", before)
    write_file("new", after)
    expect run_command("diff old new -o patch") == CommandResult {}
    expect run_command("explain old patch") == CommandResult {
      stdout: "removed jog\nadded log\n2 tasks moved, 0 corrections, 32 bytes\n",
    }

    expect run_command("apply new patch")
      == failed(1, "patch: the patch was made for another plan, or is damaged")
    expect run_command("diff old new -o old") == failed(2, "--out would overwrite an input")
    expect read_file("old") == before
  })
}

test "--first-format can't carry windows or clock times, and writes nothing" with scenarios {
  (text, what) =
    each(("call 470 20 during:comms\n", "windows"), ("call 0/07:50 20\n", "clock times"))
  with_tool(() => {
    write_file("old", text)
    write_file("new", "call 480 20\n")
    earlier_patch = read_file_bytes("patch")
    for line in ["old new", "new old", "old new -o patch", "old new -o out"] {
      expect run_command("diff {line} --first-format")
        == failed(1, "the first format can't carry {what}")
    }

    expect read_file_bytes("patch") == earlier_patch and read_file("out") is none
  })
}

test "a mistake in an opening is reported by its line" with scenarios {
  (ending, message) = each(
    (
      "day 360 840 opens:ana every:1440\npass 10 30 opens:comms after:reboost\n",
      "a task with opens: can't have after:, with:, crew: or during:",
    ),
    (
      "pass 10 30 every:92 opens:comms\nday 360 840 opens:ana every:0\n",
      "expected a period: a number from 1, of up to 18 digits, with no sign or leading zero",
    ),
  )

  with_tool(() => {
    write_file("old", "reboost 0 10\n")
    write_file("new", "reboost 0 10\n{ending}")
    expect run_command("diff old new -o patch") == failed(1, "new:3: {message}")
  })
}

test "a mistake in a plan with clock times is reported by its line" with scenarios {
  wake = "wake 045/06:00 30\n"
  (old_text, new_text, message) = each(
    (wake, wake + "sleep 045/23:59 480\nsnack 045/24:00 10\n", "new:3: {bad_start}"),
    (wake + "wash 045/6:30 15\n", wake, "old:2: {bad_start}"),
    (
      wake,
      wake + "wash 045/06:30 000/00:15\n",
      "new:2: expected a duration: a number of up to 18 digits, with no sign or leading zero",
    ),
  )

  with_tool(() => {
    write_file("old", old_text)
    write_file("new", new_text)
    expect run_command("diff old new -o patch") == failed(1, message)
  })
}

test "the second input can be standard input" with scenarios {
  with_tool(() => {
    expect run_command("diff old - -o piped", input: revised) == CommandResult {}
    patch = read_file_bytes("piped") else panic("the patch was saved")
    expect run_command("apply old -", input: patch) == CommandResult { stdout: revised }
  })
}

test "an empty new plan is refused on standard input, but not in a file" with scenarios {
  with_tool(() => {
    expect run_command("diff old - -o out", input: "") == failed(2, "-: the new plan is empty")
    expect read_file("out") is none

    write_file("new", "")
    expect run_command("diff old new -o out") == CommandResult {}
    expect run_command("apply old out") == CommandResult {}
  })
}

test "bad input exits with 1, and saves nothing" with scenarios {
  with_tool(() => {
    mistake = "typo:2: {bad_start}"
    expect run_command("diff old typo -o out") == failed(1, mistake)
    expect run_command("diff typo new -o out") == failed(1, mistake)
    expect run_command("apply old new -o old") == failed(1, "new: this isn't a patch")
    expect run_command("apply old - -o old", input: [0xc5, 1])
      == failed(1, "-: the patch is damaged")
    expect run_command("apply new patch -o old")
      == failed(1, "patch: the patch was made for another plan, or is damaged")
    expect read_file("old") == planned and read_file("out") is none
  })
}

test "a command that can't start exits with 2" with scenarios {
  with_tool(() => {
    expect run_command("apply old x") == failed(2, "\"x\": no such file or folder")
    for line in ["diff old new -o old", "diff old new -o ./new", "apply old patch -o patch"] {
      expect run_command(line) == failed(2, "--out would overwrite an input")
    }

    expect run_command("diff old").exit_code == 2
    expect run_command("diff old new", has_terminal: true).exit_code == 2
  })
}

test "output that can't be saved exits with 3" with scenarios {
  with_tool(() => {
    expect run_command("apply old patch -o nowhere/new").exit_code == 3
  })
}

test "whatever fails, the station has the old plan or the new one" with scenarios {
  with_tool(() => check_all_or_nothing("apply old patch -o old"))
}

test "a patch that arrives after the plan has moved on is refused" with scenarios {
  with_tool(() => {
    expect run_command("diff old newer -o leap") == CommandResult {}
    waiting = start_command("apply old - -o old")
    expect waiting.wait_for_exit(1s) is none
    expect run_command("apply old leap -o old") == CommandResult {}

    waiting.type_bytes(read_file_bytes("patch") else panic("the patch was saved"))
    waiting.close_input()
    expect waiting.wait_for_exit(1m) == 1
    expect read_file("old") == extended
  })
}

// The second patch is the same one, a rival for the same plan, or the one that follows it.
test "two runs that revise one plan end as if they had taken turns" with scenarios {
  out = each("old", "./old")
  plans = each("old new", "old newer", "new newer")
  with_tool(() => {
    expect run_command("diff {plans} -o second") == CommandResult {}
    check_concurrent("apply old patch -o {out}", "apply old second -o old")
  })
}

test "a reader that goes away ends the tool with 141" with scenarios {
  with_tool(() => {
    process = start_command("apply old patch")
    process.close_output()
    expect process.wait_for_exit(1m) == 141
  })
}
