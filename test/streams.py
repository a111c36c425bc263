#!/usr/bin/env python3
"""Gives the built program its plans in every way that a shell can, and checks that none loses a
plan. The simulated machine of src/main.tests has no pipes or descriptors."""
import itertools
import os
import pathlib
import subprocess
import sys
import time

OLD, NEW, NEWER = "wake 0 10\n", "wake 7 10\n", "wake 9 10\n"

# In each, the word after COMMAND is an operand that gives the bytes of the file `source`.
NAMES = [
    "COMMAND source",
    "ln -sf source link; COMMAND link",
    "ln -sf source link; ln -sf link far; COMMAND far",
    "COMMAND source < source",
    "mkdir -p fd; cp source fd/3; COMMAND fd/3",
]
PIPES = [
    "cat source | COMMAND /dev/stdin",
    "COMMAND <(cat<source)",
    "ln -sf /dev/stdin link; ln -sf link far; cat source | COMMAND far",
    "mkfifo fifo; { timeout 60 sh -c 'exec 4> fifo; rm fifo; cat source >&4' & }; COMMAND fifo",
]
DESCRIPTORS = [
    "COMMAND /dev/stdin < source",
    "COMMAND /dev/./stdin < source",
    "COMMAND /dev/fd/3 3< source",
    "COMMAND /dev/fd/3 3<> source",
    "COMMAND /proc/self/fd/3 3< source",
    "exec 3< source; rm source; COMMAND /dev/fd/3",
    "ln -sf /dev/stdin link; COMMAND link < source",
    "ln -sf /dev/fd/3 link; COMMAND link 3< source",
    "ln -sfn /dev/fd fds; COMMAND fds/3 3< source",
    "ln -sf /dev/fd/3 link; ln -sf link far; exec 3< source; rm source; COMMAND far",
]
failures = []


def put(name, text):
    pathlib.Path(name).unlink(missing_ok=True)
    if text is not None:
        pathlib.Path(name).write_text(text)


def held(name):
    return pathlib.Path(name).read_text("latin-1") if os.path.exists(name) else None


def run(way, command, source):
    """Runs a command with that way's operand in place of its @."""
    put("source", source)
    before, after = way.split("COMMAND ")
    operand, _, redirection = after.partition(" ")
    line = f'{before}"$PROGRAM" {command.replace("@", operand)} {redirection}'
    return subprocess.run(["bash", "-c", line], capture_output=True, encoding="latin-1", timeout=60)


def check(case, got, wanted):
    if got != wanted:
        failures.append(f"{case}: got {got}, expected {wanted}")


def make_patch(name, new):
    put("old", OLD)
    put("new", new)
    subprocess.run([os.environ["PROGRAM"], "diff", "old", "new", "-o", name], check=True)


def only_the_old_plan_or_the_new_one_is_saved_over():
    refusal = "cause: late: the patch was made for another plan, or is damaged\n"
    os.symlink("plan", "current")
    ways, plans = NAMES + PIPES + DESCRIPTORS, [None, OLD, NEW, NEWER, "", OLD + "\n", OLD[:-1]]
    for way, plan, out in itertools.product(ways, plans, ["plan", "current"]):
        put("plan", plan)
        result = run(way, f"apply @ late -o {out}", OLD)
        is_saved = way in NAMES or plan in [None, OLD, NEW]
        check(
            f"apply by `{way}` to {out}, which holds {plan!r}",
            (result.returncode, held("plan"), result.stderr),
            (0, NEW, "") if is_saved else (1, plan, refusal),
        )


def an_output_that_names_no_ordinary_file_is_written():
    for way in PIPES + DESCRIPTORS:
        result = run(way, "apply @ late -o /dev/stdout", OLD)
        check(f"apply by `{way}` to a pipe", (result.returncode, result.stdout), (0, NEW))
        for out in ["/dev/stdout > got", "/dev/fd/5 5> got"]:
            result = run(way, f"apply @ late -o {out}", OLD)
            check(f"apply by `{way}` to {out}", (result.returncode, held("got")), (0, NEW))


def of_rival_patches_at_once_just_one_is_saved():
    rivals = [f"wake {start} 10\n" for start in range(1, 5)]
    for number, rival in enumerate(rivals):
        make_patch(f"rival{number}", rival)

    for plan in [OLD, None] * 25:
        put("plan", plan)
        runs = []
        for number in range(len(rivals)):
            command = [os.environ["PROGRAM"], "apply", "/dev/stdin", f"rival{number}", "-o", "plan"]
            runs.append(subprocess.Popen(command, stdin=subprocess.PIPE, stderr=subprocess.DEVNULL))
            runs[-1].stdin.write(OLD.encode())

        # They all wait for the end of the old plan, and so set off together.
        time.sleep(0.02)
        for each in runs:
            each.stdin.close()

        codes = [each.wait(60) for each in runs]
        check(f"rivals for {plan!r}", codes, [int(rival != held("plan")) for rival in rivals])
        check(f"rivals for {plan!r}, saved", held("plan") in rivals, True)


def an_empty_plan_is_only_sent_from_a_file():
    streams = PIPES + ["cat source | COMMAND -", "COMMAND - < source"]
    files = NAMES + DESCRIPTORS
    for way, new, patch in itertools.product(streams + files, ["", "\n", NEW], [None, "earlier"]):
        put("patch", patch)
        result = run(way, "diff old @ -o patch", new)
        case = f"diff by `{way}` to {new!r}"
        if way in streams and new == "":
            says_so = "the new plan is empty" in result.stderr
            check(case, (result.returncode, says_so, held("patch")), (2, True, patch))
        else:
            rebuilt = run(NAMES[0], "apply @ patch", OLD).stdout
            check(case, (result.returncode, rebuilt), (0, new))

    # Reading the old plan uses up the pipe.
    for new in ["-", "/dev/stdin"]:
        result = run(PIPES[0], f"diff @ {new}", OLD)
        check(f"diff /dev/stdin {new}", (result.returncode, result.stdout), (2, ""))


make_patch("late", NEW)
only_the_old_plan_or_the_new_one_is_saved_over()
an_output_that_names_no_ordinary_file_is_written()
of_rival_patches_at_once_just_one_is_saved()
an_empty_plan_is_only_sent_from_a_file()
if failures:
    sys.exit("\n".join(failures[:10] + [f"{len(failures)} cases failed"]))
