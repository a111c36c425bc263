#!/usr/bin/env python3
"""Sends revisions of a plan of 200,000 tasks through the built program, and checks each patch's
format and size. An argument gives another number of tasks."""
import bisect
import os
import random
import subprocess
import sys
import time

COUNT = int(sys.argv[1]) if len(sys.argv) > 1 else 200_000
FIRST, SECOND, THIRD, FOURTH, SEVENTH = {0xC5}, {0xC6}, {0xC7}, {0xC8}, {0xCB}
rng = random.Random(1)


def new_task(number):
    leaders = {f"task-{rng.randrange(max(number - 50, 0), number)}" for _ in range(min(number, 2))}
    return f"task-{number}", rng.randrange(5, 90), sorted(leaders), f"crew-{rng.randrange(12)}"


def schedule(tasks, not_before=None):
    """Starts each task as soon as its leaders and its crew member allow."""
    ends, rows = {}, []
    for name, duration, leaders, member in tasks:
        start = max([ends.get(other, 0) for other in leaders + [member]])
        start = max(start, (not_before or {}).get(name, 0))
        ends[name] = ends[member] = start + duration
        links = "".join(f" after:{leader}" for leader in leaders)
        rows.append((start, f"{name} {start} {duration}{links} crew:{member}\n"))
    return rows


def circle(delay):
    """One chain through every task, listed backwards, whose first task follows its last."""
    starts = [(n, 10 * n + delay) for n in reversed(range(COUNT))]
    return [(start, f"t{n} {start} 10 after:t{(n - 1) % COUNT}\n") for n, start in starts]


def with_stray_link(rows):
    """Has an early task follow a late one, and lists the plan backwards."""
    start, line = rows[30]
    stray = (start, line.replace(" crew:", f" after:task-{COUNT - 50} crew:"))
    return list(reversed(rows[:30] + [stray] + rows[31:]))


def with_windows(delay):
    """One crew member's tasks, who sleeps at night. Some wait for one of 10,000 passes."""
    passes = [n * (COUNT // 200 + 101) + n * n % 7 for n in range(10_000)]
    rows, start = [(360, "day 360 840 opens:ana every:1440\n")], 360 + delay
    for n in range(COUNT):
        needs_pass = n % 500 == 499
        while True:
            if not 360 <= start % 1440 <= 1190:
                start += (360 - start) % 1440
            opens = passes[bisect.bisect_left(passes, start - 20)]
            if not needs_pass or opens <= start:
                break
            start = opens
        rows.append((start, f"t{n} {start} 10 crew:ana{' during:comms' * needs_pass}\n"))
        start += 10
    return rows + [(at, f"pass-{at} {at} 30 opens:comms\n") for at in passes]


def with_short_passes(delay):
    """Of 10,000 ever longer passes, only the first and the last have room for the tasks."""
    passes = [(100 * n, f"pass-{n} {100 * n} {n or 9999} opens:comms\n") for n in range(10_000)]
    start = 999_900 if delay else 0
    rows = [(start, f"t{n} {start} 9999 with:first during:comms\n") for n in range(COUNT)]
    return [(delay, f"first {delay} 1\n")] + rows + passes


def with_rival_windows(delay):
    """Two windows take 10,000 turns and only agree at first, so a late task makes 100 jumps."""
    turns = [(20 * n, f"turn-{n} {20 * n} 10 opens:{'ab'[n % 2]}\n") for n in range(1, 10_000)]
    rows = [(delay, f"t{n} {delay} 10 with:first during:a during:b\n") for n in range(COUNT)]
    return [(delay, f"first {delay} 10\n"), (0, "both 0 10 opens:a opens:b\n")] + rows + turns


def on_the_clock(delay):
    """Chains of tasks that all follow the first, and run from day 45 to as late as day 990."""
    starts = [65335 + delay + n % 1000 * 1361 for n in range(COUNT)]
    rows = []
    for n, start in enumerate(starts):
        clock = f"{start // 1440:03}/{start // 60 % 24:02}:{start % 60:02}"
        link = f"after:t{n - 1}" if n % 1000 else "with:t0"
        rows.append((start, f"t{n} {clock} 1361 {link}\n"))
    return rows


def with_ties(delay):
    """Groups of a task, its start markers, two tied milestones and a task that follows those."""
    rows = [(delay, f"t0 {delay} 20\n")]
    for n in range(1, COUNT // 6 + 1):
        start, end = 50 * n - 30 + delay, 50 * n + delay
        rows += [
            (start, f"log{n} {start} 0 crew:ana after:go{n}\n"),
            (start, f"go{n} {start} 0 crew:ana with:eva{n}\n"),
            (start, f"eva{n} {start} 30 crew:ana after:t{n - 1}\n"),
            (end, f"t{n} {end} 20 crew:bo after:set{n}\n"),
            (end, f"ready{n} {end} 0 crew:cy after:eva{n}\n"),
            (end, f"set{n} {end} 0 crew:cy\n"),
        ]
    return rows


def in_one_knot(delay):
    """Every milestone follows the next one in the list, and the last marks a task's start."""
    start = delay + 20
    rows = [(start, f"m{n} {start} 0 crew:di with:m{n + 1}\n") for n in range(COUNT)]
    return with_ties(delay)[:19] + rows + [(start, f"m{COUNT} {start} 9 crew:di after:t0\n")]


def timed(*arguments):
    began = time.monotonic()
    subprocess.run([os.environ["PROGRAM"], *arguments], check=True, timeout=60)
    return f"{arguments[0]} {1000 * (time.monotonic() - began):.0f} ms"


def send(title, old, new, formats, max_bytes):
    for name, rows in ("old", old), ("new", new):
        with open(name, "w") as file:
            file.writelines(line for _, line in rows)

    sent = timed("diff", "old", "new", "-o", "patch")
    received = timed("apply", "old", "patch", "-o", "got")
    subprocess.run(["cmp", "new", "got"], check=True)
    size = os.path.getsize("patch")
    print(f"{title}: {len(set(new) - set(old))} lines changed, {size} bytes, {sent}, {received}")
    with open("patch", "rb") as file:
        byte = file.read(1)[0]
    assert byte in formats, f"didn't expect the format {byte:#x}"
    assert size <= max_bytes, f"expected at most {max_bytes} bytes"


tasks = [new_task(number) for number in range(COUNT)]
planned = schedule(tasks)
delayed = schedule(tasks, {"task-20": planned[20][0] + 500})
repair = ("repair", 900, ["task-25"], "crew-3")
scattered = [(0, line.replace(f" {at} ", f" {rng.randrange(10**6)} ", 1)) for at, line in planned]
rng.shuffle(scattered)

# It's down to chance whether the second format saves one of these corrections.
send("unrelated starts and order", planned, scattered, FIRST | SECOND, 16 * COUNT)

send("one circle", circle(0), circle(7), FIRST, 20)
send("one stray link", with_stray_link(planned), with_stray_link(delayed), SECOND, 20)
send("one added, one removed", planned, schedule(tasks[:30] + [repair] + tasks[31:]), FIRST, 80)
send("one delay, listed by start", sorted(planned), sorted(delayed), FIRST, 16)
send("one delay", planned, delayed, FIRST, 16)
send("one delay, in clock times", on_the_clock(0), on_the_clock(500), FOURTH, 16)
send("one delay, with nights and passes", with_windows(0), with_windows(50_000), THIRD, 16)
send("one delay, past short passes", with_short_passes(0), with_short_passes(1), THIRD, 16)
send("one delay, with rival windows", with_rival_windows(0), with_rival_windows(1), THIRD, 16)

# The first format can push these ties along, but it takes the seventh to pull them back.
send("one delay, with tied milestones", with_ties(0), with_ties(10), FIRST, 12)
send("one pull, with tied milestones", with_ties(10), with_ties(0), SEVENTH, 12)
send("one delay, in one knot", in_one_knot(0), in_one_knot(10), FIRST, 12)
send("one pull, in one knot", in_one_knot(10), in_one_knot(0), SEVENTH, 12)
