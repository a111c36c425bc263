# Send Only the Cause

`cause` makes a tiny patch from an old timeline and a revised one. It sends the few edits that
started the change, and the receiver recomputes all that they pushed or pulled along. The result is
the new plan, byte for byte.

    stet build -o tmp/cause
    tmp/cause diff examples/planned.txt examples/revised.txt -o tmp/patch
    tmp/cause apply examples/planned.txt tmp/patch | cmp - examples/revised.txt
    tmp/cause explain examples/planned.txt tmp/patch

The last command prints:

    corrected suit-check to 460, predicted 420
    6 tasks moved, 1 correction, 13 bytes

`diff` and `apply` print their result, or with `-o` save it whole or not at all. `apply` may save
over the old plan, and refuses the patch if that plan changes meanwhile. The second file can be `-`,
for standard input. The exit code is 1 for a mistake in a plan or a refused patch, 2 for a wrong
command or an unreadable file, and 3 if the output couldn't be written.

If the old plan comes from a pipe or an open descriptor, such as `/dev/stdin`, and `-o` names an
existing ordinary file, `apply` only saves if that file holds exactly the old plan, or already the
new one. Otherwise it refuses the patch, exits with 1 and leaves the file alone. Applying from a
named copy has no such guard: `apply copy patch -o plan` replaces whatever `plan` holds.

If the new plan is `-` or any pipe, and has no bytes, `diff` says that it's empty, writes nothing
and exits with 2, since the export has probably failed. A named empty file is still a plan. An
export that stops halfway may pass unnoticed, and its patch then removes the tasks that it left out.

There are eight formats of patch, and a build refuses any that's later than its own. The second does
better with circular links and with milestones, which are tasks that take no time, and `diff` only
uses it when it saves corrections. The third is for when either plan has a word about windows.
The next three are the first three again, for when either plan has a clock time. The seventh, and
the eighth for clock times, do better with a crew member's tasks that start together, and are only
used when they save corrections too. For a station that only has the first, pass `--first-format`,
which exits with 1 for windows or clock times.

## Plans
A plan has a task on each line, in any order: a name, a start, a duration and any links.

    spacewalk 535 240 crew:ana crew:bo after:prebreathe+10  # a comment

| Link | The task starts no sooner than |
|-|-|
| `after:TASK` or `after:TASK+LAG` | TASK ends, plus the lag |
| `with:TASK` or `with:TASK+LAG` | TASK starts, plus the lag |
| `crew:MEMBER` | that member's previous task ends |

Times are whole numbers in any one unit, with up to 18 digits and no leading zeros. Only a start can
be negative. A name has no spaces, `#`, `+` or commas, and no two tasks have the same one. Links may
be broken or circular, or name a task that isn't there.

### Clock times
Any start may be `DAY/HH:MM`, which means DAY × 1440 + HH × 60 + MM, so this one is 65335:

    spacewalk 045/08:55 240 crew:ana after:prebreathe+10

The day has one to three digits, the hour is 00 to 23, and the minute is 00 to 59. A plan may mix
clock times with plain numbers. Durations, lags and periods stay plain numbers, which are then
minutes. With three digits for every day, moving tasks costs just what it does in plain numbers.
`explain` gives a correction in clock times if the task's new start is one:

    corrected spacewalk to 045/09:35, predicted 045/08:55

### Windows
A window is when a crew member works, or when something such as a ground station can be used.

    day  360 840 opens:ana opens:bo every:1440
    pass  10  30 opens:comms every:92
    call 470  20 crew:ana during:comms

| Word | Meaning |
|-|-|
| `opens:WINDOW` | The window is open from this task's start to its end. Such a task can't have links |
| `every:PERIOD` | The opening recurs after each period, for ever. The period is at least 1 |
| `during:WINDOW` | The task needs that window, as well as any that's named after one of its crew |

A task *fits* if, for each of its windows, it lies wholly within one occurrence of one opening, ends
included. Openings never merge, and a window with none is ignored. A task that doesn't fit is no
mistake.

## How it works
1. Tasks are removed, edited and added, and any change to the order of a crew member's tasks is
   made.
2. One walk in dependency order predicts each start. A task is pushed once its slack is used up, and
   pulled if it had none. A link that was already broken keeps its overlap. If the planners never
   pull, or keep their slack, the sender notices and says so in a few bits.
3. A task with windows waits for the first start that fits them, by their openings' new starts. That
   wait isn't slack, so a task can be pulled back to the evening before. A task doesn't wait if it
   didn't fit in the old plan, or if 100 jumps from one window's next start to another's find no
   fit.
4. A task that lands anywhere else gets a correction, and its followers go by the corrected start.
5. If the plan is listed by start, the receiver sorts the lines itself.

A patch carries a 32-bit check of each plan. These catch damage and mix-ups, but not forgery. The
format is at the top of src/patch.stet.

| Revision | Lines changed | Patch | `diff` | `apply` |
|-|-:|-:|-:|-:|
| One delay, 1,000 tasks | 961 | 14 bytes | 3 ms | 3 ms |
| One delay, 1,000,000 tasks (70 MB) | 999,961 | 14 bytes | 1.8 s | 0.6 s |
| One delay in clock times, in simpler chains | 1,000,000 | 13 bytes | 1.0 s | 0.3 s |
| One task added and one removed | 999,944 | 63 bytes | 1.9 s | 0.8 s |
| One delay in a circle of all the tasks | 1,000,000 | 15 bytes | 1.7 s | 0.4 s |
| One delay, with a stray link to a late task | 999,961 | 16 bytes | 3.0 s | 1.1 s |
| One delay, among tied milestones | 999,997 | 12 bytes | 2.1 s | 0.5 s |
| One delay, with nights and 10,000 passes | 1,000,000 | 14 bytes | 1.8 s | 0.6 s |
| One delay, and every task makes 100 jumps | 1,000,001 | 11 bytes | 13 s | 6.0 s |
| Every start and line shuffled | 1,000,000 | 10 MB | 8.8 s | 2.2 s |

These come from test/large.py. One delay in a million tasks takes about 600 MB of memory. One-off
openings are indexed, but each search looks at all of a window's recurring ones.

## What's proved, and what isn't
**Proved**
- Making a patch and applying one always come to an end, for any input, circular links and odd
  windows included.
- Reading a plan loses nothing: its opening comments and its tasks, written with their own starts,
  are the same bytes again.
- The reader of clock times accepts every one, as the number that it means, and nothing else. That a
  plan may have one for any start, and nowhere else, is only tested.
- The walk visits each task once, after all the tasks that it follows, apart from any in a circle
  with it.
- If both ends have the same tasks, the receiver arrives at exactly the starts and the order of
  lines that the sender meant, whatever the links and windows.
- Outside a circle, a task that lands where it's predicted has no correction. The prediction goes by
  the new starts of the tasks that it follows and of its windows' openings.
- One habit predicts the whole plan: pushing and pulling, never pulling, or keeping slack. Whichever
  the planners have, there are no more corrections than tasks that depart from it or are in a
  circle.
- A prediction is never before the earliest start that the task's links allow. A link that was
  broken still allows its old overlap, and one that's cut in a circle goes by the old start of the
  task that it follows.
- A task with no windows is predicted to stay if that earliest start didn't move. If it did, the
  task is predicted to move no further, and never the other way.
- A task is predicted inside its windows, unless it was outside them in the old plan or the search
  finds no fit. The search never passes over a start that fits. It only gives up if a window has no
  start left, after 100 jumps, or far past the last time that a plan can hold (see NOTES.md).
- A task that still fits where it was is predicted to stay, if the first fit that its links allow
  hasn't moved.
- No bytes can crash the decoding of a patch.
- `apply` only writes a plan if both it and the old one match the patch's checks, and `diff` only
  writes a patch that it has tried.

**Where the proofs stop**
- The rules on the walk and its predictions take as given which tasks each one follows, and its
  windows, overlaps and old slack. Working those out from the plans is only tested. That includes
  the order of a crew member's tasks, and which tasks were outside their windows.
- Circles are more common than they look, and what a revision costs in one is only tested. One stray
  link can put most of a plan in a circle. A crew member's order counts as links too, so two
  milestones at the start of a task can make a circle where the written links have none. In the
  seventh and eighth formats, such a circle's longest task is given all the links into it, and the
  others only follow that one. The proofs take those links as given too.
- The proofs count corrections, and not bytes. Packing a patch into bits, and its size, are only
  tested.
- Apart from the rule on decoding, none rules out a crash, and none limits memory.

**Checked on every run**
- `diff` applies its own patch, and panics unless the result is exactly the new plan. So the whole
  round trip, from text to bits and back, isn't proved. This is the check that both ends have the
  same tasks after the edits, and that the sender took the right starts and order from the new plan.
- No opening has a link. The proofs about the walk rely on that.

**Only tested**
- Any pair of valid plans gets a patch, including ones with broken, circular and dangling links, odd
  windows, or odd names and spacing. An unchanged plan costs no correction.
- This build applies each format's first patches, and makes the same ones, for some recorded
  revisions and, in the first three formats and the seventh, a thousand drawn ones
  (src/builds.tests). Those keep their earlier patch unless the seventh format saves corrections.
- Against separate, plain planners: moving one task costs one correction, with broken links and any
  of the three habits, and at most one more for each simple circle that it disturbs. With planners
  who push and pull and break no link, what's moved by added, removed, resized, relinked or
  reordered tasks costs none. Without circles, both hold with nights and passes too. So does the
  first with windows that run out or never agree, and when the task that moves is an opening.
- With stray links, moving one task costs at most one more correction for each task that starts
  before its leader. Milestones add none to a delay or a pull, if they mark a task's start, follow
  such a marker, or have their order from their links or their lines. One that's listed after a
  start marker which it doesn't follow can cost a correction. Tasks that tie elsewhere in the plan
  and don't move add none.
- One delay costs one correction in clock times too, across midnight and among plain numbers. With
  three-digit days, a revision that only moves tasks takes as many bytes as in plain numbers, even
  if comments end up under other tasks.
- What `explain` prints.
- Damaged patches and wrong plans never give a wrong result or a crash. That includes drawn patches
  that decode and carry the old plan's check.
- A patch that copies a long task again and again is refused at the first copy that isn't a task or
  repeats another copy's name. If each has a name of its own, the patch takes as much memory as a
  valid one for a plan of that size (see NOTES.md).
- A crash or a power cut while saving leaves the old plan or the new one.
- Two runs that save over one plan end as if they had taken turns. Another program's change in the
  instant before a save can still be lost.
- A late patch is refused, whether the old plan is named as the file to save, or comes from a pipe
  or a descriptor. So is an empty new plan from a pipe.
- The sizes of patches, on plans of 200,000 tasks.
