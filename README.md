# Send Only the Cause

When planners delay one task in a timeline, hundreds of others may move with it. `cause` sends that
revision to a station as a tiny patch. The patch holds only the few edits that started the change.
The station, which has the old plan, works out all that they pushed or pulled along, and ends up
with the new plan, byte for byte.

## An example
This is examples/planned.txt. Each line has a task's name, its start, its duration and its links.

    # Spacewalk day, in minutes after midnight
    wake        360  30 crew:ana crew:bo
    breakfast   390  30 crew:ana crew:bo
    suit-check  420  45 crew:ana
    prebreathe  465  60 crew:ana crew:bo after:suit-check
    spacewalk   535 240 crew:ana crew:bo after:prebreathe+10
    drive-arm   565 120 crew:cy with:spacewalk+30
    repress     775  20 crew:ana crew:bo after:spacewalk
    debrief     810  30 crew:ana crew:cy after:repress
    dinner      960  45 crew:ana crew:bo crew:cy

In examples/revised.txt, `suit-check` is 40 minutes late, which pushes the next five tasks. From the
top of this project, build the program, make a patch and see what it holds:

    stet build -o tmp/cause
    tmp/cause diff examples/planned.txt examples/revised.txt -o tmp/patch
    tmp/cause explain examples/planned.txt tmp/patch

The last command prints:

    corrected suit-check to 460, predicted 420
    6 tasks moved, 1 correction, 13 bytes

A *correction* is a start that the links didn't predict, and so has to be sent. The station rebuilds
the new plan from its old one and those 13 bytes. Here `cmp` prints nothing, since the two match:

    tmp/cause apply examples/planned.txt tmp/patch -o tmp/received.txt
    cmp tmp/received.txt examples/revised.txt

## Plans
A plan has a task on each line, in any order: a name, a start, a duration and any links.

    spacewalk 535 240 crew:ana crew:bo after:prebreathe+10  # a comment

| Link | The task starts no sooner than |
|-|-|
| `after:TASK` or `after:TASK+LAG` | TASK ends, plus the lag |
| `with:TASK` or `with:TASK+LAG` | TASK starts, plus the lag |
| `crew:MEMBER` | that member's previous task ends |

Times are whole numbers in any one unit, with up to 18 digits and no leading zeros. Only a start can
be negative. A name has no spaces, `#`, `+` or commas, and no two tasks have the same one. Links may
be broken or circular, or name a task that isn't there. A task that takes no time is a *milestone*.

### Clock times
Any start may be `DAY/HH:MM`, which means DAY × 1440 + HH × 60 + MM, so this one is 65335:

    spacewalk 045/08:55 240 crew:ana after:prebreathe+10

The day has one to three digits, the hour is 00 to 23, and the minute is 00 to 59. A plan may mix
clock times with plain numbers. Durations, lags and periods stay plain numbers, which are then
minutes. With three digits for every day, moving tasks costs just what it does in plain numbers.
`explain` gives a correction in clock times if the task's new start is one:

    corrected spacewalk to 045/09:35, predicted 045/08:55

### Windows
A window is when a crew member works, or when something such as a ground station can be used.

    day  360 840 opens:ana opens:bo every:1440
    pass  10  30 opens:comms every:92
    call 470  20 crew:ana during:comms

| Word | Meaning |
|-|-|
| `opens:WINDOW` | The window is open from this task's start to its end. Such a task can't have links |
| `every:PERIOD` | The opening recurs after each period, for ever. The period is at least 1 |
| `during:WINDOW` | The task needs that window, as well as any that's named after one of its crew |

A task *fits* if, for each of its windows, it lies wholly within one occurrence of one opening, ends
included. Openings never merge, and a window with none is ignored. A task that doesn't fit is no
mistake.

## Commands
| Command | What it does |
|-|-|
| `cause diff OLD NEW` | It makes the patch that turns OLD into NEW. |
| `cause apply OLD PATCH` | It rebuilds the new plan. |
| `cause explain OLD PATCH` | It lists the patch's edits and corrections. |

The second file can be `-`, for standard input. The exit code is 1 for a mistake in a plan or a
refused patch, 2 for a wrong command or an unreadable file, and 3 if the output couldn't be written.

If the new plan is `-` or any pipe, and has no bytes, the export has probably failed. `diff` then
says that it's empty, writes nothing and exits with 2. A named empty file is still a plan.

### Saving
`diff` and `apply` print their result, or with `-o` save it whole or not at all. So that a late
patch can't replace a newer plan, `apply` goes by what `-o` names:
- If it names the old plan, `apply` only saves if that plan hasn't changed meanwhile.
- If it names an existing ordinary file, and the old plan comes from a pipe or an open descriptor
  such as `/dev/stdin`, `apply` only saves if that file holds exactly the old plan, or already the
  new one.
- Otherwise there's no such guard, so `apply copy patch -o plan` replaces whatever `plan` holds.

When `apply` doesn't save for one of those reasons, it refuses the patch, exits with 1 and leaves
the file alone.

### Stations with older builds
There are eight formats of patch. A build refuses any that's later than its own, and keeps its plan,
so upgrade the stations first. `diff` uses the earliest format that can carry the two plans, unless
a later one saves corrections. For a station that only has the first, pass `--first-format`, which
exits with 1 if either plan has a word about windows or a clock time. NOTES.md lists the formats.

## Limits
These cost corrections or bytes, but the station still gets exactly the new plan:
- Two tasks that start `with:` each other, or a short job that starts `with:` its crew member's
  longer task, can cost a correction each time. So can a milestone in the middle of a task.
- A milestone that marks a task's start is its *start marker*. Another milestone can cost a
  correction if it's listed after such a marker and doesn't follow it.
- Any other circle of links can cost a correction too. One stray link can put most of a plan in a
  circle, and a crew member's order counts as links.
- Two edits to one comment send all that lies between them.
- A change to many lines, such as CRLF endings or a crew member's name, is sent for each line.
- Tasks are matched by name, so a renamed task is sent as one removed and one added.
- Comment lines and blank lines belong to the task above them, and are sent again if they end up
  under another, as a day's heading may.
- If the columns are lined up, each start that gains or loses a digit costs about 3 bytes.
- A day such as `100` doesn't show whether days are padded. So each task that's pulled from
  `100/08:00` to `99/08:00`, or from `10/08:00` to `09/08:00`, costs about 4 bytes. Writing every
  day with three digits avoids that.

These need care:
- A patch only fits the very bytes that it was made from, so the station mustn't reformat its plan.
- A patch carries a 32-bit check of each plan, so a damaged one has about 1 chance in 4 billion of
  passing. The checks don't stop forgery, since anyone who has the old plan can make a patch.
- An export that stops halfway may pass unnoticed, and its patch then removes the tasks that it left
  out.
- Another program's change to a plan, in the instant before `apply` saves over it, can be lost.
- Plans have no size limit, and one delay in a million tasks takes about 600 MB of memory. An added
  task can copy the one before it, so a valid patch of 180 KB can stand for a plan of 600 MB. The
  station needs twice that much memory to check it, even if it then refuses it. If it runs out, it
  keeps its old plan.
- A window should have only a few recurring openings, since each search looks at all of them. With
  10,000, `diff` takes from 3 to 15 s for every 100,000 tasks that have to wait once. One-off
  openings are indexed, so there can be many of those.

## How it works
1. Tasks are removed, edited and added, and any change to the order of a crew member's tasks is
   made.
2. One walk in dependency order predicts each start. A task is pushed once its slack is used up, and
   pulled if it had none. A link that was already broken keeps its overlap. If the planners never
   pull, or keep their slack, the sender notices that *habit* and says so in a few bits.
3. A task with windows waits for the first start that fits them, by their openings' new starts. That
   wait isn't slack, so a task can be pulled back to the evening before. A task doesn't wait if it
   didn't fit in the old plan, or if 100 jumps from one window's next start to another's find no
   fit.
4. A task that lands anywhere else gets a correction, and its followers go by the corrected start.
5. If the plan is listed by start, the receiver sorts the lines itself.

The layout of a patch is at the top of src/patch.stet. src/formats.stet says what each format does,
and src/sender.stet chooses among them.

These sizes and times come from test/large.py. All but the first row are for a million tasks.

| Revision | Lines changed | Patch | `diff` | `apply` |
|-|-:|-:|-:|-:|
| One delay, 1,000 tasks | 961 | 14 bytes | 3 ms | 3 ms |
| One delay, 1,000,000 tasks (70 MB) | 999,961 | 14 bytes | 1.8 s | 0.6 s |
| One delay in clock times, in simpler chains | 1,000,000 | 13 bytes | 1.0 s | 0.3 s |
| One task added and one removed | 999,944 | 63 bytes | 1.9 s | 0.8 s |
| One delay in a circle of all the tasks | 1,000,000 | 15 bytes | 1.7 s | 0.4 s |
| One delay, with a stray link to a late task | 999,961 | 16 bytes | 3.0 s | 1.1 s |
| One delay, among tied milestones | 999,997 | 12 bytes | 2.1 s | 0.5 s |
| One pull, among tied milestones | 999,997 | 12 bytes | 2.3 s | 0.6 s |
| One delay, with nights and 10,000 passes | 1,000,000 | 14 bytes | 1.8 s | 0.6 s |
| One delay, and every task makes 100 jumps | 1,000,001 | 11 bytes | 13 s | 6.0 s |
| Every start and line shuffled | 1,000,000 | 10 MB | 8.8 s | 2.2 s |

## What's proved, and what isn't
`stet prove --thorough` checks the proofs, and `stet test --thorough --scripts` runs the tests.

### Proved
- Making a patch and applying one always come to an end, for any input, circular links and odd
  windows included.
- Reading a plan loses nothing: its opening comments and its tasks, written with their own starts,
  are the same bytes again.
- The reader of clock times accepts every one, as the number that it means, and nothing else. That a
  plan may have one for any start, and nowhere else, is only tested.
- The walk visits each task once, after all the tasks that it follows, apart from any in a circle
  with it.
- If both ends have the same tasks, the receiver arrives at exactly the starts and the order of
  lines that the sender meant, whatever the links and windows.
- Outside a circle, a task that lands where it's predicted has no correction. The prediction goes by
  the new starts of the tasks that it follows and of its windows' openings.
- One habit predicts the whole plan: pushing and pulling, never pulling, or keeping slack. Whichever
  the planners have, there are no more corrections than tasks that depart from it or are in a
  circle.
- A prediction is never before the earliest start that the task's links allow. A link that was
  broken still allows its old overlap, and one that's cut in a circle goes by the old start of the
  task that it follows.
- A task with no windows is predicted to stay if that earliest start didn't move. If it did, the
  task is predicted to move no further, and never the other way.
- A task is predicted inside its windows, unless it was outside them in the old plan or the search
  finds no fit. The search never passes over a start that fits. It only gives up if a window has no
  start left, after 100 jumps, or far past the last time that a plan can hold.
- A task that still fits where it was is predicted to stay, if the first fit that its links allow
  hasn't moved.
- No bytes can crash the decoding of a patch.
- `apply` only writes a plan if both it and the old one match the patch's checks, and `diff` only
  writes a patch that it has tried.

### Where the proofs stop
- The rules on the walk and its predictions take as given which tasks each one follows, and its
  windows, overlaps and old slack. Working those out from the plans is only tested. That includes
  the order of a crew member's tasks, and which tasks were outside their windows.
- What a revision costs in a circle is only tested. Circles are more common than they look, since
  two milestones at the start of a task can make one where the written links have none. In the
  seventh and eighth formats, such a circle's longest task is given all the links into it, and the
  others only follow that one. The proofs take those links as given too.
- The proofs count corrections, and not bytes. Packing a patch into bits, and its size, are only
  tested.
- Apart from the rule on decoding, no proof rules out a crash, and none limits memory.

### Checked on every run
- `diff` applies its own patch, and panics unless the result is exactly the new plan. So the whole
  round trip, from text to bits and back, isn't proved. This is the check that both ends have the
  same tasks after the edits, and that the sender took the right starts and order from the new plan.
- No opening has a link. The proofs about the walk rely on that.

### Only tested
- Any pair of valid plans gets a patch, including ones with broken, circular and dangling links, odd
  windows, or odd names and spacing. An unchanged plan costs no correction.
- This build applies the first patches that were recorded in each format, and makes the same ones.
  So it does for a thousand drawn revisions in each of the first three formats and the seventh
  (src/builds.tests). A revision keeps its earlier patch unless the seventh format saves
  corrections.
- The predictions are compared with those of separate, plain planners. Moving one task costs one
  correction, with broken links and any of the three habits, and at most one more for each simple
  circle that it disturbs. With planners who push and pull and break no link, what's moved by added,
  removed, resized, relinked or reordered tasks costs none. Without circles, both hold with nights
  and passes too. The first also holds with windows that run out or never agree, and when the task
  that moves is an opening.
- With stray links, moving one task costs at most one more correction for each task that starts
  before its leader. Milestones add none to a delay or a pull, if they mark a task's start, follow
  such a marker, or have their order from their links or their lines, apart from the cases under
  Limits. Tasks that tie elsewhere in the plan and don't move add none.
- One delay costs one correction in clock times too, across midnight and among plain numbers. With
  three-digit days, a revision that only moves tasks takes as many bytes as in plain numbers, even
  if comments end up under other tasks.
- `explain` lists a patch's edits and corrections, and counts the tasks that moved.
- Damaged patches and wrong plans never give a wrong result or a crash. That includes drawn patches
  that decode and carry the old plan's check.
- A patch that copies a long task again and again is refused at the first copy that isn't a task or
  repeats another copy's name. If each has a name of its own, the patch takes as much memory as a
  valid one for a plan of that size.
- A crash or a power cut while saving leaves the old plan or the new one.
- Two runs that save over one plan end as if they had taken turns.
- A late patch is refused, whether the old plan is named as the file to save, or comes from a pipe
  or a descriptor. So is an empty new plan from a pipe.
- Patches stay small on plans of 200,000 tasks, where one delay takes at most 20 bytes.
