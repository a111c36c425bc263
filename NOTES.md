# Notes

## Open questions about the spec
None.

## Rules that must always hold
1. The station gets exactly the new plan, even where the planners broke their own links. No circular
   links and no windows, however odd, prevent that or cause a hang.
2. A task that lands where its links and windows predict needs no correction. So an unchanged plan
   costs none, and one delay costs one, however many tasks it moves and however many nights and
   passes they wait for. That holds in clock times, across midnight and among any number of tied
   milestones, and unrelated tasks that don't move add none.
3. Tasks are added and removed before any time is predicted, so the tasks that this pushes or pulls
   need no correction either.
4. A task is never predicted outside its windows, unless it was outside them before or the search
   finds no fit.
5. A damaged patch, or one made for another plan, never gives the station a wrong plan, or costs it
   the one it has. That holds too when a patch arrives late, or two are applied at once, even if the
   old plan comes from a pipe or a descriptor, though not if it's a named copy.
6. A patch works between any two builds that know its format byte, and a build reads every earlier
   format. It refuses a later one, and keeps its plan. The predictions are a part of the format.
7. Clock times cost nothing, in bytes or in time, to plans that have none. Where every start is one
   with a three-digit day, a revision that only moves tasks takes no more bytes than it does in
   plain numbers.

## Other rules
These are the ones that neither SPEC.md nor README.md gives.

### Plans
- A start that's neither a plain number nor a clock time is a mistake, whose message gives both ways
  to write one. A clock time has no sign.
- These are mistakes too: `every:` twice, or without `opens:`; a period that isn't written like a
  duration; `during:` on an opening; and a window's name that no crew member could have.
- A task that moves is expected to keep its way of writing its start: as a plain number, or as a
  clock time whose day is padded as it was, until it leaves days 0 to 999 and is a plain number. Any
  other way is an edit of about 4 bytes, and not a correction.

### Predictions in every format
- A crew member does their tasks in the order of their starts, and not of their lines. Of two that
  start together, the shorter comes first. Two that are also as long as each other are a *tie*,
  which the format settles. If the planners had another order in mind, each such pair can cost a
  correction.
- A broken link keeps its overlap even if the link or its leader's duration is edited. So a task
  that moves to where its mended link allows costs a correction.
- An added task with no link to go by is predicted to start at 0, or at its first fit from then on.
- A link from a task to itself, or to a missing task, predicts nothing.

### Windows
- An opening is otherwise an ordinary task, and links to it go by its first occurrence. Windows
  never make a circle.
- To fit a time, the search jumps to the latest of the first starts that each window allows from
  then on, until the task fits. If a window has no such start, the time is kept. A start past about
  6 × 10^18, six times the latest that a plan can hold, counts as none, since a correction has to
  fit in 64 bits.
- The earliest start that a task's links allow is fitted, in each plan by that plan's windows and
  duration. The habit's prediction is then fitted too. A task that didn't fit in the old plan is
  predicted as if it had no windows in either plan.

### Formats
A format has one of three predictors. A plan has windows if it has `opens:`, `every:` or `during:`.

| Predictor | Carries neither | Windows | Clock times | Both |
|-|-|-|-|-|
| `basic` | first, 0xc5 | | fourth, 0xc8 | |
| `for_circles` | second, 0xc6 | third, 0xc7 | fifth, 0xc9 | sixth, 0xca |
| `for_ties` | seventh, 0xcb | seventh, 0xcb | eighth, 0xcc | eighth, 0xcc |

- `basic` keeps a tie in its old order, which begins as that of the lines, and cuts each circle at
  the link that closes it.
- `for_circles` puts first the task of a tie that the other is linked to follow, and else the one
  that was first before, or is listed first. A link from another task that starts with them can
  swap them too. With windows, ties keep their old order instead, if that saves corrections, or
  costs none and no task was edited. A task doesn't wait for its own start marker, which is a
  milestone of its crew member that starts `with:` it. A circle is cut at its links to tasks that
  started later, or at the link that closes it if all its tasks started together.
- `for_ties` differs from `for_circles` in two ways. A tie always keeps its old order, which is that
  of the lines unless they make a circle with the links. There, a task that's listed above one that
  it follows waits for its turn, and those between go ahead of it. And a circle of tasks that start
  together is a *knot*, which isn't cut. Its longest task, or the first listed of those, goes by all
  the links into it, and by its own windows alone. The others just start with that one, so one that
  waits for another window can cost a correction.
- `for_ties` is only tried if either plan has a milestone, or the old one has a tie.

### Commands
- `explain` gives clock times with three digits for the day. A prediction before `000/00:00` or
  after `999/23:59` is a plain number.
- A patch that would give two tasks one name is refused as damaged.
- `diff` won't print a patch to a terminal, and `-o` can't name an input, even the file on standard
  input, apart from `apply`'s old plan.
- A descriptor, such as `/dev/stdout`, isn't an ordinary file, so an `-o` that's one is written
  without a look at what it holds. Nor is a file's descriptor a pipe, so it may give an empty new
  plan.
- A link to a descriptor counts as one. A link to such a link only does if it leads to a pipe or to
  a file that has lost its name, and otherwise counts as that file's name.
