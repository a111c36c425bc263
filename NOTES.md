# Notes

## Open questions about the spec
None.

## Rules that must always hold
1. The station gets exactly the new plan, even where the planners broke their own links.
2. A task that lands where its links and windows predict needs no correction. So one delay costs one
   correction, however many tasks it moves and however many nights and passes they wait for, and an
   unchanged plan costs none. That holds in clock times too, across midnight as well. It holds
   among tied milestones, however many there are, and unrelated tasks that don't move add none.
3. Tasks are added and removed before any time is predicted, so the tasks that this pushes or pulls
   need no correction either.
4. Circular links never cause a hang. No windows, however odd, cause one either, or keep the station
   from getting exactly the new plan.
5. A damaged patch, or one made for another plan, never gives the station a wrong plan, or costs it
   the one it has. That holds too when a patch arrives late, or two are applied at once, even if the
   old plan comes from a pipe or a descriptor, though not if it's a named copy.
6. A patch works between any two builds that know its format byte, and a build reads every earlier
   format. It refuses a later one, and keeps its plan. The predictions are a part of the format.
7. A task is never predicted outside its windows, unless it was outside them before or the search
   finds no fit.
8. Where every start is a clock time with a three-digit day, a revision that only moves tasks takes
   no more bytes than it does in plain numbers.
9. Clock times cost nothing, in bytes or in time, to plans that have none.

## Other rules
### Plans
- A plan is a text file with a task on each line, as README.md defines it. "Exactly the new plan"
  means byte for byte, with the comments, the spacing and the order of the lines.
- Plans have no size limit. An added task can copy the one before it, so a valid patch of 180 KB can
  stand for a plan of 600 MB. The station needs twice that much memory to check it, even if it then
  refuses it. If it runs out, it keeps its old plan.
- Tasks are matched by name, so a renamed task is sent as one removed and one added.
- Comment lines and blank lines belong to the task above them, and are sent again if they change
  tasks. So is padding that changes. Planners seldom line up their columns, and if they do, each
  start that gains or loses a digit costs about 3 bytes.

### Clock times
- A start may be `DAY/HH:MM`, which means DAY × 1440 + HH × 60 + MM. The day has one to three
  digits, the hour is 00 to 23, the minute is 00 to 59, and there's no sign. Any other start that
  isn't a plain number is a mistake, whose message gives both ways to write one.
- Any task may have one, even an opening, and a plan may mix them with plain numbers. Durations,
  lags and periods are plain numbers. Links, windows and predictions go by what a start means.
- A task that moves is expected to keep its way of writing its start: as a plain number, or as a
  clock time whose day is padded as it was, until it leaves days 0 to 999 and is a plain number. Any
  other way is an edit, of about 4 bytes.
- Planners seldom write days with fewer than three digits. `100/08:00` doesn't show whether days are
  padded, so each task that's pulled from there to `99/08:00` costs about 4 bytes, and so does one
  from `10/08:00` to `09/08:00`. Neither costs a correction.
- If a corrected task's new start is a clock time, `explain` gives both of its times as clock times,
  with three digits for the day. A prediction before `000/00:00` or after `999/23:59` is a plain
  number.

### Predictions
- A task is only pulled earlier if it started as soon as its links and windows allowed. One with
  slack is where the planners want it.
- A crew member does their tasks in the order of their starts, and not of their lines. Of two that
  start together the shorter comes first, then the one that the other is linked to follow, and then
  the one that was first before, or is listed first. If the planners had another order in mind, each
  such pair can cost a correction.
- In the seventh format, a link from any other task leaves that order alone, unless the lines and
  the links make a circle. There, a task that's listed above one that it follows waits for its turn,
  and those between go ahead of it.
- A broken link keeps its overlap, even if the link or its leader's duration is edited. So a task
  that moves to where its mended link allows costs a correction.
- An added task with no link to go by is predicted to start at 0, or at its first fit from then on.
- A link from a task to itself, or to a missing task, is kept in the text and predicts nothing.
- A circle is cut at its links to tasks that started later. One whose tasks all started together is
  cut at the link that closes it. A link that's cut goes by its leader's old start, and can cost a
  correction.
- A task doesn't wait for a milestone that marks its start, which is a task of its crew member that
  takes no time and starts `with` it.
- The first format has neither of those two rules, and takes no notice of links in a crew's order.
  It cuts each circle at the link that closes it.
- In the seventh format, a circle of tasks that start together is a *knot*, and isn't cut. Its
  longest task, or the first listed of those, goes by all the links into it, and by its own windows
  alone. The others just start with that one, so one that waits for another window can cost a
  correction.

### Windows
- A task with `opens:WINDOW` is an opening of that window, from its start to its end, and with
  `every:PERIOD` it recurs for ever. Otherwise it's an ordinary task, and links to it go by its
  first occurrence.
- A task's windows are those that it names by `during:`, and those named after its crew members. One
  with no opening is ignored.
- A task fits if, for each of its windows, it lies within one occurrence of one opening, ends
  included. Openings never merge. A task that doesn't fit is no mistake.
- These are mistakes: an opening with any link, even `crew:` or `during:`; `every:` twice, or
  without `opens:`; a period that's 0 or isn't written like a duration; and a window's name that no
  crew member could have.
- To fit a time, the search jumps to the latest of the first starts that each window allows from
  then on, until the task fits. If a window has no such start, or the task doesn't fit after 100
  jumps, the time is kept.
- A start past about 6 × 10^18, six times the latest that a plan can hold, counts as no start, since
  a correction has to fit in 64 bits.
- A window is expected to have only a few recurring openings. Each search looks at all of them, so
  with 10,000, `diff` takes about 3 s for every 100,000 tasks that have to wait once.
- The earliest start that a task's links allow is fitted, in each plan by that plan's windows and
  duration. The habit's prediction is then fitted too. New windows go by their openings' new starts.
- A task that didn't fit in the old plan is predicted as if it had no windows in either plan.
- Windows never make a circle.

### Patches
- If either plan has `opens:`, `every:` or `during:`, the patch has the third format's predictions,
  which treat circles and milestones as the second's do, or else the seventh's.
  `diff --first-format` then exits with 1.
- In the third format, a crew member's tied tasks keep their old order, whatever their links, if
  that saves corrections, or costs none and no task was edited.
- If either plan has a clock time, the patch is in the fourth, fifth, sixth or eighth format. These
  predict as the first three and the seventh do, and are chosen in the same way.
  `diff --first-format` then exits with 1, since the earlier builds can't read such a plan.
- The seventh format, or the eighth if either plan has a clock time, is only used if it saves
  corrections. It's only tried if either plan has a milestone, or the old one gives a crew member
  two tasks with the same start and duration. Tied tasks always keep their old order in it.
- Stations are upgraded first.
- Patches aren't proof against forgery. Anyone who has the old plan can make one, and a damaged one
  has about 1 chance in 4 billion of passing its check.
- A patch that would give two tasks one name is refused as damaged.
- A patch only fits the very bytes that it was made from, so the station mustn't reformat its plan.
- `diff` won't print a patch to a terminal, and `-o` can't name an input, even the file on standard
  input, apart from `apply`'s old plan.
- A link to a descriptor counts as one. A link to such a link only does if it leads to a pipe or to
  a file that has lost its name, and otherwise counts as that file's name.
- An empty new plan that's given as a descriptor of a file, and not of a pipe, is still a plan.
- An `-o` that's itself a descriptor, such as `/dev/stdout`, names no ordinary file, and is written
  without a look at what it holds.
