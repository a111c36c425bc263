# Notes

## Open questions about the spec
- **What does a plan look like?** SPEC.md gives no format, so README.md defines one: a text file
  with a task on each line.
- **How exact is "exactly the new plan"?** It's taken to mean byte for byte, with the comments, the
  spacing and the order of the lines.
- **When is a task pulled earlier?** Only if it started as soon as its links allowed. A task with
  slack is taken to be where the planners want it.
- **In what order does a crew member do their tasks?** In the order of their starts, and not of
  their lines. Of two that start together the shorter comes first, then the one that the other is
  linked to follow, and then the one that was first before, or is listed first. If the planners had
  another order in mind, each such pair can cost a correction.
- **Should the station limit the size of a new plan?** It doesn't, since rule 1 has no limit and
  earlier builds keep to none. But an added task can copy the one before it, so a valid patch of
  180 KB can stand for a plan of 600 MB. The station needs twice that much memory to check it, even
  if it then refuses it. If it runs out, it keeps its old plan.
- **Is any station still on a build that only reads the first format?** It's assumed that stations
  are upgraded first. One that isn't refuses a patch in the second format, and keeps its plan. The
  ground then has to pass `--first-format`.
- **Do planners keep a broken link's overlap, or mend it?** They're taken to keep it, even if they
  edit the link or its leader's duration. So a task that moves to where its mended link allows costs
  a correction.
- **Do patches have to be proof against forgery?** They aren't. Anyone who has the old plan can make
  one, and a damaged one has about 1 chance in 4 billion of passing its check.
- **Do planners line up their columns?** It's assumed that they seldom do. If they do, each start
  that gains or loses a digit costs about 3 bytes for its padding.

## Rules that must always hold
1. The station gets exactly the new plan, even where the planners broke their own links.
2. A task that lands where the links predict needs no correction, so one delay costs one
   correction, however many tasks it moves.
3. Tasks are added and removed before any time is predicted, so the tasks that this pushes or pulls
   need no correction either.
4. Circular links never cause a hang.
5. A damaged patch, or one made for another plan, never gives the station a wrong plan, or costs it
   the one it has. That holds too when a patch arrives late, or two are applied at once.
6. A patch works between any two builds that know its format byte, and a build reads every earlier
   format. The predictions are a part of the format.

## Other rules
- Tasks are matched by name, so a renamed task is sent as one removed and one added.
- A patch that would give two tasks one name is refused as damaged.
- An added task with no link to go by is predicted to start at 0.
- A link from a task to itself, or to a missing task, is kept in the text and predicts nothing.
- A circle is cut at its links to tasks that started later. One whose tasks all started together is
  cut at the link that closes it. A link that's cut goes by its leader's old start, and can cost a
  correction.
- A task doesn't wait for a milestone that marks its start, which is a task of its crew member that
  takes no time and starts `with` it.
- The first format has neither of those two rules, and takes no notice of links in a crew's order.
  It cuts each circle at the link that closes it.
- Comment lines and blank lines belong to the task above them, and are sent again if they change
  tasks. So is padding that changes, as when a start in an aligned column gains a digit.
- A patch only fits the very bytes that it was made from, so the station mustn't reformat its plan.
- `diff` won't print a patch to a terminal, and `-o` can't name an input, even the file on standard
  input, apart from `apply`'s old plan.
