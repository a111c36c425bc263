# Notes

## Open questions about the spec
- **What does a plan look like?** SPEC.md gives no format, so README.md defines one: a text file
  with a task on each line.
- **How exact is "exactly the new plan"?** It's taken to mean byte for byte, with the comments, the
  spacing and the order of the lines.
- **When is a task pulled earlier?** Only if it started as soon as its links allowed. A task with
  slack is taken to be where the planners want it.
- **In what order does a crew member do their tasks?** In the order of their starts, and not of
  their lines.
- **Should the station limit the size of a new plan?** It doesn't, since rule 1 has no limit and
  earlier builds keep to none. But an added task can copy the one before it, so a valid patch of
  180 KB can stand for a plan of 600 MB. The station needs twice that much memory to check it, even
  if it then refuses it. If it runs out, it keeps its old plan.
- **May one stray link make a delay cost many corrections?** It can, if it closes many circles,
  since each may be cut at a different link. Cutting them at the broken link would cost less, but
  that changes the predictions, and so needs a new format (rule 6).

## Rules that must always hold
1. The station gets exactly the new plan, even where the planners broke their own links.
2. A task that lands where the links predict needs no correction, so one delay costs one
   correction, however many tasks it moves.
3. Tasks are added and removed before any time is predicted, so the tasks that this pushes or pulls
   need no correction either.
4. Circular links never cause a hang.
5. A damaged patch, or one made for another plan, never gives the station a wrong plan, or costs it
   the one it has.
6. A patch works between any two builds that have the same format byte. The predictions are a part
   of the format.

## Other rules
- Tasks are matched by name, so a renamed task is sent as one removed and one added.
- A patch that would give two tasks one name is refused as damaged.
- An added task with no link to go by is predicted to start at 0.
- A link from a task to itself, or to a missing task, is kept in the text and predicts nothing.
- A circle is cut at the link that closes it, where the leader's old start is used. That can cost a
  correction for each link that's cut.
- Comment lines and blank lines belong to the task above them, and are sent again if they change
  tasks. So is padding that changes, as when a start in an aligned column gains a digit.
- A patch only fits the very bytes that it was made from, so the station mustn't reformat its plan.
- `diff` won't print a patch to a terminal, and `-o` can't name an input, apart from `apply`'s old
  plan.
