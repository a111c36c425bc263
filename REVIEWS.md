# Reviews

## 2027-01-09, at 82f3683
One bug was found, which costs corrections. Nothing gave a wrong plan, a panic, a hang or lost data.

### Bug: a milestone that follows a task's start marker makes a delay cost more corrections
The old plan is below, and the new one has every start 10 later, since `prep` was delayed.

    prep 0 30 crew:ana
    go 30 0 crew:ana with:eva
    log 30 0 crew:ana after:go
    eva 30 60 crew:ana

**The right answer** is one correction, for `prep`. Rule 2 in NOTES.md says that one delay costs
one, and README.md says that milestones add none "if they mark a task's start or their links give
their order". Here `go` marks a start, and `log`'s link gives its order. No link is broken, and the
`after:` and `with:` links make no circle. NOTES.md lets a circle cost a correction, but it also
says that a task doesn't wait for its marker.

**The program** makes a patch that applies, but `explain` prints:

    corrected prep to 10, predicted 0
    corrected log to 40, predicted 30
    4 tasks moved, 2 corrections, 13 bytes

It's the same with `with:go`, or with working hours for ana. With 200 tasks in a row that each have
such a pair, in clock times, one delay or one pull costs 200 corrections and 138 bytes. The plan
above costs one correction without `log`, without `go`'s `with:eva`, or if `log` has `with:eva` in
place of `after:go`.

### For the owner to decide
These follow README.md and NOTES.md, but could hurt a user.

1. **Should a milestone in the middle of a task leave its crew member free?** Take
   `eva 0 100 crew:ana`, `check 50 0 crew:ana with:eva+50`, `meal 100 30 crew:ana` and
   `rest 200 30 crew:ana`, and move the first three 10 later. Ana's previous task is `check`, so
   `meal` is predicted at 100, inside `eva`, and is corrected. In 200 tasks with a little slack and
   a checkpoint in each, one delay cost 100 corrections, and 1 without the checkpoints.
2. **Should the order of the lines matter between one task's end marker and the next one's start
   marker?** Take the plan above with `begin-eva 30 0 crew:ana with:eva` and then
   `end-prep 30 0 crew:ana after:prep` as its milestones, as sorting by start and name lists them.
   Pulling `prep` costs 2 corrections. In 200 such tasks it cost 200 and 138 bytes, and 1 and 12
   with the end markers listed first. Some delays cost an extra correction too.
3. **Should days of fewer than three digits cost so much?** Pulling 600 tasks back a day from
   `100/..`, so that 48 land on `99/..`, takes 173 bytes, against 13 with `099/..`. `explain` calls
   those 48 "edited", though they only moved. The same goes for `10/..` to `09/..`.
4. **Should headings be sent again?** With a `# Day 45` line above each day of 600 tasks, a delay of
   40 minutes takes 196 bytes for its one correction.
5. **Should `diff` accept an empty new plan?** If the command before `| cause diff old -` fails,
   `diff` exits with 0, and its patch removes every task. So does `cause diff /dev/stdin -` on a
   pipe, which it reads twice.
6. **Are the limits still acceptable?** With 10,000 recurring openings and 100,000 tasks that each
   wait once, `diff` took 15 s and `apply` 8 s, where NOTES.md gives about 3 s for `diff`. And a
   valid patch of 135 KB made `apply` use 1.3 GB.

### What was tried
- 6,000 drawn pairs of plans, with circles, odd windows, 18-digit times, every notation, odd names,
  CRLF and byte order marks. All came back exactly, `explain` wrote its times as the ticket says,
  an unchanged plan cost no correction, and no flipped bit gave a wrong plan.
- A third of those against four earlier builds, in both directions. Each applied the formats that it
  knows and refused the rest. Without clock times, the last one made the very same patches.
- 4,500 delays and pulls from a separate planner, with windows, milestones and three orders of
  lines. Three-digit clock times always cost just the bytes of plain numbers. Only tied milestones
  cost more than one correction.
- Twenty starts at the edges of what's allowed, and patches that were cut short or doubled.
- Saving through soft and hard links, to a pipe, to a full disk and over an input, a closed or
  half-read standard input, and 100 races of four `apply`s on one plan.
- 500,000 tasks that were all added, removed, reworded, tied in a circle or scattered, each in under
  2 s. Also a plan of 2.2 GB and a patch of 600 MB.
