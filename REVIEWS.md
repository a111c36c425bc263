# Reviews

## 2027-01-09, at 82f3683
One bug was found, which costs corrections. Nothing gave a wrong plan, a panic, a hang or lost data.

### Bug: a milestone that follows a task's start marker makes a delay cost more corrections
The old plan is below, and the new one has every start 10 later, since `prep` was delayed.

    prep 0 30 crew:ana
    go 30 0 crew:ana with:eva
    log 30 0 crew:ana after:go
    eva 30 60 crew:ana

**The right answer** is one correction, for `prep`. Rule 2 in NOTES.md says that one delay costs
one, and README.md says that milestones add none "if they mark a task's start or their links give
their order". Here `go` marks a start, and `log`'s link gives its order. No link is broken, and the
`after:` and `with:` links make no circle. NOTES.md lets a circle cost a correction, but it also
says that a task doesn't wait for its marker.

**The program** makes a patch that applies, but `explain` prints:

    corrected prep to 10, predicted 0
    corrected log to 40, predicted 30
    4 tasks moved, 2 corrections, 13 bytes

It's the same with `with:go`, or with working hours for ana. With 200 tasks in a row that each have
such a pair, in clock times, one delay or one pull costs 200 corrections and 138 bytes. The plan
above costs one correction without `log`, without `go`'s `with:eva`, or if `log` has `with:eva` in
place of `after:go`.

### For the owner to decide
These follow README.md and NOTES.md, but could hurt a user.

1. **Should a milestone in the middle of a task leave its crew member free?** Take
   `eva 0 100 crew:ana`, `check 50 0 crew:ana with:eva+50`, `meal 100 30 crew:ana` and
   `rest 200 30 crew:ana`, and move the first three 10 later. Ana's previous task is `check`, so
   `meal` is predicted at 100, inside `eva`, and is corrected. In 200 tasks with a little slack and
   a checkpoint in each, one delay cost 100 corrections, and 1 without the checkpoints.
2. **Should the order of the lines matter between one task's end marker and the next one's start
   marker?** Take the plan above with `begin-eva 30 0 crew:ana with:eva` and then
   `end-prep 30 0 crew:ana after:prep` as its milestones, as sorting by start and name lists them.
   Pulling `prep` costs 2 corrections. In 200 such tasks it cost 200 and 138 bytes, and 1 and 12
   with the end markers listed first. Some delays cost an extra correction too.
3. **Should days of fewer than three digits cost so much?** Pulling 600 tasks back a day from
   `100/..`, so that 48 land on `99/..`, takes 173 bytes, against 13 with `099/..`. `explain` calls
   those 48 "edited", though they only moved. The same goes for `10/..` to `09/..`.
4. **Should headings be sent again?** With a `# Day 45` line above each day of 600 tasks, a delay of
   40 minutes takes 196 bytes for its one correction.
5. **Should `diff` accept an empty new plan?** If the command before `| cause diff old -` fails,
   `diff` exits with 0, and its patch removes every task. So does `cause diff /dev/stdin -` on a
   pipe, which it reads twice.
6. **Are the limits still acceptable?** With 10,000 recurring openings and 100,000 tasks that each
   wait once, `diff` took 15 s and `apply` 8 s, where NOTES.md gives about 3 s for `diff`. And a
   valid patch of 135 KB made `apply` use 1.3 GB.

### What was tried
- 6,000 drawn pairs of plans, with circles, odd windows, 18-digit times, every notation, odd names,
  CRLF and byte order marks. All came back exactly, `explain` wrote its times as the ticket says,
  an unchanged plan cost no correction, and no flipped bit gave a wrong plan.
- A third of those against four earlier builds, in both directions. Each applied the formats that it
  knows and refused the rest. Without clock times, the last one made the very same patches.
- 4,500 delays and pulls from a separate planner, with windows, milestones and three orders of
  lines. Three-digit clock times always cost just the bytes of plain numbers. Only tied milestones
  cost more than one correction.
- Twenty starts at the edges of what's allowed, and patches that were cut short or doubled.
- Saving through soft and hard links, to a pipe, to a full disk and over an input, a closed or
  half-read standard input, and 100 races of four `apply`s on one plan.
- 500,000 tasks that were all added, removed, reworded, tied in a circle or scattered, each in under
  2 s. Also a plan of 2.2 GB and a patch of 600 MB.

## 2027-01-09, again, at 9cda9f8
Three more bugs were found. One loses a plan, though only with an unusual command, and two cost
corrections. Nothing gave a panic or a hang. The code hasn't changed since the review above.

### Bug 1: a late patch replaces a newer plan, if the old one is given as `/dev/stdin`
In bash:

    echo 'wake 0 10' > plan; echo 'wake 7 10' > b; echo 'wake 9 10' > c
    cause diff plan b -o late; cause diff plan c -o newer
    cause apply /dev/stdin <(sleep 2; cat late) -o plan < plan &
    sleep 1; cause apply plan newer -o plan; wait $!

**The right answer** is that the late patch is refused, and `plan` keeps `wake 9 10`. By rule 5 in
NOTES.md, a late patch never costs the station its plan. README.md says that `apply` refuses the
patch if the plan that it saves over changes meanwhile, and that two runs end as if they had taken
turns.

**The program** exits with 0 both times and prints nothing, and `plan` holds `wake 7 10`. It's the
same with `/dev/fd/3` and `3< plan`. With `plan` in place of `/dev/stdin`, the patch is refused.

### Bug 2: another task's link swaps a crew member's tied milestones
The old plan is below, and the new one has every start but `day`'s 10 later, since `prep` was
delayed.

    prep 0 30
    watch 30 20 crew:bo after:go
    ready 30 0 crew:ana after:prep
    go 30 0 crew:ana
    day 0 1000 opens:ana

**The right answer** is one correction, by rule 2. Neither of ana's milestones is linked to follow
the other, so by NOTES.md `ready` comes first, as it's listed first, and pushes `go`. No link is
broken, and there's no circle in either order.

**The program** makes a patch that applies, but `explain` prints:

    corrected prep to 10, predicted 0
    corrected go to 40, predicted 30
    4 tasks moved, 2 corrections, 13 bytes

It costs one correction if `watch` is listed below `go`, or without `day`. It costs two even if
`day` opens a window that no task needs. With 200 such groups in a row, and some tasks with slack,
one delay cost 201 corrections and 213 bytes, against 1 and 12. A pull costs extra too, and so did
removing or resizing a task in plans like this, where rule 3 and README.md say none.

### Bug 3: a double booking that nothing moved adds corrections to a delay elsewhere
The new plan has the first three starts 7 later, since `air` was delayed.

    air 0 10
    eva 10 60 crew:ana after:air
    call 10 0 crew:ana with:eva
    meal 500 30 crew:bo
    brief 500 30 crew:bo
    photo 500 5 crew:cy with:brief

**The right answer** is one correction, by rule 2. The first three lines alone cost one. The last
three share no link or crew member with them, don't move, and make no circle. Bo is booked twice,
but README.md says that one move costs one correction with broken links too.

**The program** makes a patch that applies, but `explain` prints:

    corrected air to 7, predicted 0
    corrected call to 17, predicted 10
    3 tasks moved, 2 corrections, 13 bytes

With three marked tasks in a row, it corrects a task that never moved: `corrected meal to 500,
predicted 530`. With 200 of them and 50 such bookings, one delay cost 51 corrections and 99 bytes.
Adding an opening to both plans brings that down to 1 and 12.

### For the owner to decide
These follow README.md and NOTES.md, but could hurt a user.

1. **Should two tasks that start `with:` each other count as a circle?** It's a natural way to say
   that they start together. With 200 pairs in a row like `a 0 30 crew:ana with:b` and
   `b 0 20 crew:bo with:a`, one delay cost 200 corrections and 113 bytes. Without `a`'s link, it
   cost 1 and 12.
2. **Should a short job that starts with its crew member's longer task count as one?** Take
   `air 0 10`, `eva 10 60 crew:ana after:air` and `check 10 5 crew:ana with:eva`. The shorter comes
   first in ana's order, which closes a circle, so delaying `air` costs 2 corrections. With 200 in a
   row it cost 201 and 138 bytes.
3. **Should two small edits to one comment send all that lies between them?** Changing a revision
   number at the top of 1,700 bytes of opening comments, and a time at the bottom, takes one delay
   in 600 tasks from 13 bytes to 1,706.
4. **Should a change to many lines be sent for each?** With that delay, saving the new plan with
   CRLF takes 1,839 bytes, and renaming one of six crew members takes 687.
5. **Should README.md warn against saving over a plan that was read from a pipe?** With
   `<(cat plan)` as the old plan, the late patch of bug 1 replaces the newer plan too. There the
   program can't know where the bytes came from.

### What was tried
- About 100,000 delays and 40,000 removals and resizes in small plans full of ties, some with broken
  links, each with and without a window, against a separate planner written from NOTES.md. 27 runs
  cost too many corrections. Those that were looked at all had tied tasks.
- A delay beside each of 75,000 unrelated plans that didn't change, which found bug 3.
- 40,000 pairs of plans with odd bytes put in. The 8,477 valid ones all came back exactly, and the
  rest exited with 1.
- Six ways of sorting the lines of 600 tasks. One delay took 14 to 48 bytes.
- Rule 9's "as fast": 500,000 tasks take as long as in the last build before clock times.
- 190,000 races of four rival patches, which each had one winner, and 950 races against an `apply`
  from another file, which lost nothing. Also a run that was paused just before its save.
- 90 signals around a save, a limit on file size, a closed or full output, a locked plan, long and
  odd file names, and a patch that took 100 s to arrive.
