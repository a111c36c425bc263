#!/bin/sh
# Sends a revision through the built program, by a file and by a pipe.
set -eu

printf 'wake 0 10 crew:ana\neat 10 20 crew:ana\n' > old
printf 'wake 7 10 crew:ana\neat 17 20 crew:ana\n' > new

"$PROGRAM" diff old new | "$PROGRAM" apply old - | cmp - new

"$PROGRAM" diff old new -o patch
"$PROGRAM" apply old patch -o old
cmp old new

# The plan has moved on, so the same patch is refused.
code=0
"$PROGRAM" apply old patch -o old 2> err || code=$?
test "$code" = 1
grep -q 'made for another plan' err
cmp old new

# The old plan can come from a pipe, or from a file that has lost its name.
printf 'wake 0 10 crew:ana\neat 10 20 crew:ana\n' > gone
exec 3< gone
cat gone | "$PROGRAM" apply /dev/stdin patch -o old
rm gone
"$PROGRAM" apply /dev/fd/3 patch -o old
cmp old new

# The revised plan isn't replaced by its own patch.
printf 'wake 0 10\n' > first
code=0
"$PROGRAM" diff first - -o old < old 2> err || code=$?
test "$code" = 2
cmp old new
