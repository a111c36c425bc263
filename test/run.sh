#!/bin/sh
# Sends a revision through the built program, by a file and by a pipe.
set -eu

printf 'wake 0 10 crew:ana\neat 10 20 crew:ana\n' > old
printf 'wake 7 10 crew:ana\neat 17 20 crew:ana\n' > new

"$PROGRAM" diff old new | "$PROGRAM" apply old - | cmp - new

"$PROGRAM" diff old new -o patch
"$PROGRAM" apply old patch -o old
cmp old new

# The plan has moved on, so the same patch is refused.
code=0
"$PROGRAM" apply old patch -o old 2> err || code=$?
test "$code" = 1
grep -q 'made for another plan' err
cmp old new

# The old plan can come from a pipe, or from a file that has lost its name.
printf 'wake 0 10 crew:ana\neat 10 20 crew:ana\n' > gone
exec 3< gone
cat gone | "$PROGRAM" apply /dev/stdin patch -o old
rm gone
"$PROGRAM" apply /dev/fd/3 patch -o old
cmp old new

# The revised plan isn't replaced by its own patch.
printf 'wake 0 10\n' > first
code=0
"$PROGRAM" diff first - -o old < old 2> err || code=$?
test "$code" = 2
cmp old new

# However an input is reached, -o never replaces it, apart from apply's old plan.
"$PROGRAM" diff first new -o patch
for command in diff apply; do
  if test "$command" = diff; then cp new kept; else cp patch kept; fi
  cp kept input
  ln -sf input soft
  ln -f input hard
  for operand in input ./input soft hard /dev/stdin -; do
    for out in input soft hard; do
      code=0
      "$PROGRAM" "$command" first "$operand" -o "$out" < input 2> err || code=$?
      test "$code" = 2 || { echo "$command first $operand -o $out exited with $code"; exit 1; }
      grep -q 'would overwrite an input' err
      cmp "$out" kept
    done
  done

  # Any other file may be replaced.
  "$PROGRAM" "$command" first - -o kept < input
done

cmp kept new

# The old plan is opened, and a newer one is saved before the late patch arrives.
echo 'wake 0 10' > plan
echo 'wake 7 10' | "$PROGRAM" diff plan - -o late
echo 'wake 9 10' | "$PROGRAM" diff plan - -o newer
code=0
{ "$PROGRAM" apply plan newer -o plan; "$PROGRAM" apply /dev/stdin late -o plan 2> err; } < plan \
  || code=$?
test "$(cat plan)" = 'wake 9 10' || { echo "a late patch replaced the newer plan"; exit 1; }
test "$code" = 1

# An export that fails makes no patch.
code=0
false | "$PROGRAM" diff plan - -o wipe 2> err || code=$?
test ! -e wipe || { echo "a failed export made a patch"; exit 1; }
test "$code" = 2
grep -q empty err
