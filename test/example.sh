#!/bin/sh
# Runs the built program, $PROGRAM, on the example week, as README.md does.
set -eu
umask 022
project=$(dirname "$0")/..

code=0
"$PROGRAM" "$project/example" links > printed 2>&1 || code=$?
test "$code" = 1
grep -E '^(Filled|Unfilled)' "$project/README.md" | head -n 2 | diff - printed
test "$(ls links | tr '\n' ' ')" = 'playout.csv recorded.csv script-maya.txt script-tom.txt '

# Announcers can read what the producer wrote.
ls -l links/script-tom.txt | grep -q '^-rw-r--r--'

# Each feed has its own last programme before bedtime.
grep -q '^main,2027-01-11,18:45,.*before bedtime' links/playout.csv
grep -q '^plus1,2027-01-11,18:50,.*before bedtime' links/playout.csv
test "$(grep -c 'before bedtime' links/playout.csv)" = 14

# The same week always gives the same files, and an empty folder will do for them.
mkdir again
"$PROGRAM" "$project/example" again > /dev/null || test $? = 1
diff -r links again

# Changing one programme alters just the four links that it makes untrue.
cp -R "$project/example" changed
chmod -R u+w changed
sed 's/^\(2027-01-11,17:10,20\),Professor Newt/\1,Moon Bear/' "$project/example/schedule.csv" \
  > changed/schedule.csv
"$PROGRAM" changed --keep links/playout.csv > printed || test $? = 1
test "$(grep -c '^Changed' printed)" = 4
