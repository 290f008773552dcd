#!/bin/sh
# Tries the built program, $PROGRAM, in an empty folder.
set -e

echo 'Gus: lean if leaned on; step closer; lift the hottest' > mine.txt
"$PROGRAM" mine.txt > standings
grep -q Gus standings
grep -q Brutus standings

echo 'Peeper: lean if rival heat above 40' > cheat.txt
code=0
"$PROGRAM" cheat.txt 2> complaint || code=$?
test "$code" = 1
grep -q "cheat.txt:1: a lizard can't sense" complaint

# A form is safe from the page under any of its names.
cp mine.txt before.txt
ln -s mine.txt soft.svg
ln mine.txt hard.svg
for alias in soft.svg hard.svg; do
  code=0
  "$PROGRAM" mine.txt -o "$alias" 2> complaint || code=$?
  test "$code" = 2
  cmp "$alias" before.txt
done

# A page that's sent to standard output has nothing after it.
"$PROGRAM" mine.txt -o /dev/stdout > printed.svg
cmp printed.svg sports-page.svg

# A followed lizard's tables go wherever the standings do.
"$PROGRAM" mine.txt --follow gus > tables
"$PROGRAM" mine.txt --follow gus -o /dev/stdout > printed.svg 2> diverted
cmp printed.svg sports-page.svg
grep -q '^Rival  *Side' diverted
printf '\nOpen sports-page.svg in a browser for the replay.\n' | cat diverted - | cmp - tables
