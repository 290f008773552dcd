#!/bin/sh
# Has the built program, $PROGRAM, read a good form and a bad one.
set -e

echo 'Gus: lean if leaned on; step closer; lift the hottest' > mine.txt
"$PROGRAM" mine.txt > standings
grep -q Gus standings
grep -q Brutus standings

echo 'Peeper: lean if rival heat above 40' > cheat.txt
code=0
"$PROGRAM" cheat.txt 2> complaint || code=$?
test "$code" = 1
grep -q "cheat.txt:1: a lizard can't sense" complaint
