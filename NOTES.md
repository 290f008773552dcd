# Notes

## Rules that must always hold
1. A lizard topples exactly when its weight falls outside its support. Alone it can lift two feet,
   and leaning on its rival three, until the rival steps aside.
2. Planted feet heat up, and lifted feet cool.
3. The first lizard to dive loses.
4. A rule knows only what its lizard could feel or see.
5. Every pairing is played once from each side of the crest, and the replay and every printed figure
   come from those matches. Following a lizard changes no result or standing.
6. The replay is of the closest match in view, which without `--follow` is every match. That's the one
   with the smallest margin, or of equally close ones the longest, and then the first that was played.
   Only the match that would be replayed without `--follow` is called the day's closest, even if
   another ties with it.
7. The clause reported for a minute, in the terminal or the photograph, is the one that the lizard
   really obeyed in that minute of that match.
8. Every minute in view is counted once for the body and once for the feet. So Obeyed for the motions,
   `no motion` and `down` adds up to the minutes played, and likewise for footwork.
9. A lizard that obeys `stand in the other's shade` either stays or takes one step closer. It never
   leans or steps aside. It goes by the sun as the minute ends, and its rival's place as it began.
10. `lean back` means just what `lean` does, and `only if` just what `if` does.
11. The page replaces a file only if it's empty or begins with `<svg`. It's never written to an entry
    form, even through a standard stream that's redirected to one. A form is any file that's given as
    one, or that has a valid entry on any line. A file that's refused is left exactly as it was.

## Other rules that a user would notice

### Play
- A lean puts the weight beyond the near feet, so a lean on nobody topples even on four feet.
- A foot heats a quarter faster if it's the only one down, or its lizard carries a leaner without
  leaning back, and half as fast again after a fall.
- From a stance that isn't a diagonal, `swap diagonals` plants the far front and near back feet.
- Of equally hot feet, the first lifted is the far front, then near front, near back and far back.
- `held` counts the three minutes of a fall as minutes on all four feet.
- `sun` is in whole degrees, rounded down.
- A betrayal is stepping aside from a rival who was already leaning, and who goes on leaning and
  falls. Dodging a lean as it begins isn't one. It's called fatal if it's the winner's last, the match
  ends within ten minutes, and the loser's hottest toe is never again as cool as before it.

### Forms and the command
- A form's lines may end in any of Unicode's ways, and any of them may begin with a byte-order mark.
- Forms are read in order, and the run stops at the first that's wrong. So a later one that enters
  nobody isn't warned of until that's mended.
- Names that differ only in case are the same lizard, and entering one twice is refused. Names that
  only look alike, as when one has an invisible character, are different lizards.
- `--side` takes its value only in lower case.
- If the page goes to standard output, as with `-o /dev/stdout`, the standings go to standard error,
  and a followed lizard's tables go with them.

### The story and the tables
- Lizards that are level on points and heat difference share a rank. The page names those who share
  the title or last place, or the first three in the standings and how many more. There's no last
  place if everyone shares the title.
- The story says so when one lizard had every fall.
- Clauses are worded as they were entered, so the page and the tables keep a curly apostrophe,
  `lean back` and `only if`.
- A name in Hebrew, Arabic or other right-to-left letters reads from the right, numbers and all, even
  where it runs on to another line. So a line of the story that has such letters isn't justified, and
  no name comes straight before another name or a figure in the story or a caption, where a browser
  would swap them.
- In the page's standings and grid, a name is squeezed to no less than two thirds of its width. One
  that needs more room runs on to further lines, and its row grows. It's broken at spaces, and inside
  a word, with no hyphen, only if that word alone won't fit even when squeezed.

### The photograph
- A viewer that can't animate shows the fatal betrayal, or else the last minute.
- In the halftone, sand and toes have separate scales, which the key gives.
- A caption says that the shade is gone only when it's gone for the rest of the match.
- The chart labels every tenth minute, or every minute of a match that's shorter than ten.
- The clauses that a followed lizard obeyed are in a band along the foot of the photograph, which has
  room for the longest. It shows none before the first minute, and the last minute's during the dive.
  The replay pauses on the minute in which each clause is first shown.
