# Notes

## Open questions about the spec
- **Does a fall lose the match?** The spec says that the first to dive loses, so it doesn't. A
  fall costs time on the hot sand, which is often fatal.
- **What makes a match the closest?** We take the smallest difference between the two lizards'
  hottest toes when it ends.
- **Who dives first if both pass 45° in the same minute?** We say the hotter, so a winner can end
  above 45° too, as in the house roster's replay. The other reading is whoever got there earlier in
  the minute, which would reverse a few such matches, though none of the house roster's.
- **Must a fatal betrayal be what decided the match?** We don't ask what would have happened without
  it, so it can be a step away from a lizard who was about to lose anyway.
- **Are names that only look alike the same lizard?** We say no, so "Brutus" can be entered again
  with an invisible character in it. Ignoring those would also merge some emoji, such as flags.

## Rules that must always hold
1. A lizard topples exactly when its weight falls outside its support. Alone it can lift two feet,
   and leaning on its rival three, until the rival steps aside.
2. Planted feet heat up, and lifted feet cool.
3. The first lizard to dive loses.
4. A rule knows only what its lizard could feel or see.
5. Every pairing is played once from each side of the crest.
6. The replay is of the closest match, and it and every printed figure come from the matches that
   were played.

## Other rules that a user would notice
- A lean puts the weight beyond the near feet, so a lean on nobody topples even on four feet.
- A foot heats a quarter faster if it's the only one down, or its lizard carries a leaner without
  leaning back, and half as fast again after a fall.
- `held` counts the minutes with the same feet on the sand, so the three minutes of a fall count as
  minutes on all four.
- A foot cools the sand under it, so fresh sand is hotter than one's own footprints.
- A betrayal is stepping aside from a rival who was already leaning, and who goes on leaning and
  falls. Dodging a lean as it begins isn't one.
- A betrayal is called fatal if it's the winner's last, the match ends within ten minutes, and the
  loser's hottest toe is never again as cool as before it. A replay needn't have one.
- A caption says that the shade is gone only when it's gone for the rest of the match.
- Of equally close matches, the longest is replayed, and then the first that was played.
- Lizards that are level on points and heat difference share a rank, or the title.
- From a stance that isn't a diagonal, `swap diagonals` plants the far front and near back feet.
- `sun` is in whole degrees, rounded down.
- Of equally hot feet, the first lifted is the far front, then near front, near back and far back.
- A form's lines may end in any of Unicode's ways, and any of them may begin with a byte-order mark.
- Names that differ only in case are the same lizard, and entering one twice is refused.
- The page replaces any file of its name, except an entry form. That's a file which is given as one,
  or which has a valid entry on any line.
- If the page goes to standard output, as with `-o /dev/stdout`, the standings go to standard error.
- No name comes straight before another name or a figure in the story or a caption, since a browser
  would swap them if the name were in Hebrew or Arabic.
- A viewer that can't animate shows the fatal betrayal, or else the last minute.
- In the halftone, sand and toes have separate scales, which the key gives.
