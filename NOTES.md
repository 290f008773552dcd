# Notes

## Open questions about the spec
- **Does a fall lose the match?** The spec says that the first to dive loses, so it doesn't. A
  fall costs time on the hot sand, which is often fatal.
- **What makes a match the closest?** We take the smallest difference between the two lizards'
  hottest toes when it ends.

## Rules that must always hold
1. A lizard topples exactly when its weight falls outside its support. Alone it can lift two feet,
   and leaning on its rival three, until the rival steps aside.
2. Planted feet heat up, and lifted feet cool.
3. The first lizard to dive loses.
4. A rule knows only what its lizard could feel or see.
5. Every pairing is played once from each side of the crest.
6. The replay is of the closest match, and it and every printed figure come from the matches that
   were played.
