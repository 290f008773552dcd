# Reviews

## 2027-01-06, at 4579004
One bug was found, in how the story is printed. No result, figure or clause was found to be wrong.

### Bugs
1. **In the story, the words of a Hebrew or Arabic name are printed on top of each other.** With this
   as `rtl.txt`, run `tmp/main --no-roster rtl.txt`, and open the page in Chromium.

       אבי כהן הגדול: lean if touching; step closer; lift the hottest
       محمد بن علي: step aside if leaned on and heat above 43; lean if touching; step closer; lift the hottest

   - Right: each name can be read, with a space between its words, as in the headline and the tables.
     The names are accepted, and NOTES.md has a rule for keeping such names right in the story.
   - Seen: in "Then, in minute 84, … remembered an appointment elsewhere", the traitor's three words
     overprint into a blot, with a wide gap on each side. In "Nobody stayed out longer than …", the
     Hebrew name's words overlap. After "clear of" and "both by", they run together with no spaces.
   - Two words are enough. Enter the second rule as `محمد علي` with the house roster, and follow it.
     Its words overlap in "The crowd will remember …".

### For the owner to decide
- **The shade motion doesn't know of a step that the rival takes in the same minute.** This is the open
  question in NOTES.md, and it changes printed figures. On the west side,
  `stand in the other's shade; swap diagonals` meets `step aside; swap diagonals` by stepping closer in
  minute 1, toward shade that has gone as the minute ends. It wins by 0.03°. By the ticket's words it
  would stay, and win by 0.11°. In a model of both readings, with 40 matches, ten margins differed, by
  up to 0.88°, and no winner did. None of the ten was against a house lizard.
- **A form with no valid line isn't protected from `-o`.** If `mine.txt` has only
  `Gus: stand in the others shade`, then `tmp/main -o mine.txt` replaces it with the page, and exits
  with 0. So it does for a correct form saved as UTF-16, or for one in Windows-1252 whose only entry has
  the curly apostrophe. NOTES.md allows this, but README.md says that the page never replaces an entry
  form.

### What was tried
- 1,600 random fields of two to four lizards, drawing on every action and condition, against a separate
  model of the game, with the code's constants for heat and shadow. The standings, each clause's three
  figures and every minute of the replay's table agreed, and every page was well-formed XML.
- The 16 given cases, and README.md's worked example.
- Near misses of the new phrases, odd numbers, and names with markup, emoji, joiners, accents, control
  characters or 20,000 words.
- Forms that were piped in, given twice, cut short or not UTF-8, and the page given as a form. The page
  sent to a form by name, by link and by `>>`, and to a folder, a device and each standard stream.
- A six-way tie for the title, a rule of 20,000 clauses (1 s), and 508 lizards with one followed (39 s,
  and a page of 52 MB).
- Four pages in Chromium, with a followed lizard, long names and right-to-left names. Japanese names
  couldn't be judged, for want of a font, and no other browser was tried.

## 2027-01-06, at 66f898f
A second review of the same code, which looked at the captions, the story, the moving picture and
saving. No new bug was found. The bug above is still there, and also runs together a Hebrew name and a
number, as in `אבי 2`.

### For the owner to decide
- **A lizard whose name begins with `#` is left out without a word.** A form that has only
  `#1 Fan: swap diagonals` gives the standings of the eight house lizards. README.md does say that such
  lines are skipped, but nothing warns that a form entered nobody.
- **The story names just one of the lizards that share last place.** Enter `A: hold`, `B: plant all` and
  `C: stay`. All three are ranked ninth, and the story says "C, at the bottom on 4 points". That's true,
  but a shared title is told as shared.
- **A joined emoji in a name stretches its line of type.** With `👨‍👩‍👧‍👦🦎 Nguyễn` as the traitor, the
  headline's "Et tu," is about one and a half times as wide as usual. It can still be read.

### What was tried
- 2,000 random fields of two to four lizards, with one followed on the west side. The names and figures
  in the captions, the story and the grid of matches were compared with the terminal's tables, and so
  were the red cell and "the day's closest". All agreed, and every fall had a caption. They took in 57
  fatal betrayals, three traitors who fell as they stepped aside, and one dead heat.
- The ticket's promises, on 300 random fields with the house roster. Without the new phrases, the page
  and the tables were the same, byte for byte, as from the program before the ticket (35896eb). Writing
  `lean back` and `only if`, with odd case and spacing, changed only the wording in the tables. Reversing
  the entries changed no standing.
- The house page, played in real time in Chromium. All 104 shots appeared, and the scoreboard always
  showed just one. Also pictures in the middle of a lean, a fall and a dive, in the fourth loop, of a dead
  heat, at three steps back, and of eleven lizards in a narrow window.
- Eight runs saving one page at once, and a save that failed part way, which kept the old page. The page
  sent to a named pipe and through good, dangling and looping links. Standard output full or closed.
- Names that begin with a dash, or differ by case in German, Greek or Turkish. Clauses with `or`, a
  trailing comment, or both `if` and `unless`, which are all refused.
- Not seen: a match that lasts until noon. The longest in a field of 158 was 118 minutes. No other
  browser was tried.
