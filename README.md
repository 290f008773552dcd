# The Noon Dune Championship

The Noon Dune Championship is a game in which you write a one-line rule for a lizard, and see how it
fares. Two lizards share a dune crest as the sun climbs, and the first to dive under the sand loses.

This command plays every pairing from both sides of the crest, prints the standings, and saves a
newspaper sports page as an SVG. Open the page in a browser and its photograph moves. It replays the
closest match, and its halftone dots are the temperatures.

## Running it
From the top of the project, build the program and run it. It plays the eight house lizards.

    stet build
    tmp/main

It prints the standings, and saves the page as sports-page.svg.

       Lizard            P  W  D   L  Pts  Heat diff  Falls  Betrayals
    1  Brutus           14  9  0   5   18     +4.67°      6          3
    2  Two-Step Tessa   14  9  0   5   18     +3.63°      0          0
    3  Hotfoot Harris   14  9  0   5   18     +2.90°      0          0
    4  Slippery Sid     14  7  0   7   14    +11.43°      0         14
    5  Old Grudge       14  7  0   7   14     +8.26°      3          0
    6  Fair Play Freda  14  7  0   7   14     +0.77°      1          0
    7  Trusting Tom     14  6  0   8   12     +0.15°      7          0
    8  Parasol Pete     14  2  0  12    4    -31.81°      0          0

    Open sports-page.svg in a browser for the replay.

The columns give the matches that each lizard played, won, drew and lost, its points, its margins won
less its margins lost, how often it fell, and how often it dropped a rival who was leaning on it.

To enter lizards of your own, write them in a text file, which is called a form, and name it on the
command line. This adds Gus to the field, and he comes eighth of nine.

    echo 'Gus: lean if leaned on; step closer; swap diagonals' > mine.txt
    tmp/main mine.txt

`--no-roster` leaves out the house lizards, so that yours are sure to be in the picture, and `-o`
says where to save the page. This plays Gus against Ida, and saves duel.svg.

    echo 'Ida: lean if touching; step closer; lift the hottest' >> mine.txt
    tmp/main --no-roster mine.txt -o duel.svg

The same entries and options always give the same page. The command exits with 1 for a mistake in the
entries, and with 3 if the page can't be saved. It exits with 2 for a wrong option, a lizard or a match
that isn't there to follow, a file that can't be read, or one that the page mustn't replace.

The page replaces an existing file only if that file is empty or begins with `<svg`, and never if it's
given as a form or has an entry in it. Otherwise the command names the file, leaves it as it was, and
prints no standings. That goes for sports-page.svg too, and through links. A pipe, a device or a
standard stream is just written to, unless the stream is redirected to a form.

## The game
Play starts at ten, with each lizard two steps back from the crest on its own side. Each minute,
both choose at once how to move and which feet to lift.

- Planted feet heat up and lifted feet cool. A match ends when a toe reaches 45°, or at noon, and
  the lizard with the hotter toe dives first, so a winner can end above 45° too. The difference
  between them is the margin.
- A foot cools the sand under it, so fresh sand is hotter than one's own footprints.
- Alone, a lizard needs a diagonal pair of feet. When both are at the crest, either can lean on the
  other and stand on one foot. If the other steps aside or falls, the leaner topples.
- A fall doesn't lose the match, but it means three minutes with all four feet on the sand.
- The west side is cooler, and the east lizard's shadow reaches it until the sun gets too high.
- A win is worth two points and a dead heat one. Margins won less margins lost settle ties.

## Entering a lizard
An entry is a line with a name, a colon and some clauses, separated by semicolons. Lines that begin
with `#` are skipped, so a name can't begin with one. A form that enters nobody gets a warning on
standard error. [src/roster.txt](src/roster.txt) has the house lizards, such as:

    Brutus: step aside if leaned on and heat above 44; lean if touching; step closer; lift the hottest

A clause is an action, and may go on with `if` or `unless` and conditions joined by `and`. `only if`
is another way to write `if`, as in `lean back only if leaned on`. Each minute the body obeys the
first motion that applies, or else stays, and the feet obey the first footwork that applies, or else
hold.

| Motion | |
|-|-|
| `lean` or `lean back` | Throw your weight on the rival, who had better be there |
| `step closer`, `step aside` | One step toward the crest, or away, to at most three steps back |
| `stay` | Stand upright where you are |
| `stand in the other's shade` | Stand upright, and take a step closer if that's where the shade is |

A lizard that obeys `stand in the other's shade`, with either a straight or a curly apostrophe, goes
by where the shadow will lie as the minute ends, so it keeps up as the shadow shrinks. It stays if it
would be `shaded` where it stands, and otherwise takes one step closer if it would be at some place
nearer the crest. With no shade to be had, as on the east side or late in the morning, it stays, and
the clause still counts as obeyed. It can't know its rival's next move, so it counts on the rival
staying put, and answers a step in the minute after.

| Footwork | |
|-|-|
| `swap diagonals` | Change to the other diagonal pair |
| `lift the hottest` | The hottest foot and its diagonal partner, or when leaning the hottest three |
| `lift the hottest 2` | Exactly that many, from 1 to 4, whatever it does to your balance |
| `lift near front and far back` | Just the feet named: `near` or `far` from the rival, `front` or `back` |
| `plant all`, `hold` | Put every foot down, or leave them as they are |

| Condition (any can follow `not`) | |
|-|-|
| `touching` | Both are at the crest, and the rival isn't down |
| `leaning`, `leaned on` | As of the last minute |
| `shaded` | The rival's shadow is on your near feet |
| `rival down` | The rival was flat on the sand in the last minute |
| `heat above 41.5` | Your hottest toe, in degrees. This and those below also take `below` |
| `held above 2` | Minutes on the same feet |
| `gap above 0` | Steps between you |
| `sun above 80` | The sun's height, from 60 degrees at ten to 90 at noon |
| `falls above 0`, `rival falls above 0` | Falls so far in this match |
| `rival lifts above 2` | Feet that the rival has in the air |

## Following a lizard
To replay one lizard's closest match, and see what each of its clauses did, follow it.

    tmp/main mine.txt --follow Gus

`--follow NAME` puts that lizard's matches in view. `--against NAME` keeps those against one rival,
and `--side west` or `--side east` those in which the followed lizard has that side. Case and spacing
don't matter in a name. The whole championship is still played, but the page replays the closest match
in view, and its photograph shows the clauses that were obeyed in each minute.

Three tables follow the standings:
1. **The matches in view,** with rivals in standings order. Side, Result and Falls are the followed
   lizard's, and Betrayed counts the betrayals that it suffered.
2. **Its clauses,** totalled over those matches. Obeyed counts the minutes in which a clause was
   obeyed, even if it changed nothing. Overruled counts those in which it applied, but an earlier
   clause of its kind was obeyed. Falls counts those in which it was obeyed and the lizard fell, so
   each fall is there twice, for the body and for the feet. `no motion` and `no footwork` are for
   minutes when none of that kind applied. A lizard obeys its rule in the minute that it falls, and
   the other two minutes count only as `down`.
3. **The replayed match,** a minute at a time. Motion and Footwork give the number of the clause that
   was obeyed, `-` if none applied, or `down`. The rest is as the minute ends.

### Improving a rule
Ida is meant to lean on her rivals, but she comes eighth of nine, on 10 points.

    echo 'Ida: step closer; lean if touching; lift the hottest' > ida.txt
    tmp/main ida.txt --follow Ida --against 'Slippery Sid'

       Clause            Obeyed  Overruled  Falls
    1  step closer          118          0      0
    2  lean if touching       0        114      0

**A clause that's overruled and never obeyed is too late in the rule.** `step closer` always applies,
so she never leans. (One that's neither obeyed nor overruled has a condition that's never met.) With
`lean if touching; step closer; lift the hottest` she has 14 points, but the same command shows a new
problem.

    Rival         Side  Result  Margin  Minutes  Falls  Betrayed
    Slippery Sid  west  lost     3.90°       13      3         3
    Slippery Sid  east  lost     3.35°       12      3         3

       Clause            Obeyed  Overruled  Falls
    1  lean if touching      12          0      6

**A clause with many falls needs another condition,** and the last table shows which. Sid steps away
as soon as she leans, and she tries again each time that she gets up.

    Minute  Motion  Footwork  Gap     Toe  State     Rival toe  Rival state
         3       1         3    0  35.94°  leaning      37.70°  leaned on
         4       1         3    1  38.82°  toppled      39.28°  standing
         5    down      down    0  40.92°  toppled      38.43°  standing

With `lean if touching and falls below 1` as her first clause, she's only fooled once. She beats Sid
from the west, and comes fifth on 16 points. Leave out `--against` to find the next rival to study.

## What's proved and what's tested
The compiler proves these, for any rules and any field:
- **Balance.** A stance topples exactly when its weight is outside its support. So a lizard stands
  alone just when it has a diagonal, stands against its rival on any one foot, and never stands
  leaning on air.
- **Play.** Both lizards start fresh, two steps back. In every minute of a match, a lizard that isn't
  lying in a fall makes the move that its own rule chose before either had moved, and falls exactly
  when that stance topples. A fall lasts three minutes. A lean is held only by a rival who ends that
  minute up and touching it, and two lizards that lean on each other, each with a foot down, stay up.
- **Fairness.** What a lizard senses depends only on its own body, the time, and its rival's place,
  feet, falls, and whether it's leaning or down. The rival's toes and next move make no difference.
- **Rules.** A lizard obeys the first motion and the first footwork that apply. Each footwork lifts
  the feet that the table above says, with equally hot feet in the order that NOTES.md gives.
- **Standing in the shade.** A lizard that obeys it stands upright, and stays or takes one step closer.
  It steps just when it would be shaded nearer the crest but not where it stands. For that it goes by
  the sun at the end of the minute, and its rival's place at the start. It never steps on the east
  side. Once shaded, it keeps the shade, unless its rival steps aside or there's none left to stand in.
  A rule without this motion never looks ahead to where the shade will be.
- **Heat.** In every minute, each planted foot gets hotter, and each lifted foot gets cooler unless
  it's already as cool as the breeze. Feet are heated by the same sand as is worked out for the
  photograph. A foot always leaves the sand cooler than it would be in the open.
- **Winning.** A match stops in the first minute that a toe reaches 45°, or at noon. Each lizard's
  hottest toe is then compared. The cooler wins, the margin is the difference, and it's a dead heat
  just when they're equal.
- **Results.** Each pairing is played exactly once from each side, and its result has the winner,
  margin, length, falls and betrayals of that match. The standings have each lizard once, add up its
  results, and are ranked by points and then heat difference.
- **The replay.** It's the closest match, minute for minute, or of equally close ones the longest and
  then the first. When a lizard is followed, it's chosen from the matches in view.
- **Following.** The matches in view are just that lizard's, against the rival and on the side that
  were chosen. Following changes no result or standing.
- **Clauses.** For each minute of a followed lizard's match, the program finds the motion and the
  footwork that it really obeyed. It counts as `down` in just the second and third minutes of a fall.
  The clauses that go with the replay are found from that same match. Obeyed adds up to the minutes in
  view, for the body and again for the feet.
- **Incidents.** A step is called a betrayal, and a betrayal fatal, exactly when NOTES.md says, which
  doesn't mean that it changed the result. Each incident that's chosen for a caption happened in its
  minute, and every fall is chosen.

The proofs start after the entries are read, and stop before anything is worded or drawn. They're about
runs that finish: that the program never panics isn't proved, and indexes, arithmetic and a few
preconditions are checked as it runs. The claims also share a few one-line helpers with the code, such
as the one that picks out a side's lizard, and those are only tested.

These are only tested:
- **Entries.** Tests check how a form is read, what each word and condition means, and so whether a
  clause applies, and that each sense has the right value. That takes in `lean back` and `only if`,
  which are read as the very same clauses as `lean` and `if`.
- **Shade and heat.** Tests check the shape of a shadow, and how fast the sand and the toes heat and
  cool.
- **A followed lizard.** Tests check that it's found by its name, and that each clause is shown with
  its own wording and in its own minute. They compare each clause's Obeyed, Overruled and Falls with a
  plain count.
- **The words.** Tests check the names and figures in the captions, the report and the tables, which
  lesser news is told, and that the page calls a match the day's closest only if it is.
- **The picture.** The tests play the saved SVG of five sample matches, and compare every shot with the
  match: the scoreboard, the caption, each lizard's place, feet, support and weight, every dot of
  sand, and the chart. They look at the end of each shot, and not at the movement within it. In four
  more, they compare a followed lizard's clauses in every shot with those in the terminal. They also
  keep the FLOP! and DIVE! boxes inside the photograph, and the clauses below its picture.
- **Type.** A line of type stays in the room that it's given, for a sample of letters from several
  alphabets. The words of right-to-left names in the story are apart and in order, and a name in the
  tables is whole and keeps two thirds of its width. Two scripts measure random names in Chromium for
  that, and are skipped where it isn't installed.
- **The command.** Tests check its exit codes and warnings, that the page arrives whole wherever it's
  sent, and which files it may replace.

Nothing checks how the rest of the page looks, such as where things are placed or whether they can be
read.

To run the proofs, use `stet prove --thorough`. To run the tests, use `stet test --thorough --scripts`.

## Known limits
- The page has only been viewed in Chromium, and never with names in Chinese, Japanese or Thai.
- Widths are estimated for Times, and on the wide side, so a name in the tables that would only just
  fit may be broken.
- A name made of unusually wide signs, such as `‱`, or a page that's set in a wider font than Times,
  can be squeezed to less than two thirds of its width.
- A long name runs on to further lines in the tables, but in the photograph's scoreboard it's squeezed
  onto one.
- A joined emoji in a name, such as 👨‍👩‍👧‍👦, stretches its line of type. The line can still be read.
- Every pairing is played and printed, so time and size grow with the square of the field. A field of
  500 lizards takes about 20 seconds, and makes a page of over 50 MB.
