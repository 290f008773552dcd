// The owner's examples, to the letter, by what they're about. main.tests runs them all.

pub data Case {
  arguments: Text,
  // What's in mine.txt before the run, and the name and contents of each other file.
  form: Text = "",
  other_files: List<(Text, Text)> = [],
  exit_code: Int = 0,
  stdout: Text = "",
  stderr: Text = "",
  // Where the page is saved, if the run succeeds.
  page: Text = "sports-page.svg",
}

pub const all: List<Case> = entering + saving + following

// The standings for the lizards that forms enter, and the complaints about forms that are wrong.
const entering: List<Case> = [
  Case {
    arguments: "",
    stdout: """
         Lizard            P  W  D   L  Pts  Heat diff  Falls  Betrayals
      1  Brutus           14  9  0   5   18     +4.67°      6          3
      2  Two-Step Tessa   14  9  0   5   18     +3.63°      0          0
      3  Hotfoot Harris   14  9  0   5   18     +2.90°      0          0
      4  Slippery Sid     14  7  0   7   14    +11.43°      0         14
      5  Old Grudge       14  7  0   7   14     +8.26°      3          0
      6  Fair Play Freda  14  7  0   7   14     +0.77°      1          0
      7  Trusting Tom     14  6  0   8   12     +0.15°      7          0
      8  Parasol Pete     14  2  0  12    4    -31.81°      0          0

      Open sports-page.svg in a browser for the replay.

      """,
  },
  Case {
    arguments: "mine.txt",
    form: """
      Fred: lean back only if leaned on; step closer; lift the hottest

      """,
    stdout: """
         Lizard            P   W  D   L  Pts  Heat diff  Falls  Betrayals
      1  Brutus           16  10  0   6   20     +5.55°      6          4
      2  Two-Step Tessa   16  10  0   6   20     +3.62°      0          0
      3  Hotfoot Harris   16  10  0   6   20     +2.66°      0          0
      4  Slippery Sid     16   8  0   8   16    +10.57°      0         14
      5  Old Grudge       16   8  0   8   16     +8.28°      3          0
      6  Fair Play Freda  16   8  0   8   16     +0.77°      1          0
      6  Fred             16   8  0   8   16     +0.77°      1          0
      8  Trusting Tom     16   7  0   9   14     +0.17°      7          0
      9  Parasol Pete     16   3  0  13    6    -32.39°      0          0

      Open sports-page.svg in a browser for the replay.

      """,
  },
  Case {
    arguments: "fan.txt mine.txt",
    form: """
      # My own
      Gus: lean if leaned on; step closer; swap diagonals

      """,
    other_files: [("fan.txt", "#1 Fan: swap diagonals\n")],
    stdout: """
         Lizard            P   W  D   L  Pts  Heat diff  Falls  Betrayals
      1  Brutus           16  11  0   5   22    +12.01°      6          3
      2  Two-Step Tessa   16  10  0   6   20     +3.21°      0          0
      3  Hotfoot Harris   16  10  0   6   20     +3.07°      0          0
      4  Old Grudge       16   9  0   7   18    +15.60°      3          0
      5  Slippery Sid     16   8  0   8   16    +10.57°      0         14
      6  Trusting Tom     16   8  0   8   16     +7.49°      7          0
      7  Fair Play Freda  16   8  0   8   16     +0.77°      1          0
      8  Gus              16   5  0  11   10    -20.33°      0          0
      9  Parasol Pete     16   3  0  13    6    -32.39°      0          0

      Open sports-page.svg in a browser for the replay.

      """,
    stderr: "noon-dune: fan.txt enters no lizard; lines that begin with # are skipped\n",
  },
  Case {
    arguments: "mine.txt",
    form: """
      A: hold
      B: plant all
      C: stay

      """,
    stdout: """
         Lizard            P   W  D   L  Pts  Heat diff  Falls  Betrayals
      1  Two-Step Tessa   20  15  0   5   30    +37.38°      0          0
      2  Brutus           20  15  0   5   30    +36.89°      6          3
      3  Hotfoot Harris   20  15  0   5   30    +36.50°      0          0
      4  Old Grudge       20  13  0   7   26    +40.48°      3          0
      5  Slippery Sid     20  13  0   7   26    +38.67°      0         14
      6  Fair Play Freda  20  13  0   7   26    +32.99°      1          0
      7  Trusting Tom     20  12  0   8   24    +32.37°      7          0
      8  Parasol Pete     20   8  0  12   16    -10.15°      0          0
      9  A                20   2  0  18    4    -81.71°      0          0
      9  B                20   2  0  18    4    -81.71°      0          0
      9  C                20   2  0  18    4    -81.71°      0          0

      Open sports-page.svg in a browser for the replay.

      """,
  },
  Case {
    arguments: "mine.txt -o duel.svg",
    form: """
      Sir Reginald Featherstonehaugh the Third: hold

      """,
    other_files: [("duel.svg", "")],
    stdout: """
         Lizard                                     P   W  D   L  Pts  Heat diff  Falls  Betrayals
      1  Brutus                                    16  11  0   5   22    +15.41°      6          3
      2  Two-Step Tessa                            16  11  0   5   22    +14.88°      0          0
      3  Hotfoot Harris                            16  11  0   5   22    +14.10°      0          0
      4  Slippery Sid                              16   9  0   7   18    +20.51°      0         14
      5  Old Grudge                                16   9  0   7   18    +19.00°      3          0
      6  Fair Play Freda                           16   9  0   7   18    +11.51°      1          0
      7  Trusting Tom                              16   8  0   8   16    +10.89°      7          0
      8  Parasol Pete                              16   4  0  12    8    -24.59°      0          0
      9  Sir Reginald Featherstonehaugh the Third  16   0  0  16    0    -81.71°      0          0

      Open duel.svg in a browser for the replay.

      """,
    page: "duel.svg",
  },
  Case {
    arguments: "--no-roster mine.txt -o duel.svg",
    form: """
      אבי כהן הגדול: lean if touching; step closer; lift the hottest
      محمد بن علي: step aside if leaned on and heat above 43; lean if touching; step closer; lift the hottest

      """,
    other_files: [("duel.svg", "")],
    stdout: """
         Lizard         P  W  D  L  Pts  Heat diff  Falls  Betrayals
      1  محمد بن علي    2  2  0  0    4     +4.42°      0          2
      2  אבי כהן הגדול  2  0  0  2    0     -4.42°      2          0

      Open duel.svg in a browser for the replay.

      """,
    page: "duel.svg",
  },
  Case {
    arguments: "one.txt two.txt",
    other_files: [("one.txt", "Gus: hold\n"), ("two.txt", "Ida: stay\nGUS: lean\n")],
    exit_code: 1,
    stderr: "noon-dune: two.txt:2: GUS is already entered\n",
  },
  Case {
    arguments: "missing.txt",
    exit_code: 2,
    stderr: "noon-dune: \"missing.txt\": no such file or folder\n",
  },
]

// Which files the page may replace, and where it can't be saved.
const saving: List<Case> = [
  Case {
    arguments: "--no-roster mine.txt -o old.svg",
    form: """
      A: hold if sun above 67; swap diagonals if held above 1
      B: hold if sun above 67; swap diagonals if held above 0

      """,
    other_files: [("old.svg", "<svg/>\n")],
    stdout: """
         Lizard  P  W  D  L  Pts  Heat diff  Falls  Betrayals
      1  B       2  1  1  0    3     +0.65°      0          0
      2  A       2  0  1  1    1     -0.65°      0          0

      Open old.svg in a browser for the replay.

      """,
    page: "old.svg",
  },
  Case {
    arguments: "-o drawing.svg",
    other_files: [("drawing.svg", "<?xml version='1.0'?><svg/>\n")],
    exit_code: 2,
    stderr: "noon-dune: the page would overwrite drawing.svg\n",
  },
  Case {
    arguments: "-o odd.svg",
    other_files: [("odd.svg", "<svg\nGus: hold\n")],
    exit_code: 2,
    stderr: "noon-dune: the page would overwrite odd.svg\n",
  },
  Case {
    arguments: "-o nowhere/page.svg",
    exit_code: 3,
    stderr: "noon-dune: the page wasn't saved: \"nowhere/page.svg\": no such file or folder\n",
  },
]

// The tables about a followed lizard.
const following: List<Case> = [
  Case {
    arguments: "mine.txt --no-roster --follow Still",
    form: """
      Still: stay if sun above 80
      Shy: step aside

      """,
    stdout: """
         Lizard  P  W  D  L  Pts  Heat diff  Falls  Betrayals
      1  Shy     2  1  1  0    3     +0.15°      0          0
      2  Still   2  0  1  1    1     -0.15°      0          0

      Rival  Side  Result  Margin  Minutes  Falls  Betrayed
      Shy    west  drew     0.00°       12      0         0
      Shy    east  lost     0.15°       12      0         0

         Clause                Obeyed  Overruled  Falls
      1  stay if sun above 80       0          0      0
         no motion                 24          0      0
         no footwork               24          0      0
         down                       0          0      0

      Replay: Still on the west side, against Shy
      Minute  Motion  Footwork  Gap     Toe  State     Rival toe  Rival state
           1       -         -    5  32.93°  standing     32.96°  standing
           2       -         -    5  35.25°  standing     35.27°  standing
           3       -         -    5  37.13°  standing     37.16°  standing
           4       -         -    5  38.70°  standing     38.72°  standing
           5       -         -    5  40.02°  standing     40.04°  standing
           6       -         -    5  41.14°  standing     41.16°  standing
           7       -         -    5  42.09°  standing     42.11°  standing
           8       -         -    5  42.91°  standing     42.92°  standing
           9       -         -    5  43.61°  standing     43.62°  standing
          10       -         -    5  44.22°  standing     44.22°  standing
          11       -         -    5  44.74°  standing     44.74°  standing
          12       -         -    5  45.19°  standing     45.19°  standing

      Open sports-page.svg in a browser for the replay.

      """,
  },
  Case {
    arguments: "mine.txt --no-roster -o duel.svg --follow Ida --against Sly",
    form: """
      Ida: lean if touching; step closer; lift the hottest
      Sly: step aside if leaned on; step closer; swap diagonals
      Rock: step closer; plant all

      """,
    stdout: """
         Lizard  P  W  D  L  Pts  Heat diff  Falls  Betrayals
      1  Sly     4  4  0  0    8    +20.37°      0          6
      2  Ida     4  2  0  2    4     +6.09°      6          0
      3  Rock    4  0  0  4    0    -26.46°      0          0

      Rival  Side  Result  Margin  Minutes  Falls  Betrayed
      Sly    west  lost     4.39°       13      3         3
      Sly    east  lost     5.62°       12      3         3

         Clause            Obeyed  Overruled  Falls
      1  lean if touching      12          0      6
      2  step closer            4         12      0
      3  lift the hottest      16          0      6
         no motion              0          0      0
         no footwork            0          0      0
         down                   9          0      0

      Replay: Ida on the west side, against Sly
      Minute  Motion  Footwork  Gap     Toe  State     Rival toe  Rival state
           1       2         3    2  32.91°  standing     33.01°  standing
           2       2         3    0  32.87°  standing     32.98°  standing
           3       1         3    0  35.67°  leaning      35.97°  leaned on
           4       1         3    1  38.43°  toppled      35.42°  standing
           5    down      down    0  40.45°  toppled      37.43°  standing
           6    down      down    0  41.96°  toppled      36.98°  standing
           7       1         3    0  41.66°  leaning      38.98°  leaned on
           8       1         3    1  42.84°  toppled      38.32°  standing
           9    down      down    0  43.76°  toppled      39.70°  standing
          10    down      down    0  44.48°  toppled      39.35°  standing
          11       1         3    0  44.29°  leaning      40.66°  leaned on
          12       1         3    1  44.92°  toppled      40.19°  standing
          13    down      down    0  45.42°  toppled      41.03°  standing

      Open duel.svg in a browser for the replay.

      """,
    page: "duel.svg",
  },
  Case {
    arguments: "mine.txt --no-roster --follow Wobble --side east",
    form: """
      Ann: swap diagonals
      Bob: hold
      Wobble: Lift  the hottest 3 if heat above 36;; step aside if falls above 0; swap diagonals; swap diagonals if held above 0

      """,
    stdout: """
         Lizard  P  W  D  L  Pts  Heat diff  Falls  Betrayals
      1  Ann     4  4  0  0    8    +23.80°      0          0
      2  Bob     4  2  0  2    4     -9.20°      0          0
      3  Wobble  4  0  0  4    0    -14.60°      8          0

      Rival  Side  Result  Margin  Minutes  Falls  Betrayed
      Ann    east  lost     6.62°       10      2         0
      Bob    east  lost     1.26°       10      2         0

         Clause                               Obeyed  Overruled  Falls
      1  lift the hottest 3 if heat above 36       4          0      4
      2  step aside if falls above 0               2          0      2
      3  swap diagonals                           10          4      0
      4  swap diagonals if held above 0            0         12      0
         no motion                                12          0      2
         no footwork                               0          0      0
         down                                      6          0      0

      Replay: Wobble on the east side, against Bob
      Minute  Motion  Footwork  Gap     Toe  State     Rival toe  Rival state
           1       -         3    4  32.97°  standing     32.93°  standing
           2       -         3    4  32.96°  standing     35.25°  standing
           3       -         3    4  35.11°  standing     37.13°  standing
           4       -         3    4  35.05°  standing     38.70°  standing
           5       -         3    4  36.71°  standing     40.02°  standing
           6       -         1    4  39.25°  toppled      41.14°  standing
           7    down      down    4  41.17°  toppled      42.09°  standing
           8    down      down    4  42.65°  toppled      42.91°  standing
           9       2         1    5  44.42°  toppled      43.61°  standing
          10    down      down    5  45.48°  toppled      44.22°  standing

      Open sports-page.svg in a browser for the replay.

      """,
  },
  Case {
    arguments: "mine.txt --follow gus",
    form: """
      Gus: lean if leaned on; step closer; swap diagonals

      """,
    stdout: """
         Lizard            P   W  D   L  Pts  Heat diff  Falls  Betrayals
      1  Brutus           16  11  0   5   22    +12.01°      6          3
      2  Two-Step Tessa   16  10  0   6   20     +3.21°      0          0
      3  Hotfoot Harris   16  10  0   6   20     +3.07°      0          0
      4  Old Grudge       16   9  0   7   18    +15.60°      3          0
      5  Slippery Sid     16   8  0   8   16    +10.57°      0         14
      6  Trusting Tom     16   8  0   8   16     +7.49°      7          0
      7  Fair Play Freda  16   8  0   8   16     +0.77°      1          0
      8  Gus              16   5  0  11   10    -20.33°      0          0
      9  Parasol Pete     16   3  0  13    6    -32.39°      0          0

      Rival            Side  Result  Margin  Minutes  Falls  Betrayed
      Brutus           west  lost     2.49°       86      0         0
      Brutus           east  lost     4.85°       64      0         0
      Two-Step Tessa   west  won      0.88°       69      0         0
      Two-Step Tessa   east  lost     0.46°       64      0         0
      Hotfoot Harris   west  won      0.47°       68      0         0
      Hotfoot Harris   east  lost     0.64°       64      0         0
      Old Grudge       west  lost     2.49°       86      0         0
      Old Grudge       east  lost     4.85°       64      0         0
      Slippery Sid     west  won      2.29°       54      0         0
      Slippery Sid     east  lost     1.43°       64      0         0
      Trusting Tom     west  lost     2.49°       86      0         0
      Trusting Tom     east  lost     4.85°       64      0         0
      Fair Play Freda  west  won      1.96°       64      0         0
      Fair Play Freda  east  lost     1.96°       64      0         0
      Parasol Pete     west  won      2.65°       48      0         0
      Parasol Pete     east  lost     2.07°       64      0         0

         Clause             Obeyed  Overruled  Falls
      1  lean if leaned on     432          0      0
      2  step closer           641        432      0
      3  swap diagonals       1073          0      0
         no motion               0          0      0
         no footwork             0          0      0
         down                    0          0      0

      Replay: Gus on the east side, against Two-Step Tessa
      Minute  Motion  Footwork  Gap     Toe  State     Rival toe  Rival state
           1       2         3    3  33.01°  standing     32.90°  standing
           2       2         3    2  32.98°  standing     32.90°  standing
           3       2         3    2  35.32°  standing     34.95°  standing
           4       2         3    2  35.13°  standing     34.96°  standing
           5       2         3    2  36.96°  standing     36.46°  standing
           6       2         3    2  36.75°  standing     36.48°  standing
           7       2         3    2  38.18°  standing     37.61°  standing
           8       2         3    2  38.00°  standing     37.65°  standing
           9       2         3    2  39.12°  standing     38.49°  standing
          10       2         3    2  38.98°  standing     38.55°  standing
          11       2         3    2  39.87°  standing     39.18°  standing
          12       2         3    2  39.76°  standing     39.26°  standing
          13       2         3    2  40.46°  standing     39.73°  standing
          14       2         3    2  40.39°  standing     39.81°  standing
          15       2         3    2  40.94°  standing     40.17°  standing
          16       2         3    2  40.90°  standing     40.25°  standing
          17       2         3    2  41.34°  standing     40.52°  standing
          18       2         3    2  41.32°  standing     40.61°  standing
          19       2         3    2  41.67°  standing     40.86°  standing
          20       2         3    2  41.68°  standing     41.00°  standing
          21       2         3    2  41.95°  standing     41.21°  standing
          22       2         3    2  41.97°  standing     41.37°  standing
          23       2         3    2  42.20°  standing     41.53°  standing
          24       2         3    2  42.23°  standing     41.69°  standing
          25       2         3    2  42.42°  standing     41.81°  standing
          26       2         3    2  42.45°  standing     41.97°  standing
          27       2         3    2  42.62°  standing     42.05°  standing
          28       2         3    2  42.65°  standing     42.22°  standing
          29       2         3    2  42.80°  standing     42.26°  standing
          30       2         3    2  42.84°  standing     42.43°  standing
          31       2         3    2  42.96°  standing     42.44°  standing
          32       2         3    2  43.01°  standing     42.62°  standing
          33       2         3    2  43.11°  standing     42.60°  standing
          34       2         3    2  43.16°  standing     42.79°  standing
          35       2         3    2  43.25°  standing     42.75°  standing
          36       2         3    2  43.31°  standing     42.94°  standing
          37       2         3    2  43.39°  standing     42.89°  standing
          38       2         3    2  43.45°  standing     43.08°  standing
          39       2         3    2  43.52°  standing     43.02°  standing
          40       2         3    2  43.58°  standing     43.22°  standing
          41       2         3    2  43.65°  standing     43.14°  standing
          42       2         3    2  43.71°  standing     43.34°  standing
          43       2         3    2  43.77°  standing     43.26°  standing
          44       2         3    2  43.84°  standing     43.46°  standing
          45       2         3    2  43.89°  standing     43.38°  standing
          46       2         3    2  43.96°  standing     43.58°  standing
          47       2         3    2  44.01°  standing     43.49°  standing
          48       2         3    2  44.08°  standing     43.70°  standing
          49       2         3    2  44.13°  standing     43.60°  standing
          50       2         3    2  44.20°  standing     43.81°  standing
          51       2         3    2  44.25°  standing     43.71°  standing
          52       2         3    2  44.31°  standing     43.92°  standing
          53       2         3    2  44.37°  standing     43.81°  standing
          54       2         3    2  44.42°  standing     44.03°  standing
          55       2         3    2  44.49°  standing     43.91°  standing
          56       2         3    2  44.54°  standing     44.14°  standing
          57       2         3    2  44.61°  standing     44.01°  standing
          58       2         3    2  44.66°  standing     44.25°  standing
          59       2         3    2  44.73°  standing     44.11°  standing
          60       2         3    2  44.78°  standing     44.35°  standing
          61       2         3    2  44.85°  standing     44.21°  standing
          62       2         3    2  44.89°  standing     44.45°  standing
          63       2         3    2  44.97°  standing     44.31°  standing
          64       2         3    2  45.01°  standing     44.55°  standing

      Open sports-page.svg in a browser for the replay.

      """,
  },
  Case {
    arguments: "--follow 'trusting  TOM' --against brutus --side east",
    stdout: """
         Lizard            P  W  D   L  Pts  Heat diff  Falls  Betrayals
      1  Brutus           14  9  0   5   18     +4.67°      6          3
      2  Two-Step Tessa   14  9  0   5   18     +3.63°      0          0
      3  Hotfoot Harris   14  9  0   5   18     +2.90°      0          0
      4  Slippery Sid     14  7  0   7   14    +11.43°      0         14
      5  Old Grudge       14  7  0   7   14     +8.26°      3          0
      6  Fair Play Freda  14  7  0   7   14     +0.77°      1          0
      7  Trusting Tom     14  6  0   8   12     +0.15°      7          0
      8  Parasol Pete     14  2  0  12    4    -31.81°      0          0

      Rival   Side  Result  Margin  Minutes  Falls  Betrayed
      Brutus  east  lost     1.20°      116      0         0

         Clause            Obeyed  Overruled  Falls
      1  lean if touching     114          0      0
      2  step closer            2        114      0
      3  lift the hottest     116          0      0
         no motion              0          0      0
         no footwork            0          0      0
         down                   0          0      0

      Replay: Trusting Tom on the east side, against Brutus
      Minute  Motion  Footwork  Gap     Toe  State     Rival toe  Rival state
           1       2         3    2  32.99°  standing     32.91°  standing
           2       2         3    0  32.98°  standing     32.87°  standing
           3       1         3    0  35.94°  leaning      35.67°  leaning
           4       1         3    0  35.64°  leaning      35.50°  leaning
           5       1         3    0  35.34°  leaning      35.23°  leaning
           6       1         3    0  35.45°  leaning      35.15°  leaning
           7       1         3    0  37.29°  leaning      36.87°  leaning
           8       1         3    0  36.92°  leaning      36.77°  leaning
           9       1         3    0  36.65°  leaning      36.52°  leaning
          10       1         3    0  37.01°  leaning      36.53°  leaning
          11       1         3    0  38.15°  leaning      37.60°  leaning
          12       1         3    0  37.70°  leaning      37.54°  leaning
          13       1         3    0  37.49°  leaning      37.34°  leaning
          14       1         3    0  38.04°  leaning      37.41°  leaning
          15       1         3    0  38.75°  leaning      38.07°  leaning
          16       1         3    0  38.22°  leaning      38.04°  leaning
          17       1         3    0  38.04°  leaning      37.88°  leaning
          18       1         3    0  38.75°  leaning      37.98°  leaning
          19       1         3    0  39.21°  leaning      38.40°  leaning
          20       1         3    0  38.59°  leaning      38.38°  leaning
          21       1         3    0  38.43°  leaning      38.25°  leaning
          22       1         3    0  39.28°  leaning      38.39°  leaning
          23       1         3    0  39.57°  leaning      38.66°  leaning
          24       1         3    0  38.86°  leaning      38.64°  leaning
          25       1         3    0  38.73°  leaning      38.53°  leaning
          26       1         3    0  39.69°  leaning      38.69°  leaning
          27       1         3    0  39.89°  leaning      38.87°  leaning
          28       1         3    0  39.09°  leaning      38.86°  leaning
          29       1         3    0  38.96°  leaning      38.75°  leaning
          30       1         3    0  40.03°  leaning      38.93°  leaning
          31       1         3    0  40.18°  leaning      39.05°  leaning
          32       1         3    0  39.28°  leaning      39.04°  leaning
          33       1         3    0  39.16°  leaning      38.93°  leaning
          34       1         3    0  40.33°  leaning      39.12°  leaning
          35       1         3    0  40.44°  leaning      39.21°  leaning
          36       1         3    0  39.49°  leaning      39.20°  leaning
          37       1         3    0  39.34°  leaning      39.09°  leaning
          38       1         3    0  40.61°  leaning      39.29°  leaning
          39       1         3    0  40.14°  leaning      39.35°  leaning
          40       1         3    0  40.21°  leaning      39.35°  leaning
          41       1         3    0  39.50°  leaning      39.22°  leaning
          42       1         3    0  40.87°  leaning      39.45°  leaning
          43       1         3    0  40.07°  leaning      39.49°  leaning
          44       1         3    0  40.70°  leaning      39.49°  leaning
          45       1         3    0  39.72°  leaning      39.35°  leaning
          46       1         3    0  41.12°  leaning      39.60°  leaning
          47       1         3    0  40.10°  leaning      39.63°  leaning
          48       1         3    0  40.31°  leaning      39.62°  leaning
          49       1         3    0  40.59°  leaning      39.48°  leaning
          50       1         3    0  40.72°  leaning      39.74°  leaning
          51       1         3    0  40.86°  leaning      39.77°  leaning
          52       1         3    0  40.22°  leaning      39.75°  leaning
          53       1         3    0  41.13°  leaning      39.60°  leaning
          54       1         3    0  40.59°  leaning      39.87°  leaning
          55       1         3    0  41.35°  leaning      39.91°  leaning
          56       1         3    0  40.31°  leaning      39.89°  leaning
          57       1         3    0  41.54°  leaning      39.72°  leaning
          58       1         3    0  40.58°  leaning      40.00°  leaning
          59       1         3    0  40.84°  leaning      40.04°  leaning
          60       1         3    0  41.21°  leaning      40.03°  leaning
          61       1         3    0  41.87°  leaning      39.84°  leaning
          62       1         3    0  40.79°  leaning      40.14°  leaning
          63       1         3    0  40.69°  leaning      40.18°  leaning
          64       1         3    0  41.77°  leaning      40.16°  leaning
          65       1         3    0  41.28°  leaning      39.96°  leaning
          66       1         3    0  41.64°  leaning      40.27°  leaning
          67       1         3    0  40.66°  leaning      40.31°  leaning
          68       1         3    0  42.18°  leaning      40.29°  leaning
          69       1         3    0  41.14°  leaning      40.08°  leaning
          70       1         3    0  42.17°  leaning      40.40°  leaning
          71       1         3    0  41.06°  leaning      40.44°  leaning
          72       1         3    0  42.51°  leaning      40.42°  leaning
          73       1         3    0  41.37°  leaning      40.34°  leaning
          74       1         3    0  41.35°  leaning      40.54°  leaning
          75       1         3    0  42.04°  leaning      40.57°  leaning
          76       1         3    0  41.77°  leaning      40.99°  leaning
          77       1         3    0  42.26°  leaning      40.85°  leaning
          78       1         3    0  41.20°  leaning      40.67°  leaning
          79       1         3    0  42.62°  leaning      40.70°  leaning
          80       1         3    0  41.60°  leaning      41.56°  leaning
          81       1         3    0  42.81°  leaning      41.32°  leaning
          82       1         3    0  41.64°  leaning      40.80°  leaning
          83       1         3    0  43.04°  leaning      40.83°  leaning
          84       1         3    0  41.85°  leaning      42.02°  leaning
          85       1         3    0  41.80°  leaning      41.71°  leaning
          86       1         3    0  42.65°  leaning      40.94°  leaning
          87       1         3    0  42.21°  leaning      40.97°  leaning
          88       1         3    0  42.84°  leaning      42.39°  leaning
          89       1         3    0  41.67°  leaning      42.02°  leaning
          90       1         3    0  43.26°  leaning      41.07°  leaning
          91       1         3    0  42.05°  leaning      41.10°  leaning
          92       1         3    0  42.18°  leaning      42.71°  leaning
          93       1         3    0  42.87°  leaning      42.27°  leaning
          94       1         3    0  42.61°  leaning      41.20°  leaning
          95       1         3    0  43.13°  leaning      41.24°  leaning
          96       1         3    0  41.94°  leaning      42.98°  leaning
          97       1         3    0  43.56°  leaning      42.50°  leaning
          98       1         3    0  42.37°  leaning      41.36°  leaning
          99       1         3    0  43.76°  leaning      41.37°  leaning
         100       1         3    0  42.50°  leaning      43.22°  leaning
         101       1         3    0  44.03°  leaning      42.04°  leaning
         102       1         3    0  42.75°  leaning      42.16°  leaning
         103       1         3    0  42.50°  leaning      41.50°  leaning
         104       1         3    0  43.62°  leaning      43.44°  leaning
         105       1         3    0  43.19°  leaning      42.21°  leaning
         106       1         3    0  43.82°  leaning      42.63°  leaning
         107       1         3    0  42.78°  leaning      42.13°  leaning
         108       1         3    0  44.27°  leaning      43.20°  leaning
         109       1         3    0  43.65°  leaning      43.09°  leaning
         110       1         3    0  44.43°  leaning      42.97°  leaning
         111       1         3    0  43.32°  leaning      42.85°  leaning
         112       1         3    0  44.71°  leaning      43.50°  leaning
         113       1         3    0  44.20°  leaning      43.59°  leaning
         114       1         3    0  44.85°  leaning      43.23°  leaning
         115       1         3    0  43.83°  leaning      43.44°  leaning
         116       1         3    0  45.06°  leaning      43.86°  leaning

      Open sports-page.svg in a browser for the replay.

      """,
  },
  Case {
    arguments: "mine.txt --no-roster --follow Shady --side west",
    form: """
      Shady: stand in the other's shade; step aside; lift the hottest
      Statue: hold

      """,
    stdout: """
         Lizard  P  W  D  L  Pts  Heat diff  Falls  Betrayals
      1  Shady   2  2  0  0    4    +11.55°      0          0
      2  Statue  2  0  0  2    0    -11.55°      0          0

      Rival   Side  Result  Margin  Minutes  Falls  Betrayed
      Statue  west  won      6.07°       12      0         0

         Clause                      Obeyed  Overruled  Falls
      1  stand in the other's shade      12          0      0
      2  step aside                       0         12      0
      3  lift the hottest                12          0      0
         no motion                        0          0      0
         no footwork                      0          0      0
         down                             0          0      0

      Replay: Shady on the west side, against Statue
      Minute  Motion  Footwork  Gap     Toe  State     Rival toe  Rival state
           1       1         3    3  32.94°  standing     32.98°  standing
           2       1         3    2  32.89°  standing     35.31°  standing
           3       1         3    2  35.12°  standing     37.20°  standing
           4       1         3    2  34.94°  standing     38.77°  standing
           5       1         3    2  36.65°  standing     40.09°  standing
           6       1         3    2  36.46°  standing     41.21°  standing
           7       1         3    2  37.78°  standing     42.17°  standing
           8       1         3    2  37.61°  standing     42.99°  standing
           9       1         3    2  38.64°  standing     43.69°  standing
          10       1         3    2  38.50°  standing     44.30°  standing
          11       1         3    2  39.30°  standing     44.82°  standing
          12       1         3    2  39.20°  standing     45.27°  standing

      Open sports-page.svg in a browser for the replay.

      """,
  },
  Case {
    arguments: "mine.txt --no-roster --follow Shady --side east",
    form: """
      Shady: stand in the other's shade; step aside; lift the hottest
      Statue: hold

      """,
    stdout: """
         Lizard  P  W  D  L  Pts  Heat diff  Falls  Betrayals
      1  Shady   2  2  0  0    4    +11.55°      0          0
      2  Statue  2  0  0  2    0    -11.55°      0          0

      Rival   Side  Result  Margin  Minutes  Falls  Betrayed
      Statue  east  won      5.48°       12      0         0

         Clause                      Obeyed  Overruled  Falls
      1  stand in the other's shade      12          0      0
      2  step aside                       0         12      0
      3  lift the hottest                12          0      0
         no motion                        0          0      0
         no footwork                      0          0      0
         down                             0          0      0

      Replay: Shady on the east side, against Statue
      Minute  Motion  Footwork  Gap     Toe  State     Rival toe  Rival state
           1       1         3    4  32.98°  standing     32.93°  standing
           2       1         3    4  32.98°  standing     35.25°  standing
           3       1         3    4  35.06°  standing     37.13°  standing
           4       1         3    4  35.12°  standing     38.70°  standing
           5       1         3    4  36.62°  standing     40.02°  standing
           6       1         3    4  36.73°  standing     41.14°  standing
           7       1         3    4  37.84°  standing     42.09°  standing
           8       1         3    4  37.97°  standing     42.91°  standing
           9       1         3    4  38.79°  standing     43.61°  standing
          10       1         3    4  38.94°  standing     44.22°  standing
          11       1         3    4  39.55°  standing     44.74°  standing
          12       1         3    4  39.71°  standing     45.19°  standing

      Open sports-page.svg in a browser for the replay.

      """,
  },
  Case {
    arguments: "mine.txt --no-roster --follow Shady --side west",
    form: """
      Shady: stand in the other's shade if sun above 60; swap diagonals
      Crest: step closer; swap diagonals

      """,
    stdout: """
         Lizard  P  W  D  L  Pts  Heat diff  Falls  Betrayals
      1  Shady   2  1  0  1    2     +0.91°      0          0
      2  Crest   2  1  0  1    2     -0.91°      0          0

      Rival  Side  Result  Margin  Minutes  Falls  Betrayed
      Crest  west  won      1.79°       64      0         0

         Clause                                      Obeyed  Overruled  Falls
      1  stand in the other's shade if sun above 60      60          0      0
      2  swap diagonals                                  64          0      0
         no motion                                        4          0      0
         no footwork                                      0          0      0
         down                                             0          0      0

      Replay: Shady on the west side, against Crest
      Minute  Motion  Footwork  Gap     Toe  State     Rival toe  Rival state
           1       -         2    3  32.90°  standing     33.01°  standing
           2       -         2    2  32.90°  standing     32.98°  standing
           3       -         2    2  34.95°  standing     35.32°  standing
           4       -         2    2  34.96°  standing     35.13°  standing
           5       1         2    2  36.46°  standing     36.96°  standing
           6       1         2    2  36.48°  standing     36.75°  standing
           7       1         2    2  37.61°  standing     38.18°  standing
           8       1         2    2  37.65°  standing     38.00°  standing
           9       1         2    2  38.49°  standing     39.12°  standing
          10       1         2    2  38.55°  standing     38.98°  standing
          11       1         2    2  39.18°  standing     39.87°  standing
          12       1         2    2  39.26°  standing     39.76°  standing
          13       1         2    2  39.73°  standing     40.46°  standing
          14       1         2    2  39.81°  standing     40.39°  standing
          15       1         2    2  40.17°  standing     40.94°  standing
          16       1         2    2  40.25°  standing     40.90°  standing
          17       1         2    2  40.52°  standing     41.34°  standing
          18       1         2    2  40.61°  standing     41.32°  standing
          19       1         2    1  41.30°  standing     41.67°  standing
          20       1         2    1  41.20°  standing     41.68°  standing
          21       1         2    1  41.66°  standing     41.95°  standing
          22       1         2    1  41.51°  standing     41.97°  standing
          23       1         2    1  41.84°  standing     42.20°  standing
          24       1         2    1  41.69°  standing     42.23°  standing
          25       1         2    1  41.94°  standing     42.42°  standing
          26       1         2    1  41.81°  standing     42.45°  standing
          27       1         2    1  42.01°  standing     42.62°  standing
          28       1         2    1  41.91°  standing     42.65°  standing
          29       1         2    1  42.06°  standing     42.80°  standing
          30       1         2    1  42.00°  standing     42.84°  standing
          31       1         2    1  42.12°  standing     42.96°  standing
          32       1         2    1  42.08°  standing     43.01°  standing
          33       1         2    1  42.17°  standing     43.11°  standing
          34       1         2    1  42.16°  standing     43.16°  standing
          35       1         2    1  42.23°  standing     43.25°  standing
          36       1         2    1  42.24°  standing     43.31°  standing
          37       1         2    1  42.29°  standing     43.39°  standing
          38       1         2    1  42.31°  standing     43.45°  standing
          39       1         2    1  42.35°  standing     43.52°  standing
          40       1         2    1  42.39°  standing     43.58°  standing
          41       1         2    1  42.41°  standing     43.65°  standing
          42       1         2    1  42.46°  standing     43.71°  standing
          43       1         2    1  42.48°  standing     43.77°  standing
          44       1         2    1  42.53°  standing     43.84°  standing
          45       1         2    0  43.34°  standing     43.89°  standing
          46       1         2    0  43.13°  standing     43.96°  standing
          47       1         2    0  43.55°  standing     44.01°  standing
          48       1         2    0  43.38°  standing     44.08°  standing
          49       1         2    0  43.53°  standing     44.13°  standing
          50       1         2    0  43.40°  standing     44.20°  standing
          51       1         2    0  43.44°  standing     44.25°  standing
          52       1         2    0  43.35°  standing     44.31°  standing
          53       1         2    0  43.35°  standing     44.37°  standing
          54       1         2    0  43.28°  standing     44.42°  standing
          55       1         2    0  43.28°  standing     44.49°  standing
          56       1         2    0  43.23°  standing     44.54°  standing
          57       1         2    0  43.23°  standing     44.61°  standing
          58       1         2    0  43.20°  standing     44.66°  standing
          59       1         2    0  43.20°  standing     44.73°  standing
          60       1         2    0  43.19°  standing     44.78°  standing
          61       1         2    0  43.20°  standing     44.85°  standing
          62       1         2    0  43.20°  standing     44.89°  standing
          63       1         2    0  43.21°  standing     44.97°  standing
          64       1         2    0  43.22°  standing     45.01°  standing

      Open sports-page.svg in a browser for the replay.

      """,
  },
  Case {
    arguments: "mine.txt --no-roster --follow Tardy --side west",
    form: """
      Tardy: Stand in the  Other’s Shade only if sun above 64; swap diagonals
      Post: swap diagonals if held above 2

      """,
    stdout: """
         Lizard  P  W  D  L  Pts  Heat diff  Falls  Betrayals
      1  Tardy   2  2  0  0    4     +2.15°      0          0
      2  Post    2  0  0  2    0     -2.15°      0          0

      Rival  Side  Result  Margin  Minutes  Falls  Betrayed
      Post   west  won      1.29°       48      0         0

         Clause                                           Obeyed  Overruled  Falls
      1  stand in the other’s shade only if sun above 64      28          0      0
      2  swap diagonals                                       48          0      0
         no motion                                            20          0      0
         no footwork                                           0          0      0
         down                                                  0          0      0

      Replay: Tardy on the west side, against Post
      Minute  Motion  Footwork  Gap     Toe  State     Rival toe  Rival state
           1       -         2    4  32.90°  standing     32.98°  standing
           2       -         2    4  32.94°  standing     35.31°  standing
           3       -         2    4  35.01°  standing     37.20°  standing
           4       -         2    4  35.07°  standing     38.77°  standing
           5       -         2    4  36.59°  standing     40.09°  standing
           6       -         2    4  36.66°  standing     41.21°  standing
           7       -         2    4  37.81°  standing     40.19°  standing
           8       -         2    4  37.89°  standing     39.26°  standing
           9       -         2    4  38.77°  standing     40.26°  standing
          10       -         2    4  38.86°  standing     40.00°  standing
          11       -         2    4  39.53°  standing     41.26°  standing
          12       -         2    4  39.62°  standing     42.29°  standing
          13       -         2    4  40.13°  standing     41.17°  standing
          14       -         2    4  40.23°  standing     40.75°  standing
          15       -         2    4  40.62°  standing     41.86°  standing
          16       -         2    4  40.73°  standing     40.79°  standing
          17       -         2    4  41.02°  standing     42.01°  standing
          18       -         2    4  41.14°  standing     42.99°  standing
          19       -         2    4  41.35°  standing     41.80°  standing
          20       -         2    4  41.48°  standing     41.75°  standing
          21       1         2    4  41.63°  standing     42.76°  standing
          22       1         2    4  41.76°  standing     41.60°  standing
          23       1         2    4  41.87°  standing     42.53°  standing
          24       1         2    4  42.01°  standing     43.50°  standing
          25       1         2    4  42.08°  standing     42.27°  standing
          26       1         2    4  42.22°  standing     42.39°  standing
          27       1         2    4  42.27°  standing     43.36°  standing
          28       1         2    4  42.40°  standing     42.14°  standing
          29       1         2    4  42.43°  standing     42.96°  standing
          30       1         2    4  42.57°  standing     43.92°  standing
          31       1         2    4  42.58°  standing     42.65°  standing
          32       1         2    4  42.72°  standing     42.83°  standing
          33       1         2    4  42.72°  standing     43.79°  standing
          34       1         2    4  42.87°  standing     42.53°  standing
          35       1         2    4  42.85°  standing     43.33°  standing
          36       1         2    4  43.01°  standing     44.30°  standing
          37       1         2    4  42.97°  standing     43.00°  standing
          38       1         2    4  43.14°  standing     43.21°  standing
          39       1         2    4  43.09°  standing     44.17°  standing
          40       1         2    4  43.26°  standing     42.88°  standing
          41       1         2    4  43.20°  standing     43.68°  standing
          42       1         2    4  43.38°  standing     44.65°  standing
          43       1         2    4  43.31°  standing     43.31°  standing
          44       1         2    4  43.49°  standing     43.55°  standing
          45       1         2    4  43.42°  standing     44.51°  standing
          46       1         2    4  43.60°  standing     43.19°  standing
          47       1         2    4  43.53°  standing     44.02°  standing
          48       1         2    4  43.71°  standing     45.00°  standing

      Open sports-page.svg in a browser for the replay.

      """,
  },
  Case {
    arguments: "mine.txt --follow Ida --against 'Slippery Sid' --side east",
    form: """
      Ida: step closer only if gap above 0; Lean Back; lift the hottest only if held above 0

      """,
    stdout: """
         Lizard            P   W  D   L  Pts  Heat diff  Falls  Betrayals
      1  Brutus           16  11  0   5   22     +5.87°      6          4
      2  Two-Step Tessa   16  10  0   6   20     +3.62°      0          0
      3  Hotfoot Harris   16  10  0   6   20     +2.66°      0          0
      4  Slippery Sid     16   9  0   7   18    +19.56°      0         19
      5  Old Grudge       16   8  0   8   16     +8.24°      3          0
      6  Fair Play Freda  16   8  0   8   16     +1.28°      1          0
      7  Trusting Tom     16   7  0   9   14     +0.13°      7          0
      8  Ida              16   7  0   9   14     -1.87°      6          0
      9  Parasol Pete     16   2  0  14    4    -39.49°      0          0

      Rival         Side  Result  Margin  Minutes  Falls  Betrayed
      Slippery Sid  east  lost     5.70°       10      2         2

         Clause                                 Obeyed  Overruled  Falls
      1  step closer only if gap above 0             2          0      0
      2  lean back                                   4          2      2
      3  lift the hottest only if held above 0       5          0      2
         no motion                                   0          0      0
         no footwork                                 1          0      0
         down                                        4          0      0

      Replay: Ida on the east side, against Slippery Sid
      Minute  Motion  Footwork  Gap     Toe  State     Rival toe  Rival state
           1       1         -    2  33.01°  standing     32.91°  standing
           2       1         3    0  35.50°  standing     35.34°  standing
           3       2         3    0  35.77°  leaning      37.70°  leaned on
           4       2         3    1  38.53°  toppled      39.28°  standing
           5    down      down    0  40.54°  toppled      38.43°  standing
           6    down      down    0  42.12°  toppled      38.10°  standing
           7       2         3    0  42.52°  leaning      39.58°  leaned on
           8       2         3    1  43.72°  toppled      40.87°  standing
           9    down      down    0  44.65°  toppled      39.88°  standing
          10    down      down    0  45.38°  toppled      39.68°  standing

      Open sports-page.svg in a browser for the replay.

      """,
  },
  Case {
    arguments: "mine.txt --no-roster --follow Nosy --side east",
    form: "\u{feff}# Mine\r\n\r\nNosy: step aside if rival down and rival falls below 2; step closer unless gap below 1 and not leaning; lift near front and far back if rival lifts above 2; swap diagonals\r\nClumsy: lift the hottest 4 if heat above 35; lean if touching; step closer; lift the hottest\r\n",
    stdout: """
         Lizard  P  W  D  L  Pts  Heat diff  Falls  Betrayals
      1  Nosy    2  2  0  0    4    +11.46°      0          0
      2  Clumsy  2  0  0  2    0    -11.46°      5          0

      Rival   Side  Result  Margin  Minutes  Falls  Betrayed
      Clumsy  east  won      4.68°       10      0         0

         Clause                                               Obeyed  Overruled  Falls
      1  step aside if rival down and rival falls below 2          3          0      0
      2  step closer unless gap below 1 and not leaning            5          2      0
      3  lift near front and far back if rival lifts above 2       1          0      0
      4  swap diagonals                                            9          1      0
         no motion                                                 2          0      0
         no footwork                                               0          0      0
         down                                                      0          0      0

      Replay: Nosy on the east side, against Clumsy
      Minute  Motion  Footwork  Gap     Toe  State      Rival toe  Rival state
           1       2         4    2  33.01°  standing      32.91°  standing
           2       2         4    0  32.98°  standing      32.87°  standing
           3       -         4    0  35.97°  leaned on     35.67°  leaning
           4       -         3    0  37.89°  standing      38.43°  toppled
           5       1         4    1  37.17°  standing      40.45°  toppled
           6       1         4    2  39.14°  standing      41.96°  toppled
           7       1         4    3  38.30°  standing      43.10°  toppled
           8       2         4    2  39.91°  standing      43.98°  toppled
           9       2         4    1  39.00°  standing      44.66°  toppled
          10       2         4    0  40.52°  standing      45.20°  toppled

      Open sports-page.svg in a browser for the replay.

      """,
  },
]
