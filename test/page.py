#!/usr/bin/env python3
# Has the built program play a large field with awkward names, and reads its page as XML.
import os
import re
import subprocess
import xml.etree.ElementTree as ElementTree

RULES = [
    "step aside if leaned on and heat above {}; lean if touching; step closer; lift the hottest",
    "plant all if heat above {}; swap diagonals",
    "lean if heat above {}; step closer; lift the hottest",
    "lean back only if leaned on and heat above {}; stand in the other’s shade; swap diagonals",
]
COUNT = 100

names = [f"<b>L'{n}\"&" for n in range(COUNT)]
with open("form.txt", "w", encoding="utf-8") as form:
    for n, name in enumerate(names):
        print(f"{name}: {RULES[n % len(RULES)].format(40 + n / 20)}", file=form)

command = [os.environ["PROGRAM"], "--no-roster", "form.txt"]
table = subprocess.run(command, check=True, capture_output=True, encoding="utf-8").stdout
page = ElementTree.parse("sports-page.svg").getroot()

# A browser silently ignores an animation whose times don't fit its values.
animations = [element for element in page.iter() if "keyTimes" in element.attrib]
assert len(animations) > 100
assert len({animation.get("dur") for animation in animations}) == 1
for animation in animations:
    times = [float(time) for time in animation.get("keyTimes").split(";")]
    assert len(times) == len(animation.get("values").split(";"))
    assert times[0] == 0 and times == sorted(times) and times[-1] <= 1
    assert times[-1] == 1 or animation.get("calcMode") == "discrete"

# The grid has every match, and the one in red is the closest.
texts = [(text, "".join(text.itertext())) for text in page.iter("{http://www.w3.org/2000/svg}text")]
cells = [(text, re.fullmatch(r"(?:[WL] ([\d.]+)°|D) \d+′", words)) for text, words in texts]
margins = [(float(found[1] or 0), text.get("fill")) for text, found in cells if found]
assert len(margins) == COUNT * (COUNT - 1)
assert [margin for margin, fill in margins if fill == "#b5261e"] == [min(margins)[0]]

# The page's standings are the ones that were printed, and each match gave out two points.
on_page = [words for _, words in texts]
rows = [line.split() for line in table.splitlines()[1 : COUNT + 1]]
assert sorted(row[1] for row in rows) == sorted(names)
assert sum(int(row[6]) for row in rows) == 2 * len(margins)
for row in rows:
    assert "|" + "|".join(row[2:]) + "|" in "|".join(on_page)

# Following a lizard leaves the standings alone, counts every minute twice and replays its closest.
command += ["--follow", names[0].upper()]
printed = subprocess.run(command, check=True, capture_output=True, encoding="utf-8").stdout
standings, *tables, _ = printed.split("\n\n")
assert standings == table.split("\n\n")[0]
matches, clauses, replay = [[line.split() for line in each.splitlines()[1:]] for each in tables]
rivals = [row[1] for row in rows if row[1] != names[0]]
assert [row[:2] for row in matches] == [[name, side] for name in rivals for side in ["west", "east"]]

*motions, footwork, no_motion, no_footwork, down = [int(row[-3]) for row in clauses]
minutes = sum(int(row[4]) for row in matches)
assert sum(motions) + no_motion + down == minutes == footwork + no_footwork + down

closest = min(matches, key=lambda row: (float(row[3][:-1]), -int(row[4])))
assert len(replay[1:]) == int(closest[4])
assert f"Following {names[0]} on the " in "".join(ElementTree.parse("sports-page.svg").getroot().itertext())
