#!/usr/bin/env python3
# Has Chromium set the type of pages with random names, since only a browser knows where letters go.
import html
import json
import os
import random
import re
import shutil
import subprocess
import string
import sys

if not shutil.which("chromium"):
    with open(os.environ["SKIP_FILE"], "w") as reason:
        print("Chromium isn't installed", file=reason)
    sys.exit()

RULES = [
    "lean if touching; step closer; lift the hottest",
    "step aside if leaned on and heat above 43; lean if touching; step closer; lift the hottest",
    "hold",
]

# Gives each line's words, its width, and where each of its characters starts and ends.
MEASURE = """
document.querySelector("pre").textContent = JSON.stringify(
  [...document.querySelectorAll("text")].map(text => {
    const boxes = text.textContent.split("").map((_, at) => text.getExtentOfChar(at));
    const spans = boxes.map(box => [box.x, box.x + box.width]);
    return {words: text.textContent, spans, width: text.getComputedTextLength()};
  })
);
"""


def page_of(names):
    with open("form.txt", "w", encoding="utf-8") as form:
        for index, name in enumerate(names):
            print(f"{name}: {RULES[min(index, len(RULES) - 1)]}", file=form)
    subprocess.run([os.environ["PROGRAM"], "--no-roster", "form.txt"], check=True, capture_output=True)
    with open("sports-page.svg", encoding="utf-8") as page:
        return page.read()


def set_in_chromium(page, lines):
    source = f"<meta charset=utf-8>{page[:page.index('>') + 1]}{''.join(lines)}</svg>"
    with open("lines.html", "w", encoding="utf-8") as file:
        file.write(f"{source}<pre></pre><script>{MEASURE}</script>")
    command = ["chromium", "--headless", "--no-sandbox", "--user-data-dir=profile", "--dump-dom"]
    done = subprocess.run(command + ["lines.html"], check=True, capture_output=True, timeout=100)
    return json.loads(html.unescape(re.search("<pre>(.*?)</pre>", done.stdout.decode())[1]))


rng = random.Random(1)


def word_in(alphabet, longest):
    return "".join(rng.choices(alphabet, k=rng.randint(2, longest)))


# In the story, there's clear space between any two words, and a name's words run from the right.
RIGHT_TO_LEFT = ["אבגדהוזחטיכלמנסעפצקרשת", "ابتجحدرسشصضطعفقكلمنهوي", "ߊߋߌߍߎߏߐߓߔߕߖߘ"]
fields = [["אבי כהן הגדול", "محمد بن علي"], ["אבי 2", "Brutus"]]
for _ in range(40):
    field = []
    for alphabet in rng.choices(RIGHT_TO_LEFT, k=3):
        words = [word_in(alphabet, 6)]
        for _ in range(rng.randint(1, 3)):
            words += rng.choice([[], [str(rng.randint(200, 999))], ["-"]]) + [word_in(alphabet, 6)]
        field.append(" ".join(words + rng.choice([[], [str(rng.randint(200, 999))]])))
    fields.append(field)

pages = [page_of(field) for field in fields]
stories = [re.findall(r"<text [^>]*font-size='17'.*?</text>", page) for page in pages]
lines = iter(set_in_chromium(pages[0], sum(stories, [])))
pairs_seen = 0
for field, story in zip(fields, stories):
    pairs = {pair for name in field for pair in zip(name.split(), name.split()[1:])}
    for _, line in zip(story, lines):
        words = []
        for found in re.finditer("[^ \u200f]+", line["words"]):
            # A name's last word is measured without the sentence's punctuation.
            word = found[0].rstrip(".,")
            edges = sum(line["spans"][found.start() : found.start() + len(word)], [])
            words.append((min(edges), max(edges), word))

        for left, right in zip(sorted(words), sorted(words)[1:]):
            assert right[0] - left[1] > 2.5, f"{left} and {right} run together in {line['words']}"
        for first, second in zip(words, words[1:]):
            if (first[2], second[2]) in pairs:
                assert second < first, f"{first} and {second} are swapped in {line['words']}"
                pairs_seen += 1

assert pairs_seen > 500

# In the tables, no line of a name is squeezed to less than two thirds of its width, and a word is
# broken only if it would have to be. The program has to estimate that, so it's given a margin: a
# tenth in English, and elsewhere it just mustn't break a word that fits unsqueezed.
ENGLISH = [string.ascii_lowercase, string.ascii_letters + string.digits, "rJtj", "il", "WM"]
OTHERS = RIGHT_TO_LEFT[:2] + [
    "سشصضطظ",
    "абвгдежзийклмнопрстуфхцчшщыэюя",
    "АБВГДЕЖЗИЙКЛМНОПРСТУФХЦЧШЩЫЭЮЯ",
    "αβγδεζηθικλμνξοπρστυφχψω",
    "ΑΒΓΔΕΖΗΘΙΚΛΜΝΞΟΠΡΣΤΥΦΧΨΩ",
    "aeinrstéñøßł",
    ["🦎", "❤️", "🌵"],
]
ROOMS = {("16", "start"): 170, ("13", "start"): 158, ("13", "middle"): 87}
NAME_LINE = r"(<text [^>]*font-size='(1[36])'[^>]*text-anchor='(start|middle)'[^>]*>)(.*?)</text>"

squeezed, broken = [], []
for alphabet in ENGLISH + OTHERS:
    for _ in range(3):
        # Each name begins with its own digit, which shows where its lines start.
        field = [
            " ".join([f"{n}."] + [word_in(alphabet, 36) for _ in range(rng.randint(1, 2))])
            for n in range(10)
        ]
        page = page_of(field)
        tables = page[page.index(">Betrayals<") :]
        for tag, size, anchor, words in re.findall(NAME_LINE, tables):
            words = words.replace("\u200f", "")
            if re.match(r"\d\.", words):
                name = rest = field[int(words[0])]
            assert rest.startswith(words), f"{words} isn't next in {name}"
            rest = rest[len(words) :]

            unsqueezed = re.sub(" textLength='.*?'", "", tag)
            length = re.search(r"textLength='(\d+)'", tag)
            squeezed.append((f"{unsqueezed}{words}</text>", length, ROOMS[size, anchor]))
            if rest and not rest.startswith(" "):
                word = name[: -len(rest)].split()[-1] + rest.split()[0]
                most = 1.5 * 0.9 if alphabet in ENGLISH and "bold" in tag else 1
                broken.append((f"{unsqueezed}{word}</text>", most * ROOMS[size, anchor]))
            rest = rest.lstrip()

for (_, length, room), line in zip(squeezed, set_in_chromium(page, [each[0] for each in squeezed])):
    drawn = int(length[1]) if length else line["width"]
    assert line["width"] * 2 / 3 <= drawn <= room, f"{line['words']}: {line['width']} in {drawn}"
for (_, most), line in zip(broken, set_in_chromium(page, [each[0] for each in broken])):
    assert line["width"] > most, f"{line['words']} is broken, though it's just {line['width']} wide"

assert len(squeezed) > 1000 and len(broken) > 300
