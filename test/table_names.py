#!/usr/bin/env python3
# In the tables, no line of a name is squeezed to less than two thirds of its width, and a word is
# broken only if it would have to be. Chromium measures that, for random names.
import collections
import random
import re
import string

from browser import ARABIC, DIRECTION_MARK, HEBREW, measure, page_of, skip_without_chromium, word_in

ENGLISH = [string.ascii_lowercase, string.ascii_letters + string.digits, "rJtj", "il", "WM"]
OTHERS = [
    HEBREW,
    ARABIC,
    "سشصضطظ",
    "абвгдежзийклмнопрстуфхцчшщыэюя",
    "АБВГДЕЖЗИЙКЛМНОПРСТУФХЦЧШЩЫЭЮЯ",
    "αβγδεζηθικλμνξοπρστυφχψω",
    "ΑΒΓΔΕΖΗΘΙΚΛΜΝΞΟΠΡΣΤΥΦΧΨΩ",
    "aeinrstéñøßł",
    ["🦎", "❤️", "🌵"],
]
ROOMS = {("16", "start"): 170, ("13", "start"): 158, ("13", "middle"): 87}
NAME_LINE = r"(<text [^>]*font-size='(1[36])'[^>]*text-anchor='(start|middle)'[^>]*>)(.*?)</text>"

# One line of a name. If it ends inside a word, `broken_word` is all of that word.
Line = collections.namedtuple("Line", "tag words room broken_word is_english")


# Each name begins with its own digit, which shows where its lines start.
def random_field(rng, alphabet):
    return [
        " ".join([f"{n}."] + [word_in(rng, alphabet, 36) for _ in range(rng.randint(1, 2))])
        for n in range(10)
    ]


# Returns the lines of the names in both tables, and checks that they spell those names.
def name_lines(field, is_english):
    page = page_of(field)
    lines = []
    for tag, size, anchor, words in re.findall(NAME_LINE, page[page.index(">Betrayals<") :]):
        words = words.replace(DIRECTION_MARK, "")
        if re.match(r"\d\.", words):
            name = rest = field[int(words[0])]
        assert rest.startswith(words), f"{words} isn't next in {name}"
        rest = rest[len(words) :]

        is_broken = rest and not rest.startswith(" ")
        word = name[: -len(rest)].split()[-1] + rest.split()[0] if is_broken else None
        lines.append(Line(tag, words, ROOMS[size, anchor], word, is_english))
        rest = rest.lstrip()
    return lines


def unsqueezed(line, words):
    return re.sub(" textLength='.*?'", "", line.tag) + f"{words}</text>"


def check_squeezing(lines):
    assert len(lines) > 1000
    for line, natural in zip(lines, measure(unsqueezed(line, line.words) for line in lines)):
        length = re.search(r"textLength='(\d+)'", line.tag)
        drawn = int(length[1]) if length else natural["width"]
        assert natural["width"] * 2 / 3 <= drawn <= line.room, f"{line}: {natural['width']} in {drawn}"


# The program has to estimate whether a word fits, so it's given a margin: a tenth in English, and
# elsewhere it just mustn't break a word that fits unsqueezed.
def check_breaking(lines):
    broken = [line for line in lines if line.broken_word]
    assert len(broken) > 300
    for line, whole in zip(broken, measure(unsqueezed(line, line.broken_word) for line in broken)):
        most = 1.5 * 0.9 if line.is_english and "bold" in line.tag else 1
        assert whole["width"] > most * line.room, f"{line}: the word is just {whole['width']} wide"


def main():
    skip_without_chromium()
    rng = random.Random(1)
    lines = []
    for alphabet in ENGLISH + OTHERS:
        for _ in range(3):
            lines += name_lines(random_field(rng, alphabet), alphabet in ENGLISH)

    check_squeezing(lines)
    check_breaking(lines)


main()
