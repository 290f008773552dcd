#!/usr/bin/env python3
# In the story, there's clear space between any two words, and the words of a right-to-left name run
# from the right. Chromium measures that, for random names.
import random
import re

from browser import ARABIC, DIRECTION_MARK, HEBREW, measure, page_of, skip_without_chromium, word_in

NKO = "ߊߋߌߍߎߏߐߓߔߕߖߘ"


# A name of a few words, which may have numbers and dashes among them.
def random_name(rng, alphabet):
    words = [word_in(rng, alphabet, 6)]
    for _ in range(rng.randint(1, 3)):
        words += rng.choice([[], [str(rng.randint(200, 999))], ["-"]]) + [word_in(rng, alphabet, 6)]
    return " ".join(words + rng.choice([[], [str(rng.randint(200, 999))]]))


# Returns each word of a measured line, after its left and right edges.
def placed_words(line):
    words = []
    for found in re.finditer(f"[^ {DIRECTION_MARK}]+", line["words"]):
        # A name's last word is measured without the sentence's punctuation.
        word = found[0].rstrip(".,")
        edges = sum(line["spans"][found.start() : found.start() + len(word)], [])
        words.append((min(edges), max(edges), word))
    return words


# Returns how many pairs of words from these names it found in the line.
def check_line(line, names):
    words = placed_words(line)
    for left, right in zip(sorted(words), sorted(words)[1:]):
        assert right[0] - left[1] > 2.5, f"{left} and {right} run together in {line['words']}"

    pairs = {pair for name in names for pair in zip(name.split(), name.split()[1:])}
    found = [(first, second) for first, second in zip(words, words[1:]) if (first[2], second[2]) in pairs]
    for first, second in found:
        assert second < first, f"{first} and {second} are swapped in {line['words']}"
    return len(found)


def main():
    skip_without_chromium()
    rng = random.Random(1)
    fields = [["אבי כהן הגדול", "محمد بن علي"], ["אבי 2", "Brutus"]]
    for _ in range(40):
        fields.append([random_name(rng, each) for each in rng.choices([HEBREW, ARABIC, NKO], k=3)])

    stories = [re.findall(r"<text [^>]*font-size='17'.*?</text>", page_of(field)) for field in fields]
    field_by_line = [field for field, story in zip(fields, stories) for _ in story]
    lines = measure(sum(stories, []))
    assert sum(check_line(line, field) for line, field in zip(lines, field_by_line)) > 500


main()
