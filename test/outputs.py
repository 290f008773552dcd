#!/usr/bin/env python3
# Wherever the page is sent, that place gets the page and nothing else, and the standings are shown.
import os
import subprocess

with open("form.txt", "w", encoding="utf-8") as form:
    print("Rock: plant all\nDancer: swap diagonals", file=form)


def run(rest):
    command = f'set -o pipefail; "$PROGRAM" --no-roster form.txt {rest}'
    done = subprocess.run(["bash", "-c", command], capture_output=True, timeout=20)
    assert done.returncode == 0, (rest, done.stderr)
    return done.stdout + done.stderr


def read(name):
    with open(name, "rb") as file:
        return file.read()


standings = run("").split(b"\n\n")[0]
page = read("sports-page.svg")
assert b"Dancer" in standings and page.endswith(b"</svg>\n")

os.symlink("/dev/stdout", "link")
os.mkfifo("fifo")
ways = [
    f"-o {name} {ending}"
    for name in ["/dev/stdout", "/dev/fd/1", "link"]
    for ending in ["> got", ">> got", "| cat > got"]
] + [
    "-o got",
    "-o got > got",
    "-o /dev/stderr 2> got",
    "-o >(cat > got) && wait $!",
    "-o fifo & timeout 10 cat fifo > got; wait $!",
]
for way in ways:
    shown = run(way)
    assert read("got") == page, f"{way}: that isn't the page"
    assert shown.count(standings) == 1, f"{way}: the standings aren't shown"
    os.remove("got")
