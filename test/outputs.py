#!/usr/bin/env python3
# Wherever the page is sent, that place gets the page and nothing else, and the standings are shown.
# Whatever leads to a file, the page doesn't replace it unless it's empty or a page.
import os
import subprocess

with open("form.txt", "w", encoding="utf-8") as form:
    print("Rock: plant all\nDancer: swap diagonals", file=form)


def run(rest, exit_code=0):
    command = f'set -o pipefail; "$PROGRAM" --no-roster form.txt {rest}'
    done = subprocess.run(["bash", "-c", command], capture_output=True, timeout=20)
    assert done.returncode == exit_code, (rest, done.stderr)
    return done.stdout + done.stderr


def read(name):
    with open(name, "rb") as file:
        return file.read()


standings = run("").split(b"\n\n")[0]
page = read("sports-page.svg")
assert b"Dancer" in standings and page.endswith(b"</svg>\n")

os.symlink("/dev/stdout", "link")
os.mkfifo("fifo")
ways = [
    f"-o {name} {ending}"
    for name in ["/dev/stdout", "/dev/fd/1", "link"]
    for ending in ["> got", ">> got", "| cat > got"]
] + [
    "-o got",
    "-o got > got",
    "-o /dev/stderr 2> got",
    "-o >(cat > got) && wait $!",
    "-o fifo & timeout 10 cat fifo > got; wait $!",
]
for way in ways:
    shown = run(way)
    assert read("got") == page, f"{way}: that isn't the page"
    assert shown.count(standings) == 1, f"{way}: the standings aren't shown"
    os.remove("got")


def write(name, contents):
    with open(name, "wb") as file:
        file.write(contents)


write("got", b"")
os.symlink("got", "soft")
os.symlink("soft", "softer")
for name in ["got", "soft", "softer"]:
    for old in [b"", b"<svg/>"]:
        write("got", old)
        run(f"-o {name}")
        assert read("got") == page, f"{name}: {old} wasn't replaced"

notes = b"Buy more beetles\n"
write("got", notes)
os.link("got", "hard")
os.remove("sports-page.svg")
os.symlink("got", "sports-page.svg")
for way in ["", "-o got", "-o soft", "-o softer", "-o hard", "-o got >> got", "-o soft 1< got"]:
    name = way.split()[1] if way else "sports-page.svg"
    assert run(way, 2) == f"noon-dune: the page would overwrite {name}\n".encode(), way
    assert read("got") == read(name) == notes, f"{way}: the file was changed"

# A stream adds to its file, and replaces nothing. Even so, it isn't added to a form.
os.symlink("/dev/stderr", "errors")
for way in [f"-o {name} >> got" for name in ["/dev/stdout", "/dev/fd/1", "link"]] + [
    f"-o {name} 2>> got" for name in ["/dev/stderr", "/dev/fd/2", "errors"]
]:
    write("got", notes)
    assert run(way).count(standings) == 1 and read("got") == notes + page, way
    write("got", b"Gus: hold\n")
    run(way, 2)
    assert b"<svg" not in read("got"), way

assert standings in run("-o /dev/null")
