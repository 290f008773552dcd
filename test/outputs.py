#!/usr/bin/env python3
# Sends the built program's page through real links, pipes and standard streams.
import os
import subprocess
import tempfile

FORM = b"Rock: plant all\nDancer: swap diagonals\n"
NOTES = b"Buy more beetles\n"
LAST_LINE = b"\nOpen sports-page.svg in a browser for the replay.\n"


# Returns all that's printed, on either stream.
def run(rest, exit_code=0):
    command = f'set -o pipefail; "$PROGRAM" --no-roster form.txt {rest}'
    done = subprocess.run(["bash", "-c", command], capture_output=True, timeout=20)
    assert done.returncode == exit_code, (rest, done.stderr)
    return done.stdout + done.stderr


def read(name):
    with open(name, "rb") as file:
        return file.read()


def write(name, contents):
    with open(name, "wb") as file:
        file.write(contents)


# Moves to a new folder that has the form, and links to the standard streams and to a file "got".
def start_afresh(top):
    os.chdir(tempfile.mkdtemp(dir=top))
    write("form.txt", FORM)
    os.symlink("/dev/stdout", "link")
    os.symlink("/dev/stderr", "errors")
    os.symlink("got", "soft")
    os.symlink("soft", "softer")


# Returns the standings and the page from a run that saves it in the usual place.
def usual_output():
    standings = run("").split(b"\n\n")[0]
    page = read("sports-page.svg")
    os.remove("sports-page.svg")
    assert b"Dancer" in standings and page.endswith(b"</svg>\n")
    return standings, page


def the_page_arrives_alone_and_the_standings_are_shown():
    standings, page = usual_output()
    os.mkfifo("fifo")
    ways = [
        f"-o {name} {ending}"
        for name in ["/dev/stdout", "/dev/fd/1", "link"]
        for ending in ["> got", ">> got", "| cat > got"]
    ] + [
        "-o got",
        "-o got > got",
        "-o /dev/stderr 2> got",
        "-o >(cat > got) && wait $!",
        "-o fifo & timeout 10 cat fifo > got; wait $!",
    ]
    for way in ways:
        shown = run(way)
        assert read("got") == page, f"{way}: that isn't the page"
        assert shown.count(standings) == 1, f"{way}: the standings aren't shown"
        os.remove("got")

    assert standings in run("-o /dev/null")


def a_followed_lizards_tables_go_with_the_standings():
    run("--follow rock > tables")
    run("--follow rock -o /dev/stdout > got 2> diverted")
    assert read("got") == read("sports-page.svg")
    assert b"\nRival  " in read("diverted") and read("diverted") + LAST_LINE == read("tables")


def an_empty_file_or_a_page_is_replaced_through_links():
    _, page = usual_output()
    for name in ["got", "soft", "softer"]:
        for old in [b"", b"<svg/>"]:
            write("got", old)
            run(f"-o {name}")
            assert read("got") == page, f"{name}: {old} wasn't replaced"


def any_other_file_is_safe_whatever_leads_to_it():
    write("got", NOTES)
    os.link("got", "hard")
    os.symlink("got", "sports-page.svg")
    for way in ["", "-o got", "-o soft", "-o softer", "-o hard", "-o got >> got", "-o soft 1< got"]:
        name = way.split()[1] if way else "sports-page.svg"
        assert run(way, 2) == f"noon-dune: the page would overwrite {name}\n".encode(), way
        assert read("got") == read(name) == NOTES, f"{way}: the file was changed"


def a_form_is_safe_under_any_of_its_names():
    os.symlink("form.txt", "soft.svg")
    os.link("form.txt", "hard.svg")
    for alias in ["soft.svg", "hard.svg"]:
        assert run(f"-o {alias}", 2) == b"noon-dune: the page would overwrite form.txt\n", alias
        assert read(alias) == FORM, f"{alias}: the form was changed"


def a_stream_adds_to_its_file_unless_that_is_a_form():
    standings, page = usual_output()
    for way in [f"-o {name} >> got" for name in ["/dev/stdout", "/dev/fd/1", "link"]] + [
        f"-o {name} 2>> got" for name in ["/dev/stderr", "/dev/fd/2", "errors"]
    ]:
        write("got", NOTES)
        assert run(way).count(standings) == 1 and read("got") == NOTES + page, way
        write("got", b"Gus: hold\n")
        run(way, 2)
        assert b"<svg" not in read("got"), way


top = os.getcwd()
for check in [
    the_page_arrives_alone_and_the_standings_are_shown,
    a_followed_lizards_tables_go_with_the_standings,
    an_empty_file_or_a_page_is_replaced_through_links,
    any_other_file_is_safe_whatever_leads_to_it,
    a_form_is_safe_under_any_of_its_names,
    a_stream_adds_to_its_file_unless_that_is_a_form,
]:
    start_afresh(top)
    check()
