#!/usr/bin/env python3
"""Names LIST in every roundabout way. The simulated machine refuses a link in either folder."""
import os
import subprocess
import tempfile

PROGRAM = os.environ["PROGRAM"]
TOP = os.getcwd()


def set_up():
    os.chdir(tempfile.mkdtemp(dir=TOP))
    for folder in ["ann/art", "ann/both", "bob/both", "bob/docs", "lists", "\udcff"]:
        os.makedirs(folder)
    for path in ["bob/art", "bob/both/x", "bob/x", "ann/x", "file"]:
        with open(path, "w") as file:
            file.write(path)

    links = {"bob/out": "../lists", "bob/both/out": "../../lists", "short": "bob/out", "ann/way": "../lists"}
    links.update({"bob/way": "../lists/.", "broken": "nowhere"})
    for link, text in links.items():
        os.symlink(text, link)


def pour(command, named, *options):
    return subprocess.run([PROGRAM, command, "bob", "ann", named, *options], capture_output=True)


def everything():
    return sorted((folder, sorted(folders + names)) for folder, folders, names in os.walk("."))


def is_used_where_it_first_led(named):
    set_up()
    place = os.path.realpath(named)
    assert pour("merge", named).returncode == 1 and os.path.isfile(place), named

    # Each decision renames the target's side, so the way through ann/way changes too.
    for command, options in [("merge", ["--decided"]), ("apply", [])]:
        set_up()
        place = os.path.realpath(named)
        assert pour("plan", named, "--ask", "divergent").returncode == 1, named
        with open(place) as file:
            decided = file.read().replace("\nlater", "\nrename-target").replace('rename-target  "x"', 'later "x"')
        with open(place, "w") as file:
            file.write(decided)

        run = pour(command, named, *options)
        with open(place) as file:
            left = [line.split()[:2] for line in file if line.strip() and not line.startswith("#")]
        assert (run.returncode, left) == (1, [["later", '"x"']]), (named, run)


def is_refused(named):
    set_up()
    before = everything()
    for command in [["plan"], ["merge"], ["merge", "--decided"], ["apply"]]:
        run = pour(command[0], named, *command[1:])
        assert (run.returncode, run.stdout, everything()) == (2, b"", before), (named, run)


for named in [
    "L", "lists/./L", "\udcff/\udcfe", "bob/../L", "bob/out/L", "bob/both/out/L", "short/L", "ann/way/L",
    "bob/way/L", "bob/docs/../../L", "bob/both/../../L", "ann/art/../../L",
]:
    is_used_where_it_first_led(named)

for named in [
    "nowhere/L", "nowhere/../L", "nowhere/", "nowhere/.", "broken/L", "file/L", "ann/docs/../../L", "ann/out/L",
    "bob/out/../ann/L", "x" * 256,
]:
    is_refused(named)
