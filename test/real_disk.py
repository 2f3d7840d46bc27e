#!/usr/bin/env python3
"""Runs the built program, $PROGRAM, on what a simulated disk can't show."""
import os
import resource
import socket
import sqlite3
import subprocess
import time

PROGRAM = os.environ["PROGRAM"]


def pour(command, *options):
    return subprocess.run([PROGRAM, command, "bob", "ann", "list", *options], capture_output=True)


def write(path, contents):
    os.makedirs(os.path.dirname(path), exist_ok=True)
    with open(path, "wb") as file:
        file.write(contents)


def read(path):
    with open(path, "rb") as file:
        return file.read()


def files(top):
    paths = (os.path.join(folder, name) for folder, _, names in os.walk(top) for name in names)
    return {os.path.relpath(path, top): read(path) for path in paths}


def all_metadata():
    found = {}
    for top in [b"ann", b"bob"]:
        for folder, _, names in os.walk(top):
            for path in [folder] + [os.path.join(folder, name) for name in names]:
                stat = os.lstat(path)
                found[path] = (stat.st_ino, stat.st_size, stat.st_mtime_ns, stat.st_ctime_ns)
    return found


def merge_as_planned(*options):
    before = all_metadata()
    plan = pour("plan", *options)
    assert all_metadata() == before
    if "--decided" not in options:
        planned_list = read("list")
        os.remove("list")

    run = pour("merge", *options)
    expected = run.stdout.replace(b"`pour apply`", b"`pour merge --decided`")
    expected += b"This is only a plan: neither folder has changed.\n"
    assert (plan.returncode, plan.stdout, plan.stderr) == (run.returncode, expected, run.stderr), plan
    assert "--decided" in options or read("list") == planned_list
    return run


def a_plan_puts_copies_that_were_set_aside_in_the_merges_order():
    for name in [b"\x80", b"\xff", "é".encode(), b"Z", b"q"]:
        write(b"ann/" + name, b"1")
        write(b"bob/pour-aside~" + name, b"2")
        write(b"bob/" + name + b" too", b"3")
    write("ann/busy", b"")
    with open("bob/busy", "wb"):
        assert merge_as_planned("--ask", "divergent").returncode == 3


def odd_names_go_through_the_list():
    names = [b"two\nlines", b"\xff\xfe", b'"\\', b" # ", b"\x1b[2J", b"-n", b"\xf4\x8f\xba\x80"]
    for name in names + [b"x" * 255]:
        write(b"ann/" + name, b"ann's")
        write(b"bob/" + name, b"bob's")
    write(b"ann/" + b"y" * 255, b"same")
    write(b"bob/" + b"y" * 255, b"same")

    first = merge_as_planned("--ask", "divergent")
    assert first.returncode == 1 and b"\x1b" not in first.stdout, first
    write("./list", read("list").replace(b"\nlater", b"\nrename-source"))
    second = pour("apply")
    assert second.returncode == 0, second

    expected = {name: b"ann's" for name in names + [b"x" * 255]}
    expected.update({name + b" (from bob)": b"bob's" for name in names + [b"x" * 244]})
    expected[b"y" * 255] = b"same"
    assert files(b"ann") == expected and os.listdir("bob") == []


def odd_names_can_be_chosen():
    names = [b"two\nlines", b"\xff" * 255, b'"\\', b" # ", b"...", b"-n", b"\xf4\x8f\xba\x80", b"as"]
    for number in range(len(names)):
        write(f"ann/d/{number}", b"ann's")
        write(f"bob/d/{number}", b"bob's")

    assert pour("plan", "--ask", "divergent").returncode == 1
    decided, expected = read("list"), {}
    for number, name in enumerate(names):
        word, renamed, kept = [(b"source", b"bob's", b"ann's"), (b"target", b"ann's", b"bob's")][number % 2]
        escaped = b"".join(b"\\x%02x" % byte for byte in name)
        line = b'rename-%s  "d/%d" as "%s"' % (word, number, escaped)
        decided = decided.replace(b'later  "d/%d"' % number, line)
        expected.update({b"d/" + name: renamed, b"d/%d" % number: kept})

    write("./list", decided)
    assert merge_as_planned("--decided").returncode == 0
    assert files(b"ann") == expected and os.listdir("bob") == []


def pipes_are_never_opened_and_hard_links_collapse():
    write("ann/file", b"one")
    os.link("ann/file", "bob/file")
    os.mkfifo("ann/pipe")
    os.mkfifo("bob/pipe")
    assert pour("merge").returncode == 0
    assert sorted(os.listdir("ann")) == ["file", "pipe", "pipe (from bob)"]
    assert read("ann/file") == b"one"


def links_that_lead_out_are_not_followed():
    write("outside/file", b"private")
    write("bob/a/file", b"private and more")
    write("ann/b/file", b"private")
    os.symlink("../outside", "ann/a")
    os.symlink("../outside", "bob/b")
    assert pour("merge", "--ask", "nothing").returncode == 0
    assert files("outside") == {"file": b"private"}
    assert read("ann/a (from bob)/file") == b"private and more"
    assert os.readlink("ann/b (from bob)") == "../outside"


def apply_only_starts_on_a_list_that_it_can_update():
    write("ann/x", b"1")
    write("bob/x", b"2")
    assert pour("merge", "--ask", "divergent").returncode == 1
    decided = read("list").replace(b"\nlater", b"\nrename-source")
    write("folder/list", decided)
    os.symlink("folder/list", "link")
    os.symlink("nowhere", "broken link")
    os.symlink("folder", "folder link")
    os.mkfifo("pipe")
    with socket.socket(socket.AF_UNIX) as listener:
        listener.bind("socket")

    def apply(name):
        command = [PROGRAM, "apply", "bob", "ann", name]
        return subprocess.run(command, input=decided, capture_output=True, timeout=30)

    for name in ["link", "broken link", "folder", "pipe", "socket", "/dev/null", "/dev/stdin"]:
        run = apply(name)
        assert run.returncode == 2, run
        assert files("bob") == {"x": b"2"} and files("ann") == {"x": b"1"}
        assert read("folder/list") == decided

    assert apply("folder link/list").returncode == 0 and os.listdir("folder") == []


def a_database_keeps_its_own_rows():
    def rows(path):
        database = sqlite3.connect(path)
        found = database.execute("select * from t").fetchall()
        database.close()
        return found

    # Bob's is copied while it's open, so his row is only in its journal.
    for owner, path in [("ann", "ann/app.db"), ("bob", "app.db")]:
        database = sqlite3.connect(path, isolation_level=None)
        database.executescript(f"pragma journal_mode=wal; create table t(x); insert into t values('{owner}')")
        if owner == "bob":
            for name in ["app.db", "app.db-wal", "app.db-shm"]:
                write(f"bob/{name}", read(name))
        database.close()

    run = pour("merge")
    assert rows("ann/app.db") == [("ann",)]
    assert run.returncode == 3 and rows("bob/app.db") == [("bob",)], run
    assert pour("merge").returncode == 0
    assert rows("ann/app.db") == [("ann",)] and rows("ann/app (from bob).db") == [("bob",)]


def a_path_can_be_longer_than_the_system_allows():
    for top in ["ann", "bob"]:
        folder = os.open(top, os.O_RDONLY)
        for _ in range(300):
            os.mkdir("d" * 50, dir_fd=folder)
            above, folder = folder, os.open("d" * 50, os.O_RDONLY, dir_fd=folder)
            os.close(above)
        os.symlink(top, "link", dir_fd=folder)
        os.close(folder)

    assert pour("merge", "--ask", "divergent").returncode == 1
    write("./list", read("list").replace(b"\nlater", b"\nrename-target"))
    second = pour("apply")
    assert second.returncode == 0 and os.listdir("bob") == [], second


def large_files_are_compared_to_the_last_byte_in_little_memory():
    size = 1 << 29
    for path, ending in [("ann/a", b"1"), ("bob/a", b"2"), ("ann/b", b"1"), ("bob/b", b"12")]:
        with open(path, "wb") as file:
            file.seek(size)
            file.write(ending)

    assert pour("merge").returncode == 0
    sizes = {name: os.path.getsize(f"ann/{name}") - size for name in os.listdir("ann")}
    assert sizes == {"a": 1, "a (from bob)": 1, "b": 2}
    assert resource.getrusage(resource.RUSAGE_CHILDREN).ru_maxrss < 200_000  # in kilobytes


def a_large_run_that_is_killed_can_be_run_again():
    expected = {}
    for number in range(10_000):
        path, ours = f"{number % 50}/{number}", b"%d" % number
        theirs = [ours, ours[:-1], b"other", ours + b" more"][0 if number % 21 > 3 else number % 21]
        write(f"ann/{path}", ours)
        write(f"bob/{path}", theirs)
        expected[path] = theirs if theirs.startswith(ours) else ours
        if theirs == b"other":
            expected[f"{path} (from bob)"] = theirs

    for _ in range(5):
        with subprocess.Popen([PROGRAM, "merge", "bob", "ann", "list"], stdout=subprocess.PIPE) as run:
            run.stdout.readline()
            time.sleep(0.005)
            run.kill()

    assert pour("merge").returncode == 0
    assert files("ann") == expected and os.listdir("bob") == []


def a_long_list_is_followed_across_kills():
    expected = {}
    for number in range(2_000):
        path = f"{number % 50}/{number}"
        write(f"ann/{path}", b"ann's")
        write(f"bob/{path}", b"bob's")
        expected.update({path: b"bob's", f"{path} (from ann)": b"ann's"})

    assert pour("plan", "--ask", "divergent").returncode == 1
    decided = read("list").replace(b"\nlater", b"\nrename-target")
    write("./list", decided)
    for _ in range(5):
        command = [PROGRAM, "merge", "bob", "ann", "list", "--decided"]
        with subprocess.Popen(command, stdout=subprocess.PIPE) as run:
            run.stdout.readline()
            run.kill()

    assert read("list") == decided
    last = merge_as_planned("--decided")
    assert last.returncode == 0 and b"\nobsolete " in last.stdout, last
    assert files("ann") == expected and os.listdir("bob") == [] and not os.path.exists("list")


for case in [
    a_plan_puts_copies_that_were_set_aside_in_the_merges_order,
    odd_names_go_through_the_list,
    odd_names_can_be_chosen,
    pipes_are_never_opened_and_hard_links_collapse,
    links_that_lead_out_are_not_followed,
    apply_only_starts_on_a_list_that_it_can_update,
    a_database_keeps_its_own_rows,
    a_path_can_be_longer_than_the_system_allows,
    large_files_are_compared_to_the_last_byte_in_little_memory,
    a_large_run_that_is_killed_can_be_run_again,
    a_long_list_is_followed_across_kills,
]:
    for top in ["ann", "bob"]:
        os.makedirs(f"{case.__name__}/{top}")
    os.chdir(case.__name__)
    case()
    os.chdir("..")
