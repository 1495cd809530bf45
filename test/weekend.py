#!/usr/bin/env python3
"""Runs the built program against the demo's mail systems, over real sockets and in real time."""
import os
import sys
from pathlib import Path

sys.dont_write_bytecode = True
DEMO = Path(__file__).resolve().parent.parent / "demo"
sys.path.insert(0, str(DEMO))
from campus import Campus, busy_campus


def move(campus, options):
    command = [os.environ["PROGRAM"], "move", *options.split()]
    run = campus.run(command, capture_output=True, text=True, timeout=300)
    assert campus.wrongly_switched == [], campus.wrongly_switched
    assert not any(campus.is_frozen(name) for name in campus.old)
    return run


def test_large_campus():
    """A listing and a message are each over the HTTP client's usual 16 MiB."""
    names = [f"staff{number}" for number in range(500)]
    campus = Campus(names, zip(names[:99], names[1:100]))
    for name in names:
        campus.old[name].store("welcome", name.encode())
    campus.old["staff200"].store("scans", os.urandom(50 << 20))
    for number in range(150_000):
        for side in campus.old, campus.new:
            side["staff300"].store(str(number), b"copied last week")

    run = move(campus, "--freeze-limit 2m")
    assert run.returncode == 0, run.stderr[-2000:]
    assert run.stdout.startswith("Switched: 401 groups, 500 mailboxes\n")
    assert campus.switched == set(names)


def test_busy_campus():
    campus = busy_campus()
    run = move(campus, "--freeze-limit 1s --passes 4 --pause 200ms")
    assert run.returncode == 1 and campus.switched == {"ann", "bo", "cy", "dean"}, run
    assert "Never caught up: 1 group, 2 mailboxes\n  ed, helpdesk: " in run.stdout, run


def test_pilot():
    """This is the pilot in README.md."""
    campus = busy_campus()
    for words, line in [
        ("groups", "ed, helpdesk: on the old system, on hold because of helpdesk"),
        ("--through pilot preload", "cy: copied"),
        ("--through pilot move", "Left for later: 2 groups, 5 mailboxes"),
    ]:
        command = [os.environ["PROGRAM"], "--plan", DEMO / "plan.txt", *words.split()]
        run = campus.run(command, capture_output=True, text=True, timeout=300)
        assert run.returncode == 0 and line in run.stdout.splitlines(), run
    assert campus.switched == set(campus.latest_import) == {"cy"}
    assert campus.wrongly_switched == [], campus.wrongly_switched


def test_leavers():
    """Each of 100 leavers has a share with a group of four, and the list has many more."""
    names = [f"staff{number}" for number in range(2000)]
    shares = [(names[number], names[number % 100]) for number in range(100, 400)]
    campus = Campus(names, shares + [(names[number], f"left{number}") for number in range(100)])
    Path("leavers.txt").write_text("".join(f"left{number}\n" for number in range(100_000)))

    run = move(campus, "")
    assert run.returncode == 1 and campus.switched == set(names[400:]), run.stderr[-2000:]
    run = move(campus, "--departed leavers.txt")
    assert run.returncode == 0 and campus.switched == set(names), run.stderr[-2000:]
    assert run.stdout.startswith("Switched: 1,700 groups, 2,000 mailboxes\n")


test_large_campus()
test_busy_campus()
test_pilot()
test_leavers()
