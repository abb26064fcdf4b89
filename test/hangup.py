#!/usr/bin/env python3
"""Closes a real terminal on a plan that can't be saved.

Only the built program is held to the limits in package.stet, so this also keeps a plan outside the
working folder.
"""
import json
import os
import pty
import select
import signal
import sys
import termios
import time
from pathlib import Path

program = os.path.abspath(os.environ["PROGRAM"])


def wait_for(terminal, is_done):
    """Reads what's drawn until `is_done` accepts it."""
    drawn, deadline = b"", time.monotonic() + 30
    while not is_done(drawn):
        assert time.monotonic() < deadline, drawn
        if select.select([terminal], [], [], 0.05)[0]:
            drawn += os.read(terminal, 65536)


def names_in(file):
    return [item["name"] for item in json.loads(file.read_text())["items"]]


def hang_up(folder, arguments, file):
    child, terminal = pty.fork()
    if child == 0:
        os.chdir(folder)
        termios.tcsetwinsize(sys.stdin, (24, 80))
        os.execv(program, [program, *arguments])

    wait_for(terminal, lambda drawn: b"empty" in drawn)
    os.write(terminal, b"pp")
    wait_for(terminal, lambda _: file.exists() and len(names_in(file)) == 2)
    file.write_text("shopping list")
    wait_for(terminal, lambda drawn: b"saved" in drawn)
    os.write(terminal, b"cc")
    wait_for(terminal, lambda drawn: b"together" in drawn)
    os.close(terminal)

    assert os.waitstatus_to_exitcode(os.waitpid(child, 0)[1]) == -signal.SIGHUP
    assert file.read_text() == "shopping list"


crew = ["Person 1", "Person 2", "Camera 1", "Camera 2"]
os.mkdir("home")
hang_up("home", [], Path("home/plan.json"))
assert names_in(Path("home/plan.json.unsaved-1")) == crew

os.makedirs("shoot/day.json.unsaved-1")
os.symlink("../nowhere", "shoot/day.json.unsaved-2")
hang_up("home", ["../shoot/day.json"], Path("shoot/day.json"))
assert names_in(Path("shoot/day.json.unsaved-3")) == crew
assert not os.path.exists("nowhere")
