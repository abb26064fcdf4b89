#!/usr/bin/env python3
"""Prints and saves the cards for the largest room, with far more in it than a crew would bring."""
import json
import os
import pty
import random
import select
import subprocess
import sys
import termios
import time
from pathlib import Path

count = int(sys.argv[1]) if len(sys.argv) > 1 else 200
rng = random.Random(1)
kinds = [
    {"camera": 8}, {"camera": 400}, "speaker", "bystander", "lamp", "lamp", "stand", "stand",
    {"mirror": 3000}, {"wall": 3000},
]
items = [
    {
        "name": f"Item {number}",
        "kind": kinds[number % len(kinds)],
        "at": {"x": rng.randint(0, 50_000), "y": rng.randint(0, 50_000)},
        "heading": rng.randrange(360),
    }
    for number in range(count)
]
items.append({"name": "Huge", "kind": {"mirror": 50_000}, "at": {"x": 25_000, "y": 0}, "heading": 180})

# Those are as the file was before sensors. This has the narrowest picture that there is.
items.append({
    "stet_version": 2,
    "name": "Narrow",
    "kind": {"camera": {"lens": 400, "sensor": "micro_four_thirds"}},
    "at": {"x": 25_000, "y": 50_000},
    "heading": 0,
})
with open("hall.json", "w") as file:
    json.dump({"room": {"width": 50_000, "depth": 50_000}, "items": items}, file)

command = [os.environ["PROGRAM"], "hall.json", "--cards"]
cards = subprocess.check_output(command, encoding="utf-8", timeout=120)
assert cards.count("┌") == 2 + count // 5
assert "400 mm, 3° wide on Micro Four Thirds" in cards
assert " in Huge" in cards


def press(terminal, keys, expected):
    os.write(terminal, keys)
    drawn, deadline = b"", time.monotonic() + 120
    while expected not in drawn:
        assert time.monotonic() < deadline, drawn
        if select.select([terminal], [], [], 0.05)[0]:
            drawn += os.read(terminal, 65536)


# The plan is outside the working folder, where only the built program is held to its limits.
program = os.path.abspath(os.environ["PROGRAM"])
os.mkdir("home")
child, terminal = pty.fork()
if child == 0:
    os.chdir("home")
    termios.tcsetwinsize(sys.stdin, (24, 80))
    os.execv(program, [program, "../hall.json"])

press(terminal, b"", b"quit")

# Nobody writes to this pipe, so reading it would never end.
os.mkfifo("hall.txt")
press(terminal, b"vs", b"other than cards.")
os.remove("hall.txt")
press(terminal, b"s", b"Saved")
assert Path("hall.txt").read_bytes() == cards.encode()

# Cards with a note in them take a second press.
noted = cards.replace("│" + " " * 70, "│" + " Call Ann".ljust(70), 1).encode()
Path("hall.txt").write_bytes(noted)
press(terminal, b"s", b"again")
assert Path("hall.txt").read_bytes() == noted
press(terminal, b"s", b"Saved")
assert Path("hall.txt").read_bytes() == cards.encode()

# These cards replace the first.
press(terminal, b"vbvsp", b"Watch out")
while select.select([terminal], [], [], 120)[0]:
    try:
        if not os.read(terminal, 65536):
            break
    except OSError:  # This is how Linux says that the program has closed the terminal.
        break

assert os.waitstatus_to_exitcode(os.waitpid(child, 0)[1]) == 0
assert cards.encode() != Path("hall.txt").read_bytes() == subprocess.check_output(command, timeout=120)
