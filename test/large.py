#!/usr/bin/env python3
"""Prints the cards for the largest room, with far more in it than a crew would bring."""
import json
import os
import random
import subprocess
import sys

count = int(sys.argv[1]) if len(sys.argv) > 1 else 200
rng = random.Random(1)
kinds = [
    {"camera": 8}, {"camera": 400}, "speaker", "bystander", "lamp", "lamp", "stand", "stand",
    {"mirror": 3000}, {"wall": 3000},
]
items = [
    {
        "name": f"Item {number}",
        "kind": kinds[number % len(kinds)],
        "at": {"x": rng.randint(0, 50_000), "y": rng.randint(0, 50_000)},
        "heading": rng.randrange(360),
    }
    for number in range(count)
]
items.append({"name": "Huge", "kind": {"mirror": 50_000}, "at": {"x": 25_000, "y": 0}, "heading": 180})

# Those are as the file was before sensors. This has the narrowest picture that there is.
items.append({
    "stet_version": 2,
    "name": "Narrow",
    "kind": {"camera": {"lens": 400, "sensor": "micro_four_thirds"}},
    "at": {"x": 25_000, "y": 50_000},
    "heading": 0,
})
with open("hall.json", "w") as file:
    json.dump({"room": {"width": 50_000, "depth": 50_000}, "items": items}, file)

command = [os.environ["PROGRAM"], "hall.json", "--cards"]
cards = subprocess.check_output(command, encoding="utf-8", timeout=120)
assert cards.count("┌") == 2 + count // 5
assert "400 mm, 3° wide on Micro Four Thirds" in cards
assert " in Huge" in cards
