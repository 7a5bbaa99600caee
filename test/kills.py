#!/usr/bin/env python3
"""Kills the built program at random moments while its course is being revised."""
import json
import os
import random
import subprocess
import time
from pathlib import Path

PROGRAM = os.environ["PROGRAM"]
SOURCE = Path(__file__).resolve().parent.parent / "demo" / "folder-source"
FETCH = [PROGRAM, "fetch", "course.json", "home", "--source", SOURCE, "--piece-kib", "16"]
os.environ["LESSONS_FROM"] = "school"

rng = random.Random(1)
names = ["sheet", "one", "leçon deux", "x" * 255]
published = {name: {} for name in names}  # each file's contents, by revision


def publish(name):
    contents = rng.randbytes(rng.choice([300_000, 500_000]))
    seconds = 1_800_000_000 + len(published[name])
    Path("draft").write_bytes(contents)
    os.utime("draft", (seconds, seconds))
    os.replace("draft", f"school/{name}")
    published[name][f"{seconds}.000000000"] = contents


def check_file(name):
    """What's finished is one whole revision, and what's recorded is in the file."""
    partial, finished = Path("home/partial", name), Path("home/finished", name)
    record = Path("home/records", name)
    if finished.exists():
        assert finished.read_bytes() in published[name].values(), f"{name} mixes revisions"
    if not (record.exists() and partial.exists()):
        return

    whole_lines = record.read_text().split("\n")[:-1]
    entries = [json.loads(line.split(" ", 1)[1]) for line in whole_lines]
    layout = entries[0]["begun"]
    expected, found = published[name][layout["edition"]["revision"]], partial.read_bytes()
    for entry in entries:
        if "stored" in entry:
            start = entry["stored"]["index"] * layout["piece_size"]
            piece = slice(start, start + layout["piece_size"])
            assert found[piece] == expected[piece], f"{name} lacks a piece that it records"


Path("school").mkdir()
for name in names:
    publish(name)
lessons = [{"file": name, "seconds": 600, "worksheets": ["sheet"]} for name in names[1:]]
Path("course.json").write_text(json.dumps({"lessons": lessons}))

for _ in range(150):
    fetching = subprocess.Popen(FETCH, stdout=subprocess.DEVNULL)
    time.sleep(rng.uniform(0, 0.04))
    if rng.random() < 0.15:
        publish(rng.choice(names))
    time.sleep(rng.uniform(0, 0.04))
    fetching.kill()
    assert fetching.wait() in (0, -9), f"it exited with {fetching.returncode}"
    for name in names:
        check_file(name)

output = subprocess.run(FETCH, check=True, stdout=subprocess.PIPE, text=True).stdout
assert output.endswith("30 minutes ready\n"), output
for name in names:
    assert Path("home/finished", name).read_bytes() == Path("school", name).read_bytes()
