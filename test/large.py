#!/usr/bin/env python3
"""Repairs a large folder with the built program: many files, many identical ones, and a huge one.

It starts in an empty folder.
An argument sets the number of files, and the huge one grows with it.
Past 400,000, the hourly dates reach 1 January 1980, which the program takes for a placeholder.
"""
import os
import random
import subprocess
import sys
import time

COUNT = int(sys.argv[1]) if len(sys.argv) > 1 else 20_000
MOVE = 1_773_496_800 * 10**9
HOUR = 3600 * 10**9
rng = random.Random(1)


def write(path, contents, date, mode):
    os.makedirs(os.path.dirname(path), exist_ok=True)
    with open(path, "wb") as file:
        if isinstance(contents, int):
            file.truncate(contents)
        else:
            file.write(contents)
    set_state(path, date, mode)


def set_state(path, date, mode):
    os.chmod(path, mode)
    os.utime(path, ns=(date, date))


def run(expected, *arguments):
    started = time.monotonic()
    subprocess.run([os.environ["PROGRAM"], *arguments], check=True, stdout=subprocess.DEVNULL)
    print(f"{arguments[0]}: {time.monotonic() - started:.1f} s")
    for path, state in expected.items():
        found = os.stat(path)
        assert (found.st_mtime_ns, found.st_mode & 0o7777) == state, (arguments[0], path)


moved, repaired = {}, {}
for n in range(COUNT):
    folder, kind = divmod(n, 10)
    contents = {0: b"CALL SHEET", 1: b"CALL SHEET", 2: b""}.get(kind, rng.randbytes(500).hex().encode())
    if n == 9:
        contents = COUNT * 4096
    true_date, true_mode = MOVE - (n + 100) * HOUR, rng.choice([0o600, 0o664, 0o755])
    write(f"old/ep{folder}/{kind}", contents, true_date, true_mode)

    # Every folder is renumbered, and some files are renamed, edited or both.
    path = f"new/ep{folder + 1}/{kind}" + ("-final" if kind in (1, 3, 4) else "")
    date = MOVE + n * 1000
    if kind in (4, 5):
        contents += b"FADE OUT."
        true_date = date = MOVE + (n + 100) * HOUR
    write(path, contents, date, 0o644)
    moved[path], repaired[path] = (date, 0o644), (true_date, true_mode)

for folder in range(COUNT // 10):
    true_state = MOVE - (folder + 1) * HOUR, rng.choice([0o700, 0o770, 0o2775])
    path = f"new/ep{folder + 1}"
    for name, state in (f"old/ep{folder}", true_state), (path, (MOVE, 0o755)):
        os.mkdir(f"{name}/stills")
        set_state(f"{name}/stills", *state)
        set_state(name, *state)

    # Its files were renamed, so it keeps its date, unlike the empty folder in it.
    moved[path], repaired[path] = (MOVE, 0o755), (MOVE, true_state[1])
    moved[f"{path}/stills"], repaired[f"{path}/stills"] = (MOVE, 0o755), true_state

run(moved, "plan", "new", "old")
run(repaired, "apply", "new", "old", "--record", "undo.json")
run(moved, "undo", "new", "--record", "undo.json")

# Every other folder first, and then the rest.
chosen = {f"ep{folder + 1}" for folder in range(0, COUNT // 10, 2)}
half = {path: (repaired if path.split("/")[1] in chosen else moved)[path] for path in moved}
run(half, "apply", "new", "old", "--record", "parts.json", *(f"--only={name}" for name in chosen))
run(repaired, "apply", "new", "old", "--record", "parts.json")
run(moved, "undo", "new", "--record", "parts.json")
