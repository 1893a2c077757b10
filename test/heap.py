#!/usr/bin/env python3
"""Thins years of saves with the built program, $PROGRAM, in an empty folder."""
import datetime
import os
import random
import subprocess

PIECES, SAVES_EACH, LINES = ["bodice", "sleeve"], 5000, 500
ALLOWANCE, KEEP_LAST = 10_000_000, 120

rng = random.Random(1)
must_stay, last_saves = set(), set()


def new_lines(count):
    return [f"point {rng.getrandbits(48):012x} {rng.random():.4f}" for _ in range(count)]


def draft(piece):
    """Writes a piece's saves, and notes those that have to survive."""
    lines, when, name, fork = new_lines(LINES), datetime.datetime(2020, 1, 1), None, None
    for number in range(SAVES_EACH):
        if number % 200 == 50:
            fork = list(lines)
        if number % 200 == 55:
            lines = fork + new_lines(1)
            must_stay.add(name)
        elif 100 <= number % 200 < 110:
            lines = lines[3:]
            if number % 200 == 100:
                must_stay.add(name)
        elif number % 200 == 110:
            lines = lines + new_lines(30)
        elif number % 200 == 150:
            lines = lines[60:] + new_lines(59)
            must_stay.add(name)
        else:
            lines = lines[2:] + new_lines(2)

        when += datetime.timedelta(minutes=1440 if number % 20 == 0 else 5)
        name = f"{piece}_{when:%Y-%m-%d_%H-%M}.txt"
        with open(f"saves/{name}", "w") as file:
            file.write("\n".join(lines))

        if number >= SAVES_EACH - KEEP_LAST:
            last_saves.add(name)

    must_stay.add(name)


def thin(allowance, expected_code, *options):
    command = [os.environ["PROGRAM"], "saves", "--allowance", f"{allowance}B", *options]
    assert subprocess.run(command, stdout=subprocess.DEVNULL).returncode == expected_code
    return {name for name in os.listdir("saves") if not name.startswith("thinsaves")}


os.mkdir("saves")
for piece in PIECES:
    draft(piece)

left = thin(ALLOWANCE, 0, f"--keep-last={KEEP_LAST}")
sizes = [os.path.getsize(f"saves/{name}") for name in left]
assert ALLOWANCE - 2 * max(sizes) < sum(sizes) <= ALLOWANCE, sum(sizes)
assert must_stay <= left, must_stay - left

# The gaps from earlier runs must not pass for deletions in later ones.
left = thin(0, 1, f"--keep-last={KEEP_LAST}")
assert left == must_stay | last_saves, left ^ (must_stay | last_saves)

left = thin(0, 1)
assert left == must_stay, left ^ must_stay
