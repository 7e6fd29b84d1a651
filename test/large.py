#!/usr/bin/env python3
"""Merges a long table and a wide one with the built program, and checks every cell.

Each is sorted differently in both copies, and has every column renamed. An argument multiplies
the number of rows.
"""
import csv
import os
import random
import subprocess
import sys
import time


def write(path, rows):
    with open(path, "w", newline="", encoding="utf-8") as file:
        csv.writer(file).writerows(rows)


def read(path):
    with open(path, newline="", encoding="utf-8") as file:
        return list(csv.reader(file))


def shuffled(table):
    columns = random.sample(range(len(table[0])), len(table[0]))
    rows = [table[0]] + random.sample(table[1:], len(table) - 1)
    return [[row[column] for column in columns] for row in rows]


def merge():
    files = ["original.csv", "ours.csv", "theirs.csv", "-o", "merged.csv", "-c", "conflicts.csv"]
    started = time.monotonic()
    run = subprocess.run([os.environ["PROGRAM"], "-k", "sku", *files], capture_output=True)
    print(f"{time.monotonic() - started:.1f} s: {run.stderr.decode().splitlines()[-1]}")
    return run.returncode


def check(height, width):
    header = ["sku"] + [f"column {c}" for c in range(1, width)]
    original = [header] + [[f"{r:07}"] + [f"{r}/{c}" for c in range(1, width)] for r in range(height)]
    ours, theirs, expected = ([row[:] for row in original] for _ in range(3))
    ours[0] = expected[0] = [name.upper() for name in header]
    for r in range(1, height + 1):
        c = random.randrange(1, width)
        if r % 3 != 0:
            ours[r][c] = expected[r][c] = f' "é",\r\n{r} '
        if r % 3 != 1:
            theirs[r][c] = expected[r][c] = f"=-{r}"

    write("original.csv", original)
    write("ours.csv", shuffled(ours))
    write("theirs.csv", shuffled(theirs))
    assert merge() == 1

    names, *conflicts = read("conflicts.csv")
    assert [int(line[names.index("key")]) for line in conflicts] == list(range(1, height, 3))
    for line in conflicts:
        line[names.index("choice")] = "theirs"
    write("conflicts.csv", [names] + conflicts)
    assert merge() == 0
    assert read("merged.csv") == expected
    os.remove("conflicts.csv")


random.seed(1)
scale = int(sys.argv[1]) if len(sys.argv) > 1 else 1
check(height=100_000 * scale, width=10)
check(height=300 * scale, width=1000)
