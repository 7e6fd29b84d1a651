#!/usr/bin/env python3
"""Merges a long table and a wide one with the built program, and checks every cell and change.

Each is sorted differently in both copies, and has every column renamed. Each is then merged again
with a copy that a spreadsheet has reformatted. An argument multiplies the number of rows.
"""
import csv
import decimal
import os
import random
import subprocess
import sys
import time


def write(path, rows):
    with open(path, "w", newline="", encoding="utf-8") as file:
        csv.writer(file).writerows(rows)


def read(path):
    with open(path, newline="", encoding="utf-8") as file:
        return list(csv.reader(file))


def shuffled(table):
    columns = random.sample(range(len(table[0])), len(table[0]))
    rows = [table[0]] + random.sample(table[1:], len(table) - 1)
    return [[row[column] for column in columns] for row in rows]


def merge(*options):
    files = ["original.csv", "ours.csv", "theirs.csv", "-o", "merged.csv", "-c", "conflicts.csv"]
    started = time.monotonic()
    command = [os.environ["PROGRAM"], "-k", "sku", *files, *options]
    run = subprocess.run(command, capture_output=True, text=True)
    print(f"{time.monotonic() - started:.1f} s: {run.stderr.splitlines()[-1]}")
    return run


def check(height, width):
    header = ["sku"] + [f"column {c}" for c in range(1, width)]
    original = [header] + [[f"{r:07}"] + [f"{r}/{c}" for c in range(1, width)] for r in range(height)]
    ours, theirs, expected = ([row[:] for row in original] for _ in range(3))
    ours[0] = expected[0] = [name.upper() for name in header]
    changes = [["change", "key", "column", "original", "merged", "by"]]
    for r in range(1, height + 1):
        c = random.randrange(1, width)
        if r % 3 != 0:
            ours[r][c] = expected[r][c] = f' "é",\r\n{r} '
        if r % 3 != 1:
            theirs[r][c] = expected[r][c] = f"=-{r}"
        by = ["theirs", "ours", "answer"][r % 3]
        guard = "" if by == "ours" else "'"
        key, heading = original[r][0], expected[0][c]
        changes.append(["changed", key, heading, original[r][c], guard + expected[r][c], by])

    write("original.csv", original)
    write("ours.csv", shuffled(ours))
    write("theirs.csv", shuffled(theirs))
    assert merge().returncode == 1

    names, *conflicts = read("conflicts.csv")
    assert [int(line[names.index("key")]) for line in conflicts] == list(range(1, height, 3))
    for line in conflicts:
        line[names.index("choice")] = "theirs"
    write("conflicts.csv", [names] + conflicts)
    assert merge("--changes", "changes.csv").returncode == 0
    assert read("merged.csv") == expected
    assert read("changes.csv") == changes
    os.remove("conflicts.csv")


SIX_FIGURES = decimal.Context(prec=6, rounding=decimal.ROUND_HALF_UP)


def reformatted(cell):
    if cell.isalpha():
        return cell.upper()
    number = decimal.Decimal(cell)
    if "." not in cell and abs(number) >= 10**11:
        return f"{SIX_FIGURES.normalize(number):E}"
    return f"{number.normalize():f}"


def random_cell(column):
    if column % 4 == 0:
        return random.choice(["true", "False"])
    if column % 4 == 1:
        return f"{random.randrange(-10**13, 10**13):+014}"
    return f"{random.randrange(1000)}.{random.randrange(100):02}"


def check_resaved(height, width):
    header = ["sku"] + [f"column {c}" for c in range(1, width)]
    rows = [[f"{r:07}"] + [random_cell(c) for c in range(1, width)] for r in range(height)]
    original = [header] + rows
    ours, expected = ([row[:] for row in original] for _ in range(2))
    theirs = [[name.upper() for name in header]] + [list(map(reformatted, row)) for row in rows]
    expected[0] = theirs[0]
    for r in range(1, height + 1):
        c, d = random.sample(range(1, width), 2)
        ours[r][c] = expected[r][c] = "1000.10"
        if r % 2 == 0:
            theirs[r][c] = "1000.1"
        if r % 10 == 0:
            theirs[r][d] = expected[r][d] = "7E+20"

    write("original.csv", original)
    write("ours.csv", shuffled(ours))
    write("theirs.csv", shuffled(theirs))
    run = merge("--resaved", "theirs")
    assert run.returncode == 0
    assert read("merged.csv") == expected
    assert run.stderr.count("lost digits") == height // 10
    count = sum(
        saved != cell and saved == reformatted(cell)
        for row, saved_row in zip(rows, theirs[1:])
        for cell, saved in zip(row, saved_row)
    )
    assert f"had {count:,} cells reformatted" in run.stderr


random.seed(1)
scale = int(sys.argv[1]) if len(sys.argv) > 1 else 1
check(height=100_000 * scale, width=10)
check(height=300 * scale, width=1000)
check_resaved(height=100_000 * scale, width=10)
check_resaved(height=300 * scale, width=1000)
