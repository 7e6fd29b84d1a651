#!/usr/bin/env python3
"""Checks that an edited wide table takes at most three times as long to merge as an unedited one.

Each has a key and a column for each day of a year, and every kind of table gets every kind of edit.
An argument gives the number of rows.
"""
import csv
import os
import random
import resource
import subprocess
import sys

DAYS = 365
HEIGHT = int(sys.argv[1]) if len(sys.argv) > 1 else 500


# Each of these returns the cells of one row.
def sparse():
    return [str(random.randint(1, 98)) if random.random() < 0.1 else "0" for _ in range(DAYS)]


def zeros():
    return ["0"] * DAYS


def prices():
    return [f"{random.random() * 1000:.2f}" for _ in range(DAYS)]


def steady_prices():
    usual, reduced = prices()[:2]
    return [reduced if random.random() < 0.02 else usual for _ in range(DAYS)]


def mostly_empty():
    return [price if random.random() < 0.2 else "" for price in prices()]


# Each of these returns the edited headings and rows.
def rename_all(days, rows):
    return [day.capitalize() for day in days], rows


def pass_headings_along(days, rows):
    return days[1:] + days[:1], rows


def fill_one_row(days, rows):
    return days, [["5"] * DAYS] + rows[1:]


def change_a_tenth(days, rows):
    return days, [["99" if random.random() < 0.1 else cell for cell in row] for row in rows]


def add_one(days, rows):
    return days, [[cell and f"{float(cell) + 1:.2f}" for cell in row] for row in rows]


def deal_rows_anew(days, rows):
    return days, random.sample(rows, len(rows))


KINDS = [sparse, zeros, prices, steady_prices, mostly_empty]
EDITS = [rename_all, pass_headings_along, fill_one_row, change_a_tenth, add_one, deal_rows_anew]


def write(path, days, rows):
    with open(path, "w", newline="") as file:
        writer = csv.writer(file)
        writer.writerow(["sku", *days])
        writer.writerows([f"p{r}", *row] for r, row in enumerate(rows))


def columns(path):
    with open(path, newline="") as file:
        return {column[0]: column[1:] for column in zip(*csv.reader(file))}


def seconds(theirs, options):
    """Returns the processor time of a merge, which other work disturbs less than the clock's."""
    files = ["original.csv", "original.csv", theirs, "-o", "merged.csv", "-c", "conflicts.csv"]
    command = [os.environ["PROGRAM"], "-k", "sku", *files, *options]
    before = resource.getrusage(resource.RUSAGE_CHILDREN)
    subprocess.run(command, check=True, capture_output=True)
    after = resource.getrusage(resource.RUSAGE_CHILDREN)
    return after.ru_utime + after.ru_stime - before.ru_utime - before.ru_stime


def is_quick(name, options):
    # A busy machine can slow any one run, but slow code is slow every time.
    for _ in range(3):
        unedited, edited = seconds("original.csv", options), seconds("theirs.csv", options)
        print(f"{name}: {edited:.2f} s, against {unedited:.2f} s", flush=True)
        if edited <= 3 * unedited:
            return True
    return False


def merges_as_theirs():
    """The columns may have moved, and a resaved copy's 5 may stand for the original's 5.00."""
    merged, theirs = columns("merged.csv"), columns("theirs.csv")
    return merged.keys() == theirs.keys() and all(
        cell == wanted or float(cell) == float(wanted)
        for name in theirs
        for cell, wanted in zip(merged[name], theirs[name], strict=True)
    )


random.seed(1)
days = [f"day {day}" for day in range(DAYS)]
slow = []
for new_row in KINDS:
    rows = [new_row() for _ in range(HEIGHT)]
    write("original.csv", days, rows)
    for edit in EDITS:
        write("theirs.csv", *edit(days, rows))
        for options in [], ["--resaved", "theirs"]:
            name = " ".join([new_row.__name__, edit.__name__, *options])
            if not is_quick(name, options):
                slow.append(name)
            assert merges_as_theirs(), name

assert not slow, slow
