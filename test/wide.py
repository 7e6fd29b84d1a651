#!/usr/bin/env python3
"""Checks that an edited wide table takes at most three times as long to merge as an unedited one.

Each has a key and a column for each day of a year. An argument gives the number of rows.
"""
import csv
import os
import random
import resource
import subprocess
import sys

DAYS = 365
HEIGHT = int(sys.argv[1]) if len(sys.argv) > 1 else 1000


# Each of these returns the cells of one row.
def sparse():
    return [str(random.randint(1, 98)) if random.random() < 0.1 else "0" for _ in range(DAYS)]


def zeros():
    return ["0"] * DAYS


def prices():
    return [f"{random.random() * 1000:.2f}" for _ in range(DAYS)]


# Each of these returns the edited headings and rows.
def rename_all(days, rows):
    return [day.capitalize() for day in days], rows


def fill_one_row(days, rows):
    return days, [["5"] * DAYS] + rows[1:]


def add_one(days, rows):
    return days, [[f"{float(cell) + 1:.2f}" for cell in row] for row in rows]


def write(path, days, rows):
    with open(path, "w", newline="") as file:
        writer = csv.writer(file)
        writer.writerow(["sku", *days])
        writer.writerows([f"p{r}", *row] for r, row in enumerate(rows))


def columns(path):
    with open(path, newline="") as file:
        return {column[0]: column[1:] for column in zip(*csv.reader(file))}


def seconds(theirs, options):
    """Returns the processor time of a merge, which other work disturbs less than the clock's."""
    files = ["original.csv", "original.csv", theirs, "-o", "merged.csv", "-c", "conflicts.csv"]
    command = [os.environ["PROGRAM"], "-k", "sku", *files, *options]
    before = resource.getrusage(resource.RUSAGE_CHILDREN)
    subprocess.run(command, check=True, capture_output=True)
    after = resource.getrusage(resource.RUSAGE_CHILDREN)
    return after.ru_utime + after.ru_stime - before.ru_utime - before.ru_stime


def is_quick(name, options):
    # A busy machine can slow any one run, but slow code is slow every time.
    for _ in range(3):
        unedited, edited = seconds("original.csv", options), seconds("theirs.csv", options)
        print(f"{name} {' '.join(options)}: {edited:.2f} s, against {unedited:.2f} s", flush=True)
        if edited <= 3 * unedited:
            return True
    return False


def check(new_row, edit):
    days = [f"day {day}" for day in range(DAYS)]
    rows = [new_row() for _ in range(HEIGHT)]
    write("original.csv", days, rows)
    write("theirs.csv", *edit(days, rows))
    for options in [], ["--resaved", "theirs"]:
        assert is_quick(f"{new_row.__name__}, {edit.__name__}", options)
        assert columns("merged.csv") == columns("theirs.csv")


random.seed(1)
check(sparse, rename_all)
check(zeros, fill_one_row)
check(prices, add_one)
