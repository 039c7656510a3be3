#!/usr/bin/env python3
# Types README.md's example into the built program, and checks the figure data against exact
# arithmetic that shares nothing with it.
import csv, os, shutil, statistics
from fractions import Fraction
from keyboard import run

UP, DOWN, RIGHT, LEFT = "\x1b[A", "\x1b[B", "\x1b[C", "\x1b[D"
STANDARDS = "12.5 25 50 100 150 200 250"
GROUPS = [("Control", 3, 1), ("Low dose", 6, 1), ("High dose", 9, 2)]  # first column, dilution
EXCLUDED = (2, 4)
PROJECT = os.path.join(os.path.dirname(__file__), "..")

os.mkdir("demo")
shutil.copy(os.path.join(PROJECT, "demo", "readings.csv"), "demo")


def keys():
    typed = "ldemo/readings.csv\r " + RIGHT * 2 + "b"
    typed += DOWN + LEFT * 2 + " " + RIGHT * 2 + DOWN * 6 + "s" + STANDARDS + "\r"
    for name, _, dilution in GROUPS:
        typed += RIGHT + UP * 7 + " " + RIGHT * 2 + DOWN * 7
        typed += f"p{name}\r1, 2, 3, 4, 5, 6, 7, 8\r{dilution if dilution > 1 else ''}\r"
    return typed + UP * 5 + LEFT * 7 + "xbubble\re\rq"


def expected_groups():
    with open("demo/readings.csv") as file:
        grid = [[Fraction(cell) for cell in row[1:]] for row in list(csv.reader(file))[2:]]
    blank = statistics.mean(grid[0][:3])
    levels = {
        Fraction(x): [y - blank for y in row[:3]] for x, row in zip(STANDARDS.split(), grid[1:])
    }
    points = [(x, y) for x, ys in levels.items() for y in ys]
    n, sx, sy = len(points), sum(x for x, _ in points), sum(y for _, y in points)
    slope = (n * sum(x * y for x, y in points) - sx * sy) / (
        n * sum(x * x for x, _ in points) - sx * sx
    )
    intercept = (sy - slope * sx) / n
    level_means = [statistics.mean(ys) for ys in levels.values()]
    for name, first, dilution in GROUPS:
        specimens = []
        for row in range(8):
            nets = [grid[row][c] - blank for c in range(first, first + 3) if (row, c) != EXCLUDED]
            found = [(y - intercept) / slope for y in nets if min(level_means) <= y <= max(level_means)]
            found = [x * dilution for x in found if min(levels) <= x <= max(levels)]
            if found:
                specimens.append(statistics.mean(found))
        sd = statistics.stdev(specimens)
        yield name, [len(specimens), statistics.mean(specimens), sd, sd / len(specimens) ** 0.5]


def exported():
    with open("plate-figure.csv", encoding="utf-8-sig", newline="") as file:
        return list(csv.reader(file))


run(keys().encode())
rows = exported()
for row, (name, numbers) in zip(rows[rows.index(["Groups"]) + 2 :], expected_groups()):
    assert row[0] == name, row
    for cell, number in zip(row[1:], numbers):
        assert abs(float(cell) - number) <= number * 1e-7, (row, numbers)
assert rows[rows.index(["Exclusions"]) + 2][:3] == ["C5", "0.806", "bubble"]
assert len(rows) - rows.index(["Wells"]) - 2 == 96

with open(os.path.join(PROJECT, "README.md"), encoding="utf-8") as file:
    shown = list(csv.reader(file.read().split("```csv\n")[1].split("```")[0].splitlines()))
assert shown == rows[: rows.index(["Specimens"]) - 1], shown

# The saved worksheet gives the same figure data in another session.
os.remove("plate-figure.csv")
run(b"e\rq")
assert exported() == rows
