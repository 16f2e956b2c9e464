#!/usr/bin/env python3
"""Measures made-up alcoves, runs the built program, and reads its files as the crew would.

It sets each sheet out by its grid alone, and compares what's drawn with the plan's corner table
and with the true walls.
"""
import glob
import math
import os
import re
import subprocess
import xml.etree.ElementTree as xml


def run(walls, marks, settings, folder, paper):
    a, b, c = marks
    tape = lambda start, end: f"{math.dist(start, end):.1f}"
    lines = [f"mark B A={tape(a, b)}", f"mark C A={tape(a, c)} B={tape(b, c)} near"]
    lines += [f"{i} A={tape(a, p)} B={tape(b, p)} C={tape(c, p)}" for i, p in enumerate(walls, 1)]
    with open("survey.txt", "w") as file:
        file.write("\n".join(lines + settings))
    command = [os.environ["PROGRAM"], "survey.txt", "--out", folder, "--paper", paper]
    report = subprocess.run(command, check=True, capture_output=True, text=True, timeout=50).stdout
    numbers = re.findall(r"^ *(\d+)  ", report, re.M)
    assert numbers == [str(i) for i in range(1, len(walls) + 1)], "each point has one row"
    return report


def of_class(root, name):
    return [element for element in root.iter() if element.get("class") == name]


def points(element):
    return [tuple(map(float, pair.split(","))) for pair in element.get("points").split()]


def corner_table(folder, name="the counter"):
    cells, is_wanted = [], False
    for element in xml.parse(f"{folder}/plan.svg").getroot():
        if (element.text or "").startswith("Corners of"):
            is_wanted = element.text.startswith(f"Corners of {name}:")
        if is_wanted and element.get("class") == "cell":
            cells.append(element.text)
    return [(float(x), float(y)) for x, y in zip(cells[1::4], cells[2::4])]


def set_out(path):
    """Returns the window, cut line, clips and fillers, in millimetres from the front left corner."""
    root = xml.parse(path).getroot()
    _, _, width, height = root.get("viewBox").split()
    assert (root.get("width"), root.get("height")) == (f"{width}mm", f"{height}mm"), "full size"
    frame, *grid = map(points, of_class(root, "grid"))
    labels = of_class(root, "label small") + of_class(root, "small")
    named = [(label.text.split(), line[0]) for label, line in zip(labels, grid)]
    [dx] = {round(int(value) - at[0], 3) for (axis, value), at in named if axis == "x"}
    [dy] = {round(int(value) + at[1], 3) for (axis, value), at in named if axis == "y"}
    place = lambda spots: [(x + dx, dy - y) for x, y in spots]
    shapes = lambda name: [place(points(shape)) for shape in of_class(root, name)]
    [cut] = shapes("counter")
    clips = [place(points(shape)) for shape in root.find(".//*[@id='floor']")]
    return place(frame), cut, clips, shapes("filler")


def sheets_in(folder, named=""):
    heading = lambda path: of_class(xml.parse(path).getroot(), "name")[0].text
    paths = glob.glob(f"{folder}/template-*.svg")
    return [set_out(path) for path in paths if f"{named}:" in heading(path)]


def is_inside(spot, corners):
    x, y = spot
    sides = edges(corners + corners[:1])
    return sum((b > y) != (d > y) and x < a + (c - a) * (y - b) / (d - b) for (a, b), (c, d) in sides) % 2


def edges(corners):
    return list(zip(corners, corners[1:]))


def distance(spot, path):
    def to_edge(a, b):
        dx, dy = b[0] - a[0], b[1] - a[1]
        share = ((spot[0] - a[0]) * dx + (spot[1] - a[1]) * dy) / (dx * dx + dy * dy or 1)
        share = min(max(share, 0), 1)
        return math.dist(spot, (a[0] + share * dx, a[1] + share * dy))

    return min(to_edge(a, b) for a, b in edges(path))


def along(corners, step):
    for a, b in edges(corners):
        count = int(math.dist(a, b) / step) + 1
        for i in range(count + 1):
            yield tuple(p + (q - p) * i / count for p, q in zip(a, b))


def check_sheets(sheets, outline):
    for spot in along(outline, 10):
        cuts = [
            cut
            for ((left, front), _, (right, back), _), cut, _, _ in sheets
            if left < spot[0] < right and front < spot[1] < back
        ]
        assert cuts and all(distance(spot, cut) < 0.01 for cut in cuts), f"{spot} isn't drawn right"


def corner_place(report):
    """Where the report puts the counter's front left corner. The front left point is (0, 0)."""
    aside, away, side = re.search(r"up (\S+) to the right .* and (\S+) (behind|in front)", report).groups()
    return float(aside), float(away) * (1 if side == "behind" else -1)


def check_fillers(folder, report, outline, walls):
    """Wherever the true alcove is well over 6 mm from the counter, each sheet is orange.

    That goes as far as the front edge, so any walls beside an overhang have to face its ends.
    """
    aside, behind = corner_place(report)
    walls = [(x - aside, y - behind) for x, y in walls]
    checked = 0
    for ((left, front), _, (right, back), _), _, clips, fillers in sheets_in(folder):
        for x in range(int(left) + 2, int(right) - 1, 4):
            for y in range(int(max(front, 0)) + 2, int(back) - 1, 4):
                spot = (x, y)
                if is_inside(spot, outline) or not is_inside(spot, walls):
                    continue
                if distance(spot, outline) > 7.5 and distance(spot, walls) > 0.5:
                    assert any(is_inside(spot, clip) for clip in clips), f"{spot} is clipped"
                    assert any(is_inside(spot, shape) for shape in fillers), f"{spot} isn't orange"
                    checked += 1
    assert checked > 100, "the alcove has gaps"


def check_slide(report, outline, walls, earlier=()):
    """Puts the counter or a piece where the report says, and pulls it out."""
    slant = re.search(r"to the (left|right) of square, which is (\d+)", report)
    drift = 0 if not slant else int(slant[2]) / (1000 if slant[1] == "right" else -1000)
    aside, behind = corner_place(report)
    for x, y in along(outline, 25):
        for pulled in range(0, int(y) + 200, 4):
            spot = (x + aside - drift * pulled, y + behind - pulled)
            assert distance(spot, walls) > 2.5, (x, y, pulled)
            for other in earlier:
                assert not is_inside(spot, other) or distance(spot, other + other[:1]) < 0.001, spot


def check_pieces(folder, report, walls):
    """Cuts each piece from its own sheets, and fits them in turn. Returns their numbers."""
    pieces = re.findall(r"^Piece (\d+): (.*\n.*\n.*)", report, re.M)
    placed = []
    for number, lines in pieces:
        outline = corner_table(folder, f"piece {number}")
        check_sheets(sheets_in(folder, f"piece {number}"), outline)
        check_slide(lines, outline, walls, placed)
        aside, behind = corner_place(lines)
        placed.append([(x + aside, y + behind) for x, y in outline])
    for left, right in edges(sorted(placed)):
        assert math.dist(left[-1], right[0]) < 0.001, "they meet at the front"
        assert math.dist(left[-2], right[1]) < 1.001, "and at the back"
    return [int(number) for number, _ in pieces]


marks = [(200, -500), (1450, -470), (800, -1100)]
leaning = [(0, 0), (45, 300), (70, 620), (600, 650), (1200, 590), (1700, 610), (1600, 0)]
jambs = [(30, -90), (0, -90), (0, 0), (-15, 600), (700, 610), (700, 480), (900, 480), (900, 615)]
jambs += [(1620, 590), (1600, 0), (1600, -90), (1570, -90)]
for walls, settings, paper in [
    (leaning, ["setback 40"], "a4"),
    (jambs, ["front 3 10"], "letter"),
    (leaning + [(1585, -150)], ["front 1 7", "overhang 65"], "a3"),
    ([(-50, -90)] + leaning + [(1640, -90)], ["front 2 8", "overhang 65"], "a3"),
]:
    report = run(walls, marks, settings, paper, paper)
    outline = corner_table(paper)
    check_sheets(sheets_in(paper), outline)
    check_fillers(paper, report, outline, walls)
    check_slide(report, outline, walls)
    xml.parse(f"{paper}/survey.svg")

splayed = [(0, 0), (-70, 610), (600, 630), (1200, 590), (1790, 600), (1600, 0)]
for walls, settings, order in [
    (splayed, ["joint 800", "joint 760"], [3, 1, 2]),
    (jambs, ["front 3 10", "setback 20", "joint 400", "joint 800", "joint 1250"], [1, 4, 2, 3]),
    (splayed, ["overhang 65", "joint 800", "joint 760"], [3, 1, 2]),
    (jambs, ["front 3 10", "overhang 30", "joint 400", "joint 1250"], [1, 3, 2]),
]:
    report = run(walls, marks, settings, "pieces", "a4")
    assert "left of square" in report and "right of square" in report
    assert check_pieces("pieces", report, walls) == order

# Tapes of almost 100 m, the longest allowed, to 3,000 points on a wavy wall.
big = [(20 * i, 40_000 + 300 * math.sin(i / 7)) for i in range(2998)]
big = [(0, 0)] + big + [(big[-1][0], 0)]
far_marks = [(0, -30_000), (60_000, -30_000), (30_000, -52_000)]
run(big, far_marks, [], "big", "a4")
assert len(corner_table("big")) > 2000
report = run(big, far_marks, [f"joint {6000 * i}" for i in range(1, 10)], "big-pieces", "a1")
assert "in 10 pieces" in report and len(corner_table("big-pieces", "piece 10")) > 200
report = run(big, far_marks, ["overhang 100000", "joint 30000"], "big-overhang", "a1")
assert report.count("100000.0 in front of it") == 2
