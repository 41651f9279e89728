#!/usr/bin/env python3
"""Fits thousands of strokes with the built program, and reads its SVG with an XML parser."""
import csv
import io
import json
import math
import os
import random
import re
import subprocess
from fractions import Fraction
from xml.etree import ElementTree

COUNT, DOTS, WIDTH, SECONDS = 2000, 300_000, 0.3, 90
OPTIONS = ["-t", "0.7", "-p", "0.05"]
NAMES = ["{}", "<a href='{}'>", '&amp; "{}", ]]>', "{}  é\u2028\u200f\U0001f58a", "<!--\\{}"]


def drawing():
    """Returns each stroke's (x, y, pressure, pin) by its name. Half start where the last ended."""
    rng = random.Random(1)
    strokes, x, y = {}, 0.0, 0.0
    for k in range(COUNT):
        if rng.random() < 0.5:
            x, y = rng.choice([-0.0, rng.uniform(-900, 900)]), rng.uniform(-900, 900)
        angle, rows = rng.uniform(0, math.tau), [(x, y, rng.random(), 0)]
        for _ in range(rng.choice([0, 1, 4, 12, 30])):
            angle += rng.uniform(-0.3, 0.3) if rng.random() < 0.9 else 2
            step = rng.choices([0, 3, 200], [1, 15, 1])[0]
            x, y = x + step * math.cos(angle), y + step * math.sin(angle)
            rows.append((x, y, rng.random(), int(rng.random() < 0.02)))
        strokes[rng.choice(NAMES).format(k)] = rows
    return strokes


def run(header, rows, options):
    """Returns the curves and the report's lines."""
    table = io.StringIO()
    csv.writer(table).writerows([header.split(","), *rows])
    command, data = [os.environ["PROGRAM"], *options], table.getvalue().encode()
    done = subprocess.run(command, input=data, capture_output=True, check=True, timeout=SECONDS)
    return done.stdout.decode(), done.stderr.decode().split("\n")[:-1]


def decode(text):
    """Keeps each number as the text that it was written as."""
    return json.loads(text, parse_float=str, parse_int=str)


def reach(path, axis):
    """Yields where each handle is on an axis, and both sides of the ink all along the curve."""
    values = [float(pair.strip("MC").split(",")[axis]) for pair in path.get("d").split()]
    for k in range(0, len(values) - 1, 3):
        a, b, c, d = values[k : k + 4]
        yield from (b, c)
        for t in (step / 32 for step in range(33)):
            at = (1 - t) ** 3 * a + 3 * (1 - t) ** 2 * t * b + 3 * (1 - t) * t**2 * c + t**3 * d
            yield from (at - WIDTH / 2, at + WIDTH / 2)


strokes = drawing()
rows = [(name, *row) for name, samples in strokes.items() for row in samples]
text, report = run("stroke,x,y,pressure,pin", rows, OPTIONS)
entries = decode(text)["strokes"]
assert [entry["name"] for entry in entries] == list(strokes)

counts, warnings = [], []
for entry, (name, samples) in zip(entries, strokes.items()):
    text, lines = run("x,y,pressure,pin", samples, OPTIONS)
    assert entry == {"name": name, **decode(text)}, f"{name} isn't as it would be alone"
    counts.append([int(word) for word in " ".join(lines[:6]).split() if word.isdigit()])
    warnings += [(name, line.removeprefix("warning: ")) for line in lines[6:]]

totals = [int(word) for word in " ".join(report[:7]).split() if word.isdigit()]
assert totals == [COUNT, *map(sum, zip(*counts))]
named = (re.fullmatch(r'warning: in stroke (".*"), (the curve .*)', line) for line in report[7:])
assert warnings and [(json.loads(found[1]), found[2]) for found in named] == warnings

text, svg_report = run("stroke,x,y,pressure,pin", rows, [*OPTIONS, "--svg", f"--width={WIDTH}"])
svg = ElementTree.fromstring(text)
assert svg_report == report and len(svg) == COUNT and text.count("\n") == COUNT + 2

for path, entry in zip(svg, entries):
    pieces = [[",".join(point) for point in piece["points"]] for piece in entry["pieces"]]
    corners = [str(k + 1) for k, piece in enumerate(entry["pieces"]) if piece["ends_in_corner"]]
    assert path.tag == "{http://www.w3.org/2000/svg}path" and path.attrib == {
        "data-name": entry["name"],
        "d": f"M{pieces[0][0]}" + "".join(" C" + " ".join(points[1:]) for points in pieces),
        "data-corners": " ".join(corners),
        "data-pressure": " ".join(f"{stop['at']},{stop['pressure']}" for stop in entry["pressure"]),
    }, f"{entry['name']} isn't as it is in the JSON"

box = [Fraction(number) for number in svg.get("viewBox").split()]
points = [point for entry in entries for piece in entry["pieces"] for point in piece["points"]]
for axis in (0, 1):
    values = [Fraction(point[axis]) for point in points]
    margins = (min(values) - box[axis], box[axis] + box[axis + 2] - max(values))
    assert all(abs(margin - WIDTH) < 1e-9 for margin in margins), "the box has the wrong margin"

# The first page touches a sample on every side, so each edge has to move. The second has room.
low, high = ([pick(row[axis] for row in rows) for axis in (1, 2)] for pick in (min, max))
for room in (0, 5000):
    moved = [(name, x - low[0] + room, y - low[1] + room, *rest) for name, x, y, *rest in rows]
    size = [high[axis] - low[axis] + 2 * room for axis in (0, 1)]
    options, page = [*OPTIONS, "--svg", f"--width={WIDTH}"], f"--page={size[0]}x{size[1]}"
    cropped, report = run("stroke,x,y,pressure,pin", moved, options)
    text, page_report = run("stroke,x,y,pressure,pin", moved, [*options, page])
    assert text.split("\n")[1:] == cropped.split("\n")[1:], "a path moved"

    svg = ElementTree.fromstring(text)
    assert svg.get("viewBox").split()[2:] == [svg.get("width"), svg.get("height")], "it's scaled"
    box = [float(number) for number in svg.get("viewBox").split()]
    assert (box == [0, 0, *size]) == (room > 0)
    grown = "warning: the SVG is larger than the page, so that nothing is cut off; its viewBox is "
    assert page_report == report + ([] if room else [f'{grown}"{svg.get("viewBox")}"'])
    for axis in (0, 1):
        needed = [0, size[axis], *(at for path in svg for at in reach(path, axis))]
        assert box[axis] <= min(needed) and max(needed) <= box[axis] + box[axis + 2], "it's cut off"

# These take a few seconds, and far longer one at a time. Any work that grew with the square of the
# number of strokes would run out of time.
for options, way in (([], -1), (["--svg"], -1), (["--svg", f"--page={DOTS}x{DOTS}"], 1)):
    _, report = run("stroke,x,y", [(k, k, way * k) for k in range(DOTS)], options)
    assert report[0] == f"strokes: {DOTS}"
