#!/usr/bin/env python3
"""Fits a long stroke with the built program, and checks what it writes with no help from its code."""
import bisect
import json
import math
import os
import random
import re
import subprocess

COUNT, TOLERANCE, PRESSURE_TOLERANCE = 30_000, 1.0, 0.02


def handwriting():
    """Returns (x, y, pressure, pin) for a shaky scrawl, with loops, cusps, rests and pins."""
    rng = random.Random(1)
    rows = []
    while len(rows) < COUNT:
        t = len(rows) / 60
        x = 40 * t + 60 * math.sin(1.3 * t) + 25 * math.sin(4.1 * t) + rng.uniform(-0.4, 0.4)
        y = 70 * math.cos(0.9 * t) + 30 * abs(math.sin(1.7 * t)) + rng.uniform(-0.4, 0.4)
        row = (x, y, 0.5 + 0.4 * math.sin(2.3 * t), int(rng.random() < 0.001))
        rows += [row] * (3 if rng.random() < 0.01 else 1)
    return rows


def point_at(points, t):
    weights = ((1 - t) ** 3, 3 * (1 - t) ** 2 * t, 3 * (1 - t) * t * t, t**3)
    return tuple(sum(w * p[axis] for w, p in zip(weights, points)) for axis in (0, 1))


def step_count(points, step):
    top_speed = 3 * max(math.dist(a, b) for a, b in zip(points, points[1:]))
    return math.ceil(top_speed / step)


def walk(pieces, step):
    """Cuts the curve into parts at most `step` long, and yields each one's ends and middle."""
    for index, points in enumerate(pieces):
        count = step_count(points, step)
        for i in range(count):
            yield index + i / count, index + (i + 1) / count, point_at(points, (i + 0.5) / count)


def pressure_range(stops, places, start, end):
    """Returns the lowest and highest pressure on a part. Stops that share a place are a jump."""
    first, after = bisect.bisect_left(places, start), bisect.bisect_right(places, end)
    found = [stop["pressure"] for stop in stops[first:after]]
    for at, k in ((start, first), (end, after)):
        if 0 < k < len(stops):
            a, b = stops[k - 1], stops[k]
            share = (at - a["at"]) / (b["at"] - a["at"])
            found.append(a["pressure"] + share * (b["pressure"] - a["pressure"]))
    return min(found), max(found)


def distance_to(points, outline, sample):
    """Narrows in on each place where a piece's outline comes nearest, and returns the best."""
    gaps = [math.inf] + [math.dist(point, sample) for point in outline] + [math.inf]
    steps, nearest = len(outline) - 1, math.inf
    for i, (before, gap, after) in enumerate(zip(gaps, gaps[1:], gaps[2:])):
        if before >= gap <= after and gap < 2 * TOLERANCE:
            t, stride = i / steps, 1 / steps
            for _ in range(12):
                stride /= 2
                nearby = (u for u in (t - stride, t + stride) if 0 <= u <= 1)
                gap, t = min([(gap, t)] + [(math.dist(point_at(points, u), sample), u) for u in nearby])
            nearest = min(nearest, gap)
    return nearest


def errors(pieces, rows):
    """Yields each sample's distance from its piece, but for those at a piece's end, which have none."""
    left = iter(rows)
    for points in pieces:
        steps = step_count(points, TOLERANCE)
        outline = [point_at(points, i / steps) for i in range(steps + 1)]
        for row in left:
            if row[:2] == tuple(points[3]):
                break
            yield distance_to(points, outline, row[:2])


rows = handwriting()
csv = "x,y,pressure,pin\n" + "".join(",".join(map(repr, row)) + "\n" for row in rows)
run = subprocess.run([os.environ["PROGRAM"]], input=csv, text=True, capture_output=True, check=True)
drawing = json.loads(run.stdout)
pieces = [piece["points"] for piece in drawing["pieces"]]

assert tuple(pieces[0][0]) == rows[0][:2] and tuple(pieces[-1][3]) == rows[-1][:2], "an end moved"
joins = {tuple(points[0]) for points in pieces} | {tuple(pieces[-1][3])}
assert all(row[:2] in joins for row in rows if row[3]), "a pin was lost"

for piece, after in zip(drawing["pieces"], pieces[1:]):
    before = piece["points"]
    assert before[3] == after[0], "there's a gap"
    arriving = complex(*before[3]) - complex(*before[2])
    leaving = complex(*after[1]) - complex(*after[0])
    is_smooth = abs(arriving / abs(arriving) - leaving / abs(leaving)) < 1e-6
    assert is_smooth or piece["ends_in_corner"], "there's a kink"

stops = drawing["pressure"]
places = [stop["at"] for stop in stops]
assert places == sorted(places) and places[0] == 0 and places[-1] == len(pieces)

STEP = 0.2  # A part's middle may be half of this from where it passes a sample.
cells = {}
for start, end, (x, y) in walk(pieces, STEP):
    cells.setdefault((x // 2, y // 2), []).append((start, end, (x, y)))

for x, y, pressure, _ in rows:
    around = (cells.get((x // 2 + i, y // 2 + j), []) for i in (-1, 0, 1) for j in (-1, 0, 1))
    near = [s for cell in around for s in cell if math.dist(s[2], (x, y)) <= TOLERANCE + STEP / 2]
    assert near, f"the curve misses {x}, {y}"
    ranges = (pressure_range(stops, places, start, end) for start, end, _ in near)
    miss = min(max(low - pressure, pressure - high) for low, high in ranges)
    assert miss <= PRESSURE_TOLERANCE + 1e-9, f"the pressure is off at {x}, {y}"

old_handles, new_handles = map(int, re.findall(r"(\d+) handles,", run.stderr))
assert new_handles == 3 * len(pieces) + 1
assert f"handles saved: {old_handles - new_handles}\n" in run.stderr
assert 3 * new_handles <= 2 * old_handles, "less than a third of the handles were saved"

measured = list(errors(pieces, rows))
largest, mean = re.search(r"new fit: .* largest error (\S+), mean error (\S+)", run.stderr).groups()
assert max(measured) <= TOLERANCE + 1e-6, "a piece misses one of its own samples"
assert abs(float(largest) - max(measured)) < 1e-4, f"the largest error is {max(measured)}"
assert abs(float(mean) - sum(measured) / len(rows)) < 1e-4, "the mean error is wrong"

pins = {row[:2] for row in rows if row[3]} - {rows[0][:2], rows[-1][:2]}
corners = {tuple(piece["points"][3]) for piece in drawing["pieces"] if piece["ends_in_corner"]}
assert pins < corners, "a pin isn't marked as a corner, or no other corner is"
assert f" detected, {len(corners - pins)} kept\n" in run.stderr
assert f"pressure: {len(stops)} stops\n" in run.stderr
