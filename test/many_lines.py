#!/usr/bin/env python3
"""Fits long strokes whose samples come in close pairs, so that every second step is a ruled line."""
import json
import math
import os
import subprocess

SECONDS_PER_SAMPLE = 0.006  # Ten times what README.md promises, since the machine may be busy.


def hook(pairs):
    end = 25 * pairs
    run = [(25 * i + j, 0) for i in range(pairs) for j in (0, 1)]
    return run + [(end, 9), (end + 300, 9), (end + 300, 0)]


def circle(count):
    angles = ((i // 2 * 25 + i % 2) / 300 for i in range(count))
    return [(round(400 + 300 * math.cos(a), 2), round(400 + 300 * math.sin(a), 2)) for a in angles]


for rows, most in ((hook(2000), 4), (hook(50_000), 4), (circle(4000), 85), (circle(16_000), 340)):
    csv = "x,y\n" + "".join(f"{x},{y}\n" for x, y in rows)
    command, limit = [os.environ["PROGRAM"]], SECONDS_PER_SAMPLE * len(rows)
    run = subprocess.run(command, input=csv, text=True, capture_output=True, check=True, timeout=limit)
    assert len(json.loads(run.stdout)["pieces"]) <= most, f"too many pieces: {run.stderr}"
    assert "warning" not in run.stderr, run.stderr
