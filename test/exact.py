#!/usr/bin/env python3
"""Checks the built program's printed resonances on random geared drivelines.

The model here refers nothing to engine speed. It writes the equations of motion in the real angles
of the masses, and works on them in exact fractions.
"""
import os
import random
import subprocess
from fractions import Fraction
from math import tau
from pathlib import Path

MIN_RPM, MAX_RPM, ORDER = 800, 2400, 3
COUPLING, INPUT_HUB, OUTPUT_HUB = 1500, Fraction("0.06"), Fraction("0.02")
ROUNDING = 0.00051  # Frequencies are printed to three places.


def number(rng, low, high):
    return f"{low * (high / low) ** rng.random():.3g}"


def random_parts(rng):
    """Returns (keyword, name, value) for each part, from the engine to the wheels."""
    links = ["shaft"] * rng.randrange(3) + ["coupling"]
    links += rng.choices(["shaft", "shaft", "mesh", "gearbox"], k=rng.randrange(9))
    parts = [("mass", "first", number(rng, 0.01, 2))]
    for i, link in enumerate(links):
        values = {"shaft": number(rng, 1e3, 1e6), "mesh": number(rng, 0.5, 6)}
        parts.append((link, f"{link}{i}", values.get(link)))
        parts.append(("mass", f"mass{i}", number(rng, 0.01, 20)))
    return parts


def file_text(parts, gears):
    keys = {"mass": "inertia", "shaft": "stiffness", "mesh": "ratio"}
    lines = [f"engine e min_rpm={MIN_RPM} max_rpm={MAX_RPM} torque=500 orders={ORDER}"]
    for keyword, name, value in parts:
        lines.append(f"{keyword} {name}" + (f" {keys[keyword]}={value}" if value else ""))
    for name, ratios in gears.items():
        lines.append(f"gear {name} " + " ".join(f"{box}={r}" for box, r in ratios.items()))
    return "\n".join(lines)


def equations(parts, ratios):
    """Returns the inertia of each rigid group, and (name, stiffness, lever) for each spring.

    A group's unknown is its first mass's angle. Spring i twists by lever * angle[i] - angle[i + 1].
    """
    inertias, springs, lever = [0], [], Fraction(1)
    for keyword, name, value in parts:
        if keyword == "mass":
            inertias[-1] += Fraction(value) * lever**2
        elif keyword == "coupling":
            inertias[-1] += INPUT_HUB
            springs.append((name, COUPLING, lever))
            inertias.append(OUTPUT_HUB)
        elif keyword == "shaft":
            springs.append((name, Fraction(value), lever))
            inertias.append(0)
            lever = Fraction(1)
        elif ratios.get(name) == "neutral":
            break
        else:
            lever /= Fraction(value or ratios[name])
    return inertias, springs


def pivots(inertias, springs, hertz):
    """Gaussian elimination of K - omega^2 M."""
    diagonal = [-Fraction((hertz * tau) ** 2) * inertia for inertia in inertias]
    for i, (_, stiffness, lever) in enumerate(springs):
        diagonal[i] += stiffness * lever**2
        diagonal[i + 1] += stiffness - (stiffness * lever) ** 2 / diagonal[i]
    return diagonal


def modes_below(inertias, springs, hertz):
    return sum(pivot < 0 for pivot in pivots(inertias, springs, hertz)) - 1


def twists(inertias, springs, hertz):
    """Shakes the driveline at this frequency over and over, until only the nearest mode is left."""
    diagonal = [float(pivot) for pivot in pivots(inertias, springs, hertz)]
    links = [float(stiffness * lever) for _, stiffness, lever in springs]
    angles = [1.0 + i for i in range(len(inertias))]
    for _ in range(20):
        angles = [angle * inertia / max(map(abs, angles)) for angle, inertia in zip(angles, inertias)]
        for i, link in enumerate(links):
            angles[i + 1] += link * angles[i] / diagonal[i]
        angles[-1] /= diagonal[-1]
        for i in reversed(range(len(links))):
            angles[i] = (angles[i] + links[i] * angles[i + 1]) / diagonal[i]
    return {name: abs(lever * angles[i] - angles[i + 1]) for i, (name, _, lever) in enumerate(springs)}


def check_gear(rows, inertias, springs):
    assert [int(row[1]) for row in rows] == list(range(1, len(springs) + 1)), rows
    for row in rows:
        mode, hertz, rpm, shaft, share = int(row[1]), float(row[2]), *row[3:]
        assert modes_below(inertias, springs, hertz - ROUNDING) == mode - 1, row
        assert modes_below(inertias, springs, hertz + ROUNDING) == mode, row
        assert abs(int(rpm.lstrip("*")) - 60 * hertz / ORDER) <= 0.5 + 60 * ROUNDING / ORDER, row
        assert rpm.startswith("*") == (MIN_RPM <= 60 * hertz / ORDER <= MAX_RPM), row
        angles = twists(inertias, springs, hertz)
        assert shaft == max(angles, key=angles.get), (row, angles)
        assert abs(int(share.strip("(%)")) - 100 * angles[shaft] / sum(angles.values())) < 0.501, row


def check_driveline(rng):
    parts = random_parts(rng)
    boxes = [name for keyword, name, _ in parts if keyword == "gearbox"]
    choices = ["neutral", "-2.7", "0.8", "1", "1.9", "4.2"]
    gears = {f"G{i}": {box: rng.choice(choices) for box in boxes} for i in range(3)}
    Path("driveline.txt").write_text(file_text(parts, gears))
    command = [os.environ["PROGRAM"], "driveline.txt", "catalog.csv"]
    run = subprocess.run(command, capture_output=True, text=True)
    rows = [line.split() for line in run.stdout.splitlines() if line.startswith("G")]
    assert run.returncode == int(any("*" in row[3] for row in rows)), run
    for name, ratios in gears.items():
        check_gear([row for row in rows if row[0] == name], *equations(parts, ratios))


Path("catalog.csv").write_text(
    "name,stiffness,rated_torque,input_inertia,output_inertia\n"
    f"only,{COUPLING},500,{float(INPUT_HUB)},{float(OUTPUT_HUB)}\n"
)
for seed in range(200):
    check_driveline(random.Random(seed))
