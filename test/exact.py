#!/usr/bin/env python3
"""Checks the built program's printed resonances and vibratory torques on random geared drivelines.

The model here refers nothing to engine speed. It writes the equations of motion in the real angles
of the masses, and counts their modes in exact fractions.
"""
import os
import random
import subprocess
from fractions import Fraction
from math import ceil, log, tau
from pathlib import Path

MIN_RPM, MAX_RPM, ORDER = 800, 2400, 3
COUPLING, INPUT_HUB, OUTPUT_HUB = 1500, Fraction("0.06"), Fraction("0.02")
ROUNDING = 0.00051  # Frequencies are printed to three places.
PULSES = {ORDER: 4e14, 1: 1e14}  # These are huge, so that whole N m show many digits.
LOSS_FACTORS, COUPLING_LOSS, COUPLING_LIMIT = [0.001, 0.02, 0.3, 1], 0.1, 3e14


def number(rng, low, high):
    return f"{low * (high / low) ** rng.random():.3g}"


def random_parts(rng):
    """Returns (keyword, name, value) for each part, from the engine to the wheels."""
    links = ["shaft"] * rng.randrange(3) + ["coupling"]
    links += rng.choices(["shaft", "shaft", "mesh", "gearbox"], k=rng.randrange(9))
    parts = [("mass", "first", number(rng, 0.01, 2))]
    for i, link in enumerate(links):
        values = {"shaft": number(rng, 1e3, 1e6), "mesh": number(rng, 0.5, 6)}
        parts.append((link, f"{link}{i}", values.get(link)))
        parts.append(("mass", f"mass{i}", number(rng, 0.01, 20)))
    return parts


def file_text(parts, gears):
    keys = {"mass": "inertia", "shaft": "stiffness", "mesh": "ratio"}
    lines = [f"engine e min_rpm={MIN_RPM} max_rpm={MAX_RPM} torque=500 orders={ORDER}"]
    for keyword, name, value in parts:
        lines.append(f"{keyword} {name}" + (f" {keys[keyword]}={value}" if value else ""))
    for name, ratios in gears.items():
        lines.append(f"gear {name} " + " ".join(f"{box}={r}" for box, r in ratios.items()))
    return "\n".join(lines)


def equations(parts, ratios):
    """Returns the inertia of each rigid group, and (name, stiffness, lever) for each spring.

    A group's unknown is its first mass's angle. Spring i twists by lever * angle[i] - angle[i + 1].
    """
    inertias, springs, lever = [0], [], Fraction(1)
    for keyword, name, value in parts:
        if keyword == "mass":
            inertias[-1] += Fraction(value) * lever**2
        elif keyword == "coupling":
            inertias[-1] += INPUT_HUB
            springs.append((name, COUPLING, lever))
            inertias.append(OUTPUT_HUB)
        elif keyword == "shaft":
            springs.append((name, Fraction(value), lever))
            inertias.append(0)
            lever = Fraction(1)
        elif ratios.get(name) == "neutral":
            break
        else:
            lever /= Fraction(value or ratios[name])
    return inertias, springs


def pivots(inertias, springs, hertz):
    """Gaussian elimination of K - omega^2 M."""
    diagonal = [-Fraction((hertz * tau) ** 2) * inertia for inertia in inertias]
    for i, (_, stiffness, lever) in enumerate(springs):
        diagonal[i] += stiffness * lever**2
        diagonal[i + 1] += stiffness - (stiffness * lever) ** 2 / diagonal[i]
    return diagonal


def modes_below(inertias, springs, hertz):
    return sum(pivot < 0 for pivot in pivots(inertias, springs, hertz)) - 1


def twists(inertias, springs, hertz):
    """Shakes the driveline at this frequency over and over, until only the nearest mode is left."""
    diagonal = [float(pivot) for pivot in pivots(inertias, springs, hertz)]
    links = [float(stiffness * lever) for _, stiffness, lever in springs]
    angles = [1.0 + i for i in range(len(inertias))]
    for _ in range(20):
        angles = [angle * inertia / max(map(abs, angles)) for angle, inertia in zip(angles, inertias)]
        for i, link in enumerate(links):
            angles[i + 1] += link * angles[i] / diagonal[i]
        angles[-1] /= diagonal[-1]
        for i in reversed(range(len(links))):
            angles[i] = (angles[i] + links[i] * angles[i + 1]) / diagonal[i]
    return {name: abs(lever * angles[i] - angles[i + 1]) for i, (name, _, lever) in enumerate(springs)}


def check_gear(rows, inertias, springs):
    assert [int(row[1]) for row in rows] == list(range(1, len(springs) + 1)), rows
    for row in rows:
        mode, hertz, rpm, shaft, share = int(row[1]), float(row[2]), *row[3:]
        assert modes_below(inertias, springs, hertz - ROUNDING) == mode - 1, row
        assert modes_below(inertias, springs, hertz + ROUNDING) == mode, row
        assert abs(int(rpm.lstrip("*")) - 60 * hertz / ORDER) <= 0.5 + 60 * ROUNDING / ORDER, row
        assert rpm.startswith("*") == (MIN_RPM <= 60 * hertz / ORDER <= MAX_RPM), row
        angles = twists(inertias, springs, hertz)
        assert shaft == max(angles, key=angles.get), (row, angles)
        assert abs(int(share.strip("(%)")) - 100 * angles[shaft] / sum(angles.values())) < 0.501, row


def random_gears(rng, parts):
    boxes = [name for keyword, name, _ in parts if keyword == "gearbox"]
    choices = ["neutral", "-2.7", "0.8", "1", "1.9", "4.2"]
    return {f"G{i}": {box: rng.choice(choices) for box in boxes} for i in range(3)}


def run_on(text):
    Path("driveline.txt").write_text(text)
    command = [os.environ["PROGRAM"], "driveline.txt", "catalog.csv"]
    return subprocess.run(command, capture_output=True, text=True)


def check_driveline(rng):
    parts = random_parts(rng)
    gears = random_gears(rng, parts)
    run = run_on(file_text(parts, gears))
    rows = [line.split() for line in run.stdout.splitlines() if line.startswith("G")]
    assert run.returncode == int(any("*" in row[3] for row in rows)), run
    for name, ratios in gears.items():
        check_gear([row for row in rows if row[0] == name], *equations(parts, ratios))


def torques(inertias, springs, losses, rpm):
    """Solves (K - omega^2 M) angles = pulses for each order, with complex stiffnesses."""
    damped = [(name, k * complex(1, losses[name]), lever) for name, k, lever in springs]
    sums = {name: 0 for name, _, _ in springs}
    for order, pulse in PULSES.items():
        diagonal = [-((rpm * order * tau / 60) ** 2) * inertia for inertia in inertias]
        angles = [pulse]
        for i, (_, k, lever) in enumerate(damped):
            diagonal[i] += k * lever**2
            diagonal[i + 1] += k - (k * lever) ** 2 / diagonal[i]
            angles.append(k * lever * angles[i] / diagonal[i])
        angles[-1] /= diagonal[-1]
        for i, (name, k, lever) in reversed(list(enumerate(damped))):
            angles[i] = (angles[i] + k * lever * angles[i + 1]) / diagonal[i]
            sums[name] += abs(k * (lever * angles[i] - angles[i + 1]))
    return sums


def peaks(inertias, springs, losses):
    """Yields (name, torque, rpm) for every top in each spring's torque over the working range."""
    step = min(min(losses[name] for name, _, _ in springs) / 3, 0.01)
    count = ceil(log(MAX_RPM / MIN_RPM) / step)
    speeds = [MIN_RPM * (MAX_RPM / MIN_RPM) ** (i / count) for i in range(count + 1)]
    sampled = [torques(inertias, springs, losses, rpm) for rpm in speeds]
    for name, _, _ in springs:
        at = lambda rpm: torques(inertias, springs, losses, rpm)[name]
        for i in range(count + 1):
            before, after = max(i - 1, 0), min(i + 1, count)
            if sampled[i][name] >= max(sampled[before][name], sampled[after][name]):
                low, high = speeds[before], speeds[after]
                while high - low > 1e-6:
                    a, b = (2 * low + high) / 3, (low + 2 * high) / 3
                    low, high = (a, high) if at(a) < at(b) else (low, b)
                yield name, at(low), low


def check_torques(rng):
    parts = random_parts(rng)
    gears = random_gears(rng, parts)
    listed = f"orders={','.join(map(str, PULSES))} pulses={','.join(map(str, PULSES.values()))}"
    text = file_text(parts, gears).replace(f"orders={ORDER}", listed)
    losses = {name: COUPLING_LOSS for keyword, name, _ in parts if keyword == "coupling"}
    limits = {name: COUPLING_LIMIT for name in losses}
    for name in (name for keyword, name, _ in parts if keyword == "shaft"):
        losses[name], limits[name] = rng.choice(LOSS_FACTORS), float(number(rng, 1e14, 1e15))
        settings = f"loss_factor={losses[name]} vibratory_limit={limits[name]}"
        text = text.replace(f"shaft {name} ", f"shaft {name} {settings} ")

    worst, tops = {}, []
    for gear, ratios in gears.items():
        inertias, springs = equations(parts, ratios)
        rounded = [(name, float(k), float(lever)) for name, k, lever in springs]
        for name, torque, rpm in peaks(list(map(float, inertias)), rounded, losses):
            worst[name] = max(worst.get(name, 0), torque)
            tops.append((name, gear, rpm, torque))

    run = run_on(text)
    rows = [line.split() for line in run.stdout.split("Vibratory torque")[1].splitlines()[2:]]
    assert [row[0] for row in rows] == list(worst), (rows, worst)
    for name, torque, _, _, gear, _, rpm, _ in rows:
        assert abs(float(torque) - worst[name]) <= 0.5 + 1e-6 * worst[name], (rows, worst)
        highest = [top for top in tops if top[0] == name and top[3] >= worst[name] * (1 - 1e-6)]
        assert any(top[1] == gear and abs(top[2] - int(rpm)) < 0.501 for top in highest), (rows, highest)
    assert run.returncode == int(any(worst[name] > limits[name] for name in worst)), run


Path("catalog.csv").write_text(
    "name,stiffness,rated_torque,input_inertia,output_inertia,loss_factor,vibratory_limit\n"
    f"only,{COUPLING},500,{float(INPUT_HUB)},{float(OUTPUT_HUB)},{COUPLING_LOSS},{COUPLING_LIMIT}\n"
)
for seed in range(200):
    check_driveline(random.Random(seed))
    check_torques(random.Random(seed))
