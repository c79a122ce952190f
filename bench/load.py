"""Writes the load that README.md times, as FOLDER/tractor.txt and FOLDER/COUNT.csv.

    python3 bench/load.py FOLDER COUNT [STIFFNESS [PULSES]]

STIFFNESS scales the shafts behind the coupling. At 1, they have resonances of their own in the
working range, and at 30 only the coupling brings any in. PULSES has an amplitude for each of the
four orders, such as 100,900,80,300, and adds the columns that they need.
"""
import itertools
import random
import sys
from pathlib import Path

GEARBOXES = {
    "splitter": {"a": 1.44, "b": 1.2, "c": 1.0, "d": 0.83},
    "main": {"1": 3.1, "2": 2.05, "3": 1.37, "4": 0.91},
    "range": {"L": 5.2, "M": 2.3, "H": 0.95},
}

# Each is a link, its stiffness or ratio, and the inertia of the mass that it drives.
WHEEL_SIDE = [
    ("shaft", 1.6e5, 0.035), ("shaft", 2.4e5, 0.02), ("shaft", 3.1e5, 0.012),
    ("splitter", None, 0.018), ("shaft", 2.8e5, 0.025), ("shaft", 3.6e5, 0.03),
    ("shaft", 4.2e5, 0.014), ("main", None, 0.04), ("shaft", 5.5e5, 0.03),
    ("shaft", 4.8e5, 0.022), ("shaft", 6.4e5, 0.016), ("range", None, 0.06),
    ("shaft", 7.2e5, 0.04), ("shaft", 5.9e5, 0.028), ("shaft", 8.1e5, 0.015),
    ("mesh", 4.1, 0.45), ("shaft", 1.4e6, 0.3), ("shaft", 1.1e6, 0.12), ("mesh", 6.2, 3.2),
    ("shaft", 2.6e6, 14), ("shaft", 4e6, 260), ("shaft", 4.5e5, 5200),
]


def tractor(scale, pulses):
    engine = "engine six min_rpm=800 max_rpm=2200 torque=900 orders=1.5,3,4.5,6"
    yield f"{engine} pulses={pulses}" if pulses else engine
    yield "mass pulley inertia=0.03"
    for i in range(1, 7):
        yield f"shaft throw{i} stiffness={2.1e6 + 4e4 * i:g}\nmass cylinder{i} inertia=0.055"
    yield "shaft flange stiffness=3.4e6\nmass flywheel inertia=1.6"
    yield "coupling damper\nmass clutch inertia=0.09"
    for i, (link, value, inertia) in enumerate(WHEEL_SIDE):
        if link == "shaft":
            yield f"shaft shaft{i} stiffness={value * (scale if inertia < 1000 else 1):g}"
        else:
            yield f"mesh mesh{i} ratio={value}" if link == "mesh" else f"gearbox {link}"
        yield f"mass mass{i} inertia={inertia}"
    yield "gear N splitter=1 main=neutral range=neutral"
    for picks in itertools.product(*(box.items() for box in reversed(GEARBOXES.values()))):
        ratios = " ".join(f"{box}={ratio}" for box, (_, ratio) in zip(reversed(GEARBOXES), picks))
        yield f"gear {''.join(name for name, _ in picks)} {ratios}"


def catalog(count, pulses):
    rng = random.Random(1)
    headings = "name,stiffness,rated_torque,input_inertia,output_inertia"
    yield f"{headings},loss_factor,vibratory_limit" if pulses else headings
    for i in range(count):
        name = f"{rng.choice(['Flex', 'Disc', 'Jaw', 'Grid'])}-{i * 7919 % 10_000_019}"
        stiffness, rating = 500 * 100 ** rng.random(), rng.randrange(500, 2100, 10)
        hubs = f"{rng.uniform(0.02, 0.2):.4f},{rng.uniform(0.005, 0.08):.4f}"
        row = f"{name},{stiffness:.1f},{rating},{hubs}"
        yield f"{row},{rng.uniform(0.03, 0.3):.2f},{rating // 4}" if pulses else row


folder, count = Path(sys.argv[1]), int(sys.argv[2])
scale = float(sys.argv[3]) if len(sys.argv) > 3 else 1
pulses = sys.argv[4] if len(sys.argv) > 4 else None
folder.mkdir(parents=True, exist_ok=True)
(folder / "tractor.txt").write_text("\n".join(tractor(scale, pulses)) + "\n")
(folder / f"{count}.csv").write_text("\n".join(catalog(count, pulses)) + "\n")
