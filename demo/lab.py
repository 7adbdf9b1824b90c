"""Plays an unreliable apparatus for demo/plan.json, and stops once nothing more is requested.

It prints what really happened in each shot: its number, setting, mishap and atoms.
"""
import argparse
import json
import math
import random
import struct
import time
from pathlib import Path

MISHAPS = ["skip", "lose-picture", "lose-reading", "unlock-laser", "block-probe", "flash", "drift"]


def append(path, line):
    with open(path, "a") as log:
        log.write(f"{line}\n")


def true_atoms(setting, mishap):
    hold_ms = 0 if setting == "reference" else int(setting[len("hold="):-len("ms")])
    scale = 0.7 if mishap == "drift" else random.gauss(1, 0.01)
    return round(100_000 * scale * math.exp(-hold_ms / 150))


def pictures(atoms, imaging, mishap):
    """Returns the atoms, probe and dark pictures of a round cloud that fills a square region.

    The light region is the rows below it. The light flickers by up to 2% between the pictures.
    """
    size = imaging["region"]["width"]
    height = size + imaging["light_region"]["height"]
    profile = [math.exp(-(((x - size / 2) / (size / 4)) ** 2)) for x in range(size)]
    peak = atoms / imaging["atoms_per_pixel"] / sum(profile) ** 2
    probe = 0 if mishap == "block-probe" else random.randint(30_000, 50_000)
    light = round(probe * (1.2 if mishap == "flash" else random.uniform(0.98, 1.02)))
    dark = random.randint(100, 900)
    rows = profile + [0] * (height - size)
    shadow = [round(dark + light * math.exp(-peak * a * b)) for a in rows for b in profile]
    return [
        f"P5 {size} {height} 65535\n".encode() + struct.pack(f">{len(shadow)}H", *pixels)
        for pixels in (shadow, [dark + probe] * len(shadow), [dark] * len(shadow))
    ]


def shoot(inputs, number, setting, options):
    mishap = random.choice(MISHAPS) if random.random() < options.mishaps else "none"
    atoms = true_atoms(setting, mishap)
    print(number, setting, mishap, atoms)
    if mishap == "skip":
        return append(inputs / "sequencer.log", f"skip {number}")

    # The lab's clock shows a shot every three seconds, however fast this runs.
    trigger = 1_800_000_000_000 + 3000 * number
    files = pictures(atoms, options.imaging, mishap)
    append(inputs / "sequencer.log", f"{trigger} {number}")

    lost = random.choice([100, 300, 500]) if mishap == "lose-picture" else None
    for delay, file in zip([100, 300, 500], files):
        if delay != lost:
            taken = trigger + delay + random.randint(-20, 20)
            (inputs / f"pictures/{taken}.pgm").write_bytes(file)
            append(inputs / "camera.log", taken)

    laser = 7 if mishap == "unlock-laser" else random.uniform(9.9, 10.1)
    append(inputs / "readings/laser.log", f"{trigger + 2} {laser:.3f}")
    if mishap != "lose-reading":
        append(inputs / "readings/field.log", f"{trigger - 5} {random.gauss(1.5, 0.01):.4f}")


def requests_after(folder, last):
    try:
        lines = (folder / "out/requests.txt").read_text().splitlines()
    except FileNotFoundError:
        return []
    return [(int(number), name) for number, name in map(str.split, lines) if int(number) > last]


def main():
    parser = argparse.ArgumentParser(description=__doc__)
    parser.add_argument("lab", type=Path)
    parser.add_argument("--pause", type=float, default=0.1, help="seconds between shots")
    parser.add_argument("--idle", type=float, default=3, help="seconds to wait for a request")
    parser.add_argument("--mishaps", type=float, default=0.12, help="the share of shots spoiled")
    parser.add_argument("--seed", type=int, default=1)
    options = parser.parse_args()
    random.seed(options.seed)
    plan = json.loads((options.lab / "plan.json").read_text())
    options.imaging = plan["imaging"]

    inputs = options.lab / "in"
    for name in ["pictures", "readings"]:
        (inputs / name).mkdir(parents=True, exist_ok=True)

    last, last_active = -1, time.monotonic()
    while time.monotonic() - last_active < options.idle:
        for last, setting in requests_after(options.lab, last):
            shoot(inputs, last, setting, options)
            time.sleep(options.pause)
            last_active = time.monotonic()
        time.sleep(0.01)


if __name__ == "__main__":
    main()
