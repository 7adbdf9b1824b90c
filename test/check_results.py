"""Usage: check_results.py PLAN TRUTH RESULTS [KEPT]

Compares the worker's results with what demo/lab.py says really happened.
KEPT lists the shots that `keep` took, when it was tried on all that had a wild reading.
"""
import bisect
import collections
import csv
import json
import sys

plan = json.load(open(sys.argv[1]))
truth = [line.split() for line in open(sys.argv[2])]
rows = list(csv.DictReader(open(sys.argv[3])))
kept = set(map(int, open(sys.argv[4]))) if len(sys.argv) > 4 else None
assert [[row["shot"], row["setting"]] for row in rows] == [shot[:2] for shot in truth]

references = [number for number, shot in enumerate(truth) if shot[1] == "reference"]
for number, ((_, setting, mishap, atoms), row) in enumerate(zip(truth, rows)):
    after = bisect.bisect(references, number)
    should_count = (
        setting != "reference"
        and (mishap in ("none", "drift") or (mishap == "unlock-laser" and kept is not None))
        and 0 < after < len(references)
        and all(truth[references[side]][2] == "none" for side in (after - 1, after))
    )
    assert (row["status"] == "accepted") == should_count, (mishap, row)
    if kept is not None:
        assert (number in kept) == (should_count and mishap == "unlock-laser"), (mishap, row)
        assert (number in kept) == (row["note"] == "kept by hand"), row
    if should_count:
        # The lab rounds each pixel to a whole number, which costs a little accuracy.
        assert abs(int(row["atoms"]) / int(atoms) - 1) < 0.005, (atoms, row)

accepted = collections.Counter(row["setting"] for row in rows if row["status"] == "accepted")
accepted.subtract(rows[number]["setting"] for number in kept or [])
assert accepted == {setting["name"]: setting["target"] for setting in plan["settings"]}, accepted
