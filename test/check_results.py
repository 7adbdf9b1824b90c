"""Usage: check_results.py PLAN TRUTH RESULTS

Compares the worker's results with what demo/lab.py says really happened.
"""
import bisect
import collections
import csv
import json
import sys

plan = json.load(open(sys.argv[1]))
truth = [line.split() for line in open(sys.argv[2])]
rows = list(csv.DictReader(open(sys.argv[3])))
assert [[row["shot"], row["setting"]] for row in rows] == [shot[:2] for shot in truth]

references = [number for number, shot in enumerate(truth) if shot[1] == "reference"]
for number, ((_, setting, mishap, atoms), row) in enumerate(zip(truth, rows)):
    after = bisect.bisect(references, number)
    should_count = (
        setting != "reference"
        and mishap in ("none", "drift")
        and 0 < after < len(references)
        and all(truth[references[side]][2] == "none" for side in (after - 1, after))
    )
    assert (row["status"] == "accepted") == should_count, (mishap, row)
    if should_count:
        # The lab rounds each pixel to a whole number, which costs a little accuracy.
        assert abs(int(row["atoms"]) / int(atoms) - 1) < 0.005, (atoms, row)

accepted = collections.Counter(row["setting"] for row in rows if row["status"] == "accepted")
assert accepted == {setting["name"]: setting["target"] for setting in plan["settings"]}, accepted
