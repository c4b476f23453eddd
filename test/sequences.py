#!/usr/bin/env python3
"""Audits 120 nights of the example with groups, with the deep fields taken in sequences. They run into
the altitude limit, their goal and their hours, and audit.py checks that they pass none of them."""
import csv, json, os, subprocess
from collections import Counter
from datetime import datetime

here = os.path.dirname(os.path.abspath(__file__))
example = f"{here}/../example/groups"
REPEATS, GOAL, HOURS = 3, 25.6, 100
survey = json.load(open(f"{example}/survey.json"))
scope, (_, deep) = survey["telescope"], survey["groups"]
deep.update(exposures_per_filter=REPEATS, depth_goals={"g": GOAL}, max_hours=HOURS)
with open("survey.json", "w") as file:
    json.dump(survey, file)

subprocess.run([f"{here}/audit.py", "survey.json", f"{example}/fields.csv", "120"], check=True)

rows = list(csv.DictReader(open("tables/shared-exposures.csv")))
depths = {row["field"]: float(row["depth_g"] or 0)
          for row in csv.DictReader(open("tables/shared-fields.csv")) if row["group"] == "deep"}
last_g = {row["field"]: at for at, row in enumerate(rows) if row["filter"] == "g"}


def seconds(row): return int(row["overhead_seconds"]) + int(row["exposure_seconds"])
def picked(row): return datetime.fromisoformat(row["start"][:-1] + "+00:00").timestamp() - int(row["overhead_seconds"])


def why_ended(last, following, needed, charged):
    """Explains a sequence that ended early. Its next exposure would have taken `needed` seconds."""
    if charged + needed > 3600 * HOURS:
        return "hours"
    if float(last["altitude"]) < scope["min_altitude"] + 1.1:
        return "altitude"
    if float(last["moon_distance"]) < scope["min_moon_distance"] + 0.1:
        return "moon"
    assert not following or picked(following) + seconds(following) < picked(last) + seconds(last) + needed \
        or picked(following) > picked(last) + seconds(last), last
    return "dawn or closing"


at, charged, seen = 0, 0, Counter()
while at < len(rows):
    first, at = rows[at], at + 1
    field = first["field"]
    if field not in depths:
        continue

    charged += seconds(first)
    order = [first["filter"]] + [band for band in "gri" if band != first["filter"]]
    for band in [band for band in order for _ in range(REPEATS)][1:]:
        if band == "g" and depths[field] >= GOAL and at > last_g[field]:
            seen["goal"] += 1
            continue

        last, row = rows[at - 1], rows[at] if at < len(rows) else None
        needed = scope["settle_seconds"] + (band != last["filter"]) * scope["filter_change_seconds"] + 90
        if not row or (row["field"], row["filter"], picked(row)) != (field, band, picked(last) + seconds(last)):
            seen[why_ended(last, row, needed, charged)] += 1
            break

        assert seconds(row) == needed, row
        at, charged = at + 1, charged + needed
    else:
        seen["complete"] += 1

print(seen)
assert seen["goal"] and seen["altitude"] and seen["hours"] and seen["dawn or closing"]
assert seen["complete"] > 5 * seen["dawn or closing"]
