#!/usr/bin/env python3
"""Audits 120 nights of the example with groups, with goals and hours that so short a season reaches."""
import csv, json, os, subprocess

here = os.path.dirname(os.path.abspath(__file__))
example = f"{here}/../example/groups"
survey = json.load(open(f"{example}/survey.json"))
wide, deep = survey["groups"]
wide.update(depth_goals={"z": 23.2})
deep.update(depth_goals={"g": 25.8, "r": 25.8}, max_hours=100)
with open("survey.json", "w") as file:
    json.dump(survey, file)

subprocess.run([f"{here}/audit.py", "survey.json", f"{example}/fields.csv", "120"], check=True)

# With `group_share`, the deep fields use up their hours, and some reach their goals first.
unshared, shared = (int(row["charged_deep"]) / 3600 for row in csv.DictReader(open("tables/time.csv")))
assert unshared < 20 and 99.9 < shared <= 100
assert any(row["group"] == "deep" and float(row["depth_g"]) >= 25.8
           for row in csv.DictReader(open("tables/shared-fields.csv")))
