#!/usr/bin/env python3
"""Plays and audits a survey as large as any real one: ten years of 30-second exposures, in six
filters, over half the sky. It takes about ten minutes, and a gigabyte in a temporary folder.

Set PROGRAM to the built program's full path.
"""
import json, math, os, subprocess, tempfile

project = os.path.join(os.path.dirname(os.path.abspath(__file__)), "..")
survey = json.load(open(f"{project}/example/survey.json"))
survey["telescope"].update(slew_degrees_per_second=3, settle_seconds=3)
survey["filters"] += [
    {"name": "u", "depth": 22.5, "sky_brightness": 22.9, "extinction": 0.47},
    {"name": "y", "depth": 21.0, "sky_brightness": 18.6, "extinction": 0.17},
]
for each in survey["filters"]:
    each["exposure_seconds"] = 30

with tempfile.TemporaryDirectory() as folder:
    with open(f"{folder}/survey.json", "w") as file:
        json.dump(survey, file)
    with open(f"{folder}/fields.csv", "w") as file:
        file.write("name,ra,dec\n")
        for at in range(2600):
            file.write(f"f{at},{at * 137.508 % 360},{-math.degrees(math.asin(at / 2650))}\n")

    subprocess.run([f"{project}/test/audit.py", "survey.json", "fields.csv", "3653"], cwd=folder, check=True)
