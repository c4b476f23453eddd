#!/usr/bin/env python3
"""Audits a survey whose settings all differ from the example's, so that one which is ignored shows."""
import json, math, os, subprocess

survey = {
    "first_night": "2041-10-20", "nights": 75, "seed": 12,
    "site": {"latitude": 32.78, "longitude": 78.96},
    "night_sun_altitude": -12,
    "telescope": {"min_altitude": 22, "min_moon_distance": 41, "slew_degrees_per_second": 0.9,
                  "settle_seconds": 11, "filter_change_seconds": 35},
    "filters": [
        {"name": "B", "exposure_seconds": 401, "depth": 22.9, "sky_brightness": 22.5, "extinction": 0.25},
        {"name": "R", "exposure_seconds": 150, "depth": 21.8, "sky_brightness": 20.9, "extinction": 0.1},
    ],
    "weather": {"closed_fraction": [0.15], "thin_cloud_fraction": 0.6, "thin_cloud_max_loss": 1.7,
                "cloud_hours": 2, "median_seeing": 1.4, "seeing_scatter": 0.4, "seeing_hours": 1},
    "pair_window": {"min_gap_seconds": 700, "max_gap_seconds": 5000},
    "revisit_nights": 2,
    "strategies": [
        {"name": "even", "weights": {"depth": 1, "evenness": 3, "move": 0.3}},
        {"name": "pairs", "weights": {"revisit": 1, "pair": 2, "filter_share": 1, "move": 0.5}},
    ],
}

with open("survey.json", "w") as file:
    json.dump(survey, file)
with open("fields.csv", "w") as file:
    file.write("name,ra,dec\n")
    for at in range(300):
        file.write(f"f{at},{at * 137.508 % 360},{math.degrees(math.asin(at / 240 - 0.3))}\n")

audit = os.path.join(os.path.dirname(os.path.abspath(__file__)), "audit.py")
subprocess.run([audit, "survey.json", "fields.csv", str(survey["nights"])], check=True)
