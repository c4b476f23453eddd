#!/usr/bin/env python3
"""Plays seasons whose group spends its hours at the start. The empty nights have to be quick."""
import json, os, re, resource, subprocess


def play(survey, fields):
    """Returns the report's rows by their labels, and the seconds of processor time that it took."""
    with open("survey.json", "w") as file:
        json.dump(survey, file)
    with open("fields.csv", "w") as file:
        file.write("name,ra,dec,group\n")
        file.writelines(f"f{at},{ra},{dec},all\n" for at, (ra, dec) in enumerate(fields))

    before = resource.getrusage(resource.RUSAGE_CHILDREN).ru_utime
    report = subprocess.check_output([os.environ["PROGRAM"], "survey.json", "fields.csv"], text=True)
    seconds = resource.getrusage(resource.RUSAGE_CHILDREN).ru_utime - before
    return dict(re.findall(r"^  (\S.*?)  +(\S+)$", report, re.MULTILINE)), seconds


def survey_with(exposure_seconds, nights):
    bands = [("g", 24.4, 22.2, 0.2), ("r", 24, 21.2, 0.12), ("i", 23.5, 20.5, 0.09)]
    return {
        "first_night": "2027-01-06", "nights": nights, "revisit_nights": 3,
        "site": {"latitude": -30, "longitude": -70},
        "telescope": {"min_altitude": 30, "min_moon_distance": 30, "slew_degrees_per_second": 200,
                      "settle_seconds": 5, "filter_change_seconds": 0},
        "filters": [{"name": name, "exposure_seconds": exposure_seconds, "depth": depth,
                     "sky_brightness": sky, "extinction": extinction}
                    for name, depth, sky, extinction in bands],
        "weather": {"closed_fraction": [0], "thin_cloud_fraction": 0, "thin_cloud_max_loss": 0,
                    "cloud_hours": 6, "median_seeing": 0.8, "seeing_scatter": 0, "seeing_hours": 3},
        "pair_window": {"min_gap_seconds": 1200, "max_gap_seconds": 3000},
        "groups": [{"name": "all", "max_hours": 1, "depth_goals": {"g": 20, "r": 20, "i": 20}}],
        "strategies": [{"name": "plain", "weights": {}}],
    }


def time_allowed(field_count, nights):
    """Allows a few times as long as this machine takes when every field is too low."""
    survey = survey_with(509, nights)
    del survey["groups"]
    return 5 * play(survey, [(at % 360, 80) for at in range(field_count)])[1] + 0.5


# Six exposures leave exactly the seconds of one more and its settling, with none for a slew.
allowed = time_allowed(400, 1096)
rows, seconds = play(survey_with(509, 1096), [(at * 137 % 360, -(at % 61)) for at in range(400)])
assert (rows["exposures"], rows["fields never visited"], rows["idle"]) == ("6", "398", "100.0%"), rows
assert (rows["hours charged"], rows["last night exposed"]) == ("0.9", "2027-01-06"), rows
assert seconds < allowed, f"it took {seconds:.1f} seconds, and was allowed {allowed:.1f}"

# The first exposure parks the telescope in the north, 70 degrees or more from every other field. The
# sweep leaves the group anything from too little for a second exposure to enough for the slew too.
fields = [(60, 20)] + [(at * 137 % 360, -50 - at % 2) for at in range(2000)]
allowed, counts = time_allowed(len(fields), 100), set()
for exposure_seconds in range(1750, 1785):
    survey = survey_with(exposure_seconds, 100)
    survey["telescope"].update(slew_degrees_per_second=1.5, filter_change_seconds=120)
    rows, seconds = play(survey, fields)
    counts.add(rows["exposures"])
    assert seconds < allowed, f"with exposures of {exposure_seconds} it took {seconds:.1f} seconds"
assert counts == {"1", "2"}
