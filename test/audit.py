#!/usr/bin/env python3
"""Runs the built program, and audits its tables with astronomy that shares nothing with it.

This uses spherical trigonometry, the Astronomical Almanac's short series and precession by rates.
It plays the example's first 240 nights, unless it's given a survey, its fields and a number of nights.
"""
import csv, json, os, subprocess, sys
from datetime import datetime
from math import acos, asin, atan2, cos, degrees, radians, sin

example = os.path.join(os.path.dirname(os.path.abspath(__file__)), "..", "example")
survey_path, fields_path, nights = sys.argv[1:] or [f"{example}/survey.json", f"{example}/fields.csv", "240"]
command = [os.environ["PROGRAM"], survey_path, fields_path, "--nights", nights, "--out", "tables"]
subprocess.run(command, check=True)

survey = json.load(open(survey_path))
scope, window = survey["telescope"], survey["pair_window"]
latitude, longitude = survey["site"]["latitude"], survey["site"]["longitude"]

# In degrees. The Almanac's moon is good to 0.3 in longitude and 0.2 in latitude.
STAR_ERROR, SUN_ERROR, MOON_ERROR = 0.02, 0.02, 0.4


def rows(path): return csv.DictReader(open(path))
def sind(x): return sin(radians(x))
def cosd(x): return cos(radians(x))
def days(second): return (second - 946728000) / 86400
def second_of(stamp): return round(datetime.fromisoformat(stamp.replace("Z", "+00:00")).timestamp())
def zenith(t): return (15 * (18.697374558 + 24.06570982441908 * days(t)) + longitude, latitude)
def altitude(place, t): return 90 - apart(place, zenith(t))


def apart(a, b):
    return degrees(acos(min(1, sind(a[1]) * sind(b[1]) + cosd(a[1]) * cosd(b[1]) * cosd(a[0] - b[0]))))


def equatorial(lon, lat):
    ra = atan2(sind(lon) * cosd(23.436) - sind(lat) / cosd(lat) * sind(23.436), cosd(lon))
    dec = asin(sind(lat) * cosd(23.436) + cosd(lat) * sind(23.436) * sind(lon))
    return degrees(ra), degrees(dec)


def star(name, t):
    (ra, dec), years = catalog[name], days(t) / 365.25
    return (ra + years * (46.124 + 20.043 * sind(ra) * sind(dec) / cosd(dec)) / 3600,
            dec + years * 20.043 * cosd(ra) / 3600)


def sun(t):
    g = 357.528 + 0.9856003 * days(t)
    return equatorial(280.460 + 0.9856474 * days(t) + 1.915 * sind(g) + 0.020 * sind(2 * g), 0)


def moon(t):
    c = days(t) / 36525
    lon = (218.32 + 481267.881 * c + 6.29 * sind(135.0 + 477198.87 * c)
           - 1.27 * sind(259.3 - 413335.36 * c) + 0.66 * sind(235.7 + 890534.22 * c)
           + 0.21 * sind(269.9 + 954397.74 * c) - 0.19 * sind(357.5 + 35999.05 * c)
           - 0.11 * sind(186.5 + 966404.03 * c))
    lat = (5.13 * sind(93.3 + 483202.02 * c) + 0.28 * sind(228.2 + 960400.89 * c)
           - 0.28 * sind(318.3 + 6003.15 * c) - 0.17 * sind(217.6 - 407332.21 * c))
    (ra, dec), parallax = equatorial(lon, lat), 0.9508 + 0.0518 * cosd(135.0 + 477198.87 * c)
    hour = zenith(t)[0] - ra
    return (ra - parallax * cosd(latitude) * sind(hour) / cosd(dec),
            dec - parallax * (sind(latitude) * cosd(dec) - cosd(latitude) * cosd(hour) * sind(dec)))


def audit(spent):
    exposing = overhead = changing = pairs = 0
    night, last, last_end, last_filter = None, None, 0, survey["filters"][0]["name"]
    for row in rows(f"tables/{spent['strategy']}-exposures.csv"):
        start = second_of(row["start"])
        picked, end = start - int(row["overhead_seconds"]), start + int(row["exposure_seconds"])
        target = star(row["field"], start)
        assert picked >= last_end, row

        for t in picked, end:
            assert altitude(target, t) > scope["min_altitude"] - STAR_ERROR, row
            assert apart(target, moon(t)) > scope["min_moon_distance"] - MOON_ERROR, row
            assert altitude(sun(t), t) < survey["night_sun_altitude"] + SUN_ERROR, row
        assert abs(altitude(target, (start + end) / 2) - float(row["altitude"])) < STAR_ERROR, row

        change = 0 if row["filter"] == last_filter else scope["filter_change_seconds"]
        if last:
            parked = (last[0] + zenith(picked)[0] - zenith(last_end)[0], last[1])
            slew = start - picked - change - scope["settle_seconds"]
            rounding = slew - apart(parked, target) / scope["slew_degrees_per_second"]
            assert -0.05 < rounding < 1.05, row

        if row["night"] != night:
            night, unpaired = row["night"], {}
        if row["pairs_with"]:
            first = second_of(row["pairs_with"])
            assert unpaired.pop(first) == row["field"], row
            assert window["min_gap_seconds"] <= start - first <= window["max_gap_seconds"], row
            pairs += 1
        else:
            unpaired[start] = row["field"]

        exposing, overhead, changing = exposing + end - start, overhead + start - picked, changing + change
        last, last_end, last_filter = target, end, row["filter"]

    seconds = {name: int(cell) for name, cell in spent.items() if name != "strategy"}
    assert seconds["exposing"] == exposing > seconds["dark"] / 2
    assert (seconds["moving"], seconds["changing_filters"]) == (overhead - changing, changing)
    assert seconds["dark"] == exposing + overhead + seconds["idle"] + seconds["closed"]
    assert pairs == sum(int(row["pairs"]) for row in rows(f"tables/{spent['strategy']}-fields.csv"))


catalog = {row["name"]: (float(row["ra"]), float(row["dec"])) for row in rows(fields_path)}
times = list(rows("tables/time.csv"))
assert [spent["strategy"] for spent in times] == [each["name"] for each in survey["strategies"]]
assert len({(spent["dark"], spent["closed"]) for spent in times}) == 1

# The dark time, sampled every five minutes.
noon = second_of(survey["first_night"] + "T12:00:00Z") - round(longitude * 240)
samples = range(noon + 150, noon + int(nights) * 86400, 300)
dark = 300 * sum(altitude(sun(t), t) < survey["night_sun_altitude"] for t in samples)
assert abs(dark / int(times[0]["dark"]) - 1) < 0.001

for spent in times:
    audit(spent)
