#!/usr/bin/env python3
"""Runs the built program, and audits its tables and its report with code that shares nothing with it.

This uses spherical trigonometry, the Astronomical Almanac's short series and precession by rates,
and works out depths in magnitudes.
It plays the example's first 240 nights, unless it's given a survey, its fields and a number of nights.
"""
import csv, json, os, re, subprocess, sys
from collections import Counter, defaultdict
from datetime import date, datetime, timedelta
from math import acos, asin, atan2, cos, degrees, exp, inf, log10, radians, sin, sqrt

example = os.path.join(os.path.dirname(os.path.abspath(__file__)), "..", "example")
survey_path, fields_path, nights = sys.argv[1:] or [f"{example}/survey.json", f"{example}/fields.csv", "240"]
command = [os.environ["PROGRAM"], survey_path, fields_path, "--nights", nights, "--out", "tables"]
report = subprocess.run(command, check=True, stdout=subprocess.PIPE, text=True).stdout
print(report)

survey = json.load(open(survey_path))
scope, window = survey["telescope"], survey["pair_window"]
latitude, longitude = survey["site"]["latitude"], survey["site"]["longitude"]
filters = {each["name"]: each for each in survey["filters"]}
groups = {each["name"]: each for each in survey.get("groups", [])}

# In degrees. The Almanac's moon is good to 0.3 in longitude and 0.2 in latitude.
STAR_ERROR, SUN_ERROR, MOON_ERROR = 0.02, 0.02, 0.4

# The table gives cloud and seeing to two places. Depths may be off by this many magnitudes besides.
WEATHER_ERROR, DEPTH_ERROR = 0.005, 0.01

# A stack is worked out from depths that have three places.
STACK_ERROR = 0.0011


def rows(path): return csv.DictReader(open(path))
def sind(x): return sin(radians(x))
def cosd(x): return cos(radians(x))
def days(second): return (second - 946728000) / 86400
def second_of(stamp): return round(datetime.fromisoformat(stamp.replace("Z", "+00:00")).timestamp())
def noon_of(day): return second_of(day + "T12:00:00Z") - round(longitude * 240)
def zenith(t): return (15 * (18.697374558 + 24.06570982441908 * days(t)) + longitude, latitude)
def altitude(place, t): return 90 - apart(place, zenith(t))
def terms(field): return groups[group_of[field]] if groups else {}
def uses(group, band): return band in group.get("filters", filters)


def apart(a, b):
    return degrees(acos(min(1, sind(a[1]) * sind(b[1]) + cosd(a[1]) * cosd(b[1]) * cosd(a[0] - b[0]))))


def equatorial(lon, lat):
    ra = atan2(sind(lon) * cosd(23.436) - sind(lat) / cosd(lat) * sind(23.436), cosd(lon))
    dec = asin(sind(lat) * cosd(23.436) + cosd(lat) * sind(23.436) * sind(lon))
    return degrees(ra), degrees(dec)


def star(name, t):
    (ra, dec), years = catalog[name], days(t) / 365.25
    return (ra + years * (46.124 + 20.043 * sind(ra) * sind(dec) / cosd(dec)) / 3600,
            dec + years * 20.043 * cosd(ra) / 3600)


def sun(t):
    g = 357.528 + 0.9856003 * days(t)
    return equatorial(280.460 + 0.9856474 * days(t) + 1.915 * sind(g) + 0.020 * sind(2 * g), 0)


def moon(t):
    c = days(t) / 36525
    lon = (218.32 + 481267.881 * c + 6.29 * sind(135.0 + 477198.87 * c)
           - 1.27 * sind(259.3 - 413335.36 * c) + 0.66 * sind(235.7 + 890534.22 * c)
           + 0.21 * sind(269.9 + 954397.74 * c) - 0.19 * sind(357.5 + 35999.05 * c)
           - 0.11 * sind(186.5 + 966404.03 * c))
    lat = (5.13 * sind(93.3 + 483202.02 * c) + 0.28 * sind(228.2 + 960400.89 * c)
           - 0.28 * sind(318.3 + 6003.15 * c) - 0.17 * sind(217.6 - 407332.21 * c))
    (ra, dec), parallax = equatorial(lon, lat), 0.9508 + 0.0518 * cosd(135.0 + 477198.87 * c)
    hour = zenith(t)[0] - ra
    return (ra - parallax * cosd(latitude) * sind(hour) / cosd(dec),
            dec - parallax * (sind(latitude) * cosd(dec) - cosd(latitude) * cosd(hour) * sind(dec)))


def airmass(height): return sqrt((707 * sind(height)) ** 2 + 1415) - 707 * sind(height)


def depth(band, height, cloud, seeing, moon_height, moon_distance, phase):
    """Returns one exposure's limiting magnitude, with Krisciunas and Schaefer's sky in nanolamberts."""
    air, k = airmass(height), band["extinction"]
    at_zenith = 34.08 * exp(20.7233 - 0.92104 * band["sky_brightness"])
    sky = at_zenith * air * 10 ** (-0.4 * k * (air - 1))
    if moon_height > 0:
        scattering = 10 ** 5.36 * (1.06 + cosd(moon_distance) ** 2) + 10 ** (6.15 - moon_distance / 40)
        light = 10 ** (-0.4 * (3.84 + 0.026 * phase + 4e-9 * phase ** 4 + k * airmass(moon_height)))
        sky += scattering * light * (1 - 10 ** (-0.4 * k * air))
    width = seeing * air ** 0.6 / survey["weather"]["median_seeing"]
    return band["depth"] - cloud - k * (air - 1) - 2.5 * log10(width) - 1.25 * log10(sky / at_zenith)


def audit_middle(row, target, t):
    """Checks the columns that describe the middle of an exposure."""
    lunar, height = moon(t), altitude(target, t)
    distance, phase = apart(target, lunar), 180 - apart(lunar, sun(t))
    assert abs(height - float(row["altitude"])) < STAR_ERROR, row
    assert abs(distance - float(row["moon_distance"])) < MOON_ERROR, row

    # Every strategy has the same weather in the same five minutes.
    weather = float(row["cloud_loss"]), float(row["zenith_seeing"])
    assert weather_seen.setdefault((t - noon) // 300, weather) == weather, row

    # The depth lies between those of the worst and the best sky that the errors allow.
    moon_height = altitude(lunar, t)
    worst, best = (
        depth(filters[row["filter"]], height, *(each + sign * WEATHER_ERROR for each in weather),
              moon_height + sign * MOON_ERROR, distance, phase - sign * MOON_ERROR)
        for sign in (1, -1))
    assert worst - DEPTH_ERROR < float(row["depth"]) < best + DEPTH_ERROR, row


class Visits:
    """One field's rows of the exposures table, added up."""

    def __init__(self):
        self.exposures, self.pairs, self.nights, self.paired_nights = 0, 0, set(), set()
        self.charged = 0
        self.up, self.up_to_date = None, None  # From the table of fields, once that's been checked.
        self.stacks = Counter()  # For each filter, the sum of the squared signal to noise.

    def add(self, row, night):
        self.exposures += 1
        self.charged += int(row["overhead_seconds"]) + int(row["exposure_seconds"])
        self.nights.add(night)
        self.stacks[row["filter"]] += 10 ** (0.8 * float(row["depth"]))
        if row["pairs_with"]:
            self.pairs += 1
            self.paired_nights.add(night)

    def gaps(self):
        nights = sorted(self.nights)
        return sorted(later - earlier for earlier, later in zip(nights, nights[1:]))


def darkness(evening, sun_limit):
    """Returns dusk and dawn, by bisection. It has to be dark at midnight, and light at noon."""
    def edge(light, dark):
        while abs(light - dark) > 1:
            middle = (light + dark) // 2
            light, dark = (light, middle) if altitude(sun(middle), middle) < sun_limit else (middle, dark)
        return dark
    return edge(evening, evening + 43200), edge(evening + 86400, evening + 43200)


def nights_up(sign):
    """Returns each field's nights up, with every error against it (1) or in its favor (-1)."""
    up = {name: [] for name in catalog}
    for evening in range(noon, noon + int(nights) * 86400, 86400):
        dusk, dawn = darkness(evening, survey["night_sun_altitude"] - sign * SUN_ERROR)
        first, last, night = zenith(dusk), zenith(dawn), evening // 86400
        for name in catalog:
            ra, dec = place = star(name, evening)
            crosses_meridian = (ra - first[0]) % 360 < last[0] - first[0]
            nearest = abs(dec - latitude) if crosses_meridian else min(apart(place, first), apart(place, last))
            if 90 - nearest >= scope["min_altitude"] + sign * STAR_ERROR:
                up[name].append(night)
    return up


def percentile(ascending, rank): return ascending[-(-len(ascending) * rank // 100) - 1]
def percent(part, whole): return f"{100 * part / whole:.1f}%"


def is_stack(cell, stack, error):
    return abs(float(cell) - 1.25 * log10(stack)) < error if stack else cell in ("", "-")


def audit_fields(strategy, fields):
    table = list(rows(f"tables/{strategy}-fields.csv"))
    assert [(row["field"], (float(row["ra"]), float(row["dec"]))) for row in table] == list(catalog.items())
    for row in table:
        own = fields[row["field"]]
        gaps = own.gaps() or [""]
        expected = own.exposures, len(own.nights), percentile(gaps, 50), gaps[-1], own.pairs
        columns = "exposures", "nights", "median_gap", "longest_gap", "pairs"
        assert [row[name] for name in columns] == [str(each) for each in expected], row
        assert all(is_stack(row[f"depth_{name}"], own.stacks[name], STACK_ERROR) for name in filters), row

        assert row.get("group") == group_of.get(row["field"]), row

        revisit = terms(row["field"]).get("revisit_nights", survey["revisit_nights"])
        covered = {night + later for night in own.nights for later in range(revisit)}
        sure, possible = surely_up[row["field"]], possibly_up[row["field"]]
        own.up, own.up_to_date = int(row["nights_up"]), int(row["nights_up_to_date"])
        assert own.nights <= set(possible) and len(sure) <= own.up <= len(possible), row
        assert len(covered.intersection(sure)) <= own.up_to_date <= len(covered.intersection(possible)), row
        assert len(own.nights) <= own.up_to_date <= own.up == up_seen.setdefault(row["field"], own.up), row


def cells_of(strategy, section):
    """Returns a strategy's cells by their labels, from one group's section or from before them all."""
    column = report.splitlines()[3].split().index(strategy)
    lines = [re.split(r"\s{2,}", line.strip()) for line in section.splitlines()]
    return {line[0]: line[1 + column].replace(",", "") for line in lines if line[0] != "" and len(line) > 1}


def audit_depths(cells, name, stacks):
    for label, rank in ("median field", 50), ("10th percentile", 10):
        stack = percentile(sorted(stacks), rank) if stacks else 0
        assert is_stack(cells.pop(f"{name}, {label}"), stack, 0.0056), (name, label)


def upkeep_rows(ranked):
    tenth = percentile(sorted(ranked, key=lambda own: own.up_to_date / own.up), 10)
    return {
        "up to date, all fields": percent(sum(own.up_to_date for own in ranked), sum(own.up for own in ranked)),
        "up to date, 10th percentile": percent(tenth.up_to_date, tenth.up),
    }


def audit_group(cells, group, seconds, members):
    ranked, charged = [own for own in members if own.up], sum(own.charged for own in members)
    assert seconds[f"charged_{group['name']}"] == charged <= 3600 * group.get("max_hours", inf)
    for name in filters:
        if uses(group, name):
            audit_depths(cells, name, [own.stacks[name] for own in ranked])
    for name, goal in group.get("depth_goals", {}).items():
        least, most = (sum(own.stacks[name] >= 10 ** (0.8 * (goal + error)) for own in ranked)
                       for error in (STACK_ERROR, -STACK_ERROR))
        assert cells.pop(f"{name}, at goal") in [percent(count, len(ranked)) for count in range(least, most + 1)]

    last = max(night for own in members for night in own.nights) - noon // 86400
    expected = {
        "hours charged": f"{charged / 3600:.1f}",
        "share of charged time": percent(charged, seconds["exposing"] + seconds["moving"] + seconds["changing_filters"]),
        **upkeep_rows(ranked),
        "pairs completed": str(sum(own.pairs for own in members)),
        "last night exposed": str(date.fromisoformat(survey["first_night"]) + timedelta(last)),
    }
    assert cells == expected, (cells, expected)


def audit_report(strategy, seconds, by_name):
    """Works out each of a strategy's cells again."""
    overall, *sections = report.split("\n", 4)[4].split("\nGroup ")
    assert [section.split()[0] for section in sections] == list(groups)
    for section, group in zip(sections, groups.values()):
        members = [by_name[field] for field in catalog if group_of[field] == group["name"]]
        audit_group(cells_of(strategy, section), group, seconds, members)

    fields = [by_name[field] for field in catalog]
    ranked = [own for own in fields if own.up]
    left_out = f", with {len(fields) - len(ranked)} never up and left out of the percentiles"
    assert report.splitlines()[1] == f"{len(fields):,} fields" + (left_out if ranked != fields else "")
    cells = cells_of(strategy, overall)
    for name in filters:
        stacks = [own.stacks[name] for field, own in by_name.items() if own.up and uses(terms(field), name)]
        audit_depths(cells, name, stacks)

    exposures, pairs = sum(own.exposures for own in fields), sum(own.pairs for own in fields)
    seen, gaps = sorted(len(own.nights) for own in ranked), sorted(gap for own in fields for gap in own.gaps())
    activities, wanted = ("exposing", "moving", "changing_filters", "idle", "closed"), survey["revisit_nights"]
    expected = {
        **{name.replace("_", " "): percent(seconds[name], seconds["dark"]) for name in activities},
        **{f"{name}, share of exposing": percent(seconds["filters"][name], seconds["exposing"]) for name in filters},
        "exposures": exposures,
        "fields never visited": sum(not own.nights for own in fields),
        "nights seen, median field": percentile(seen, 50),
        "nights seen, 10th percentile": percentile(seen, 10),
        **upkeep_rows(ranked),
        "median": percentile(gaps, 50),
        "90th percentile": percentile(gaps, 90),
        "longest": gaps[-1],
        f"{wanted} or fewer": percent(sum(gap <= wanted for gap in gaps), len(gaps)),
        "completed": pairs,
        "exposures in a pair": percent(2 * pairs, exposures),
        "a field's nights with a pair": percent(sum(len(own.paired_nights) for own in fields), sum(seen)),
    }
    assert cells == {label: str(value) for label, value in expected.items()}, (cells, expected)


def audit(spent):
    exposing, overhead, changing, fields = Counter(), 0, 0, defaultdict(Visits)
    night, last, last_end, last_filter = None, None, 0, survey["filters"][0]["name"]
    for row in rows(f"tables/{spent['strategy']}-exposures.csv"):
        start = second_of(row["start"])
        picked, end = start - int(row["overhead_seconds"]), start + int(row["exposure_seconds"])
        target = star(row["field"], start)
        assert picked >= last_end, row

        for t in picked, end:
            assert altitude(target, t) > scope["min_altitude"] - STAR_ERROR, row
            assert apart(target, moon(t)) > scope["min_moon_distance"] - MOON_ERROR, row
            assert altitude(sun(t), t) < survey["night_sun_altitude"] + SUN_ERROR, row
        assert end - start == filters[row["filter"]]["exposure_seconds"], row
        audit_middle(row, target, (start + end) // 2)

        change = 0 if row["filter"] == last_filter else scope["filter_change_seconds"]
        if last:
            parked = (last[0] + zenith(picked)[0] - zenith(last_end)[0], last[1])
            slew = start - picked - change - scope["settle_seconds"]
            rounding = slew - apart(parked, target) / scope["slew_degrees_per_second"]
            assert -0.05 < rounding < 1.05, row

        if row["night"] != night:
            night, unpaired, evening = row["night"], {}, noon_of(row["night"])
        assert evening <= picked and end <= evening + 86400, row
        if row["pairs_with"]:
            first = second_of(row["pairs_with"])
            assert unpaired.pop(first) == row["field"], row
            assert window["min_gap_seconds"] <= start - first <= window["max_gap_seconds"], row
        else:
            unpaired[start] = row["field"]

        group = terms(row["field"])
        goal = group.get("depth_goals", {}).get(row["filter"], inf)
        assert uses(group, row["filter"]), row
        assert fields[row["field"]].stacks[row["filter"]] < 10 ** (0.8 * (goal + STACK_ERROR)), row

        fields[row["field"]].add(row, evening // 86400)
        exposing[row["filter"]] += end - start
        overhead, changing = overhead + start - picked, changing + change
        last, last_end, last_filter = target, end, row["filter"]

    seconds = {name: int(cell) for name, cell in spent.items() if name != "strategy"}
    assert seconds["exposing"] == sum(exposing.values()) > seconds["dark"] / 2
    assert (seconds["moving"], seconds["changing_filters"]) == (overhead - changing, changing)
    assert seconds["dark"] == seconds["exposing"] + overhead + seconds["idle"] + seconds["closed"]
    audit_fields(spent["strategy"], fields)
    audit_report(spent["strategy"], {**seconds, "filters": exposing}, fields)


catalog = {row["name"]: (float(row["ra"]), float(row["dec"])) for row in rows(fields_path)}
group_of = {row["name"]: row["group"] for row in rows(fields_path) if groups}
times = list(rows("tables/time.csv"))
assert [spent["strategy"] for spent in times] == [each["name"] for each in survey["strategies"]]
assert list(times[0])[7:] == [f"charged_{name}" for name in groups]
assert len({(spent["dark"], spent["closed"]) for spent in times}) == 1

# The dark time, sampled every five minutes.
noon = noon_of(survey["first_night"])
samples = range(noon + 150, noon + int(nights) * 86400, 300)
dark = 300 * sum(altitude(sun(t), t) < survey["night_sun_altitude"] for t in samples)
assert abs(dark / int(times[0]["dark"]) - 1) < 0.001

surely_up, possibly_up = nights_up(1), nights_up(-1)
weather_seen, up_seen = {}, {}
for spent in times:
    audit(spent)
