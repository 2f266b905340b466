#!/usr/bin/env python3
"""Tries the built program, whose vector instructions the other tests only imitate."""
import collections
import csv
import itertools
import os
import random
import re
import subprocess
from fractions import Fraction
from math import acos, atan2, cos, degrees, hypot, radians, sin
from pathlib import Path
from xml.etree import ElementTree

MARGIN = 0.005
WALLS = [("North", 65, 180), ("East", 62.5, 265), ("Cut", 90, 30)]


def write_csv(name, header, rows):
    with open(name, "w", newline="") as file:
        csv.writer(file).writerows([header.split(","), *rows])


def run(fractures, *options, exit_code=0):
    """Returns each wall's part of the report."""
    write_csv("fractures.csv", "dip,dip_direction,friction", fractures)
    write_csv("walls.csv", "name,slope,dip_direction", WALLS)
    command = [os.environ["PROGRAM"], "fractures.csv", "walls.csv", *options]
    done = subprocess.run(command, capture_output=True, encoding="utf-8")
    assert done.returncode == exit_code, done
    sections = re.split(r"\n\n(?=\S)", done.stdout)[1:]
    assert len(sections) == len(WALLS)
    return sections


def number(pattern, section):
    return int(re.search(pattern, section)[1].replace(",", ""))


def tally(section):
    names = ["able to slide", "too nearly parallel", "unable to slide"]
    return [number(rf"\n  {name} +([\d,]+)", section) for name in names]


def normal(dip, direction):
    dip, direction = radians(dip), radians(direction)
    return sin(dip) * sin(direction), sin(dip) * cos(direction), cos(dip)


def steep_lines(fractures):
    """The ids, trend and plunge of each pair whose line friction doesn't hold."""
    planes = [
        (f"line {at + 2}", normal(dip, direction), friction)
        for at, (dip, direction, friction) in enumerate(fractures)
    ]
    for (a_id, a, a_friction), (b_id, b, b_friction) in itertools.combinations(planes, 2):
        x, y, z = (a[i - 2] * b[i - 1] - a[i - 1] * b[i - 2] for i in range(3))
        between = degrees(atan2(hypot(x, y, z), abs(sum(p * q for p, q in zip(a, b)))))
        plunge = atan2(abs(z), hypot(x, y))
        if between >= 2 - MARGIN and degrees(plunge) >= min(a_friction, b_friction) - MARGIN:
            yield (a_id, b_id), (atan2(x, y) if z < 0 else atan2(-x, -y)), plunge


def whole_degrees(count):
    """Whole degrees, as a compass gives, make thousands of exact ties."""
    draw = random.randint
    return [(draw(0, 90), draw(0, 360), draw(20, 45)) for _ in range(count)]


def test_every_slope_matches_a_model():
    fractures = whole_degrees(700)
    lines = list(steep_lines(fractures))
    sections = run(fractures, "--step", "1", "--wedges", "wedges.csv")
    listed = collections.defaultdict(list)
    with open("wedges.csv") as file:
        for row in csv.DictReader(file):
            listed[row["wall"]].append((row["first"], row["second"]))

    for (name, own_slope, facing), section in zip(WALLS, sections):
        apparent_dips = [
            degrees(atan2(sin(plunge), cos(plunge) * cos(trend - radians(facing))))
            for _, trend, plunge in lines
        ]
        rows = re.findall(r"\n +([\d.]+)° +([\d,]+)", section)
        assert len(rows) > 40
        for slope, able in rows:
            limit = float(slope) + MARGIN
            expected = sum(dip <= limit for dip in apparent_dips)
            assert able == f"{expected:,}", (name, slope, able, expected)

        limit = own_slope + MARGIN
        sliding = [ids for (ids, _, _), dip in zip(lines, apparent_dips) if dip <= limit]
        assert listed[name] == sliding and len(sliding) == tally(section)[0]


def test_warnings_match_a_model():
    fractures = whole_degrees(20_000)
    sections = run(fractures, "--threshold", "2%", exit_code=1)
    for (_, own_slope, facing), section in zip(WALLS, sections):
        least_slopes = [
            degrees(atan2(sin(radians(dip)), cos(radians(dip)) * cos(radians(direction - facing))))
            for dip, direction, friction in fractures
            if dip >= friction
        ]

        def count(slope):
            return sum(least <= slope + MARGIN for least in least_slopes)

        suggested = number(r"Suggested slope: (\d+)°", section)
        safe = max(slope for slope in range(1, int(own_slope) + 1) if count(slope) == 0)
        assert section.splitlines()[-4:] == [
            "",
            f"  Warning: {count(own_slope):,} of 20,000 fractures could slide alone at {own_slope}°.",
            f"  At the suggested {suggested}°, {count(suggested):,} could.",
            f"  None could at {safe}°.",
        ], section


def test_a_pipe_gets_the_same_list_as_a_file():
    run(whole_degrees(700), "--wedges", "wedges.csv")
    command = [os.environ["PROGRAM"], "fractures.csv", "walls.csv", "--wedges", "/dev/stdout"]
    piped = subprocess.run(command, capture_output=True, check=True).stdout
    with open("wedges.csv", "rb") as file:
        saved = file.read()

    assert len(saved) > 1_000_000 and piped == saved


def test_a_large_survey():
    fractures = whole_degrees(20_000)
    pairs = 20_000 * 19_999 // 2
    for section in run(fractures, "--threshold", "2%", "--plot", "plot.svg", exit_code=1):
        assert sum(tally(section)) == pairs
        assert 0 < number(r"Checked pair by pair at \d+°: ([\d,]+)", section) * 50 <= pairs

    ElementTree.parse("plot.svg")


def test_more_orientations_than_one_fan_takes():
    """The program stops if its recount differs from its sweep."""
    draw = random.uniform
    fractures = [(draw(0, 90), draw(0, 360), draw(20, 45)) for _ in range(18_000)]
    for section in run(fractures, "--threshold", "2%", exit_code=1):
        assert "Checked pair by pair" in section


def test_order_changes_no_count():
    """The survey is too large to be recounted, and takes more than one fan."""
    draw = random.uniform
    fractures = whole_degrees(12_000)
    fractures += [(draw(40, 45), draw(170, 175), draw(20, 45)) for _ in range(6_000)]
    before = run(fractures, "--step", "1", "--parallel", "0.3")
    random.shuffle(fractures)
    assert run(fractures, "--step", "1", "--parallel", "0.3") == before


def test_a_million_fractures_in_full_groups():
    """The program stops if its sweep loses count of the pairs, which 32 bits could make it do."""
    orientations = [(dip, direction) for dip in range(20, 80) for direction in range(0, 360, 5)]
    fractures = [(*each, 89 - i % 3) for each in orientations for i in range(255)]
    pairs = len(fractures) * (len(fractures) - 1) // 2
    for section in run(fractures):
        assert tally(section)[0] == 0 and sum(tally(section)) == pairs


def set_of(fracture, sets):
    for name, dip, direction, radius in sets:
        cosine = abs(sum(p * q for p, q in zip(normal(dip, direction), normal(*fracture[:2]))))
        if degrees(acos(min(cosine, 1))) <= radius + MARGIN:
            return name

    return "other"


def set_rows(section):
    """Each row's two names, and its able, parallel and unable pairs."""
    found = re.findall(r"\n  (\w+) \+ (\w+) +([\d,]+) +([\d,]+) +([\d,]+) ", section)
    return {row[:2]: [int(cell.replace(",", "")) for cell in row[2:]] for row in found}


def test_rows_match_the_list_of_wedges():
    """The list finds its pairs in another way, and the first test holds it to a model."""
    fractures = whole_degrees(700)
    sets = [("A", 60, 135, 30), ("B", 88, 90, 25), ("C", 10, 0, 20), ("D", 70, 225, 35)]
    write_csv("sets.csv", "name,dip,dip_direction,radius", sets)
    sections = run(fractures, "--sets", "sets.csv", "--wedges", "wedges.csv")
    names = {f"line {at + 2}": set_of(each, sets) for at, each in enumerate(fractures)}
    pairs = collections.Counter(itertools.combinations(sorted(names.values()), 2))
    listed = collections.Counter()
    with open("wedges.csv") as file:
        for row in csv.DictReader(file):
            both = [row["first_set"], row["second_set"]]
            assert both == [names[row["first"]], names[row["second"]]], row
            listed[row["wall"], tuple(sorted(both))] += 1

    for (name, _, _), section in zip(WALLS, sections):
        rows = set_rows(section)
        assert {both: sum(counts) for both, counts in rows.items()} == pairs
        assert all(counts[0] == listed[name, both] for both, counts in rows.items())
        shares = [Fraction(able, able + unable) for able, _, unable in rows.values()]
        assert shares == sorted(shares, reverse=True)


def test_sets_in_a_large_survey():
    """The one wide set takes more than one fan. The program stops if any row's recount differs."""
    draw = random.uniform
    fractures = [(draw(0, 90), draw(0, 360), draw(20, 45)) for _ in range(20_000)]
    without = run(fractures, "--threshold", "5%", exit_code=1)
    for sets in [[("Wide", 0, 0, 70)], [(f"J{i}", 35 + i % 2 * 40, 18 * i, 17) for i in range(20)]]:
        write_csv("sets.csv", "name,dip,dip_direction,radius", sets)
        options = ["--threshold", "5%", "--sets", "sets.csv", "--plot", "plot.svg"]
        for before, section in zip(without, run(fractures, *options, exit_code=1)):
            rows = set_rows(section)
            assert len(rows) == (len(sets) + 1) * (len(sets) + 2) // 2
            assert [sum(column) for column in zip(*rows.values())] == tally(section) == tally(before)
            suggested = r"Suggested slope: (\d+)°"
            assert number(suggested, section) <= number(suggested, before)
            able = number(r"Highest share.*, ([\d,]+) of", section)
            assert 0 < able * 20 <= number(r"of ([\d,]+) judged", section)

        ElementTree.parse("plot.svg")


def with_frictions(fractures, sets, frictions, *options):
    """Each wall's part of the report, and the plot. The sets file has a column of frictions."""
    rows = [(*each, frictions.get(each[0], "")) for each in sets]
    write_csv("sets.csv", "name,dip,dip_direction,radius,friction", rows)
    options = ["--sets", "sets.csv", "--threshold", "5%", "--plot", "plot.svg", *options]
    return run(fractures, *options, exit_code=1), Path("plot.svg").read_bytes()


def test_a_friction_for_a_set_is_like_editing_its_rows():
    """J2's is below all its fractures' own, J1's is among them, and J4's is above them."""
    sets = [("J1", 60, 135, 30), ("J2", 70, 225, 35), ("J3", 10, 0, 20), ("J4", 88, 90, 25)]
    frictions = {"J1": 32, "J2": 18.5, "J4": 60}

    def edited(fractures):
        return [(*f[:2], min(f[2], frictions.get(set_of(f, sets), 90))) for f in fractures]

    small, large = whole_degrees(700), whole_degrees(20_000)
    once = with_frictions(small, sets, frictions, "--wedges", "once.csv")
    assert once == with_frictions(edited(small), sets, {}, "--wedges", "edited.csv")
    assert Path("once.csv").read_bytes() == Path("edited.csv").read_bytes()

    once = with_frictions(large, sets, frictions)
    assert once == with_frictions(edited(large), sets, {})
    for before, section in zip(with_frictions(large, sets, {})[0], once[0]):
        assert tally(section)[0] > tally(before)[0]
        for both, counts in set_rows(section).items():
            assert counts == set_rows(before)[both] or "J1" in both or "J2" in both


random.seed(1)
test_every_slope_matches_a_model()
test_a_pipe_gets_the_same_list_as_a_file()
test_a_large_survey()
test_more_orientations_than_one_fan_takes()
test_order_changes_no_count()
test_a_million_fractures_in_full_groups()
test_warnings_match_a_model()
test_rows_match_the_list_of_wedges()
test_sets_in_a_large_survey()
test_a_friction_for_a_set_is_like_editing_its_rows()
