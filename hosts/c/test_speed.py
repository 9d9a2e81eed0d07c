"""Tries the office program on large surveys, each of which has a time limit."""

import hashlib
import math
import random
import re
import unittest

from running import corners, cost, office


def stations(size, block, markers):
    """A village of size by size fields, where a station sights each block by block of them.

    The stations are numbered from 1, and then the corners. `markers` has the number of each that's
    a marker, and how much too large its east is typed."""
    draw = random.Random(1).randrange
    grid = [(x, y) for x in range(size + 1) for y in range(size + 1)]
    blocks = [(x, y) for x in range(0, size, block) for y in range(0, size, block)]
    places = [[(c + block // 2) * 30000 + 15000 for c in first] for first in blocks]
    places += [[c * 30000 + draw(5000) for c in point] for point in grid]
    at = dict(enumerate(places, 1))
    number = {point: n for n, point in enumerate(grid, len(blocks) + 1)}

    def line(start, end):
        east, north = at[end][0] - at[start][0], at[end][1] - at[start][1]
        turn = round(math.degrees(math.atan2(east, north)) * 3600) % 1296000
        bearing = f"{turn // 3600} {turn // 60 % 60} {turn % 60}"
        return f"line {start} {end} {bearing} {round(math.hypot(east, north))}"

    entries = ["tolerance 30 2000"]
    entries += [f"marker {n} {at[n][0] + wrong_mm} {at[n][1]}" for n, wrong_mm in markers.items()]
    for (x, y), n in number.items():
        entries += [line(n, number[to]) for to in [(x + 1, y), (x, y + 1)] if to in number]
        if max(x, y) < size:
            entries.append(f"field {n} {n} {number[x + 1, y]} {number[x + 1, y + 1]} {n + 1}")
    for n, (x, y) in enumerate(blocks, 1):
        span = range(block + 1)
        entries += [line(n, number[x + east, y + north]) for east in span for north in span]
    return "\n".join(entries)


class LargeSurveyTest(unittest.TestCase):
    def test_fifty_thousand_days(self):
        # Each leg of a road has its own day, compass and tape. Day 1 has 200,002 check readings.
        entries = ["tolerance 0 1000000", "tape 2000", "marker 0 0 0", "marker 99999 0 100000"]
        for day in range(1, 50001):
            turn, leg_mm = f"{day % 60} {day % 59}", 49950 + day % 100
            entries.append(f"line {day - 1} {day} 90 {turn} {leg_mm} {day}")
            reading = f"{turn} {2 * leg_mm} {day}"
            checks = [f"check 0 99999 0 {reading}", f"check 99999 0 180 {reading}"]
            entries += checks * (100001 if day == 1 else 1)

        status, report, _ = office("\n".join(entries + ["marker 50000 2500000000 0"]))
        self.assertEqual((status, report.count(": accepted, check readings")), (0, 50000))
        truth = {n: (n * 50000, 0) for n in range(50001)} | {99999: (0, 100000)}
        self.assertTrue(corners(report) == truth)

    def test_forty_thousand_fields(self):
        # The tape reads 10 mm long on every 50 m side, and markers around the edge take that out.
        side = 201
        truth = {n: (n % side * 50000, n // side * 50000) for n in range(side * side)}
        entries = ["tolerance 30 2000"]
        for n, (east, north) in truth.items():
            row, column = divmod(n, side)
            if {row, column} & {0, side - 1}:
                entries.append(f"marker {n} {east} {north}")
            if column < side - 1:
                entries.append(f"line {n} {n + 1} 90 0 0 50010")
            if row < side - 1:
                entries.append(f"line {n} {n + side} 0 0 0 50010")
            if max(row, column) < side - 1:
                entries.append(f"field {n} {n} {n + 1} {n + side + 1} {n + side}")

        status, report, _ = office("\n".join(entries))
        self.assertEqual((status, report.count("area 2500.00")), (0, 40000))
        self.assertTrue(corners(report) == truth)

    def test_twenty_thousand_named_traverses(self):
        # A road has a marker at every tenth corner. Each stretch is named, and so is the whole
        # road, which passes. Two stretches in a row fail, and untie the marker between them.
        entries = ["tolerance 30 2000"]
        entries += [f"marker {n} {n * 50000} 0" for n in range(0, 200001, 10)]
        for n in range(200000):
            entries.append(f"line {n} {n + 1} 90 0 0 {51000 if n in (75, 85) else 50000}")
        routes = [range(n, n + 11) for n in range(0, 200000, 10)] + [range(200001)]
        entries += [f"traverse {n} {' '.join(map(str, route))}" for n, route in enumerate(routes)]

        status, report, _ = office("\n".join(entries))
        self.assertEqual((status, report.count("  traverse ")), (1, 20001))
        failed = re.findall(r"^  (.*) \(.*FAILED$", report, re.MULTILINE)
        self.assertEqual(failed, ["traverse 7", "traverse 8"])
        self.assertEqual(report.count("sent back"), 20)
        self.assertTrue(report.endswith("Untied markers\n  80: observed\n"))

    def test_three_hundred_markers_in_a_careful_village(self):
        # Each line is within 5 mm and 20 seconds, so the traverses add nothing to the report.
        side, draw = 101, random.Random(7).random
        entries = ["tolerance 30 2000"]
        for n in sorted(range(side * side), key=lambda _: draw())[:300]:
            entries.append(f"marker {n} {n % side * 50000} {n // side * 50000}")
        for n in range(side * side):
            row, column = divmod(n, side)
            for to, degrees, position in [(n + 1, 90, column), (n + side, 0, row)]:
                if position < side - 1:
                    seconds, distance = int(21 * draw()), 49995 + int(11 * draw())
                    entries.append(f"line {n} {to} {degrees} 0 {seconds} {distance}")
            if max(row, column) < side - 1:
                entries.append(f"field {n} {n} {n + 1} {n + side + 1} {n + side}")

        status, report, _ = office("\n".join(entries), seconds=5)
        self.assertEqual((status, report.count(": adjusted")), (0, 10000))

        # This digest is of the report from a build that checked no traverses.
        self.assertEqual(hashlib.sha256(report.encode()).hexdigest()[:16], "19c9effd03a8c3f9")


class WrongMarkerTest(unittest.TestCase):
    def test_a_mistyped_station_is_sent_back_within_ten_seconds(self):
        for block, last in (50, 4), (20, 25):
            with self.subTest(block):
                status, report, _ = office(stations(100, block, {1: 10000, last: 0}), seconds=10)
                failed = re.findall(r"^  (.*) \(.*FAILED$", report, re.MULTILINE)
                self.assertEqual((status, set(failed)), (1, {"between markers"}))
                untied = f"Untied markers\n  1: observed\n  {last}: observed\n"
                self.assertTrue(report.endswith(untied))

    def test_wrong_markers_take_only_a_few_times_as_long_as_right_ones(self):
        # Some stations and corners are markers. A station is wrong, and so may others be.
        for seed in range(8):
            rng = random.Random(seed)
            block = rng.choice([20, 30])
            count = (60 // block) ** 2
            ids = rng.sample(range(1, count + 1), rng.randint(2, count))
            ids += rng.sample(range(count + 1, count + 61 * 61), rng.choice([0, 3, 30]))
            wrong_ids = ids[:1] + rng.sample(ids, rng.choice([0, 0, 2]))
            right = dict.fromkeys(ids, 0)
            wrong = right | {n: rng.choice([-1, 1]) * rng.randint(2000, 20000) for n in wrong_ids}
            with self.subTest(seed):
                right_status, right_seconds = cost(stations(60, block, right))
                wrong_status, wrong_seconds = cost(stations(60, block, wrong))
                self.assertEqual((right_status, wrong_status), (0, 1))
                self.assertLess(wrong_seconds, 6 * right_seconds)
