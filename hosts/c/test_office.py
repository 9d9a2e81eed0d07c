"""Tries the office program, and so the library as C calls it. test_speed.py has large surveys."""

import random
import re
import unittest
from decimal import ROUND_HALF_UP, Decimal
from pathlib import Path

from running import corners, ending, office

HERE = Path(__file__).parent
VILLAGE = (HERE / "village.txt").read_text()
REMEASURED = VILLAGE.replace("65801", "64901")
TRAVERSE = (HERE / "traverse.txt").read_text()
UNNAMED = TRAVERSE.replace("traverse 7  2 4 3\n", "")
DAYS = (HERE / "days.txt").read_text()
FIRST_DAY = re.sub(r"^(line|check) .* [23]\n", "", DAYS, flags=re.MULTILINE)


def box(width_mm, height_mm):
    """Field 9, with marker 1 at the origin."""
    sides = zip(["1 2 90", "2 3 0", "3 4 270", "4 1 180"], [width_mm, height_mm] * 2)
    entries = ["tolerance 30 2000", "marker 1 0 0"] + [f"line {way} 0 0 {mm}" for way, mm in sides]
    return "\n".join(entries + ["field 9 1 2 3 4\n"])


def square(far_marker, side_mm):
    """A box that's really 100 m by 100 m, whose marker at corner 3 is booked as far_marker."""
    return box(side_mm, side_mm) + f"marker {far_marker} 100000 100000\n"


BOX = box(80000, 60000)


class InputTest(unittest.TestCase):
    def test_bad_input_is_explained(self):
        for entry, why in [
            ("line 1 2 90 60 0 5", "the observation at index 0 has an impossible bearing"),
            ("field 5 1 2", "field 5 needs at least three corners, each listed once"),
            ("record 5 1.5 9", "a record uses unit 9, which has no conversion"),
            ("record 5 1.23456 9", "line 2: an amount has at most four digits after its point"),
            ("marker 1 2", "line 2: a number is missing"),
            ("marker 1 2 3 4", "line 2: there are too many numbers"),
            ("check 1 2 90 0 0 5", "line 2: a number is missing"),
            ("line 1 2 90 0 0 5 1 1", "line 2: there are too many numbers"),
            ("marker 1 2 3.5", "line 2: a number is malformed or too large"),
        ]:
            with self.subTest(entry):
                self.assertEqual(office(f"tolerance 30 2000\n{entry}\n"), (2, "", why + "\n"))

    def test_an_unknown_entry_is_refused(self):
        known = "tolerance, tape, step, marker, line, check, field, traverse, unit or record"
        self.assertEqual(
            office("tolerance 30 2000\nplot 9 1 2 3\n"), (2, "", f"line 2: expected {known}\n")
        )

    def test_a_bad_unit_is_named_before_a_bad_line_and_that_before_a_bad_step(self):
        survey = BOX
        for entry, why in [
            ("step 1001", "the step isn't from 1 to 1,000 mm"),
            ("line 1 3 53 60 0 100000", "the observation at index 4 has an impossible bearing"),
            ("unit 1 0 1000000", "unit 1 needs a count and an area of 1 or more"),
        ]:
            survey += entry + "\n"
            self.assertEqual(office(survey), (2, "", why + "\n"))

    def test_a_tolerance_is_all_that_a_file_needs(self):
        headings = "Loops\nCorners (mm)\nCorrections (mm)\nFields (square meters)\n"
        self.assertEqual(
            office("tolerance 30 2000\n"), (0, headings + "Nothing to measure again\n", "")
        )
        why = "the tolerance needs a base from 0 to 1,000 km, and a ratio of 1 or more\n"
        self.assertEqual(office(""), (2, "", why))

    def test_a_second_tolerance_is_refused(self):
        self.assertEqual(
            office(VILLAGE + "tolerance 3000 2000\n"),
            (2, "", "line 40: the tolerance is given twice\n"),
        )

    def test_only_a_line_may_be_given_twice(self):
        for entry in re.findall(r"^[a-z].*", REMEASURED, re.MULTILINE):
            with self.subTest(entry):
                status = office(REMEASURED + entry)[0]
                self.assertEqual(status, 0 if entry.startswith("line") else 2)

    def test_a_file_from_another_editor_has_the_same_report(self):
        for survey in BOX.replace("\n", "\r\n"), BOX.replace("\n", " # seen\n").replace(" ", "\t"):
            self.assertEqual(office(survey), (0, office(BOX)[1], ""))

    def test_a_zero_byte_does_not_cut_a_record_short(self):
        self.assertEqual(
            office(REMEASURED.replace("record 43  1 1 ", "record 43  1 1\0")),
            (2, "", "line 39: there's a zero byte, so the file is damaged or isn't plain text\n"),
        )

    def test_a_file_that_is_zeroed_anywhere_is_refused(self):
        for at in range(len(REMEASURED)):
            for size in 1, 64:
                damaged = REMEASURED[:at] + "\0" * size + REMEASURED[at + size :]
                self.assertEqual(office(damaged)[0], 2, f"{size} at byte {at}")


class LoopTest(unittest.TestCase):
    def test_the_sample_is_sent_back(self):
        self.assertEqual(office(VILLAGE), (1, (HERE / "village.report").read_text(), ""))

    def test_remeasuring_finishes_it(self):
        status, report, _ = office(REMEASURED)
        self.assertEqual((status, report.count(": adjusted")), (0, 3))
        self.assertEqual(corners(report)[1], (412000000, 2051000000))
        self.assertEqual(corners(report)[7], (412176300, 2051064900))

    def test_the_ring_round_a_field_and_a_pond_does_not_clear_the_pond(self):
        entries = ["tolerance 30 2000", "marker 1 0 0", "marker 6 0 30000"]
        entries += [f"line {way} 0 0 1000000" for way in ["1 2 90", "5 6 270"]]
        entries += [f"line {way} 0 0 30000" for way in ["2 5 0", "6 1 180", "2 3 90", "4 5 270"]]
        entries += ["line 3 4 0 0 0 31000", "field 41 1 2 5 6", "field 99 1 2 3 4 5 6"]
        status, report, _ = office("\n".join(entries))
        self.assertEqual((status, report.count(": sent back"), report.count("area")), (1, 4, 0))
        self.assertIn("  circuit (3-2-5-4-3): out by 1000 mm of 90 allowed, FAILED\n", report)

    def test_a_copied_tie_checks_itself(self):
        tie = "line 7 1 90 0 0 59000\n"
        once = BOX.replace("marker 1 0 0", "marker 7 -50000 0") + tie
        for survey, status, to_measure in [
            (once, 1, ["Measure again", "  1-7: unchecked (loops failed 0, accepted 0)"]),
            (once + tie, 0, ["Nothing to measure again"]),
        ]:
            with self.subTest(status):
                found, printed = ending(survey, "Fields (square meters)")
                self.assertEqual((found, printed[1]), (status, "  9: adjusted, area 4800.00"))
                self.assertEqual(printed[2:], to_measure + ["Untied markers", "  7: observed"])

        single, copied = office(once)[1], office(once + tie)[1]
        self.assertEqual((corners(single)[1], corners(copied)), ((9000, 0), corners(single)))
        self.assertIn("  repeated line (1-7-1): out by 0 mm of 89 allowed, accepted\n", copied)


class MarkerTest(unittest.TestCase):
    def test_a_mistyped_marker_is_only_a_warning(self):
        status, printed = ending(square(33, 99000), "Fields (square meters)")
        self.assertEqual((status, printed[1]), (0, "  9: adjusted, area 9801.00"))
        self.assertEqual(
            printed[2:],
            ["Nothing to measure again", "Untied markers", "  1: observed", "  33: not observed"],
        )

    def test_markers_are_untied_when_their_lines_are_sent_back(self):
        self.assertEqual(
            ending(square(3, 99000), "Untied markers"),
            (1, ["Untied markers", "  1: observed", "  3: observed"]),
        )

    def test_the_untied_markers_are_only_printed_if_there_are_any(self):
        done = "Nothing to measure again"
        self.assertEqual(ending(square(3, 100000), done), (0, [done]))
        more = "marker 20 900000 0\nmarker 10 500000 0\nline 10 11 90 0 0 50000\n"
        self.assertEqual(
            ending(square(3, 100000) + more, "Untied markers"),
            (1, ["Untied markers", "  10: observed", "  20: not observed"]),
        )

    def test_close_markers_are_tied_though_they_check_little(self):
        survey = box(501500, 401200) + "marker 5 -10000 0\nline 5 1 90 0 0 10030\n"
        route = "  between markers (1-5): out by 30 mm of 35 allowed, accepted\n"
        self.assertIn(route, office(survey)[1])
        status, printed = ending(survey, "Fields (square meters)")
        self.assertEqual(status, 0)
        self.assertEqual(printed[1:], ["  9: adjusted, area 201201.80", "Nothing to measure again"])

    def test_a_field_with_no_marker_is_not_finished(self):
        survey = BOX.replace("marker 1 0 0\n", "") + "unit 1 1 1000000\nrecord 9 4800 1\n"
        printed = ["Loops", "  field 9 (1-2-3-4-1): out by 0 mm of 170 allowed, accepted"]
        printed += ["Corners (mm)", "Corrections (mm)", "Fields (square meters)"]
        printed += ["  9: it reaches no marker, recorded 4800.00", "Nothing to measure again"]
        self.assertEqual(ending(survey, "Loops"), (1, printed))


class NamedTraverseTest(unittest.TestCase):
    def test_a_traverse_is_only_sent_back_once_it_is_named(self):
        self.assertEqual(office(UNNAMED)[0], 0)
        self.assertEqual(office(TRAVERSE), (1, (HERE / "traverse.report").read_text(), ""))

    def test_naming_a_traverse_that_passes_only_adds_its_loop(self):
        before = office(UNNAMED.replace("100120", "100065"))[1]
        loop = "  traverse 7 (2-4-3): out by 130 mm of 130 allowed, accepted\n"
        self.assertEqual(
            office(TRAVERSE.replace("100120", "100065")),
            (0, before.replace("Loops\n", "Loops\n" + loop), ""),
        )

    def test_unobserved_legs_are_to_be_measured(self):
        legs = [f"  {leg}: unmeasured (loops failed 0, accepted 0)" for leg in ["3-5", "4-5"]]
        self.assertEqual(
            ending(UNNAMED + "traverse 7 2 4 5 3", "Measure again"), (1, ["Measure again"] + legs)
        )

    def test_a_malformed_traverse_is_refused_by_its_number(self):
        why = "traverse 7 needs to run from one marker to another, with each corner listed once\n"
        for route in ["", "2", "2 4", "4 3", "2 4 3 2", "2 4 5 4 3"]:
            with self.subTest(route):
                self.assertEqual(office(f"{UNNAMED}traverse 7 {route}"), (2, "", why))
        self.assertEqual(
            office(TRAVERSE + "traverse 7 1 4 2"), (2, "", "traverse 7 is given twice\n")
        )


class DayTest(unittest.TestCase):
    def test_a_held_day_only_holds_up_a_line_that_needs_it(self):
        self.assertEqual(office(DAYS), (1, (HERE / "days.report").read_text(), ""))
        status, report, _ = office(re.sub("line 3 6 .*", "", DAYS))
        self.assertEqual((status, report.splitlines()[-1]), (0, "Nothing to measure again"))
        self.assertIn("  2: too few readings, check readings 1\nLoops\n", report)

    def test_the_tape_limit_is_zero_unless_it_is_given(self):
        figures = 'check readings 2, turn -1800", stretch +1001 ppm, largest gap 0 mm'
        for tape, status, verdict in [
            ("tape 2000", 0, "accepted"),
            ("tape 1001", 0, "accepted"),
            ("tape 1000", 1, "tape over the limit"),
            ("", 1, "tape over the limit"),
        ]:
            with self.subTest(tape):
                found, printed = ending(FIRST_DAY.replace("tape 2000", tape), "Days")
                self.assertEqual((found, printed[1]), (status, f"  1: {verdict}, {figures}"))

    def test_a_blunder_in_a_check_reading_holds_its_day(self):
        status, report, _ = office(FIRST_DAY + "check 1 2 90 30 0 99600 1")
        self.assertEqual((status, report.count(": held")), (1, 4))
        self.assertIn("Days\n  1: readings disagree, check readings 3, ", report)

    def test_short_check_readings_hold_their_day(self):
        survey = re.sub(r"^line .*", r"\g<0> 1", box(500000, 400000), flags=re.MULTILINE)
        survey += "tape 2000\nmarker 5 -10000 0\nline 5 1 90 0 0 10000 1\n"
        status, report, _ = office(survey + "check 5 1 90 3 0 9985 1\ncheck 1 5 270 3 0 9985 1")
        self.assertEqual((status, report.count(": held"), report.count("area")), (1, 5, 0))
        figures = 'check readings 2, turn -180", stretch +1502 ppm, largest gap 0 mm'
        self.assertIn(f"Days\n  1: readings too short, {figures}\n", report)

    def test_day_zero_is_no_day(self):
        dated = re.sub(r"^line .*", r"\g<0> 0", VILLAGE, flags=re.MULTILINE)
        self.assertEqual(office(dated + "tape 2000"), office(VILLAGE))

    def test_a_bad_check_reading_is_refused_by_its_index(self):
        ends = "isn't between two markers at different places"
        for reading, why in [
            ("1 2 90 30 0 99900 0", "has no day"),
            ("1 3 90 30 0 99900 1", ends),
            ("1 1 90 30 0 99900 1", ends),
            ("1 7 90 30 0 99900 1", ends),
            ("1 2 90 60 0 99900 1", "has an impossible bearing"),
            ("1 2 90 30 0 0 1", "isn't from 1 mm to 1,000 km long"),
        ]:
            with self.subTest(reading):
                self.assertEqual(
                    office(f"{FIRST_DAY}marker 7 0 0\ncheck {reading}"),
                    (2, "", f"the check reading at index 2 {why}\n"),
                )

    def test_a_bad_tape_limit_is_refused(self):
        for limit in -1, 100001:
            self.assertEqual(
                office(FIRST_DAY.replace("tape 2000", f"tape {limit}")),
                (2, "", "the tape limit isn't from 0 to 100,000 parts per million\n"),
            )
        self.assertEqual(
            office("tape 0\ntape 0\n"), (2, "", "line 2: the tape limit is given twice\n")
        )


class StepTest(unittest.TestCase):
    def test_the_sample_is_rounded_to_its_step_and_judged_as_before(self):
        status, report, _ = office(VILLAGE + "step 100")
        rounded = {
            1: (412000000, 2051000000),
            2: (412092400, 2051006100),
            3: (412171900, 2050996700),
            5: (411995200, 2051061500),
            6: (412088100, 2051070200),
            7: (412176300, 2051064900),
        }
        self.assertEqual((status, corners(report)), (1, rounded))
        self.assertIn("  41: adjusted, area 5852.09, recorded 5817.36, difference +34.73\n", report)

        before = office(VILLAGE)[1]
        self.assertEqual(report.split("Corners")[0], before.split("Corners")[0])
        self.assertEqual(report.split("  42: ")[1], before.split("  42: ")[1])

    def test_a_step_of_zero_or_one_changes_nothing(self):
        for step in 0, 1:
            self.assertEqual(office(f"{VILLAGE}step {step}"), office(VILLAGE))

    def test_a_marker_between_two_steps_stays(self):
        placed = corners(office(VILLAGE + "step 1000")[1])
        self.assertEqual((placed[6], placed[7]), ((412088000, 2051070000), (412176300, 2051064900)))

    def test_a_coarse_step_only_holds_up_a_field_that_it_flattens(self):
        for survey, status, field in [
            (box(80400, 60600) + "step 1000", 0, "adjusted, area 4880.00"),
            (box(80000, 400) + "step 1000", 1, "it crosses itself"),
            (box(80000, 400) + "step 100", 0, "adjusted, area 32.00"),
        ]:
            with self.subTest(field):
                found, printed = ending(survey, "Fields (square meters)")
                self.assertEqual(found, status)
                self.assertEqual(printed[1:3], [f"  9: {field}", "Nothing to measure again"])

    def test_a_sliver_that_the_step_turns_inside_out_is_not_finished(self):
        entries = ["tolerance 30 2000", "marker 1 0 0", "line 1 2 89 11 52 100010"]
        entries += ["line 2 3 269 1 34 50007", "line 3 1 269 22 11 50003"]
        entries += ["line 1 4 140 11 40 78102", "line 4 2 39 9 25 79183"]
        entries += ["field 8 1 3 2", "field 9 1 4 2 3", "field 10 1 4 2", ""]
        for step, status, sliver, neighbor, ring in [
            ("step 1000", 1, "the step turns it inside out", "3050.00", "3025.00"),
            ("step 100", 0, "adjusted, area 5.00", "3030.00", "3035.00"),
            ("", 0, "adjusted, area 7.50", "3027.50", "3035.00"),
        ]:
            with self.subTest(step):
                found, printed = ending("\n".join(entries) + step, "Fields (square meters)")
                self.assertEqual((found, printed[1]), (status, f"  8: {sliver}"))
                others = [f"  9: adjusted, area {neighbor}", f"  10: adjusted, area {ring}"]
                self.assertEqual(printed[2:5], others + ["Nothing to measure again"])

    def test_a_bad_step_is_refused(self):
        for entries, why in [
            ("step -1", "the step isn't from 1 to 1,000 mm"),
            ("step 1001", "the step isn't from 1 to 1,000 mm"),
            ("step 10\nstep 10", "line 2: the step is given twice"),
            ("step 0\nstep 10", "line 2: the step is given twice"),
            ("step", "line 1: a number is missing"),
        ]:
            with self.subTest(entries):
                self.assertEqual(office(f"{entries}\n{VILLAGE}"), (2, "", why + "\n"))


class RecordTest(unittest.TestCase):
    def test_another_record_changes_only_the_comparison(self):
        before = office(REMEASURED)[1].splitlines()
        after = office(REMEASURED.replace("record 42  1 1", "record 42  9 1"))[1].splitlines()
        [(old, new)] = [pair for pair in zip(before, after) if pair[0] != pair[1]]
        self.assertEqual(old.split("recorded")[0], new.split("recorded")[0])
        self.assertIn("recorded 38040.45", new)

    def test_a_record_for_no_field_is_validated_and_ignored(self):
        survey, alone = BOX + "unit 1 1 1000000\n", office(BOX)[1]
        self.assertIn("  9: adjusted, area 4800.00\n", alone)
        self.assertEqual(office(survey + "record 90 4800 1"), (0, alone, ""))
        self.assertEqual(
            office(survey + "record 90 4800 2"),
            (2, "", "a record uses unit 2, which has no conversion\n"),
        )

    def test_the_printed_difference_is_the_printed_area_less_the_printed_record(self):
        entries = ["tolerance 30 2000", "step 100", "marker 1 0 0", "line 1 2 90 0 0 80100"]
        entries += ["line 2 3 306 52 53 100140", "line 3 1 180 0 0 60100", "field 9 1 2 3"]
        for record, figures in [
            ("2400", "recorded 2400.00, difference +7.01"),
            ("2400.005", "recorded 2400.01, difference +7.00"),
            ("2407.0149", "recorded 2407.01, difference +0.00"),
            ("2410.125", "recorded 2410.13, difference -3.12"),
        ]:
            with self.subTest(record):
                survey = "\n".join(entries + ["unit 1 1 1000000", f"record 9 {record} 1"])
                status, printed = ending(survey, "Fields (square meters)")
                self.assertEqual(printed[1], f"  9: adjusted, area 2407.01, {figures}")
                self.assertEqual(status, 0)

    def test_drawn_areas_and_records_are_printed_to_the_nearest_hundredth(self):
        def rounded(mm2):
            return (Decimal(mm2) / 10**6).quantize(Decimal("0.01"), ROUND_HALF_UP)

        # Each field is a box from marker 0. The areas and records are often on or beside a half.
        rng = random.Random(5)
        entries, expected = ["tolerance 30 2000", "marker 0 0 0"], []
        for n in range(1, 2001):
            width, height = (rng.choice([1, 50, 100, 10**7]) * rng.randint(1, 99) for _ in range(2))
            area = width * height
            near = rng.choice([area, rng.randrange(10**10), rng.randrange(2**62)]) // 5000 * 5000
            record = rng.choice([max(near + rng.randint(-1, 1), 1)] * 9 + [2**63 - 1])
            ring = [0, 3 * n, 3 * n + 1, 3 * n + 2, 0]
            for at, (degrees, mm) in enumerate(zip([90, 0, 270, 180], [width, height] * 2)):
                entries.append(f"line {ring[at]} {ring[at + 1]} {degrees} 0 0 {mm}")
            entries.append(f"field {n} {' '.join(map(str, ring[:4]))}")
            entries += [f"unit {n} 1 {record}", f"record {n} 1 {n}"]
            new, old = rounded(area), rounded(record)
            figures = f"area {new}, recorded {old}, difference {new - old:+}"
            expected.append(f"  {n}: adjusted, {figures}")

        status, printed = ending("\n".join(entries), "Fields (square meters)")
        wrong = [pair for pair in zip(printed[1:], expected) if pair[0] != pair[1]]
        self.assertEqual(len(wrong), 0, wrong[:3])
        self.assertEqual((status, printed[2001]), (0, "Nothing to measure again"))
