"""Runs the office program that OFFICE names, and reads its report."""

import os
import re
import subprocess


def office(survey, seconds=60):
    done = subprocess.run(
        os.environ["OFFICE"], input=survey, text=True, capture_output=True, timeout=seconds
    )
    return done.returncode, done.stdout, done.stderr


def cost(survey):
    """The exit status, and the seconds of processor time that it took."""
    before = os.times()
    status = office(survey)[0]
    after = os.times()
    return status, sum(after[2:4]) - sum(before[2:4])


def corners(report):
    found = re.findall(r"^  (\d+): E (-?\d+) N (-?\d+)$", report, re.MULTILINE)
    return {int(corner): (int(east), int(north)) for corner, east, north in found}


def ending(survey, heading):
    """The exit status, and the report's lines from this heading on."""
    status, report, _ = office(survey)
    printed = report.splitlines()
    return status, printed[printed.index(heading) :]
