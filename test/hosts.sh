#!/bin/sh
# Builds the library and its C caller as README.md does, and runs the caller's tests.
set -e

stet release --lib c survey.stet -o dist/c --no-tests

# `stet build` proves nothing, and its header says so. A release's has to agree with README.md.
grep -q 'Claims proved' dist/c/survey.h
if grep 'not proved' dist/c/survey.h; then exit 1; fi

cc -O2 -Wall -Wextra -Werror -iquote dist/c hosts/c/office.c dist/c/libsurvey.a -o dist/office
OFFICE=dist/office python3 -B -m unittest discover -s hosts/c
