#!/bin/sh
# Builds the library and its C caller, and runs the caller's tests.
set -e

stet build --lib c survey.stet -o dist/c
cc -O2 -Wall -Wextra -Werror -iquote dist/c hosts/c/office.c dist/c/libsurvey.a -o dist/office
OFFICE=dist/office python3 -B -m unittest discover -s hosts/c
