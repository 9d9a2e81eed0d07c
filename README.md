# survey

This library closes the loops of a village's field survey. A team measures bearings and distances round the fields, and small errors keep those from fitting together. The office's C program passes the measurements to the library, which checks them, spreads the acceptable error, and gives neighboring fields the same corners. It returns each field's area, its difference from the old village record, and the lines to measure again. Maps and ownership stay with the office.

- A **corner** is a numbered point, and a **line** joins two corners. An **observation** is one measurement of a line. The **book** is all that the team brings back.
- A **marker** is a corner whose place is already known. It's taken as true and never moves, and the other corners are placed from it.
- A **loop** is a walk along measured lines whose end is known, because it returns to its start or runs from one marker to another. Its **error** is how far the measurements miss that end, and the **tolerance** is how much error the office allows.
- A line is **sent back** when it's in a loop that exceeds the tolerance. The team has to measure it again. Until then it places no corner and its fields get no area, but the rest of the village goes ahead. The other measured lines are **kept**.

## Close a survey
hosts/c/office.c is a small office program. These commands build the library and the program. The first release takes two to five minutes on four cores, since it proves the library's claims.
```sh
stet release --lib c survey.stet -o dist/c
cc -O2 -iquote dist/c hosts/c/office.c dist/c/libsurvey.a -o dist/office
```
This survey has one field, of about 80 m by 60 m:
```sh
dist/office <<'END'
tolerance 30 2000          # A loop may be out by 30 mm, plus 1 in 2,000 of its length.
marker 1 0 0               # Corner 1 is fixed at the origin.
line 1 2  90 0 0 80028     # Corner 2 was measured due east of it, 80.028 m away.
line 2 3   0 0 0 60000
line 3 4 270 0 0 80000
line 4 1 180 0 0 60000
field 9 1 2 3 4
unit 1 25 2529285264       # Unit 1 is the guntha, and 25 of them cover this many mm2.
record 9 47.5 1            # The old record gives field 9 as 47.5 gunthas.
END
```
The program prints this report, and exits with 0:
```
Loops
  field 9 (1-2-3-4-1): out by 28 mm of 170 allowed, accepted
Corners (mm)
  1: E 0 N 0
  2: E 80020 N 0
  3: E 80014 N 60000
  4: E 6 N 60000
Corrections (mm)
  1-2: E -8 N +0, distance -8, bearing +0"
  2-3: E -6 N +0, distance +0, bearing -21"
  3-4: E -8 N +0, distance +8, bearing +0"
  4-1: E -6 N +0, distance +0, bearing +21"
Fields (square meters)
  9: adjusted, area 4800.84, recorded 4805.64, difference -4.80
Nothing to measure again
Untied markers
  1: observed
```
The loop is out by 28 mm, which is allowed, so that error is spread, and the longer sides take more of it. A correction is what to add to an observation to make it agree with the corners. The last two lines warn that no second marker checks the field's scale and direction.

If you change 80028 to 80900, the loop fails, its four lines are sent back, and the program exits with 1. When the team has measured such lines again, replace the bad observations and run the whole survey again.

hosts/c has three more surveys, each beside its report. village.txt has three fields and a blunder, traverse.txt names a traverse, and days.txt corrects a day's compass and tape.

### The office program's entries and exit codes
The program reads one entry from each line of standard input, and `#` begins a comment. Lengths and coordinates are whole millimeters, distances are horizontal, and bearings are clockwise from grid north. Only `tolerance` is required. It may be given only once, as may `tape` and `step`.

| Entry | Meaning |
|-|-|
| `tolerance BASE RATIO` | Any loop may be out by BASE, plus its length divided by RATIO. |
| `marker CORNER EAST NORTH` | This corner is fixed here. |
| `line FROM TO DEGREES MINUTES SECONDS DISTANCE [DAY]` | This is an observation. With no day, or day 0, it's used as booked. |
| `field NUMBER CORNER...` | These are a field's corners, in order round it. |
| `unit NUMBER COUNT AREA` | COUNT of this local unit cover AREA square millimeters. |
| `record FIELD AMOUNT UNIT...` | The field's old area is the sum of these amounts, each with its unit and up to four decimal places. |
| `traverse NUMBER CORNER...` | The team ran this route from one marker to another, and wants it checked from end to end. It's called a *named traverse*. |
| `check FROM TO DEGREES MINUTES SECONDS DISTANCE DAY` | This is a *check reading* between two markers, which tests that day's compass and tape. |
| `tape LIMIT` | A day's tape may be out either way by this many parts per million, up to 100,000. It's 0 unless it's given. |
| `step MM` | Each corner that isn't a marker is rounded to this step, of up to 1,000 mm, for a land register that needs one. With 0 or no step, it's 1. |

| Exit code | Meaning |
|-|-|
| 0 | Nothing is left to measure, and every field has an area. |
| 1 | A line has to be measured, or a field has no area. |
| 2 | The input was refused, or the report couldn't be written. The reason is on standard error. |

A day's check readings give it a *turn* and a *stretch*, which correct its observations before any loop is checked. The day needs two readings of 50 m or more, its readings have to agree, and its stretch has to be within the tape limit. Otherwise it's *held*, and its observations aren't used.

The report lists a line under `Measure again` for one of four reasons. It's `sent back`, or `held` because all its observations are, or `unmeasured` though a field or a named traverse needs it, or `unchecked` because it's in no loop.

### Call the library from C
The one call, `survey_close`, keeps no state and only reads what you pass. dist/c/survey.h describes each struct. Leave the `capacity` of your own lists at 0, and leave zeroed whatever you don't use. Malformed input fails the call with a `survey_Problem`, but a bad measurement only shows in the report.
```c
#include "survey.h"
#include <stdio.h>

#define LIST(array) {.data = (array), .size = sizeof(array) / sizeof *(array)}

int main(void) {
  survey_Corner markers[] = {{.id = 1, .east_mm = 0, .north_mm = 0}};
  survey_Observation observations[] = {
      {.from = 1, .to = 2, .bearing = {.degrees = 90}, .distance_mm = 80020},
      {.from = 2, .to = 3, .bearing = {.degrees = 0}, .distance_mm = 60000},
      {.from = 3, .to = 1, .bearing = {.degrees = 233, .minutes = 8}, .distance_mm = 99990},
  };
  int64_t corners[] = {1, 2, 3};
  survey_Boundary boundaries[] = {{.field = 41, .corners = LIST(corners)}};
  survey_FieldBook book = {
      .markers = LIST(markers),
      .observations = LIST(observations),
      .boundaries = LIST(boundaries),
      .tolerance = {.base_mm = 30, .ratio = 2000},  // 30 mm, plus 1 in 2,000 of the loop's length
  };

  survey_Unit units[] = {{.id = 1, .count = 25, .area_mm2 = 2529285264}};  // 25 gunthas
  survey_Part parts[] = {{.amount = 235000, .unit = 1}};                   // 23.5 gunthas
  survey_Record records[] = {{.field = 41, .parts = LIST(parts)}};
  survey_Register old = {.units = LIST(units), .records = LIST(records)};

  survey_ReportOrProblem result = survey_close(&book, &old);
  if (result.kind == survey_ReportOrProblem_failed) {
    survey_Text why = survey_explain(&result.failed);
    fprintf(stderr, "%.*s\n", (int)why.size, why.data);
    survey_drop_Text(&why);
    return 1;
  }

  printf("%zu lines to measure again\n", result.ok.remeasure.size);
  survey_IntOrNone difference = result.ok.fields.data[0].difference_mm2;
  if (difference.is_some) printf("%+.2f square meters from the record\n", difference.value / 1e6);
  survey_drop_Report(&result.ok);
}
```
It prints `0 lines to measure again` and `+22.75 square meters from the record`.

A square village of 10,000 fields takes under half a second and about 25 MB. One of 90,000 takes 200 MB and 3 s, or 8 to 13 s with 300 markers. A slower machine can take two or three times as long. Two shapes take time that grows with the square of their size: a station that sights every corner (5 s for 10,000 fields), and one long field that runs north and south (20 s for 80,000 corners).

## Before you sign off
An exit code of 0 only says that the checks that were made have passed.

**Is the survey finished?**
- The corners and areas are provisional until nothing is left to measure again.
- Even then, a field has no area if it reaches no marker, crosses or touches itself, or is turned inside out by the step. Look at each field's status.
- A file that's cut short, or a book with no fields, can exit with 0. Count the fields in the report.
- A record whose field number is mistyped is ignored with no message, since the whole register may be passed with part of a survey. See that each field shows its recorded area.

**Do the markers check the work?**
- A marker is listed as *untied* if no kept lines join it to another. If it was observed, it may carry fields whose scale and direction nothing checks. If it wasn't, its number may be mistyped. This is only a warning, and changes no exit code.
- Two markers that are close together silence that warning, but check little. A tie of 10 m can pass a tape that's 0.3% out, which adds 1,200 m² to a field of 500 m by 400 m.
- Check readings on a wrong marker turn and stretch the whole day to fit it, and the routes to it then pass. The tape limit bounds the stretch, but nothing bounds the turn. Readings to a third marker can show the mistake.
- If the routes between two markers still fail after remeasuring, suspect a marker.

**Were the loops that matter checked?** The library checks each fully measured field and named traverse, each repeated line, each stretch of a boundary between markers, and enough short routes and circuits that every loop can be made from those. For every two markers it also checks their *traverse*, which is the shortest route of kept lines between them that passes no third marker. It checks no other loop.
- Two neighboring fields can each pass while the ring round both wouldn't. To check a ring, such as the village's boundary, give it as one more field.
- A small plot that isn't a field can go unchecked, since the circuit that's checked may go round a neighbor too, and be allowed more error. Give the plot as a field.
- A longer route between two markers, or one that ties for shortest, can be over the tolerance while their traverse passes. Name it to have it checked.
- An observation that's entered twice, digit for digit, counts as a check, so its line isn't listed as unchecked. A copied check reading likewise counts toward its day's two.

**Will the figures match the land register?**
- A marker is never rounded to the step. If you round it for the register, an area that's worked out from there can differ from the report's.
- A corner on exactly half a millimeter may go either way, and an unobserved marker can change which. With a step, that can move it by a whole step.
- Fields can overlap, before or after the step, and nothing checks for that.

## What's proved
The compiler proves these of every report that the call returns. The numbers are those of the rules in NOTES.md, and rules.stet has the claims. A loop uses the observations once their days have corrected them, and leaves out the held ones.
- Each marker is exactly where you gave it (1), and all the fields that share a corner use the same coordinates for it (2).
- Each fully measured field, each fully measured named traverse and each repeated line has a loop. Every reported loop has the length and error that its observations give it, and fails just when that error exceeds the tolerance. The lines that are sent back are exactly those of the failed loops. They move no corner and get no correction (3).
- With any other old record, the corners, outlines and areas are the same (4).
- A field has an area just when its sides are all measured and kept, its corners are placed, its outline doesn't cross or touch itself, and the step hasn't turned it inside out. That's the area inside its reported corners, to the nearest square millimeter, and its difference is that less its own record (6).
- If kept lines join two markers without passing a third, then a shortest such route is within the tolerance (7).
- The lines to measure again are exactly those that are sent back, held, unmeasured or unchecked. If there are none, every side was measured, every line is in a loop that passed, and every named traverse is within the tolerance (8).
- If a book has a line sent back, the same book with more fields has one too, though it needn't be the same line (10).
- The untied markers are exactly those that no kept lines join to another (11).
- The loops, corners and areas are what you'd get by removing the held observations and correcting the others by hand. Nothing booked on a held day moves a corner (12).
- Each day that the book mentions is reported, and its status follows from its own check readings, once they're turned and stretched. None is accepted without two of 50 m or more (13).
- The step takes each corner that isn't a marker to its nearest multiple, so no coordinate moves by more than half a step. It changes no day, loop, line to measure again or untied marker (15).

It's also proved that a malformed book or register is always refused. Any other can only be refused with `off_grid` or `area_too_large`, or with `bad_distance` if a day stretches an observation beyond 1,000 km.

The proofs say nothing of a call that aborts or never ends, or of the code that passes values to and from C. A loop's error is as 64-bit floats work it out, with no bound on their rounding.

Three things are checked on every call instead: that a kept line has both ends placed or neither, that a traverse which failed in the search also fails as a loop, and each index or sum that isn't proved safe. If one of those fails, or memory runs out, the process aborts, unless you make the call inside `survey_TRY` (see survey_rt.h).

## What's only tested
- No proof says that the corners fit the measurements, or that the error is spread fairly (5). The whole village is adjusted at once by least squares, which for one loop is the compass (Bowditch) rule. The corners and corrections are tested against a plain model and cases worked by hand.
- Finding the routes and circuits is only tested, as is the order in which they're checked. Their errors are proved, but one that went out and back along the same line would always close, and check nothing.
- Tests cover the trigonometry, each day's turn, stretch and gaps, and the formula for whether two sides meet.
- It's only tested that naming a traverse that passes moves no corner and sends back no line (9), that one with an unobserved leg has no loop, and that one more field moves no corner if nothing is sent back.
- It's only tested that no corner or line to measure again depends on the book's order, on where a boundary begins, or on the direction in which anything is booked. The same goes for check readings, whose order and direction change nothing (14).
- Tests cover the order of the days and of the lines to measure again, those lines' counts of loops, and whether each is called unmeasured or unchecked.
- Tests cover which problem a malformed input gets, and that input within the limits isn't refused for its size.
- The office program and its speed are only tested, on up to 40,000 fields.

`stet prove --thorough` runs the proofs, and `stet test --thorough --scripts` runs the tests. NOTES.md has the finer rules.
