# survey

A library for a village resurvey's C office program. Give it bearings and distances, fixed markers, field boundaries, the traverses that the team ran, its check readings and the old recorded areas. It corrects each day's compass and tape, checks the loops, spreads the acceptable error, and returns corners to the millimeter or to the land register's step, a correction for each observation that it used, each field's area and difference from the record, the lines to measure again, and the markers that check nothing. Maps and ownership stay with the caller.

## Try it
```sh
stet release --lib c survey.stet -o dist/c              # Its proofs take about a minute at first.
cc -O2 -iquote dist/c hosts/c/office.c dist/c/libsurvey.a -o dist/office
dist/office < hosts/c/village.txt                       # Field 43 is sent back.
sed s/65801/64901/ hosts/c/village.txt | dist/office    # With its bad line remeasured, all three close.
dist/office < hosts/c/traverse.txt                      # Traverse 7 is sent back.
dist/office < hosts/c/days.txt                          # Day 1 is corrected, and days 2 and 3 are held.
(cat hosts/c/village.txt; echo step 10) | dist/office   # Corners are given to the centimeter.
```
hosts/c/office.c is a small caller, and those three files explain its input, apart from `step`.

## Call it
There's one call, `survey_close`. It keeps no state, and only reads what you pass. dist/c/survey.h describes each struct, and lists the claims that were proved. Leave the `capacity` of your own lists at 0.
```c
#include "survey.h"
#include <stdio.h>

#define LIST(array) {.data = (array), .size = sizeof(array) / sizeof *(array)}

int main(void) {
  survey_Corner markers[] = {{.id = 1, .east_mm = 0, .north_mm = 0}};
  survey_Observation observations[] = {
      {.from = 1, .to = 2, .bearing = {.degrees = 90}, .distance_mm = 80020},
      {.from = 2, .to = 3, .bearing = {.degrees = 0}, .distance_mm = 60000},
      {.from = 3, .to = 1, .bearing = {.degrees = 233, .minutes = 8}, .distance_mm = 99990},
  };
  int64_t corners[] = {1, 2, 3};
  survey_Boundary boundaries[] = {{.field = 41, .corners = LIST(corners)}};
  survey_FieldBook book = {
      .markers = LIST(markers),
      .observations = LIST(observations),
      .boundaries = LIST(boundaries),
      .tolerance = {.base_mm = 30, .ratio = 2000},  // 30 mm, plus 1 in 2,000 of the loop's length
  };

  survey_Unit units[] = {{.id = 1, .count = 25, .area_mm2 = 2529285264}};  // 25 gunthas
  survey_Part parts[] = {{.amount = 235000, .unit = 1}};                   // 23.5 gunthas
  survey_Record records[] = {{.field = 41, .parts = LIST(parts)}};
  survey_Register old = {.units = LIST(units), .records = LIST(records)};

  survey_ReportOrProblem result = survey_close(&book, &old);
  if (result.kind == survey_ReportOrProblem_failed) {
    survey_Text why = survey_explain(&result.failed);
    fprintf(stderr, "%.*s\n", (int)why.size, why.data);
    survey_drop_Text(&why);
    return 1;
  }

  printf("%zu lines to measure again\n", result.ok.remeasure.size);
  survey_IntOrNone difference = result.ok.fields.data[0].difference_mm2;
  if (difference.is_some) printf("%+.2f square meters from the record\n", difference.value / 1e6);
  survey_drop_Report(&result.ok);
}
```
Bearings are clockwise from grid north, and distances are horizontal. Malformed input fails the call with a `survey_Problem`. A bad measurement doesn't: its loop comes back in the report, and the rest of the village goes ahead. **Until `remeasure` is empty, the corners and areas are provisional.** Replace the bad observations, and call again. Look at each field's `status` too: one that reaches no marker, crosses itself or is turned inside out by the step has no area, even when `remeasure` is empty.

**Look at `untied` before you sign off.** It lists each marker that no route of kept lines joins to another, where kept lines are those that have an observation that isn't held, and weren't sent back. If it `is_observed`, it may carry fields whose scale and direction nothing checks. If not, its number may be mistyped. This is only a warning, since a small survey may have one marker, as this example does.

The whole village is adjusted at once by least squares, which for a single loop is the compass (Bowditch) rule. These are the office program's times, on square villages:

| Village | Fields | Markers right | One marker 10 m out |
|-|-|-|-|
| A few markers | 10,000 | 0.15 s | 0.15 s |
| A few markers | 90,000 | 3 s | 3 s |
| 300 markers, each of which adds a search | 10,000 | 0.3 s | 0.4 s |
| 300 markers | 90,000 | 8 s | 13 s |
| Stations that each sight 441 corners, two of them markers | 10,000 | 0.3 s | 0.5 s |
| The same | 40,000 | 2 s | 3 s |
| Stations that each sight 2,601 corners, two of them markers | 10,000 | 1.1 s | 2 s |

It takes about 25 MB for 10,000 fields, and 200 MB for 90,000. Fields with many corners cost more, as 300 strips with 600 corners each take 1.2 s. Two shapes take time that grows with the square of their size: a station with a line to every corner of the village (0.3 s for 2,500 fields, and 5 s for 10,000), and one long field that runs north and south (1.3 s for 20,000 corners, and 20 s for 80,000).

## Correcting each day's compass and tape
Give each observation its `day`, and give each day two or more `check_readings`, which are bearings and distances from one marker to another. **At least two of a day's must be booked at 50,000 mm (50 m) or more,** since over a shorter line, an error that's within the tolerance looks like a bad tape. They're booked in the same struct as observations, but are in no loop, tie no marker and get no correction. Set `tape_limit_ppm` too, since at 0 any stretch holds a day. An observation with day 0 is used as booked, so leave all of this zeroed to correct nothing.

A day's *turn* and *stretch* are the rotation and change of scale that bring its check readings closest to their markers, by least squares. A reading's *gap* is how far it then ends from its marker. The report's `days` gives those figures, and the first status that applies:
1. `too_few_readings`: it has under two, and so no figures.
2. `readings_too_short`: under two of them are booked at 50,000 mm or more. Short readings always count toward a day's figures.
3. `readings_disagree`: a gap exceeds the tolerance for that reading's booked distance.
4. `tape_over_limit`: its stretch, either way, exceeds the tape limit.
5. `accepted`: its observations are turned and stretched before any mean or loop is taken. Their corrections are still what to add to them as booked, so those include the day's share.

Any day that isn't accepted is *held*, and its observations aren't used. A line that has no others is listed in `remeasure` as `held`, and counts as unmeasured.

**Check readings on a wrong marker turn and stretch the whole day.** Markers are taken as true, so if all of a day's readings are between the same two, its work is made to fit them, and the routes between them pass. The tape limit bounds the stretch, but nothing bounds the turn. Readings to a third marker can show the mistake.

## Giving corners to the land register's step
Set the book's `step_mm` to the step that the register holds coordinates to, from 1 to 1,000 mm. Zero means 1, and any other value is refused with `bad_step`. The office program reads it as `step MM`, at most once.

Once the error is spread, each corner's whole-millimeter east and north go to the nearest multiple of the step, counting from the grid's origin. A half goes east or north, so with a step of 10, 80005 becomes 80010 and -80005 becomes -80000. Coordinates are still given in millimeters. Outlines, areas, differences and corrections all follow from the corners as they're reported, so a correction includes the rounding, and may exceed the tolerance. A narrow field whose rounded outline crosses or touches itself is `crosses_itself`, and has no area. Nor has one that's `inside_out`, where neither the rounded outline nor the unrounded one crosses or touches itself, but they run opposite ways round. Its neighbors keep their areas, and may overlap. Days, loops, lines to measure again and untied markers are as they would be without the step.

**A marker is never rounded, since fixed markers never move.** One that isn't on a multiple of the step is reported exactly as you gave it, and its fields' areas use that place. If you then round it for the register, an area worked out from the register can differ from the report's.

## Which loops are checked
It checks each fully measured field and named traverse, each repeated line, each stretch of a boundary between markers, and enough short routes and circuits that every loop can be made from those alone. The fields have no say in which those are, and one that's a field's own ring isn't listed again. For every two markers, it also checks their *traverse*: the shortest route between them that passes no third marker and uses no line that was sent back. A traverse that fails is reported as a loop between markers, and one that passes needn't be listed.

To have the route that the team ran checked, name it in the book's `traverses`, with a number and its corners in order. Leave that list zeroed to name none. A *named traverse* begins at one marker, ends at another and has no corner twice. It may pass other markers, and is judged only from end to end. If all its legs were observed, it's always among the report's loops, as a `named_traverse` with its number. Otherwise the missing legs are listed as unmeasured.

**Not every possible loop is checked.** Two neighboring fields can each pass while the ring round both wouldn't. To have a ring checked, such as the village's own boundary, pass it as one more field. That can send back more lines or other ones, but never clears a book. Unless it's named, a longer route between two markers can be over the tolerance while their traverse passes, and where routes tie for shortest, only one is checked. NOTES.md has the finer rules.

**An observation that's entered twice, digit for digit, counts as a check.** The book can't tell a copy from two readings that agree, so a line that's copied by mistake isn't listed as unchecked. In the same way, a copied check reading counts toward its day's two.

## What's proved
The rules are numbered as in NOTES.md, and rules.stet and src/days.stet have their claims. Rules 3 and 6 to 8 are about the observations as they're used: corrected, and without the held ones. Of every report that the call returns:
- **Markers (1).** Each fixed marker is exactly where you gave it.
- **Shared corners (2).** A corner has one pair of coordinates, which every field's outline uses. Fields can still overlap, before or after the step, and nothing checks for that.
- **Loops (3).** Each fully measured field, each fully measured named traverse and each repeated line has a loop. Every reported loop runs along observed lines, and has the length and error that the means of their observations give it. A repeated line's error is the widest gap between two of its observations. A loop fails just when its error exceeds the tolerance, and the lines that are sent back are exactly those of the failed loops.
- **Lines that are sent back (3).** They move no corner: two books with the same markers, the same step and the same kept observations, in the same order, get the same corners. Such a line gets no correction, and a field that has it as a side gets no outline and no area.
- **The old record (4).** With any other old record, the corners, outlines and areas are the same.
- **Areas (6).** A field has an area just when its sides are all measured and kept, its corners are placed, its outline doesn't cross or touch itself, and the step hasn't turned it inside out. Otherwise its status gives the first of those that's lacking. The outline has the boundary's corners, and the area is its shoelace area, to the nearest square millimeter.
- **Differences (6).** A field has a recorded area just when it has a record, and that's the sum of its own record's parts, each converted by its own unit. Its difference is its area less that.
- **Traverses (7).** If kept lines join two markers without passing a third, then a shortest such route is within the tolerance.
- **Signing off (8).** `remeasure` has exactly the lines of the failed loops, the fields' sides and named traverses' legs that weren't observed, the lines with only held observations, and the observed lines that are in no reported loop. So if it's empty, every side was measured and every line is in a loop that passed.
- **Named traverses (8).** If `remeasure` is empty, every leg of every named traverse was observed, and from end to end it's within the tolerance.
- **Untied markers (11).** `untied` has exactly the markers that no route of kept lines joins to another, once each and in order of number. One is called observed just when an observation, held or not, begins or ends at it.
- **Days.** `days` has exactly the days that the book mentions. Each counts its own check readings, and its largest gap and its status follow from those, once they're turned and stretched. None is accepted without two that are booked at 50 m or more (13). Finding the turn and stretch, and measuring a gap, are only tested.
- **Held days (12).** Two books that differ only in the observations and check readings of the days that they hold get the same corners. A held observation gets no correction, and a line is listed as held just when all of its observations are.
- **Accepted days (12).** The loops, corners, outlines and areas are what you'd get by removing the held observations and correcting the accepted ones by hand. To correct one, add its day's turn, and stretch its distance to the nearest millimeter, with a half rounded up.
- **The step (15).** Compare a book's report with the one that it gets without its step. No corner is added or lost. Each that isn't a marker goes to the nearest multiple of the step, with a half going east or north, and no coordinate moves by more than half a step. The days, loops, lines to measure again and untied markers are the same.
- **Fields turned inside out (6).** A field that has an area both with the step and without it runs the same way round in both, going by the sign of its shoelace sum.
- **More fields (10).** If a book has a line sent back, the same book with more fields has one too, though it needn't be the same line.

A malformed book or register is always refused. A well-formed one can only be refused with `off_grid` or `area_too_large`, or with `bad_distance` if an accepted day stretches an observation beyond 1,000 km. Rounding to the step can take a corner or an area over its limit. It's only tested that `off_grid` and `area_too_large` aren't given within their limits.

Two jobs behind these rules are only tested:
- **Placing the corners.** An area is proved to match its reported corners, but no proof says that those corners fit the measurements.
- **Finding routes and circuits.** Their errors are proved, but not that each is a real check. One that went out and back along the same line would always close, and that line wouldn't be listed as unchecked.

The proofs say nothing of a call that aborts or never ends. They start from each observation's east and north offsets. A line's mean is taken to about a nanometer, and a loop's error is as 64-bit floats work it out, with no bound on their rounding. They cover the Stet source, and not the code that passes values to and from C.

## What's checked on every call
- That a kept line has both ends placed or neither, so each corner that kept lines join to a marker has a place. Each kept observation between placed corners is then proved to get a correction.
- That the search for traverses and the loop that's reported agree that a traverse has failed.
- Indexes and sums that aren't proved safe.

If one of these fails, or memory runs out, the process aborts, unless you make the call inside `survey_TRY` (see survey_rt.h).

## What's only tested
- Turning a bearing and a distance, or two markers, into east and north offsets.
- That a day's turn and stretch are the best fit, and its gaps are right, against cases worked by hand and a plain search. That the days are in order of number.
- That neither the order of check readings nor the end they're booked from changes the report (14).
- That the error is spread fairly (5): the least-squares positions, against cases worked by hand and a plain model, and the corrections' values.
- Finding the stretches of a boundary, and the other routes and circuits. That the shorter of two failing routes is sent back first.
- That one more field changes no corner or area, if nothing is sent back.
- That naming a traverse that passes sends back no line, moves no corner and changes no area (9). That named traverses are checked before other routes, and that one with an unobserved leg has no loop.
- That the book's order changes no corner, and doesn't choose between routes that tie. The same goes for where a boundary begins, its direction, a named traverse's direction, and the end that a line is booked from.
- That the claims' formula for two sides meeting is right, against a plain model on a small grid.
- Whether a line in `remeasure` is called unmeasured or unchecked, and that list's counts and order.
- Which problem and index a malformed input gets.
- The C caller, on up to 40,000 fields with 800 markers, on 20,000 named traverses, and on 50,000 days. That it takes seconds, and not minutes, with a wrong marker at a station.
- That the C caller prints each area and record to the nearest hundredth of a square meter, and a difference that's exactly the one less the other.
