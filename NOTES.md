# Notes

## Rules that must always hold
1. A fixed marker never moves.
2. Neighboring fields have the same whole-millimeter coordinates for a corner that they share.
3. A checked loop whose error exceeds the tolerance is sent back for measuring, and its error moves no corner. A line is sent back only for a reported loop that exceeds the tolerance.
4. The old recorded area never influences where a corner is placed.
5. Acceptable error is spread fairly: a longer line takes a larger share.
6. A field's area is the area inside its reported corners, and its difference is that area less the old record. A field that the step turns inside out gets no area.
7. Among the lines that aren't sent back, no two markers have a traverse that exceeds the tolerance. Their traverse is the shortest route between them that passes no third marker. Where routes tie, one is checked, and the book's order doesn't choose it.
8. Nothing is left to measure only when every field's sides are measured, every named traverse is fully measured and within the tolerance, every observed line is in a loop, and no reported loop has failed.
9. Naming a traverse that passes moves no corner, changes no area, and sends back no line.
10. If a book has a line sent back, so does the same book with one more field.
11. A marker is listed as untied exactly when no kept lines join it to another marker. Kept lines are those that have an observation that isn't held, and weren't sent back.
12. The loops, corners and areas are exactly those of the same book without days, with accepted observations corrected and held ones removed. So nothing booked on a held day moves a corner.
13. No day is accepted without two check readings of 50 m or more.
14. Neither the order of check readings nor the end they're booked from changes the report.
15. The step moves no coordinate by more than half a step, and has no say in any loop, day or line to measure again.

## Other rules
- The caller gives the tolerance, and it's the same for fields, routes, repeated lines and circuits.
- A loop's error is taken to the nearest millimeter, and one that equals the tolerance is accepted.
- The loops checked are each fully measured field, each repeated line, each fully measured named traverse, each stretch of a boundary between markers, enough short routes and circuits that every possible loop can be made from those alone, and every two markers' traverse. No other loop is checked.
- Those short routes and circuits are chosen from the lines and markers, whichever fields are given. A circuit that's a field's own ring is only listed as that field.
- A named traverse begins at one marker, ends at another, and has no corner twice. Any other shape, or a number that's given twice, refuses the call. Its number is separate from the fields'.
- A named traverse is checked along with the fields, before any other route or circuit, and only from end to end. It's always reported, with its number and in the direction given, even if one of its lines is sent back. Its route may be reported again, as one between markers or under another number.
- A named traverse with a leg that wasn't observed has no loop, and that leg is listed as unmeasured.
- The traverses of rule 8 are checked after the other loops, once a round of those has no failed circuit, and the shorter of two that fail is sent back first. One that passes is only listed if it's also one of those other loops.
- Whenever lines are sent back, the routes, circuits and traverses of the lines that are left are checked again.
- It makes no difference which end a line is booked from, or whether north is 0 or 360 degrees. A loop that's under 8,000 km across has the same error from any corner, and in either direction.
- A route or circuit that wasn't named isn't reported if one of its lines was already sent back.
- A field gets no area while one of its sides is sent back, even if its own loop closes.
- Every marker is taken as true. The routes between markers that disagree are sent back, and what's left is placed from whichever marker it still reaches. If those routes fail again after remeasuring, the office has to suspect a marker.
- A field is one ring, with no holes. Overlaps between fields are left to the caller's maps.
- Each side of a field has to be observed directly, from either end.
- A line that's observed more than once counts as its mean, with its length to the nearest millimeter, and weighs that many times as much. Its two observations that differ most are checked as a loop, so a bad one has to be replaced, and not just added to.
- A line that's in no loop, such as a lone tie to a marker, is used as measured, and listed as unchecked.
- Untied markers are listed in order of number, each with whether any observation begins or ends at it, even one that's held or sent back. That's only a warning, which adds no line to measure again and changes no status or exit code. The office program prints the list last, and only if it isn't empty.
- The order of the markers, observations, fields and named traverses never changes a corner or the lines to measure again. Nor does the corner that a boundary begins at, or the direction of a boundary or a named traverse.
- An observation may give its day, which is any number but 0. One with day 0 is used as booked. A malformed observation refuses the call even if its day is held.
- A check reading needs a day, two markers at different places, and a bearing and distance that an observation could have. It's in no loop, ties no marker, makes none "observed" and gets no correction. The tape limit is from 0 to 100,000 parts per million.
- A day's turn and stretch are the rotation and change of scale that give its check readings the least sum of squared gaps. They're rounded to the nearest second and part per million, and an exact half may go either way. The turn is above -180° and up to 180°. It's 0 if all turns fit equally, as far as 64-bit floats can tell.
- A reading is corrected by the rounded turn and stretch, with its distance to the nearest millimeter and halves rounded up. A check reading's gap is how far it then ends from its marker, to the nearest millimeter.
- A day is held for the first of these that applies: it has under two check readings, under two of them are booked at 50,000 mm or more, a gap exceeds the tolerance for that reading's booked distance, or its stretch either way exceeds the tape limit. Otherwise it's accepted, whatever its turn. Its short readings still count toward its figures, and can disagree.
- Each day that an observation or a check reading mentions is reported, in order of number. The office program prints the days first, and only if there are any. A held day changes its exit code only through the lines and fields that it holds up.
- An observation that its accepted day stretches beyond 1,000 km is refused as a bad distance, if the book is otherwise well formed.
- A line with only held observations is listed once, as held, even if it's no side or leg. Fields and named traverses treat it as unmeasured. A line that has other observations is judged on those alone.
- A correction is what to add to the observation as booked, so it includes its day's share, and half a turn may have either sign. A held observation gets none. Indexes in corrections and problems count the held observations too.
- The book may give a step from 1 to 1,000 mm. Zero means 1, and any other step refuses the call. The office program takes at most one `step` entry.
- Once the error is spread, each corner that isn't a marker has its whole-millimeter east and north rounded to the nearest multiple of the step, counting from the grid's origin. A half goes east or north, even where the coordinate is negative. A marker that's off the step stays as given, its fields' areas use that place, and its book isn't refused.
- Outlines, areas, differences and corrections follow from the corners as they're reported. So a field that the step makes cross or touch itself has no area, and an observation whose ends come to the same place has a bearing correction of 0. The step changes no untied marker.
- A field is turned inside out if its outline neither crosses nor touches itself, with or without the step, but runs clockwise in one and counterclockwise in the other. It keeps its outline and recorded area, has no area or difference, and makes the office program exit with 1. It changes no corner, correction, other field or line to measure again.
- The office program prints an area and a record to the nearest hundredth of a square meter, with a half going up. Its difference is exactly the printed area less the printed record, and zero is `+0.00`. The library's figures are in square millimeters.
- A field may have no record. A record with no boundary is validated and otherwise ignored, so the whole register can be passed with part of a survey.
- Each part of a record is rounded to the nearest square millimeter before the parts are added.
- So that the arithmetic fits, a line or a tolerance's base is at most 1,000 km, a coordinate is within 100,000 km of the origin both before and after it's rounded to the step, and an area fits in 64 bits of square millimeters.
