# Notes

## Rules that must always hold
1. A fixed marker never moves.
2. Neighboring fields have the same whole-millimeter coordinates for a corner that they share.
3. A checked loop whose error exceeds the tolerance is sent back for measuring, and its error moves no corner. A line is sent back only for a reported loop that exceeds the tolerance.
4. The old recorded area never influences where a corner is placed.
5. Acceptable error is spread fairly: a longer line takes a larger share.
6. A field's area is the area inside its reported corners, and its difference is that area less the old record. A field that the step turns inside out gets no area.
7. Among the lines that aren't sent back, no two markers have a traverse that exceeds the tolerance. Their traverse is the shortest route between them that passes no third marker. Where routes tie, one is checked, and the book's order doesn't choose it.
8. Nothing is left to measure only when every field's sides are measured, every named traverse is fully measured and within the tolerance, every observed line is in a loop, and no reported loop has failed.
9. Naming a traverse that passes moves no corner, changes no area, and sends back no line.
10. If a book has a line sent back, so does the same book with one more field.
11. A marker is listed as untied exactly when no kept lines join it to another marker. Kept lines are those that have an observation that isn't held, and weren't sent back.
12. The loops, corners and areas are exactly those of the same book without days, with accepted observations corrected and held ones removed. So nothing booked on a held day moves a corner.
13. No day is accepted without two check readings of 50 m or more.
14. Neither the order of check readings nor the end they're booked from changes the report.
15. The step moves no coordinate by more than half a step, and has no say in any loop, day or line to measure again.

## Other rules
Loops:
- A loop's error is taken to the nearest millimeter, and one that equals the tolerance is accepted. Under 8,000 km across, it's the same from any corner and in either direction. North may be 0 or 360 degrees.
- A line that's observed more than once counts as its mean, with its length to the nearest millimeter, and weighs that many times as much. Its loop is its two observations that differ most.
- An unchecked line is used as measured.
- The short routes and circuits are chosen from the lines and markers, whichever fields are given. One isn't reported if it's a field's own ring, or if one of its lines was already sent back.
- Fields, repeated lines and named traverses are checked first. The traverses of rule 7 come last, once no circuit fails, and the shorter of two that fail is sent back first. One that passes is only listed if it's also one of the other loops.
- Whenever lines are sent back, the routes, circuits and traverses of the kept lines are checked again. What's left is placed from whichever marker it still reaches.
- A named traverse may pass other markers. The call is refused if an end isn't a marker, if it has a corner twice, or if two have the same number. Its number is separate from the fields'. If it's fully measured, it's reported in the direction given, even if one of its lines is sent back or its route is reported again.

Days:
- A day is any number but 0. Each that an observation or a check reading mentions is reported, in order of number.
- A check reading needs a day, two markers at different places, and a bearing and distance that an observation could have. It's in no loop, ties no marker and gets no correction.
- A day's turn and stretch give its check readings the least sum of squared gaps, where a gap is how far a corrected reading ends from its marker. They're rounded to the nearest second and part per million, and an exact half may go either way. The turn is above -180° and up to 180°, or 0 if all turns fit equally, as far as 64-bit floats can tell.
- A reading is corrected by the rounded turn and stretch. Its distance and its gap go to the nearest millimeter, with a half going up.
- A day is held for the first of these that applies: it has under two check readings (and so no figures), under two are booked at 50 m or more, a gap exceeds the tolerance for that reading's booked distance, or its stretch exceeds the tape limit. Short readings still count toward its figures, and can disagree.
- A line with only held observations is listed as held even if it's no side or leg, and fields and named traverses treat it as unmeasured. A line that has other observations is judged on those alone.
- A held observation gets no correction. It still counts in the indexes of corrections and problems, and refuses the call if it's malformed.

Corners and fields:
- A field is one ring, with no holes. Each side has to be observed directly, from either end.
- The step rounds a corner's whole-millimeter east and north, counting from the grid's origin. A half goes east or north, even where the coordinate is negative.
- A correction leads from the observation as booked to the corners as reported. So it includes its day's share and the step's, and may exceed the tolerance. Half a turn may have either sign, and the bearing's correction is 0 if both ends come to the same place.
- Whether a field crosses or touches itself is judged by its reported corners. It's turned inside out if it does neither, with or without the step, but runs clockwise in one and counterclockwise in the other. In both cases it keeps its outline and recorded area, and its neighbors keep their areas.
- Each part of a record is rounded to the nearest square millimeter before the parts are added. A malformed record refuses the call even if it's for no field of the book.

The report and its limits:
- Untied markers are listed in order of number. One is "observed" if any observation begins or ends at it, even one that's held or sent back. A check reading doesn't count.
- The office program prints the days first and the untied markers last, each only if there are any.
- It prints an area and a record to the nearest hundredth of a square meter, with a half going up. Its difference is exactly the printed area less the printed record, and zero is `+0.00`.
- So that the arithmetic fits, a line or a tolerance's base is at most 1,000 km, a coordinate is within 100,000 km of the origin both before and after it's rounded to the step, and an area fits in 64 bits of square millimeters.
