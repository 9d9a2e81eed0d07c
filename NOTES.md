# Notes

## Open questions
- **What is the tolerance?** SPEC.md gives no figure, so the caller passes one: a fixed allowance, plus one part in N of the loop's length.
- **May a field keep its area while a neighbor's loop is measured again?** We assume not, if they share a side. That side is in doubt, so the field waits.
- **Are a field's boundaries the only loops?** We assume not. Every field can close while the survey misses a marker by meters, so routes between markers, repeated lines and other circuits are held to the same tolerance.
- **What if a marker itself is wrong?** We take every marker as true. The routes between markers that disagree are sent back, and what's left is placed from whichever marker it still reaches. If those routes fail again after remeasuring, the office has to suspect a marker.
- **Can a field have a hole, such as someone else's well?** We assume not. A field is one ring, and overlaps between fields are left to the caller's maps.

## Rules that must always hold
1. A fixed marker never moves.
2. Neighboring fields have the same whole-millimeter coordinates for a corner that they share.
3. A loop whose error exceeds the tolerance is sent back for measuring, and no other loop is.
4. The error of a loop that was sent back is never spread into anyone's field.
5. The old recorded area never influences where a corner is placed.
6. Acceptable error is spread fairly: a longer line takes a larger share.
7. A field's area is the area inside its reported corners, and its difference is that area less the old record.

## Other rules
- A loop's error is taken to the nearest millimeter, and one that equals the tolerance is accepted.
- The loops checked are each fully measured field, each repeated line, each stretch of a boundary between markers, and enough other short routes that every possible loop can be made from them. Combinations of those aren't checked separately.
- A route or circuit isn't reported if one of its lines was already sent back.
- Each side of a field has to be observed directly, from either end.
- A line that's observed more than once counts as its mean, and weighs that many times as much. Its two observations that differ most are checked as a loop, so a bad one has to be replaced, and not just added to.
- A line that's in no loop, such as a lone tie to a marker, is used as measured, and listed as unchecked.
- The order of the markers, observations and fields never changes a corner.
- A field may have no record. A record with no boundary is validated and otherwise ignored, so the whole register can be passed with part of a survey.
- Each part of a record is rounded to the nearest square millimeter before the parts are added.
- So that the arithmetic fits, a line or a tolerance's base is at most 1,000 km, a coordinate is within 100,000 km of the origin, and an area fits in 64 bits of square millimeters.
