# Notes

## Open questions
- **What is the tolerance?** SPEC.md gives no figure, so the caller passes one: a fixed allowance, plus one part in N of the loop's length.
- **May a field keep its area while a neighbor's loop is measured again?** We assume not, if they share a side. That side is in doubt, so the field waits.
- **Are a field's boundaries the only loops?** We assume not. Every field can close while the survey misses a marker by meters, so routes between markers, repeated lines and other circuits are held to the same tolerance.

## Rules that must always hold
1. A fixed marker never moves.
2. Neighboring fields have the same whole-millimeter coordinates for a corner that they share.
3. A loop whose error exceeds the tolerance is sent back for measuring, and no other loop is.
4. The error of a loop that was sent back is never spread into anyone's field.
5. The old recorded area never influences where a corner is placed.
6. Acceptable error is spread fairly: a longer line takes a larger share.
7. A field's area is the area inside its reported corners, and its difference is that area less the old record.
