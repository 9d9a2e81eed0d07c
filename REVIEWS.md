# Reviews

## 2027-01-08, at 2d0b755
One bug, which is slowness. I found no wrong answer and no panic.

### Bug: one mistyped marker costs minutes, if it's a station that sights many corners
**Input.** A square village of 30 m fields, with every side observed correctly. Each block of fields has a station that sights the block's corners. The first and last stations are the markers, and marker 1's east is typed 10 m too large. Run `python3 stations.py 100 50 10000 | dist/office`, where stations.py is:
```python
import math, random, sys
n, k, wrong = map(int, sys.argv[1:])  # n by n fields, a station per k by k, marker 1's error in mm
random.seed(1)
grid = [(x, y) for x in range(n + 1) for y in range(n + 1)]
blocks = [(x, y) for x in range(0, n, k) for y in range(0, n, k)]
at = {s: [(c + k // 2) * 30000 + 15000 for c in b] for s, b in enumerate(blocks)}
at |= {p: [c * 30000 + random.randrange(5000) for c in p] for p in grid}
no = {p: i + 1 for i, p in enumerate(at)}
def line(a, b):
    east, north = at[b][0] - at[a][0], at[b][1] - at[a][1]
    s = round(math.degrees(math.atan2(east, north)) * 3600) % 1296000
    print("line", no[a], no[b], s // 3600, s // 60 % 60, s % 60, round(math.hypot(east, north)))
print("tolerance 30 2000")
print("marker 1", at[0][0] + wrong, at[0][1])
print("marker", len(blocks), *at[len(blocks) - 1])
for x, y in grid:
    if x < n: line((x, y), (x + 1, y))
    if y < n: line((x, y), (x, y + 1))
    if x < n and y < n: print("field", no[x, y], no[x, y], no[x + 1, y], no[x + 1, y + 1], no[x, y + 1])
for s, (x, y) in enumerate(blocks):
    for i in range(k + 1):
        for j in range(k + 1): line(s, (x + i, y + j))
```
**Right answer.** The routes between the markers are sent back within seconds. README.md says that many failing routes take two to three times as long, and gives 5 s for 10,000 fields even where one station sights them all.

**What it did.** It sent the routes back, but took 30 to 90 times as long as with the marker typed correctly.

| Arguments | Fields | Corners per station | Marker right (last argument 0) | Marker 10 m out |
|-|-|-|-|-|
| `100 20 10000` | 10,000 | 441 | 0.6 s | 24 s |
| `200 20 10000` | 40,000 | 441 | 3.7 s | 115 s |
| `100 50 10000` | 10,000 | 2,601 | 2.3 s | 199 s |

With every station a marker, a village like the last took 106 s. A milder case has no stations: 90,000 fields with 300 markers along the east and west edges take 16 s, or 74 s if the eastern ones are all 30 m out.

### For the owner to decide
These follow the documents, but could hurt a user. I ran each, and the first seven exit with 0 and "Nothing to measure again". The tolerance is 30 mm plus 1 in 2,000.
1. **A marker between two steps** (NOTES.md's open question). An 80 by 60 m box from a marker at (4, 4), with step 10, is reported as 4799.72 m². Once the office rounds the marker, the register gives 4800.00. That's the mismatch that the step was meant to end, and the report doesn't point it out. Round, refuse or warn?
2. **The step can turn a sliver inside out.** Take the triangle (0, 0), (40000, 600), (80000, 1400), with a neighbor on each side. With step 1000, its middle corner crosses the long side. It stays `adjusted`, and grows from 4 to 20 m². The neighbors now overlap, and the three areas add up to 4840 m² inside a ring of 4800. Should such a field lose its area, as one that touches itself does?
3. **Check readings on a wrong marker.** Marker 2 is typed as (100000, 5000) for (100000, 0), with a tape limit of 2000. The day is accepted with a turn of nearly 3°, and a field of 6000 m² becomes 6015. Should the turn have a limit?
4. **A copied line checks itself.** A lone tie to a marker that's entered twice is no longer listed as unchecked, so a blunder in it would move every field.
5. **Loops that aren't checked.** Two neighbors that are each out by 220 of 230 mm pass, though the ring round both is out by 440 of 330. hosts/c/traverse.txt passes without its `traverse` entry, with a run that's out by 240 of 130.
6. **A mistyped number.** A record for field 90 in place of 9 is dropped with no message. A marker numbered 33 for 3 lets a 1% tape error through (4896.48 m² for 4800), with only the untied list as a warning.
7. **A file that's cut short can count as finished.** hosts/c/village.txt, cut before `line 2 3`, has no fields and exits with 0.
8. **An unobserved marker can change a rounding.** A box from marker 1 at (0, 0) is 60000 high, and its top and bottom are each read as 80004 and 80005. With step 10, corner 2's east is 80010 and the area is 4800.30 m². Add `marker 0 500000 0`, and they're 80000 and 4800.00. No rule says which way half a millimeter goes.

### What I tried
All of it was on a release build, called from C.
- 20,000 drawn books with days, steps, blunders, missing and repeated lines, routes that tie and distant origins. The days' fits, the corners, their rounding, the corrections, the areas and the crossing outlines all matched a separate model. Every loop of kept lines could be made from those that passed, and no route went back along itself.
- The same books shuffled, booked from the other end, without their step, and without their named traverses that passed. Nothing changed that shouldn't.
- Odd `step` entries and amounts, 64-bit extremes, the grid's edge, the samples cut at every byte, a sample given twice, a report piped back in, and a full disk.
- About 70 large villages of up to 90,000 fields: strips, stations, no boundaries, a wrong tape or compass, and wrong markers.
- README.md's example with the C sanitizers, and 400,000 calls of it from 8 threads, which all agreed and used 2 MB.

### What's called proved
No sentence was false. README.md now says three things beside the proved rules, which the claims leave open: where a corner is placed, whether fields overlap, and whether a loop really checks its lines (a "circuit" out and back along one line would meet the claims). It also says there that the two refusals for size are only tested.

## 2027-01-08, a second look, at ecd2037
Two more bugs, of which the second is small. The code hasn't changed since the review above, so its bug is still open.

### Bug: passing the village's boundary as a field hides a blunder that was caught without it
**Input.** Field 41 is 1,000 by 30 m, with a 30 m pond (2, 3, 4, 5) at its end. One side of the pond is booked 1 m too long. The last entry is the ring round both, passed as one more field, as README.md advises.
```
tolerance 30 2000
marker 1 0 0
marker 6 0 30000
line 1 2  90 0 0 1000000
line 2 5   0 0 0 30000
line 5 6 270 0 0 1000000
line 6 1 180 0 0 30000
line 2 3  90 0 0 30000
line 3 4   0 0 0 31000  # It's really 30000.
line 4 5 270 0 0 30000
field 41 1 2 5 6
field 99 1 2 3 4 5 6
```
**Right answer.** The pond's lines are sent back, as SPEC.md says of a loop that exceeds the tolerance. Without the last entry they are: `circuit (3-2-5-4-3): out by 1000 mm of 90 allowed, FAILED`, and it exits with 1. Asking for one more check changes no measurement, so it shouldn't clear them.

**What it did.** It no longer checks the pond, prints "Nothing to measure again" with no warning, and exits with 0. Field 41, whose own sides were all measured exactly, is `adjusted` at 30123.00 m² in place of 30000.00.

A plain village does the same. Take 100 by 100 plots of 30 m with four inner markers, where one plot on the edge isn't a field and its outer side is 5 m out. In all 20 places that I tried, that was sent back without the village's boundary and signed off with it. Fields of 900 m² were then out by up to 18.6 m².

NOTES.md's list of the loops that are checked allows this, and README.md says that not every loop is. I count it as a bug because README.md offers the ring as a way to check more, and no owner would want it to pass a loop that's 11 times over the tolerance.

### Bug: the printed difference isn't the printed area less the record
**Input.**
```
tolerance 30 2000
step 100
marker 1 0 0
line 1 2  90  0  0 80100
line 2 3 306 52 53 100140
line 3 1 180  0  0 60100
field 9 1 2 3
unit 1 1 1000000
record 9 2400 1
```
**Right answer.** The area is exactly 2407.005 m² and the record exactly 2400. By rule 7, that's 2407.01 and +7.01, or 2407.00 and +7.00, whichever way a half goes.

**What it did.** The office program prints `area 2407.01, recorded 2400.00, difference +7.00`. Its halves go up or down with no rule. It's only 0.01 m², but the step makes it common. Of 10,000 uneven fields that were each recorded as 500 m², the line didn't add up for 1 with no step, 49 with step 10, and 1,707 with step 100.

### For the owner to decide
These follow the documents, but each exits with 0 and no warning. The tolerance is 30 mm plus 1 in 2,000.
1. **Two markers close together silence the untied warning.** The markers are 10 m apart, the line between them is observed, and a field of 500 by 400 m hangs from one. A tape that's 0.3% out passes, and gives 201,202 m² for 200,000. Should a tie have to be long, for the village's size?
2. **Short check readings can spoil a sound day.** With those markers and a tape limit of 2000, the day's observations are exact, and its two check readings are 15 mm short and 3' out, which is within the tolerance. The day is accepted with a stretch of +1502, a corner moves by 1.1 m, and the field gains 601 m². Should a check reading have a least length?
3. **A small plot that isn't a field can go unchecked, even with no ring.** In one drawn village, a 30 m plot was out by about 180 mm of 90. The circuit that was checked went round a neighboring field too, and so was allowed 187. Of 20,000 single blunders, 5 passed, and none of those was over twice the tolerance of the shortest ring through it.

### What I tried
All of it was on a release build, called from C.
- The C boundary: input in read-only memory that's unmapped before the report is read, a 64 KB stack, another rounding mode with float traps on, and a call after `fork`. Also a failure of each allocation in turn inside `survey_TRY`, and 2,000 calls in a row. The reports were the same, and I saw no leak.
- 12,000 exactly square villages, where most routes tie, with errors near the tolerance, up to 40 markers, and sides from 1 mm to 900 km. Shuffling the book, and turning its lines and boundaries round, changed no corner, area or line to measure again.
- 20,000 villages of unequal plots, some of them not fields, each with one blunder of 1.3 to 20 times the tolerance of the shortest ring through it. Its line was sent back in all but the 5 above.
- 25 villages of 10,000 to 40,000 fields: patterned 64-bit corner numbers, a compass that drifts round a lake, noise at the tolerance, a tolerance that ignores length, long ribbons, and about 3,000 markers. The slowest took 7 s.
