# Reviews

## 2027-01-08, at 2d0b755
One bug, which is slowness. I found no wrong answer and no panic.

### Bug: one mistyped marker costs minutes, if it's a station that sights many corners
**Input.** A square village of 30 m fields, with every side observed correctly. Each block of fields has a station that sights the block's corners. The first and last stations are the markers, and marker 1's east is typed 10 m too large. Run `python3 stations.py 100 50 10000 | dist/office`, where stations.py is:
```python
import math, random, sys
n, k, wrong = map(int, sys.argv[1:])  # n by n fields, a station per k by k, marker 1's error in mm
random.seed(1)
grid = [(x, y) for x in range(n + 1) for y in range(n + 1)]
blocks = [(x, y) for x in range(0, n, k) for y in range(0, n, k)]
at = {s: [(c + k // 2) * 30000 + 15000 for c in b] for s, b in enumerate(blocks)}
at |= {p: [c * 30000 + random.randrange(5000) for c in p] for p in grid}
no = {p: i + 1 for i, p in enumerate(at)}
def line(a, b):
    east, north = at[b][0] - at[a][0], at[b][1] - at[a][1]
    s = round(math.degrees(math.atan2(east, north)) * 3600) % 1296000
    print("line", no[a], no[b], s // 3600, s // 60 % 60, s % 60, round(math.hypot(east, north)))
print("tolerance 30 2000")
print("marker 1", at[0][0] + wrong, at[0][1])
print("marker", len(blocks), *at[len(blocks) - 1])
for x, y in grid:
    if x < n: line((x, y), (x + 1, y))
    if y < n: line((x, y), (x, y + 1))
    if x < n and y < n: print("field", no[x, y], no[x, y], no[x + 1, y], no[x + 1, y + 1], no[x, y + 1])
for s, (x, y) in enumerate(blocks):
    for i in range(k + 1):
        for j in range(k + 1): line(s, (x + i, y + j))
```
**Right answer.** The routes between the markers are sent back within seconds. README.md says that many failing routes take two to three times as long, and gives 5 s for 10,000 fields even where one station sights them all.

**What it did.** It sent the routes back, but took 30 to 90 times as long as with the marker typed correctly.

| Arguments | Fields | Corners per station | Marker right (last argument 0) | Marker 10 m out |
|-|-|-|-|-|
| `100 20 10000` | 10,000 | 441 | 0.6 s | 24 s |
| `200 20 10000` | 40,000 | 441 | 3.7 s | 115 s |
| `100 50 10000` | 10,000 | 2,601 | 2.3 s | 199 s |

With every station a marker, a village like the last took 106 s. A milder case has no stations: 90,000 fields with 300 markers along the east and west edges take 16 s, or 74 s if the eastern ones are all 30 m out.

### For the owner to decide
These follow the documents, but could hurt a user. I ran each, and the first seven exit with 0 and "Nothing to measure again". The tolerance is 30 mm plus 1 in 2,000.
1. **A marker between two steps** (NOTES.md's open question). An 80 by 60 m box from a marker at (4, 4), with step 10, is reported as 4799.72 m². Once the office rounds the marker, the register gives 4800.00. That's the mismatch that the step was meant to end, and the report doesn't point it out. Round, refuse or warn?
2. **The step can turn a sliver inside out.** Take the triangle (0, 0), (40000, 600), (80000, 1400), with a neighbor on each side. With step 1000, its middle corner crosses the long side. It stays `adjusted`, and grows from 4 to 20 m². The neighbors now overlap, and the three areas add up to 4840 m² inside a ring of 4800. Should such a field lose its area, as one that touches itself does?
3. **Check readings on a wrong marker.** Marker 2 is typed as (100000, 5000) for (100000, 0), with a tape limit of 2000. The day is accepted with a turn of nearly 3°, and a field of 6000 m² becomes 6015. Should the turn have a limit?
4. **A copied line checks itself.** A lone tie to a marker that's entered twice is no longer listed as unchecked, so a blunder in it would move every field.
5. **Loops that aren't checked.** Two neighbors that are each out by 220 of 230 mm pass, though the ring round both is out by 440 of 330. hosts/c/traverse.txt passes without its `traverse` entry, with a run that's out by 240 of 130.
6. **A mistyped number.** A record for field 90 in place of 9 is dropped with no message. A marker numbered 33 for 3 lets a 1% tape error through (4896.48 m² for 4800), with only the untied list as a warning.
7. **A file that's cut short can count as finished.** hosts/c/village.txt, cut before `line 2 3`, has no fields and exits with 0.
8. **An unobserved marker can change a rounding.** A box from marker 1 at (0, 0) is 60000 high, and its top and bottom are each read as 80004 and 80005. With step 10, corner 2's east is 80010 and the area is 4800.30 m². Add `marker 0 500000 0`, and they're 80000 and 4800.00. No rule says which way half a millimeter goes.

### What I tried
All of it was on a release build, called from C.
- 20,000 drawn books with days, steps, blunders, missing and repeated lines, routes that tie and distant origins. The days' fits, the corners, their rounding, the corrections, the areas and the crossing outlines all matched a separate model. Every loop of kept lines could be made from those that passed, and no route went back along itself.
- The same books shuffled, booked from the other end, without their step, and without their named traverses that passed. Nothing changed that shouldn't.
- Odd `step` entries and amounts, 64-bit extremes, the grid's edge, the samples cut at every byte, a sample given twice, a report piped back in, and a full disk.
- About 70 large villages of up to 90,000 fields: strips, stations, no boundaries, a wrong tape or compass, and wrong markers.
- README.md's example with the C sanitizers, and 400,000 calls of it from 8 threads, which all agreed and used 2 MB.

### What's called proved
No sentence was false. README.md now says three things beside the proved rules, which the claims leave open: where a corner is placed, whether fields overlap, and whether a loop really checks its lines (a "circuit" out and back along one line would meet the claims). It also says there that the two refusals for size are only tested.
