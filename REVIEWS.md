# Reviews

## 2027-01-07, at 0b4b735
Unless a case says otherwise, the frame is 0 to 600 each way, summits have radius 4, trails are 2 wide, names are 60 by 10, and the rest of the sheet is as `Sheet::with_defaults` makes it.

### What was tried
All of it was through a Rust caller of the released crate.

- 143,000 small sheets and 2,200 invented ranges, each with and without its least important names. That found bug 1. Every major peak was named in every range.
- Thousands of summits or trails in one frame, with and without pixels and leaders. That found bug 2.
- A wide trail across a short name, which found bug 3, and the gaps that README.md and NOTES.md name, which are listed last.
- 7,000 hemmed-in peaks, with nine values of `longest` and pixels of none, 1, 5 and 13. A more generous one never lost a name, and no corner was off its pixel.
- 1.5 million short trails, each in both directions. Range 9 scaled by 1e-100 to 1e8, moved by 2e7, and called from eight threads at once. Empty outlines and trails, and extreme importances, seeds and sweeps. Nothing panicked.

### Bug 1: naming a minor path costs a more important peak its name
**Input.** The frame is 0 to 151 across and 0 to 79 down. Every name is 10 high, and the features are in this order:

| | Feature | Name's width | Importance |
|-|-|-|-|
| 0 | summit at (27, 76) | 40 | 7 |
| 1 | summit at (131, 27) | 60 | 6 |
| 2 | summit at (32, 20) | 50 | 5 |
| 3 | summit at (105, 59) | 50 | 4 |
| 4 | summit at (121, 65) | no name | |
| 5 | summit at (38, 6) | 50 | 3 |
| 6 | trail from (7, 34) to (50, 34) | 40 | 1 |

**The right answer.** Peak 5 is named, and the path gives up its name if it has to. SPEC.md says that "a minor path gives up its name before a major peak does", and so does rule 2 of NOTES.md. There's room: if the path stays but has no name, the library names all five peaks, with peak 5's at (69, 6).

**What it did.** The path is named, and peak 5 is `CrowdedOut([1])`, which gives her no hint that the path is the cause. It isn't luck. Peak 5 is named for none of the seeds 0 to 99 when the path has a name, and for 93 of them when it hasn't. With 30,000 sweeps it's still left out, for each of 10 seeds.

It happens with leaders and pixels too. Take a frame of 136 by 93, a pixel of 1, and leaders of up to 60 for all. The summits are at (109, 60), (22, 86), (65, 92), (65, 48) and (12, 44), with names 80, 50, 70, 70 and 70 wide, and importances 5 down to 1. The third is named for none of 100 seeds, and for all 100 once the last has no name. It's rare: the least name cost a greater one on 4 of the 143,000 small sheets, and helped one on 1.

### Bug 2: a zoomed-out map takes minutes
**Input.** 5,000 named summits, scattered evenly at random over a screen of 320 by 240, with a pixel of 1. That's a region's summits on a handheld GPS that's zoomed out.

**The right answer.** A few seconds. README.md gives 3 s for a crowded map of 10,000 features, and two to four times that with a pixel. None of its slow cases is this one.

**What it did.** It took 101 s, and placed no name. The same summits spread over 6,000 by 4,500 take 3.5 s. Twice as many take about three or four times as long: 2,500 took 24 s. With no pixel, 2,500 took 9 s, 5,000 took 24 s, and 10,000 took 124 s (with the machine busier).

Trails do the same. In a frame of 1,200 by 800, with gently wandering named trails that are 1.5 wide, 300 long and have 600 points each, 250 took 6 s, 1,000 took 92 s and 2,000 took 275 s.

### Bug 3: a trail can cover most of a short peak name
**Input.** A summit at (300, 300) has a name 14 by 10, such as "K2". A trail 8 wide runs from (313, 100) to (313, 500). All that's left of x = 305 is to be kept clear.

**The right answer.** Not a name with the trail down its middle. NOTES.md rules out a place where trails run through the name, or within the gap of it, for over half its width, and README.md called that proved. A pin there is due a warning.

**What it did.** It's `Placed` at (313, 300). The trail covers 8 of its 14 units, and 12 are within the gap. A pin there gets no warning. This is minor, since it needs a short name or a wide trail.

### Known gaps that could hurt, for the owner to decide
Each is as README.md or NOTES.md describes it.

- **A lesser summit can silence the highest peak, leaders or not.** A peak at (300, 300) with leaders of up to 200 is `Blocked` by one unnamed summit 1 to 6 to its right. At 7 it gets a leader. In bug 2's maps of summits, not even the most important is named.
- **A main trail has no name if another line shares all its route,** even an unnamed one, such as the same track given twice.
- **A peak is crowded out though there's room beside it.** It's at (300, 300), with pins at (233, 289) and (375, 289), and all below y = 306 kept clear. It's `CrowdedOut`, but (304, 289) is free, and a pin there gets no warning.
- **A peak's name can look like a trail's.** With a level trail through (300, 300), that summit's name runs along it for its whole width, 3.2 away. Only its style tells a hiker which it names.
- **Whether a trail is named can depend on its direction.** The one through (265, 294), (311, 312), (326, 303) and (338, 282) is named, and reversed it's `TooWinding`. About 1 in 600 of the random short trails was named in one direction only.
- **A very long trail can be `TooWinding` despite a long straight.** In a zigzag 600,000 long, a straight of 300 was missed in 4 of 20 positions, and one of 120 in 16.
- **Pins that are stacked flush can make the map a draft.** Two that are 12.1 high clash at (100, 100) and (100, 112.1).
- **A pin that's far from its feature may get no warning.** A lone summit at (50, 50) that's pinned at (500, 500) gets none.
