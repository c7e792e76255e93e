# Reviews
Bugs 1 to 5 have since been fixed, and the owner has accepted the known gaps.

## 2027-01-07, at 0b4b735
Unless a case says otherwise, the frame is 0 to 600 each way, summits have radius 4, trails are 2 wide, names are 60 by 10, and the rest of the sheet is as `Sheet::with_defaults` makes it.

### What was tried
All of it was through a Rust caller of the released crate.

- 143,000 small sheets and 2,200 invented ranges, each with and without its least important names. That found bug 1. Every major peak was named in every range.
- Thousands of summits or trails in one frame, with and without pixels and leaders. That found bug 2.
- A wide trail across a short name, which found bug 3, and the gaps that README.md and NOTES.md name, which are listed last.
- 7,000 hemmed-in peaks, with nine values of `longest` and pixels of none, 1, 5 and 13. A more generous one never lost a name, and no corner was off its pixel.
- 1.5 million short trails, each in both directions. Range 9 scaled by 1e-100 to 1e8, moved by 2e7, and called from eight threads at once. Empty outlines and trails, and extreme importances, seeds and sweeps. Nothing panicked.

### Bug 1: naming a minor path costs a more important peak its name
**Input.** The frame is 0 to 151 across and 0 to 79 down. Every name is 10 high, and the features are in this order:

| | Feature | Name's width | Importance |
|-|-|-|-|
| 0 | summit at (27, 76) | 40 | 7 |
| 1 | summit at (131, 27) | 60 | 6 |
| 2 | summit at (32, 20) | 50 | 5 |
| 3 | summit at (105, 59) | 50 | 4 |
| 4 | summit at (121, 65) | no name | |
| 5 | summit at (38, 6) | 50 | 3 |
| 6 | trail from (7, 34) to (50, 34) | 40 | 1 |

**The right answer.** Peak 5 is named, and the path gives up its name if it has to. SPEC.md says that "a minor path gives up its name before a major peak does", and so does rule 2 of NOTES.md. There's room: if the path stays but has no name, the library names all five peaks, with peak 5's at (69, 6).

**What it did.** The path is named, and peak 5 is `CrowdedOut([1])`, which gives her no hint that the path is the cause. It isn't luck. Peak 5 is named for none of the seeds 0 to 99 when the path has a name, and for 93 of them when it hasn't. With 30,000 sweeps it's still left out, for each of 10 seeds.

It happens with leaders and pixels too. Take a frame of 136 by 93, a pixel of 1, and leaders of up to 60 for all. The summits are at (109, 60), (22, 86), (65, 92), (65, 48) and (12, 44), with names 80, 50, 70, 70 and 70 wide, and importances 5 down to 1. The third is named for none of 100 seeds, and for all 100 once the last has no name. It's rare: the least name cost a greater one on 4 of the 143,000 small sheets, and helped one on 1.

### Bug 2: a zoomed-out map takes minutes
**Input.** 5,000 named summits, scattered evenly at random over a screen of 320 by 240, with a pixel of 1. That's a region's summits on a handheld GPS that's zoomed out.

**The right answer.** A few seconds. README.md gives 3 s for a crowded map of 10,000 features, and two to four times that with a pixel. None of its slow cases is this one.

**What it did.** It took 101 s, and placed no name. The same summits spread over 6,000 by 4,500 take 3.5 s. Twice as many take about three or four times as long: 2,500 took 24 s. With no pixel, 2,500 took 9 s, 5,000 took 24 s, and 10,000 took 124 s (with the machine busier).

Trails do the same. In a frame of 1,200 by 800, with gently wandering named trails that are 1.5 wide, 300 long and have 600 points each, 250 took 6 s, 1,000 took 92 s and 2,000 took 275 s.

### Bug 3: a trail can cover most of a short peak name
**Input.** A summit at (300, 300) has a name 14 by 10, such as "K2". A trail 8 wide runs from (313, 100) to (313, 500). All that's left of x = 305 is to be kept clear.

**The right answer.** Not a name with the trail down its middle. NOTES.md rules out a place where trails run through the name, or within the gap of it, for over half its width, and README.md called that proved. A pin there is due a warning.

**What it did.** It's `Placed` at (313, 300). The trail covers 8 of its 14 units, and 12 are within the gap. A pin there gets no warning. This is minor, since it needs a short name or a wide trail.

### Known gaps that could hurt, for the owner to decide
Each is as README.md or NOTES.md describes it.

- **A lesser summit can silence the highest peak, leaders or not.** A peak at (300, 300) with leaders of up to 200 is `Blocked` by one unnamed summit 1 to 6 to its right. At 7 it gets a leader. In bug 2's maps of summits, not even the most important is named.
- **A main trail has no name if another line shares all its route,** even an unnamed one, such as the same track given twice.
- **A peak is crowded out though there's room beside it.** It's at (300, 300), with pins at (233, 289) and (375, 289), and all below y = 306 kept clear. It's `CrowdedOut`, but (304, 289) is free, and a pin there gets no warning.
- **A peak's name can look like a trail's.** With a level trail through (300, 300), that summit's name runs along it for its whole width, 3.2 away. Only its style tells a hiker which it names.
- **Whether a trail is named can depend on its direction.** The one through (265, 294), (311, 312), (326, 303) and (338, 282) is named, and reversed it's `TooWinding`. About 1 in 600 of the random short trails was named in one direction only.
- **A very long trail can be `TooWinding` despite a long straight.** In a zigzag 600,000 long, a straight of 300 was missed in 4 of 20 positions, and one of 120 in 16.
- **Pins that are stacked flush can make the map a draft.** Two that are 12.1 high clash at (100, 100) and (100, 112.1).
- **A pin that's far from its feature may get no warning.** A lone summit at (50, 50) that's pinned at (500, 500) gets none.

## 2027-01-07, at cb32b54
A second look at the same code, where the review above didn't look. Its bugs are still open, and its defaults hold here too.

### What was tried
All of it was through a Rust caller of the released crate.

- Loop trails, each started from 24 points around it. That found bug 4.
- Summits along ridges and scattered, with and without leaders and pixels. That found bug 5.
- 600 random sheets with no pixel, here and at a331673, before pixels came. Every layout was the same, as the ticket asks.
- 200 maps built so that every name is known to fit. One name of 21,753 was left out. A row of names that all have to shift together was always solved at 12 long, and at 20 it lost a name in 38 of 100 tries.
- 1,020 maps of 100 or 200 summits, each with and without its lesser names. That's bug 1 again, and with leaders it's far more common than on the small sheets above. Without leaders, none of 480 differed. With them, the greater names did worse on 15 of 540, and better on 4.
- Jittery tracks of up to 200,000 points, shores of up to 500,000 corners, and a map with all its 8,938 placed names then pinned, which gave no warning. 15,000 calls and 1,500 threads leaked nothing. A thread with 64 KiB of stack gets an error and no crash, and 256 KiB is enough.
- The renderer on ranges 0 to 399. None failed or wrote a NaN. The picture still hasn't been looked at, since there was nothing here to view an SVG with.

### Bug 4: a loop trail loses its name, for a false reason, because of where its points start
**Input.** One trail, alone on the map, with a name 80 by 10. It's a loop that's partly off the sheet: (300, 20), (350, 20), (350, -200), (250, -200), (250, 20), and back to (300, 20).

**The right answer.** It's named beside its level straight, which is 100 long and has nothing near it. The map shows one unbroken line that's 140 long, and README.md allows `TooShort` only if each run inside the frame is shorter than the name. The same loop, listed from (350, 20), is `Placed` at (295, 12).

**What it did.** It's `TooShort`, which the renderer words as "the trail is shorter than its name". With a name 60 wide, it's `TooWinding`, or "the trail has no gentle stretch".

It happens to a loop that's wholly in the frame too. The one through (300, 300), (355, 300), (355, 330), (330, 360), (300, 330), (270, 360), (245, 330), (245, 300) and back to (300, 300) is `TooWinding` for a name 60 wide, despite a straight of 110. Listed from (355, 300), it's placed. A recorded loop starts at its trailhead, which can be anywhere on it. Of 342 random loops that could be named on a screen of 320 by 240, 52 were left out for some starting point, and that was about 2% of all the starts.

### Bug 5: leaders on a ridge take minutes, about 30 times what README.md says
**Input.** Ten level ridges, each of 100 summits that are 12 apart: summit `i` is at (100 + 12 × (`i` mod 100), 100 + 200 × (`i` div 100)). The frame is 1,400 by 2,000, every name has importance 1, and all may have leaders of up to 60. There's no pixel. Summits that are too close to be named beside their symbols are what leaders are for.

**The right answer.** A few seconds. README.md gives 0.3 s for 1,000 features, and says that each peak that may have a leader "adds about 2 ms, whether or not it needs one". None of its slow cases is this one. The same 1,000 summits scattered over that frame take 2.3 s, and the ridges with no leaders take 0.3 s.

**What it did.** It took 72 s, and 20 such ridges took 143 s. It still takes 52 s with no sweeps, and 54 s if the importances all differ. With the summits 20 apart it takes 34 s, and 30 apart, 14 s. Wandering ridges, with summits 10 to 18 apart and names 40 to 90 wide, take 22 s. Unlike bug 2's, these are usable maps: about nine names in ten are shown.

### More known gaps that could hurt, for the owner to decide
Each is within the rules that README.md and NOTES.md give.

- **A long name can stand centered over the wrong summit.** A summit at (10, 20) has a name 120 by 10, and an unnamed one is at (74, 30). The name is `Placed` at (74.2, 10.8), squarely above the neighbor and 10 from its symbol, and only a corner is by its own.
- **Unnamed side paths can silence a main trail.** A straight one from (0, 300) to (600, 300) is `Blocked` by eight spurs that run 60 down from it, every 75 from x = 40, though nothing is drawn above it.
- **A trail that's given in pieces competes with itself.** A straight one that's 280 long is named once if it's whole, twice in four equal pieces, and not at all in five. Map data often splits a trail at each junction, and README.md doesn't say to join the pieces first.
- **Pinning a name that has a leader drops the leader.** In the ticket's case 5 with no pixel, pin A's name just where the library put it. It comes back with no line, nearer two other summits than its own. She's warned, but has no way to keep the line.
