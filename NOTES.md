# Notes

## Rules that must always hold
1. No two labels overlap in a finished map.
2. A less important name, or its leader, never costs a name its place or forces a leader on it, unless she pinned the lesser one. A name has a leader only when it can't stand beside its summit, and adding unpinned lesser names never makes the greater ones do worse.
3. A name sits beside its own summit or trail, or has a leader to its summit, and is never where it reads as a neighbor's.
4. A pinned label stays exactly where she put it, and she's told of every two pins that overlap.
5. The library puts no name on an area to keep clear, or over the edge of the map.
6. Every name is either on the map or listed as left out, with the reason.
7. No leader touches another name, another leader, another summit or an area to keep clear.
8. With a pixel size, every peak's name that the library places starts on a whole pixel.
9. No peak's name that the library places is along trails for over half its width. A part of it is along a trail if the trail's ink, at its full width, is on that part or within the gap of it, on any side and whichever way the trail runs.
10. A loop is never too short or too winding just because its points start partway along a stretch.

## Other rules
### Who gets the room
- A name's rank is its importance, and then whether it's a peak's. So a major trail outranks a minor peak, and a peak only wins a tie.
- In rule 2, names do worse if, going down from the highest rank, at the first that differs, fewer are shown, or as many but more with leaders. That compares a sheet with the same one, seed and all, less the unpinned names below some importance. A name may move to a worse spot or a farther pixel so that a lesser one has room, and among equals, others may be shown.
- Besides the spacing, a name keeps 0.35 of its height free at each end, so that two in a line don't read as one.

### Where a name may stand
- A name is straight and on one line. A peak's is level, and is best at the upper right. Crossing a trail has a high cost for it, and running just beyond the gap of one a lower cost. A trail's name is best above a level stretch near its middle, and appears once.
- A name with no leader is more than half the gap from its own feature, and within the gap plus a hundredth of its height. It's more than twice the gap plus half its height from every other summit, and a trail's name is as far from every other trail.
- A peak's 28 usual places are in 16 directions from its summit. Straight above and below, the name also slides by up to three eighths of its width each way.
- A stretch is gentle if its ends are the name's width apart, it sways by no more than the name's height, and it doesn't double back past its start. Only the part of a trail inside the frame counts.
- A stretch is tried at every half of the name's height along a trail, or in 2,000 steps if those are longer. The gentle ones are split evenly into at most 24 sections, and each side of each section offers its best place that's clear.
- A loop's run inside the frame, and its gentle stretches, carry on through its first point as through any other. Its length counts once. Its steps and its middle are counted from its leftmost point outside the frame, or if it has none there, from its leftmost point.
- A name that has too few places gets a closer look. For a peak, that's under two clear usual places, counting each clear pixel as one. Its name is taken along each of its four sides in 32 steps, and about each corner in 8, and every clear place there is one of its places beside the summit, though a usual one is preferred. A trail gets the look before it's called too winding or blocked. It's tried in steps up to 16 times shorter, and from the start of each leg that's as long as such a step or the name.
- An area to keep clear is all that its outline goes around, even twice. An island is a hole in it only if the outline goes around the island the other way. An area with no corners keeps nothing clear, and one with a single corner keeps that point clear.

### Reasons
- A summit on the edge of the frame is on the map, and one outside it isn't named.
- A blocked name's reason lists all that's in the way of its places, up to eight obstacles. After that, each place adds just one of its own.
- A name so tiny that rounding would part it from its feature is left out, as blocked by that feature.

### Pins
- Pins clash only if their text overlaps. They may touch, or be closer than the spacing.
- A pin is warned of the edge, clear areas, neighbors and its own feature by the same distances as keep a placed name from them, with no extra room at a bend. If it stands more than the gap from its own feature, that distance counts as its gap, so one that's far away is warned of more neighbors. If its trail has under two points, it's held to the sheet's gap.

### Leaders
- A leader is one straight line of no width. It points at the summit's center, and runs from the symbol's edge to the nearest point of the name's box. It's longer than the gap, and no longer than the longest.
- Carried on to the summit's center, it stays more than the gap from every other summit's symbol. It keeps the spacing from the text of other labels, and from other leaders. It may cross a trail, but may not be within the gap of trails for over half its length.
- A leader counts as part of its name, so a lesser name moves or goes to let it through. A name that has one is level, and is more than twice the gap plus its whole height from every other summit.
- Leaders are tried in 32 directions. Straight above and below, the name also slides as it does beside its summit. The first length is the gap plus a quarter of the name's height, and each step adds that quarter again, or a sixteenth of the length if that's more. The longest only says where the steps stop, so a more generous one never loses a name, but a name that only fits within a step of it is missed.
- A direction is given up once the name runs over the edge, or the leader meets a summit or an area. Each direction and slide offers its shortest clear leader and up to two more, each longer than the last by over 1.9 times the name's height.
- Once a name has 12 clear places with leaders, it's tried in no more that are over the gap plus 6.1 times its height. It can then be crowded out while a longer leader is free.
- A name that may have a leader is blocked only if no place is clear, with a leader or without, and the obstacles include those in its leaders' way. Otherwise, if it's left out, it's crowded out by the names that are in the way of it or its leaders, or whose own leaders are.
- The renderer asks for leaders of up to 100 for its major peaks, and draws them thin and solid.

### Pixels
- From each of a name's places, its top left corner goes to the nearest whole pixel that's neither blocked nor taken, of the up to four that are less than a pixel away each way. Pixels are square. A half goes right or down, and of two others that are equally near, the one in the nearest row comes first. A corner within a millionth of a pixel of a whole or a half counts as on it.
- Every rule is judged where the name ends up, and its leader runs to there. So a name is left out if none of those pixels is clear, even if it would fit between them.
- A name beside its summit may stand up to a pixel's diagonal farther than the gap from it. It's then judged as a pin is, with that distance as its gap, so being nearest its own summit isn't enough. If that's all that blocks it, the reason may list only the nearer of the other summits.
- A place with a leader offers its nearest clear pixel, and any other whose leader is the shortest so far in its direction. A direction is also given up after a place where the pixel that's next in line is beyond the longest, so a name that only fits within a pixel's diagonal of the longest may be missed. Places that share a pixel count once toward the 12.
- A name that's over 2^53 pixels from the frame's corner isn't moved, since an F64 can't count them.
