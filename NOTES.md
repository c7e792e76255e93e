# Notes

## Open questions about the spec
- **Should a peak with just one clear place get the closer look?** It does for now. Without it, the rule on trails leaves no room for all five peaks in the ticket's case of a minor path. It also narrows the accepted gap that a name can be crowded out with room beside it, though only for such peaks.

## Rules that must always hold
1. No two labels overlap in a finished map.
2. A name never loses its place to a less important one, unless she pinned that one. Adding less important names, unpinned, never makes the more important ones do worse.
3. A name sits beside its own summit or trail, or has a leader to its summit, and is never where it reads as a neighbor's.
4. A pinned label stays exactly where she put it, and she's told of every two pins that overlap.
5. The library puts no name on an area to keep clear, or over the edge of the map.
6. Every name is either on the map or listed as left out, with the reason.
7. No leader touches another name, another leader, another summit or an area to keep clear.
8. A name has a leader only when it can't stand beside its summit, and never because of a lesser name that isn't pinned.
9. No name loses its place to a lesser name's leader.
10. With a pixel size, every peak's name that the library places starts on a whole pixel.
11. No peak's name that the library places has trails on it, or within the gap of it, for over half its width.
12. A loop is never too short or too winding just because its points start partway along a stretch.

## Other rules
- Her importance decides between two names, so a major trail outranks a minor peak. A peak only wins a tie.
- A name's rank is its importance, and then whether it's a peak's. Names do worse if, going down from the highest rank, at the first that differs, fewer are shown, or as many but more with leaders. That compares a sheet with the same one, seed and all, less the unpinned names below some importance. The names may stand elsewhere, and among equals, others may be shown.
- A name competes for a few dozen spots, or the pixels around them, so it can be crowded out while a place between them is free. A pin is the remedy.
- A peak's name may cross a trail, at a high cost in the scoring, but may not lie along one. At a lower cost it may run beside one just beyond the gap, almost where the trail's name would, so the renderer has to set the two kinds of name in different styles.
- A peak that's ringed by summits never has its name stand nearer one of those without a leader. If it gets no leader, it's left out, and the reason names those summits.
- A name is straight and on one line. A peak's is level, and is best at the upper right. A trail's is best above a level stretch near its middle, and appears once.
- A peak's name is tried in 16 directions from its summit. Straight above and below, it also slides by up to three eighths of its width each way.
- A stretch is gentle if its ends are the name's width apart, it sways by no more than the name's height, and it doesn't double back past its start. Only the part of a trail inside the frame counts.
- A loop's run inside the frame, and its gentle stretches, carry on through its first point as through any other. Its length counts once. Its steps and its middle are counted from its leftmost point outside the frame, or if it has none there, from its leftmost point.
- A stretch is tried at every half of the name's height along a trail, or in 2,000 steps if those are longer. The gentle ones are split evenly into at most 24 sections, and each side of each section offers its best place that's clear.
- If under two of a peak's usual places are clear, its name gets a closer look. It's taken right around its summit: along each of its four sides in 32 steps, and about each corner in 8. It's offered each of those places that's clear, though its usual one is preferred.
- Before a trail is called too winding or blocked, it's tried again in steps up to 16 times shorter, and from the start of each leg that's as long as such a step or the name. A stretch that can only start between two of those steps is still missed.
- A blocked name's reason lists all that's in the way of its places, up to eight obstacles. After that, each place adds just one of its own.
- A summit outside the frame isn't named. Nor are two summits at one point, or a trail that shares all its route with another, since the names could be misread.
- A part of a peak's name is along a trail if the trail's ink, at its full width, is on that part or within the gap of it, on any side. Which way the trail runs doesn't matter. The name lies along trails if that's so for over half its width.
- A name so tiny that rounding would part it from its feature is left out, as blocked by that feature.
- An area to keep clear is all that its outline goes around, even twice. An island is a hole in it only if the outline goes around the island the other way.
- A name may move to a worse spot so that a lesser name can be shown.
- Besides the spacing, a name keeps 0.35 of its height free at each end, so that two in a line don't read as one.
- Two pins that overlap both stay. The clash is reported, and the layout is a draft and not a finished map.
- Pins clash only if their text overlaps. They may touch, or be closer than the spacing. But pins that are stacked flush clash if rounding makes them overlap at all, so she has to leave a hair between them.
- A pin that breaks any other rule stays and gets a warning, and the map still counts as finished.
- A pin is warned of the edge, clear areas, neighbors and its own feature by the same distances as keep a placed name from them, with no extra room at a bend. If it stands more than the gap from its own feature, that distance counts as its gap, so one that's far away is warned of more neighbors. Being far away gets no warning by itself. If its trail has under two points, it's held to the sheet's gap.

### Leaders
- A sheet may give the longest leader, and the least importance that earns one. Only an unpinned name of a summit in the frame, of that importance or more, may have one.
- A leader is a last resort. Each of the name's places beside its summit must be blocked, or taken by a pin or by a name that may displace it.
- A name's places beside its summit are the 28 usual ones, and if under two of those are clear, those of the closer look too. So it can have a leader while a place between its usual ones is free.
- A leader is one straight line of no width. It points at the summit's center, and runs from the symbol's edge to the nearest point of the name's box. It's longer than the gap, and no longer than the longest.
- Carried on to the summit's center, it stays more than the gap from every other summit's symbol. It keeps the spacing from the text of other labels, and from other leaders. It may cross a trail, but may not be within the gap of trails for over half its length.
- Its name is level, and keeps every rule of a placed name except standing beside its summit. It's more than twice the gap plus its whole height from every other summit.
- A leader counts as part of its name. A lesser name moves or goes to let it through, and is then crowded out by its owner.
- Leaders are tried in 32 directions. Straight above and below, the name also slides as it does beside its summit. The first length is the gap plus a quarter of the name's height, and each step adds that quarter again, or a sixteenth of the length if that's more. The longest only says where the steps stop.
- A leader isn't tried at exactly the longest length, since a more generous longest would then skip that length and could lose the name. So a name that only fits within a step of the longest is missed.
- A direction is given up once the name runs over the edge, or the leader meets a summit or an area. Each direction and slide offers its shortest clear leader and up to two more, each longer than the last by over 1.9 times the name's height.
- Once a name has 12 clear places with leaders, it's tried in no more that are over the gap plus 6.1 times its height. It can then be crowded out while a longer leader is free.
- Short leaders are preferred, and so are those that cross no trail.
- A name that may have a leader is blocked only if no place is clear, with a leader or without, and the obstacles include those in its leaders' way. Otherwise, if it's left out, it's crowded out by the names in the way of it or its leaders.
- The renderer asks for leaders of up to 100 for its major peaks, and draws them thin and solid.

### Pixels
- A sheet may give the size of a pixel. Pixels are square, and are counted from the frame's top left corner. The top left corner of each peak's name that the library places is then on a whole pixel, with a leader or without. Pins and trails' names aren't lined up.
- From each of a name's places, the corner goes to the nearest whole pixel that's neither blocked nor taken, of the up to four that are less than a pixel away each way. A half goes right or down, and of two others that are equally near, the one in the nearest row comes first. A corner within a millionth of a pixel of a whole or a half counts as on it.
- Each clear pixel counts as a place, toward the two that spare a peak the closer look.
- A name may take a farther pixel so that a lesser name has room, as it may any worse spot.
- Every rule is judged where the name ends up, and its leader runs to there. So a name is left out if none of those pixels is clear, even if it would fit between them.
- A name beside its summit may stand up to a pixel's diagonal farther than the gap from it, and still stands more than half the gap from it.
- One that's farther than the gap is judged as a pin is, with its distance from its own summit as its gap. So it must be more than twice that distance, plus half its height, from every other summit, and being nearest its own isn't enough. If that's all that blocks it, the reason may list only the nearer of those summits.
- A place with a leader offers its nearest clear pixel, and any other whose leader is the shortest so far in its direction. A direction is also given up after a place where the pixel that's next in line is beyond the longest, so a name that only fits within a pixel's diagonal of the longest may be missed. Places that share a pixel count once toward the 12.
- The renderer asks for a pixel of 1, and sets the baselines of those names on whole pixels too.
