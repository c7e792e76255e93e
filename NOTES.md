# Notes

## Open questions about the spec
- **What if two pins overlap?** No labels may overlap in the finished map, and pins may not move. Both pins stay, the clash is reported, and the layout is returned as a draft and not as a finished map.
- **What if a pin breaks another rule,** by covering a clear area, leaving the frame or lying near a neighbor? It stays and gets a warning. The map still counts as finished, since she put it there.
- **May a peak's name cross a trail?** Yes, at a high cost in the scoring, or a summit where several trails meet could never be named. It may not lie along a trail, since that's how a trail's name looks.
- **May a peak's name run beside a trail, just beyond the gap?** Yes, at a cost in the scoring, or a summit on a level ridge trail could never be named. It can then sit almost where the trail's name would, so the renderer has to set the two kinds of name in different styles.
- **What if a major peak has no place that couldn't be misread,** because lesser summits ring it? It's left out, and the reason names those summits, so that she can pin it or drop a symbol. Leaving out their names wouldn't help. The alternative is to let it stand nearer a lesser summit, at the risk of being misread.
- **Must a name be shown if there's room anywhere beside its feature?** No. It competes for a few dozen spots, so it can be crowded out while a place between them is free. Leaving out lesser names wouldn't offer it more, and a pin is the remedy. The alternative is more spots for every name, which is slower.
- **Do pins that are stacked flush clash?** They do if rounding makes them overlap at all, which is usual unless their sizes and places are round numbers. She has to leave a hair between them. The alternative is to let pins overlap by a tiny amount.
- **Should a pin that's far from its own feature get a warning?** It gets none unless a neighbor could be taken for its feature, since she may draw a leader line.
- **Does a major trail outrank a minor peak?** Yes. Her importance decides, and a peak only wins a tie.

## Rules that must always hold
1. No two labels overlap in a finished map.
2. A name never loses its place to a less important one, unless she pinned that one.
3. A name sits beside its own summit or trail, and never where it reads as a neighbor's.
4. A pinned label stays exactly where she put it, and she's told of every two pins that overlap.
5. The library puts no name on an area to keep clear, or over the edge of the map.
6. Every name is either on the map or listed as left out, with the reason.

## Other rules
- A name is straight and on one line. A peak's is level, and is best at the upper right. A trail's is best above a level stretch near its middle, and appears once.
- A peak's name is tried in 16 directions from its summit. Straight above and below, it also slides by up to three eighths of its width each way.
- A stretch is gentle if its ends are the name's width apart, it sways by no more than the name's height, and it doesn't double back past its start. Only the part of a trail inside the frame counts.
- A stretch is tried at every half of the name's height along a trail, or in 2,000 steps if those are longer. The gentle ones are split evenly into at most 24 sections, and each side of each section offers its best place that's clear.
- Before a peak's name is called blocked, it's taken right around its summit: along each of its four sides in 32 steps, and about each corner in 8. Each side and corner offers its best place that's clear.
- Before a trail is called too winding or blocked, it's tried again in steps up to 16 times shorter, and from the start of each leg that's as long as such a step or the name. A stretch that can only start between two of those steps is still missed.
- A summit outside the frame isn't named. Nor are two summits at one point, or a trail that shares all its route with another, since the names could be misread.
- A peak's name lies along a trail if trails run through it, or within the gap of it, for over half its width.
- A name so tiny that rounding would part it from its feature is left out, as blocked by that feature.
- An area to keep clear is all that its outline goes around, even twice. An island is a hole in it only if the outline goes around the island the other way.
- A name may move to a worse spot so that a lesser name can be shown.
- Besides the spacing, a name keeps 0.35 of its height free at each end, so that two in a line don't read as one.
- Pins clash only if their text overlaps. They may touch, or be closer than the spacing.
- A pin is warned of the edge, clear areas, neighbors and its own feature by the same distances as keep a placed name from them, with no extra room at a bend. If it stands more than the gap from its own feature, that distance counts as its gap, so one that's far away is warned of more neighbors. Being far away gets no warning by itself. If its trail has under two points, it's held to the sheet's gap.
