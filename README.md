# hikelabels

Finds readable positions for peak and trail names on a crowded hiking map, and chooses which lesser names to leave off. It's written in Stet and called from Rust. Fonts and drawing stay with your renderer.

Build the crate, and then have the small renderer in hosts/rust draw an invented mountain range:

    stet release --lib rust hikelabels.stet -o dist/rust
    cargo run --release --manifest-path hosts/rust/Cargo.toml > dist/range.svg

It lists the names that it left out, and why. Add a number after `Cargo.toml` for another range. In range 9, two major peaks are named with leader lines.

## Calling it
Add `stet_hikelabels = { path = "dist/rust" }` to your dependencies.

```rust
use stet_hikelabels::*;

fn main() -> Result<(), stet::CallError> {
    let summit = Point { x: 300.0, y: 100.0 };
    let peak = Feature {
        shape: Shape::Peak(Peak { at: summit, radius: 5.0 }),
        name: Some(Name { width: 80.0, height: 14.0, importance: 3400, pin: None }),
    };
    let path = Feature {
        shape: Shape::Trail(Trail { points: vec![Point { x: 20.0, y: 250.0 }, summit], width: 2.0 }),
        name: Some(Name { width: 60.0, height: 10.0, importance: 1, pin: None }),
    };
    let frame = Bounds { left: 0.0, top: 0.0, right: 400.0, bottom: 300.0 };
    let keep_clear = vec![]; // Polygons, such as a legend or a lake.

    match place_labels(&Sheet::with_defaults(frame, vec![peak, path], keep_clear))? {
        Outcome::Draft { clashes, .. } => println!("these pins overlap: {clashes:?}"),
        Outcome::Finished(layout) => {
            for (text, fate) in ["Mount Orrin", "Goat Path"].iter().zip(layout.fates) {
                match fate {
                    Fate::Placed(pose) | Fate::Pinned(pose) => println!("{text} at {pose:?}"),
                    Fate::WithLeader { pose, leader } => println!("{text} at {pose:?}, {leader:?}"),
                    Fate::LeftOut(reason) => println!("{text} is left out: {reason:?}"),
                    Fate::Unnamed => {}
                }
            }
            for warning in layout.warnings {
                println!("check this pin: {warning:?}");
            }
        }
    }
    Ok(())
}
```

- Use any one unit, with y growing downward. A `Pose` is the center of the text, and its angle in radians clockwise.
- Pass summits and trails that have no name too, so that other names keep away from them.
- A trail whose last point is exactly its first is a loop, and may start anywhere along it. Ends that only nearly meet make no loop, so close a recorded track by repeating its first point.
- A `Sheet` also has the `gap` from a feature to its name, the `spacing` between names, the number of annealing `sweeps` and a `seed`. The same sheet always gives the same layout.
- To name hemmed-in peaks, set the sheet's `leaders` to `Some(Leaders { longest, least_importance })`. A peak of that importance or more whose name can't stand beside it may then come back `WithLeader`. Draw the name at its pose, and a thin line from the leader's `start` to its `end`.
- For a screen, set the sheet's `pixel` to `Some(size)`. Each peak's name that the library places then has its top left corner on a whole pixel, counted from the frame's top left corner. Its pose is still its center. Pins and trails' names aren't lined up. A pixel much larger than the gap costs a crowded map some names.
- A NaN, a number beyond 1e12, or a name or a pixel of no size is refused, with an error that says where it is.

A crowded map of 1,000 features takes about 0.2 s, one of 10,000 takes 2 to 3 s, and one of 100,000 takes 30 s. Each peak that may have a leader adds 1 to 2 ms, whether or not it needs one. A `longest` of 1e12 takes up to about twice as long as one of a few names' heights. With a `pixel`, a map takes two to three times as long, and up to about three times the memory. A zoomed-out map with no room for any name takes about 1 s for 5,000 summits, or 1.5 s for 1,000 trails of 600 points.

These are still slower:
- Summits along ridges, where nearly every name has a leader, take 3 to 5 s for 1,000, and up to 7 s with a pixel or if their importances all differ.
- A summit amid a thick tangle of finely surveyed trails takes about 7 ms.
- Summits that lie thousands deep under one name take more than their share: 50,000 on a screen of 320 by 240 take about a minute.
- A `spacing` that's many times a name's size makes far more names compete. At ten times its height, a map takes about 15 times as long, and more memory.

## How it works
Each peak is offered up to 28 spots around its summit, and each trail up to 48 beside its gentler stretches. Spots that could be misread are thrown out, and the rest are scored. If none is left, or for a peak just one, the places in between are tried too. A peak that may have a leader is also offered spots in open ground, in 32 directions, as a last resort. On a screen, a peak's places are moved to the whole pixels around them before they're judged. Annealing arranges the names one level of importance at a time, from the top. Greater names may move to make room, but each level is finished before a lesser one comes onto the map, so adding minor names is safe. A last pass hands out the room from the most important name down, and takes annealing's choices only as wishes.

## What's proved
These hold for every call of `place_labels` that returns. placer/rules.stet states them.

A peak's *usual places* are 28 fixed places around its summit, or on a screen, the whole pixels that are found around those. A place is *clear* if it breaks no rule, whatever the other names do. It's *taken* if a pin, or another name that's at least as important, is on it or too near it. A leader counts as part of its name.

Names on the map:
- No name that the library places overlaps any other label.
- A placed name is inside the frame, and touches no area to keep clear.
- A placed name with no leader is beside its own feature: more than half the gap from it, and within the gap plus a hundredth of the name's height. On a screen, a peak's may be a pixel's diagonal farther. That's checked of each spot on every call, and a spot that fails isn't offered.
- Such a name is more than twice the gap plus half its height from every other summit, and nearer its own feature than any of those, however coarse the pixel. The same goes for a trail's name and every other trail.
- At most half the width of a peak's name has trails on it, or within the gap of it. A trail may still cross it, or run beside it just beyond the gap.

Leaders:
- Only an unpinned name of a summit in the frame has one, and only if the sheet asks for leaders for its importance. The name is level, and the leader is longer than the gap and no longer than the longest. That's checked of each spot on every call.
- No leader touches another label or another leader, or is nearer to one than the spacing.
- A leader touches no area to keep clear, and is within the gap of trails for at most half its length. Carried on to its summit's center, it's more than the gap from every other summit.
- Its name is more than twice the gap plus its whole height from every other summit. It keeps the rules above on other labels, the frame, clear areas and trails.
- A name has a leader only if each of its usual places breaks a rule or is taken.

On a sheet with a pixel size:
- Each peak's name that the library places, with a leader or without, is level and starts a whole number of pixels from the frame's corner, as nearly as rounding allows. Past 2^53 pixels from it, an F64 can't count them, and the name isn't moved.
- One that has no leader, and stands farther than the gap from its summit, is more than twice that distance plus half its height from every other summit.

Pins:
- Pins come back exactly as they were given. Every two that overlap are reported, and no others, and the map is `Finished` just when there are none.
- A pin gets a warning for the edge, a clear area, a neighbor or its own feature just when NOTES.md says that one is due.

Names that are left out:
- Every name is pinned, placed or left out with a reason.
- A summit in the frame loses its name only if each of its usual places breaks a rule or is taken. A place between them may be free.
- A trail's name is tried on both sides of each gentle stretch that the first search finds, and those are split into sections. It's `CrowdedOut` only if a clear place is taken on each side of each section that has one. Other places there may be free.
- `CrowdedOut` lists only pins and names that are at least as important, and each is in the way of one of the name's clear places.
- A name that may have a leader is `CrowdedOut` only if each clear place that was found for one is taken too.
- A name is `Blocked` only after a closer look between its first places, and only if every place that was tried has one of the listed obstacles in its way, and each of those is really in the way of some place.
- A name is `OffTheMap` only if its summit or all of its trail is outside the frame. It's `TooShort` only if its trail has under two points, or each run inside the frame is shorter than the name. Only a trail with a long enough run is called `TooWinding`.

## Where the proofs stop
- That adding lesser names never makes greater ones do worse, in the sense that NOTES.md gives, is only tested. What's proved is less: that pins, or names at least as important, are in the way of a name's clear places.
- The proofs rest on the library's own float geometry, which says what overlaps, what's near and how much of a name or a leader a trail runs along. That's only tested. Rounding counts, so two pins that are stacked flush may be reported as overlapping.
- Cutting a trail into runs and measuring them, carrying a loop on through its first point, finding gentle stretches and laying a name beside one are only tested. So it isn't proved that a `TooWinding` trail has no gentle stretch. One that only just fits can be missed, and so can a longer one on a track that's thousands of times the length of its name, counting its jitter.
- Which pixels are found around a place is only tested: that they're all those less than a pixel away, and that a name has the nearest that's free. So is leaving trails' names off the pixels.
- Which places a closer look tries is only tested, and a sliver of room between two of them is missed.
- Which places are tried with a leader is only tested, and so is working out its two ends. So it isn't proved that a `Blocked` name has no place with a leader, or that a more generous `longest` never loses one. That a peak with just one clear place gets a closer look, and that a peak is offered every clear place of one, is only tested too.

## What's only tested
The Rust tests audit hundreds of drawn maps by brute force, with geometry of their own, and test/hosts.sh runs them. slow/hosts.sh audits 255 more with fine and coarse pixels, and has the larger comparisons and timings. The audit works out each name's places for itself, and checks every placed name, reason, clash and warning against what it finds. Besides the jobs above, these are only tested:

- That a placed name is upright, that a trail's name keeps extra room where its trail bends away, and that no warning is given twice.
- That lesser names cost greater ones nothing, on 400 crowded maps with leaders and on generated contests, with and without them. No single move of the annealing costs a name its place, or gives it a leader, for the sake of lesser ones, and the last pass changes nothing that the annealing chose.
- That a blocked name's reason lists every obstacle if it has under eight. A longer list may leave some out.
- How good the arrangement is. On 40 crowded maps, as many names of each importance are shown as if there were no lesser ones, with pixels or without. Where every peak may have a leader, that's so on at least 36 of 40, and with as many leaders. On the rest, the greater names do better by luck. It isn't always the best: on 2,000 small crowded cases that are also solved by brute force, it keeps as many top names as fit in every one, and the best set of names in at least 1,990.
- That short leaders are preferred, and those that cross no trail, and that the first 60 invented ranges name every major peak, and show at least 5,563 names.
- That finely surveyed shores and trails cost little more time than coarse ones, a generous `longest` little more than a short one, a huge pixel little more than a fine one, and zoomed-out maps and ridges at most a few times as much as maps with room.
- That no call panics, on numbers from the ends of their ranges and on very large maps.
- The renderer, which asks for a pixel of 1 and sets the baselines of placed peaks' names on whole pixels.

A sheet's numbers are checked on every call, before any of this.
