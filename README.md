# hikelabels

This library decides where the names of peaks and trails go on a crowded hiking map. You give it the summits, the trail lines, the areas to keep clear, and each name's size and importance. It gives back a position and an angle for each name that fits, and a reason for each one that it leaves out. Names don't overlap, and a lesser name gives way to a greater one.

It's written in Stet and called from Rust. Fonts and drawing stay with your renderer.

## Drawing a map
Run these in this folder. The first builds the Rust crate, and the second has the small renderer in hosts/rust draw an invented mountain range.

    stet release --lib rust hikelabels.stet -o dist/rust
    cargo run --release --manifest-path hosts/rust/Cargo.toml > dist/range.svg

Open dist/range.svg to see the map. The renderer also lists the names that were left out, and why. Add a number after `Cargo.toml` for another range. In range 9, two hemmed-in peaks have their names in open ground, with a line back to the summit. Such a line is called a *leader*.

## Calling it from your renderer
Add `stet_hikelabels = { path = "dist/rust" }` to your dependencies, with the path as seen from your Cargo.toml. This program labels one peak and the path that leads to it.

```rust
use stet_hikelabels::*;

fn main() -> Result<(), stet::CallError> {
    let summit = Point { x: 300.0, y: 100.0 };
    let peak = Feature {
        shape: Shape::Peak(Peak { at: summit, radius: 5.0 }),
        name: Some(Name { width: 80.0, height: 14.0, importance: 3400, pin: None }),
    };
    let path = Feature {
        shape: Shape::Trail(Trail { points: vec![Point { x: 20.0, y: 250.0 }, summit], width: 2.0 }),
        name: Some(Name { width: 60.0, height: 10.0, importance: 1, pin: None }),
    };
    let frame = Bounds { left: 0.0, top: 0.0, right: 400.0, bottom: 300.0 };
    let keep_clear = vec![]; // Polygons, such as a legend or a lake.

    match place_labels(&Sheet::with_defaults(frame, vec![peak, path], keep_clear))? {
        Outcome::Draft { clashes, .. } => println!("these pins overlap: {clashes:?}"),
        Outcome::Finished(layout) => {
            for (text, fate) in ["Mount Orrin", "Goat Path"].iter().zip(layout.fates) {
                match fate {
                    Fate::Placed(pose) | Fate::Pinned(pose) => println!("{text}: {pose:.1?}"),
                    Fate::WithLeader { pose, leader } => println!("{text}: {pose:.1?}, {leader:.1?}"),
                    Fate::LeftOut(reason) => println!("{text} is left out: {reason:?}"),
                    Fate::Unnamed => {}
                }
            }
            for warning in layout.warnings {
                println!("check this pin: {warning:?}");
            }
        }
    }
    Ok(())
}
```

It prints:

    Mount Orrin: Pose { center: Point { x: 344.9, y: 88.1 }, angle: 0.0 }
    Goat Path: Pose { center: Point { x: 157.3, y: 167.4 }, angle: -0.5 }

A `Pose` is the center of the text, and its angle in radians clockwise. Use any one unit for all lengths, with y growing downward. A NaN, a number beyond 1e12, or a name or a pixel of no size is refused, with an error that says where it is.

### Preparing the map
- **Join a trail's pieces first.** Map data often splits a trail at each junction, and the library takes each piece for another trail. The pieces then block each other's names, or are too short to carry one.
- Pass the summits and trails that have no name too, so that other names keep away from them.
- Close a loop by repeating its first point at the end. It may start anywhere, but ends that only nearly meet make no loop.
- To place a name by hand, give it a `pin`. If two pins overlap, both stay, and the outcome is a `Draft` that lists them. A pin that's over the edge, on an area to keep clear or too near a feature stays too and gets a warning, and the map is still `Finished`.
- **Pinning a name drops its leader.** A pinned name never has one, even if you pin it just where the library put it.

### A sheet's settings
- `gap` is the distance from a feature to its name, and `spacing` is the least room between names.
- `sweeps` says how long to search for a good arrangement. The same sheet always gives the same layout, so change its `seed` to see another.
- Set `leaders` to `Some(Leaders { longest, least_importance })` to name hemmed-in peaks. A peak of that importance or more whose name can't stand beside it may then come back `WithLeader`. Draw the name at its pose, and a thin line from the leader's `start` to its `end`.
- Set `pixel` to `Some(size)` for a screen. Each peak's name that the library places then has its top left corner on a whole pixel, counted from the frame's top left corner. Its pose is still its center. Pins and trails' names aren't lined up. A pixel much larger than the gap costs a crowded map some names.

## How it works
The library tries each name in a few dozen places around its summit, or beside the gentler stretches of its trail. It keeps those that are *clear*, which means that they break no rule, whatever the other names do. If there are too few, it takes a closer look between them. Simulated annealing then arranges the names, one level of importance at a time, from the top. A last pass hands out the room in the same order, and takes the annealing's choices only as wishes. NOTES.md gives the exact rules and distances.

## What's proved
These hold for every call of `place_labels` that returns. `stet prove` checks them, and placer/rules.stet states them.

- **No name that the library places overlaps another label.** No leader touches another label or another leader.
- **A placed name is inside the frame,** and neither it nor its leader touches an area to keep clear.
- **A placed name keeps away from the neighbors.** With no leader, it's nearer its own feature than any other summit, and a trail's name is nearer its own trail than any other. A leader and its name keep their distance from every other summit. Trails run along at most half of a peak's name, or of a leader.
- **A name is only crowded out by pins, and by names that are at least as important.** A summit in the frame loses its name, or gets a leader, only if each of 28 fixed places around it breaks a rule or is taken by one of those. On a screen, that goes for each pixel that's found around them. A trail's name is only crowded out if each side of each section of the trail that had a clear place has lost one to them.
- **Every name is pinned, placed or left out with a reason.** A `CrowdedOut` name lists only names that took one of its clear places. A `Blocked` name has a listed obstacle in the way of each place that was tried, and each of those is really in the way of one. `OffTheMap` means that the summit or all of the trail is outside the frame, and `TooShort` that no run of the trail inside it is as long as the name.
- **Pins come back exactly as they were given.** Every two that overlap are reported, and no others. A pin gets a warning just when NOTES.md says that one is due.
- **On a screen, each peak's name that the library places starts on a whole pixel,** as nearly as rounding allows.

Two more rules are checked of each place on every call, and a place that fails isn't used. A name with no leader stands beside its own feature. A leader is no longer than the `longest`, and only goes to an unpinned peak of the importance that you asked for.

## What's only tested
- The proofs rest on the library's own geometry, which says what overlaps, what's near, where a leader ends, and how much of a name a trail runs along. That's only tested.
- Finding the places to try is only tested, apart from a peak's 28. That covers a trail's runs, loops and gentle stretches, the closer look, the places with a leader, and the pixels around a place. So it isn't proved that a name which is left out fits nowhere, or that a more generous `longest` never loses one.
- That adding lesser names never makes the greater ones do worse is tested on 400 crowded maps, and on generated cases.
- How good the arrangement is has only been tested, and it isn't always the best. On 2,000 small cases that are also solved by brute force, it keeps as many top names as fit in every one, and the best set of names in at least 1,990. The first 60 invented ranges name every major peak.
- Tests also check that names are upright, that a trail's name keeps extra room where its trail bends away, and that short leaders and those that cross no trail are preferred. They check that a reason with under eight obstacles is complete, that no warning is given twice, and that no call panics on extreme numbers or very large maps.
- The renderer is only tested. It asks for a pixel of 1, and sets the baselines of placed peaks' names on whole pixels.

`stet test --scripts` runs the tests. Those in Rust audit hundreds of maps by brute force, with geometry of their own, and compare the times that different maps take. `sh slow/hosts.sh` runs the larger audits and timings.

## Known limits
- A name can be left out, or given a leader, while there's room between the places that were tried. A pin is the remedy.
- A summit that's almost on top of another can't be named, even if it's the higher one and may have a leader. One that's ringed by summits needs a leader.
- A trail has no name if another line shares all its route, even an unnamed one. Closely spaced side paths can silence it too.
- A gentle stretch that only just fits can be missed, so a trail may be named in one direction and `TooWinding` in the other. A longer stretch can be missed on a track that's thousands of times the length of its name, counting its jitter.
- A peak's name may run beside a trail, almost where the trail's name would, so set the two kinds of name in different styles.
- A long name can stand centered over a neighboring summit, with only a corner by its own.
- A pin gets no warning just for being far from its feature.
- Pins that are stacked flush can clash through rounding, so leave a hair between them.

## How long it takes
A crowded map of 1,000 features takes about 0.2 s, one of 10,000 takes 2 to 3 s, and one of 100,000 takes 30 s. Each peak that may have a leader adds 1 to 2 ms, or up to twice that with a huge `longest`. With a `pixel`, a map takes two to three times the time and memory. A zoomed-out map with no room for any name takes about 1 s for 5,000 summits, or 1.5 s for 1,000 trails of 600 points.

These maps are slower:
- Summits along ridges, where nearly every name has a leader, take 3 to 5 s for 1,000, and up to 7 s with a pixel or if their importances all differ.
- A summit amid a thick tangle of finely surveyed trails takes about 7 ms.
- Summits that lie thousands deep under one name take more than their share, so 50,000 on a screen of 320 by 240 take about a minute.
- A `spacing` of ten times a name's height makes far more names compete, so a map takes about 15 times as long, and more memory.
