# hikelabels

Finds readable positions for peak and trail names on a crowded hiking map, and chooses which lesser names to leave off. It's written in Stet and called from Rust. Fonts and drawing stay with your renderer.

Build the crate, and then have the small renderer in hosts/rust draw an invented mountain range:

    stet release --lib rust hikelabels.stet -o dist/rust
    cargo run --release --manifest-path hosts/rust/Cargo.toml > dist/range.svg

It lists the names that it left out, and why. Add a number after `Cargo.toml` for another range.

## Calling it
Add `stet_hikelabels = { path = "dist/rust" }` to your dependencies.

```rust
use stet_hikelabels::*;

fn main() -> Result<(), stet::CallError> {
    let summit = Point { x: 300.0, y: 100.0 };
    let peak = Feature {
        shape: Shape::Peak(Peak { at: summit, radius: 5.0 }),
        name: Some(Name { width: 80.0, height: 14.0, importance: 3400, pin: None }),
    };
    let path = Feature {
        shape: Shape::Trail(Trail { points: vec![Point { x: 20.0, y: 250.0 }, summit], width: 2.0 }),
        name: Some(Name { width: 60.0, height: 10.0, importance: 1, pin: None }),
    };
    let frame = Bounds { left: 0.0, top: 0.0, right: 400.0, bottom: 300.0 };
    let keep_clear = vec![]; // Polygons, such as a legend or a lake.

    match place_labels(&Sheet::with_defaults(frame, vec![peak, path], keep_clear))? {
        Outcome::Draft { clashes, .. } => println!("these pins overlap: {clashes:?}"),
        Outcome::Finished(layout) => {
            for (text, fate) in ["Mount Orrin", "Goat Path"].iter().zip(layout.fates) {
                match fate {
                    Fate::Placed(pose) | Fate::Pinned(pose) => println!("{text} at {pose:?}"),
                    Fate::LeftOut(reason) => println!("{text} is left out: {reason:?}"),
                    Fate::Unnamed => {}
                }
            }
            for warning in layout.warnings {
                println!("check this pin: {warning:?}");
            }
        }
    }
    Ok(())
}
```

- Use any one unit, with y growing downward. A `Pose` is the center of the text, and its angle in radians clockwise.
- Pass summits and trails that have no name too, so that other names keep away from them.
- A `Sheet` also has the `gap` from a feature to its name, the `spacing` between names, the number of annealing `sweeps` and a `seed`. The same sheet always gives the same layout.
- A NaN, a number beyond 1e12 or a name of no size is refused, with an error that says where it is.

A crowded map of 1,000 features takes about 0.2 s, one of 10,000 takes 3 s, and one of 100,000 takes 45 s. A `spacing` that's many times a name's size makes far more names compete, and costs more time and memory.

## How it works
Each peak is offered up to 28 spots around its summit, and each trail up to 48 beside its gentler stretches. Spots that could be misread are thrown out, and the rest are scored. Annealing arranges the names one level of importance at a time, and then all together. A last pass hands out the room from the most important name down, and takes annealing's choices only as wishes.

## What's proved
These hold for every call of `place_labels` that returns. They rest on the library's own geometry, which says what overlaps and what's near, and which is only tested.

- No name that the library places overlaps any other label.
- Pins come back exactly as they were given. Every two that overlap are reported, and no others, and the map is `Finished` just when there are none.
- A name that has spots is left out only if each of them is taken by a pin or by a name that's at least as important. Only such names are blamed for it.
- A placed name is inside the frame, and touches no area to keep clear.
- A placed name is more than twice the gap plus half its height from every other summit. A trail's name is that far from every other trail too.
- Every name is pinned, placed or left out with a reason.

## What's only tested
- That spots are found at all, that they're upright and beside their own feature, and why a name has none.
- That a peak's name doesn't lie along a trail, and that a trail's name keeps extra room where its trail bends away.
- The warnings about pins.
- How good the arrangement is. It isn't always the best: on 2,000 small crowded cases that are also solved by brute force, it keeps as many top names as fit in every one, and the best set of names in at least 1,990.
- That no call panics, on numbers from the ends of their ranges and on very large maps.
- The renderer. Its tests also audit whole layouts with geometry of their own, and test/hosts.sh runs them.
