//! Short ways to write a map and to read its layout, for the other tests.

// Each file of tests is built by itself, and uses only some of these.
#![allow(dead_code)]

use stet_hikelabels::*;

pub fn summit_at(x: f64, y: f64) -> Shape {
    Shape::Peak(Peak { at: Point { x, y }, radius: 4.0 })
}

pub fn name() -> Name {
    Name::with_defaults(60.0, 10.0, 1)
}

pub fn named(shape: Shape) -> Feature {
    Feature { shape, name: Some(name()) }
}

/// Returns a sheet whose frame starts at 0 each way.
pub fn sheet_of(right: f64, bottom: f64, features: impl IntoIterator<Item = Feature>) -> Sheet {
    let frame = Bounds { left: 0.0, top: 0.0, right, bottom };
    Sheet::with_defaults(frame, features.into_iter().collect(), vec![])
}

pub fn with_leaders(sheet: Sheet, longest: f64, least_importance: i64) -> Sheet {
    Sheet { leaders: Some(Leaders { longest, least_importance }), ..sheet }
}

/// Labels a sheet whose pins mustn't clash.
#[track_caller]
pub fn finished(sheet: &Sheet) -> Layout {
    match place_labels(sheet).unwrap() {
        Outcome::Finished(layout) => layout,
        Outcome::Draft { clashes, .. } => panic!("expected a finished map, and got {clashes:?}"),
    }
}

pub fn layout(outcome: Outcome) -> Layout {
    let (Outcome::Finished(layout) | Outcome::Draft { layout, .. }) = outcome;
    layout
}

pub fn fates(outcome: Outcome) -> Vec<Fate> {
    layout(outcome).fates
}
