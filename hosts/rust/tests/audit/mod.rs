//! Checks a layout against the rules in NOTES.md, by brute force and with geometry of its own.
mod geometry;

use geometry::*;
use stet_hikelabels::*;

/// The two geometries round differently.
const SLACK: f64 = 1e-6;

pub fn audit(sheet: &Sheet, outcome: &Outcome) {
    let (layout, clashes) = match outcome {
        Outcome::Finished(layout) => (layout, &[][..]),
        Outcome::Draft { clashes, .. } if clashes.is_empty() => panic!("a draft with no clash"),
        Outcome::Draft { layout, clashes } => (layout, &clashes[..]),
    };
    assert_eq!(layout.fates.len(), sheet.features.len());

    let mut labels = vec![];
    for (feature, fate) in layout.fates.iter().enumerate() {
        match (&sheet.features[feature].name, fate) {
            (None, Fate::Unnamed) => {}
            (Some(name), Fate::Pinned(pose)) if name.pin == Some(*pose) => {
                labels.push(label(feature, name, *pose))
            }
            (Some(name), Fate::Placed(pose)) if name.pin.is_none() => {
                labels.push(label(feature, name, *pose))
            }
            (Some(name), Fate::LeftOut(reason)) if name.pin.is_none() => {
                check_reason(sheet, layout, name, reason)
            }
            wrong => panic!("feature {feature} has the wrong fate: {wrong:?}"),
        }
    }

    assert_eq!(overlapping_pins(sheet, &labels), clashes);
    for label in labels.iter().filter(|label| label.name.pin.is_none()) {
        check_clear(sheet, label);
        check_unmistakable(sheet, label);
    }
}

fn check_reason(sheet: &Sheet, layout: &Layout, name: &Name, reason: &Reason) {
    if let Reason::NoSpot(Lack::Blocked(obstacles)) = reason {
        assert!(!obstacles.is_empty());
    }
    let Reason::CrowdedOut(winners) = reason else { return };
    assert!(!winners.is_empty());
    for &winner in winners {
        let importance = sheet.features[winner].name.as_ref().unwrap().importance;
        match layout.fates[winner] {
            Fate::Pinned(_) => {}
            Fate::Placed(_) => assert!(importance >= name.importance, "{winner} is lesser"),
            _ => panic!("{winner} is blamed, but isn't on the map"),
        }
    }
}

/// Also checks that every other two labels have the sheet's spacing between them.
fn overlapping_pins(sheet: &Sheet, labels: &[Label]) -> Vec<Clash> {
    let mut clashes = vec![];
    for (at, a) in labels.iter().enumerate() {
        for b in &labels[at + 1..] {
            let room = polygon_distance(&a.corners, &b.corners);
            if a.name.pin.is_none() || b.name.pin.is_none() {
                assert!(
                    room > (sheet.spacing - SLACK).max(0.0),
                    "{} meets {}",
                    a.feature,
                    b.feature
                );
            } else if room == 0.0 {
                clashes.push(Clash { first: a.feature, second: b.feature });
            }
        }
    }
    clashes
}

fn check_clear(sheet: &Sheet, label: &Label) {
    let Bounds { left, top, right, bottom } = sheet.frame;
    for Point { x, y } in label.corners {
        assert!(x.clamp(left, right) == x && y.clamp(top, bottom) == y, "{}", label.feature);
    }
    for area in &sheet.keep_clear {
        assert!(polygon_distance(&label.corners, &area.outline) > 0.0, "{}", label.feature);
    }
    assert!(label.pose.angle.abs() <= std::f64::consts::FRAC_PI_2, "{}", label.feature);
}

fn check_unmistakable(sheet: &Sheet, label: &Label) {
    let own = &sheet.features[label.feature].shape;
    let own_distance = ink_distance(&label.corners, own);
    assert!((sheet.gap / 2.0..sheet.gap + SLACK).contains(&own_distance), "{}", label.feature);

    for (other, Feature { shape, .. }) in sheet.features.iter().enumerate() {
        if let (Shape::Peak(_), Shape::Trail(trail)) = (own, shape) {
            let share = share_along(label, trail, sheet.gap);
            assert!(share < 0.55, "{} lies along {other}", label.feature);
        } else if other != label.feature {
            let needed = 2.0 * sheet.gap + label.name.height / 2.0 - SLACK;
            assert!(
                ink_distance(&label.corners, shape) > needed,
                "{} is by {other}",
                label.feature
            );
        }
    }
}

/// Samples the share of a level label's width that has the trail through it, or within `gap`.
fn share_along(label: &Label, trail: &Trail, gap: f64) -> f64 {
    let [top_left, _, bottom_right, _] = label.corners;
    let near: Vec<Segment> = (trail.points.windows(2).map(|pair| (pair[0], pair[1])))
        .filter(|&segment| segment_distance(&label.corners, segment) <= gap + trail.width / 2.0)
        .collect();
    let is_flanked = |step: &u32| {
        let x = top_left.x + label.name.width * (f64::from(*step) + 0.5) / 200.0;
        let column = (Point { x, y: top_left.y - gap }, Point { x, y: bottom_right.y + gap });
        near.iter().any(|&segment| cross(column, segment))
    };
    (0..200).filter(is_flanked).count() as f64 / 200.0
}
