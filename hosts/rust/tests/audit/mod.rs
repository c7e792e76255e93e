//! Checks a layout against the rules in NOTES.md, by brute force and with geometry of its own.
mod geometry;
mod obstacles;
mod places;

use geometry::*;
use obstacles::*;
use places::*;
use std::collections::BTreeSet;
use stet_hikelabels::*;

/// The two geometries round differently.
const SLACK: f64 = 1e-6;

pub fn audit(sheet: &Sheet, outcome: &Outcome) {
    let (layout, clashes) = match outcome {
        Outcome::Finished(layout) => (layout, &[][..]),
        Outcome::Draft { clashes, .. } if clashes.is_empty() => panic!("a draft with no clash"),
        Outcome::Draft { layout, clashes } => (layout, &clashes[..]),
    };
    assert_eq!(layout.fates.len(), sheet.features.len());

    let mut labels = vec![];
    for (feature, fate) in layout.fates.iter().enumerate() {
        match (&sheet.features[feature].name, fate) {
            (None, Fate::Unnamed) => {}
            (Some(name), Fate::Pinned(pose)) if name.pin == Some(*pose) => {
                labels.push(label(feature, name, *pose))
            }
            (Some(name), Fate::Placed(pose)) if name.pin.is_none() => {
                labels.push(label(feature, name, *pose))
            }
            (Some(name), Fate::LeftOut(reason)) if name.pin.is_none() => match reason {
                Reason::NoSpot(lack) => check_lack(sheet, feature, name, lack),
                Reason::CrowdedOut(winners) => check_winners(sheet, layout, name, winners),
            },
            wrong => panic!("feature {feature} has the wrong fate: {wrong:?}"),
        }
    }

    assert_eq!(overlapping_pins(sheet, &labels), clashes);
    check_warnings(sheet, &labels, &layout.warnings);
    for label in labels.iter().filter(|label| label.name.pin.is_none()) {
        check_clear(sheet, label);
        check_unmistakable(sheet, label);
    }
}

/// A name has no spot only for the reason that's given. If it's blocked, then so is each of its
/// places, and the list has just what's in their way.
fn check_lack(sheet: &Sheet, feature: usize, name: &Name, lack: &Lack) {
    let shape = &sheet.features[feature].shape;
    if let (Lack::TooWinding, Shape::Trail(trail)) = (lack, shape) {
        assert!(!is_gentle_from_a_corner(sheet.frame, trail, name), "{feature} isn't too winding");
    }

    let due = match places(sheet, shape, name) {
        Err(lack) => lack,
        Ok(groups) => {
            let mut in_the_way = BTreeSet::new();
            for place in groups.concat() {
                let found = obstacles_at(sheet, feature, name, place);
                assert!(!found.is_empty(), "{feature} had room at {:?}", place.pose);
                in_the_way.extend(found);
            }
            Lack::Blocked(in_the_way.into_iter().collect())
        }
    };

    let mut given = lack.clone();
    if let Lack::Blocked(obstacles) = &mut given {
        obstacles.sort();
    }
    assert_eq!(given, due, "{feature}");
}

/// A place that's otherwise clear needs more room if its trail bends away.
fn obstacles_at(sheet: &Sheet, feature: usize, name: &Name, place: Place) -> BTreeSet<Obstacle> {
    let label = label(feature, name, place.pose);
    let found = obstacles(sheet, &label, sheet.gap);
    if found.is_empty() {
        rivals_within(sheet, &label, 2.0 * sheet.gap + place.sway)
    } else {
        found
    }
}

fn check_winners(sheet: &Sheet, layout: &Layout, name: &Name, winners: &[usize]) {
    assert!(!winners.is_empty());
    for &winner in winners {
        let importance = sheet.features[winner].name.as_ref().unwrap().importance;
        match layout.fates[winner] {
            Fate::Pinned(_) => {}
            Fate::Placed(_) => assert!(importance >= name.importance, "{winner} is lesser"),
            _ => panic!("{winner} is blamed, but isn't on the map"),
        }
    }
}

/// Also checks that every other two labels have the sheet's spacing between them.
fn overlapping_pins(sheet: &Sheet, labels: &[Label]) -> Vec<Clash> {
    let mut clashes = vec![];
    for (at, a) in labels.iter().enumerate() {
        for b in &labels[at + 1..] {
            let room = polygon_distance(&a.corners, &b.corners);
            if a.name.pin.is_none() || b.name.pin.is_none() {
                assert!(
                    room > (sheet.spacing - SLACK).max(0.0),
                    "{} meets {}",
                    a.feature,
                    b.feature
                );
            } else if room == 0.0 {
                clashes.push(Clash { first: a.feature, second: b.feature });
            }
        }
    }
    clashes
}

/// She's warned once of each thing that's wrong with a pin, and of nothing else.
fn check_warnings(sheet: &Sheet, labels: &[Label], warnings: &[Warning]) {
    let mut due = vec![];
    for pin in labels.iter().filter(|label| label.name.pin.is_some()) {
        let own_distance = ink_distance(&pin.corners, &sheet.features[pin.feature].shape);
        for obstacle in obstacles(sheet, pin, own_distance.max(sheet.gap)) {
            due.push(Warning { feature: pin.feature, obstacle });
        }
    }

    let mut given = warnings.to_vec();
    given.sort();
    assert_eq!(given, due);
}

fn check_clear(sheet: &Sheet, label: &Label) {
    let Bounds { left, top, right, bottom } = sheet.frame;
    for Point { x, y } in label.corners {
        assert!(x.clamp(left, right) == x && y.clamp(top, bottom) == y, "{}", label.feature);
    }
    for area in &sheet.keep_clear {
        assert!(polygon_distance(&label.corners, &area.outline) > 0.0, "{}", label.feature);
    }
    assert!(label.pose.angle.abs() <= std::f64::consts::FRAC_PI_2, "{}", label.feature);
}

fn check_unmistakable(sheet: &Sheet, label: &Label) {
    let own = &sheet.features[label.feature].shape;
    let own_distance = ink_distance(&label.corners, own);
    assert!((sheet.gap / 2.0..sheet.gap + SLACK).contains(&own_distance), "{}", label.feature);

    if let Shape::Peak(_) = own {
        let share = share_along_trails(sheet, label, sheet.gap);
        assert!(share <= 0.5 + SLACK, "{} lies along a trail", label.feature);
    }

    for (other, Feature { shape, .. }) in sheet.features.iter().enumerate() {
        if other != label.feature && !matches!((own, shape), (Shape::Peak(_), Shape::Trail(_))) {
            let needed = 2.0 * sheet.gap + label.name.height / 2.0 - SLACK;
            assert!(
                ink_distance(&label.corners, shape) > needed,
                "{} is by {other}",
                label.feature
            );
        }
    }
}
