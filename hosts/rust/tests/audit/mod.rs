//! Checks a layout against the rules in NOTES.md, by brute force and with geometry of its own.
mod geometry;
mod leaders;
mod obstacles;
mod places;
mod reasons;

use geometry::*;
use leaders::*;
use obstacles::*;
use places::*;
use reasons::*;
use stet_hikelabels::*;

/// The two geometries round differently.
const SLACK: f64 = 1e-6;

pub fn audit(sheet: &Sheet, outcome: &Outcome) {
    let (layout, clashes) = match outcome {
        Outcome::Finished(layout) => (layout, &[][..]),
        Outcome::Draft { clashes, .. } if clashes.is_empty() => panic!("a draft with no clash"),
        Outcome::Draft { layout, clashes } => (layout, &clashes[..]),
    };
    assert_eq!(layout.fates.len(), sheet.features.len());

    let (mut labels, mut left_out) = (vec![], vec![]);
    for (feature, fate) in layout.fates.iter().enumerate() {
        match (&sheet.features[feature].name, fate) {
            (None, Fate::Unnamed) => {}
            (Some(name), Fate::Pinned(pose)) if name.pin == Some(*pose) => {
                labels.push(label(feature, name, *pose))
            }
            (Some(name), Fate::Placed(pose)) if name.pin.is_none() => {
                labels.push(label(feature, name, *pose))
            }
            (Some(name), &Fate::WithLeader { pose, leader }) if name.pin.is_none() => {
                labels.push(Label { leader: Some(leader), ..label(feature, name, pose) })
            }
            (Some(name), Fate::LeftOut(reason)) if name.pin.is_none() => {
                left_out.push((feature, name, reason))
            }
            wrong => panic!("feature {feature} has the wrong fate: {wrong:?}"),
        }
    }

    assert_eq!(overlapping_pins(sheet, &labels), clashes);
    check_warnings(sheet, &labels, &layout.warnings);
    for label in labels.iter().filter(|label| label.name.pin.is_none()) {
        check_clear(sheet, label);
        match label.leader {
            None => check_unmistakable(sheet, label),
            Some(leader) => check_leader(sheet, &labels, label, leader),
        }
        check_place(sheet, &labels, label);
        if let Some(pixel) = pixel_for(sheet, label) {
            check_lined_up(sheet, &labels, label, pixel);
        }
    }
    for (feature, name, reason) in left_out {
        match reason {
            Reason::NoSpot(lack) => check_lack(sheet, feature, name, lack),
            Reason::CrowdedOut(winners) => check_winners(sheet, &labels, feature, name, winners),
        }
    }
}

fn pixel_for(sheet: &Sheet, label: &Label) -> Option<f64> {
    sheet.pixel.filter(|_| is_peak(sheet, label.feature))
}

/// A name starts on a whole pixel. If that's for a usual place, each nearer one is blocked or taken.
fn check_lined_up(sheet: &Sheet, labels: &[Label], placed: &Label, pixel: f64) {
    let Label { feature, name, pose, corners: [corner, ..], .. } = *placed;
    for count in [(corner.x - sheet.frame.left) / pixel, (corner.y - sheet.frame.top) / pixel] {
        assert!((count - count.round()).abs() * pixel < SLACK, "{feature} is blurred");
    }

    let (Shape::Peak(peak), None) = (&sheet.features[feature].shape, placed.leader) else { return };
    let is_free = |&pose: &Pose| {
        let place = Place { pose, sway: 0.0, leader: None };
        let wanted = place.label(feature, name);
        obstacles_at(sheet, feature, name, place).is_empty()
            && labels.iter().all(|it| it.feature == feature || !it.crowds(&wanted, sheet.spacing))
    };
    let passed_over = around(peak, name, sheet.gap).concat().into_iter().filter_map(|place| {
        let poses = lined_up(sheet, name, place.pose);
        let here = poses.iter().position(|it| distance(it.center, pose.center) < SLACK)?;
        Some(poses[..here].iter().any(is_free))
    });
    assert_ne!(passed_over.min(), Some(true), "{feature} had a nearer pixel");
}

/// Also checks that every other two labels have the sheet's spacing between them.
fn overlapping_pins(sheet: &Sheet, labels: &[Label]) -> Vec<Clash> {
    let mut clashes = vec![];
    for (at, a) in labels.iter().enumerate() {
        for b in &labels[at + 1..] {
            let room = polygon_distance(&a.corners, &b.corners);
            if a.name.pin.is_none() || b.name.pin.is_none() {
                assert!(
                    room > (sheet.spacing - SLACK).max(0.0),
                    "{} meets {}",
                    a.feature,
                    b.feature
                );
            } else if room == 0.0 {
                clashes.push(Clash { first: a.feature, second: b.feature });
            }
        }
    }
    clashes
}

/// She's warned once of each thing that's wrong with a pin, and of nothing else.
fn check_warnings(sheet: &Sheet, labels: &[Label], warnings: &[Warning]) {
    let mut due = vec![];
    for pin in labels.iter().filter(|label| label.name.pin.is_some()) {
        let own_distance = ink_distance(&pin.corners, &sheet.features[pin.feature].shape);
        let has_ink = own_distance.is_finite();
        let gap = if has_ink { own_distance.max(sheet.gap) } else { sheet.gap };
        for obstacle in obstacles(sheet, pin, gap) {
            due.push(Warning { feature: pin.feature, obstacle });
        }
    }

    let mut given = warnings.to_vec();
    given.sort();
    assert_eq!(given, due);
}

fn check_clear(sheet: &Sheet, label: &Label) {
    let Bounds { left, top, right, bottom } = sheet.frame;
    for Point { x, y } in label.corners {
        assert!(x.clamp(left, right) == x && y.clamp(top, bottom) == y, "{}", label.feature);
    }
    for area in &sheet.keep_clear {
        assert!(polygon_distance(&label.corners, &area.outline) > 0.0, "{}", label.feature);
    }
    assert!(label.pose.angle.abs() <= std::f64::consts::FRAC_PI_2, "{}", label.feature);
}

/// A placed name is in one of its own places, with the room that it needs there.
fn check_place(sheet: &Sheet, labels: &[Label], placed: &Label) {
    let Label { feature, name, pose, .. } = *placed;
    let is_here = |place: &Place| {
        distance(place.pose.center, pose.center) + (place.pose.angle - pose.angle).abs() < SLACK
    };
    let places = match placed.leader {
        None => places_beside(sheet, feature, name).unwrap().concat(),
        Some(_) => leader_places(sheet, feature, name),
    };
    let place = places.into_iter().find(is_here).unwrap_or_else(|| panic!("{feature} is astray"));
    assert!(obstacles_at(sheet, feature, name, place).is_empty(), "{feature}");
    for other in labels.iter().filter(|other| other.feature != feature) {
        assert!(!placed.crowds(other, sheet.spacing), "{feature} crowds {}", other.feature);
    }
}

fn check_unmistakable(sheet: &Sheet, label: &Label) {
    let own = &sheet.features[label.feature].shape;
    let own_distance = ink_distance(&label.corners, own);
    let farthest = sheet.gap + pixel_for(sheet, label).map_or(0.0, |pixel| pixel.hypot(pixel));
    assert!((sheet.gap / 2.0..farthest + SLACK).contains(&own_distance), "{}", label.feature);

    if let Shape::Peak(_) = own {
        let share = share_along_trails(sheet, label, sheet.gap);
        assert!(share <= 0.5 + SLACK, "{} lies along a trail", label.feature);
    }

    for (other, Feature { shape, .. }) in sheet.features.iter().enumerate() {
        if other != label.feature && !matches!((own, shape), (Shape::Peak(_), Shape::Trail(_))) {
            let needed = 2.0 * own_distance.max(sheet.gap) + label.name.height / 2.0 - SLACK;
            assert!(
                ink_distance(&label.corners, shape) > needed,
                "{} is by {other}",
                label.feature
            );
        }
    }
}
