//! Works out where a name may go with a leader, and checks each leader that's given.
use super::{geometry::*, obstacles::*, places::*, reasons::takers_of, SLACK};
use std::{
    collections::{BTreeMap, BTreeSet},
    f64::consts::TAU,
};
use stet_hikelabels::*;

/// Returns the summit and the longest leader of a name that may have one.
pub fn allowance<'a>(sheet: &'a Sheet, feature: usize, name: &Name) -> Option<(&'a Peak, f64)> {
    let (asked, Shape::Peak(peak)) = (sheet.leaders?, &sheet.features[feature].shape) else {
        return None;
    };
    let earns_one = name.pin.is_none() && name.importance >= asked.least_importance;
    (earns_one && is_inside(sheet.frame, peak.at)).then_some((peak, asked.longest))
}

/// Returns the clear places that each direction offers, and the blocked ones on the way to those.
pub fn leader_places(sheet: &Sheet, feature: usize, name: &Name) -> Vec<Place> {
    let Some((peak, longest)) = allowance(sheet, feature, name) else { return vec![] };
    let step = |length: &f64| Some(length + (name.height / 4.0).max(length / 16.0));
    let lengths = std::iter::successors(Some(sheet.gap), step).skip(1);
    let lengths: Vec<_> = lengths.take_while(|&length| length <= longest).collect();

    // A pixel that several places share is listed once, with the shortest length that tries it.
    let mut found = BTreeMap::new();
    let mut is_clear = |length: f64, place: Place| {
        let key = [place.pose.center.x, place.pose.center.y].map(|it| (it / SLACK).round() as i128);
        let judge = || (length, place, obstacles_at(sheet, feature, name, place).is_empty());
        let (first_length, _, verdict) = found.entry(key).or_insert_with(judge);
        *first_length = length.min(*first_length);
        *verdict
    };
    for direction in 0..32 {
        let (sin, cos) = (TAU * f64::from(direction) / 32.0).sin_cos();
        let out = |far: f64| Point { x: peak.at.x + cos * far, y: peak.at.y + sin * far };
        let down = if direction % 16 == 0 { 0.0 } else { sin.signum() / 2.0 };
        let side = 4 * cos.signum() as i32;
        for eighth in if direction % 16 == 8 { -3..=3 } else { side..=side } {
            let (mut offered, mut shortest) = (Vec::<f64>::new(), f64::INFINITY);
            for &length in &lengths {
                if offered.last().is_some_and(|last| length <= last + 1.9 * name.height) {
                    continue;
                }
                let leader = Leader { start: out(peak.radius), end: out(peak.radius + length) };
                let x = leader.end.x + name.width * f64::from(eighth) / 8.0;
                let center = Point { x, y: leader.end.y + name.height * down };
                let meant = Pose { center, angle: 0.0 };

                let (mut is_served, mut is_cut_off) = (false, false);
                for pose in lined_up(sheet, name, meant) {
                    let leader = if pose == meant { leader } else { leader_to(peak, name, pose) };
                    let actual = distance(leader.start, leader.end);
                    let is_wanted = !(is_served || is_cut_off) || actual < shortest;
                    is_cut_off |= is_wanted && actual > longest;
                    if is_wanted && sheet.gap < actual && actual <= longest {
                        let place = Place { pose, sway: 0.0, leader: Some(leader) };
                        if is_clear(length, place) {
                            (is_served, shortest) = (true, shortest.min(actual));
                        }
                    }
                }

                if is_served {
                    offered.push(length);
                } else {
                    let corners = label(feature, name, meant).corners;
                    is_cut_off |= !corners.iter().all(|&it| is_inside(sheet.frame, it))
                        || !across(sheet, feature, leader).is_empty();
                }
                if is_cut_off || offered.len() == 3 {
                    break;
                }
            }
        }
    }

    let mut clear_lengths: Vec<_> = found.values().filter(|it| it.2).map(|it| it.0).collect();
    clear_lengths.sort_by(f64::total_cmp);
    let twelfth = *clear_lengths.get(11).unwrap_or(&f64::INFINITY);
    let farthest = twelfth.max(sheet.gap + 6.1 * name.height);
    found.into_values().filter(|it| it.0 <= farthest).map(|(_, place, _)| place).collect()
}

/// Returns the shortest line from a summit's symbol to a level name.
fn leader_to(peak: &Peak, name: &Name, pose: Pose) -> Leader {
    let [first, _, last, _] = label(0, name, pose).corners;
    let end = Point { x: peak.at.x.clamp(first.x, last.x), y: peak.at.y.clamp(first.y, last.y) };
    Leader { start: between(peak.at, end, peak.radius / distance(peak.at, end)), end }
}

/// Returns the summits and areas that a leader can't pass.
fn across(sheet: &Sheet, feature: usize, Leader { start, end }: Leader) -> BTreeSet<Obstacle> {
    let Shape::Peak(own) = &sheet.features[feature].shape else { panic!("{feature} is a trail") };
    let summits = (0..sheet.features.len()).filter(|&other| {
        matches!(&sheet.features[other].shape, Shape::Peak(peak) if other != feature
            && point_distance(peak.at, (own.at, end)) - peak.radius <= sheet.gap)
    });
    let areas = (0..sheet.keep_clear.len())
        .filter(|&at| segment_distance(&sheet.keep_clear[at].outline, (start, end)) == 0.0);
    summits.map(Obstacle::Neighbor).chain(areas.map(Obstacle::ClearArea)).collect()
}

/// Returns what's in a leader's way, and the summits that are too near its name.
pub fn leader_obstacles(sheet: &Sheet, label: &Label, leader: Leader) -> BTreeSet<Obstacle> {
    let mut found = across(sheet, label.feature, leader);
    found.extend(rivals_within(sheet, label, 2.0 * sheet.gap + label.name.height));

    let (mut trails, mut spans) = (vec![], vec![]);
    for (at, Feature { shape, .. }) in sheet.features.iter().enumerate() {
        let Shape::Trail(Trail { points, width }) = shape else { continue };
        for span in segments(points).filter_map(|it| span_near(leader, it, sheet.gap + width / 2.0))
        {
            trails.push(Obstacle::Neighbor(at));
            spans.push(span);
        }
    }

    // Between two of these cuts, either all of the leader is near a trail or none of it is.
    let mut cuts: Vec<_> = spans.iter().flat_map(|&(from, to)| [from, to]).collect();
    cuts.sort_by(f64::total_cmp);
    let is_near = |cut: &&[f64]| spans.iter().any(|&(from, to)| from <= cut[0] && cut[1] <= to);
    if cuts.windows(2).filter(is_near).map(|cut| cut[1] - cut[0]).sum::<f64>() > 0.5 {
        found.extend(trails);
    }
    found
}

/// Finds by searching the part of a leader, from 0 to 1, that's within `reach` of a segment.
fn span_near(Leader { start, end }: Leader, segment: Segment, reach: f64) -> Option<(f64, f64)> {
    let is_aside = |of: fn(Point) -> f64| {
        let (a, b, c, d) = (of(start), of(end), of(segment.0), of(segment.1));
        a.min(b) - c.max(d) > reach || c.min(d) - a.max(b) > reach
    };
    if is_aside(|it| it.x) || is_aside(|it| it.y) || line_distance((start, end), segment) > reach {
        return None;
    }

    let away = |share: f64| point_distance(between(start, end, share), segment);
    let (mut low, mut high) = (0.0, 1.0);
    while away(low) > reach && high - low > 1e-12 {
        let (a, b) = (low + (high - low) / 3.0, high - (high - low) / 3.0);
        (low, high) = if away(a) < away(b) { (low, b) } else { (a, high) };
    }
    let edge = |toward: Point| {
        let holds = |point: Point| point_distance(point, segment) <= reach;
        distance(start, boundary(between(start, end, low), toward, holds)) / distance(start, end)
    };
    Some((edge(start), edge(end)))
}

/// A leader runs the right way, touches nothing, and is there because its name has no other place.
pub fn check_leader(sheet: &Sheet, labels: &[Label], label: &Label, leader: Leader) {
    let Label { feature, name, .. } = *label;
    let (peak, longest) = allowance(sheet, feature, name).expect("it may not have a leader");
    let length = distance(leader.start, leader.end);
    assert!(sheet.gap < length && length <= longest && label.pose.angle == 0.0, "{feature}");

    // It starts on the symbol's edge, and takes the shortest way from there to the box.
    let nearest = segment_distance(&label.corners, (peak.at, peak.at));
    assert!((distance(peak.at, leader.start) - peak.radius).abs() < SLACK, "{feature}");
    assert!((peak.radius + length - nearest).abs() < SLACK, "{feature}");
    assert!(segment_distance(&label.corners, (leader.end, leader.end)) < SLACK, "{feature}");
    assert!(leader_obstacles(sheet, label, leader).is_empty(), "{feature}");

    for place in places_beside(sheet, feature, name).unwrap().concat() {
        if obstacles_at(sheet, feature, name, place).is_empty() {
            let takers = takers_of(sheet, labels, feature, name, place);
            assert!(!takers.is_empty(), "{feature} had room at {:?}", place.pose);
        }
    }
}
