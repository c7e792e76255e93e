//! Audits the layouts of invented ranges, and of random maps that are far more crowded.
mod audit;
mod samples;

use audit::audit;
use mapmaker::range::{Dice, Range};
use samples::{fates, layout, sheet_of, with_leaders};
use std::cmp::Ordering;
use std::collections::BTreeMap;
use stet_hikelabels::*;

/// A square map with `count` features, each of which has about `room` square units.
fn jumble(seed: u64, count: usize, room: f64) -> Sheet {
    let dice = &mut Dice(seed);
    let side = (count as f64 * room).sqrt();
    let mut sheet = sheet_of(side, side, (0..count).map(|at| any_feature(dice, side, at)));
    let mut area = || {
        let middle = anywhere(dice, side);
        Area { outline: (0..5).map(|_| near(dice, middle, 40.0)).collect() }
    };
    sheet.keep_clear = (0..count / 40).map(|_| area()).collect();
    (sheet.gap, sheet.spacing) = (dice.between(0.5, 4.0), dice.between(0.01, 12.0));
    sheet.seed = seed as i64;
    sheet
}

fn any_feature(dice: &mut Dice, side: f64, at: usize) -> Feature {
    let start = anywhere(dice, side);
    let shape = if at % 5 == 0 {
        Shape::Trail(Trail { points: walk(dice, start, 40), width: dice.between(0.0, 3.0) })
    } else {
        Shape::Peak(Peak { at: start, radius: dice.between(0.0, 5.0) })
    };
    let pin = Pose { center: near(dice, start, 30.0), angle: dice.between(-4.0, 4.0) };
    let name = Name {
        width: dice.between(15.0, 90.0),
        height: dice.between(6.0, 16.0),
        importance: dice.between(0.0, 4.0) as i64,
        pin: (at % 11 == 3).then_some(pin),
    };
    Feature { shape, name: (at % 13 != 7).then_some(name) }
}

fn walk(dice: &mut Dice, start: Point, steps: usize) -> Vec<Point> {
    let (mut heading, bendiness) = (dice.between(0.0, 7.0), dice.between(0.0, 0.9));
    let next = |from: &Point| {
        heading += dice.between(-bendiness, bendiness);
        Some(Point { x: from.x + 4.0 * heading.cos(), y: from.y + 4.0 * heading.sin() })
    };
    std::iter::successors(Some(start), next).take(steps).collect()
}

/// A jumble with trails of all kinds: long, short, with no line at all, or with sharp turns.
fn tangle(seed: u64) -> Sheet {
    let mut sheet = jumble(seed, 40, 4000.0);
    let dice = &mut Dice(!seed);
    for at in (0..40).step_by(3) {
        let start = anywhere(dice, 400.0);
        let points = match (seed as usize + at) % 5 {
            0 => walk(dice, start, 200),
            1 => walk(dice, start, at),
            2 => (0..at % 4).map(|_| near(dice, start, 300.0)).collect(),
            _ => switchbacks(dice, start),
        };
        sheet.features[at].shape = Shape::Trail(Trail { points, width: dice.between(0.0, 6.0) });
    }
    sheet
}

fn switchbacks(dice: &mut Dice, start: Point) -> Vec<Point> {
    let (width, climb) = (dice.between(5.0, 60.0), dice.between(3.0, 15.0));
    let corner = |at: u32| {
        let (x, y) = (start.x + width * f64::from(at % 2), start.y + climb * f64::from(at));
        near(dice, Point { x, y }, 4.0)
    };
    (0..8).map(corner).collect()
}

fn anywhere(dice: &mut Dice, side: f64) -> Point {
    near(dice, Point { x: side / 2.0, y: side / 2.0 }, side / 2.0 + 10.0)
}

fn near(dice: &mut Dice, to: Point, reach: f64) -> Point {
    Point { x: to.x + dice.between(-reach, reach), y: to.y + dice.between(-reach, reach) }
}

fn audit_range(seed: u64) {
    let sheet = Range::invent(seed).sheet();
    audit(&sheet, &place_labels(&sheet).unwrap());
}

#[test]
fn invented_ranges_keep_the_rules() {
    (0..15).for_each(audit_range);
}

#[test]
#[ignore = "slow/hosts.sh runs it"]
fn more_invented_ranges_keep_the_rules() {
    (15..60).for_each(audit_range);
}

#[test]
fn crowded_maps_keep_the_rules_however_long_they_anneal() {
    let (mut placed, mut crowded_out, mut drafts) = (0, 0, 0);
    for seed in 0..120 {
        let mut sheet = jumble(seed, 120, 1500.0 + 30.0 * seed as f64);
        sheet.sweeps = [0, 10, 300][seed as usize % 3];
        let outcome = place_labels(&sheet).unwrap();
        audit(&sheet, &outcome);

        drafts += usize::from(matches!(outcome, Outcome::Draft { .. }));
        for fate in fates(outcome) {
            placed += usize::from(matches!(fate, Fate::Placed(_)));
            crowded_out += usize::from(matches!(fate, Fate::LeftOut(Reason::CrowdedOut(_))));
        }
    }

    // An audit of empty maps would pass too.
    assert!(placed > 6000 && crowded_out > 500 && (20..100).contains(&drafts));
}

#[test]
fn crowded_maps_keep_the_rules_with_leaders() {
    let (mut leaders, mut crowded_out, mut blocked) = (0, 0, 0);
    for seed in 0..72 {
        let least = seed as i64 % 4;
        let sheet =
            if seed % 2 == 0 { tangle(seed) } else { jumble(seed, 80, 30.0 * (30 + seed) as f64) };
        let mut sheet = with_leaders(sheet, [20.0, 60.0, 1e12][seed as usize % 3], least);
        sheet.sweeps = [0, 10, 300][seed as usize / 3 % 3];
        if seed % 5 == 0 {
            sheet.spacing = 0.0;
        }
        let outcome = place_labels(&sheet).unwrap();
        audit(&sheet, &outcome);

        for (Feature { shape, name }, fate) in sheet.features.iter().zip(fates(outcome)) {
            if matches!((shape, name), (Shape::Peak(_), Some(name)) if name.importance >= least) {
                match fate {
                    Fate::WithLeader { .. } => leaders += 1,
                    Fate::LeftOut(Reason::CrowdedOut(_)) => crowded_out += 1,
                    Fate::LeftOut(Reason::NoSpot(Lack::Blocked(_))) => blocked += 1,
                    _ => {}
                }
            }
        }
    }

    assert!(
        leaders > 100 && crowded_out > 100 && blocked > 100,
        "{leaders} {crowded_out} {blocked}"
    );
}

fn audit_screens(maps: u64) {
    let mut counts = [0; 4];
    for seed in 0..maps {
        let mut sheet = if seed % 2 == 0 { tangle(seed) } else { jumble(seed, 60, 2000.0) };
        if seed % 3 != 0 {
            sheet = with_leaders(sheet, [30.0, 1e12][seed as usize % 3 - 1], 2);
        }
        sheet.pixel = Some([0.1, 1.0, 2.5, 6.0, 15.0, 70.0, 1e12][seed as usize % 7]);
        (sheet.frame.left, sheet.frame.top) = (0.4, -3.3);
        let outcome = place_labels(&sheet).unwrap();
        audit(&sheet, &outcome);

        for (feature, fate) in sheet.features.iter().zip(fates(outcome)) {
            match fate {
                _ if matches!(feature.shape, Shape::Trail(_)) => {}
                Fate::Placed(_) => counts[0] += 1,
                Fate::WithLeader { .. } => counts[1] += 1,
                Fate::LeftOut(Reason::CrowdedOut(_)) => counts[2] += 1,
                Fate::LeftOut(Reason::NoSpot(Lack::Blocked(_))) => counts[3] += 1,
                _ => {}
            }
        }
    }

    assert!(counts.iter().all(|&count| count > maps), "{counts:?}");
}

#[test]
fn crowded_maps_keep_the_rules_on_fine_and_coarse_screens() {
    audit_screens(14);
}

#[test]
#[ignore = "slow/hosts.sh runs it"]
fn many_more_screens_keep_the_rules() {
    audit_screens(210);
}

#[test]
fn the_reason_that_a_name_has_no_spot_is_true() {
    let mut counts = [0; 5];
    for seed in 0..400 {
        let mut sheet = tangle(seed);
        sheet.sweeps = 10;
        let outcome = place_labels(&sheet).unwrap();
        audit(&sheet, &outcome);

        for (feature, fate) in sheet.features.iter().zip(fates(outcome)) {
            let Fate::LeftOut(Reason::NoSpot(lack)) = fate else { continue };
            counts[match (lack, &feature.shape) {
                (Lack::OffTheMap, _) => 0,
                (Lack::TooShort, _) => 1,
                (Lack::TooWinding, _) => 2,
                (Lack::Blocked(_), Shape::Trail(_)) => 3,
                (Lack::Blocked(_), Shape::Peak(_)) => 4,
            }] += 1;
        }
    }

    assert!(counts.iter().all(|&count| count > 200), "{counts:?}");
}

/// These are the slowest audits, so they run side by side.
#[test]
fn the_reasons_on_a_zoomed_out_map_are_true() {
    std::thread::scope(|threads| {
        for seed in 0..4 {
            let mut sheet = jumble(seed, 150, 60.0);
            sheet.pixel = (seed % 2 == 0).then_some(1.0);
            if seed >= 2 {
                sheet = with_leaders(sheet, 60.0, 0);
            }
            threads.spawn(move || audit(&sheet, &place_labels(&sheet).unwrap()));
        }
    });
}

#[test]
fn maps_of_loop_trails_keep_the_rules() {
    let mut named = 0;
    for seed in 0..60 {
        let mut sheet = Sheet { sweeps: 10, ..tangle(seed) };
        for Feature { shape, .. } in &mut sheet.features {
            if let Shape::Trail(Trail { points, .. }) = shape {
                points.extend(points.first().copied());
            }
        }
        let outcome = place_labels(&sheet).unwrap();
        audit(&sheet, &outcome);

        for (Feature { shape, .. }, fate) in sheet.features.iter().zip(fates(outcome)) {
            named += usize::from(matches!((shape, fate), (Shape::Trail(_), Fate::Placed(_))));
        }
    }

    assert!(named > 100, "{named}");
}

/// Pins each name that the library places, up to `reach` from that place.
fn pin_near_their_places(sheet: &mut Sheet, dice: &mut Dice, reach: f64) {
    for (fate, feature) in fates(place_labels(sheet).unwrap()).iter().zip(&mut sheet.features) {
        if let (Fate::Placed(pose), Some(name)) = (fate, &mut feature.name) {
            name.pin = Some(Pose { center: near(dice, pose.center, reach), angle: pose.angle });
        }
    }
}

#[test]
fn pins_that_were_nudged_get_just_the_warnings_that_are_due() {
    let (mut counts, mut unwarned) = ([0; 4], 0);
    for seed in 0..60 {
        let mut sheet = jumble(seed, 120, 2500.0);
        sheet.sweeps = 0;
        pin_near_their_places(&mut sheet, &mut Dice(seed), [1.0, 4.0, 15.0][seed as usize % 3]);
        let outcome = place_labels(&sheet).unwrap();
        audit(&sheet, &outcome);

        let Layout { fates, warnings } = layout(outcome);
        for warning in &warnings {
            counts[match warning.obstacle {
                Obstacle::Edge => 0,
                Obstacle::ClearArea(_) => 1,
                Obstacle::Neighbor(_) => 2,
                Obstacle::OwnFeature => 3,
            }] += 1;
        }
        let pins = (0..fates.len()).filter(|&at| matches!(fates[at], Fate::Pinned(_)));
        unwarned += pins.filter(|&at| warnings.iter().all(|it| it.feature != at)).count();
    }

    assert!(counts.iter().all(|&count| count > 50) && unwarned > 1000, "{counts:?} {unwarned}");
}

fn without_names_below(least: i64, sheet: &Sheet) -> Sheet {
    let mut sheet = sheet.clone();
    for Feature { name, .. } in &mut sheet.features {
        name.take_if(|name| name.importance < least && name.pin.is_none());
    }
    sheet
}

/// For each rank of a sheet's unpinned names, from the highest down, returns how many are shown, and
/// how many of those have no leader. Names do better if this is greater.
fn standing(sheet: &Sheet, fates: &[Fate]) -> Vec<(usize, usize)> {
    let mut counts = BTreeMap::<_, (usize, usize)>::new();
    for (Feature { shape, name }, fate) in sheet.features.iter().zip(fates) {
        let Some(Name { importance, pin: None, .. }) = name else { continue };
        let rank = (*importance, matches!(shape, Shape::Peak(_)));
        let (shown, beside) = counts.entry(rank).or_default();
        *shown += usize::from(matches!(fate, Fate::Placed(_) | Fate::WithLeader { .. }));
        *beside += usize::from(matches!(fate, Fate::Placed(_)));
    }
    counts.into_values().rev().collect()
}

/// For each of these importances, says how the names of at least that do with the lesser names on
/// the map, compared with how they do without them.
fn effects_of_names_below(importances: [i64; 3], sheet: &Sheet) -> [Ordering; 3] {
    let with_lesser = fates(place_labels(sheet).unwrap());
    importances.map(|least| {
        let greater = without_names_below(least, sheet);
        let without_lesser = fates(place_labels(&greater).unwrap());
        standing(&greater, &with_lesser).cmp(&standing(&greater, &without_lesser))
    })
}

const NO_EFFECTS: [Ordering; 3] = [Ordering::Equal; 3];

#[test]
fn lesser_names_change_no_count_of_greater_ones() {
    for seed in 0..40 {
        let sheet = jumble(seed, 150, 1800.0);
        assert_eq!(effects_of_names_below([1, 2, 3], &sheet), NO_EFFECTS, "seed {seed}");
    }
}

#[test]
#[ignore = "slow/hosts.sh runs it"]
fn lesser_names_change_no_count_of_greater_ones_on_a_screen() {
    for seed in 0..40 {
        let pixel = Some([1.0, 5.0][seed as usize % 2]);
        let sheet = Sheet { pixel, ..jumble(seed, 150, 1800.0) };
        assert_eq!(effects_of_names_below([1, 2, 3], &sheet), NO_EFFECTS, "seed {seed}");
    }
}

/// Greater names never do worse, but they may gain by luck while lesser ones are cooled.
#[test]
fn lesser_names_seldom_change_a_count_of_greater_ones_when_every_peak_may_have_a_leader() {
    let has_effects = |&seed: &u64| {
        let sheet = with_leaders(jumble(seed, 100, 1800.0), 60.0, 0);
        effects_of_names_below([1, 2, 3], &sheet) != NO_EFFECTS
    };
    let seeds: Vec<_> = (0..40).filter(has_effects).collect();
    assert!(seeds.len() <= 4, "the counts differ for the seeds {seeds:?}");
}

fn assert_lesser_names_cost_nothing(seed: u64) {
    let mut sheet = with_leaders(jumble(seed, 100, 1800.0), 60.0, seed as i64 % 2);
    sheet.sweeps = [300, 10, 0][seed as usize % 3];
    sheet.pixel = (seed % 5 == 0).then_some(1.0);

    // On half of the maps, each name has an importance of its own.
    let mut importances = [1, 2, 3];
    if seed % 4 >= 2 {
        importances = [5, 30, 60];
        for (at, Feature { name, .. }) in sheet.features.iter_mut().enumerate() {
            name.iter_mut().for_each(|name| name.importance = at as i64);
        }
    }

    for (least, effect) in importances.iter().zip(effects_of_names_below(importances, &sheet)) {
        assert!(effect.is_ge(), "seed {seed}: the names below {least} make the rest do worse");
    }
}

#[test]
fn greater_names_never_do_worse_for_lesser_ones() {
    (0..24).for_each(assert_lesser_names_cost_nothing);
}

#[test]
#[ignore = "slow/hosts.sh runs it"]
fn greater_names_never_do_worse_for_lesser_ones_on_hundreds_of_maps() {
    (24..400).for_each(assert_lesser_names_cost_nothing);
}

#[test]
fn a_map_of_ten_thousand_features_is_labeled() {
    let fates = fates(place_labels(&jumble(1, 10_000, 2500.0)).unwrap());
    assert!(fates.iter().filter(|fate| matches!(fate, Fate::Placed(_))).count() > 5000);
}

#[test]
fn a_recorded_track_of_half_a_million_points_is_named() {
    let dice = &mut Dice(1);
    let fix = |at: u32| {
        let x = f64::from(at) / 250.0;
        near(dice, Point { x, y: 1000.0 + 200.0 * (x / 150.0).sin() }, 0.5)
    };
    let shape = Shape::Trail(Trail { points: (0..500_000).map(fix).collect(), width: 2.0 });
    let name = Some(Name::with_defaults(90.0, 12.0, 1));
    let sheet = sheet_of(2000.0, 2000.0, [Feature { shape, name }]);
    let outcome = place_labels(&sheet).unwrap();
    audit(&sheet, &outcome);
    assert!(matches!(fates(outcome)[..], [Fate::Placed(_)]));
}
