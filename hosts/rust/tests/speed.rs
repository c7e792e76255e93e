//! Times the maps that could be slow: finely surveyed lines, long lists of neighbors, huge leaders
//! and pixels, zoomed-out maps and ridges. Each test compares the times that two sheets take, so
//! that it doesn't depend on the speed of the machine.
mod samples;

use mapmaker::range::Dice;
use samples::{finished, name, named, sheet_of, summit_at, with_leaders};
use std::f64::consts::TAU;
use std::time::Instant;
use stet_hikelabels::*;

/// A quick call is repeated, or it could finish between two interruptions that a slow one has to
/// sit through.
fn seconds_for(sheet: &Sheet) -> f64 {
    let (start, mut calls) = (Instant::now(), 0.0);
    while calls == 0.0 || start.elapsed().as_millis() < 100 {
        place_labels(sheet).unwrap();
        calls += 1.0;
    }
    start.elapsed().as_secs_f64() / calls
}

/// Times the two in turn and takes the middle of three ratios, since the machine's load changes as
/// other tests start and end.
#[track_caller]
fn assert_at_most(times: f64, slow: &Sheet, fast: &Sheet) {
    let mut ratios = [(); 3].map(|_| seconds_for(slow) / seconds_for(fast));
    ratios.sort_by(f64::total_cmp);
    assert!(ratios[1] <= times, "it took {:.0} times as long", ratios[1]);
}

/// Returns a sheet that's 2,000 by 2,000, with 900 named summits in rows.
fn summits() -> Sheet {
    let summit = |at: u32| {
        let [x, y] = [at % 30, at / 30].map(|place| 40.0 + 66.0 * f64::from(place));
        Feature { shape: summit_at(x, y), name: Some(Name { width: 40.0, ..name() }) }
    };
    Sheet { sweeps: 0, ..sheet_of(2000.0, 2000.0, (0..900).map(summit)) }
}

/// Returns a loop that runs from one corner of the sheet to the other, and back.
fn long_loop(count: u32, breadth: f64) -> Vec<Point> {
    let point = |at: u32| {
        let (across, along) = (TAU * f64::from(at) / f64::from(count)).sin_cos();
        let (across, middle) = (breadth * across, 1000.0 + 900.0 * along);
        Point { x: middle + across, y: middle - across }
    };
    (0..count).map(point).collect()
}

#[test]
fn a_shore_of_fifty_thousand_corners_costs_little() {
    let with_lake = |corners: u32| {
        let lake = Area { outline: long_loop(corners, 100.0) };
        Sheet { keep_clear: vec![lake], ..summits() }
    };
    assert_at_most(10.0, &with_lake(50_000), &with_lake(100));
}

/// Returns the same loop with each side cut into `parts`.
fn divided(corners: &[Point], parts: u32) -> Vec<Point> {
    let sides = corners.iter().zip(corners.iter().cycle().skip(1));
    let cuts = sides.flat_map(|(a, b)| {
        let shares = (0..parts).map(move |part| f64::from(part) / f64::from(parts));
        shares.map(|share| Point { x: a.x + (b.x - a.x) * share, y: a.y + (b.y - a.y) * share })
    });
    cuts.chain([corners[0]]).collect()
}

#[test]
fn more_points_on_any_line_change_nothing_and_cost_little() {
    let as_area = |outline| Sheet { keep_clear: vec![Area { outline }], ..summits() };
    let as_trail = |points| {
        let mut sheet = summits();
        let shape = Shape::Trail(Trail { points, width: 2.0 });
        sheet.features.push(Feature { shape, name: None });
        sheet
    };

    // A river, a lake, and a border around most of the sheet.
    for breadth in [3.0, 100.0, 900.0] {
        for sheet_with in [as_area, as_trail] {
            let line = long_loop(100, breadth);
            let [plain, surveyed] = [1, 200].map(|parts| sheet_with(divided(&line, parts)));
            assert!(place_labels(&surveyed).unwrap() == place_labels(&plain).unwrap());
            assert_at_most(10.0, &surveyed, &plain);
        }
    }
}

/// Returns a sheet on which eight named routes follow one path.
fn shared_path(points: u32) -> Sheet {
    let shape = Shape::Trail(Trail { points: long_loop(points, 100.0), width: 2.0 });
    Sheet { features: vec![named(shape); 8], ..summits() }
}

#[test]
fn routes_that_share_a_surveyed_path_cost_little_more() {
    assert_at_most(10.0, &shared_path(10_000), &shared_path(200));
}

/// Returns a sheet for each way of making a pinned feature and its neighbors summits or trails. If
/// the feature is far from the pin at (1000, 1000), the pin is warned of every neighbor.
fn pins_among(neighbors: u32, own_x: f64) -> [Sheet; 4] {
    let summit: fn(Point) -> Shape = |at| summit_at(at.x, at.y);
    let stub: fn(Point) -> Shape =
        |at| Shape::Trail(Trail { points: vec![at, Point { x: at.x + 5.0, ..at }], width: 2.0 });

    [(summit, summit), (summit, stub), (stub, summit), (stub, stub)].map(|(own, other)| {
        let pin = Some(Pose { center: Point { x: 1000.0, y: 1000.0 }, angle: 0.0 });
        let name = Some(Name { pin, ..name() });
        let others = long_loop(neighbors, 100.0).into_iter().map(other);
        let mut features: Vec<_> = others.map(|shape| Feature { shape, name: None }).collect();
        features.push(Feature { shape: own(Point { x: own_x, y: 1000.0 }), name });
        Sheet { features, ..summits() }
    })
}

#[test]
fn listing_fifty_thousand_neighbors_costs_little() {
    for (far, near) in pins_among(50_000, -5000.0).iter().zip(&pins_among(50_000, 965.0)) {
        assert_at_most(5.0, far, near);
    }
}

/// A sheet that fits in the processor's cache is several times as quick for each feature, so both of
/// these are too large for it. Growing with the square would take 100 times as long.
#[test]
#[ignore = "slow/hosts.sh runs it"]
fn a_calls_time_grows_about_in_step_with_its_list_of_neighbors() {
    for (large, small) in pins_among(500_000, -5000.0).iter().zip(&pins_among(50_000, -5000.0)) {
        assert_at_most(3.0 * 10.0, large, small);
    }
}

#[test]
fn a_generous_longest_leader_costs_little() {
    // Among scattered summits, a leader can run a long way before it meets one.
    let dice = &mut Dice(1);
    let summit = |_| {
        let at = Point { x: dice.between(0.0, 800.0), y: dice.between(0.0, 800.0) };
        named(Shape::Peak(Peak { at, radius: 1.0 }))
    };
    let frame = Bounds { left: -1e12, top: -1e12, right: 1e12, bottom: 1e12 };
    let sheet = Sheet { frame, features: (0..250).map(summit).collect(), gap: 0.5, ..summits() };
    let asking_for = |longest: f64| with_leaders(sheet.clone(), longest, 1);
    assert_at_most(4.0, &asking_for(1e12), &asking_for(60.0));
}

#[test]
fn a_huge_pixel_costs_little_more_than_a_fine_one() {
    let mut sheet = with_leaders(summits(), 1e12, 1);
    sheet.features.truncate(90);
    let with_pixel = |size: f64| Sheet { pixel: Some(size), ..sheet.clone() };
    assert_at_most(2.0, &with_pixel(1000.0), &with_pixel(1.0));
}

/// Returns rows of 100 summits, of which 50 fill a screen of 320 by 240 at a zoom of 1.
fn screen_of_summits(rows: u32, zoom: f64) -> Sheet {
    let summit = |at: u32| {
        let (x, y) = (1.0 + 3.2 * f64::from(at % 100), 1.0 + 4.8 * f64::from(at / 100));
        named(summit_at(zoom * x, zoom * y))
    };
    let sheet = sheet_of(zoom * 320.0, zoom * 4.8 * f64::from(rows), (0..100 * rows).map(summit));
    Sheet { pixel: Some(1.0), ..sheet }
}

fn time_zoomed_out_summits(rows: u32) {
    let sheet = screen_of_summits(rows, 1.0);
    assert_at_most(5.0, &sheet, &screen_of_summits(rows, 18.75));
    for fate in finished(&sheet).fates {
        assert!(matches!(fate, Fate::LeftOut(Reason::NoSpot(Lack::Blocked(_)))), "{fate:?}");
    }
}

/// Returns trails that are 300 long and have 600 points each, and wander gently from random starts.
fn wandering_trails(count: usize, right: f64, bottom: f64) -> Sheet {
    let dice = &mut Dice(1);
    let trail = |_| {
        let start = Point { x: dice.between(0.0, right), y: dice.between(0.0, bottom) };
        let mut heading = dice.between(0.0, TAU);
        let next = |from: &Point| {
            heading += dice.between(-0.05, 0.05);
            Some(Point { x: from.x + 0.5 * heading.cos(), y: from.y + 0.5 * heading.sin() })
        };
        let points = std::iter::successors(Some(start), next).take(600).collect();
        named(Shape::Trail(Trail { points, width: 1.5 }))
    };
    sheet_of(right, bottom, (0..count).map(trail))
}

/// At a scale of 1, there are 1,000 trails on 1,200 by 800.
fn time_zoomed_out_trails(scale: f64) {
    let count = (1000.0 * scale * scale) as usize;
    let [near, spread] =
        [scale, 10.0 * scale].map(|it| wandering_trails(count, 1200.0 * it, 800.0 * it));
    assert_at_most(5.0, &near, &spread);
}

#[test]
fn a_zoomed_out_map_of_summits_costs_little_more_than_one_with_room() {
    time_zoomed_out_summits(10);
}

#[test]
fn a_zoomed_out_map_of_trails_costs_little_more_than_one_with_room() {
    time_zoomed_out_trails(0.5);
}

#[test]
#[ignore = "slow/hosts.sh runs it"]
fn large_zoomed_out_maps_cost_little_more_than_those_with_room() {
    time_zoomed_out_summits(50);
    time_zoomed_out_trails(1.0);
}

#[derive(Clone, Copy, Debug)]
enum Kind {
    Summits,
    SummitsOnAScreen,
    SummitsWithLeaders,
    Trails,
    SummitsAndTrails,
}

/// Returns about `count` features of one kind, on a square sheet with this side.
fn crowd(kind: Kind, count: usize, side: f64) -> Sheet {
    let dice = &mut Dice(2);
    let summits = (0..count).map(|_| summit_at(dice.between(0.0, side), dice.between(0.0, side)));
    let summits = sheet_of(side, side, summits.map(named));
    let mut trails = wandering_trails(count / 5, side, side);
    match kind {
        Kind::Summits => summits,
        Kind::SummitsOnAScreen => Sheet { pixel: Some(1.0), ..summits },
        Kind::SummitsWithLeaders => with_leaders(summits, 60.0, 1),
        Kind::Trails => trails,
        Kind::SummitsAndTrails => {
            trails.features.extend(summits.features);
            trails
        }
    }
}

#[test]
fn no_kind_of_map_takes_much_longer_at_any_zoom() {
    use Kind::*;
    for kind in [Summits, SummitsOnAScreen, SummitsWithLeaders, Trails, SummitsAndTrails] {
        let with_room = crowd(kind, 400, 4000.0);
        for side in [400.0, 150.0] {
            println!("{kind:?} on {side}");
            assert_at_most(5.0, &crowd(kind, 400, side), &with_room);
        }
    }
}

/// Returns the same features with each summit anywhere in the frame.
fn scattered(sheet: &Sheet) -> Sheet {
    let (mut sheet, dice) = (sheet.clone(), &mut Dice(1));
    let Bounds { right, bottom, .. } = sheet.frame;
    for Feature { shape, .. } in &mut sheet.features {
        *shape = summit_at(dice.between(0.0, right), dice.between(0.0, bottom));
    }
    sheet
}

/// Each ridge has 100 summits that are too close together to be named without leaders.
fn time_ridges(count: u32) {
    let summit = |at: u32| {
        summit_at(100.0 + 12.0 * f64::from(at % 100), 100.0 + 200.0 * f64::from(at / 100))
    };
    let summits = (0..100 * count).map(summit).map(named);
    let sheet = with_leaders(sheet_of(1400.0, 200.0 * f64::from(count), summits), 60.0, 1);
    assert_at_most(7.0, &sheet, &scattered(&sheet));

    let shown =
        finished(&sheet).fates.iter().filter(|fate| !matches!(fate, Fate::LeftOut(_))).count();
    assert!(shown >= 86 * count as usize, "{shown}");
}

#[test]
fn leaders_on_ridges_cost_little_more_than_among_scattered_summits() {
    time_ridges(2);
}

#[test]
#[ignore = "slow/hosts.sh runs it"]
fn leaders_on_ten_ridges_cost_little_more_than_among_scattered_summits() {
    time_ridges(10);
}

/// Returns a ridge of 100 summits that wanders any way, with a rank for each or one for all.
fn any_ridge(seed: u64) -> Sheet {
    let dice = &mut Dice(seed);
    let (mut heading, apart) = (dice.between(0.0, TAU), [12.0, 20.0, 30.0][seed as usize % 3]);
    let mut at = Point { x: 3100.0, y: 3100.0 };
    let summit = |_| {
        heading += dice.between(-0.1, 0.1);
        at = Point { x: at.x + apart * heading.cos(), y: at.y + apart * heading.sin() };
        named(summit_at(at.x, at.y))
    };
    let mut sheet = with_leaders(sheet_of(6200.0, 6200.0, (0..100).map(summit)), 60.0, 1);
    for name in sheet.features.iter_mut().filter_map(|it| it.name.as_mut()) {
        name.importance = if seed % 2 == 0 { 1 } else { dice.between(1.0, 1e6) as i64 };
    }
    Sheet { pixel: (seed % 4 >= 2).then_some(1.0), ..sheet }
}

#[test]
fn no_ridge_takes_much_longer_than_scattered_summits() {
    for seed in 0..6 {
        let sheet = any_ridge(seed);
        let frame = Bounds { right: 530.0, bottom: 530.0, ..sheet.frame };
        println!("ridge {seed}");
        assert_at_most(8.0, &sheet, &scattered(&Sheet { frame, ..sheet.clone() }));
    }
}
