//! Checks a layout against the rules in NOTES.md, by brute force and with geometry of its own.
use mapmaker::range::distance;
use stet_hikelabels::*;

/// The two geometries round differently.
const SLACK: f64 = 1e-6;

type Segment = (Point, Point);

/// A label as it's drawn.
struct Label<'a> {
    feature: usize,
    name: &'a Name,
    pose: Pose,
    corners: [Point; 4],
}

pub fn audit(sheet: &Sheet, outcome: &Outcome) {
    let (layout, clashes) = match outcome {
        Outcome::Finished(layout) => (layout, &[][..]),
        Outcome::Draft { clashes, .. } if clashes.is_empty() => panic!("a draft with no clash"),
        Outcome::Draft { layout, clashes } => (layout, &clashes[..]),
    };
    assert_eq!(layout.fates.len(), sheet.features.len());

    let mut labels = vec![];
    for (feature, fate) in layout.fates.iter().enumerate() {
        match (&sheet.features[feature].name, fate) {
            (None, Fate::Unnamed) => {}
            (Some(name), Fate::Pinned(pose)) if name.pin == Some(*pose) => {
                labels.push(label(feature, name, *pose))
            }
            (Some(name), Fate::Placed(pose)) if name.pin.is_none() => {
                labels.push(label(feature, name, *pose))
            }
            (Some(name), Fate::LeftOut(reason)) if name.pin.is_none() => {
                check_reason(sheet, layout, name, reason)
            }
            wrong => panic!("feature {feature} has the wrong fate: {wrong:?}"),
        }
    }

    assert_eq!(overlapping_pins(sheet, &labels), clashes);
    for label in labels.iter().filter(|label| label.name.pin.is_none()) {
        check_clear(sheet, label);
        check_unmistakable(sheet, label);
    }
}

fn check_reason(sheet: &Sheet, layout: &Layout, name: &Name, reason: &Reason) {
    if let Reason::NoSpot(Lack::Blocked(obstacles)) = reason {
        assert!(!obstacles.is_empty());
    }
    let Reason::CrowdedOut(winners) = reason else { return };
    assert!(!winners.is_empty());
    for &winner in winners {
        let importance = sheet.features[winner].name.as_ref().unwrap().importance;
        match layout.fates[winner] {
            Fate::Pinned(_) => {}
            Fate::Placed(_) => assert!(importance >= name.importance, "{winner} is lesser"),
            _ => panic!("{winner} is blamed, but isn't on the map"),
        }
    }
}

/// Also checks that every other two labels have the sheet's spacing between them.
fn overlapping_pins(sheet: &Sheet, labels: &[Label]) -> Vec<Clash> {
    let mut clashes = vec![];
    for (at, a) in labels.iter().enumerate() {
        for b in &labels[at + 1..] {
            let room = polygon_distance(&a.corners, &b.corners);
            if a.name.pin.is_none() || b.name.pin.is_none() {
                assert!(
                    room > (sheet.spacing - SLACK).max(0.0),
                    "{} meets {}",
                    a.feature,
                    b.feature
                );
            } else if room == 0.0 {
                clashes.push(Clash { first: a.feature, second: b.feature });
            }
        }
    }
    clashes
}

fn check_clear(sheet: &Sheet, label: &Label) {
    let Bounds { left, top, right, bottom } = sheet.frame;
    for Point { x, y } in label.corners {
        assert!(x.clamp(left, right) == x && y.clamp(top, bottom) == y, "{}", label.feature);
    }
    for area in &sheet.keep_clear {
        assert!(polygon_distance(&label.corners, &area.outline) > 0.0, "{}", label.feature);
    }
    assert!(label.pose.angle.abs() <= std::f64::consts::FRAC_PI_2, "{}", label.feature);
}

fn check_unmistakable(sheet: &Sheet, label: &Label) {
    let own = &sheet.features[label.feature].shape;
    let own_distance = ink_distance(&label.corners, own);
    assert!((sheet.gap / 2.0..sheet.gap + SLACK).contains(&own_distance), "{}", label.feature);

    for (other, Feature { shape, .. }) in sheet.features.iter().enumerate() {
        if let (Shape::Peak(_), Shape::Trail(trail)) = (own, shape) {
            let share = share_along(label, trail, sheet.gap);
            assert!(share < 0.55, "{} lies along {other}", label.feature);
        } else if other != label.feature {
            let needed = 2.0 * sheet.gap + label.name.height / 2.0 - SLACK;
            assert!(
                ink_distance(&label.corners, shape) > needed,
                "{} is by {other}",
                label.feature
            );
        }
    }
}

/// Samples the share of a level label's width that has the trail through it, or within `gap`.
fn share_along(label: &Label, trail: &Trail, gap: f64) -> f64 {
    let [top_left, _, bottom_right, _] = label.corners;
    let near: Vec<Segment> = (trail.points.windows(2).map(|pair| (pair[0], pair[1])))
        .filter(|&segment| segment_distance(&label.corners, segment) <= gap + trail.width / 2.0)
        .collect();
    let is_flanked = |step: &u32| {
        let x = top_left.x + label.name.width * (f64::from(*step) + 0.5) / 200.0;
        let column = (Point { x, y: top_left.y - gap }, Point { x, y: bottom_right.y + gap });
        near.iter().any(|&segment| cross(column, segment))
    };
    (0..200).filter(is_flanked).count() as f64 / 200.0
}

fn label(feature: usize, name: &Name, pose: Pose) -> Label<'_> {
    let (sin, cos) = pose.angle.sin_cos();
    let corners = [(-0.5, -0.5), (0.5, -0.5), (0.5, 0.5), (-0.5, 0.5)].map(|(right, down)| {
        let (x, y) = (right * name.width, down * name.height);
        Point { x: pose.center.x + x * cos - y * sin, y: pose.center.y + x * sin + y * cos }
    });
    Label { feature, name, pose, corners }
}

fn ink_distance(polygon: &[Point], shape: &Shape) -> f64 {
    match shape {
        Shape::Peak(peak) => segment_distance(polygon, (peak.at, peak.at)) - peak.radius,
        Shape::Trail(Trail { points, width }) => {
            let distances = points.windows(2).map(|it| segment_distance(polygon, (it[0], it[1])));
            least(distances) - width / 2.0
        }
    }
}

fn polygon_distance(a: &[Point], b: &[Point]) -> f64 {
    if holds(b, a[0]) {
        0.0
    } else {
        least(sides(b).map(|side| segment_distance(a, side)))
    }
}

fn segment_distance(polygon: &[Point], (from, to): Segment) -> f64 {
    if holds(polygon, from) || sides(polygon).any(|side| cross(side, (from, to))) {
        return 0.0;
    }
    let ends = sides(polygon).flat_map(|side| [from, to].map(|end| point_distance(end, side)));
    least(ends.chain(polygon.iter().map(|&corner| point_distance(corner, (from, to)))))
}

fn point_distance(point: Point, (a, b): Segment) -> f64 {
    let is_past =
        |a: Point, b: Point| (point.x - a.x) * (b.x - a.x) + (point.y - a.y) * (b.y - a.y) <= 0.0;
    if is_past(a, b) || is_past(b, a) {
        distance(point, a).min(distance(point, b))
    } else {
        turn(a, b, point).abs() / distance(a, b)
    }
}

fn holds(polygon: &[Point], point: Point) -> bool {
    let crosses_ray = |&(a, b): &Segment| {
        (a.y > point.y) != (b.y > point.y) && (turn(a, b, point) > 0.0) == (b.y > a.y)
    };
    sides(polygon).filter(crosses_ray).count() % 2 == 1
}

fn cross((a, b): Segment, (c, d): Segment) -> bool {
    turn(a, b, c) * turn(a, b, d) < 0.0 && turn(c, d, a) * turn(c, d, b) < 0.0
}

fn turn(a: Point, b: Point, c: Point) -> f64 {
    (b.x - a.x) * (c.y - a.y) - (b.y - a.y) * (c.x - a.x)
}

fn sides(polygon: &[Point]) -> impl Iterator<Item = Segment> + '_ {
    (0..polygon.len()).map(|at| (polygon[at], polygon[(at + 1) % polygon.len()]))
}

fn least(distances: impl Iterator<Item = f64>) -> f64 {
    distances.fold(f64::INFINITY, f64::min)
}
