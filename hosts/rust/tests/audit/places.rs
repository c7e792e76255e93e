//! Works out the places that a name has to be tried in, from what NOTES.md says of them.
use super::{geometry::*, leaders::*, obstacles::*};
use std::f64::consts::TAU;
use stet_hikelabels::*;

/// A trail bends away from a name in this place by `sway`.
#[derive(Clone, Copy)]
pub struct Place {
    pub pose: Pose,
    pub sway: f64,
    pub leader: Option<Leader>,
}

impl Place {
    pub fn label(self, feature: usize, name: &Name) -> Label<'_> {
        Label { leader: self.leader, ..label(feature, name, self.pose) }
    }
}

/// Returns a name's places, in groups that each owe it one spot, or else why it has no place.
pub fn places(sheet: &Sheet, feature: usize, name: &Name) -> Result<Vec<Vec<Place>>, Lack> {
    let mut groups = places_beside(sheet, feature, name)?;
    if is_peak(sheet, feature) {
        let all = groups.concat().into_iter().chain(leader_places(sheet, feature, name));
        groups = all.map(|place| vec![place]).collect();
    }
    Ok(groups)
}

/// Returns just those with no leader, which is much quicker.
pub fn places_beside(sheet: &Sheet, feature: usize, name: &Name) -> Result<Vec<Vec<Place>>, Lack> {
    let on_pixels = |group: Vec<Place>| -> Vec<Place> {
        let poses = group.iter().flat_map(|place| lined_up(sheet, name, place.pose));
        poses.map(|pose| Place { pose, sway: 0.0, leader: None }).collect()
    };
    let look = |is_close: bool| match &sheet.features[feature].shape {
        Shape::Peak(peak) if !is_inside(sheet.frame, peak.at) => Err(Lack::OffTheMap),
        Shape::Peak(peak) if is_close => {
            Ok(closely_around(peak, name, sheet.gap).into_iter().map(on_pixels).collect())
        }
        Shape::Peak(peak) => Ok(around(peak, name, sheet.gap)
            .into_iter()
            .flat_map(on_pixels)
            .map(|it| vec![it])
            .collect()),
        Shape::Trail(trail) => along(sheet, trail, name, is_close),
    };
    let mut groups = look(false)?;
    let is_clear = |place: &&Place| obstacles_at(sheet, feature, name, **place).is_empty();
    let enough = if is_peak(sheet, feature) { 2 } else { 1 };
    if groups.iter().flatten().filter(is_clear).take(enough).count() < enough {
        groups.extend(look(true)?);
    }
    (!groups.is_empty()).then_some(groups).ok_or(Lack::TooWinding)
}

/// Returns the poses on whole pixels that stand for a level one, with the nearest first.
pub fn lined_up(sheet: &Sheet, name: &Name, pose: Pose) -> Vec<Pose> {
    let Some(pixel) = sheet.pixel else { return vec![pose] };
    let corner = label(0, name, pose).corners[0];
    let shifts = |from_edge: f64| {
        let near = [1.0, 0.0, -1.0].map(|by| (from_edge / pixel).round() + by - from_edge / pixel);
        let mut near: Vec<_> = near.into_iter().filter(|it| it.abs() < 1.0 - 1e-6).collect();
        near.sort_by_key(|it| (it.abs() * 1e6).round() as i64);
        near
    };

    let mut moves = vec![];
    for down in shifts(corner.y - sheet.frame.top) {
        moves.extend(shifts(corner.x - sheet.frame.left).iter().map(|&right| (right, down)));
    }
    moves.sort_by_key(|&(right, down)| (right.hypot(down) * 1e9).round() as i64);
    let Point { x, y } = pose.center;
    let centers = moves.iter().map(|it| Point { x: x + it.0 * pixel, y: y + it.1 * pixel });
    centers.map(|center| Pose { center, ..pose }).collect()
}

pub fn around(peak: &Peak, name: &Name, gap: f64) -> Vec<Vec<Place>> {
    let mut groups = vec![];
    for direction in 0..16 {
        let (sin, cos) = (TAU * f64::from(direction) / 16.0).sin_cos();
        let down = if direction % 8 == 0 { 0.0 } else { sin.signum() / 2.0 };
        let eighths = if direction % 8 == 4 {
            -3..=3
        } else if cos > 0.0 {
            4..=4
        } else {
            -4..=-4
        };
        for eighth in eighths {
            let x = peak.at.x + cos * (peak.radius + gap) + name.width * f64::from(eighth) / 8.0;
            let y = peak.at.y + sin * (peak.radius + gap) + name.height * down;
            let pose = Pose { center: Point { x, y }, angle: 0.0 };
            groups.push(vec![Place { pose, sway: 0.0, leader: None }]);
        }
    }
    groups
}

/// Returns a group for each side and each corner of the name that can face the summit.
fn closely_around(peak: &Peak, name: &Name, gap: f64) -> Vec<Vec<Place>> {
    let reach = peak.radius + gap;
    let (right, down) = (name.width / 2.0, name.height / 2.0);
    let place = |x: f64, y: f64| {
        let center = Point { x: peak.at.x + x, y: peak.at.y + y };
        Place { pose: Pose { center, angle: 0.0 }, sway: 0.0, leader: None }
    };
    let slides = (-16..=16).map(|step| f64::from(step) / 16.0);
    let swings = (1..8).map(|step| (TAU * f64::from(step) / 32.0).sin_cos());

    let mut groups = vec![];
    for sign in [-1.0, 1.0] {
        groups.push(slides.clone().map(|it| place(it * right, sign * (reach + down))).collect());
        groups.push(slides.clone().map(|it| place(sign * (reach + right), it * down)).collect());
        for other in [-1.0, 1.0] {
            let swung = |(sin, cos): (f64, f64)| {
                place(sign * (reach * cos + right), other * (reach * sin + down))
            };
            groups.push(swings.clone().map(swung).collect());
        }
    }
    groups
}

fn along(
    sheet: &Sheet,
    trail: &Trail,
    name: &Name,
    is_close: bool,
) -> Result<Vec<Vec<Place>>, Lack> {
    let runs = runs_in(sheet.frame, &trail.points);
    if runs.is_empty() && trail.points.len() >= 2 {
        return Err(Lack::OffTheMap);
    }
    if runs.iter().all(|run| length(run) < name.width) {
        return Err(Lack::TooShort);
    }

    let beyond = past_the_end(sheet.frame, &trail.points, &runs);
    let shortest_step = runs.iter().map(|run| length(run)).sum::<f64>() / 2000.0;
    let look = |step: f64, long_leg: f64| -> Vec<Stretch> {
        let starts = runs.iter().flat_map(|run| steps_along(run, step, long_leg));
        starts.filter_map(|(start, ahead)| gentle(start, ahead, beyond, name)).collect()
    };
    let stretches = if is_close {
        let step = shortest_step.max(name.height / 32.0);
        look(step, step.min(name.width))
    } else {
        look(shortest_step.max(name.height / 2.0), f64::INFINITY)
    };

    let room = trail.width / 2.0 + sheet.gap + name.height / 2.0;
    let sections = stretches.chunks(stretches.len().div_ceil(24).max(1));
    let sides = sections.flat_map(|section| {
        [true, false].map(|is_above| section.iter().map(|it| it.place(is_above, room)).collect())
    });
    Ok(sides.collect())
}

/// Whether a gentle stretch begins at one of a trail's corners, wherever the steps may fall.
pub fn is_gentle_from_a_corner(frame: Bounds, trail: &Trail, name: &Name) -> bool {
    let runs = runs_in(frame, &trail.points);
    let beyond = past_the_end(frame, &trail.points, &runs);
    let begins_one = |run: &[Point]| gentle(run[0], &run[1..], beyond, name).is_some();
    runs.iter().any(|run| (0..run.len()).any(|at| begins_one(&run[at..])))
}

fn is_loop(points: &[Point]) -> bool {
    points.len() > 1 && points.first() == points.last()
}

/// Returns the corners that come after a run's end, which for a loop inside the frame is a new lap.
fn past_the_end<'a>(frame: Bounds, points: &[Point], runs: &'a [Vec<Point>]) -> &'a [Point] {
    let is_ring = is_loop(points) && points.iter().all(|&point| is_inside(frame, point));
    if is_ring {
        &runs[0]
    } else {
        &[]
    }
}

/// The trail strays from `top` to `bottom` of a name that's laid from one end of it to the other.
struct Stretch {
    chord: Pose,
    top: f64,
    bottom: f64,
}

impl Stretch {
    fn place(&self, is_above: bool, room: f64) -> Place {
        let Pose { center, angle } = self.chord;
        let down = if is_above { self.top - room } else { self.bottom + room };
        let center = Point { x: center.x - down * angle.sin(), y: center.y + down * angle.cos() };
        Place { pose: Pose { center, angle }, sway: self.bottom - self.top, leader: None }
    }
}

/// Returns the stretch that begins at `start`, if it's gentle.
fn gentle(start: Point, ahead: &[Point], beyond: &[Point], name: &Name) -> Option<Stretch> {
    let is_within = |point: Point| distance(start, point) < name.width;
    let corners = ahead.iter().chain(beyond).copied();
    let outside = corners.clone().find(|&point| !is_within(point))?;
    let within: Vec<_> = corners.take_while(|&point| is_within(point)).collect();
    let end = boundary(*within.last().unwrap_or(&start), outside, is_within);
    if within.iter().any(|&point| is_past(point, start, end)) {
        return None;
    }

    let angle = ((end.y - start.y) / (end.x - start.x)).atan();
    let chord = label(0, name, Pose { center: between(start, end, 0.5), angle });
    let downs = within.iter().map(|&point| chord.sees(point).y);
    let (top, bottom) = (downs.clone().fold(0.0, f64::min), downs.fold(0.0, f64::max));
    (bottom - top <= name.height).then_some(Stretch { chord: chord.pose, top, bottom })
}

fn is_past(point: Point, end: Point, other_end: Point) -> bool {
    (point.x - end.x) * (other_end.x - end.x) + (point.y - end.y) * (other_end.y - end.y) < 0.0
}

/// Returns a point at each `step` along a run, with the corners that are ahead of it. The steps
/// start afresh on each `long_leg`.
fn steps_along(run: &[Point], step: f64, long_leg: f64) -> Vec<(Point, &[Point])> {
    let (mut starts, mut walked, mut next) = (vec![], 0.0, 0.0);
    for (at, (a, b)) in segments(run).enumerate() {
        if distance(a, b) >= long_leg {
            next = walked;
        }
        while next < walked + distance(a, b) {
            starts.push((between(a, b, (next - walked) / distance(a, b)), &run[at + 1..]));
            next += step;
        }
        walked += distance(a, b);
    }
    starts
}

/// Cuts a line wherever it crosses the line of one of the frame's sides, and keeps what's inside.
fn runs_in(frame: Bounds, points: &[Point]) -> Vec<Vec<Point>> {
    let mut legs: Vec<_> = segments(points).collect();
    if is_loop(points) {
        let key = |at: usize| (is_inside(frame, points[at]), points[at].x, points[at].y);
        let first = (0..legs.len()).min_by(|&a, &b| key(a).partial_cmp(&key(b)).unwrap());
        legs.rotate_left(first.unwrap());
    }

    let (mut runs, mut was_inside) = (Vec::<Vec<Point>>::new(), false);
    for (a, b) in legs {
        let across = [frame.left, frame.right].map(|x| (x - a.x) / (b.x - a.x));
        let down = [frame.top, frame.bottom].map(|y| (y - a.y) / (b.y - a.y));
        let mut cuts = [&[0.0, 1.0][..], &across, &down].concat();
        cuts.retain(|cut| (0.0..=1.0).contains(cut));
        cuts.sort_by(f64::total_cmp);
        for cut in cuts.windows(2) {
            let is_in = is_inside(frame, between(a, b, (cut[0] + cut[1]) / 2.0));
            if is_in && !was_inside {
                runs.push(vec![between(a, b, cut[0])]);
            }
            if is_in {
                runs.last_mut().unwrap().push(between(a, b, cut[1]));
            }
            was_inside = is_in;
        }
    }
    runs
}

/// Finds by halving where a segment leaves a convex region.
pub fn boundary(mut inside: Point, mut outside: Point, holds: impl Fn(Point) -> bool) -> Point {
    for _ in 0..60 {
        let middle = between(inside, outside, 0.5);
        *(if holds(middle) { &mut inside } else { &mut outside }) = middle;
    }
    outside
}

pub fn between(a: Point, b: Point, share: f64) -> Point {
    Point { x: a.x + (b.x - a.x) * share, y: a.y + (b.y - a.y) * share }
}

fn length(run: &[Point]) -> f64 {
    segments(run).map(|(a, b)| distance(a, b)).sum()
}
