//! The audit's geometry, which shares no code with the library's.
use stet_hikelabels::*;

pub type Segment = (Point, Point);

/// A label as it's drawn.
pub struct Label<'a> {
    pub feature: usize,
    pub name: &'a Name,
    pub pose: Pose,
    pub corners: [Point; 4],
    pub leader: Option<Leader>,
}

pub fn label(feature: usize, name: &Name, pose: Pose) -> Label<'_> {
    Label { feature, name, pose, corners: corners(pose, name.width, name.height), leader: None }
}

fn corners(pose: Pose, width: f64, height: f64) -> [Point; 4] {
    let (sin, cos) = pose.angle.sin_cos();
    [(-0.5, -0.5), (0.5, -0.5), (0.5, 0.5), (-0.5, 0.5)].map(|(right, down)| {
        let (x, y) = (right * width, down * height);
        Point { x: pose.center.x + x * cos - y * sin, y: pose.center.y + x * sin + y * cos }
    })
}

impl Label<'_> {
    /// Returns a point with x along the label's text, from its center.
    pub fn sees(&self, point: Point) -> Point {
        let (sin, cos) = self.pose.angle.sin_cos();
        let (x, y) = (point.x - self.pose.center.x, point.y - self.pose.center.y);
        Point { x: x * cos + y * sin, y: y * cos - x * sin }
    }

    /// Whether two labels lack the spacing between them, or the extra room at their ends. A leader
    /// counts as part of its label.
    pub fn crowds(&self, other: &Label, spacing: f64) -> bool {
        let [a, b] = [self, other].map(|Label { name, pose, .. }| {
            corners(*pose, name.width + spacing + 2.0 * 0.35 * name.height, name.height + spacing)
        });
        let diagonals = distance(a[0], a[2]) + distance(b[0], b[2]);
        (distance(a[0], b[0]) <= diagonals && polygon_distance(&a, &b) == 0.0)
            || self.leads_into(other, spacing)
            || other.leads_into(self, spacing)
    }

    fn leads_into(&self, other: &Label, spacing: f64) -> bool {
        let Some(Leader { start, end }) = self.leader else { return false };
        let to_leader = other.leader.map(|it| line_distance((start, end), (it.start, it.end)));
        let room =
            least(to_leader.into_iter().chain([segment_distance(&other.corners, (start, end))]));
        room == 0.0 || room < spacing
    }

    /// A name on the first pixel is flush with the frame, so this allows for rounding.
    pub fn is_in(&self, frame: Bounds) -> bool {
        let frame = Bounds { left: frame.left - 1e-9, top: frame.top - 1e-9, ..frame };
        self.corners.iter().all(|&corner| is_inside(frame, corner))
    }

    pub fn is_within(&self, reach: f64, shape: &Shape) -> bool {
        match shape {
            Shape::Peak(peak) => self.is_near((peak.at, peak.at), reach + peak.radius),
            Shape::Trail(Trail { points, width }) => {
                segments(points).any(|segment| self.is_near(segment, reach + width / 2.0))
            }
        }
    }

    pub fn is_near(&self, (a, b): Segment, reach: f64) -> bool {
        // Most segments are far to one side, and this saves measuring them.
        let (center, far) = (self.pose.center, self.name.width + self.name.height + reach);
        let is_aside =
            |a: f64, b: f64, middle: f64| a.min(b) - middle > far || middle - a.max(b) > far;
        let is_aside_of_text = || {
            let (a, b) = (self.sees(a), self.sees(b));
            let past = |a: f64, b: f64, size: f64| a.min(b).max(-a.max(b)) - size / 2.0;
            past(a.x, b.x, self.name.width).max(past(a.y, b.y, self.name.height)) > reach + 0.01
        };
        !is_aside(a.x, b.x, center.x)
            && !is_aside(a.y, b.y, center.y)
            && !is_aside_of_text()
            && segment_distance(&self.corners, (a, b)) <= reach
    }
}

/// With `hypot`, this would take a quarter of the audit's time.
pub fn distance(a: Point, b: Point) -> f64 {
    ((a.x - b.x).powi(2) + (a.y - b.y).powi(2)).sqrt()
}

pub fn is_inside(frame: Bounds, Point { x, y }: Point) -> bool {
    (frame.left..=frame.right).contains(&x) && (frame.top..=frame.bottom).contains(&y)
}

pub fn segments(points: &[Point]) -> impl Iterator<Item = Segment> + '_ {
    points.windows(2).map(|pair| (pair[0], pair[1]))
}

pub fn ink_distance(polygon: &[Point], shape: &Shape) -> f64 {
    match shape {
        Shape::Peak(peak) => segment_distance(polygon, (peak.at, peak.at)) - peak.radius,
        Shape::Trail(Trail { points, width }) => {
            least(segments(points).map(|segment| segment_distance(polygon, segment))) - width / 2.0
        }
    }
}

pub fn polygon_distance(a: &[Point], b: &[Point]) -> f64 {
    if holds(b, a[0]) {
        0.0
    } else {
        least(sides(b).map(|side| segment_distance(a, side)))
    }
}

pub fn segment_distance(polygon: &[Point], (from, to): Segment) -> f64 {
    if holds(polygon, from) || sides(polygon).any(|side| cross(side, (from, to))) {
        return 0.0;
    }
    let ends = sides(polygon).flat_map(|side| [from, to].map(|end| point_distance(end, side)));
    least(ends.chain(polygon.iter().map(|&corner| point_distance(corner, (from, to)))))
}

pub fn line_distance(a: Segment, b: Segment) -> f64 {
    if cross(a, b) {
        return 0.0;
    }
    least(
        [(a.0, b), (a.1, b), (b.0, a), (b.1, a)]
            .into_iter()
            .map(|(end, to)| point_distance(end, to)),
    )
}

pub fn point_distance(point: Point, (a, b): Segment) -> f64 {
    let is_past =
        |a: Point, b: Point| (point.x - a.x) * (b.x - a.x) + (point.y - a.y) * (b.y - a.y) <= 0.0;
    if is_past(a, b) || is_past(b, a) {
        distance(point, a).min(distance(point, b))
    } else {
        turn(a, b, point).abs() / distance(a, b)
    }
}

/// Whether a polygon goes around a point, however many times.
fn holds(polygon: &[Point], point: Point) -> bool {
    let crosses_ray = |&(a, b): &Segment| {
        (a.y > point.y) != (b.y > point.y) && (turn(a, b, point) > 0.0) == (b.y > a.y)
    };
    let direction = |(a, b): Segment| if b.y > a.y { 1 } else { -1 };
    sides(polygon).filter(crosses_ray).map(direction).sum::<i32>() != 0
}

fn cross((a, b): Segment, (c, d): Segment) -> bool {
    turn(a, b, c) * turn(a, b, d) < 0.0 && turn(c, d, a) * turn(c, d, b) < 0.0
}

fn turn(a: Point, b: Point, c: Point) -> f64 {
    (b.x - a.x) * (c.y - a.y) - (b.y - a.y) * (c.x - a.x)
}

fn sides(polygon: &[Point]) -> impl Iterator<Item = Segment> + '_ {
    (0..polygon.len()).map(|at| (polygon[at], polygon[(at + 1) % polygon.len()]))
}

fn least(distances: impl Iterator<Item = f64>) -> f64 {
    distances.fold(f64::INFINITY, f64::min)
}
