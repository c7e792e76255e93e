//! Invents a mountain range, and describes it to the library.
use crate::font;
use std::f64::consts::{PI, TAU};
use stet_hikelabels::*;

pub const FRAME: Bounds = Bounds { left: 0.0, top: 0.0, right: 1200.0, bottom: 800.0 };
pub const LEGEND: Bounds = Bounds { left: 16.0, top: 684.0, right: 286.0, bottom: 784.0 };
pub const LAKE: Point = Point { x: 850.0, y: 610.0 };

/// A summit of at least this height is a major peak.
const MAJOR_METERS: i64 = 2900;
const LONGEST_LEADER: f64 = 100.0;

const PIN: Point = Point { x: 560.0, y: 301.5 };

/// A summit or a trail, with all that's needed to draw it.
pub struct Landmark {
    pub text: String,
    pub font_size: f64,
    /// A summit's height in meters. A trail is rated on the same scale.
    pub importance: i64,
    pub shape: Shape,
    pub pin: Option<Pose>,
}

pub struct Range {
    pub landmarks: Vec<Landmark>,
    pub shore: Vec<Point>,
}

const MAJOR_PEAKS: [(&str, f64, f64, i64); 5] = [
    ("Mount Orrin", 590.0, 320.0, 3412),
    ("The Anvil", 250.0, 250.0, 3105),
    ("Greywether", 950.0, 210.0, 3230),
    ("Sorrel Horn", 450.0, 590.0, 2960),
    ("Old Tam", 1080.0, 470.0, 2915),
];

const MAJOR_TRAILS: [(&str, &[(f64, f64)]); 5] = [
    ("Skyline Traverse", &[(-20.0, 170.0), (250.0, 250.0), (590.0, 320.0), (950.0, 210.0)]),
    ("Drovers' Road", &[(-20.0, 520.0), (330.0, 440.0), (690.0, 490.0), (1220.0, 340.0)]),
    ("Pilgrims' Way", &[(700.0, 820.0), (720.0, 730.0), (690.0, 490.0), (590.0, 320.0)]),
    ("North Pass Trail", &[(150.0, -20.0), (480.0, 110.0), (790.0, 70.0), (1220.0, 90.0)]),
    ("Lakeshore Trail", &[(720.0, 730.0), (980.0, 710.0), (1080.0, 470.0)]),
];

const WORDS: [&str; 32] = [
    "Raven", "Heather", "Cinder", "Marmot", "Juniper", "Slate", "Kestrel", "Bracken", "Ibex",
    "Lantern", "Thistle", "Hollow", "Larch", "Tinker", "Frost", "Gentian", "Otter", "Quartz",
    "Rowan", "Shepherd", "Vesper", "Wren", "Yarrow", "Copper", "Aspen", "Badger", "Echo", "Flint",
    "Hermit", "Lichen", "Moss", "Plover",
];
const PEAK_KINDS: [&str; 9] =
    ["Crag", "Pike", "Knoll", "Tor", "Spire", "Fell", "Dome", "Nab", "Hill"];
const PATH_KINDS: [&str; 3] = ["Path", "Track", "Spur"];

impl Range {
    /// The major peaks and trails are always the same. The seed chooses the lesser ones.
    pub fn invent(seed: u64) -> Range {
        let mut dice = Dice(seed);
        let bearings = (0..96).map(|i| f64::from(i) / 96.0 * TAU);
        let shore = bearings.map(|bearing| step(LAKE, bearing, lake_radius(bearing))).collect();
        let mut range = Range { landmarks: vec![], shore };
        for (text, x, y, meters) in MAJOR_PEAKS {
            range.add_peak(text.into(), Point { x, y }, meters);
        }
        for (text, stops) in MAJOR_TRAILS {
            let stops: Vec<_> = stops.iter().map(|&(x, y)| Point { x, y }).collect();
            let legs = stops.windows(2).flat_map(|leg| wander(leg[0], leg[1], 0.0, &mut dice));
            range.add_trail(text.into(), legs.collect(), 2800);
        }
        range.add_minor_peaks(&mut dice);
        range.add_paths(&mut dice);

        // The highest summit is the busiest, so the mapmaker places its name by hand.
        range.landmarks[0].pin = Some(Pose { center: PIN, angle: 0.0 });
        range
    }

    /// Returns what the library needs: shapes, measured names and the areas to keep clear.
    pub fn sheet(&self) -> Sheet {
        let features = self.landmarks.iter().map(|landmark| Feature {
            shape: landmark.shape.clone(),
            name: Some(Name {
                width: font::width(&landmark.text, landmark.font_size),
                height: font::HEIGHT * landmark.font_size,
                importance: landmark.importance,
                pin: landmark.pin,
            }),
        });
        let Bounds { left, top, right, bottom } = LEGEND;
        let legend = [(left, top), (right, top), (right, bottom), (left, bottom)];
        let legend = Area { outline: legend.map(|(x, y)| Point { x, y }).to_vec() };
        let lake = Area { outline: self.shore.clone() };
        let leaders = Some(Leaders { longest: LONGEST_LEADER, least_importance: MAJOR_METERS });
        let plain = Sheet::with_defaults(FRAME, features.collect(), vec![legend, lake]);
        Sheet { leaders, pixel: Some(1.0), ..plain }
    }

    /// Returns each summit's position and height.
    pub fn summits(&self) -> impl Iterator<Item = (Point, f64)> + '_ {
        self.landmarks.iter().filter_map(|landmark| match &landmark.shape {
            Shape::Peak(peak) => Some((peak.at, landmark.importance as f64)),
            Shape::Trail(_) => None,
        })
    }

    fn add_peak(&mut self, text: String, at: Point, meters: i64) {
        let (radius, font_size) = if meters >= MAJOR_METERS { (7.0, 17.0) } else { (4.0, 11.0) };
        let shape = Shape::Peak(Peak { at, radius });
        self.landmarks.push(Landmark { text, font_size, importance: meters, shape, pin: None });
    }

    fn add_trail(&mut self, text: String, points: Vec<Point>, importance: i64) {
        let (width, font_size) = if importance >= 2800 { (2.4, 13.0) } else { (1.2, 10.0) };
        let shape = Shape::Trail(Trail { points, width });
        self.landmarks.push(Landmark { text, font_size, importance, shape, pin: None });
    }

    /// Scatters lesser summits around the major ones, and thickest around the highest.
    fn add_minor_peaks(&mut self, dice: &mut Dice) {
        for i in 0..110 {
            let (_, x, y, meters) = MAJOR_PEAKS[[0, 1, 0, 2, 3, 0, 4][i % 7]];
            let reach = dice.between(35.0, 190.0);
            let at = step(Point { x, y }, dice.between(0.0, TAU), reach);
            let is_open = self.summits().all(|(other, _)| distance(at, other) > 24.0);
            let is_under_pin = (at.x - PIN.x).abs() < 70.0 && (at.y - PIN.y).abs() < 28.0;
            if is_open && !is_under_pin && distance(at, LAKE) > 130.0 && at.x < FRAME.right - 10.0 {
                let text = format!("{} {}", WORDS[i % 32], PEAK_KINDS[i % 9]);
                let height = meters as f64 - 150.0 - reach * dice.between(3.0, 4.2);
                self.add_peak(text, at, height.min(2790.0) as i64);
            }
        }
    }

    /// Joins some of the lesser summits to the nearest trail.
    fn add_paths(&mut self, dice: &mut Dice) {
        let summits: Vec<_> = self.summits().skip(MAJOR_PEAKS.len()).step_by(3).collect();
        for (i, (summit, _)) in summits.into_iter().enumerate() {
            let trail_points = self.landmarks.iter().flat_map(|landmark| match &landmark.shape {
                Shape::Trail(trail) => &trail.points[..],
                Shape::Peak(_) => &[],
            });
            let start = *trail_points
                .min_by(|a, b| distance(**a, summit).total_cmp(&distance(**b, summit)))
                .expect("the major trails come first");
            if distance(start, summit) > 55.0 {
                let text = format!("{} {}", WORDS[i * 5 % 32], PATH_KINDS[i % 3]);
                let switchbacks = if i % 3 == 0 { 9.0 } else { 0.0 };
                self.add_trail(text, wander(start, summit, switchbacks, dice), 1000);
            }
        }
    }
}

/// Returns a winding line, whose last stretch zigzags by `switchbacks` to each side.
fn wander(from: Point, to: Point, switchbacks: f64, dice: &mut Dice) -> Vec<Point> {
    let (length, heading) = (distance(from, to), (to.y - from.y).atan2(to.x - from.x));
    let (bow, phase) = (dice.between(-0.12, 0.12) * length, dice.between(0.0, TAU));
    let count = (length / 2.5).ceil();
    let point = |i: u32| {
        let t = f64::from(i) / count;
        let bends = 9.0 * (t * length / 31.0 + phase).sin() + 1.5 * (t * length / 8.0).sin();
        let zigzag = switchbacks * (t * length / 2.4).sin() * (4.0 * t - 2.0).clamp(0.0, 1.0);
        let aside = (bow + bends + zigzag) * (t * PI).sin();
        step(step(from, heading, t * length), heading + PI / 2.0, aside)
    };
    (0..=count as u32).map(point).collect()
}

/// Returns how far the shore is from the middle of the lake, on this bearing.
pub fn lake_radius(bearing: f64) -> f64 {
    62.0 + 20.0 * (2.0 * bearing + 0.6).cos() + 5.0 * (5.0 * bearing).sin()
}

fn step(from: Point, heading: f64, length: f64) -> Point {
    Point { x: from.x + length * heading.cos(), y: from.y + length * heading.sin() }
}

pub fn distance(a: Point, b: Point) -> f64 {
    (a.x - b.x).hypot(a.y - b.y)
}

/// A small generator of repeatable numbers (SplitMix64).
pub struct Dice(pub u64);

impl Dice {
    pub fn between(&mut self, low: f64, high: f64) -> f64 {
        self.0 = self.0.wrapping_add(0x9e37_79b9_7f4a_7c15);
        let mixed = (self.0 ^ (self.0 >> 30)).wrapping_mul(0xbf58_476d_1ce4_e5b9);
        let mixed = (mixed ^ (mixed >> 27)).wrapping_mul(0x94d0_49bb_1331_11eb);
        low + (high - low) * ((mixed ^ (mixed >> 31)) >> 11) as f64 / (1u64 << 53) as f64
    }
}
