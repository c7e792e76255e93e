//! Raises land under the summits, and traces its contours.
use crate::range::{distance, lake_radius, Range, FRAME, LAKE};
use std::collections::BTreeMap;
use stet_hikelabels::Point;

const CELL: f64 = 5.0;

/// The grid runs this many cells past the frame, and is at sea level on its rim, so that every
/// contour closes out of sight.
const BORDER: usize = 3;

/// A column and a row of the grid.
type Node = (usize, usize);

pub struct Terrain {
    heights: Vec<Vec<f64>>,
}

impl Terrain {
    pub fn under(range: &Range) -> Terrain {
        let columns = (FRAME.right / CELL) as usize + 2 * BORDER;
        let rows = (FRAME.bottom / CELL) as usize + 2 * BORDER;
        let node_height = |column, row| {
            let is_rim = column == 0 || row == 0 || column == columns || row == rows;
            if is_rim {
                0.0
            } else {
                height(range, position((column, row)))
            }
        };
        let column = |column| (0..=rows).map(|row| node_height(column, row)).collect();
        Terrain { heights: (0..=columns).map(column).collect() }
    }

    /// Returns the closed loops at this height, by marching squares.
    pub fn contours(&self, level: f64) -> Vec<Vec<Point>> {
        // A contour crosses grid edges, each named by its higher node and then its lower.
        let mut next: BTreeMap<(Node, Node), (Node, Node)> = BTreeMap::new();
        for x in 0..self.heights.len() - 1 {
            for y in 0..self.heights[0].len() - 1 {
                let corner = |i: usize| [(x, y), (x + 1, y), (x + 1, y + 1), (x, y + 1)][i % 4];
                let is_high = |i: usize| self.at(corner(i)) >= level;
                for down in (0..4).filter(|&i| is_high(i) && !is_high(i + 1)) {
                    let up = (down + 1..).find(|&i| is_high(i + 1)).expect("one corner is high");
                    next.insert((corner(down), corner(down + 1)), (corner(up + 1), corner(up)));
                }
            }
        }

        let mut loops = vec![];
        while let Some((&start, _)) = next.first_key_value() {
            let edges = std::iter::successors(next.remove(&start), |edge| next.remove(edge));
            loops.push(edges.map(|(high, low)| self.crossing(high, low, level)).collect());
        }
        loops
    }

    fn at(&self, (column, row): Node) -> f64 {
        self.heights[column][row]
    }

    fn crossing(&self, high: Node, low: Node, level: f64) -> Point {
        let t = (self.at(high) - level) / (self.at(high) - self.at(low));
        let (from, to) = (position(high), position(low));
        Point { x: from.x + (to.x - from.x) * t, y: from.y + (to.y - from.y) * t }
    }
}

fn position((column, row): Node) -> Point {
    Point { x: (column as f64 - BORDER as f64) * CELL, y: (row as f64 - BORDER as f64) * CELL }
}

/// Each summit is a cone with gullies, whose slope eases toward the valley floor.
fn height(range: &Range, at: Point) -> f64 {
    let cone = |(summit, meters): (Point, f64)| {
        let bearing = (at.y - summit.y).atan2(at.x - summit.x);
        let gullies = 1.0 + 0.12 * (3.0 * bearing + meters).sin() + 0.06 * (7.0 * bearing).sin();
        (meters - 900.0) / (1.0 + distance(at, summit) * gullies / 120.0)
    };
    let blended = range.summits().map(|summit| cone(summit).powi(24)).sum::<f64>().powf(1.0 / 24.0);
    let inland = distance(at, LAKE) - lake_radius((at.y - LAKE.y).atan2(at.x - LAKE.x));
    let basin = 1.0 - 0.7 * (-inland.max(0.0) / 55.0).exp();
    900.0 + blended * basin
}
