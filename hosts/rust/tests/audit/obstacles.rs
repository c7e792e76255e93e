//! Works out what's wrong with a label's place, whatever the other names do.
use super::{geometry::*, leaders::leader_obstacles, places::Place};
use std::collections::BTreeSet;
use stet_hikelabels::*;

/// Returns all that's in the way of a label that's meant to stand `gap` from its feature.
pub fn obstacles(sheet: &Sheet, label: &Label, gap: f64) -> BTreeSet<Obstacle> {
    let mut found = rivals_within(sheet, label, 2.0 * gap + label.name.height / 2.0);
    if !label.is_in(sheet.frame) {
        found.insert(Obstacle::Edge);
    }
    for (at, area) in sheet.keep_clear.iter().enumerate() {
        if polygon_distance(&label.corners, &area.outline) == 0.0 {
            found.insert(Obstacle::ClearArea(at));
        }
    }
    if label.is_within(gap / 2.0, &sheet.features[label.feature].shape) {
        found.insert(Obstacle::OwnFeature);
    }
    if is_peak(sheet, label.feature) && share_along_trails(sheet, label, gap) > 0.5 {
        let trails = features_within(sheet, label, gap).filter(|&other| !is_peak(sheet, other));
        found.extend(trails.map(Obstacle::Neighbor));
    }
    found
}

/// A place that's otherwise clear needs more room if its trail bends away, and so does one with
/// a leader, or one that a pixel has moved beyond the gap.
pub fn obstacles_at(
    sheet: &Sheet,
    feature: usize,
    name: &Name,
    place: Place,
) -> BTreeSet<Obstacle> {
    let label = label(feature, name, place.pose);
    let found = obstacles(sheet, &label, sheet.gap);
    if let Some(leader) = place.leader {
        &found | &leader_obstacles(sheet, &label, leader)
    } else if found.is_empty() && sheet.pixel.is_some() && is_peak(sheet, feature) {
        // Only the nearer summits are listed.
        let room = |gap: f64| 2.0 * gap + name.height / 2.0;
        let needed = room(ink_distance(&label.corners, &sheet.features[feature].shape));
        let wider = |&reach: &f64| (reach < needed).then_some(needed.min(2.0 * reach));
        let reaches = std::iter::successors(Some(room(sheet.gap)), wider).skip(1);
        reaches
            .map(|it| rivals_within(sheet, &label, it))
            .find(|it| !it.is_empty())
            .unwrap_or(found)
    } else if found.is_empty() {
        rivals_within(sheet, &label, 2.0 * sheet.gap + place.sway)
    } else {
        found
    }
}

/// Returns the other summits within `reach` of a label, and for a trail's, the other trails too.
pub fn rivals_within(sheet: &Sheet, label: &Label, reach: f64) -> BTreeSet<Obstacle> {
    features_within(sheet, label, reach)
        .filter(|&other| is_peak(sheet, other) || !is_peak(sheet, label.feature))
        .map(Obstacle::Neighbor)
        .collect()
}

fn features_within<'a>(
    sheet: &'a Sheet,
    label: &'a Label,
    reach: f64,
) -> impl Iterator<Item = usize> + 'a {
    (0..sheet.features.len())
        .filter(move |&at| at != label.feature && label.is_within(reach, &sheet.features[at].shape))
}

pub fn is_peak(sheet: &Sheet, feature: usize) -> bool {
    matches!(sheet.features[feature].shape, Shape::Peak(_))
}

/// Returns the share of a label's width that has some trail's ink on it, or within `gap` of it.
pub fn share_along_trails(sheet: &Sheet, label: &Label, gap: f64) -> f64 {
    // Each nearby segment as the label sees it, and how far from it still counts.
    let mut lines = vec![];
    for Feature { shape, .. } in &sheet.features {
        let Shape::Trail(Trail { points, width }) = shape else { continue };
        let reach = gap + width / 2.0;
        for segment in segments(points).filter(|&it| label.is_near(it, reach)) {
            lines.push(((label.sees(segment.0), label.sees(segment.1)), reach));
        }
    }

    // A column of the label comes within reach of a segment's end, or a column's end of its line.
    // Between two of those cuts, either every column is near a trail or none is.
    let (half, top) = (label.name.width / 2.0, label.name.height / 2.0);
    let mut cuts = vec![-half, half];
    for &((a, b), reach) in &lines {
        for sign in [-1.0, 1.0] {
            let by_end = |end: Point| {
                end.x + sign * (reach.powi(2) - (end.y.abs() - top).max(0.0).powi(2)).sqrt()
            };
            let by_line = |y: f64| {
                a.x + ((b.x - a.x) * (y - a.y) + sign * reach * distance(a, b)) / (b.y - a.y)
            };
            let found = [by_end(a), by_end(b), by_line(-top), by_line(top)];
            cuts.extend(found.into_iter().filter(|x| x.abs() < half));
        }
    }
    cuts.sort_by(f64::total_cmp);

    let is_near = |x: f64| {
        let column = (Point { x, y: -top }, Point { x, y: top });
        lines.iter().any(|&(segment, reach)| line_distance(column, segment) <= reach)
    };
    let near = cuts.windows(2).filter(|cut| is_near((cut[0] + cut[1]) / 2.0));
    near.map(|cut| cut[1] - cut[0]).sum::<f64>() / label.name.width
}
