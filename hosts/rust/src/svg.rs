//! Draws the range and its names.
use crate::font;
use crate::range::{Landmark, Range, FRAME, LEGEND};
use crate::terrain::Terrain;
use stet_hikelabels::*;

const CONTOUR_METERS: usize = 100;
const PEAK_INK: &str = "#33261c";
const TRAIL_INK: &str = "#a8281e";

pub fn draw(range: &Range, layout: &Layout) -> String {
    let (width, height, family) = (FRAME.right, FRAME.bottom, font::FAMILY);
    let mut parts = vec![format!(
        r#"<svg xmlns="http://www.w3.org/2000/svg" width="{width}" height="{height}" viewBox="0 0 {width} {height}" font-family="{family}" stroke-linejoin="round">"#
    )];
    parts.extend(land(range));
    parts.push(format!(r##"<path d="{}Z" fill="#a9d3e8" stroke="#5b9cc0"/>"##, line(&range.shore)));

    // Summits go on top of trails, and names and their leaders on top of both.
    let shapes = range.landmarks.iter().map(|landmark| &landmark.shape);
    let (peaks, trails): (Vec<_>, Vec<_>) = shapes.partition(|it| matches!(it, Shape::Peak(_)));
    parts.extend(trails.into_iter().chain(peaks).map(symbol));
    for (landmark, fate) in range.landmarks.iter().zip(&layout.fates) {
        match fate {
            Fate::Placed(pose) | Fate::Pinned(pose) => parts.push(label(landmark, pose)),
            Fate::WithLeader { pose, leader } => {
                parts.extend([label(landmark, pose), leader_line(leader)])
            }
            Fate::LeftOut(_) | Fate::Unnamed => {}
        }
    }

    parts.push(legend(layout));
    parts.push("</svg>\n".into());
    parts.join("\n")
}

/// Fills each contour in turn, from green valleys to pale summits.
fn land(range: &Range) -> Vec<String> {
    let terrain = Terrain::under(range);
    let band = |meters: usize| {
        let t = (meters as f64 - 900.0) / 2500.0;
        let (hue, lightness) = (105.0 - 85.0 * t.sqrt(), 80.0 + 17.0 * t);
        let loops = terrain.contours(meters as f64);
        let outline: String = loops.iter().map(|points| line(points) + "Z").collect();
        let width = if meters % 500 == 0 { 0.9 } else { 0.4 };
        format!(
            r##"<path d="{outline}" fill="hsl({hue:.0},38%,{lightness:.0}%)" stroke="#b39672" stroke-width="{width}"/>"##
        )
    };
    (900..3500).step_by(CONTOUR_METERS).map(band).collect()
}

fn line(points: &[Point]) -> String {
    let pairs: Vec<_> =
        points.iter().map(|point| format!("{:.1} {:.1}", point.x, point.y)).collect();
    format!("M{}", pairs.join(" "))
}

fn symbol(shape: &Shape) -> String {
    match shape {
        Shape::Peak(Peak { at, radius }) => {
            let corners = [(0.0, -1.0), (0.866, 0.5), (-0.866, 0.5)];
            let corners =
                corners.map(|(x, y)| Point { x: at.x + x * radius, y: at.y + y * radius });
            format!(r#"<path d="{}Z" fill="{PEAK_INK}"/>"#, line(&corners))
        }
        Shape::Trail(Trail { points, width }) => format!(
            r#"<path d="{}" fill="none" stroke="{TRAIL_INK}" stroke-width="{width}" stroke-dasharray="{:.1} 2"/>"#,
            line(points),
            3.5 * width
        ),
    }
}

/// Draws a name over a pale halo. `textLength` keeps it to its measured width in any font. With
/// fewer decimals, a peak's name wouldn't quite start on its pixel.
fn label(landmark: &Landmark, pose: &Pose) -> String {
    let (size, text) =
        (landmark.font_size, landmark.text.replace('&', "&amp;").replace('<', "&lt;"));
    let (ink, style) = match landmark.shape {
        Shape::Peak(_) => (PEAK_INK, "normal"),
        Shape::Trail(_) => (TRAIL_INK, "oblique"),
    };
    let (Point { x, y }, degrees) = (pose.center, pose.angle.to_degrees());
    let (baseline, width) = (baseline(landmark, pose), font::width(&landmark.text, size));
    format!(
        r##"<text transform="translate({x:.3} {y:.2}) rotate({degrees:.2})" y="{baseline:.2}" text-anchor="middle" textLength="{width:.2}" font-size="{size}" font-style="{style}" fill="{ink}" stroke="#fbf8ee" stroke-opacity="0.8" stroke-width="2.5" paint-order="stroke">{text}</text>"##
    )
}

/// Returns how far a name's baseline is below its center. If the library lined the name up with the
/// pixels, that's on a whole pixel too.
fn baseline(landmark: &Landmark, pose: &Pose) -> f64 {
    let drop = font::BASELINE * landmark.font_size;
    match (&landmark.shape, landmark.pin) {
        (Shape::Peak(_), None) => (pose.center.y + drop).round() - pose.center.y,
        _ => drop,
    }
}

/// A leader is thin, solid and dark, so that nobody takes it for a path.
fn leader_line(Leader { start, end }: &Leader) -> String {
    format!(
        r#"<line x1="{:.2}" y1="{:.2}" x2="{:.2}" y2="{:.2}" stroke="{PEAK_INK}" stroke-width="0.8"/>"#,
        start.x, start.y, end.x, end.y
    )
}

fn legend(layout: &Layout) -> String {
    let left_out = layout.fates.iter().filter(|fate| matches!(fate, Fate::LeftOut(_))).count();
    let (all, shown) = (layout.fates.len(), layout.fates.len() - left_out);
    let (width, height) = (LEGEND.right - LEGEND.left, LEGEND.bottom - LEGEND.top);
    format!(
        r##"<g transform="translate({} {})" fill="{PEAK_INK}" font-size="12">
<rect width="{width}" height="{height}" fill="#fbf8ee" stroke="{PEAK_INK}"/>
<text x="16" y="36" font-size="24">The Orrin Range</text>
<text x="16" y="62">Contours every {CONTOUR_METERS} m</text>
<text x="16" y="82">{shown} of {all} names shown</text>
</g>"##,
        LEGEND.left, LEGEND.top
    )
}
