//! Tells the mapmaker, in words, what the library left out or warned of.
use crate::range::Range;
use stet_hikelabels::*;

pub fn lines(range: &Range, layout: &Layout, clashes: &[Clash]) -> Vec<String> {
    let text = |feature: usize| range.landmarks[feature].text.as_str();
    let mut lines = vec![];
    for clash in clashes {
        lines.push(format!(
            "The pins of {} and {} overlap.",
            text(clash.first),
            text(clash.second)
        ));
    }
    for warning in &layout.warnings {
        let obstacle = obstacle(range, &warning.obstacle);
        lines.push(format!("The pin of {} is too near {obstacle}.", text(warning.feature)));
    }
    for (feature, fate) in layout.fates.iter().enumerate() {
        if let Fate::LeftOut(why) = fate {
            lines.push(format!("Left out {}: {}.", text(feature), reason(range, why)));
        }
    }
    lines
}

fn reason(range: &Range, why: &Reason) -> String {
    match why {
        Reason::CrowdedOut(winners) => {
            let names: Vec<_> =
                winners.iter().map(|&at| range.landmarks[at].text.as_str()).collect();
            format!("its room went to {}", names.join(", "))
        }
        Reason::NoSpot(Lack::Blocked(obstacles)) => {
            let names: Vec<_> = obstacles.iter().map(|each| obstacle(range, each)).collect();
            format!("it would be too near {}", names.join(", "))
        }
        Reason::NoSpot(Lack::OffTheMap) => "it's off the map".into(),
        Reason::NoSpot(Lack::TooShort) => "the trail is shorter than its name".into(),
        Reason::NoSpot(Lack::TooWinding) => "the trail has no gentle stretch".into(),
    }
}

fn obstacle<'a>(range: &'a Range, obstacle: &Obstacle) -> &'a str {
    match obstacle {
        Obstacle::Edge => "the edge",
        Obstacle::ClearArea(area) => ["the legend", "the lake"][*area],
        Obstacle::Neighbor(feature) => &range.landmarks[*feature].text,
        Obstacle::OwnFeature => "its own summit or trail",
    }
}
