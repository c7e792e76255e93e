//! The invented range, from its landmarks to what the mapmaker sees.
mod samples;

use mapmaker::range::{distance, Range};
use mapmaker::{font, report, svg};
use samples::finished;
use std::process::Command;
use stet_hikelabels::*;

fn attribute<'a>(line: &'a str, key: &str) -> &'a str {
    let (_, rest) = line.split_once(&format!(" {key}=\"")).unwrap();
    rest.split('"').next().unwrap()
}

#[test]
fn the_first_range_shows_every_major_name_and_reports_the_lesser_ones_that_go() {
    let range = Range::invent(1);
    let layout = finished(&range.sheet());
    let lines = report::lines(&range, &layout, &[]);
    assert!((1..range.landmarks.len() / 4).contains(&lines.len()), "{lines:?}");
    for (landmark, fate) in range.landmarks.iter().zip(&layout.fates) {
        let is_left_out = matches!(fate, Fate::LeftOut(_));
        assert!(!is_left_out || landmark.importance < 2800, "{} is left out", landmark.text);
        let start = format!("Left out {}:", landmark.text);
        assert_eq!(lines.iter().any(|line| line.starts_with(&start)), is_left_out);
    }
}

/// How many names the first 60 ranges showed when the owner asked that no change lose over 1% of them.
const NAMES_IN_SIXTY_RANGES: usize = 5619;

#[test]
fn every_major_peak_is_named_and_so_are_most_other_features() {
    let mut shown = 0;
    for seed in 0..60 {
        let range = Range::invent(seed);
        for (landmark, fate) in range.landmarks.iter().zip(finished(&range.sheet()).fates) {
            let is_left_out = matches!(fate, Fate::LeftOut(_));
            assert!(!is_left_out || landmark.importance < 2900, "{seed}: {}", landmark.text);
            shown += usize::from(!is_left_out);
        }
    }
    assert!(100 * shown >= 99 * NAMES_IN_SIXTY_RANGES, "only {shown} names are shown");
}

#[test]
fn a_major_peak_is_named_though_only_a_narrow_place_is_left_beside_it() {
    let range = Range::invent(3);
    assert_eq!(range.landmarks[3].text, "Sorrel Horn");
    assert!(matches!(finished(&range.sheet()).fates[3], Fate::Placed(_)));
}

#[test]
fn the_ringed_peaks_of_range_nine_are_drawn_with_thin_solid_leaders() {
    let range = Range::invent(9);
    let layout = finished(&range.sheet());
    let picture = svg::draw(&range, &layout);
    let lines: Vec<_> = picture.lines().filter(|line| line.starts_with("<line ")).collect();
    assert_eq!(lines.len(), 2);

    for (line, (at, text)) in lines.iter().zip([(1, "The Anvil"), (2, "Greywether")]) {
        let Fate::WithLeader { leader, .. } = layout.fates[at] else { panic!("{text}") };
        let number = |key: &str| -> f64 { attribute(line, key).parse().unwrap() };
        assert!(distance(Point { x: number("x1"), y: number("y1") }, leader.start) < 0.01);
        assert!(distance(Point { x: number("x2"), y: number("y2") }, leader.end) < 0.01);
        assert!(number("stroke-width") < 1.0 && !line.contains("dash"), "{line}");
        assert_eq!(range.landmarks[at].text, text);
        assert!(picture.contains(&format!(">{text}</text>")));
    }
}

#[test]
fn a_placed_peaks_text_starts_on_a_whole_pixel_and_has_its_baseline_on_one() {
    let range = Range::invent(9);
    let layout = finished(&range.sheet());
    let picture = svg::draw(&range, &layout);
    let mut lined_up = 0;
    for (landmark, fate) in range.landmarks.iter().zip(&layout.fates) {
        let ending = format!(">{}</text>", landmark.text);
        let Some(line) = picture.lines().find(|line| line.ends_with(&ending)) else { continue };
        let number = |key: &str| -> f64 { attribute(line, key).parse().unwrap() };
        let words = attribute(line, "transform").split(['(', ' ', ')']);
        let center: Vec<f64> = words.filter_map(|word| word.parse().ok()).collect();
        let moved = (number("y") - font::BASELINE * landmark.font_size).abs();

        if let (Shape::Peak(_), Fate::Placed(_) | Fate::WithLeader { .. }) = (&landmark.shape, fate)
        {
            let start = [center[0] - number("textLength") / 2.0, center[1] + number("y")];
            assert!(
                start.iter().all(|it| (it - it.round()).abs() < 1e-9) && moved <= 0.5,
                "{line}"
            );
            lined_up += 1;
        } else {
            assert!(moved < 1e-9, "{line}");
        }
    }
    assert!(lined_up > 50, "{lined_up}");
}

#[test]
fn clashing_pins_are_reported_by_name() {
    let mut range = Range::invent(1);
    range.landmarks[1].pin = range.landmarks[0].pin;
    let Outcome::Draft { layout, clashes } = place_labels(&range.sheet()).unwrap() else {
        panic!("expected a draft")
    };
    let lines = report::lines(&range, &layout, &clashes);
    assert_eq!(lines[0], "The pins of Mount Orrin and The Anvil overlap.");
    assert!(lines.contains(&"The pin of The Anvil is too near Mount Orrin.".to_string()));
}

#[test]
fn the_program_draws_each_name_that_has_a_place_and_no_other() {
    let output = Command::new(env!("CARGO_BIN_EXE_mapmaker")).arg("7").output().unwrap();
    assert!(output.status.success());

    let range = Range::invent(7);
    let layout = finished(&range.sheet());
    let picture = String::from_utf8(output.stdout).unwrap();
    assert!(picture == svg::draw(&range, &layout), "the same seed drew another map");
    for (landmark, fate) in range.landmarks.iter().zip(&layout.fates) {
        let times_drawn = picture.matches(&format!(">{}</text>", landmark.text)).count();
        assert_eq!(
            times_drawn,
            usize::from(!matches!(fate, Fate::LeftOut(_))),
            "{}",
            landmark.text
        );
    }
}
