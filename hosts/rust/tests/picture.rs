//! The invented range, from its landmarks to what the mapmaker sees.
use mapmaker::{range::Range, report, svg};
use std::process::Command;
use stet_hikelabels::*;

fn finished(range: &Range) -> Layout {
    match place_labels(&range.sheet()).unwrap() {
        Outcome::Finished(layout) => layout,
        draft => panic!("{draft:?}"),
    }
}

#[test]
fn the_first_range_shows_every_major_name_and_reports_the_lesser_ones_that_go() {
    let range = Range::invent(1);
    let layout = finished(&range);
    let lines = report::lines(&range, &layout, &[]);
    assert!((1..range.landmarks.len() / 4).contains(&lines.len()), "{lines:?}");
    for (landmark, fate) in range.landmarks.iter().zip(&layout.fates) {
        let is_left_out = matches!(fate, Fate::LeftOut(_));
        assert!(!is_left_out || landmark.importance < 2800, "{} is left out", landmark.text);
        let start = format!("Left out {}:", landmark.text);
        assert_eq!(lines.iter().any(|line| line.starts_with(&start)), is_left_out);
    }
}

/// A major peak may be so ringed by summits that any place could be misread, but it never has a
/// place and loses it.
#[test]
fn no_major_peak_is_crowded_out() {
    for seed in 0..20 {
        let range = Range::invent(seed);
        for (landmark, fate) in range.landmarks.iter().zip(finished(&range).fates) {
            let is_crowded_out = matches!(fate, Fate::LeftOut(Reason::CrowdedOut(_)));
            assert!(!is_crowded_out || landmark.importance < 2900, "{seed}: {}", landmark.text);
        }
    }
}

#[test]
fn a_major_peak_is_named_though_only_a_narrow_place_is_left_beside_it() {
    let range = Range::invent(3);
    assert_eq!(range.landmarks[3].text, "Sorrel Horn");
    assert!(matches!(finished(&range).fates[3], Fate::Placed(_)));
}

#[test]
fn clashing_pins_are_reported_by_name() {
    let mut range = Range::invent(1);
    range.landmarks[1].pin = range.landmarks[0].pin;
    let Outcome::Draft { layout, clashes } = place_labels(&range.sheet()).unwrap() else {
        panic!("expected a draft")
    };
    let lines = report::lines(&range, &layout, &clashes);
    assert_eq!(lines[0], "The pins of Mount Orrin and The Anvil overlap.");
    assert!(lines.contains(&"The pin of The Anvil is too near Mount Orrin.".to_string()));
}

#[test]
fn the_program_draws_each_name_that_has_a_place_and_no_other() {
    let output = Command::new(env!("CARGO_BIN_EXE_mapmaker")).arg("7").output().unwrap();
    assert!(output.status.success());

    let range = Range::invent(7);
    let layout = finished(&range);
    let picture = String::from_utf8(output.stdout).unwrap();
    assert!(picture == svg::draw(&range, &layout), "the same seed drew another map");
    for (landmark, fate) in range.landmarks.iter().zip(&layout.fates) {
        let times_drawn = picture.matches(&format!(">{}</text>", landmark.text)).count();
        assert_eq!(
            times_drawn,
            usize::from(!matches!(fate, Fate::LeftOut(_))),
            "{}",
            landmark.text
        );
    }
}
