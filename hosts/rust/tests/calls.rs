//! What crosses between Rust and the library: a map, its answer, and refusals of bad numbers.
mod samples;

use samples::{finished, name, named, sheet_of, summit_at, with_leaders};
use stet_hikelabels::*;

fn pinned(x: f64, angle: f64) -> Feature {
    let pin = Some(Pose { center: Point { x, y: 0.1 + 0.2 }, angle });
    Feature { shape: summit_at(100.0, 100.0), name: Some(Name { pin, ..name() }) }
}

fn lone_peak() -> Sheet {
    sheet_of(600.0, 600.0, [named(summit_at(100.0, 100.0))])
}

fn refusal(sheet: &Sheet) -> String {
    let error = place_labels(sheet).unwrap_err();
    assert_eq!(error.kind, stet::ErrorKind::InvalidArgument);
    error.to_string()
}

#[test]
fn a_peak_gets_its_name() {
    let layout = finished(&lone_peak());
    assert!(matches!(&layout.fates[..], [Fate::Placed(pose)] if pose.center.x > 130.0));
}

#[test]
fn a_bad_number_is_refused_and_the_message_says_where() {
    for bad in [f64::NAN, f64::INFINITY, -1e13] {
        let bad_width =
            Feature { shape: summit_at(100.0, 100.0), name: Some(Name { width: bad, ..name() }) };
        for feature in [named(summit_at(bad, 100.0)), bad_width, pinned(bad, 0.0), pinned(0.0, bad)]
        {
            let message = refusal(&sheet_of(600.0, 600.0, [named(summit_at(0.0, 100.0)), feature]));
            assert!(message.contains("features[1]"), "{message}");
        }
    }
}

#[test]
fn a_bad_longest_leader_is_refused_and_the_message_says_where() {
    for longest in [0.0, -1.0, f64::NAN, 2e12] {
        let message = refusal(&with_leaders(lone_peak(), longest, 5));
        assert!(message.contains("leaders") && message.contains("longest"), "{message}");
    }
}

#[test]
fn a_bad_pixel_is_refused_and_the_message_says_where() {
    for bad in [0.0, -1.0, f64::NAN, 2e12] {
        let message = refusal(&Sheet { pixel: Some(bad), ..lone_peak() });
        assert!(message.contains("pixel"), "{message}");
    }
}

#[test]
fn clashing_pins_come_back_unmoved_in_a_draft() {
    let sheet = sheet_of(600.0, 600.0, [pinned(1.0 / 3.0, 7.0), pinned(2.0 / 3.0, -0.3)]);
    let outcome = place_labels(&sheet).unwrap();
    let Outcome::Draft { layout, clashes } = outcome else { panic!("{outcome:?}") };
    assert_eq!(clashes, [Clash { first: 0, second: 1 }]);
    for (feature, fate) in sheet.features.iter().zip(layout.fates) {
        assert_eq!(fate, Fate::Pinned(feature.name.as_ref().unwrap().pin.unwrap()));
    }
}

#[test]
fn an_empty_frame_and_a_bad_area_are_refused() {
    let mut sheet = sheet_of(600.0, 600.0, []);
    sheet.frame.right = sheet.frame.left;
    assert!(refusal(&sheet).contains("the frame is empty"));

    let mut sheet = sheet_of(600.0, 600.0, []);
    sheet.keep_clear.push(Area { outline: vec![Point { x: f64::NAN, y: 0.0 }] });
    assert!(refusal(&sheet).contains("keep_clear[0]"));
}
