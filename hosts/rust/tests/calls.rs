//! What crosses between Rust and the library: a map, its answer, and refusals of bad numbers.
use stet_hikelabels::*;

fn summit(x: f64, width: f64) -> Feature {
    Feature {
        shape: Shape::Peak(Peak { at: Point { x, y: 100.0 }, radius: 4.0 }),
        name: Some(Name { width, height: 10.0, importance: 1, pin: None }),
    }
}

fn pinned(x: f64, angle: f64) -> Feature {
    let mut feature = summit(100.0, 60.0);
    feature.name.as_mut().unwrap().pin = Some(Pose { center: Point { x, y: 0.1 + 0.2 }, angle });
    feature
}

fn sheet_of(features: Vec<Feature>) -> Sheet {
    Sheet::with_defaults(
        Bounds { left: 0.0, top: 0.0, right: 600.0, bottom: 600.0 },
        features,
        vec![],
    )
}

fn refusal(sheet: &Sheet) -> String {
    let error = place_labels(sheet).unwrap_err();
    assert_eq!(error.kind, stet::ErrorKind::InvalidArgument);
    error.to_string()
}

#[test]
fn a_peak_gets_its_name() {
    let outcome = place_labels(&sheet_of(vec![summit(100.0, 60.0)])).unwrap();
    let Outcome::Finished(layout) = outcome else { panic!("{outcome:?}") };
    assert!(matches!(&layout.fates[..], [Fate::Placed(pose)] if pose.center.x > 130.0));
}

#[test]
fn a_bad_number_is_refused_and_the_message_says_where() {
    for bad in [f64::NAN, f64::INFINITY, -1e13] {
        for feature in [summit(bad, 60.0), summit(100.0, bad), pinned(bad, 0.0), pinned(0.0, bad)] {
            let message = refusal(&sheet_of(vec![summit(0.0, 60.0), feature]));
            assert!(message.contains("features[1]"), "{message}");
        }
    }
}

#[test]
fn a_bad_longest_leader_is_refused_and_the_message_says_where() {
    for longest in [0.0, -1.0, f64::NAN, 2e12] {
        let leaders = Some(Leaders { longest, least_importance: 5 });
        let message = refusal(&Sheet { leaders, ..sheet_of(vec![summit(100.0, 60.0)]) });
        assert!(message.contains("leaders") && message.contains("longest"), "{message}");
    }
}

#[test]
fn a_bad_pixel_is_refused_and_the_message_says_where() {
    for bad in [0.0, -1.0, f64::NAN, 2e12] {
        let message = refusal(&Sheet { pixel: Some(bad), ..sheet_of(vec![summit(100.0, 60.0)]) });
        assert!(message.contains("pixel"), "{message}");
    }
}

#[test]
fn clashing_pins_come_back_unmoved_in_a_draft() {
    let sheet = sheet_of(vec![pinned(1.0 / 3.0, 7.0), pinned(2.0 / 3.0, -0.3)]);
    let outcome = place_labels(&sheet).unwrap();
    let Outcome::Draft { layout, clashes } = outcome else { panic!("{outcome:?}") };
    assert_eq!(clashes, [Clash { first: 0, second: 1 }]);
    for (feature, fate) in sheet.features.iter().zip(layout.fates) {
        assert_eq!(fate, Fate::Pinned(feature.name.as_ref().unwrap().pin.unwrap()));
    }
}

#[test]
fn an_empty_frame_and_a_bad_area_are_refused() {
    let mut sheet = sheet_of(vec![]);
    sheet.frame.right = sheet.frame.left;
    assert!(refusal(&sheet).contains("the frame is empty"));

    let mut sheet = sheet_of(vec![]);
    sheet.keep_clear.push(Area { outline: vec![Point { x: f64::NAN, y: 0.0 }] });
    assert!(refusal(&sheet).contains("keep_clear[0]"));
}
