//! What crosses between Rust and the library: a map, its answer, and refusals of bad numbers.
use stet_hikelabels::*;

fn summit(x: f64, width: f64) -> Feature {
    Feature {
        shape: Shape::Peak(Peak { at: Point { x, y: 100.0 }, radius: 4.0 }),
        name: Some(Name { width, height: 10.0, importance: 1 }),
    }
}

fn sheet_of(features: Vec<Feature>) -> Sheet {
    Sheet::with_defaults(features)
}

fn refusal(sheet: &Sheet) -> String {
    let error = place_labels(sheet).unwrap_err();
    assert_eq!(error.kind, stet::ErrorKind::InvalidArgument);
    error.to_string()
}

#[test]
fn a_peak_gets_its_name() {
    let fates = place_labels(&sheet_of(vec![summit(100.0, 60.0)])).unwrap();
    assert!(matches!(&fates[..], [Fate::Placed(pose)] if pose.center.x > 130.0));
}

#[test]
fn a_bad_number_is_refused_and_the_message_says_where() {
    for bad in [f64::NAN, f64::INFINITY, -1e13] {
        for feature in [summit(bad, 60.0), summit(100.0, bad)] {
            let message = refusal(&sheet_of(vec![summit(0.0, 60.0), feature]));
            assert!(message.contains("features[1]"), "{message}");
        }
    }
}
