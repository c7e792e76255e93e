//! Checks that the reason for leaving a name out is true.
use super::{geometry::*, obstacles::*, places::*};
use std::collections::BTreeSet;
use stet_hikelabels::*;

/// A name has no spot only for the reason that's given. If it's blocked, then each of its places
/// has a listed obstacle in its way. The list has nothing else, and unless it's long, it has all.
pub fn check_lack(sheet: &Sheet, feature: usize, name: &Name, lack: &Lack) {
    let shape = &sheet.features[feature].shape;
    if let (Lack::TooWinding, Shape::Trail(trail)) = (lack, shape) {
        assert!(!is_gentle_from_a_corner(sheet.frame, trail, name), "{feature} isn't too winding");
    }

    let (groups, listed) = match (places(sheet, feature, name), lack) {
        (Err(due), _) => return assert_eq!(*lack, due, "{feature}"),
        (Ok(groups), Lack::Blocked(listed)) => (groups, listed),
        (Ok(_), _) => panic!("{feature} has places, and isn't {lack:?}"),
    };

    let (given, mut due) = (BTreeSet::from_iter(listed.iter().cloned()), BTreeSet::new());
    for place in groups.concat() {
        let found = obstacles_at(sheet, feature, name, place);
        assert!(!found.is_disjoint(&given), "nothing listed keeps {feature} off {:?}", place.pose);
        due.extend(found);
    }

    assert!(given.len() == listed.len() && given.is_subset(&due), "{feature}: {listed:?}");
    assert!(given.len() >= 8 || given == due, "{feature}: {given:?} isn't {due:?}");
}

/// A name is crowded out only if it has a clear place, and each group of its places that has one
/// lost one to a name that may displace it. For a peak, that's every clear place.
pub fn check_winners(
    sheet: &Sheet,
    labels: &[Label],
    feature: usize,
    name: &Name,
    winners: &[usize],
) {
    let is_lost =
        |takers: &Vec<usize>| !takers.is_empty() && takers.iter().all(|it| winners.contains(it));

    let mut to_blame = BTreeSet::new();
    for mut group in places(sheet, feature, name).unwrap() {
        group.retain(|&place| obstacles_at(sheet, feature, name, place).is_empty());
        let takers: Vec<_> =
            group.iter().map(|&place| takers_of(sheet, labels, feature, name, place)).collect();
        assert!(
            group.is_empty() || takers.iter().any(is_lost),
            "{feature} had room at {:?}",
            group[0].pose
        );
        to_blame.extend(takers.concat());
    }

    assert!(!winners.is_empty() && winners.is_sorted_by(|a, b| a < b), "{feature}");
    for winner in winners {
        assert!(to_blame.contains(winner), "{winner} didn't displace {feature}");
    }
}

/// Returns the other features whose labels are on a place, and may displace this name.
pub fn takers_of(
    sheet: &Sheet,
    labels: &[Label],
    feature: usize,
    name: &Name,
    place: Place,
) -> Vec<usize> {
    let rank = |feature: usize, name: &Name| {
        (name.pin.is_some(), name.importance, is_peak(sheet, feature))
    };
    let wanted = place.label(feature, name);
    labels
        .iter()
        .filter(|it| it.feature != feature && rank(it.feature, it.name) >= rank(feature, name))
        .filter(|it| it.crowds(&wanted, sheet.spacing))
        .map(|it| it.feature)
        .collect()
}
