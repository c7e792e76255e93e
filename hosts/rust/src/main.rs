//! Writes an SVG map of an invented range to standard output, and lists what was left out of it.
use mapmaker::{range::Range, report, svg};
use std::{error::Error, io::Write};
use stet_hikelabels::{place_labels, Outcome};

fn main() -> Result<(), Box<dyn Error>> {
    let seed = match std::env::args().nth(1) {
        Some(text) => text.parse().map_err(|_| "usage: mapmaker [SEED] > map.svg")?,
        None => 1,
    };

    let range = Range::invent(seed);
    let (layout, clashes) = match place_labels(&range.sheet())? {
        Outcome::Finished(layout) => (layout, vec![]),
        Outcome::Draft { layout, clashes } => (layout, clashes),
    };

    for line in report::lines(&range, &layout, &clashes) {
        eprintln!("{line}");
    }
    if !clashes.is_empty() {
        return Err("move the pins that overlap, and try again".into());
    }
    Ok(std::io::stdout().write_all(svg::draw(&range, &layout).as_bytes())?)
}
