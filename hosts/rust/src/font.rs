//! Measures text. Fonts are the renderer's business, so the library only ever sees these sizes.

pub const FAMILY: &str = "DejaVu Sans, Verdana, sans-serif";

/// The height of a line, and how far its baseline is below its middle, in ems.
pub const HEIGHT: f64 = 1.1;
pub const BASELINE: f64 = 0.3;

/// The advance of each character from ' ' to '~', in hundredths of an em.
const ADVANCES: [u8; 95] = [
    32, 40, 46, 84, 64, 95, 78, 27, 39, 39, 50, 84, 32, 36, 32, 34, 64, 64, 64, 64, 64, 64, 64, 64,
    64, 64, 34, 34, 84, 84, 84, 53, 100, 68, 69, 70, 77, 63, 58, 77, 75, 29, 29, 66, 56, 86, 75,
    79, 60, 79, 69, 63, 61, 73, 68, 99, 69, 61, 69, 39, 34, 39, 84, 50, 50, 61, 63, 55, 63, 62, 35,
    63, 63, 28, 28, 58, 28, 97, 63, 61, 63, 63, 41, 52, 39, 63, 59, 82, 59, 59, 52, 64, 34, 64, 84,
];

/// Returns the width of a line of text. A character outside ASCII is given a whole em.
pub fn width(text: &str, size: f64) -> f64 {
    let advance = |c: char| match c {
        ' '..='~' => f64::from(ADVANCES[c as usize - 32]) / 100.0,
        _ => 1.0,
    };
    text.chars().map(advance).sum::<f64>() * size
}
