//! A small map renderer that has the hikelabels library place its names.
pub mod font;
pub mod range;
pub mod report;
pub mod svg;
pub mod terrain;
