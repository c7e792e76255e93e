[package]
name = "mapmaker"
version = "0.1.0"
edition = "2021"
rust-version = "1.82"

[dependencies]
stet_hikelabels = { path = "../../dist/rust" }
