#!/bin/sh
# Audits, compares and times more and larger maps than test/hosts.sh has time for. Run it in the
# package's folder.
set -eu

stet build --lib rust hikelabels.stet -o dist/rust
cargo test --release --offline --quiet --manifest-path hosts/rust/Cargo.toml -- --ignored
