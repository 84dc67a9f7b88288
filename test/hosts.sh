#!/bin/sh
# Builds the crate, and runs the Rust caller and its tests. It runs in the package's folder.
set -eu

stet build --lib rust refill.stet -o dist/rust
export CARGO_TARGET_DIR="$PWD/dist/target"
cargo test --offline --quiet --manifest-path hosts/rust/Cargo.toml
cargo run --offline --quiet --manifest-path hosts/rust/Cargo.toml -- hosts/rust/logs > dist/plan.txt
diff hosts/rust/expected.txt dist/plan.txt
