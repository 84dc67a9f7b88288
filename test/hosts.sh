#!/bin/sh
# Builds the crate, and runs the Rust caller and its tests. It runs in the package's folder.
set -eu

stet build --lib rust refill.stet -o dist/rust
export CARGO_TARGET_DIR="$PWD/dist/target"
cargo test --offline --quiet --manifest-path hosts/rust/Cargo.toml
cargo run --offline --quiet --manifest-path hosts/rust/Cargo.toml -- hosts/rust/logs > dist/plan.txt
diff hosts/rust/expected.txt dist/plan.txt

# README.md shows the example as it is, and what it prints.
readme_block() { awk -v start="\`\`\`$1" '/^```/ { inside = ($0 == start); next } inside' README.md; }
readme_block rust | diff - hosts/rust/examples/first_plan.rs
cargo run --offline --quiet --manifest-path hosts/rust/Cargo.toml --example first_plan > dist/first_plan.txt
readme_block text | diff - dist/first_plan.txt
