#!/bin/sh
# Builds the library for Rust, and runs the caller's tests. It runs in the package's folder.
set -e

stet build --lib rust citations.stet -o dist/rust
cargo test --offline --quiet --manifest-path hosts/rust/Cargo.toml
