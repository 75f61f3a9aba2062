#!/bin/sh
# Builds the library as a Rust crate, and runs the animator's tests against it.
set -eu

stet build --lib rust siteswap.stet -o dist/rust
cargo test --offline --quiet --manifest-path animator/Cargo.toml
