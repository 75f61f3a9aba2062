[package]
name = "animator"
version = "0.1.0"
edition = "2021"

[dependencies]
stet_siteswap = { path = "../dist/rust" }
