[package]
name = "check-brief"
version = "0.1.0"
edition = "2021"

[dependencies]
stet_citations = { path = "../../dist/rust" }
