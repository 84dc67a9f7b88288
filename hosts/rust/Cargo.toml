[package]
name = "dashboard"
version = "0.1.0"
edition = "2021"

[dependencies]
stet_refill = { path = "../../dist/rust" }
