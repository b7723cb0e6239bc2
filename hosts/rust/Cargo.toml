[package]
name = "debugger"
version = "0.1.0"
edition = "2021"

[dependencies]
stet_stepper = { path = "../../dist/rust" }
