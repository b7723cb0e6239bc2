# stepper

A stepping controller for a debugger whose host is written in Rust. SPEC.md says what it's for.
