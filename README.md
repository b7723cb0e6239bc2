# stepper

A debugger's stepping controller, as a library for a host that's written in Rust. The host runs the program and reports each stop. The library says where to plant or lift breakpoints, which threads to resume, and when to show a stop to the developer. It does step into, over and out, and breakpoints with hit counts.

## Try it

    stet release --lib rust stepper.stet -o dist/rust
    cargo run -q --manifest-path hosts/rust/Cargo.toml -- break:9:1 continue over out over into out continue

That debugs a toy engine, in which two threads run the same recursive function. With no commands, it lists the source.

    continue  thread 1 hit a breakpoint at compound:9  rest = compound(years - 1)
    over      thread 1 stepped at compound:10  rest + rest / 20
    out       thread 1 stepped at payout:2  balance = compound(years)
    over      thread 1 stepped at payout:3  fee = one_percent(balance)
    into      thread 1 stepped at one_percent:13  amount / 100
    out       thread 1 stepped at payout:4  balance - fee
    continue  the program ended with {1: 1091, 2: 1262}

## Use it

Add `stet_stepper = { path = "dist/rust" }` to your dependencies. [hosts/rust/src/lib.rs](hosts/rust/src/lib.rs) is a whole host to start from.

```rust
use stet_stepper::{Cause, Controller, Function, Line, Next, Row, StepKind, Stop};

fn main() -> Result<(), Box<dyn std::error::Error>> {
    let row = |start, number| Row::with_defaults(start, Line { file: 0, number });
    let function = Function::with_defaults("main".into(), vec![row(100, 1), row(110, 2)], 120);
    let mut controller = Controller::new(&[function])?;

    // Thread 7 is paused on line 1. A stack is its position, and then each return address.
    let orders = controller.step(7, StepKind::Over, &[100])?;
    assert_eq!((orders.patches.plant, orders.next), (vec![110], Next::ResumeAll));

    let orders = controller.report(&Stop { thread: 7, cause: Cause::Trap, stack: vec![110] })?;
    assert_eq!(orders.patches.lift, [110]);
    assert!(matches!(orders.next, Next::Show(_)));
    Ok(())
}
```

While the program is paused, call `set_breakpoint`, `remove_breakpoint`, `step` or `resume`. Make the patches that come back, and then do what `next` says: resume all threads, run one instruction of one thread, or show a stop. Whenever a thread stops, pause them all and `report` it:

| Cause | When |
|-|-|
| `Trap` | It reached a planted breakpoint. Give the breakpoint's own position. If several threads did, report one, and leave the others to reach theirs again. |
| `RanOne` | It ran the instruction that `RunOne` asked for. Report this before a pause or an error that came with it. |
| `Blocked` | That instruction has to wait for another thread. The breakpoint goes back in, the others run, and it's tried again. |
| `Paused` | The developer asked to pause. **This is how a step is canceled.** |
| `Error` | It met an error that the developer should see. |
| `Caught` | An error unwound it to a handler. Report every one, or a step may miss that its frame has gone. |
| `Exited` | It ended. |

In the tables, each function is one run of positions. Start a row wherever the line or the inlined call changes, and wherever a handler or a jump from another line lands. Steps stop and breakpoints go where a row `begins_statement`, so clear that for a prologue and for the later rows of a statement. List any tail calls. Steps run through code that has no table.

## What's proved

For any tables and any order of calls, provided that the host follows its orders and reports true stacks:

- A step over or out finishes only in its own thread, and never with a deeper stack than it began with.
- All threads are only resumed with every one of the user's breakpoints planted. The only one that's ever lifted is where the one thread that's told to run has stopped.
- Whenever a stop is shown, no step is left, and exactly the user's breakpoints are planted. Running and stepping never change where those are.
- A call that's refused changes nothing.

## What's only tested

- That a step ends at all, and on the right line. That includes not finishing in a deeper inlined call or tail call, since those don't deepen the stack.
- Hit counts, finding a line's positions, and that setting or removing a breakpoint affects the right one.
- That no call panics. Some indexes and counters are checked at run time.

Thousands of random sessions, on random programs with three threads, compare every stop and hit count with a model that reads ahead in each thread's run. The Rust host is tested against the toy engine only.

With 100,000 functions and two million lines, loading took 120 ms, setting a breakpoint 11 ms, and passing a hit under 1 µs. Starting a step into took 8 ms, and gave the host 100,000 patches (see [NOTES.md](NOTES.md)).
