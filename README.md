# stepper

This library is the part of a debugger that works out how to step. It's called by a *host*, a Rust program that runs the code being debugged. The host supplies tables that link instruction positions to source lines, and reports each time that a thread stops. The library says where to plant or lift breakpoints, which threads to resume, and when to show a stop to the developer.

It does step into, step over and step out, through recursion, inlined calls and errors, while other threads run. It keeps three rules, and all three are proved for a host that does what this page asks:

1. Stepping over a call never finishes inside a deeper call of the same function.
2. Other threads stay paused whenever one of the developer's breakpoints is briefly lifted.
3. When a step ends or is canceled, exactly the developer's own breakpoints remain planted, apart from any that are switched off.

## Try it

These commands build the library, and debug a toy engine in which two threads run the same recursive function. `break:9:1` sets a breakpoint for the first hit of line 9.

    stet release --lib rust stepper.stet -o dist/rust
    cargo run -q --manifest-path hosts/rust/Cargo.toml -- break:9:1 continue over out over into out continue

The second one prints this:

    continue  thread 1 hit a breakpoint at compound:9  rest = compound(years - 1)
    over      thread 1 stepped at compound:10  rest + rest / 20
    out       thread 1 stepped at payout:2  balance = compound(years)
    over      thread 1 stepped at payout:3  fee = one_percent(balance)
    into      thread 1 stepped at one_percent:13  amount / 100
    out       thread 1 stepped at payout:4  balance - fee
    continue  the program ended with {1: 1091, 2: 1262}

Run it with nothing after the `--` to see the toy program's source and the other commands.

## Words used here

- A **trap** is an instruction that the host has patched, so that any thread which reaches it stops. The developer's breakpoints need traps, and a step plants temporary ones. **Patches** say which traps to plant and which to lift.
- A thread that reaches a breakpoint makes a **hit**. The hit is **due** if the breakpoint's rule asks to show it, as in "only the third time".
- The developer can **follow** one thread. Any other thread whose hit is due is then **held**: it stays paused where it is, and its hit is shown later, so that it doesn't cancel a step.
- A thread is **on a calling line** if it stands at the start of an inlined call, but is still shown in the caller.
- An inlined call is **marked** if the tables say that it's made in the middle of a statement.

## Use it

Add `stet_stepper = { path = "dist/rust" }` to your dependencies. This program steps over one line, and [hosts/rust/src/lib.rs](hosts/rust/src/lib.rs) is a whole host to start from.

```rust
use stet_stepper::{Cause, Controller, Function, Line, Next, Row, StepKind, Stop};

fn main() -> Result<(), Box<dyn std::error::Error>> {
    let row = |start, number| Row::with_defaults(start, Line { file: 0, number });
    let function = Function::with_defaults("main".into(), vec![row(100, 1), row(110, 2)], 120);
    let mut controller = Controller::new(&[function])?;

    // Thread 7 is paused on line 1. A stack is its position, and then each return address.
    let orders = controller.step(7, StepKind::Over, &[100])?;
    assert_eq!((orders.patches.plant, orders.next), (vec![110], Next::ResumeAllBut(vec![])));

    let orders = controller.report(&Stop { thread: 7, cause: Cause::Trap, stack: vec![110] })?;
    assert_eq!(orders.patches.lift, [110]);
    assert!(matches!(orders.next, Next::Show(_)));
    Ok(())
}
```

While the program is paused, you can pass on the developer's commands:

- `step` and `resume` let the program go on. Either may show a stop at once, if a hit was held, or if one is due for a thread on a calling line.
- `set_breakpoint`, `remove_breakpoint` and `switch_breakpoint` return just the patches to make. A breakpoint that's switched off keeps its id, its rule and its count. A hit that's already held for it is still shown, unless you remove the breakpoint.
- `follow` chooses a thread, and only that one can be stepped until `unfollow` is called or the thread ends.

At any time, `hits`, `is_on` and `followed` say how things stand, and `held_hits` lists the held hits, oldest first. [NOTES.md](NOTES.md) has the finer rules.

## What a host has to do

### Follow the orders, and report each stop

Make the patches that come back, and then do what `next` says: resume all threads but those that it names, run one instruction of one thread, or show a stop. You may skip a patch at a position that holds no instruction, such as the return address of a call that never returns.

Whenever a thread stops, pause them all, and `report` it with its whole stack and one of these causes:

| Cause | When to report it |
|-|-|
| `Trap` | It reached a trap. Give the trap's own position. If several threads did, report one, and leave the others to reach theirs again. Let them take turns. |
| `RanOne` | It ran the instruction that `RunOne` asked for. If it ended or came to a handler, report that instead. If it started a thread, keep that one paused. |
| `Blocked` | That instruction has to wait for another thread. The trap goes back in, the others run, and it's tried again. |
| `Paused` | The developer asked to pause. **This is how a step is canceled.** |
| `Error` | It met an error that the developer should see. |
| `Caught` | An error unwound it to a handler. Report every one, or a step may miss that its frame has gone. |
| `Exited` | It ended. Report this before any stop of a new thread that has the same number. |

Stops can come together:

- **If a pause or an error comes with `RanOne` or `Caught`,** report it second. In between, make the patches but run nothing. If `Caught` is answered with a stop to show, the second report would be refused, so show the error yourself along with that stop.
- **If several threads reach handlers or end at once,** report one, and keep the other reports, with their threads paused. After each order to resume, make its patches and report the next one without running anything. They're refused while a thread is to run alone or a stop is shown, so obey those orders first. If the developer steps such a thread in the meantime, drop its `Caught`, since that step begins at the handler.

### Keep held threads paused

- **Keep every thread that `ResumeAllBut` names paused,** even if its trap has been lifted. Each order has the whole list, and a thread that's no longer in it runs like any other.
- **Report only `Paused`, `Error` or `Exited` for a held thread.** If it stands at a trap, don't report that again. If it's ended from outside, report that after an order to resume.
- **Call `report_stall` if nothing can run** after an order to resume that names any held threads. That's when every other thread is waiting, or there's none. The oldest held hit is then shown, since its thread may have a lock that the others need.
- **Count a thread that's blocked at a trap as waiting,** for as long as its instruction would still block. It reaches that trap again at each resume, so a host that only goes on reporting `Trap` and `Blocked` never stops.

### Supply the tables

- **Give each function as one run of positions.** Start a row wherever the line or the inlined call changes, and wherever a handler or a jump from another line lands. Steps run through code that has no table.
- **Clear `begins_statement` for a prologue, and for the later rows of a statement.** Steps stop and breakpoints go where it's set, so a line with two statements counts a hit for each.
- **Mark an inlined call that's made after its statement has begun,** by setting `is_mid_statement`. Both calls in `charge = round(fee(balance))` are such calls, if the line has an instruction ahead of them. A marked call is treated as a real one, at any depth of inlining. Step over goes through it, and step into finishes at its first statement. Its own lines take breakpoints, but it never begins a statement of its calling line, or of one further out.
- **List every tail call, conditional or not.** A listed instruction has made its call if it takes the thread to the start of its own function, or out of that function, in the same frame. The library tells that from the stack that comes with `RanOne`. Otherwise a step goes on as after any other instruction.

## Limits

The library can't tell when one of these is broken, and then gives wrong steps or counts with no warning:

- **The engine has to stop all threads together,** run one instruction of one thread when asked, and give the whole call stack at each stop.
- **Threads have to take turns** when several reach traps at once. A host that always reports the same one can hang, if that thread is waiting for one of the others.
- **Every tail call has to be listed.** A step over one that isn't can even finish in the new call.
- **An instruction that two threads must be in at once, such as a barrier, can't hold a trap,** since each thread is only ever sent past a trap alone. Traps go only at the start of a row, at a return address and on a listed tail call. So put another instruction, such as a no-op, just before it in the same row, and don't list it. In code that has no table, it only has to be kept from directly following a call.
- **The compiler has to give a line that opens with an inlined call an instruction and a row of its own,** ahead of the call, wherever the count would otherwise be wrong. Without that, a hit of that line is an arrival at the call's lowest statement. It then counts every pass of a loop that opens the call, counts adjacent unrolled copies once, and misses a call whose code doesn't start at its lowest statement.
- **The compiler has to mark each inlined call that's in the middle of a statement.** An unmarked call is taken to open a statement of its calling line, unless the statement before it in the table is on that line. So a statement that spans lines, or has a branch placed elsewhere, can count twice, and step over stops on each line that makes such a call.
- **Rows that were moved into an inlined call aren't supported.** A step in that call ends at the first row that's outside it, even if the call goes on.
- **Functions that are split into hot and cold parts aren't supported.** Step over runs through the other part.

These apply to every host:

- **Step into plants a trap at the start of every function,** since the tables don't say where calls go. That catches indirect calls and callbacks, and costs the host one patch for each function.
- **A stop that's shown for another reason cancels a step.** Even another thread's breakpoint does, unless the stepped thread is being followed.
- **A thread that spins on a held one looks as if it's running,** so the host can't report a stall, and the developer has to pause. To let the held thread go, stop following or follow that one, and resume.
- **A thread that's resumed with no trap under it is taken to have left.** So one that never moved, as when it waits for a lock, is counted again if its breakpoint was off for that resume and is then switched on.

## What's proved

The three rules above are proved, and so are those below. They hold for any tables and any order of calls, as long as the call doesn't panic. The proofs take it that the host makes its patches, follows its orders and reports every stop truly.

**Steps**
- Unless another stop cuts it short, a step over or out ends in its own thread, and never in a deeper call, real or inlined. A step out has left its call by then. Once a listed tail call has been made, either can only end in a caller.
- A stop is shown as soon as the stepped thread reports a trap or a handler where its step should end. Whenever threads resume together, a trap is planted at each such place that the step could reach next, or on the only way there. The exception is a handler, which the host has to report.
- No statement in a marked call ends a step over that began outside it, unless the step returns or is unwound to there.
- A step that comes back to a caller's frame is shown inside the inlined calls there that its thread was already in, unless a breakpoint further out is due. A step over or out that returns there is shown in no other.
- Another thread can cut a step short, but can't finish it or change where it ends.

**Breakpoints,** at the positions that were found for their lines
- Whenever threads resume together, every breakpoint that's on is planted.
- A thread that arrives adds one hit to each breakpoint there that's on, and makes those hits before any thread runs, unless it's held. Being paused, blocked or stepped where it stands doesn't count it again. Having only met a step's trap there doesn't make it miss a breakpoint that's set later.
- Every hit that's due is shown or held, and no other is. It's shown in the breakpoint's own call.
- Setting, removing or switching a breakpoint leaves the others as they were, and running changes only their counts. A count never changes while its breakpoint is off, or by being switched. No id is given twice.

**Following and holding**
- A hit that comes due is held just when another thread is being followed, and holding it cancels no step.
- A held thread is never told to run. Its hit keeps its breakpoints, its call and its turn until it's shown, its breakpoints are removed or its thread ends. It's never shown or counted twice.
- A resume or a step first shows the followed thread's held hit. With none followed, it shows the stepped thread's, or else the oldest.

**Refusals**
- A call that's refused changes nothing.
- A command is only refused if the program isn't paused, the breakpoint is unknown, or no statement was found on its line. A step is also refused if its stack is empty, it has no caller to end in, or another thread is being followed.
- A report is only refused if it lacks a stack that it needs, or can't follow the last order. None can follow a stop that's shown, and while one thread runs alone, only a pause or an error is taken for any other. A stall is refused just when the last order wasn't to resume, or no thread is held.

`stet prove --list-claims` prints the exact claims, which say more.

## What's only tested

- It's only tested that a step ends at all, that threads which wait for each other are never held up for good, and that no call panics.
- Finding where a line's statements begin, and the inlined call that each is in, is only tested. So it isn't proved that a line counts once each time it's run, or that inlining a marked call changes no count.
- The line, the name and the inlined call that a stop is shown with are only tested, except as said above. That includes which call a step into enters, and that it does so at once from a calling line. The proofs about a step start from the call that its thread was shown in.
- When several threads on calling lines go on, the order of their hits is only tested, and so is which thread is held for which.
- It's only tested that a thread which stopped on a calling line, and has since tried its instruction for a step's trap, still hits a new breakpoint in the inlined call.
- It's only tested that sound tables are accepted and loaded whole. The same goes for the one-line test of whether a position is in a function, which the claims share with the code.

Thousands of random sessions compare every stop and hit count with a model that reads ahead in each thread's run. Their programs have recursion, inlined calls, tail calls, caught errors and threads that wait for each other, and keep within the limits above. In some, the developer follows threads or switches breakpoints.

Thousands of random functions are also built twice, with their marked calls inlined and with real calls, and have to give the same stops and counts. Those have one thread, and no loops or errors. The Rust host is tested against the toy engine only, whose threads never wait.

To run the proofs and all of the tests, use `stet prove --thorough` and `stet test --thorough --scripts`.

## Speed

These are the medians of 15 runs of [hosts/rust/tests/large.rs](hosts/rust/tests/large.rs) in a release build. The program has 100,000 functions and two million lines, except in the rows on held threads.

| Job | Time |
|-|-|
| Load the tables | 74 ms |
| Set a breakpoint | 15 ms |
| Send a thread past a hit that isn't due | 1.4 µs |
| Start a step into, which gives the host 100,000 patches | 11 ms |
| Switch off a breakpoint with 100,000 positions, among 100 others | 34 ms |
| Switch it on again | 7 ms |
| Hold 3,000 threads, in all | 51 ms |
| Show their 3,000 hits, in all | 34 ms |

Each order to resume takes longer the more held threads it names.
