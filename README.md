# stepper

A debugger's stepping controller, as a library for a host that's written in Rust. The host runs the program and reports each stop. The library says where to plant or lift breakpoints, which threads to resume, and when to show a stop to the developer. It does step into, over and out, and breakpoints with hit counts, which can be switched off and on. It can follow one thread, and hold the others at their breakpoints.

## Try it

    stet release --lib rust stepper.stet -o dist/rust
    cargo run -q --manifest-path hosts/rust/Cargo.toml -- break:9:1 continue over out over into out continue

That debugs a toy engine, in which two threads run the same recursive function. With no commands, it lists the source.

    continue  thread 1 hit a breakpoint at compound:9  rest = compound(years - 1)
    over      thread 1 stepped at compound:10  rest + rest / 20
    out       thread 1 stepped at payout:2  balance = compound(years)
    over      thread 1 stepped at payout:3  fee = one_percent(balance)
    into      thread 1 stepped at one_percent:13  amount / 100
    out       thread 1 stepped at payout:4  balance - fee
    continue  the program ended with {1: 1091, 2: 1262}

The commands `follow:THREAD`, `unfollow` and `held` keep another thread's hit from canceling a step. This is `break:2 continue follow:1 over over held unfollow continue held continue`:

    continue  thread 1 hit a breakpoint at payout:2  balance = compound(years)
    over      thread 1 stepped at payout:3  fee = one_percent(balance)
    over      thread 1 stepped at payout:4  balance - fee
    held      thread 2 is held for breakpoint 1 at payout:2  balance = compound(years)
    continue  thread 2 hit a breakpoint at payout:2  balance = compound(years)
    held      no thread is held
    continue  the program ended with {1: 1091, 2: 1262}

The commands `off:ID` and `on:ID` switch a breakpoint, which keeps its count. Breakpoints get ids from 1, as they're set. This is `break:10 break:4 continue off:1 continue on:1 continue`:

    continue  thread 1 hit a breakpoint at compound:10  rest + rest / 20
    continue  thread 1 hit a breakpoint at payout:4  balance - fee
    continue  thread 2 hit a breakpoint at compound:10  rest + rest / 20

## Use it

Add `stet_stepper = { path = "dist/rust" }` to your dependencies. [hosts/rust/src/lib.rs](hosts/rust/src/lib.rs) is a whole host to start from.

```rust
use stet_stepper::{Cause, Controller, Function, Line, Next, Row, StepKind, Stop};

fn main() -> Result<(), Box<dyn std::error::Error>> {
    let row = |start, number| Row::with_defaults(start, Line { file: 0, number });
    let function = Function::with_defaults("main".into(), vec![row(100, 1), row(110, 2)], 120);
    let mut controller = Controller::new(&[function])?;

    // Thread 7 is paused on line 1. A stack is its position, and then each return address.
    let orders = controller.step(7, StepKind::Over, &[100])?;
    assert_eq!((orders.patches.plant, orders.next), (vec![110], Next::ResumeAllBut(vec![])));

    let orders = controller.report(&Stop { thread: 7, cause: Cause::Trap, stack: vec![110] })?;
    assert_eq!(orders.patches.lift, [110]);
    assert!(matches!(orders.next, Next::Show(_)));
    Ok(())
}
```

While the program is paused, call `set_breakpoint`, `remove_breakpoint`, `switch_breakpoint`, `follow`, `unfollow`, `step` or `resume`. Make the patches that come back, and then do what `next` says: resume all threads but those that it names, run one instruction of one thread, or show a stop. Even `resume` can show one at once, if a hit was held, or if a thread is on a calling line and a breakpoint in the inlined call is due. Whenever a thread stops, pause them all and `report` it:

| Cause | When |
|-|-|
| `Trap` | It reached a planted breakpoint. Give the breakpoint's own position. If several threads did, report one, and leave the others to reach theirs again. Let them take turns, since one may be waiting for another. |
| `RanOne` | It ran the instruction that `RunOne` asked for. If it ended or came to a handler, report that instead. If a pause or an error came with it, report this first, make the patches, and report the other without running anything. If it started a thread, keep that one paused. |
| `Blocked` | That instruction has to wait for another thread. The breakpoint goes back in, the others run, and it's tried again. |
| `Paused` | The developer asked to pause. **This is how a step is canceled.** |
| `Error` | It met an error that the developer should see. |
| `Caught` | An error unwound it to a handler. Report every one, or a step may miss that its frame has gone. |
| `Exited` | It ended. Report this before any stop of a new thread that has the same number. |

In the tables, each function is one run of positions. Start a row wherever the line or the inlined call changes, and wherever a handler or a jump from another line lands. Steps stop and breakpoints go where a row `begins_statement`, so clear that for a prologue and for the later rows of a statement. Steps run through code that has no table.

List any tail calls, conditional or not. A listed instruction has made its call if it takes the thread to the start of its own function, or out of that function, in the same frame. Otherwise a step goes on as after any other instruction. The library tells which from the stack that comes with `RanOne`, so give all of it there too.

[NOTES.md](NOTES.md) has the finer rules of steps, breakpoints and held hits.

### Switching a breakpoint off and on

`switch_breakpoint(id, false)` takes a breakpoint out of the way, and `switch_breakpoint(id, true)` brings it back with its id, its rule and its count. Each returns just the patches to make. `is_on` and `hits` answer at any time.

A hit that was already held isn't dropped by switching. Its thread stays held, and the hit is shown once, even if the breakpoint is still off. To drop it, remove the breakpoint.

### Following a thread

After `follow(thread)`, only that thread can be stepped, and another thread whose hit is due is held where it is. `held_hits` lists those hits at any time, oldest first. One is shown at the next `resume` or `step` if its own thread is followed, or if none is. Following ends with `unfollow` or when the thread does, and `followed` says which thread it is. For held threads, a host has to:

- **Keep every thread that `ResumeAllBut` names paused,** even if its trap has been lifted. Each order has the whole list. A thread that's no longer in it runs like any other.
- **Report only `Paused`, `Error` or `Exited` for one.** If it stands at a trap, don't report that again. If it's ended from outside, report that after an order to resume, as for any thread that isn't running alone.
- **Call `report_stall` if nothing can run** after an order to resume that names any. That's when every other thread is waiting, or there's none. The oldest held hit is then shown, since its thread may have a lock that the others need.
- **Count a thread that's blocked at a trap as waiting,** for as long as its instruction would still block. It reaches that trap again at each resume, so a host that only goes on reporting `Trap` and `Blocked` never stops.

## Limits

- **The engine** has to stop all threads together, run one instruction of one thread when asked, and give the whole call stack at each stop.
- **Threads have to take turns** when several reach traps at once. A host that always reports the same one can hang, if that thread is waiting for one of the others.
- **An instruction that two threads must be in at once, such as a barrier, can't hold a trap,** since each thread is only ever sent past a trap alone. Traps go only at the start of a row, at a return address and on a listed tail call. So put another instruction, such as a no-op, just before it in the same row, and don't list it. In code that has no table, it only has to be kept from directly following a call.
- **The compiler has to give a line that opens with an inlined call an instruction and a row of its own,** ahead of the call, wherever the count would otherwise be wrong. Without that, a hit of that line is an arrival at the call's lowest statement. It then counts every pass of a loop that opens the call, counts adjacent unrolled copies once, and misses a call whose code doesn't start at its lowest statement.
- **Rows that were moved into an inlined call aren't supported.** A step in that call ends at the first row that's outside it, even if the call goes on.
- **Functions that are split into hot and cold parts aren't supported.** Step over runs through the other part.
- **Step into plants a trap at the start of every function,** since the tables don't say where calls go. That catches indirect calls and callbacks, and costs the host one patch for each function.
- **A stop that's shown for another reason cancels a step,** even another thread's breakpoint, unless the stepped thread is being followed.
- **A thread that spins on a held one looks as if it's running,** so the host can't report a stall, and the developer has to pause. To let the held thread go, stop following or follow that one, and resume.

## What's proved

These hold for any tables and any order of calls, as long as the call doesn't panic. The proofs stop at the library's edge: they take it that the host makes its patches, follows its orders and reports every stop truly. Their terms are in [promises.stet](promises.stet) and [endings.stet](endings.stet).

**Steps**
- Unless another stop cuts it short, a step over or out ends in its own thread, and never with a deeper stack than it began with. That holds whether it finishes, finishes on a breakpoint that's due, or is unwound. Once its frame has made a tail call that the tables list, it can only end in a caller.
- Such a step doesn't end in a deeper inlined call of its own frame, even if a breakpoint is there. If it returns, it isn't shown in an inlined call that it wasn't called from.
- A step out has left the call that it began in, real or inlined, by the time that it finishes.
- A step of any kind that could end in its own frame takes a listed tail call as made just when its own thread has run that instruction, and is at the function's start or outside it, with a stack of the step's depth. Until then it keeps its frame and its line, even if it began on that instruction.
- When a step's thread reports a trap or a handler where the step should end, the stop is shown. Any step should end on leaving an inlined call, or back in the nearest caller with lines. Step over and into should also end at a statement on another line or in another file, and step into at a callee's first statement. A deeper call can't make a step lose its own frame. Another thread can cut a step short, but can't finish it or change its plan.
- Whenever threads resume together, a trap is planted at each of those places that the step could reach next, or on the only way there. The exception is a handler, which the host has to report.
- Whenever a stop is shown, no step is left, and exactly the user's breakpoints that are on are planted.

**Breakpoints**
- Threads are only resumed together with every breakpoint that's on planted. One of those is only lifted while one thread runs alone. It's at the position that the host last gave for that thread, whose arrival there has already been counted.
- A thread's arrival adds one hit to each breakpoint that's on at its position, as far in as the inlined call that it's then shown in. Each one further in gets its hit when the thread goes on, even if it was set or switched on since, and no thread runs until it has, unless that thread is held. None is counted again if the thread is paused, blocked or stepped there, and each is once the thread has run and come back. Running and stepping change nothing else about the breakpoints.
- Every hit that a rule asks for is shown or held, and no other. It's shown in the breakpoint's own call. Unless it was held, that's with just the breakpoints that are due in that call.
- Setting or removing a breakpoint leaves the others, their rules and their counts as they were. A new one starts on and at no hits, and no id is given twice.

**Switching**
- A breakpoint's count never changes while it's off, or by being switched. One that's off is never the reason for a stop, except for a hit that was already held, and no thread is newly held for it.
- Switching changes that one breakpoint's state, and no id, rule, count or held hit, nor where any thread is shown. Nothing else switches one.
- Its patches leave exactly the breakpoints that are on planted. Switching one to the state that it's in needs none.

**Following and holding**
- Following a thread, or stopping, changes nothing else. It lasts until it's changed or that thread's exit is reported, which is always shown.
- A hit that comes due is held just when another thread is being followed, so if none ever is, none is held. Holding it cancels no step. When a stop is reported, the thread is held for just the breakpoints that would have been shown. When threads on calling lines go on, each breakpoint's due hits are as many as are held or shown for it.
- A held thread is never told to run alone, and every order to resume names all of them, oldest hit first. So does the list, with each one's breakpoints.
- A held hit keeps its breakpoints, its call and its turn until it's shown, its thread ends or a breakpoint is removed. Removing one only takes that one out, and drops the hits that have no other.
- A resume or a step first shows the followed thread's held hit. With none followed, it shows the stepped thread's, or else the oldest. A stall shows the oldest. Each cuts short any step, counts nothing, and ends that one hold, so no hit is shown twice.

**Refusals**
- A call that's refused changes nothing.
- A resume, a step, a report, a removal or a switch is only refused if it's out of turn, has an empty stack, names no breakpoint, is a step with no caller to end in, or is a step of another thread than the followed one. A pause or an error that came with `RanOne` is never out of turn. Anything but a pause, an error or an exit is out of turn for a held thread.
- A stall is refused just when the last order wasn't to resume, or no thread is held. Following only changes while the program is paused, or at that exit.

## What's only tested

- That a step ends at all, and that threads which wait for each other are never held up for good.
- Finding the positions where a line's statements begin, and the inlined call that each is in. The proofs about a breakpoint start from what was found.
- The line and the name that a stop or a held hit is shown with, and which inlined call it's shown in, beyond the limits above. That includes a handler in a caller, and which call is entered by a step into that runs nothing. The proofs about a step start from the call that its thread was shown in.
- That sound tables are accepted and loaded whole, and the one-line test of whether a position is in a function, which the claims share with the code.
- The order in which several threads on calling lines make their hits, and so which of them a breakpoint with a hit count holds.
- That no call panics. Some indexes and counters are checked at run time.

Thousands of random sessions compare every stop and hit count with a model that reads ahead in each thread's run. Their threads start in mid-run, reuse numbers and wait for each other. Their programs have instructions of several sizes, lines from other files, calls that never return, conditional tail calls, and prologues that call, throw or return, even when inlined. In about half of them the developer follows threads, and the host reports stalls and ends held threads. In a third, breakpoints are switched off and on. They keep within the limits above. The Rust host is tested against the toy engine only, whose threads never wait.

With 100,000 functions and two million lines, loading took 120 ms, setting a breakpoint 11 ms, and passing a hit under 1 µs. Starting a step into took 8 ms, and gave the host 100,000 patches. Each order to resume takes longer the more threads it names: holding 3,000 took 26 ms in all, and showing them 19 ms. Switching off a breakpoint with 100,000 positions, among 100 others, took 19 ms, and switching it on 4 ms.
