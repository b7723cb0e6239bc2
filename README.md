# stepper

A debugger's stepping controller, as a library for a host that's written in Rust. The host runs the program and reports each stop. The library says where to plant or lift breakpoints, which threads to resume, and when to show a stop to the developer. It does step into, over and out, and breakpoints with hit counts, which can be switched off and on. It can follow one thread, and hold the others at their breakpoints.

## Try it

    stet release --lib rust stepper.stet -o dist/rust
    cargo run -q --manifest-path hosts/rust/Cargo.toml -- break:9:1 continue over out over into out continue

That debugs a toy engine, in which two threads run the same recursive function. With no commands, it lists the source.

    continue  thread 1 hit a breakpoint at compound:9  rest = compound(years - 1)
    over      thread 1 stepped at compound:10  rest + rest / 20
    out       thread 1 stepped at payout:2  balance = compound(years)
    over      thread 1 stepped at payout:3  fee = one_percent(balance)
    into      thread 1 stepped at one_percent:13  amount / 100
    out       thread 1 stepped at payout:4  balance - fee
    continue  the program ended with {1: 1091, 2: 1262}

The commands `follow:THREAD`, `unfollow` and `held` keep another thread's hit from canceling a step. This is `break:2 continue follow:1 over over held unfollow continue held continue`:

    continue  thread 1 hit a breakpoint at payout:2  balance = compound(years)
    over      thread 1 stepped at payout:3  fee = one_percent(balance)
    over      thread 1 stepped at payout:4  balance - fee
    held      thread 2 is held for breakpoint 1 at payout:2  balance = compound(years)
    continue  thread 2 hit a breakpoint at payout:2  balance = compound(years)
    held      no thread is held
    continue  the program ended with {1: 1091, 2: 1262}

The commands `off:ID` and `on:ID` switch a breakpoint, which keeps its count. Breakpoints get ids from 1, as they're set. This is `break:10 break:4 continue off:1 continue on:1 continue`:

    continue  thread 1 hit a breakpoint at compound:10  rest + rest / 20
    continue  thread 1 hit a breakpoint at payout:4  balance - fee
    continue  thread 2 hit a breakpoint at compound:10  rest + rest / 20

## Use it

Add `stet_stepper = { path = "dist/rust" }` to your dependencies. [hosts/rust/src/lib.rs](hosts/rust/src/lib.rs) is a whole host to start from.

```rust
use stet_stepper::{Cause, Controller, Function, Line, Next, Row, StepKind, Stop};

fn main() -> Result<(), Box<dyn std::error::Error>> {
    let row = |start, number| Row::with_defaults(start, Line { file: 0, number });
    let function = Function::with_defaults("main".into(), vec![row(100, 1), row(110, 2)], 120);
    let mut controller = Controller::new(&[function])?;

    // Thread 7 is paused on line 1. A stack is its position, and then each return address.
    let orders = controller.step(7, StepKind::Over, &[100])?;
    assert_eq!((orders.patches.plant, orders.next), (vec![110], Next::ResumeAllBut(vec![])));

    let orders = controller.report(&Stop { thread: 7, cause: Cause::Trap, stack: vec![110] })?;
    assert_eq!(orders.patches.lift, [110]);
    assert!(matches!(orders.next, Next::Show(_)));
    Ok(())
}
```

While the program is paused, call `set_breakpoint`, `remove_breakpoint`, `switch_breakpoint`, `follow`, `unfollow`, `step` or `resume`. Make the patches that come back, and then do what `next` says: resume all threads but those that it names, run one instruction of one thread, or show a stop. Even `resume` can show one at once, if a hit was held, or if a thread is on a calling line and a breakpoint in the inlined call is due. Whenever a thread stops, pause them all and `report` it:

| Cause | When |
|-|-|
| `Trap` | It reached a planted breakpoint. Give the breakpoint's own position. If several threads did, report one, and leave the others to reach theirs again. Let them take turns, since one may be waiting for another. |
| `RanOne` | It ran the instruction that `RunOne` asked for. If it ended or came to a handler, report that instead. If a pause or an error came with it, report this first, make the patches, and report the other without running anything. If it started a thread, keep that one paused. |
| `Blocked` | That instruction has to wait for another thread. The breakpoint goes back in, the others run, and it's tried again. |
| `Paused` | The developer asked to pause. **This is how a step is canceled.** |
| `Error` | It met an error that the developer should see. |
| `Caught` | An error unwound it to a handler. Report every one, or a step may miss that its frame has gone. |
| `Exited` | It ended. Report this before any stop of a new thread that has the same number. |

Stops can come together:

- **If several threads reach handlers or end at once,** report one, and keep the other reports, with their threads paused. After each order to resume, make its patches and report the next one without running anything. They're refused while a thread is to run alone or a stop is shown, so obey those orders first. If the developer steps such a thread in the meantime, drop its `Caught`, since that step begins at the handler.
- **If an error or a pause comes with a handler,** report `Caught` first, make the patches, and report the other without running anything. But if `Caught` is answered with a stop to show, the program is paused and the second report would be refused. Show the error yourself, along with that stop.

A host may skip a patch at a position that holds no instruction, such as the return address of a call that never returns.

In the tables, each function is one run of positions. Start a row wherever the line or the inlined call changes, and wherever a handler or a jump from another line lands. Steps stop and breakpoints go where a row `begins_statement`, so clear that for a prologue and for the later rows of a statement. A line with two statements counts a hit for each. Steps run through code that has no table.

Set `is_mid_statement` on an inlined call that's made after its statement has begun, such as both calls in `charge = round(fee(balance))` if the line has an instruction ahead of them. Such a call is *marked*. It never begins a statement of its calling line, so that line's breakpoint doesn't go there, and its own lines take breakpoints as usual. A step from outside treats it as a real call, at any depth of inlining: step over goes through it, and step into finishes at its first statement.

List any tail calls, conditional or not. A listed instruction has made its call if it takes the thread to the start of its own function, or out of that function, in the same frame. Otherwise a step goes on as after any other instruction. The library tells which from the stack that comes with `RanOne`, so give all of it there too.

[NOTES.md](NOTES.md) has the finer rules of steps, breakpoints and held hits.

### Switching a breakpoint off and on

`switch_breakpoint(id, false)` takes a breakpoint out of the way, and `switch_breakpoint(id, true)` brings it back with its id, its rule and its count. Each returns just the patches to make. `is_on` and `hits` answer at any time.

Switching a breakpoint off lets no held thread go. Its hit is still shown once, even if the breakpoint is still off. To drop the hit, remove the breakpoint.

A thread that's resumed with no trap under it is taken to have left. So one that never moved, as when it waits for a lock, is counted again if its breakpoint was off for that resume and is then switched on.

### Following a thread

After `follow(thread)`, only that thread can be stepped, and another thread whose hit is due is held where it is. `held_hits` lists those hits at any time, oldest first. One is shown at the next `resume` or `step` if its own thread is followed, or if none is. Following ends with `unfollow` or when the thread does, and `followed` says which thread it is. For held threads, a host has to:

- **Keep every thread that `ResumeAllBut` names paused,** even if its trap has been lifted. Each order has the whole list. A thread that's no longer in it runs like any other.
- **Report only `Paused`, `Error` or `Exited` for one.** If it stands at a trap, don't report that again. If it's ended from outside, report that after an order to resume, as for any thread that isn't running alone.
- **Call `report_stall` if nothing can run** after an order to resume that names any. That's when every other thread is waiting, or there's none. The oldest held hit is then shown, since its thread may have a lock that the others need.
- **Count a thread that's blocked at a trap as waiting,** for as long as its instruction would still block. It reaches that trap again at each resume, so a host that only goes on reporting `Trap` and `Blocked` never stops.

## Limits

The library can't tell when one of these is broken. Breaking one, or leaving a tail call unlisted, gives wrong steps or counts with no warning. A step over an unlisted tail call can even finish in the new call.

- **The engine** has to stop all threads together, run one instruction of one thread when asked, and give the whole call stack at each stop.
- **Threads have to take turns** when several reach traps at once. A host that always reports the same one can hang, if that thread is waiting for one of the others.
- **An instruction that two threads must be in at once, such as a barrier, can't hold a trap,** since each thread is only ever sent past a trap alone. Traps go only at the start of a row, at a return address and on a listed tail call. So put another instruction, such as a no-op, just before it in the same row, and don't list it. In code that has no table, it only has to be kept from directly following a call.
- **The compiler has to give a line that opens with an inlined call an instruction and a row of its own,** ahead of the call, wherever the count would otherwise be wrong. Without that, a hit of that line is an arrival at the call's lowest statement. It then counts every pass of a loop that opens the call, counts adjacent unrolled copies once, and misses a call whose code doesn't start at its lowest statement.
- **The compiler has to mark each inlined call that's in the middle of a statement.** An unmarked call is taken to open a statement of its calling line, unless the statement before it in the table is on that line. So a statement that spans lines, or has a branch placed elsewhere, can count twice, and step over stops on each line that makes such a call.
- **Rows that were moved into an inlined call aren't supported.** A step in that call ends at the first row that's outside it, even if the call goes on.
- **Functions that are split into hot and cold parts aren't supported.** Step over runs through the other part.
- **Step into plants a trap at the start of every function,** since the tables don't say where calls go. That catches indirect calls and callbacks, and costs the host one patch for each function.
- **A stop that's shown for another reason cancels a step,** even another thread's breakpoint, unless the stepped thread is being followed.
- **A thread that spins on a held one looks as if it's running,** so the host can't report a stall, and the developer has to pause. To let the held thread go, stop following or follow that one, and resume.

## What's proved

These hold for any tables and any order of calls, as long as the call doesn't panic. The proofs take it that the host makes its patches, follows its orders and reports every stop truly. Their terms are in [promises/](promises) and [endings.stet](endings.stet).

A hit is *due* if its breakpoint's rule asks to show it. A thread is *on a calling line* if it stands at the start of an inlined call, and is still shown in the caller.

**Steps**
- Unless another stop cuts it short, a step over or out ends in its own thread, and never in a deeper call, real or inlined. That holds even if it ends on a breakpoint or at a handler. If it returns, it isn't shown in an inlined call that it wasn't called from.
- A step out has left the call that it began in, real or inlined, by the time that it finishes.
- A listed tail call counts as made just when the stepped thread has run it, and is then at the function's start or outside the function, in the same frame. A handler in that function doesn't count. Until then the step keeps its frame and its line, even if it began on that instruction. After that, a step over or out can only end in a caller.
- A stop is shown as soon as the stepped thread reports a trap or a handler where its step should end:
  - For any step, outside the inlined call that it began in, or back in the nearest caller with lines.
  - For step over and into, also at a statement on another line. The statements of an unmarked inlined call count as being on the line that makes the call.
  - For step into, also at a callee's first statement, whether the call is real or inlined.
- No statement in a marked call ends a step over that began outside it, unless the step returns or is unwound to there.
- A step that's unwound to a caller's frame is shown inside each inlined call there that the thread was already in, unless a breakpoint further out is due.
- A thread whose instruction has failed or been blocked is then in the innermost call there, unless it's held.
- Whenever threads resume together, a trap is planted at each of those places that the step could reach next, or on the only way there. The exception is a handler, which the host has to report.
- A deeper call can't make a step lose its own frame. Another thread can cut a step short, but can't finish it or change where it ends.
- Whenever a stop is shown, no step is left, and exactly the user's breakpoints that are on are planted.

**Breakpoints**

These are proved for the positions that were found for a breakpoint's line. Finding them is only tested, so it isn't proved that a line counts once each time it's run.

- Whenever threads resume together, every breakpoint that's on is planted. One is only lifted while a single thread runs alone, and only where that thread stands and has already been counted.
- A thread that arrives at a position adds one hit to each breakpoint there that's on. If it's shown on a calling line, those inside the inlined call get their hit when it goes on, even if they were set or switched on since. No thread runs before that, unless this one is held.
- A thread isn't counted again for being paused, blocked or stepped where it stands, but it is once it has run and come back. If it's resumed with no trap under it, as when its breakpoint is off, it's taken to have left, even if it never moved.
- A thread has stopped at a position just if a step has ended there or a breakpoint has counted it there. One that has only met a step's trap arrives anew after any stop that's shown, so it hits a breakpoint that's then set or switched on.
- Every hit that's due is shown or held, and no other. It's shown in the breakpoint's own call. Unless it was held, the stop names just the breakpoints that are due in that call.
- Running and stepping change only the breakpoints' counts. Setting or removing one leaves the others as they were. A new one starts on and at no hits, and no id is given twice.

**Switching**
- A breakpoint's count never changes while it's off, or by being switched.
- One that's off causes no new stop, and holds no more threads. A hit that was already held is still shown.
- Switching changes only whether that one breakpoint is on. Ids, rules, counts, held hits and where threads are shown all stay as they were. No other call switches one.
- After its patches, exactly the breakpoints that are on are planted. Switching one to the state that it's in needs no patch.

**Following and holding**
- Following a thread, or stopping, changes nothing else. It lasts until it's changed while the program is paused, or until that thread's exit is reported, which is always shown.
- A hit that comes due is held just when another thread is being followed. So if none ever is, none is held. Holding a hit cancels no step.
- When a reported stop is held, it's for just the breakpoints that would have been shown. When threads on calling lines go on, no due hit is lost or doubled, but which thread is held for which hit is only tested.
- A held thread is never told to run alone. Every order to resume names all held threads, oldest hit first. So does `held_hits`, with each one's breakpoints.
- A held hit keeps its breakpoints, its call and its turn until it's shown or its thread ends. Removing a breakpoint takes just that one out, and drops the hits that have no other.
- A resume or a step first shows the followed thread's held hit. With none followed, it shows the stepped thread's, or else the oldest. A stall shows the oldest.
- Showing a held hit cuts short any step, counts nothing, and ends that one hold, so no hit is shown twice.

**Refusals**
- A call that's refused changes nothing.
- A resume, a step, a removal or a switch is only refused if the program isn't paused, or the breakpoint is unknown. A step is also refused if its stack is empty, it has no caller to end in, or another thread is being followed.
- A report is only refused if it lacks a stack that it needs, or can't follow the last order. None can follow a stop that's shown. For a held thread, only a pause, an error or an exit is taken. While one thread runs alone, only a pause or an error is taken for any other.
- A pause or an error that came with `RanOne` is always taken, if it's reported next.
- A stall is refused just when the last order wasn't to resume, or no thread is held.

## What's only tested

- That a step ends at all, and that threads which wait for each other are never held up for good.
- Finding the positions where a line's statements begin, and the inlined call that each is in. So it's only tested that inlining a marked call changes no count.
- That a step into from a calling line enters the inlined call at once, and which call it enters.
- The line and the name that a stop or a held hit is shown with, and which inlined call it's shown in, except as said above. That includes a step into a marked call, and a handler in a call that the thread wasn't in. The proofs about a step start from the call that its thread was shown in.
- That sound tables are accepted and loaded whole, and the one-line test of whether a position is in a function, which the claims share with the code.
- That a thread which stopped on a calling line, and has only tried its instruction for a step's trap, still hits a new breakpoint in the inlined call.
- The order in which several threads on calling lines make their hits.
- That no call panics. Some indexes and counters are checked at run time.

Thousands of random sessions compare every stop and hit count with a model that reads ahead in each thread's run. Their threads start in mid-run, reuse numbers and wait for each other. Their programs have instructions of several sizes, lines from other files, calls that never return, conditional tail calls, marked calls, handlers in inlined calls, and prologues that call, throw or return, even when inlined. In about half of them the developer follows threads, and the host reports stalls and ends held threads. In a third, breakpoints are switched off and on. They keep within the limits above.

Thousands of random functions are also built twice, with their marked calls inlined and with real calls, and have to give the same stops and counts. Those have one thread, and no loops or errors. The Rust host is tested against the toy engine only, whose threads never wait.

With 100,000 functions and two million lines, loading took 120 ms, setting a breakpoint 11 ms, and passing a hit under 1 µs. Starting a step into took 8 ms, and gave the host 100,000 patches. Each order to resume takes longer the more threads it names: holding 3,000 took 26 ms in all, and showing them 19 ms. Switching off a breakpoint with 100,000 positions, among 100 others, took 19 ms, and switching it on 4 ms.
