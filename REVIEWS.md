# Reviews

The four bugs below have since been fixed, and the owner has answered the questions. README.md and NOTES.md say what holds today.

## 2027-01-09, at 3b8eab5

I found three bugs, all in inlined calls, and none in switching or following.

### What I tried

All of it went through the built Rust library, with callers that aren't committed.

- Random one-thread programs with recursion, loops, early returns and caught errors, each compiled with and without inlining, and given the same steps, breakpoints and switches. Every calling line had a row of its own. With one line to a statement and the code in source order, all 20,000 agreed. With statements over several lines, or with branches placed at the end of their function, many didn't (bugs 1 and 2).
- README.md's three demos, which print what it says, and switching under held threads and on calling lines.
- Hit number 0, unknown ids, positions and threads at `u64::MAX`, odd names, no tables and a function given twice. None caused a panic.
- Large inputs. A step in a function of a million rows took 0.2 s, and setting 2,000 breakpoints there 5 s. Switching them all off and on took 9 ms. Blocking 20,000 threads at one trap took 1.4 s, and a step among 5,000 nested inlined calls 0.1 s.

### Bugs

In the tables below, a row begins a statement unless it's marked "later". Each function is `payout`.

**1. A breakpoint counts one statement twice, if a call in it was inlined.**

    2  balance = 1000
    3  charge = round(
    4    fee(balance)
    5  )
    6  balance - charge

The rows are 300 (line 2), 310 (line 3), 320 (line 13, in `fee`), 330 (line 3, later), 340 (line 23, in `round`) and 350 (line 6), and it ends at 360. `fee` is inlined on line 4, and `round` on line 3. Set a breakpoint on line 3, and run one thread through the rows in order.

- Right: one stop, at 310, and a count of 1. NOTES.md's rule 4 says that it counts once "whether or not the call was inlined". Line 3 has the row of its own that README.md's limits ask for. With real calls, that's what the library does.
- Seen: it plants 310 and 340, shows `payout:3` at both, and counts 2. After three calls the count is 6. So a breakpoint for the third hit stops in the second call, and not in the third, with no warning.

It also happens on one line, as in `if late { fee() }`, when the compiler puts that branch after the rest of the function. The rows are 300 (line 2), 310 (line 3), 320 (line 4), 330 (line 3, later), 340 (line 13, in `fee`, inlined on line 3) and 350 (line 3, later), and it ends at 360. A thread goes through 300, 310, 330, 340, 350 and 320. A breakpoint on line 3 is shown at 310 and at 340, and counts 2. The function is still one run of positions.

**2. Step over stops twice inside one statement, if its calls were inlined.**

Take the first table above, with no breakpoint, and step over from 310.

- Right: it finishes at `payout:6`, as it does with real calls. No statement of `payout` begins in between, and README.md says that steps don't stop on a statement's later rows.
- Seen: it finishes at `payout:4`. The next step over goes back to `payout:3`, and only the third gets to `payout:6`. A breakpoint on line 4 is accepted too, though NOTES.md says that a line where no statement begins is refused, and with real calls it is.

**3. An error that's caught in an inlined call is shown outside that call, if the handler is placed ahead of the call's other statements.** That layout is rare, but README.md's limits allow it.

The rows are 300 (line 3), 310 (line 15), 320 (line 13), 330 (line 16) and 340 (line 4), and it ends at 350. Rows 310 to 330 are in `fee`, inlined on line 3. A thread enters `fee` at 320, and 310 is its handler. `fee` has called `g`, which has one row, 100, and ends at 110. Step over from the stack [100, 325], and report `Caught` at [310].

- Right: it's shown as unwound at `fee:15`, since NOTES.md says that the step ends "at the handler". A step over from there finishes at `fee:16`.
- Seen: it's shown as unwound at `payout:3`, as if it had yet to enter `fee`. A step over from there runs the handler and the rest of `fee`, and finishes at `payout:4`.

### For the owner to decide

- **Should a breakpoint that's off still hold a thread, and show a stop?** This is NOTES.md's open question. In the demo, `break:2 continue follow:1 over off:1 continue continue` keeps thread 2 paused until thread 1 has ended, and then shows it for the breakpoint that's off. The ticket says that one that's off "stops no thread".
- **Is it acceptable that switching off and on can count one arrival twice?** Thread 1 is shown for A at 100, whose instruction waits for a lock. I switch A off and resume, pause with the thread still at 100, switch A on and resume. It's shown for A again, and the count is 2. With no trap there, the library can't tell this from a thread that came back. But NOTES.md says, with no exception, that a thread which has stopped there doesn't hit it "until it comes back".
- **Should a line with two statements count twice each time it's run?** With `a = 1; b = 2` as two rows, its breakpoint is shown twice and counts 2. Neither README.md nor NOTES.md says so outright.
- **What should a host do when two threads come to handlers, or end, at once?** README.md only covers several traps, and says to report every `Caught`. If the first report is answered with `RunOne`, another thread's `Caught` or `Exited` is refused. The host has to keep it for the next order to resume. One that drops it can lose the end of a step.

## 2027-01-09, a second review, at c27244c

I found one more bug, a small one. The code hasn't changed since the review above, so its three bugs and four questions still stand.

### What I tried

I looked where that review didn't: several threads, errors that are shown, tail calls, code without lines, README.md's limits and the Rust boundary. All of it went through the built Rust library, with callers that aren't committed.

- 200,000 random programs whose rows, inlined calls and jumps were in any order, with tail calls, errors and code without lines. One thread was followed and stepped alone, and then again beside one to four others, which either shared a lock with it or were held at breakpoints. Its stops were the same both times. Every count matched the arrivals at the planted positions, no step over or out finished in a deeper call, and nothing hung or panicked. Some errors were shown outside the call that raised them (bug 4).
- 1.5 million rounds of setting, stepping, holding and removing, and 200,000 controllers made and dropped. Memory stayed level. One controller was passed through 5,000 Rust threads with 64 KB stacks, and eight ran in parallel. A scope or a hit number that's out of range is refused, and the controller goes on working.
- Large inputs. A step out through a million frames without lines took 7 ms. Positions up to 2^44 apart were no slower than close ones. Among 100,000 functions, a step into takes 11 ms more for each different callee that returns before its first statement, so a line that called 1,000 of those took 11 s.

### Bugs

**4. An error in an inlined call's first instruction is shown on the calling line, if a breakpoint there has just been shown.**

Take the ticket's `payout`: rows 300 (line 2), 310 (line 13), 320 (line 14) and 330 (line 4), ending at 340. Rows 310 and 320 are in `fee`, inlined on line 3. It returns to 205 in `main`. Set a breakpoint on line 3, and resume. Thread 1 reaches 310, and is shown at `payout:3`. Resume, which runs it alone. The instruction at 310 fails, as a division by zero would, so report `Error` with the stack [310, 205].

- Right: the error is shown at `fee:13`, since that line raised it. The library says so itself if there's no breakpoint, if the breakpoint wasn't due, if it was switched off before the resume, or if there's another on line 13 that isn't due. README.md's limits only ask for line 3 to have a row of its own where the count would be wrong, and here the count is right.
- Seen: the error is shown at `payout:3`, and `place` agrees. So a developer who sets a breakpoint on a call to see why it fails is sent to the wrong function. If the engine can go on after the error, a step out then runs the rest of `payout` and finishes at `main:30`. With no breakpoint, it finishes at `payout:4`.

Likewise, a thread that's `Blocked` at 310 and then paused is shown at `payout:3` with that breakpoint, and at `fee:13` without it.

### For the owner to decide

`price` and `main` are the ticket's.

- **Should a thread miss a new breakpoint because of another thread's step?** I step thread 1 over from 100. Thread 2 reaches the step's trap at 120, and is `Blocked` there, which I'm never shown. The step finishes. I set a breakpoint on line 23, or switch one on, and resume. Thread 2 goes through 120 unseen, and the count stays 0. Had it come to 120 without reporting the step's trap, it would be shown and counted. NOTES.md excuses a thread that has "stopped at a breakpoint or a step", but this step wasn't its own, and I can't tell the two cases apart.
- **Should a step plant a trap at a return address that can't be returned to?** If `main`'s last instruction is a call that never returns, a step from [100, 220] plants 220, which is past the end of `main`. It may be data, or not be mapped. A stack that ends in 0, as some unwinders give, can have 0 planted too. README.md doesn't say that a host may skip such a patch.
- **What should a host do with an error that comes with `Caught`?** README.md's row for `RanOne` reads as if it's reported second. But if `Caught` ends the step, a stop is shown, and the `Error` is refused. The library then never shows it.
- **Can the engine's compiler keep within README.md's limits?** The library can't tell when one is broken, so each of these comes with no warning:
  - If a tail call of `price` to itself at 130 isn't listed, a step over it finishes at `price:21` in the new call. That's what SPEC.md rules out, and README.md doesn't say that it's the cost of a missing entry.
  - If line 23 is in a cold part with a table of its own, a step over from there skips line 24, and finishes in `main`.
  - If a later row of line 4 is moved between `fee`'s two rows, steps over from `fee:13` show `payout:4` and then `payout:3`, while the thread is still in `fee`.
  - If `fee` opens with a loop, and line 3 has no row of its own, one call with three passes counts 3 on line 3.
  - If a row starts with a barrier, any thread's step over in that function can keep the other threads from passing it until the step ends.
