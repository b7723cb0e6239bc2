# Reviews

## 2027-01-09, at 3b8eab5

I found three bugs, all in inlined calls, and none in switching or following.

### What I tried

All of it went through the built Rust library, with callers that aren't committed.

- Random one-thread programs with recursion, loops, early returns and caught errors, each compiled with and without inlining, and given the same steps, breakpoints and switches. Every calling line had a row of its own. With one line to a statement and the code in source order, all 20,000 agreed. With statements over several lines, or with branches placed at the end of their function, many didn't (bugs 1 and 2).
- README.md's three demos, which print what it says, and switching under held threads and on calling lines.
- Hit number 0, unknown ids, positions and threads at `u64::MAX`, odd names, no tables and a function given twice. None caused a panic.
- Large inputs. A step in a function of a million rows took 0.2 s, and setting 2,000 breakpoints there 5 s. Switching them all off and on took 9 ms. Blocking 20,000 threads at one trap took 1.4 s, and a step among 5,000 nested inlined calls 0.1 s.

### Bugs

In the tables below, a row begins a statement unless it's marked "later". Each function is `payout`.

**1. A breakpoint counts one statement twice, if a call in it was inlined.**

    2  balance = 1000
    3  charge = round(
    4    fee(balance)
    5  )
    6  balance - charge

The rows are 300 (line 2), 310 (line 3), 320 (line 13, in `fee`), 330 (line 3, later), 340 (line 23, in `round`) and 350 (line 6), and it ends at 360. `fee` is inlined on line 4, and `round` on line 3. Set a breakpoint on line 3, and run one thread through the rows in order.

- Right: one stop, at 310, and a count of 1. NOTES.md's rule 4 says that it counts once "whether or not the call was inlined". Line 3 has the row of its own that README.md's limits ask for. With real calls, that's what the library does.
- Seen: it plants 310 and 340, shows `payout:3` at both, and counts 2. After three calls the count is 6. So a breakpoint for the third hit stops in the second call, and not in the third, with no warning.

It also happens on one line, as in `if late { fee() }`, when the compiler puts that branch after the rest of the function. The rows are 300 (line 2), 310 (line 3), 320 (line 4), 330 (line 3, later), 340 (line 13, in `fee`, inlined on line 3) and 350 (line 3, later), and it ends at 360. A thread goes through 300, 310, 330, 340, 350 and 320. A breakpoint on line 3 is shown at 310 and at 340, and counts 2. The function is still one run of positions.

**2. Step over stops twice inside one statement, if its calls were inlined.**

Take the first table above, with no breakpoint, and step over from 310.

- Right: it finishes at `payout:6`, as it does with real calls. No statement of `payout` begins in between, and README.md says that steps don't stop on a statement's later rows.
- Seen: it finishes at `payout:4`. The next step over goes back to `payout:3`, and only the third gets to `payout:6`. A breakpoint on line 4 is accepted too, though NOTES.md says that a line where no statement begins is refused, and with real calls it is.

**3. An error that's caught in an inlined call is shown outside that call, if the handler is placed ahead of the call's other statements.** That layout is rare, but README.md's limits allow it.

The rows are 300 (line 3), 310 (line 15), 320 (line 13), 330 (line 16) and 340 (line 4), and it ends at 350. Rows 310 to 330 are in `fee`, inlined on line 3. A thread enters `fee` at 320, and 310 is its handler. `fee` has called `g`, which has one row, 100, and ends at 110. Step over from the stack [100, 325], and report `Caught` at [310].

- Right: it's shown as unwound at `fee:15`, since NOTES.md says that the step ends "at the handler". A step over from there finishes at `fee:16`.
- Seen: it's shown as unwound at `payout:3`, as if it had yet to enter `fee`. A step over from there runs the handler and the rest of `fee`, and finishes at `payout:4`.

### For the owner to decide

- **Should a breakpoint that's off still hold a thread, and show a stop?** This is NOTES.md's open question. In the demo, `break:2 continue follow:1 over off:1 continue continue` keeps thread 2 paused until thread 1 has ended, and then shows it for the breakpoint that's off. The ticket says that one that's off "stops no thread".
- **Is it acceptable that switching off and on can count one arrival twice?** Thread 1 is shown for A at 100, whose instruction waits for a lock. I switch A off and resume, pause with the thread still at 100, switch A on and resume. It's shown for A again, and the count is 2. With no trap there, the library can't tell this from a thread that came back. But NOTES.md says, with no exception, that a thread which has stopped there doesn't hit it "until it comes back".
- **Should a line with two statements count twice each time it's run?** With `a = 1; b = 2` as two rows, its breakpoint is shown twice and counts 2. Neither README.md nor NOTES.md says so outright.
- **What should a host do when two threads come to handlers, or end, at once?** README.md only covers several traps, and says to report every `Caught`. If the first report is answered with `RunOne`, another thread's `Caught` or `Exited` is refused. The host has to keep it for the next order to resume. One that drops it can lose the end of a step.
