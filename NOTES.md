# Notes

## Rules that must always hold
1. Stepping over a call never finishes inside a deeper call of the same function, whether or not a listed tail call is made.
2. Other threads stay paused whenever one of my breakpoints that's on is briefly lifted.
3. When a step ends or is canceled, exactly my own breakpoints that are on remain planted.
4. Each time a thread reaches my breakpoint while it's on, it counts once, and is shown or held if it's due. Nothing else changes a count, so neither inlining a call, passing a step's trap nor switching the breakpoint adds a hit or loses one.
5. A step never runs past the place where it should end, whether or not a listed tail call is made. Another thread never ends it in my thread's place, and inlining a marked call adds no stop to a step over.
6. A call that's refused changes nothing.
7. A held thread runs no instruction, and its hit is shown exactly once, unless I remove its breakpoints or the thread ends first.

## Other rules
README.md says what its words mean, such as "trap", "due" and "held".

### Steps
- All threads that aren't held run during a step, so a step over a call that waits for another thread can finish.
- Step over and step into end at a statement on another line, so a loop that stays on one line is stepped over whole. The statements of an unmarked inlined call count as being on the line that makes the call.
- Step into also ends at a callee's first statement. It goes through a call that returns or throws before that, as step over would.
- A step that returns ends at once, in the middle of the caller's line. If the caller has no source lines, it goes on to the nearest one that does. If there's none, the thread runs on, though step into still ends at the next call that has lines.
- Step out is refused if no caller has source lines. So is step over, in code that has none itself.
- A step that reaches the start of an unmarked call, or returns just where any inlined call starts, is shown on the caller's line. Step into then enters it, hits the breakpoints of that one call, and runs nothing but its prologue, if it has one.
- Unless its thread is held for it, a breakpoint that's due is shown even inside a call that's being stepped over. Where a step finishes on one, the breakpoint is given as the reason. One on a calling line cuts short a step that would have ended inside that inlined call.

### Errors
- An error that's caught inside the call being stepped, or deeper, doesn't end the step. One that leaves that call ends it at the handler. There, an inlined call that the thread wasn't in, and that has yet to begin a statement, hasn't been entered. If the handler has no source lines, the step goes on as if the call had returned there.
- An error at a listed tail call that's caught in the same function doesn't count as the call, even if the handler is at the function's start.
- A thread whose instruction has failed or been blocked has reached the innermost call there, unless it's held. It's shown there, and steps begin there. But if only a step had a trap there, rule 4 wins: the thread still hits a breakpoint that I then set or switch on in a call that it hadn't reached before.

### Breakpoints
- A breakpoint has one hit count for all threads and all inlined copies of its line. A line where no statement begins is refused, and isn't moved to the next.
- A new breakpoint is on, has no hits, and gets the next id, starting from 1. Threads and steps go as if one that's off weren't set, and it can be removed. For a thread that's already standing there, one that's switched on is like one that has just been set.
- Switching runs and shows nothing. Switching a breakpoint to the state that it's in changes nothing, and needs no patch.
- Breakpoints that share a position are hit call by call, outermost first. Those in one call are hit together. One whose line begins there in several of the calls is hit once, in the outermost.
- A thread on a calling line hits the breakpoints inside the inlined call, old or new, when the program is next resumed or any thread's step runs, unless it's held. One that's due is a stop or a held hit of its own, with nothing run in between.
- If several threads have such hits to make, the one that's being stepped goes first, and then the others in order of number. One that has made them, with none due, is from then on shown in the innermost call there.
- A thread has stopped at a position if a step has ended there, or one of my breakpoints has counted it there. It doesn't hit a breakpoint that I then set there until it comes back, unless that's in an inlined call that it hasn't reached.
- A thread that's paused just before a breakpoint hits it when it's next resumed or stepped. So does one that had only met a step's trap there, or begun a step there, before I set the breakpoint, even in a deeper call of the stepped thread.

### Following and holding
- Following a thread, changing to another or stopping runs and shows nothing. The followed thread's exit is shown, even outside a step. Pauses and errors in any thread are still shown.
- A held hit is counted as usual. A pause or an error leaves its thread held, wherever it's said to be. That thread's exit drops the hit, which stays counted. Any other report of it is refused.
- Removing a breakpoint takes it out of every held hit, and setting or switching one changes none. A thread with none left is no longer held. It stays in the call where it was held, and makes any hits further in when the program goes on.
- A held hit is shown as an ordinary breakpoint stop, before anything runs or is counted, and cuts short any step. A step that would be refused is still refused. After one is shown for a stall, I still follow my thread.
