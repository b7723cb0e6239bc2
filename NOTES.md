# Notes

## Open questions
None.

## Rules that must always hold
1. Stepping over a call never finishes inside a deeper call of the same function, whether or not a listed tail call is made.
2. Other threads stay paused whenever one of my breakpoints is briefly lifted.
3. When a step ends or is canceled, exactly my own breakpoints remain.
4. Each time a thread reaches my breakpoint it counts once, and is shown if it's due, whether or not the call was inlined.
5. A step never runs past the place where it should end, whether or not a listed tail call is made, and another thread never ends it in my thread's place.
6. A call that's refused changes nothing.

## Other rules
- All threads run during a step, so a step over a call that waits for another thread can finish.
- A step that returns ends at once, in the middle of the caller's line. If the caller has no source lines, it goes on to the nearest one that does. If there's none, the thread runs on, though step into still ends at the next call that has lines.
- Step out is refused if no caller has source lines. So is step over, in code that has none itself.
- Step into goes through a call that returns or throws before its first statement, as step over would.
- An error at a listed tail call that's caught in the same function doesn't count as the call, even if the handler is at the function's start.
- A loop that stays on one line is stepped over whole.
- A step that reaches the start of an inlined call is shown on the caller's line. Step into then enters it, hits the breakpoints of that one call, and runs nothing but its prologue, if it has one.
- A breakpoint that's due is shown even inside a call that's being stepped over. Where a step finishes on one, the breakpoint is given as the reason. One on a calling line cuts short a step that would have ended inside that inlined call.
- An error that's caught inside the call being stepped, or deeper, doesn't end the step. One that leaves that call ends it at the handler. If the handler has no source lines, the step goes on as if the call had returned there.
- A breakpoint has one hit count for all threads and all inlined copies of its line. A line where no statement begins is refused, and isn't moved to the next.
- Breakpoints that share a position are hit call by call, outermost first. Those in one call are hit together. One whose line begins there in several of the calls is hit once, in the outermost.
- A thread that's shown on a calling line hasn't reached the inlined call. It hits the breakpoints inside, old or new, when the program is next resumed or any thread's step runs. One that's due is a stop of its own, with nothing run in between.
- If several threads have such hits to make, the one that's being stepped goes first, and then the others in order of number. One that has made them, with none due, is from then on shown in the innermost call there.
- A thread that's paused just before a breakpoint hits it when it's next resumed or stepped.
- A breakpoint that's set where a thread has already stopped at a breakpoint or a step isn't hit by that thread until it comes back there, unless it's in an inlined call that the thread hasn't reached.
- Breakpoints can only be set or removed while the program is paused.
