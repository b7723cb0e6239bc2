# Notes

## Rules that must always hold
1. Stepping over a call never finishes inside a deeper call of the same function, whether or not a listed tail call is made.
2. Other threads stay paused whenever one of my breakpoints that's on is briefly lifted.
3. When a step ends or is canceled, exactly my own breakpoints that are on remain planted.
4. Each time a thread reaches my breakpoint while it's on, it counts once, and is shown or held if it's due. Nothing else changes a count, so neither inlining a call, passing a step's trap nor switching the breakpoint adds a hit or loses one.
5. A step never runs past the place where it should end, whether or not a listed tail call is made. Another thread never ends it in my thread's place, and inlining a marked call adds no stop to a step over.
6. A call that's refused changes nothing.
7. A held thread runs no instruction, and its hit is shown exactly once, unless I remove its breakpoints or the thread ends first.

## Other rules
- All threads that aren't held run during a step, so a step over a call that waits for another thread can finish.
- A step that returns ends at once, in the middle of the caller's line. If the caller has no source lines, it goes on to the nearest one that does. If there's none, the thread runs on, though step into still ends at the next call that has lines.
- Step out is refused if no caller has source lines. So is step over, in code that has none itself.
- Step into goes through a call that returns or throws before its first statement, as step over would.
- An error at a listed tail call that's caught in the same function doesn't count as the call, even if the handler is at the function's start.
- A loop that stays on one line is stepped over whole.
- A step from outside a marked call treats it as a real call, at any depth of inlining. Step over goes through it, and step into finishes at its first statement.
- A step that reaches the start of an unmarked call, or returns just where any inlined call starts, is shown on the caller's line. Step into then enters it, hits the breakpoints of that one call, and runs nothing but its prologue, if it has one.
- Unless its thread is held for it, a breakpoint that's due is shown even inside a call that's being stepped over. Where a step finishes on one, the breakpoint is given as the reason. One on a calling line cuts short a step that would have ended inside that inlined call.
- An error that's caught inside the call being stepped, or deeper, doesn't end the step. One that leaves that call ends it at the handler, which is shown inside each inlined call there that the thread was already in. Any other inlined call that has yet to begin a statement there hasn't been entered. If the handler has no source lines, the step goes on as if the call had returned there.
- A breakpoint has one hit count for all threads and all inlined copies of its line. A line where no statement begins is refused, and isn't moved to the next.
- A marked call never begins a statement of its calling line, or of a line further out. Its own lines take breakpoints as a real call's would.
- Breakpoints that share a position are hit call by call, outermost first. Those in one call are hit together. One whose line begins there in several of the calls is hit once, in the outermost.
- A thread that's shown on a calling line hasn't reached the inlined call. It hits the breakpoints inside, old or new, when the program is next resumed or any thread's step runs, unless it's held. One that's due is a stop or a held hit of its own, with nothing run in between.
- If several threads have such hits to make, the one that's being stepped goes first, and then the others in order of number. One that has made them, with none due, is from then on shown in the innermost call there.
- A thread whose instruction has failed or been blocked has reached the innermost call there, unless it's held. It's shown there, and steps begin there. But if only a step had a trap there, rule 4 wins: the thread still hits a breakpoint that I then set or switch on in a call that it hadn't reached before.
- A thread that's paused just before a breakpoint hits it when it's next resumed or stepped.
- A breakpoint that's set where a thread has already stopped at a breakpoint or a step isn't hit by that thread until it comes back there, unless it's in an inlined call that the thread hasn't reached. A thread that's resumed with no trap under it is taken to have left.
- Meeting a step's trap isn't stopping there, unless that step ends there or one of my breakpoints counts the thread. Nor is beginning a step. A thread that's still there, even in a deeper call of the stepped thread, is like one that's paused just before any breakpoint that I then set or switch on.
- Breakpoints can only be set, removed or switched while the program is paused. Switching runs and shows nothing. Switching one to the state that it's in changes nothing, and is only refused if the program is running.
- A breakpoint that's off keeps its id, its rule and its count, and can be removed. Threads and steps go as if it weren't set, and its traps are lifted, except where one that's on shares them.
- A new breakpoint is on. One that's switched on again counts on from where it was. For a thread that's already standing there, it's like one that has just been set.
- While the program is paused, I can follow one thread, change to another or stop following, which runs and shows nothing. A step of any other thread is refused. The followed thread's exit is shown, even outside a step, and ends the following.
- While I follow a thread, another's hit is counted as usual. If it's due, that thread is held where it is, and no step is canceled. Pauses and errors in any thread are still shown.
- A pause or an error leaves a held thread held, wherever it's said to be. Its exit drops its hit, which stays counted, and is only in turn after an order to resume. Any other report of it is refused.
- Removing a breakpoint takes it out of every held hit, and setting or switching one changes none. A thread with none left is no longer held. It stays in the call where it was held, and makes any hits further in when the program goes on.
- A held hit is shown as an ordinary breakpoint stop, in the call where it came due, before anything runs or is counted, and cuts short any step. A resume or a step shows the followed thread's. If I follow none, it shows the stepped thread's, or else the oldest. A step that would be refused is still refused.
- If the host reports after an order to resume that nothing can run, the oldest held hit is shown, and I still follow my thread.
