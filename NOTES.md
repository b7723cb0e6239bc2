# Notes

## Open questions
- **What can the engine do?** SPEC.md doesn't say. The library assumes that it stops all threads together, can run one instruction of one thread, and gives the whole call stack at each stop.
- **Should a step survive a stop that's shown for another reason,** such as another thread's breakpoint? Here it's canceled, as in GDB, so that it can't finish later when the developer has forgotten it.
- **Is planting a breakpoint cheap?** The tables don't say where calls go, so step into plants one at the start of every function. That catches indirect calls and callbacks, but costs the host one patch for each function.

## Rules that must always hold
1. Stepping over a call never finishes inside a deeper call of the same function.
2. Other threads stay paused whenever one of my breakpoints is briefly lifted.
3. When a step ends or is canceled, exactly my own breakpoints remain.
4. Each time a thread reaches my breakpoint, it counts as one hit: none is missed, and none is counted twice.
5. A step never runs past the place where it should end, and another thread never ends it in my thread's place.
6. A call that's refused changes nothing.
