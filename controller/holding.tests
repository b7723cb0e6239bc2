import ../samples { bill, called_from_main, forecast_program, line, worker_program }

// Following a thread.

test "following runs and shows nothing, and only changes while the program is paused" {
  var debugger = Controller.new(forecast_program())
  debugger.follow(1)
  debugger.follow(2)
  expect debugger.resume() == orders(resume_all)
  expect debugger.follow(1) fails :not_paused
  expect debugger.unfollow() fails :not_paused
  expect debugger.followed() == 2
}

test "only the followed thread can be stepped" {
  var debugger = Controller.new(forecast_program())
  debugger.follow(1)
  expect debugger.step(2, each(StepKind.all), [220, 105]) fails :not_followed
  if each(true, false) { debugger.follow(2) } else { debugger.unfollow() }
  expect debugger.step(2, :out, [220, 105]) == orders(resume_all, [105])
}

test "the followed thread's exit is shown, in a step or not, and ends the following" {
  is_stepped = each(true, false)
  var debugger = Controller.new(forecast_program())
  debugger.follow(1)
  _ = if is_stepped { debugger.step(1, :over, [120]) } else { debugger.resume() }
  expect debugger.stop(2, :exited, []) == orders(resume_all)
  expect debugger.stop(1, :exited, []).next == exited(1, is_stepped)
  expect debugger.followed() is none

  // A new thread that takes its number isn't followed.
  _ = debugger.resume()
  expect debugger.stop(1, :exited, []) == orders(resume_all)
}

test "a pause or an error in another thread still cancels the followed thread's step" {
  (cause, reason) = each((Cause.paused, Reason.paused), (:error, :error))
  var debugger = Controller.new(forecast_program())
  debugger.follow(1)
  _ = debugger.step(1, :out, [220, 105])
  expect debugger.stop(2, cause, [100]) == orders(cut_short(2, reason, "forecast", 2), lift: [105])
  expect debugger.followed() == 1
}

// Holding the others.

// Follows thread 1 from a breakpoint to line 23, while threads 3 and 2 come to be held at it.
fn following_one_of_three() -> (Controller, BreakpointId) {
  var debugger = Controller.new(worker_program())
  id = debugger.break_at(21)
  _ = debugger.resume()
  expect debugger.reaches(1, 100) == shown(1, :breakpoints([id]), "price", 21)

  debugger.follow(1)
  expect debugger.step(1, :over, [100, 205]).next == :run_one(1)
  expect debugger.stop(1, :ran_one, [101, 205]) == orders(resume_all, [100])
  expect debugger.stop(3, :trap, [100, 205]) == orders(:resume_all_but([3]))
  expect debugger.stop(2, :trap, [100, 205]) == orders(:resume_all_but([3, 2]))
  expect debugger.reaches(1, 110) == finished("price", 22)
  expect debugger.traps.planted == Set.of([100]) and debugger.hits(id) == 3
  expect debugger.held_hits() == [held(3, [id], "price", 21), held(2, [id], "price", 21)]

  expect debugger.step(1, :over, [110, 205]).next == :resume_all_but([3, 2])
  expect debugger.reaches(1, 120) == finished("price", 23)
  (debugger, id)
}

// Follows thread 1 while thread 2 is held on the line that calls `fee`, and pauses. Returns the
// breakpoints on that line and in the call.
fn holding_on_calling_line() -> (Controller, BreakpointId, BreakpointId) {
  var debugger = Controller.new(worker_program())
  outer = debugger.break_at(3)
  inner = debugger.break_at(13)
  debugger.follow(1)
  _ = debugger.resume()
  expect debugger.reaches(2, 310) == :resume_all_but([2])
  expect debugger.held_hits() == [held(2, [outer], "payout", 3)]
  _ = debugger.stop(1, :paused, [200])
  (debugger, outer, inner)
}

test "other threads are held at their breakpoint while the followed one is stepped" {
  (debugger, id) = following_one_of_three()
  expect debugger.held_hits() == [held(3, [id], "price", 21), held(2, [id], "price", 21)]
  expect debugger.hits(id) == 3
}

test "only a hit that's due is held, and it's shown whatever the count is by then" {
  var debugger = Controller.new(worker_program())
  id = debugger.break_at(21, :only(3))
  debugger.follow(1)
  _ = debugger.resume()
  expect debugger.passes(2, [100, 205]) and debugger.passes(3, [100, 205])
  expect debugger.reaches(4, 100) == :resume_all_but([4])
  expect debugger.reaches(1, 100) == :run_one(1)
  expect debugger.runs_alone(1) == :resume_all_but([4])
  expect debugger.stop(1, :exited, []) == orders(exited(1, false))

  expect debugger.resume() == orders(shown(4, :breakpoints([id]), "price", 21))
  expect debugger.hits(id) == 4
  expect debugger.resume().next == :run_one(4)
  expect debugger.runs_alone(4) == resume_all
  expect debugger.report_stall() fails :unexpected_stop
  expect debugger.passes(2, [100, 205])
}

test "threads on a calling line are held in the call, in order of number, and cancel no step" {
  var debugger = Controller.new(worker_program())
  _ = debugger.break_at(3)
  for thread in [u64(3), 2] { _ = debugger.step(thread, :over, [310]) }
  id = debugger.break_at(13)
  debugger.follow(1)
  expect debugger.step(1, :over, [100, 205]).next == :resume_all_but([2, 3])
  expect debugger.held_hits() == [held(2, [id], "fee", 13), held(3, [id], "fee", 13)]
  expect debugger.reaches(1, 110) == finished("price", 22)
}

test "a breakpoint in a marked call holds another thread, and cuts short the followed one's step" {
  var debugger = Controller.new(called_from_main(bill()))
  (id, patches) = debugger.set_breakpoint(line(13), :always)
  expect patches == Patches { plant: [320], lift: [] }
  debugger.follow(1)
  expect debugger.step(1, :over, [310, 205]).next == resume_all
  expect debugger.reaches(2, 320) == :resume_all_but([2])
  expect debugger.held_hits() == [held(2, [id], "fee", 13)]
  expect debugger.reaches(1, 320) == cut_short(1, :breakpoints([id]), "fee", 13)
  expect debugger.hits(id) == 2 and debugger.held_hits() == [held(2, [id], "fee", 13)]
}

test "a thread that's unwound to a breakpoint while it runs alone is held there" {
  var debugger = Controller.new(worker_program())
  _ = debugger.break_at(21, :only(2))
  id = debugger.break_at(31)
  debugger.follow(1)
  _ = debugger.resume()
  expect debugger.reaches(2, 100) == :run_one(2)
  expect debugger.stop(2, :caught, [210]) == orders(:resume_all_but([2]), [100])
  expect debugger.held_hits() == [held(2, [id], "main", 31)]
}

test "held threads stay held through an error, and one that ends loses its hit but not its count" {
  var (debugger, id) = following_one_of_three()
  _ = debugger.step(1, :over, [120, 205])
  expect debugger.stop(4, :error, [210]).next == cut_short(4, :error, "main", 31)
  expect debugger.resume() == orders(:resume_all_but([3, 2]))
  expect debugger.stop(2, each(:trap, :ran_one, :blocked, :caught), [
    100, 205,
  ]) fails :unexpected_stop
  expect debugger.follow(2) fails :not_paused

  expect debugger.stop(3, :exited, []) == orders(:resume_all_but([2]))
  expect debugger.reaches(3, 100) == :resume_all_but([2, 3])
  expect debugger.hits(id) == 4
}

test "the held threads stay in order when the oldest ends" {
  var (debugger, _) = following_one_of_three()
  _ = debugger.resume()
  expect debugger.reaches(4, 100) == :resume_all_but([3, 2, 4])
  expect debugger.stop(3, :exited, []).next == :resume_all_but([2, 4])
}

test "a pause or an error leaves a held thread held, even if it's said to be elsewhere" {
  var (debugger, id) = following_one_of_three()
  _ = debugger.resume()
  expect debugger.stop(3, each(:paused, :error), [each(100, 900), 205]).next is :show(notice)
    and notice.reason is :paused | :error
  expect debugger.held_hits() == [held(3, [id], "price", 21), held(2, [id], "price", 21)]
  expect debugger.resume() == orders(:resume_all_but([3, 2]))
}

test "an error leaves a held thread on the calling line where it's held" {
  var (debugger, outer, _) = holding_on_calling_line()
  _ = debugger.resume()
  expect debugger.stop(2, :error, [310, 205]).next == shown(2, :error, "payout", 3)
  expect debugger.held_hits() == [held(2, [outer], "payout", 3)]
}

// Showing held hits.

test "with no thread followed, each resume shows the oldest held hit, and doesn't count it again" {
  var (debugger, id) = following_one_of_three()
  debugger.unfollow()
  expect debugger.resume() == orders(shown(3, :breakpoints([id]), "price", 21))
  expect debugger.resume() == orders(shown(2, :breakpoints([id]), "price", 21))
  expect debugger.hits(id) == 3 and debugger.held_hits().is_empty()

  :run_one(first) = debugger.resume().next else panic("one has to pass its breakpoint")
  :run_one(second) = debugger.runs_alone(first) else panic("so has the other")
  expect Set.of([first, second]) == Set.of([3, 2])
  expect debugger.runs_alone(second) == resume_all
}

test "a held thread that's followed is shown at its next step, and the one after that runs" {
  var (debugger, id) = following_one_of_three()
  debugger.follow(2)
  expect debugger.step(2, :over, [100, 205])
    == orders(cut_short(2, :breakpoints([id]), "price", 21))

  // Thread 1 stands on one of the step's traps, so it runs alone too.
  expect debugger.step(2, :over, [100, 205]).next == :run_one(2)
  expect debugger.runs_alone(2) == :run_one(1)
  expect debugger.stop(1, :ran_one, [121, 205]).next == :resume_all_but([3])
  expect debugger.reaches(2, 110) == shown(2, :step_finished, "price", 22)
  expect debugger.held_hits() == [held(3, [id], "price", 21)]
}

test "a held thread that's followed is shown at the next resume, ahead of an older hit" {
  var (debugger, id) = following_one_of_three()
  debugger.follow(3)
  debugger.follow(2)
  expect debugger.held_hits().size == 2
  expect debugger.resume() == orders(shown(2, :breakpoints([id]), "price", 21))
  expect debugger.resume().next == :run_one(2)
  expect debugger.runs_alone(2) == :resume_all_but([3])
}

test "with no thread followed, a step shows its own thread's held hit, or else the oldest" {
  (stepped, position, first) = each((Thread(2), Position(100), Thread(2)), (1, 120, 3), (4, 100, 3))
  var (debugger, id) = following_one_of_three()
  debugger.unfollow()
  expect debugger.step(stepped, :out, [position]) fails :no_caller
  expect debugger.step(stepped, each(StepKind.all), [position, 205])
    == orders(cut_short(first, :breakpoints([id]), "price", 21))

  // Thread 4 was paused just before the breakpoint, and has still to hit it.
  expect debugger.hits(id) == 3 and debugger.held_hits().size == 1
}

test "a thread that's held on a calling line makes no hit further in until it has been shown" {
  var (debugger, outer, inner) = holding_on_calling_line()
  expect debugger.resume().next == :resume_all_but([2])
  _ = debugger.stop(1, :paused, [200])
  debugger.unfollow()
  expect debugger.resume() == orders(shown(2, :breakpoints([outer]), "payout", 3))
  expect debugger.hits(inner) == 0

  debugger.follow(1)
  expect debugger.resume() == orders(:resume_all_but([2]))
  expect debugger.held_hits() == [held(2, [inner], "fee", 13)] and debugger.hits(inner) == 1
}

test "a step into doesn't enter an inlined call before the hit on its calling line is shown" {
  var (debugger, outer, inner) = holding_on_calling_line()
  debugger.follow(2)
  expect debugger.step(2, :into, [310, 205]).next
    == cut_short(2, :breakpoints([outer]), "payout", 3)
  expect debugger.step(2, :into, [310, 205]).next == shown(2, :breakpoints([inner]), "fee", 13)
}

test "when nothing can run, the oldest held hit is shown, and I still follow my thread" {
  var (debugger, id) = following_one_of_three()
  _ = debugger.step(1, :over, [120, 205])
  expect debugger.report_stall().next == cut_short(3, :breakpoints([id]), "price", 21)
  expect debugger.traps.planted == Set.of([100])
  expect debugger.step(3, :over, [100, 205]) fails :not_followed

  expect debugger.resume() == orders(:run_one(3), lift: [100])
  expect debugger.runs_alone(3) == :resume_all_but([2])
  expect debugger.reaches(3, 100) == :resume_all_but([2, 3])
  expect debugger.hits(id) == 4
}

test "a stall can only be reported after an order to resume, even if a thread is blocked at a trap" {
  var (debugger, id) = following_one_of_three()
  expect debugger.report_stall() fails :unexpected_stop
  _ = debugger.break_at(23)
  expect debugger.resume().next == :run_one(1)
  expect debugger.report_stall() fails :unexpected_stop
  expect debugger.stop(1, :blocked, [120, 205]).next == :resume_all_but([3, 2])
  expect debugger.report_stall() == orders(shown(3, :breakpoints([id]), "price", 21))
}

// Removing or switching a breakpoint that threads are held for.

test "removing a breakpoint takes it out of a held hit, and setting one adds nothing to it" {
  var debugger = Controller.new(worker_program())
  first = debugger.break_at(21)
  second = debugger.break_at(21)
  debugger.follow(1)
  _ = debugger.resume()
  expect debugger.reaches(2, 100) == :resume_all_but([2])
  expect debugger.held_hits() == [held(2, [first, second], "price", 21)]
  expect debugger.stop(2, :paused, [100, 205]).next == shown(2, :paused, "price", 21)

  _ = debugger.remove_breakpoint(first)
  third = debugger.break_at(21)
  expect debugger.held_hits() == [held(2, [second], "price", 21)]
  _ = debugger.remove_breakpoint(second)
  expect debugger.held_hits().is_empty()

  expect debugger.resume() == orders(:run_one(2), lift: [100])
  expect debugger.runs_alone(2) == resume_all
  expect debugger.hits(third) == 0
}

test "a thread that's let go on a calling line makes its hits further in when the program goes on" {
  var (debugger, outer, inner) = holding_on_calling_line()
  _ = debugger.remove_breakpoint(outer)
  expect debugger.held_hits().is_empty() and debugger.hits(inner) == 0
  expect debugger.resume() == orders(:resume_all_but([2]))
  expect debugger.held_hits() == [held(2, [inner], "fee", 13)] and debugger.hits(inner) == 1
}

test "removing a breakpoint lets go of just the threads held for it, and keeps the rest in order" {
  var debugger = Controller.new(worker_program())
  id = debugger.break_at(21)
  _ = debugger.break_at(22)
  debugger.follow(1)
  _ = debugger.resume()
  for (thread, position) in [(Thread(5), Position(100)), (4, 110), (3, 100), (2, 110), (6, 110)] {
    _ = debugger.reaches(thread, position)
  }

  _ = debugger.stop(1, :paused, [200])
  expect debugger.remove_breakpoint(id) == Patches { plant: [], lift: [100] }
  expect debugger.resume() == orders(:resume_all_but([4, 2, 6]))
}

test "a held hit is still shown once after its breakpoint is switched off and its trap is lifted" {
  var (debugger, id) = following_one_of_three()
  expect debugger.switch_off(id) == Patches { plant: [], lift: [100] }
  expect debugger.step(1, :over, [120, 205]).next == :resume_all_but([3, 2])
  expect debugger.held_hits() == [held(3, [id], "price", 21), held(2, [id], "price", 21)]
  expect debugger.report_stall().next == cut_short(3, :breakpoints([id]), "price", 21)
  expect debugger.resume() == orders(:resume_all_but([2]))
  expect debugger.pauses_in_main()

  debugger.unfollow()
  expect debugger.resume() == orders(shown(2, :breakpoints([id]), "price", 21))
  expect debugger.resume() == orders(resume_all)
  expect debugger.hits(id) == 3
}

test "a held thread isn't counted again if its breakpoint was off while the others ran" {
  var (debugger, id) = following_one_of_three()
  _ = debugger.switch_off(id)
  expect debugger.resume() == orders(:resume_all_but([3, 2]))
  expect debugger.pauses_in_main()
  _ = debugger.switch_on(id)

  debugger.follow(2)
  expect debugger.resume() == orders(shown(2, :breakpoints([id]), "price", 21))
  expect debugger.resume() == orders(:run_one(2), lift: [100])
  expect debugger.hits(id) == 3
}

test "a held thread stays on its calling line while its breakpoints are off" {
  var (debugger, outer, inner) = holding_on_calling_line()
  _ = debugger.switch_off(outer)
  _ = debugger.switch_off(inner)
  expect debugger.resume() == orders(:resume_all_but([2]))
  expect debugger.pauses_in_main()
  expect debugger.held_hits() == [held(2, [outer], "payout", 3)]

  // Removing the one that it's held for lets it go, even though that's off.
  expect debugger.remove_breakpoint(outer) == no_patches
  _ = debugger.switch_on(inner)
  debugger.unfollow()
  expect debugger.resume() == orders(shown(2, :breakpoints([inner]), "fee", 13))
}
