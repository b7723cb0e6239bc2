import ../samples {
  called_from_main, filler, forecast_program, line, payout, quote, statement, worker_program,
}
import ../tables { Row }

// Calling lines, where a thread has yet to reach the inlined call that begins there.

test "a breakpoint is shown in the scope of its own line" {
  (number, function) = each((u32(22), "invoice"), (31, "fee"), (41, "round"))
  var debugger = Controller.new(forecast_program())
  id = debugger.break_at(number)
  _ = debugger.resume()
  expect debugger.stop(1, :trap, [310]).next == shown(1, :breakpoints([id]), function, number)
}

test "a breakpoint that's set in an inlined call stops a thread that's on the calling line" {
  var debugger = Controller.new([payout()])
  expect debugger.steps_to_fee()
  id = debugger.break_at(13)
  expect debugger.resume() == orders(shown(1, :breakpoints([id]), "fee", 13))
  expect debugger.hits(id) == 1
  expect debugger.resume() == orders(:run_one(1), lift: [310])
  expect debugger.stop(1, :ran_one, [311]) == orders(resume_all, [310])
  expect debugger.hits(id) == 1
}

test "breakpoints on a calling line and in its inlined call are two stops" {
  var debugger = Controller.new([payout()])
  outer = debugger.break_at(3)
  inner = debugger.break_at(13)
  _ = debugger.resume()
  expect debugger.stop(1, :trap, [310]) == orders(shown(1, :breakpoints([outer]), "payout", 3))
  expect debugger.hits(outer) == 1 and debugger.hits(inner) == 0
  expect debugger.resume() == orders(shown(1, :breakpoints([inner]), "fee", 13))
  expect debugger.hits(outer) == 1 and debugger.hits(inner) == 1
}

test "a thread goes on into an inlined call if the calling line's breakpoint isn't due" {
  var debugger = Controller.new([payout()])
  outer = debugger.break_at(3, :only(2))
  inner = debugger.break_at(13)
  _ = debugger.resume()
  expect debugger.stop(1, :trap, [310]).next == shown(1, :breakpoints([inner]), "fee", 13)
  expect debugger.hits(outer) == 1 and debugger.hits(inner) == 1
}

test "a step that ends on a calling line leaves the call's breakpoint for the next step" {
  var debugger = Controller.new([payout()])
  id = debugger.break_at(13)
  expect debugger.steps_to_fee() and debugger.hits(id) == 0

  (kind, expected) = each(
    (StepKind.over, cut_short(1, :breakpoints([id]), "fee", 13)),
    (StepKind.into, shown(1, :breakpoints([id]), "fee", 13)),
  )

  expect debugger.step(1, kind, [310]) == orders(expected)
  expect debugger.hits(id) == 1
}

test "a step over an inlined call counts a hit in it that isn't due" {
  var debugger = Controller.new([payout()])
  id = debugger.break_at(13, :only(2))
  expect debugger.steps_to_fee() and debugger.hits(id) == 0
  expect debugger.step(1, :over, [310]).next == :run_one(1)
  _ = debugger.stop(1, :ran_one, [311])
  expect debugger.stop(1, :trap, [330]).next == finished("payout", 4)
  expect debugger.hits(id) == 1
}

test "each of two threads is shown on the calling line, and later in the inlined call" {
  var debugger = Controller.new([payout()])
  outer = debugger.break_at(3)
  inner = debugger.break_at(13)
  _ = debugger.resume()
  for thread in u64(1)..=2 {
    expect debugger.stop(thread, :trap, [310]).next
      == shown(thread, :breakpoints([outer]), "payout", 3)
    expect debugger.resume().next == shown(thread, :breakpoints([inner]), "fee", 13)
    expect debugger.resume().next == :run_one(thread)
    expect debugger.stop(thread, :ran_one, [311]).next == resume_all
  }

  expect debugger.hits(outer) == 2 and debugger.hits(inner) == 2
}

test "breakpoints at one position are hit call by call, at any depth, and together within a call" {
  var debugger = Controller.new(forecast_program())
  ids = [u32(41), 31, 22, 31].map(number => debugger.break_at(number))
  _ = debugger.resume()
  expect debugger.stop(1, :trap, [310]).next == shown(1, :breakpoints([ids[2]]), "invoice", 22)
  expect debugger.resume().next == shown(1, :breakpoints([ids[1], ids[3]]), "fee", 31)
  expect debugger.resume().next == shown(1, :breakpoints([ids[0]]), "round", 41)
  expect debugger.resume().next == :run_one(1)
  expect ids.all(id => debugger.hits(id) == 1)
}

test "step into only hits the breakpoints of the one call that it enters" {
  var debugger = Controller.new(forecast_program())
  id = debugger.break_at(41)
  _ = debugger.step(1, :over, [300])
  expect debugger.stop(1, :trap, [310]).next == finished("invoice", 22)
  expect debugger.step(1, :into, [310]).next == finished("fee", 31)
  expect debugger.hits(id) == 0
  expect debugger.step(1, :out, [310]).next == cut_short(1, :breakpoints([id]), "round", 41)
}

test "a line that begins in several of the calls at a position is hit once, in the outermost" {
  rows: List<Row> = [statement(300, 2), statement(310, 3, 1)]
  var debugger = Controller.new([Function { ..payout(), rows }])
  id = debugger.break_at(3)
  _ = debugger.resume()
  expect debugger.stop(1, :trap, [310]).next == shown(1, :breakpoints([id]), "payout", 3)
  expect debugger.resume().next == :run_one(1)
  expect debugger.hits(id) == 1
}

test "a step into that loops back to a breakpoint on its calling line hasn't entered the call" {
  rows: List<Row> = [statement(310, 13, 1), filler(320, 3)]
  var debugger = Controller.new([Function { ..payout(), rows }])
  id = debugger.break_at(3)
  _ = debugger.step(1, :into, [320])
  expect debugger.stop(1, :trap, [310]).next == cut_short(1, :breakpoints([id]), "payout", 3)
}

test "a thread on a calling line goes on when another is stepped, and can cut that step short" {
  var debugger = Controller.new([payout()])
  id = debugger.break_at(13)
  expect debugger.steps_to_fee()
  expect debugger.step(2, :over, [330]) == orders(cut_short(1, :breakpoints([id]), "fee", 13))
}

test "threads on a calling line all hit what's in the call before any of them runs" {
  var debugger = Controller.new([payout()])
  outer = debugger.break_at(3)
  inner = debugger.break_at(13, :only(2))
  for thread in [u64(2), 1] {
    expect debugger.step(thread, :over, [310]).next
      == cut_short(thread, :breakpoints([outer]), "payout", 3)
  }

  expect debugger.resume().next == shown(2, :breakpoints([inner]), "fee", 13)
  expect debugger.hits(inner) == 2
}

test "a thread that has hit a breakpoint in an inlined call is in that call, though it can't run" {
  var debugger = Controller.new([payout()])
  id = debugger.break_at(13, :only(2))
  expect debugger.steps_to_fee()
  expect debugger.resume().next == :run_one(1)
  if each(false, true) { _ = debugger.stop(1, :blocked, [310]) }
  expect debugger.stop(1, :paused, [310]).next == shown(1, :paused, "fee", 13)
  expect debugger.resume().next is not :show(_)
  expect debugger.hits(id) == 1
}

// Calling lines with a breakpoint that's off.

test "a breakpoint that's off on a calling line doesn't stop a thread short of one in the call" {
  var debugger = Controller.new(worker_program())
  outer = debugger.break_at(3)
  inner = debugger.break_at(13)
  _ = debugger.switch_off(outer)
  _ = debugger.resume()
  expect debugger.reaches(1, 310) == shown(1, :breakpoints([inner]), "fee", 13)
  expect debugger.hits(outer) == 0
}

// Shows thread 1 on the line that calls `fee`, and returns a breakpoint in the call that's off.
fn short_of_one_that_is_off() -> (Controller, BreakpointId) {
  var debugger = Controller.new(worker_program())
  outer = debugger.break_at(3)
  inner = debugger.break_at(13)
  _ = debugger.switch_off(inner)
  _ = debugger.resume()
  expect debugger.reaches(1, 310) == shown(1, :breakpoints([outer]), "payout", 3)
  (debugger, inner)
}

test "step into enters an inlined call without hitting a breakpoint there that's off" {
  var (debugger, inner) = short_of_one_that_is_off()
  expect debugger.step(1, :into, [310, 205]) == orders(finished("fee", 13))
  expect debugger.hits(inner) == 0
}

test "a breakpoint that's switched on in an inlined call stops a thread on the calling line" {
  var (debugger, inner) = short_of_one_that_is_off()
  expect debugger.switch_on(inner) == no_patches
  expect debugger.resume() == orders(shown(1, :breakpoints([inner]), "fee", 13))
  expect debugger.hits(inner) == 1
}

test "a breakpoint that's off doesn't draw a thread that can't run into its inlined call" {
  var (debugger, inner) = short_of_one_that_is_off()
  expect debugger.resume().next == :run_one(1)
  expect debugger.stop(1, :paused, [310, 205]).next == shown(1, :paused, "payout", 3)
  _ = debugger.switch_on(inner)
  expect debugger.resume().next == shown(1, :breakpoints([inner]), "fee", 13)
}

// Threads that have tried their instruction on a calling line.

// Shows thread 1 for a breakpoint on the line that calls `fee`, and then has it run alone.
fn about_to_run_fee() -> (Controller, BreakpointId) {
  var debugger = Controller.new(called_from_main(payout()))
  id = debugger.break_at(3)
  _ = debugger.resume()
  expect debugger.reaches(1, 310) == shown(1, :breakpoints([id]), "payout", 3)
  expect debugger.resume().next == :run_one(1)
  (debugger, id)
}

test "a thread whose instruction fails or is blocked is shown in the innermost call, and steps there" {
  var (debugger, id) = about_to_run_fee()
  if each(true, false) {
    expect debugger.stop(1, :error, [310, 205]).next == shown(1, :error, "fee", 13)
  } else {
    _ = debugger.stop(1, :blocked, [310, 205])
    expect debugger.stop(1, :paused, [310, 205]).next == shown(1, :paused, "fee", 13)
  }

  expect debugger.place(1, 310) == Place { function: "fee", line: line(13) }
  _ = debugger.step(1, :out, [310, 205])
  if debugger.mode is :running { expect debugger.reaches(1, 310) == :run_one(1) }
  expect debugger.walks_positions([320, 330]) == (330, finished("payout", 4))
  expect debugger.hits(id) == 1
}

test "a thread that's paused before it has tried its instruction is still on the calling line" {
  var (debugger, _) = about_to_run_fee()
  expect debugger.stop(1, :paused, [310, 205]).next == shown(1, :paused, "payout", 3)
}

test "a thread that has tried its instruction at my breakpoint doesn't hit a new one in the call" {
  var (debugger, _) = about_to_run_fee()
  _ = debugger.stop(1, :error, [310, 205])
  id = debugger.break_at(13)
  expect debugger.resume().next == :run_one(1) and debugger.hits(id) == 0
}

test "a thread on a calling line that tries a step's trap still hits a new breakpoint in the call" {
  var debugger = Controller.new(called_from_main(payout()))
  expect debugger.steps_to_fee()
  expect debugger.step(2, :over, [300, 205]).next == :run_one(1)
  if each(true, false) {
    _ = debugger.stop(1, :error, [310])
  } else {
    _ = debugger.stop(1, :blocked, [310])
    _ = debugger.reaches(2, 330)
  }

  expect debugger.place(1, 310) == Place { function: "fee", line: line(13) }
  outer = debugger.break_at(3)
  inner = debugger.break_at(13)
  expect debugger.resume().next == shown(1, :breakpoints([inner]), "fee", 13)
  expect debugger.resume().next is not :show(_)
  expect debugger.hits(outer) == 0 and debugger.hits(inner) == 1
}

// Leaves thread 1 blocked at a trap of thread 2's step, on a line of `quote` that opens with two
// calls. Returns a breakpoint that's then set in the outer call.
fn blocked_on_calling_line() -> (Controller, BreakpointId) {
  var debugger = Controller.new(called_from_main(quote()))
  _ = debugger.step(1, :over, [300, 205])
  expect debugger.walks_positions([320]) == (320, finished("quote", 3))
  expect debugger.step(2, :over, [300, 205]).next == :run_one(1)
  expect debugger.stop(1, :blocked, [320, 205]).next == resume_all
  expect debugger.stop(2, :paused, [301, 205]).next == cut_short(2, :paused, "quote", 2)
  expect debugger.place(1, 320) == Place { function: "round", line: line(18) }
  id = debugger.break_at(13)
  (debugger, id)
}

test "a thread that was blocked at a step's trap is shown further out, for a new breakpoint there" {
  var (debugger, id) = blocked_on_calling_line()
  expect debugger.resume() == orders(shown(1, :breakpoints([id]), "fee", 13))
  expect debugger.hits(id) == 1
}

test "a thread that was blocked at a step's trap is held further out, for a new breakpoint there" {
  var (debugger, id) = blocked_on_calling_line()
  debugger.follow(2)
  expect debugger.resume() == orders(:resume_all_but([1]))
  expect debugger.held_hits() == [held(1, [id], "fee", 13)] and debugger.hits(id) == 1
}

// Whether a thread has stopped, or has only met a step's trap.

test "a breakpoint that's set where a thread has stopped isn't hit until it comes back" {
  var debugger = Controller.new(forecast_program())
  _ = debugger.step(1, :over, [210, 105])
  _ = debugger.stop(1, :trap, [220, 105])
  id = debugger.break_at(12)
  expect debugger.resume() == orders(:run_one(1), lift: [220])
  _ = debugger.stop(1, :ran_one, [221, 105])
  expect debugger.hits(id) == 0
  expect debugger.stop(1, :trap, [220, 225, 105]).next
    == shown(1, :breakpoints([id]), "compound", 12)
}

test "a thread whose step is canceled where it began hits a breakpoint that's then set there" {
  var debugger = Controller.new(worker_program())
  _ = debugger.step(1, :over, [100, 205])
  expect debugger.stop(1, :paused, [100, 205]).next == cut_short(1, :paused, "price", 21)
  id = debugger.break_at(21)
  expect debugger.resume() == orders(resume_all)
  expect debugger.reaches(1, 100) == shown(1, :breakpoints([id]), "price", 21)
  expect debugger.hits(id) == 1
}

// Steps thread 1 over line 21, while thread 2 is blocked at 120, where that step has a trap.
fn Controller.steps_while_another_is_blocked(edit self) -> Bool {
  @step(1, :over, [100, 205]).next == resume_all
    and @reaches(2, 120) == :run_one(2)
    and @stop(2, :blocked, [120, 205]).next == resume_all
    and @reaches(1, 110) == finished("price", 22)
}

test "a thread that's blocked at another's step hits a breakpoint that's then set or switched on" {
  var debugger = Controller.new(worker_program())
  earlier: BreakpointId? = if each(false, true) { debugger.break_at(23) } else { none }
  if earlier is some(off) { _ = debugger.switch_off(off) }
  expect debugger.steps_while_another_is_blocked()
  id = earlier else debugger.break_at(23)
  _ = debugger.switch_on(id)

  expect debugger.resume().next == resume_all
  expect debugger.reaches(2, 120) == shown(2, :breakpoints([id]), "price", 23)
  expect debugger.hits(id) == 1
  expect debugger.resume().next == :run_one(2)
  expect debugger.stop(2, :blocked, [120, 205]).next == resume_all
  expect debugger.passes(2, [120, 205]) and debugger.hits(id) == 1
}

test "a thread that a breakpoint has counted at a step's trap has stopped there" {
  var debugger = Controller.new(worker_program())
  first = debugger.break_at(23, :only(2))
  expect debugger.steps_while_another_is_blocked()
  second = debugger.break_at(23)
  expect debugger.resume().next == resume_all
  expect debugger.passes(2, [120, 205])
  expect debugger.hits(first) == 1 and debugger.hits(second) == 0
}

test "a thread that has stopped at a breakpoint doesn't hit it again for meeting a step's trap" {
  var debugger = Controller.new(worker_program())
  id = debugger.break_at(23)
  _ = debugger.resume()
  _ = debugger.reaches(2, 120)
  _ = debugger.switch_off(id)
  expect debugger.step(1, :over, [100, 205]).next == :run_one(2)
  _ = debugger.stop(2, :blocked, [120, 205])
  expect debugger.reaches(1, 110) == finished("price", 22)

  _ = debugger.switch_on(id)
  _ = debugger.resume()
  expect debugger.passes(2, [120, 205]) and debugger.hits(id) == 1
}

test "a deeper call that's interrupted at its own thread's step trap hits a new breakpoint there" {
  var debugger = Controller.new(forecast_program())
  stack: List<Position> = [230, 225, 105]
  _ = debugger.step(1, :over, [220, 105])
  expect debugger.stop(1, :trap, stack).next == :run_one(1)
  if each(false, true) { _ = debugger.stop(1, :blocked, stack) }
  _ = debugger.stop(1, each(:paused, :error), stack)

  id = debugger.break_at(13)
  if each(false, true) {
    expect debugger.step(1, :over, stack).next == cut_short(1, :breakpoints([id]), "compound", 13)
  } else {
    expect debugger.resume().next == resume_all
    expect debugger.stop(1, :trap, stack).next == shown(1, :breakpoints([id]), "compound", 13)
  }

  expect debugger.hits(id) == 1
}
