import ../samples { audit_program, forecast_program, worker_program }

// Calls that are out of turn.

test "calls that are out of turn are refused" {
  var debugger = Controller.new(forecast_program())
  id = debugger.break_at(11, :only(2))
  expect debugger.break_at(10) fails :no_statement(_)
  expect debugger.stop(1, :trap, [210]) fails :unexpected_stop

  _ = debugger.resume()
  expect debugger.resume() fails :not_paused
  expect debugger.break_at(12) fails :not_paused
  expect debugger.remove_breakpoint(id) fails :not_paused
  expect debugger.stop(1, :ran_one, [210]) fails :unexpected_stop
  expect debugger.stop(1, :trap, []) fails :empty_stack

  _ = debugger.stop(1, :trap, [210])
  expect debugger.stop(2, :trap, [210]) fails :unexpected_stop
}

// Pauses and errors.

test "a pause cancels a step" {
  var debugger = Controller.new(forecast_program())
  _ = debugger.step(1, :out, [220, 105])
  expect debugger.stop(2, :paused, [100])
    == orders(cut_short(2, :paused, "forecast", 2), lift: [105])
}

test "an error in any thread cuts a step short" {
  thread = each(u64(1), 2)
  var debugger = Controller.new(forecast_program())
  _ = debugger.step(1, :over, [220, 105])
  expect debugger.stop(thread, :error, [315, 225, 105])
    == orders(cut_short(thread, :error, "round", 41), lift: [210, 230, 105])
}

test "an error under a lifted breakpoint puts it back" {
  var debugger = Controller.new(forecast_program())
  id = debugger.break_at(12, :only(2))
  expect debugger.step(1, :out, [220, 105]) == orders(:run_one(1), [105], [220])
  expect debugger.stop(1, :error, [220, 105])
    == orders(cut_short(1, :error, "compound", 12), [220], [105])
  expect debugger.resume() == orders(:run_one(1), lift: [220])
  expect debugger.hits(id) == 1
}

// Errors that are caught.

test "an error that's caught in a deeper call or another thread doesn't end a step" {
  var debugger = Controller.new(forecast_program())
  _ = debugger.step(1, :over, [220, 105])
  expect debugger.stop(1, :caught, [235, 225, 105]) == orders(resume_all)
  expect debugger.stop(2, :caught, [120]) == orders(resume_all)
  expect debugger.stop(1, :caught, [230, 105]).next == finished("compound", 13)
}

test "an error that leaves the stepped call ends the step at its handler" {
  var debugger = Controller.new(forecast_program())
  _ = debugger.step(1, :over, [220, 225, 105])
  expect debugger.stop(1, :caught, [120])
    == orders(cut_short(1, :unwound, "forecast", 4), lift: [210, 230, 225])
}

test "an error that leaves a stepped inlined call ends the step at its handler" {
  var debugger = Controller.new(forecast_program())
  _ = debugger.step(1, each(:into, :over, :out), [320])
  expect debugger.stop(1, :caught, [350]).next == cut_short(1, :unwound, "invoice", 23)
}

test "a step that's unwound to a handler in an inlined call that it was in is shown there" {
  stack: List<Position> = each([100, 325, 205], [100, 105, 325, 205], [900, 905, 325, 205])
  var debugger = Controller.new(audit_program())
  _ = debugger.step(1, each(StepKind.all), stack)
  expect debugger.stop(1, :caught, [310, 205]).next == cut_short(1, :unwound, "fee", 15)
  _ = debugger.step(1, :over, [310, 205])
  expect debugger.walks_positions([330]) == (330, finished("fee", 16))
}

test "a step that's unwound to the start of an inlined call that it wasn't in is shown outside it" {
  stack: List<Position> = each([100, 305, 205], [100, 310, 205], [100, 325, 305, 205])
  var debugger = Controller.new(audit_program())
  _ = debugger.step(1, :over, stack)
  expect debugger.stop(1, :caught, [310, 205]).next == cut_short(1, :unwound, "audit", 3)
}

test "a breakpoint at a handler in an inlined call is the reason that an unwound step is shown" {
  var debugger = Controller.new(audit_program())
  id = debugger.break_at(15)
  _ = debugger.step(1, :over, [100, 325, 205])
  expect debugger.stop(1, :caught, [310, 205]).next == cut_short(1, :breakpoints([id]), "fee", 15)
  expect debugger.hits(id) == 1
}

// Threads that end.

test "a step ends when its own thread exits, and not when another does" {
  var debugger = Controller.new(forecast_program())
  _ = debugger.step(1, :over, [120])
  expect debugger.stop(2, :exited, []) == orders(resume_all)
  notice = Notice { thread: 1, reason: :thread_exited, place: none, step_cut_short: true }
  expect debugger.stop(1, :exited, []) == orders(:show(notice), lift: [100, 110])
}

test "a thread that takes an ended thread's number has its own hit counted" {
  var debugger = Controller.new(forecast_program())
  id = debugger.break_at(4, :only(2))
  _ = debugger.resume()
  expect debugger.stop(1, :trap, [120]).next == :run_one(1)
  expect debugger.stop(1, :exited, []) == orders(resume_all, [120])
  expect debugger.stop(1, :trap, [120]).next == shown(1, :breakpoints([id]), "forecast", 4)
}

// Stops that come together.

test "an instruction that ran has to be reported before a pause, so one that loops counts again" {
  var debugger = Controller.new(forecast_program())
  id = debugger.break_at(11, :only(2))
  _ = debugger.resume()
  _ = debugger.stop(1, :trap, [210])
  expect debugger.stop(1, each(:paused, :error), [211]) fails :unexpected_stop
  _ = debugger.stop(1, :ran_one, [210])
  _ = debugger.stop(1, :paused, [210])
  expect debugger.resume() == orders(resume_all)
  expect debugger.stop(1, :trap, [210]).next == shown(1, :breakpoints([id]), "compound", 11)
}

test "a pause or an error that came with an instruction is shown, though another thread is next" {
  (cause, reason) = each((Cause.paused, Reason.paused), (:error, :error))
  var debugger = Controller.new(forecast_program())
  id = debugger.break_at(11)
  _ = debugger.step(1, :over, [210, 105])
  _ = debugger.step(2, :over, [210, 105])
  expect debugger.resume().next == :run_one(1)
  expect debugger.stop(1, :ran_one, [211, 105]).next == :run_one(2)
  expect debugger.stop(1, cause, [211, 105]) == orders(shown(1, reason, "compound", 11), [210])
  expect debugger.resume() == orders(:run_one(2), lift: [210])
  expect debugger.hits(id) == 2
}

test "a handler or an exit that came with another thread's waits for the next order to resume" {
  var debugger = Controller.new(worker_program())
  _ = debugger.step(1, :over, [100, 205])
  expect debugger.stop(2, :caught, [120, 205]).next == :run_one(2)

  (cause, stack, expected): (Cause, List<Position>, Next) =
    each((:caught, [210], cut_short(1, :unwound, "main", 31)), (:exited, [], exited(1, true)))
  expect debugger.stop(1, cause, stack) fails :unexpected_stop
  expect debugger.stop(2, :ran_one, [121, 205]).next == resume_all
  expect debugger.stop(1, cause, stack).next == expected
}

test "an error that came with a handler is taken next, unless that handler is shown" {
  stack: List<Position> = each([105, 205], [110, 105, 205], [210])
  var debugger = Controller.new(worker_program())
  _ = debugger.step(1, :over, [100, 205])
  if debugger.stop(1, :caught, stack).next is :show(notice) {
    expect stack == [210] and notice.reason is :unwound
    expect debugger.stop(1, :error, stack) fails :unexpected_stop
  } else {
    expect debugger.stop(1, :error, stack).next is :show(notice) and notice.reason is :error
  }
}
