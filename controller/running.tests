import ../samples { forecast_program, line }

// Sending a thread past a trap.

test "a thread passes its breakpoint alone, and then all threads run" {
  var debugger = Controller.new(forecast_program())
  (id, patches) = debugger.set_breakpoint(line(11), :always)
  expect patches == Patches { plant: [210], lift: [] }
  expect debugger.resume() == orders(resume_all)
  expect debugger.stop(1, :trap, [210, 105]) == orders(shown(1, :breakpoints([id]), "compound", 11))
  expect debugger.resume() == orders(:run_one(1), lift: [210])
  expect debugger.stop(1, :ran_one, [211, 105]) == orders(resume_all, plant: [210])
}

test "a pause puts a lifted breakpoint back, and the hit isn't counted again" {
  var debugger = Controller.new(forecast_program())
  id = debugger.break_at(11, :only(2))
  _ = debugger.resume()
  _ = debugger.stop(1, :trap, [210, 105])
  expect debugger.stop(1, :paused, [210, 105]) == orders(shown(1, :paused, "compound", 11), [210])
  expect debugger.resume() == orders(:run_one(1), lift: [210])
  expect debugger.hits(id) == 1
}

test "a thread that's paused just before its trap still hits it" {
  var debugger = Controller.new(forecast_program())
  _ = debugger.break_at(11)
  _ = debugger.resume()
  _ = debugger.stop(1, :paused, [210, 105])
  expect debugger.resume() == orders(resume_all)
}

// Threads that are blocked at a trap.

test "a thread that's blocked under a breakpoint waits behind it, and counts once" {
  var debugger = Controller.new(forecast_program())
  id = debugger.break_at(11, :only(3))
  _ = debugger.resume()
  _ = debugger.stop(1, :trap, [210])
  expect debugger.stop(1, :blocked, [210]) == orders(resume_all, [210])
  expect debugger.stop(1, :blocked, [210]) fails :unexpected_stop
  expect debugger.passes(2, [210]) and debugger.passes(1, [210])
  expect debugger.hits(id) == 2
  expect debugger.stop(1, :trap, [210]).next == shown(1, :breakpoints([id]), "compound", 11)
}

test "a blocked thread is forgotten once it can leave unseen" {
  var debugger = Controller.new(forecast_program())
  _ = debugger.step(1, :over, [220, 105])
  _ = debugger.stop(2, :trap, [210])
  _ = debugger.stop(2, :blocked, [210])
  _ = debugger.stop(1, :paused, [221, 105])
  _ = debugger.resume()
  _ = debugger.stop(1, :paused, [222, 105])

  id = debugger.break_at(11)
  _ = debugger.resume()
  expect debugger.stop(2, :trap, [210]).next == shown(2, :breakpoints([id]), "compound", 11)
}

test "a blocked thread that's found elsewhere is counted when it comes back" {
  var debugger = Controller.new(forecast_program())
  id = debugger.break_at(11, :only(2))
  _ = debugger.resume()
  _ = debugger.stop(1, :trap, [210])
  _ = debugger.stop(1, :blocked, [210])
  _ = debugger.stop(1, each(:paused, :error), [900])
  expect debugger.resume() == orders(resume_all)
  expect debugger.stop(1, :trap, [210]).next == shown(1, :breakpoints([id]), "compound", 11)
}
