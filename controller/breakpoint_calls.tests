import ../samples { called_from_main, forecast_program, line, statement, worker_program }

// Setting, removing and counting.

test "a trap stays until the last breakpoint there is removed" {
  var debugger = Controller.new(forecast_program())
  on_call = debugger.break_at(22)
  in_callee = debugger.break_at(41)
  expect debugger.remove_breakpoint(in_callee) == Patches { plant: [], lift: [330] }
  expect debugger.remove_breakpoint(on_call) == Patches { plant: [], lift: [310] }
  expect debugger.remove_breakpoint(on_call) fails :unknown_breakpoint
  expect debugger.hits(on_call) fails :unknown_breakpoint
}

test "threads share a hit count, and a hit that isn't due is passed unseen" {
  var debugger = Controller.new(forecast_program())
  id = debugger.break_at(11, :only(2))
  _ = debugger.resume()
  expect debugger.stop(1, :trap, [210, 105]) == orders(:run_one(1), lift: [210])
  _ = debugger.stop(1, :ran_one, [211, 105])
  expect debugger.stop(2, :trap, [210, 105]).next == shown(2, :breakpoints([id]), "compound", 11)
  expect debugger.hits(id) == 2
}

test "a line with two statements counts each" {
  var debugger = Controller.new(called_from_main(Function {
    name: "f",
    rows: [statement(100, 2), statement(110, 2)],
    end: 120,
  }))

  id = debugger.break_at(2, :only(2))
  _ = debugger.resume()
  expect debugger.walks_positions([100, 110]) == (110, shown(1, :breakpoints([id]), "f", 2))
}

// Switching off and on.

test "switching is only refused for an unknown id or a running program" {
  var debugger = Controller.new(worker_program())
  first = debugger.break_at(21)
  expect debugger.is_on(first)
  expect debugger.switch_on(first) == no_patches
  expect debugger.switch_off(first) == Patches { plant: [], lift: [100] }
  expect debugger.switch_off(first) == no_patches
  expect not debugger.is_on(first)
  expect debugger.remove_breakpoint(first) == no_patches
  expect debugger.switch_on(first) fails :unknown_breakpoint
  expect debugger.is_on(first) fails :unknown_breakpoint

  (second, patches) = debugger.set_breakpoint(line(21), :always)
  expect patches == Patches { plant: [100], lift: [] }
  _ = debugger.resume()
  expect debugger.switch_breakpoint(second, each(false, true)) fails :not_paused
  expect debugger.is_on(second)
}

test "a breakpoint that's switched off is lifted, and counts on once it's switched on" {
  var debugger = Controller.new(worker_program())
  id = debugger.break_at(21)
  _ = debugger.resume()
  expect debugger.reaches(1, 100) == shown(1, :breakpoints([id]), "price", 21)
  expect debugger.switch_off(id) == Patches { plant: [], lift: [100] }
  expect debugger.hits(id) == 1
  expect debugger.resume() == orders(resume_all)

  expect debugger.pauses_in_main()
  expect debugger.switch_on(id) == Patches { plant: [100], lift: [] }
  expect debugger.resume() == orders(resume_all)
  expect debugger.reaches(1, 100) == shown(1, :breakpoints([id]), "price", 21)
  expect debugger.hits(id) == 2
}

test "a breakpoint that's waiting for its third hit doesn't start over" {
  var debugger = Controller.new(worker_program())
  id = debugger.break_at(21, :only(3))
  _ = debugger.resume()
  expect debugger.passes(1, [100, 205]) and debugger.passes(1, [100, 205])
  expect debugger.pauses_in_main()
  _ = debugger.switch_off(id)

  // With nothing planted, the host has nothing to report however often `price` is called.
  expect debugger.resume() == orders(resume_all) and debugger.traps.planted.is_empty()
  expect debugger.pauses_in_main() and debugger.hits(id) == 2

  _ = debugger.switch_on(id)
  _ = debugger.resume()
  expect debugger.reaches(1, 100) == shown(1, :breakpoints([id]), "price", 21)
  expect debugger.hits(id) == 3
}

test "a shared trap stays while any breakpoint there is on, and only those count" {
  var debugger = Controller.new(worker_program())
  first = debugger.break_at(22)
  second = debugger.break_at(22)
  expect debugger.switch_off(first) == no_patches
  _ = debugger.resume()
  expect debugger.reaches(1, 110) == shown(1, :breakpoints([second]), "price", 22)
  expect debugger.hits(first) == 0 and debugger.hits(second) == 1

  expect debugger.switch_off(second) == Patches { plant: [], lift: [110] }
  expect debugger.switch_on(first) == Patches { plant: [110], lift: [] }
  expect debugger.remove_breakpoint(second) == no_patches
  expect debugger.resume() == orders(:run_one(1), lift: [110])
  expect debugger.stop(1, :ran_one, [111, 205]) == orders(resume_all, [110])
  expect debugger.hits(first) == 0
}

test "a breakpoint that's off keeps no trap when the one that shared it is removed" {
  var debugger = Controller.new(worker_program())
  first = debugger.break_at(22)
  second = debugger.break_at(22)
  _ = debugger.switch_off(first)
  expect debugger.remove_breakpoint(second) == Patches { plant: [], lift: [110] }
}

test "a step finishes on a breakpoint that's off as if it weren't set" {
  var debugger = Controller.new(worker_program())
  id = debugger.break_at(22)
  _ = debugger.switch_off(id)
  expect debugger.step(1, :over, [100, 205]).next == resume_all
  expect debugger.passes(2, [110, 205])
  expect debugger.reaches(1, 110) == finished("price", 22)
  expect debugger.traps.planted.is_empty() and debugger.hits(id) == 0
}

test "a breakpoint that's switched off and on doesn't count a thread that stands there again" {
  var debugger = Controller.new(worker_program())
  id = debugger.break_at(21)
  _ = debugger.resume()
  _ = debugger.reaches(1, 100)
  _ = debugger.switch_off(id)
  _ = debugger.switch_on(id)
  expect debugger.resume() == orders(:run_one(1), lift: [100])
  expect debugger.hits(id) == 1
}
