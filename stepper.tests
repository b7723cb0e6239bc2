import ./samples { compound, line, main_function, price }

fn controller() -> Controller { Controller.new([main_function(), compound(), price()]) }

fn Controller.break_at(edit self, number: u32, rule: HitRule = :always) -> BreakpointId {
  @set_breakpoint(line(number), rule).0
}

fn Controller.stop(edit self, thread: Thread, cause: Cause, stack: [Position]) -> Orders {
  @report(Stop { thread, cause, stack })
}

fn orders(next: Next, plant: [Position] = [], lift: [Position] = []) -> Orders {
  Orders { patches: Patches { plant, lift }, next }
}

fn shown(thread: Thread, reason: Reason, function: Str, number: u32) -> Next {
  :show(Notice { thread, reason, place: Place { function, line: line(number) } })
}

test "a thread passes its breakpoint alone, and then all threads run" {
  var debugger = controller()
  (id, patches) = debugger.set_breakpoint(line(11), :always)
  expect patches == Patches { plant: [210], lift: [] }
  expect debugger.resume() == orders(:resume_all)
  expect debugger.stop(1, :trap, [210, 105]) == orders(shown(1, :breakpoints([id]), "compound", 11))
  expect debugger.resume() == orders(:run_one(1), lift: [210])
  expect debugger.stop(1, :ran_one, [211, 105]) == orders(:resume_all, plant: [210])
}

test "threads share a hit count, and a hit that isn't due is passed unseen" {
  var debugger = controller()
  id = debugger.break_at(11, :only(2))
  _ = debugger.resume()
  expect debugger.stop(1, :trap, [210, 105]) == orders(:run_one(1), lift: [210])
  _ = debugger.stop(1, :ran_one, [211, 105])
  expect debugger.stop(2, :trap, [210, 105]).next == shown(2, :breakpoints([id]), "compound", 11)
  expect debugger.hits(id) == 2
}

test "a pause puts a lifted breakpoint back, and the hit isn't counted again" {
  var debugger = controller()
  id = debugger.break_at(11, :only(2))
  _ = debugger.resume()
  _ = debugger.stop(1, :trap, [210, 105])
  expect debugger.stop(1, :paused, [210, 105]) == orders(shown(1, :paused, "compound", 11), [210])
  expect debugger.resume() == orders(:run_one(1), lift: [210])
  expect debugger.hits(id) == 1
}

test "a thread that's paused just before its trap still hits it" {
  var debugger = controller()
  _ = debugger.break_at(11)
  _ = debugger.resume()
  _ = debugger.stop(1, :paused, [210, 105])
  expect debugger.resume() == orders(:resume_all)
}

test "a trap stays until the last breakpoint there is removed" {
  var debugger = controller()
  on_call = debugger.break_at(22)
  in_callee = debugger.break_at(41)
  expect debugger.remove_breakpoint(in_callee) == Patches { plant: [], lift: [330] }
  expect debugger.remove_breakpoint(on_call) == Patches { plant: [], lift: [310] }
  expect debugger.remove_breakpoint(on_call) fails :unknown_breakpoint
  expect debugger.hits(on_call) fails :unknown_breakpoint
}

test "a breakpoint is shown in the scope of its own line" {
  (number, function) = each((u32(22), "price"), (31, "fee"), (41, "round"))
  var debugger = controller()
  id = debugger.break_at(number)
  _ = debugger.resume()
  expect debugger.stop(1, :trap, [310]).next == shown(1, :breakpoints([id]), function, number)
}

test "calls that are out of turn are refused" {
  var debugger = controller()
  id = debugger.break_at(11, :only(2))
  expect debugger.break_at(10) fails :no_statement(_)
  expect debugger.stop(1, :trap, [210]) fails :unexpected_stop

  _ = debugger.resume()
  expect debugger.resume() fails :not_paused
  expect debugger.break_at(12) fails :not_paused
  expect debugger.remove_breakpoint(id) fails :not_paused
  expect debugger.stop(1, :ran_one, [210]) fails :unexpected_stop
  expect debugger.stop(1, :trap, []) fails :empty_stack

  _ = debugger.stop(1, :trap, [210])
  expect debugger.stop(2, :trap, [210]) fails :unexpected_stop
}
