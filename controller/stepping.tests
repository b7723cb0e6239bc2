import ../samples {
  bill, called_from_main, compound, filler, forecast, forecast_program, invoice, line, open, settle,
  statement, total, without_marks, without_row,
}
import ../tables { InlinedCall, Row }

// Step over and step out.

test "step over ignores deeper calls of the same function, and their returns" {
  var debugger = Controller.new(forecast_program())
  expect debugger.step(1, :over, [220, 225, 105]) == orders(resume_all, [210, 230, 225])
  expect debugger.passes(1, [210, 225, 225, 105])
  expect debugger.passes(1, [230, 225, 225, 105])
  expect debugger.passes(1, [225, 225, 105])
  expect debugger.stop(1, :trap, [230, 225, 105])
    == orders(finished("compound", 13), lift: [210, 230, 225])
}

test "a step that returns ends in the middle of the caller's line" {
  var debugger = Controller.new(forecast_program())
  _ = debugger.step(1, each(:over, :out), [230, 225, 105])
  expect debugger.stop(1, :trap, [225, 105]).next == finished("compound", 12)
}

test "another thread passes a step's breakpoints, even at the same depth" {
  var debugger = Controller.new(forecast_program())
  _ = debugger.step(1, :over, [220, 105])
  expect debugger.passes(2, [230, 105]) and debugger.passes(2, [105])
  expect debugger.stop(1, :trap, [230, 105]).next == finished("compound", 13)
}

test "a line with the same number in another file is another line" {
  included = Line { file: 2, number: 2 }
  rows: List<Row> = [statement(100, 2), Row { start: 110, line: included }, statement(120, 3)]
  var debugger = Controller.new([Function { name: "forecast", rows, end: 130 }])
  expect debugger.step(1, each(:into, :over), [105]).patches.plant.has(110)
  expect debugger.stop(1, :trap, [110]).next is :show(notice)
    and notice.reason is :step_finished
    and notice.place == Place { function: "forecast", line: included }
}

test "a step with nowhere to end is refused" {
  var debugger = Controller.new(forecast_program())
  expect debugger.step(1, :out, [110, each(0, 905)]) fails :no_caller
  expect debugger.step(1, :over, [900]) fails :no_caller
  expect debugger.step(1, :over, []) fails :empty_stack
  _ = debugger.resume()
  expect debugger.step(1, :over, [110]) fails :not_paused
}

// Callers without source lines.

test "a step that returns to code without lines goes on to a caller that has them" {
  var debugger = Controller.new(forecast_program())
  _ = debugger.step(1, :over, [230, 905, 115])
  expect debugger.stop(1, :trap, [905, 115]) == orders(resume_all, [115], [210, 220, 905])
  expect debugger.stop(1, :trap, [115]).next == finished("forecast", 3)
}

test "step out waits for the nearest caller with lines, however many lie between" {
  var debugger = Controller.new(forecast_program())
  expect debugger.step(1, :out, [230, 905, 955, 115]) == orders(resume_all, [115])
}

test "a call that's its function's last instruction is still in that function" {
  var debugger = Controller.new(forecast_program())
  expect debugger.step(1, :out, [220, 130]) == orders(resume_all, [130])
  expect debugger.stop(1, :caught, [120]).next == cut_short(1, :unwound, "forecast", 4)
}

// Code without lines ends with a call, so its return address is where `compound` begins.
test "a caller without lines isn't taken for the function that follows it" {
  var debugger = Controller.new(forecast_program())
  expect debugger.step(1, :out, [300, 200]) fails :no_caller
  expect debugger.step(1, :out, [300, 200, 115]) == orders(resume_all, [115])
}

// Step into.

test "step into ends past the callee's prologue, even if it's the same function" {
  var debugger = Controller.new(forecast_program())
  _ = debugger.step(1, :into, [220, 105])
  expect debugger.stop(1, :trap, [200, 225, 105]).next == :run_one(1)
  _ = debugger.stop(1, :ran_one, [201, 225, 105])
  expect debugger.stop(1, :trap, [210, 225, 105]).next == finished("compound", 11)
  expect debugger.traps.planted.is_empty()
}

test "step into goes to the next line if the callee leaves before its first statement" {
  (cause, position) = each((Cause.trap, Position(105)), (Cause.caught, Position(107)))
  var debugger = Controller.new(forecast_program())
  _ = debugger.step(1, :into, [101])
  _ = debugger.stop(1, :trap, [200, 105])
  _ = debugger.stop(1, :ran_one, [201, 105])

  // It returns early, or throws an error that the rest of line 2 catches.
  if cause is :caught or debugger.traps.planted.has(position) {
    expect debugger.stop(1, cause, [position]).next == resume_all
  }

  expect debugger.stop(1, :trap, [110]).next == finished("forecast", 3)
}

test "step into isn't planned anew for each call of a callback that runs no statement" {
  var debugger = Controller.new(forecast_program())
  _ = debugger.step(1, :into, [111])
  _ = debugger.stop(1, :trap, [200, 905, 115])
  _ = debugger.stop(1, :ran_one, [201, 905, 115])
  expect not debugger.traps.planted.has(905)
  expect debugger.passes(1, [200, 905, 115])
}

test "step into goes to the next line if there's no call" {
  var debugger = Controller.new(forecast_program())
  _ = debugger.step(1, :into, [210, 105])
  expect debugger.passes(2, [300])
  expect debugger.stop(1, :trap, [220, 105]).next == finished("compound", 12)
}

test "step into finds a callback, from outside or inside the code without lines that calls it" {
  stack: List<Position> = each([110], [900, 115])
  var debugger = Controller.new(forecast_program())
  _ = debugger.step(1, :into, stack)
  expect debugger.stop(1, :trap, [300, 905, 115]).next == finished("invoice", 21)
}

// Breakpoints that a step meets.

test "a breakpoint that's shown cancels the step, and only the user's breakpoints remain" {
  thread = each(u64(1), 2)
  var debugger = Controller.new(forecast_program())
  id = debugger.break_at(11)
  expect debugger.step(1, :over, [220, 105]) == orders(resume_all, [230, 105])
  expect debugger.stop(thread, :trap, [210, 225, 105])
    == orders(cut_short(thread, :breakpoints([id]), "compound", 11), lift: [230, 105])
}

test "a step that ends on a breakpoint counts the hit, and leaves it planted" {
  var debugger = Controller.new(forecast_program())
  id = debugger.break_at(13, :only(2))
  _ = debugger.step(1, :over, [220, 105])
  expect debugger.stop(1, :trap, [230, 105]) == orders(finished("compound", 13), lift: [210, 105])
  _ = debugger.step(2, :over, [220, 105])
  expect debugger.stop(1, :ran_one, [231, 105]) == orders(resume_all, [230])
  expect debugger.stop(2, :trap, [230, 105]).next == shown(2, :breakpoints([id]), "compound", 13)
}

test "stepping a thread that has yet to hit the breakpoint in front of it shows that first" {
  var debugger = Controller.new(forecast_program())
  id = debugger.break_at(11)
  expect debugger.step(1, :over, [210, 105])
    == orders(cut_short(1, :breakpoints([id]), "compound", 11))
  expect debugger.step(1, :over, [210, 105]).next == :run_one(1)
  expect debugger.hits(id) == 1
}

// Inlined calls.

test "step over takes a line's inlined calls as part of it" {
  var debugger = Controller.new(forecast_program())
  _ = debugger.step(1, :over, [300])
  expect debugger.stop(1, :trap, [310]).next == finished("invoice", 22)
  expect debugger.step(1, :over, [310]) == orders(resume_all, [300, 350])
}

test "step out leaves one inlined call at a time, and doesn't enter the next" {
  var debugger = Controller.new(forecast_program())
  _ = debugger.step(1, :out, [315])
  expect debugger.stop(1, :trap, [320]).next == finished("fee", 32)
  _ = debugger.step(1, :out, [320])
  expect debugger.stop(1, :trap, [330]).next == finished("invoice", 22)
}

test "step into enters inlined calls one at a time, without running anything" {
  var debugger = Controller.new(forecast_program())
  expect debugger.step(1, :into, [300]).next == :run_one(1)
  _ = debugger.stop(1, :ran_one, [301])
  expect debugger.stop(1, :trap, [310]).next == finished("invoice", 22)
  expect debugger.step(1, :into, [310]) == orders(finished("fee", 31))
  expect debugger.step(1, :into, [310]) == orders(finished("round", 41))
  expect debugger.step(1, :into, [310]).next == resume_all
  expect debugger.stop(1, :trap, [320]).next == finished("fee", 32)
}

test "step into ends past an inlined call's prologue" {
  rows: List<Row> = [statement(320, 32, 1), filler(330, 40, 3), statement(335, 41, 3)]
  var debugger = Controller.new([Function { ..invoice(), rows }])
  _ = debugger.step(1, :out, [320])
  expect debugger.stop(1, :trap, [330]).next == finished("invoice", 22)
  expect debugger.step(1, :into, [330]).next == resume_all
  expect debugger.stop(1, :trap, [335]).next == finished("round", 41)
}

// Line 2 calls `compound`, which returns to 110. Line 3 calls it again, and that call is inlined.
fn with_inlined_copy(rows: List<Row>) -> Controller {
  inlined_calls: List<InlinedCall> = [InlinedCall { name: "compound", line: line(3) }]
  Controller.new([Function { name: "forecast", rows, end: 130, inlined_calls }, compound()])
}

test "a step that comes back to an inlined call's prologue is shown on the caller's line" {
  (cause, expected) = each(
    (Cause.trap, finished("forecast", 3)),
    (Cause.caught, cut_short(1, :unwound, "forecast", 3)),
  )

  var debugger = with_inlined_copy([statement(100, 2), filler(110, 10, 1), statement(120, 11, 1)])
  _ = debugger.step(1, each(:into, :over, :out), [230, 110])
  expect debugger.stop(1, cause, [110]).next == expected
}

test "a step that returns isn't shown in an inlined call that has some of its code further up" {
  rows: List<Row> = [statement(90, 13, 1), statement(100, 2), statement(110, 11, 1)]
  var debugger = with_inlined_copy(rows)
  _ = debugger.step(1, :over, [230, 110])
  expect debugger.stop(1, :trap, [110]).next == finished("forecast", 3)
}

// Marked calls.

test "a statement with marked calls counts once, so its third hit is in the third call" {
  var debugger = Controller.new(called_from_main(total()))
  (id, patches) = debugger.set_breakpoint(line(3), :only(3))
  expect patches.plant == [310]
  _ = debugger.resume()
  for _ in 0..2 {
    expect debugger.walks_positions([300, 310, 320, 330, 340, 350]) is none
  }

  expect debugger.walks_positions([300, 310]) == (310, shown(1, :breakpoints([id]), "total", 3))
  _ = debugger.resume()
  expect debugger.walks_positions([320, 330, 340, 350]) is none
  expect debugger.hits(id) == 3
}

test "a marked call's own lines take breakpoints, and a line that only makes one doesn't" {
  var debugger = Controller.new(called_from_main(total()))
  expect debugger.break_at(4) fails :no_statement(_)
  (id, patches) = debugger.set_breakpoint(line(13), :always)
  expect patches.plant == [320]
  _ = debugger.resume()
  expect debugger.reaches(1, 320) == shown(1, :breakpoints([id]), "fee", 13)
}

test "a marked call that's placed last doesn't count its line again" {
  (function, path): (Function, List<Position>) =
    each((settle(), [330, 340, 350, 320]), (without_row(settle(), 330), [340, 350, 320]))

  var debugger = Controller.new(called_from_main(function))
  (id, patches) = debugger.set_breakpoint(line(3), :always)
  expect patches.plant == [310]
  _ = debugger.resume()
  expect debugger.walks_positions([300, 310]) == (310, shown(1, :breakpoints([id]), "settle", 3))
  _ = debugger.step(1, :over, [310, 205])
  expect debugger.walks_positions(path) == (320, finished("settle", 4))
  expect debugger.hits(id) == 1
}

test "step over goes through a statement's marked calls, even if one directly follows another" {
  var debugger = Controller.new(called_from_main(each(total(), without_row(total(), 330))))
  _ = debugger.step(1, :over, [310, 205])
  expect debugger.walks_positions([320, 330, 340, 350]) == (350, finished("total", 6))
}

test "step over stops on the line of a call that isn't marked" {
  var debugger = Controller.new(called_from_main(without_marks(total())))
  _ = debugger.step(1, :over, [310, 205])
  expect debugger.walks_positions([320, 330, 340, 350]) == (320, finished("total", 4))
}

test "step into finishes at a marked call's first statement, whatever line makes the call" {
  var debugger = Controller.new(called_from_main(total()))
  _ = debugger.step(1, :into, [310, 205])
  expect debugger.walks_positions([320]) == (320, finished("fee", 13))
  _ = debugger.step(1, :out, [320, 205])
  expect debugger.walks_positions([330]) == (330, finished("total", 3))
  _ = debugger.step(1, :into, [330, 205])
  expect debugger.walks_positions([340]) == (340, finished("round", 18))
}

test "a step that returns just where a marked call starts is shown on the calling line" {
  var debugger = Controller.new(called_from_main(without_row(total(), 330)))
  _ = debugger.step(1, :out, [320, 205])
  expect debugger.walks_positions([340]) == (340, finished("total", 3))
  expect debugger.step(1, :into, [340, 205]) == orders(finished("round", 18))
}

test "step into finishes in a marked call, short of an unmarked one that opens it" {
  var debugger = Controller.new(called_from_main(bill()))
  _ = debugger.step(1, :into, [310, 205])
  expect debugger.walks_positions([320]) == (320, finished("fee", 13))
  expect debugger.step(1, :into, [320, 205]) == orders(finished("round", 18))
  _ = debugger.step(1, :out, [320, 205])
  expect debugger.walks_positions([330, 340]) == (330, finished("fee", 14))
}

test "step into finishes in a marked call that the callee's prologue makes" {
  var debugger = Controller.new(called_from_main(open()))
  expect debugger.step(1, :into, [200]).next == :run_one(1)
  expect debugger.stop(1, :ran_one, [201]).next == resume_all
  expect debugger.reaches(1, 300) == :run_one(1)
  expect debugger.walks_positions([301, 310]) == (310, finished("fee", 13))
  _ = debugger.step(1, :out, [310, 205])
  expect debugger.walks_positions([320]) == (320, finished("open", 2))
}

// Tail calls.

fn with_tail_call(position: Position) -> Controller {
  Controller.new([forecast(), Function { ..compound(), tail_calls: [position] }])
}

test "step over doesn't end in a tail call of the same function" {
  var debugger = with_tail_call(224)
  _ = debugger.step(1, :over, [220, 105])
  expect debugger.stop(1, :trap, [224, 105]) == orders(:run_one(1), lift: [224])
  expect debugger.stop(1, :ran_one, [200, 105]) == orders(resume_all, lift: [210, 230])
  expect debugger.stop(1, :trap, [105]).next == finished("forecast", 2)
}

test "a step that begins at a tail call only waits for the caller once that call is made" {
  var debugger = with_tail_call(220)
  expect debugger.step(1, :over, [220, 105]) == orders(:run_one(1), [210, 230, 105])
  expect debugger.stop(1, :ran_one, [each(100, 200, 240), 105])
    == orders(resume_all, lift: [210, 230])
}

test "step into follows a tail call" {
  var debugger = with_tail_call(224)
  _ = debugger.step(1, :into, [220, 105])
  _ = debugger.stop(1, :trap, [224, 105])
  _ = debugger.stop(1, :ran_one, [200, 105])
  expect debugger.stop(1, :trap, [200, 105]).next == :run_one(1)
  _ = debugger.stop(1, :ran_one, [201, 105])
  expect debugger.stop(1, :trap, [210, 105]).next == finished("compound", 11)
}

test "step into goes through a function that only makes a tail call" {
  var debugger = with_tail_call(200)
  _ = debugger.step(1, :into, [101])
  expect debugger.stop(1, :trap, [200, 105]).next == :run_one(1)
  _ = debugger.stop(1, :ran_one, [100, 105])
  expect debugger.stop(1, :trap, [100, 105]).next == finished("forecast", 2)
}

// The instruction at 115 of `f` either makes a tail call or goes on to 120. If `scope` is 1, lines
// 2 and 3 are in an inlined call.
fn with_conditional_tail_call(scope: Scope = 0) -> Controller {
  f = Function {
    name: "f",
    rows: [
      statement(100, 1),
      statement(110, 2, scope),
      statement(120, 3, scope),
      statement(130, 4),
    ],
    end: 140,
    inlined_calls: [InlinedCall { name: "inner", line: line(1) }],
    tail_calls: [115],
  }

  Controller.new(called_from_main(f))
}

// Starts a step of thread 1 in `f`, at or before its tail call, and brings the thread to that call.
fn Controller.steps_to_tail_call(edit self, kind: StepKind) -> Bool {
  start = each(Position(110), 115)
  _ = @step(1, kind, [start, 205])
  start == 115 or @walks_stacks(1, [[115, 205]]) is none
}

const not_called: List<List<Position>> = [[120, 205], [130, 205], [205], [210]]
const called: List<List<Position>> = [[100, 205], [110, 205], [115, 205]] + not_called

test "a step goes on past a listed tail call that isn't made" {
  (kind, expected) = each(
    (StepKind.over, (0, finished("f", 3))),
    (StepKind.into, (0, finished("f", 3))),
    (StepKind.out, (2, finished("main", 30))),
  )

  var debugger = with_conditional_tail_call()
  expect debugger.steps_to_tail_call(kind)
  expect debugger.walks_stacks(1, not_called) == expected
}

test "only step into ends in a listed tail call that's made" {
  (kind, expected) = each(
    (StepKind.over, (5, finished("main", 30))),
    (StepKind.into, (0, finished("f", 1))),
    (StepKind.out, (5, finished("main", 30))),
  )

  var debugger = with_conditional_tail_call()
  expect debugger.steps_to_tail_call(kind)
  expect debugger.walks_stacks(1, called) == expected
  expect debugger.traps.planted.is_empty()
}

test "another thread that runs through a listed tail call doesn't move a step's end" {
  (run, expected) = each((not_called, (0, finished("f", 3))), (called, (5, finished("main", 30))))
  var debugger = with_conditional_tail_call()
  _ = debugger.step(1, :over, [110, 205])
  expect debugger.walks_stacks(2, [[115, 205]] + called) is none
  expect debugger.walks_stacks(1, [[115, 205]] + run) == (expected.0 + 1, expected.1)
}

test "a step in an inlined call only ends in the caller if a listed tail call there is made" {
  (kind, run, expected) = each(
    (StepKind.over, not_called, (0, finished("inner", 3))),
    (StepKind.out, not_called, (1, finished("f", 4))),
    (StepKind.over, called, (5, finished("main", 30))),
    (StepKind.out, called, (5, finished("main", 30))),
  )

  var debugger = with_conditional_tail_call(1)
  expect debugger.steps_to_tail_call(kind)
  expect debugger.walks_stacks(1, run) == expected
}

test "a deeper call's tail call doesn't take the stepped frame" {
  var debugger = with_conditional_tail_call()
  _ = debugger.step(1, :over, [110, 205])
  deeper: List<List<Position>> = [[115, 112, 205], [100, 112, 205], [130, 112, 205]]
  expect debugger.walks_stacks(1, deeper + [[115, 205], [120, 205]]) == (4, finished("f", 3))
}

test "a listed tail call that's blocked at first is judged when it runs" {
  (run, expected) = each((not_called, (0, finished("f", 3))), (called, (5, finished("main", 30))))
  var debugger = with_conditional_tail_call()
  expect debugger.steps_to_tail_call(:over)
  expect debugger.stop(1, :blocked, [115, 205]).next == resume_all
  expect debugger.stop(1, :trap, [115, 205]).next == :run_one(1)
  expect debugger.walks_stacks(1, run) == expected
}

test "a tail call that returns in its one instruction ends the step in the caller" {
  var debugger = with_conditional_tail_call()
  expect debugger.steps_to_tail_call(each(:into, :over))
  expect debugger.walks_stacks(1, [[205]]) == (0, finished("main", 30))
}

test "an error at a listed tail call ends the step at a handler in its function or a caller" {
  (stack, expected): (List<Position>, Next) = each(
    ([100, 205], finished("f", 1)),
    ([130, 205], finished("f", 4)),
    ([210], cut_short(1, :unwound, "main", 31)),
  )

  var debugger = with_conditional_tail_call()
  expect debugger.steps_to_tail_call(:over)
  expect debugger.stop(1, :caught, stack).next == expected
}

test "a tail call has been made if its callee catches an error that came with it" {
  var debugger = with_conditional_tail_call()
  expect debugger.steps_to_tail_call(:over)
  expect debugger.stop(1, :caught, [900, 205]).next == resume_all
  expect debugger.walks_stacks(1, called) == (5, finished("main", 30))
}
