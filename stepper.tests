// Helpers for the controller's tests, which are beside its parts in controller/.

import ./samples { called_from_main, compound, forecast, line, statement }
import ./tables { InlinedCall }

// Giving commands and reporting stops.

fn Controller.break_at(edit self, number: u32, rule: HitRule = :always) -> BreakpointId {
  @set_breakpoint(line(number), rule).0
}

fn Controller.switch_off(edit self, id: BreakpointId) -> Patches { @switch_breakpoint(id, false) }

fn Controller.switch_on(edit self, id: BreakpointId) -> Patches { @switch_breakpoint(id, true) }

fn Controller.stop(edit self, thread: Thread, cause: Cause, stack: [Position]) -> Orders {
  @report(Stop { thread, cause, stack })
}

// Has a thread reach a trap in a function that `main` has called.
fn Controller.reaches(edit self, thread: Thread, position: Position) -> Next {
  @stop(thread, :trap, [position, 205]).next
}

// Has the thread that was told to run alone at 100 do so, and returns the next order.
fn Controller.runs_alone(edit self, thread: Thread) -> Next {
  @stop(thread, :ran_one, [101, 205]).next
}

// Has a thread reach a trap, which it should be sent past with nothing shown.
fn Controller.passes(edit self, thread: Thread, stack: [Position]) -> Bool {
  position = stack[0]
  @stop(thread, :trap, stack) == orders(:run_one(thread), lift: [position])
    and @stop(thread, :ran_one, [position + 1] + stack[1..]) == orders(resume_all, [position])
}

fn Controller.pauses_in_main(edit self) -> Bool {
  @stop(1, :paused, [210]) == orders(shown(1, :paused, "main", 31))
}

// Steps thread 1 over line 2 of `payout`, which should leave it on the line that calls `fee`.
fn Controller.steps_to_fee(edit self) -> Bool {
  @step(1, :over, [300]).next == resume_all and @stop(1, :trap, [310]).next == finished("payout", 3)
}

// Plays a host in which one thread comes to each of these stacks in turn, an instruction apart.
// Returns the first stop that's shown, with the index of its stack.
fn Controller.walks_stacks(edit self, thread: Thread, stacks: [List<Position>]) -> (Int, Next)? {
  for index, stack in stacks {
    if @mode == :running_one(thread) { expect @stop(thread, :ran_one, stack).next == resume_all }
    if not @traps.planted.has(stack[0]) { continue }
    next = @stop(thread, :trap, stack).next
    if next is :show(_) { return (index, next) }
  }

  none
}

// Has thread 1 come to each of these positions in turn, in a call from `main`. Returns the first
// stop that's shown, with its position.
fn Controller.walks_positions(edit self, positions: [Position]) -> (Position, Next)? {
  (index, next) = try @walks_stacks(1, positions.map(position => [position, 205]))
  (positions[index], next)
}

// Answers to compare with.

const no_patches = Patches { plant: [], lift: [] }

const resume_all: Next = :resume_all_but([])

fn orders(next: Next, plant: [Position] = [], lift: [Position] = []) -> Orders {
  Orders { patches: Patches { plant, lift }, next }
}

fn shown(
  thread: Thread,
  reason: Reason,
  function: Str,
  number: u32,
  step_cut_short: Bool = false,
) -> Next {
  :show(Notice { thread, reason, place: Place { function, line: line(number) }, step_cut_short })
}

fn cut_short(thread: Thread, reason: Reason, function: Str, number: u32) -> Next {
  shown(thread, reason, function, number, step_cut_short: true)
}

// A step of thread 1 that ends as it should.
fn finished(function: Str, number: u32) -> Next { shown(1, :step_finished, function, number) }

fn exited(thread: Thread, step_cut_short: Bool) -> Next {
  :show(Notice { thread, reason: :thread_exited, place: none, step_cut_short })
}

fn held(thread: Thread, breakpoints: [BreakpointId], function: Str, number: u32) -> HeldHit {
  HeldHit { thread, breakpoints, place: Place { function, line: line(number) } }
}

fn with_tail_call(position: Position) -> Controller {
  Controller.new([forecast(), Function { ..compound(), tail_calls: [position] }])
}

test "step over doesn't end in a tail call of the same function" {
  var debugger = with_tail_call(224)
  _ = debugger.step(1, :over, [220, 105])
  expect debugger.stop(1, :trap, [224, 105]) == orders(:run_one(1), lift: [224])
  expect debugger.stop(1, :ran_one, [200, 105]) == orders(resume_all, lift: [210, 230])
  expect debugger.stop(1, :trap, [105]).next == finished("forecast", 2)
}

test "a step that begins at a tail call only waits for the caller once that call is made" {
  var debugger = with_tail_call(220)
  expect debugger.step(1, :over, [220, 105]) == orders(:run_one(1), [210, 230, 105])
  expect debugger.stop(1, :ran_one, [each(100, 200, 240), 105])
    == orders(resume_all, lift: [210, 230])
}

test "step into follows a tail call" {
  var debugger = with_tail_call(224)
  _ = debugger.step(1, :into, [220, 105])
  _ = debugger.stop(1, :trap, [224, 105])
  _ = debugger.stop(1, :ran_one, [200, 105])
  expect debugger.stop(1, :trap, [200, 105]).next == :run_one(1)
  _ = debugger.stop(1, :ran_one, [201, 105])
  expect debugger.stop(1, :trap, [210, 105]).next == finished("compound", 11)
}

test "step into goes through a function that only makes a tail call" {
  var debugger = with_tail_call(200)
  _ = debugger.step(1, :into, [101])
  expect debugger.stop(1, :trap, [200, 105]).next == :run_one(1)
  _ = debugger.stop(1, :ran_one, [100, 105])
  expect debugger.stop(1, :trap, [100, 105]).next == finished("forecast", 2)
}

// The instruction at 115 of `f` either makes a tail call or goes on to 120. If `scope` is 1, lines
// 2 and 3 are in an inlined call.
fn with_conditional_tail_call(scope: Scope = 0) -> Controller {
  f = Function {
    name: "f",
    rows: [
      statement(100, 1),
      statement(110, 2, scope),
      statement(120, 3, scope),
      statement(130, 4),
    ],
    end: 140,
    inlined_calls: [InlinedCall { name: "inner", line: line(1) }],
    tail_calls: [115],
  }

  Controller.new(called_from_main(f))
}

// Starts a step of thread 1 in `f`, at or before its tail call, and brings the thread to that call.
fn Controller.steps_to_tail_call(edit self, kind: StepKind) -> Bool {
  start = each(Position(110), 115)
  _ = @step(1, kind, [start, 205])
  start == 115 or @walks_stacks(1, [[115, 205]]) is none
}

const not_called: List<List<Position>> = [[120, 205], [130, 205], [205], [210]]
const called: List<List<Position>> = [[100, 205], [110, 205], [115, 205]] + not_called

test "a step goes on past a listed tail call that isn't made" {
  (kind, expected) = each(
    (StepKind.over, (0, finished("f", 3))),
    (StepKind.into, (0, finished("f", 3))),
    (StepKind.out, (2, finished("main", 30))),
  )

  var debugger = with_conditional_tail_call()
  expect debugger.steps_to_tail_call(kind)
  expect debugger.walks_stacks(1, not_called) == expected
}

test "only step into ends in a listed tail call that's made" {
  (kind, expected) = each(
    (StepKind.over, (5, finished("main", 30))),
    (StepKind.into, (0, finished("f", 1))),
    (StepKind.out, (5, finished("main", 30))),
  )

  var debugger = with_conditional_tail_call()
  expect debugger.steps_to_tail_call(kind)
  expect debugger.walks_stacks(1, called) == expected
  expect debugger.traps.planted.is_empty()
}

test "another thread that runs through a listed tail call doesn't move a step's end" {
  (run, expected) = each((not_called, (0, finished("f", 3))), (called, (5, finished("main", 30))))
  var debugger = with_conditional_tail_call()
  _ = debugger.step(1, :over, [110, 205])
  expect debugger.walks_stacks(2, [[115, 205]] + called) is none
  expect debugger.walks_stacks(1, [[115, 205]] + run) == (expected.0 + 1, expected.1)
}

test "a step in an inlined call only ends in the caller if a listed tail call there is made" {
  (kind, run, expected) = each(
    (StepKind.over, not_called, (0, finished("inner", 3))),
    (StepKind.out, not_called, (1, finished("f", 4))),
    (StepKind.over, called, (5, finished("main", 30))),
    (StepKind.out, called, (5, finished("main", 30))),
  )

  var debugger = with_conditional_tail_call(1)
  expect debugger.steps_to_tail_call(kind)
  expect debugger.walks_stacks(1, run) == expected
}

test "a deeper call's tail call doesn't take the stepped frame" {
  var debugger = with_conditional_tail_call()
  _ = debugger.step(1, :over, [110, 205])
  deeper: List<List<Position>> = [[115, 112, 205], [100, 112, 205], [130, 112, 205]]
  expect debugger.walks_stacks(1, deeper + [[115, 205], [120, 205]]) == (4, finished("f", 3))
}

test "a listed tail call that's blocked at first is judged when it runs" {
  (run, expected) = each((not_called, (0, finished("f", 3))), (called, (5, finished("main", 30))))
  var debugger = with_conditional_tail_call()
  expect debugger.steps_to_tail_call(:over)
  expect debugger.stop(1, :blocked, [115, 205]).next == resume_all
  expect debugger.stop(1, :trap, [115, 205]).next == :run_one(1)
  expect debugger.walks_stacks(1, run) == expected
}

test "a tail call that returns in its one instruction ends the step in the caller" {
  var debugger = with_conditional_tail_call()
  expect debugger.steps_to_tail_call(each(:into, :over))
  expect debugger.walks_stacks(1, [[205]]) == (0, finished("main", 30))
}

test "an error at a listed tail call ends the step at a handler in its function or a caller" {
  (stack, expected): (List<Position>, Next) = each(
    ([100, 205], finished("f", 1)),
    ([130, 205], finished("f", 4)),
    ([210], cut_short(1, :unwound, "main", 31)),
  )

  var debugger = with_conditional_tail_call()
  expect debugger.steps_to_tail_call(:over)
  expect debugger.stop(1, :caught, stack).next == expected
}

test "a tail call has been made if its callee catches an error that came with it" {
  var debugger = with_conditional_tail_call()
  expect debugger.steps_to_tail_call(:over)
  expect debugger.stop(1, :caught, [900, 205]).next == resume_all
  expect debugger.walks_stacks(1, called) == (5, finished("main", 30))
}
