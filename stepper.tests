// Helpers for the controller's tests, which are beside its parts in controller/.

import ./samples { line }

// Giving commands and reporting stops.

fn Controller.break_at(edit self, number: u32, rule: HitRule = :always) -> BreakpointId {
  @set_breakpoint(line(number), rule).0
}

fn Controller.switch_off(edit self, id: BreakpointId) -> Patches { @switch_breakpoint(id, false) }

fn Controller.switch_on(edit self, id: BreakpointId) -> Patches { @switch_breakpoint(id, true) }

fn Controller.stop(edit self, thread: Thread, cause: Cause, stack: [Position]) -> Orders {
  @report(Stop { thread, cause, stack })
}

// Has a thread reach a trap in a function that `main` has called.
fn Controller.reaches(edit self, thread: Thread, position: Position) -> Next {
  @stop(thread, :trap, [position, 205]).next
}

// Has the thread that was told to run alone at 100 do so, and returns the next order.
fn Controller.runs_alone(edit self, thread: Thread) -> Next {
  @stop(thread, :ran_one, [101, 205]).next
}

// Has a thread reach a trap, which it should be sent past with nothing shown.
fn Controller.passes(edit self, thread: Thread, stack: [Position]) -> Bool {
  position = stack[0]
  @stop(thread, :trap, stack) == orders(:run_one(thread), lift: [position])
    and @stop(thread, :ran_one, [position + 1] + stack[1..]) == orders(resume_all, [position])
}

fn Controller.pauses_in_main(edit self) -> Bool {
  @stop(1, :paused, [210]) == orders(shown(1, :paused, "main", 31))
}

// Steps thread 1 over line 2 of `payout`, which should leave it on the line that calls `fee`.
fn Controller.steps_to_fee(edit self) -> Bool {
  @step(1, :over, [300]).next == resume_all and @stop(1, :trap, [310]).next == finished("payout", 3)
}

// Plays a host in which one thread comes to each of these stacks in turn, an instruction apart.
// Returns the first stop that's shown, with the index of its stack.
fn Controller.walks_stacks(edit self, thread: Thread, stacks: [List<Position>]) -> (Int, Next)? {
  for index, stack in stacks {
    if @mode == :running_one(thread) { expect @stop(thread, :ran_one, stack).next == resume_all }
    if not @traps.planted.has(stack[0]) { continue }
    next = @stop(thread, :trap, stack).next
    if next is :show(_) { return (index, next) }
  }

  none
}

// Has thread 1 come to each of these positions in turn, in a call from `main`. Returns the first
// stop that's shown, with its position.
fn Controller.walks_positions(edit self, positions: [Position]) -> (Position, Next)? {
  (index, next) = try @walks_stacks(1, positions.map(position => [position, 205]))
  (positions[index], next)
}

// Answers to compare with.

const no_patches = Patches { plant: [], lift: [] }

const resume_all: Next = :resume_all_but([])

fn orders(next: Next, plant: [Position] = [], lift: [Position] = []) -> Orders {
  Orders { patches: Patches { plant, lift }, next }
}

fn shown(
  thread: Thread,
  reason: Reason,
  function: Str,
  number: u32,
  step_cut_short: Bool = false,
) -> Next {
  :show(Notice { thread, reason, place: Place { function, line: line(number) }, step_cut_short })
}

fn cut_short(thread: Thread, reason: Reason, function: Str, number: u32) -> Next {
  shown(thread, reason, function, number, step_cut_short: true)
}

// A step of thread 1 that ends as it should.
fn finished(function: Str, number: u32) -> Next { shown(1, :step_finished, function, number) }

fn exited(thread: Thread, step_cut_short: Bool) -> Next {
  :show(Notice { thread, reason: :thread_exited, place: none, step_cut_short })
}

fn held(thread: Thread, breakpoints: [BreakpointId], function: Str, number: u32) -> HeldHit {
  HeldHit { thread, breakpoints, place: Place { function, line: line(number) } }
}
