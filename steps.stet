// Decides where a step may end, and whether it has ended when its thread gets there.
//
// A step plants a temporary breakpoint everywhere that it could end. Recursion reaches those same
// positions in other frames, which are told apart by the depth of the stack. That's enough because
// the step also hears when its own frame goes, so no later call can take that frame's place unseen.

part endings

import ./tables { Code, Line, Position, Row, Scope, Tables }

pub type StepKind =
  // Like `over`, but it ends at the first line of any call that has source lines.
  | into
  // To the next line of this call, or back in its caller.
  | over
  // To the caller, as soon as this call returns.
  | out

// Where in its frame a step began.
data Origin { entry: Position, scope: Scope, line: Line }

pub type Step {
  pub readonly kind: StepKind,
  // The size of the stack when the step's frame is on top of it.
  pub readonly depth: Int,
  // This is none if the step is only waiting for its frame to go.
  origin: Origin?,
  // The return address in each of that frame's callers, innermost first.
  callers: List<Position>,
  // The entries of the callees whose prologues a step into has seen begin. It ends at whichever of
  // their statements comes first, but they may all return or throw before they reach one.
  entered: List<Position> = [],
}
  claim @callers.size == @depth - 1

// Returns where the step's frame returns to. This is none for the outermost frame.
fn Step.return_address(self) -> Position? { @callers.first() }

// Plans a step of a thread that's shown in `scope`. Returns none if it has nowhere to end.
pub fn Step.new(tables: Tables, kind: StepKind, stack: [Position], scope: Scope) -> Step? {
  claim if result is some(step) { step.kind == kind and step.begins_at(tables, stack, scope) }
  claim (result is none) == has_nowhere_to_end(tables, kind, stack, scope)

  // Whatever instruction it begins on, a step that could end in this frame watches for that.
  claim if tables.code_at(stack[0]) is not none and (kind is not :out or scope > 0) {
    result is some(step) and step.depth == stack.size and step.origin is not none
  }

  if tables.code_at(stack[0]) is some(code) and (kind is not :out or scope > 0) {
    line = code.line_in(code.row_at(stack[0]), scope)
    origin = Origin { entry: code.entry(), scope, line }
    return Step { kind, depth: stack.size, origin, callers: stack[1..] }
  }

  step = Step.to_caller(tables, kind, stack)
  if step.depth > 1 or kind is :into { step } else { none }
}

// Plans to wait for the nearest caller that has source lines. If there's none, the step waits for
// the outermost frame to go, which is when the thread exits.
fn Step.to_caller(tables: Tables, kind: StepKind, stack: [Position]) -> Step {
  require not stack.is_empty()
  claim result.kind == kind and result.waits_for_caller(tables, stack)

  for index in 1..stack.size {
    // A call may be its function's last instruction, so it's looked for before its return address.
    if stack[index] > 0 and tables.code_at(stack[index] - 1) is not none {
      return Step { kind, depth: stack.size - index + 1, origin: none, callers: stack[index..] }
    }
  }

  Step { kind, depth: 1, origin: none, callers: [] }
}

// Returns where the step needs temporary breakpoints.
pub fn Step.positions(self, tables: Tables) -> List<Position> {
  claim every position: Position {
    if @needs(tables, position) { result.has(position) }
  }

  var positions = List<Position>()
  if @origin is some(origin) and tables.code_at(origin.entry) is some(code) {
    for index, row in code.rows() {
      invariant every done in code.rows()[..index] {
        if @ends_on(code, done) { positions.has(done.start) }
      }

      if @ending_scope(origin, code, row) is not none { positions.push(row.start) }
    }

    // A thread is sent past a trap alone, which shows whether it made the call.
    positions.extend(code.tail_calls())
  }

  // The tables don't say where calls go, and code without lines may call back to any function.
  if @kind is :into {
    for code in tables.functions { positions.push(code.entry()) }
  }

  for entry in @entered {
    code = tables.code_at(entry) else panic("only a function's entry is ever entered")
    positions.extend(code.statement_starts())
  }

  if @return_address() is some(address) { positions.push(address) }
  positions
}

// If the step ends when its own frame reaches a row, returns the scope to show.
fn Step.ending_scope(self, origin: Origin, code: Code, row: Row) -> Scope? {
  proved require @origin == origin
  claim (result is not none) == @ends_on(code, row)
  claim if result is some(scope) {
    (scope < origin.scope) == @is_outside(code, row)
      and (@kind is :into or code.encloses(scope, origin.scope))
  }

  // Leaving an inlined call is its return.
  common = code.common_scope(origin.scope, row.scope)
  if common != origin.scope { return common }

  if @kind is :out or not row.begins_statement { return none }

  // From outside, a marked call is like a real one.
  marked = code.marked_call_of(row)
  if marked > origin.scope {
    return if @kind is :into { marked } else { none }
  }

  if code.line_in(row, origin.scope) != origin.line { return origin.scope }
  if @kind is :over or row.scope == origin.scope { return none }
  code.next_scope(origin.scope, row.scope)
}

// Returns the step to take instead, if its thread has come to `stack` by making a listed tail call
// at `from`. Whatever runs in the frame after that is a deeper call, even of the same function.
pub fn Step.after_tail_call(
  self,
  tables: Tables,
  from: Position,
  stack: [Position],
  is_at_handler: Bool,
) -> Step? {
  require not stack.is_empty()
  claim (result is not none) == @is_tail_called(tables, from, stack, is_at_handler)
  claim if result is some(next) { next.kind == @kind and next.waits_for_caller(tables, stack) }

  if stack.size != @depth { return none }
  code = try tables.code_at(try @origin?.entry)

  // An error that's caught at the start of the function is still in the same call.
  has_called = not code.has(stack[0]) or (stack[0] == code.entry() and not is_at_handler)
  if has_called and code.tail_calls().has(from) {
    Step.to_caller(tables, @kind, stack)
  } else {
    none
  }
}

// What becomes of a step when its own thread arrives somewhere.
pub type Progress =
  // It goes on as it was.
  | keep
  // It goes on as this other step, which needs other traps.
  | replace(Step)
  // It ends in the call that it began in, or in one that it has entered.
  | finish(Scope)
  // It ends in a caller.
  | leave(Scope)

// Decides what to do when the step's own thread arrives somewhere.
pub fn Step.progress(self, tables: Tables, stack: [Position]) -> Progress {
  // It ends just where it should, and is shown in a call that it may end in.
  claim (result is :finish(_) | :leave(_)) == @ends_at(tables, stack[0], stack.size)
  claim if result is :finish(scope) | :leave(scope) {
    (result is :leave(_)) == @is_left(tables, stack[0], stack.size)
      and (@kind is not :out or result is :leave(_))
      and (@kind is :into or not @is_deeper(tables, stack.size, scope))
      and not @overshoots_caller(tables, stack[0], stack.size, scope)
      and not @falls_short_in_caller(tables, stack[0], stack.size, scope)
  }

  // Until its frame has gone, it only ends or changes where it has a trap.
  claim if result is not :keep and stack.size >= @depth { @needs(tables, stack[0]) }

  // Where it doesn't end, it goes on as it should.
  claim if result is :keep { @continues(self, tables, stack) }
  claim if result is :replace(next) { next.continues(self, tables, stack) }

  // Merely coming to an instruction, in its frame or a deeper one, can't lose the step that frame.
  claim if result is :replace(next) and stack.size >= @depth {
    next.depth == @depth and next.origin == @origin and next.callers == @callers
  }

  if stack.size < @depth { return @progress_in_caller(tables, stack) }

  code = tables.code_at(stack[0]) else return :keep
  if stack.size == @depth and @origin is some(origin) and origin.entry == code.entry() {
    @progress_in_own_frame(origin, code, stack[0])
  } else {
    @progress_in_callee(code, stack[0])
  }
}

// The step's frame has gone, by a return or an error. It ends if this caller has source lines.
fn Step.progress_in_caller(self, tables: Tables, stack: [Position]) -> Progress {
  code = tables.code_at(stack[0]) else return :replace(Step.to_caller(tables, @kind, stack))
  :leave(@scope_in_caller(code, stack[0], stack.size))
}

// In the frame and the function that it began in, a step can only end where a row starts.
fn Step.progress_in_own_frame(self, origin: Origin, code: Code, position: Position) -> Progress {
  proved require @origin == origin

  row = code.row_at(position)
  if row.start != position { return :keep }
  scope = @ending_scope(origin, code, row) else return :keep

  // A caller is numbered before its inlined calls.
  if scope < origin.scope { :leave(scope) } else { :finish(scope) }
}

// Only step into ends in a callee. It does so at a statement, once it has seen that callee begin.
fn Step.progress_in_callee(self, code: Code, position: Position) -> Progress {
  if @kind is not :into { return :keep }

  is_entered = @entered.has(code.entry())
  if not is_entered and position != code.entry() { return :keep }
  if code.begins_statement(position) { return :finish(code.marked_call_of(code.row_at(position))) }
  if is_entered { :keep } else { :replace(Step { ..self, entered: @entered + [position] }) }
}

// Returns the scope to show a thread in when it has come back to a caller, by a return or an error.
// It's still in each inlined call there that had led to the step's frame.
fn Step.scope_in_caller(self, code: Code, position: Position, stack_size: Int) -> Scope {
  address = @callers[@callers.size - stack_size]

  // A call that's its function's last instruction never returns, whatever function follows it.
  if address == 0 or not code.has(address - 1) { return code.scope_on_coming_back(position) }

  kept = code.common_scope(code.row_at(address - 1).scope, code.row_at(position).scope)
  has_returned = stack_size == @depth - 1 and address == position
  if has_returned { kept } else { max(kept, code.scope_on_coming_back(position)) }
}
