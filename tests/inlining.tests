// Inlining a marked call should make no difference to the developer. So a random function is built
// twice, with its marked calls inlined and with real calls in their place, and both get the same
// commands. Its other calls are inlined in both. Its lines repeat, and may be laid out in any
// order.

import random { Rng }
import ../breakpoints { BreakpointId }
import ../stepper { Cause, Notice, Stop, Thread }
import ../steps { StepKind }
import ../tables { Function, InlinedCall, Line, Position, Row, Scope }
import ./host { Debuggee, Host, Outcome }

const max_nesting = 3

// More than a function has instructions.
const block_size = 1000
const function_size = u64(4 * block_size * block_size)

// Each has a row of its own. `stack` is what a thread has there if the marked calls are real.
data Instruction { row: Row, stack: List<Position> }

// The instructions are in the order that they run.
data Source { is_shuffled: Bool, code: List<Instruction> = [], calls: List<InlinedCall> = [] }

// The function itself or a marked call, with the return addresses that it has as a real call.
data Frame { scope: Scope, returns: List<Position> }

fn any_line(edit rng: Rng) -> Line { Line { file: 0, number: u32(rng.below(5)) } }

// Returns an even position that isn't 0, and isn't taken.
fn Source.next_position(self, edit rng: Rng) -> Position {
  block = if @is_shuffled { rng.below(block_size) } else { 0 }
  u64(2 * (block * block_size + @code.size + 1))
}

fn Source.emit(edit self, frame: Frame, row: Row) {
  position = u64(frame.scope) * function_size + row.start
  @code.push(Instruction { row, stack: [position] + frame.returns })
}

fn Source.emit_body(edit self, frame: Frame, scope: Scope, nesting: Int, edit rng: Rng) {
  for _ in 0..1 + rng.below(4) {
    row = Row { start: @next_position(edit rng), line: any_line(edit rng), scope }
    if nesting == max_nesting or rng.chance(0.5) {
      @emit(frame, Row { ..row, begins_statement: rng.chance(0.8) })
      continue
    }

    is_mid_statement = rng.chance(0.5)
    callee = @calls.size + 1
    @calls.push(InlinedCall { name: "f{callee}", line: row.line, caller: scope, is_mid_statement })
    if not is_mid_statement {
      @emit_body(frame, callee, nesting + 1, edit rng)
      continue
    }

    // One instruction makes the call, and it returns to the next. The callee has a first and a last
    // that begin no statement.
    later = Row { ..row, begins_statement: false }
    @emit(frame, later)
    return_address = u64(frame.scope) * function_size + row.start + 1
    inner = Frame { scope: callee, returns: [return_address] + frame.returns }
    @code.push(Instruction {
      row: Row { ..later, start: @next_position(edit rng), scope: callee },
      stack: [u64(callee) * function_size] + inner.returns,
    })

    @emit_body(inner, callee, nesting + 1, edit rng)
    @emit(inner, Row { ..later, start: @next_position(edit rng), scope: callee })
    @emit(frame, Row { ..later, start: row.start + 1 })
  }
}

// One thread, which has each of these stacks in turn.
data Walk { stacks: List<List<Position>>, index: Size = 0 }

fn Walk.has_ended(self) -> Bool { @index == @stacks.size }

fn Walk.stop(self, cause: Cause) -> Stop {
  stack = @stacks.get(@index) else return Stop { thread: 1, cause: :exited, stack: [] }
  Stop { thread: 1, cause, stack }
}

Walk is Debuggee {
  fn run_one(edit self, _thread: Thread, _planted: Set<Position>) -> Stop {
    @index += 1
    @stop(:ran_one)
  }

  fn run_all_but(edit self, _held: [Thread], planted: Set<Position>) -> Outcome {
    if @has_ended() { return :end }
    while not @has_ended() and not planted.has(@stacks[@index][0]) { @index += 1 }
    :stop(@stop(:trap))
  }
}

// One of the two builds, being debugged.
data Run { host: Host, walk: Walk }

fn Source.with_calls_inlined(self) -> Run {
  rows = @code.map(each => each.row).sorted_by(row => row.start)
  function = Function { name: "f0", rows, end: function_size, inlined_calls: @calls }
  Run { host: Host.new([function]), walk: Walk { stacks: @code.map(each => [each.row.start]) } }
}

fn Source.with_real_calls(self) -> Run {
  var functions = List<Function>()
  for own in 0..=@calls.size {
    start = u64(own) * function_size
    code = @code.filter(each => start <= each.stack[0] < start + function_size)
    if code.is_empty() { continue }

    rows = code.map(each => {
      scope = if each.row.scope == own { 0 } else { each.row.scope }
      Row { ..each.row, start: each.stack[0], scope }
    })

    inlined_calls = @calls.map(call => {
      InlinedCall {
        name: call.name,
        line: call.line,
        caller: if call.caller == own { 0 } else { call.caller },
      }
    })

    functions.push(Function {
      name: "f{own}",
      rows: rows.sorted_by(row => row.start),
      end: start + function_size,
      inlined_calls,
    })
  }

  Run { host: Host.new(functions), walk: Walk { stacks: @code.map(each => each.stack) } }
}

// What the developer sees after a command.
data View { is_refused: Bool, notice: Notice?, hits: List<u64> }

fn Run.give_command(
  edit self,
  may_step: Bool,
  edit ids: List<BreakpointId>,
  edit rng: Rng,
) -> Notice? {
  if rng.chance(if may_step { 0.1 } else { 0.6 }) {
    (id, patches) =
      @host.controller.set_breakpoint(any_line(edit rng), :multiples_of(u64(1 + rng.below(3))))
    ids.push(id)
    @host.patch(patches)
    return none
  }

  orders = if may_step and rng.chance(0.9) {
    @host.controller.step(1, StepKind.all[rng.below(StepKind.all.size)], @walk.stacks[@walk.index])
  } else {
    @host.controller.resume()
  }

  @host.obey(orders, edit @walk)
}

fn Run.debug(edit self, seed: i128, may_step: Bool) -> List<View> {
  var rng = random.new(seed), ids = List<BreakpointId>(), views = List<View>()
  while not @walk.has_ended() {
    var is_refused = false
    notice = @give_command(may_step, edit ids, edit rng) catch _ {
      is_refused = true
      none
    }

    views.push(View { is_refused, notice, hits: ids.map(id => @host.controller.hits(id)) })
  }

  views
}

fn compare_builds(seed: i128, may_step: Bool) {
  var rng = random.new(seed)
  var source = Source { is_shuffled: rng.chance(0.5) }
  source.emit_body(Frame { scope: 0, returns: [] }, 0, 0, edit rng)
  var inlined = source.with_calls_inlined(), real = source.with_real_calls()
  expect inlined.debug(seed + 1, may_step) == real.debug(seed + 1, may_step)
}

test "inlining a marked call changes no stop and no count" (seed: u32, may_step: Bool) {
  compare_builds(seed, may_step)
}

test "inlining a marked call changes no stop and no count in 3,000 fixed functions" {
  may_step = each(false, true)
  for seed in 0..3000 { compare_builds(seed, may_step) }
}
