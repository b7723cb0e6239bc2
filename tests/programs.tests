// Makes up programs, compiles them, and records what their threads would do. The programs have
// recursion, inlined calls that may be marked, tail calls that may be conditional, calls that never
// return, loops, caught errors, waits, included lines and code without source lines. A prologue may
// call, throw or return too.

import random { Rng }
import ../tables { Function, InlinedCall, Line, Position, Row }

pub const routine_count = 4
pub const max_statements = 4

// Each routine has a file of its own, and they all include lines from this one.
pub const included_file = routine_count

const max_instruction_size = 4
const max_inlining = 2
const max_call_depth = 6

type Operation =
  | work
  | call(Size)
  | inline(Size)
  | inline_marked(Size)
  | tail_call(Size)
  | may_tail_call(Size)
  | leave
  | repeat
  | throw
  | wait

data Statement { is_included: Bool, operations: List<Operation> }

data Routine {
  has_lines: Bool,
  prologue: List<Operation>,
  statements: List<Statement>,
  // What it calls with its last instruction, if it doesn't return.
  last_callee: Size?,
}

fn random_operation(edit rng: Rng) -> Operation {
  callee = rng.below(routine_count)
  match rng.below(19) {
    0..=3 => :call(callee)
    4..=6 => :inline(callee)
    7 => :tail_call(callee)
    8 => :repeat
    9 => :throw
    10 => :wait
    11 => :leave
    12 | 13 => :may_tail_call(callee)
    14 | 15 => :inline_marked(callee)
    else => :work
  }
}

fn random_routine(edit rng: Rng) -> Routine {
  statements = List.filled_by(1 + rng.below(max_statements), _ => Statement {
    is_included: rng.chance(0.2),
    operations: List.filled_by(1 + rng.below(2), _ => random_operation(edit rng)),
  })

  // A prologue has no statements to go back to, and no unmarked call begins any.
  prologue = List
    .filled_by(rng.below(3), _ => random_operation(edit rng))
    .filter(operation => operation is not :repeat | :inline(_))

  Routine {
    has_lines: rng.below(4) > 0,
    prologue,
    statements,
    last_callee: if rng.chance(0.15) { rng.below(routine_count) } else { none },
  }
}

pub type Action =
  | work
  | call(Size)
  | tail_call(Size)
  // It makes its call, goes on to the next instruction, or throws.
  | may_tail_call(Size)
  | may_skip
  | may_repeat(Size)
  | throw
  | wait
  | leave

// One of the calls that an instruction is in.
pub data Level { routine: Size, scope: Size, line: Line, is_marked: Bool = false }

fn Level.at_start(routine: Size, scope: Size) -> Level {
  Level { routine, scope, line: Line { file: u32(routine), number: 0 } }
}

pub data Instruction {
  position: Position,
  // The position just past it, which is the return address if it's a call.
  end: Position,
  action: Action,
  // The function's own level, and then each inlined call's. It's empty if there are no lines.
  levels: List<Level>,
  // A statement begins here at this level, and at each one after it.
  begins_from: Size?,
  // The last level whose call began before this instruction.
  last_entered: Size,
}

// The tables in `functions` use positions. Everything else names an instruction by its index.
pub data Program {
  code: List<Instruction> = [],
  entries: List<Size> = [],
  ends: List<Size> = [],
  // Where each routine may catch an error, by its number and the scope that catches it.
  handlers: Map<(Size, Size), List<Size>> = Map(),
  functions: List<Function> = [],
}

data Compiler {
  routines: List<Routine>,
  program: Program = Program {},
  levels: List<Level> = [],
  inlined_calls: List<InlinedCall> = [],
  // These describe the next instruction.
  position: Position = 0,
  begins_from: Size? = none,
  last_entered: Size? = none,
}

fn Compiler.emit(edit self, action: Action, edit rng: Rng) {
  last_entered = @last_entered.take() else @levels.size - 1
  begins_from = @begins_from.take()
  position = @position
  @position += u64(1 + rng.below(max_instruction_size))
  @program.code.push(Instruction {
    position,
    end: @position,
    action,
    levels: @levels,
    begins_from,
    last_entered,
  })
}

fn Compiler.begin_statement(edit self, file: Int, number: Int) {
  level = @levels.size - 1
  @levels[level].line = Line { file: u32(file), number: u32(number) }
  if @begins_from is none { @begins_from = level }
}

// A loop goes back to one of `starts`.
fn Compiler.emit_operation(edit self, operation: Operation, starts: [Size], edit rng: Rng) {
  match operation {
    :work => @emit(:work, edit rng)
    :call(callee) => @emit(:call(callee), edit rng)
    :inline(callee) => @emit_inlined(callee, false, edit rng)
    :inline_marked(callee) => @emit_marked(callee, edit rng)
    :repeat => @emit(:may_repeat(starts[rng.below(starts.size)]), edit rng)
    :throw => @emit(:throw, edit rng)
    :wait => @emit(:wait, edit rng)
    :tail_call(callee) => @emit_optional(:tail_call(callee), edit rng)
    :may_tail_call(callee) => @emit(:may_tail_call(callee), edit rng)
    :leave => @emit_optional(:leave, edit rng)
  }
}

fn Compiler.emit_optional(edit self, action: Action, edit rng: Rng) {
  @emit(:may_skip, edit rng)
  @emit(action, edit rng)
}

// A statement that opens with an inlined call only begins after that call's prologue.
fn Compiler.emit_prologue(edit self, routine: Size, edit rng: Rng) {
  begins_from = @begins_from.take()
  prologue = copy @routines[routine].prologue
  for operation in prologue { @emit_operation(operation, [], edit rng) }
  @begins_from = begins_from
}

// Each of the statements is a handler too.
fn Compiler.emit_body(edit self, routine: Size, edit rng: Rng) {
  var starts = List<Size>()
  statements = copy @routines[routine].statements
  for index, statement in statements {
    // An included line has the number of the line before it, so only its file tells them apart.
    if statement.is_included {
      @begin_statement(included_file, index)
    } else {
      @begin_statement(routine, index + 1)
    }

    starts.push(@program.code.size)
    for operation in statement.operations { @emit_operation(operation, starts, edit rng) }
  }

  @program.handlers[(@levels[0].routine, @levels[@levels.size - 1].scope)] = starts
}

// The call comes after its statement has begun, and may be made on another line.
fn Compiler.emit_marked(edit self, callee: Size, edit rng: Rng) {
  if @begins_from is not none { @emit(:work, edit rng) }
  level = @levels.size - 1
  line = @levels[level].line
  @levels[level].line.number += u32(rng.below(2))
  @emit_inlined(callee, true, edit rng)
  @levels[level].line = line
}

fn Compiler.emit_inlined(edit self, callee: Size, is_marked: Bool, edit rng: Rng) {
  if @levels.size > max_inlining {
    @emit(:call(callee), edit rng)
    return
  }

  caller = @levels[@levels.size - 1]
  @inlined_calls.push(InlinedCall {
    name: "f{callee}",
    line: caller.line,
    caller: caller.scope,
    is_mid_statement: is_marked,
  })

  if @last_entered is none { @last_entered = @levels.size - 1 }
  @levels.push(Level { ..Level.at_start(callee, @inlined_calls.size), is_marked })
  @emit_prologue(callee, edit rng)
  @emit_body(callee, edit rng)
  _ = @levels.pop()
}

fn Compiler.emit_routine(edit self, routine: Size, edit rng: Rng) {
  entry = @program.code.size
  @levels = [Level.at_start(routine, 0)]
  @inlined_calls = []
  @emit_prologue(routine, edit rng)
  @emit_body(routine, edit rng)
  @begin_statement(routine, @routines[routine].statements.size + 1)
  @emit(
    if @routines[routine].last_callee is some(callee) { :call(callee) } else { :leave },
    edit rng,
  )

  @program.entries.push(entry)
  @program.ends.push(@program.code.size)
  if @routines[routine].has_lines {
    @program.functions.push(@table(routine, entry))
  } else {
    for edit instruction in @program.code[entry..] { instruction.levels.clear() }
  }

  // The next routine may touch this one, or come after a gap.
  @position += u64(rng.below(2))
}

fn Compiler.table(self, routine: Size, entry: Size) -> Function {
  var rows = List<Row>(), tail_calls = List<Position>()
  for at in entry..@program.code.size {
    instruction = @program.code[at]
    level = instruction.levels[instruction.levels.size - 1]
    begins_statement = instruction.begins_from is not none
    if at == entry or begins_statement or instruction.levels != @program.code[at - 1].levels {
      start = instruction.position
      rows.push(Row { start, line: level.line, begins_statement, scope: level.scope })
    }

    if instruction.action is :tail_call(_) | :may_tail_call(_) {
      tail_calls.push(instruction.position)
    }
  }

  Function { name: "f{routine}", rows, end: @position, inlined_calls: @inlined_calls, tail_calls }
}

pub fn random_program(edit rng: Rng) -> Program {
  var compiler = Compiler { routines: List.filled_by(routine_count, _ => random_routine(edit rng)) }
  for routine in 0..routine_count { compiler.emit_routine(routine, edit rng) }
  compiler.program
}

// Every call has its own `id`, which is how the model tells calls apart.
pub data Frame {
  id: Int,
  routine: Size,
  at: Size,
  // The instruction that it ran last, once it has run one.
  ran: Size = 0,
}

// A thread just before it runs an instruction. The outermost frame is first.
pub data Snapshot { frames: List<Frame>, is_at_handler: Bool }

pub fn Snapshot.top(self) -> Frame { @frames[@frames.size - 1] }

// Returns the stack that a host would report.
pub fn Program.stack(self, snapshot: Snapshot) -> List<Position> {
  var stack: List<Position> = [@code[snapshot.top().at].position]
  for caller in reverse snapshot.frames[..snapshot.frames.size - 1] {
    stack.push(@code[caller.at - 1].end)
  }

  stack
}

// Runs a thread to its end. After `length` instructions it takes the shortest way there.
pub fn Program.random_run(self, length: Int, edit rng: Rng) -> List<Snapshot> {
  first = rng.below(routine_count)
  var frames: List<Frame> = [Frame { id: 0, routine: first, at: @entries[first] }]
  var run = List<Snapshot>(), is_at_handler = false
  while not frames.is_empty() {
    run.push(Snapshot { frames, is_at_handler })
    top = frames.size - 1
    action = @code[frames[top].at].action
    frames[top].ran = frames[top].at
    frames[top].at += 1

    may_branch = run.size < length
    var throws = false
    match action {
      :call(routine) if may_branch and frames.size < max_call_depth =>
        frames.push(Frame { id: run.size, routine, at: @entries[routine] })
      :tail_call(routine) => frames[top] = Frame { id: run.size, routine, at: @entries[routine] }
      :may_tail_call(routine) if may_branch and rng.chance(0.4) => frames[top] = Frame {
        id: run.size,
        routine,
        at: @entries[routine],
      }
      :may_tail_call(_) => throws = may_branch and rng.chance(0.2)
      :may_skip if not may_branch or rng.chance(0.6) => frames[top].at += 1
      :may_repeat(start) if may_branch and rng.chance(0.5) => frames[top].at = start
      :throw => throws = may_branch and rng.chance(0.5)
      :leave => frames.truncate(top)
      else => {}
    }

    // A routine's last call never returns. It throws, or else it ends the thread.
    if frames.last() is some(frame) and frame.at == @ends[frame.routine] and not throws {
      if may_branch { throws = true } else { frames.clear() }
    }

    is_at_handler = throws
    if throws {
      catcher = rng.below(frames.size)
      frames.truncate(catcher + 1)
      scope = rng.choice(@code[frames[catcher].ran].levels)?.scope else 0
      handlers = @handlers[(frames[catcher].routine, scope)]
      frames[catcher].at = handlers[rng.below(handlers.size)]
    }
  }

  run
}

// If a statement on `line` begins at an instruction, returns the outermost level where it does.
pub fn Instruction.level_beginning(self, line: Line) -> Size? {
  for level in (try @begins_from)..@levels.size {
    if @levels[level].line == line { return level }
  }

  none
}

// Returns the level of the innermost marked call that an instruction is in, or 0 if there's none.
pub fn Instruction.marked_level(self) -> Size {
  @levels.find_last_where(level => level.is_marked) else 0
}
