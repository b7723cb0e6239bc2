// Makes up programs, compiles them, and records what their threads would do. The programs have
// recursion, inlined calls, tail calls, loops, caught errors and code without source lines.

import random { Rng }
import ../tables { Function, InlinedCall, Line, Position, Row }

pub const routine_count = 4
pub const max_statements = 4
const max_inlining = 2
const max_call_depth = 6

type Operation = work | call(Size) | inline(Size) | tail_call(Size) | repeat | throw

data Routine { has_lines: Bool, has_prologue: Bool, statements: List<List<Operation>> }

fn random_operation(edit rng: Rng) -> Operation {
  callee = rng.below(routine_count)
  match rng.below(14) {
    0..=3 => :call(callee)
    4..=6 => :inline(callee)
    7 => :tail_call(callee)
    8 => :repeat
    9 => :throw
    else => :work
  }
}

fn random_routine(edit rng: Rng) -> Routine {
  statements = List.filled_by(1 + rng.below(max_statements), _ => {
    List.filled_by(1 + rng.below(2), _ => random_operation(edit rng))
  })

  Routine { has_lines: rng.below(4) > 0, has_prologue: rng.chance(0.5), statements }
}

type Action = work | call(Size) | tail_call(Size) | may_skip | may_repeat(Size) | throw | leave

// One of the calls that an instruction is in. Each routine has a file of its own.
pub data Level { scope: Size, line: Line }

pub data Instruction {
  action: Action,
  // The function's own level, and then each inlined call's. It's empty if there are no lines.
  levels: List<Level>,
  // A statement begins here at this level, and at each one after it.
  begins_from: Size?,
  // The last level whose call began before this instruction.
  last_entered: Size,
}

// An instruction's position is its index in `code`.
pub data Program {
  code: List<Instruction> = [],
  entries: List<Size> = [],
  // Where each routine may catch an error.
  handlers: List<List<Size>> = [],
  functions: List<Function> = [],
}

data Compiler {
  routines: List<Routine>,
  program: Program = Program {},
  levels: List<Level> = [],
  inlined_calls: List<InlinedCall> = [],
  // These describe the next instruction.
  begins_from: Size? = none,
  last_entered: Size? = none,
}

fn Compiler.emit(edit self, action: Action) {
  last_entered = @last_entered.take() else @levels.size - 1
  begins_from = @begins_from.take()
  @program.code.push(Instruction { action, levels: @levels, begins_from, last_entered })
}

fn Compiler.begin_statement(edit self, number: Int) {
  level = @levels.size - 1
  @levels[level].line.number = u32(number)
  if @begins_from is none { @begins_from = level }
}

// Returns where each of the statements begins.
fn Compiler.emit_body(edit self, routine: Size, edit rng: Rng) -> List<Size> {
  var starts = List<Size>()
  statements = copy @routines[routine].statements
  for index, statement in statements {
    @begin_statement(index + 1)
    starts.push(@program.code.size)
    for operation in statement {
      match operation {
        :work => @emit(:work)
        :call(callee) => @emit(:call(callee))
        :inline(callee) => @emit_inlined(callee, edit rng)
        :repeat => @emit(:may_repeat(starts[rng.below(starts.size)]))
        :throw => @emit(:throw)
        :tail_call(callee) => {
          @emit(:may_skip)
          @emit(:tail_call(callee))
        }
      }
    }
  }

  starts
}

fn Compiler.emit_inlined(edit self, callee: Size, edit rng: Rng) {
  if @levels.size > max_inlining {
    @emit(:call(callee))
    return
  }

  caller = @levels[@levels.size - 1]
  @inlined_calls.push(InlinedCall { name: "f{callee}", line: caller.line, caller: caller.scope })
  if @last_entered is none { @last_entered = @levels.size - 1 }
  @levels.push(Level { scope: @inlined_calls.size, line: Line { file: u32(callee), number: 0 } })
  _ = @emit_body(callee, edit rng)
  _ = @levels.pop()
}

fn Compiler.emit_routine(edit self, routine: Size, edit rng: Rng) {
  entry = @program.code.size
  @levels = [Level { scope: 0, line: Line { file: u32(routine), number: 0 } }]
  @inlined_calls = []
  if @routines[routine].has_prologue { @emit(:work) }
  starts = @emit_body(routine, edit rng)
  @begin_statement(starts.size + 1)
  @emit(:leave)

  @program.entries.push(entry)
  @program.handlers.push(starts)
  if @routines[routine].has_lines {
    @program.functions.push(@table(routine, entry))
  } else {
    for edit instruction in @program.code[entry..] { instruction.levels.clear() }
  }
}

fn Compiler.table(self, routine: Size, entry: Size) -> Function {
  var rows = List<Row>(), tail_calls = List<Position>()
  for at in entry..@program.code.size {
    instruction = @program.code[at]
    level = instruction.levels[instruction.levels.size - 1]
    begins_statement = instruction.begins_from is not none
    if at == entry or begins_statement or instruction.levels != @program.code[at - 1].levels {
      rows.push(Row { start: u64(at), line: level.line, begins_statement, scope: level.scope })
    }

    if instruction.action is :tail_call(_) { tail_calls.push(u64(at)) }
  }

  end = u64(@program.code.size)
  Function { name: "f{routine}", rows, end, inlined_calls: @inlined_calls, tail_calls }
}

pub fn random_program(edit rng: Rng) -> Program {
  var compiler = Compiler { routines: List.filled_by(routine_count, _ => random_routine(edit rng)) }
  for routine in 0..routine_count { compiler.emit_routine(routine, edit rng) }
  compiler.program
}

// Every call has its own `id`, which is how the model tells calls apart.
pub data Frame { id: Int, routine: Size, at: Size }

// A thread just before it runs an instruction. The outermost frame is first.
pub data Snapshot { frames: List<Frame>, is_at_handler: Bool }

pub fn Snapshot.top(self) -> Frame { @frames[@frames.size - 1] }

pub fn Snapshot.stack(self) -> List<Position> { @frames.reversed().map(frame => u64(frame.at)) }

// Runs a thread to its end. After `length` instructions it takes the shortest way there.
pub fn Program.random_run(self, length: Int, edit rng: Rng) -> List<Snapshot> {
  first = rng.below(routine_count)
  var frames: List<Frame> = [Frame { id: 0, routine: first, at: @entries[first] }]
  var run = List<Snapshot>(), is_at_handler = false
  while not frames.is_empty() {
    run.push(Snapshot { frames, is_at_handler })
    is_at_handler = false
    top = frames.size - 1
    action = @code[frames[top].at].action
    frames[top].at += 1

    may_branch = run.size < length
    match action {
      :call(routine) if may_branch and frames.size < max_call_depth =>
        frames.push(Frame { id: run.size, routine, at: @entries[routine] })
      :tail_call(routine) => frames[top] = Frame { id: run.size, routine, at: @entries[routine] }
      :may_skip if not may_branch or rng.chance(0.6) => frames[top].at += 1
      :may_repeat(start) if may_branch and rng.chance(0.5) => frames[top].at = start
      :throw if may_branch and rng.chance(0.5) => {
        catcher = rng.below(frames.size)
        frames.truncate(catcher + 1)
        handlers = @handlers[frames[catcher].routine]
        frames[catcher].at = handlers[rng.below(handlers.size)]
        is_at_handler = true
      }

      :leave => frames.truncate(top)
      else => {}
    }
  }

  run
}

// If a statement on `line` begins at an instruction, returns the outermost level where it does.
pub fn Instruction.level_beginning(self, line: Line) -> Size? {
  for level in (try @begins_from)..@levels.size {
    if @levels[level].line == line { return level }
  }

  none
}
