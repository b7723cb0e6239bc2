// Says where a step should end, in the terms that claims use. None of this is ever built.

part of steps

// Tells whether a thread is in the step's own frame, and still in the function that it began in.
spec fn Step.is_at_home(self, code: Code, stack_size: Int) -> Bool {
  stack_size == @depth and @origin is some(origin) and origin.entry == code.entry()
}

// Tells whether a row of the step's own function is outside the inlined call that it began in.
spec fn Step.is_outside(self, code: Code, row: Row) -> Bool {
  @origin is some(origin) and not code.encloses(origin.scope, row.scope)
}

// Tells whether the step ends when its own frame reaches a row.
spec fn Step.ends_on(self, code: Code, row: Row) -> Bool {
  origin = @origin else return false
  is_new_line = code.seen_from(origin.scope, row.scope, row.line) != origin.line
  @is_outside(code, row) or match @kind {
    :out => false
    :over =>
      row.begins_statement and is_new_line and not code.is_marked_between(origin.scope, row.scope)
    :into => row.begins_statement and (is_new_line or row.scope != origin.scope)
  }
}

// Tells whether the step ends when a deeper call of a function comes to a position.
spec fn Step.ends_in_callee(self, code: Code, position: Position) -> Bool {
  @kind is :into
    and (position == code.entry() or @entered.has(code.entry()))
    and any row in code.rows() { row.start == position and row.begins_statement }
}

// Tells whether the step ends when its thread arrives at a position with a stack of this size.
pub spec fn Step.ends_at(self, tables: Tables, position: Position, stack_size: Int) -> Bool {
  any code in tables.functions {
    code.has(position)
      and if stack_size < @depth {
        true
      } else if @is_at_home(code, stack_size) {
        any row in code.rows() { row.start == position and @ends_on(code, row) }
      } else {
        @ends_in_callee(code, position)
      }
  }
}

// Tells whether a thread has left the call, real or inlined, that the step is in.
pub spec fn Step.is_left(self, tables: Tables, position: Position, stack_size: Int) -> Bool {
  stack_size < @depth or any code in tables.functions {
    @is_at_home(code, stack_size)
      and any row in code.rows() { row.start == position and @is_outside(code, row) }
  }
}

// Tells whether showing a thread in `scope` would put it in a deeper call, real or inlined.
pub spec fn Step.is_deeper(self, tables: Tables, stack_size: Int, scope: Scope) -> Bool {
  stack_size >= @depth and not any code in tables.functions {
    @is_at_home(code, stack_size) and @origin is some(origin) and code.encloses(scope, origin.scope)
  }
}

// Tells whether a thread has returned from the step's frame, and showing it in `scope` would put it
// in an inlined call that hadn't led to that frame.
pub spec fn Step.overshoots_caller(
  self,
  tables: Tables,
  position: Position,
  stack_size: Int,
  scope: Scope,
) -> Bool {
  code = tables.code_at(position) else return false
  stack_size == @depth - 1
    and @return_address() == position
    and position > code.entry()
    and not code.encloses(scope, code.row_at(position - 1).scope)
}

// Tells whether a thread has come back to a caller, and showing it in `scope` would put it outside
// an inlined call there that had led to the step's frame.
pub spec fn Step.falls_short_in_caller(
  self,
  tables: Tables,
  position: Position,
  stack_size: Int,
  scope: Scope,
) -> Bool {
  code = tables.code_at(position) else return false
  address = @callers.get(@callers.size - stack_size) else return false
  address > 0 and code.has(address - 1) and any call: Scope {
    call > scope
      and code.encloses(call, code.row_at(address - 1).scope)
      and code.encloses(call, code.row_at(position).scope)
  }
}

pub spec fn begins_statement_at(tables: Tables, position: Position) -> Bool {
  any code in tables.functions {
    any row in code.rows() { row.start == position and row.begins_statement }
  }
}

// Tells whether a return address follows a call that has source lines.
spec fn returns_to_lines(tables: Tables, address: Position) -> Bool {
  address > 0 and any code in tables.functions { code.has(address - 1) }
}

// Tells whether the step only waits for a return to the nearest caller that has source lines.
pub spec fn Step.waits_for_caller(self, tables: Tables, stack: [Position]) -> Bool {
  caller = stack.size - @depth + 1
  @origin is none
    and 1 <= @depth <= stack.size
    and @callers == stack[caller..]
    and every index in 1..caller { not returns_to_lines(tables, stack[index]) }
    and if @return_address() is some(address) { returns_to_lines(tables, address) }
}

// Tells whether this is the step to take from a stack, for a thread that's shown in `scope`.
pub spec fn Step.begins_at(self, tables: Tables, stack: [Position], scope: Scope) -> Bool {
  position = stack.first() else return false
  code = tables.code_at(position) else return @waits_for_caller(tables, stack)
  if @kind is :out and scope == 0 { return @waits_for_caller(tables, stack) }

  row = code.row_at(position)
  line = code.seen_from(scope, row.scope, row.line)
  @origin == Origin { entry: code.entry(), scope, line }
    and @depth == stack.size
    and @callers == stack[1..]
}

// Tells whether this is what becomes of a step when its thread arrives where it doesn't end.
pub spec fn Step.continues(self, earlier: Step, tables: Tables, stack: [Position]) -> Bool {
  position = stack.first() else return false
  if @kind != earlier.kind { return false }
  if stack.size < earlier.depth { return @waits_for_caller(tables, stack) }

  code = tables.code_at(position) else return self == earlier
  is_new_callee = not earlier.is_at_home(code, stack.size)
    and position == code.entry()
    and not earlier.entered.has(position)
  if @kind is :into and is_new_callee {
    self == Step { ..earlier, entered: @entered } and @entered == earlier.entered + [position]
  } else {
    self == earlier
  }
}

// Tells whether a listed instruction has given the step's frame to a call, by taking its thread out
// of the function or to its start. An error that unwinds it to that start isn't a call.
pub spec fn Step.is_tail_called(
  self,
  tables: Tables,
  from: Position,
  stack: [Position],
  is_at_handler: Bool,
) -> Bool {
  position = stack.first() else return false
  any code in tables.functions {
    stack.size == @depth
      and @origin is some(origin)
      and code.has(origin.entry)
      and code.tail_calls().has(from)
      and if code.has(position) { position == code.entry() and not is_at_handler }
  }
}

// Tells whether only a caller with source lines could end a step, and there's none.
pub spec fn has_nowhere_to_end(
  tables: Tables,
  kind: StepKind,
  stack: [Position],
  scope: Scope,
) -> Bool {
  position = stack.first() else return true
  kind is not :into
    and (tables.code_at(position) is none or (kind is :out and scope == 0))
    and every index in 1..stack.size { not returns_to_lines(tables, stack[index]) }
}

// Tells whether the step has to hear of its thread at a position, to end there or to plan anew.
pub spec fn Step.needs(self, tables: Tables, position: Position) -> Bool {
  @return_address() == position or any code in tables.functions {
    (@kind is :into and position == code.entry())
      or @ends_in_callee(code, position)
      or (@is_at_home(code, @depth)
        and (code.tail_calls().has(position)
          or any row in code.rows() { row.start == position and @ends_on(code, row) }))
  }
}

// A step needs every place where it could end before its frame has gone. After that, its thread has
// either come to the return address, or been unwound to a handler, which the host reports.
pub proof fn needs_every_ending(step: Step, tables: Tables, position: Position, stack_size: Int) {
  require stack_size >= step.depth and step.ends_at(tables, position, stack_size)
  claim step.needs(tables, position)
}
