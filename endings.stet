// Says where a step should end, in the terms that claims use. None of this is ever built. It reads
// the tables directly, and not through the lookups that the steps use.

part of steps

// Tells whether a thread is in the step's own frame, and still in the function that it began in.
spec fn Step.is_at_home(self, code: Code, stack_size: Int) -> Bool {
  stack_size == @depth and @origin is some(origin) and origin.entry == code.entry()
}

// Tells whether a row of the step's own function is outside the inlined call that it began in.
spec fn Step.is_outside(self, code: Code, row: Row) -> Bool {
  @origin is some(origin) and not code.encloses(origin.scope, row.scope)
}

// Tells whether the step ends when its own frame reaches a row.
spec fn Step.ends_on(self, code: Code, row: Row) -> Bool {
  origin = @origin else return false
  is_new_line = code.seen_from(origin.scope, row.scope, row.line) != origin.line
  @is_outside(code, row) or match @kind {
    :out => false
    :over => row.begins_statement and is_new_line
    :into => row.begins_statement and (is_new_line or row.scope != origin.scope)
  }
}

// Tells whether the step ends when its thread arrives at a position with a stack of this size.
pub spec fn Step.ends_at(self, tables: Tables, position: Position, stack_size: Int) -> Bool {
  any code in tables.functions {
    code.has(position)
      and if stack_size < @depth {
        true
      } else if @is_at_home(code, stack_size) {
        any row in code.rows() { row.start == position and @ends_on(code, row) }
      } else {
        @kind is :into and position == code.entry() and code.rows()[0].begins_statement
      }
  }
}

// Tells whether a thread has left the call, real or inlined, that the step is in.
pub spec fn Step.is_left(self, tables: Tables, position: Position, stack_size: Int) -> Bool {
  stack_size < @depth or any code in tables.functions {
    @is_at_home(code, stack_size)
      and any row in code.rows() { row.start == position and @is_outside(code, row) }
  }
}

// Tells whether showing a thread in `scope` would put it in a deeper call, real or inlined.
pub spec fn Step.is_deeper(self, tables: Tables, stack_size: Int, scope: Scope) -> Bool {
  stack_size >= @depth and not any code in tables.functions {
    @is_at_home(code, stack_size) and @origin is some(origin) and code.encloses(scope, origin.scope)
  }
}
