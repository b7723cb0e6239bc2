// The host's tables, which link instruction positions to source lines.

// Where an instruction is: its address, or any other number that rises through the code.
pub type Position = u64

// A line of source. The host chooses how its files are numbered.
pub data Line { file: u32, number: u32 }

// Which code of a function something belongs to. 0 is the function's own body, and n is the nth of
// its inlined calls, counting from 1.
pub type Scope = Size

// Says where the instructions from `start` up to the next row came from.
pub data Row {
  start: Position,
  line: Line,
  // False for a prologue, and for the rest of a statement that began in an earlier row.
  begins_statement: Bool = true,
  scope: Scope = 0,
}

// A call that the compiler replaced with the callee's code.
pub data InlinedCall {
  name: Text,
  // The line that makes the call.
  line: Line,
  // The scope that makes the call, which has to come before this one.
  caller: Scope = 0,
  // Marks a call that's made in the middle of a statement. It then never begins one of `line`, and
  // a step from outside treats it as a real call.
  is_mid_statement: Bool = false,
}

// A function that has source lines. Calls enter it at its first row.
pub data Function {
  name: Text,
  // In rising order of `start`.
  rows: List<Row>,
  // The position just past its last instruction.
  end: Position,
  inlined_calls: List<InlinedCall> = [],
  // The instructions that may call a function by giving it this one's frame. One has made its call
  // if it takes a thread out of this function or to its start. The stack doesn't grow then, so a
  // tail call that isn't listed is taken for a jump.
  tail_calls: List<Position> = [],
}

pub type Flaw =
  | no_rows
  | rows_out_of_order
  | unknown_scope
  | caller_after_call
  | stray_tail_call
  | overlaps(Text)

// Names a function whose table can't be used.
pub data BadTable { function: Text, flaw: Flaw }

BadTable is Shown {
  fn text(self) -> Text {
    match @flaw {
      :no_rows => "{@function} has no rows"
      :rows_out_of_order => "the rows of {@function} don't rise toward its end"
      :unknown_scope => "a row of {@function} names an inlined call that isn't listed"
      :caller_after_call => "an inlined call of {@function} isn't listed after its caller"
      :stray_tail_call => "a tail call of {@function} is outside it"
      :overlaps(other) => "{@function} overlaps {other}"
    }
  }
}

spec fn Function.is_sound(self) -> Bool {
  @rows.size > 0
    and every index, row in @rows {
      row.start < @end
        and row.scope <= @inlined_calls.size
        and every earlier in 0..index { @rows[earlier].start < row.start }
    }
    and every index, call in @inlined_calls { call.caller <= index }
    and every call in @tail_calls { @rows[0].start <= call < @end }
}

// Returns the innermost marked call that is or encloses a scope, or 0 if there's none.
spec fn Function.innermost_marked(self, scope: Scope) -> Scope {
  claim result <= scope
  decreases scope

  call = @inlined_calls.get(scope - 1) else return 0
  if call.is_mid_statement { return scope }
  if call.caller < scope { @innermost_marked(call.caller) } else { 0 }
}

fn Function.flaw(self) -> Flaw? {
  claim (result is none) == @is_sound()

  last = @rows.last() else return :no_rows
  if last.start >= @end { return :rows_out_of_order }
  for index in 1..@rows.size {
    if @rows[index - 1].start >= @rows[index].start { return :rows_out_of_order }
  }

  if @rows.any(row => row.scope > @inlined_calls.size) { return :unknown_scope }
  for index, call in @inlined_calls {
    if call.caller > index { return :caller_after_call }
  }

  if not @tail_calls.all(call => @rows[0].start <= call < @end) { return :stray_tail_call }
  none
}

// A function whose table has been checked.
pub type Code {
  function: Function,
  // For each scope, the innermost marked call that is or encloses it, or 0 if there's none. This
  // saves going up through the callers of each row.
  marked_calls: List<Scope>,
  // For each scope, where the first statement in it or in one of its unmarked calls begins.
  first_statements: List<Position?>,
}
  claim @function.is_sound()
  claim @marked_calls.size == @function.inlined_calls.size + 1
  claim every scope, marked in @marked_calls { marked == @function.innermost_marked(scope) }

fn Code.new(take function: Function) -> Code {
  if function.flaw() is some(flaw) { fail BadTable { function: function.name, flaw } }

  marked_calls = function.find_marked_calls()
  first_statements = function.find_first_statements()
  Code { function, marked_calls, first_statements }
}

fn Function.find_marked_calls(self) -> List<Scope> {
  proved require @is_sound()
  claim result.size == @inlined_calls.size + 1
  claim every scope, marked in result { marked == @innermost_marked(scope) }

  var found = List<Scope>.filled(@inlined_calls.size + 1, 0)
  for index, call in @inlined_calls {
    scope = index + 1
    found[scope] = if call.is_mid_statement { scope } else { found[call.caller] }
  }

  found
}

fn Function.find_first_statements(self) -> List<Position?> {
  var found = List<Position?>.filled(@inlined_calls.size + 1, none)
  for row in @rows {
    if not row.begins_statement { continue }

    // If a scope already has its first statement, so have the callers that it counts for.
    var scope = row.scope
    while found[scope] is none {
      found[scope] = row.start

      // A marked call's statements don't count for its caller, as a real call's wouldn't.
      if scope == 0 or @inlined_calls[scope - 1].is_mid_statement { break }
      scope = @inlined_calls[scope - 1].caller
    }
  }

  found
}

pub fn Code.entry(self) -> Position { @function.rows[0].start }

pub fn Code.rows(self) -> [Row] { @function.rows }

pub fn Code.tail_calls(self) -> [Position] { @function.tail_calls }

pub fn Code.has(self, position: Position) -> Bool { @entry() <= position < @function.end }

// Returns the row that covers a position in this function.
pub fn Code.row_at(self, position: Position) -> Row {
  claim @rows().has(result) and result.start <= position
  claim every row in @rows() {
    row.start > position or row.start < result.start or row == result
  }

  @function.rows[@function.rows.partition_point(row => row.start <= position) - 1]
}

// Tells whether a statement begins at a position in this function.
pub fn Code.begins_statement(self, position: Position) -> Bool {
  claim result == any row in @rows() { row.start == position and row.begins_statement }

  row = @row_at(position)
  row.start == position and row.begins_statement
}

pub fn Code.statement_starts(self) -> List<Position> {
  claim every row in @rows() {
    if row.begins_statement { result.has(row.start) }
  }

  @function.rows.filter(row => row.begins_statement).map(row => row.start)
}

fn Code.inlined_call(self, scope: Scope) -> read InlinedCall { @function.inlined_calls[scope - 1] }

// Tells whether `outer` is `inner`, or makes the inlined calls that lead to it.
pub spec fn Code.encloses(self, outer: Scope, inner: Scope) -> Bool {
  claim if result { outer <= inner }
  decreases inner

  if inner == outer { return true }
  call = @function.inlined_calls.get(inner - 1) else return false
  @encloses(outer, call.caller)
}

// Returns the innermost scope that is or encloses both of two scopes.
pub fn Code.common_scope(self, first: Scope, second: Scope) -> Scope {
  claim every scope: Scope {
    @encloses(scope, result) == (@encloses(scope, first) and @encloses(scope, second))
  }

  var a = first, b = second
  while a != b {
    invariant every scope: Scope {
      (@encloses(scope, a) and @encloses(scope, b))
        == (@encloses(scope, first) and @encloses(scope, second))
    }

    if a > b { a = @inlined_call(a).caller } else { b = @inlined_call(b).caller }
  }

  a
}

// Returns the innermost marked call that a row is in, or 0 if there's none. A statement that begins
// at the row is no statement of any scope further out.
pub fn Code.marked_call_of(self, row: Row) -> Scope { @marked_calls[row.scope] }

// Tells whether one of the inlined calls that lead from `outer` to `inner` is marked.
pub spec fn Code.is_marked_between(self, outer: Scope, inner: Scope) -> Bool {
  @function.innermost_marked(inner) > outer
}

// Returns the line of `outer` that a line of `inner` is part of, by going up through the calls.
pub spec fn Code.seen_from(self, outer: Scope, inner: Scope, line: Line) -> Line {
  decreases inner

  if inner == outer { return line }
  call = @function.inlined_calls.get(inner - 1) else return line
  @seen_from(outer, call.caller, call.line)
}

// Returns the line that a row is part of, as seen from a scope around it. From outside, all of an
// inlined call is part of the line that makes the call.
pub fn Code.line_in(self, row: Row, scope: Scope) -> Line {
  claim result == @seen_from(scope, row.scope, row.line)

  if row.scope == scope { row.line } else { @inlined_call(@next_scope(scope, row.scope)).line }
}

// Returns the call that `outer` makes on the way to `inner`.
pub fn Code.next_scope(self, outer: Scope, inner: Scope) -> Scope {
  claim @inlined_call(result).caller == outer
  claim if inner != outer {
    every line: Line { @seen_from(outer, inner, line) == @inlined_call(result).line }
  }

  var scope = inner
  while @inlined_call(scope).caller != outer {
    invariant if inner != outer and scope > 0 {
      scope != outer and every line: Line {
        @seen_from(outer, inner, line) == @seen_from(outer, scope, line)
      }
    }

    scope = @inlined_call(scope).caller
  }

  scope
}

// Returns the scope to show when a step comes back to this function as a caller, as far as the
// position alone can tell. An inlined call that has yet to run a statement hasn't been entered, so
// it can still be stepped over.
pub fn Code.scope_on_coming_back(self, position: Position) -> Scope {
  var scope = @row_at(position).scope
  while scope > 0 and position <= (@first_statements[scope] else position) {
    scope = @inlined_call(scope).caller
  }

  scope
}

// Where a thread is, as the developer sees it. `function` may name an inlined call.
pub data Place { function: Text, line: Line }

pub fn Code.place(self, position: Position, scope: Scope) -> Place {
  function = if scope == 0 { @function.name } else { @inlined_call(scope).name }
  Place { function, line: @line_in(@row_at(position), scope) }
}

// Adds each position where a statement on `line` begins, with the scope of that statement.
fn Code.find_statements(self, line: Line, edit found: Map<Position, Scope>) {
  claim every position, scope in found {
    (old found).get(position) == scope
      or any row in @rows() { row.start == position and scope <= row.scope }
  }

  for index, row in @function.rows {
    // Most rows are on another line, and in no inlined call.
    if row.scope == 0 and row.line != line { continue }
    if not row.begins_statement { continue }
    if row.line == line { found[row.start] = row.scope }

    // A statement that opens with an unmarked call has no row of its own to begin it.
    var scope = row.scope
    while scope > 0 and @first_statements[scope] == row.start {
      call = @inlined_call(scope)
      if call.is_mid_statement { break }
      scope = call.caller
      if call.line == line and not @has_begun(line, scope, index) { found[row.start] = scope }
    }
  }
}

// Tells whether the statement before the row at `index` is on a line of `scope`. A marked call's
// statements are kept apart from its caller's, as a real call's would be.
fn Code.has_begun(self, line: Line, scope: Scope, index: Size) -> Bool {
  marked = @marked_calls[scope]

  // This only saves time. The search below would find nothing either, but only by going back
  // through all of the earlier rows, and it would do so for each marked call in the function.
  if @first_statements[marked] == @function.rows[index].start { return false }

  earlier = @function.rows[..index]
  previous = earlier.last_where(row => row.begins_statement and @marked_call_of(row) == marked)
  previous is some(before)
    and @common_scope(before.scope, scope) == scope
    and @line_in(before, scope) == line
}

// All of the program's functions that have source lines, in order of position.
pub type Tables { pub readonly functions: List<Code> }
  claim every index, code in @functions {
    every earlier in 0..index { @functions[earlier].function.end <= code.entry() }
  }

pub fn Tables.new(take functions: List<Function>) -> Tables {
  var checked = List<Code>()
  for function in take functions { checked.push(Code.new(function)) }
  checked.sort_by(code => code.entry())

  for index in 1..checked.size {
    earlier = checked[index - 1].function
    if earlier.end > checked[index].entry() {
      fail BadTable { function: checked[index].function.name, flaw: :overlaps(earlier.name) }
    }
  }

  Tables { functions: checked }
}

// Returns the function that a position is in, or none for code without source lines.
pub fn Tables.code_at(self, position: Position) -> read Code? {
  claim if result is some(found) { found.has(position) and @functions.has(found) }
  claim every code in @functions {
    if code.has(position) { result == code }
  }

  after = @functions.partition_point(code => code.entry() <= position)
  if after > 0 and @functions[after - 1].has(position) { @functions[after - 1] } else { none }
}

// Returns each position where a statement on `line` begins, in every copy that was inlined too.
pub fn Tables.statements_on(self, line: Line) -> Map<Position, Scope> {
  claim every position, scope in result { @has_scope(position, scope) }

  var found = Map<Position, Scope>()
  for code in @functions { code.find_statements(line, edit found) }
  found
}

// Tells whether a row starts at a position, in a scope that's at least this far in.
pub spec fn Tables.has_scope(self, position: Position, scope: Scope) -> Bool {
  any code in @functions {
    any row in code.rows() { row.start == position and scope <= row.scope }
  }
}

// Returns the scope that the instruction at a position came from, which is 0 if it has no line.
pub fn Tables.innermost_scope(self, position: Position) -> Scope {
  claim every scope: Scope {
    if @has_scope(position, scope) { scope <= result }
  }

  if @code_at(position) is some(code) { code.row_at(position).scope } else { 0 }
}

// If a statement begins at a position, in a call further in than `scope`, returns the call that a
// step into enters. That's the next one, unless the statement belongs to a marked call beyond it.
pub fn Tables.call_to_enter(self, position: Position, scope: Scope) -> Scope? {
  code = try @code_at(position)
  row = code.row_at(position)
  if row.scope == scope or not code.begins_statement(position) { return none }
  max(code.next_scope(scope, row.scope), code.marked_call_of(row))
}
