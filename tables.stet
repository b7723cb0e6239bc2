// The host's tables, which link instruction positions to source lines.

// Where an instruction is: its address, or any other number that rises through the code.
pub type Position = u64

// A line of source. The host chooses how its files are numbered.
pub data Line { file: u32, number: u32 }

// Which code of a function something belongs to. 0 is the function's own body, and n is the nth of
// its inlined calls, counting from 1.
pub type Scope = Size

// Says where the instructions from `start` up to the next row came from.
pub data Row {
  start: Position,
  line: Line,
  // False for a prologue, and for the rest of a statement that began in an earlier row.
  begins_statement: Bool = true,
  scope: Scope = 0,
}

// A call that the compiler replaced with the callee's code.
pub data InlinedCall {
  name: Text,
  // The line that makes the call.
  line: Line,
  // The scope that makes the call, which has to come before this one.
  caller: Scope = 0,
}

// A function that has source lines. Calls enter it at its first row.
pub data Function {
  name: Text,
  // In rising order of `start`.
  rows: List<Row>,
  // The position just past its last instruction.
  end: Position,
  inlined_calls: List<InlinedCall> = [],
}

pub type Flaw = no_rows | rows_out_of_order | unknown_scope | caller_after_call | overlaps(Text)

// Names a function whose table can't be used.
pub data BadTable { function: Text, flaw: Flaw }

BadTable is Shown {
  fn text(self) -> Text {
    match @flaw {
      :no_rows => "{@function} has no rows"
      :rows_out_of_order => "the rows of {@function} don't rise toward its end"
      :unknown_scope => "a row of {@function} names an inlined call that isn't listed"
      :caller_after_call => "an inlined call of {@function} isn't listed after its caller"
      :overlaps(other) => "{@function} overlaps {other}"
    }
  }
}

fn Function.flaw(self) -> Flaw? {
  last = @rows.last() else return :no_rows
  if last.start >= @end { return :rows_out_of_order }
  for index in 1..@rows.size {
    if @rows[index - 1].start >= @rows[index].start { return :rows_out_of_order }
  }

  if @rows.any(row => row.scope > @inlined_calls.size) { return :unknown_scope }
  for index, call in @inlined_calls {
    if call.caller > index { return :caller_after_call }
  }

  none
}

// A function whose table has been checked.
pub type Code { function: Function }

fn Code.new(take function: Function) -> Code {
  if function.flaw() is some(flaw) { fail BadTable { function: function.name, flaw } }
  Code { function }
}

pub fn Code.entry(self) -> Position { @function.rows[0].start }

pub fn Code.has(self, position: Position) -> Bool { @entry() <= position < @function.end }

// Returns the row that covers a position in this function.
pub fn Code.row_at(self, position: Position) -> Row {
  @function.rows[@function.rows.partition_point(row => row.start <= position) - 1]
}

// All of the program's functions that have source lines, in order of position.
pub type Tables { pub readonly functions: List<Code> }

pub fn Tables.new(take functions: List<Function>) -> Tables {
  var checked = List<Code>()
  for function in take functions { checked.push(Code.new(function)) }
  checked.sort_by(code => code.entry())

  for index in 1..checked.size {
    earlier = checked[index - 1].function
    if earlier.end > checked[index].entry() {
      fail BadTable { function: checked[index].function.name, flaw: :overlaps(earlier.name) }
    }
  }

  Tables { functions: checked }
}

// Returns the function that a position is in, or none for code without source lines.
pub fn Tables.code_at(self, position: Position) -> read Code? {
  after = @functions.partition_point(code => code.entry() <= position)
  if after > 0 and @functions[after - 1].has(position) { @functions[after - 1] } else { none }
}
