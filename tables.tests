import ./samples { compound, line, main_function, statement }

fn line_at(tables: Tables, position: Position) -> u32? {
  code = try tables.code_at(position)
  code.row_at(position).line.number
}

test "a position has the line of the row that covers it, whatever the functions' order" {
  tables = Tables.new([compound(), main_function()])
  expect line_at(tables, 100) == 2 and line_at(tables, 109) == 2 and line_at(tables, 110) == 3
  expect line_at(tables, 129) == 4 and line_at(tables, 200) == 10
  expect line_at(tables, each(0, 99, 130, 199, 240, u64.max_value())) is none
  expect line_at(Tables.new([]), 100) is none
}

fn flaw_of(rows: List<Row>, inlined_calls: List<InlinedCall> = []) -> Flaw? {
  _ = Tables.new([Function { name: "f", rows, end: 10, inlined_calls }]) catch e { return e.flaw }
  none
}

test "a table that makes no sense is refused" {
  expect flaw_of([statement(9, 1)]) is none
  expect flaw_of([]) == :no_rows
  expect flaw_of([statement(10, 1)]) == :rows_out_of_order
  expect flaw_of([statement(5, 1), statement(each(4, 5), 2)]) == :rows_out_of_order
  expect flaw_of([statement(5, 1, 1)]) == :unknown_scope

  calls_itself = InlinedCall { name: "g", line: line(1), caller: 1 }
  expect flaw_of([statement(5, 1)], [calls_itself]) == :caller_after_call
}

test "functions may touch, but not overlap" {
  _ = Tables.new([compound(), Function { ..main_function(), end: 200 }])
  expect Tables.new([compound(), Function { ..main_function(), end: 201 }]) fails BadTable {
    function: "compound",
    flaw: :overlaps("main"),
  }
}
