import ./samples { compound, filler, forecast, invoice, line, statement }

fn line_at(tables: Tables, position: Position) -> u32? {
  code = try tables.code_at(position)
  code.row_at(position).line.number
}

test "a position has the line of the row that covers it, whatever the functions' order" {
  tables = Tables.new([compound(), forecast()])
  expect line_at(tables, 100) == 2 and line_at(tables, 109) == 2 and line_at(tables, 110) == 3
  expect line_at(tables, 129) == 4 and line_at(tables, 200) == 10
  expect line_at(tables, each(0, 99, 130, 199, 240, u64.max_value())) is none
  expect line_at(Tables.new([]), 100) is none
}

fn flaw_of(rows: List<Row>, inlined_calls: List<InlinedCall> = []) -> Flaw? {
  _ = Tables.new([Function { name: "f", rows, end: 10, inlined_calls }]) catch e { return e.flaw }
  none
}

test "a table that makes no sense is refused" {
  expect flaw_of([statement(9, 1)]) is none
  expect flaw_of([]) == :no_rows
  expect flaw_of([statement(10, 1)]) == :rows_out_of_order
  expect flaw_of([statement(5, 1), statement(each(4, 5), 2)]) == :rows_out_of_order
  expect flaw_of([statement(5, 1, 1)]) == :unknown_scope

  calls_itself = InlinedCall { name: "g", line: line(1), caller: 1 }
  expect flaw_of([statement(5, 1)], [calls_itself]) == :caller_after_call
}

test "functions may touch, but not overlap" {
  _ = Tables.new([compound(), Function { ..forecast(), end: 200 }])
  expect Tables.new([compound(), Function { ..forecast(), end: 201 }]) fails BadTable {
    function: "compound",
    flaw: :overlaps("forecast"),
  }
}

test "one position has a place in each scope around it" {
  code = Code.new(invoice())
  expect code.place(315, 2) == Place { function: "round", line: line(41) }
  expect code.place(315, 1) == Place { function: "fee", line: line(31) }
  expect code.place(315, 0) == Place { function: "invoice", line: line(22) }
}

test "a step that comes back to where inlined calls begin is still outside them" {
  code = Code.new(invoice())
  expect code.scope_on_coming_back(310) == 0 and code.scope_on_coming_back(330) == 0
  expect code.scope_on_coming_back(315) == 2 and code.scope_on_coming_back(320) == 1
}

fn statements(number: u32) -> List<(Position, Scope)> {
  Tables.new([compound(), invoice()]).statements_on(line(number)).into_list()
}

test "a line's statements are found in every inlined copy" {
  expect statements(21) == [(300, 0)]
  expect statements(41) == [(310, 2), (330, 3)]
  expect statements(each(10, 24)) == []
}

test "a statement that opens with inlined calls begins once, at the first of them" {
  expect statements(22) == [(310, 0)]
  expect statements(31) == [(310, 1)]
}

test "an inlined call with a prologue begins at its first statement" {
  rows: List<Row> = [statement(10, 1), filler(20, 8, 1), statement(30, 9, 1), statement(40, 3)]
  inlined_calls: List<InlinedCall> = [InlinedCall { name: "g", line: line(2) }]
  tables = Tables.new([Function { name: "f", rows, end: 50, inlined_calls }])
  expect tables.statements_on(line(2)).into_list() == [(30, 0)]
  expect tables.functions[0].scope_on_coming_back(each(20, 30)) == 0
}

test "a tail call has to be in its function" {
  expect Tables.new([Function { ..compound(), tail_calls: [each(199, 240)] }]) fails BadTable {
    function: "compound",
    flaw: :stray_tail_call,
  }
}
