// Small tables that several files of tests share.

import ./tables { Function, InlinedCall, Line, Position, Row, Scope }

pub fn line(number: u32) -> Line { Line { file: 1, number } }

pub fn statement(start: Position, number: u32, scope: Scope = 0) -> Row {
  Row { start, line: line(number), scope }
}

// A row that doesn't begin a statement.
pub fn filler(start: Position, number: u32, scope: Scope = 0) -> Row {
  Row { start, line: line(number), begins_statement: false, scope }
}

fn marked_call(name: Str, number: u32) -> InlinedCall {
  InlinedCall { name, line: line(number), is_mid_statement: true }
}

pub fn without_row(function: Function, start: Position) -> Function {
  Function { ..function, rows: function.rows.filter(row => row.start != start) }
}

pub fn without_marks(function: Function) -> Function {
  inlined_calls =
    function.inlined_calls.map(call => InlinedCall { ..call, is_mid_statement: false })
  Function { ..function, inlined_calls }
}

// 1  fn forecast() {
// 2    compound(3)       Its call returns to 105.
// 3    sort(compound)    Its call returns to 115. `sort` has no lines, and is at 900 and up.
// 4  }
pub fn forecast() -> Function {
  rows = [statement(100, 2), statement(110, 3), statement(120, 4)]
  Function { name: "forecast", rows, end: 130 }
}

// 10  fn compound(years) {
// 11    if years == 0 { return 1 }
// 12    rest = compound(years - 1)    Its call returns to 225.
// 13    rest * 1.05
// 14  }
pub fn compound() -> Function {
  rows = [filler(200, 10), statement(210, 11), statement(220, 12), statement(230, 13)]
  Function { name: "compound", rows, end: 240 }
}

// 20  fn invoice() {                30  inline fn fee() {     40  inline fn round() {
// 21    base = 100                  31    cents = round()     41    floor(it + 0.5)
// 22    total = fee() + round()     32    cents + 1           42  }
// 23    total                       33  }
// 24  }
pub fn invoice() -> Function {
  Function {
    name: "invoice",
    rows: [
      statement(300, 21),
      statement(310, 41, 2),
      statement(320, 32, 1),
      statement(330, 41, 3),
      filler(340, 22),
      statement(350, 23),
    ],
    end: 360,
    inlined_calls: [
      InlinedCall { name: "fee", line: line(22) },
      InlinedCall { name: "round", line: line(31), caller: 1 },
      InlinedCall { name: "round", line: line(22) },
    ],
  }
}

// `forecast` is the outermost call. Its program has recursion, and inlined calls that are nested.
pub fn forecast_program() -> List<Function> { [forecast(), compound(), invoice()] }

// It calls any of the functions below from line 30, and that call returns to 205.
pub fn main_function() -> Function {
  Function { name: "main", rows: [statement(200, 30), statement(210, 31)], end: 220 }
}

pub fn called_from_main(function: Function) -> List<Function> { [main_function(), function] }

// Four plain lines.
fn price() -> Function {
  rows = [statement(100, 21), statement(110, 22), statement(120, 23), statement(130, 24)]
  Function { name: "price", rows, end: 140 }
}

// 1  fn payout() {           12  inline fn fee() {
// 2    balance = 1000        13    cents = balance / 100
// 3    charge = fee()        14    cents + 1
// 4    balance - charge      15  }
// 5  }
pub fn payout() -> Function {
  rows = [statement(300, 2), statement(310, 13, 1), statement(320, 14, 1), statement(330, 4)]
  inlined_calls: List<InlinedCall> = [InlinedCall { name: "fee", line: line(3) }]
  Function { name: "payout", rows, end: 340, inlined_calls }
}

// For many threads, each of which calls `price` or `payout` from `main`.
pub fn worker_program() -> List<Function> { [price(), main_function(), payout()] }

// 2  balance = 1000
// 3  charge = round(
// 4    fee(balance)
// 5  )
// 6  balance - charge
pub fn total() -> Function {
  Function {
    name: "total",
    rows: [
      statement(300, 2),
      statement(310, 3),
      statement(320, 13, 1),
      filler(330, 3),
      statement(340, 18, 2),
      statement(350, 6),
    ],
    end: 360,
    inlined_calls: [marked_call("fee", 4), marked_call("round", 3)],
  }
}

// Line 3 is `if late { fee() }`, whose branch is placed last and jumps back to 320.
pub fn settle() -> Function {
  Function {
    name: "settle",
    rows: [
      statement(300, 2),
      statement(310, 3),
      statement(320, 4),
      filler(330, 3),
      statement(340, 13, 1),
      filler(350, 3),
    ],
    end: 360,
    inlined_calls: [marked_call("fee", 3)],
  }
}

// Line 3 makes a marked call of `fee`, whose line 13 opens with an unmarked call of `round`.
pub fn bill() -> Function {
  Function {
    name: "bill",
    rows: [
      statement(300, 2),
      statement(310, 3),
      statement(320, 18, 2),
      statement(330, 14, 1),
      statement(340, 4),
    ],
    end: 350,
    inlined_calls: [
      marked_call("fee", 3),
      InlinedCall { name: "round", line: line(13), caller: 1 },
    ],
  }
}

// This is like `bill`, but line 3 opens with its call of `fee`, which isn't marked.
pub fn quote() -> Function {
  Function { ..without_marks(without_row(bill(), 310)), name: "quote" }
}

// Its prologue makes a marked call of `fee`, so its first statement is in that call.
pub fn open() -> Function {
  rows = [filler(300, 1), statement(310, 13, 1), statement(320, 2)]
  Function { name: "open", rows, end: 330, inlined_calls: [marked_call("fee", 1)] }
}

// `audit` has `fee` inlined on line 3. A thread enters it at 320, and 310 is its handler. `g` is a
// function for it to call.
pub fn audit_program() -> List<Function> {
  audit = Function {
    name: "audit",
    rows: [
      statement(300, 3),
      statement(310, 15, 1),
      statement(320, 13, 1),
      statement(330, 16, 1),
      statement(340, 4),
    ],
    end: 350,
    inlined_calls: [InlinedCall { name: "fee", line: line(3) }],
  }

  g = Function { name: "g", rows: [statement(100, 40)], end: 110 }
  [main_function(), audit, g]
}
