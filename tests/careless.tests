// A host that makes any calls at all, with any tables, may be refused. It mustn't cause a panic,
// which would close the controller and leave its traps in the program.

import random { Rng }
import ../breakpoints { BreakpointId }
import ../stepper { Cause, Controller, Stop }
import ../steps { StepKind }
import ../tables { Function, InlinedCall, Line, Position, Row }

const function_size = 6

fn any_line(edit rng: Rng) -> Line { Line { file: 0, number: u32(rng.below(3)) } }

// Its scopes are shuffled as no compiler would leave them.
fn any_function(entry: Position, edit rng: Rng) -> Function {
  inlined_calls = List.filled_by(rng.below(4), index => {
    InlinedCall {
      name: "g",
      line: any_line(edit rng),
      caller: rng.below(index + 1),
      is_mid_statement: rng.chance(0.3),
    }
  })

  rows = List.filled_by(function_size / 2, index => Row {
    start: entry + u64(2 * index),
    line: any_line(edit rng),
    begins_statement: rng.chance(0.7),
    scope: rng.below(inlined_calls.size + 1),
  })

  tail_calls = List.filled_by(rng.below(2), _ => entry + u64(rng.below(function_size)))
  Function { name: "f", rows, end: entry + function_size, inlined_calls, tail_calls }
}

// Positions are near both ends of their range.
fn any_position(edit rng: Rng) -> Position {
  offset = u64(rng.below(function_size + 2))
  if rng.chance(0.7) { offset } else { u64.max_value() - offset }
}

fn make_any_call(edit controller: Controller, edit rng: Rng) {
  thread = u64(rng.below(3))
  stack = List.filled_by(rng.below(4), _ => any_position(edit rng))
  match rng.below(18) {
    0 => _ = controller.set_breakpoint(any_line(edit rng), :multiples_of(2))
    1 => _ = controller.remove_breakpoint(BreakpointId(rng.below(6)))
    2 => _ = controller.resume()
    3 => _ = controller.place(thread, any_position(edit rng))
    4..=6 => _ = controller.step(thread, StepKind.all[rng.below(StepKind.all.size)], stack)
    7 => controller.follow(thread)
    8 => controller.unfollow()
    9 => _ = controller.held_hits()
    10 => _ = controller.report_stall()
    11 => _ = controller.switch_breakpoint(BreakpointId(rng.below(6)), rng.chance(0.5))
    12 => _ = controller.is_on(BreakpointId(rng.below(6)))
    else =>
      _ = controller.report(Stop { thread, cause: Cause.all[rng.below(Cause.all.size)], stack })
  }
}

test "no calls in any order cause a panic" (seed: u32) {
  var rng = random.new(seed)
  functions = [any_function(0, edit rng), any_function(u64.max_value() - function_size, edit rng)]
  var controller = Controller.new(functions)
  for _ in 0..3000 {
    make_any_call(edit controller, edit rng) catch _ {}
  }
}
