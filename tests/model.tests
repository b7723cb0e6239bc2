// Says where a step should end, by reading ahead in everything that its thread will do. It knows
// each call by its id, and uses no tables, traps or stack depths.

import ../steps { StepKind }
import ./programs { Program, Snapshot }

// `index` is in the thread's run, and `level` is the one to show.
pub data Ending { index: Size, level: Size, is_in_caller: Bool = false }

// Returns none if the thread exits first.
pub fn step_ending(
  program: Program,
  run: [Snapshot],
  from: Size,
  level: Size,
  kind: StepKind,
) -> Ending? {
  start = run[from]
  start_levels = program.code[start.top().at].levels
  is_at_statement = program.code[start.top().at].begins_from is not none
  if kind is :into and is_at_statement and level + 1 < start_levels.size {
    return Ending {
      index: from,
      level: max(level + 1, program.code[start.top().at].marked_level()),
    }
  }

  for index in from + 1..run.size {
    frame = run[index].top()
    instruction = program.code[frame.at]
    levels = instruction.levels
    if levels.is_empty() { continue }
    begins_statement = instruction.begins_from is not none

    if frame.id == start.top().id {
      for each_level in 1..=level {
        if levels.get(each_level)?.scope != start_levels[each_level].scope {
          return Ending { index, level: each_level - 1, is_in_caller: true }
        }
      }
    }

    // A marked call is taken for a real one.
    if frame.id == start.top().id and instruction.marked_level() <= level {
      if kind is :out or not begins_statement { continue }
      if levels[level].line != start_levels[level].line { return Ending { index, level } }
      if kind is :into and levels.size > level + 1 { return Ending { index, level: level + 1 } }
    } else if start.frames[..start.frames.size - 1].any(caller => caller.id == frame.id) {
      // It's still in each inlined call that led to the step's frame.
      was_in = program.code[frame.ran].levels
      kept =
        levels.find_last_where(each => was_in.any(earlier => earlier.scope == each.scope)) else 0
      return Ending { index, level: max(kept, instruction.last_entered), is_in_caller: true }
    } else if kind is :into and begins_statement {
      return Ending { index, level: instruction.marked_level() }
    }
  }

  none
}

// Tells whether a step is refused because only a caller with lines could end it, and there's none.
pub fn is_hopeless(program: Program, start: Snapshot, level: Size, kind: StepKind) -> Bool {
  with_lines =
    start.frames.count(frame => not program.code[program.entries[frame.routine]].levels.is_empty())
  has_lines = not program.code[start.top().at].levels.is_empty()
  match kind {
    :into => false
    :over => with_lines == 0
    :out => with_lines == 0 or (with_lines == 1 and has_lines and level == 0)
  }
}
