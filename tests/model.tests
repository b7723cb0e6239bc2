// Says what the developer should be shown, from the commands that are given and the engine's
// threads. It finds where a step ends by reading ahead in everything that its thread will do. It
// knows each call by its id, and uses no tables, stack depths or code of the library.

import ../breakpoints { BreakpointId, HitRule }
import ../stepper { HeldHit, Notice, Reason, Stop, Thread }
import ../steps { StepKind }
import ../tables { Line, Place, Position }
import ./engine { Engine }
import ./programs { Instruction, Program, Snapshot }

pub data Watched { id: BreakpointId, line: Line, rule: HitRule, hits: u64 = 0, is_on: Bool = true }

// Returns the level at which an instruction hits a breakpoint, if it does.
fn Watched.level_at(self, instruction: Instruction) -> Size? {
  if @is_on { instruction.level_beginning(@line) } else { none }
}

// Tells whether a thread is at the start of a breakpoint's line, whether that's on or off.
fn Watched.is_under(self, engine: Engine, thread: Size) -> Bool {
  engine.instruction(thread).level_beginning(@line) is not none
}

// How far a thread has come at its instruction, once a step has ended there or a breakpoint has
// counted it. Each case has the last level whose breakpoints it has hit.
pub type Halt =
  // It's shown at that level.
  | stopped(Size)
  // It has since tried its instruction, and is shown in the innermost call.
  | tried(Size)

pub data Held { thread: Size, ids: List<BreakpointId> }

pub data Expected { thread: Size, ending: Ending? }

// How often the rarer things have happened, to show that the sessions do reach them.
pub data ModelTally {
  stops_without_running: Int = 0,
  unseen_hits_without_running: Int = 0,
  stepped_conditional_tail_calls: Int = 0,
  stepped_marked_instructions: Int = 0,
  breakpoints_set_at_steps_traps: Int = 0,
  tries_from_calling_lines: Int = 0,
  handlers_at_starts_of_calls: Int = 0,
  holds: Int = 0,
  holds_without_running: Int = 0,
  releases_by_removal: Int = 0,
  arrivals_while_off: Int = 0,
  switches_on_under_threads: Int = 0,
  holds_without_traps: Int = 0,
  held_hits_shown_while_off: Int = 0,
  // The threads that have reported a trap where they are, for `breakpoints_set_at_steps_traps`.
  threads_at_traps: Set<Size> = Set(),
}

pub data Model {
  breakpoints: List<Watched> = [],
  halts: Map<Size, Halt> = Map(),
  step: Expected? = none,
  followed: Size? = none,
  // Oldest first.
  held: List<Held> = [],
  tally: ModelTally = ModelTally {},
}

// What the developer can ask at any time.

pub fn Model.user_positions(self, engine: Engine) -> Set<Position> {
  var positions = Set<Position>()
  for instruction in engine.program.code {
    if @breakpoints.any(watched => watched.level_at(instruction) is not none) {
      positions.add(instruction.position)
    }
  }

  positions
}

pub fn Model.place(self, engine: Engine, thread: Size) -> Place? {
  shown = try engine.instruction(thread).levels.get(@level(engine, thread))
  Place { function: "f{shown.routine}", line: shown.line }
}

pub fn Model.is_held(self, thread: Size) -> Bool { @held.any(hit => hit.thread == thread) }

pub fn Model.held_hits(self, engine: Engine) -> List<HeldHit> {
  @held.map(hit => {
    place = @place(engine, hit.thread) else panic("a breakpoint is on a line")
    HeldHit { thread: u64(hit.thread), breakpoints: hit.ids, place }
  })
}

// The developer's commands. Those that let the program go on return any stop to show at once.

// `thread` is the one that the developer is looking at.
pub fn Model.set_breakpoint(edit self, engine: Engine, thread: Size, watched: Watched) {
  @breakpoints.push(watched)
  is_at_steps_trap = @tally.threads_at_traps.has(thread) and not @halts.has(thread)
  if is_at_steps_trap and @has_hit_to_come(engine, thread) {
    @tally.breakpoints_set_at_steps_traps += 1
  }
}

pub fn Model.remove_breakpoint(edit self, index: Size) {
  removed = @breakpoints.remove(index)
  @tally.releases_by_removal += @held.count(hit => hit.ids == [removed.id])
  @held.retain(hit => hit.ids != [removed.id])
  for edit hit in @held { hit.ids.retain(id => id != removed.id) }
}

pub fn Model.switch_breakpoint(edit self, engine: Engine, index: Size, is_on: Bool) {
  was = @breakpoints[index]
  if is_on and not was.is_on and engine.live_threads().any(thread => was.is_under(engine, thread)) {
    @tally.switches_on_under_threads += 1
  }

  @breakpoints[index].is_on = is_on
}

pub fn Model.resume(edit self, engine: Engine) -> Notice? {
  @held_notice(engine, none) else @go_on(engine)
}

pub fn Model.has_no_caller(self, engine: Engine, thread: Size, kind: StepKind) -> Bool {
  is_hopeless(engine.program, engine.now(thread), @level(engine, thread), kind)
}

pub fn Model.start_step(edit self, engine: Engine, thread: Size, kind: StepKind) -> Notice? {
  runner = engine.threads[thread]
  ending = step_ending(engine.program, runner.run, runner.index, @level(engine, thread), kind)
  @step = Expected { thread, ending }
  @held_notice(engine, thread) else @arrive(engine, thread) else @go_on(engine)
}

// What the engine does.

// A thread that's resumed with no trap under it is taken to have left, unless it's held.
pub fn Model.resume_threads(edit self, engine: Engine, planted: Set<Position>) {
  for thread in engine.live_threads() {
    if planted.has(engine.position(thread)) { continue }
    if @is_held(thread) { @tally.holds_without_traps += 1 } else { @halts.swap_remove(thread) }
  }
}

// Takes a thread that's about to run its instruction.
pub fn Model.run_instruction(edit self, engine: Engine, thread: Size) {
  // No step runs past its end, no hit is missed, and no held thread runs.
  expect @ending_here(engine, thread) is none
  expect not @has_hit_to_come(engine, thread)
  expect not @is_held(thread)

  if @step?.thread == thread {
    instruction = engine.instruction(thread)
    if instruction.action is :may_tail_call(_) { @tally.stepped_conditional_tail_calls += 1 }
    if instruction.marked_level() > 0 { @tally.stepped_marked_instructions += 1 }
  }

  @leave(thread)
}

// Returns what should be shown for a stop.
pub fn Model.take_stop(edit self, engine: Engine, stop: Stop) -> Notice? {
  thread = Int(stop.thread)
  if stop.cause is :trap { @tally.threads_at_traps.add(thread) }
  if stop.cause is :error | :blocked { @try_instruction(engine, thread) }
  match stop.cause {
    :trap | :caught => @arrive(engine, thread)
    :paused => @notice(engine, thread, :paused)
    :error => @notice(engine, thread, :error)
    :exited => @take_exit(engine, thread)
    :ran_one | :blocked => none
  }
}

fn Model.take_exit(edit self, engine: Engine, thread: Size) -> Notice? {
  @leave(thread)
  @held.retain(hit => hit.thread != thread)
  is_shown = @followed == thread or @step?.thread == thread
  if @followed == thread { @followed = none }
  if is_shown { @notice(engine, thread, :thread_exited) } else { none }
}

pub fn Model.take_stall(edit self, engine: Engine) -> Notice { @show_held(engine, 0) }

// Where threads stand, and the hits that they make there.

fn last_level(engine: Engine, thread: Size) -> Size {
  max(engine.instruction(thread).levels.size - 1, 0)
}

fn Model.level(self, engine: Engine, thread: Size) -> Size {
  if @halts.get(thread) is some(:stopped(level)) { level } else { last_level(engine, thread) }
}

// Returns the last level whose breakpoints a thread has hit at its instruction, or -1 if none.
fn Model.reached(self, thread: Size) -> Int {
  if @halts.get(thread) is some(:stopped(level) | :tried(level)) { level } else { -1 }
}

// Forgets how a thread stood at the instruction that it's leaving.
fn Model.leave(edit self, thread: Size) {
  @halts.swap_remove(thread)
  @tally.threads_at_traps.swap_remove(thread)
}

// Tells whether a breakpoint at a thread's instruction is in a call that it hasn't reached yet.
fn Model.has_hit_to_come(self, engine: Engine, thread: Size) -> Bool {
  @breakpoints.any(watched => {
    watched.level_at(engine.instruction(thread)) is some(level) and level > @reached(thread)
  })
}

// Takes a thread into the calls at its instruction one by one, as far as the level `last`. Stops in
// the first that has breakpoints which are due, and returns those.
fn Model.enter_calls(edit self, engine: Engine, thread: Size, last: Size) -> List<BreakpointId> {
  var due = List<BreakpointId>()
  instruction = copy engine.instruction(thread)
  for level in @reached(thread) + 1..=last {
    @halts[thread] = :stopped(level)
    for edit watched in @breakpoints {
      if watched.level_at(instruction) != level { continue }
      watched.hits += 1
      is_due = match watched.rule {
        :always => true
        :only(n) => watched.hits == n
        :from(n) => watched.hits >= n
        :multiples_of(n) => watched.hits % n == 0
      }

      if is_due { due.push(watched.id) }
    }

    if not due.is_empty() { break }
  }

  due
}

// Takes a thread as far as it gets without running its instruction, and returns what should be
// shown for that.
fn Model.arrive(edit self, engine: Engine, thread: Size) -> Notice? {
  if @breakpoints.any(watched => not watched.is_on and watched.is_under(engine, thread)) {
    @tally.arrivals_while_off += 1
  }

  ending = @ending_here(engine, thread)
  if ending is none and not @has_hit_to_come(engine, thread) { return none }

  due = @enter_calls(engine, thread, ending?.level else last_level(engine, thread))
  if ending is some(end) and @reached(thread) == end.level {
    is_unwound = end.is_in_caller and engine.now(thread).is_at_handler
    if not is_unwound { @step = none }
    if is_unwound and end.level > engine.instruction(thread).last_entered {
      @tally.handlers_at_starts_of_calls += 1
    }

    if due.is_empty() {
      return @notice(engine, thread, if is_unwound { :unwound } else { :step_finished })
    }
  }

  if due.is_empty() { return none }
  if @followed is none or @followed == thread { return @notice(engine, thread, :breakpoints(due)) }
  @held.push(Held { thread, ids: due })
  @tally.holds += 1
  none
}

// A thread that has tried its instruction has reached the innermost call there, unless it's held.
// But a step's trap can't make it miss a breakpoint that's later set there.
fn Model.try_instruction(edit self, engine: Engine, thread: Size) {
  if @is_held(thread) or not @halts.has(thread) { return }
  if @level(engine, thread) < last_level(engine, thread) { @tally.tries_from_calling_lines += 1 }
  is_at_breakpoint = @user_positions(engine).has(engine.position(thread))
  @halts[thread] =
    :tried(if is_at_breakpoint { last_level(engine, thread) } else { @reached(thread) })
}

// Lets the threads that are shown on a calling line go on, and returns the first stop to show.
fn Model.go_on(edit self, engine: Engine) -> Notice? {
  for thread in engine.live_threads() {
    if @is_held(thread) { continue }
    if not @halts.has(thread) or not @has_hit_to_come(engine, thread) { continue }
    if @arrive(engine, thread) is some(notice) {
      @tally.stops_without_running += 1
      return notice
    }

    if @is_held(thread) {
      @tally.holds_without_running += 1
    } else {
      @tally.unseen_hits_without_running += 1
    }
  }

  none
}

fn Model.notice(edit self, engine: Engine, thread: Size, reason: Reason) -> Notice {
  place = if reason is :thread_exited { none } else { @place(engine, thread) }
  Notice { thread: u64(thread), reason, place, step_cut_short: @step.take() is not none }
}

fn Model.show_held(edit self, engine: Engine, index: Size) -> Notice {
  hit = @held.remove(index)
  if @breakpoints.any(watched => not watched.is_on and hit.ids.has(watched.id)) {
    @tally.held_hits_shown_while_off += 1
  }

  @notice(engine, hit.thread, :breakpoints(hit.ids))
}

// Returns the held hit that a resume or a step should show before it does anything else.
fn Model.held_notice(edit self, engine: Engine, stepped: Size?) -> Notice? {
  if @followed is some(followed) {
    return @show_held(engine, try @held.find_where(hit => hit.thread == followed))
  }

  if @held.is_empty() { return none }
  @show_held(engine, @held.find_where(hit => hit.thread == stepped) else 0)
}

// Where steps end.

fn Model.ending_here(self, engine: Engine, thread: Size) -> Ending? {
  step = try @step
  ending = try step.ending
  if step.thread == thread and ending.index == engine.threads[thread].index { ending } else { none }
}

// `index` is in the thread's run, and `level` is the one to show.
pub data Ending { index: Size, level: Size, is_in_caller: Bool = false }

// Returns none if the thread exits first.
fn step_ending(
  program: Program,
  run: [Snapshot],
  from: Size,
  level: Size,
  kind: StepKind,
) -> Ending? {
  start = run[from]
  start_levels = program.code[start.top().at].levels
  is_at_statement = program.code[start.top().at].begins_from is not none
  if kind is :into and is_at_statement and level + 1 < start_levels.size {
    return Ending {
      index: from,
      level: max(level + 1, program.code[start.top().at].marked_level()),
    }
  }

  for index in from + 1..run.size {
    frame = run[index].top()
    instruction = program.code[frame.at]
    levels = instruction.levels
    if levels.is_empty() { continue }
    begins_statement = instruction.begins_from is not none

    if frame.id == start.top().id {
      for each_level in 1..=level {
        if levels.get(each_level)?.scope != start_levels[each_level].scope {
          return Ending { index, level: each_level - 1, is_in_caller: true }
        }
      }
    }

    // A marked call is taken for a real one.
    if frame.id == start.top().id and instruction.marked_level() <= level {
      if kind is :out or not begins_statement { continue }
      if levels[level].line != start_levels[level].line { return Ending { index, level } }
      if kind is :into and levels.size > level + 1 { return Ending { index, level: level + 1 } }
    } else if start.frames[..start.frames.size - 1].any(caller => caller.id == frame.id) {
      // It's still in each inlined call that led to the step's frame.
      was_in = program.code[frame.ran].levels
      kept =
        levels.find_last_where(each => was_in.any(earlier => earlier.scope == each.scope)) else 0
      return Ending { index, level: max(kept, instruction.last_entered), is_in_caller: true }
    } else if kind is :into and begins_statement {
      return Ending { index, level: instruction.marked_level() }
    }
  }

  none
}

// Tells whether a step is refused because only a caller with lines could end it, and there's none.
fn is_hopeless(program: Program, start: Snapshot, level: Size, kind: StepKind) -> Bool {
  with_lines =
    start.frames.count(frame => not program.code[program.entries[frame.routine]].levels.is_empty())
  has_lines = not program.code[start.top().at].levels.is_empty()
  match kind {
    :into => false
    :over => with_lines == 0
    :out => with_lines == 0 or (with_lines == 1 and has_lines and level == 0)
  }
}
