// A random developer debugs a random program, whose threads are scheduled at random. Three run from
// the start, and they may start two more, and wait for each other. The host checks every order, and
// compares each stop that's shown with what the model expects. In some sessions the developer also
// follows threads, so that others are held, and switches breakpoints off and on.

import random { Rng }
import ../breakpoints { BreakpointId, HitRule }
import ../stepper { Cause, Controller, HeldHit, Next, Notice, Orders, Reason, Stop }
import ../steps { StepKind }
import ../tables { Line, Place, Position }
import ../traps { Patches }
import ./model { Ending, is_hopeless, step_ending }
import ./programs { Instruction, Program, Snapshot, included_file, max_statements, random_program }

const run_length = 150

// More orders than this with no instruction run mean that the threads are being held up for good.
const max_idle_orders = 500

// A thread can't go on until this other one has run some more instructions, or has ended.
data Wait { thread: Size, instructions: Int }

data Runner {
  run: List<Snapshot>,
  index: Size = 0,
  wait: Wait? = none,
  // True if that wait has kept it from passing a trap.
  is_blocked: Bool = false,
}

fn Runner.has_ended(self) -> Bool { @index == @run.size }

// How far a thread has come at its instruction, once a step has ended there or a breakpoint has
// counted it. Each case has the last level whose breakpoints it has hit.
type Halt =
  // It's shown at that level.
  | stopped(Size)
  // It has since tried its instruction, and is shown in the innermost call.
  | tried(Size)

data Watched { id: BreakpointId, line: Line, rule: HitRule, hits: u64 = 0, is_on: Bool = true }

// Returns the level at which an instruction hits a breakpoint, if it does.
fn Watched.level_at(self, instruction: Instruction) -> Size? {
  if @is_on { instruction.level_beginning(@line) } else { none }
}

data Held { thread: Size, ids: List<BreakpointId> }

// What the host has to report next.
type Event = stop(Size, Cause) | stall

data Expected { thread: Size, ending: Ending? }

// How often the rarer things have happened, to show that the sessions do reach them.
data Tally {
  new_numbers: Int = 0,
  reused_numbers: Int = 0,
  waits_under_traps: Int = 0,
  overtaken_orders: Int = 0,
  stops_without_running: Int = 0,
  unseen_hits_without_running: Int = 0,
  stepped_conditional_tail_calls: Int = 0,
  stepped_marked_instructions: Int = 0,
  breakpoints_set_at_steps_traps: Int = 0,
  tries_from_calling_lines: Int = 0,
  handlers_at_starts_of_calls: Int = 0,
  holds: Int = 0,
  holds_without_running: Int = 0,
  held_exits: Int = 0,
  releases_by_removal: Int = 0,
  stalls: Int = 0,
  stalls_under_traps: Int = 0,
  arrivals_while_off: Int = 0,
  switches_on_under_threads: Int = 0,
  holds_without_traps: Int = 0,
  held_hits_shown_while_off: Int = 0,
  // The threads that have reported a trap where they are, for `breakpoints_set_at_steps_traps`.
  threads_at_traps: Set<Size> = Set(),
}

data Session {
  rng: Rng,
  program: Program,
  controller: Controller,
  // A thread's number is its index.
  threads: List<Runner>,
  threads_to_start: Int = 2,
  idle_orders: Int = 0,
  tally: Tally = Tally {},
  planted: Set<Position> = Set(),
  breakpoints: List<Watched> = [],
  halts: Map<Size, Halt> = Map(),
  step: Expected? = none,
  followed: Size? = none,
  // Oldest first.
  held: List<Held> = [],
  // A pause or an error that came with a thread's one instruction, and is the next stop to report.
  late_stop: (Size, Cause)? = none,
}

fn Session.live_threads(self) -> List<Size> {
  var live = List<Size>()
  for thread, runner in @threads {
    if not runner.has_ended() { live.push(thread) }
  }

  live
}

fn Session.is_held(self, thread: Size) -> Bool { @held.any(hit => hit.thread == thread) }

fn Session.now(self, thread: Size) -> read Snapshot { @threads[thread].run[@threads[thread].index] }

fn Session.position(self, thread: Size) -> Position { @instruction(thread).position }

fn Session.instruction(self, thread: Size) -> read Instruction {
  @program.code[@now(thread).top().at]
}

fn Session.last_level(self, thread: Size) -> Size { max(@instruction(thread).levels.size - 1, 0) }

fn Session.level(self, thread: Size) -> Size {
  if @halts.get(thread) is some(:stopped(level)) { level } else { @last_level(thread) }
}

// Returns the last level whose breakpoints a thread has hit at its instruction, or -1 if none.
fn Session.reached(self, thread: Size) -> Int {
  if @halts.get(thread) is some(:stopped(level) | :tried(level)) { level } else { -1 }
}

// Forgets how a thread stood at the instruction that it's leaving.
fn Session.leave(edit self, thread: Size) {
  @halts.swap_remove(thread)
  @tally.threads_at_traps.swap_remove(thread)
}

fn Session.user_positions(self) -> Set<Position> {
  var positions = Set<Position>()
  for instruction in @program.code {
    if @breakpoints.any(watched => watched.level_at(instruction) is not none) {
      positions.add(instruction.position)
    }
  }

  positions
}

fn Session.patch(edit self, patches: Patches) {
  for position in patches.plant { expect @planted.add(position) }
  for position in patches.lift {
    expect @planted.swap_remove(position) and not patches.plant.has(position)
  }
}

fn Session.place(self, thread: Size) -> Place? {
  shown = try @instruction(thread).levels.get(@level(thread))
  Place { function: "f{shown.routine}", line: shown.line }
}

fn Session.notice(edit self, thread: Size, reason: Reason) -> Notice {
  place = if reason is :thread_exited { none } else { @place(thread) }
  Notice { thread: u64(thread), reason, place, step_cut_short: @step.take() is not none }
}

// Tells whether a breakpoint at a thread's instruction is in a call that it hasn't reached yet.
fn Session.has_hit_to_come(self, thread: Size) -> Bool {
  @breakpoints.any(watched => {
    watched.level_at(@instruction(thread)) is some(level) and level > @reached(thread)
  })
}

// Tells whether a thread is at the start of a breakpoint's line, whether that's on or off.
fn Session.is_at(self, thread: Size, watched: Watched) -> Bool {
  @instruction(thread).level_beginning(watched.line) is not none
}

// Takes a thread into the calls at its instruction one by one, as far as the level `last`. Stops in
// the first that has breakpoints which are due, and returns those.
fn Session.enter_calls(edit self, thread: Size, last: Size) -> List<BreakpointId> {
  var due = List<BreakpointId>()
  instruction = copy @instruction(thread)
  for level in @reached(thread) + 1..=last {
    @halts[thread] = :stopped(level)
    for edit watched in @breakpoints {
      if watched.level_at(instruction) != level { continue }
      watched.hits += 1
      is_due = match watched.rule {
        :always => true
        :only(n) => watched.hits == n
        :from(n) => watched.hits >= n
        :multiples_of(n) => watched.hits % n == 0
      }

      if is_due { due.push(watched.id) }
    }

    if not due.is_empty() { break }
  }

  due
}

// Takes a thread as far as it gets without running its instruction, and returns what should be
// shown for that.
fn Session.arrive(edit self, thread: Size) -> Notice? {
  if @breakpoints.any(watched => not watched.is_on and @is_at(thread, watched)) {
    @tally.arrivals_while_off += 1
  }

  ending = @ending_here(thread)
  if ending is none and not @has_hit_to_come(thread) { return none }

  due = @enter_calls(thread, ending?.level else @last_level(thread))
  if ending is some(end) and @reached(thread) == end.level {
    is_unwound = end.is_in_caller and @now(thread).is_at_handler
    if not is_unwound { @step = none }
    if is_unwound and end.level > @instruction(thread).last_entered {
      @tally.handlers_at_starts_of_calls += 1
    }

    if due.is_empty() {
      return @notice(thread, if is_unwound { :unwound } else { :step_finished })
    }
  }

  if due.is_empty() { return none }
  if @followed is none or @followed == thread { return @notice(thread, :breakpoints(due)) }
  @held.push(Held { thread, ids: due })
  @tally.holds += 1
  none
}

// A thread that has tried its instruction has reached the innermost call there, unless it's held.
// But a step's trap can't make it miss a breakpoint that's later set there.
fn Session.try_instruction(edit self, thread: Size) {
  if @is_held(thread) or not @halts.has(thread) { return }
  if @level(thread) < @last_level(thread) { @tally.tries_from_calling_lines += 1 }
  is_at_breakpoint = @user_positions().has(@position(thread))
  @halts[thread] = :tried(if is_at_breakpoint { @last_level(thread) } else { @reached(thread) })
}

fn Session.show_held(edit self, index: Size) -> Notice {
  hit = @held.remove(index)
  if @breakpoints.any(watched => not watched.is_on and hit.ids.has(watched.id)) {
    @tally.held_hits_shown_while_off += 1
  }

  @notice(hit.thread, :breakpoints(hit.ids))
}

// Returns the held hit that a resume or a step should show before it does anything else.
fn Session.held_notice(edit self, stepped: Size?) -> Notice? {
  if @followed is some(followed) {
    return @show_held(try @held.find_where(hit => hit.thread == followed))
  }

  if @held.is_empty() { return none }
  @show_held(@held.find_where(hit => hit.thread == stepped) else 0)
}

// Lets the threads that are shown on a calling line go on, and returns the first stop to show.
fn Session.go_on(edit self) -> Notice? {
  for thread in @live_threads() {
    if @is_held(thread) { continue }
    if not @halts.has(thread) or not @has_hit_to_come(thread) { continue }
    if @arrive(thread) is some(notice) {
      @tally.stops_without_running += 1
      return notice
    }

    if @is_held(thread) {
      @tally.holds_without_running += 1
    } else {
      @tally.unseen_hits_without_running += 1
    }
  }

  none
}

fn Session.ending_here(self, thread: Size) -> Ending? {
  step = try @step
  ending = try step.ending
  if step.thread == thread and ending.index == @threads[thread].index { ending } else { none }
}

// Starts a thread with the lowest number that's free, which may be that of one that has ended.
fn Session.start_thread(edit self) {
  @threads_to_start -= 1
  runner = Runner { run: @program.random_run(run_length, edit @rng) }
  if @threads.find_where(each => each.has_ended()) is some(number) {
    @threads[number] = runner
    @tally.reused_numbers += 1
  } else {
    @threads.push(runner)
    @tally.new_numbers += 1
  }
}

// Only waiting for a thread that isn't waiting itself keeps the program free of deadlocks.
fn Session.begin_wait(edit self, thread: Size) {
  others = @live_threads().filter(other => other != thread and @threads[other].wait is none)
  other = @rng.choice(others) else return
  @threads[thread].wait = Wait { thread: other, instructions: 1 + @rng.below(20) }
}

fn Session.wake_waiters(edit self, thread: Size) {
  has_ended = @threads[thread].has_ended()
  for edit runner in @threads {
    edit wait = runner.wait else continue
    if wait.thread != thread { continue }
    wait.instructions -= 1
    if wait.instructions == 0 or has_ended { runner.wait = none }
  }
}

// Runs one instruction, and returns the stop that it causes, if any.
fn Session.execute(edit self, thread: Size) -> Cause? {
  // No step runs past its end, no hit is missed, and no held thread runs.
  expect @ending_here(thread) is none
  expect not @has_hit_to_come(thread)
  expect not @is_held(thread)

  if @threads_to_start > 0 and @rng.chance(0.02) { @start_thread() }

  if @step?.thread == thread and @instruction(thread).action is :may_tail_call(_) {
    @tally.stepped_conditional_tail_calls += 1
  }

  if @step?.thread == thread and @instruction(thread).marked_level() > 0 {
    @tally.stepped_marked_instructions += 1
  }

  @idle_orders = 0
  @threads[thread].index += 1
  @threads[thread].is_blocked = false
  @leave(thread)
  @wake_waiters(thread)
  if @threads[thread].has_ended() { return :exited }

  if @instruction(thread).action is :wait { @begin_wait(thread) }
  if @now(thread).is_at_handler { :caught } else { none }
}

fn Session.random_interruption(edit self) -> Cause? {
  match @rng.below(80) {
    0 => :paused
    1 => :error
    else => none
  }
}

// Tells whether a thread is waiting for another, and has no trap to report first.
fn Session.is_waiting(self, thread: Size) -> Bool {
  runner = @threads[thread]
  runner.wait is not none and (runner.is_blocked or not @planted.has(@position(thread)))
}

// Something outside the program ends a held thread.
fn Session.kill(edit self, thread: Size) {
  @threads[thread].index = @threads[thread].run.size
  @held.retain(hit => hit.thread != thread)
  @leave(thread)
  @wake_waiters(thread)
  @tally.held_exits += 1
}

// Returns none if the program ends.
fn Session.run_all_but(edit self, paused: [u64]) -> Event? {
  for thread in @live_threads() {
    if @planted.has(@position(thread)) { continue }
    if @is_held(thread) { @tally.holds_without_traps += 1 } else { @halts.swap_remove(thread) }
  }

  if @late_stop.take() is some((thread, cause)) { return :stop(thread, cause) }
  loop {
    live = @live_threads()
    thread = try @rng.choice(live)
    free = live.filter(each => not paused.has(u64(each)))
    if free.all(each => @is_waiting(each)) {
      @tally.stalls += 1
      if free.any(each => @threads[each].is_blocked) { @tally.stalls_under_traps += 1 }
      return :stall
    }

    if @random_interruption() is some(cause) { return :stop(thread, cause) }
    if paused.has(u64(thread)) {
      if not @rng.chance(0.003) { continue }
      @kill(thread)
      return :stop(thread, :exited)
    }

    if @planted.has(@position(thread)) { return :stop(thread, :trap) }
    if @threads[thread].wait is not none { continue }
    if @execute(thread) is some(cause) { return :stop(thread, cause) }
  }
}

fn Session.run_one(edit self, thread: Size) -> (Size, Cause) {
  if @late_stop.take() is some(stop) {
    @tally.overtaken_orders += 1
    return stop
  }

  if @random_interruption() is some(cause) { return (thread, cause) }
  if @threads[thread].wait is not none {
    @tally.waits_under_traps += 1
    @threads[thread].is_blocked = true
    return (thread, :blocked)
  }

  // It may also have to wait for something outside the program.
  if @rng.chance(0.1) { return (thread, :blocked) }
  if @execute(thread) is some(cause) { return (thread, cause) }
  if @random_interruption() is some(cause) { @late_stop = (thread, cause) }
  (thread, :ran_one)
}

// Follows orders until a stop is shown or the program ends.
fn Session.drive(edit self, take first: Orders, take first_notice: Notice?) {
  var orders = first, notice = first_notice
  loop {
    @patch(orders.patches)
    if notice is some(expected) {
      expect orders.next == :show(expected)
      expect @planted == @user_positions()
      return
    }

    @idle_orders += 1
    expect @idle_orders <= max_idle_orders

    missing = @user_positions().difference(@planted)
    event: Event = if orders.next is :run_one(alone) {
      expect not @is_held(Int(alone))
      expect missing.all(position => position == @position(Int(alone)))
      expect not @planted.has(@position(Int(alone)))
      (stopped, why) = @run_one(Int(alone))
      :stop(stopped, why)
    } else {
      paused = @held.map(hit => u64(hit.thread))
      expect orders.next == :resume_all_but(paused) and missing.is_empty()
      @run_all_but(paused) else return
    }

    :stop(thread, cause) = event else {
      orders = @controller.report_stall()
      notice = @show_held(0)
      continue
    }

    stack: List<Position> = if cause is :exited { [] } else { @program.stack(@now(thread)) }
    orders = @controller.report(Stop { thread: u64(thread), cause, stack })
    if cause is :trap { @tally.threads_at_traps.add(thread) }
    if cause is :error | :blocked { @try_instruction(thread) }
    notice = match cause {
      :trap | :caught => @arrive(thread)
      :paused => @notice(thread, :paused)
      :error => @notice(thread, :error)
      :exited if @followed == thread => {
        @followed = none
        @notice(thread, :thread_exited)
      }
      :exited if @step?.thread == thread => @notice(thread, :thread_exited)
      :exited | :ran_one | :blocked => none
    }
  }
}

fn Session.take_step(edit self, thread: Size, kind: StepKind) {
  stack = @program.stack(@now(thread))
  if @followed is some(followed) and followed != thread {
    expect @controller.step(u64(thread), kind, stack) fails :not_followed
    return
  }

  if is_hopeless(@program, @now(thread), @level(thread), kind) {
    expect @controller.step(u64(thread), kind, stack) fails :no_caller
    return
  }

  runner = @threads[thread]
  ending = step_ending(@program, runner.run, runner.index, @level(thread), kind)
  @step = Expected { thread, ending }
  orders = @controller.step(u64(thread), kind, stack)
  notice = @held_notice(thread) else @arrive(thread) else @go_on()
  @drive(orders, notice)
}

// Half of the lines are those of the calls where a thread stands, which may share a position.
fn Session.random_line(edit self, thread: Size) -> Line {
  levels = copy @instruction(thread).levels
  if @rng.chance(0.5) and @rng.choice(levels) is some(level) { return level.line }
  Line { file: u32(@rng.below(included_file + 1)), number: u32(1 + @rng.below(max_statements)) }
}

fn Session.set_breakpoint(edit self, thread: Size) {
  line = @random_line(thread)
  n = u64(1 + @rng.below(5))
  rule: HitRule = match @rng.below(4) {
    0 => :always
    1 => :only(n)
    2 => :from(n)
    else => :multiples_of(n)
  }

  if @program.code.all(instruction => instruction.level_beginning(line) is none) {
    expect @controller.set_breakpoint(line, rule) fails :no_statement(_)
    return
  }

  (id, patches) = @controller.set_breakpoint(line, rule)
  @breakpoints.push(Watched { id, line, rule })
  if @tally.threads_at_traps.has(thread) and not @halts.has(thread) and @has_hit_to_come(thread) {
    @tally.breakpoints_set_at_steps_traps += 1
  }

  @patch(patches)
}

fn Session.remove_breakpoint(edit self) {
  removed = @breakpoints.remove(@rng.below(@breakpoints.size))
  @tally.releases_by_removal += @held.count(hit => hit.ids == [removed.id])
  @held.retain(hit => hit.ids != [removed.id])
  for edit hit in @held { hit.ids.retain(id => id != removed.id) }

  patches = @controller.remove_breakpoint(removed.id)
  @patch(patches)
}

// Now and then it's switched to the state that it's already in.
fn Session.switch_breakpoint(edit self) {
  index = @rng.below(@breakpoints.size)
  was = @breakpoints[index]
  is_on = if @rng.chance(0.8) { not was.is_on } else { was.is_on }
  if is_on and not was.is_on and @live_threads().any(thread => @is_at(thread, was)) {
    @tally.switches_on_under_threads += 1
  }

  @breakpoints[index].is_on = is_on
  patches = @controller.switch_breakpoint(was.id, is_on)
  @patch(patches)
  expect @planted == @user_positions()
}

fn Session.change_following(edit self, thread: Size) {
  if @rng.chance(0.7) {
    @followed = thread
    @controller.follow(u64(thread))
  } else {
    @followed = none
    @controller.unfollow()
  }
}

fn Session.held_hits(self) -> List<HeldHit> {
  @held.map(hit => {
    place = @place(hit.thread) else panic("a breakpoint is on a line")
    HeldHit { thread: u64(hit.thread), breakpoints: hit.ids, place }
  })
}

fn Session.give_command(edit self, thread: Size) {
  match @rng.below(16) {
    0 | 1 => @set_breakpoint(thread)
    2 | 3 => if not @breakpoints.is_empty() { @remove_breakpoint() }
    4 => {
      orders = @controller.resume()
      notice = @held_notice(none) else @go_on()
      @drive(orders, notice)
    }
    5..=10 => @take_step(thread, :into)
    11..=13 => @take_step(thread, :over)
    else => @take_step(thread, :out)
  }
}

fn debug_to_the_end(seed: i128, may_follow: Bool, may_switch: Bool = false) -> Tally {
  var rng = random.new(seed)
  program = random_program(edit rng)
  threads = List.filled_by(3, _ => Runner { run: program.random_run(run_length, edit rng) })
  var session = Session { rng, controller: Controller.new(program.functions), program, threads }
  loop {
    live = session.live_threads()
    thread = session.rng.choice(live) else return session.tally
    expect session.planted == session.user_positions()

    if may_follow and session.rng.chance(0.1) { session.change_following(thread) }
    while may_switch and not session.breakpoints.is_empty() and session.rng.chance(0.3) {
      session.switch_breakpoint()
    }

    // Mostly staying with one thread makes long chains of steps.
    usual = session.followed else live[0]
    session.give_command(if session.rng.chance(0.7) { usual } else { thread })
    expect session.controller.followed() == session.followed.map(followed => u64(followed))
    expect session.controller.held_hits() == session.held_hits()
    for watched in session.breakpoints {
      expect session.controller.hits(watched.id) == watched.hits
      expect session.controller.is_on(watched.id) == watched.is_on
    }

    for each in session.live_threads() {
      expect session.controller.place(u64(each), session.position(each)) == session.place(each)
    }
  }
}

test "every order is safe, and every stop is the one that the model expects" (seed: u32) {
  _ = debug_to_the_end(seed, false)
}

test "the same holds while threads are followed and held" (seed: u32) {
  _ = debug_to_the_end(seed, true)
}

test "the same holds while breakpoints are switched off and on" (seed: u32, may_follow: Bool) {
  _ = debug_to_the_end(seed, may_follow, may_switch: true)
}

test "the same holds for a fixed set of sessions" {
  tallies = List.filled_by(2000, seed => debug_to_the_end(seed, false))
  expect tallies.sum(tally => tally.new_numbers) > 500
  expect tallies.sum(tally => tally.reused_numbers) > 500
  expect tallies.sum(tally => tally.waits_under_traps) > 500
  expect tallies.sum(tally => tally.overtaken_orders) > 20
  expect tallies.sum(tally => tally.stops_without_running) > 100
  expect tallies.sum(tally => tally.unseen_hits_without_running) > 100
  expect tallies.sum(tally => tally.stepped_conditional_tail_calls) > 5000
  expect tallies.sum(tally => tally.stepped_marked_instructions) > 5000
  expect tallies.sum(tally => tally.breakpoints_set_at_steps_traps) > 100
  expect tallies.sum(tally => tally.tries_from_calling_lines) > 100
  expect tallies.sum(tally => tally.handlers_at_starts_of_calls) > 100
}

test "the same holds for a fixed set of sessions that follow threads" {
  tallies = List.filled_by(2000, seed => debug_to_the_end(seed, true))
  expect tallies.sum(tally => tally.holds) > 5000
  expect tallies.sum(tally => tally.holds_without_running) > 100
  expect tallies.sum(tally => tally.held_exits) > 100
  expect tallies.sum(tally => tally.releases_by_removal) > 1000
  expect tallies.sum(tally => tally.stalls_under_traps) > 1000
  expect tallies.sum(tally => tally.stalls - tally.stalls_under_traps) > 500
}

test "the same holds for a fixed set of sessions that switch breakpoints" {
  tallies = List.filled_by(2000, seed => debug_to_the_end(seed, seed % 4 > 0, may_switch: true))
  expect tallies.sum(tally => tally.arrivals_while_off) > 5000
  expect tallies.sum(tally => tally.switches_on_under_threads) > 1000
  expect tallies.sum(tally => tally.holds_without_traps) > 1000
  expect tallies.sum(tally => tally.held_hits_shown_while_off) > 200
}
