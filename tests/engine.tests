// Runs a random program's threads, and schedules them at random. Three run from the start, and they
// may start two more, and wait for each other. It knows nothing of steps or breakpoints.

import random { Rng }
import ../stepper { Cause, Stop, Thread }
import ../tables { Position }
import ./host { Outcome }
import ./programs { Instruction, Program, Snapshot }

const run_length = 150

// A thread can't go on until this other one has run some more instructions, or has ended.
pub data Wait { thread: Size, instructions: Int }

pub data Runner {
  run: List<Snapshot>,
  index: Size = 0,
  wait: Wait? = none,
  // True if that wait has kept it from passing a trap.
  is_blocked: Bool = false,
}

fn Runner.has_ended(self) -> Bool { @index == @run.size }

// How often the rarer things have happened, to show that the sessions do reach them.
pub data EngineTally {
  new_numbers: Int = 0,
  reused_numbers: Int = 0,
  waits_under_traps: Int = 0,
  overtaken_orders: Int = 0,
  held_exits: Int = 0,
  stalls: Int = 0,
  stalls_under_traps: Int = 0,
}

pub data Engine {
  program: Program,
  // A thread's number is its index.
  threads: List<Runner>,
  threads_to_start: Int = 2,
  // A pause or an error that came with a thread's one instruction, and is the next stop to report.
  late_stop: Stop? = none,
  tally: EngineTally = EngineTally {},
}

pub fn Engine.new(take program: Program, edit rng: Rng) -> Engine {
  threads = List.filled_by(3, _ => Runner { run: program.random_run(run_length, edit rng) })
  Engine { program, threads }
}

pub fn Engine.live_threads(self) -> List<Size> {
  var live = List<Size>()
  for thread, runner in @threads {
    if not runner.has_ended() { live.push(thread) }
  }

  live
}

pub fn Engine.now(self, thread: Size) -> read Snapshot {
  @threads[thread].run[@threads[thread].index]
}

pub fn Engine.instruction(self, thread: Size) -> read Instruction {
  @program.code[@now(thread).top().at]
}

pub fn Engine.position(self, thread: Size) -> Position { @instruction(thread).position }

pub fn Engine.stack(self, thread: Size) -> List<Position> { @program.stack(@now(thread)) }

fn Engine.stop(self, thread: Size, cause: Cause) -> Stop {
  Stop { thread: Thread(thread), cause, stack: if cause is :exited { [] } else { @stack(thread) } }
}

// Runs the threads that aren't held until one stops, or none can run. `watch` is told of each
// thread that's about to run an instruction.
pub fn Engine.run_all_but(
  edit self,
  held: [Thread],
  planted: Set<Position>,
  edit rng: Rng,
  watch: fn(Engine, Size),
) -> Outcome {
  if @late_stop.take() is some(stop) { return :stop(stop) }
  loop {
    live = @live_threads()
    thread = rng.choice(live) else return :end
    free = live.filter(each => not held.has(Thread(each)))
    if free.all(each => @is_waiting(each, planted)) {
      @tally.stalls += 1
      if free.any(each => @threads[each].is_blocked) { @tally.stalls_under_traps += 1 }
      return :stall
    }

    if random_interruption(edit rng) is some(cause) { return :stop(@stop(thread, cause)) }
    if held.has(Thread(thread)) {
      if not rng.chance(0.003) { continue }
      @kill(thread)
      return :stop(@stop(thread, :exited))
    }

    if planted.has(@position(thread)) { return :stop(@stop(thread, :trap)) }
    if @threads[thread].wait is not none { continue }
    watch(self, thread)
    if @execute(thread, edit rng) is some(cause) { return :stop(@stop(thread, cause)) }
  }
}

// Tries to run one instruction of a thread, and tells `watch` if it's about to.
pub fn Engine.run_one(edit self, thread: Size, edit rng: Rng, watch: fn(Engine, Size)) -> Stop {
  if @late_stop.take() is some(stop) {
    @tally.overtaken_orders += 1
    return stop
  }

  if random_interruption(edit rng) is some(cause) { return @stop(thread, cause) }
  if @threads[thread].wait is not none {
    @tally.waits_under_traps += 1
    @threads[thread].is_blocked = true
    return @stop(thread, :blocked)
  }

  // It may also have to wait for something outside the program.
  if rng.chance(0.1) { return @stop(thread, :blocked) }
  watch(self, thread)
  if @execute(thread, edit rng) is some(cause) { return @stop(thread, cause) }
  if random_interruption(edit rng) is some(cause) { @late_stop = @stop(thread, cause) }
  @stop(thread, :ran_one)
}

// Runs one instruction, and returns the stop that it causes, if any.
fn Engine.execute(edit self, thread: Size, edit rng: Rng) -> Cause? {
  if @threads_to_start > 0 and rng.chance(0.02) { @start_thread(edit rng) }

  @threads[thread].index += 1
  @threads[thread].is_blocked = false
  @wake_waiters(thread)
  if @threads[thread].has_ended() { return :exited }

  if @instruction(thread).action is :wait { @begin_wait(thread, edit rng) }
  if @now(thread).is_at_handler { :caught } else { none }
}

fn random_interruption(edit rng: Rng) -> Cause? {
  match rng.below(80) {
    0 => :paused
    1 => :error
    else => none
  }
}

// Something outside the program ends a held thread.
fn Engine.kill(edit self, thread: Size) {
  @threads[thread].index = @threads[thread].run.size
  @wake_waiters(thread)
  @tally.held_exits += 1
}

// Starts a thread with the lowest number that's free, which may be that of one that has ended.
fn Engine.start_thread(edit self, edit rng: Rng) {
  @threads_to_start -= 1
  runner = Runner { run: @program.random_run(run_length, edit rng) }
  if @threads.find_where(each => each.has_ended()) is some(number) {
    @threads[number] = runner
    @tally.reused_numbers += 1
  } else {
    @threads.push(runner)
    @tally.new_numbers += 1
  }
}

// Only waiting for a thread that isn't waiting itself keeps the program free of deadlocks.
fn Engine.begin_wait(edit self, thread: Size, edit rng: Rng) {
  others = @live_threads().filter(other => other != thread and @threads[other].wait is none)
  other = rng.choice(others) else return
  @threads[thread].wait = Wait { thread: other, instructions: 1 + rng.below(20) }
}

fn Engine.wake_waiters(edit self, thread: Size) {
  has_ended = @threads[thread].has_ended()
  for edit runner in @threads {
    edit wait = runner.wait else continue
    if wait.thread != thread { continue }
    wait.instructions -= 1
    if wait.instructions == 0 or has_ended { runner.wait = none }
  }
}

// Tells whether a thread is waiting for another, and has no trap to report first.
fn Engine.is_waiting(self, thread: Size, planted: Set<Position>) -> Bool {
  runner = @threads[thread]
  runner.wait is not none and (runner.is_blocked or not planted.has(@position(thread)))
}
