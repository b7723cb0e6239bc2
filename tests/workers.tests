// Eight workers call `price` in a loop, and are scheduled at random.

import random { Rng }
import ../samples { line, worker_program }
import ../stepper { Notice, Stop, Thread }
import ../tables { Place, Position }
import ./host { Debuggee, Host, Outcome }

const workers = 8

// The stacks that each worker goes round, an instruction apart.
const round: List<List<Position>> = [
  [200],
  [100, 205],
  [110, 205],
  [120, 205],
  [130, 205],
  [205],
  [210],
]

data Pool {
  rng: Rng,
  // How many instructions each worker has run.
  progress: List<Size> = List.filled(workers, 0),
}

fn Pool.stack(self, thread: Thread) -> List<Position> { round[@progress[Int(thread)] % round.size] }

Pool is Debuggee {
  fn run_one(edit self, thread: Thread, _planted: Set<Position>) -> Stop {
    @progress[Int(thread)] += 1
    Stop { thread, cause: :ran_one, stack: @stack(thread) }
  }

  fn run_all_but(edit self, held: [Thread], planted: Set<Position>) -> Outcome {
    loop {
      thread = Thread(@rng.below(workers))
      if held.has(thread) { continue }
      stack = @stack(thread)
      if planted.has(stack[0]) { return :stop(Stop { thread, cause: :trap, stack }) }
      @progress[Int(thread)] += 1
    }
  }
}

test "three steps finish though eight workers share a breakpoint, and no hit is lost" (seed: u32) {
  var host = Host.new(worker_program()), pool = Pool { rng: random.new(seed) }
  (id, patches) = host.controller.set_breakpoint(line(21), :always)
  host.patch(patches)
  first = try host.obey(host.controller.resume(), edit pool)
  expect first.reason == :breakpoints([id])

  thread = first.thread
  host.controller.follow(thread)
  for number in u32(22)..=24 {
    place = Place { function: "price", line: line(number) }
    orders = host.controller.step(thread, :over, pool.stack(thread))
    expect host.obey(orders, edit pool)
      == Notice { thread, reason: :step_finished, place, step_cut_short: false }
  }

  host.controller.unfollow()
  var shown: u64 = 1
  while not host.controller.held_hits().is_empty() {
    notice = try host.obey(host.controller.resume(), edit pool)
    expect notice.reason == :breakpoints([id]) and pool.stack(notice.thread) == [100, 205]
    shown += 1
  }

  expect host.controller.hits(id) == shown
}
