// Eight workers call `price` in a loop, and are scheduled at random.

import random { Rng }
import ../samples { line, worker_program }
import ../stepper { Controller, Notice, Orders, Stop, Thread }
import ../tables { Place, Position }

const workers = 8

// The stacks that each worker goes round, an instruction apart.
const round: List<List<Position>> = [
  [200],
  [100, 205],
  [110, 205],
  [120, 205],
  [130, 205],
  [205],
  [210],
]

data Pool {
  rng: Rng,
  controller: Controller,
  // How many instructions each worker has run.
  progress: List<Size> = List.filled(workers, 0),
  planted: Set<Position> = Set(),
}

fn Pool.stack(self, thread: Thread) -> List<Position> { round[@progress[Int(thread)] % round.size] }

fn Pool.run_all_but(edit self, held: [Thread]) -> Stop {
  loop {
    thread = Thread(@rng.below(workers))
    if held.has(thread) { continue }
    stack = @stack(thread)
    if @planted.has(stack[0]) { return Stop { thread, cause: :trap, stack } }
    @progress[Int(thread)] += 1
  }
}

fn Pool.run_one(edit self, thread: Thread) -> Stop {
  @progress[Int(thread)] += 1
  Stop { thread, cause: :ran_one, stack: @stack(thread) }
}

// Follows orders until a stop is shown.
fn Pool.obey(edit self, take first: Orders) -> Notice {
  var orders = first
  loop {
    @planted.extend(orders.patches.plant)
    for position in orders.patches.lift { @planted.swap_remove(position) }
    stop = match orders.next {
      :show(notice) => return notice
      :run_one(thread) => @run_one(thread)
      :resume_all_but(held) => @run_all_but(held)
    }

    orders = @controller.report(stop)
  }
}

test "three steps finish though eight workers share a breakpoint, and no hit is lost" (seed: u32) {
  var controller = Controller.new(worker_program())
  (id, patches) = controller.set_breakpoint(line(21), :always)
  var pool = Pool { rng: random.new(seed), controller, planted: Set.of(patches.plant) }
  first = pool.obey(pool.controller.resume())
  expect first.reason == :breakpoints([id])

  thread = first.thread
  pool.controller.follow(thread)
  for number in u32(22)..=24 {
    place = Place { function: "price", line: line(number) }
    expect pool.obey(pool.controller.step(thread, :over, pool.stack(thread)))
      == Notice { thread, reason: :step_finished, place, step_cut_short: false }
  }

  pool.controller.unfollow()
  var shown: u64 = 1
  while not pool.controller.held_hits().is_empty() {
    notice = pool.obey(pool.controller.resume())
    expect notice.reason == :breakpoints([id]) and pool.stack(notice.thread) == [100, 205]
    shown += 1
  }

  expect pool.controller.hits(id) == shown
}
