// Stands between the host and the engine. It checks that each order to run is safe, and tells the
// model what the engine does.

import random { Rng }
import ../stepper { Notice, Stop, Thread }
import ../tables { Position }
import ./engine { Engine }
import ./host { Debuggee, Outcome }
import ./model { Model }

// More orders than this with no instruction run mean that the threads are being held up for good.
const max_idle_orders = 500

pub data Referee {
  rng: Rng,
  engine: Engine,
  model: Model = Model {},
  // The stop that the next order has to show. With none, it has to run something.
  expected: Notice? = none,
  idle_orders: Int = 0,
}

// Checks that something should run, and returns the user's breakpoints that aren't planted.
fn Referee.take_order(edit self, planted: Set<Position>) -> Set<Position> {
  expect @expected is none
  @idle_orders += 1
  expect @idle_orders <= max_idle_orders
  @model.user_positions(@engine).difference(planted)
}

pub Referee is Debuggee {
  fn run_one(edit self, thread: Thread, planted: Set<Position>) -> Stop {
    alone = Int(thread)
    missing = @take_order(planted)
    expect not @model.is_held(alone)
    expect missing.all(position => position == @engine.position(alone))
    expect not planted.has(@engine.position(alone))

    stop = @engine.run_one(alone, edit @rng, (engine, each) => {
      @idle_orders = 0
      @model.run_instruction(engine, each)
    })

    @expected = @model.take_stop(@engine, stop)
    stop
  }

  fn run_all_but(edit self, held: [Thread], planted: Set<Position>) -> Outcome {
    missing = @take_order(planted)
    expect held == @model.held.map(hit => Thread(hit.thread)) and missing.is_empty()

    @model.resume_threads(@engine, planted)
    outcome = @engine.run_all_but(held, planted, edit @rng, (engine, each) => {
      @idle_orders = 0
      @model.run_instruction(engine, each)
    })

    @expected = match outcome {
      :stop(stop) => @model.take_stop(@engine, stop)
      :stall => @model.take_stall(@engine)
      :end => none
    }

    outcome
  }
}
