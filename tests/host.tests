// The host that every random test uses. It makes the patches, checks them, and follows the orders.

import ../stepper { Controller, Notice, Orders, Stop, Thread }
import ../tables { Function, Position }
import ../traps { Patches }

// What comes of letting threads run.
pub type Outcome =
  | stop(Stop)
  // Every thread that isn't held is waiting.
  | stall
  // No thread is left.
  | end

// The program under the host. Each test has its own.
pub trait Debuggee {
  run_one(edit self, thread: Thread, planted: Set<Position>) -> Stop
  run_all_but(edit self, held: [Thread], planted: Set<Position>) -> Outcome
}

pub data Host { controller: Controller, planted: Set<Position> = Set() }

pub fn Host.new(functions: List<Function>) -> Host {
  Host { controller: Controller.new(functions) }
}

// A trap is only planted where there's none, and only lifted where there was one.
pub fn Host.patch(edit self, patches: Patches) {
  for position in patches.plant { expect @planted.add(position) }
  for position in patches.lift {
    expect @planted.swap_remove(position) and not patches.plant.has(position)
  }
}

// Follows orders until a stop is shown. Returns none if the program ends first.
pub fn Host.obey<D: Debuggee>(edit self, take first: Orders, edit debuggee: D) -> Notice? {
  var orders = first
  loop {
    @patch(orders.patches)
    outcome: Outcome = match orders.next {
      :show(notice) => return notice
      :run_one(thread) => :stop(debuggee.run_one(thread, @planted))
      :resume_all_but(held) => debuggee.run_all_but(held, @planted)
    }

    orders = match outcome {
      :stop(stop) => @controller.report(stop)
      :stall => @controller.report_stall()
      :end => return none
    }
  }
}
