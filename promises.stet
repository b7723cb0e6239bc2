// The terms that the controller's claims are stated in. None of this is ever built.

part of stepper

// Tells whether the host was last told to do this.
spec fn Controller.has_ordered(self, next: Next) -> Bool {
  match next {
    :show(_) => @mode is :paused
    :resume_all_but(_) => @mode is :running
    :run_one(thread) => @mode == :running_one(thread)
  }
}

// Tells whether a stop could follow the last orders.
spec fn Controller.expects(self, stop: Stop) -> Bool {
  if @held.has(stop.thread) and stop.cause is :trap | :ran_one | :blocked | :caught { return false }

  (stop.cause is :exited or stop.stack.size > 0) and match @mode {
    :paused => false
    :running => stop.cause is :trap | :paused | :error | :caught | :exited
    :running_one(thread) if stop.thread != thread => stop.cause is :paused | :error
    :running_one(thread) => if stop.cause is :trap | :blocked | :paused | :error {
      @counted_at(thread) == stop.stack[0]
    }
  }
}

// What all orders promise, given the controller as it was before the call that made them.
spec fn Controller.stands_by(self, orders: Orders, before: Controller) -> Bool {
  orders.patches.turn(before.traps.planted, @traps.planted)
    and @has_ordered(orders.next)
    and match orders.next {
      // When a step ends or is canceled, exactly the user's own breakpoints remain.
      :show(_) => @stepping is none and @has_only_users_traps()

      // Other threads only run while all of the user's breakpoints are in place, and all of the
      // step's. The held ones are all named, in order.
      :resume_all_but(held) => held == @held.keys() and every position: Position {
        if @has_breakpoint(position) or @step_needs(position) { @traps.planted.has(position) }
      }

      // The only one that's ever missing is where the one thread that runs stands, already counted.
      :run_one(thread) => @counted_at(thread) is some(passed)
        and not @held.has(thread)
        and not @traps.planted.has(passed)
        and every position: Position {
          if (@has_breakpoint(position) or @step_needs(position)) and position != passed {
            @traps.planted.has(position)
          }
        }
    }
}

// Returns why a stop has to be shown, leaving aside any breakpoints that are due.
spec fn Controller.reason_for(self, stop: Stop) -> Reason? {
  if stop.cause is :paused { return :paused }
  if stop.cause is :error { return :error }
  if stop.cause is :exited and @following == stop.thread { return :thread_exited }

  stepping = try @stepping_at(stop)
  if stop.cause is :exited and stop.thread == stepping.thread { return :thread_exited }
  if not @reaches_end(stop) { return none }

  is_left = stepping.step.is_left(@tables, try stop.stack.first(), stop.stack.size)
  if stop.cause is :caught and is_left { :unwound } else { :step_finished }
}

spec fn Stop.ended_thread(self) -> Thread? {
  if @cause is :exited { @thread } else { none }
}
