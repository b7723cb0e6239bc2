// Terms for the claims about the orders that a host is given.

part of stepper

// Tells whether the host was last told to do this.
spec fn Controller.has_ordered(self, next: Next) -> Bool {
  match next {
    :show(_) => @mode is :paused
    :resume_all_but(_) => @mode is :running
    :run_one(thread) => @mode == :running_one(thread)
  }
}

// What all orders promise, given the controller as it was before the call that made them.
spec fn Controller.stands_by(self, orders: Orders, before: Controller) -> Bool {
  orders.patches.turn(before.traps.planted, @traps.planted)
    and @has_ordered(orders.next)
    and match orders.next {
      // When a step ends or is canceled, exactly the user's own breakpoints remain.
      :show(_) => @stepping is none and @has_only_users_traps()

      // Other threads only run while all of the user's breakpoints are in place, and all of the
      // step's. The held ones are all named, in order.
      :resume_all_but(held) => held == @held.keys() and every position: Position {
        if @has_breakpoint(position) or @step_needs(position) { @traps.planted.has(position) }
      }

      // The only one that's ever missing is where the one thread that runs has already arrived.
      :run_one(thread) => @known_position(thread) is some(passed)
        and not @held.has(thread)
        and not @traps.planted.has(passed)
        and every position: Position {
          if (@has_breakpoint(position) or @step_needs(position)) and position != passed {
            @traps.planted.has(position)
          }
        }
    }
}
