// The terms that the controller's claims are stated in. None of this is ever built.

part of stepper

spec fn Controller.has_breakpoint(self, position: Position) -> Bool {
  any breakpoint in @breakpoints { breakpoint.sites.has(position) }
}

spec fn Controller.has_id(self, id: BreakpointId) -> Bool {
  any breakpoint in @breakpoints { breakpoint.id == id }
}

spec fn Controller.has_only_users_traps(self) -> Bool {
  every position: Position { @traps.planted.has(position) == @has_breakpoint(position) }
}

// What all orders promise, given the controller as it was before the call that made them.
spec fn Controller.stands_by(self, orders: Orders, before: Controller) -> Bool {
  orders.patches.turn(before.traps.planted, @traps.planted) and match orders.next {
    // When a step ends or is canceled, exactly the user's own breakpoints remain.
    :show(_) => @stepping is none and @has_only_users_traps()

    // Other threads only run while all of the user's breakpoints are in place.
    :resume_all => every position: Position {
      if @has_breakpoint(position) { @traps.planted.has(position) }
    }

    // The only one that's ever missing is where the one thread that runs was last seen.
    :run_one(thread) => @visits.get(thread) is some(visit) and every position: Position {
      if @has_breakpoint(position) { @traps.planted.has(position) == (position != visit.position) }
    }
  }
}

// Tells whether a step over or out is under way in a thread, and can't finish below `depth`.
spec fn Controller.steps_within(self, thread: Thread, depth: Int) -> Bool {
  @stepping is some(stepping)
    and stepping.thread == thread
    and stepping.step.kind is not :into
    and stepping.step.depth <= depth
}

spec fn Orders.finish_step(self) -> Bool {
  @next is :show(notice) and notice.reason is :step_finished
}
