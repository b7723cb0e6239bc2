// The terms that the controller's claims are stated in. None of this is ever built.

part of stepper

spec fn Controller.step_needs(self, position: Position) -> Bool {
  @stepping is some(stepping) and stepping.step.needs(@tables, position)
}

// Tells whether the host was last told to do this.
spec fn Controller.has_ordered(self, next: Next) -> Bool {
  match next {
    :show(_) => @mode is :paused
    :resume_all_but(_) => @mode is :running
    :run_one(thread) => @mode == :running_one(thread)
  }
}

// Tells whether a stop could follow the last orders.
spec fn Controller.expects(self, stop: Stop) -> Bool {
  if @held.has(stop.thread) and stop.cause is :trap | :ran_one | :blocked | :caught { return false }

  (stop.cause is :exited or stop.stack.size > 0) and match @mode {
    :paused => false
    :running => stop.cause is :trap | :paused | :error | :caught | :exited
    :running_one(thread) if stop.thread != thread => stop.cause is :paused | :error
    :running_one(thread) => if stop.cause is :trap | :blocked | :paused | :error {
      @counted_at(thread) == stop.stack[0]
    }
  }
}

// What all orders promise, given the controller as it was before the call that made them.
spec fn Controller.stands_by(self, orders: Orders, before: Controller) -> Bool {
  orders.patches.turn(before.traps.planted, @traps.planted)
    and @has_ordered(orders.next)
    and match orders.next {
      // When a step ends or is canceled, exactly the user's own breakpoints remain.
      :show(_) => @stepping is none and @has_only_users_traps()

      // Other threads only run while all of the user's breakpoints are in place, and all of the
      // step's. The held ones are all named, in order.
      :resume_all_but(held) => held == @held.keys() and every position: Position {
        if @has_breakpoint(position) or @step_needs(position) { @traps.planted.has(position) }
      }

      // The only one that's ever missing is where the one thread that runs stands, already counted.
      :run_one(thread) => @counted_at(thread) is some(passed)
        and not @held.has(thread)
        and not @traps.planted.has(passed)
        and every position: Position {
          if (@has_breakpoint(position) or @step_needs(position)) and position != passed {
            @traps.planted.has(position)
          }
        }
    }
}

// Tells whether a step over or out is under way in a thread, and can't finish below `depth`.
spec fn Controller.steps_within(self, thread: Thread, depth: Int) -> Bool {
  @stepping is some(stepping)
    and stepping.thread == thread
    and stepping.step.kind is not :into
    and stepping.step.depth <= depth
}

// Tells whether a stop is shown as the place where a step came to its end, whatever reason is
// given.
spec fn Notice.ends_step(self) -> Bool {
  @reason is :step_finished | :unwound or not @step_cut_short
}

// Tells whether a stop shows that the frame that's being stepped has just made a listed tail call.
spec fn Controller.shows_tail_call(self, stop: Stop) -> Bool {
  @stepping is some(stepping)
    and stepping.thread == stop.thread
    and stop.cause is :ran_one | :caught
    and @counted_at(stop.thread) is some(from)
    and stepping.step.is_tail_called(@tables, from, stop.stack, stop.cause is :caught)
}

// Returns the step that a stop is judged by, which allows for any tail call that it shows.
spec fn Controller.stepping_at(self, stop: Stop) -> Stepping? {
  step = @after_tail_call(stop) else return @stepping
  Stepping { thread: stop.thread, step }
}

// Tells whether a stop brings the thread that's being stepped to where its step ends.
spec fn Controller.reaches_end(self, stop: Stop) -> Bool {
  @stepping_at(stop) is some(stepping)
    and stepping.thread == stop.thread
    and @arrival(stop) is some(position)
    and stepping.step.ends_at(@tables, position, stop.stack.size)
}

// Returns the call that a stop's step ends in, if it ends there.
spec fn Controller.ending_scope(self, stop: Stop) -> Scope? {
  if not @reaches_end(stop) { return none }
  match (try @stepping_at(stop)).step.progress(@tables, stop.stack) {
    :finish(scope) | :leave(scope) => scope
    :go_on | :replace(_) => none
  }
}

// Returns why a stop has to be shown, leaving aside any breakpoints that are due.
spec fn Controller.reason_for(self, stop: Stop) -> Reason? {
  if stop.cause is :paused { return :paused }
  if stop.cause is :error { return :error }
  if stop.cause is :exited and @following == stop.thread { return :thread_exited }

  stepping = try @stepping_at(stop)
  if stop.cause is :exited and stop.thread == stepping.thread { return :thread_exited }
  if not @reaches_end(stop) { return none }

  is_left = stepping.step.is_left(@tables, try stop.stack.first(), stop.stack.size)
  if stop.cause is :caught and is_left { :unwound } else { :step_finished }
}

// Tells whether any step has come through a stop that wasn't shown. Only its own thread changes it.
spec fn Controller.keeps_step(self, before: Controller, stop: Stop) -> Bool {
  was = before.stepping_at(stop) else return @stepping is none
  if stop.thread != was.thread or before.arrival(stop) is none { return @stepping == was }

  @stepping is some(now)
    and now.thread == was.thread
    and now.step.continues(was.step, @tables, stop.stack)
}

// Tells whether a step over or out that's shown as ended is somewhere that it may end.
spec fn Controller.may_end(self, stepping: Stepping, stop: Stop, notice: Notice) -> Bool {
  position = stop.stack.first() else return false
  visit = @visits.get(stop.thread) else return false
  step = stepping.step

  is_too_deep = stop.stack.size > step.depth
    or step.is_deeper(@tables, stop.stack.size, visit.scope)
    or step.overshoots_caller(@tables, position, stop.stack.size, visit.scope)
  must_leave = step.kind is :out or notice.reason is :unwound
  stop.thread == stepping.thread
    and not is_too_deep
    and if must_leave { step.is_left(@tables, position, stop.stack.size) }
}

spec fn Stop.ended_thread(self) -> Thread? {
  if @cause is :exited { @thread } else { none }
}
