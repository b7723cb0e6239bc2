// The terms that the controller's claims are stated in. None of this is ever built.

part of stepper

spec fn Controller.step_needs(self, position: Position) -> Bool {
  @stepping is some(stepping) and stepping.step.needs(@tables, position)
}

// Returns where the host last said that a thread was, if its arrival there has been counted and it
// can't have moved since. `follows_threads` is what makes it so.
spec fn Controller.counted_at(self, thread: Thread) -> Position? { @visits.get(thread)?.position }

// Tells whether a step has ended where a thread stands, or a breakpoint has counted it there.
// `follows_threads` is what makes it so.
spec fn Controller.has_stopped(self, thread: Thread) -> Bool {
  @visits.get(thread) is some(visit) and visit.has_stopped
}

// Tells whether the host was last told to do this.
spec fn Controller.has_ordered(self, next: Next) -> Bool {
  match next {
    :show(_) => @mode is :paused
    :resume_all_but(_) => @mode is :running
    :run_one(thread) => @mode == :running_one(thread)
  }
}

// Tells whether a stop could follow the last orders.
spec fn Controller.expects(self, stop: Stop) -> Bool {
  if @held.has(stop.thread) and stop.cause is :trap | :ran_one | :blocked | :caught { return false }

  (stop.cause is :exited or stop.stack.size > 0) and match @mode {
    :paused => false
    :running => stop.cause is :trap | :paused | :error | :caught | :exited
    :running_one(thread) if stop.thread != thread => stop.cause is :paused | :error
    :running_one(thread) => if stop.cause is :trap | :blocked | :paused | :error {
      @counted_at(thread) == stop.stack[0]
    }
  }
}

// Returns where a thread stands counted after its stop, from what the host has said alone.
spec fn Controller.counted_after(self, stop: Stop) -> Position? {
  if @held.has(stop.thread) and stop.cause is not :exited { return @counted_at(stop.thread) }

  position = stop.stack.first()
  match stop.cause {
    :trap | :caught => position
    :ran_one | :exited => none
    :blocked | :paused | :error => if @counted_at(stop.thread) == position {
      position
    } else {
      none
    }
  }
}

// Tells whether a thread has stopped where it stands after its stop. Meeting a step's trap isn't
// stopping, unless that step ends there or a breakpoint counts the thread.
spec fn Controller.has_stopped_after(self, stop: Stop) -> Bool {
  position = @arrival(stop) else return @has_stopped(stop.thread)
  @has_breakpoint(position) or @reaches_end(stop)
}

// Tells whether just the right part of knowing where a thread stands is left, once these orders are
// given. When all threads resume, any that isn't held may move unless a planted trap holds it back.
// When a stop is shown, one that hasn't stopped is left to arrive anew.
spec fn Controller.still_knows(
  self,
  orders: Orders,
  thread: Thread,
  known: Position?,
  has_stopped: Bool,
) -> Bool {
  is_kept = known is some(position) and match orders.next {
    :resume_all_but(_) => @held.has(thread) or @traps.planted.has(position)
    :run_one(_) => true
    :show(_) => has_stopped
  }

  if is_kept {
    @counted_at(thread) == known and @has_stopped(thread) == has_stopped
  } else {
    @counted_at(thread) is none
  }
}

// Tells whether a call has left every thread where it was.
spec fn Controller.keeps_threads(self, orders: Orders, before: Controller) -> Bool {
  every each: Thread {
    @still_knows(orders, each, before.counted_at(each), before.has_stopped(each))
  }
}

// Tells whether a call has placed one thread at `position`, and left the others where they were.
spec fn Controller.follows_threads(
  self,
  orders: Orders,
  before: Controller,
  thread: Thread,
  position: Position?,
  has_stopped: Bool,
) -> Bool {
  @still_knows(orders, thread, position, has_stopped) and every each: Thread {
    each == thread or @still_knows(orders, each, before.counted_at(each), before.has_stopped(each))
  }
}

// Tells whether all is still known of the threads that have stopped, and nothing of any other.
spec fn Controller.keeps_only_stopped(self, before: Controller) -> Bool {
  every each: Thread {
    @visits.get(each) == if before.has_stopped(each) { before.visits.get(each) } else { none }
  }
}

// Returns where a stop brings its thread anew. A thread that reports the trap that has been holding
// it back hasn't arrived again, but one that comes to a handler has run to get there.
spec fn Controller.arrival(self, stop: Stop) -> Position? {
  is_new = stop.cause is :caught
    or (stop.cause is :trap and @counted_at(stop.thread) != stop.stack.first())
  if is_new { stop.stack.first() } else { none }
}

// Tells whether the only hits that came due are those that `reason` gives, which are all that are
// due in the call that the thread is shown in, and only the breakpoints' counts have changed.
spec fn Controller.gives_due_hits(
  self,
  thread: Thread,
  reason: Reason?,
  before: [Breakpoint],
) -> Bool {
  some(:breakpoints(ids)) = reason else return has_shown_due_hits(before, @breakpoints, none)
  visit = @visits.get(thread) else return false
  shown = Arrival { position: visit.position, first: visit.scope, last: visit.scope }
  has_shown_due_hits(before, @breakpoints, shown)
    and ids == due_ids(@breakpoints, shown)
    and not ids.is_empty()
}

// Tells whether orders show just the hits that came due in the call that made them.
spec fn Controller.shows_due_hits(self, orders: Orders, before: Controller) -> Bool {
  :show(notice) = orders.next else return has_shown_due_hits(before.breakpoints, @breakpoints, none)
  @gives_due_hits(notice.thread, notice.reason, before.breakpoints)
}

// Returns the way that a stop has brought its thread anew, up to the call that it's now shown in.
spec fn Controller.way_in(self, thread: Thread, arrival: Position?) -> Arrival? {
  position = try arrival
  Arrival { position, first: 0, last: @scope(thread, position) }
}

// Returns a breakpoint's count as it will be once every thread has hit it where it stands.
spec fn Controller.full_count(self, breakpoint: Breakpoint) -> Int {
  breakpoint.hits
    + @visits.values().count(visit => breakpoint.lies_ahead(visit.position, visit.counted_to))
}

// Tells whether the only hits are those that threads had yet to make, and none of those has been
// lost or made twice.
spec fn Controller.keeps_counts(self, before: Controller) -> Bool {
  @breakpoints.size == before.breakpoints.size and every index, was in before.breakpoints {
    @full_count(@breakpoints[index]) == before.full_count(was)
  }
}

// Tells whether a thread has stopped on a calling line, with a breakpoint still to hit in that
// call.
spec fn Controller.is_short_of(self, thread: Thread, breakpoint: Breakpoint) -> Bool {
  @visits.get(thread) is some(visit) and breakpoint.lies_ahead(visit.position, visit.counted_to)
}

spec fn Controller.has_caught_up(self, thread: Thread) -> Bool {
  every breakpoint in @breakpoints { not @is_short_of(thread, breakpoint) }
}

// Tells whether every thread that isn't held has hit all of the breakpoints where it stands.
spec fn Controller.is_ready_to_run(self) -> Bool {
  every thread: Thread { @held.has(thread) or @has_caught_up(thread) }
}

spec fn Controller.leaves_no_hit_behind(self) -> Bool { @mode is :paused or @is_ready_to_run() }

// What all orders promise, given the controller as it was before the call that made them.
spec fn Controller.stands_by(self, orders: Orders, before: Controller) -> Bool {
  orders.patches.turn(before.traps.planted, @traps.planted)
    and @has_ordered(orders.next)
    and match orders.next {
      // When a step ends or is canceled, exactly the user's own breakpoints remain.
      :show(_) => @stepping is none and @has_only_users_traps()

      // Other threads only run while all of the user's breakpoints are in place, and all of the
      // step's. The held ones are all named, in order.
      :resume_all_but(held) => held == @held.keys() and every position: Position {
        if @has_breakpoint(position) or @step_needs(position) { @traps.planted.has(position) }
      }

      // The only one that's ever missing is where the one thread that runs stands, already counted.
      :run_one(thread) => @counted_at(thread) is some(passed)
        and not @held.has(thread)
        and not @traps.planted.has(passed)
        and every position: Position {
          if (@has_breakpoint(position) or @step_needs(position)) and position != passed {
            @traps.planted.has(position)
          }
        }
    }
}

// Tells whether a step over or out is under way in a thread, and can't finish below `depth`.
spec fn Controller.steps_within(self, thread: Thread, depth: Int) -> Bool {
  @stepping is some(stepping)
    and stepping.thread == thread
    and stepping.step.kind is not :into
    and stepping.step.depth <= depth
}

// Tells whether a stop is shown as the place where a step came to its end, whatever reason is
// given.
spec fn Notice.ends_step(self) -> Bool {
  @reason is :step_finished | :unwound or not @step_cut_short
}

// Tells whether a stop shows that the frame that's being stepped has just made a listed tail call.
spec fn Controller.shows_tail_call(self, stop: Stop) -> Bool {
  @stepping is some(stepping)
    and stepping.thread == stop.thread
    and stop.cause is :ran_one | :caught
    and @counted_at(stop.thread) is some(from)
    and stepping.step.is_tail_called(@tables, from, stop.stack, stop.cause is :caught)
}

// Returns the step that a stop is judged by, which allows for any tail call that it shows.
spec fn Controller.stepping_at(self, stop: Stop) -> Stepping? {
  step = @after_tail_call(stop) else return @stepping
  Stepping { thread: stop.thread, step }
}

// Tells whether a stop brings the thread that's being stepped to where its step ends.
spec fn Controller.reaches_end(self, stop: Stop) -> Bool {
  @stepping_at(stop) is some(stepping)
    and stepping.thread == stop.thread
    and @arrival(stop) is some(position)
    and stepping.step.ends_at(@tables, position, stop.stack.size)
}

// Returns the call that a stop's step ends in, if it ends there.
spec fn Controller.ending_scope(self, stop: Stop) -> Scope? {
  if not @reaches_end(stop) { return none }
  match (try @stepping_at(stop)).step.progress(@tables, stop.stack) {
    :finish(scope) | :leave(scope) => scope
    :go_on | :replace(_) => none
  }
}

// Returns why a stop has to be shown, leaving aside any breakpoints that are due.
spec fn Controller.reason_for(self, stop: Stop) -> Reason? {
  if stop.cause is :paused { return :paused }
  if stop.cause is :error { return :error }
  if stop.cause is :exited and @following == stop.thread { return :thread_exited }

  stepping = try @stepping_at(stop)
  if stop.cause is :exited and stop.thread == stepping.thread { return :thread_exited }
  if not @reaches_end(stop) { return none }

  is_left = stepping.step.is_left(@tables, try stop.stack.first(), stop.stack.size)
  if stop.cause is :caught and is_left { :unwound } else { :step_finished }
}

// Tells whether any step has come through a stop that wasn't shown. Only its own thread changes it.
spec fn Controller.keeps_step(self, before: Controller, stop: Stop) -> Bool {
  was = before.stepping_at(stop) else return @stepping is none
  if stop.thread != was.thread or before.arrival(stop) is none { return @stepping == was }

  @stepping is some(now)
    and now.thread == was.thread
    and now.step.continues(was.step, @tables, stop.stack)
}

// Tells whether a step over or out that's shown as ended is somewhere that it may end.
spec fn Controller.may_end(self, stepping: Stepping, stop: Stop, notice: Notice) -> Bool {
  position = stop.stack.first() else return false
  visit = @visits.get(stop.thread) else return false
  step = stepping.step

  is_too_deep = stop.stack.size > step.depth
    or step.is_deeper(@tables, stop.stack.size, visit.scope)
    or step.overshoots_caller(@tables, position, stop.stack.size, visit.scope)
  must_leave = step.kind is :out or notice.reason is :unwound
  stop.thread == stepping.thread
    and not is_too_deep
    and if must_leave { step.is_left(@tables, position, stop.stack.size) }
}

spec fn ids_in(reason: Reason?) -> [BreakpointId] {
  if reason is some(:breakpoints(ids)) { ids } else { [] }
}

spec fn shown_ids(next: Next) -> [BreakpointId] {
  if next is :show(notice) { ids_in(notice.reason) } else { [] }
}

// Tells whether any breakpoints that a reason gives are just those that are due in a thread's call.
spec fn Controller.names_due_hits(self, thread: Thread, reason: Reason?) -> Bool {
  some(:breakpoints(ids)) = reason else return true
  visit = @visits.get(thread) else return false
  shown = Arrival { position: visit.position, first: visit.scope, last: visit.scope }
  ids == due_ids(@breakpoints, shown) and not ids.is_empty()
}

spec fn Stop.ended_thread(self) -> Thread? {
  if @cause is :exited { @thread } else { none }
}
