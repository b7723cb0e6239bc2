// Terms for the claims about where threads stand.

part of stepper

// Returns where a thread last arrived, if it can't have moved since. It may have stopped there, or
// only be passing a step's trap. `places_thread` is what makes it so.
spec fn Controller.known_position(self, thread: Thread) -> Position? {
  @visits.get(thread)?.position
}

// Tells whether a step has ended where a thread stands, or a breakpoint has counted it there.
// `places_thread` is what makes it so.
spec fn Controller.has_stopped(self, thread: Thread) -> Bool {
  @visits.get(thread) is some(visit) and visit.standing is not :passing
}

// Returns the call that a thread has stopped in, if it's still shown there.
spec fn Controller.stopped_in(self, thread: Thread) -> Scope? {
  if @visits.get(thread)?.standing is some(:stopped(scope)) { scope } else { none }
}

// Returns where a stop brings its thread anew. A thread that reports the trap that has been holding
// it back hasn't arrived again, but one that comes to a handler has run to get there.
spec fn Controller.arrival(self, stop: Stop) -> Position? {
  is_new = stop.cause is :caught
    or (stop.cause is :trap and @known_position(stop.thread) != stop.stack.first())
  if is_new { stop.stack.first() } else { none }
}

// Returns where a thread is known to stand after its stop, from what the host has said alone.
spec fn Controller.known_position_after(self, stop: Stop) -> Position? {
  if @held.has(stop.thread) and stop.cause is not :exited { return @known_position(stop.thread) }

  position = stop.stack.first()
  match stop.cause {
    :trap | :caught => position
    :ran_one | :exited => none
    :blocked | :paused | :error => if @known_position(stop.thread) == position {
      position
    } else {
      none
    }
  }
}

// Tells whether a thread has stopped where it stands after its stop. Meeting a step's trap isn't
// stopping, unless that step ends there or a breakpoint counts the thread.
spec fn Controller.has_stopped_after(self, stop: Stop) -> Bool {
  position = @arrival(stop) else return @has_stopped(stop.thread)
  @has_breakpoint(position) or @reaches_end(stop)
}

// Tells whether just the right part of knowing where a thread stands is left, once these orders are
// given. When all threads resume, any that isn't held may move unless a planted trap holds it back.
// When a stop is shown, one that hasn't stopped is left to arrive anew.
spec fn Controller.still_knows(
  self,
  orders: Orders,
  thread: Thread,
  known: Position?,
  has_stopped: Bool,
) -> Bool {
  is_kept = known is some(position) and match orders.next {
    :resume_all_but(_) => @held.has(thread) or @traps.planted.has(position)
    :run_one(_) => true
    :show(_) => has_stopped
  }

  if is_kept {
    @known_position(thread) == known and @has_stopped(thread) == has_stopped
  } else {
    @known_position(thread) is none
  }
}

// Tells whether a call has left every thread where it was.
spec fn Controller.keeps_places(self, orders: Orders, before: Controller) -> Bool {
  every each: Thread {
    @still_knows(orders, each, before.known_position(each), before.has_stopped(each))
  }
}

// Tells whether a call has placed one thread at `position`, and left the others where they were.
spec fn Controller.places_thread(
  self,
  orders: Orders,
  before: Controller,
  thread: Thread,
  position: Position?,
  has_stopped: Bool,
) -> Bool {
  @still_knows(orders, thread, position, has_stopped) and every each: Thread {
    each == thread
      or @still_knows(orders, each, before.known_position(each), before.has_stopped(each))
  }
}

// Tells whether all is still known of the threads that have stopped, and nothing of any other.
spec fn Controller.keeps_only_stopped(self, before: Controller) -> Bool {
  every each: Thread {
    @visits.get(each) == if before.has_stopped(each) { before.visits.get(each) } else { none }
  }
}
