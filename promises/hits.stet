// Terms for the claims that each hit is counted once, and is shown if it's due.

part of stepper

// Returns the way that a stop has brought its thread anew, up to the call that it's now shown in.
spec fn Controller.way_in(self, thread: Thread, arrival: Position?) -> Arrival? {
  position = try arrival
  Arrival { position, first: 0, last: @scope(thread, position) }
}

// Tells whether a thread has stopped on a calling line, with a breakpoint still to hit in that
// call.
spec fn Visit.is_short_of(self, breakpoint: Breakpoint) -> Bool {
  @standing is :stopped(reached) | :tried(reached) and breakpoint.lies_ahead(@position, reached)
}

spec fn Controller.is_short_of(self, thread: Thread, breakpoint: Breakpoint) -> Bool {
  @visits.get(thread) is some(visit) and visit.is_short_of(breakpoint)
}

spec fn Controller.has_made_all_hits(self, thread: Thread) -> Bool {
  every breakpoint in @breakpoints { not @is_short_of(thread, breakpoint) }
}

// Tells whether every thread that isn't held has hit all of the breakpoints where it stands.
spec fn Controller.is_ready_to_run(self) -> Bool {
  every thread: Thread { @held.has(thread) or @has_made_all_hits(thread) }
}

spec fn Controller.leaves_no_hit_behind(self) -> Bool { @mode is :paused or @is_ready_to_run() }

// Returns a breakpoint's count as it will be once every thread has hit it where it stands.
spec fn Controller.full_count(self, breakpoint: Breakpoint) -> Int {
  breakpoint.hits + @visits.values().count(visit => visit.is_short_of(breakpoint))
}

// Tells whether the only hits are those that threads had yet to make, and none of those has been
// lost or made twice.
spec fn Controller.keeps_counts(self, before: Controller) -> Bool {
  @breakpoints.size == before.breakpoints.size and every index, was in before.breakpoints {
    @full_count(@breakpoints[index]) == before.full_count(was)
  }
}

spec fn ids_in(reason: Reason?) -> [BreakpointId] {
  if reason is some(:breakpoints(ids)) { ids } else { [] }
}

spec fn shown_ids(next: Next) -> [BreakpointId] {
  if next is :show(notice) { ids_in(notice.reason) } else { [] }
}

// Returns the last part of a thread's way in, which is into just the call that it has stopped in.
spec fn Controller.way_into_shown_call(self, thread: Thread) -> Arrival? {
  scope = try @stopped_in(thread)
  Arrival { position: try @known_position(thread), first: scope, last: scope }
}

// Tells whether any breakpoints that a reason gives are just those that are due in a thread's call.
spec fn Controller.names_due_hits(self, thread: Thread, reason: Reason?) -> Bool {
  some(:breakpoints(ids)) = reason else return true
  shown = @way_into_shown_call(thread) else return false
  ids == due_ids(@breakpoints, shown) and not ids.is_empty()
}

// Tells whether the only hits that came due are those that `reason` gives, which are all that are
// due in the call that the thread is shown in, and only the breakpoints' counts have changed.
spec fn Controller.gives_due_hits(
  self,
  thread: Thread,
  reason: Reason?,
  before: [Breakpoint],
) -> Bool {
  some(:breakpoints(ids)) = reason else return has_shown_due_hits(before, @breakpoints, none)
  shown = @way_into_shown_call(thread) else return false
  has_shown_due_hits(before, @breakpoints, shown)
    and ids == due_ids(@breakpoints, shown)
    and not ids.is_empty()
}

// Tells whether one thread has made hits, the reason gives just those that came due, and no other
// thread's visit has changed.
spec fn Controller.makes_hits(self, thread: Thread, reason: Reason?, before: Controller) -> Bool {
  reason is none | some(:breakpoints(_))
    and has_come_due(before.breakpoints, @breakpoints, ids_in(reason))
    and @gives_due_hits(thread, reason, before.breakpoints)
    and every other: Thread {
      other == thread or @visits.get(other) == before.visits.get(other)
    }
}

// Tells whether orders show just the hits that came due in the call that made them.
spec fn Controller.shows_due_hits(self, orders: Orders, before: Controller) -> Bool {
  :show(notice) = orders.next else return has_shown_due_hits(before.breakpoints, @breakpoints, none)
  @gives_due_hits(notice.thread, notice.reason, before.breakpoints)
}
