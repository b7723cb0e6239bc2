// Terms for the claims about the step that's under way. endings.stet says where a step should end.

part of stepper

spec fn Controller.step_needs(self, position: Position) -> Bool {
  @stepping is some(stepping) and stepping.step.needs(@tables, position)
}

// Tells whether a step over or out is under way in a thread, and can't finish below `depth`.
spec fn Controller.steps_within(self, thread: Thread, depth: Int) -> Bool {
  @stepping is some(stepping)
    and stepping.thread == thread
    and stepping.step.kind is not :into
    and stepping.step.depth <= depth
}

// Tells whether a stop shows that the frame that's being stepped has just made a listed tail call.
spec fn Controller.shows_tail_call(self, stop: Stop) -> Bool {
  @stepping is some(stepping)
    and stepping.thread == stop.thread
    and stop.cause is :ran_one | :caught
    and @known_position(stop.thread) is some(from)
    and stepping.step.is_tail_called(@tables, from, stop.stack, stop.cause is :caught)
}

// Returns the step that a stop is judged by, which allows for any tail call that it shows.
spec fn Controller.stepping_at(self, stop: Stop) -> Stepping? {
  step = @after_tail_call(stop) else return @stepping
  Stepping { thread: stop.thread, step }
}

// Tells whether any step has come through a stop that wasn't shown. Only its own thread changes it.
spec fn Controller.keeps_step(self, before: Controller, stop: Stop) -> Bool {
  was = before.stepping_at(stop) else return @stepping is none
  if stop.thread != was.thread or before.arrival(stop) is none { return @stepping == was }

  @stepping is some(now)
    and now.thread == was.thread
    and now.step.continues(was.step, @tables, stop.stack)
}

// Tells whether a stop brings the thread that's being stepped to where its step ends.
spec fn Controller.reaches_end(self, stop: Stop) -> Bool {
  @stepping_at(stop) is some(stepping)
    and stepping.thread == stop.thread
    and @arrival(stop) is some(position)
    and stepping.step.ends_at(@tables, position, stop.stack.size)
}

// Returns the call that a stop's step ends in, if it ends there.
spec fn Controller.ending_scope(self, stop: Stop) -> Scope? {
  if not @reaches_end(stop) { return none }
  match (try @stepping_at(stop)).step.progress(@tables, stop.stack) {
    :finish(scope) | :leave(scope) => scope
    :keep | :replace(_) => none
  }
}

// Tells whether a stop is shown as the place where a step came to its end, whatever reason is
// given.
spec fn Notice.ends_step(self) -> Bool {
  @reason is :step_finished | :unwound or not @step_cut_short
}

// Tells whether a step over or out that's shown as ended is somewhere that it may end.
spec fn Controller.may_end(self, stepping: Stepping, stop: Stop, notice: Notice) -> Bool {
  position = stop.stack.first() else return false
  scope = @stopped_in(stop.thread) else return false
  step = stepping.step

  is_too_deep = stop.stack.size > step.depth
    or step.is_deeper(@tables, stop.stack.size, scope)
    or step.overshoots_caller(@tables, position, stop.stack.size, scope)
  must_leave = step.kind is :out or notice.reason is :unwound
  stop.thread == stepping.thread
    and not is_too_deep
    and if must_leave { step.is_left(@tables, position, stop.stack.size) }
}
