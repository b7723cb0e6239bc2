// Terms for the claims about which stops a host may report, and which have to be shown.

part of stepper

// Tells whether a stop could follow the last orders.
spec fn Controller.expects(self, stop: Stop) -> Bool {
  if @held.has(stop.thread) and stop.cause is :trap | :ran_one | :blocked | :caught { return false }

  (stop.cause is :exited or stop.stack.size > 0) and match @mode {
    :paused => false
    :running => stop.cause is :trap | :paused | :error | :caught | :exited
    :running_one(thread) if stop.thread != thread => stop.cause is :paused | :error
    :running_one(thread) => if stop.cause is :trap | :blocked | :paused | :error {
      @known_position(thread) == stop.stack[0]
    }
  }
}

// Returns why a stop has to be shown, leaving aside any breakpoints that are due.
spec fn Controller.reason_for(self, stop: Stop) -> Reason? {
  if stop.cause is :paused { return :paused }
  if stop.cause is :error { return :error }
  if stop.cause is :exited and @following == stop.thread { return :thread_exited }

  stepping = try @stepping_at(stop)
  if stop.cause is :exited and stop.thread == stepping.thread { return :thread_exited }
  if not @reaches_end(stop) { return none }

  is_left = stepping.step.is_left(@tables, try stop.stack.first(), stop.stack.size)
  if stop.cause is :caught and is_left { :unwound } else { :step_finished }
}

spec fn Stop.ended_thread(self) -> Thread? {
  if @cause is :exited { @thread } else { none }
}
