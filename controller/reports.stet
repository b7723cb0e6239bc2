// Taking the host's report of a stop, and deciding whether to show it.

part of stepper

// Takes the stop that followed the last orders, and returns the next ones. If several threads
// reach traps at once, report one, and leave the others to reach theirs again. Let them take turns,
// or one that's blocked behind its trap could keep out the thread that it's waiting for.
export fn Controller.report(edit self, stop: Stop) -> Orders fails Refusal {
  claim succeeds == (old self).expects(stop)
  claim if fails { identical(self, old self) } else { @stands_by(result, old self) }
  claim if succeeds {
    has_stopped = (old self).has_stopped_after(stop)
    @places_thread(
      result,
      old self,
      stop.thread,
      (old self).known_position_after(stop),
      has_stopped,
    )
  }

  // A hit that's due is held if another thread is being followed, and is otherwise shown.
  claim if succeeds {
    if (old self).is_bystander(stop.thread) {
      shown_ids(result.next).is_empty() and @holds_due_hits(stop.thread, old self)
    } else {
      @shows_due_hits(result, old self)
    }
  }

  // Only a held thread's own exit ends its hold, and only the followed thread's ends the following.
  claim if succeeds {
    ended = stop.ended_thread()
    @keeps_held(old self, ended)
      and @following == if old @following == ended { none } else { old @following }
  }

  claim if succeeds {
    every thread, _ in @held { thread == stop.thread or (old @held).has(thread) }
  }

  claim if succeeds {
    has_counted(old @breakpoints, @breakpoints, @way_in(stop.thread, (old self).arrival(stop)))
  }

  // No breakpoint counts a thread that's still shown outside its call.
  claim every index, was in old @breakpoints {
    if @is_short_of(stop.thread, was) { @breakpoints[index].hits == was.hits }
  }

  // A thread whose instruction has failed or been blocked is in the innermost call there, unless
  // it's held.
  claim if succeeds and stop.cause is :error | :blocked and not (old @held).has(stop.thread) {
    position = stop.stack[0]
    @scope(stop.thread, position) == @tables.innermost_scope(position)
      and if result.next is :show(notice) { notice.place == @place(stop.thread, position) }
  }

  // The host can always go on to report a pause or an error that came with an instruction.
  claim if succeeds and stop.cause is :ran_one {
    @expects(Stop { ..stop, cause: :paused }) and @expects(Stop { ..stop, cause: :error })
  }

  // A stop is shown just when there's a reason. A breakpoint that's due takes any other's place.
  claim if succeeds {
    reason = (old self).reason_for(stop)
    is_finished =
      reason == :step_finished and @stopped_in(stop.thread) == (old self).ending_scope(stop)
    if result.next is :show(notice) {
      notice.thread == stop.thread
        and (notice.reason == reason or notice.reason is :breakpoints(_))
        and notice.step_cut_short == (old @stepping is not none and not is_finished)
    } else {
      reason is none and @keeps_step(old self, stop)
    }
  }

  // A step's end is shown in the call where it ends, unless a breakpoint further out comes first.
  claim if succeeds and (old self).ending_scope(stop) is some(end) {
    result.next is :show(notice)
      and @stopped_in(stop.thread) is some(scope)
      and (scope == end or (scope < end and notice.reason is :breakpoints(_)))
  }

  // A step over or out ends in its own thread, and never in a deeper call. A step out, or one
  // that's unwound, has left the call that it began in.
  claim if succeeds and old @stepping is some(before) and before.step.kind is not :into {
    if result.next is :show(notice) and notice.ends_step() {
      @may_end(before, stop, notice) and notice.place == @place(stop.thread, stop.stack[0])
    } else {
      result.next is :show(_) or @steps_within(before.thread, before.step.depth)
    }
  }

  if not @allows(stop) { fail :unexpected_stop }
  if stop.stack.is_empty() and stop.cause is not :exited { fail :empty_stack }

  match @record(stop) {
    some(reason) => @pause(stop.thread, reason, stop.stack.first())
    none => @run_on()
  }
}

fn Controller.allows(self, stop: Stop) -> Bool {
  if @held.has(stop.thread) and stop.cause is not :paused | :error | :exited { return false }

  match @mode {
    :paused => false
    :running => stop.cause is not :ran_one | :blocked

    // It may have come with that thread's own instruction, just before these orders were given.
    :running_one(thread) if stop.thread != thread => stop.cause is :paused | :error

    :running_one(thread) => {
      has_stayed = stop.stack.first() is some(position) and @is_visiting(thread, position)
      has_stayed or stop.cause is :ran_one | :caught | :exited
    }
  }
}

// Records a stop, and returns the reason to show it, if there is one.
fn Controller.record(edit self, stop: Stop) -> Reason? {
  proved require @expects(stop)
  claim every each: Thread {
    @known_position(each)
      == if each == stop.thread {
        (old self).known_position_after(stop)
      } else {
        (old self).known_position(each)
      }
  }

  claim every each, _ in @visits {
    @has_stopped(each)
      == if each == stop.thread {
        (old self).has_stopped_after(stop)
      } else {
        (old self).has_stopped(each)
      }
  }

  claim @passes_on_due_hits(stop.thread, result, old self)
  claim has_counted(old @breakpoints, @breakpoints, @way_in(stop.thread, (old self).arrival(stop)))
  claim if result is none {
    (old self).reason_for(stop) is none and @keeps_step(old self, stop)
  }

  claim if result is some(given) {
    reason = (old self).reason_for(stop)
    is_finished =
      reason == :step_finished and @stopped_in(stop.thread) == (old self).ending_scope(stop)
    (given == reason or given is :breakpoints(_))
      and (@stepping is not none) == (old @stepping is not none and not is_finished)
  }

  claim if (old self).ending_scope(stop) is some(end) {
    @stopped_in(stop.thread) is some(scope)
      and (scope == end or (scope < end and result is some(:breakpoints(_))))
  }

  claim if (old self).arrival(stop) is not none {
    @visits.get(stop.thread) is some(visit) and visit.standing is not :tried(_)
  }

  claim if stop.cause is :error | :blocked and not (old @held).has(stop.thread) {
    @scope(stop.thread, stop.stack[0]) == @tables.innermost_scope(stop.stack[0])
  }

  claim if result is none and (old self).is_ready_to_run() { @is_ready_to_run() }
  claim @keeps_held(old self, stop.ended_thread())
  claim every thread, _ in @held { thread == stop.thread or (old @held).has(thread) }

  prove keeps_turns(@held, @held, none)  // Most stops neither hold a thread nor let one go.

  thread = stop.thread
  if @after_tail_call(stop) is some(step) { @set_step(thread, step) }

  match stop.cause {
    :blocked => {
      @visits[thread].is_blocked = true
      @reach_innermost(thread)
      none
    }

    :trap if @is_visiting(thread, stop.stack[0]) => {
      @visits[thread].is_blocked = false
      none
    }

    :trap | :caught => @record_arrival(stop)

    // If it's now at another trap, it reports that when all threads resume. Passing that one too
    // could keep the others paused forever, while it spins on something that they'd have done.
    :ran_one => {
      @visits.swap_remove(thread)
      none
    }

    // If it was passing a trap, it still has to, and if it was held, it still is.
    :paused | :error => {
      has_stayed = @held.has(thread) or @is_visiting(thread, stop.stack[0])
      if not has_stayed { @visits.swap_remove(thread) }
      if stop.cause is :paused { return :paused }
      if has_stayed and not @held.has(thread) { @reach_innermost(thread) }
      :error
    }

    :exited => {
      @release(thread)
      @visits.swap_remove(thread)
      is_followed = @following == thread
      if is_followed { @following = none }
      if is_followed or @stepping?.thread == thread { :thread_exited } else { none }
    }
  }
}

// Takes a thread's arrival at a position to the breakpoints and to the step. A breakpoint that's
// due is the reason, even where the step has finished too.
fn Controller.record_arrival(edit self, stop: Stop) -> Reason? {
  proved require @mode is not :paused and not @held.has(stop.thread)
  claim @passes_on_due_hits(stop.thread, result, old self)
  claim has_counted(old @breakpoints, @breakpoints, @way_in(stop.thread, stop.stack[0]))
  claim result is not none or @held.has(stop.thread) or @has_made_all_hits(stop.thread)
  claim every other: Thread {
    other == stop.thread or @visits.get(other) == (old @visits).get(other)
  }

  claim @keeps_held(old self, none)
  claim every thread, _ in @held { thread == stop.thread or (old @held).has(thread) }

  thread = stop.thread
  position = stop.stack[0]
  progress = match @stepping {
    some(stepping) if stepping.thread == thread => stepping.step.progress(@tables, stop.stack)
    else => :keep
  }

  if progress is :finish(scope) | :leave(scope) {
    hit = @stop_in(thread, Visit { position }, scope)
    is_unwound = stop.cause is :caught and progress is :leave(_)

    // A breakpoint on a calling line may have stopped it short of the call where the step ends.
    if not is_unwound and @visits[thread].standing == :stopped(scope) { @stepping = none }
    return hit else if is_unwound { :unwound } else { :step_finished }
  }

  if progress is :replace(step) { @set_step(thread, step) }
  hit = @begin_visit(thread, position)
  @show_or_hold(thread, hit)
}
