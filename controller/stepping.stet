// Starting a step, and keeping its traps planted. steps.stet decides where it ends.

part of stepper

data Stepping { thread: Thread, step: Step }

// Starts a step of a thread of a paused program, given its stack as in a Stop. If a thread is being
// followed, it has to be that one. The others run meanwhile, unless they're held.
export fn Controller.step(edit self, thread: Thread, kind: StepKind, stack: [Position]) -> Orders
    fails Refusal {
  spec shows_held_hit = (old self).first_in_line(thread) is not none

  claim if fails { identical(self, old self) } else { @stands_by(result, old self) }
  claim if succeeds { @delivers_hits(result, old self, thread) }
  claim if succeeds and shows_held_hit { result.next is :show(notice) and notice.step_cut_short }
  claim if succeeds and not shows_held_hit {
    has_stopped = (old self).known_position(thread) == stack[0] or @has_breakpoint(stack[0])
    @places_thread(result, old self, thread, stack[0], has_stopped)
  }

  // As for a resume, but a thread that was paused just before this position arrives there too.
  claim if succeeds and not shows_held_hit {
    is_new = (old self).known_position(thread) != stack[0]
    every index, was in old @breakpoints {
      arrives = is_new and was.is_on and was.sites.has(stack[0])
      has_left = is_new and (old self).is_short_of(thread, was)
      @full_count(@breakpoints[index]) == (old self).full_count(was) + Int(arrives) - Int(has_left)
    }
  }

  claim if old @mode is not :paused or stack.is_empty() {
    fails
  } else if (old self).is_bystander(thread) {
    fails :not_followed
  } else if has_nowhere_to_end(@tables, kind, stack, (old self).scope(thread, stack[0])) {
    fails :no_caller
  } else {
    succeeds
  }

  // The step is under way, unless a breakpoint comes first or it only enters an inlined call.
  claim if succeeds {
    if result.next is :show(notice) {
      if notice.ends_step() {
        notice.thread == thread
          and kind is :into
          and notice.reason is :step_finished | :breakpoints(_)
          and begins_statement_at(@tables, stack[0])
          and @tables.call_to_enter(stack[0], (old self).scope(thread, stack[0])) is some(inner)
          and (old self).scope(thread, stack[0]) < @scope(thread, stack[0]) <= inner
      } else {
        notice.reason is :breakpoints(_)
      }
    } else {
      @stepping is some(stepping)
        and stepping.thread == thread
        and stepping.step.kind == kind
        and stepping.step.begins_at(@tables, stack, (old self).scope(thread, stack[0]))
        and (kind is :into or @steps_within(thread, stack.size))
    }
  }

  if @mode is not :paused { fail :not_paused }
  position = stack.first() else fail :empty_stack
  if @follows_another(thread) { fail :not_followed }
  scope = @scope(thread, position)
  step = Step.new(@tables, kind, stack, scope) else fail :no_caller

  if @held_to_show(thread) is some(held) {
    @set_step(thread, step)  // The notice has to say that it's cut short.
    return @show_held(held)
  }

  prove keeps_turns(@held, @held, none)  // Unless it gets to `go_on`, the rest holds no thread.

  // The thread is already at a statement of the inlined call, so entering it runs nothing.
  if kind is :into and @tables.call_to_enter(position, scope) is some(inner) {
    prove @stopped_in(thread) == scope and scope < inner  // It's on the calling line.
    reason = @stop_in(thread, @visits[thread], inner) else :step_finished
    return @pause(thread, reason, position)
  }

  @set_step(thread, step)

  // A thread that was paused just before a breakpoint has yet to hit it.
  hit = if @is_visiting(thread, position) {
    @make_remaining_hits(thread)
  } else {
    @begin_visit(thread, position)
  }

  // Saying what that came to keeps the proof about `go_on` short.
  prove @accounts_for_hits(ids_in(hit), old self) and @keeps_held(old self, none)

  if hit is some(reason) { @pause(thread, reason, position) } else { @go_on() }
}

fn Controller.set_step(edit self, thread: Thread, step: Step) {
  proved require not @is_bystander(thread)

  @mode = :running
  @stepping = Stepping { thread, step }
  @traps.set_temporary(step.positions(@tables))
}

// Returns the step to take instead, if a stop shows that the stepped frame has made a tail call.
fn Controller.after_tail_call(self, stop: Stop) -> Step? {
  claim (result is not none) == @shows_tail_call(stop)
  claim if result is some(step) {
    step.kind == @stepping?.step.kind and step.waits_for_caller(@tables, stop.stack)
  }

  stepping = try @stepping
  if stepping.thread != stop.thread or stop.cause is not :ran_one | :caught { return none }
  from = try @visits.get(stop.thread)?.position
  stepping.step.after_tail_call(@tables, from, stop.stack, stop.cause is :caught)
}
