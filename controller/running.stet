// Giving orders: to show a stop, to send one thread past a trap, or to let all threads run.

part of stepper

// What the host was last told to do.
type Mode = paused | running | running_one(Thread)

// Starts or continues a paused program. It may stop at once, to show a held hit, or because a
// thread that's on a calling line hits a breakpoint in the inlined call.
export fn Controller.resume(edit self) -> Orders fails Refusal {
  claim fails == (old @mode is not :paused)
  claim if fails { identical(self, old self) } else { @stands_by(result, old self) }
  claim if succeeds { @stepping is none and @delivers_hits(result, old self, none) }
  claim if succeeds and result.next is :show(notice) {
    notice.reason is :breakpoints(_) and not notice.step_cut_short
  }

  claim if succeeds { @keeps_counts(old self) }
  claim if succeeds { @keeps_places(result, old self) }

  if @mode is not :paused { fail :not_paused }
  if @held_to_show(none) is some(thread) { @show_held(thread) } else { @go_on() }
}

// Lets a paused program go on. Every thread that isn't held makes its hits before any runs, since a
// stop that was shown in answer to `ran_one` would leave no turn for a pause or an error that came
// with it.
fn Controller.go_on(edit self) -> Orders {
  claim @stands_by(result, old self) and @shows_or_holds_due_hits(result, old self)
  claim @keeps_counts(old self) and @leaves_no_hit_behind()
  claim @keeps_places(result, old self)

  claim if result.next is :show(notice) {
    notice.reason is :breakpoints(_) and notice.step_cut_short == (old @stepping is not none)
  } else {
    @stepping == old @stepping
  }

  threads = @visits.keys().sorted()
  for index, thread in threads {
    invariant @keeps_counts(old self) and @keeps_held(old self, none)
    invariant @accounts_for_hits([], old self)
    invariant @held.size > old @held.size
      or has_shown_due_hits(old @breakpoints, @breakpoints, none)
    invariant has_same_rules(old @breakpoints, @breakpoints)
    invariant every each: Thread {
      @known_position(each) == (old self).known_position(each)
        and @has_stopped(each) == (old self).has_stopped(each)
    }

    invariant every done in threads[..index] { @held.has(done) or @has_made_all_hits(done) }

    if @held.has(thread) { continue }
    hit = @make_remaining_hits(thread)
    if @show_or_hold(thread, hit) is some(reason) {
      // Only a thread that has stopped has a hit to make, so the pause doesn't forget this one.
      prove @has_stopped(thread)
      prove every each: Thread {
        @known_position(each) == (old self).known_position(each)
          and @has_stopped(each) == (old self).has_stopped(each)
      }

      return @pause(thread, reason, @visits[thread].position)
    }
  }

  @run_on()
}

// Moves the next thread that's at a trap past it, or else lets all threads run. Those that are held
// stay where they are.
fn Controller.run_on(edit self) -> Orders {
  claim result.next is not :show(_) and @stands_by(result, old self)
  claim @keeps_counts(old self)
  claim if (old self).is_ready_to_run() { @is_ready_to_run() }
  claim every thread: Thread {
    if @visits.has(thread) or @held.has(thread) { @visits.get(thread) == (old @visits).get(thread) }
  }

  claim @keeps_places(result, old self)

  if @next_to_pass() is some((thread, position)) {
    @mode = :running_one(thread)
    @traps.set_lifted(position)
    return Orders { patches: @traps.settle(), next: :run_one(thread) }
  }

  // A held thread can't move even if it has no trap, as when its breakpoints are off.
  @mode = :running
  @visits.retain((thread, visit) => @traps.is_needed(visit.position) or @held.has(thread))
  @traps.set_lifted(none)
  Orders { patches: @traps.settle(), next: :resume_all_but(@held.keys()) }
}

fn Controller.next_to_pass(self) -> (Thread, Position)? {
  for thread, visit in @visits {
    if visit.is_blocked or @held.has(thread) { continue }
    if @traps.is_needed(visit.position) { return (thread, visit.position) }
  }

  none
}

// Shows a stop. Every step ends here, whether it finished or not.
fn Controller.pause(edit self, thread: Thread, take reason: Reason, position: Position?) -> Orders {
  claim @keeps_only_stopped(old self) and @keeps_counts(old self)
  claim @stands_by(result, old self) and @keeps_held(old self, none)
  claim result.next is :show(notice)
    and notice.thread == thread
    and notice.reason == old reason
    and notice.step_cut_short == (old @stepping is not none)
    and if position is some(at) and old reason is not :thread_exited {
      notice.place == @place(thread, at)
    }

  @forget_passing()
  place = if position is some(at) and reason is not :thread_exited {
    @place(thread, at)
  } else {
    none
  }

  notice = Notice { thread, reason, place, step_cut_short: @stepping is not none }
  @mode = :paused
  @stepping = none
  @traps.set_temporary([])
  @traps.set_lifted(none)
  Orders { patches: @traps.settle(), next: :show(notice) }
}
