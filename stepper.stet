// Turns a developer's steps into temporary breakpoints and resume orders for a debugger's host.
//
// The host pauses every thread whenever one of them stops, reports that stop, and follows the
// orders that come back.

part controller/messages
part controller/breakpoint_calls
part controller/holding
part controller/visits
part controller/stepping
part promises/breakpoints, promises/holding, promises/visits, promises/hits, promises/stepping
part promises

import ./breakpoints {
  Arrival, Breakpoint, BreakpointId, Due, HitRule, count_hit, due_ids, has_come_due, has_counted,
  has_same_rules, has_shown_due_hits,
}
import ./steps { Step, StepKind, begins_statement_at, has_nowhere_to_end }
import ./tables { BadTable, Function, Line, Place, Position, Scope, Tables }
import ./traps { Patches, Traps }

// What the host was last told to do.
type Mode = paused | running | running_one(Thread)

// Controls one run of one program.
pub type Controller {
  tables: Tables,
  traps: Traps = Traps.new(),
  breakpoints: List<Breakpoint> = [],
  last_id: Int = 0,
  visits: Map<Thread, Visit> = Map(),
  stepping: Stepping? = none,
  following: Thread? = none,
  held: Holds = Map(),
  mode: Mode = :paused,
}
  // Running and stepping never add, move or drop one of the user's breakpoints.
  claim every pub method except [set_breakpoint, remove_breakpoint, switch_breakpoint] {
    identical(@traps.user, old @traps.user)
  }
  claim every position: Position { @traps.user.has(position) == @has_breakpoint(position) }
  // A thread in the innermost call at a position has come to all of the breakpoints there.
  claim every breakpoint in @breakpoints {
    every position, scope in breakpoint.sites { @tables.has_scope(position, scope) }
  }
  // A breakpoint's count never changes while it's off, or by being switched.
  claim every pub method { counts_only_while_on(old @breakpoints, @breakpoints) }
  claim every method { identical(@tables, old @tables) }
  // No id is given twice, even after its breakpoint has been removed.
  claim every method { @last_id >= old @last_id }
  claim every index, breakpoint in @breakpoints {
    Int(breakpoint.id) <= @last_id
      and every earlier in 0..index { @breakpoints[earlier].id != breakpoint.id }
  }
  // Only the calls that give orders change what's known of the threads.
  claim every pub method except [resume, step, report, report_stall] {
    identical(@visits, old @visits) and @mode == old @mode
  }
  claim every pub method except [resume, step, report, report_stall, remove_breakpoint] {
    identical(@held, old @held)
  }
  claim every pub method except [follow, unfollow, report] { @following == old @following }
  // A thread that's only passing has no breakpoint to miss, and can't have one set under it.
  claim every _, visit in @visits {
    visit.has_stopped or (@mode is not :paused and not @traps.user.has(visit.position))
  }
  claim every _, visit in @visits {
    visit.counted_to == visit.scope or visit.scope == @tables.innermost_scope(visit.position)
  }
  claim every thread, ids in @held { @stands_at(thread, ids) }
  claim if @stepping is some(stepping) { not @is_bystander(stepping.thread) }
  // No thread runs while a breakpoint where it stands has yet to count it.
  claim every pub method {
    if (old self).leaves_no_hit_behind() { @leaves_no_hit_behind() }
  }
  claim every position: Position {
    if @step_needs(position) { @traps.temporary.has(position) }
  }
  claim if @mode is :paused {
    @stepping is none
      and @traps.temporary.is_empty()
      and @traps.lifted is none
      and @has_only_users_traps()
  }

// Takes control of a program that's paused, with nothing planted in it. Code that's in none of the
// functions has no source lines.
export fn Controller.new(take functions: List<Function>) -> Controller fails BadTable {
  claim if succeeds {
    result.traps.planted.is_empty()
      and result.breakpoints.is_empty()
      and result.visits.is_empty()
      and result.following is none
      and result.held.is_empty()
      and result.mode is :paused
  }

  Controller { tables: Tables.new(functions) }
}

// Starts or continues a paused program. It may stop at once, to show a held hit, or because a
// thread that's on a calling line hits a breakpoint in the inlined call.
export fn Controller.resume(edit self) -> Orders fails Refusal {
  claim fails == (old @mode is not :paused)
  claim if fails { identical(self, old self) } else { @stands_by(result, old self) }
  claim if succeeds { @stepping is none and @delivers_hits(result, old self, none) }
  claim if succeeds and result.next is :show(notice) {
    notice.reason is :breakpoints(_) and not notice.step_cut_short
  }

  claim if succeeds { @keeps_counts(old self) }
  claim if succeeds { @keeps_threads(result, old self) }

  if @mode is not :paused { fail :not_paused }
  if @held_to_show(none) is some(thread) { @show_held(thread) } else { @go_on() }
}

// Takes the stop that followed the last orders, and returns the next ones. If several threads
// reach traps at once, report one, and leave the others to reach theirs again. Let them take turns,
// or one that's blocked behind its trap could keep out the thread that it's waiting for.
export fn Controller.report(edit self, stop: Stop) -> Orders fails Refusal {
  claim succeeds == (old self).expects(stop)
  claim if fails { identical(self, old self) } else { @stands_by(result, old self) }
  claim if succeeds {
    has_stopped = (old self).has_stopped_after(stop)
    @follows_threads(result, old self, stop.thread, (old self).counted_after(stop), has_stopped)
  }

  // A hit that's due is held if another thread is being followed, and is otherwise shown.
  claim if succeeds {
    if (old self).is_bystander(stop.thread) {
      shown_ids(result.next).is_empty() and @holds_due_hits(stop.thread, old self)
    } else {
      @shows_due_hits(result, old self)
    }
  }

  // Only a held thread's own exit ends its hold, and only the followed thread's ends the following.
  claim if succeeds {
    ended = stop.ended_thread()
    @keeps_held(old self, ended)
      and @following == if old @following == ended { none } else { old @following }
  }

  claim if succeeds {
    every thread, _ in @held { thread == stop.thread or (old @held).has(thread) }
  }

  claim if succeeds {
    has_counted(old @breakpoints, @breakpoints, @way_in(stop.thread, (old self).arrival(stop)))
  }

  // No breakpoint counts a thread that's still shown outside its call.
  claim every index, was in old @breakpoints {
    if @is_short_of(stop.thread, was) { @breakpoints[index].hits == was.hits }
  }

  // A thread whose instruction has failed or been blocked is in the innermost call there, unless
  // it's held.
  claim if succeeds and stop.cause is :error | :blocked and not (old @held).has(stop.thread) {
    position = stop.stack[0]
    @scope(stop.thread, position) == @tables.innermost_scope(position)
      and if result.next is :show(notice) { notice.place == @place(stop.thread, position) }
  }

  // The host can always go on to report a pause or an error that came with an instruction.
  claim if succeeds and stop.cause is :ran_one {
    @expects(Stop { ..stop, cause: :paused }) and @expects(Stop { ..stop, cause: :error })
  }

  // A stop is shown just when there's a reason. A breakpoint that's due takes any other's place.
  claim if succeeds {
    reason = (old self).reason_for(stop)
    is_finished =
      reason == :step_finished and @visits.get(stop.thread)?.scope == (old self).ending_scope(stop)
    if result.next is :show(notice) {
      notice.thread == stop.thread
        and (notice.reason == reason or notice.reason is :breakpoints(_))
        and notice.step_cut_short == (old @stepping is not none and not is_finished)
    } else {
      reason is none and @keeps_step(old self, stop)
    }
  }

  // A step's end is shown in the call where it ends, unless a breakpoint further out comes first.
  claim if succeeds and (old self).ending_scope(stop) is some(end) {
    result.next is :show(notice)
      and @visits.get(stop.thread) is some(visit)
      and (visit.scope == end or (visit.scope < end and notice.reason is :breakpoints(_)))
  }

  // A step over or out ends in its own thread, and never in a deeper call. A step out, or one
  // that's unwound, has left the call that it began in.
  claim if succeeds and old @stepping is some(before) and before.step.kind is not :into {
    if result.next is :show(notice) and notice.ends_step() {
      @may_end(before, stop, notice) and notice.place == @place(stop.thread, stop.stack[0])
    } else {
      result.next is :show(_) or @steps_within(before.thread, before.step.depth)
    }
  }

  if not @allows(stop) { fail :unexpected_stop }
  if stop.stack.is_empty() and stop.cause is not :exited { fail :empty_stack }

  match @record(stop) {
    some(reason) => @pause(stop.thread, reason, stop.stack.first())
    none => @run_on()
  }
}

fn Controller.allows(self, stop: Stop) -> Bool {
  if @held.has(stop.thread) and stop.cause is not :paused | :error | :exited { return false }

  match @mode {
    :paused => false
    :running => stop.cause is not :ran_one | :blocked

    // It may have come with that thread's own instruction, just before these orders were given.
    :running_one(thread) if stop.thread != thread => stop.cause is :paused | :error

    :running_one(thread) => {
      has_stayed = stop.stack.first() is some(position) and @is_visiting(thread, position)
      has_stayed or stop.cause is :ran_one | :caught | :exited
    }
  }
}

// Records a stop, and returns the reason to show it, if there is one.
fn Controller.record(edit self, stop: Stop) -> Reason? {
  proved require @expects(stop)
  claim every each: Thread {
    @counted_at(each)
      == if each == stop.thread {
        (old self).counted_after(stop)
      } else {
        (old self).counted_at(each)
      }
  }

  claim every each, visit in @visits {
    visit.has_stopped
      == if each == stop.thread {
        (old self).has_stopped_after(stop)
      } else {
        (old self).has_stopped(each)
      }
  }

  claim @passes_on_due_hits(stop.thread, result, old self)
  claim has_counted(old @breakpoints, @breakpoints, @way_in(stop.thread, (old self).arrival(stop)))
  claim if result is none {
    (old self).reason_for(stop) is none and @keeps_step(old self, stop)
  }

  claim if result is some(given) {
    reason = (old self).reason_for(stop)
    is_finished =
      reason == :step_finished and @visits.get(stop.thread)?.scope == (old self).ending_scope(stop)
    (given == reason or given is :breakpoints(_))
      and (@stepping is not none) == (old @stepping is not none and not is_finished)
  }

  claim if (old self).ending_scope(stop) is some(end) {
    @visits.get(stop.thread) is some(visit)
      and visit.has_stopped
      and (visit.scope == end or (visit.scope < end and result is some(:breakpoints(_))))
  }

  claim if (old self).arrival(stop) is not none {
    @visits.get(stop.thread) is some(visit) and visit.counted_to == visit.scope
  }

  claim if stop.cause is :error | :blocked and not (old @held).has(stop.thread) {
    @scope(stop.thread, stop.stack[0]) == @tables.innermost_scope(stop.stack[0])
  }

  claim if result is none and (old self).is_ready_to_run() { @is_ready_to_run() }
  claim @keeps_held(old self, stop.ended_thread())
  claim every thread, _ in @held { thread == stop.thread or (old @held).has(thread) }

  thread = stop.thread
  if @after_tail_call(stop) is some(step) { @set_step(thread, step) }

  match stop.cause {
    :blocked => {
      @visits[thread].is_blocked = true
      @reach_innermost(thread)
      none
    }

    :trap if @is_visiting(thread, stop.stack[0]) => {
      @visits[thread].is_blocked = false
      none
    }

    :trap | :caught => @arrive(stop)

    // If it's now at another trap, it reports that when all threads resume. Passing that one too
    // could keep the others paused forever, while it spins on something that they'd have done.
    :ran_one => {
      @visits.swap_remove(thread)
      none
    }

    // If it was passing a trap, it still has to, and if it was held, it still is.
    :paused | :error => {
      has_stayed = @held.has(thread) or @is_visiting(thread, stop.stack[0])
      if not has_stayed { @visits.swap_remove(thread) }
      if stop.cause is :paused { return :paused }
      if has_stayed and not @held.has(thread) { @reach_innermost(thread) }
      :error
    }

    :exited => {
      @release(thread)
      @visits.swap_remove(thread)
      is_followed = @following == thread
      if is_followed { @following = none }
      if is_followed or @stepping?.thread == thread { :thread_exited } else { none }
    }
  }
}

// Takes a thread's arrival at a position to the breakpoints and to the step. A breakpoint that's
// due is the reason, even where the step has finished too.
fn Controller.arrive(edit self, stop: Stop) -> Reason? {
  proved require @mode is not :paused and not @held.has(stop.thread)
  claim @passes_on_due_hits(stop.thread, result, old self)
  claim has_counted(old @breakpoints, @breakpoints, @way_in(stop.thread, stop.stack[0]))
  claim result is not none or @held.has(stop.thread) or @has_caught_up(stop.thread)
  claim every other: Thread {
    other == stop.thread or @visits.get(other) == (old @visits).get(other)
  }

  claim @keeps_held(old self, none)
  claim every thread, _ in @held { thread == stop.thread or (old @held).has(thread) }

  thread = stop.thread
  position = stop.stack[0]
  progress = match @stepping {
    some(stepping) if stepping.thread == thread => stepping.step.progress(@tables, stop.stack)
    else => :go_on
  }

  if progress is :finish(scope) | :leave(scope) {
    hit = @count_visit(thread, position, scope)
    @visits[thread].has_stopped = true
    is_unwound = stop.cause is :caught and progress is :leave(_)

    // A breakpoint on a calling line may have stopped it short of the call where the step ends.
    if not is_unwound and @visits[thread].scope == scope { @stepping = none }
    return hit else if is_unwound { :unwound } else { :step_finished }
  }

  if progress is :replace(step) { @set_step(thread, step) }
  hit = @count_visit(thread, position, @tables.innermost_scope(position))
  @show_or_hold(thread, hit)
}

// Shows a stop. Every step ends here, whether it finished or not.
fn Controller.pause(edit self, thread: Thread, take reason: Reason, position: Position?) -> Orders {
  claim @keeps_only_stopped(old self) and @keeps_counts(old self)
  claim @stands_by(result, old self) and @keeps_held(old self, none)
  claim result.next is :show(notice)
    and notice.thread == thread
    and notice.reason == old reason
    and notice.step_cut_short == (old @stepping is not none)
    and if position is some(at) and old reason is not :thread_exited {
      notice.place == @place(thread, at)
    }

  @forget_passing()
  place = if position is some(at) and reason is not :thread_exited {
    @place(thread, at)
  } else {
    none
  }

  notice = Notice { thread, reason, place, step_cut_short: @stepping is not none }
  @mode = :paused
  @stepping = none
  @traps.set_temporary([])
  @traps.set_lifted(none)
  Orders { patches: @traps.settle(), next: :show(notice) }
}

// Lets a paused program go on. Every thread that isn't held catches up before any runs, since a
// stop that was shown in answer to `ran_one` would leave no turn for a pause or an error that came
// with it.
fn Controller.go_on(edit self) -> Orders {
  claim @stands_by(result, old self) and @shows_or_holds_due_hits(result, old self)
  claim @keeps_counts(old self) and @leaves_no_hit_behind()
  claim @keeps_threads(result, old self)

  claim if result.next is :show(notice) {
    notice.reason is :breakpoints(_) and notice.step_cut_short == (old @stepping is not none)
  } else {
    @stepping == old @stepping
  }

  threads = @visits.keys().sorted()
  for index, thread in threads {
    invariant @keeps_counts(old self) and @keeps_held(old self, none)
    invariant @accounts_for_hits([], old self)
    invariant @held.size > old @held.size
      or has_shown_due_hits(old @breakpoints, @breakpoints, none)
    invariant has_same_rules(old @breakpoints, @breakpoints)
    invariant every each: Thread {
      @counted_at(each) == (old self).counted_at(each)
        and @has_stopped(each) == (old self).has_stopped(each)
    }

    invariant every done in threads[..index] { @held.has(done) or @has_caught_up(done) }

    if @held.has(thread) { continue }
    hit = @catch_up(thread)
    if @show_or_hold(thread, hit) is some(reason) {
      // Only a thread that has stopped has a hit to make, so the pause doesn't forget this one.
      prove @has_stopped(thread)
      prove every each: Thread {
        @counted_at(each) == (old self).counted_at(each)
          and @has_stopped(each) == (old self).has_stopped(each)
      }

      return @pause(thread, reason, @visits[thread].position)
    }
  }

  @run_on()
}

// Moves the next thread that's at a trap past it, or else lets all threads run. Those that are held
// stay where they are.
fn Controller.run_on(edit self) -> Orders {
  claim result.next is not :show(_) and @stands_by(result, old self)
  claim @keeps_counts(old self)
  claim if (old self).is_ready_to_run() { @is_ready_to_run() }
  claim every thread: Thread {
    if @visits.has(thread) or @held.has(thread) { @visits.get(thread) == (old @visits).get(thread) }
  }

  claim @keeps_threads(result, old self)

  if @next_to_pass() is some((thread, position)) {
    @mode = :running_one(thread)
    @traps.set_lifted(position)
    return Orders { patches: @traps.settle(), next: :run_one(thread) }
  }

  // A held thread can't move even if it has no trap, as when its breakpoints are off.
  @mode = :running
  @visits.retain((thread, visit) => @traps.is_needed(visit.position) or @held.has(thread))
  @traps.set_lifted(none)
  Orders { patches: @traps.settle(), next: :resume_all_but(@held.keys()) }
}

fn Controller.next_to_pass(self) -> (Thread, Position)? {
  for thread, visit in @visits {
    if visit.is_blocked or @held.has(thread) { continue }
    if @traps.is_needed(visit.position) { return (thread, visit.position) }
  }

  none
}
