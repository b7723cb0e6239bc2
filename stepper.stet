// Turns a developer's steps into temporary breakpoints and resume orders for a debugger's host.
//
// The host pauses every thread whenever one of them stops, reports that stop, and follows the
// orders that come back.

part controller/messages, controller/reports
part controller/breakpoint_calls
part controller/holding
part controller/visits
part controller/stepping
part promises/breakpoints
part promises/holding
part promises/visits
part promises/hits
part promises/stepping
part promises/reports
part promises

import ./breakpoints {
  Arrival, Breakpoint, BreakpointId, Due, HitRule, count_hit, due_ids, has_come_due, has_counted,
  has_same_rules, has_shown_due_hits,
}
import ./steps { Step, StepKind, begins_statement_at, has_nowhere_to_end }
import ./tables { BadTable, Function, Line, Place, Position, Scope, Tables }
import ./traps { Patches, Traps }

// What the host was last told to do.
type Mode = paused | running | running_one(Thread)

// Controls one run of one program.
pub type Controller {
  tables: Tables,
  traps: Traps = Traps.new(),
  breakpoints: List<Breakpoint> = [],
  last_id: Int = 0,
  visits: Map<Thread, Visit> = Map(),
  stepping: Stepping? = none,
  following: Thread? = none,
  held: Holds = Map(),
  mode: Mode = :paused,
}
  // Running and stepping never add, move or drop one of the user's breakpoints.
  claim every pub method except [set_breakpoint, remove_breakpoint, switch_breakpoint] {
    identical(@traps.user, old @traps.user)
  }
  claim every position: Position { @traps.user.has(position) == @has_breakpoint(position) }
  // A thread in the innermost call at a position has come to all of the breakpoints there.
  claim every breakpoint in @breakpoints {
    every position, scope in breakpoint.sites { @tables.has_scope(position, scope) }
  }
  // A breakpoint's count never changes while it's off, or by being switched.
  claim every pub method { counts_only_while_on(old @breakpoints, @breakpoints) }
  claim every method { identical(@tables, old @tables) }
  // No id is given twice, even after its breakpoint has been removed.
  claim every method { @last_id >= old @last_id }
  claim every index, breakpoint in @breakpoints {
    Int(breakpoint.id) <= @last_id
      and every earlier in 0..index { @breakpoints[earlier].id != breakpoint.id }
  }
  // Only the calls that give orders change what's known of the threads.
  claim every pub method except [resume, step, report, report_stall] {
    identical(@visits, old @visits) and @mode == old @mode
  }
  claim every pub method except [resume, step, report, report_stall, remove_breakpoint] {
    identical(@held, old @held)
  }
  claim every pub method except [follow, unfollow, report] { @following == old @following }
  // A thread that's only passing has no breakpoint to miss, and can't have one set under it.
  claim every _, visit in @visits {
    visit.has_stopped or (@mode is not :paused and not @traps.user.has(visit.position))
  }
  claim every _, visit in @visits {
    visit.counted_to == visit.scope or visit.scope == @tables.innermost_scope(visit.position)
  }
  claim every thread, ids in @held { @stands_at(thread, ids) }
  claim if @stepping is some(stepping) { not @is_bystander(stepping.thread) }
  // No thread runs while a breakpoint where it stands has yet to count it.
  claim every pub method {
    if (old self).leaves_no_hit_behind() { @leaves_no_hit_behind() }
  }
  claim every position: Position {
    if @step_needs(position) { @traps.temporary.has(position) }
  }
  claim if @mode is :paused {
    @stepping is none
      and @traps.temporary.is_empty()
      and @traps.lifted is none
      and @has_only_users_traps()
  }

// Takes control of a program that's paused, with nothing planted in it. Code that's in none of the
// functions has no source lines.
export fn Controller.new(take functions: List<Function>) -> Controller fails BadTable {
  claim if succeeds {
    result.traps.planted.is_empty()
      and result.breakpoints.is_empty()
      and result.visits.is_empty()
      and result.following is none
      and result.held.is_empty()
      and result.mode is :paused
  }

  Controller { tables: Tables.new(functions) }
}

// Starts or continues a paused program. It may stop at once, to show a held hit, or because a
// thread that's on a calling line hits a breakpoint in the inlined call.
export fn Controller.resume(edit self) -> Orders fails Refusal {
  claim fails == (old @mode is not :paused)
  claim if fails { identical(self, old self) } else { @stands_by(result, old self) }
  claim if succeeds { @stepping is none and @delivers_hits(result, old self, none) }
  claim if succeeds and result.next is :show(notice) {
    notice.reason is :breakpoints(_) and not notice.step_cut_short
  }

  claim if succeeds { @keeps_counts(old self) }
  claim if succeeds { @keeps_threads(result, old self) }

  if @mode is not :paused { fail :not_paused }
  if @held_to_show(none) is some(thread) { @show_held(thread) } else { @go_on() }
}

// Shows a stop. Every step ends here, whether it finished or not.
fn Controller.pause(edit self, thread: Thread, take reason: Reason, position: Position?) -> Orders {
  claim @keeps_only_stopped(old self) and @keeps_counts(old self)
  claim @stands_by(result, old self) and @keeps_held(old self, none)
  claim result.next is :show(notice)
    and notice.thread == thread
    and notice.reason == old reason
    and notice.step_cut_short == (old @stepping is not none)
    and if position is some(at) and old reason is not :thread_exited {
      notice.place == @place(thread, at)
    }

  @forget_passing()
  place = if position is some(at) and reason is not :thread_exited {
    @place(thread, at)
  } else {
    none
  }

  notice = Notice { thread, reason, place, step_cut_short: @stepping is not none }
  @mode = :paused
  @stepping = none
  @traps.set_temporary([])
  @traps.set_lifted(none)
  Orders { patches: @traps.settle(), next: :show(notice) }
}

// Lets a paused program go on. Every thread that isn't held catches up before any runs, since a
// stop that was shown in answer to `ran_one` would leave no turn for a pause or an error that came
// with it.
fn Controller.go_on(edit self) -> Orders {
  claim @stands_by(result, old self) and @shows_or_holds_due_hits(result, old self)
  claim @keeps_counts(old self) and @leaves_no_hit_behind()
  claim @keeps_threads(result, old self)

  claim if result.next is :show(notice) {
    notice.reason is :breakpoints(_) and notice.step_cut_short == (old @stepping is not none)
  } else {
    @stepping == old @stepping
  }

  threads = @visits.keys().sorted()
  for index, thread in threads {
    invariant @keeps_counts(old self) and @keeps_held(old self, none)
    invariant @accounts_for_hits([], old self)
    invariant @held.size > old @held.size
      or has_shown_due_hits(old @breakpoints, @breakpoints, none)
    invariant has_same_rules(old @breakpoints, @breakpoints)
    invariant every each: Thread {
      @counted_at(each) == (old self).counted_at(each)
        and @has_stopped(each) == (old self).has_stopped(each)
    }

    invariant every done in threads[..index] { @held.has(done) or @has_caught_up(done) }

    if @held.has(thread) { continue }
    hit = @catch_up(thread)
    if @show_or_hold(thread, hit) is some(reason) {
      // Only a thread that has stopped has a hit to make, so the pause doesn't forget this one.
      prove @has_stopped(thread)
      prove every each: Thread {
        @counted_at(each) == (old self).counted_at(each)
          and @has_stopped(each) == (old self).has_stopped(each)
      }

      return @pause(thread, reason, @visits[thread].position)
    }
  }

  @run_on()
}

// Moves the next thread that's at a trap past it, or else lets all threads run. Those that are held
// stay where they are.
fn Controller.run_on(edit self) -> Orders {
  claim result.next is not :show(_) and @stands_by(result, old self)
  claim @keeps_counts(old self)
  claim if (old self).is_ready_to_run() { @is_ready_to_run() }
  claim every thread: Thread {
    if @visits.has(thread) or @held.has(thread) { @visits.get(thread) == (old @visits).get(thread) }
  }

  claim @keeps_threads(result, old self)

  if @next_to_pass() is some((thread, position)) {
    @mode = :running_one(thread)
    @traps.set_lifted(position)
    return Orders { patches: @traps.settle(), next: :run_one(thread) }
  }

  // A held thread can't move even if it has no trap, as when its breakpoints are off.
  @mode = :running
  @visits.retain((thread, visit) => @traps.is_needed(visit.position) or @held.has(thread))
  @traps.set_lifted(none)
  Orders { patches: @traps.settle(), next: :resume_all_but(@held.keys()) }
}

fn Controller.next_to_pass(self) -> (Thread, Position)? {
  for thread, visit in @visits {
    if visit.is_blocked or @held.has(thread) { continue }
    if @traps.is_needed(visit.position) { return (thread, visit.position) }
  }

  none
}
