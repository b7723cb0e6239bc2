// Turns a developer's steps into temporary breakpoints and resume orders for a debugger's host.
//
// The host pauses every thread whenever one of them stops, reports that stop, and follows the
// orders that come back.

// The controller's code, by subject.
part controller/messages
part controller/breakpoint_calls
part controller/visits
part controller/stepping
part controller/holding
part controller/reports
part controller/running

// The terms that its claims are stated in, by subject. None of these is ever built.
part promises/breakpoints
part promises/visits
part promises/hits
part promises/stepping
part promises/holding
part promises/reports
part promises/running

import ./breakpoints {
  Arrival, Breakpoint, BreakpointId, HitRule, count_hit, counts_only_while_on, due_ids,
  has_come_due, has_counted, has_same_rules, has_shown_due_hits,
}
import ./steps { Step, StepKind, begins_statement_at, has_nowhere_to_end }
import ./tables { BadTable, Function, Line, Place, Position, Scope, Tables }
import ./traps { Patches, Traps }

// Controls one run of one program.
pub type Controller {
  tables: Tables,
  traps: Traps = Traps.new(),
  breakpoints: List<Breakpoint> = [],
  last_id: Int = 0,
  visits: Map<Thread, Visit> = Map(),
  stepping: Stepping? = none,
  following: Thread? = none,
  held: Holds = Map(),
  mode: Mode = :paused,
}
  // Running and stepping never add, move or drop one of the user's breakpoints.
  claim every pub method except [set_breakpoint, remove_breakpoint, switch_breakpoint] {
    identical(@traps.user, old @traps.user)
  }
  claim every position: Position { @traps.user.has(position) == @has_breakpoint(position) }
  // A thread in the innermost call at a position has come to all of the breakpoints there.
  claim every breakpoint in @breakpoints {
    every position, scope in breakpoint.sites { @tables.has_scope(position, scope) }
  }
  // A breakpoint's count never changes while it's off, or by being switched.
  claim every pub method { counts_only_while_on(old @breakpoints, @breakpoints) }
  claim every method { identical(@tables, old @tables) }
  // No id is given twice, even after its breakpoint has been removed.
  claim every method { @last_id >= old @last_id }
  claim every index, breakpoint in @breakpoints {
    Int(breakpoint.id) <= @last_id
      and every earlier in 0..index { @breakpoints[earlier].id != breakpoint.id }
  }
  // Only the calls that give orders change what's known of the threads.
  claim every pub method except [resume, step, report, report_stall] {
    identical(@visits, old @visits) and @mode == old @mode
  }
  claim every pub method except [resume, step, report, report_stall, remove_breakpoint] {
    identical(@held, old @held)
  }
  claim every pub method except [follow, unfollow, report] { @following == old @following }
  // A thread that's only passing has no breakpoint to miss, and can't have one set under it.
  claim every _, visit in @visits {
    if visit.standing is :passing { @mode is not :paused and not @traps.user.has(visit.position) }
  }
  claim every thread, ids in @held { @has_stopped_at(thread, ids) }
  claim if @stepping is some(stepping) { not @is_bystander(stepping.thread) }
  // No thread runs while a breakpoint where it stands has yet to count it.
  claim every pub method {
    if (old self).leaves_no_hit_behind() { @leaves_no_hit_behind() }
  }
  claim every position: Position {
    if @step_needs(position) { @traps.temporary.has(position) }
  }
  claim if @mode is :paused {
    @stepping is none
      and @traps.temporary.is_empty()
      and @traps.lifted is none
      and @has_only_users_traps()
  }

// Takes control of a program that's paused, with nothing planted in it. Code that's in none of the
// functions has no source lines.
export fn Controller.new(take functions: List<Function>) -> Controller fails BadTable {
  claim if succeeds {
    result.traps.planted.is_empty()
      and result.breakpoints.is_empty()
      and result.visits.is_empty()
      and result.following is none
      and result.held.is_empty()
      and result.mode is :paused
  }

  Controller { tables: Tables.new(functions) }
}
