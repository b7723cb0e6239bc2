// Turns a developer's steps into temporary breakpoints and resume orders for a debugger's host.
//
// The host pauses every thread whenever one of them stops, reports that stop, and follows the
// orders that come back.

import ./breakpoints { Breakpoint, BreakpointId, HitRule, count_hit }
import ./tables { BadTable, Function, Line, Place, Position, Scope, Tables }
import ./traps { Patches, Traps }

pub type Thread = u64

// Why a thread stopped.
pub type Cause =
  // It reached a planted breakpoint, and hasn't run the instruction there.
  | trap
  // It has run the instruction that `run_one` asked for.
  | ran_one
  // The developer asked to pause.
  | paused

pub data Stop {
  thread: Thread,
  cause: Cause,
  // The position of its next instruction, and then each return address, innermost first. Inlined
  // calls aren't listed.
  stack: List<Position>,
}

// Why the developer is shown a stop.
pub type Reason = breakpoints(List<BreakpointId>) | paused

// A stop to show to the developer.
pub data Notice {
  thread: Thread,
  reason: Reason,
  // This is none in code without source lines.
  place: Place?,
}

// What the host does once it has made the patches.
pub type Next =
  // Let every thread run, and report the next stop.
  | resume_all
  // Run one instruction of this thread with all others paused, and report its stop.
  | run_one(Thread)
  // Keep every thread paused, and wait for the developer.
  | show(Notice)

pub data Orders { patches: Patches, next: Next }

// Why a call was refused. It has then changed nothing.
pub type Refusal =
  | not_paused
  | unexpected_stop
  | empty_stack
  | no_statement(Line)
  | unknown_breakpoint

Refusal is Shown {
  fn text(self) -> Text {
    match self {
      :not_paused => "the program isn't paused"
      :unexpected_stop => "that stop can't follow the last orders"
      :empty_stack => "the call stack is empty"
      :no_statement(line) => "no statement begins on line {line.number} of file {line.file}"
      :unknown_breakpoint => "there's no such breakpoint"
    }
  }
}

// What the host was last told to do.
type Mode = paused | running | running_one(Thread)

// Where a thread stopped. Its hit there has been counted, so it has to get past any trap at that
// position before it runs freely.
data Visit { position: Position, scope: Scope }

// Controls one run of one program.
pub type Controller {
  tables: Tables,
  traps: Traps = Traps.new(),
  breakpoints: List<Breakpoint> = [],
  last_id: Int = 0,
  visits: Map<Thread, Visit> = Map(),
  mode: Mode = :paused,
}

// Takes control of a program that's paused, with nothing planted in it. Code that's in none of the
// functions has no source lines.
export fn Controller.new(take functions: List<Function>) -> Controller fails BadTable {
  Controller { tables: Tables.new(functions) }
}

// Sets a breakpoint wherever a statement on a line begins. The program has to be paused.
export fn Controller.set_breakpoint(edit self, line: Line, rule: HitRule) -> (BreakpointId, Patches)
    fails Refusal {
  if @mode is not :paused { fail :not_paused }
  sites = @tables.statements_on(line)
  if sites.is_empty() { fail :no_statement(line) }

  @last_id += 1
  id = BreakpointId(@last_id)
  @traps.add_user(sites.keys())
  @breakpoints.push(Breakpoint { id, sites, rule })
  (id, @traps.settle())
}

// Removes a breakpoint. The program has to be paused.
export fn Controller.remove_breakpoint(edit self, id: BreakpointId) -> Patches fails Refusal {
  if @mode is not :paused { fail :not_paused }
  index = @breakpoints.find_where(each => each.id == id) else fail :unknown_breakpoint

  removed = @breakpoints.remove(index)
  unshared = removed.sites.keys().filter(site => not @breakpoints.any(each => each.sites.has(site)))
  @traps.remove_user(unshared)
  @traps.settle()
}

// Returns how often threads have reached a breakpoint, whether or not that was shown.
export fn Controller.hits(self, id: BreakpointId) -> u64 fails Refusal {
  breakpoint = @breakpoints.first_where(each => each.id == id) else fail :unknown_breakpoint
  breakpoint.hits
}

// Starts or continues a paused program.
export fn Controller.resume(edit self) -> Orders fails Refusal {
  if @mode is not :paused { fail :not_paused }
  @run_on()
}

// Takes the stop that followed the last orders, and returns the next ones. If several threads
// reach traps at once, report one, and leave the others to reach theirs again.
export fn Controller.report(edit self, stop: Stop) -> Orders fails Refusal {
  if not @mode.allows(stop) { fail :unexpected_stop }
  if stop.stack.is_empty() { fail :empty_stack }

  match @notice_for(stop) {
    some(notice) => @pause(notice)
    none => @run_on()
  }
}

fn Mode.allows(self, stop: Stop) -> Bool {
  match self {
    :paused => false
    :running => stop.cause is not :ran_one
    :running_one(thread) => stop.thread == thread
  }
}

// Records a stop, and returns what to show for it, if anything.
fn Controller.notice_for(edit self, stop: Stop) -> Notice? {
  thread = stop.thread
  position = stop.stack[0]
  match stop.cause {
    :trap => @arrive(thread, position)

    // If it's now at another trap, it reports that when all threads resume. Passing that one too
    // could keep the others paused forever, while it spins on something that they'd have done.
    :ran_one => {
      @visits.swap_remove(thread)
      none
    }

    :paused => {
      if not @is_visiting(thread, position) { @visits.swap_remove(thread) }
      Notice { thread, reason: :paused, place: @place(thread, position) }
    }
  }
}

// Counts a thread's arrival at a position, and returns the notice of any breakpoints that are due.
fn Controller.arrive(edit self, thread: Thread, position: Position) -> Notice? {
  due = if @traps.user.has(position) { count_hit(edit @breakpoints, position) } else { none }
  @visits[thread] = Visit { position, scope: due?.scope else @tables.innermost_scope(position) }
  ids = try due?.ids
  Notice { thread, reason: :breakpoints(ids), place: @place(thread, position) }
}

fn Controller.is_visiting(self, thread: Thread, position: Position) -> Bool {
  @visits.get(thread)?.position == position
}

// Returns the scope that the developer sees a thread in.
fn Controller.scope(self, thread: Thread, position: Position) -> Scope {
  if @is_visiting(thread, position) {
    @visits[thread].scope
  } else {
    @tables.innermost_scope(position)
  }
}

// Returns where the developer sees a paused thread, given the position of its next instruction.
// That's none in code without source lines.
export fn Controller.place(self, thread: Thread, position: Position) -> Place? {
  code = try @tables.code_at(position)
  code.place(position, @scope(thread, position))
}

fn Controller.pause(edit self, take notice: Notice) -> Orders {
  @mode = :paused
  @traps.set_lifted(none)
  Orders { patches: @traps.settle(), next: :show(notice) }
}

// Moves the next thread that's at a trap past it, or else lets all threads run.
fn Controller.run_on(edit self) -> Orders {
  if @next_to_pass() is some((thread, position)) {
    @mode = :running_one(thread)
    @traps.set_lifted(position)
    return Orders { patches: @traps.settle(), next: :run_one(thread) }
  }

  @mode = :running
  @visits.clear()
  @traps.set_lifted(none)
  Orders { patches: @traps.settle(), next: :resume_all }
}

fn Controller.next_to_pass(self) -> (Thread, Position)? {
  for thread, visit in @visits {
    if @traps.is_needed(visit.position) { return (thread, visit.position) }
  }

  none
}
