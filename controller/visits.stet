// Where each thread stands, and which of the breakpoints there it has hit.

part of stepper

// What has become of a thread at the position where it stands. Inlined calls may begin there, and
// it hits their breakpoints call by call, outermost first.
type Standing =
  // It has only met a step's trap, or begun a step, and none of the user's breakpoints is here.
  // It's shown in the innermost call. The next pause forgets it, so that it hits any that's then
  // set.
  | passing
  // A step has ended here, or a breakpoint has counted it. It's shown in this call, and has yet to
  // hit any breakpoints that are further in.
  | stopped(Scope)
  // It had stopped in this call, and then its instruction failed or was blocked where only a step
  // had a trap. It's shown in the innermost call, but has the same breakpoints yet to hit.
  | tried(Scope)

// Where a thread has arrived. It has to get past any trap at that position before it runs freely.
data Visit {
  position: Position,
  standing: Standing = :passing,
  // True if it couldn't pass the trap alone, which can happen in any standing. It stays behind the
  // trap while the others run, and tries again when it next reports it.
  is_blocked: Bool = false,
}

// Returns the outermost scope in which a thread has yet to hit any breakpoints where it stands.
fn Visit.first_unreached(self) -> Int {
  match @standing {
    :passing => 0
    :stopped(scope) | :tried(scope) => scope + 1
  }
}

// Returns where the developer sees a paused thread, given the position of its next instruction.
// That's none in code without source lines.
export fn Controller.place(self, thread: Thread, position: Position) -> Place? {
  code = try @tables.code_at(position)
  code.place(position, @scope(thread, position))
}

// Returns the scope that the developer sees a thread in.
fn Controller.scope(self, thread: Thread, position: Position) -> Scope {
  claim result
    == if @known_position(thread) == position and @stopped_in(thread) is some(reached) {
      reached
    } else {
      @tables.innermost_scope(position)
    }

  if @is_visiting(thread, position) and @visits[thread].standing is :stopped(scope) {
    scope
  } else {
    @tables.innermost_scope(position)
  }
}

fn Controller.is_visiting(self, thread: Thread, position: Position) -> Bool {
  @visits.get(thread)?.position == position
}

// Has a thread arrive anew at a position where no step of its own ends. It's only passing, unless
// one of the user's breakpoints is there.
fn Controller.begin_visit(edit self, thread: Thread, position: Position) -> Reason? {
  proved require @mode is not :paused and not @held.has(thread)
  claim @makes_hits(thread, result, old self) and (result is not none or @has_made_all_hits(thread))
  claim @known_position(thread) == position and @has_stopped(thread) == @has_breakpoint(position)
  claim @visits[thread].standing is not :tried(_)
  claim has_counted(old @breakpoints, @breakpoints, @way_in(thread, position))
  claim every index, was in old @breakpoints {
    @full_count(@breakpoints[index])
      == (old self).full_count(was)
        + Int(was.is_on and was.sites.has(position))
        - Int((old self).is_short_of(thread, was))
  }

  visit = Visit { position }
  if @traps.user.has(position) {
    return @stop_in(thread, visit, @tables.innermost_scope(position))
  }

  @visits[thread] = visit
  none
}

// Has a thread that stopped on a calling line hit any breakpoints in the inlined calls there. If
// there are none, it stays on that line.
fn Controller.make_remaining_hits(edit self, thread: Thread) -> Reason? {
  proved require not @held.has(thread)
  claim @makes_hits(thread, result, old self)
  claim @keeps_counts(old self)
    and if result is none { @has_made_all_hits(thread) } else { @has_stopped(thread) }
  claim @known_position(thread) == (old self).known_position(thread)
  claim @has_stopped(thread) == (old self).has_stopped(thread)

  visit = @visits[thread]
  first = visit.first_unreached()
  has_more =
    @breakpoints.any(each => each.scope_at(visit.position) is some(scope) and scope >= first)
  if has_more {
    @stop_in(thread, visit, @tables.innermost_scope(visit.position))
  } else {
    none
  }
}

// Takes a thread on from `visit`, which may be new, and stops it in the call `last`. It hits the
// breakpoints on its way, and stops sooner if any is due, which is then the reason to show it.
// Every hit is counted here.
fn Controller.stop_in(edit self, thread: Thread, visit: Visit, last: Scope) -> Reason? {
  proved require visit.first_unreached() <= last and not @held.has(thread)
  spec first = visit.first_unreached()

  claim @makes_hits(thread, result, old self) and @known_position(thread) == visit.position
  claim @stopped_in(thread) is some(scope)
    and first <= scope <= last
    and (result is not none or scope == last)
    and has_counted(old @breakpoints, @breakpoints, Arrival {
      position: visit.position,
      first,
      last: scope,
    })

  claim every index, was in old @breakpoints {
    @full_count(@breakpoints[index])
      == (old self).full_count(was)
        + Int(was.is_on and was.sites.get(visit.position) is some(own) and own >= first)
        - Int((old self).is_short_of(thread, was))
  }

  way = Arrival { position: visit.position, first: visit.first_unreached(), last }

  // Looking for a trap first saves going through every breakpoint.
  due = if @traps.user.has(way.position) { count_hit(edit @breakpoints, way) } else { none }
  @visits[thread] = Visit { ..visit, standing: :stopped(due?.scope else last) }
  :breakpoints(try due?.ids)
}

// Takes a thread that has tried its instruction into the call that the instruction came from. It
// has no hit to make on the way, since every thread makes its hits before any runs.
fn Controller.reach_innermost(edit self, thread: Thread) {
  proved require @visits.has(thread) and not @held.has(thread)

  edit visit = @visits[thread]
  if @traps.user.has(visit.position) {
    visit.standing = :stopped(@tables.innermost_scope(visit.position))
  } else if visit.standing is :stopped(scope) {
    // A step's trap alone mustn't make it miss a breakpoint that's later set in that call.
    visit.standing = :tried(scope)
  }
}

// Leaves each thread that hasn't stopped where it stands to arrive there anew.
fn Controller.forget_passing(edit self) {
  claim @keeps_only_stopped(old self) and @keeps_counts(old self)

  @visits.retain((_, visit) => visit.standing is not :passing)
}
