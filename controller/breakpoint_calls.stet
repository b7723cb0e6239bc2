// The calls that set, remove, switch and ask about the user's breakpoints.

part of stepper

// Sets a breakpoint wherever a statement on a line begins. The program has to be paused.
export fn Controller.set_breakpoint(edit self, line: Line, rule: HitRule) -> (BreakpointId, Patches)
    fails Refusal {
  spec statements = (old @tables).statements_on(line)

  claim succeeds == (old @mode is :paused and not statements.is_empty())
  claim if fails { identical(self, old self) }
  claim if succeeds {
    result.1.turn(old @traps.planted, @traps.planted) and @has_only_users_traps()
  }

  // It starts on and with no hits, and the others stay as they were.
  claim if succeeds {
    added = Breakpoint { id: result.0, sites: statements, rule, hits: 0, is_on: true }
    Int(added.id) > old @last_id and identical(@breakpoints, old @breakpoints + [added])
  }

  if @mode is not :paused { fail :not_paused }
  sites = @tables.statements_on(line)
  if sites.is_empty() { fail :no_statement(line) }

  @last_id += 1
  id = BreakpointId(@last_id)
  @traps.add_user(sites.keys())
  @breakpoints.push(Breakpoint { id, sites, rule })
  (id, @traps.settle())
}

// Removes a breakpoint, from any held hits too. A thread that was held for it alone is no longer
// held. The program has to be paused.
export fn Controller.remove_breakpoint(edit self, id: BreakpointId) -> Patches fails Refusal {
  claim succeeds == (old @mode is :paused and (old self).has_id(id))
  claim if fails { identical(self, old self) }
  claim if succeeds {
    result.turn(old @traps.planted, @traps.planted) and @has_only_users_traps()
  }

  // The others stay as they were.
  claim if succeeds {
    every at, breakpoint in old @breakpoints {
      if breakpoint.id == id { identical(@breakpoints, (old @breakpoints).without(at)) }
    }
  }

  // Each held hit keeps its other breakpoints and its turn, and is only dropped if it has no other.
  claim if succeeds { has_dropped(old @held, @held, id) }

  if @mode is not :paused { fail :not_paused }
  index = @index_of(id)

  drop_breakpoint(edit @held, id)
  removed = @breakpoints.remove(index)
  @traps.remove_user(unwatched(removed.sites.keys(), @breakpoints))
  @traps.settle()
}

// Switches a breakpoint on or off. One that's off keeps its id, its rule and its count, but no
// thread hits it. A hit that's already held stays held. The program has to be paused.
export fn Controller.switch_breakpoint(edit self, id: BreakpointId, is_on: Bool) -> Patches
    fails Refusal {
  claim succeeds == (old @mode is :paused and (old self).has_id(id))
  claim if fails { identical(self, old self) }
  claim if succeeds {
    result.turn(old @traps.planted, @traps.planted) and @has_only_users_traps()
  }

  // It keeps its id, its rule and its count, and the others stay as they were.
  claim if succeeds {
    @breakpoints.size == old @breakpoints.size and every at, was in old @breakpoints {
      identical(@breakpoints[at], if was.id == id { Breakpoint { ..was, is_on } } else { was })
    }
  }

  // Switching it to the state that it's in needs no patch.
  claim every was in old @breakpoints {
    if succeeds and was.id == id and was.is_on == is_on {
      result.plant.is_empty() and result.lift.is_empty()
    }
  }

  if @mode is not :paused { fail :not_paused }
  index = @index_of(id)

  @breakpoints[index].is_on = is_on
  sites = @breakpoints[index].sites.keys()
  if is_on { @traps.add_user(sites) } else { @traps.remove_user(unwatched(sites, @breakpoints)) }
  @traps.settle()
}

// Returns how often threads have reached a breakpoint while it was on, shown or not.
export fn Controller.hits(self, id: BreakpointId) -> u64 fails Refusal {
  claim succeeds == @has_id(id)
  claim every each in @breakpoints {
    if each.id == id { succeeds and result == each.hits }
  }

  @breakpoints[@index_of(id)].hits
}

// Tells whether a breakpoint is switched on, as a new one is.
export fn Controller.is_on(self, id: BreakpointId) -> Bool fails Refusal {
  claim succeeds == @has_id(id)
  claim every each in @breakpoints {
    if each.id == id { succeeds and result == each.is_on }
  }

  @breakpoints[@index_of(id)].is_on
}

fn Controller.index_of(self, id: BreakpointId) -> Size fails Refusal {
  @breakpoints.find_where(each => each.id == id) else fail :unknown_breakpoint
}

// Returns the positions where none of the breakpoints can be hit.
fn unwatched(positions: [Position], breakpoints: [Breakpoint]) -> List<Position> {
  claim every position: Position {
    result.has(position)
      == (positions.has(position)
        and every each in breakpoints { not (each.is_on and each.sites.has(position)) })
  }

  positions.filter(position => breakpoints.all(each => each.scope_at(position) is none))
}
