// The user's own breakpoints, and their hit counts.

import ./tables { Position, Scope }

pub type BreakpointId = distinct Int

pub type HitNumber = u64 where it >= 1

// Which hits of a breakpoint are shown. All threads add to one count, whose first hit is number 1.
pub type HitRule = always | only(HitNumber) | from(HitNumber) | multiples_of(HitNumber)

fn HitRule.shows(self, hit: u64) -> Bool {
  match self {
    :always => true
    :only(number) => hit == number
    :from(number) => hit >= number
    :multiples_of(number) => hit % number == 0
  }
}

pub data Breakpoint {
  id: BreakpointId,
  // Where its line's statements begin, and in which scope.
  sites: Map<Position, Scope>,
  rule: HitRule,
  hits: u64 = 0,
}

// The breakpoints that a hit should be shown for, and the outermost of their scopes.
pub data Due { ids: List<BreakpointId>, scope: Scope }

// Tells whether a breakpoint is hit when a thread arrives at a position. None means no arrival.
pub spec fn Breakpoint.is_hit_by(self, arrival: Position?) -> Bool {
  arrival is some(position) and @sites.has(position)
}

// Tells whether a breakpoint is in an inlined call that a thread has yet to reach, if the thread is
// shown in `scope` at a position. A caller is numbered before its inlined calls.
pub spec fn Breakpoint.lies_ahead(self, position: Position, scope: Scope) -> Bool {
  @sites.get(position) is some(own) and own > scope
}

// Tells whether a breakpoint that has counted an arrival asks for it to be shown.
pub spec fn Breakpoint.is_due(self, arrival: Position?) -> Bool {
  @is_hit_by(arrival) and match @rule {
    :always => true
    :only(number) => @hits == number
    :from(number) => @hits >= number
    :multiples_of(number) => @hits % number == 0
  }
}

pub spec fn due_ids(breakpoints: [Breakpoint], arrival: Position?) -> [BreakpointId] {
  breakpoints.filter(each => each.is_due(arrival)).map(each => each.id)
}

// Tells whether an arrival has added one hit to each breakpoint there, and changed nothing else.
pub spec fn has_counted(before: [Breakpoint], after: [Breakpoint], arrival: Position?) -> Bool {
  after.size == before.size and every index, was in before {
    identical(after[index], Breakpoint { ..was, hits: after[index].hits })
      and after[index].hits == was.hits + if was.is_hit_by(arrival) { 1 } else { 0 }
  }
}

// Counts a hit for every breakpoint at a position. Returns none if no rule asks to show it.
pub fn count_hit(edit breakpoints: List<Breakpoint>, position: Position) -> Due? {
  claim has_counted(old breakpoints, breakpoints, position)
  claim match result {
    some(due) => not due.ids.is_empty() and due.ids == due_ids(breakpoints, position)
    none => due_ids(breakpoints, position).is_empty()
  }

  var ids = List<BreakpointId>(), scopes = List<Scope>()
  for edit breakpoint in breakpoints {
    scope = breakpoint.sites.get(position) else continue
    breakpoint.hits += 1
    if breakpoint.rule.shows(breakpoint.hits) {
      ids.push(breakpoint.id)
      scopes.push(scope)
    }
  }

  Due { ids, scope: try scopes.min() }
}
