// The user's own breakpoints, and their hit counts.

import ./tables { Position, Scope }

pub type BreakpointId = distinct Int

pub type HitNumber = u64 where it >= 1

// Which hits of a breakpoint are shown. All threads add to one count, whose first hit is number 1.
pub type HitRule = always | only(HitNumber) | from(HitNumber) | multiples_of(HitNumber)

fn HitRule.shows(self, hit: u64) -> Bool {
  match self {
    :always => true
    :only(number) => hit == number
    :from(number) => hit >= number
    :multiples_of(number) => hit % number == 0
  }
}

pub data Breakpoint {
  id: BreakpointId,
  // Where its line's statements begin, and in which scope.
  sites: Map<Position, Scope>,
  rule: HitRule,
  hits: u64 = 0,
}

// The breakpoints that a hit should be shown for, and the outermost of their scopes.
pub data Due { ids: List<BreakpointId>, scope: Scope }

// Counts a hit for every breakpoint at a position. Returns none if no rule asks to show it.
pub fn count_hit(edit breakpoints: List<Breakpoint>, position: Position) -> Due? {
  var ids = List<BreakpointId>(), scopes = List<Scope>()
  for edit breakpoint in breakpoints {
    scope = breakpoint.sites.get(position) else continue
    breakpoint.hits += 1
    if breakpoint.rule.shows(breakpoint.hits) {
      ids.push(breakpoint.id)
      scopes.push(scope)
    }
  }

  Due { ids, scope: try scopes.min() }
}
