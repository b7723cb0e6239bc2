fn breakpoint(id: Int, rule: HitRule, position: Position, scope: Scope = 0) -> Breakpoint {
  Breakpoint { id: BreakpointId(id), sites: Map.of_pairs([(position, scope)]), rule }
}

// Returns which of the first six hits are shown.
fn hits_shown(rule: HitRule) -> List<Int> {
  var breakpoints: List<Breakpoint> = [breakpoint(1, rule, 7)], shown = List<Int>()
  for hit in 1..=6 {
    if count_hit(edit breakpoints, 7) is not none { shown.push(hit) }
  }

  shown
}

expect hits_shown(:always) == [1, 2, 3, 4, 5, 6]
expect hits_shown(:only(3)) == [3]
expect hits_shown(:from(5)) == [5, 6]
expect hits_shown(:multiples_of(3)) == [3, 6]

test "breakpoints that share a position each count the hit" {
  var breakpoints: List<Breakpoint> = [
    breakpoint(1, :always, 7, 2),
    breakpoint(2, :only(2), 7, 1),
    breakpoint(3, :always, 8),
  ]

  expect count_hit(edit breakpoints, 7) == Due { ids: [BreakpointId(1)], scope: 2 }
  expect count_hit(edit breakpoints, 7) == Due { ids: [BreakpointId(1), BreakpointId(2)], scope: 1 }
  expect breakpoints.map(each => each.hits) == [2, 2, 0]
}
