fn breakpoint(id: Int, rule: HitRule, position: Position, scope: Scope = 0) -> Breakpoint {
  Breakpoint { id: BreakpointId(id), sites: Map.of_pairs([(position, scope)]), rule }
}

// Returns which of the first six hits are shown.
fn hits_shown(rule: HitRule) -> List<Int> {
  var breakpoints: List<Breakpoint> = [breakpoint(1, rule, 7)], shown = List<Int>()
  for hit in 1..=6 {
    if count_hit(edit breakpoints, Arrival { position: 7, first: 0, last: 0 }) is not none {
      shown.push(hit)
    }
  }

  shown
}

expect hits_shown(:always) == [1, 2, 3, 4, 5, 6]
expect hits_shown(:only(3)) == [3]
expect hits_shown(:from(5)) == [5, 6]
expect hits_shown(:multiples_of(3)) == [3, 6]

test "breakpoints that share a position count the hit call by call, up to the first that's due" {
  var breakpoints: List<Breakpoint> = [
    breakpoint(1, :always, 7, 2),
    breakpoint(2, :only(2), 7, 1),
    breakpoint(3, :always, 8),
    breakpoint(4, :always, 7, 2),
  ]

  whole = Arrival { position: 7, first: 0, last: 2 }
  innermost = Due { ids: [BreakpointId(1), BreakpointId(4)], scope: 2 }
  expect count_hit(edit breakpoints, whole) == innermost
  expect count_hit(edit breakpoints, whole) == Due { ids: [BreakpointId(2)], scope: 1 }
  expect breakpoints.map(each => each.hits) == [1, 2, 0, 1]
  expect count_hit(edit breakpoints, Arrival { ..whole, first: 2 }) == innermost
  expect breakpoints.map(each => each.hits) == [2, 2, 0, 2]
}
