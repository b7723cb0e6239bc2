// Terms for the claims about which breakpoints there are, and which are on.

part of stepper

spec fn Controller.has_id(self, id: BreakpointId) -> Bool {
  any breakpoint in @breakpoints { breakpoint.id == id }
}

// Tells whether a breakpoint that's on is at a position.
spec fn Controller.has_breakpoint(self, position: Position) -> Bool {
  any breakpoint in @breakpoints { breakpoint.is_on and breakpoint.sites.has(position) }
}

spec fn Controller.has_only_users_traps(self) -> Bool {
  every position: Position { @traps.planted.has(position) == @has_breakpoint(position) }
}
