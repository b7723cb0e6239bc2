// Keeps track of what's planted in the program. A trap is one patched instruction, which any number
// of the user's breakpoints and a step's temporary one may share.

import ./tables { Position }

// Changes for the host to make while every thread is paused. No position is listed twice.
pub data Patches { plant: List<Position>, lift: List<Position> }

pub type Traps {
  // Where the user has breakpoints.
  pub readonly user: Set<Position> = Set(),
  // Where the current step needs to hear of threads.
  pub readonly temporary: Set<Position> = Set(),
  // The trap that's out of the way while one thread runs the instruction under it.
  pub readonly lifted: Position? = none,
  // What's in the program once the host has made the patches that it's been given.
  pub readonly planted: Set<Position> = Set(),
  // Where a patch may be due. This saves each stop from looking at every trap.
  unsettled: List<Position> = [],
}
  claim every position: Position {
    @unsettled.has(position) or @planted.has(position) == @belongs(position)
  }

// Tells whether a position should have a trap in it now.
pub spec fn Traps.belongs(self, position: Position) -> Bool {
  (@user.has(position) or @temporary.has(position)) and @lifted != position
}

// Tells whether the patches are just what turns one set of traps into another.
pub spec fn Patches.turn(self, before: Set<Position>, after: Set<Position>) -> Bool {
  every position: Position {
    @plant.has(position) == (after.has(position) and not before.has(position))
      and @lift.has(position) == (before.has(position) and not after.has(position))
  }
}

pub fn Traps.new() -> Traps { Traps {} }

// Tells whether a position needs a trap while all threads run.
pub fn Traps.is_needed(self, position: Position) -> Bool {
  @user.has(position) or @temporary.has(position)
}

pub fn Traps.add_user(edit self, positions: [Position]) {
  @user.extend(positions)
  @unsettled.extend(positions)
}

pub fn Traps.remove_user(edit self, positions: [Position]) {
  claim every position: Position {
    @user.has(position) == ((old @user).has(position) and not positions.has(position))
  }

  for position in positions { @user.swap_remove(position) }
  @unsettled.extend(positions)
}

// Replaces all of the temporary breakpoints.
pub fn Traps.set_temporary(edit self, positions: [Position]) {
  @unsettled.extend(@temporary.keys())
  @unsettled.extend(positions)
  @temporary = Set.of(positions)
}

// Puts back the trap that was lifted, if any, and lifts this one, if any.
pub fn Traps.set_lifted(edit self, position: Position?) {
  if @lifted is some(before) { @unsettled.push(before) }
  if position is some(now) { @unsettled.push(now) }
  @lifted = position
}

// Returns the patches that bring the program up to date, and takes them as made.
pub fn Traps.settle(edit self) -> Patches {
  claim every position: Position { @planted.has(position) == @belongs(position) }
  claim result.turn(old @planted, @planted)

  var patches = Patches { plant: [], lift: [] }
  for index, position in @unsettled {
    invariant every other: Position {
      @planted.has(other)
        == if @unsettled[..index].has(other) { @belongs(other) } else { (old @planted).has(other) }
    }

    invariant patches.turn(old @planted, @planted)

    if @is_needed(position) and @lifted != position {
      if @planted.add(position) { patches.plant.push(position) }
    } else if @planted.swap_remove(position) {
      patches.lift.push(position)
    }
  }

  @unsettled.clear()
  patches
}
