// A random developer debugs a random program, whose threads are scheduled at random. Every order is
// checked, and each stop that's shown is compared with what the model expects. In some sessions the
// developer also follows threads, so that others are held, and switches breakpoints off and on.
//
// programs.tests makes up the program, engine.tests runs it, and developer.tests gives the
// commands. model.tests says what should be shown, and referee.tests checks the orders that
// host.tests obeys.

import ./developer { debug_to_the_end }

test "every order is safe, and every stop is the one that the model expects" (seed: u32) {
  _ = debug_to_the_end(seed, false)
}

test "orders are safe and stops match the model while threads are followed and held" (seed: u32) {
  _ = debug_to_the_end(seed, true)
}

test "orders are safe and stops match the model while breakpoints are switched off and on" (
  seed: u32,
  may_follow: Bool,
) {
  _ = debug_to_the_end(seed, may_follow, may_switch: true)
}

test "2,000 fixed sessions match the model, and reach the rarer cases of steps and threads" {
  tallies = List.filled_by(2000, seed => debug_to_the_end(seed, false))
  expect tallies.sum(tally => tally.engine.new_numbers) > 500
  expect tallies.sum(tally => tally.engine.reused_numbers) > 500
  expect tallies.sum(tally => tally.engine.waits_under_traps) > 500
  expect tallies.sum(tally => tally.engine.overtaken_orders) > 20
  expect tallies.sum(tally => tally.model.stops_without_running) > 100
  expect tallies.sum(tally => tally.model.unseen_hits_without_running) > 100
  expect tallies.sum(tally => tally.model.stepped_conditional_tail_calls) > 5000
  expect tallies.sum(tally => tally.model.stepped_marked_instructions) > 5000
  expect tallies.sum(tally => tally.model.breakpoints_set_at_steps_traps) > 100
  expect tallies.sum(tally => tally.model.tries_from_calling_lines) > 100
  expect tallies.sum(tally => tally.model.handlers_at_starts_of_calls) > 100
}

test "2,000 fixed sessions that follow threads match the model, and reach holds and stalls" {
  tallies = List.filled_by(2000, seed => debug_to_the_end(seed, true))
  expect tallies.sum(tally => tally.model.holds) > 5000
  expect tallies.sum(tally => tally.model.holds_without_running) > 100
  expect tallies.sum(tally => tally.engine.held_exits) > 100
  expect tallies.sum(tally => tally.model.releases_by_removal) > 1000
  expect tallies.sum(tally => tally.engine.stalls_under_traps) > 1000
  expect tallies.sum(tally => tally.engine.stalls - tally.engine.stalls_under_traps) > 500
}

test "2,000 fixed sessions that switch breakpoints match the model, and meet ones that are off" {
  tallies = List.filled_by(2000, seed => debug_to_the_end(seed, seed % 4 > 0, may_switch: true))
  expect tallies.sum(tally => tally.model.arrivals_while_off) > 5000
  expect tallies.sum(tally => tally.model.switches_on_under_threads) > 1000
  expect tallies.sum(tally => tally.model.holds_without_traps) > 1000
  expect tallies.sum(tally => tally.model.held_hits_shown_while_off) > 200
}
