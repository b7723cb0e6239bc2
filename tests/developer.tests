// A random developer, who gives each command to both the controller and the model, and expects the
// same answers from them.

import random { Rng }
import ../breakpoints { HitRule }
import ../stepper { Notice, Orders, Thread }
import ../steps { StepKind }
import ../tables { Line }
import ./engine { Engine, EngineTally }
import ./host { Host }
import ./model { ModelTally, Watched }
import ./programs { Instruction, included_file, max_statements, random_program }
import ./referee { Referee }

pub data Tally { engine: EngineTally, model: ModelTally }

// Debugs a random program until it ends.
pub fn debug_to_the_end(seed: i128, may_follow: Bool, may_switch: Bool = false) -> Tally {
  var rng = random.new(seed)
  program = random_program(edit rng)
  var host = Host.new(program.functions)
  engine = Engine.new(program, edit rng)
  var referee = Referee { rng, engine }
  loop {
    live = referee.engine.live_threads()
    thread = referee.rng.choice(live) else break
    expect_only_users_traps(host, referee)

    if may_follow and referee.rng.chance(0.1) { change_following(edit host, edit referee, thread) }
    while may_switch and not referee.model.breakpoints.is_empty() and referee.rng.chance(0.3) {
      switch_breakpoint(edit host, edit referee)
    }

    // Mostly staying with one thread makes long chains of steps.
    usual = referee.model.followed else live[0]
    chosen = if referee.rng.chance(0.7) { usual } else { thread }
    give_command(edit host, edit referee, chosen)
    expect_same_answers(host, referee)
  }

  Tally { engine: referee.engine.tally, model: referee.model.tally }
}

fn give_command(edit host: Host, edit referee: Referee, thread: Size) {
  match referee.rng.below(16) {
    0 | 1 => set_breakpoint(edit host, edit referee, thread)
    2 | 3 => remove_breakpoint(edit host, edit referee)
    4 => resume(edit host, edit referee)
    5..=10 => take_step(edit host, edit referee, thread, :into)
    11..=13 => take_step(edit host, edit referee, thread, :over)
    else => take_step(edit host, edit referee, thread, :out)
  }
}

// Half of the lines are those of the calls where a thread stands, which may share a position.
fn random_line(here: Instruction, edit rng: Rng) -> Line {
  if rng.chance(0.5) and rng.choice(here.levels) is some(level) { return level.line }
  Line { file: u32(rng.below(included_file + 1)), number: u32(1 + rng.below(max_statements)) }
}

fn random_rule(edit rng: Rng) -> HitRule {
  n = u64(1 + rng.below(5))
  match rng.below(4) {
    0 => :always
    1 => :only(n)
    2 => :from(n)
    else => :multiples_of(n)
  }
}

fn set_breakpoint(edit host: Host, edit referee: Referee, thread: Size) {
  line = random_line(referee.engine.instruction(thread), edit referee.rng)
  rule = random_rule(edit referee.rng)
  if referee.engine.program.code.all(instruction => instruction.level_beginning(line) is none) {
    expect host.controller.set_breakpoint(line, rule) fails :no_statement(_)
    return
  }

  (id, patches) = host.controller.set_breakpoint(line, rule)
  host.patch(patches)
  referee.model.set_breakpoint(referee.engine, thread, Watched { id, line, rule })
}

fn remove_breakpoint(edit host: Host, edit referee: Referee) {
  if referee.model.breakpoints.is_empty() { return }
  index = referee.rng.below(referee.model.breakpoints.size)
  host.patch(host.controller.remove_breakpoint(referee.model.breakpoints[index].id))
  referee.model.remove_breakpoint(index)
}

// Now and then it's switched to the state that it's already in.
fn switch_breakpoint(edit host: Host, edit referee: Referee) {
  index = referee.rng.below(referee.model.breakpoints.size)
  was = referee.model.breakpoints[index]
  is_on = if referee.rng.chance(0.8) { not was.is_on } else { was.is_on }
  host.patch(host.controller.switch_breakpoint(was.id, is_on))
  referee.model.switch_breakpoint(referee.engine, index, is_on)
  expect_only_users_traps(host, referee)
}

fn change_following(edit host: Host, edit referee: Referee, thread: Size) {
  if referee.rng.chance(0.7) {
    host.controller.follow(Thread(thread))
    referee.model.followed = thread
  } else {
    host.controller.unfollow()
    referee.model.followed = none
  }
}

fn resume(edit host: Host, edit referee: Referee) {
  orders = host.controller.resume()
  referee.expected = referee.model.resume(referee.engine)
  run_to_next_stop(edit host, edit referee, orders)
}

fn take_step(edit host: Host, edit referee: Referee, thread: Size, kind: StepKind) {
  stack = referee.engine.stack(thread)
  if referee.model.followed is some(followed) and followed != thread {
    expect host.controller.step(Thread(thread), kind, stack) fails :not_followed
  } else if referee.model.has_no_caller(referee.engine, thread, kind) {
    expect host.controller.step(Thread(thread), kind, stack) fails :no_caller
  } else {
    orders = host.controller.step(Thread(thread), kind, stack)
    referee.expected = referee.model.start_step(referee.engine, thread, kind)
    run_to_next_stop(edit host, edit referee, orders)
  }
}

fn run_to_next_stop(edit host: Host, edit referee: Referee, orders: Orders) {
  notice = host.obey(orders, edit referee)
  expect notice == referee.expected
  if notice is not none { expect_only_users_traps(host, referee) }
}

fn expect_only_users_traps(host: Host, referee: Referee) {
  expect host.planted == referee.model.user_positions(referee.engine)
}

fn expect_same_answers(host: Host, referee: Referee) {
  controller = host.controller
  model = referee.model
  engine = referee.engine
  expect controller.followed() == model.followed.map(followed => Thread(followed))
  expect controller.held_hits() == model.held_hits(engine)
  for watched in model.breakpoints {
    expect controller.hits(watched.id) == watched.hits
    expect controller.is_on(watched.id) == watched.is_on
  }

  for thread in engine.live_threads() {
    expect controller.place(Thread(thread), engine.position(thread)) == model.place(engine, thread)
  }
}
