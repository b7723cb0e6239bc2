// What a host tells the controller, and what it gets back.

part of stepper

pub type Thread = u64

// Why a thread stopped.
pub type Cause =
  // It reached a planted breakpoint, and hasn't run the instruction there.
  | trap
  // It has run the instruction that `run_one` asked for. Report this before a pause or an error
  // that came with it, since an instruction that jumps to itself would seem not to have run. In
  // between, make the patches that come back, but run nothing.
  | ran_one
  // It can't run that instruction until another thread has done something, such as free a lock.
  | blocked
  // The developer asked to pause, or to cancel a step.
  | paused
  // It met an error that the developer should see.
  | error
  // An error has unwound it to a handler, whose first instruction it hasn't run. Report each one,
  // since that may have removed a step's frame.
  | caught
  // It has ended, and has no stack.
  | exited

pub data Stop {
  thread: Thread,
  cause: Cause,
  // The position of its next instruction, and then each return address, innermost first. Inlined
  // calls aren't listed.
  stack: List<Position>,
}

// Why the developer is shown a stop.
pub type Reason =
  | step_finished
  // The breakpoints here, all in one call, whose rules ask to show this hit.
  | breakpoints(List<BreakpointId>)
  | paused
  | error
  // An error left the call that was being stepped, and the thread is at its handler.
  | unwound
  // The thread that was being stepped or followed has ended.
  | thread_exited

// A stop to show to the developer.
pub data Notice {
  thread: Thread,
  reason: Reason,
  // This is none in code without source lines, and for a thread that has ended.
  place: Place?,
  // True if a step was under way, in any thread, and was canceled before it could finish.
  step_cut_short: Bool,
}

// A hit that came due while another thread was followed, and has yet to be shown.
pub data HeldHit { thread: Thread, breakpoints: List<BreakpointId>, place: Place }

// What the host does once it has made the patches.
pub type Next =
  // Keep these held threads paused, let every other run, and report the next stop. The one with the
  // oldest hit is first.
  | resume_all_but(List<Thread>)
  // Run one instruction of this thread with all others paused, and report its stop.
  | run_one(Thread)
  // Keep every thread paused, and wait for the developer.
  | show(Notice)

pub data Orders { patches: Patches, next: Next }

// Why a call was refused. It has then changed nothing.
pub type Refusal =
  | not_paused
  | unexpected_stop
  | empty_stack
  | no_statement(Line)
  | unknown_breakpoint
  // The step could only end in a caller, and no caller has source lines.
  | no_caller
  // Another thread is being followed, and only that one can be stepped.
  | not_followed

Refusal is Shown {
  fn text(self) -> Text {
    match self {
      :not_paused => "the program isn't paused"
      :unexpected_stop => "that stop can't follow the last orders"
      :empty_stack => "the call stack is empty"
      :no_statement(line) => "no statement begins on line {line.number} of file {line.file}"
      :unknown_breakpoint => "there's no such breakpoint"
      :no_caller => "no caller has source lines"
      :not_followed => "another thread is being followed"
    }
  }
}
