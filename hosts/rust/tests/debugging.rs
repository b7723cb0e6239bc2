use debugger::{engine, engine::Engine, Debugger, Result};
use std::collections::HashSet;
use stet_stepper::{stet, Controller, Flaw, HitRule, Notice, Reason, Refusal, StepKind};

fn line_of(notice: &Notice) -> u32 {
    notice.place.as_ref().unwrap().line.number
}

#[test]
fn stepping_over_a_recursive_call_stays_in_its_frame_while_other_threads_run_the_same_code() -> Result<()> {
    let mut debugger = Debugger::new(Engine::new(&[5, 9, 7]))?;
    let id = debugger.set_breakpoint(9, HitRule::Only(4))?;
    let thread = debugger.resume()?.unwrap().thread;
    let depth = debugger.engine.stack(thread).len();

    let notice = debugger.step(thread, StepKind::Over)?.unwrap();
    assert_eq!((notice.thread, line_of(&notice), notice.reason), (thread, 10, Reason::StepFinished));
    assert_eq!(debugger.engine.stack(thread).len(), depth);
    assert_eq!(debugger.engine.planted, HashSet::from([9]));

    assert_eq!(debugger.resume()?, None);
    assert_eq!(debugger.controller.hits(id)?, 5 + 9 + 7);
    Ok(())
}

#[test]
fn debugging_does_not_change_the_results() -> Result<()> {
    let mut plain = Debugger::new(Engine::new(&[2, 4]))?;
    plain.resume()?;

    let mut stepped = Debugger::new(Engine::new(&[2, 4]))?;
    while stepped.step(1, StepKind::Into)?.unwrap().reason != Reason::ThreadExited {}
    stepped.resume()?;
    assert_eq!(plain.engine.results[&1], 1091);
    assert_eq!(stepped.engine.results, plain.engine.results);
    Ok(())
}

#[test]
fn an_error_cuts_a_step_short_and_leaves_only_the_users_breakpoints() -> Result<()> {
    let mut debugger = Debugger::new(Engine::new(&[-1]))?;
    let id = debugger.set_breakpoint(2, HitRule::Always)?;
    debugger.resume()?;

    let notice = debugger.step(1, StepKind::Over)?.unwrap();
    assert_eq!((line_of(&notice), notice.reason, notice.step_cut_short), (7, Reason::Error, true));
    assert_eq!(debugger.engine.planted, HashSet::from([1]));
    debugger.remove_breakpoint(id)?;
    assert!(debugger.engine.planted.is_empty());
    Ok(())
}

#[test]
fn the_host_reports_a_stall_when_every_thread_is_held() -> Result<()> {
    let mut debugger = Debugger::new(Engine::new(&[2, 4]))?;
    let id = debugger.set_breakpoint(2, HitRule::Always)?;
    // There's no such thread.
    debugger.controller.follow(3)?;
    for thread in [1, 2] {
        let notice = debugger.resume()?.unwrap();
        assert_eq!((notice.thread, notice.reason), (thread, Reason::Breakpoints(vec![id])));
        assert_eq!(debugger.engine.stack(2), [1]);
    }

    assert_eq!(debugger.resume()?, None);
    assert_eq!((debugger.controller.hits(id)?, debugger.engine.results.len()), (2, 2));
    Ok(())
}

#[test]
fn a_breakpoint_misses_the_hits_while_it_is_off_and_then_counts_on() -> Result<()> {
    let mut debugger = Debugger::new(Engine::new(&[9]))?;
    let busy = debugger.set_breakpoint(10, HitRule::Always)?;
    debugger.set_breakpoint(10, HitRule::Only(8))?;
    debugger.resume()?;

    debugger.switch_breakpoint(busy, false)?;
    debugger.resume()?;
    assert_eq!((debugger.controller.is_on(busy)?, debugger.controller.hits(busy)?), (false, 1));

    debugger.switch_breakpoint(busy, true)?;
    assert_eq!(debugger.resume()?.unwrap().reason, Reason::Breakpoints(vec![busy]));
    assert_eq!((debugger.controller.is_on(busy)?, debugger.controller.hits(busy)?), (true, 2));
    Ok(())
}

#[test]
fn mistakes_come_back_as_errors_and_leave_the_controller_usable() -> Result<()> {
    let twice = [engine::tables(), engine::tables()].concat();
    let refused = Controller::new(&twice);
    assert!(matches!(refused, Err(stet::Error::Failed(bad)) if matches!(bad.flaw, Flaw::Overlaps(_))));

    let mut controller = Controller::new(&engine::tables())?;
    let never = controller.set_breakpoint(&engine::line(2), &HitRule::MultiplesOf(0));
    assert!(matches!(never, Err(stet::Error::Call(_))));
    assert!(matches!(controller.step(1, StepKind::Out, &[1]), Err(stet::Error::Failed(Refusal::NoCaller))));
    controller.resume()?;
    Ok(())
}
