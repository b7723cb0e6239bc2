//! Large inputs. To see their times, run these with `--release` and `--nocapture`.

use debugger::{engine::line, Result};
use std::time::Instant;
use stet_stepper::{Cause, Controller, Function, HitRule, InlinedCall, Next, Reason, Row, StepKind, Stop};

const FUNCTIONS: u64 = 100_000;
const LINES: u64 = 20;
const WORKERS: u64 = 3000;

fn timed<T>(what: &str, work: impl FnOnce() -> T) -> T {
    let start = Instant::now();
    let result = work();
    println!("{what}: {:.1?}", start.elapsed());
    result
}

/// Line n is at positions 2n and 2n + 1.
fn function(index: u64) -> Function {
    let lines = index * LINES..(index + 1) * LINES;
    let rows = lines.clone().map(|n| Row::with_defaults(2 * n, line(n as u32))).collect();
    Function::with_defaults(format!("f{index}"), rows, 2 * lines.end)
}

fn pass(controller: &mut Controller, thread: u64, stack: Vec<u64>) -> Result<()> {
    let mut stop = Stop { thread, cause: Cause::Trap, stack };
    assert_eq!(controller.report(&stop)?.next, Next::RunOne(thread));
    stop.cause = Cause::RanOne;
    stop.stack[0] += 1;
    assert_eq!(controller.report(&stop)?.next, Next::ResumeAllBut(vec![]));
    Ok(())
}

fn finishes(controller: &mut Controller, stack: Vec<u64>) -> Result<bool> {
    let orders = controller.report(&Stop { thread: 0, cause: Cause::Trap, stack })?;
    Ok(matches!(orders.next, Next::Show(notice) if notice.reason == Reason::StepFinished))
}

#[test]
fn two_million_lines_a_thousand_threads_and_a_deep_recursion() -> Result<()> {
    let functions: Vec<Function> = (0..FUNCTIONS).rev().map(function).collect();
    let mut controller = timed("load", || Controller::new(&functions))?;
    timed("set 100 breakpoints", || {
        (1000..1100).try_for_each(|n| controller.set_breakpoint(&line(n), &HitRule::From(u64::MAX)).map(drop))
    })?;

    let orders = timed("start a step into", || controller.step(0, StepKind::Into, &[2]))?;
    assert!(orders.patches.plant.len() as u64 >= FUNCTIONS);
    timed("pass 100,000 hits during it", || {
        (0..100_000).try_for_each(|hit| pass(&mut controller, 1 + hit % 1000, vec![2000 + hit % 100 * 2]))
    })?;
    assert!(timed("finish it", || finishes(&mut controller, vec![40, 3]))?);

    controller.step(0, StepKind::Over, &[40, 3])?;
    timed("step over a recursion 10,000 deep", || {
        (1..=10_000)
            .try_for_each(|depth| pass(&mut controller, 0, [vec![42], vec![41; depth], vec![3]].concat()))
    })?;
    assert!(finishes(&mut controller, vec![42, 3])?);
    Ok(())
}

#[test]
fn a_breakpoint_with_a_copy_in_every_function_is_switched_among_a_hundred_others() -> Result<()> {
    let mut functions: Vec<Function> = (0..FUNCTIONS).map(function).collect();
    functions.iter_mut().for_each(|function| function.rows[0].line = line(0));
    let mut controller = Controller::new(&functions)?;
    for index in 0..100 {
        controller.set_breakpoint(&line((index * LINES + 1) as u32), &HitRule::Always)?;
    }

    let (id, patches) = controller.set_breakpoint(&line(0), &HitRule::Always)?;
    assert_eq!(patches.plant.len() as u64, FUNCTIONS);
    assert_eq!(timed("switch it off", || controller.switch_breakpoint(id, false))?.lift, patches.plant);
    assert_eq!(timed("switch it on", || controller.switch_breakpoint(id, true))?, patches);
    Ok(())
}

#[test]
fn thousands_of_threads_are_held_and_then_shown_in_order() -> Result<()> {
    let mut controller = Controller::new(&[function(0)])?;
    let (id, _) = controller.set_breakpoint(&line(5), &HitRule::Always)?;
    controller.follow(0)?;
    controller.step(0, StepKind::Over, &[2])?;
    timed("hold 3,000 threads", || -> Result<()> {
        for thread in 1..=WORKERS {
            let orders = controller.report(&Stop { thread, cause: Cause::Trap, stack: vec![10] })?;
            assert_eq!(orders.next, Next::ResumeAllBut((1..=thread).collect()));
        }
        Ok(())
    })?;
    assert!(finishes(&mut controller, vec![4])?);
    assert_eq!(timed("list them", || controller.held_hits())?.len() as u64, WORKERS);

    controller.unfollow()?;
    timed("show them", || -> Result<()> {
        for thread in 1..=WORKERS {
            assert!(matches!(controller.resume()?.next, Next::Show(notice) if notice.thread == thread));
        }
        Ok(())
    })?;
    assert_eq!(controller.hits(id)?, WORKERS);
    Ok(())
}

#[test]
fn a_statement_with_a_hundred_thousand_marked_calls_counts_once_and_is_stepped_over_whole() -> Result<()> {
    // Each call of `fee` is made on line 4, and opens with an unmarked call on line 13.
    let mut total =
        Function::with_defaults("total".into(), vec![Row::with_defaults(0, line(3))], FUNCTIONS + 2);
    for position in 1..=FUNCTIONS {
        let calls = &mut total.inlined_calls;
        calls.push(InlinedCall {
            is_mid_statement: true,
            ..InlinedCall::with_defaults("fee".into(), line(4))
        });
        calls.push(InlinedCall {
            caller: calls.len() as _,
            ..InlinedCall::with_defaults("round".into(), line(13))
        });
        total.rows.push(Row { scope: calls.len() as _, ..Row::with_defaults(position, line(18)) });
    }
    total.rows.push(Row::with_defaults(FUNCTIONS + 1, line(6)));

    let mut controller = Controller::new(&[total])?;
    let never = HitRule::From(u64::MAX);
    assert_eq!(controller.set_breakpoint(&line(3), &never)?.1.plant, [0]);
    let (_, patches) = timed("set one in every call", || controller.set_breakpoint(&line(13), &never))?;
    assert_eq!(patches.plant.len() as u64, FUNCTIONS);
    let orders = timed("step over them", || controller.step(0, StepKind::Over, &[0]))?;
    assert_eq!(orders.patches.plant, [FUNCTIONS + 1]);
    Ok(())
}

#[test]
fn a_step_a_million_frames_deep_lets_other_threads_pass_and_is_unwound() -> Result<()> {
    let mut controller = Controller::new(&[function(0)])?;
    let stack = [vec![2], vec![7; 1_000_000]].concat();
    timed("start a deep step", || controller.step(0, StepKind::Over, &stack))?;
    timed("pass 100,000 of its traps", || (0..100_000).try_for_each(|_| pass(&mut controller, 1, vec![10])))?;
    let orders = controller.report(&Stop { thread: 0, cause: Cause::Caught, stack: vec![20] })?;
    assert!(matches!(orders.next, Next::Show(notice) if notice.reason == Reason::Unwound));
    Ok(())
}
