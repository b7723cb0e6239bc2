//! Debugs two threads of the toy engine. Each argument is a command.

use debugger::engine::{Engine, SOURCE};
use debugger::{Debugger, Result};
use std::process::ExitCode;
use stet_stepper::{BreakpointId, HeldHit, HitRule, Notice, Place, Reason, StepKind};

const USAGE: &str = "the commands are break:LINE, break:LINE:HIT, off:ID, on:ID, continue, into, over, out, \
                     follow:THREAD, unfollow and held. Breakpoints get ids from 1, as they're set";

fn locate(place: &Place) -> String {
    let source = SOURCE.lines().nth(place.line.number as usize - 1).expect("the tables match the source");
    format!("at {}:{}  {}", place.function, place.line.number, source.trim())
}

fn describe(notice: &Notice) -> String {
    let reason = match notice.reason {
        Reason::StepFinished => "stepped",
        Reason::Breakpoints(_) => "hit a breakpoint",
        Reason::Paused => "paused",
        Reason::Error => "failed",
        Reason::Unwound => "caught an error",
        Reason::ThreadExited => "exited",
    };
    let mut text = format!("thread {} {reason}", notice.thread);
    if notice.step_cut_short {
        text += " (step canceled)";
    }
    if let Some(place) = &notice.place {
        text += &format!(" {}", locate(place));
    }
    text
}

fn describe_held(hit: &HeldHit) -> String {
    let ids: Vec<String> = hit.breakpoints.iter().map(|id| format!("breakpoint {}", id.0)).collect();
    format!("thread {} is held for {} {}", hit.thread, ids.join(" and "), locate(&hit.place))
}

fn run(commands: &[String]) -> Result<()> {
    if commands.is_empty() {
        for (number, line) in (1..).zip(SOURCE.lines()) {
            println!("{number:2}  {line}");
        }
        println!("{USAGE}");
    }

    let mut debugger = Debugger::new(Engine::new(&[2, 5]))?;
    let mut last_shown = 1;
    for command in commands {
        let thread = debugger.controller.followed()?.unwrap_or(last_shown);
        let notice = match command.split(':').collect::<Vec<_>>()[..] {
            ["break", line] => {
                debugger.set_breakpoint(line.parse()?, HitRule::Always)?;
                continue;
            }
            ["break", line, hit] => {
                debugger.set_breakpoint(line.parse()?, HitRule::Only(hit.parse()?))?;
                continue;
            }
            [state @ ("off" | "on"), id] => {
                debugger.switch_breakpoint(BreakpointId(id.parse()?), state == "on")?;
                continue;
            }
            ["follow", number] => {
                debugger.controller.follow(number.parse()?)?;
                continue;
            }
            ["unfollow"] => {
                debugger.controller.unfollow()?;
                continue;
            }
            ["held"] => {
                let hits = debugger.controller.held_hits()?;
                if hits.is_empty() {
                    println!("{command:8}  no thread is held");
                }
                for hit in hits {
                    println!("{command:8}  {}", describe_held(&hit));
                }
                continue;
            }
            ["continue"] => debugger.resume()?,
            ["into"] => debugger.step(thread, StepKind::Into)?,
            ["over"] => debugger.step(thread, StepKind::Over)?,
            ["out"] => debugger.step(thread, StepKind::Out)?,
            _ => return Err(USAGE.into()),
        };

        let Some(notice) = notice else {
            println!("{command:8}  the program ended with {:?}", debugger.engine.results);
            break;
        };
        println!("{command:8}  {}", describe(&notice));
        last_shown = notice.thread;
    }
    Ok(())
}

fn main() -> ExitCode {
    let commands: Vec<String> = std::env::args().skip(1).collect();
    match run(&commands) {
        Ok(()) => ExitCode::SUCCESS,
        Err(error) => {
            eprintln!("{error}");
            ExitCode::FAILURE
        }
    }
}
