//! A small host: all the code that it takes to put an engine under the controller.

pub mod engine;

use engine::Engine;
use std::error::Error;
use stet_stepper::{BreakpointId, Controller, HitRule, Next, Notice, Orders, StepKind};

pub type Result<T> = std::result::Result<T, Box<dyn Error>>;

pub struct Debugger {
    pub engine: Engine,
    pub controller: Controller,
}

impl Debugger {
    pub fn new(engine: Engine) -> Result<Debugger> {
        Ok(Debugger { engine, controller: Controller::new(&engine::tables())? })
    }

    pub fn set_breakpoint(&mut self, line: u32, rule: HitRule) -> Result<BreakpointId> {
        let (id, patches) = self.controller.set_breakpoint(&engine::line(line), &rule)?;
        self.engine.patch(&patches);
        Ok(id)
    }

    pub fn remove_breakpoint(&mut self, id: BreakpointId) -> Result<()> {
        self.engine.patch(&self.controller.remove_breakpoint(id)?);
        Ok(())
    }

    pub fn switch_breakpoint(&mut self, id: BreakpointId, is_on: bool) -> Result<()> {
        self.engine.patch(&self.controller.switch_breakpoint(id, is_on)?);
        Ok(())
    }

    pub fn resume(&mut self) -> Result<Option<Notice>> {
        let orders = self.controller.resume()?;
        self.obey(orders)
    }

    pub fn step(&mut self, thread: u64, kind: StepKind) -> Result<Option<Notice>> {
        let orders = self.controller.step(thread, kind, &self.engine.stack(thread))?;
        self.obey(orders)
    }

    /// Follows orders until there's a stop to show. Returns `None` if the program ends first.
    fn obey(&mut self, mut orders: Orders) -> Result<Option<Notice>> {
        loop {
            self.engine.patch(&orders.patches);
            orders = match orders.next {
                Next::Show(notice) => return Ok(Some(notice)),
                Next::RunOne(thread) => self.controller.report(&self.engine.run_one(thread))?,
                Next::ResumeAllBut(held) => match self.engine.run_all_but(&held) {
                    Some(stop) => self.controller.report(&stop)?,
                    None if held.is_empty() => return Ok(None),
                    // The toy engine's threads never wait, so it only stalls when all are held.
                    None => self.controller.report_stall()?,
                },
            };
        }
    }
}
