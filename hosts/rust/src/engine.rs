//! A toy calculation engine with one built-in program. It stands in for the real one.

use std::collections::{BTreeMap, HashSet};
use stet_stepper::{Cause, Function, InlinedCall, Line, Patches, Row, Stop};

pub const SOURCE: &str = "\
fn payout(years) {
    balance = compound(years)
    fee = one_percent(balance)
    balance - fee
}
fn compound(years) {
    if years < 0 { fail }
    if years == 0 { return 1000 }
    rest = compound(years - 1)
    rest + rest / 20
}
inline fn one_percent(amount) {
    amount / 100
}";

#[derive(Clone, Copy)]
enum Instruction {
    Prologue,
    /// Calls the code at a position, with this much added to `years`.
    Call(u64, i64),
    Store,
    OnePercent,
    Subtract,
    FailIfNegative,
    ReturnIfZero(i64),
    AddInterest,
    Return,
}
use Instruction::*;

#[rustfmt::skip]
const CODE: [Instruction; 13] = [
    /* payout, at 0 */   Prologue, Call(6, 0), Store, OnePercent, Subtract, Return,
    /* compound, at 6 */ Prologue, FailIfNegative, ReturnIfZero(1000), Call(6, -1), Store,
                         AddInterest, Return,
];

pub fn line(number: u32) -> Line {
    Line { file: 0, number }
}

/// The tables that the engine's compiler would write for `CODE`.
pub fn tables() -> Vec<Function> {
    let statement = |start, number| Row::with_defaults(start, line(number));
    let prologue = |start, number| Row { begins_statement: false, ..statement(start, number) };
    let payout = vec![prologue(0, 1), statement(1, 2), Row { scope: 1, ..statement(3, 13) }, statement(4, 4)];
    let compound = vec![prologue(6, 6), statement(7, 7), statement(8, 8), statement(9, 9), statement(11, 10)];
    vec![
        Function {
            inlined_calls: vec![InlinedCall::with_defaults("one_percent".into(), line(3))],
            ..Function::with_defaults("payout".into(), payout, 6)
        },
        Function::with_defaults("compound".into(), compound, 13),
    ]
}

struct Frame {
    position: u64,
    years: i64,
    local: i64,
}

struct Thread {
    frames: Vec<Frame>,
    value: i64,
}

pub struct Engine {
    threads: BTreeMap<u64, Thread>,
    last_run: u64,
    pub planted: HashSet<u64>,
    /// What each thread that has ended returned.
    pub results: BTreeMap<u64, i64>,
}

impl Engine {
    /// Makes a paused thread, numbered from 1, to work out the payout for each of `terms`.
    pub fn new(terms: &[i64]) -> Engine {
        let start = |&years| Thread { frames: vec![Frame { position: 0, years, local: 0 }], value: 0 };
        let threads = (1..).zip(terms.iter().map(start)).collect();
        Engine { threads, last_run: 0, planted: HashSet::new(), results: BTreeMap::new() }
    }

    pub fn patch(&mut self, patches: &Patches) {
        self.planted.extend(&patches.plant);
        for position in &patches.lift {
            self.planted.remove(position);
        }
    }

    /// Innermost first, and empty if there's no such thread.
    pub fn stack(&self, thread: u64) -> Vec<u64> {
        let frames = self.threads.get(&thread).into_iter().flat_map(|thread| &thread.frames);
        frames.rev().map(|frame| frame.position).collect()
    }

    /// Runs the threads that aren't held, in turn, until one stops. Returns `None` if there's none.
    pub fn run_all_but(&mut self, held: &[u64]) -> Option<Stop> {
        loop {
            let mut in_turn = self.threads.range(self.last_run + 1..).chain(&self.threads);
            let thread = *in_turn.find(|(thread, _)| !held.contains(thread))?.0;
            self.last_run = thread;
            match self.execute(thread) {
                Cause::RanOne => {}
                cause => return Some(Stop { thread, cause, stack: self.stack(thread) }),
            }
        }
    }

    pub fn run_one(&mut self, thread: u64) -> Stop {
        let cause = self.execute(thread);
        Stop { thread, cause, stack: self.stack(thread) }
    }

    fn execute(&mut self, id: u64) -> Cause {
        let thread = self.threads.get_mut(&id).expect("only a live thread is run");
        let frame = thread.frames.last_mut().expect("a live thread has a frame");
        let instruction = CODE[frame.position as usize];
        if self.planted.contains(&frame.position) {
            return Cause::Trap;
        }
        if matches!(instruction, FailIfNegative) && frame.years < 0 {
            return Cause::Error;
        }

        frame.position += 1;
        match instruction {
            Call(position, change) => {
                let years = frame.years + change;
                thread.frames.push(Frame { position, years, local: 0 });
            }
            Store => frame.local = thread.value,
            OnePercent => thread.value = frame.local / 100,
            Subtract => thread.value = frame.local - thread.value,
            AddInterest => thread.value = frame.local + frame.local / 20,
            ReturnIfZero(value) if frame.years == 0 => {
                thread.value = value;
                thread.frames.pop();
            }
            Return => drop(thread.frames.pop()),
            Prologue | FailIfNegative | ReturnIfZero(_) => {}
        }

        if !thread.frames.is_empty() {
            return Cause::RanOne;
        }
        self.results.insert(id, thread.value);
        self.threads.remove(&id);
        Cause::Exited
    }
}
