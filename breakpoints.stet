// The user's own breakpoints, and their hit counts.

import ./tables { Position, Scope }

pub type BreakpointId = distinct Int

pub type HitNumber = u64 where it >= 1

// Which hits of a breakpoint are shown. All threads add to one count, whose first hit is number 1.
pub type HitRule = always | only(HitNumber) | from(HitNumber) | multiples_of(HitNumber)

fn HitRule.shows(self, hit: u64) -> Bool {
  match self {
    :always => true
    :only(number) => hit == number
    :from(number) => hit >= number
    :multiples_of(number) => hit % number == 0
  }
}

pub data Breakpoint {
  id: BreakpointId,
  // Where its line's statements begin, and in which scope.
  sites: Map<Position, Scope>,
  rule: HitRule,
  hits: u64 = 0,
  is_on: Bool = true,
}

// Returns the scope in which a thread at a position can hit a breakpoint, if it can. One that's off
// can't be hit anywhere.
pub fn Breakpoint.scope_at(self, position: Position) -> Scope? {
  scope = try @sites.get(position)
  if @is_on { scope } else { none }
}

// A thread's way into the calls that begin at one position, from the scope `first` to `last`. A
// caller is numbered before its inlined calls, so a higher scope there is further in.
pub data Arrival { position: Position, first: Int, last: Scope }

// The breakpoints that a hit should be shown for, and the scope that they share.
pub data Due { ids: List<BreakpointId>, scope: Scope }

// Returns the scope in which an arrival comes to a breakpoint, if it does.
fn Breakpoint.scope_in(self, arrival: Arrival) -> Scope? {
  scope = try @scope_at(arrival.position)
  if arrival.first <= scope <= arrival.last { scope } else { none }
}

// Tells whether a breakpoint is on, and has yet to be hit by a thread at a position that has only
// made its hits there as far in as the call `reached`.
pub spec fn Breakpoint.lies_ahead(self, position: Position, reached: Scope) -> Bool {
  @is_on and @sites.get(position) is some(own) and own > reached
}

// Tells whether a breakpoint is on, and lies in an arrival's way. None means no arrival.
pub spec fn Breakpoint.is_hit_by(self, arrival: Arrival?) -> Bool {
  @is_on
    and arrival is some(way)
    and @sites.get(way.position) is some(own)
    and way.first <= own <= way.last
}

pub spec fn HitRule.asks_for(self, hit: Int) -> Bool {
  match self {
    :always => true
    :only(number) => hit == number
    :from(number) => hit >= number
    :multiples_of(number) => hit % number == 0
  }
}

// Tells whether a breakpoint that has counted an arrival asks for it to be shown.
pub spec fn Breakpoint.is_due(self, arrival: Arrival?) -> Bool {
  @is_hit_by(arrival) and @rule.asks_for(@hits)
}

pub spec fn due_ids(breakpoints: [Breakpoint], arrival: Arrival?) -> [BreakpointId] {
  breakpoints.filter(each => each.is_due(arrival)).map(each => each.id)
}

// Tells whether an arrival has added one hit to each breakpoint on its way, and done nothing else.
pub spec fn has_counted(before: [Breakpoint], after: [Breakpoint], arrival: Arrival?) -> Bool {
  after.size == before.size and every index, was in before {
    identical(after[index], Breakpoint { ..was, hits: after[index].hits })
      and after[index].hits == was.hits + if was.is_hit_by(arrival) { 1 } else { 0 }
  }
}

// Tells whether the breakpoints in the call that's shown have just been hit, no other hit in
// between was due, and only counts have changed.
pub spec fn has_shown_due_hits(before: [Breakpoint], after: [Breakpoint], shown: Arrival?) -> Bool {
  after.size == before.size and every index, was in before {
    now = after[index]
    unseen = now.hits - if was.is_hit_by(shown) { 1 } else { 0 }
    identical(now, Breakpoint { ..was, hits: now.hits }) and unseen >= was.hits and every hit: Int {
      if was.hits < hit <= unseen { not was.rule.asks_for(hit) }
    }
  }
}

// Tells whether only the breakpoints' counts have changed.
pub spec fn has_same_rules(before: [Breakpoint], after: [Breakpoint]) -> Bool {
  after.size == before.size and every index, was in before {
    identical(after[index], Breakpoint { ..was, hits: after[index].hits })
  }
}

// Tells whether each breakpoint that was off, or is now, has the count that it had.
pub spec fn counts_only_while_on(before: [Breakpoint], after: [Breakpoint]) -> Bool {
  every was in before {
    every now in after {
      if now.id == was.id and not (was.is_on and now.is_on) { now.hits == was.hits }
    }
  }
}

// Returns how many of a breakpoint's first hits a rule asks for.
pub spec fn HitRule.due_among(self, hits: Int) -> Int {
  decreases hits

  if hits <= 0 { 0 } else { @due_among(hits - 1) + Int(@asks_for(hits)) }
}

// Tells whether each of these breakpoints has had one more hit that's due, and no other has had
// any.
pub spec fn has_come_due(before: [Breakpoint], after: [Breakpoint], ids: [BreakpointId]) -> Bool {
  has_same_rules(before, after) and every index, was in before {
    was.rule.due_among(after[index].hits) == was.rule.due_among(was.hits) + Int(ids.has(was.id))
  }
}

// Counts an arrival's hits call by call, and stops in the first call where a rule asks to show one.
// Returns none if none does.
pub fn count_hit(edit breakpoints: List<Breakpoint>, arrival: Arrival) -> Due? {
  spec reached = Arrival { ..arrival, last: result?.scope else arrival.last }
  claim has_counted(old breakpoints, breakpoints, reached)
  claim every each in breakpoints {
    if each.is_due(reached) {
      result is some(due) and each.sites.get(arrival.position) == due.scope
    }
  }

  claim if result is some(due) {
    arrival.first <= due.scope <= arrival.last
      and not due.ids.is_empty()
      and due.ids == due_ids(breakpoints, Arrival { ..reached, first: due.scope })
  }

  // It gets no further than the outermost call with a hit that will be due.
  var way = arrival
  if arrival.first < arrival.last {
    for index, breakpoint in breakpoints {
      invariant way.last == arrival.last
        or (arrival.first <= way.last < arrival.last and any done in breakpoints[..index] {
          done.is_hit_by(way) and done.rule.asks_for(done.hits + 1)
        })

      invariant every done in breakpoints[..index] {
        if done.is_hit_by(way) and done.rule.asks_for(done.hits + 1) {
          done.sites.get(way.position) == way.last
        }
      }

      scope = breakpoint.scope_in(way) else continue
      if breakpoint.rule.shows(breakpoint.hits + 1) { way.last = scope }
    }
  }

  var ids = List<BreakpointId>()
  for index, edit breakpoint in breakpoints {
    // The breakpoints before this one have counted the arrival.
    invariant has_counted((old breakpoints)[..index], breakpoints[..index], way)
    invariant ids == due_ids(breakpoints[..index], way)

    // The rest are as they were.
    invariant identical(breakpoints[index..], (old breakpoints)[index..])

    if breakpoint.scope_in(way) is none { continue }
    breakpoint.hits += 1
    if breakpoint.rule.shows(breakpoint.hits) { ids.push(breakpoint.id) }
  }

  prove has_counted(old breakpoints, breakpoints, way)

  prove if way.first <= way.last {
    ids == due_ids(breakpoints, Arrival { ..way, first: way.last })
  } by {
    filter_same(
      breakpoints,
      each => each.is_due(way),
      each => each.is_due(Arrival { ..way, first: way.last }),
    )
  }

  if ids.is_empty() { none } else { Due { ids, scope: way.last } }
}
