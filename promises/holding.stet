// Terms for the claims about following a thread, and holding the others.

part of stepper

// Tells whether some other thread is being followed.
spec fn Controller.is_bystander(self, thread: Thread) -> Bool {
  @following is not none and @following != thread
}

// Tells whether these are some of the breakpoints of the call that a thread is shown in, at the
// position where it stands.
spec fn Controller.has_stopped_at(self, thread: Thread, ids: [BreakpointId]) -> Bool {
  visit = @visits.get(thread) else return false
  visit.standing is :stopped(scope) and not ids.is_empty() and every id in ids {
    any each in @breakpoints { each.id == id and each.sites.get(visit.position) == scope }
  }
}

spec fn Controller.held_place(self, thread: Thread) -> Place? {
  @place(thread, try @known_position(thread))
}

// Tells whether the held hits, but for that of `gone`, are still the first ones, in the same order.
spec fn keeps_turns(before: Holds, after: Holds, gone: Thread?) -> Bool {
  opaque

  kept = before.entry_list().filter(hit => hit.key != gone)
  kept.size <= after.size and after.entry_list()[..kept.size] == kept
}

// Tells whether every thread that was held, but for `gone`, still is: for the same breakpoints, in
// the same call and in the same order. Any others come after them, and aren't the followed thread.
spec fn Controller.keeps_held(self, before: Controller, gone: Thread?) -> Bool {
  keeps_turns(before.held, @held, gone) and every thread: Thread {
    if thread == gone {
      not @held.has(thread)
    } else if before.held.has(thread) {
      @held.get(thread) == before.held.get(thread)
        and @visits.get(thread) == before.visits.get(thread)
    } else {
      not @held.has(thread) or before.is_bystander(thread)
    }
  }
}

// Tells whether a breakpoint has been taken out of every held hit. Each keeps its others and its
// turn, and is only gone if it has no other.
spec fn has_dropped(before: Holds, after: Holds, id: BreakpointId) -> Bool {
  kept = before.entry_list().filter(hit => hit.value.any(each => each != id))
  after.size == kept.size and every index, hit in after.entry_list() {
    hit.key == kept[index].key and hit.value == kept[index].value.filter(each => each != id)
  }
}

// Tells whether the only hits that came due are those that a thread is newly held for.
spec fn Controller.holds_due_hits(self, thread: Thread, before: Controller) -> Bool {
  if @held.get(thread) is some(ids) and not before.held.has(thread) {
    @gives_due_hits(thread, :breakpoints(ids), before.breakpoints)
  } else {
    @gives_due_hits(thread, none, before.breakpoints)
  }
}

// Tells whether a thread's hits that came due have been held, if another thread is being followed,
// and otherwise are the reason to show it.
spec fn Controller.passes_on_due_hits(
  self,
  thread: Thread,
  reason: Reason?,
  before: Controller,
) -> Bool {
  if before.is_bystander(thread) {
    reason is not some(:breakpoints(_)) and @holds_due_hits(thread, before)
  } else {
    @gives_due_hits(thread, reason, before.breakpoints)
  }
}

// Returns how many of a breakpoint's hits have come due and aren't being held.
spec fn Controller.delivered(self, breakpoint: Breakpoint) -> Int {
  breakpoint.rule.due_among(breakpoint.hits) - @held.values().count(ids => ids.has(breakpoint.id))
}

// Tells whether every hit that came due has been held or is now shown, and none has been made up.
spec fn Controller.accounts_for_hits(self, shown: [BreakpointId], before: Controller) -> Bool {
  has_same_rules(before.breakpoints, @breakpoints) and every index, was in before.breakpoints {
    @delivered(@breakpoints[index]) == before.delivered(was) + Int(shown.has(was.id))
  }
}

// Tells whether the hits that came due in a call are just those that it has held, and any that its
// orders show. Several threads on calling lines may come to be held at once.
spec fn Controller.shows_or_holds_due_hits(self, orders: Orders, before: Controller) -> Bool {
  @keeps_held(before, none)
    and @accounts_for_hits(shown_ids(orders.next), before)
    and (@held.size > before.held.size or @shows_due_hits(orders, before))
    and if orders.next is :show(notice) {
      not @is_bystander(notice.thread)
        and not @held.has(notice.thread)
        and @names_due_hits(notice.thread, notice.reason)
    }
}

// Returns the thread whose held hit has to come before a resume, or before a step of `stepped`.
spec fn Controller.first_in_line(self, stepped: Thread?) -> Thread? {
  match (@following, stepped) {
    (some(followed), _) => if @held.has(followed) { followed } else { none }
    (none, some(thread)) if @held.has(thread) => thread
    (none, _) => @held.keys().first()
  }
}

// Tells whether orders show a thread's held hit and let go of it, with nothing counted or moved.
spec fn Controller.shows_held(self, orders: Orders, before: Controller, thread: Thread) -> Bool {
  orders.next is :show(notice)
    and notice.thread == thread
    and notice.reason is :breakpoints(ids)
    and before.held.get(thread) == ids
    and notice.place == before.held_place(thread)
    and @keeps_held(before, thread)
    and every each, _ in @held { before.held.has(each) }
    and identical(@breakpoints, before.breakpoints)
    and @keeps_only_stopped(before)
}

// What a resume, or a step of `stepped`, promises about the hits that are held or come due.
spec fn Controller.delivers_hits(
  self,
  orders: Orders,
  before: Controller,
  stepped: Thread?,
) -> Bool {
  match before.first_in_line(stepped) {
    some(thread) => @shows_held(orders, before, thread)
    none => @shows_or_holds_due_hits(orders, before)
  }
}
