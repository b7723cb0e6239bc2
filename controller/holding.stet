// Following one thread, and holding the others at their breakpoints until their hits are shown.

part of stepper

// The breakpoints that each held thread is held for, oldest hit first. Its visit says where.
type Holds = Map<Thread, List<BreakpointId>>

// Follows one thread, in place of any other. Another thread's hit that's due then isn't shown, and
// that thread is held where it is. The program has to be paused.
export fn Controller.follow(edit self, thread: Thread) fails Refusal {
  claim fails == (old @mode is not :paused)
  claim identical(self, if fails { old self } else { Controller { ..old self, following: thread } })

  if @mode is not :paused { fail :not_paused }
  @following = thread
}

// Stops following any thread. The program has to be paused.
export fn Controller.unfollow(edit self) fails Refusal {
  claim fails == (old @mode is not :paused)
  claim identical(self, if fails { old self } else { Controller { ..old self, following: none } })

  if @mode is not :paused { fail :not_paused }
  @following = none
}

// Returns the thread that's being followed. Following ends when that thread does.
export fn Controller.followed(self) -> Thread? { @following }

fn Controller.follows_another(self, thread: Thread) -> Bool {
  @following is some(followed) and followed != thread
}

// Returns the hits that threads are held for, oldest first.
export fn Controller.held_hits(self) -> List<HeldHit> {
  claim result.size == @held.size
  claim every index, hit in result {
    hit.thread == @held.keys()[index]
      and @held.get(hit.thread) == hit.breakpoints
      and hit.place == @held_place(hit.thread)
  }

  @held.map((thread, breakpoints) => {
    place = @place(thread, @visits[thread].position) else panic("a breakpoint is always on a line")
    HeldHit { thread, breakpoints, place }
  })
}

// Takes the host's word, after an order to resume, that nothing can run: each thread that isn't
// held is waiting or is blocked at a trap, or there's none. They may need something that a held
// thread has, so the oldest held hit is shown.
export fn Controller.report_stall(edit self) -> Orders fails Refusal {
  claim succeeds == (old @mode is :running and not (old @held).is_empty())
  claim if fails { identical(self, old self) } else { @stands_by(result, old self) }
  claim if succeeds { @shows_held(result, old self, (old @held).keys()[0]) }
  claim if succeeds {
    result.next is :show(notice) and notice.step_cut_short == (old @stepping is not none)
  }

  if @mode is not :running { fail :unexpected_stop }
  @show_held(@oldest_held() else fail :unexpected_stop)
}

// Returns the reason to show a hit that a thread has just made, unless the thread is held for it.
fn Controller.show_or_hold(edit self, thread: Thread, take hit: Reason?) -> Reason? {
  proved require not @held.has(thread) and @names_due_hits(thread, hit)
  claim keeps_turns(old @held, @held, none)

  if @follows_another(thread) and hit is some(:breakpoints(ids)) {
    @held[thread] = ids
    return none
  }

  hit
}

// Returns the thread whose held hit comes before a resume, or before a step of `stepped`.
fn Controller.held_to_show(self, stepped: Thread?) -> Thread? {
  if (@following else stepped) is some(own) and @held.has(own) { return own }
  if @following is none { @oldest_held() } else { none }
}

fn Controller.oldest_held(self) -> Thread? {
  if @held.is_empty() { none } else { @held.key_at(0) }
}

fn Controller.show_held(edit self, thread: Thread) -> Orders {
  claim @shows_held(result, old self, thread) and @stands_by(result, old self)
  claim result.next is :show(notice) and notice.step_cut_short == (old @stepping is not none)

  reason = Reason.breakpoints(@held[thread])
  @release(thread)
  @pause(thread, reason, @visits[thread].position)
}

// Stops holding a thread, and keeps the others in order.
fn Controller.release(edit self, thread: Thread) {
  claim keeps_turns(old @held, @held, thread)
  claim every each: Thread {
    @held.get(each) == if each == thread { none } else { (old @held).get(each) }
  }

  if @held.has(thread) { @held.retain((each, _) => each != thread) }
}

fn drop_breakpoint(edit held: Holds, id: BreakpointId) {
  claim has_dropped(old held, held, id)

  held.retain((_, ids) => ids.any(each => each != id))
  spec kept = held.entry_list()
  for index in 0..held.size {
    invariant held.size == kept.size and every at, hit in held.entry_list() {
      hit.key == kept[at].key
        and hit.value
          == if at < index { kept[at].value.filter(each => each != id) } else { kept[at].value }
    }

    held.value_at(index).retain(each => each != id)
  }
}
