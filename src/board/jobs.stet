// The changes that take a job from being queued to being paid for or lost.
part of board

// ## Arriving

// Queues a job. Of the idle workers that may take it, the one that has waited longest does.
pub fn submit(edit state: State, call: Ticket, caller: Name, job: Payload) {
  claim every link: Link { state.ledger.owed(link) == old state.ledger.owed(link) }

  // The job is queued or started as it was sent, in its caller's name.
  claim state.board.call(call) is some(row) and row.caller == caller and match row.stage {
    :waiting(queued) => queued == job
    :running(offer) => state.board.assignment(offer) == Assignment { call, caller, job }
    else => false
  }

  // It doesn't wait if an idle worker may take it.
  claim if is_matched(old state) { is_matched(state) }
  claim changes.starts_in_turn(old state, state)

  state.board.calls.insert(call, Call { caller, stage: :waiting(job) })
  spec queued = state
  proof changes.no_turns(queued)
  proof changes.turns_from(old state, queued, queued)
  (offer, worker) = longest_idle_for(state, caller) else return
  take_idle_turn(edit state, offer, worker)
  spec started = state
  proof changes.turn_after(queued, queued, started)
  prove if is_matched(old state) { matching.queues_nothing(old state, started) } by {
    prove matching.may_take(queued, worker, call)
    prove every other: Ticket {
      other == call or not matching.may_take(old state, worker, other)
    }

    prove started.board.assignment(offer)?.call == call
  }

  proof matching.only_worker_may_gain(old state, started, worker)

  // If that has brought the newcomers' turn due, it may free a job that a limit was holding back.
  if state.limits.has_any(worker) and state.board.rota_of(worker).is_newcomers_turn() {
    give_turns(edit state, Set.of([worker]))
    proof changes.turn_before(queued, started, state)
    proof changes.matches_add_up(queued, started, state)
  }

  proof changes.turns_from(old state, queued, state)
}

// Takes a new offer of work.
pub fn come_free(edit state: State, offer: Ticket, worker: Name) {
  if state.board.idle.has(offer) { panic("each offer has a ticket of its own") }
  take_turn(edit state, offer, worker)
}

// ## Finishing

// Settles a job even if its caller has gone, or hanging up would be a way to take work for free.
pub fn finish(edit state: State, offer: Ticket, answer: Payload) {
  // **It pays for this offer's job,** between the two members that it was booked for.
  claim (old state).ledger.booking(booking_id(offer)) is some(booking)
    and state.ledger.has_paid((old state).ledger, booking)
    and state.members.was_helped(booking.caller)
  claim state.ledger.booking(booking_id(offer)) is none

  // **The answer goes to the call that this offer was running, and to no other.**
  claim if (old state).board.is_consistent((old state).ledger) {
    every call: Ticket {
      if (old state).board.call(call) is some(row) and row.stage == :running(offer) {
        (old state).ledger.booking(booking_id(offer)) is some(booking)
          and state.board.call(call)
            == Call { caller: booking.caller, stage: :done(booking.worker, answer) }
      } else {
        changes.only_starts(old state, state, call)
      }
    }
  }

  // Each job that it starts is in its turn, and no worker is left idle with one to take.
  claim changes.starts_in_turn(old state, state)
  claim if is_matched(old state) { is_matched(state) }
  claim if (old state).board.is_consistent((old state).ledger) {
    state.board.is_consistent(state.ledger)
  }

  if state.board.idle.has(offer) { panic("an offer that has a job isn't idle") }
  assignment = state.board.take_assignment(offer) else panic("only an assigned job is finished")
  booking = state.ledger.settle(booking_id(offer))
  state.members.mark_helped(booking.caller)
  lenders = Set.of(booking.chain.map(link => link.creditor))
  spec settled = state
  proof matching.only_lenders_may_lend(old state, settled, lenders)
  give_turns_after_jobs(edit state, lenders)

  // The answer is stored last, so that it can make no difference to those turns.
  spec matched = state
  state.board.end_call(assignment.call, offer, :done(booking.worker, answer))
  proof changes.turn_after(settled, matched, state)
  prove every call: Ticket {
    if (old state).board.is_consistent((old state).ledger)
        and matched.board.call(call) is some(Call { caller, stage: :running(other) }) {
      (other == offer and call == assignment.call)
        or (matched.board.assignment(other) is some(job)
          and job.call == call
          and job.caller == caller)
    }
  }

  proof changes.turns_from(old state, settled, state)
}

fn Board.take_assignment(edit self, offer: Ticket) -> Assignment? {
  assignment = try @assignments.get(offer)
  @assignments.remove(offer)
  assignment
}

// Does nothing if the caller has gone.
fn Board.end_call(edit self, call: Ticket, offer: Ticket, stage: Stage) {
  _ = @calls.update(call, row => if row.stage == :running(offer) { row.stage = stage })
}

// ## Leaving

// Takes back a call, unless its job has started. Returns whether it did.
pub fn withdraw(edit state: State, call: Ticket) -> Bool {
  // **A job that has started is never withdrawn,** since its caller will pay for it.
  claim result == ((old state).board.call(call)?.stage is some(:waiting(_)))
  claim state.board.call(call) == if result { none } else { (old state).board.call(call) }

  if state.board.calls.get(call)?.stage is not some(:waiting(_)) { return false }
  state.board.calls.remove(call)
  true
}

// Takes back an offer, unless it has been given a job. Returns whether it did.
pub fn withdraw_offer(edit state: State, offer: Ticket) -> Bool {
  claim result == ((old state).board.idle_worker(offer) is not none)
  claim state.board.idle_worker(offer) is none and identical(state.ledger, old state.ledger)

  was_idle = state.board.idle.has(offer)
  state.board.idle.remove(offer)
  was_idle
}

// Forgets some calls and offers, at any stage. A job that its worker leaves is lost, and costs
// nothing. They all go before any other job starts, so none of them gets one. This is safe to
// repeat.
pub fn leave(edit state: State, tickets: [Ticket]) {
  claim every link: Link { state.ledger.owed(link) == old state.ledger.owed(link) }

  // Each job that it starts is in its turn, and no worker is left idle with one to take.
  claim changes.starts_in_turn(old state, state)
  claim if is_matched(old state) { is_matched(state) }

  var workers = Set<Name>()
  for ticket in tickets {
    invariant changes.only_forgets(old state, state)

    // Only a worker who has lost a job has had a use fall.
    invariant every link: Link {
      workers.has(link.creditor)
        or state.ledger.outstanding(link) == old state.ledger.outstanding(link)
    }

    invariant not workers.is_empty() or identical(state.ledger, old state.ledger)

    if forget(edit state, ticket) is some(worker) { workers.add(worker) }
  }

  spec left = state
  proof matching.only_lenders_may_lend(old state, left, workers)
  proof changes.no_turns(left)
  if not workers.is_empty() { give_turns_after_jobs(edit state, workers) }
  proof changes.turns_from(old state, left, state)
}

// If that loses a job, this returns its worker.
fn forget(edit state: State, ticket: Ticket) -> Name? {
  claim changes.only_forgets(old state, state)
  claim result is not none or identical(state.ledger, old state.ledger)
  claim every link: Link {
    result == link.creditor or state.ledger.outstanding(link) == old state.ledger.outstanding(link)
  }

  state.board.calls.remove(ticket)
  state.board.idle.remove(ticket)
  assignment = try state.board.take_assignment(ticket)
  booking = state.ledger.release(booking_id(ticket))
  state.board.end_call(assignment.call, ticket, :lost(booking.worker))
  booking.worker
}
