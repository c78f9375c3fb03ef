// The live jobs and the workers, and how they're matched. Nothing here waits, and nothing is saved,
// since each row belongs to an open connection.
part board/dispatch

import server/store
import ./blocklists { Blocklists }
import ./changes
import ./debtors
import ./fairness
import ./groups
import ./ledger { Booking, BookingId, Ledger, Link, WriteOff }
import ./limits { Amount, Limits, Scope }
import ./matching { has_no_job, is_matched }
import ./members { Name }
import ./standing { Standings }
import ./state { State }
import ./turns { Caller, Rota }

// Identifies one call, or one offer of work. A later one has a higher number.
pub type Ticket = distinct Int

// A job or its result, which the relay only carries.
pub type Payload = Frozen<Text>

pub type Stage =
  | waiting(job: Payload)
  | running(offer: Ticket)
  | done(worker: Name, answer: Payload)
  | lost(worker: Name)

pub data Call { caller: Name, stage: Stage }

pub data Assignment { call: Ticket, caller: Name, job: Payload }

pub type Board {
  calls: store.Table<Ticket, Call, store.Unsaved> = store.Table(),
  // An offer is idle until it has an assignment, which is booked in the ledger under its ticket.
  idle: store.Table<Ticket, Name, store.Unsaved> = store.Table(),
  assignments: store.Table<Ticket, Assignment, store.Unsaved> = store.Table(),
  rotas: store.Table<Name, Rota, store.Unsaved> = store.Table(),
}

pub Board is store.Tables { may edit }

pub fn Board.new() -> Board { Board {} }

// How far one of this member's calls has got.
pub fn Board.stage(self, member: Name, call: Ticket) -> Stage? {
  // **Nobody is shown another member's result.**
  claim result == if @call(call) is some(row) and row.caller == member { row.stage } else { none }

  row = try @calls.get(call)
  if row.caller == member { row.stage } else { none }
}

pub fn Board.assignment(self, offer: Ticket) -> Assignment? { @assignments.get(offer) }

// ## Terms for claims

pub spec fn Board.call(self, call: Ticket) -> Call? { @calls.row(call) }

pub spec fn Board.idle_worker(self, offer: Ticket) -> Name? { @idle.row(offer) }

pub spec fn Board.rota(self, worker: Name) -> Rota? { @rotas.row(worker) }

// Whose job this is, if it's waiting and this worker may take it, limits aside.
pub spec fn Board.waiting_for(self, lists: Blocklists, worker: Name, call: Ticket) -> Name? {
  row = try @call(call)
  is_refused = lists.refuses(worker, row.caller) or lists.refuses(row.caller, worker)
  if row.stage is :waiting(_) and row.caller != worker and not is_refused {
    row.caller
  } else {
    none
  }
}

// Each job that's been handed out is booked for its caller, and a running call is that job's own.
pub spec fn Board.is_consistent(self, ledger: Ledger) -> Bool {
  (every offer: Ticket {
    @assignment(offer)?.caller == ledger.booking(booking_id(offer))?.caller
  })
    and every call: Ticket {
      if @call(call) is some(Call { caller, stage: :running(offer) }) {
        @assignment(offer) is some(job) and job.call == call and job.caller == caller
      }
    }
}

// The relay starts with an empty board, whatever was saved.
pub proof fn starts_consistent(state: State) {
  require identical(state.board, Board.new())
  require every id: BookingId { state.ledger.booking(id) is none }
  claim state.board.is_consistent(state.ledger) and is_matched(state)
}

// ## Changes

// Queues a job. Of the idle workers that may take it, the one that has waited longest does.
pub fn submit(edit state: State, call: Ticket, caller: Name, job: Payload) {
  claim every link: Link { state.ledger.owed(link) == old state.ledger.owed(link) }

  // The job is queued or started as it was sent, in its caller's name.
  claim state.board.call(call) is some(row) and row.caller == caller and match row.stage {
    :waiting(queued) => queued == job
    :running(offer) => state.board.assignment(offer) == Assignment { call, caller, job }
    else => false
  }

  // It doesn't wait if an idle worker may take it.
  claim if is_matched(old state) { is_matched(state) }
  claim changes.starts_in_turn(old state, state)

  state.board.calls.insert(call, Call { caller, stage: :waiting(job) })
  spec queued = state
  proof changes.no_turns(queued)
  proof changes.turns_from(old state, queued, queued)
  (offer, worker) = longest_idle_for(state, caller) else return
  take_idle_turn(edit state, offer, worker)
  spec started = state
  proof changes.turn_after(queued, queued, started)
  prove if is_matched(old state) { matching.queues_nothing(old state, started) } by {
    prove matching.may_take(queued, worker, call)
    prove every other: Ticket {
      other == call or not matching.may_take(old state, worker, other)
    }

    prove started.board.assignment(offer)?.call == call
  }

  proof matching.only_worker_may_gain(old state, started, worker)

  // If that has brought the newcomers' turn due, it may free a job that a limit was holding back.
  if state.limits.has_any(worker) and state.board.rota_of(worker).is_newcomers_turn() {
    give_turns(edit state, Set.of([worker]))
    proof changes.turn_before(queued, started, state)
    proof changes.matches_add_up(queued, started, state)
  }

  proof changes.turns_from(old state, queued, state)
}

// Takes a new offer of work.
pub fn come_free(edit state: State, offer: Ticket, worker: Name) {
  if state.board.idle.has(offer) { panic("each offer has a ticket of its own") }
  take_turn(edit state, offer, worker)
}

// Settles a job even if its caller has gone, or hanging up would be a way to take work for free.
pub fn finish(edit state: State, offer: Ticket, answer: Payload) {
  // **It pays for this offer's job,** between the two members that it was booked for.
  claim (old state).ledger.booking(booking_id(offer)) is some(booking)
    and state.ledger.has_paid((old state).ledger, booking)
    and state.members.was_helped(booking.caller)
  claim state.ledger.booking(booking_id(offer)) is none

  // **The answer goes to the call that this offer was running, and to no other.**
  claim if (old state).board.is_consistent((old state).ledger) {
    every call: Ticket {
      if (old state).board.call(call) is some(row) and row.stage == :running(offer) {
        (old state).ledger.booking(booking_id(offer)) is some(booking)
          and state.board.call(call)
            == Call { caller: booking.caller, stage: :done(booking.worker, answer) }
      } else {
        changes.only_starts(old state, state, call)
      }
    }
  }

  // Each job that it starts is in its turn, and no worker is left idle with one to take.
  claim changes.starts_in_turn(old state, state)
  claim if is_matched(old state) { is_matched(state) }
  claim if (old state).board.is_consistent((old state).ledger) {
    state.board.is_consistent(state.ledger)
  }

  if state.board.idle.has(offer) { panic("an offer that has a job isn't idle") }
  assignment = state.board.take_assignment(offer) else panic("only an assigned job is finished")
  booking = state.ledger.settle(booking_id(offer))
  state.members.mark_helped(booking.caller)
  lenders = Set.of(booking.chain.map(link => link.creditor))
  spec settled = state
  proof matching.only_lenders_may_lend(old state, settled, lenders)
  give_turns_after_jobs(edit state, lenders)

  // The answer is stored last, so that it can make no difference to those turns.
  spec matched = state
  state.board.end_call(assignment.call, offer, :done(booking.worker, answer))
  proof changes.turn_after(settled, matched, state)
  prove every call: Ticket {
    if (old state).board.is_consistent((old state).ledger)
        and matched.board.call(call) is some(Call { caller, stage: :running(other) }) {
      (other == offer and call == assignment.call)
        or (matched.board.assignment(other) is some(job)
          and job.call == call
          and job.caller == caller)
    }
  }

  proof changes.turns_from(old state, settled, state)
}

// Takes back a call, unless its job has started. Returns whether it did.
pub fn withdraw(edit state: State, call: Ticket) -> Bool {
  // **A job that has started is never withdrawn,** since its caller will pay for it.
  claim result == ((old state).board.call(call)?.stage is some(:waiting(_)))
  claim state.board.call(call) == if result { none } else { (old state).board.call(call) }

  if state.board.calls.get(call)?.stage is not some(:waiting(_)) { return false }
  state.board.calls.remove(call)
  true
}

// Takes back an offer, unless it has been given a job. Returns whether it did.
pub fn withdraw_offer(edit state: State, offer: Ticket) -> Bool {
  claim result == ((old state).board.idle_worker(offer) is not none)
  claim state.board.idle_worker(offer) is none and identical(state.ledger, old state.ledger)

  was_idle = state.board.idle.has(offer)
  state.board.idle.remove(offer)
  was_idle
}

// Forgets some calls and offers, at any stage. A job that its worker leaves is lost, and costs
// nothing. They all go before any other job starts, so none of them gets one. This is safe to
// repeat.
pub fn leave(edit state: State, tickets: [Ticket]) {
  claim every link: Link { state.ledger.owed(link) == old state.ledger.owed(link) }

  // Each job that it starts is in its turn, and no worker is left idle with one to take.
  claim changes.starts_in_turn(old state, state)
  claim if is_matched(old state) { is_matched(state) }

  var workers = Set<Name>()
  for ticket in tickets {
    invariant changes.only_forgets(old state, state)

    // Only a worker who has lost a job has had a use fall.
    invariant every link: Link {
      workers.has(link.creditor)
        or state.ledger.outstanding(link) == old state.ledger.outstanding(link)
    }

    invariant not workers.is_empty() or identical(state.ledger, old state.ledger)

    if forget(edit state, ticket) is some(worker) { workers.add(worker) }
  }

  spec left = state
  proof matching.only_lenders_may_lend(old state, left, workers)
  proof changes.no_turns(left)
  if not workers.is_empty() { give_turns_after_jobs(edit state, workers) }
  proof changes.turns_from(old state, left, state)
}

// If that loses a job, this returns its worker.
fn forget(edit state: State, ticket: Ticket) -> Name? {
  claim changes.only_forgets(old state, state)
  claim result is not none or identical(state.ledger, old state.ledger)
  claim every link: Link {
    result == link.creditor or state.ledger.outstanding(link) == old state.ledger.outstanding(link)
  }

  state.board.calls.remove(ticket)
  state.board.idle.remove(ticket)
  assignment = try state.board.take_assignment(ticket)
  booking = state.ledger.release(booking_id(ticket))
  state.board.end_call(assignment.call, ticket, :lost(booking.worker))
  booking.worker
}

// From now on no job starts between these two. One that's running goes on.
pub fn refuse(edit state: State, member: Name, other: Name) {
  // Any other member can be refused, and that changes nothing but this one entry.
  claim succeeds == (other != member and (old state).members.token_hash(other) is not none)
  claim identical(state, State { ..old state, blocklists: state.blocklists })
  claim if succeeds {
    state.blocklists.sets((old state).blocklists, member, other, true)
  }

  state.members.check_other(member, other)
  state.blocklists.add(member, other)
}

// Takes a name off a member's list, and starts the jobs that this allows.
pub fn accept(edit state: State, member: Name, other: Name) {
  // Any other member can be accepted, and no other entry changes.
  claim succeeds == (other != member and (old state).members.token_hash(other) is not none)
  claim if succeeds {
    state.blocklists.sets((old state).blocklists, member, other, false)
  }

  // **Each job that it starts is in its turn,** and no worker is left idle with one to take.
  claim if succeeds {
    changes.takes_turns(State { ..old state, blocklists: state.blocklists }, state)
      and changes.starts_in_turn(old state, state)
  }

  claim if succeeds and is_matched(old state) { is_matched(state) }

  // It moves no debt, and ends no job.
  claim changes.keeps_debts(old state, state)
  claim every call: Ticket { changes.only_starts(old state, state, call) }

  state.members.check_other(member, other)
  state.blocklists.remove(member, other)
  spec start = state
  give_turns(edit state, Set.of([member, other]))
  proof changes.turns_from(old state, start, state)
}

// Sets one of a member's limits, or removes it if the amount is none, and starts the jobs that this
// allows. Even a lower limit can allow one, by taking someone's debt out of the shared limit.
pub fn set_limit(edit state: State, member: Name, scope: Scope, amount: Amount?) {
  // Any other member can be given a limit, and no other limit changes.
  claim succeeds
    == (scope == "*"
      or (Name.of(scope) is some(other)
        and other != member
        and (old state).members.token_hash(other) is not none))
  claim if succeeds { state.limits.sets((old state).limits, member, scope, amount) }

  // Each job that it starts is in its turn, and no worker is left idle with one to take.
  claim if succeeds { changes.starts_in_turn(old state, state) }
  claim if succeeds and is_matched(old state) { is_matched(state) }

  // **It moves no debt, and ends no job.**
  claim changes.keeps_debts(old state, state) and changes.keeps_bookings(old state, state)
  claim every call: Ticket { changes.only_starts(old state, state, call) }

  if Name.of(scope) is some(other) { state.members.check_other(member, other) }
  state.limits.set(member, scope, amount)
  spec start = state

  // Nobody else's room has changed, so only this member's workers can have a job to take.
  prove every lender: Name {
    every borrower: Name {
      if lender != member {
        start.limits.has_room(start.ledger, lender, borrower)
          == (old state).limits.has_room(start.ledger, lender, borrower)
      }
    }
  }

  give_turns(edit state, Set.of([member]))
}

// Takes up to this many favors off what a debtor owes a member, and starts the jobs that this
// makes room for. Returns how many came off.
pub fn forgive(edit state: State, member: Name, debtor: Name, most: WriteOff) -> Size {
  // Any other member can be forgiven, for as many of the favors as no running job holds.
  spec debt = Link { debtor, creditor: member }
  claim succeeds == (debtor != member and (old state).members.token_hash(debtor) is not none)
  claim if succeeds { result == min(most, (old state).ledger.free(debt)) }

  // **That one debt falls by exactly the result, and no other changes.**
  claim if succeeds { state.ledger.has_forgiven((old state).ledger, debt, result) }

  // It ends no job, and changes no limit, list or newcomer.
  claim changes.keeps_bookings(old state, state)
  claim identical(state, State { ..old state, ledger: state.ledger, board: state.board })

  // Each job that it starts is in its turn, and no worker is left idle with one to take.
  claim if succeeds { changes.starts_in_turn(old state, state) }
  claim if succeeds and is_matched(old state) { is_matched(state) }

  state.members.check_other(member, debtor)
  forgiven = state.ledger.forgive(Link { debtor, creditor: member }, most)
  spec start = state

  // No standing has risen, and nobody else's use has fallen.
  prove every name: Name {
    if name != member and has_no_job(old state, name) { has_no_job(start, name) }
  } by {
    matching.still_has_no_job(old state, start, name)
  }

  give_turns(edit state, Set.of([member]))
  forgiven
}

fn Board.take_assignment(edit self, offer: Ticket) -> Assignment? {
  assignment = try @assignments.get(offer)
  @assignments.remove(offer)
  assignment
}

// Does nothing if the caller has gone.
fn Board.end_call(edit self, call: Ticket, offer: Ticket, stage: Stage) {
  _ = @calls.update(call, row => if row.stage == :running(offer) { row.stage = stage })
}

pub fn booking_id(offer: Ticket) -> BookingId { BookingId(Int(offer)) }
