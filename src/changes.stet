// Terms for the rules in state.stet, which hold for every change that any command makes.
part proofs/changes

import ./board { Assignment, Call, Ticket, booking_id }
import ./fairness
import ./ledger { Booking, BookingId, Link }
import ./matching
import ./members { Name }
import ./state { State }

// No debt has moved, and no newcomer has stopped being one.
pub spec fn keeps_debts(before: State, after: State) -> Bool {
  (every link: Link { after.ledger.owed(link) == before.ledger.owed(link) }) and every name: Name {
    after.members.was_helped(name) == before.members.was_helped(name)
  }
}

// This offer's job has been paid for, and only its caller has been helped.
pub spec fn settles(before: State, after: State, offer: Ticket) -> Bool {
  booking = before.ledger.booking(booking_id(offer)) else return false
  after.ledger.booking(booking_id(offer)) is none
    and after.ledger.has_paid(before.ledger, booking)
    and every name: Name {
      after.members.was_helped(name) == (before.members.was_helped(name) or name == booking.caller)
    }
}

// This one debt has fallen, no job has ended, and nobody has become or stopped being a newcomer.
pub spec fn forgives(before: State, after: State, debt: Link) -> Bool {
  favors = before.ledger.owed(debt) - after.ledger.owed(debt)
  favors > 0
    and after.ledger.has_forgiven(before.ledger, debt, favors)
    and keeps_bookings(before, after)
    and identical(after.members, before.members)
}

// No job has started, and no turn has been counted.
pub spec fn keeps_turns(before: State, after: State) -> Bool {
  (every id: BookingId { not is_newly_booked(before, after, id) }) and every worker: Name {
    identical(after.board.rota(worker), before.board.rota(worker))
  }
}

// This offer alone has been given a job, in a fair turn of the member who made it.
pub spec fn starts(before: State, after: State, offer: Ticket) -> Bool {
  booking = after.ledger.booking(booking_id(offer)) else return false
  fairness.is_fair_turn(before, after, offer, before.board.idle_worker(offer) else booking.worker)
    and keeps_limit(before, after, booking)
    and every id: BookingId {
      is_newly_booked(before, after, id) == (id == booking_id(offer))
    }
}

// **Outside the newcomers' turn, a loan leaves the use of its limit no higher than that limit.**
pub spec fn keeps_limit(before: State, after: State, booking: Booking) -> Bool {
  Booking { worker, caller, chain } = booking
  scope = after.limits.covering(worker, caller)
  amount = after.limits.amount(worker, scope) else return true
  not chain.is_empty()
    or matching.is_newcomers_turn(before, worker, caller)
    or after.limits.used(after.ledger, worker, scope) <= amount
}

// The change first does something that starts no job, such as ending one or setting a limit, and
// then gives turns.
pub spec fn starts_in_turn(before: State, after: State) -> Bool {
  opaque

  any start: State {
    keeps_turns(before, start)
      and (not before.ledger.is_sound() or start.ledger.is_sound())
      and takes_turns(start, after)
  }
}

// The change can be split into steps of at most one turn. Each turn is judged by the lists, limits
// and debts as they end up, and by the favors and jobs that the earlier ones left.
pub spec fn takes_turns(before: State, after: State) -> Bool {
  opaque

  any run: Run { splits_into_turns(before, after, run) }
}

// Unlike a plain List, this has no limit on its size.
spec data Run { states: List<State> }

spec fn splits_into_turns(before: State, after: State, run: Run) -> Bool {
  states = run.states
  states.size > 0
    and identical(states[0], before)
    and identical(states[states.size - 1], after)
    and every i in 1..states.size { is_one_turn(states[i - 1], states[i]) }
}

// At most one job has started, fairly, and nothing else that a turn is judged by has changed.
pub spec fn is_one_turn(before: State, after: State) -> Bool {
  (keeps_turns(before, after) or any offer: Ticket { starts(before, after, offer) })
    and keeps_debts(before, after)
    and identical(after.blocklists, before.blocklists)
    and identical(after.limits, before.limits)
    and keeps_bookings(before, after)
    and (every offer: Ticket {
      after.board.idle_worker(offer) is none
        or after.board.idle_worker(offer) == before.board.idle_worker(offer)
    })
    and matching.queues_nothing(before, after)
}

// Idle offers have been given waiting jobs, and nothing else has happened.
pub spec fn only_matches(before: State, after: State) -> Bool {
  identical(after, State { ..before, ledger: after.ledger, board: after.board })
    and after.ledger.has_debts_of(before.ledger)
    and keeps_bookings(before, after)
    and (every id: BookingId { heeds_lists(before, after, id) })
    and (every offer: Ticket { is_same_or_given_job(before, after, offer) })
    and every call: Ticket { is_same_or_handed_out(before, after, call) }
}

spec fn is_same_or_given_job(before: State, after: State, offer: Ticket) -> Bool {
  if after.board.idle_worker(offer) == before.board.idle_worker(offer) {
    return after.board.assignment(offer) == before.board.assignment(offer)
      and after.ledger.booking(booking_id(offer)) == before.ledger.booking(booking_id(offer))
  }

  booking = after.ledger.booking(booking_id(offer)) else return false
  before.board.idle_worker(offer) == booking.worker
    and before.board.assignment(offer) is none
    and after.board.idle_worker(offer) is none
    and after.board.assignment(offer)?.caller == booking.caller
}

spec fn is_same_or_handed_out(before: State, after: State, call: Ticket) -> Bool {
  after.board.call(call) == before.board.call(call)
    or before.board.call(call) is some(Call { caller, stage: :waiting(job) })
      and after.board.call(call) is some(row)
      and row.caller == caller
      and row.stage is :running(offer)
      and after.board.assignment(offer) == Assignment { call, caller, job }
}

// Some calls and offers have gone, and the jobs that those offers were running have been lost.
pub spec fn only_forgets(before: State, after: State) -> Bool {
  identical(after, State { ..before, ledger: after.ledger, board: after.board })
    and after.ledger.has_debts_of(before.ledger)
    and keeps_turns(before, after)
    and (not before.ledger.is_sound() or after.ledger.is_sound())
    and (not before.board.is_consistent(before.ledger) or after.board.is_consistent(after.ledger))
    and (every offer: Ticket {
      after.board.idle_worker(offer) is none
        or after.board.idle_worker(offer) == before.board.idle_worker(offer)
    })
    and every call: Ticket { is_same_or_ended(before, after, call) }
}

spec fn is_same_or_ended(before: State, after: State, call: Ticket) -> Bool {
  row = after.board.call(call) else return true
  was = before.board.call(call) else return false
  row == was or (row.caller == was.caller and was.stage is :running(_) and row.stage is :lost(_))
}

// Each job that was running still is, and holds the same favors.
pub spec fn keeps_bookings(before: State, after: State) -> Bool {
  (not before.ledger.is_sound() or after.ledger.is_sound()) and every id: BookingId {
    before.ledger.booking(id) is none or after.ledger.booking(id) == before.ledger.booking(id)
  }
}

// If this job has just started, neither its worker nor its caller refuses the other.
pub spec fn heeds_lists(before: State, after: State, id: BookingId) -> Bool {
  booking = after.ledger.booking(id) else return true
  not is_newly_booked(before, after, id)
    or not (after.blocklists.refuses(booking.worker, booking.caller)
      or after.blocklists.refuses(booking.caller, booking.worker))
}

spec fn is_newly_booked(before: State, after: State, id: BookingId) -> Bool {
  after.ledger.booking(id) is some(booking) and before.ledger.booking(id) != booking
}

pub spec fn keeps_worker(before: State, after: State, offer: Ticket) -> Bool {
  worker = before.board.idle_worker(offer) else return true
  (after.board.idle_worker(offer) else worker) == worker
    and (not is_newly_booked(before, after, booking_id(offer))
      or after.ledger.booking(booking_id(offer))?.worker == worker)
}

// This call is as it was, unless it was waiting and has started.
pub spec fn only_starts(before: State, after: State, call: Ticket) -> Bool {
  after.board.call(call) == before.board.call(call)
    or before.board.call(call) is some(Call { caller, stage: :waiting(_) })
      and after.board.call(call) is some(row)
      and row.caller == caller
      and row.stage is :running(_)
}

// A call keeps its caller. It only gets a result as that caller pays the worker who ran it, and
// it's only lost if nothing is paid.
pub spec fn is_honest_about(before: State, after: State, call: Ticket) -> Bool {
  row = after.board.call(call) else return true
  was = before.board.call(call) else return row.stage is :waiting(_) | :running(_)
  row == was
    or row.caller == was.caller and match (was.stage, row.stage) {
      (:waiting(_), :running(_)) => true
      (:running(offer), :done(worker, _)) => {
        settles(before, after, offer)
          and before.ledger.booking(booking_id(offer)) is some(booking)
          and (booking.worker, booking.caller) == (worker, row.caller)
      }
      (:running(_), :lost(_)) => keeps_debts(before, after)
      else => false
    }
}
