// What makes a turn fair, for claims. It's about every waiting job and the ledger itself, so it
// shares no code with the choice that it judges.
import ./board { Ticket, booking_id }
import ./groups { standing }
import ./matching { is_allowed, is_newcomers_turn, usual_in_a_row }
import ./members { Name }
import ./state { State }

// This worker's offer has just been given a job, which was the right one.
pub spec fn is_fair_turn(before: State, after: State, offer: Ticket, worker: Name) -> Bool {
  job = after.board.assignment(offer) else return false
  booking = after.ledger.booking(booking_id(offer)) else return false
  is_newcomers = is_newcomers_turn(before, worker, job.caller)

  booking.worker == worker
    and booking.caller == job.caller
    and booking.chain.is_empty() == (standing(before.ledger, worker, job.caller) == 0)
    and is_allowed(before, worker, job.caller)
    and is_counted(before, after, worker, is_newcomers)
    and every call: Ticket {
      if after.board.waiting_for(after.blocklists, worker, call) is some(caller)
          and is_allowed(before, worker, caller) {
        rank(before, worker, job.caller) > rank(before, worker, caller)
          or (rank(before, worker, job.caller) == rank(before, worker, caller) and job.call < call)
      }
    }
}

// A caller's place in line with a worker. A higher one goes first.
spec fn rank(state: State, worker: Name, caller: Name) -> (Int, Int) {
  if is_newcomers_turn(state, worker, caller) { return (1, 0) }
  (0, standing(state.ledger, worker, caller))
}

// The turn is added to this worker's rota, and to nobody else's.
spec fn is_counted(before: State, after: State, worker: Name, is_newcomers: Bool) -> Bool {
  usual_in_a_row(after, worker)
      == (if is_newcomers { 0 } else { usual_in_a_row(before, worker) + 1 })
    and every other: Name {
      other == worker or identical(after.board.rota(other), before.board.rota(other))
    }
}
