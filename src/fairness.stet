// What makes a turn fair, for claims. It's about every waiting job and the ledger itself, so it
// shares no code with the choice that it judges.
import ./board { Ticket, booking_id }
import ./groups { standing }
import ./ledger { Booking }
import ./members { Name }
import ./state { State }

// This worker's offer has just been given a job, which was the right one.
pub spec fn is_fair_turn(before: State, after: State, offer: Ticket, worker: Name) -> Bool {
  job = after.board.assignment(offer) else return false
  booking = after.ledger.booking(booking_id(offer)) else return false
  is_newcomers = usual_in_a_row(before, worker) >= 9 and not before.members.was_helped(job.caller)

  booking.worker == worker
    and booking.caller == job.caller
    and (not booking.chain.is_empty() or standing(before.ledger, worker, job.caller) == 0)
    and is_counted(before, after, worker, is_newcomers)
    and every call: Ticket {
      if after.board.waiting_for(after.blocklists, worker, call) is some(caller) {
        rank(before, worker, job.caller) > rank(before, worker, caller)
          or (rank(before, worker, job.caller) == rank(before, worker, caller) and job.call < call)
      }
    }
}

// A caller's place in line with a worker. A higher one goes first.
spec fn rank(state: State, worker: Name, caller: Name) -> (Int, Int) {
  if usual_in_a_row(state, worker) >= 9 and not state.members.was_helped(caller) { return (1, 0) }
  (0, standing(state.ledger, worker, caller))
}

spec fn usual_in_a_row(state: State, worker: Name) -> Int {
  state.board.rota(worker)?.usual_in_a_row else 0
}

// The turn is added to this worker's rota, and to nobody else's.
spec fn is_counted(before: State, after: State, worker: Name, is_newcomers: Bool) -> Bool {
  usual_in_a_row(after, worker)
      == (if is_newcomers { 0 } else { usual_in_a_row(before, worker) + 1 })
    and every other: Name {
      other == worker or identical(after.board.rota(other), before.board.rota(other))
    }
}

// **Invented accounts gain nothing in the queue.** Outside the newcomers' share, one of a group
// only passes an earlier job with an outside worker if outsiders owe the group a favor. The
// job is then booked on a chain, so finishing it uses up one of those.
pub proof fn passing_is_paid_for(
  before: State,
  after: State,
  offer: Ticket,
  booking: Booking,
  passed: Ticket,
  group: SpecSet<Name>,
) {
  require is_fair_turn(before, after, offer, booking.worker)
  require after.ledger.booking(booking_id(offer)) == booking
  require after.board.waiting_for(after.blocklists, booking.worker, passed) is not none
  require after.board.assignment(offer) is some(job) and passed < job.call
  require group.has(booking.caller), not group.has(booking.worker)
  claim (usual_in_a_row(before, booking.worker) >= 9 and usual_in_a_row(after, booking.worker) == 0)
    or (before.ledger.owed_to_group(group) >= 1 and not booking.chain.is_empty())

  groups.standing_was_earned(before.ledger, group, booking.worker, booking.caller)
}
