// Proves that invented accounts gain nothing. Nothing calls this code.
//
// It all rests on one number, `Ledger.owed_to_group`, which is what outsiders owe a group of
// members. By the rules in state.stet, debts only move as `Ledger.has_paid` and
// `Ledger.has_forgiven` say, and those only let that number rise when one of the group does a job
// for an outsider.
import ./board { Ticket, booking_id }
import ./fairness { is_fair_turn }
import ./groups
import ./ledger { Booking, Ledger }
import ./matching { is_allowed, usual_in_a_row }
import ./members { Name }
import ./standing { Standings }
import ./state { State }

// **Accounts that only help each other gain no standing with anyone else.** If no outsider owes
// them, none does after any job but one that they do for an outsider, and so they still have no
// standing.
pub proof fn helping_each_other_gains_nothing(
  before: Ledger,
  after: Ledger,
  job: Booking,
  ring: SpecSet<Name>,
  outsider: Name,
  member: Name,
) {
  require before.owed_to_group(ring) == 0, after.has_paid(before, job)
  require ring.has(job.caller) or not ring.has(job.worker)
  require ring.has(member), not ring.has(outsider)
  claim after.owed_to_group(ring) == 0 and groups.standing(after, outsider, member) == 0

  standing_was_earned(after, ring, outsider, member)
}

// However the ledger came to be, the relay works out no standing for a ring that no outsider owes.
pub proof fn a_ring_has_no_standing(
  ledger: Ledger,
  ring: SpecSet<Name>,
  worker: Name,
  caller: Name,
) {
  require ledger.owed_to_group(ring) == 0, ring.has(caller), not ring.has(worker)
  claim if Standings.of(ledger, worker) returns standings { standings.owed_to(caller) == 0 }

  standing_was_earned(ledger, ring, worker, caller)
}

// **Invented accounts can't multiply real favors.** However much a group's members owe each other,
// none has more standing with an outsider than all the outsiders owe the group.
pub proof fn standing_was_earned(ledger: Ledger, group: SpecSet<Name>, worker: Name, caller: Name) {
  require group.has(caller), not group.has(worker)
  claim groups.standing(ledger, worker, caller) <= ledger.owed_to_group(group)

  prove groups.inflow(ledger, group) <= ledger.owed_to_group(group)
}

// **Invented accounts gain nothing in the queue.** Outside the newcomers' share, one of a group
// only passes an earlier job that an outside worker may take if outsiders owe the group a favor.
// The job is then booked on a chain, so finishing it uses up one of those.
pub proof fn passing_is_paid_for(
  before: State,
  after: State,
  offer: Ticket,
  booking: Booking,
  passed: Ticket,
  group: SpecSet<Name>,
) {
  require is_fair_turn(before, after, offer, booking.worker)
  require after.ledger.booking(booking_id(offer)) == booking
  require after.board.waiting_for(after.blocklists, booking.worker, passed) is some(caller)
    and is_allowed(before, booking.worker, caller)
  require after.board.assignment(offer) is some(job) and passed < job.call
  require group.has(booking.caller), not group.has(booking.worker)
  claim (usual_in_a_row(before, booking.worker) >= 9 and usual_in_a_row(after, booking.worker) == 0)
    or (before.ledger.owed_to_group(group) >= 1 and not booking.chain.is_empty())

  standing_was_earned(before.ledger, group, booking.worker, booking.caller)
}
