// Terms for the rules in state.stet, which hold for every change that any command makes.
import ./board { Ticket, booking_id }
import ./fairness
import ./ledger { BookingId, Link }
import ./members { Name }
import ./state { State }

// No debt has moved, and no newcomer has stopped being one.
pub spec fn keeps_debts(before: State, after: State) -> Bool {
  (every link: Link { after.ledger.owed(link) == before.ledger.owed(link) }) and every name: Name {
    after.members.was_helped(name) == before.members.was_helped(name)
  }
}

// This offer's job has been paid for, and only its caller has been helped.
pub spec fn settles(before: State, after: State, offer: Ticket) -> Bool {
  booking = before.ledger.booking(booking_id(offer)) else return false
  after.ledger.booking(booking_id(offer)) is none
    and after.ledger.has_paid(before.ledger, booking)
    and every name: Name {
      after.members.was_helped(name) == (before.members.was_helped(name) or name == booking.caller)
    }
}

// No job has started, and no turn has been counted.
pub spec fn keeps_turns(before: State, after: State) -> Bool {
  (every id: BookingId { not is_newly_booked(before, after, id) }) and every worker: Name {
    identical(after.board.rota(worker), before.board.rota(worker))
  }
}

// This offer alone has been given a job, in a fair turn of the member who made it.
pub spec fn starts(before: State, after: State, offer: Ticket) -> Bool {
  booking = after.ledger.booking(booking_id(offer)) else return false
  fairness.is_fair_turn(before, after, offer, before.board.idle_worker(offer) else booking.worker)
    and every id: BookingId {
      is_newly_booked(before, after, id) == (id == booking_id(offer))
    }
}

spec fn is_newly_booked(before: State, after: State, id: BookingId) -> Bool {
  after.ledger.booking(id) is some(booking) and before.ledger.booking(id) != booking
}

pub spec fn keeps_worker(before: State, after: State, offer: Ticket) -> Bool {
  worker = before.board.idle_worker(offer) else return true
  (after.board.idle_worker(offer) else worker) == worker
}

// A call keeps its caller. It only gets a result as that caller pays the worker who ran it, and
// it's only lost if nothing is paid.
pub spec fn is_honest_about(before: State, after: State, call: Ticket) -> Bool {
  row = after.board.call(call) else return true
  was = before.board.call(call) else return row.stage is :waiting(_) | :running(_)
  row == was
    or row.caller == was.caller and match (was.stage, row.stage) {
      (:waiting(_), :running(_)) => true
      (:running(offer), :done(worker, _)) => {
        settles(before, after, offer)
          and before.ledger.booking(booking_id(offer)) is some(booking)
          and (booking.worker, booking.caller) == (worker, row.caller)
      }
      (:running(_), :lost(_)) => keeps_debts(before, after)
      else => false
    }
}
