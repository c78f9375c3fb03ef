// Terms for the rules in state.stet, which hold for every change that any command makes.
import ./board { Ticket, booking_id }
import ./ledger { Link }
import ./members { Name }
import ./state { State }

// No debt has moved, and no newcomer has stopped being one.
pub spec fn keeps_debts(before: State, after: State) -> Bool {
  (every link: Link { after.ledger.owed(link) == before.ledger.owed(link) }) and every name: Name {
    after.members.was_helped(name) == before.members.was_helped(name)
  }
}

// This offer's job has been paid for, and only its caller has been helped.
pub spec fn settles(before: State, after: State, offer: Ticket) -> Bool {
  booking = before.ledger.booking(booking_id(offer)) else return false
  after.ledger.booking(booking_id(offer)) is none
    and after.ledger.has_paid(before.ledger, booking)
    and every name: Name {
      after.members.was_helped(name) == (before.members.was_helped(name) or name == booking.caller)
    }
}
