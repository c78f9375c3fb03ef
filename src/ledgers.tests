// Helpers for tests that need a ledger.
import ./ledger { Booking, BookingId, Ledger, Link }
import ./members { Name }

pub fn link(debtor: Name, creditor: Name) -> Link { Link { debtor, creditor } }

// Records that the creditor did this many jobs for the debtor.
pub fn owe(edit ledger: Ledger, debtor: Name, creditor: Name, favors: Int) {
  for _ in 0..favors {
    ledger.book(BookingId(-1), Booking { worker: creditor, caller: debtor, chain: [] })
    _ = ledger.settle(BookingId(-1))
  }
}

// Each debt is a debtor, a creditor and a number of favors.
pub fn ledger_of(debts: [(Name, Name, Int)]) -> Ledger {
  var ledger = Ledger.new()
  for (debtor, creditor, favors) in debts { owe(edit ledger, debtor, creditor, favors) }
  ledger
}
