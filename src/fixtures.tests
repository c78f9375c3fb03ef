// Ledgers for tests to start from, and a slow model of standing.
import ./ledger { Booking, BookingId, Ledger, Link }
import ./members { Name }

pub fn link(debtor: Name, creditor: Name) -> Link { Link { debtor, creditor } }

// Records that the creditor did this many jobs for the debtor.
pub fn owe(edit ledger: Ledger, debtor: Name, creditor: Name, favors: Int) {
  for _ in 0..favors {
    ledger.book(BookingId(-1), Booking { worker: creditor, caller: debtor, chain: [] })
    _ = ledger.settle(BookingId(-1))
  }
}

// Each debt is a debtor, a creditor and a number of favors.
pub fn ledger_of(debts: [(Name, Name, Int)]) -> Ledger {
  var ledger = Ledger.new()
  for (debtor, creditor, favors) in debts { owe(edit ledger, debtor, creditor, favors) }
  ledger
}

// ## A small world for generated tests, and a slow model of standing in it

pub const names: List<Name> = ["ann", "bob", "cy", "di", "eve", "flo"]

pub type Who = Int where 0 <= it < 6
pub type Few = Int where 1 <= it <= 3
pub data Debt { debtor: Who, creditor: Who, favors: Few }

pub fn small_ledger(debts: [Debt]) -> Ledger {
  var ledger = Ledger.new()
  for Debt { debtor, creditor, favors } in debts {
    if debtor != creditor { owe(edit ledger, names[debtor], names[creditor], favors) }
  }

  ledger
}

// A maximum flow equals the minimum cut. So this tries every way to split the members in two, and
// returns the least that the worker's side owes the caller's.
pub fn slow_standing(ledger: Ledger, worker: Who, caller: Who) -> Int {
  var cuts = List<Int>()
  for side in 0..1 << names.size {
    if not is_in(side, worker) or is_in(side, caller) { continue }
    var owed = 0
    for i, debtor in names {
      for j, creditor in names {
        if is_in(side, i) and not is_in(side, j) { owed += ledger.free(link(debtor, creditor)) }
      }
    }

    cuts.push(owed)
  }

  cuts.min() else panic("the worker isn't the caller")
}

fn is_in(side: Int, member: Int) -> Bool { (side >> member) & 1 == 1 }
