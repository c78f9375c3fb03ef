// Finds who owes some callers, by following the free favors backward from them.
//
// That asks about every worker in one search, where a Standings asks about one. And it ends at once
// for a taker, whom nobody owes.
import ./ledger { Ledger }
import ./members { Name }

// Everyone who owes one of the callers a free favor, directly or through a chain.
pub fn of(ledger: Ledger, callers: [Name]) -> Set<Name> {
  // A Set keeps its keys in order of arrival, so this is also the queue of members to visit.
  var creditors = Set.of(callers), debtors = Set<Name>(), visited: Size = 0
  while visited < creditors.size {
    for link in ledger.free_links_to(creditors.key_at(visited)) {
      if debtors.add(link.debtor) { creditors.add(link.debtor) }
    }

    visited += 1
  }

  debtors
}
