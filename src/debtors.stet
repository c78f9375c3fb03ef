// Finds who owes some callers, by following the free favors backward from them.
//
// That asks about every worker in one search, where a Standings asks about one. And it ends at once
// for a taker, whom nobody owes.
import ./groups { standing }
import ./ledger { Ledger, Link }
import ./members { Name }

// Everyone who owes one of the callers a free favor, directly or through a chain.
pub fn of(ledger: Ledger, callers: [Name]) -> Set<Name> {
  // **None of the callers has standing with anyone who is left out.**
  claim every worker: Name {
    every caller in callers { result.has(worker) or standing(ledger, worker, caller) == 0 }
  }

  // A lone caller has standing with everyone else who is found.
  claim if callers is [caller] {
    every worker: Name {
      if result.has(worker) and worker != caller { standing(ledger, worker, caller) > 0 }
    }
  }

  // A Set keeps its keys in order of arrival, so this is also the queue of members to visit.
  var creditors = Set.of(callers), debtors = Set<Name>(), visited: Size = 0
  while visited < creditors.size {
    invariant visited <= creditors.size
    invariant every name: Name {
      creditors.has(name) == (callers.has(name) or debtors.has(name))
    }

    invariant lead_to(ledger, creditors, callers)
    invariant every link: Link {
      if ledger.free(link) > 0 and creditors.position(link.creditor) is some(at) and at < visited {
        debtors.has(link.debtor)
      }
    }

    spec known = creditors
    spec found = debtors
    links = ledger.free_links_to(creditors.key_at(visited))
    for done, link in links {
      invariant every name: Name {
        creditors.has(name) == (callers.has(name) or debtors.has(name))
      }

      invariant lead_to(ledger, creditors, callers)
      invariant creditors.size >= known.size
      invariant every name: Name {
        if known.has(name) {
          creditors.position(name) == known.position(name)
        } else {
          (creditors.position(name) else known.size) >= known.size
        }
      }

      invariant every name: Name {
        if found.has(name) { debtors.has(name) }
      }

      invariant every i in 0..done { debtors.has(links[i].debtor) }

      if debtors.add(link.debtor) { creditors.add(link.debtor) }
    }

    visited += 1
  }

  prove every worker: Name {
    every caller in callers { debtors.has(worker) or standing(ledger, worker, caller) == 0 }
  } by {
    if not debtors.has(worker) and worker != caller {
      groups.closed_has_no_standing(
        ledger,
        SpecSet.of(creditors.keys()).filter(name => name != worker),
        worker,
        caller,
      )
    }
  }

  prove every worker: Name {
    if callers is [caller] and debtors.has(worker) and worker != caller {
      standing(ledger, worker, caller) > 0
    }
  } by {
    if standing(ledger, worker, callers[0]) == 0 {
      groups.no_standing_is_closed(ledger, worker, callers[0])
    }
  }

  debtors
}

// These members are in every closed group that has all of the callers.
spec fn lead_to(ledger: Ledger, members: Set<Name>, callers: [Name]) -> Bool {
  every group: SpecSet<Name> {
    if groups.is_closed(ledger, group) and every caller in callers { group.has(caller) } {
      every name: Name {
        if members.has(name) { group.has(name) }
      }
    }
  }
}
