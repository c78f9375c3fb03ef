// What a standing is, for claims. It's worked out from the ledger alone, with no search.
//
// All that reaches a caller has to get into each group that has the caller and not the worker. So
// the maximum flow is the least that any such group is owed from outside.
import ./ledger { Ledger, Link }
import ./members { Name }

pub spec fn parts(group: SpecSet<Name>, worker: Name, caller: Name) -> Bool {
  group.has(caller) and not group.has(worker)
}

// The favors on a link that count toward a standing.
pub spec fn usable(ledger: Ledger, link: Link) -> Int {
  max(0, min(ledger.free(link), 4_294_967_295))
}

pub spec fn usable_into(ledger: Ledger, link: Link, group: SpecSet<Name>) -> Int {
  if link.enters(group) { usable(ledger, link) } else { 0 }
}

pub spec fn inflow(ledger: Ledger, group: SpecSet<Name>) -> Int {
  claim result >= 0

  ledger.links().sum(link => usable_into(ledger, link, group))
}

pub spec fn owes_at_least(ledger: Ledger, worker: Name, caller: Name, favors: Int) -> Bool {
  every group: SpecSet<Name> {
    if parts(group, worker, caller) { favors <= inflow(ledger, group) }
  }
}

pub spec fn standing(ledger: Ledger, worker: Name, caller: Name) -> Int {
  opaque

  claim result >= 0 and owes_at_least(ledger, worker, caller, result)
  claim if worker == caller {
    result == 0
  } else {
    not owes_at_least(ledger, worker, caller, result + 1)
  }

  if worker == caller { return 0 }
  alone = SpecSet.of([caller])
  prove parts(alone, worker, caller)
  most_up_to(ledger, worker, caller, inflow(ledger, alone))
}

spec fn most_up_to(ledger: Ledger, worker: Name, caller: Name, limit: Int) -> Int {
  require limit >= 0
  decreases limit
  claim 0 <= result <= limit and owes_at_least(ledger, worker, caller, result)
  claim result == limit or not owes_at_least(ledger, worker, caller, result + 1)

  if limit == 0 or owes_at_least(ledger, worker, caller, limit) { return limit }
  most_up_to(ledger, worker, caller, limit - 1)
}

// Nobody outside the group owes a free favor to anyone in it.
pub spec fn is_closed(ledger: Ledger, group: SpecSet<Name>) -> Bool {
  every link: Link {
    if link.enters(group) { ledger.free(link) <= 0 }
  }
}

// A caller has no standing just if some closed group has them and not the worker.
pub proof fn closed_has_no_standing(
  ledger: Ledger,
  group: SpecSet<Name>,
  worker: Name,
  caller: Name,
) {
  require parts(group, worker, caller), is_closed(ledger, group)
  claim standing(ledger, worker, caller) == 0

  prove inflow(ledger, group) == 0
}

pub proof fn no_standing_is_closed(ledger: Ledger, worker: Name, caller: Name) {
  require worker != caller, standing(ledger, worker, caller) == 0
  claim any group: SpecSet<Name> { parts(group, worker, caller) and is_closed(ledger, group) }

  prove every group: SpecSet<Name> {
    if inflow(ledger, group) == 0 { is_closed(ledger, group) }
  }
}

// Holding favors gives nobody standing.
pub proof fn none_is_gained(before: Ledger, after: Ledger, worker: Name, caller: Name) {
  require every link: Link { after.free(link) <= before.free(link) }
  require standing(before, worker, caller) == 0
  claim standing(after, worker, caller) == 0

  if worker != caller { no_standing_is_closed(before, worker, caller) }
  prove every group: SpecSet<Name> {
    if parts(group, worker, caller) and is_closed(before, group) {
      standing(after, worker, caller) == 0
    }
  } by {
    closed_has_no_standing(after, group, worker, caller)
  }
}
