// Ties the cuts of a worker's network to the groups of members that define a standing.
part of standing

// Whether a member is one whom the worker reaches, and is on the worker's side of the cut.
spec fn Standings.is_near(self, cut: [Bool], name: Name) -> Bool {
  @nodes.get(name) is some(node) and cut.get(node) == true
}

// No flow that the network carries is more than the caller's standing.
proof fn flow_is_owed(standings: Standings, caller: Name, node: Size, flow: graph.Flow) {
  require standings.nodes.get(caller) == node, standings.network.is_maximum(flow, node)
  claim flow.total <= standings.standing(caller)

  ledger = standings.ledger
  prove every group: SpecSet<Name> {
    if groups.parts(group, standings.worker, caller) { flow.total <= groups.inflow(ledger, group) }
  } by {
    cut = standings.nodes.entry_list().map(entry => not group.has(entry.key))

    // The flow is no more than the cut around this group.
    prove flow.total <= flows.cut_size(standings.network.edges, cut)

    // That cut counts some of the links that enter the group, so the group's inflow is no less.
    cut_is_group(standings, cut, group)
    sums.of_some(standings.links, ledger.links(), link => groups.usable_into(ledger, link, group))
  }
}

// A cut limits the standing of everyone who is beyond it.
proof fn cut_limits(standings: Standings, cut: [Bool], caller: Name) {
  require cut.size == standings.nodes.size, cut[0], not standings.is_near(cut, caller)
  claim standings.standing(caller) <= flows.cut_size(standings.network.edges, cut)

  // The group is all who are beyond the cut or out of the worker's reach.
  ledger = standings.ledger
  everyone =
    ledger.links().map(link => link.debtor) + ledger.links().map(link => link.creditor) + [caller]
  group = SpecSet.of(everyone).filter(name => not standings.is_near(cut, name))

  cut_is_group(standings, cut, group)
  sums.of_some(ledger.links(), standings.links, link => groups.usable_into(ledger, link, group))
}

proof fn unreached_has_none(standings: Standings, caller: Name) {
  require not standings.nodes.has(caller)
  claim standings.standing(caller) == 0

  cut_limits(standings, range_list(0, standings.nodes.size).map(_ => true), caller)
}

proof fn reached_has_some(standings: Standings, caller: Name) {
  claim (standings.standing(caller) > 0)
    == (caller != standings.worker and standings.nodes.has(caller))

  if not standings.nodes.has(caller) {
    unreached_has_none(standings, caller)
  } else if caller != standings.worker and standings.standing(caller) == 0 {
    groups.no_standing_is_closed(standings.ledger, standings.worker, caller)
  }
}

spec fn capacity_into(edges: [Edge], node: Int) -> Int {
  edges.sum(edge => if edge.to == node { Int(edge.capacity) } else { 0 })
}

proof fn inflow_limits(standings: Standings, caller: Name, node: Size) {
  require standings.nodes.get(caller) == node, caller != standings.worker
  claim standings.standing(caller) <= capacity_into(standings.network.edges, node)

  cut_limits(standings, range_list(0, standings.nodes.size).map(other => other != node), caller)
}

// A cut and a group that part the members alike count the same favors.
proof fn cut_is_group(standings: Standings, cut: [Bool], group: SpecSet<Name>) {
  require cut.size == standings.nodes.size
  require every link in standings.links {
    group.has(link.debtor) != standings.is_near(cut, link.debtor)
      and group.has(link.creditor) != standings.is_near(cut, link.creditor)
  }

  claim flows.cut_size(standings.network.edges, cut)
    == standings.links.sum(link => groups.usable_into(standings.ledger, link, group))
}
