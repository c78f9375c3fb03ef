// A caller's standing with a worker is how much the worker owes them, directly or through chains of
// other members. It's the maximum flow from the worker to the caller, over the free favors.
part proofs/standing

import graph
import ./flows { Edge, Network }
import ./groups
import ./ledger { Ledger, Link }
import ./members { Name }
import ./sums

// Everyone whom one worker owes, and the favors that lead to them. Edge i of the network is
// `links[i]`, and node 0 is the worker.
pub type Standings {
  pub readonly worker: Name,
  pub readonly nodes: Map<Name, Size>,
  links: List<Link>,
  network: Network,
  pub readonly ledger: ProofOnly<Ledger>,
}
  claim is_numbered(@nodes, @worker) and @network.node_count == @nodes.size
  claim are_edges(@network.edges, @links, @nodes, @ledger)
  claim has_links_from(@links, @nodes, @nodes.size, @ledger)
  claim are_reached(@nodes, @worker, @ledger)

pub spec fn Standings.standing(self, caller: Name) -> Int {
  groups.standing(@ledger, @worker, caller)
}

spec fn is_numbered(nodes: Map<Name, Size>, worker: Name) -> Bool {
  nodes.get(worker) == 0 and every at, entry in nodes.entry_list() { entry.value == at }
}

spec fn are_edges(edges: [Edge], links: [Link], nodes: Map<Name, Size>, ledger: Ledger) -> Bool {
  edges.size == links.size and every i, link in links {
    nodes.get(link.debtor) == Int(edges[i].from)
      and nodes.get(link.creditor) == Int(edges[i].to)
      and edges[i].capacity == groups.usable(ledger, link)
  }
}

// These are the free links of the first few nodes, once each.
spec fn has_links_from(links: [Link], nodes: Map<Name, Size>, few: Int, ledger: Ledger) -> Bool {
  links.all_distinct(link => link) and every link: Link {
    links.has(link) == (ledger.free(link) > 0 and nodes.get(link.debtor) is some(at) and at < few)
  }
}

// None of these nodes is in a group that the worker's free favors don't enter.
spec fn are_reached(nodes: Map<Name, Size>, worker: Name, ledger: Ledger) -> Bool {
  every group: SpecSet<Name> {
    if groups.is_closed(ledger, group) and not group.has(worker) {
      every name: Name {
        if nodes.has(name) { not group.has(name) }
      }
    }
  }
}

pub fn Standings.of(ledger: Ledger, worker: Name) -> Standings {
  claim result.worker == worker and identical(result.ledger, ledger)

  var nodes = Map<Name, Size>(), links = List<Link>(), edges = List<Edge>()
  nodes[worker] = 0

  // A Map keeps its keys in order of arrival, so it's also the queue of members to visit.
  var debtor: Size = 0
  while debtor < nodes.size {
    invariant is_numbered(nodes, worker) and debtor <= nodes.size
    invariant are_edges(edges, links, nodes, ledger)
    invariant has_links_from(links, nodes, debtor, ledger)
    invariant are_reached(nodes, worker, ledger)

    owing = ledger.free_links(nodes.key_at(debtor))
    spec earlier = links
    spec known = nodes
    prove every link in owing { nodes.get(link.debtor) == debtor }
    for done, link in owing {
      invariant is_numbered(nodes, worker) and nodes.size >= known.size
      invariant every name: Name {
        if known.has(name) {
          nodes.get(name) == known.get(name)
        } else {
          (nodes.get(name) else known.size) >= known.size
        }
      }

      invariant are_edges(edges, links, nodes, ledger)
      invariant links == earlier + owing[..done]
      invariant are_reached(nodes, worker, ledger)

      creditor = nodes.get_or_insert(link.creditor, nodes.size)

      // A flow's capacities have 32 bits, so a link counts for at most four billion favors.
      capacity = u32(min(ledger.free(link), u32.max_value()))
      edges.push(Edge { from: u32(debtor), to: u32(creditor), capacity })
      links.push(link)
    }

    debtor += 1
  }

  Standings {
    worker,
    network: Network(nodes.size, edges),
    nodes,
    links,
    ledger: proof_only(ledger),
  }
}

// The flow's bottleneck also limits the standing of everyone else who is behind it.
fn Standings.flow_to(self, caller: Name) -> graph.Flow {
  claim result.total == @standing(caller)
  claim result.is_source_side.size == @nodes.size
  claim every name, node in @nodes {
    if not result.is_source_side[node] { @standing(name) <= result.total }
  }

  node = @nodes[caller]
  flow = @network.max_flow(node)
  proof flow_is_owed(self, caller, node, flow)
  prove every name, at in @nodes {
    if not flow.is_source_side[at] { @standing(name) <= flow.total }
  } by {
    cut_limits(self, flow.is_source_side, name)
  }

  flow
}

// Whether the caller has any standing, which takes no flow to tell.
pub fn Standings.owes(self, caller: Name) -> Bool {
  claim result == (@standing(caller) > 0)

  proof reached_has_some(self, caller)
  caller != @worker and @nodes.has(caller)
}

pub fn Standings.owed_to(self, caller: Name) -> Int {
  claim if not @nodes.has(caller) { result == 0 }

  // **A standing is the maximum flow.**
  claim result == @standing(caller)

  if caller == @worker { return 0 }
  if @nodes.has(caller) { return @flow_to(caller).total }
  proof unreached_has_none(self, caller)
  0
}

// The position of the caller who is owed most, or of the first one if several tie.
//
// A flow for each caller would be slow, so this keeps an upper bound on each one's standing, and
// only works out the leader's. It ends once the leader's bound is exact.
pub fn Standings.most_owed(self, callers: [Name]) -> Size {
  require not callers.is_empty(), not callers.has(@worker)

  // **Nobody is owed more than the winner, and all who are ahead of them are owed less.**
  claim result < callers.size
  claim every caller in callers { @standing(caller) <= @standing(callers[result]) }
  claim every i in 0..result { @standing(callers[i]) < @standing(callers[result]) }

  var bounds = @first_bounds(callers)
  loop {
    invariant @are_bounds(bounds, callers)

    leader = bounds.find_max_by(bound => bound.at_most) else panic("there's a caller")
    if bounds[leader].is_exact { return leader }

    // The leader's bottleneck limits others too, so a whole ring of invented accounts usually costs
    // one flow.
    flow = @flow_to(callers[leader])
    for edit bound in bounds {
      if not flow.is_source_side[bound.node] { bound.at_most = min(bound.at_most, flow.total) }
    }

    bounds[leader].is_exact = true
  }
}

data Bound { node: Size, at_most: Int, is_exact: Bool }

spec fn Standings.are_bounds(self, bounds: [Bound], callers: [Name]) -> Bool {
  bounds.size == callers.size and every i, bound in bounds {
    bound.node == (@nodes.get(callers[i]) else 0)
      and @standing(callers[i]) <= bound.at_most
      and (not bound.is_exact or @standing(callers[i]) == bound.at_most)
  }
}

// Nobody's standing is more than all that they're directly owed.
fn Standings.first_bounds(self, callers: [Name]) -> List<Bound> {
  proved require not callers.has(@worker)
  claim @are_bounds(result, callers)

  var inflows = List.filled(@nodes.size, 0)
  for done, edge in @network.edges {
    invariant every node, inflow in inflows {
      inflow == capacity_into(@network.edges[..done], node)
    }

    inflows[edge.to] += edge.capacity
  }

  prove every caller in callers {
    @standing(caller) <= if @nodes.get(caller) is some(node) { inflows[node] } else { 0 }
  } by {
    if @nodes.get(caller) is some(node) {
      inflow_limits(self, caller, node)
    } else {
      unreached_has_none(self, caller)
    }
  }

  callers.map(caller => match @nodes.get(caller) {
    some(node) => Bound { node, at_most: inflows[node], is_exact: false }
    none => Bound { node: 0, at_most: 0, is_exact: true }
  })
}

// The chain that would pay for one of the caller's jobs, which is empty if they have no standing.
//
// It's the shortest that's part of a maximum flow, so spending it lowers the standing by exactly
// one. The shortest of all might use a link from each of two other chains, and so cost two.
pub fn Standings.chain_to(self, caller: Name) -> List<Link> {
  claim result.is_empty() == (@standing(caller) == 0)

  if not @owes(caller) { return [] }
  @network.shortest_path_in(@flow_to(caller), @nodes[caller]).map(edge => @links[edge])
}
