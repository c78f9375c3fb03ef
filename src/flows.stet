// Maximum flows from node 0 of a network.
//
// The library's search isn't proved, so each of its answers is checked: a flow and a cut of the
// same size show that neither can be bettered.
import graph

pub data Edge { from: u32, to: u32, capacity: u32 }

pub type Network {
  pub readonly node_count: Size,
  pub readonly edges: List<Edge>,
  capacities: List<u32>,
  graph: graph.Network,
}

pub fn Network.new(node_count: Size, take edges: List<Edge>) -> Network {
  claim result.node_count == node_count and result.edges == edges

  capacities = edges.map(edge => edge.capacity)
  Network { node_count, capacities, graph: graph_of(node_count, edges), edges }
}

fn graph_of(node_count: Size, edges: [Edge]) -> graph.Network {
  graph.Network.from_edges(node_count, edges.map(edge => (Int(edge.from), Int(edge.to))))
    else panic("each edge joins two of the nodes")
}

// A cut has a flag for each node, which is set on the source's side.
pub spec fn separates(cut: [Bool], sink: Int) -> Bool {
  0 < sink < cut.size and cut[0] and not cut[sink]
}

// How much an edge can carry out of the source's side.
pub spec fn Edge.across(self, cut: [Bool]) -> Int {
  if cut.get(@from) == true and cut.get(@to) == false { @capacity } else { 0 }
}

pub spec fn cut_size(edges: [Edge], cut: [Bool]) -> Int { edges.sum(edge => edge.across(cut)) }

// The flow's total is the size of its own cut, and no cut is smaller.
pub spec fn Network.is_maximum(self, flow: graph.Flow, sink: Int) -> Bool {
  flow.is_source_side.size == @node_count
    and separates(flow.is_source_side, sink)
    and flow.total == cut_size(@edges, flow.is_source_side)
    and every cut: List<Bool> {
      if cut.size == @node_count and separates(cut, sink) { flow.total <= cut_size(@edges, cut) }
    }
}

pub fn Network.max_flow(self, sink: Size) -> graph.Flow {
  require 0 < sink < @node_count
  claim @is_maximum(result, sink)

  flow = @graph.max_flow(0, sink, @capacities)
  if not @confirms(flow, sink) { panic("the library finds a maximum flow") }
  flow
}

fn Network.confirms(self, flow: graph.Flow, sink: Size) -> Bool {
  require 0 < sink < @node_count
  claim if result { @is_maximum(flow, sink) }

  side = flow.is_source_side
  if side.size != @node_count or flow.edge_flows.size != @edges.size { return false }

  // What has reached each node, less what has left it.
  var kept = List.filled(@node_count, 0), across = 0
  for done, edge in @edges {
    invariant kept.size == @node_count and across == cut_size(@edges[..done], side)
    invariant every cut: List<Bool> {
      if cut.size == @node_count { kept_beyond(kept, cut) <= cut_size(@edges[..done], cut) }
    }

    if side[edge.from] and not side[edge.to] { across += edge.capacity }
    amount = flow.edge_flows[done]
    if amount == 0 { continue }
    if amount > edge.capacity { return false }
    add_at(edit kept, edge.from, -Int(amount))
    add_at(edit kept, edge.to, amount)
  }

  if not side[0] or side[sink] or kept[1..].any(amount => amount < 0) { return false }
  prove every cut: List<Bool> {
    if cut.size == @node_count and separates(cut, sink) { kept[sink] <= kept_beyond(kept, cut) }
  }

  flow.total == across and flow.total == kept[sink]
}

// All that has come to rest on the sink's side.
spec fn kept_beyond(kept: [Int], cut: [Bool]) -> Int {
  range_list(0, kept.size).sum(node => if cut.get(node) == false { kept[node] } else { 0 })
}

fn add_at(edit kept: List<Int>, node: Size, amount: Int) {
  claim kept.size == old kept.size
  claim every cut: List<Bool> {
    kept_beyond(kept, cut)
      == kept_beyond(old kept, cut) + (if cut.get(node) == false { amount } else { 0 })
  }

  kept[node] += amount
}

// The positions of the edges on the shortest path to the sink that this flow uses.
pub fn Network.shortest_path_in(self, flow: graph.Flow, sink: Size) -> List<Size> {
  claim not result.is_empty()

  var used = List<Size>()
  for edge, amount in flow.edge_flows {
    if amount > 0 { used.push(edge) }
  }

  path = graph_of(@node_count, used.map(edge => @edges[edge]))
      .shortest_path(0, sink, List.filled(used.size, u32(1)))
    else panic("something flows to the sink")
  if path.edges.is_empty() { panic("the sink isn't the source") }
  path.edges.map(edge => used[edge])
}
