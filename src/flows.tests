// Node 1 can pass on only two of the three that reach it.
fn bottleneck() -> Network {
  Network(3, [Edge { from: 0, to: 1, capacity: 3 }, Edge { from: 1, to: 2, capacity: 2 }])
}

fn confirms(total: Int, edge_flows: [u32], is_source_side: [Bool]) -> Bool {
  bottleneck().confirms(graph.Flow { total, edge_flows, is_source_side }, 2)
}

expect bottleneck().max_flow(2).total == 2
expect confirms(2, [2, 2], [true, true, false])

test "the check refuses a flow that's too small, over a capacity or made from nothing" {
  expect not confirms(1, [1, 1], [true, true, false])
  expect not confirms(3, [3, 3], [true, false, false])
  expect not confirms(2, [0, 2], [true, true, false])
  expect not confirms(2, [0, 0], [true, true, false])
}

test "the check refuses a cut that doesn't part the source from the sink" {
  expect not confirms(0, [0, 0], each([true, true, true], [false, false, false]))
}
