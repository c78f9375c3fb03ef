import ./fixtures { ledger_of, link }

fn ann_for_cy() -> Booking {
  Booking { worker: "ann", caller: "cy", chain: [link("ann", "bob"), link("bob", "cy")] }
}

test "a job with no chain leaves the caller owing the worker" {
  ledger = ledger_of([("ann", "bob", 2)])
  expect ledger.owed(link("ann", "bob")) == 2
  expect ledger.owed(link("bob", "ann")) == 0
}

test "settling cancels a favor on each link, and forgets a link that has none left" {
  var ledger = ledger_of([("ann", "bob", 2), ("bob", "cy", 1)])
  ledger.book(BookingId(1), ann_for_cy())
  _ = ledger.settle(BookingId(1))
  expect ledger.debts.all().to_list() == [(("ann", "bob"), 1)]
  expect ledger.holds.size() == 0
}

test "a booked favor is still owed, but isn't free until it's released" {
  var ledger = ledger_of([("ann", "bob", 2), ("bob", "cy", 1)])
  ledger.book(BookingId(1), ann_for_cy())
  expect ledger.owed(link("bob", "cy")) == 1 and ledger.free(link("bob", "cy")) == 0

  _ = ledger.release(BookingId(1))
  expect ledger.owed(link("bob", "cy")) == 1 and ledger.free(link("bob", "cy")) == 1
}

test "what's lent counts held favors and running loans, and not what's owed in return" {
  var ledger = ledger_of([("ann", "bob", 2), ("bob", "cy", 1), ("bob", "ann", 5)])
  ledger.book(BookingId(1), ann_for_cy())
  for id, caller in ["ann", "di", "di"] {
    ledger.book(BookingId(10 + id), Booking { worker: "bob", caller, chain: [] })
  }

  expect ledger.lent_links("bob") == [link("ann", "bob"), link("di", "bob")]
  expect ledger.lent_links("bob").map(link => ledger.lent(link)) == [3, 2]
  expect ledger.lent(link("cy", "ann")) == 0

  _ = ledger.settle(BookingId(10))
  for id in [11, 12] { _ = ledger.release(BookingId(id)) }
  expect ledger.lent_links("bob") == [link("ann", "bob")] and ledger.lent(link("ann", "bob")) == 3
  expect ledger.loans.size() == 0
}

test "forgiving takes no more than is owed, and forgets a link that has none left" {
  var ledger = ledger_of([("ann", "bob", 3), ("bob", "ann", 1)])
  expect [1, 5, 1].map(most => ledger.forgive(link("ann", "bob"), most)) == [1, 2, 0]
  expect ledger.debts.all().to_list() == [(("bob", "ann"), 1)]
  expect ledger.lent_links("bob").is_empty()
}

test "forgiving leaves a held favor for its job to spend" {
  var ledger = ledger_of([("ann", "bob", 3), ("bob", "cy", 1)])
  ledger.book(BookingId(1), ann_for_cy())
  expect ledger.forgive(link("ann", "bob"), 3) == 2
  expect ledger.forgive(link("bob", "cy"), 1) == 0

  _ = ledger.settle(BookingId(1))
  expect ledger.debts.size() == 0
}

expect is_chain([link("a", "b"), link("b", "c")], "a", "c")
expect not is_chain([link("a", "b"), link("x", "c")], "a", "c")
expect not is_chain([link("a", "b")], "a", "c") and not is_chain([link("b", "c")], "a", "c")
expect not is_chain([], "a", "a")
