import ./fixtures { Debt, Who, ledger_of, link, names, slow_standing, small_ledger }
import ./ledger { Booking, BookingId }

test "a caller is only among the debtors if they owe a caller too" {
  ledger = ledger_of([("ann", "bob", 1), ("bob", "cy", 1), ("cy", "di", 1)])
  expect of(ledger, ["cy"]) == Set.of(["ann", "bob"])
  expect of(ledger, ["cy", "ann", "di"]) == Set.of(["ann", "bob", "cy"])
  expect of(ledger, []).is_empty()
}

test "a favor that's held is no part of a chain" {
  var ledger = ledger_of([("ann", "bob", 1), ("bob", "cy", 1), ("di", "cy", 1)])
  ledger.book(BookingId(1), Booking { worker: "bob", caller: "cy", chain: [link("bob", "cy")] })
  expect of(ledger, ["cy"]) == Set.of(["di"])
}

test "the debtors are just those with whom a caller has standing" (
  debts: [Debt; 8],
  worker: Who,
  others: List<Who>,
) {
  (ledger, callers) = (small_ledger(debts), others.filter(caller => caller != worker))
  expect of(ledger, callers.map(caller => names[caller])).has(names[worker])
    == callers.any(caller => slow_standing(ledger, worker, caller) > 0)
}
