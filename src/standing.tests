import ./fixtures { Debt, Who, ledger_of, link, names, slow_standing, small_ledger }
import ./ledger { Booking, BookingId }

test "chains add up, and each counts for its weakest link" {
  ledger = ledger_of([("ann", "bob", 5), ("bob", "cy", 2), ("ann", "cy", 1), ("di", "ann", 9)])
  standings = Standings.of(ledger, "ann")
  expect standings.owed_to("cy") == 3
  expect standings.chain_to("cy") == [link("ann", "cy")]
  expect standings.owed_to("di") == 0 and standings.chain_to("di") == []
}

test "invented accounts can't multiply one real favor" {
  ledger = ledger_of([
    ("ann", "mal", 1),
    ("mal", "fake-1", 50),
    ("mal", "fake-2", 50),
    ("fake-1", "fake-2", 50),
    ("fake-2", "mal", 50),
  ])
  expect Standings.of(ledger, "ann").owed_to(each("mal", "fake-1", "fake-2")) == 1
}

test "a group wins only as many chains from outsiders as it has earned, however it passes them round" (
  debts: [Debt; 12],
  jobs: List<(Who, Who)>,
) {
  // The group is the first three members.
  var ledger = small_ledger(debts)
  var credit =
    names[3..].sum(outsider => names[..3].sum(member => ledger.owed(link(outsider, member))))
  for id, (worker, caller) in jobs {
    if worker == caller { continue }
    chain = Standings.of(ledger, names[worker]).chain_to(names[caller])
    if worker < 3 and caller >= 3 { credit += 1 }
    if worker >= 3 and caller < 3 and not chain.is_empty() { credit -= 1 }
    expect credit >= 0

    ledger.book(BookingId(id), Booking { worker: names[worker], caller: names[caller], chain })
    _ = ledger.settle(BookingId(id))
    expect names[..3].all(member => Standings.of(ledger, "flo").owed_to(member) <= credit)
  }
}

test "a job doesn't spend a short chain that would break two longer ones" {
  // w-a-b-z is the shortest, but the flow of two needs w-a-c-d-z and w-e-f-b-z.
  var debts = List<(Name, Name, Int)>()
  for pair in ["wa", "ab", "bz", "ac", "cd", "dz", "we", "ef", "fb"] {
    debts.push((pair[..1], pair[1..], 1))
  }

  expect Standings.of(ledger_of(debts), "w").chain_to("z").size == 4
}

test "a standing is the minimum cut, and each booked chain lowers it by one" (
  debts: [Debt; 12],
  worker: Who,
  caller: Who,
) {
  if worker == caller { return }
  var ledger = small_ledger(debts)
  for left in reverse 0..=slow_standing(ledger, worker, caller) {
    standings = Standings.of(ledger, names[worker])
    expect standings.owed_to(names[caller]) == left

    chain = standings.chain_to(names[caller])
    expect chain.is_empty() == (left == 0)
    ledger.book(BookingId(left), Booking { worker: names[worker], caller: names[caller], chain })
  }
}

test "the caller who is owed most is found, and the first of them in a tie" (
  debts: [Debt; 12],
  worker: Who,
  first: Who,
  rest: List<Who>,
) {
  callers = ([first] + rest).filter(caller => caller != worker)
  ledger = small_ledger(debts)
  owed = callers.map(caller => slow_standing(ledger, worker, caller))
  most = owed.max() else return

  found = Standings.of(ledger, names[worker]).most_owed(callers.map(caller => names[caller]))
  expect owed.find(most) == found
}
