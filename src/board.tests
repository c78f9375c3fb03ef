import ./ledgers { ledger_of, link, names }

fn state_with(debts: [(Name, Name, Int)]) -> State {
  var state = State { ledger: ledger_of(debts) }
  for name in names { state.members.join(name, "token") }
  state
}

fn call(edit state: State, ticket: Int, caller: Name) {
  submit(edit state, Ticket(ticket), caller, Frozen.of("job {ticket}"))
}

// Returns the caller whose job the worker gets.
fn work(edit state: State, ticket: Int, worker: Name) -> Name? {
  come_free(edit state, Ticket(ticket), worker)
  state.board.assignment(Ticket(ticket))?.caller
}

test "one favor wins one turn, however many workers owe it at once" {
  var state = state_with([("ann", "cy", 1), ("bob", "cy", 1), ("cy", "di", 1)])
  call(edit state, 1, "eve")
  call(edit state, 2, "di")
  call(edit state, 3, "di")
  expect work(edit state, 4, "ann") == "di"
  expect work(edit state, 5, "bob") == "eve"
}

test "a lost job gives its favors back" {
  var state = state_with([("ann", "bob", 1)])
  call(edit state, 1, "bob")
  expect work(edit state, 2, "ann") == "bob"
  leave(edit state, Ticket(2))
  leave(edit state, Ticket(2))
  expect state.board.stage(Ticket(1)) == :lost("ann")
  expect state.ledger.free(link("ann", "bob")) == 1
}

test "a caller who leaves a running job still pays for it" {
  var state = state_with([])
  call(edit state, 1, "bob")
  expect work(edit state, 2, "ann") == "bob"
  leave(edit state, Ticket(1))
  finish(edit state, Ticket(2), Frozen.of("answer"))
  expect state.ledger.owed(link("bob", "ann")) == 1
  expect state.board.calls.size() == 0
}

test "a new job goes to the worker that has been idle longest, unless that's the caller's own" {
  var state = state_with([])
  for ticket, worker in ["ann", "bob", "cy"] { expect work(edit state, ticket, worker) is none }
  call(edit state, 3, "ann")
  expect state.board.assignments.all().keys() == [Ticket(1)]
}
