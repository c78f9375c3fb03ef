import ./fixtures { ledger_of }

const taker = Caller { name: "taker", is_newcomer: false }
const giver = Caller { name: "giver", is_newcomer: false }
const newcomer = Caller { name: "new", is_newcomer: true }

// Returns who gets each of these turns, from a worker who owes only the giver.
fn winners(edit rota: Rota, turns: Size, callers: [Caller]) -> List<Name> {
  standings = Standings.of(ledger_of([("worker", "giver", 1)]), "worker")
  List.filled_by(turns, _ => callers[rota.take_turn(standings, callers)].name)
}

test "every tenth turn goes to a newcomer, and none to a taker while a giver waits" {
  var rota = Rota.new()
  for turn, winner in winners(edit rota, 30, [taker, newcomer, giver]) {
    expect winner == if turn % 10 == 9 { "new" } else { "giver" }
  }
}

test "a newcomers' turn is kept until one comes, but they don't pile up" {
  var rota = Rota.new()
  expect winners(edit rota, 50, [taker, giver]).all(winner => winner == "giver")
  expect winners(edit rota, 3, [giver, newcomer]) == ["new", "giver", "giver"]
}

test "if nobody is owed anything, the caller who has waited longest goes first" {
  var rota = Rota.new()
  expect winners(edit rota, 1, [taker, newcomer]) == ["taker"]
}
