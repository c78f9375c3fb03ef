import random
import ./ledger { Ledger }
import ./ledgers { Debt, Who, ledger_of, link, names, slow_standing, small_ledger }

fn state_with(debts: [(Name, Name, Int)]) -> State {
  var state = State { ledger: ledger_of(debts) }
  for name in names { state.members.join(name, "token") }
  state
}

fn call(edit state: State, ticket: Int, caller: Name) {
  submit(edit state, Ticket(ticket), caller, Frozen.of("job {ticket}"))
}

// Returns the caller whose job the worker gets.
fn work(edit state: State, ticket: Int, worker: Name) -> Name? {
  come_free(edit state, Ticket(ticket), worker)
  state.board.assignment(Ticket(ticket))?.caller
}

test "one favor wins one turn, however many workers owe it at once" {
  var state = state_with([("ann", "cy", 1), ("bob", "cy", 1), ("cy", "di", 1)])
  call(edit state, 1, "eve")
  call(edit state, 2, "di")
  call(edit state, 3, "di")
  expect work(edit state, 4, "ann") == "di"
  expect work(edit state, 5, "bob") == "eve"
}

test "a lost job gives its favors back" {
  var state = state_with([("ann", "bob", 1)])
  call(edit state, 1, "bob")
  expect work(edit state, 2, "ann") == "bob"
  leave(edit state, Ticket(2))
  leave(edit state, Ticket(2))
  expect state.board.stage("bob", Ticket(1)) == :lost("ann")
  expect state.board.stage("ann", Ticket(1)) is none
  expect state.ledger.free(link("ann", "bob")) == 1
}

test "a caller who leaves a running job still pays for it" {
  var state = state_with([])
  call(edit state, 1, "bob")
  expect work(edit state, 2, "ann") == "bob"
  leave(edit state, Ticket(1))
  finish(edit state, Ticket(2), Frozen.of("answer"))
  expect state.ledger.owed(link("bob", "ann")) == 1
  expect state.board.calls.size() == 0
}

test "a call can only be withdrawn until its job starts" {
  var state = state_with([])
  call(edit state, 1, "bob")
  call(edit state, 2, "cy")
  expect withdraw(edit state, Ticket(1))
  expect work(edit state, 3, "ann") == "cy"
  expect not withdraw(edit state, Ticket(2))
  expect state.board.stage("cy", Ticket(2)) == :running(Ticket(3))
}

test "a new job goes to the worker that has been idle longest, unless that's the caller's own" {
  var state = state_with([])
  for ticket, worker in ["ann", "bob", "cy"] { expect work(edit state, ticket, worker) is none }
  call(edit state, 3, "ann")
  expect state.board.assignments.all().keys() == [Ticket(1)]
}

// ## A model, written from the rules in NOTES.md

// A step that names an open ticket does so by its position among them.
type Step = call(Who) | work(Who) | finish(Size) | leave(Size) | refuse(Who, Who) | accept(Who, Who)

data Open { ticket: Int, member: Who }
data Run { ticket: Int, call: Int, worker: Who, caller: Who }

type Model {
  waiting: List<Open> = [],
  idle: List<Open> = [],
  running: List<Run> = [],
  balances: [Int; 6] = [0; 6],
  was_helped: [Bool; 6] = [false; 6],
  usual_turns: [Int; 6] = [0; 6],
  refusals: Set<(Who, Who)> = Set(),
}

fn Model.may_serve(self, worker: Who, caller: Who) -> Bool {
  worker != caller and not @refusals.has((worker, caller)) and not @refusals.has((caller, worker))
}

// Matches idle workers with jobs until no pair is left, going by the ledger before the step. Only
// an ACCEPT starts several jobs, and then each worker has just one caller to choose from.
fn Model.match_up(edit self, ledger: Ledger) {
  for offer in copy @idle {
    worker = offer.member
    jobs = @waiting.filter(job => @may_serve(worker, job.member))
    var chosen = copy jobs.max_by(job => (slow_standing(ledger, worker, job.member), -job.ticket))
      else continue

    @usual_turns[worker] += 1
    if @usual_turns[worker] >= 10
        and jobs.first_where(job => not @was_helped[job.member]) is some(newcomer) {
      (chosen, @usual_turns[worker]) = (newcomer, 0)
    }

    @waiting.retain(job => job != chosen)
    @idle.retain(other => other != offer)
    @running.push(Run { ticket: offer.ticket, call: chosen.ticket, worker, caller: chosen.member })
  }
}

fn balance(ledger: Ledger, member: Name) -> Int {
  names.sum(other => ledger.owed(link(other, member)) - ledger.owed(link(member, other)))
}

fn take_step(edit state: State, edit model: Model, ticket: Int, step: Step) {
  match step {
    :call(member) => {
      call(edit state, ticket, names[member])
      model.waiting.push(Open { ticket, member })
    }
    :work(member) => {
      _ = work(edit state, ticket, names[member])
      model.idle.push(Open { ticket, member })
    }
    :finish(position) => {
      if model.running.is_empty() { return }
      run = model.running.remove(position % model.running.size)
      finish(edit state, Ticket(run.ticket), Frozen.of("answer"))
      model.balances[run.worker] += 1
      model.balances[run.caller] -= 1
      model.was_helped[run.caller] = true
    }
    :leave(position) => {
      gone = position % (ticket + 1)
      leave(edit state, Ticket(gone))
      model.waiting.retain(job => job.ticket != gone)
      model.idle.retain(offer => offer.ticket != gone)
      model.running.retain(run => run.ticket != gone)
    }
    :refuse(member, other) | :accept(member, other) if member == other => {
      expect refuse(edit state, names[member], names[other]) fails :bad
      expect accept(edit state, names[member], names[other]) fails :bad
    }
    :refuse(member, other) => {
      refuse(edit state, names[member], names[other])
      model.refusals.add((member, other))
    }
    :accept(member, other) => {
      accept(edit state, names[member], names[other])
      model.refusals.swap_remove((member, other))
    }
  }
}

fn check_against_model(debts: [Debt], steps: [Step]) {
  var state = State { ..state_with([]), ledger: small_ledger(debts) }, model = Model {}
  for member, name in names { model.balances[member] = balance(state.ledger, name) }

  for ticket, step in steps {
    before = copy state.ledger
    take_step(edit state, edit model, ticket, step)
    model.match_up(before)

    assigned = state.board.assignments.all()
      .map(row => { (Int(row.key()), Int(row.value().call), row.value().caller) })

    expect assigned == model.running.map(run => (run.ticket, run.call, names[run.caller])).sorted()
    expect names.map(name => balance(state.ledger, name)) == model.balances[..]
  }

  // Once everyone has left, nothing is still held.
  for ticket in 0..steps.size { leave(edit state, Ticket(ticket)) }
  expect state.board.calls.size() + state.board.idle.size() + state.board.assignments.size() == 0
  for name in names {
    for debt in state.ledger.links_of(name) {
      expect state.ledger.free(debt) == state.ledger.owed(debt)
    }
  }
}

test "the board agrees with the model" (debts: [Debt; 8], steps: List<Step>) {
  check_against_model(debts, steps)
}

// Generated runs are too short to reach a tenth turn. Here two members do all the work, and seldom
// finish it, so that some callers are still newcomers by then.
test "the board agrees with the model on long runs" {
  var rng = random.new(each(0..20))
  debts = List.filled_by(12, _ => Debt { debtor: rng.below(6), creditor: rng.below(6), favors: 3 })
  steps: List<Step> = List.filled_by(200, _ => match rng.below(12) {
    0..=5 => :call(rng.below(6))
    6..=9 => :work(rng.below(2))
    10 => :finish(rng.below(100))
    else => :leave(rng.below(1_000))
  })

  check_against_model(debts, steps)
}

// Here few members act, and they often change their lists, so that jobs and offers pile up between
// two of them and one ACCEPT starts several.
test "the board agrees with the model as members refuse and accept each other" (seed: Int) {
  var rng = random.new(seed)
  debts = List.filled_by(12, _ => Debt { debtor: rng.below(6), creditor: rng.below(6), favors: 3 })
  steps: List<Step> = List.filled_by(200, _ => match rng.below(16) {
    0..=4 => :call(rng.below(4))
    5..=9 => :work(rng.below(3))
    10..=11 => :refuse(rng.below(4), rng.below(4))
    12..=13 => :accept(rng.below(4), rng.below(4))
    14 => :finish(rng.below(100))
    else => :leave(rng.below(1_000))
  })

  check_against_model(debts, steps)
}
