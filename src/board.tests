import random
import ./fixtures { Debt, Few, Who, ledger_of, link, names, slow_standing, small_ledger }
import ./ledger { Booking, BookingId, Ledger, Link }

fn state_with(debts: [(Name, Name, Int)]) -> State {
  var state = State { ledger: ledger_of(debts) }
  for name in names { state.members.join(name, "token") }
  state
}

fn call(edit state: State, ticket: Int, caller: Name) {
  submit(edit state, Ticket(ticket), caller, Frozen.of("job {ticket}"))
}

// Returns the caller whose job the worker gets.
fn work(edit state: State, ticket: Int, worker: Name) -> Name? {
  come_free(edit state, Ticket(ticket), worker)
  state.board.assignment(Ticket(ticket))?.caller
}

test "one favor wins one turn, however many workers owe it at once" {
  var state = state_with([("ann", "cy", 1), ("bob", "cy", 1), ("cy", "di", 1)])
  call(edit state, 1, "eve")
  call(edit state, 2, "di")
  call(edit state, 3, "di")
  expect work(edit state, 4, "ann") == "di"
  expect work(edit state, 5, "bob") == "eve"
}

test "a lost job gives its favors back" {
  var state = state_with([("ann", "bob", 1)])
  call(edit state, 1, "bob")
  expect work(edit state, 2, "ann") == "bob"
  leave(edit state, [Ticket(2)])
  leave(edit state, [Ticket(2)])
  expect state.board.stage("bob", Ticket(1)) == :lost("ann")
  expect state.board.stage("ann", Ticket(1)) is none
  expect state.ledger.free(link("ann", "bob")) == 1
}

test "a caller who leaves a running job still pays for it" {
  var state = state_with([])
  call(edit state, 1, "bob")
  expect work(edit state, 2, "ann") == "bob"
  leave(edit state, [Ticket(1)])
  finish(edit state, Ticket(2), Frozen.of("answer"))
  expect state.ledger.owed(link("bob", "ann")) == 1
  expect state.board.calls.size() == 0
}

test "a call can only be withdrawn until its job starts" {
  var state = state_with([])
  call(edit state, 1, "bob")
  call(edit state, 2, "cy")
  expect withdraw(edit state, Ticket(1))
  expect work(edit state, 3, "ann") == "cy"
  expect not withdraw(edit state, Ticket(2))
  expect state.board.stage("cy", Ticket(2)) == :running(Ticket(3))
}

test "an offer can only be withdrawn until it has a job" {
  var state = state_with([])
  for ticket, worker in ["ann", "cy"] { expect work(edit state, ticket, worker) is none }
  expect withdraw_offer(edit state, Ticket(0))
  call(edit state, 2, "bob")
  expect not withdraw_offer(edit state, Ticket(1))
  expect state.board.stage("bob", Ticket(2)) == :running(Ticket(1))
}

test "a new job goes to the worker that has been idle longest, unless that's the caller's own" {
  var state = state_with([])
  for ticket, worker in ["ann", "bob", "cy"] { expect work(edit state, ticket, worker) is none }
  call(edit state, 3, "ann")
  expect state.board.assignments.all().keys() == [Ticket(1)]
}

// ## A model, written from the rules in NOTES.md

// A step that names an open ticket does so by its position among them.
type Step =
  | call(Who)
  | work(Who)
  | finish(Size)
  | lose(Size)
  | leave(Size)
  | refuse(Who, Who)
  | accept(Who, Who)
  | limit(lender: Who, borrower: Who?, amount: Small?)
  | forgive(creditor: Who, debtor: Who, most: Few)

type Small = Int where 0 <= it <= 5

data Open { ticket: Int, member: Who }
data Run { ticket: Int, call: Int, worker: Who, caller: Who, is_loan: Bool, chain: List<Link> }

type Model {
  ledger: Ledger,
  waiting: List<Open> = [],
  idle: List<Open> = [],
  running: List<Run> = [],
  balances: [Int; 6] = [0; 6],
  was_helped: [Bool; 6] = [false; 6],
  usual_turns: [Int; 6] = [0; 6],
  refusals: Set<(Who, Who)> = Set(),
  limits: Map<(Who, Who?), Int> = Map(),
}

fn Model.may_serve(self, worker: Who, caller: Who) -> Bool {
  worker != caller and not @refusals.has((worker, caller)) and not @refusals.has((caller, worker))
}

fn Model.covering(self, lender: Who, borrower: Who) -> Who? {
  if @limits.has((lender, borrower)) { borrower } else { none }
}

fn Model.use_of(self, lender: Who, scope: Who?) -> Int {
  covered: List<Who> = [0, 1, 2, 3, 4, 5]
  covered.filter(member => @covering(lender, member) == scope).sum(member => {
    loans = @running.count(run => run.is_loan and run.worker == lender and run.caller == member)
    @ledger.owed(link(names[member], names[lender])) + loans
  })
}

fn Model.may_lend(self, worker: Who, caller: Who) -> Bool {
  scope = @covering(worker, caller)
  @use_of(worker, scope) < (@limits.get((worker, scope)) else return true)
}

// Gives one turn, to the longest idle of the workers that may take a job. Returns false if none
// may. Only the choice of a chain is left to the real code, which standing.tests checks.
fn Model.take_turn(edit self) -> Bool {
  for offer in copy @idle {
    worker = offer.member
    jobs = @waiting.filter(job => @may_serve(worker, job.member))
    callers = Set.of(jobs.map(job => job.member)).keys()
    standings = Map.of(callers, caller => (caller, slow_standing(@ledger, worker, caller)))
    newcomer = jobs.first_where(job => @usual_turns[worker] >= 9 and not @was_helped[job.member])
    allowed = jobs.filter(job => standings[job.member] > 0 or @may_lend(worker, job.member))
    chosen = newcomer else allowed.max_by(job => (standings[job.member], -job.ticket)) else continue

    (ticket, caller) = (offer.ticket, chosen.member)
    chain = Standings.of(@ledger, names[worker]).chain_to(names[caller])
    @usual_turns[worker] = if newcomer is none { @usual_turns[worker] + 1 } else { 0 }
    @waiting.retain(job => job != chosen)
    @idle.retain(other => other != offer)
    @running.push(Run {
      ticket,
      call: chosen.ticket,
      worker,
      caller,
      is_loan: standings[caller] == 0,
      chain,
    })

    @ledger.book(BookingId(ticket), Booking { worker: names[worker], caller: names[caller], chain })
    return true
  }

  false
}

// Takes favors off one at a time, while some are owed that no running job will spend. It doesn't
// use the ledger's own forgiving, but builds a new ledger with the debts that are left.
fn Model.forgive(edit self, creditor: Who, debtor: Who, most: Int) -> Int {
  debt = link(names[debtor], names[creditor])
  held = @running.count(run => run.chain.has(debt))
  var forgiven = 0
  while forgiven < most and @ledger.owed(debt) - forgiven > held { forgiven += 1 }

  @ledger = ledger_of(all_links().map(other => {
    (other.debtor, other.creditor, @ledger.owed(other) - (if other == debt { forgiven } else { 0 }))
  }))

  for Run { ticket, worker, caller, chain, .. } in @running {
    @ledger.book(BookingId(ticket), Booking { worker: names[worker], caller: names[caller], chain })
  }

  @balances[creditor] -= forgiven
  @balances[debtor] += forgiven
  forgiven
}

fn all_links() -> List<Link> {
  names.flat_map(debtor => names.map(creditor => link(debtor, creditor)))
}

fn balance(ledger: Ledger, member: Name) -> Int {
  names.sum(other => ledger.owed(link(other, member)) - ledger.owed(link(member, other)))
}

fn scope_for(borrower: Who?) -> Scope {
  if borrower is some(member) { names[member] } else { "*" }
}

fn take_step(edit state: State, edit model: Model, ticket: Int, step: Step) {
  match step {
    :call(member) => {
      call(edit state, ticket, names[member])
      model.waiting.push(Open { ticket, member })
    }
    :work(member) => {
      _ = work(edit state, ticket, names[member])
      model.idle.push(Open { ticket, member })
    }
    :finish(position) => {
      if model.running.is_empty() { return }
      run = model.running.remove(position % model.running.size)
      finish(edit state, Ticket(run.ticket), Frozen.of("answer"))
      _ = model.ledger.settle(BookingId(run.ticket))
      model.balances[run.worker] += 1
      model.balances[run.caller] -= 1
      model.was_helped[run.caller] = true
    }
    :lose(position) => {
      if model.running.is_empty() { return }
      run = model.running[position % model.running.size]
      take_step(edit state, edit model, ticket, :leave(run.ticket))
    }
    :leave(position) => {
      gone = position % (ticket + 1)
      leave(edit state, [Ticket(gone)])
      model.waiting.retain(job => job.ticket != gone)
      model.idle.retain(offer => offer.ticket != gone)
      if model.running.any(run => run.ticket == gone) { _ = model.ledger.release(BookingId(gone)) }
      model.running.retain(run => run.ticket != gone)
    }
    :refuse(member, other) | :accept(member, other) if member == other => {
      expect refuse(edit state, names[member], names[other]) fails :bad
      expect accept(edit state, names[member], names[other]) fails :bad
    }
    :refuse(member, other) => {
      refuse(edit state, names[member], names[other])
      model.refusals.add((member, other))
    }
    :accept(member, other) => {
      accept(edit state, names[member], names[other])
      model.refusals.swap_remove((member, other))
    }
    :limit(lender, borrower, amount) if borrower == lender => {
      expect set_limit(edit state, names[lender], names[lender], amount) fails :bad
    }
    :limit(lender, borrower, amount) => {
      set_limit(edit state, names[lender], scope_for(borrower), amount)
      model.limits.swap_remove((lender, borrower))
      if amount is some(most) { model.limits[(lender, borrower)] = most }
    }
    :forgive(creditor, debtor, most) if debtor == creditor => {
      expect forgive(edit state, names[creditor], names[debtor], most) fails :bad
    }
    :forgive(creditor, debtor, most) => {
      expect forgive(edit state, names[creditor], names[debtor], most)
        == model.forgive(creditor, debtor, most)
      for debt in all_links() { expect state.ledger.owed(debt) == model.ledger.owed(debt) }
    }
  }
}

fn check_against_model(debts: [Debt], steps: [Step]) {
  var state = State { ..state_with([]), ledger: small_ledger(debts) }
  var model = Model { ledger: small_ledger(debts) }
  for member, name in names { model.balances[member] = balance(state.ledger, name) }

  for ticket, step in steps {
    take_step(edit state, edit model, ticket, step)
    while model.take_turn() {}

    assigned = state.board.assignments.all()
      .map(row => { (Int(row.key()), Int(row.value().call), row.value().caller) })

    expect assigned == model.running.map(run => (run.ticket, run.call, names[run.caller])).sorted()
    expect names.map(name => balance(state.ledger, name)) == model.balances[..]
    for (lender, borrower), _ in model.limits {
      expect state.limits.use_of(state.ledger, names[lender], scope_for(borrower))
        == model.use_of(lender, borrower)
    }
  }

  // Once everyone has left, nothing is still held.
  for ticket in 0..steps.size { leave(edit state, [Ticket(ticket)]) }
  expect state.board.calls.size() + state.board.idle.size() + state.board.assignments.size() == 0
  for name in names {
    for debt in state.ledger.links_of(name) {
      expect state.ledger.free(debt) == state.ledger.owed(debt)
    }
  }
}

test "the board agrees with the model" (debts: [Debt; 8], steps: List<Step>) {
  check_against_model(debts, steps)
}

// Generated runs are too short to reach a tenth turn. Here two members do all the work, and seldom
// finish it, so that some callers are still newcomers by then.
test "the board agrees with the model on long runs" {
  var rng = random.new(each(0..20))
  debts = List.filled_by(12, _ => Debt { debtor: rng.below(6), creditor: rng.below(6), favors: 3 })
  steps: List<Step> = List.filled_by(200, _ => match rng.below(12) {
    0..=5 => :call(rng.below(6))
    6..=9 => :work(rng.below(2))
    10 => :finish(rng.below(100))
    else => :leave(rng.below(1_000))
  })

  check_against_model(debts, steps)
}

// Here few members act, and they often change their lists, so that jobs and offers pile up between
// two of them and one ACCEPT starts several.
test "the board agrees with the model as members refuse and accept each other" (seed: Int) {
  var rng = random.new(seed)
  debts = List.filled_by(12, _ => Debt { debtor: rng.below(6), creditor: rng.below(6), favors: 3 })
  steps: List<Step> = List.filled_by(200, _ => match rng.below(16) {
    0..=4 => :call(rng.below(4))
    5..=9 => :work(rng.below(3))
    10..=11 => :refuse(rng.below(4), rng.below(4))
    12..=13 => :accept(rng.below(4), rng.below(4))
    14 => :finish(rng.below(100))
    else => :leave(rng.below(1_000))
  })

  check_against_model(debts, steps)
}

// Here jobs and offers pile up behind limits, so that any step may start several. Each worker
// starts by lending only to a few friends, and jobs are often lost, so that newcomers last to a
// tenth turn.
test "the board agrees with the model as members limit what they lend" (seed: Int) {
  var rng = random.new(seed), steps = List<Step>()
  debts = List.filled_by(3, _ => Debt { debtor: rng.below(4), creditor: rng.below(4), favors: 3 })
  for lender in 0..3 {
    steps.push(:limit(lender, none, 0))
    for friend in 0..4 { steps.push(:limit(lender, friend, rng.below(6))) }
  }

  for ticket in steps.size..250 {
    steps.push(match rng.below(40) {
      0..=9 => :call(rng.below(4))
      10 => :call(4 + rng.below(2))
      11..=24 => :work(rng.below(3))
      25..=28 => :finish(rng.below(100))
      29..=33 => :lose(rng.below(100))
      34 => :leave(rng.below(ticket))
      35..=36 => {
        amount: Small? = if rng.below(4) == 0 { none } else { rng.below(6) }
        :limit(rng.below(3), if rng.below(4) == 0 { none } else { rng.below(6) }, amount)
      }
      37 => :refuse(rng.below(4), rng.below(4))
      else => :accept(rng.below(4), rng.below(4))
    })
  }

  check_against_model(debts, steps)
}

// Here three members both work and call, so a debt that's forgiven is often held by a running job,
// or is filling a limit.
test "the board agrees with the model as members forgive each other" (seed: Int) {
  var rng = random.new(seed), steps = List<Step>()
  debts = List.filled_by(6, _ => Debt { debtor: rng.below(4), creditor: rng.below(4), favors: 3 })
  for lender in 0..3 { steps.push(:limit(lender, none, 1 + rng.below(5))) }
  for _ in 0..200 {
    steps.push(match rng.below(20) {
      0..=4 => :call(rng.below(5))
      5..=9 => :work(rng.below(3))
      10..=12 => :finish(rng.below(100))
      13 => :lose(rng.below(100))
      14 => :limit(rng.below(3), rng.below(5), rng.below(6))
      else => :forgive(rng.below(3), rng.below(5), 1 + rng.below(3))
    })
  }

  check_against_model(debts, steps)
}
