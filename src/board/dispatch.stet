// The giving of turns, which is the only way that a job starts. A change that may have freed a job
// calls in here before it ends, so no worker is left idle with one to take.
part of board

// ## One worker's turn

// Gives a worker a job, or leaves it idle if none that it may take is waiting.
fn take_turn(edit state: State, offer: Ticket, worker: Name) {
  proved require state.board.idle_worker(offer) is none
  claim every link: Link { state.ledger.owed(link) == old state.ledger.owed(link) }

  // A worker is left idle only if there's no job for it.
  spec has_job = not has_no_job(old state, worker)
  claim if not has_job {
    state.board.idle_worker(offer) == worker
      and identical(state.ledger, old state.ledger)
      and has_no_job(state, worker)
  }

  // **Otherwise it gets the job whose turn it is,** which is booked for it and that job's caller.
  claim if has_job { fairness.is_fair_turn(old state, state, offer, worker) }
  claim if has_job {
    state.board.assignment(offer) is some(job)
      and (old state).board.call(job.call) == Call { caller: job.caller, stage: :waiting(job.job) }
      and matching.may_take(old state, worker, job.call)
      and state.board.call(job.call) == Call { caller: job.caller, stage: :running(offer) }
  }

  // No other job starts or ends, and no other offer is touched.
  claim if has_job {
    changes.starts(old state, state, offer) and state.board.idle_worker(offer) is none
  }

  claim changes.keeps_bookings(old state, state)
  claim every other: Ticket {
    other == offer or state.board.idle_worker(other) == (old state).board.idle_worker(other)
  }

  // It gives no other member a job to take.
  claim matching.frees_nothing(old state, state)
  claim every name: Name {
    if name != worker and has_no_job(old state, name) { has_no_job(state, name) }
  } by {
    matching.still_has_no_job(old state, state, name)
  }

  jobs = state.board.oldest_job_of_each_caller(state.blocklists, worker)
  names = jobs.map(job => job.caller)
  barred = may_not_borrow(state, worker, names)

  // Many idle workers may be asked in one change, so this doesn't read all that each of them owes.
  if names.all(name => barred.has(name)) and not debtors.of(state.ledger, names).has(worker) {
    return state.board.idle.insert(offer, worker)
  }

  standings = Standings.of(state.ledger, worker)
  candidates = jobs.filter(job => not barred.has(job.caller) or standings.owes(job.caller))
  callers = candidates.map(candidate => Caller {
    name: candidate.caller,
    is_newcomer: state.members.is_newcomer(candidate.caller),
  })

  var rota = state.board.rota_of(worker)
  chosen = candidates[rota.take_turn(standings, callers)]
  state.board.rotas.put(worker, rota)

  chain = standings.chain_to(chosen.caller)

  // allow(slow-guard): the search isn't proved, so its chain is checked, which is cheap beside it.
  state.ledger.book(booking_id(offer), Booking { worker, caller: chosen.caller, chain })
  state.board.calls.put(chosen.call, Call { caller: chosen.caller, stage: :running(offer) })
  state.board.assignments.insert(offer, chosen)
  proof limits.loan_uses_one(
    state.limits,
    old state.ledger,
    state.ledger,
    Link { debtor: chosen.caller, creditor: worker },
    state.limits.covering(worker, chosen.caller),
  )
}

// An offer that gets no job keeps its ticket, and so its place in line.
fn take_idle_turn(edit state: State, offer: Ticket, worker: Name) {
  proved require state.board.idle_worker(offer) == worker
  claim changes.is_one_turn(old state, state) and changes.only_matches(old state, state)
  claim matching.frees_nothing(old state, state)
  claim if state.board.idle_worker(offer) is not none { has_no_job(state, worker) }
  claim every name: Name {
    if name != worker and has_no_job(old state, name) { has_no_job(state, name) }
  }

  claim if not has_no_job(old state, worker) {
    state.board.assignment(offer) is some(job)
      and matching.may_take(old state, worker, job.call)
      and state.board.call(job.call) == Call { caller: job.caller, stage: :running(offer) }
  }

  state.board.idle.remove(offer)
  take_turn(edit state, offer, worker)
}

// The longest waiting comes first, and this worker's own jobs and refused ones are left out.
fn Board.oldest_job_of_each_caller(self, lists: Blocklists, worker: Name) -> List<Assignment> {
  claim every job in result {
    @waiting_for(lists, worker, job.call) == job.caller
      and @call(job.call) == Call { caller: job.caller, stage: :waiting(job.job) }
  }

  claim every j in 0..result.size {
    every i in 0..j { result[i].call < result[j].call }
  }

  claim every call: Ticket {
    if @waiting_for(lists, worker, call) is some(caller) {
      any job in result { job.caller == caller and job.call <= call }
    }
  }

  var jobs = List<Assignment>(), seen = Set<Name>()
  for row in @calls.all() {
    invariant every job in jobs {
      @waiting_for(lists, worker, job.call) == job.caller
        and @call(job.call) == Call { caller: job.caller, stage: :waiting(job.job) }
    }

    invariant every job in jobs {
      every call: Ticket {
        if _rest.rows_left().has(call) { job.call < call }
      }
    }

    invariant every j in 0..jobs.size {
      every i in 0..j { jobs[i].call < jobs[j].call }
    }

    invariant every name: Name {
      if seen.has(name) and not lists.refuses(worker, name) and not lists.refuses(name, worker) {
        any job in jobs { job.caller == name }
      }
    }

    invariant every call: Ticket {
      if @waiting_for(lists, worker, call) is some(caller) and not _rest.rows_left().has(call) {
        any job in jobs { job.caller == caller and job.call <= call }
      }
    }

    Call { caller, stage } = row.value()
    if stage is :waiting(job)
        and caller != worker
        and seen.add(caller)
        and not lists.keep_apart(worker, caller) {
      jobs.push(Assignment { call: row.key(), caller, job })
    }
  }

  jobs
}

// Those of the callers for whom this worker may not start a loan.
fn may_not_borrow(state: State, worker: Name, callers: [Name]) -> Set<Name> {
  claim every name: Name {
    result.has(name) == (callers.has(name) and not matching.may_lend(state, worker, name))
  }

  is_newcomers_turn = state.board.rota_of(worker).is_newcomers_turn()
  state.limits.out_of_room(state.ledger, worker, callers)
    .filter(caller => not (is_newcomers_turn and state.members.is_newcomer(caller)))
}

fn Board.rota_of(self, worker: Name) -> Rota { @rotas.get(worker) else Rota.new() }

// ## Which idle workers get one

// The first idle offer that may take this caller's jobs, and whose it is.
fn longest_idle_for(state: State, caller: Name) -> (Ticket, Name)? {
  claim match result {
    some((offer, worker)) =>
      state.board.idle_worker(offer) == worker and matching.may_serve(state, worker, caller)
    none => every offer: Ticket {
      if state.board.idle_worker(offer) is some(worker) {
        not matching.may_serve(state, worker, caller)
      }
    }
  }

  var asked = Set<Name>(), owing: Set<Name>? = none
  for row in state.board.idle.all() {
    invariant every name: Name {
      if asked.has(name) { not matching.may_serve(state, name, caller) }
    }

    invariant every offer: Ticket {
      if state.board.idle_worker(offer) is some(name) and not _rest.rows_left().has(offer) {
        not matching.may_serve(state, name, caller)
      }
    }

    invariant if owing is some(members) {
      every name: Name {
        name == caller or members.has(name) == (groups.standing(state.ledger, name, caller) > 0)
      }
    }

    worker = row.value()
    if worker == caller or not asked.add(worker) or state.blocklists.keep_apart(worker, caller) {
      continue
    }

    if not may_not_borrow(state, worker, [caller]).has(caller) { return (row.key(), worker) }
    if owing is none { owing = debtors.of(state.ledger, [caller]) }
    if owing is some(members) and members.has(worker) { return (row.key(), worker) }
  }

  none
}

// Gives a turn to each of these members' idle workers that has a job to take, longest idle first.
// That's in the same change as its cause, so that no later offer can get in among them.
fn give_turns(edit state: State, take may_have_job: Set<Name>) {
  claim changes.only_matches(old state, state) and changes.takes_turns(old state, state)
  claim if matching.is_matched_but_for(old state, old may_have_job) { is_matched(state) }

  proof changes.no_turns(state)

  // Once one of a member's workers is left idle, there's no job for the rest, since only their own
  // turns could bring the newcomers' turn due.
  offers = state.board.idle.all().to_list()
  for done, (offer, worker) in offers {
    invariant changes.only_matches(old state, state) and changes.takes_turns(old state, state)
    invariant every i in done..offers.size { state.board.idle_worker(offers[i].0) == offers[i].1 }
    invariant every ticket: Ticket {
      if state.board.idle_worker(ticket) is some(name) {
        not may_have_job.has(name) or any i in done..offers.size { offers[i].0 == ticket }
      }
    }

    invariant if matching.is_matched_but_for(old state, old may_have_job) {
      matching.is_matched_but_for(state, may_have_job)
    }

    if not may_have_job.has(worker) { continue }
    spec before = state
    take_idle_turn(edit state, offer, worker)
    proof changes.turn_after(old state, before, state)
    proof changes.matches_add_up(old state, before, state)
    if state.board.idle.has(offer) { may_have_job.swap_remove(worker) }
  }
}

// A job that ends can free others from a limit in two ways. The lenders whose use it has lowered
// may have room again, and the favors that it adds or frees may give a caller standing with anyone.
fn give_turns_after_jobs(edit state: State, lenders: Set<Name>) {
  claim changes.only_matches(old state, state) and changes.takes_turns(old state, state)
  claim if matching.has_no_loans_but_for(old state, lenders) { is_matched(state) }

  proof changes.no_turns(state)
  if state.limits.is_empty() { return }
  limited = state.board.idle_with_limits(state.limits)
  if limited.is_empty() { return }

  owing = debtors.of(state.ledger, state.board.waiting_callers())
  give_turns(edit state, limited.filter(worker => lenders.has(worker) or owing.has(worker)))
}

fn Board.idle_with_limits(self, all_limits: Limits) -> Set<Name> {
  claim every offer: Ticket {
    if @idle_worker(offer) is some(worker) { result.has(worker) or all_limits.has_none(worker) }
  }

  var workers = Set<Name>()
  for row in @idle.all() {
    invariant every offer: Ticket {
      if @idle_worker(offer) is some(worker) and not _rest.rows_left().has(offer) {
        workers.has(worker) or all_limits.has_none(worker)
      }
    }

    if not workers.has(row.value()) and all_limits.has_any(row.value()) { workers.add(row.value()) }
  }

  workers
}

fn Board.waiting_callers(self) -> List<Name> {
  claim every call: Ticket {
    if @call(call) is some(Call { caller, stage: :waiting(_) }) { result.has(caller) }
  }

  @calls.all().values().filter(call => call.stage is :waiting(_)).map(call => call.caller)
}
