// Which jobs a worker may take, for claims, and why a change leaves an idle worker without one.
import ./board { Ticket }
import ./groups { standing }
import ./ledger { Link }
import ./limits
import ./members { Name }
import ./state { State }

pub spec fn usual_in_a_row(state: State, worker: Name) -> Int {
  state.board.rota(worker)?.usual_in_a_row else 0
}

pub spec fn is_newcomers_turn(state: State, worker: Name, caller: Name) -> Bool {
  usual_in_a_row(state, worker) >= 9 and not state.members.was_helped(caller)
}

// The worker may serve this caller even if they have no standing.
pub spec fn may_lend(state: State, worker: Name, caller: Name) -> Bool {
  state.limits.has_room(state.ledger, worker, caller) or is_newcomers_turn(state, worker, caller)
}

// No limit holds this caller back.
pub spec fn is_allowed(state: State, worker: Name, caller: Name) -> Bool {
  standing(state.ledger, worker, caller) > 0 or may_lend(state, worker, caller)
}

// The worker could take any job that this caller sent.
pub spec fn may_serve(state: State, worker: Name, caller: Name) -> Bool {
  worker != caller
    and not state.blocklists.refuses(worker, caller)
    and not state.blocklists.refuses(caller, worker)
    and is_allowed(state, worker, caller)
}

pub spec fn may_take(state: State, worker: Name, call: Ticket) -> Bool {
  state.board.waiting_for(state.blocklists, worker, call) is some(caller)
    and is_allowed(state, worker, caller)
}

pub spec fn has_no_job(state: State, worker: Name) -> Bool {
  every call: Ticket { not may_take(state, worker, call) }
}

// No idle worker has a job that it may take.
pub spec fn is_matched(state: State) -> Bool {
  every offer: Ticket {
    if state.board.idle_worker(offer) is some(worker) { has_no_job(state, worker) }
  }
}

// The same, leaving out these members' workers.
pub spec fn is_matched_but_for(state: State, members: Set<Name>) -> Bool {
  every offer: Ticket {
    if state.board.idle_worker(offer) is some(worker) and not members.has(worker) {
      has_no_job(state, worker)
    }
  }
}

// No idle worker may start a loan, unless it has limits and is one of these lenders.
pub spec fn has_no_loans_but_for(state: State, lenders: Set<Name>) -> Bool {
  every offer: Ticket {
    if state.board.idle_worker(offer) is some(worker)
        and (state.limits.has_none(worker) or not lenders.has(worker)) {
      every call: Ticket {
        if state.board.waiting_for(state.blocklists, worker, call) is some(caller) {
          not may_lend(state, worker, caller)
        }
      }
    }
  }
}

// Nothing has changed that could let this worker start a loan.
pub spec fn lends_no_more(before: State, after: State, worker: Name) -> Bool {
  if before.limits.has_none(worker) { return true }
  identical(after.limits, before.limits)
    and (usual_in_a_row(after, worker) < 9 or usual_in_a_row(before, worker) >= 9)
    and (every name: Name {
      after.members.was_helped(name) or not before.members.was_helped(name)
    })
    and every link: Link {
      if link.creditor == worker {
        before.ledger.outstanding(link) <= after.ledger.outstanding(link)
      }
    }
}

// Each call that's waiting was before.
pub spec fn queues_nothing(before: State, after: State) -> Bool {
  every call: Ticket {
    after.board.call(call)?.stage is not some(:waiting(_))
      or after.board.call(call) == before.board.call(call)
  }
}

// No favor has come free, and no use has fallen.
pub spec fn frees_nothing(before: State, after: State) -> Bool {
  every link: Link {
    after.ledger.free(link) <= before.ledger.free(link)
      and after.ledger.outstanding(link) >= before.ledger.outstanding(link)
  }
}

pub proof fn still_may_not_lend(before: State, after: State, worker: Name, caller: Name) {
  require lends_no_more(before, after, worker), not may_lend(before, worker, caller)
  claim not may_lend(after, worker, caller)

  limits.use_stays(
    before.limits,
    before.ledger,
    after.ledger,
    worker,
    before.limits.covering(worker, caller),
  )
}

// One member's turn gives nobody else a job, since it only holds favors and adds to a use. Nor does
// their forgiving a debt, which only lowers their own use.
pub proof fn still_has_no_job(before: State, after: State, worker: Name) {
  require has_no_job(before, worker),
    lends_no_more(before, after, worker),
    queues_nothing(before, after)
  require identical(after.blocklists, before.blocklists)
  require every link: Link { after.ledger.free(link) <= before.ledger.free(link) }
  claim has_no_job(after, worker)

  prove every call: Ticket { not may_take(after, worker, call) } by {
    if after.board.waiting_for(after.blocklists, worker, call) is some(caller) {
      groups.none_is_gained(before.ledger, after.ledger, worker, caller)
      still_may_not_lend(before, after, worker, caller)
    }
  }
}

// If a new job is taken at once, only its worker's count of turns can have freed another.
pub proof fn only_worker_may_gain(before: State, after: State, worker: Name) {
  require identical(after.blocklists, before.blocklists), frees_nothing(before, after)
  require every name: Name { name == worker or lends_no_more(before, after, name) }
  claim every name: Name {
    if queues_nothing(before, after)
        and has_no_job(before, name)
        and (name != worker or lends_no_more(before, after, worker)) {
      has_no_job(after, name)
    }
  } by {
    still_has_no_job(before, after, name)
  }
}

// When jobs end, only a worker whose use has fallen can come to have a loan to start.
pub proof fn only_lenders_may_lend(before: State, after: State, lenders: Set<Name>) {
  require identical(after.limits, before.limits), identical(after.blocklists, before.blocklists)
  require queues_nothing(before, after)
  require every worker: Name { lenders.has(worker) or lends_no_more(before, after, worker) }
  require every offer: Ticket {
    after.board.idle_worker(offer) is none
      or after.board.idle_worker(offer) == before.board.idle_worker(offer)
  }

  claim if is_matched(before) { has_no_loans_but_for(after, lenders) }

  prove every offer: Ticket {
    every call: Ticket {
      if is_matched(before)
          and after.board.idle_worker(offer) is some(worker)
          and (after.limits.has_none(worker) or not lenders.has(worker))
          and after.board.waiting_for(after.blocklists, worker, call) is some(caller) {
        not may_lend(after, worker, caller)
      }
    }
  } by {
    if after.board.idle_worker(offer) is some(worker)
        and after.board.waiting_for(after.blocklists, worker, call) is some(caller) {
      still_may_not_lend(before, after, worker, caller)
    }
  }
}
