// A member's changes to their list, their limits and what they're owed, all of which are saved.
// They belong to the board because most of them can free a job, which has to start in the same
// change.
part of board

// From now on no job starts between these two. One that's running goes on.
pub fn refuse(edit state: State, member: Name, other: Name) {
  // Any other member can be refused, and that changes nothing but this one entry.
  claim succeeds == (other != member and (old state).members.token_hash(other) is not none)
  claim identical(state, State { ..old state, blocklists: state.blocklists })
  claim if succeeds {
    state.blocklists.sets((old state).blocklists, member, other, true)
  }

  state.members.check_other(member, other)
  state.blocklists.add(member, other)
}

// Takes a name off a member's list, and starts the jobs that this allows.
pub fn accept(edit state: State, member: Name, other: Name) {
  // Any other member can be accepted, and no other entry changes.
  claim succeeds == (other != member and (old state).members.token_hash(other) is not none)
  claim if succeeds {
    state.blocklists.sets((old state).blocklists, member, other, false)
  }

  // **Each job that it starts is in its turn,** and no worker is left idle with one to take.
  claim if succeeds {
    changes.takes_turns(State { ..old state, blocklists: state.blocklists }, state)
      and changes.starts_in_turn(old state, state)
  }

  claim if succeeds and is_matched(old state) { is_matched(state) }

  // It moves no debt, and ends no job.
  claim changes.keeps_debts(old state, state)
  claim every call: Ticket { changes.only_starts(old state, state, call) }

  state.members.check_other(member, other)
  state.blocklists.remove(member, other)
  spec start = state
  give_turns(edit state, Set.of([member, other]))
  proof changes.turns_from(old state, start, state)
}

// Sets one of a member's limits, or removes it if the amount is none, and starts the jobs that this
// allows. Even a lower limit can allow one, by taking someone's debt out of the shared limit.
pub fn set_limit(edit state: State, member: Name, scope: Scope, amount: Amount?) {
  // Any other member can be given a limit, and no other limit changes.
  claim succeeds
    == (scope == "*"
      or (Name.of(scope) is some(other)
        and other != member
        and (old state).members.token_hash(other) is not none))
  claim if succeeds { state.limits.sets((old state).limits, member, scope, amount) }

  // Each job that it starts is in its turn, and no worker is left idle with one to take.
  claim if succeeds { changes.starts_in_turn(old state, state) }
  claim if succeeds and is_matched(old state) { is_matched(state) }

  // **It moves no debt, and ends no job.**
  claim changes.keeps_debts(old state, state) and changes.keeps_bookings(old state, state)
  claim every call: Ticket { changes.only_starts(old state, state, call) }

  if Name.of(scope) is some(other) { state.members.check_other(member, other) }
  state.limits.set(member, scope, amount)
  spec start = state

  // Nobody else's room has changed, so only this member's workers can have a job to take.
  prove every lender: Name {
    every borrower: Name {
      if lender != member {
        start.limits.has_room(start.ledger, lender, borrower)
          == (old state).limits.has_room(start.ledger, lender, borrower)
      }
    }
  }

  give_turns(edit state, Set.of([member]))
}

// Takes up to this many favors off what a debtor owes a member, and starts the jobs that this
// makes room for. Returns how many came off.
pub fn forgive(edit state: State, member: Name, debtor: Name, most: WriteOff) -> Size {
  // Any other member can be forgiven, for as many of the favors as no running job holds.
  spec debt = Link { debtor, creditor: member }
  claim succeeds == (debtor != member and (old state).members.token_hash(debtor) is not none)
  claim if succeeds { result == min(most, (old state).ledger.free(debt)) }

  // **That one debt falls by exactly the result, and no other changes.**
  claim if succeeds { state.ledger.has_forgiven((old state).ledger, debt, result) }

  // It ends no job, and changes no limit, list or newcomer.
  claim changes.keeps_bookings(old state, state)
  claim identical(state, State { ..old state, ledger: state.ledger, board: state.board })

  // Each job that it starts is in its turn, and no worker is left idle with one to take.
  claim if succeeds { changes.starts_in_turn(old state, state) }
  claim if succeeds and is_matched(old state) { is_matched(state) }

  state.members.check_other(member, debtor)
  forgiven = state.ledger.forgive(Link { debtor, creditor: member }, most)
  spec start = state

  // No standing has risen, and nobody else's use has fallen.
  prove every name: Name {
    if name != member and has_no_job(old state, name) { has_no_job(start, name) }
  } by {
    matching.still_has_no_job(old state, start, name)
  }

  give_turns(edit state, Set.of([member]))
  forgiven
}
