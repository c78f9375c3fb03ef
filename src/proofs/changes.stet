// Builds a run of turns, one step at a time.
part of changes

pub proof fn no_turns(state: State) {
  claim takes_turns(state, state)

  prove splits_into_turns(state, state, Run { states: [state] })
}

pub proof fn turn_after(first: State, before: State, after: State) {
  require takes_turns(first, before), is_one_turn(before, after)
  claim takes_turns(first, after)

  prove every run: Run {
    if splits_into_turns(first, before, run) { takes_turns(first, after) }
  } by {
    prove splits_into_turns(first, after, Run { states: run.states + [after] })
  }
}

pub proof fn turn_before(before: State, after: State, last: State) {
  require is_one_turn(before, after), takes_turns(after, last)
  claim takes_turns(before, last)

  prove every run: Run {
    if splits_into_turns(after, last, run) { takes_turns(before, last) }
  } by {
    prove splits_into_turns(before, last, Run { states: [before] + run.states })
  }
}

pub proof fn turns_from(before: State, start: State, after: State) {
  require keeps_turns(before, start), not before.ledger.is_sound() or start.ledger.is_sound()
  require takes_turns(start, after)
  claim starts_in_turn(before, after)
}

pub proof fn matches_add_up(first: State, middle: State, last: State) {
  require only_matches(first, middle), only_matches(middle, last)
  claim only_matches(first, last)
}
