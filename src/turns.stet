// Decides whose job a free worker takes.
import ./members { Name }
import ./standing { Standings }

// A newcomer can go first once a worker has taken this many turns in the usual order.
const usual_turns = 9

pub data Caller { name: Name, is_newcomer: Bool }

spec data Tally { turns: Int, newcomer_turns: Int }

// One member's turns as a worker. Each member has their own, since with one for the whole relay,
// invented workers could use up the usual turns, and leave real ones only the newcomers'.
pub type Rota {
  pub readonly usual_in_a_row: Size = 0,
  tally: ProofOnly<Tally> = proof_only(Tally { turns: 0, newcomer_turns: 0 }),
}
  // **Newcomers never go first in more than one turn in ten.**
  claim 10 * @tally.newcomer_turns + @usual_in_a_row <= @tally.turns

pub fn Rota.new() -> Rota { Rota {} }

pub fn Rota.is_newcomers_turn(self) -> Bool { @usual_in_a_row >= usual_turns }

// Returns the position of the caller who gets this turn. They're listed longest waiting first.
pub fn Rota.take_turn(edit self, standings: Standings, callers: [Caller]) -> Size {
  require not callers.is_empty()

  // After nine usual turns, the newcomer who has waited longest goes next.
  spec is_newcomers = old @usual_in_a_row >= 9 and callers.any(caller => caller.is_newcomer)
  claim if is_newcomers {
    callers.find_where(caller => caller.is_newcomer) == result and @usual_in_a_row == 0
  } else {
    result == most_owed(standings, callers) and @usual_in_a_row == old @usual_in_a_row + 1
  }

  // **Any other turn goes to the caller who is owed most,** or the longest waiting of them.
  claim result < callers.size
  claim if not is_newcomers {
    most = standings.standing(callers[result].name)
    every i, caller in callers {
      standings.standing(caller.name) < most
        or (standings.standing(caller.name) == most and result <= i)
    }
  }

  claim @tally.turns == old @tally.turns + 1
  claim @tally.newcomer_turns == old @tally.newcomer_turns + (if is_newcomers { 1 } else { 0 })

  @tally = proof_only(Tally { ..@tally, turns: @tally.turns + 1 })
  if @is_newcomers_turn() and callers.find_where(caller => caller.is_newcomer) is some(newcomer) {
    @tally = proof_only(Tally { ..@tally, newcomer_turns: @tally.newcomer_turns + 1 })
    @usual_in_a_row = 0
    return newcomer
  }

  @usual_in_a_row += 1
  most_owed(standings, callers)
}

fn most_owed(standings: Standings, callers: [Caller]) -> Size {
  standings.most_owed(callers.map(caller => caller.name))
}
