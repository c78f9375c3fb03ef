// Proves that the relay's two secrets, results and tokens, make no difference to what anyone else
// can be told. Nothing calls this code.
import sha256
import ./board { Payload, Ticket, booking_id }
import ./error_word { ErrorWord }
import ./invitations { Code }
import ./members { Members, Name }
import ./state { State }

// Whatever a worker answers, all that replies are made from is the same, but for the caller's own
// calls.
pub fn hides_result(
  state: State,
  offer: Ticket,
  answers: (Payload, Payload),
  viewer: Name,
  ticket: Ticket,
) -> ProofOnly<Bool> fails nothing {
  proved require state.board.is_consistent(state.ledger)
  proved require state.ledger.booking(booking_id(offer))?.caller != viewer
  claim result

  (one, other) = (finished(copy state, offer, answers.0), finished(copy state, offer, answers.1))
  proof_only(
    identical(one.ledger, other.ledger)
      and identical(one.members, other.members)
      and identical(one.blocklists, other.blocklists)
      and identical(one.limits, other.limits)
      and one.board.assignment(ticket) == other.board.assignment(ticket)
      and one.board.stage(viewer, ticket) == other.board.stage(viewer, ticket),
  )
}

fn finished(take state: State, offer: Ticket, answer: Payload) -> State {
  board.finish(edit state, offer, answer)
  state
}

// Whatever token a member joined with, any LOGIN or JOIN that doesn't guess it ends the same way.
pub fn hides_token(
  members: Members,
  owner: Name,
  tokens: (Text, Text),
  name: Name,
  guess: Str,
  codes: (Code?, Code?),
) -> ProofOnly<Bool> fails nothing {
  proved require sha256.sha256(guess) != sha256.sha256(tokens.0)
  proved require sha256.sha256(guess) != sha256.sha256(tokens.1)
  claim result

  one = outcomes(copy members, owner, tokens.0, name, guess, codes)
  other = outcomes(copy members, owner, tokens.1, name, guess, codes)
  proof_only(one == other)
}

// How the owner's JOIN ends, and then a guesser's LOGIN and JOIN.
fn outcomes(
  take members: Members,
  owner: Name,
  token: Str,
  name: Name,
  guess: Str,
  codes: (Code?, Code?),
) -> (ErrorWord?, Bool, ErrorWord?) {
  // allow(lost-edit): this is a dry run.
  first = error_from_join(edit members, owner, token, codes.0)
  is_let_in = members.has_token(name, guess)
  (first, is_let_in, error_from_join(edit members, name, guess, codes.1))
}

fn error_from_join(edit members: Members, name: Name, token: Str, code: Code?) -> ErrorWord? {
  members.join(name, token, code) catch word { return word }
  none
}
