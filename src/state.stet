// All that the relay knows, in one store, so that a change is made whole or not at all.
import server/saved_state
import server/store
import ./blocklists { Blocklists }
import ./board { Board, Ticket }
import ./changes
import ./invitations { Code }
import ./ledger { BookingId, Ledger, Link }
import ./limits { Limits }
import ./matching
import ./members { Members, Name }

pub type State {
  pub members: Members = Members.new(),
  pub ledger: Ledger = Ledger.new(),
  pub blocklists: Blocklists = Blocklists.new(),
  pub limits: Limits = Limits.new(),
  pub board: Board = Board.new(),
}

pub State is store.Tables

pub const database = saved_state.Database<State>.new()

pub State is saved_state.Stored {
  fn rules(before: State, after: State, edit tx: saved_state.Tx) {
    if not tx.skips_proof {
      // **No change, from any command, promises a favor twice.**
      proved require if before.ledger.is_sound() { after.ledger.is_sound() }

      spec was_consistent = before.board.is_consistent(before.ledger)
      proved require if was_consistent { after.board.is_consistent(after.ledger) }

      // **Debts only move to pay for one job that was running,** which can't be paid for again, or
      // when one of them is forgiven.
      proved require changes.keeps_debts(before, after)
        or (any offer: Ticket { changes.settles(before, after, offer) })
        or any debt: Link { changes.forgives(before, after, debt) }

      // **A job only starts in its turn,** and nothing else touches a worker's count of turns. One
      // change can start several, one after another. **No turn's loan goes past a limit,** unless
      // it's the newcomers'.
      proved require changes.keeps_turns(before, after)
        or (any offer: Ticket { changes.starts(before, after, offer) })
        or changes.starts_in_turn(before, after)

      // **No job starts between two members while either refuses the other.**
      proved require every id: BookingId { changes.heeds_lists(before, after, id) }

      // An offer stays with the member who made it.
      proved require every offer: Ticket { changes.keeps_worker(before, after, offer) }

      // **No worker is left idle while a job that it may take is waiting.**
      proved require if matching.is_matched(before) { matching.is_matched(after) }

      // **A name is never taken over or given up.**
      proved require every name: Name {
        if before.members.token_hash(name) is some(hash) { after.members.token_hash(name) == hash }
      }

      // **A code that has been used stays used.**
      proved require every code: Code {
        if before.members.admitted_by(code) is some(name) {
          after.members.admitted_by(code) == name
        }
      }

      // **A result is only for the member who paid for it.**
      proved require if was_consistent {
        every call: Ticket { changes.is_honest_about(before, after, call) }
      }
    }
  }
}
