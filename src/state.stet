// All that the relay knows, in one store, so that a change is made whole or not at all.
import server/saved_state
import server/store
import ./board { Board }
import ./ledger { Ledger }
import ./members { Members }

pub type State {
  pub members: Members = Members.new(),
  pub ledger: Ledger = Ledger.new(),
  pub board: Board = Board.new(),
}

pub State is store.Tables

pub const database = saved_state.Database<State>.new()

pub State is saved_state.Stored {
  fn rules(before: State, after: State, edit tx: saved_state.Tx) {
    if not tx.skips_proof {
      // **No change, from any command, promises a favor twice.**
      proved require if before.ledger.is_sound() { after.ledger.is_sound() }
    }
  }
}
