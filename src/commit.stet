// Every change to the state goes through here. Each of these returns once its change is on disk.
//
// A connection's member is checked as it signs in, so the store isn't asked to check a caller.
import server/rules
import ./board
import ./state { State, database }
import ./tickets

// Makes a change that may start a job. Use this one if in doubt.
//
// It first takes any stranded tickets off the board, so that no job starts for someone who has
// gone. That can wait for the disk, so a test of anything that may change meanwhile goes in
// `last_check`, which runs just before the change and can fail to call it off.
pub fn change<T: Copy + Owned, E: Copy + Owned>(
  edit_state: pure fn(edit State) -> T fails E,
  last_check: fn() fails E = no_check,
) -> T {
  tickets.clear_stranded()
  last_check()
  database.change(rules.no_caller(), (state, _) => edit_state(edit state))
}

pub fn no_check() {}

// Makes a change that can't start a job, and so needn't wait for stranded tickets.
pub fn without_turns<T: Copy + Owned, E: Copy + Owned>(
  edit_state: pure fn(edit State) -> T fails E,
) -> T {
  claim if succeeds { board.take_turn never called }

  database.change(rules.no_caller(), (state, _) => edit_state(edit state))
}

// Takes calls or offers off the board. The store allows this even when memory or the disk is full,
// or else those who had gone would stay in line, and their jobs would go on holding favors.
pub fn removal<T: Copy + Owned>(edit_state: pure fn(edit State) -> T) -> T {
  database.change(rules.no_caller(), (state, tx) => {
    tx.allow_when_full()
    edit_state(edit state)
  })
}

// Returns once all the earlier changes have been saved, or have failed. It queues an empty removal
// behind them, since a full store could turn any other change away without waiting.
pub fn wait_for_disk() {
  removal(_ => {}) catch _ {}
}
