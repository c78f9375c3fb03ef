// The requests with which a member changes their own list or limits, or what they're owed.
import server/listener { Connection }
import server/saved_state
import ./board
import ./commit
import ./ledger { WriteOff }
import ./limits { Amount, Scope }
import ./members { Name }
import ./state { State }

pub fn refuse(edit connection: Connection, member: Name, other: Name) {
  commit.without_turns(state => board.refuse(edit state, member, other))
  connection.send("OK\n")
}

pub fn accept(edit connection: Connection, member: Name, other: Name) {
  commit.change(state => board.accept(edit state, member, other))
  connection.send("OK\n")
}

pub fn limit(edit connection: Connection, member: Name, scope: Scope, amount: Amount?) {
  commit.change(state => board.set_limit(edit state, member, scope, amount))
  connection.send("OK\n")
}

pub fn forgive(edit connection: Connection, member: Name, debtor: Name, most: WriteOff) {
  claim before board.forgive(_, creditor, other, asked) {
    creditor == member and other == debtor and asked == most
  }

  // **A member is told just how many favors came off.**
  claim before Connection.send(_, line) {
    any board.forgive(_, _, _, _) returned favors { line == "OK {favors}\n" }
  }

  // That was in one change, which has been saved by then.
  claim saved_state.Database<State>.change<Size>.calls.size <= 1
  claim before Connection.send(_, line) {
    any saved_state.Database<State>.change<Size>(_, _) returned favors { line == "OK {favors}\n" }
  }

  forgiven = commit.change(state => board.forgive(edit state, member, debtor, most))
  connection.send("OK {forgiven}\n")
}
