// A job from its caller's side.
part of relay

// Queues a job, waits for it to end, and tells the caller how it did.
pub fn call(edit connection: Connection, seat: Seat, job: Payload) {
  // **A caller is told the outcome of the job that it sent,** and nothing else.
  claim tickets.new.calls.size <= 1
  claim before board.submit(_, ticket, member, text) {
    member == seat.member
      and text == job
      and any tickets.new() returned owned { owned.ticket == ticket }
  }

  claim before board.Board.stage(_, member, ticket) {
    member == seat.member and any tickets.new() returned owned { owned.ticket == ticket }
  }

  claim before board.withdraw(_, ticket) {
    any tickets.new() returned owned { owned.ticket == ticket }
  }

  claim before Connection.send(_, line) {
    any board.Board.stage(_, _, _) returned stage {
      match stage {
        some(:done(worker, answer)) => line == "RESULT {worker} {answer}\n"
        some(:lost(worker)) => line == "LOST {worker}\n"
        else => false
      }
    }
  }

  // A connection that has given up its seat runs no more lines.
  claim if succeeds { Seat.give_up never called }

  owned = tickets.new()
  commit.change(state => board.submit(edit state, owned.ticket, seat.member, job))
  outcome = wait_for_outcome(edit connection, seat, owned.ticket)
  send_outcome(edit connection, outcome.line)
  if outcome.has_hung_up { close_after_hang_up(edit connection) }
}

data Outcome { line: Text, has_hung_up: Bool }

fn wait_for_outcome(edit connection: Connection, seat: Seat, call: Ticket) -> Outcome {
  var has_hung_up = false
  loop {
    invariant has_hung_up or Seat.give_up never called

    match database.state().board.stage(seat.member, call)
        else panic("only this task removes its call") {
      :waiting(_) => withdraw_if_unwanted(call, has_hung_up)
      :running(_) => {}
      :done(worker, answer) => return Outcome { line: "RESULT {worker} {answer}\n", has_hung_up }
      :lost(worker) => return Outcome { line: "LOST {worker}\n", has_hung_up }
    }

    if wait_for_end(edit connection, seat.member, call) is :peer_closed {
      // It may well have gone, and a job can run for a day, so its member gets the seat back now.
      seat.give_up()
      has_hung_up = true
    }
  }
}

// ## Hang-ups and shutdowns
//
// Either one ends a call that's still waiting. Neither ends one whose job has started, since its
// caller will pay for that, and one who has only closed its sending side may still be reading.

// Fails if it does withdraw the call. It may not, if the job has started since it was seen waiting.
fn withdraw_if_unwanted(call: Ticket, has_hung_up: Bool) {
  if not has_hung_up and not listener.is_draining() { return }
  if commit.removal(state => board.withdraw(edit state, call)) {
    fail if has_hung_up { EndReason.closed } else { EndReason.draining }
  }
}

// Waits briefly for the job to end. Once a shutdown's time is up, this fails unless it has.
fn wait_for_end(edit connection: Connection, caller: Name, call: Ticket) -> WaitResult {
  wait_briefly(edit connection, state => has_ended(state, caller, call)) catch EndReason.draining {
    as_cleanup(commit.wait_for_disk)  // If the relay has stalled, an answer may still be unsaved.
    if not has_ended(database.state(), caller, call) { fail EndReason.draining }
    :condition_met
  }
}

fn has_ended(state: State, caller: Name, call: Ticket) -> Bool {
  state.board.stage(caller, call) is some(:done(_, _) | :lost(_))
}

// A result has been paid for, so it isn't held back for later replies, or dropped by a shutdown.
fn send_outcome(edit connection: Connection, line: Str) {
  if tasks.is_canceled() {
    return tasks.uncanceled(shutdown.time_for_late_results, () => send_now(edit connection, line))
  }

  send_now(edit connection, line)
}

fn send_now(edit connection: Connection, line: Str) {
  connection.send(line)
  connection.flush()
}

// A hang-up is only reported once, so a call that was sent ahead would never be withdrawn.
fn close_after_hang_up(edit connection: Connection) {
  connection.mark_idle()
  fail EndReason.closed
}
