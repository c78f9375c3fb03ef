// Carries one job, from the caller's side or from the worker's.
import tasks
import server/listener { Connection, EndReason, WaitResult }
import ./board { Payload, Ticket }
import ./commit
import ./places
import ./protocol
import ./refusal { Refusal }
import ./seats { Seat }
import ./shutdown { Shutdown }
import ./state { State, database }
import ./members { Name }

pub type JobSeconds = Int where 1 <= it <= 86_400

// How long a member may take to close all of their connections, and the relay to see the last go.
const time_to_quit = 500ms
const time_to_notice = 250ms

const no_news = tasks.Notify.new()

pub fn call(edit connection: Connection, seat: Seat, job: Payload) {
  // **A caller is told the outcome of the job that it sent,** and nothing else.
  claim places.new.calls.size <= 1
  claim before board.submit(_, ticket, member, text) {
    member == seat.member
      and text == job
      and any places.new() returned place { place.ticket == ticket }
  }

  claim before board.Board.stage(_, member, ticket) {
    member == seat.member and any places.new() returned place { place.ticket == ticket }
  }

  claim before board.withdraw(_, ticket) {
    any places.new() returned place { place.ticket == ticket }
  }

  claim before Connection.send(_, line) {
    any board.Board.stage(_, _, _) returned stage {
      match stage {
        some(:done(worker, answer)) => line == "RESULT {worker} {answer}\n"
        some(:lost(worker)) => line == "LOST {worker}\n"
        else => false
      }
    }
  }

  // A connection that has given up its seat runs no more lines.
  claim if succeeds { Seat.give_up never called }

  caller = seat.member
  place = places.new()
  ticket = place.ticket
  commit.change(state => board.submit(edit state, ticket, caller, job))

  // A caller who has closed its sending side may still be reading, so it's owed the outcome of a
  // job that has started. So is one whose job is running at a shutdown.
  var has_hung_up = false
  loop {
    invariant has_hung_up or Seat.give_up never called

    match database.state().board.stage(caller, ticket)
        else panic("only this task removes its call") {
      :done(worker, answer) => {
        send_outcome(edit connection, "RESULT {worker} {answer}\n")
        break
      }
      :lost(worker) => {
        send_outcome(edit connection, "LOST {worker}\n")
        break
      }
      :waiting(_) => {
        if has_hung_up and withdraw(ticket) { fail EndReason.closed }
        if listener.is_draining() and withdraw(ticket) { fail EndReason.draining }
      }
      :running(_) => {}
    }

    wake = wait_briefly(
      edit connection,
      state => has_ended(state, caller, ticket),
    ) catch EndReason.draining {
      // The shutdown's time is up, but if the relay has stalled, an answer may still be unsaved.
      as_cleanup(commit.wait_for_disk)
      if has_ended(database.state(), caller, ticket) { continue }
      fail EndReason.draining
    }

    if wake is :peer_closed {
      // It may well have gone, and a job can run for a day, so its member gets the seat back now.
      seat.give_up()
      has_hung_up = true
    }
  }

  // A hang-up is only reported once, so a call that was sent ahead would never be withdrawn.
  if has_hung_up {
    connection.mark_idle()
    fail EndReason.closed
  }
}

fn has_ended(state: State, caller: Name, call: Ticket) -> Bool {
  state.board.stage(caller, call) is some(:done(_, _) | :lost(_))
}

// A result has been paid for, so it isn't held back for later replies, or dropped by a shutdown.
fn send_outcome(edit connection: Connection, line: Str) {
  if tasks.is_canceled() {
    return tasks.uncanceled(shutdown.time_for_late_results, () => send_now(edit connection, line))
  }

  send_now(edit connection, line)
}

fn send_now(edit connection: Connection, line: Str) {
  connection.send(line)
  connection.flush()
}

// This is false if the job has started since it was last seen waiting.
fn withdraw(call: Ticket) -> Bool { commit.removal(state => board.withdraw(edit state, call)) }

pub fn work(edit connection: Connection, seat: Seat, job_seconds: JobSeconds) {
  // **A worker only finishes the job of its own offer,** with the answer that it sent.
  claim before board.finish(_, offer, answer) {
    board.come_free(offer: offer, worker: seat.member) called and exchange returned answer
  }

  claim before board.come_free(_, _, member) { member == seat.member }

  // A connection that has given up its seat runs no more lines.
  claim if succeeds { Seat.give_up never called }

  // A job can start as soon as the offer is made, so this is the last time to wait for the worker
  // to read without the job's limit.
  connection.flush()
  worker = seat.member
  place = places.new()
  ticket = place.ticket
  commit.change(
    state => board.come_free(edit state, ticket, worker),
    last_check: () => if has_said_its_last(edit connection) { fail EndReason.closed },
  )

  answer = {
    assignment = wait_for_assignment(edit connection, ticket)
    message = "JOB {assignment.caller} {job_seconds} {assignment.job}\n"
    exchange(edit connection, message, Duration.from_seconds(job_seconds))
  } catch EndReason(reason) {
    if reason is :closed | :aborted {
      seat.give_up()
      if not withdraw_offer(ticket) { wait_for_other_hang_ups() }
    }

    fail reason
  }

  commit.change(
    state => board.finish(edit state, ticket, answer),
    last_check: () => if not Shutdown.takes_answers() { fail Refusal.down },
  )

  connection.send("OK\n")
}

// Whether the worker has hung up with nothing more to be read, so that it could only lose a job.
fn has_said_its_last(edit connection: Connection) -> Bool {
  connection.buffered_size() == 0 and connection.wait_for(no_news, 0s, () => false) is :peer_closed
}

// This is false if the offer has a job, even one that its worker hasn't been sent.
fn withdraw_offer(offer: Ticket) -> Bool {
  database.state().board.assignment(offer) is none
    and commit.removal(state => board.withdraw_offer(edit state, offer))
}

// Losing a job can make room for another, which mustn't go to a connection that is closing too.
fn wait_for_other_hang_ups() {
  _ = tasks.sleep(time_to_quit)
  commit.wait_for_disk()  // A connection doesn't see its hang-up while it waits for a change.
  _ = tasks.sleep(time_to_notice)
}

fn wait_for_assignment(edit connection: Connection, offer: Ticket) -> board.Assignment {
  loop {
    if database.state().board.assignment(offer) is some(assignment) { return assignment }
    if listener.is_draining() { fail EndReason.draining }
    wake = wait_briefly(edit connection, state => state.board.assignment(offer) is not none)
    if wake is :peer_closed { fail EndReason.closed }
  }
}

// Sends a job, and returns the worker's answer. The limit is for both, however slowly it reads.
fn exchange(edit connection: Connection, message: Str, limit: Duration) -> Payload {
  connection.read_timeout = limit
  line = tasks.cancel_on_wake(shutdown.time_up, () => tasks.limit_waits(limit, () => {
    connection.send(message) catch reason {
      fail if tasks.cancel_reason() == :timed_out { EndReason.idle } else { reason }
    }

    connection.read_line(protocol.max_line_size)
  })) catch reason {
    if not Shutdown.takes_answers() { fail Refusal.down }
    if reason is :idle { fail Refusal.late }
    fail reason
  }

  connection.read_timeout = none
  some(:done(answer)) = protocol.parse(line) else fail Refusal.bad
  answer
}

// Waits until `has_news` may be true, but only for a second, since a shutdown doesn't end the wait.
fn wait_briefly(edit connection: Connection, has_news: pure fn(State) -> Bool) -> WaitResult {
  connection.flush()
  news = database.watch(has_news)
  connection.wait_for(news.key, 1s, () => news.is_due())
}
