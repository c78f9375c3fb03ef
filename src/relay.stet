// Carries one job, from the caller's side or from the worker's.
part relay/calling

import tasks
import server/listener { Connection, EndReason, WaitResult }
import ./board { Payload, Ticket }
import ./commit
import ./places
import ./protocol
import ./refusal { Refusal }
import ./seats { Seat }
import ./shutdown { Shutdown }
import ./state { State, database }
import ./members { Name }

pub type JobSeconds = Int where 1 <= it <= 86_400

// How long a member may take to close all of their connections, and the relay to see the last go.
const time_to_quit = 500ms
const time_to_notice = 250ms

const no_news = tasks.Notify.new()

pub fn work(edit connection: Connection, seat: Seat, job_seconds: JobSeconds) {
  // **A worker only finishes the job of its own offer,** with the answer that it sent.
  claim before board.finish(_, offer, answer) {
    board.come_free(offer: offer, worker: seat.member) called and exchange returned answer
  }

  claim before board.come_free(_, _, member) { member == seat.member }

  // A connection that has given up its seat runs no more lines.
  claim if succeeds { Seat.give_up never called }

  // A job can start as soon as the offer is made, so this is the last time to wait for the worker
  // to read without the job's limit.
  connection.flush()
  worker = seat.member
  place = places.new()
  ticket = place.ticket
  commit.change(
    state => board.come_free(edit state, ticket, worker),
    last_check: () => if has_said_its_last(edit connection) { fail EndReason.closed },
  )

  answer = {
    assignment = wait_for_assignment(edit connection, ticket)
    message = "JOB {assignment.caller} {job_seconds} {assignment.job}\n"
    exchange(edit connection, message, Duration.from_seconds(job_seconds))
  } catch EndReason(reason) {
    if reason is :closed | :aborted {
      seat.give_up()
      if not withdraw_offer(ticket) { wait_for_other_hang_ups() }
    }

    fail reason
  }

  commit.change(
    state => board.finish(edit state, ticket, answer),
    last_check: () => if not Shutdown.takes_answers() { fail Refusal.down },
  )

  connection.send("OK\n")
}

// Whether the worker has hung up with nothing more to be read, so that it could only lose a job.
fn has_said_its_last(edit connection: Connection) -> Bool {
  connection.buffered_size() == 0 and connection.wait_for(no_news, 0s, () => false) is :peer_closed
}

// This is false if the offer has a job, even one that its worker hasn't been sent.
fn withdraw_offer(offer: Ticket) -> Bool {
  database.state().board.assignment(offer) is none
    and commit.removal(state => board.withdraw_offer(edit state, offer))
}

// Losing a job can make room for another, which mustn't go to a connection that is closing too.
fn wait_for_other_hang_ups() {
  _ = tasks.sleep(time_to_quit)
  commit.wait_for_disk()  // A connection doesn't see its hang-up while it waits for a change.
  _ = tasks.sleep(time_to_notice)
}

fn wait_for_assignment(edit connection: Connection, offer: Ticket) -> board.Assignment {
  loop {
    if database.state().board.assignment(offer) is some(assignment) { return assignment }
    if listener.is_draining() { fail EndReason.draining }
    wake = wait_briefly(edit connection, state => state.board.assignment(offer) is not none)
    if wake is :peer_closed { fail EndReason.closed }
  }
}

// Sends a job, and returns the worker's answer. The limit is for both, however slowly it reads.
fn exchange(edit connection: Connection, message: Str, limit: Duration) -> Payload {
  connection.read_timeout = limit
  line = tasks.cancel_on_wake(shutdown.time_up, () => tasks.limit_waits(limit, () => {
    connection.send(message) catch reason {
      fail if tasks.cancel_reason() == :timed_out { EndReason.idle } else { reason }
    }

    connection.read_line(protocol.max_line_size)
  })) catch reason {
    if not Shutdown.takes_answers() { fail Refusal.down }
    if reason is :idle { fail Refusal.late }
    fail reason
  }

  connection.read_timeout = none
  some(:done(answer)) = protocol.parse(line) else fail Refusal.bad
  answer
}

// Waits until `has_news` may be true, but only for a second, since a shutdown doesn't end the wait.
fn wait_briefly(edit connection: Connection, has_news: pure fn(State) -> Bool) -> WaitResult {
  connection.flush()
  news = database.watch(has_news)
  connection.wait_for(news.key, 1s, () => news.is_due())
}
