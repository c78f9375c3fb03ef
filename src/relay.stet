// Carries one job, from the caller's side or from the worker's.
import tasks
import server/listener { Connection, EndReason }
import server/rules
import ./board { Payload, Ticket }
import ./members { Name }
import ./protocol
import ./refusal { Refusal }
import ./state { State, database }

pub type JobSeconds = Int where 1 <= it <= 86_400

pub shared port Tickets = TicketRoll { next }
pub type TicketRoll { issued: Int = 0 }

pub fn TicketRoll.new() -> TicketRoll { TicketRoll {} }

fn TicketRoll.next(edit self) -> Ticket {
  @issued += 1
  Ticket(@issued)
}

// However a call or an offer ends, even in a panic, this takes it off the board.
unique type Place { ticket: Ticket } cleanup leave(ticket)

// After a failed sync, the store refuses every change for a while. Giving up then would leave a
// caller waiting and a chain held for good. A shutdown clears the board anyway.
fn leave(ticket: Ticket) {
  tasks.uncanceled(forever, () => {
    while not try_to_leave(ticket) and not listener.is_draining() { _ = tasks.sleep(1s) }
  })
}

fn try_to_leave(ticket: Ticket) -> Bool {
  database.change(rules.no_caller(), (state, tx) => {
    tx.allow_when_full()
    board.leave(edit state, ticket)
  }) catch _ {
    return false
  }

  true
}

pub fn call(edit connection: Connection, caller: Name, job: Payload) {
  place = Place { ticket: Tickets.next() }
  ticket = place.ticket
  database.change(rules.no_caller(), (state, _) => board.submit(edit state, ticket, caller, job))

  loop {
    match database.state().board.stage(ticket) else panic("only this task removes its call") {
      :done(worker, answer) => return connection.send("RESULT {worker} {answer}\n")
      :lost(worker) => return connection.send("LOST {worker}\n")
      :waiting(_) => if listener.is_draining() { fail EndReason.draining }
      :running => {}  // It may still be finished during a shutdown, and then it's paid for.
    }

    wait_briefly(
      edit connection,
      state => state.board.stage(ticket) is some(:done(_, _) | :lost(_)),
    )
  }
}

pub fn work(edit connection: Connection, worker: Name, job_seconds: JobSeconds) {
  place = Place { ticket: Tickets.next() }
  ticket = place.ticket
  database.change(rules.no_caller(), (state, _) => board.come_free(edit state, ticket, worker))

  assignment = wait_for_assignment(edit connection, ticket)
  message = "JOB {assignment.caller} {job_seconds} {assignment.job}\n"
  answer = exchange(edit connection, message, Duration.from_seconds(job_seconds))
  database.change(rules.no_caller(), (state, _) => board.finish(edit state, ticket, answer))
  connection.send("OK\n")
}

fn wait_for_assignment(edit connection: Connection, offer: Ticket) -> board.Assignment {
  loop {
    if database.state().board.assignment(offer) is some(assignment) { return assignment }
    if listener.is_draining() { fail EndReason.draining }
    wait_briefly(edit connection, state => state.board.assignment(offer) is not none)
  }
}

// Sends a job, and returns the worker's answer. The limit is for both, however slowly it reads.
fn exchange(edit connection: Connection, message: Str, limit: Duration) -> Payload {
  connection.read_timeout = limit
  line = tasks.limit_waits(limit, () => {
    connection.send(message)
    connection.read_line(protocol.max_line_size)
  }) catch :idle {
    fail Refusal.late
  }

  connection.read_timeout = none
  some(:done(answer)) = protocol.parse(line) else fail Refusal.bad
  answer
}

// Waits until `has_news` may be true, but only for a second, since a shutdown doesn't end the wait.
fn wait_briefly(edit connection: Connection, has_news: pure fn(State) -> Bool) {
  connection.flush()
  news = database.watch(has_news)
  if connection.wait_for(news.key, 1s, () => news.is_due()) is :peer_closed {
    fail EndReason.closed
  }
}
