// A job from its worker's side.
part of relay

// Offers to work, waits for a job, and has it paid for once the worker answers. If this fails
// before then, dropping the ticket loses the job.
pub fn work(edit connection: Connection, seat: Seat, job_seconds: JobSeconds) {
  // **A worker only finishes the job of its own offer,** with the answer that it sent.
  claim before board.finish(_, offer, answer) {
    board.come_free(offer: offer, worker: seat.member) called and run_job returned answer
  }

  claim before board.come_free(_, _, member) { member == seat.member }

  // A connection that has given up its seat runs no more lines.
  claim if succeeds { Seat.give_up never called }

  // A job can start as soon as the offer is made, so this is the last time to wait for the worker
  // to read without the job's limit.
  connection.flush()
  owned = tickets.new()
  make_offer(edit connection, owned.ticket, seat.member)

  answer = {
    assignment = wait_for_assignment(edit connection, owned.ticket)
    run_job(edit connection, assignment, job_seconds)
  } catch EndReason(reason) {
    if reason is :closed | :aborted { leave_after_hang_up(seat, owned.ticket) }
    fail reason
  }

  save_answer(owned.ticket, answer)
  connection.send("OK\n")
}

fn make_offer(edit connection: Connection, offer: Ticket, worker: Name) {
  commit.change(
    state => board.come_free(edit state, offer, worker),
    last_check: () => fail_if_hung_up(edit connection),
  )
}

fn wait_for_assignment(edit connection: Connection, offer: Ticket) -> Assignment {
  loop {
    if database.state().board.assignment(offer) is some(assignment) { return assignment }
    if listener.is_draining() { fail EndReason.draining }
    wake = wait_briefly(edit connection, state => state.board.assignment(offer) is not none)
    if wake is :peer_closed { fail EndReason.closed }
  }
}

// Sends a job, and returns the worker's answer. The limit is for both, however slowly it reads.
fn run_job(edit connection: Connection, assignment: Assignment, seconds: JobSeconds) -> Payload {
  message = "JOB {assignment.caller} {seconds} {assignment.job}\n"
  line = tasks.cancel_on_wake(shutdown.time_up, () => {
    ask_within(edit connection, message, Duration.from_seconds(seconds))
  }) catch reason {
    fail_if_shut_down()
    if reason is :idle { fail ErrorWord.late }
    fail reason
  }

  some(:done(answer)) = protocol.parse(line) else fail ErrorWord.bad
  answer
}

// Fails with :idle if the time runs out, whether in sending or in waiting for the line.
fn ask_within(edit connection: Connection, message: Str, limit: Duration) -> List<u8> {
  connection.read_timeout = limit
  line = tasks.limit_waits(limit, () => {
    connection.send(message) catch reason {
      fail if tasks.cancel_reason() == :timed_out { EndReason.idle } else { reason }
    }

    connection.read_line(protocol.max_line_size)
  })

  connection.read_timeout = none
  line
}

fn save_answer(offer: Ticket, answer: Payload) {
  commit.change(state => board.finish(edit state, offer, answer), last_check: fail_if_shut_down)
}

// ## Shutdowns
//
// One turns an idle worker away at once, and a running job has until `shutdown.time_up`. An answer
// after that isn't paid for, since there might be no time left to send its result.

fn fail_if_shut_down() {
  if not Shutdown.takes_answers() { fail ErrorWord.down }
}

// ## Hang-ups
//
// A worker who quits closes her connections one after another. Losing a job on one can make room in
// her limit for another job, which mustn't start on a connection that is closing too. So one that
// has hung up makes no offer, and a job is kept until the other hang-ups have been seen.

// How long a member may take to close all of their connections, and the relay to see the last go.
const time_to_quit = 500ms
const time_to_notice = 250ms

// The way to look for a hang-up is a wait of no time, which needs a key though it never sleeps on
// it.
const never_woken = tasks.Notify.new()

// A worker who has sent more lines first may have sent its answer ahead, so it still gets a job.
fn fail_if_hung_up(edit connection: Connection) {
  if connection.buffered_size() > 0 { return }
  if connection.wait_for(never_woken, 0s, () => false) is :peer_closed { fail EndReason.closed }
}

fn leave_after_hang_up(seat: Seat, offer: Ticket) {
  seat.give_up()

  // An offer that has a job can't be withdrawn, and trying would keep the job for one more sync.
  // One that looks idle may still get a job first, though its worker is never sent that.
  looks_idle = database.state().board.assignment(offer) is none
  if looks_idle and commit.removal(state => board.withdraw_offer(edit state, offer)) { return }

  _ = tasks.sleep(time_to_quit)
  commit.wait_for_disk()  // A connection doesn't see its hang-up while it waits for a change.
  _ = tasks.sleep(time_to_notice)
}
