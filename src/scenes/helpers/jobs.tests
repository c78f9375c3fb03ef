// Running ordinary jobs in a scene. Each member here acts on the connection that has their name.
import server/scenarios
import ./wire { receive, send }

// Queues a job for each caller, in this order.
pub fn queue(callers: [Str]) {
  for caller in callers { expect send(caller, "CALL job") == "" }
}

// The worker takes the caller's job, which has to be waiting, and finishes it.
pub fn serve(worker: Str, caller: Str) {
  expect send(worker, "WORK") == "JOB {caller} 60 job"
  expect send(worker, "DONE answer") == "OK"
  expect receive(caller) == "RESULT {worker} answer"
}

// The worker does one job for the caller.
pub fn help(worker: Str, caller: Str) {
  queue([caller])
  serve(worker, caller)
}

// The creditor does this many jobs for the debtor.
pub fn owe(debtor: Str, creditor: Str, favors: Int) {
  for _ in 0..favors { help(creditor, debtor) }
}

// Answers the job that this connection has been sent.
pub fn finish(worker: Str) { expect send(worker, "DONE answer") == "OK" }

// Leaves ann running a job for cy, which is booked on a chain through bob.
pub fn start_job_through_bob() {
  help("bob", "ann")
  help("cy", "bob")
  queue(["cy"])
  expect send("ann", "WORK") == "JOB cy 60 job"
}

// What bob's FAVORS gets until that job is paid for.
pub const unsettled_chain = "OK 2\nbob cy 1\nann bob 1"
