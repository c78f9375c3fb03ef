// Each member's 200 connections.
import tasks
import server/scenarios { close, wait }
import ./helpers/clubs { with_club }
import ./helpers/faults { hang_up_in_outage }
import ./helpers/jobs { queue }
import ./helpers/wire { has_token, receive, send, send_once }

with scenarios

type Progress = signed_in | waiting | running | finished

type Ending =
  | hangs_up(Progress)
  | hangs_up_in_outage(Progress)
  | sends_bad_line
  | sends_long_line
  | falls_silent

// Takes a connection this far with a CALL or a WORK, which is matched with one of the helper's.
fn make_progress(connection: Str, request: Str, progress: Progress) {
  if progress is :signed_in { return }
  expect send(connection, request) == ""
  if progress is :waiting { return }

  (worker, caller) = if request == "WORK" { (connection, "helper") } else { ("helper", connection) }
  job = send("helper", if request == "WORK" { "CALL job" } else { "WORK" }) + receive(connection)
  expect job.starts_with("JOB ")
  if progress is :running { return }

  expect send(worker, "DONE answer") == "OK"
  expect receive(caller).starts_with("RESULT ")
}

test "a member can have 200 connections, counting the one that joined, and others still get in" {
  with_club(["ann"], club => {
    queue(["ann"])
    for i in 0..199 { club.park("ann-{i}", "ann", "CALL job") }
    expect send_once(club.login_line("ann")) == "ERR full"
    expect send_once("LOGIN ann wrong") == "ERR denied"
    expect has_token(send_once("JOIN bob"))

    close("ann-7")
    wait(2s)
    club.login("first", "ann")
    expect send("second", club.login_line("ann")) == "ERR full"
  })
}

test "of several who sign in at once, only as many get in as there are seats" {
  with_club(["ann"], club => {
    for i in 0..197 { club.park("ann-{i}", "ann", "WORK") }
    replies =
      simulate(only: [], () => tasks.map_index(5, i => send("new-{i}", club.login_line("ann"))))
    expect replies.sorted() == ["ERR full", "ERR full", "ERR full", "OK", "OK"]
  })
}

// A job's limit is long here, so that a seat which is only freed by the job's end would show.
test "however a connection ends, and whatever it was doing, just its own seat is free again" (
  endings: [Ending; 8],
) {
  with_club(["ann"], job_seconds: 3_600, club => {
    (request, parked) = each(("CALL job", "WORK"), ("WORK", "CALL job"))
    sign_in = club.login_line("ann")
    close("ann")
    for i in 0..199 { club.park("ann-{i}", "ann", parked) }

    for round, ending in endings {
      last = "last-{round}"
      club.login(last, "ann")
      expect has_token(send("helper", "JOIN helper-{round}"))
      if ending is :hangs_up(progress) | :hangs_up_in_outage(progress) {
        make_progress(last, request, progress)
      }

      expect send_once(sign_in) == "ERR full"
      match ending {
        :hangs_up(_) => close(last)
        :hangs_up_in_outage(_) => hang_up_in_outage([last], 2_000)
        :sends_bad_line => expect send(last, "HELLO") == "ERR bad"
        :sends_long_line => expect send(last, "x".repeat(70_000)) == "ERR bad"
        :falls_silent => wait(61s)
      }

      wait(100ms)
      club.login("next", "ann")
      expect send_once(sign_in) == "ERR full"
      close("next")
      close("helper")
      wait(2s)
    }
  })
}

test "a worker who hangs up on a job frees her seat among the 200 at once" {
  with_club(["ann", "dan"], club => {
    club.limit("ann", ["* 1"])
    for i in 0..2 { club.park("ann-{i}", "ann", "WORK") }
    for i in 2..199 { club.login("ann-{i}", "ann") }
    club.call("dan", ["d"])
    expect receive("ann-0") == "JOB dan 60 d"
    expect send_once(club.login_line("ann")) == "ERR full"

    close("ann-0")
    wait(200ms)
    club.login("next", "ann")
  })
}
