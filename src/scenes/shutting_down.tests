// What SIGTERM does to those who are waiting, and to the jobs that are running.
import random
import tasks
import server/scenarios { checkpoint, send_sigterm, set_disk_fault, start, wait }
import ./helpers/clubs { Club, with_club }
import ./helpers/jobs { finish, start_job_through_bob, unsettled_chain }
import ./helpers/wire { await_line, receive, send, send_without_waiting }

with scenarios

// Leaves ann running this many of bob's jobs, on connections from "worker-0" and "caller-0" on.
// Each of his sends these lines too.
fn start_jobs(club: Club, count: Size, lines_ahead: Str = "") {
  for i in 0..count {
    expect club.open("caller-{i}", "bob", "CALL job{lines_ahead}") == ""
    expect club.open("worker-{i}", "ann", "WORK") == "JOB bob 600 job"
  }
}

// Ann answers each job this long after SIGTERM, while Bob reads. Returns whether he paid for each.
fn answer_in_shutdown(club: Club, delays: [Duration]) -> List<Bool> {
  since = checkpoint()
  (_, paid) = tasks.all(send_sigterm, () => tasks.map_index(delays.size, i => {
    (outcome, reply) = tasks.all(
      () => await_line("caller-{i}"),
      () => {
        _ = tasks.sleep(delays[i])
        await_line("worker-{i}", after_sending: "DONE 42\n")
      },
    )

    expect (reply, outcome) is ("OK", "RESULT ann 42") | ("ERR down", "LOST ann" | "ERR down")
    reply == "OK"
  }))

  expect since.exit_codes() == [0]
  set_disk_fault(:ok)
  start([])
  results = paid.count(is_paid => is_paid)
  expect club.debts().keys() == if results == 0 { [] } else { ["bob ann {results}"] }
  paid
}

test "a shutdown turns away those who are waiting, but lets a running job finish" {
  with_club(["ann", "bob", "cy"], _ => {
    start_job_through_bob()
    expect send("bob", each("CALL job", "WORK")) == ""
    since = checkpoint()
    _ = tasks.all(send_sigterm, () => {
      wait(1500ms)
      expect receive("bob") == "ERR down"
      expect send("ann", "DONE answer") == "OK\nERR down"
      expect receive("cy") == "RESULT ann answer\nERR down"
    })

    expect since.exit_codes() == [0]
  })
}

test "a shutdown doesn't wait for a long job, which then costs nothing" {
  with_club(["ann", "bob", "cy"], club => {
    start_job_through_bob()
    since = checkpoint()
    send_sigterm()
    expect since.exit_codes() == [0]
    expect checkpoint().at - since.at < 5_000

    start([])
    expect club.ask("bob", "FAVORS") == unsettled_chain
  })
}

test "of many answers that come as a shutdown ends, just those whose results are sent are paid for" {
  with_club(["ann", "bob"], job_seconds: 600, club => {
    (first, gap) = each((2_500ms, 13ms), (2_975ms, 250us), (3_375ms, 250us))
    delays = List.filled_by(190, i => if i == 0 { 2s } else { first + gap * i })
    start_jobs(club, 190)
    expect answer_in_shutdown(club, delays)[0]
  })
}

test "a shutdown on a slow disk gives a job about three seconds, and sends its result if it's paid" {
  with_club(["ann", "bob"], job_seconds: 600, club => {
    start_jobs(club, 1)
    set_disk_fault(:slow(500ms), optional: true)
    delay = 100ms * each(25..=50)
    expect answer_in_shutdown(club, [delay]) == [true] or delay > 2_900ms
  })
}

// The answers share syncs, or wait for each other's. So do the lines that Bob sent behind his
// calls.
test "whenever answers come in a shutdown, each is paid for and delivered, or neither" (seed: Int) {
  var rng = random.new(seed)
  with_club(["ann", "bob"], job_seconds: 600, club => {
    (count, kinds) = ([0, 1, 20][rng.below(3)], 1 + rng.below(3))
    ahead = List.filled_by(count, i => {
      ["\nLIMIT ann {i}", "\nFAVORS", "\nCALL more"][rng.below(kinds)]
    })

    start_jobs(club, 4, ahead.join(""))
    set_disk_fault(:slow(1ms * [1, rng.below(500), 500][rng.below(3)]), optional: true)
    moment = rng.below(5_500)
    delays = List.filled_by(4, _ => 1ms * max(moment - rng.below(600), 0))
    paid = answer_in_shutdown(club, delays)
    for i, delay in delays { expect paid[i] or delay > 2_900ms }
  })
}

test "a result isn't held back behind later lines, where a shutdown could lose it" {
  with_club(["ann", "bob"], job_seconds: 600, club => {
    start_jobs(club, 1, List.filled_by(30, i => "\nLIMIT ann {i}").join(""))
    set_disk_fault(:slow(500ms))
    finish("worker-0")
    expect receive("caller-0") == "RESULT ann answer"
  })
}

test "a relay that stalls until its shutdown's time is up still sends a result that's paid for" {
  with_club(["ann", "bob"], job_seconds: 600, club => {
    start_jobs(club, 1)
    set_disk_fault(:slow(each(10ms, 500ms)))
    stall = each(0ms, 5ms, 20ms, 300ms)
    _ = tasks.all(send_sigterm, () => {
      wait(1s)
      send_without_waiting("worker-0", "DONE 42")
      wait(stall)
      scenarios.main_host().pause(7s)
    })

    is_sent = receive("caller-0").starts_with("RESULT ann 42\n")
    set_disk_fault(:ok)
    start([])
    expect club.debts().keys() == if is_sent { ["bob ann 1"] } else { [] }
  })
}
