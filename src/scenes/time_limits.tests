// How long a job may run, and how long a connection may be silent or leave its replies unread.
import random
import server/scenarios { checkpoint, wait }
import ./helpers/clubs { with_club }
import ./helpers/jobs { finish, queue, serve }
import ./helpers/wire {
  has_token, is_closed, read_up_to, receive, send, send_once, send_raw, send_without_waiting,
}

with scenarios

// His REFUSED then gets about 1 KB.
fn give_dan_a_long_list() {
  for i in 0..30 {
    name = i.zero_pad(32)
    expect has_token(send_once("JOIN {name}"))
    expect send("dan", "REFUSE {name}") == "OK"
  }
}

// A job's limit is shorter or longer than a minute here, so it would show if it outlasted the job.
test "a connection that's silent for a minute is closed, whatever it did last" {
  seconds = each(5, 600)
  with_club([], job_seconds: seconds, club => {
    quiet = each("stranger", "member", "ann", "bob")
    match quiet {
      "stranger" => expect receive(quiet) == ""
      "member" => club.join(quiet)
      else => {
        for member in ["ann", "bob"] { club.join(member) }
        queue(["bob"])
        expect send("ann", "WORK") == "JOB bob {seconds} job"
        expect send("ann", "DONE answer") == "OK"
        expect receive("bob") == "RESULT ann answer"
      }
    }

    wait(57s)
    expect not is_closed(quiet)
    wait(3s)
    expect is_closed(quiet)
  })
}

test "a line that stops halfway gets a minute too, even after a job" {
  seconds = each(5, 600)
  with_club(["ann", "bob"], job_seconds: seconds, _ => {
    queue(["bob"])
    expect send("ann", "WORK") == "JOB bob {seconds} job"
    expect send_raw("ann", "DONE answer\nFAV") == "OK\n"
    wait(57s)
    expect not is_closed("ann")
    wait(3s)
    expect is_closed("ann")
  })
}

test "a call can wait longer than a minute, and its connection is usable afterward" {
  with_club(["bob"], club => {
    queue(["bob"])
    wait(5m)
    club.join("ann")
    serve("ann", "bob")
    wait(50s)
    expect send("bob", "FAVORS") == "OK 1\nbob ann 1"
  })
}

test "an offer can wait longer than a minute, and its job then gets the whole time limit" {
  with_club(["ann"], club => {
    expect send("ann", "WORK") == ""
    wait(5m)
    club.join("bob")
    queue(["bob"])
    expect receive("ann") == "JOB bob 60 job"
    wait(55s)
    expect send("ann", "DONE answer") == "OK"
    expect receive("bob") == "RESULT ann answer"
  })
}

test "a worker can be silent for all of a time limit that's over a minute, and no longer" {
  with_club(["ann", "bob"], job_seconds: 200, _ => {
    queue(["bob"])
    expect send("ann", "WORK") == "JOB bob 200 job"
    wait(197s)
    if each(true, false) {
      expect send("ann", "DONE answer") == "OK"
      expect receive("bob") == "RESULT ann answer"
    } else {
      wait(3s)
      expect receive("ann") == "ERR late"
      expect receive("bob") == "LOST ann"
    }
  })
}

test "a worker who sends WORK behind another request gets that reply, and a job's whole time" {
  with_club(["ann", "bob"], job_seconds: 2, _ => {
    expect send("ann", "FAVORS\nWORK") == "OK 0"
    wait(3s)
    send_without_waiting("bob", "CALL j")
    expect receive("ann") == "JOB bob 2 j"
    wait(each(1_400ms, 1_800ms))
    expect send("ann", "DONE r") == "OK"
    expect receive("bob") == "RESULT ann r"
  })
}

test "a worker who leaves earlier replies unread can't keep a job, or be paid for it later" {
  with_club(["ann", "bob", "dan"], job_seconds: 2, club => {
    give_dan_a_long_list()
    dan = club.dial("dan")
    dan.add("REFUSED\n".repeat(60))
    wait(100ms)
    dan.add("REFUSED\n".repeat(each(0, 20, 240)) + "WORK\n")
    wait(500ms)
    expect send("bob", "CALL j") == ""
    if send("ann", "WORK") == "JOB bob 2 j" {
      finish("ann")
      expect receive("bob") == "RESULT ann answer"
    } else {
      expect receive("bob") == "LOST dan"
    }

    wait(4s)
    for _ in 0..10 {
      read_up_to(dan, 1 << 20)
      wait(10ms)
    }

    _ = Net.write(dan, "DONE r\n")
    wait(100ms)
    expect send("bob", "FAVORS") is "OK 0" | "OK 1\nbob ann 1"
  })
}

// Dan never finishes a line after his WORK, so his limit is only used while Bob's job is running.
test "whatever a worker sends or leaves unread, a job ends within a second of its limit" (
  seed: Int,
) {
  var rng = random.new(seed)
  with_club(["bob", "dan"], job_seconds: 2, club => {
    give_dan_a_long_list()
    dan = club.dial("dan")
    expect send("dan", "LIMIT bob 1") == "OK"
    club.login("caller", "bob")

    var running_since: Int? = none
    (call_step, work_step) = (rng.below(8), rng.below(6))
    for step in 0..50 {
      if step == call_step {
        send_without_waiting("caller", "CALL {"j".repeat([1, 64 << 10][rng.below(2)])}")
      }

      if step <= work_step { dan.add("REFUSED\n".repeat(rng.below(40))) }
      if step == work_step { dan.add("WORK\n") }
      match rng.below(8) {
        0 => read_up_to(dan, 1 << rng.below(18))
        1 if step > work_step => _ = Net.write(dan, "D")
        2 if step > work_step and rng.below(8) == 0 => Net.shutdown(dan)
        else => {}
      }

      wait(100ms)
      if send("bob", "ROOM dan") == "OK 0" {
        running_since = running_since else checkpoint().at
        expect running_since is some(began) and checkpoint().at - began < 3_000
      }
    }
  })
}

test "a result can go unread for a minute, and is paid for even if it's then lost" {
  with_club(["ann", "bob"], club => {
    bob = club.dial("bob")
    bob.add("CALL job\n")
    answer = "x".repeat(64 << 10)
    expect send("ann", "WORK") == "JOB bob 60 job"
    expect send("ann", "DONE {answer}") == "OK"

    delay = each(58s, 62s)
    wait(delay)
    var heard = List<u8>()
    for _ in 0..10 {
      _ = Net.read_some(bob, edit heard, 1 << 20)
      wait(10ms)
    }

    expect (heard == "OK\nRESULT ann {answer}\n") == (delay < 1m)
    expect club.debts() == Set.of(["bob ann 1"])
  })
}
