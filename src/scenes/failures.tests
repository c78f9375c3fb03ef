// Crashes, and a disk that is slow or failing.
import tasks
import server/scenarios { close, power_loss, set_disk_fault, start, wait }
import ./helpers/clubs { with_club }
import ./helpers/faults { OutageMs, hang_up_in_outage }
import ./helpers/jobs { finish, help, owe, queue, start_job_through_bob, unsettled_chain }
import ./helpers/wire { receive, send }

with scenarios

// ## Crashes

test "a restart frees the favors that a running job held" {
  with_club(["ann", "bob", "cy"], club => {
    start_job_through_bob()
    expect send("bob", "STANDING ann") == "OK 0"
    power_loss()
    start([])
    expect club.ask("bob", "FAVORS") == unsettled_chain
    expect club.ask("bob", "STANDING ann") == "OK 1"
  })
}

// This runs many times, each with a different crash, power loss or disk fault inside `simulate`.
test "whatever fails, a chain is settled whole or not at all, as its two ends were told" {
  with_club(["ann", "bob", "cy"], club => {
    start_job_through_bob()
    (to_worker, to_caller) = simulate(() => (send("ann", "DONE answer"), receive("cy")))

    favors = club.ask("bob", "FAVORS")
    expect favors == "OK 0" or favors == unsettled_chain
    if to_worker == "OK" or to_caller == "RESULT ann answer" { expect favors == "OK 0" }
    if to_caller == "LOST ann" { expect favors == unsettled_chain }
  })
}

test "whatever fails, a change to a list that was answered OK is kept" {
  with_club(["bob", "cy", "ann"], club => {
    expect send("ann", "REFUSE bob") == "OK"
    (line, changed) = each(("REFUSE cy", "OK 2\nbob\ncy"), ("ACCEPT bob", "OK 0"))
    told = simulate(() => send("ann", line))
    listed = club.ask("ann", "REFUSED")
    expect listed == changed or (told != "OK" and listed == "OK 1\nbob")
  })
}

test "whatever fails, a limit that was answered OK is kept" {
  with_club(["ann"], club => {
    club.limit("ann", ["* 1"])
    (line, changed) = each(("LIMIT * 2", "OK 1\n* 2 0"), ("LIMIT * off", "OK 0"))
    told = simulate(() => send("ann", line))
    listed = club.ask("ann", "LIMITS")
    expect listed == changed or (told != "OK" and listed == "OK 1\n* 1 0")
  })
}

test "whatever fails, a debt is forgiven once or not at all, and stays forgiven if that was told" {
  with_club(["ann", "bob"], club => {
    owe("bob", "ann", 3)
    (most, reply, left) = each((1, "OK 1", "OK 1\nbob ann 2"), (5, "OK 3", "OK 0"))
    told = simulate(() => send("ann", "FORGIVE bob {most}"))
    expect told == reply or not told.starts_with("OK")

    power_loss()
    start([])
    favors = club.ask("bob", "FAVORS")
    expect favors == left or (told != reply and favors == "OK 1\nbob ann 3")
  })
}

// ## A slow disk

test "a repeated REFUSE, ACCEPT or LIMIT isn't answered until the first is on disk" {
  with_club(["bob", "ann"], club => {
    club.login("ann again", "ann")
    set_disk_fault(:slow(5s))
    for line in each(["REFUSE bob", "ACCEPT bob"], ["LIMIT bob 1", "LIMIT bob off"]) {
      for connection in ["ann", "ann again"] { expect send(connection, line) == "" }
      wait(20s)
      for connection in ["ann", "ann again"] { expect receive(connection) == "OK" }
    }
  })
}

test "a FORGIVE that finds nothing left isn't answered until the one before it is on disk" {
  with_club(["ann", "bob"], club => {
    owe("bob", "ann", 1)
    club.login("ann again", "ann")
    set_disk_fault(:slow(5s))
    for connection in ["ann", "ann again"] { expect send(connection, "FORGIVE bob 1") == "" }
    wait(20s)
    expect (receive("ann"), receive("ann again")) == ("OK 1", "OK 0")
  })
}

// ## A disk that fails for a while

test "a result that can't be saved is lost, and its favors are free again once the disk works" {
  with_club(["ann", "bob", "cy"], club => {
    start_job_through_bob()
    set_disk_fault(each(:full, :error))
    expect send("ann", "DONE answer") == "ERR down"
    wait(20s)
    set_disk_fault(:ok)
    wait(20s)

    expect receive("cy") == "LOST ann"
    expect send("cy", "STANDING ann") == "OK 1"
    expect club.ask("bob", "FAVORS") == unsettled_chain
  })
}

test "a job whose caller hangs up while the disk is failing isn't run once it works" {
  with_club(["ann", "bob"], _ => {
    queue(["bob"])
    hang_up_in_outage(["bob"], 2_000)
    expect send("ann", "WORK") == ""
  })
}

test "those who arrive just after a disk failure are matched with exactly those who stayed" (
  has_left: [Bool; 3],
  outage: OutageMs,
) {
  (early, late) = (["ann", "bob", "cy"], ["di", "eve", "flo"])
  left = [0, 1, 2].filter(i => has_left[i]).map(i => early[i])
  stayed = early.filter(member => not left.has(member))
  with_club(early[..] + late, _ => {
    (first, second) = each(("CALL job", "WORK"), ("WORK", "CALL job"))
    for member in early { expect send(member, first) == "" }
    hang_up_in_outage(left, outage)

    heard = tasks.map(late, member => send(member, second)).filter(line => line != "")
    if second == "WORK" {
      expect heard.sorted() == stayed.map(caller => "JOB {caller} 60 job")
    } else {
      expect heard == []
      for worker in stayed { expect receive(worker).starts_with("JOB ") }
    }
  })
}

test "a job that's dropped in a disk failure holds no favor by the next turn" (outage: OutageMs) {
  with_club(["bob", "cy", "taker", "ann"], club => {
    club.login("ann again", "ann")
    help("bob", "ann")
    help("cy", "bob")
    queue(["taker", "cy"])
    expect send("ann", "WORK") == "JOB cy 60 job"
    queue(["bob"])
    hang_up_in_outage(["ann"], outage)
    if outage < 1_000 { wait(Duration.from_ms(1_000 - outage)) }  // It may run for that long.
    expect send("ann again", "WORK") == "JOB bob 60 job"
  })
}

test "an ACCEPT just after a disk failure starts no job for someone who has left" (
  outage: OutageMs,
) {
  with_club(["bob", "ann"], club => {
    club.login("ann again", "ann")
    expect send("ann", "REFUSE bob") == "OK"
    (request, other) = each(("CALL job", "WORK"), ("WORK", "CALL job"))
    expect send("ann", request) == "" and send("bob", other) == ""
    hang_up_in_outage(["bob"], outage)
    expect send("ann again", "ACCEPT bob") == "OK"
    wait(2s)
    expect receive("ann") == ""
  })
}

// Bob's favor is held, so once it's free again, or he has earned another, Ann may take his call.
test "a job that ends in or just after a disk failure starts none for someone who has left" (
  outage: OutageMs,
) {
  with_club(["ann", "bob"], club => {
    help("bob", "ann")
    club.limit("ann", ["* 0"])
    club.call("bob", ["b1", "b2"])
    expect club.open("first", "ann", "WORK") == "JOB bob 60 b1"
    expect club.open("second", "ann", "WORK") == ""
    club.call("ann", ["a"])
    expect send("bob", "WORK") == "JOB ann 60 a"

    (gone, stayed) = each(("b2", "second"), ("second", "b2"))
    cause = each(
      "lost in it",
      "lost after it",
      "a bad line after it",
      "finished after it",
      "a LIMIT after it",
    )
    hang_up_in_outage(if cause == "lost in it" { ["first", gone] } else { [gone] }, outage)
    match cause {
      "lost after it" => close("first")
      "a bad line after it" => expect send("first", "WORK") == "ERR bad"
      "finished after it" => finish("bob")
      "a LIMIT after it" => club.limit("ann", ["* off"])
      else => {}
    }

    wait(2s)
    expect receive(stayed) == ""
    if stayed == "b2" {
      expect club.open("third", "ann", "WORK") == "JOB bob 60 b2"
    } else {
      club.call("bob", ["b3"])
      expect receive("second") == "JOB bob 60 b3"
    }
  })
}

test "a FORGIVE just after a disk failure starts no job for someone who has left" (
  outage: OutageMs,
) {
  with_club(["ann", "bob"], club => {
    owe("bob", "ann", 1)
    club.limit("ann", ["* 1"])
    club.call("bob", ["b"])
    expect club.open("idle", "ann", "WORK") == ""

    (gone, stayed) = each(("b", "idle"), ("idle", "b"))
    hang_up_in_outage([gone], outage)
    expect send("ann", "FORGIVE bob 1") == "OK 1"
    wait(2s)
    expect receive(stayed) == ""
  })
}
