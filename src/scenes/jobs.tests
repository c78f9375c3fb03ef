// The ordinary course of a job, whose turn it is, and the favors that it leaves.
import server/scenarios { close, start, wait }
import ./helpers/clubs { with_club }
import ./helpers/faults { Restart, stop }
import ./helpers/jobs { finish, help, owe, queue, serve }
import ./helpers/wire { receive, send, send_raw }

with scenarios

test "a job reaches an idle worker, and its result goes only to its caller" {
  with_club(["ann", "bob", "cy"], _ => {
    expect send("ann", "WORK") == ""
    expect send("bob", "CALL 6 * 7") == ""
    expect send("cy", "CALL 1 + 1") == ""
    expect receive("ann") == "JOB bob 60 6 * 7"
    expect send("ann", "DONE 42") == "OK"
    expect receive("bob") == "RESULT ann 42"
    expect receive("cy") == ""
  })
}

test "a chain of favors wins one turn ahead of a taker, and is then spent" {
  with_club(["ann", "bob", "cy", "taker"], _ => {
    help("bob", "ann")
    help("cy", "bob")

    queue(["taker", "cy"])
    serve("ann", "cy")
    queue(["cy", "bob"])
    for caller in ["taker", "cy", "bob"] { serve("ann", caller) }
  })
}

test "accounts that only help each other don't pass someone who has waited longer" {
  with_club(["ann", "bob", "fake-1", "fake-2"], _ => {
    for _ in 0..3 { help("fake-1", "fake-2") }
    queue(["bob", "fake-1"])
    serve("ann", "bob")
  })
}

test "a newcomer gets the tenth turn, ahead of someone who is owed" {
  with_club(["ann", "bob", "taker", "new"], _ => {
    help("bob", "taker")
    for _ in 0..11 { help("bob", "ann") }

    queue(["taker", "new"])
    for _ in 0..9 { help("ann", "bob") }
    queue(["bob"])
    serve("ann", "new")
    serve("ann", "bob")
  })
}

test "a restart leaves a newcomer one, and doesn't make one of a member who has been helped" {
  members = ["ann", "bob", "taker", "new"]
  with_club(members, club => {
    for _ in 0..11 { help("bob", "ann") }
    help("bob", "taker")

    stop(each(Restart.all))
    start([])
    for member in members {
      close(member)
      club.login(member, member)
    }

    queue(["taker", "new"])
    for _ in 0..9 { help("ann", "bob") }
    queue(["bob"])
    serve("ann", "new")
  })
}

test "a job is lost if its worker leaves, breaks the protocol or runs out of time" {
  with_club(["ann", "bob"], _ => {
    queue(["bob"])
    expect send("ann", "WORK") == "JOB bob 60 job"
    match each("leaves", "breaks the protocol", "is silent", "dribbles") {
      "leaves" => close("ann")
      "breaks the protocol" => expect send("ann", "WORK") == "ERR bad"
      "is silent" => {
        wait(58s)
        expect receive("bob") == ""
        expect receive("ann") == "ERR late"
      }
      else => {
        wait(50s)
        for _ in 0..9 { expect send_raw("ann", "D") == "" }
        expect receive("ann") == "ERR late"
      }
    }

    expect receive("bob") == "LOST ann"
  })
}

test "a caller or a worker who hangs up while waiting is passed over" {
  with_club(["ann", "bob", "gone-worker", "gone-caller"], _ => {
    expect send("gone-worker", "WORK") == ""
    close("gone-worker")
    wait(100ms)
    queue(["gone-caller"])
    close("gone-caller")
    help("ann", "bob")
  })
}

test "a member can see their own favors and standing, which follow each settlement" {
  with_club(["ann", "bob", "cy"], _ => {
    for _ in 0..2 { help("bob", "ann") }
    help("cy", "bob")
    expect send("bob", "FAVORS") == "OK 2\nbob cy 1\nann bob 2"
    expect send("cy", "STANDING ann") == "OK 1"
    for worker in ["ann", "cy", "nobody"] { expect send("ann", "STANDING {worker}") == "OK 0" }

    help("ann", "cy")
    expect send("bob", "FAVORS") == "OK 1\nann bob 1"
    expect send("cy", "FAVORS") == "OK 0"
    expect send("cy", "STANDING ann") == "OK 0"
  })
}

test "a worker's turns are counted from zero after a restart" {
  with_club(["ann", "bob", "cy", "eve"], club => {
    owe("bob", "ann", 9)
    is_restarted = each(false, true)
    if is_restarted { start([]) }
    club.call("bob", ["b"])
    club.call("eve", ["e"])
    expect club.ask("ann", "WORK") == if is_restarted { "JOB bob 60 b" } else { "JOB eve 60 e" }
  })
}

test "a job that starts with no chain leaves its caller in debt, even if one appears meanwhile" {
  with_club(["ann", "bob", "cy", "eve"], club => {
    club.call("bob", ["b"])
    expect club.open("worker", "ann", "WORK") == "JOB bob 60 b"
    help("cy", "ann")
    help("bob", "cy")
    expect club.ask("bob", "STANDING ann") == "OK 1"

    finish("worker")
    expect club.debts() == Set.of(["ann cy 1", "bob ann 1", "cy bob 1"])
  })
}

test "a line may end in CR LF, and a job or a result may be empty" {
  with_club(["ann", "bob", "cy", "eve"], club => {
    for (call, job, done, result) in [
      ("CALL j", "JOB bob 60 j\n", "DONE r", "RESULT ann r\n"),
      ("CALL", "JOB bob 60 \n", "DONE", "RESULT ann \n"),
    ] {
      expect send_raw("bob", "{call}\r\n") == ""
      expect send_raw("ann", "WORK\r\n") == job
      expect send_raw("ann", "{done}\r\n") == "OK\n"
      expect send_raw("bob", "") == result
    }

    expect club.debts() == Set.of(["bob ann 2"])
  })
}
