// Limits on what a member lends.
import server/scenarios { close, start, wait }
import ./helpers/clubs { with_club }
import ./helpers/faults { Restart, stop }
import ./helpers/jobs { finish, help, queue, serve }
import ./helpers/wire { receive, send }

with scenarios

test "limits outlast a crash, which ends their running loans, and cover those who join later" {
  with_club(["ann", "bob", "cy"], club => {
    club.limit("ann", ["bob 1000000", "* 3", "cy off"])
    help("ann", "cy")
    club.call("cy", ["c"])
    expect send("ann", "WORK") == "JOB cy 60 c"
    expect club.ask("ann", "LIMITS") == "OK 2\n* 3 2\nbob 1000000 0"

    stop(each(Restart.all))
    start([])
    expect club.ask("ann", "LIMITS") == "OK 2\n* 3 1\nbob 1000000 0"
    expect club.ask("bob", "LIMITS") == "OK 0"
    club.join("dan")
    expect club.ask("dan", "ROOM ann") == "OK 2"
    for limit in [
      "bob 1000001", "bob -1", "bob 01", "bob", "ann 1", "zed 1", "ann off", "zed off",
    ] {
      expect club.ask("ann", "LIMIT {limit}") == "ERR bad"
    }

    for worker in ["ann", "*", "zed"] { expect club.ask("ann", "ROOM {worker}") == "ERR bad" }
  })
}

test "limits are shown in byte order, and only to their owner" {
  names = ["b", "a0", "off", "a-", "9", "a", "-", "ann-2"]
  with_club(names[..] + ["ann"], club => {
    for name in names[..] + ["*"] { club.limit("ann", ["{name} 1"]) }
    lines = ["*", "-", "9", "a", "a-", "a0", "ann-2", "b", "off"].map(name => "{name} 1 0")
    expect club.ask("ann", "LIMITS") == "OK 9\n{lines.join("\n")}"
    for name in names { expect club.ask(name, "LIMITS") == "OK 0" }
  })
}

test "a limit's use counts held favors and running loans, and not what's owed in return" {
  with_club(["ann", "bob", "cy"], club => {
    club.limit("ann", ["* 5"])
    club.call("bob", ["b"])
    club.call("ann", ["a1", "a2"])
    expect club.open("first", "bob", "WORK") == "JOB ann 60 a1"
    expect send("ann", "WORK") == "JOB bob 60 b"
    for worker in ["first", "ann"] { finish(worker) }
    expect send("bob", "FAVORS") == "OK 2\nbob ann 1\nann bob 1"

    expect send("bob", "WORK") == "JOB ann 60 a2"
    club.call("cy", ["c"])
    expect send("ann", "WORK") == "JOB cy 60 c"
    expect club.ask("ann", "LIMITS") == "OK 1\n* 5 2"
    club.limit("ann", ["cy 0"])
    expect club.ask("ann", "LIMITS") == "OK 2\n* 5 1\ncy 0 1"
    expect ["bob", "cy"].map(caller => club.ask(caller, "ROOM ann")) == ["OK 4", "OK 0"]
  })
}

test "a shared limit covers those with none of their own, and a member's own takes their debt out" {
  with_club(["ann", "bob", "cy", "dan", "eve"], club => {
    club.limit("ann", ["* 2", "bob 1"])
    queue(["cy", "dan", "eve", "bob"])
    for caller in ["cy", "dan", "bob"] { serve("ann", caller) }
    expect send("ann", "WORK") == ""
    expect club.ask("ann", "LIMITS") == "OK 2\n* 2 2\nbob 1 1"

    club.limit("ann", ["cy 0"])
    expect receive("ann") == "JOB eve 60 job"
    expect club.ask("ann", "LIMITS") == "OK 3\n* 2 2\nbob 1 1\ncy 0 1"
    club.limit("ann", ["cy off"])
    expect club.ask("ann", "LIMITS") == "OK 2\n* 2 3\nbob 1 1"
  })
}

test "a limit doesn't hold back a caller who has standing, but one favor only passes one job" {
  with_club(["ann", "bob", "cy", "dan"], club => {
    help("bob", "ann")
    help("cy", "bob")
    club.limit("ann", ["* 0"])
    club.call("dan", ["d"])
    club.call("cy", ["c1", "c2"])
    expect club.open("first", "ann", "WORK") == "JOB cy 60 c1"
    expect club.open("second", "ann", "WORK") == ""

    finish("first")
    expect club.debts().is_empty()
    expect receive("second") == ""
    expect send("bob", "WORK") == "JOB dan 60 d"
  })
}

test "the newcomers' turn ignores limits, and goes to an idle worker as soon as it's due" {
  with_club(["ann", "bob", "cy", "dan"], club => {
    club.limit("ann", ["* 0", "bob 100"])
    club.call("cy", ["c"])
    club.call("dan", ["d"])
    for _ in 0..8 { help("ann", "bob") }

    workers = ["first", "second", "third"]
    for worker in workers { expect club.open(worker, "ann", "WORK") == "" }
    club.call("bob", ["b9"])
    expect workers.map(worker => receive(worker)) == ["JOB bob 60 b9", "JOB cy 60 c", ""]
    for worker in workers[..2] { finish(worker) }
    expect receive("third") == ""
    expect club.ask("ann", "LIMITS") == "OK 2\n* 0 1\nbob 100 9"
  })
}

test "a job passes over a worker with no room, and a new limit leaves a running job to be paid for" {
  with_club(["ann", "bob", "cy", "dan"], club => {
    club.limit("ann", ["* 0"])
    club.limit("cy", ["bob 5"])
    expect send("bob", "REFUSE cy") == "OK"
    workers = ["ann", "cy", "dan"]
    for worker in workers { expect send(worker, "WORK") == "" }
    club.call("bob", ["b1", "b2"])
    expect workers.map(worker => receive(worker)) == ["", "", "JOB bob 60 b1"]
    expect workers.map(worker => send("bob", "ROOM {worker}")) == ["OK 0", "OK 5", "OK off"]

    club.limit("ann", ["* off"])
    expect receive("ann") == "JOB bob 60 b2"
    club.limit("ann", ["bob 0"])
    finish("ann")
    expect receive("b2") == "RESULT ann answer"
    expect send("ann", "LIMITS") == "OK 1\nbob 0 1"
  })
}

test "running loans count toward a limit, and one that's lost makes room for the next" {
  with_club(["ann", "bob"], club => {
    club.limit("ann", ["bob 2"])
    club.call("bob", ["b1", "b2", "b3"])
    expect ["first", "second", "third"].map(worker => club.open(worker, "ann", "WORK"))
      == ["JOB bob 60 b1", "JOB bob 60 b2", ""]
    expect send("ann", "LIMITS") == "OK 1\nbob 2 2"
    finish("first")
    expect receive("third") == ""

    match each("leaves", "breaks the protocol", "is silent") {
      "leaves" => close("second")
      "breaks the protocol" => expect send("second", "WORK") == "ERR bad"
      else => wait(60s)
    }

    expect receive("b2") == "LOST ann"
    expect receive("third") == "JOB bob 60 b3"
    finish("third")
    expect club.debts() == Set.of(["bob ann 2"])
    expect club.ask("bob", "ROOM ann") == "OK 0"
  })
}

test "a job that gives its worker standing frees their call from someone else's limit" {
  with_club(["ann", "bob", "cy"], club => {
    help("bob", "ann")
    club.limit("ann", ["* 0"])
    queue(["bob"])
    expect send("cy", "WORK") == "JOB bob 60 job"
    club.call("cy", ["c"])
    for worker in ["first", "second"] { expect club.open(worker, "ann", "WORK") == "" }

    finish("cy")
    expect (receive("first"), receive("second")) == ("JOB cy 60 c", "")
    finish("first")
    expect club.debts().is_empty()
  })
}

test "a job that's settled through a lender's debtor makes room in their limit" {
  with_club(["ann", "bob", "cy", "dan"], club => {
    help("bob", "cy")
    help("ann", "bob")
    club.limit("ann", ["* 1"])
    club.call("ann", ["a"])
    expect send("cy", "WORK") == "JOB ann 60 a"
    club.call("dan", ["d"])
    expect send("ann", "WORK") == ""
    expect send("dan", "ROOM ann") == "OK 0"

    finish("cy")
    expect receive("ann") == "JOB dan 60 d"
    finish("ann")
    expect club.debts() == Set.of(["dan ann 1"])
  })
}

test "a lost job frees its favors for a call that a limit was holding back" {
  with_club(["ann", "bob", "cy"], club => {
    help("bob", "ann")
    help("cy", "bob")
    club.limit("ann", ["* 0"])
    club.call("cy", ["c1", "c2"])
    expect send("bob", "WORK") == "JOB cy 60 c1"
    expect send("ann", "WORK") == ""
    close("bob")
    expect receive("ann") == "JOB cy 60 c2"
  })
}

test "a loan counts toward its limit after its caller hangs up, and is still paid for" {
  with_club(["ann", "bob", "cy", "eve"], club => {
    club.limit("ann", ["* 1"])
    club.call("bob", ["b"])
    expect club.open("first", "ann", "WORK") == "JOB bob 60 b"
    close("b")
    wait(2s)
    expect club.ask("ann", "LIMITS") == "OK 1\n* 1 1"
    club.call("cy", ["c"])
    expect club.open("second", "ann", "WORK") == ""

    expect send("first", "DONE r") == "OK"
    expect (receive("c"), receive("second")) == ("", "")
    expect club.debts() == Set.of(["bob ann 1"])
  })
}
