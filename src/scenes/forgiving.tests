// Forgiving a debt.
import server/scenarios { close, start }
import ./helpers/clubs { with_club }
import ./helpers/faults { Restart, stop }
import ./helpers/jobs { finish, owe, queue, serve }
import ./helpers/wire { receive, send, send_once }

with scenarios

test "forgiving takes up to that many favors off a debt, and says how many" {
  with_club(["ann", "bob"], club => {
    owe("bob", "ann", 3)
    expect send("ann", "FORGIVE bob 1") == "OK 1"
    for member in ["ann", "bob"] { expect club.ask(member, "FAVORS") == "OK 1\nbob ann 2" }
    expect send("ann", "STANDING bob") == "OK 2"

    expect send("ann", "FORGIVE bob 5") == "OK 2"
    for member in ["ann", "bob"] { expect club.ask(member, "FAVORS") == "OK 0" }
    expect send("ann", "FORGIVE bob 1") == "OK 0"
  })
}

test "only the member who is owed directly can forgive a debt, which lowers standings through it" {
  with_club(["ann", "bob", "cy"], club => {
    owe("cy", "bob", 2)
    owe("bob", "ann", 2)
    expect send("ann", "FORGIVE cy 1") == "OK 0"
    expect send("cy", "FORGIVE bob 1") == "OK 0"
    expect send("ann", "STANDING cy") == "OK 2"

    expect send("bob", "FORGIVE cy 1") == "OK 1"
    expect club.debts() == Set.of(["bob ann 2", "cy bob 1"])
    expect send("ann", "STANDING cy") == "OK 1"
  })
}

test "forgiving leaves alone what's owed in return, and a loan that's still running" {
  with_club(["ann", "bob"], club => {
    club.call("bob", ["b"])
    club.call("ann", ["a"])
    expect send("ann", "WORK") == "JOB bob 60 b" and send("bob", "WORK") == "JOB ann 60 a"
    expect club.ask("ann", "FORGIVE bob 5") == "OK 0"
    for worker in ["ann", "bob"] { finish(worker) }

    expect send("ann", "FORGIVE bob 5") == "OK 1"
    expect club.debts() == Set.of(["ann bob 1"])
  })
}

test "forgiving makes room in a limit, and a job starts at once with the longest idle worker" {
  with_club(["ann", "cy", "dan", "eve"], club => {
    owe("dan", "ann", 2)
    club.limit("ann", ["* 2"])
    club.call("eve", ["e"])
    club.call("cy", ["c"])
    for worker in ["first", "second"] { expect club.open(worker, "ann", "WORK") == "" }

    expect send("ann", "FORGIVE dan 1") == "OK 1"
    expect (receive("first"), receive("second")) == ("JOB eve 60 e", "")
    finish("first")
    expect send("ann", "LIMITS") == "OK 1\n* 2 2"
    expect club.debts() == Set.of(["dan ann 1", "eve ann 1"])
  })
}

test "a forgiven favor wins no turn" {
  with_club(["ann", "bob", "dan"], club => {
    owe("ann", "bob", 1)
    queue(["dan", "bob"])
    expect club.ask("bob", "FORGIVE ann 1") == "OK 1"
    for caller in ["dan", "bob"] { serve("ann", caller) }
    expect club.debts() == Set.of(["bob ann 1", "dan ann 1"])
  })
}

test "forgiving counts as no turn, and makes nobody a newcomer again" {
  with_club(["ann", "bob", "cy", "dan"], _ => {
    owe("cy", "ann", 1)
    expect send("ann", "FORGIVE cy 1") == "OK 1"
    (jobs, next) = each((8, "dan"), (7, "cy"))
    owe("bob", "ann", jobs)
    queue(["cy", "dan"])
    serve("ann", next)
  })
}

test "forgiving works across a refusal, leaves lists and limits alone, and outlasts a crash" {
  with_club(["ann", "bob"], club => {
    owe("bob", "ann", 2)
    club.limit("ann", ["bob 5"])
    (member, other) = each(("bob", "ann"), ("ann", "bob"))
    expect send(member, "REFUSE {other}") == "OK"
    expect send("ann", "FORGIVE bob 1") == "OK 1"

    stop(each(Restart.all))
    start([])
    expect club.debts() == Set.of(["bob ann 1"])
    expect club.ask(member, "REFUSED") == "OK 1\n{other}"
    expect club.ask("ann", "LIMITS") == "OK 1\nbob 5 1"
  })
}

test "a FORGIVE needs a member who has signed in, another's name, and a number up to a million" {
  with_club(["ann", "bob"], club => {
    owe("bob", "ann", 1)
    expect send_once("FORGIVE bob 1") == "ERR bad"
    for rest in [
      "", "bob", "bob 0", "bob -1", "bob 01", "bob 1000001", "bob off", "* 1", "ann 1", "zed 1",
    ] {
      expect club.ask("ann", "FORGIVE {rest}".trim_end()) == "ERR bad"
    }

    expect club.ask("ann", "FORGIVE bob 1000000") == "OK 1"
  })
}

test "a favor that a running job holds can't be forgiven, unless that job is lost" {
  with_club(["ann", "bob", "cy"], club => {
    owe("ann", "bob", 3)
    owe("bob", "cy", 1)
    club.call("cy", ["c"])
    expect send("ann", "WORK") == "JOB cy 60 c"
    expect send("bob", "FORGIVE ann 3") == "OK 2"
    expect send("cy", "FORGIVE bob 1") == "OK 0"
    expect club.debts() == Set.of(["ann bob 1", "bob cy 1"])

    if each(true, false) {
      finish("ann")
      expect receive("c") == "RESULT ann answer"
      expect club.debts().is_empty()
    } else {
      close("ann")
      expect receive("c") == "LOST ann"
      expect send("bob", "FORGIVE ann 3") == "OK 1"
      expect club.debts() == Set.of(["bob cy 1"])
    }
  })
}
