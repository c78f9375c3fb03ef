// Requests that arrive at the same time, tried in many orders.
import tasks
import server/scenarios
import ./helpers/clubs { with_club }
import ./helpers/jobs { finish, help, owe, queue }
import ./helpers/wire { receive, send }

with scenarios

test "workers and takers who arrive at once start no more loans than the shared limit allows" {
  with_club(["ann", "taker-0", "taker-1", "taker-2"], club => {
    club.limit("ann", ["* 2"])
    for i in 0..3 { club.login("worker-{i}", "ann") }
    heard = simulate(only: [], () => tasks.map_index(6, i => {
      if i < 3 { send("worker-{i}", "WORK") } else { send("taker-{i - 3}", "CALL job") }
    }))

    expect heard.count(line => line.starts_with("JOB ")) == 2
    expect send("ann", "LIMITS") == "OK 1\n* 2 2"
  })
}

test "of several workers who come free at once, only one spends a favor that they share" {
  with_club(["ann", "bob", "middle", "taker", "cy"], club => {
    workers = ["ann", "bob"]
    for worker in workers { help("middle", worker) }
    help("cy", "middle")
    club.login("cy again", "cy")
    queue(["taker", "cy", "cy again"])

    simulate(only: [], () => {
      jobs = tasks.map(workers, worker => send(worker, "WORK"))
      expect jobs.sorted() == ["JOB cy 60 job", "JOB taker 60 job"]
      expect tasks.map(workers, worker => send(worker, "DONE answer")) == ["OK", "OK"]
    })

    expect send("middle", "FAVORS") is "OK 1\nann middle 1" | "OK 1\nbob middle 1"
  })
}

test "when callers and workers arrive together, each job is run once and answered" {
  with_club(["ann", "bob", "cy", "di"], _ => {
    simulate(only: [], () => {
      replies = tasks.map(["ann", "bob", "cy", "di"], member => {
        if member is "ann" | "bob" { return send(member, "CALL from {member}") }
        job = send(member, "WORK")
        send(member, "DONE {job}")
      })

      expect replies[0].ends_with(" JOB ann 60 from ann")
      expect replies[1].ends_with(" JOB bob 60 from bob")
      expect replies[2..] == ["OK", "OK"]
    })
  })
}

test "several FORGIVEs at once take each favor off just once" {
  with_club(["ann", "bob"], club => {
    owe("bob", "ann", 3)
    for i in 0..3 { club.login("ann-{i}", "ann") }
    told = simulate(only: [], () => tasks.map_index(3, i => send("ann-{i}", "FORGIVE bob 2")))
    expect told.sorted() == ["OK 0", "OK 1", "OK 2"]
    expect club.debts().is_empty()
  })
}

test "a favor that's forgiven just as a job starts on it is either forgiven or spent" {
  with_club(["ann", "bob", "cy"], club => {
    owe("ann", "bob", 1)
    owe("bob", "cy", 1)
    queue(["cy"])
    (told, job) = simulate(only: [], () => {
      tasks.all(() => send("bob", "FORGIVE ann 1"), () => send("ann", "WORK"))
    })

    expect job == "JOB cy 60 job"
    finish("ann")
    debts = club.debts().keys().sorted().join(", ")
    expect (told, debts) is ("OK 0", "") | ("OK 1", "bob cy 1, cy ann 1")
  })
}

test "a worker who arrives during an ACCEPT doesn't pass one who was idle" {
  with_club(["ann", "bob"], club => {
    expect send("ann", "REFUSE bob") == "OK"
    for caller in ["a", "b"] { club.park(caller, "ann", "CALL {caller}") }
    for worker in ["first", "second"] { club.park(worker, "bob", "WORK") }
    simulate(only: [], () => {
      expect tasks.all(() => send("ann", "ACCEPT bob"), () => send("bob", "WORK")) == ("OK", "")
    })

    expect (receive("first"), receive("second")) == ("JOB ann 60 a", "JOB ann 60 b")
  })
}

test "a worker who arrives as a limit frees a job doesn't pass one who was idle" {
  with_club(["ann", "bob", "cy"], club => {
    help("bob", "ann")
    club.limit("ann", ["* 0"])
    club.call("bob", ["b"])
    expect send("cy", "WORK") == "JOB bob 60 b"
    club.call("cy", ["c"])
    expect club.open("idle", "ann", "WORK") == ""
    club.login("late", "ann")

    (sender, line) = each(("cy", "DONE answer"), ("ann", "LIMIT cy 1"))
    simulate(only: [], () => {
      expect tasks.all(() => send(sender, line), () => send("late", "WORK")) == ("OK", "")
    })

    expect receive("idle") == "JOB cy 60 c"
  })
}

test "a worker who arrives during a FORGIVE doesn't pass one who was idle" {
  with_club(["ann", "bob"], club => {
    owe("bob", "ann", 1)
    club.limit("ann", ["* 1"])
    club.call("bob", ["b"])
    expect club.open("idle", "ann", "WORK") == ""
    club.login("late", "ann")
    simulate(only: [], () => {
      expect tasks.all(() => send("ann", "FORGIVE bob 1"), () => send("late", "WORK"))
        == ("OK 1", "")
    })

    expect receive("idle") == "JOB bob 60 b"
  })
}
