// Refusing a member, and accepting them again.
import server/scenarios { start }
import ./helpers/clubs { with_club }
import ./helpers/faults { Restart, stop }
import ./helpers/jobs { help, queue, serve }
import ./helpers/wire { receive, send }

with scenarios

test "a job passes over a worker whom its caller refuses, and keeps its place with the others" {
  with_club(["cheat", "bob", "ann", "cy"], club => {
    for member in ["ann", "cy"] { club.login("{member} again", member) }
    for worker in ["cheat", "bob"] { expect send(worker, "WORK") == "" }
    expect send("ann", "REFUSE cheat") == "OK"
    expect send("ann", "CALL a") == ""
    expect receive("bob") == "JOB ann 60 a"

    expect send("ann again", "CALL b") == ""
    expect send("cy", "CALL c") == ""
    expect receive("cheat") == "JOB cy 60 c"
    expect send("cy again", "WORK") == "JOB ann 60 b"
  })
}

test "jobs start once neither member refuses the other, with the longest idle worker first" {
  with_club(["ann", "bob", "cy"], club => {
    for _ in 0..2 { help("cy", "bob") }
    for job in ["c1", "c2"] { club.park(job, "cy", "CALL {job}") }
    expect send("ann", "CALL a") == ""
    expect send("bob", "REFUSE cy") == "OK"
    expect send("cy", "STANDING bob") == "OK 2"

    workers = ["first", "second", "third"]
    for worker in workers { club.login(worker, "bob") }
    expect workers.map(worker => send(worker, "WORK")) == ["JOB ann 60 a", "", ""]
    expect send("cy", "ACCEPT bob") == "OK"
    expect workers.map(worker => receive(worker)) == ["", "", ""]
    expect send("bob", "ACCEPT cy") == "OK"
    expect workers.map(worker => receive(worker)) == ["", "JOB cy 60 c1", "JOB cy 60 c2"]

    for worker in workers { expect send(worker, "DONE answer") == "OK" }
    expect send("bob", "FAVORS") == "OK 1\nann bob 1"
    expect send("cy", "FAVORS") == "OK 0"
  })
}

test "a chain still passes through a member who is refused" {
  with_club(["ann", "bob", "cy", "dan"], _ => {
    help("bob", "ann")
    help("cy", "bob")
    expect send("ann", "REFUSE bob") == "OK"
    queue(["bob", "dan", "cy"])
    serve("ann", "cy")
    for member in ["ann", "cy"] { expect send(member, "FAVORS") == "OK 0" }
    serve("ann", "dan")
  })
}

test "refusing leaves a running job to be paid for, and the list outlasts a crash" {
  with_club(["ann", "cheat", "bob"], club => {
    queue(["ann"])
    expect send("cheat", "WORK") == "JOB ann 60 job"
    club.login("ann again", "ann")
    for name in ["cheat", "cheat", "bob"] { expect send("ann again", "REFUSE {name}") == "OK" }
    expect send("cheat", "DONE x") == "OK"
    expect receive("ann") == "RESULT cheat x"
    expect send("ann", "FAVORS") == "OK 1\nann cheat 1"

    stop(each(Restart.all))
    start([])
    expect club.ask("ann", "REFUSED") == "OK 2\nbob\ncheat"
    expect club.ask("cheat", "REFUSED") == "OK 0"
    for line in ["REFUSE ann", "ACCEPT ann", "REFUSE zed", "ACCEPT zed"] {
      expect club.ask("ann", line) == "ERR bad"
    }
  })
}

test "a list is shown in byte order, and only to its owner" {
  names = ["b", "a0", "aa", "a-", "9", "a", "-", "ann-2"]
  with_club(names[..] + ["ann"], _ => {
    for name in names { expect send("ann", "REFUSE {name}") == "OK" }
    expect send("ann", "REFUSED") == "OK 8\n-\n9\na\na-\na0\naa\nann-2\nb"
    for name in names { expect send(name, "REFUSED") == "OK 0" }
    expect send("a", "REFUSED ann") == "ERR bad"
  })
}
