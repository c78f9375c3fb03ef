// These tests run the real main on a simulated network, disk and clock.
import tasks
import server/scenarios { close, count_writes_containing, power_loss, start, wait, write_bytes }

with scenarios

fn with_server(scenario: fn()) {
  scenarios.run(main, settings: ["--listen", "127.0.0.1:8090"], scenario)
}

// Sends a line on the named connection, which stays open, and returns what arrives within a second.
fn send(connection: Str, line: Str) -> Text {
  write_bytes(connection, "{line}\n", 1s).bytes().utf8_lossy().trim_end()
}

fn receive(connection: Str) -> Text {
  write_bytes(connection, "", 1s).bytes().utf8_lossy().trim_end()
}

// Joins on a connection that has the member's name, and returns the token.
fn join(name: Str) -> Text {
  send(name, "JOIN {name}").strip_prefix("OK ") else panic("{name} couldn't join")
}

fn join_all(names: [Str]) {
  for name in names { _ = join(name) }
}

// The worker takes the caller's job, which has to be waiting, and finishes it.
fn serve(worker: Str, caller: Str) {
  expect send(worker, "WORK") == "JOB {caller} 60 job"
  expect send(worker, "DONE answer") == "OK"
  expect receive(caller) == "RESULT {worker} answer"
}

// Queues a job for each caller, in this order.
fn queue(callers: [Str]) {
  for caller in callers { expect send(caller, "CALL job") == "" }
}

fn help(worker: Str, caller: Str) {
  queue([caller])
  serve(worker, caller)
}

// ## Signing in

test "only a member's own token signs them in, even after a power failure" {
  with_server(() => {
    (ann, bob) = (join("ann"), join("bob"))
    power_loss()
    start([])
    expect send("thief", "JOIN ann") == "ERR taken"
    expect send("wrong token", "LOGIN ann {bob}") == "ERR denied"
    expect send("no token", "LOGIN ann ") == "ERR denied"
    expect send("stranger", "LOGIN cy {ann}") == "ERR denied"
    expect send("owner", "LOGIN ann {ann}") == "OK"
    expect count_writes_containing(ann) == 0
  })
}

test "when several clients ask for a name at once, only one gets it" {
  with_server(() => {
    replies = simulate(only: [], () => tasks.map_index(3, i => send("client-{i}", "JOIN ann")))
    expect replies.count(reply => reply.starts_with("OK ")) == 1
    expect replies.count(reply => reply == "ERR taken") == 2
  })
}

test "an address can join a hundred times a day" {
  with_server(() => {
    for i in 0..100 { _ = join("member-{i}") }
    expect send("eager", "JOIN one-more") == "ERR often"
    wait(25h, jumps: 1)
    _ = join("one-more")
  })
}

test "a bad line closes the connection, and the lines after it don't run" {
  with_server(() => {
    reply = write_bytes("stranger", "HELLO\nJOIN ann\n", 1s)
    expect reply.bytes() == "ERR bad\n"
    expect reply.is_closed()
    _ = join("ann")
  })
}

test "nobody can call or work before signing in" {
  with_server(() => {
    expect send("stranger", each("CALL job", "WORK", "DONE answer")) == "ERR bad"
  })
}

// ## Jobs

test "a job reaches an idle worker, and its result goes only to its caller" {
  with_server(() => {
    join_all(["ann", "bob", "cy"])
    expect send("ann", "WORK") == ""
    expect send("bob", "CALL 6 * 7") == ""
    expect send("cy", "CALL 1 + 1") == ""
    expect receive("ann") == "JOB bob 60 6 * 7"
    expect send("ann", "DONE 42") == "OK"
    expect receive("bob") == "RESULT ann 42"
    expect receive("cy") == ""
  })
}

test "a chain of favors wins one turn ahead of a taker, and is then spent" {
  with_server(() => {
    join_all(["ann", "bob", "cy", "taker"])
    help("bob", "ann")
    help("cy", "bob")

    queue(["taker", "cy"])
    serve("ann", "cy")
    queue(["cy", "bob"])
    for caller in ["taker", "cy", "bob"] { serve("ann", caller) }
  })
}

test "accounts that only help each other don't pass someone who has waited longer" {
  with_server(() => {
    join_all(["ann", "bob", "fake-1", "fake-2"])
    for _ in 0..3 { help("fake-1", "fake-2") }
    queue(["bob", "fake-1"])
    serve("ann", "bob")
  })
}

test "a newcomer gets the tenth turn, ahead of someone who is owed" {
  with_server(() => {
    join_all(["ann", "bob", "taker", "new"])
    help("bob", "taker")
    for _ in 0..11 { help("bob", "ann") }

    queue(["taker", "new"])
    for _ in 0..9 { help("ann", "bob") }
    queue(["bob"])
    serve("ann", "new")
    serve("ann", "bob")
  })
}

test "a job is lost if its worker leaves, breaks the protocol or runs out of time" {
  with_server(() => {
    join_all(["ann", "bob"])
    queue(["bob"])
    expect send("ann", "WORK") == "JOB bob 60 job"
    match each("leaves", "breaks the protocol", "is silent", "dribbles") {
      "leaves" => close("ann")
      "breaks the protocol" => expect send("ann", "WORK") == "ERR bad"
      "is silent" => {
        wait(58s)
        expect receive("bob") == ""
        expect receive("ann") == "ERR late"
      }
      else => {
        wait(50s)
        for _ in 0..9 { expect write_bytes("ann", "D", 1s).bytes() == "" }
        expect receive("ann") == "ERR late"
      }
    }

    expect receive("bob") == "LOST ann"
  })
}

test "a caller or a worker who hangs up while waiting is passed over" {
  with_server(() => {
    join_all(["ann", "bob", "gone-worker", "gone-caller"])
    expect send("gone-worker", "WORK") == ""
    close("gone-worker")
    wait(100ms)
    queue(["gone-caller"])
    close("gone-caller")
    help("ann", "bob")
  })
}

// ## Questions

test "a member can see their own favors and standing, which follow each settlement" {
  with_server(() => {
    join_all(["ann", "bob", "cy"])
    for _ in 0..2 { help("bob", "ann") }
    help("cy", "bob")
    expect send("bob", "FAVORS") == "OK 2\nbob cy 1\nann bob 2"
    expect send("cy", "STANDING ann") == "OK 1"
    for worker in ["ann", "cy", "nobody"] { expect send("ann", "STANDING {worker}") == "OK 0" }

    help("ann", "cy")
    expect send("bob", "FAVORS") == "OK 1\nann bob 1"
    expect send("cy", "FAVORS") == "OK 0"
    expect send("cy", "STANDING ann") == "OK 0"
  })
}
