// These tests run the real main on a simulated network, disk and clock.
import tasks
import server/scenarios { count_writes_containing, power_loss, start, wait, write_bytes }

with scenarios

fn with_server(scenario: fn()) {
  scenarios.run(main, settings: ["--listen", "127.0.0.1:8090"], scenario)
}

// Sends a line on the named connection, which stays open, and returns what arrives within a second.
fn send(connection: Str, line: Str) -> Text {
  write_bytes(connection, "{line}\n", 1s).bytes().utf8_lossy().trim_end()
}

// Joins on a connection that has the member's name, and returns the token.
fn join(name: Str) -> Text {
  send(name, "JOIN {name}").strip_prefix("OK ") else panic("{name} couldn't join")
}

// ## Signing in

test "only a member's own token signs them in, even after a power failure" {
  with_server(() => {
    (ann, bob) = (join("ann"), join("bob"))
    power_loss()
    start([])
    expect send("thief", "JOIN ann") == "ERR taken"
    expect send("wrong token", "LOGIN ann {bob}") == "ERR denied"
    expect send("no token", "LOGIN ann ") == "ERR denied"
    expect send("stranger", "LOGIN cy {ann}") == "ERR denied"
    expect send("owner", "LOGIN ann {ann}") == "OK"
    expect count_writes_containing(ann) == 0
  })
}

test "when several clients ask for a name at once, only one gets it" {
  with_server(() => {
    replies = simulate(only: [], () => tasks.map_index(3, i => send("client-{i}", "JOIN ann")))
    expect replies.count(reply => reply.starts_with("OK ")) == 1
    expect replies.count(reply => reply == "ERR taken") == 2
  })
}

test "an address can join a hundred times a day" {
  with_server(() => {
    for i in 0..100 { _ = join("member-{i}") }
    expect send("eager", "JOIN one-more") == "ERR later"
    wait(25h, jumps: 1)
    _ = join("one-more")
  })
}

test "a bad line closes the connection, and the lines after it don't run" {
  with_server(() => {
    reply = write_bytes("stranger", "HELLO\nJOIN ann\n", 1s)
    expect reply.bytes() == "ERR bad\n"
    expect reply.is_closed()
    _ = join("ann")
  })
}
