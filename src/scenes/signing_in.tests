// Joining an open relay, and signing in to it.
import tasks
import server/scenarios { count_writes_containing, power_loss, start, wait, write_bytes }
import ../main { with_relay }
import ./helpers/clubs { with_club }
import ./helpers/wire { has_token, send, send_once }

with scenarios

test "only a member's own token signs them in, even after a power failure" {
  with_club(["ann", "bob"], club => {
    (ann, bob) = (club.tokens["ann"], club.tokens["bob"])
    power_loss()
    start([])
    expect send("thief", "JOIN ann") == "ERR taken"
    expect send("wrong token", "LOGIN ann {bob}") == "ERR denied"
    expect send("no token", "LOGIN ann ") == "ERR denied"
    expect send("stranger", "LOGIN cy {ann}") == "ERR denied"
    expect send("owner", "LOGIN ann {ann}") == "OK"
    expect count_writes_containing(ann) == 0
  })
}

test "when several clients ask for a name at once, only one gets it" {
  with_relay(() => {
    replies = simulate(only: [], () => tasks.map_index(3, i => send("client-{i}", "JOIN ann")))
    expect replies.count(reply => reply.starts_with("OK ")) == 1
    expect replies.count(reply => reply == "ERR taken") == 2
  })
}

test "an address can join a hundred times a day" {
  with_club([], club => {
    for i in 0..100 { club.join("member-{i}") }
    expect send("eager", "JOIN one-more") == "ERR often"
    wait(25h, jumps: 1)
    club.join("one-more")
  })
}

test "a bad line closes the connection, and the lines after it don't run" {
  with_club([], club => {
    reply = write_bytes("stranger", "HELLO\nJOIN ann\n", 1s)
    expect reply.bytes() == "ERR bad\n"
    expect reply.is_closed()
    club.join("ann")
  })
}

test "nobody can call or work before signing in" {
  with_relay(() => {
    line = each("CALL job", "WORK", "DONE answer", "REFUSE ann", "REFUSED", "LIMIT * 0", "LIMITS")
    expect send("stranger", line) == "ERR bad"
  })
}

test "a JOIN for a name that's taken counts toward the hundred, which a restart resets" {
  with_club(["ann", "bob", "cy", "eve"], _ => {
    start([])
    for _ in 0..100 { expect send_once("JOIN ann") == "ERR taken" }
    expect send_once("JOIN zed") == "ERR often"
    start([])
    expect has_token(send_once("JOIN zed"))
  })
}
