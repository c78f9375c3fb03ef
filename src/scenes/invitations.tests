// Joining with the host's codes.
import random
import tasks
import server/scenarios { kill, send_sigterm, start, write_file }
import ../main { listening, with_relay, with_stopped_relay }
import ./helpers/clubs { with_club }
import ./helpers/faults { Restart, stop }
import ./helpers/wire { has_token, send, send_once }

with scenarios

const code_a = "aaaaaaaaaaaaaaaa"
const code_b = "bbbbbbbbbbbbbbbb"
const inviting: List<Text> = ["--invites", "invites"]

fn with_invitations(lines: Str, scene: fn()) {
  with_relay(inviting, [("invites", lines.bytes)], scene)
}

// What the relay says and exits with, if it's started with this file of invitations.
fn start_inviting(file: Str) -> scenarios.CommandResult {
  scenarios.run_command("{listening.join(" ")} --invites {file}")
}

test "with invitations, each code admits one member, and nobody else can join" {
  with_invitations("{code_a}\n\n{code_b}\n{code_a}\n", () => {
    expect send_once("JOIN ann") == "ERR denied"
    expect send_once("JOIN ann cccccccccccccccc") == "ERR denied"
    welcome = send_once("JOIN ann {code_a}")
    expect has_token(welcome)
    expect send_once("JOIN bob {code_a}") == "ERR denied"
    expect send_once("JOIN ann {code_a}") == "ERR denied"
    expect send_once("JOIN ann {code_b}") == "ERR taken"
    expect has_token(send_once("JOIN bob {code_b}"))

    kill()
    start([])
    expect send_once("JOIN cy {code_a}") == "ERR denied"
    expect send_once("LOGIN ann {welcome.trim_prefix("OK ")}") == "OK"
  })
}

test "of twenty who show a code at once, only one joins" {
  with_invitations("{code_a}\n{code_b}\n", () => {
    replies = simulate(only: [], () => {
      tasks.map_index(20, i => send("client-{i}", "JOIN member-{i} {code_a}"))
    })

    expect replies.count(reply => has_token(reply)) == 1
    expect replies.count(reply => reply == "ERR denied") == 19
  })
}

test "with invitations, an address has no limit on its joins" {
  codes = List.filled_by(101, i => "invitation-{i.zero_pad(5)}")
  with_invitations("{code_b}\n{codes.join("\n")}", () => {
    for i in 0..150 {
      expect send_once("JOIN guesser unknown-code-{i.zero_pad(5)}") == "ERR denied"
    }

    for i, code in codes { expect has_token(send_once("JOIN member-{i} {code}")) }
    expect has_token(send_once("JOIN last {code_b}"))
  })
}

test "an open relay takes no code, and its members still sign in once it needs them" {
  with_club([], club => {
    expect send_once("JOIN ann {code_a}") == "ERR bad"
    club.join("ann")
    send_sigterm()
    write_file("invites", "short\n")
    expect start_inviting("invites").exit_code == 2

    write_file("invites", "")
    start(listening + inviting)
    club.login("ann again", "ann")
    expect send_once("JOIN bob") == "ERR denied"
  })
}

test "a file of invitations that can't be read, or has a line that isn't a code, stops the relay" {
  with_stopped_relay(() => {
    line = each("a".repeat(15), "a".repeat(65), "A".repeat(16), "{code_b} ", " ", "é".repeat(16))
    write_file("wrong", "{code_a}\n\n{line}\n")
    write_file("binary", concat([code_a, [0xff]]))
    for file in ["wrong", "binary", "missing"] {
      ended = start_inviting(file)
      expect ended.exit_code == 2
      expect ended.stderr.contains(file) and not ended.stderr.contains(code_a)
    }
  })
}

// With this few names and codes, many steps use one that has been used before.
test "a JOIN succeeds just if its name is free, and its code is listed and unused" (seed: Int) {
  codes: List<Text> = [code_a, code_b, "0-9".repeat(6), "z".repeat(64)]
  var listed = copy codes[..2], used = Set<Text>(), joined = Set<Int>(), rng = random.new(seed)
  with_invitations(listed.join("\n"), () => {
    for _ in 0..30 {
      if rng.below(5) == 0 {
        stop(Restart.all[rng.below(3)])
        listed = List.filled_by(rng.below(6), _ => codes[rng.below(4)])
        write_file("invites", listed.join(["\n", "\r\n", "\n\n"][rng.below(3)]))
        start([])
        continue
      }

      (member, code) = (rng.below(4), (codes + ["", "short", "{code_a} x"])[rng.below(7)])
      reply = send_once("JOIN member-{member} {code}".trim_end())
      if not listed.has(code) or used.has(code) {
        expect reply == "ERR denied"
      } else if joined.add(member) {
        expect has_token(reply)
        used.add(code)
      } else {
        expect reply == "ERR taken"
      }
    }
  })
}

test "whatever fails during a JOIN, its code is used up just if its member was saved" {
  with_invitations("{code_a}\n{code_b}\n", () => {
    told = simulate(() => send("ann", "JOIN ann {code_a}"))
    is_code_used = send_once("JOIN bob {code_a}") == "ERR denied"
    is_name_taken = send_once("JOIN ann {code_b}") == "ERR taken"
    expect is_code_used == is_name_taken
    if has_token(told) { expect is_code_used }
  })
}
