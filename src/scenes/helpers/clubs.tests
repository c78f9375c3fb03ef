// Acting for members in a scene. Each has a connection with their own name, on which they joined.
// Any other connection is named after what it's for.
import net
import server/scenarios { close }
import ../../main { with_relay }
import ./wire { send }

pub type Club { pub readonly tokens: Map<Text, Text> = Map() }

// Starts an open relay, where these members have joined in this order.
pub fn with_club(members: [Str], job_seconds: Int? = none, scene: fn(edit Club)) {
  options: List<Text> = if job_seconds is some(limit) { ["--job-seconds", "{limit}"] } else { [] }
  with_relay(options, () => {
    var club = Club {}
    for member in members { club.join(member) }
    scene(edit club)
  })
}

pub fn Club.join(edit self, member: Str) {
  reply = send(member, "JOIN {member}")
  @tokens[member] = reply.strip_prefix("OK ") else panic("{member} couldn't join")
}

// ## Further connections

// This is for a scene in which the LOGIN may be turned away.
pub fn Club.login_line(self, member: Str) -> Text { "LOGIN {member} {@tokens[member]}" }

pub fn Club.login(self, connection: Str, member: Str) {
  expect send(connection, @login_line(member)) == "OK"
}

// Sends a request on a new connection, and returns the reply so far.
pub fn Club.open(self, connection: Str, member: Str, request: Str) -> Text {
  @login(connection, member)
  send(connection, request)
}

// The same, on a spare connection that then hangs up.
pub fn Club.ask(self, member: Str, request: Str) -> Text {
  reply = @open("once", member, request)
  close("once")
  reply
}

// Leaves a new connection waiting on a request. That goes in one write with its LOGIN, which is
// quick enough to do 200 times before the first has been silent for a minute.
pub fn Club.park(self, connection: Str, member: Str, request: Str) {
  expect send(connection, "{@login_line(member)}\n{request}") == "OK"
}

// Unlike a named connection, a bare socket reads nothing when it writes. 64 KB fits in it unread.
pub fn Club.dial(self, member: Str) -> net.Conn {
  socket = net.connect("127.0.0.1", scenarios.port)
  socket.add("{@login_line(member)}\n")
  socket
}

// ## Common requests

// Each job has a connection of its own, which is named after its text.
pub fn Club.call(self, member: Str, jobs: [Str]) {
  for job in jobs { expect @open(job, member, "CALL {job}") == "" }
}

pub fn Club.limit(self, member: Str, limits: [Str]) {
  for limit in limits { expect @ask(member, "LIMIT {limit}") == "OK" }
}

// Every line of anyone's FAVORS.
pub fn Club.debts(self) -> Set<Text> {
  Set.of(
    @tokens.keys().flat_map(member => @ask(member, "FAVORS").lines()[1..].map(line => Text(line)))
  )
}
