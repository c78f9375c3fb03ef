// These tests run the real main on a simulated network, disk and clock.
import random
import tasks
import server/scenarios { close, power_loss, set_disk_fault, start, wait }
import ./scenes/helpers/clubs { Club, with_club }
import ./scenes/helpers/faults { OutageMs, hang_up_in_outage }
import ./scenes/helpers/jobs { finish, help, owe, queue, start_job_through_bob, unsettled_chain }
import ./scenes/helpers/wire { receive, send, send_once, send_raw }

with scenarios

pub const listening: List<Text> = ["--listen", "127.0.0.1:8090"]

// Starts a relay with these further options, on a disk that has just these files.
pub fn with_relay(options: List<Text> = [], files: [(Str, [u8])] = [], scene: fn()) {
  scenarios.run(main, settings: listening + options, files: files, scene)
}

// Leaves it to the scene to start the relay.
pub fn with_stopped_relay(scene: fn()) { scenarios.run(main, autostart: false, scene) }

fn with_server(scenario: fn()) { with_relay(scenario) }

// Joins on a connection that has the member's name, and returns the token.
fn join(name: Str) -> Text {
  send(name, "JOIN {name}").strip_prefix("OK ") else panic("{name} couldn't join")
}

fn join_all(names: [Str]) {
  for name in names { _ = join(name) }
}

// Signs in on a further connection.
fn login(connection: Str, member: Str, token: Str) {
  expect send(connection, "LOGIN {member} {token}") == "OK"
}

// ## Races and failures

// This runs many times, each with a different crash, power loss or disk fault inside `simulate`.
test "whatever fails, a chain is settled whole or not at all, as its two ends were told" {
  with_club(["ann", "bob", "cy"], club => {
    start_job_through_bob()
    (to_worker, to_caller) = simulate(() => (send("ann", "DONE answer"), receive("cy")))

    favors = club.ask("bob", "FAVORS")
    expect favors == "OK 0" or favors == unsettled_chain
    if to_worker == "OK" or to_caller == "RESULT ann answer" { expect favors == "OK 0" }
    if to_caller == "LOST ann" { expect favors == unsettled_chain }
  })
}

test "a result that can't be saved is lost, and its favors are free again once the disk works" {
  with_club(["ann", "bob", "cy"], club => {
    start_job_through_bob()
    set_disk_fault(each(:full, :error))
    expect send("ann", "DONE answer") == "ERR down"
    wait(20s)
    set_disk_fault(:ok)
    wait(20s)

    expect receive("cy") == "LOST ann"
    expect send("cy", "STANDING ann") == "OK 1"
    expect club.ask("bob", "FAVORS") == unsettled_chain
  })
}

test "a job whose caller hangs up while the disk is failing isn't run once it works" {
  with_server(() => {
    join_all(["ann", "bob"])
    queue(["bob"])
    hang_up_in_outage(["bob"], 2_000)
    expect send("ann", "WORK") == ""
  })
}

test "those who arrive just after a disk failure are matched with exactly those who stayed" (
  has_left: [Bool; 3],
  outage: OutageMs,
) {
  (early, late) = (["ann", "bob", "cy"], ["di", "eve", "flo"])
  left = [0, 1, 2].filter(i => has_left[i]).map(i => early[i])
  stayed = early.filter(member => not left.has(member))
  with_server(() => {
    join_all(early[..] + late)
    (first, second) = each(("CALL job", "WORK"), ("WORK", "CALL job"))
    for member in early { expect send(member, first) == "" }
    hang_up_in_outage(left, outage)

    heard = tasks.map(late, member => send(member, second)).filter(line => line != "")
    if second == "WORK" {
      expect heard.sorted() == stayed.map(caller => "JOB {caller} 60 job")
    } else {
      expect heard == []
      for worker in stayed { expect receive(worker).starts_with("JOB ") }
    }
  })
}

test "a job that's dropped in a disk failure holds no favor by the next turn" (outage: OutageMs) {
  with_server(() => {
    join_all(["bob", "cy", "taker"])
    expect send("ann again", "LOGIN ann {join("ann")}") == "OK"
    help("bob", "ann")
    help("cy", "bob")
    queue(["taker", "cy"])
    expect send("ann", "WORK") == "JOB cy 60 job"
    queue(["bob"])
    hang_up_in_outage(["ann"], outage)
    if outage < 1_000 { wait(Duration.from_ms(1_000 - outage)) }  // It may run for that long.
    expect send("ann again", "WORK") == "JOB bob 60 job"
  })
}

test "an ACCEPT just after a disk failure starts no job for someone who has left" (
  outage: OutageMs,
) {
  with_server(() => {
    _ = join("bob")
    login("ann again", "ann", join("ann"))
    expect send("ann", "REFUSE bob") == "OK"
    (request, other) = each(("CALL job", "WORK"), ("WORK", "CALL job"))
    expect send("ann", request) == "" and send("bob", other) == ""
    hang_up_in_outage(["bob"], outage)
    expect send("ann again", "ACCEPT bob") == "OK"
    wait(2s)
    expect receive("ann") == ""
  })
}

// Bob's favor is held, so once it's free again, or he has earned another, Ann may take his call.
test "a job that ends in or just after a disk failure starts none for someone who has left" (
  outage: OutageMs,
) {
  with_server(() => {
    club = Club(["ann", "bob"])
    help("bob", "ann")
    club.limit("ann", ["* 0"])
    club.call("bob", ["b1", "b2"])
    expect club.open("first", "ann", "WORK") == "JOB bob 60 b1"
    expect club.open("second", "ann", "WORK") == ""
    club.call("ann", ["a"])
    expect send("bob", "WORK") == "JOB ann 60 a"

    (gone, stayed) = each(("b2", "second"), ("second", "b2"))
    cause = each(
      "lost in it",
      "lost after it",
      "a bad line after it",
      "finished after it",
      "a LIMIT after it",
    )
    hang_up_in_outage(if cause == "lost in it" { ["first", gone] } else { [gone] }, outage)
    match cause {
      "lost after it" => close("first")
      "a bad line after it" => expect send("first", "WORK") == "ERR bad"
      "finished after it" => finish("bob")
      "a LIMIT after it" => club.limit("ann", ["* off"])
      else => {}
    }

    wait(2s)
    expect receive(stayed) == ""
    if stayed == "b2" {
      expect club.open("third", "ann", "WORK") == "JOB bob 60 b2"
    } else {
      club.call("bob", ["b3"])
      expect receive("second") == "JOB bob 60 b3"
    }
  })
}

test "a FORGIVE just after a disk failure starts no job for someone who has left" (
  outage: OutageMs,
) {
  with_server(() => {
    club = Club(["ann", "bob"])
    owe("bob", "ann", 1)
    club.limit("ann", ["* 1"])
    club.call("bob", ["b"])
    expect club.open("idle", "ann", "WORK") == ""

    (gone, stayed) = each(("b", "idle"), ("idle", "b"))
    hang_up_in_outage([gone], outage)
    expect send("ann", "FORGIVE bob 1") == "OK 1"
    wait(2s)
    expect receive(stayed) == ""
  })
}

test "whatever fails, a change to a list that was answered OK is kept" {
  with_server(() => {
    join_all(["bob", "cy"])
    token = join("ann")
    expect send("ann", "REFUSE bob") == "OK"
    (line, changed) = each(("REFUSE cy", "OK\nOK 2\nbob\ncy"), ("ACCEPT bob", "OK\nOK 0"))
    told = simulate(() => send("ann", line))
    listed = send_once("LOGIN ann {token}\nREFUSED")
    expect listed == changed or (told != "OK" and listed == "OK\nOK 1\nbob")
  })
}

test "whatever fails, a limit that was answered OK is kept" {
  with_server(() => {
    club = Club(["ann"])
    club.limit("ann", ["* 1"])
    (line, changed) = each(("LIMIT * 2", "OK 1\n* 2 0"), ("LIMIT * off", "OK 0"))
    told = simulate(() => send("ann", line))
    listed = club.ask("ann", "LIMITS")
    expect listed == changed or (told != "OK" and listed == "OK 1\n* 1 0")
  })
}

test "whatever fails, a debt is forgiven once or not at all, and stays forgiven if that was told" {
  with_server(() => {
    club = Club(["ann", "bob"])
    owe("bob", "ann", 3)
    (most, reply, left) = each((1, "OK 1", "OK 1\nbob ann 2"), (5, "OK 3", "OK 0"))
    told = simulate(() => send("ann", "FORGIVE bob {most}"))
    expect told == reply or not told.starts_with("OK")

    power_loss()
    start([])
    favors = club.ask("bob", "FAVORS")
    expect favors == left or (told != reply and favors == "OK 1\nbob ann 3")
  })
}

test "a FORGIVE that finds nothing left isn't answered until the one before it is on disk" {
  with_server(() => {
    club = Club(["ann", "bob"])
    owe("bob", "ann", 1)
    login("ann again", "ann", club.tokens["ann"])
    set_disk_fault(:slow(5s))
    for connection in ["ann", "ann again"] { expect send(connection, "FORGIVE bob 1") == "" }
    wait(20s)
    expect (receive("ann"), receive("ann again")) == ("OK 1", "OK 0")
  })
}

test "a repeated REFUSE, ACCEPT or LIMIT isn't answered until the first is on disk" {
  with_server(() => {
    _ = join("bob")
    login("ann again", "ann", join("ann"))
    set_disk_fault(:slow(5s))
    for line in each(["REFUSE bob", "ACCEPT bob"], ["LIMIT bob 1", "LIMIT bob off"]) {
      for connection in ["ann", "ann again"] { expect send(connection, line) == "" }
      wait(20s)
      for connection in ["ann", "ann again"] { expect receive(connection) == "OK" }
    }
  })
}

test "a restart frees the favors that a running job held" {
  with_club(["ann", "bob", "cy"], club => {
    start_job_through_bob()
    expect send("bob", "STANDING ann") == "OK 0"
    power_loss()
    start([])
    expect club.ask("bob", "FAVORS") == unsettled_chain
    expect club.ask("bob", "STANDING ann") == "OK 1"
  })
}

// ## Who acts for whom, and who hears what
//
// Several connections act at random for a few members, and a model says all that each one may hear.
// It leaves the choice of a job to the relay, since board.tests has a model of that.

const crowd: List<Text> = ["ann", "bob", "cy"]

// A member is a position in `crowd`, and a job's text is the number of the step that sent it.
data Job { sender: Size, text: Text }

type Activity = ready | calling(Job) | awaiting(Job) | offering | running(Job)

data Client { member: Size? = none, activity: Activity = :ready, due: Text = "" }

type Crowd {
  tokens: List<Text>,
  clients: List<Client> = List.filled(6, Client {}),
  balances: [Int; 3] = [0; 3],
  refuses: [[Bool; 3]; 3] = [[false; 3]; 3],
}

fn Crowd.may_serve(self, worker: Size, caller: Size) -> Bool {
  worker != caller and not @refuses[worker][caller] and not @refuses[caller][worker]
}

// A client's replies are checked to the byte, and it listens only briefly, since there are many
// steps.
fn exchange_briefly(client: Size, bytes: Str) -> Text { send_raw("client-{client}", bytes, 20ms) }

fn Crowd.hang_up(edit self, client: Size) {
  close("client-{client}")
  wait(20ms)
  if @clients[client] is Client { member: some(worker), activity: :running(job), .. } {
    wait(980ms)  // The job may run for a second more.
    @tell_caller(job, "LOST {crowd[worker]}\n")
  }

  @clients[client] = Client {}
}

// Only the connection that sent a job is due its outcome, if that's still open.
fn Crowd.tell_caller(edit self, job: Job, line: Str) {
  edit caller = @clients.first_where(other => other.activity == :awaiting(job)) else return
  (caller.activity, caller.due) = (:ready, line)
}

fn Crowd.sign_in(edit self, client: Size, member: Size, token_owner: Size) {
  reply = exchange_briefly(client, "LOGIN {crowd[member]} {@tokens[token_owner]}\n")
  is_stranger = @clients[client].member is none
  if is_stranger and member == token_owner {
    expect reply == "OK\n"
    @clients[client].member = member
  } else {
    expect reply == if is_stranger { "ERR denied\n" } else { "ERR bad\n" }
    @hang_up(client)
  }
}

fn Crowd.check_balance(self, client: Size, member: Size) {
  var balance = 0
  for line in exchange_briefly(client, "FAVORS\n").lines()[1..] {
    [debtor, creditor, count] = line.words().list() else panic("a debt has three words")
    favors = count.to_int() else panic("a count is a number")
    expect debtor == crowd[member] or creditor == crowd[member]
    balance += if creditor == crowd[member] { favors } else { -favors }
  }

  expect balance == @balances[member]
}

fn Crowd.edit_list(edit self, client: Size, member: Size, other: Size, is_refused: Bool) {
  reply = exchange_briefly(
    client,
    "{if is_refused { "REFUSE" } else { "ACCEPT" }} {crowd[other]}\nREFUSED\n",
  )
  if other == member {
    expect reply == "ERR bad\n"
    return @hang_up(client)
  }

  @refuses[member][other] = is_refused
  lines = [0, 1, 2].filter(i => @refuses[member][i]).map(i => "{crowd[i]}\n")
  expect reply == "OK\nOK {lines.size}\n{lines.join("")}"
}

// Returns what the client heard that's still to be checked.
fn Crowd.act(edit self, client: Size, step: Int, edit rng: random.Rng) -> Text {
  Client { member, activity, .. } = copy @clients[client]
  match (member, activity, rng.below(16)) {
    (some(_), _, 0) => @hang_up(client)
    (none, _, 1..=3) | (_, :ready, 1) => @sign_in(client, rng.below(3), rng.below(3))
    (none, _, _) => {
      owner = rng.below(3)
      @sign_in(client, owner, owner)
    }
    (some(_), :ready, 2) => {
      expect exchange_briefly(client, "DONE forged\n") == "ERR bad\n"
      @hang_up(client)
    }
    (some(owner), :ready, 3) => @check_balance(client, owner)
    (some(owner), :ready, 4..=7) => {
      @clients[client].activity = :calling(Job { sender: owner, text: "{step}" })
      return exchange_briefly(client, "CALL {step}\n")
    }
    (some(owner), :ready, 8) => @edit_list(client, owner, rng.below(3), true)
    (some(owner), :ready, 9..=11) => @edit_list(client, owner, rng.below(3), false)
    (some(_), :ready, _) => {
      @clients[client].activity = :offering
      return exchange_briefly(client, "WORK\n")
    }
    (some(worker), :running(job), _) => {
      expect exchange_briefly(client, "DONE secret-{step}\n") == "OK\n"
      @tell_caller(job, "RESULT {crowd[worker]} secret-{step}\n")
      @clients[client].activity = :ready
      @balances[worker] += 1
      @balances[job.sender] -= 1
    }
    else => {}
  }

  ""
}

// A connection hears just what it's due, or if it's offering, a job that is waiting.
fn Crowd.check_heard(edit self, client: Size, heard: Str) {
  due = replace(edit @clients[client].due, "")
  if heard == "" or @clients[client].activity is not :offering {
    expect heard == due
    return
  }

  for caller in 0..@clients.size {
    :calling(job) = copy @clients[caller].activity else continue
    if heard != "JOB {crowd[job.sender]} 60 {job.text}\n" { continue }
    expect @clients[client].member is some(worker) and @may_serve(worker, job.sender)
    @clients[caller].activity = :awaiting(job)
    @clients[client].activity = :running(job)
    return
  }

  panic("nobody is waiting on {heard}")
}

test "each connection acts only for its own member, and hears only its own results" (seed: Int) {
  with_server(() => {
    var model = Crowd { tokens: crowd.map(member => join(member)) }, rng = random.new(seed)
    for step in 0..120 {
      actor = rng.below(model.clients.size)
      early = model.act(actor, step, edit rng)
      for client in 0..model.clients.size {
        heard = (if client == actor { early } else { "" }) + exchange_briefly(client, "")
        model.check_heard(client, heard)
      }

      // No worker is left idle while a job that it may take is waiting.
      for client in model.clients {
        Client { member: some(worker), activity: :offering, .. } = client else continue
        expect not model.clients.any(other => {
          other.activity is :calling(job) and model.may_serve(worker, job.sender)
        })
      }
    }
  })
}
