// Who acts for whom, and who hears what.
//
// Several connections act at random for a few members, and a model says all that each one may hear.
// It leaves the choice of a job to the relay, since board.tests has a model of that.
import random
import server/scenarios { close, wait }
import ./helpers/clubs { with_club }
import ./helpers/wire { send_raw }

with scenarios

const crowd: List<Text> = ["ann", "bob", "cy"]

// A member is a position in `crowd`, and a job's text is the number of the step that sent it.
data Job { sender: Size, text: Text }

type Activity = ready | calling(Job) | awaiting(Job) | offering | running(Job)

data Client { member: Size? = none, activity: Activity = :ready, due: Text = "" }

type Crowd {
  tokens: List<Text>,
  clients: List<Client> = List.filled(6, Client {}),
  balances: [Int; 3] = [0; 3],
  refuses: [[Bool; 3]; 3] = [[false; 3]; 3],
}

fn Crowd.may_serve(self, worker: Size, caller: Size) -> Bool {
  worker != caller and not @refuses[worker][caller] and not @refuses[caller][worker]
}

// A client's replies are checked to the byte, and it listens only briefly, since there are many
// steps.
fn exchange_briefly(client: Size, bytes: Str) -> Text { send_raw("client-{client}", bytes, 20ms) }

fn Crowd.hang_up(edit self, client: Size) {
  close("client-{client}")
  wait(20ms)
  if @clients[client] is Client { member: some(worker), activity: :running(job), .. } {
    wait(980ms)  // The job may run for a second more.
    @tell_caller(job, "LOST {crowd[worker]}\n")
  }

  @clients[client] = Client {}
}

// Only the connection that sent a job is due its outcome, if that's still open.
fn Crowd.tell_caller(edit self, job: Job, line: Str) {
  edit caller = @clients.first_where(other => other.activity == :awaiting(job)) else return
  (caller.activity, caller.due) = (:ready, line)
}

fn Crowd.sign_in(edit self, client: Size, member: Size, token_owner: Size) {
  reply = exchange_briefly(client, "LOGIN {crowd[member]} {@tokens[token_owner]}\n")
  is_stranger = @clients[client].member is none
  if is_stranger and member == token_owner {
    expect reply == "OK\n"
    @clients[client].member = member
  } else {
    expect reply == if is_stranger { "ERR denied\n" } else { "ERR bad\n" }
    @hang_up(client)
  }
}

fn Crowd.check_balance(self, client: Size, member: Size) {
  var balance = 0
  for line in exchange_briefly(client, "FAVORS\n").lines()[1..] {
    [debtor, creditor, count] = line.words().list() else panic("a debt has three words")
    favors = count.to_int() else panic("a count is a number")
    expect debtor == crowd[member] or creditor == crowd[member]
    balance += if creditor == crowd[member] { favors } else { -favors }
  }

  expect balance == @balances[member]
}

fn Crowd.edit_list(edit self, client: Size, member: Size, other: Size, is_refused: Bool) {
  reply = exchange_briefly(
    client,
    "{if is_refused { "REFUSE" } else { "ACCEPT" }} {crowd[other]}\nREFUSED\n",
  )
  if other == member {
    expect reply == "ERR bad\n"
    return @hang_up(client)
  }

  @refuses[member][other] = is_refused
  lines = [0, 1, 2].filter(i => @refuses[member][i]).map(i => "{crowd[i]}\n")
  expect reply == "OK\nOK {lines.size}\n{lines.join("")}"
}

// Returns what the client heard that's still to be checked.
fn Crowd.act(edit self, client: Size, step: Int, edit rng: random.Rng) -> Text {
  Client { member, activity, .. } = copy @clients[client]
  match (member, activity, rng.below(16)) {
    (some(_), _, 0) => @hang_up(client)
    (none, _, 1..=3) | (_, :ready, 1) => @sign_in(client, rng.below(3), rng.below(3))
    (none, _, _) => {
      owner = rng.below(3)
      @sign_in(client, owner, owner)
    }
    (some(_), :ready, 2) => {
      expect exchange_briefly(client, "DONE forged\n") == "ERR bad\n"
      @hang_up(client)
    }
    (some(owner), :ready, 3) => @check_balance(client, owner)
    (some(owner), :ready, 4..=7) => {
      @clients[client].activity = :calling(Job { sender: owner, text: "{step}" })
      return exchange_briefly(client, "CALL {step}\n")
    }
    (some(owner), :ready, 8) => @edit_list(client, owner, rng.below(3), true)
    (some(owner), :ready, 9..=11) => @edit_list(client, owner, rng.below(3), false)
    (some(_), :ready, _) => {
      @clients[client].activity = :offering
      return exchange_briefly(client, "WORK\n")
    }
    (some(worker), :running(job), _) => {
      expect exchange_briefly(client, "DONE secret-{step}\n") == "OK\n"
      @tell_caller(job, "RESULT {crowd[worker]} secret-{step}\n")
      @clients[client].activity = :ready
      @balances[worker] += 1
      @balances[job.sender] -= 1
    }
    else => {}
  }

  ""
}

// A connection hears just what it's due, or if it's offering, a job that is waiting.
fn Crowd.check_heard(edit self, client: Size, heard: Str) {
  due = replace(edit @clients[client].due, "")
  if heard == "" or @clients[client].activity is not :offering {
    expect heard == due
    return
  }

  for caller in 0..@clients.size {
    :calling(job) = copy @clients[caller].activity else continue
    if heard != "JOB {crowd[job.sender]} 60 {job.text}\n" { continue }
    expect @clients[client].member is some(worker) and @may_serve(worker, job.sender)
    @clients[caller].activity = :awaiting(job)
    @clients[client].activity = :running(job)
    return
  }

  panic("nobody is waiting on {heard}")
}

test "each connection acts only for its own member, and hears only its own results" (seed: Int) {
  with_club(crowd, club => {
    var model = Crowd { tokens: crowd.map(member => club.tokens[member]) }, rng = random.new(seed)
    for step in 0..120 {
      actor = rng.below(model.clients.size)
      early = model.act(actor, step, edit rng)
      for client in 0..model.clients.size {
        heard = (if client == actor { early } else { "" }) + exchange_briefly(client, "")
        model.check_heard(client, heard)
      }

      // No worker is left idle while a job that it may take is waiting.
      for client in model.clients {
        Client { member: some(worker), activity: :offering, .. } = client else continue
        expect not model.clients.any(other => {
          other.activity is :calling(job) and model.may_serve(worker, job.sender)
        })
      }
    }
  })
}
