// Handles one connection. A reply is sent only once what it reports is on disk.
import error
import net
import server/listener { Connection, EndReason }
import server/rate
import server/saved_state
import ./commands
import ./commit
import ./error_word { ErrorWord }
import ./invitations { Admission, Code }
import ./members
import ./protocol { Command }
import ./queries
import ./relay { JobSeconds }
import ./seats { Seat }
import ./shutdown
import ./state { database }

const joins_per_address = rate.Rate { name: "joins", n: 100, per: 24h }

pub const options: listener.Options = listener.Options {
  shutdown_timeout: shutdown.timeout,
  files_per_connection: 0,
  memory_per_connection: 4 * protocol.max_line_size,
}

// Any ERR closes the connection, so the lines that were sent after a bad one never run.
pub fn handle_connection(
  edit connection: Connection,
  admission: Admission,
  job_seconds: JobSeconds,
) {
  serve_member(edit connection, admission, job_seconds) catch e {
    match e {
      EndReason(reason) => fail reason
      ErrorWord(word) => connection.send(error_line(word))
      error.Error(failure) => {
        Log.line("can't save a change: {failure}")
        connection.send(error_line(:down))
      }
    }
  }
}

pub fn send_goodbye(socket: net.Conn, reason: EndReason) {
  match reason {
    :full => _ = Net.write(socket, error_line(:full))
    :too_long => _ = Net.write(socket, error_line(:bad))
    :draining => _ = Net.write(socket, error_line(:down))
    :idle | :stopped(_) | :closed | :aborted => {}
  }
}

fn error_line(word: ErrorWord) -> Text { "ERR {word.name}\n" }

fn serve_member(edit connection: Connection, admission: Admission, job_seconds: JobSeconds) {
  seat = sign_in(edit connection, admission)
  member = seat.member
  loop {
    match read_command(edit connection) {
      :call(job) => relay.call(edit connection, seat, job)
      :work => relay.work(edit connection, seat, job_seconds)
      :refuse(other) => commands.refuse(edit connection, member, other)
      :accept(other) => commands.accept(edit connection, member, other)
      :limit(scope, amount) => commands.limit(edit connection, member, scope, amount)
      :forgive(debtor, most) => commands.forgive(edit connection, member, debtor, most)
      :favors => connection.send(queries.favors(member))
      :standing(worker) => connection.send(queries.standing(worker, member))
      :refused => connection.send(queries.refused(member))
      :limits => connection.send(queries.limits(member))
      :room(worker) => connection.send(queries.room(worker, member))
      :join(_, _) | :login(_, _) | :done(_) => fail ErrorWord.bad
    }
  }
}

fn read_command(edit connection: Connection) -> Command {
  connection.mark_idle()  // A shutdown doesn't wait for a connection that is between requests.
  protocol.parse(connection.read_line(protocol.max_line_size)) else fail ErrorWord.bad
}

fn sign_in(edit connection: Connection, admission: Admission) -> Seat {
  // **A connection only gets a name by showing its token, or by joining with it.**
  claim if succeeds {
    any read_command(_) returned command {
      match command {
        :login(name, token) => name == result.member
          and members.Members.has_token(name: name, token: token) returned true
        :join(name, _) => name == result.member and members.Members.join(name: name) returned _
        else => false
      }
    }
  }

  // **With invitations, nobody joins without showing one of the host's codes,** and using it up.
  claim before members.Members.join(_, name, _, invitation) {
    if admission is :invited(codes) {
      invitation is some(code) and codes.has(code) and any read_command(_) returned command {
        command is :join(asked, some(shown)) and asked == name and shown == code
      }
    }
  }

  claim if succeeds { saved_state.Database.change never failed }

  match read_command(edit connection) {
    :join(name, shown) => {
      invitation = admit(connection, admission, shown)
      token = members.new_token()
      commit.without_turns(state => state.members.join(name, token, invitation))
      seat = seats.new(name)
      connection.send("OK {token}\n")
      seat
    }
    :login(name, token) => {
      if not database.state().members.has_token(name, token) { fail ErrorWord.denied }
      seat = seats.new(name)
      connection.send("OK\n")
      seat
    }
    else => fail ErrorWord.bad
  }
}

// Fails unless this connection may try to join. Returns the code that its JOIN would use up.
fn admit(connection: Connection, admission: Admission, shown: Text?) -> Code? {
  match (admission, shown) {
    (:open, none) => {
      if not rate.spend(joins_per_address, "{connection.source()}", 1) { fail ErrorWord.often }
      none
    }
    (:open, some(_)) => fail ErrorWord.bad
    (:invited(codes), some(text)) if Code.of(text) is some(code) and codes.has(code) => code
    (:invited(_), _) => fail ErrorWord.denied
  }
}
