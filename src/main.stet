// favors --listen HOST:PORT [--data DIR] [--job-seconds N] [--invites FILE]
//
// A relay that lends members' computers to each other's jobs. README.md describes its protocol.
import cli
import net
import system
import tasks
import server/listener
import server/saved_state
import ./blocklists
import ./board
import ./commands
import ./invented_accounts  // so that its proofs are checked
import ./invitations { Admission }
import ./ledger
import ./limits
import ./members
import ./privacy  // so that its proofs are checked
import ./queries
import ./relay { JobSeconds }
import ./seats { SeatRoll, Seats }
import ./shutdown { Countdown, Shutdown }
import ./state { database }
import ./talk
import ./tickets { TicketRoll, Tickets }

// **A connection acts only in the name that it signed in with.**
claim before board.submit(_, _, caller, _) inside talk.serve_member {
  any talk.sign_in(_, _) returned seat { seat.member == caller }
}

claim before board.come_free(_, _, worker) inside talk.serve_member {
  any talk.sign_in(_, _) returned seat { seat.member == worker }
}

claim before board.Board.stage(_, member, _) inside talk.serve_member {
  any talk.sign_in(_, _) returned seat { seat.member == member }
}

claim before queries.favors(member) inside talk.serve_member {
  any talk.sign_in(_, _) returned seat { seat.member == member }
}

claim before queries.standing(_, caller) inside talk.serve_member {
  any talk.sign_in(_, _) returned seat { seat.member == caller }
}

claim before blocklists.Blocklists.add(_, member, _) inside talk.serve_member {
  any talk.sign_in(_, _) returned seat { seat.member == member }
}

claim before blocklists.Blocklists.remove(_, member, _) inside talk.serve_member {
  any talk.sign_in(_, _) returned seat { seat.member == member }
}

claim before blocklists.Blocklists.list_of(_, member) inside talk.serve_member {
  any talk.sign_in(_, _) returned seat { seat.member == member }
}

// **Nobody else can set or list a member's limits.**
claim before limits.Limits.set(_, lender, _, _) inside talk.serve_member {
  any talk.sign_in(_, _) returned seat { seat.member == lender }
}

claim before limits.Limits.list_of(_, lender) inside talk.serve_member {
  any talk.sign_in(_, _) returned seat { seat.member == lender }
}

claim before queries.room(_, caller) inside talk.serve_member {
  any talk.sign_in(_, _) returned seat { seat.member == caller }
}

// **Nobody else can forgive what a member is owed.**
claim before ledger.Ledger.forgive(_, debt, _) inside talk.serve_member {
  any talk.sign_in(_, _) returned seat { seat.member == debt.creditor }
}

// There's no way round the claims on signing in, offering work, being paid for it and forgiving.
claim never uses members.Members.join except [talk.sign_in]
claim never uses seats.Seat.give_up except [relay.call, relay.work]
claim never uses board.come_free except [relay.work]
claim never uses board.finish except [relay.work]
claim never uses ledger.Ledger.settle except [board.finish]
claim never uses ledger.Ledger.forgive except [commands.forgive]
claim never uses ledger.Ledger.lower_debt except [ledger.Ledger.settle, ledger.Ledger.forgive]

data Options is cli.Cli {
  listen: net.Address,  // where members connect
  data: cli.File?,  // the folder that holds the members and their favors (data by default)
  job_seconds: JobSeconds = 60,  // how long a worker has to finish a job
  invites: cli.File?,  // the codes that let people join, one on each line (anyone may by default)
}

fn read_admission(invites: cli.File?) -> Admission {
  file = invites else return :open
  :invited(invitations.read(file.path()) catch e {
    fail cli.invalid("favors", "--invites {file}: {e}")
  })
}

fn run_listener(address: net.Address, admission: Admission, job_seconds: JobSeconds) {
  has_listened = listener.serve(
    address.host,
    address.port,
    talk.options,
    port => Console.line("listening on {address.line_with_port(port)}"),
    connection => talk.handle_connection(edit connection, admission, job_seconds),
    talk.send_goodbye,
    background: () => _ = tasks.all(tickets.keep_clearing_stranded, shutdown.count_down),
  )
  if not has_listened { tasks.quit(1) }
}

// The exit code is 2 for a bad option or file of invitations, 3 if the data is in use, 4 if it's
// damaged, and 1 for any other failure.
fn main() {
  system.private_file_modes()  // so that this machine's other users can't read what it saves
  options = cli.read<Options>("favors")
  admission = read_admission(options.invites)
  data: Path = options.data?.path() else "data"
  with saved_state.Store = database.open_in(data, saved_state.Options {}),
      Tickets = TicketRoll.new(),
      Seats = SeatRoll.new(),
      Shutdown = Countdown.new() {
    database.upkeep().run(() => run_listener(options.listen, admission, options.job_seconds))
  }
}
