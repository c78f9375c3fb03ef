// Ties a ticket on the board to the task that's serving it, so that no row outlasts its connection.
import tasks
import server/rules
import ./board { Ticket }
import ./state { database }

pub shared port Tickets = TicketRoll { issue, add_stranded, take_stranded }

// A stranded ticket is one whose task has ended, but which is still on the board.
pub type TicketRoll { issued: Int = 0, stranded: List<Ticket> = [] }

pub fn TicketRoll.new() -> TicketRoll { TicketRoll {} }

fn TicketRoll.issue(edit self) -> Ticket {
  @issued += 1
  Ticket(@issued)
}

fn TicketRoll.add_stranded(edit self, ticket: Ticket) { @stranded.push(ticket) }

fn TicketRoll.take_stranded(edit self) -> List<Ticket> { replace(edit @stranded, []) }

// However a call or an offer ends, even in a panic, dropping this takes it off the board.
pub unique type Place { pub readonly ticket: Ticket } cleanup leave(ticket)

pub fn new() -> Place { Place { ticket: Tickets.issue() } }

fn leave(ticket: Ticket) {
  database.change(rules.no_caller(), (state, tx) => {
    tx.allow_when_full()
    board.leave(edit state, ticket)
  }) catch _ {
    Tickets.add_stranded(ticket)
  }
}

// After a failed sync, the store refuses every change for a while. Giving up on a ticket then would
// leave a caller waiting, and a chain held, for good.
pub fn clear_stranded() {
  while tasks.sleep(1s) is :woke {
    for ticket in Tickets.take_stranded() { leave(ticket) }
  }
}
