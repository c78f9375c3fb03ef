// Ties a ticket on the board to the task that's serving it, so that no row outlasts its connection.
import tasks
import ./board { Ticket }
import ./commit

pub shared port Tickets = TicketRoll { issue, add_stranded, all_stranded, remove_stranded }

// A stranded ticket is one whose task has ended, but which is still on the board. That happens
// after a failed sync, when the store refuses every change for a while.
pub type TicketRoll { issued: Int = 0, stranded: Set<Ticket> = Set() }

pub fn TicketRoll.new() -> TicketRoll { TicketRoll {} }

fn TicketRoll.issue(edit self) -> Ticket {
  @issued += 1
  Ticket(@issued)
}

fn TicketRoll.add_stranded(edit self, ticket: Ticket) { @stranded.add(ticket) }

fn TicketRoll.all_stranded(self) -> List<Ticket> { @stranded.keys() }

fn TicketRoll.remove_stranded(edit self, tickets: [Ticket]) {
  for ticket in tickets { @stranded.swap_remove(ticket) }
}

// However a call or an offer ends, even in a panic, dropping this takes it off the board.
pub unique type OwnedTicket { pub readonly ticket: Ticket } cleanup leave(ticket)

// No ticket is issued until the stranded ones are cleared, so an outage doesn't pile up more of
// them.
pub fn new() -> OwnedTicket {
  clear_stranded()
  OwnedTicket { ticket: Tickets.issue() }
}

fn leave(ticket: Ticket) {
  take_off_board(Tickets.all_stranded() + [ticket]) catch _ { Tickets.add_stranded(ticket) }
}

// Losing one job can start another, so all the stranded tickets have to go in the same change.
fn take_off_board(tickets: [Ticket]) {
  commit.removal(state => board.leave(edit state, tickets))
  Tickets.remove_stranded(tickets)
}

// This fails if the store is still refusing changes.
pub fn clear_stranded() {
  loop {
    stranded = Tickets.all_stranded()
    if stranded.is_empty() { return }
    take_off_board(stranded)
  }
}

// Without this, a caller whose worker was stranded would wait until someone else called or worked.
pub fn keep_clearing_stranded() {
  while tasks.sleep(1s) is :woke {
    clear_stranded() catch _ {}  // It's tried again in a second.
  }
}
