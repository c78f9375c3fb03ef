// Ties a ticket on the board to the task that's serving it, so that no row outlasts its connection.
import tasks
import server/rules
import ./board { Ticket }
import ./state { database }

pub shared port Tickets = TicketRoll { issue, add_stranded, next_stranded, remove_stranded }

// A stranded ticket is one whose task has ended, but which is still on the board. That happens
// after a failed sync, when the store refuses every change for a while.
pub type TicketRoll { issued: Int = 0, stranded: Deque<Ticket> = Deque() }

pub fn TicketRoll.new() -> TicketRoll { TicketRoll {} }

fn TicketRoll.issue(edit self) -> Ticket {
  @issued += 1
  Ticket(@issued)
}

fn TicketRoll.add_stranded(edit self, ticket: Ticket) { @stranded.push_back(ticket) }

// They come round in turn, so that tasks which clear them at the same time share the work.
fn TicketRoll.next_stranded(edit self) -> Ticket? {
  ticket = try @stranded.pop_front()
  @stranded.push_back(ticket)
  ticket
}

fn TicketRoll.remove_stranded(edit self, ticket: Ticket) {
  @stranded.retain(other => other != ticket)
}

// However a call or an offer ends, even in a panic, dropping this takes it off the board.
pub unique type Place { pub readonly ticket: Ticket } cleanup leave(ticket)

// Clears the stranded tickets first, so that this call or offer can't be matched with one of them.
pub fn new() -> Place {
  clear_stranded()
  Place { ticket: Tickets.issue() }
}

fn leave(ticket: Ticket) {
  take_off_board(ticket) catch _ { Tickets.add_stranded(ticket) }
}

fn take_off_board(ticket: Ticket) {
  database.change(rules.no_caller(), (state, tx) => {
    tx.allow_when_full()
    board.leave(edit state, ticket)
  })
}

// Call this before any change that can start a job. It fails if the store is still refusing
// changes.
pub fn clear_stranded() {
  while Tickets.next_stranded() is some(ticket) {
    take_off_board(ticket)
    Tickets.remove_stranded(ticket)
  }
}

// Without this, a caller whose worker was stranded would wait until someone else called or worked.
pub fn keep_clearing_stranded() {
  while tasks.sleep(1s) is :woke {
    clear_stranded() catch _ {}  // It's tried again in a second.
  }
}
