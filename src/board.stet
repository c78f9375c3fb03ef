// The live calls and offers of work, and each worker's count of turns. These tables aren't saved,
// and begin empty at each start.
//
// The changes are in the parts. They take the whole state, since starting or ending a job edits the
// ledger too, and a new list or limit can start one. None of them waits.
part board/jobs, board/lending, board/dispatch

import server/store
import ./blocklists { Blocklists }
import ./changes
import ./debtors
import ./fairness
import ./groups
import ./ledger { Booking, BookingId, Ledger, Link, WriteOff }
import ./limits { Amount, Limits, Scope }
import ./matching { has_no_job, is_matched }
import ./members { Name }
import ./standing { Standings }
import ./state { State }
import ./turns { Caller, Rota }

// Identifies one call, or one offer of work. A later one has a higher number.
pub type Ticket = distinct Int

// A job or its result, which the relay only carries.
pub type Payload = Frozen<Text>

pub type Stage =
  | waiting(job: Payload)
  | running(offer: Ticket)
  | done(worker: Name, answer: Payload)
  | lost(worker: Name)

pub data Call { caller: Name, stage: Stage }

pub data Assignment { call: Ticket, caller: Name, job: Payload }

pub type Board {
  calls: store.Table<Ticket, Call, store.Unsaved> = store.Table(),
  // An offer is idle until it has an assignment, which is booked in the ledger under its ticket.
  idle: store.Table<Ticket, Name, store.Unsaved> = store.Table(),
  assignments: store.Table<Ticket, Assignment, store.Unsaved> = store.Table(),
  rotas: store.Table<Name, Rota, store.Unsaved> = store.Table(),
}

pub Board is store.Tables { may edit }

pub fn Board.new() -> Board { Board {} }

// How far one of this member's calls has got.
pub fn Board.stage(self, member: Name, call: Ticket) -> Stage? {
  // **Nobody is shown another member's result.**
  claim result == if @call(call) is some(row) and row.caller == member { row.stage } else { none }

  row = try @calls.get(call)
  if row.caller == member { row.stage } else { none }
}

pub fn Board.assignment(self, offer: Ticket) -> Assignment? { @assignments.get(offer) }

pub fn booking_id(offer: Ticket) -> BookingId { BookingId(Int(offer)) }

// ## Terms for claims

pub spec fn Board.call(self, call: Ticket) -> Call? { @calls.row(call) }

pub spec fn Board.idle_worker(self, offer: Ticket) -> Name? { @idle.row(offer) }

pub spec fn Board.rota(self, worker: Name) -> Rota? { @rotas.row(worker) }

// Whose job this is, if it's waiting and this worker may take it, limits aside.
pub spec fn Board.waiting_for(self, lists: Blocklists, worker: Name, call: Ticket) -> Name? {
  row = try @call(call)
  is_refused = lists.refuses(worker, row.caller) or lists.refuses(row.caller, worker)
  if row.stage is :waiting(_) and row.caller != worker and not is_refused {
    row.caller
  } else {
    none
  }
}

// Each job that's been handed out is booked for its caller, and a running call is that job's own.
pub spec fn Board.is_consistent(self, ledger: Ledger) -> Bool {
  (every offer: Ticket {
    @assignment(offer)?.caller == ledger.booking(booking_id(offer))?.caller
  })
    and every call: Ticket {
      if @call(call) is some(Call { caller, stage: :running(offer) }) {
        @assignment(offer) is some(job) and job.call == call and job.caller == caller
      }
    }
}

// The relay starts with an empty board, whatever was saved.
pub proof fn starts_consistent(state: State) {
  require identical(state.board, Board.new())
  require every id: BookingId { state.ledger.booking(id) is none }
  claim state.board.is_consistent(state.ledger) and is_matched(state)
}
