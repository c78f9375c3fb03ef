// Carries one job. The caller's task and the worker's never talk to each other. Each puts a ticket
// on the board, and watches for what the other's changes do to it.
part relay/calling, relay/working

import tasks
import server/listener { Connection, EndReason, WaitResult }
import ./board { Assignment, Payload, Ticket }
import ./commit
import ./error_word { ErrorWord }
import ./members { Name }
import ./protocol
import ./seats { Seat }
import ./shutdown { Shutdown }
import ./state { State, database }
import ./tickets

pub type JobSeconds = Int where 1 <= it <= 86_400

// Waits until `has_news` may be true, but only for a second, since a shutdown doesn't end the wait.
fn wait_briefly(edit connection: Connection, has_news: pure fn(State) -> Bool) -> WaitResult {
  connection.flush()
  news = database.watch(has_news)
  connection.wait_for(news.key, 1s, () => news.is_due())
}
