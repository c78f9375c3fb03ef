// A shutdown stops taking answers well before it cuts off the callers, so that there's time to save
// each answer that it took, and to send its result.
import net { Signal }
import tasks

const time_for_jobs = 3s

// After the jobs' time, the last answer may wait for a sync that's under way, and then for its own.
// The listener keeps the last 0.6 s for itself, which leaves those two and the result 1.9 s.
pub const timeout = time_for_jobs + 2_500ms

// How long a result has to go out, if a stall has kept it past that.
pub const time_for_late_results = 500ms

// This is woken when the jobs' time is up.
pub const time_up = tasks.Notify.new()

pub shared port Shutdown = Countdown { end, takes_answers }

pub type Countdown { has_ended: Bool = false }

pub fn Countdown.new() -> Countdown { Countdown {} }

fn Countdown.end(edit self) {
  @has_ended = true
  time_up.wake_all()
}

fn Countdown.takes_answers(self) -> Bool { not @has_ended }

pub fn count_down() {
  if Signal.wait_for_term() is :stop and tasks.sleep(time_for_jobs) is :woke { Shutdown.end() }
}
