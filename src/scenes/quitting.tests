// A worker who hangs up, on one connection or on all of them.
import random
import server/scenarios { close, set_disk_fault, wait }
import ./helpers/clubs { Club, with_club }
import ./helpers/jobs { owe, queue }
import ./helpers/wire { read_up_to, receive, send, send_raw, send_without_waiting }

with scenarios

const dans_jobs: List<Text> = ["d1", "d2", "d3", "d4", "d5", "d6", "d7", "d8"]

// Leaves ann with eight connections that have sent WORK, "ann-0" and on. The first has dan's first
// job, and her limit is holding back the rest.
fn hold_back_dans_jobs(club: Club) {
  club.limit("ann", ["* 1"])
  for i in 0..8 { club.park("ann-{i}", "ann", "WORK") }
  club.call("dan", dans_jobs)
  expect receive("ann-0") == "JOB dan 60 d1"
}

test "a worker who closes all her connections loses just the job that she had" {
  with_club(["ann", "bob", "dan"], club => {
    hold_back_dans_jobs(club)
    gap = each(0ms, 50ms, 70ms)
    for i in 0..8 {
      close("ann-{i}")
      wait(gap)
    }

    wait(2s)
    expect receive("d1") == "LOST ann"
    for job in dans_jobs[1..] { expect receive(job) == "" }
    expect club.ask("ann", "LIMITS") == "OK 1\n* 1 0"
    expect send("bob", "WORK") == "JOB dan 60 d2"
  })
}

test "a worker who closes one connection loses its job within a second, and gets the next" {
  with_club(["ann", "bob", "dan"], club => {
    hold_back_dans_jobs(club)
    close("ann-0")
    expect receive("d1") == "LOST ann"
    expect receive("ann-1") == "JOB dan 60 d2"
    for job in dans_jobs[2..] { expect receive(job) == "" }
  })
}

test "a WORK that's only reached after its worker has hung up starts no job, unless it's answered" {
  with_club(["ann", "bob"], club => {
    queue(["bob"])
    worker = club.dial("ann")
    (answer, outcome) = each(("", ""), ("DONE r\n", "RESULT ann r"))
    set_disk_fault(:slow(500ms))
    worker.add("LIMIT bob 5\nWORK\n{answer}")
    Net.shutdown(worker)
    wait(3s)
    expect receive("bob") == outcome
  })
}

test "a lost job makes no room for a connection that closed while it was waiting for the disk" {
  with_club(["ann", "dan"], club => {
    club.limit("ann", ["* 1"])
    club.call("dan", ["d1", "d2"])
    expect send("ann", "WORK") == "JOB dan 60 d1"
    club.login("late", "ann")

    set_disk_fault(:slow(each(500ms, 2s)))
    close("ann")
    wait(400ms)
    send_without_waiting("dan", "LIMIT ann 1")
    wait(20ms)
    send_without_waiting("late", "WORK")
    wait(20ms)
    close("late")
    wait(5s)
    expect (receive("d1"), receive("d2")) == ("LOST ann", "")
  })
}

// Each step takes 50 ms. Her connections close in the last half second, and may ask for work at any
// time before, behind a request that waits for the disk. The relay's machine may pause meanwhile.
test "however a worker quits, she loses no more jobs than she may run at once" (seed: Int) {
  var rng = random.new(seed)
  with_club(["ann", "bob", "dan"], club => {
    most = 1 + rng.below(2)
    if rng.below(2) == 0 {
      club.limit("ann", ["* {most}"])
    } else {
      owe("ann", "dan", most)
      club.limit("ann", ["* 0"])
    }

    for job in dans_jobs { club.login(job, "dan") }
    workers = List.filled_by(6, _ => club.dial("ann"))
    work_steps = List.filled_by(6, _ => rng.below(21))
    close_steps = work_steps.map(step => max(step, 10 + rng.below(11)))
    (call_step, pause_step) = (rng.below(21), rng.below(60))
    set_disk_fault(:slow([1ms, 200ms, 500ms][rng.below(3)]), optional: true)
    for step in 0..=20 {
      if step == pause_step { scenarios.main_host().pause(1s) }
      if step == call_step {
        for job in dans_jobs { send_without_waiting(job, "CALL {job}") }
      }

      for i, worker in workers {
        if step == work_steps[i] {
          worker.add("LIMIT bob {i}\n".repeat(rng.below(2)) + "WORK\n")
        }

        if step != close_steps[i] { continue }
        if rng.below(2) == 0 { read_up_to(worker, 1 << 10) }
        if rng.below(2) == 0 { Net.close(worker) } else { Net.shutdown(worker) }
      }

      wait(50ms)
    }

    wait(5s)
    set_disk_fault(:ok)
    waiting = dans_jobs.filter(job => receive(job) != "LOST ann")
    expect waiting.size >= dans_jobs.size - most
    served = waiting.map(_ => send("bob", "WORK\nDONE answer"))
    expect Set.of(served) == Set.of(waiting.map(job => "JOB dan 60 {job}\nOK"))
  })
}

test "an answer that a hang-up cuts short loses its job" {
  with_club(["ann", "bob", "cy", "eve"], club => {
    club.call("bob", ["b"])
    worker = club.dial("ann")
    worker.add("WORK\n")
    wait(100ms)
    worker.add("DONE 4")
    Net.shutdown(worker)
    expect send_raw("b", "", patience: 2s) == "LOST ann\n"
    expect club.debts().is_empty()
  })
}
