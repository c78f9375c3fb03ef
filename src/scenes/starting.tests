// What a host sees on starting the relay.
import server/scenarios { send_sigterm, start }
import ../main { listening }
import ./helpers/clubs { with_club }
import ./helpers/jobs { help }

with scenarios

test "a second relay on the same data exits with 3, and leaves the first running" {
  with_club(["ann", "bob", "cy", "eve"], _ => {
    expect scenarios.run_command("--listen 127.0.0.1:8091").exit_code == 3
    help("ann", "bob")
  })
}

test "a job's time limit is from a second to a day" {
  with_club(["ann", "bob", "cy", "eve"], club => {
    send_sigterm()
    for seconds in [0, 86_401] {
      expect scenarios.run_command("{listening.join(" ")} --job-seconds {seconds}").exit_code == 2
    }

    start(listening + ["--job-seconds", "86400"])
    club.call("bob", ["j"])
    expect club.ask("ann", "WORK") == "JOB bob 86400 j"
  })
}
