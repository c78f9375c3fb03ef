// Stopping the relay in a scene, and breaking its disk.
import server/scenarios { close, kill, power_loss, send_sigterm, set_disk_fault, wait }
import ./wire { send_once }

pub type Restart = kill | power_loss | shutdown

pub fn stop(how: Restart) {
  match how {
    :kill => kill()
    :power_loss => power_loss()
    :shutdown => send_sigterm()
  }
}

pub type OutageMs = Int where 100 <= it <= 3_000

// Once a sync has failed, the store refuses every change until the disk works again.
pub fn hang_up_in_outage(connections: [Str], outage: OutageMs) {
  set_disk_fault(:error)
  expect send_once("JOIN unlucky") == "ERR down"
  for connection in connections { close(connection) }
  wait(Duration.from_ms(outage))
  set_disk_fault(:ok)
}
