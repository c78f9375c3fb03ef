// Sending and receiving in a scene. A connection has a name, opens when that's first used, and
// stays open until it's closed.
import net
import server/scenarios { close, write_bytes, write_bytes_until }

// Sends just these bytes, and returns just what arrives. It listens until the replies pause, or for
// as long as its patience lasts if none comes.
pub fn send_raw(connection: Str, bytes: Str, patience: Duration = 1s) -> Text {
  write_bytes(connection, bytes, patience).bytes().utf8_lossy()
}

// Sends a line, and returns what arrives within a second, without its last end of line.
pub fn send(connection: Str, line: Str) -> Text { send_raw(connection, "{line}\n").trim_end() }

// The same, but it only listens.
pub fn receive(connection: Str) -> Text { send_raw(connection, "").trim_end() }

// Sends a line on a new connection, and hangs up once it has the reply.
pub fn send_once(line: Str) -> Text {
  reply = send("once", line)
  close("once")
  reply
}

// This takes no time, and leaves the reply to be received later.
pub fn send_without_waiting(connection: Str, line: Str) {
  expect write_bytes_until(connection, "{line}\n", 0s, _ => true).bytes() == ""
}

// Sends these bytes, if any, and returns the first line that arrives within ten seconds.
pub fn await_line(connection: Str, after_sending: Str = "") -> Text {
  reply = write_bytes_until(connection, after_sending, 10s, so_far => so_far.bytes().has('\n'))
  reply.bytes().utf8_lossy().cut('\n').0
}

pub fn is_closed(connection: Str) -> Bool { write_bytes(connection, "", 1s).is_closed() }

// Reads from a bare socket, and throws the bytes away.
pub fn read_up_to(socket: net.Conn, bytes: Int) {
  var heard = List<u8>()
  _ = Net.read_some(socket, edit heard, bytes)
}

// Whether this is the reply to a JOIN that got in.
pub fn has_token(reply: Str) -> Bool { reply.strip_prefix("OK ")?.size == 32 }
