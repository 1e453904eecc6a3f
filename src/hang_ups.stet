// Asks the system about a client that may have gone. Nothing here waits for the client.
import net
import tasks

const read_size = 64 << 10

// Says whether the client's hang-up has reached this machine, even behind input that's still
// unread.
pub fn has_arrived(socket: net.ConnId) -> Bool {
  // A race starts its last side first, so the socket is looked at before the other side ends it.
  (_, answer) = tasks.race(() => {}, () => Net.wait_for_close(socket))
  answer is :closed
}

// Adds what the client sent before it hung up, and the system still holds.
pub fn read_rest(socket: net.ConnId, edit input: List<u8>) {
  while Net.read_some(socket, edit input, read_size) is :ok(count) and count > 0 {}
}
