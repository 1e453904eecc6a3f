// Asks the system about a client that may have gone. Nothing here waits for the client.
import net
import tasks
import server/listener

const read_size = 4096  // longer than a line, and too little to take the waiting clerks' memory

// Says whether the client's hang-up has reached this machine, even behind input that's still
// unread.
pub fn has_arrived(socket: net.ConnId) -> Bool {
  // A race starts its last side first, so the socket is looked at before the other side ends it.
  (_, answer) = tasks.race(() => {}, () => Net.wait_for_close(socket))
  answer is :closed
}

// Adds the next piece of what the client sent before it hung up, which the listener or the system
// still holds. Only the last piece is short. Returns false if there's no more.
pub fn read_more(edit connection: listener.Connection, edit input: List<u8>) -> Bool {
  start = input.size
  input.extend(connection.buffered().first_items(read_size))
  connection.skip(read_size)
  while input.size - start < read_size {
    :ok(count) = Net.read_some(connection.socket, edit input, read_size) else break
    if count == 0 { break }
  }

  input.size > start
}
