// Asks the system about a client that may have gone. Nothing here waits for the client.
import net
import tasks
import server/listener

const read_size = 4096  // longer than a line, and too little to take the waiting clerks' memory

// Says whether the client's hang-up has reached this machine, even behind input that's still
// unread.
pub fn has_arrived(socket: net.ConnId) -> Bool {
  // A race starts its last side first, so the socket is looked at before the other side ends it.
  (_, answer) = tasks.race(() => {}, () => Net.wait_for_close(socket))
  answer is :closed
}

// What a client sent before it hung up, which the listener or the system still holds.
pub type Leftovers {
  input: List<u8> = [],
  start: Size = 0,  // of the next line
}

pub fn Leftovers.new() -> Leftovers { Leftovers {} }

// Stands in for the listener's `read_line`, which has failed for good. It returns none where that
// would fail, at a line that's too long or cut short.
pub fn Leftovers.read_line(
  edit self,
  edit connection: listener.Connection,
  max_bytes: Size,
) -> List<u8>? {
  if not @input[@start..].has('\n') {
    @input.remove_range(0, @start)
    @start = 0
    read_more(edit connection, edit @input)
  }

  size = try @input[@start..].find('\n')
  raw_line = @input[@start..][..size]
  line = raw_line.strip_suffix("\r") else raw_line
  @start += size + 1
  if line.size > max_bytes { none } else { copy line }
}

// Only the last piece is short, so this completes any line that isn't too long or cut short.
fn read_more(edit connection: listener.Connection, edit input: List<u8>) {
  start = input.size
  input.extend(connection.buffered().first_items(read_size))
  connection.skip(read_size)
  while input.size - start < read_size {
    :ok(count) = Net.read_some(connection.socket, edit input, read_size) else break
    if count == 0 { break }
  }
}
