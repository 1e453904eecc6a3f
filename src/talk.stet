// Handles one connection: it reads each request, carries it out, and sends the reply.
import error
import net
import sockets { Sockets }
import tasks
import server/listener
import ./clearing
import ./engine
import ./hang_ups
import ./memory
import ./posting
import ./protocol { Request }
import ./refusal { Refusal }
import ./submitter { Submitter }

// Keepalive finds a client that has vanished, but not while a reply is on its way to that client.
// The system would go on sending it for a quarter of an hour.
const max_unanswered = 180s

pub const options: listener.Options = listener.Options {
  idle_timeout: 1h,  // A feed may be quiet for many minutes between addenda.
  request_read_timeout: 30s,
  shutdown_timeout: 4s,
  files_per_connection: 0,
  memory_per_connection: memory.per_connection,
  evict_when_full: :never,    // A feed may also be quiet before its first addendum.
  queues_new_callers: false,  // A line of clerks would hold the room that's kept for feeds.
  // This turns off the limit on each public address, under which waiting clerks would use up the
  // share of a feed in the same office.
  behind_proxy: true,
}

pub fn handle_connection(edit connection: listener.Connection) {
  // No request is read until the system has been told when to give up on a client that doesn't
  // answer. That's within README.md's 200 seconds, with some to spare for the system's timers.
  claim before converse {
    any Sockets.set_option(_, option, value) returned _ {
      option == :user_timeout and value is :time(limit) and 100s <= limit <= 190s
    }
  }

  // This only fails on a Unix socket, which has no network to lose, or on one that has closed.
  _ = Sockets.set_option(connection.socket, :user_timeout, :time(max_unanswered))
  var submitter = Submitter.new()
  converse(edit connection, edit submitter) catch reason {
    if reason is :aborted and hang_ups.has_arrived(connection.socket) {
      carry_out_rest(edit connection, edit submitter)
    }

    fail reason
  }
}

fn converse(edit connection: listener.Connection, edit submitter: Submitter) {
  loop {
    connection.mark_idle()  // A shutdown doesn't wait for a connection that is between requests.
    if submitter.is_out_of_memory { fail listener.EndReason.full }
    line = connection.read_line(protocol.max_line_size)
    if answer(edit connection, edit submitter, line) is :close { return }
  }
}

// Once a reply can't be sent, the listener reads no more lines. But what becomes of a request
// mustn't depend on whether its sender stayed for the replies.
fn carry_out_rest(edit connection: listener.Connection, edit submitter: Submitter) {
  var rest = hang_ups.Leftovers.new()
  while rest.read_line(edit connection, protocol.max_line_size) is some(line) {
    if not tasks.yield_now() { return }
    next = answer(edit connection, edit submitter, line) catch _ { continue }
    if next is :close { return }
  }
}

type Next = read_on | close

// Carries out one line, and sends its reply or its error.
fn answer(edit connection: listener.Connection, edit submitter: Submitter, line: [u8]) -> Next {
  // A line is carried out once, as it was read, unless it's a submission whose connection failed.
  claim before respond(_, _, sent) { sent == protocol.parse(line) }
  claim respond.calls.size <= 1
  claim respond called
    or protocol.parse(line) is :malformed(:unknown_command, _)
    or (protocol.parse(line) is :submit(_) and listener.Connection.flush failed _)

  request = protocol.parse(line)

  // The client may be speaking another protocol, so its later lines mustn't run as commands.
  if request is :malformed(:unknown_command, _) {
    connection.send(protocol.refusal_line(:unknown_command)) catch _ {}
    return :close
  }

  // The listener holds a reply back while more requests have arrived. Earlier replies mustn't be
  // held for the whole of a wait.
  if request is :submit(_) {
    connection.flush() catch reason {
      if not hang_ups.has_arrived(connection.socket) { fail reason }
    }
  }

  respond(edit connection, edit submitter, request) catch e {
    match e {
      Refusal(refusal) => connection.send(protocol.refusal_line(refusal))
      error.Error(failure) => connection.send(protocol.failure_line(failure))
      listener.EndReason(reason) => fail reason
    }
  }

  // Nor may a clerk's own reply wait for the requests behind it, and what's held takes memory.
  if request is :submit(_) | :malformed(_, true) or memory.is_short() { connection.flush() }
  :read_on
}

spec fn was_only_reply(line: Text) -> Bool {
  listener.Connection.send.calls.size == 1 and listener.Connection.send(_, line.bytes) called
}

fn respond(edit connection: listener.Connection, edit submitter: Submitter, request: Request) {
  // A request about one item is carried out as it was read, and its reply is that call's answer.
  claim if succeeds and request is :submit(submission) {
    any Submitter.submit_and_wait(_, _, submitted) returned status {
      submitted == submission and was_only_reply(protocol.status_line(status))
    }
  }

  claim if succeeds and request is :post(addendum) {
    any posting.post(posted) returned receipt {
      posted == addendum and was_only_reply(protocol.receipt_line(receipt))
    }
  }

  claim if succeeds and request is :status(id) {
    any engine.status(asked) returned status {
      asked == id and was_only_reply(protocol.status_line(status))
    }
  }

  claim if succeeds and request is :discard(id) {
    any engine.discard(named) returned count {
      named == id and was_only_reply(protocol.discarded_line(count))
    }
  }

  claim if succeeds and request is :move(from, to) {
    any posting.move(moved_from, moved_to) returned count {
      (moved_from, moved_to) == (from, to) and was_only_reply(protocol.moved_line(count))
    }
  }

  // Nothing here refuses a submission or an addendum that could be read.
  claim if fails and request is :submit(_) {
    Submitter.submit_and_wait failed _ or listener.Connection.send failed _
  }

  claim if request is :post(addendum) {
    posting.post(addendum) called
      and (succeeds or posting.post failed _ or listener.Connection.send failed _)
  }

  match request {
    :submit(submission) => {
      status = submitter.submit_and_wait(edit connection, submission)
      connection.send(protocol.status_line(status))
    }
    :post(addendum) => connection.send(protocol.receipt_line(posting.post(addendum)))
    :status(id) => connection.send(protocol.status_line(engine.status(id)))
    :discard(id) => connection.send(protocol.discarded_line(engine.discard(id)))
    :move(from, to) => connection.send(protocol.moved_line(posting.move(from, to)))
    :list_cleared(skip) => {
      send_list(edit connection, skip, at => engine.cleared_page(at).map(protocol.status_line))
    }
    :list_late(skip) => {
      send_list(edit connection, skip, at => engine.late_page(at).map(protocol.late_line))
    }
    :list_held(skip) => send_held(edit connection, skip)
    :malformed(refusal, _) => fail refusal
  }
}

// These two lists only grow at the end, so a change between two pages can't drop or repeat a line.
fn send_list(
  edit connection: listener.Connection,
  skip: Size,
  lines_from: fn(Size) -> List<Text> fails error.Error,
) {
  var sent: Size = 0
  loop {
    lines = lines_from(skip + sent)
    connection.send(lines.join(""))
    sent += lines.size
    if lines.size < engine.page_size { return connection.send(protocol.end_line(sent)) }
  }
}

fn send_held(edit connection: listener.Connection, skip: Size) {
  var sent: Size = 0
  engine.each_held_page(skip, page => {
    connection.send(page.map(protocol.held_line).join(""))
    sent += page.size
  })

  connection.send(protocol.end_line(sent))
}

// The listener calls this whenever a connection ends, unless handle_connection returned normally.
pub fn send_goodbye(socket: net.Conn, reason: listener.EndReason) {
  match reason {
    :full => _ = Net.write(socket, protocol.server_full_line)
    // The runtime may stop a wait that has read a large batch before that wait can end by itself.
    :stopped(:memory) => if clearing.clear_abandoned(socket.id()) is some(status) {
      _ = Net.write(socket, protocol.status_line(status) + protocol.server_full_line)
    }
    :too_long => _ = Net.write(socket, protocol.too_long_line)
    :draining | :idle | :stopped(_) | :closed | :aborted => {}
  }
}
