// What the tests of the whole server share. They run the real main on a simulated network, disk and
// clock, so a wait takes no time and a race can be repeated.
import server/listener
import server/scenarios { close, kill, power_loss, send_sigterm, start, write_bytes }
import ./main
import ./talk

pub fn with_server(max_connections: Int? = none, scene: fn()) {
  settings = ["--listen", "127.0.0.1:8090"]

  // Only `main` itself gets new default providers at each start.
  if max_connections is none { return scenarios.run(main.main, settings: settings, scene) }
  limits = listener.Options { ..talk.options, max_connections }
  scenarios.run(() => {
    main.run(limits) catch _ { return 1 }
    0
  }, settings: settings, scene)
}

// Sends text on the named connection, which stays open, and returns what arrives within the limit.
// If nothing does, that much time has passed.
pub fn send(connection: Str, text: Str, limit: Duration = 1s) -> Text {
  write_bytes(connection, text, limit).bytes().utf8_lossy()
}

pub fn receive(connection: Str, limit: Duration = 1s) -> Text { send(connection, "", limit) }

pub fn expect_held(addenda: [Str]) {
  for addendum in addenda { expect send("feed", "ADD {addendum}\n") == "HELD\n" }
}

// Takes a line of LIST LATE or LIST HELD.
pub fn without_time(line: Str) -> Text {
  if line.starts_with("END ") { return line }
  (rest, time) = line.cut_last(' ')
  expect time is some(word) and word.starts_with("2027-")
  rest
}

// Returns the lines of LIST LATE or LIST HELD, without their times.
pub fn list(name: Str, limit: Duration = 1s) -> List<Text> {
  send("operator", "LIST {name}\n", limit).lines().map(line => without_time(line))
}

pub type Stop = kill | power_loss | sigterm

pub fn stop(how: Stop) {
  match how {
    :kill => kill()
    :power_loss => power_loss()
    :sigterm => send_sigterm()
  }
}

// Afterward "feed" and "operator" connect afresh, and any other name keeps its old connection.
pub fn restart(how: Stop) {
  stop(how)
  start([])
  for connection in ["feed", "operator"] {
    _ = receive(connection, 0s)  // Only an open connection can be closed.
    close(connection)
  }
}
