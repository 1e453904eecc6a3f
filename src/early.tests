// Sends the whole server addenda ahead of their items.
import server/scenarios { close, kill, power_loss, send_sigterm, start, wait, write_bytes }
import ./main

with scenarios

fn with_server(scenario: fn()) {
  scenarios.run(main.main, settings: ["--listen", "127.0.0.1:8090"], scenario)
}

fn send(connection: Str, text: Str) -> Text {
  write_bytes(connection, text, 1s).bytes().utf8_lossy()
}

fn expect_held(addenda: [Str]) {
  for addendum in addenda { expect send("feed", "ADD {addendum}\n") == "HELD\n" }
}

// Returns a list's lines, without their times.
fn list(name: Str) -> List<Text> {
  send("operator", "LIST {name}\n").lines().map(line => line.cut_text(" 2027-").0)
}

fn restart(stop: Str) {
  match stop {
    "kill" => kill()
    "power loss" => power_loss()
    else => send_sigterm()
  }

  start([])
  for connection in ["feed", "operator"] {
    _ = send(connection, "")  // Only an open connection can be closed.
    close(connection)
  }
}

test "an item whose addenda were all held clears at full grade, with no wait" {
  with_server(() => {
    expect_held(["po-1 2 -75", "po-1 1 250", "po-1 2 -75"])
    expect send("feed", "ADD po-1 2 -70\nADD po-1 0 5\nADD po-1 10001 5\nSTATUS po-1\n")
      == "ERR conflict\nERR bad_sequence\nERR bad_sequence\nERR unknown_item\n"
    expect send("clerk", "SUBMIT po-1 1000 2 {each(0, 600_000)}\n")
      == "CLEARED po-1 1175 2/2 full\n"
    expect list("LATE") == ["END 0"]
  })
}

test "held addenda that the item doesn't expect are set aside, and it waits for the rest" {
  with_server(() => {
    expect_held(["po-2 4 40", "po-2 1 100", "po-2 3 30"])
    expect send("clerk", "SUBMIT po-2 500 2 600000\n") == ""
    expect send("operator", "STATUS po-2\n") == "WAITING po-2 600 1/2\n"
    expect list("LATE") == ["LATE po-2 4 40 unexpected", "LATE po-2 3 30 unexpected", "END 2"]
    expect send("feed", "ADD po-2 1 100\nADD po-2 2 7\n") == "DUPLICATE\nAPPLIED\n"
    expect send("clerk", "") == "CLEARED po-2 607 2/2 full\n"
  })
}

test "a held addendum that would overflow at its turn is set aside, and can be sent again" {
  with_server(() => {
    expect_held(["big 2 10", "big 1 -20"])
    expect send("clerk", "SUBMIT big 9223372036854775800 2 600000\n") == ""
    expect send("operator", "STATUS big\n") == "WAITING big 9223372036854775780 1/2\n"
    expect list("LATE") == ["LATE big 2 10 overflow", "END 1"]
    expect send("feed", "ADD big 2 10\n") == "APPLIED\n"
    expect send("clerk", "") == "CLEARED big 9223372036854775790 2/2 full\n"
  })
}

test "a held addendum outlasts a restart and a day, and is set aside at the submission's time" {
  with_server(() => {
    expect_held(["po-1 2 20", "po-1 3 300"])
    restart(each("kill", "power loss", "sigterm"))
    wait(24h)
    expect send("clerk", "SUBMIT po-1 1000 2 0\n") == "CLEARED po-1 1020 1/2 downgraded timeout\n"
    expect send("clerk", "LIST LATE\n").starts_with("LATE po-1 3 300 unexpected 2027-03-02T09:0")
  })
}
