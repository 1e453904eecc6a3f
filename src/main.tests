// These tests run the real main on a simulated network, disk and clock, so a wait takes no time and
// a race can be repeated.
import server/scenarios { kill, send_sigterm, start, wait, write_bytes }

with scenarios

fn with_server(scenario: fn()) {
  scenarios.run(main, settings: ["--listen", "127.0.0.1:8090"], scenario)
}

// Sends text on the named connection, which stays open, and returns what arrives within a second.
fn send(connection: Str, text: Str) -> Text {
  write_bytes(connection, text, 1s).bytes().utf8_lossy()
}

fn receive(connection: Str) -> Text { send(connection, "") }

test "an item that expects no addenda clears at once" {
  with_server(() => {
    expect send("clerk", "SUBMIT po-1 1250 0 60000\n") == "CLEARED po-1 1250 0/0 full\n"
  })
}

test "an item clears downgraded when its wait runs out, and no sooner" {
  with_server(() => {
    expect send("clerk", "SUBMIT po-1 1250 2 10500\n") == ""
    wait(8s)
    expect receive("clerk") == ""
    expect receive("clerk") == "CLEARED po-1 1250 0/2 downgraded timeout\n"
    expect send("clerk", "SUBMIT po-2 5 1 0\n") == "CLEARED po-2 5 0/1 downgraded timeout\n"
  })
}

test "an item can't be submitted twice, even after a restart" {
  with_server(() => {
    expect send("a", "SUBMIT po-1 1 0 0\nSUBMIT po-1 2 0 0\n")
      == "CLEARED po-1 1 0/0 full\nERR exists\n"
    if each(true, false) { kill() } else { send_sigterm() }
    start([])
    expect send("b", "SUBMIT po-1 2 0 0\n") == "ERR exists\n"
  })
}

test "a line that isn't a command closes the connection, but a bad argument doesn't" {
  with_server(() => {
    expect send("a", "SUBMIT po-1 ten 0 0\n") == "ERR bad_amount\n"

    unknown = write_bytes("a", "HELO\nSUBMIT po-1 1 0 0\n", 1s)
    expect unknown.bytes() == "ERR unknown_command\n" and unknown.is_closed()

    long = write_bytes("b", "SUBMIT {"x".repeat(300)}\n", 1s)
    expect long.bytes() == "ERR line_too_long\n" and long.is_closed()
  })
}

test "a timeout keeps the addenda so far, and a later one is late" {
  with_server(() => {
    expect send("feed", "ADD po-1 1 250\n") == "ERR unknown_item\n"
    expect send("clerk", "SUBMIT po-1 1000 2 5000\n") == ""
    expect send("feed", "ADD po-1 1 250\nADD po-1 1 250\n") == "APPLIED\nDUPLICATE\n"
    wait(5s)
    expect receive("clerk") == "CLEARED po-1 1250 1/2 downgraded timeout\n"
    expect send("feed", "ADD po-1 2 40\n") == "LATE\n"
  })
}
