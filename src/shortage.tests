// Runs the server while its memory seems nearly full. The scripts in test/ really fill it.
import runtime
import server/scenarios { wait, write_bytes }
import ./main

with scenarios

fn with_server(scenario: fn()) {
  scenarios.run(main.main, settings: ["--listen", "127.0.0.1:8090"], scenario)
}

fn send(connection: Str, text: Str) -> Text {
  write_bytes(connection, text, 1s).bytes().utf8_lossy()
}

test "a clerk who doesn't fit is turned away with nothing recorded, and can come back" {
  with_server(() => {
    expect send("first", "SUBMIT po-1 1000 1 60000\n") == ""
    runtime.simulate_memory_shortage(true)
    reply = write_bytes("second", "SUBMIT po-2 1000 1 60000\nSUBMIT po-3 5 0 0\n", 1s)
    expect reply.bytes() == "ERR server_full\n" and reply.is_closed()
    expect send("operator", "STATUS po-1\nSTATUS po-2\nSTATUS po-3\n")
      == "WAITING po-1 1000 0/1\nERR unknown_item\nERR unknown_item\n"

    runtime.simulate_memory_shortage(false)
    expect send("again", "SUBMIT po-2 1000 1 60000\n") == ""
    expect send("operator", "STATUS po-2\n") == "WAITING po-2 1000 0/1\n"
  })
}

test "a clerk who has waited keeps its connection when its next submission doesn't fit" {
  with_server(() => {
    expect send("clerk", "SUBMIT po-1 1000 1 3000\nSUBMIT po-2 1000 1 3000\nSTATUS po-2\n") == ""
    runtime.simulate_memory_shortage(true)
    wait(3s)
    expect send("clerk", "")
      == "CLEARED po-1 1000 0/1 downgraded timeout\nERR unavailable\nERR unknown_item\n"
  })
}
