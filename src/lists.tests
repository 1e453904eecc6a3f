// What operators see of cleared items and late arrivals, on the whole server.
import server/scenarios { close, wait, write_bytes_until }
import ./engine
import ./scenes { list, restart, send, with_server }

with scenarios

test "operators see items in the order they cleared, and late arrivals, after a restart too" {
  with_server(() => {
    expect send("a", "SUBMIT po-1 1000 2 60000\n") == ""
    expect send("b", "SUBMIT po-2 500 1 60000\n") == ""
    expect send("feed", "ADD po-1 1 250\nADD po-2 1 -20\n") == "APPLIED\nAPPLIED\n"
    expect send("operator", "STATUS po-1\nSTATUS po-3\nLIST CLEARED\n")
      == "WAITING po-1 1250 1/2\nERR unknown_item\nCLEARED po-2 480 1/1 full\nEND 1\n"
    close("a")
    wait(10ms)
    expect send("feed", "ADD po-1 2 40\nADD po-1 1 250\nADD po-2 1 -21\nADD po-2 9 1\n")
      == "LATE\n".repeat(4)

    restart(each(:kill, :sigterm))
    expect send("operator", "LIST CLEARED\n")
      == "CLEARED po-2 480 1/1 full\nCLEARED po-1 1250 1/2 downgraded hangup\nEND 2\n"
    expect list("LATE") == [
      "LATE po-1 2 40 unapplied",
      "LATE po-1 1 250 repeat",
      "LATE po-2 1 -21 unapplied",
      "LATE po-2 9 1 unapplied",
      "END 4",
    ]
  })
}

test "a late arrival is listed with its time" {
  with_server(() => {
    _ = send("a", "SUBMIT po-1 1 0 0\n")
    wait(2h)
    _ = send("feed", "ADD po-1 1 5\n")
    expect send("feed", "LIST LATE\n").starts_with("LATE po-1 1 5 unapplied 2027-03-01T11:00:")
  })
}

test "a list of several pages comes whole, from wherever it's asked to start" {
  with_server(() => {
    count = 2 * engine.page_size
    lines = List.filled_by(count, i => "CLEARED po-{i} {i} 0/0 full\n")
    requests = List.filled_by(count, i => "SUBMIT po-{i} {i} 0 0\n").join("")
    _ = write_bytes_until("a", requests, 1m, reply => reply.contains(lines[count - 1]))

    for skip in [0, 1, count] {
      expect send("b", "LIST CLEARED {skip}\n") == lines[skip..].join("") + "END {count - skip}\n"
    }

    expect send("b", "LIST CLEARED {count + 1}\n") == "END 0\n"
  })
}

test "a late list of several pages comes whole too" {
  with_server(() => {
    count = 2 * engine.page_size + 1
    _ = send("a", "SUBMIT po-1 1 0 0\n")
    requests = List.filled_by(count, i => "ADD po-1 {i} 5\n").join("")
    _ = write_bytes_until("a", requests, 1m, reply => reply.bytes() == "LATE\n".repeat(count))

    lines = List.filled_by(count, i => "LATE po-1 {i} 5 unapplied")
    for skip in [0, 1, count] {
      expect list("LATE {skip}") == lines[skip..] + ["END {count - skip}"]
    }
  })
}
