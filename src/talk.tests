// Lines, connections, and the order and timing of replies, on the whole server.
import tasks
import server/scenarios { close, set_disk_fault, wait, write_bytes, write_bytes_until }
import ./scenes { list, receive, send, with_server }

with scenarios

test "a line that isn't a command closes the connection, but a bad argument doesn't" {
  with_server(() => {
    expect send("a", "SUBMIT po-1 ten 0 0\n") == "ERR bad_amount\n"

    unknown = write_bytes("a", "HELO\nSUBMIT po-1 1 0 0\n", 1s)
    expect unknown.bytes() == "ERR unknown_command\n" and unknown.is_closed()

    long = write_bytes("b", "SUBMIT {"x".repeat(300)}\n", 1s)
    expect long.bytes() == "ERR line_too_long\n" and long.is_closed()
  })
}

test "a command with a byte that isn't UTF-8 gets its own error, and keeps its connection" {
  with_server(() => {
    for (line, reply) in [
      ("ADD café 1 5", "ERR bad_item"),
      ("STATUS café", "ERR bad_item"),
      ("MOVE a café", "ERR bad_item"),
      ("ADD a 1 £5", "ERR bad_amount"),
      ("ADD café", "ERR bad_arguments"),
      ("ADD next 1 5", "HELD"),
      ("é a", "ERR unknown_command"),
    ] {
      latin1 = "{line}\n".char_list().map(char => u8(Int(char)))
      heard = write_bytes("feed", latin1, 1s)
      expect heard.bytes() == "{reply}\n" and heard.is_closed() == (line == "é a")
    }
  })
}

test "words may have any spaces or tabs around them, and a line may end in CR LF" {
  with_server(() => {
    lines = ["  ADD\tpo-1   1 250 ", "SUBMIT po-1 1000 1 0", "status po-1", "ADD po-2 1 5"]
    heard = write_bytes("a", lines.map(line => "{line}\r\n").join(""), 1s)
    expect heard.bytes() == "HELD\nCLEARED po-1 1250 1/1 full\nERR unknown_command\n"
    expect heard.is_closed()
    expect send("operator", "LIST HELD\n") == "END 0\n"
  })
}

test "any number may have leading zeros, but only an amount may have a sign" {
  with_server(() => {
    expect send("feed", "ADD n 01 +007\nADD n 1 7\nADD n 2 -0\nADD n +3 1\n")
      == "HELD\nHELD\nHELD\nERR bad_sequence\n"
    expect list("HELD") == ["HELD n 1 7", "HELD n 2 0", "END 2"]
    expect send("clerk", "SUBMIT n +100 02 00\n") == "CLEARED n 107 2/2 full\n"
  })
}

test "a line with several faults gets the error for its number of words, or its first bad word" {
  with_server(() => {
    for (line, reply) in [
      ("SUBMIT café x x", "ERR bad_arguments"),
      ("SUBMIT café x x x", "ERR bad_item"),
      ("SUBMIT a x x x", "ERR bad_amount"),
      ("SUBMIT a 1 x x", "ERR bad_count"),
      ("ADD a x x", "ERR bad_sequence"),
      ("SUBMIT a 1 0 0", "CLEARED a 1 0/0 full"),
      ("SUBMIT a 1 0 x", "ERR bad_wait"),
      ("ADD a 1 x", "ERR bad_amount"),
      ("LIST LATE", "END 0"),
    ] {
      expect send("a", "{line}\n") == "{reply}\n"
    }
  })
}

test "a line may have 256 bytes, and no more" {
  with_server(() => {
    expect send("a", "STATUS po-1".pad_end(256) + "\n") == "ERR unknown_item\n"
    expect send("a", "STATUS po-1".pad_end(257) + "\n") == "ERR line_too_long\n"
  })
}

fn is_closed(connection: Str) -> Bool { write_bytes(connection, "", 1s).is_closed() }

test "a connection may be silent for an hour, and is then closed" {
  with_server(() => {
    expect send("clerk", "SUBMIT po-1 1000 3 86400000\n") == ""
    expect receive("feed") == ""
    for sequence in 1..=2 {
      wait(59m + 50s)
      expect send("feed", "ADD po-1 {sequence} 5\n") == "APPLIED\n"
    }

    wait(1h + 10s)
    expect is_closed("feed")
  })
}

test "a submitter's wait doesn't count as silence, even with half a line behind it" {
  with_server(() => {
    expect send("clerk", "SUBMIT po-1 1000 1") == ""
    expect send("clerk", " 7200000\nSTAT") == ""
    wait(2h)
    expect receive("clerk") == "CLEARED po-1 1000 0/1 downgraded timeout\n"
    expect send("clerk", "US po-2\n") == "ERR unknown_item\n"
  })
}

test "an addendum whose line is cut short isn't applied" {
  with_server(() => {
    expect send("clerk", "SUBMIT po-1 1000 1 600000\n") == ""
    expect send("feed", "ADD po-1 1 25") == ""
    if each(true, false) {
      close("feed")
    } else {
      wait(25s)
      expect not is_closed("feed")
      wait(5s)
      expect is_closed("feed")
    }

    expect send("again", "ADD po-1 1 2500\n") == "APPLIED\n"
    expect receive("clerk") == "CLEARED po-1 3500 1/1 full\n"
  })
}

test "requests behind a submission wait their turn, and replies ahead of it don't" {
  with_server(() => {
    expect send("a", "SUBMIT po-1 1 0 0\nSUBMIT po-2 2 1 1500\nADD po-2 1 5\n")
      == "CLEARED po-1 1 0/0 full\n"
    wait(1s)
    expect receive("a") == "CLEARED po-2 2 0/1 downgraded timeout\nLATE\n"
  })
}

test "a clerk hears of its clearing at once, though 15,000 addenda are behind it" {
  set_time_limit(120s)
  with_server(() => {
    set_disk_fault(:slow(1ms))
    behind = List.filled_by(15_000, i => "ADD n{i} 1 5\n").join("")
    is_fed = each(true, false)
    if is_fed {
      expect send("clerk", "SUBMIT x 100 1 600000\n{behind}") == ""
      expect send("feed", "ADD x 1 5\n", 50ms) == "APPLIED\n"
    }

    first = if is_fed {
      write_bytes("clerk", "", 300ms)
    } else {
      write_bytes("clerk", "SUBMIT x 100 1 500\n{behind}", 900ms)
    }

    outcome = if is_fed { "105 1/1 full" } else { "100 0/1 downgraded timeout" }
    expect first.bytes() == "CLEARED x {outcome}\n"

    held = "HELD\n".repeat(15_000)
    expect write_bytes_until("clerk", "", 2m, reply => reply.bytes().size >= held.size).bytes()
      == held
  })
}

// Each way for a SUBMIT to be answered, and what another connection sends to bring that about.
table Outcome | submission: Str         | trigger: Str     | reply: Str {
  added       | "SUBMIT x 1 1 60000"    | "ADD x 1 5\n"    | "CLEARED x 6 1/1 full"
  moved       | "SUBMIT x 1 1 60000"    | "MOVE early x\n" | "CLEARED x 6 1/1 full"
  timed_out   | "SUBMIT x 1 1 100"      | ""               | "CLEARED x 1 0/1 downgraded timeout"
  no_wait     | "SUBMIT x 1 1 0"        | ""               | "CLEARED x 1 0/1 downgraded timeout"
  no_addenda  | "SUBMIT x 1 0 60000"    | ""               | "CLEARED x 1 0/0 full"
  all_held    | "SUBMIT early 1 1 1000" | ""               | "CLEARED early 6 1/1 full"
  used_name   | "SUBMIT used 1 1 1000"  | ""               | "ERR exists"
  busy_name   | "SUBMIT busy 1 1 1000"  | ""               | "ERR busy"
  malformed   | "SUBMIT x one 1 1000"   | ""               | "ERR bad_amount"
}

test "however a submission ends, its reply doesn't wait for the requests behind it" {
  outcome = each(Outcome.all)
  behind = each("ADD n 1 5\n", "ADD used 1 5\n", "ADD n 1 5\nMOVE n m\nDISCARD m\nLIST HELD\n")
  with_server(() => {
    expect send("other", "ADD early 1 5\nSUBMIT used 1 0 0\nSUBMIT busy 1 1 60000\n")
      == "HELD\nCLEARED used 1 0/0 full\n"

    // The requests behind it take at least two seconds.
    set_disk_fault(:slow(20ms))
    requests = "{outcome.submission}\n{behind.repeat(100)}"
    (heard, _) = tasks.all(
      () => send("clerk", requests, 500ms),
      () => {
        wait(100ms)
        _ = send("feed", outcome.trigger)
      },
    )

    expect heard.starts_with("{outcome.reply}\n")
  })
}
