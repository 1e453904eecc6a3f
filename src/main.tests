// These tests run the real main on a simulated network, disk and clock, so a wait takes no time and
// a race can be repeated.
import tasks
import server/scenarios {
  becomes_true, checkpoint, close, kill, move_clock, send_sigterm, set_disk_fault, start, wait,
  write_bytes, write_bytes_until,
}
import ./engine
import ./model { Small }
import ./scenes { list, receive, restart, send, with_server }

with scenarios

test "an item that expects no addenda clears at once" {
  with_server(() => {
    expect send("clerk", "SUBMIT po-1 1250 0 60000\n") == "CLEARED po-1 1250 0/0 full\n"
  })
}

test "an item clears downgraded when its wait runs out, and no sooner" {
  with_server(() => {
    expect send("clerk", "SUBMIT po-1 1250 2 10500\n") == ""
    wait(8s)
    expect receive("clerk") == ""
    expect receive("clerk") == "CLEARED po-1 1250 0/2 downgraded timeout\n"
    expect send("clerk", "SUBMIT po-2 5 1 0\n") == "CLEARED po-2 5 0/1 downgraded timeout\n"
  })
}

test "a wait lasts as long as was asked, to within 50 ms, however long that is" {
  with_server(() => {
    time = each(2s, 10m, 24h)
    expect send("clerk", "SUBMIT po-1 1000 1 {time.ms()}\n") == ""  // This takes a second.
    wait(time - 1100ms)
    expect receive("clerk", 50ms) == ""
    expect receive("clerk", 100ms) == "CLEARED po-1 1000 0/1 downgraded timeout\n"
  })
}

test "names that differ in case are different items" {
  with_server(() => {
    expect send("clerk", "SUBMIT po-a 1 0 0\nSUBMIT PO-A 2 0 0\nSTATUS Po-a\nADD PO-a 1 1\n")
      == "CLEARED po-a 1 0/0 full\nCLEARED PO-A 2 0/0 full\nERR unknown_item\nHELD\n"
  })
}

test "an item can't be submitted twice, even after a restart" {
  with_server(() => {
    expect send("a", "SUBMIT po-1 1 0 0\nSUBMIT po-1 2 0 0\n")
      == "CLEARED po-1 1 0/0 full\nERR exists\n"
    restart(each(:kill, :sigterm))
    expect send("b", "SUBMIT po-1 2 0 0\n") == "ERR exists\n"
  })
}

test "a line that isn't a command closes the connection, but a bad argument doesn't" {
  with_server(() => {
    expect send("a", "SUBMIT po-1 ten 0 0\n") == "ERR bad_amount\n"

    unknown = write_bytes("a", "HELO\nSUBMIT po-1 1 0 0\n", 1s)
    expect unknown.bytes() == "ERR unknown_command\n" and unknown.is_closed()

    long = write_bytes("b", "SUBMIT {"x".repeat(300)}\n", 1s)
    expect long.bytes() == "ERR line_too_long\n" and long.is_closed()
  })
}

test "a command with a byte that isn't UTF-8 gets its own error, and keeps its connection" {
  with_server(() => {
    for (line, reply) in [
      ("ADD café 1 5", "ERR bad_item"),
      ("STATUS café", "ERR bad_item"),
      ("MOVE a café", "ERR bad_item"),
      ("ADD a 1 £5", "ERR bad_amount"),
      ("ADD café", "ERR bad_arguments"),
      ("ADD next 1 5", "HELD"),
      ("é a", "ERR unknown_command"),
    ] {
      latin1 = "{line}\n".char_list().map(char => u8(Int(char)))
      heard = write_bytes("feed", latin1, 1s)
      expect heard.bytes() == "{reply}\n" and heard.is_closed() == (line == "é a")
    }
  })
}

test "words may have any spaces or tabs around them, and a line may end in CR LF" {
  with_server(() => {
    lines = ["  ADD\tpo-1   1 250 ", "SUBMIT po-1 1000 1 0", "status po-1", "ADD po-2 1 5"]
    heard = write_bytes("a", lines.map(line => "{line}\r\n").join(""), 1s)
    expect heard.bytes() == "HELD\nCLEARED po-1 1250 1/1 full\nERR unknown_command\n"
    expect heard.is_closed()
    expect send("operator", "LIST HELD\n") == "END 0\n"
  })
}

test "any number may have leading zeros, but only an amount may have a sign" {
  with_server(() => {
    expect send("feed", "ADD n 01 +007\nADD n 1 7\nADD n 2 -0\nADD n +3 1\n")
      == "HELD\nHELD\nHELD\nERR bad_sequence\n"
    expect list("HELD") == ["HELD n 1 7", "HELD n 2 0", "END 2"]
    expect send("clerk", "SUBMIT n +100 02 00\n") == "CLEARED n 107 2/2 full\n"
  })
}

test "a line with several faults gets the error for its number of words, or its first bad word" {
  with_server(() => {
    for (line, reply) in [
      ("SUBMIT café x x", "ERR bad_arguments"),
      ("SUBMIT café x x x", "ERR bad_item"),
      ("SUBMIT a x x x", "ERR bad_amount"),
      ("SUBMIT a 1 x x", "ERR bad_count"),
      ("ADD a x x", "ERR bad_sequence"),
      ("SUBMIT a 1 0 0", "CLEARED a 1 0/0 full"),
      ("SUBMIT a 1 0 x", "ERR bad_wait"),
      ("ADD a 1 x", "ERR bad_amount"),
      ("LIST LATE", "END 0"),
    ] {
      expect send("a", "{line}\n") == "{reply}\n"
    }
  })
}

test "a line may have 256 bytes, and no more" {
  with_server(() => {
    expect send("a", "STATUS po-1".pad_end(256) + "\n") == "ERR unknown_item\n"
    expect send("a", "STATUS po-1".pad_end(257) + "\n") == "ERR line_too_long\n"
  })
}

fn is_closed(connection: Str) -> Bool { write_bytes(connection, "", 1s).is_closed() }

test "a connection may be silent for an hour, and is then closed" {
  with_server(() => {
    expect send("clerk", "SUBMIT po-1 1000 3 86400000\n") == ""
    expect receive("feed") == ""
    for sequence in 1..=2 {
      wait(59m + 50s)
      expect send("feed", "ADD po-1 {sequence} 5\n") == "APPLIED\n"
    }

    wait(1h + 10s)
    expect is_closed("feed")
  })
}

test "a submitter's wait doesn't count as silence, even with half a line behind it" {
  with_server(() => {
    expect send("clerk", "SUBMIT po-1 1000 1") == ""
    expect send("clerk", " 7200000\nSTAT") == ""
    wait(2h)
    expect receive("clerk") == "CLEARED po-1 1000 0/1 downgraded timeout\n"
    expect send("clerk", "US po-2\n") == "ERR unknown_item\n"
  })
}

test "an addendum whose line is cut short isn't applied" {
  with_server(() => {
    expect send("clerk", "SUBMIT po-1 1000 1 600000\n") == ""
    expect send("feed", "ADD po-1 1 25") == ""
    if each(true, false) {
      close("feed")
    } else {
      wait(25s)
      expect not is_closed("feed")
      wait(5s)
      expect is_closed("feed")
    }

    expect send("again", "ADD po-1 1 2500\n") == "APPLIED\n"
    expect receive("clerk") == "CLEARED po-1 3500 1/1 full\n"
  })
}

test "a timeout keeps the addenda so far, and a later one is late" {
  with_server(() => {
    expect send("clerk", "SUBMIT po-1 1000 2 5000\n") == ""
    expect send("feed", "ADD po-1 1 250\nADD po-1 1 250\n") == "APPLIED\nDUPLICATE\n"
    wait(5s)
    expect receive("clerk") == "CLEARED po-1 1250 1/2 downgraded timeout\n"
    expect send("feed", "ADD po-1 2 40\n") == "LATE\n"
  })
}

test "the last addendum wakes its own submitter, however long it has waited" {
  with_server(() => {
    expect send("a", "SUBMIT po-1 1000 2 86400000\n") == ""
    expect send("b", "SUBMIT po-2 500 1 86400000\n") == ""
    wait(23h)
    expect send("feed", "ADD po-1 2 -75\nADD po-1 1 250\n") == "APPLIED\nAPPLIED\n"
    expect receive("a", 10ms) == "CLEARED po-1 1175 2/2 full\n"
    expect receive("b") == ""
  })
}

test "a hang-up clears the item, so its last addendum is late" {
  with_server(() => {
    expect send("clerk", "SUBMIT po-1 1000 1 60000\n") == ""
    close("clerk")
    wait(10ms)
    expect send("feed", "ADD po-1 1 250\n") == "LATE\n"
  })
}

test "a second submitter is turned away, and doesn't end the first one's wait" {
  with_server(() => {
    expect send("a", "SUBMIT po-1 1000 1 60000\n") == ""
    expect send("b", "SUBMIT po-1 7 1 0\n") == "ERR busy\n"
    close("b")
    expect send("feed", "ADD po-1 1 250\n") == "APPLIED\n"
    expect receive("a") == "CLEARED po-1 1250 1/1 full\n"
  })
}

test "requests behind a submission wait their turn, and replies ahead of it don't" {
  with_server(() => {
    expect send("a", "SUBMIT po-1 1 0 0\nSUBMIT po-2 2 1 1500\nADD po-2 1 5\n")
      == "CLEARED po-1 1 0/0 full\n"
    wait(1s)
    expect receive("a") == "CLEARED po-2 2 0/1 downgraded timeout\nLATE\n"
  })
}

test "a clerk hears of its clearing at once, though 15,000 addenda are behind it" {
  set_time_limit(120s)
  with_server(() => {
    set_disk_fault(:slow(1ms))
    behind = List.filled_by(15_000, i => "ADD n{i} 1 5\n").join("")
    is_fed = each(true, false)
    if is_fed {
      expect send("clerk", "SUBMIT x 100 1 600000\n{behind}") == ""
      expect send("feed", "ADD x 1 5\n", 50ms) == "APPLIED\n"
    }

    first = if is_fed {
      write_bytes("clerk", "", 300ms)
    } else {
      write_bytes("clerk", "SUBMIT x 100 1 500\n{behind}", 900ms)
    }

    outcome = if is_fed { "105 1/1 full" } else { "100 0/1 downgraded timeout" }
    expect first.bytes() == "CLEARED x {outcome}\n"

    held = "HELD\n".repeat(15_000)
    expect write_bytes_until("clerk", "", 2m, reply => reply.bytes().size >= held.size).bytes()
      == held
  })
}

// Each way for a SUBMIT to be answered, and what another connection sends to bring that about.
table Outcome | submission: Str         | trigger: Str     | reply: Str {
  added       | "SUBMIT x 1 1 60000"    | "ADD x 1 5\n"    | "CLEARED x 6 1/1 full"
  moved       | "SUBMIT x 1 1 60000"    | "MOVE early x\n" | "CLEARED x 6 1/1 full"
  timed_out   | "SUBMIT x 1 1 100"      | ""               | "CLEARED x 1 0/1 downgraded timeout"
  no_wait     | "SUBMIT x 1 1 0"        | ""               | "CLEARED x 1 0/1 downgraded timeout"
  no_addenda  | "SUBMIT x 1 0 60000"    | ""               | "CLEARED x 1 0/0 full"
  all_held    | "SUBMIT early 1 1 1000" | ""               | "CLEARED early 6 1/1 full"
  used_name   | "SUBMIT used 1 1 1000"  | ""               | "ERR exists"
  busy_name   | "SUBMIT busy 1 1 1000"  | ""               | "ERR busy"
  malformed   | "SUBMIT x one 1 1000"   | ""               | "ERR bad_amount"
}

test "however a submission ends, its reply doesn't wait for the requests behind it" {
  outcome = each(Outcome.all)
  behind = each("ADD n 1 5\n", "ADD used 1 5\n", "ADD n 1 5\nMOVE n m\nDISCARD m\nLIST HELD\n")
  with_server(() => {
    expect send("other", "ADD early 1 5\nSUBMIT used 1 0 0\nSUBMIT busy 1 1 60000\n")
      == "HELD\nCLEARED used 1 0/0 full\n"

    // The requests behind it take at least two seconds.
    set_disk_fault(:slow(20ms))
    requests = "{outcome.submission}\n{behind.repeat(100)}"
    (heard, _) = tasks.all(
      () => send("clerk", requests, 500ms),
      () => {
        wait(100ms)
        _ = send("feed", outcome.trigger)
      },
    )

    expect heard.starts_with("{outcome.reply}\n")
  })
}

test "a shutdown tells a waiting submitter how its item cleared" {
  with_server(() => {
    expect send("clerk", "SUBMIT po-1 1000 2 60000\n") == ""
    expect send("feed", "ADD po-1 1 250\n") == "APPLIED\n"
    since = checkpoint()
    send_sigterm()
    expect since.exit_codes() == [0]
    expect checkpoint().at - since.at < 2000
    expect receive("clerk") == "CLEARED po-1 1250 1/2 downgraded interrupted\n"
  })
}

test "a shutdown refuses the submissions that were queued, so they can be sent again" {
  with_server(() => {
    expect send("clerk", "SUBMIT po-1 1000 1 60000\nSUBMIT po-2 500 1 60000\nSUBMIT po-3 7 0 0\n")
      == ""
    send_sigterm()
    expect receive("clerk").lines() == [
      "CLEARED po-1 1000 0/1 downgraded interrupted",
      "ERR unavailable",
      "CLEARED po-3 7 0/0 full",
    ]

    start([])
    expect send("again", "SUBMIT po-2 500 1 60000\n") == ""
    expect send("feed", "ADD po-2 1 5\n") == "APPLIED\n"
    expect receive("again") == "CLEARED po-2 505 1/1 full\n"
  })
}

type Expectations = List<Small> where it.size <= 5

test "a stop only downgrades an item whose wait had begun" (counts: Expectations, is_busy: Bool) {
  with_server(() => {
    ids = List.filled_by(counts.size, i => "po-{i}")
    var requests = ""
    for i, count in counts { requests.add("SUBMIT {ids[i]} 1000 {count} 60000\n") }

    // The batch may be held up by a slow request, and not by a wait, when the stop comes.
    if is_busy {
      set_disk_fault(:slow(2s))
      requests = "SUBMIT slow 1 0 0\n{requests}"
    }

    _ = send("clerk", requests)
    waiting = if is_busy { none } else { counts.find_where(count => count > 0) }
    set_disk_fault(:ok)
    restart(each(:kill, :sigterm))

    downgraded =
      send("operator", "LIST CLEARED\n").lines().filter(line => line.contains("downgraded"))
    expect downgraded
      == if waiting is some(i) {
        ["CLEARED {ids[i]} 1000 0/{counts[i]} downgraded interrupted"]
      } else {
        []
      }
  })
}

test "of feeds that post the same addendum at once, just one has it applied" {
  with_server(() => {
    expect send("clerk", "SUBMIT po-1 1000 2 60000\n") == ""
    replies =
      simulate(only: [], () => tasks.map_index(3, i => send("feed-{i}", "ADD po-1 1 250\n")))
    expect replies.sorted() == ["APPLIED\n", "DUPLICATE\n", "DUPLICATE\n"]
    expect send("feed-0", "ADD po-1 2 1\n") == "APPLIED\n"
    expect receive("clerk") == "CLEARED po-1 1251 2/2 full\n"
  })
}

test "of clerks that submit the same item at once, just one waits for it" {
  with_server(() => {
    replies = simulate(
      only: [],
      () => tasks.map_index(3, i => send("clerk-{i}", "SUBMIT po-1 {i} 1 60000\n")),
    )
    expect replies.sorted() == ["", "ERR busy\n", "ERR busy\n"]
    winner = replies.find("") else panic("one clerk has had no reply")
    expect send("feed", "ADD po-1 1 250\n") == "APPLIED\n"
    expect receive("clerk-{winner}") == "CLEARED po-1 {250 + winner} 1/1 full\n"
  })
}

test "operators see items in the order they cleared, and late arrivals, after a restart too" {
  with_server(() => {
    expect send("a", "SUBMIT po-1 1000 2 60000\n") == ""
    expect send("b", "SUBMIT po-2 500 1 60000\n") == ""
    expect send("feed", "ADD po-1 1 250\nADD po-2 1 -20\n") == "APPLIED\nAPPLIED\n"
    expect send("operator", "STATUS po-1\nSTATUS po-3\nLIST CLEARED\n")
      == "WAITING po-1 1250 1/2\nERR unknown_item\nCLEARED po-2 480 1/1 full\nEND 1\n"
    close("a")
    wait(10ms)
    expect send("feed", "ADD po-1 2 40\nADD po-1 1 250\nADD po-2 1 -21\nADD po-2 9 1\n")
      == "LATE\n".repeat(4)

    restart(each(:kill, :sigterm))
    expect send("operator", "LIST CLEARED\n")
      == "CLEARED po-2 480 1/1 full\nCLEARED po-1 1250 1/2 downgraded hangup\nEND 2\n"
    expect list("LATE") == [
      "LATE po-1 2 40 unapplied",
      "LATE po-1 1 250 repeat",
      "LATE po-2 1 -21 unapplied",
      "LATE po-2 9 1 unapplied",
      "END 4",
    ]
  })
}

test "a late arrival is listed with its time" {
  with_server(() => {
    _ = send("a", "SUBMIT po-1 1 0 0\n")
    wait(2h)
    _ = send("feed", "ADD po-1 1 5\n")
    expect send("feed", "LIST LATE\n").starts_with("LATE po-1 1 5 unapplied 2027-03-01T11:00:")
  })
}

test "a list of several pages comes whole, from wherever it's asked to start" {
  with_server(() => {
    count = 2 * engine.page_size
    lines = List.filled_by(count, i => "CLEARED po-{i} {i} 0/0 full\n")
    requests = List.filled_by(count, i => "SUBMIT po-{i} {i} 0 0\n").join("")
    _ = write_bytes_until("a", requests, 1m, reply => reply.contains(lines[count - 1]))

    for skip in [0, 1, count] {
      expect send("b", "LIST CLEARED {skip}\n") == lines[skip..].join("") + "END {count - skip}\n"
    }

    expect send("b", "LIST CLEARED {count + 1}\n") == "END 0\n"
  })
}

test "a late list of several pages comes whole too" {
  with_server(() => {
    count = 2 * engine.page_size + 1
    _ = send("a", "SUBMIT po-1 1 0 0\n")
    requests = List.filled_by(count, i => "ADD po-1 {i} 5\n").join("")
    _ = write_bytes_until("a", requests, 1m, reply => reply.bytes() == "LATE\n".repeat(count))

    lines = List.filled_by(count, i => "LATE po-1 {i} 5 unapplied")
    for skip in [0, 1, count] {
      expect list("LATE {skip}") == lines[skip..] + ["END {count - skip}"]
    }
  })
}

test "a crash clears a waiting item with the addenda that it had" {
  with_server(() => {
    expect send("clerk", "SUBMIT po-1 1000 2 60000\n") == ""
    expect send("feed", "ADD po-1 1 250\n") == "APPLIED\n"
    restart(each(:kill, :power_loss))
    expect send("after", "STATUS po-1\nADD po-1 2 40\n")
      == "CLEARED po-1 1250 1/2 downgraded interrupted\nLATE\n"
  })
}

test "a wait that ends while the disk is full still can't be upgraded" {
  with_server(() => {
    expect send("clerk", "SUBMIT po-1 1000 1 3000\n") == ""
    set_disk_fault(:full)
    ending = each("hangup", "timeout")
    if ending == "hangup" { close("clerk") }
    wait(30s)
    if ending == "timeout" { expect receive("clerk") == "ERR unsure\n" }
    expect send("feed", "ADD po-1 1 250\n") == "ERR unavailable\n"

    // It clears by itself, or as soon as an addendum gets through, whichever is first.
    set_disk_fault(:ok)
    if each(true, false) {
      expect becomes_true(1m, () => send("feed", "ADD po-1 1 250\n") != "ERR unavailable\n")
    } else {
      wait(1m)
    }

    expect send("feed", "STATUS po-1\n") == "CLEARED po-1 1000 0/1 downgraded {ending}\n"
  })
}

test "a deadline counts even while the submission is still being saved" {
  with_server(() => {
    set_disk_fault(:slow(3s))
    expect send("clerk", "SUBMIT po-1 1000 1 500\n") == ""
    expect send("feed", "ADD po-1 1 250\n", 20s) == "LATE\n"
    expect receive("clerk", 20s) == "CLEARED po-1 1000 0/1 downgraded timeout\n"
  })
}

test "a hang-up counts even while the submission is still being saved" {
  with_server(() => {
    set_disk_fault(:slow(3s))
    expect send("clerk", "SUBMIT po-1 1000 1 60000\n") == ""
    close("clerk")
    wait(10ms)
    expect send("feed", "ADD po-1 1 250\n", 20s) == "LATE\n"
    expect send("feed", "STATUS po-1\n", 20s) == "CLEARED po-1 1000 0/1 downgraded hangup\n"
  })
}

test "a last addendum that's in time earns the full grade, though the wait ends as it's saved" {
  with_server(() => {
    expect send("clerk", "SUBMIT po-1 1000 1 3000\n") == ""
    set_disk_fault(:slow(3s))
    expect send("feed", "ADD po-1 1 250\n") == ""
    hangs_up = each(true, false)
    if hangs_up { close("clerk") }

    expect receive("feed", 20s) == "APPLIED\n"
    cleared = "CLEARED po-1 1250 1/1 full\n"
    if not hangs_up { expect receive("clerk", 20s) == cleared }
    expect send("feed", "STATUS po-1\n", 20s) == cleared
  })
}

test "a wait that a crash ended can't be upgraded, though the disk is full at the restart" {
  with_server(() => {
    expect send("clerk", "SUBMIT po-1 1000 1 86400000\n") == ""
    kill()
    set_disk_fault(:full)
    start([])
    wait(1m)
    expect send("feed", "STATUS po-1\nADD po-1 1 250\nSUBMIT po-1 1000 1 60000\n")
      == "WAITING po-1 1000 0/1\nERR unavailable\nERR busy\n"

    set_disk_fault(:ok)
    expect becomes_true(1m, () => send("feed", "ADD po-1 1 250\n") != "ERR unavailable\n")
    expect send("feed", "STATUS po-1\n") == "CLEARED po-1 1000 0/1 downgraded interrupted\n"
  })
}

test "a submitter hears of the full grade, though the feed was unsure of the last addendum" {
  with_server(() => {
    expect send("clerk", "SUBMIT po-1 1000 1 600000\n") == ""
    set_disk_fault(:error)
    expect send("feed", "ADD po-1 1 250\n", 1m) == "ERR unsure\n"
    set_disk_fault(:ok)
    wait(1m)

    if each(true, false) { expect send("feed", "ADD po-1 1 250\n") == "LATE\n" } else { wait(9m) }
    expect receive("clerk") == "CLEARED po-1 1250 1/1 full\n"
  })
}

// The addendum is saved all the same, once the disk has recovered.
fn post_unsure(request: Str) {
  set_disk_fault(:error)
  expect send("feed", request, 1m) == "ERR unsure\n"
  set_disk_fault(:ok)
}

test "a submitter hears promptly of an unsure last addendum, though nobody sends anything" {
  with_server(() => {
    expect send("clerk", "SUBMIT po-1 1000 1 86400000\n") == ""
    post_unsure("ADD po-1 1 250\n")
    expect receive("clerk", 5s) == "CLEARED po-1 1250 1/1 full\n"
    expect list("LATE") == ["END 0"]
  })
}

test "a wait goes on after an unsure addendum that wasn't the last" {
  with_server(() => {
    expect send("clerk", "SUBMIT po-1 1000 2 86400000\n") == ""
    post_unsure("ADD po-1 1 250\n")
    wait(1m)
    expect receive("clerk") == ""
    expect send("operator", "STATUS po-1\n") == "WAITING po-1 1250 1/2\n"
    expect send("feed", "ADD po-1 2 -75\n") == "APPLIED\n"
    expect receive("clerk") == "CLEARED po-1 1175 2/2 full\n"
    wait(1m)
    expect receive("clerk") == ""
  })
}

test "a submission that was unsure but saved clears, and can't be upgraded" {
  with_server(() => {
    set_disk_fault(:error)
    expect send("clerk", "SUBMIT po-1 1000 1 600000\n", 1m) == "ERR unsure\n"
    set_disk_fault(:ok)
    wait(1m)
    expect send("clerk", "STATUS po-1\nADD po-1 1 250\nSUBMIT po-1 1000 1 0\n")
      == "CLEARED po-1 1000 0/1 downgraded interrupted\nLATE\nERR exists\n"
  })
}

test "a submission that the disk refused can be sent again" {
  with_server(() => {
    set_disk_fault(:full)
    expect send("clerk", "SUBMIT po-1 1000 0 0\n", 1m) == "ERR unavailable\n"
    set_disk_fault(:ok)
    wait(1m)
    expect send("clerk", "SUBMIT po-1 1000 0 0\n") == "CLEARED po-1 1000 0/0 full\n"
  })
}

test "a change of the date doesn't end a wait" {
  with_server(() => {
    expect send("clerk", "SUBMIT po-1 1000 1 60000\n") == ""
    move_clock(2h)
    expect send("feed", "ADD po-1 1 250\n") == "APPLIED\n"
  })
}

test "setting the date back doesn't lengthen a wait" {
  with_server(() => {
    expect send("clerk", "SUBMIT po-1 1000 1 60000\n") == ""
    move_clock(-2h)
    wait(1m)
    expect send("feed", "ADD po-1 1 250\n") == "LATE\n"
  })
}

test "whatever fails, what the clients were told is still true after a power cut" {
  with_server(() => {
    expect send("clerk", "SUBMIT po-1 1000 2 60000\n") == ""
    (first, second, extra, told) = simulate(
      () => (
        send("feed-1", "ADD po-1 1 10\n"),
        send("feed-2", "ADD po-1 2 200\n"),
        send("feed-3", "ADD po-1 3 3000\n"),
        receive("clerk"),
      )
    )

    wait(2m)
    _ = send("other", "SUBMIT po-2 1 0 0\n")  // This write builds on whatever a failed sync left.
    restart(:power_loss)

    status = send("operator", "STATUS po-1\n")
    outcome = status.trim().cut_text(" downgraded ").0.trim_prefix("CLEARED po-1 ")
    expect ["1000 0/2", "1010 1/2", "1200 1/2", "1210 2/2 full"].has(outcome)
    expect send("operator", "LIST CLEARED\n").count(status) == 1
    if told.starts_with("CLEARED") { expect status == told }

    late = list("LATE")
    for (reply, sequence, cents, alone) in [
      (first, 1, 10, "1010 1/2"),
      (second, 2, 200, "1200 1/2"),
    ] {
      is_in_total = outcome == alone or outcome == "1210 2/2 full"
      if reply == "APPLIED\n" { expect is_in_total }
      if reply == "ERR unavailable\n" { expect not is_in_total }
      if reply == "LATE\n" {
        expect not is_in_total and late.has("LATE po-1 {sequence} {cents} unapplied")
      }
    }

    if extra == "LATE\n" { expect late.has("LATE po-1 3 3000 unapplied") }
  })
}
