// What a shutdown or a crash does to the clerks who are waiting.
import server/scenarios { checkpoint, send_sigterm, set_disk_fault, start }
import ./model { Small }
import ./scenes { receive, restart, send, with_server }

with scenarios

test "a shutdown tells a waiting submitter how its item cleared" {
  with_server(() => {
    expect send("clerk", "SUBMIT po-1 1000 2 60000\n") == ""
    expect send("feed", "ADD po-1 1 250\n") == "APPLIED\n"
    since = checkpoint()
    send_sigterm()
    expect since.exit_codes() == [0]
    expect checkpoint().at - since.at < 2000
    expect receive("clerk") == "CLEARED po-1 1250 1/2 downgraded interrupted\n"
  })
}

test "a shutdown refuses the submissions that were queued, so they can be sent again" {
  with_server(() => {
    expect send("clerk", "SUBMIT po-1 1000 1 60000\nSUBMIT po-2 500 1 60000\nSUBMIT po-3 7 0 0\n")
      == ""
    send_sigterm()
    expect receive("clerk").lines() == [
      "CLEARED po-1 1000 0/1 downgraded interrupted",
      "ERR unavailable",
      "CLEARED po-3 7 0/0 full",
    ]

    start([])
    expect send("again", "SUBMIT po-2 500 1 60000\n") == ""
    expect send("feed", "ADD po-2 1 5\n") == "APPLIED\n"
    expect receive("again") == "CLEARED po-2 505 1/1 full\n"
  })
}

type Expectations = List<Small> where it.size <= 5

test "a stop only downgrades an item whose wait had begun" (counts: Expectations, is_busy: Bool) {
  with_server(() => {
    ids = List.filled_by(counts.size, i => "po-{i}")
    var requests = ""
    for i, count in counts { requests.add("SUBMIT {ids[i]} 1000 {count} 60000\n") }

    // The batch may be held up by a slow request, and not by a wait, when the stop comes.
    if is_busy {
      set_disk_fault(:slow(2s))
      requests = "SUBMIT slow 1 0 0\n{requests}"
    }

    _ = send("clerk", requests)
    waiting = if is_busy { none } else { counts.find_where(count => count > 0) }
    set_disk_fault(:ok)
    restart(each(:kill, :sigterm))

    downgraded =
      send("operator", "LIST CLEARED\n").lines().filter(line => line.contains("downgraded"))
    expect downgraded
      == if waiting is some(i) {
        ["CLEARED {ids[i]} 1000 0/{counts[i]} downgraded interrupted"]
      } else {
        []
      }
  })
}

test "a crash clears a waiting item with the addenda that it had" {
  with_server(() => {
    expect send("clerk", "SUBMIT po-1 1000 2 60000\n") == ""
    expect send("feed", "ADD po-1 1 250\n") == "APPLIED\n"
    restart(each(:kill, :power_loss))
    expect send("after", "STATUS po-1\nADD po-1 2 40\n")
      == "CLEARED po-1 1250 1/2 downgraded interrupted\nLATE\n"
  })
}
