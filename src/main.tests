// One test of each kind, to copy for a new command. AGENTS.md says where each subject's tests go,
// and scenes.tests has the helpers.
import tasks
import server/scenarios { set_disk_fault, wait }
import ./scenes { list, receive, restart, send, with_server }

with scenarios

// Copy this for what a command does. Each name is a connection, and "" means no reply for a second.
test "a timeout keeps the addenda so far, and a later one is late" {
  with_server(() => {
    expect send("clerk", "SUBMIT po-1 1000 2 5000\n") == ""
    expect send("feed", "ADD po-1 1 250\nADD po-1 1 250\n") == "APPLIED\nDUPLICATE\n"
    wait(5s)
    expect receive("clerk") == "CLEARED po-1 1250 1/2 downgraded timeout\n"
    expect send("feed", "ADD po-1 2 40\n") == "LATE\n"
  })
}

// Copy this for what it saves. The test runs once for each choice in `each`.
test "an item can't be submitted twice, even after a restart" {
  with_server(() => {
    expect send("a", "SUBMIT po-1 1 0 0\nSUBMIT po-1 2 0 0\n")
      == "CLEARED po-1 1 0/0 full\nERR exists\n"
    restart(each(:kill, :sigterm))
    expect send("b", "SUBMIT po-1 2 0 0\n") == "ERR exists\n"
  })
}

// Copy this for a race. With no faults, `simulate` tries the requests in many orders.
test "of feeds that post the same addendum at once, just one has it applied" {
  with_server(() => {
    expect send("clerk", "SUBMIT po-1 1000 2 60000\n") == ""
    replies =
      simulate(only: [], () => tasks.map_index(3, i => send("feed-{i}", "ADD po-1 1 250\n")))
    expect replies.sorted() == ["APPLIED\n", "DUPLICATE\n", "DUPLICATE\n"]
    expect send("feed-0", "ADD po-1 2 1\n") == "APPLIED\n"
    expect receive("clerk") == "CLEARED po-1 1251 2/2 full\n"
  })
}

// Copy this for a disk that refuses it.
test "a submission that the disk refused can be sent again" {
  with_server(() => {
    set_disk_fault(:full)
    expect send("clerk", "SUBMIT po-1 1000 0 0\n", 1m) == "ERR unavailable\n"
    set_disk_fault(:ok)
    wait(1m)
    expect send("clerk", "SUBMIT po-1 1000 0 0\n") == "CLEARED po-1 1000 0/0 full\n"
  })
}

// Copy this for a rule that has to hold through any fault of the disk, the network or the power.
test "whatever fails, what the clients were told is still true after a power cut" {
  with_server(() => {
    expect send("clerk", "SUBMIT po-1 1000 2 60000\n") == ""
    (first, second, extra, told) = simulate(
      () => (
        send("feed-1", "ADD po-1 1 10\n"),
        send("feed-2", "ADD po-1 2 200\n"),
        send("feed-3", "ADD po-1 3 3000\n"),
        receive("clerk"),
      )
    )

    wait(2m)
    _ = send("other", "SUBMIT po-2 1 0 0\n")  // This write builds on whatever a failed sync left.
    restart(:power_loss)

    status = send("operator", "STATUS po-1\n")
    outcome = status.trim().cut_text(" downgraded ").0.trim_prefix("CLEARED po-1 ")
    expect ["1000 0/2", "1010 1/2", "1200 1/2", "1210 2/2 full"].has(outcome)
    expect send("operator", "LIST CLEARED\n").count(status) == 1
    if told.starts_with("CLEARED") { expect status == told }

    late = list("LATE")
    for (reply, sequence, cents, alone) in [
      (first, 1, 10, "1010 1/2"),
      (second, 2, 200, "1200 1/2"),
    ] {
      is_in_total = outcome == alone or outcome == "1210 2/2 full"
      if reply == "APPLIED\n" { expect is_in_total }
      if reply == "ERR unavailable\n" { expect not is_in_total }
      if reply == "LATE\n" {
        expect not is_in_total and late.has("LATE po-1 {sequence} {cents} unapplied")
      }
    }

    if extra == "LATE\n" { expect late.has("LATE po-1 3 3000 unapplied") }
  })
}
