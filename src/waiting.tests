// How a wait begins and ends, on the whole server.
import tasks
import server/scenarios { close, move_clock, wait }
import ./scenes { receive, send, with_server }

with scenarios

test "README.md's first example runs as shown" {
  with_server(() => {
    expect send("clerk", "SUBMIT po-1 1000 2 600000\n") == ""
    expect send("feed", "ADD po-1 1 250\n") == "APPLIED\n"
    expect send("feed", "STATUS po-1\n") == "WAITING po-1 1250 1/2\n"
    expect receive("clerk") == ""
    expect send("feed", "ADD po-1 2 -75\n") == "APPLIED\n"
    expect receive("clerk") == "CLEARED po-1 1175 2/2 full\n"
  })
}

test "an item that expects no addenda clears at once" {
  with_server(() => {
    expect send("clerk", "SUBMIT po-1 1250 0 60000\n") == "CLEARED po-1 1250 0/0 full\n"
  })
}

test "an item clears downgraded when its wait runs out, and no sooner" {
  with_server(() => {
    expect send("clerk", "SUBMIT po-1 1250 2 10500\n") == ""
    wait(8s)
    expect receive("clerk") == ""
    expect receive("clerk") == "CLEARED po-1 1250 0/2 downgraded timeout\n"
    expect send("clerk", "SUBMIT po-2 5 1 0\n") == "CLEARED po-2 5 0/1 downgraded timeout\n"
  })
}

test "a wait lasts as long as was asked, to within 50 ms, however long that is" {
  with_server(() => {
    time = each(2s, 10m, 24h)
    expect send("clerk", "SUBMIT po-1 1000 1 {time.ms()}\n") == ""  // This takes a second.
    wait(time - 1100ms)
    expect receive("clerk", 50ms) == ""
    expect receive("clerk", 100ms) == "CLEARED po-1 1000 0/1 downgraded timeout\n"
  })
}

test "names that differ in case are different items" {
  with_server(() => {
    expect send("clerk", "SUBMIT po-a 1 0 0\nSUBMIT PO-A 2 0 0\nSTATUS Po-a\nADD PO-a 1 1\n")
      == "CLEARED po-a 1 0/0 full\nCLEARED PO-A 2 0/0 full\nERR unknown_item\nHELD\n"
  })
}

test "the last addendum wakes its own submitter, however long it has waited" {
  with_server(() => {
    expect send("a", "SUBMIT po-1 1000 2 86400000\n") == ""
    expect send("b", "SUBMIT po-2 500 1 86400000\n") == ""
    wait(23h)
    expect send("feed", "ADD po-1 2 -75\nADD po-1 1 250\n") == "APPLIED\nAPPLIED\n"
    expect receive("a", 10ms) == "CLEARED po-1 1175 2/2 full\n"
    expect receive("b") == ""
  })
}

test "a hang-up clears the item, so its last addendum is late" {
  with_server(() => {
    expect send("clerk", "SUBMIT po-1 1000 1 60000\n") == ""
    close("clerk")
    wait(10ms)
    expect send("feed", "ADD po-1 1 250\n") == "LATE\n"
  })
}

test "a second submitter is turned away, and doesn't end the first one's wait" {
  with_server(() => {
    expect send("a", "SUBMIT po-1 1000 1 60000\n") == ""
    expect send("b", "SUBMIT po-1 7 1 0\n") == "ERR busy\n"
    close("b")
    expect send("feed", "ADD po-1 1 250\n") == "APPLIED\n"
    expect receive("a") == "CLEARED po-1 1250 1/1 full\n"
  })
}

test "of clerks that submit the same item at once, just one waits for it" {
  with_server(() => {
    replies = simulate(
      only: [],
      () => tasks.map_index(3, i => send("clerk-{i}", "SUBMIT po-1 {i} 1 60000\n")),
    )
    expect replies.sorted() == ["", "ERR busy\n", "ERR busy\n"]
    winner = replies.find("") else panic("one clerk has had no reply")
    expect send("feed", "ADD po-1 1 250\n") == "APPLIED\n"
    expect receive("clerk-{winner}") == "CLEARED po-1 {250 + winner} 1/1 full\n"
  })
}

test "a change of the date doesn't end a wait" {
  with_server(() => {
    expect send("clerk", "SUBMIT po-1 1000 1 60000\n") == ""
    move_clock(2h)
    expect send("feed", "ADD po-1 1 250\n") == "APPLIED\n"
  })
}

test "setting the date back doesn't lengthen a wait" {
  with_server(() => {
    expect send("clerk", "SUBMIT po-1 1000 1 60000\n") == ""
    move_clock(-2h)
    wait(1m)
    expect send("feed", "ADD po-1 1 250\n") == "LATE\n"
  })
}
