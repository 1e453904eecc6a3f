// Waits on a disk that is full, slow or failing. outages.tests draws such faults at random.
import server/scenarios { becomes_true, close, kill, set_disk_fault, start, wait }
import ./scenes { list, receive, send, with_server }

with scenarios

test "a wait that ends while the disk is full still can't be upgraded" {
  with_server(() => {
    expect send("clerk", "SUBMIT po-1 1000 1 3000\n") == ""
    set_disk_fault(:full)
    ending = each("hangup", "timeout")
    if ending == "hangup" { close("clerk") }
    wait(30s)
    if ending == "timeout" { expect receive("clerk") == "ERR unsure\n" }
    expect send("feed", "ADD po-1 1 250\n") == "ERR unavailable\n"

    // It clears by itself, or as soon as an addendum gets through, whichever is first.
    set_disk_fault(:ok)
    if each(true, false) {
      expect becomes_true(1m, () => send("feed", "ADD po-1 1 250\n") != "ERR unavailable\n")
    } else {
      wait(1m)
    }

    expect send("feed", "STATUS po-1\n") == "CLEARED po-1 1000 0/1 downgraded {ending}\n"
  })
}

test "a deadline counts even while the submission is still being saved" {
  with_server(() => {
    set_disk_fault(:slow(3s))
    expect send("clerk", "SUBMIT po-1 1000 1 500\n") == ""
    expect send("feed", "ADD po-1 1 250\n", 20s) == "LATE\n"
    expect receive("clerk", 20s) == "CLEARED po-1 1000 0/1 downgraded timeout\n"
  })
}

test "a hang-up counts even while the submission is still being saved" {
  with_server(() => {
    set_disk_fault(:slow(3s))
    expect send("clerk", "SUBMIT po-1 1000 1 60000\n") == ""
    close("clerk")
    wait(10ms)
    expect send("feed", "ADD po-1 1 250\n", 20s) == "LATE\n"
    expect send("feed", "STATUS po-1\n", 20s) == "CLEARED po-1 1000 0/1 downgraded hangup\n"
  })
}

test "a last addendum that's in time earns the full grade, though the wait ends as it's saved" {
  with_server(() => {
    expect send("clerk", "SUBMIT po-1 1000 1 3000\n") == ""
    set_disk_fault(:slow(3s))
    expect send("feed", "ADD po-1 1 250\n") == ""
    hangs_up = each(true, false)
    if hangs_up { close("clerk") }

    expect receive("feed", 20s) == "APPLIED\n"
    cleared = "CLEARED po-1 1250 1/1 full\n"
    if not hangs_up { expect receive("clerk", 20s) == cleared }
    expect send("feed", "STATUS po-1\n", 20s) == cleared
  })
}

test "a wait that a crash ended can't be upgraded, though the disk is full at the restart" {
  with_server(() => {
    expect send("clerk", "SUBMIT po-1 1000 1 86400000\n") == ""
    kill()
    set_disk_fault(:full)
    start([])
    wait(1m)
    expect send("feed", "STATUS po-1\nADD po-1 1 250\nSUBMIT po-1 1000 1 60000\n")
      == "WAITING po-1 1000 0/1\nERR unavailable\nERR busy\n"

    set_disk_fault(:ok)
    expect becomes_true(1m, () => send("feed", "ADD po-1 1 250\n") != "ERR unavailable\n")
    expect send("feed", "STATUS po-1\n") == "CLEARED po-1 1000 0/1 downgraded interrupted\n"
  })
}

test "a submitter hears of the full grade, though the feed was unsure of the last addendum" {
  with_server(() => {
    expect send("clerk", "SUBMIT po-1 1000 1 600000\n") == ""
    set_disk_fault(:error)
    expect send("feed", "ADD po-1 1 250\n", 1m) == "ERR unsure\n"
    set_disk_fault(:ok)
    wait(1m)

    if each(true, false) { expect send("feed", "ADD po-1 1 250\n") == "LATE\n" } else { wait(9m) }
    expect receive("clerk") == "CLEARED po-1 1250 1/1 full\n"
  })
}

// The addendum is saved all the same, once the disk has recovered.
fn post_unsure(request: Str) {
  set_disk_fault(:error)
  expect send("feed", request, 1m) == "ERR unsure\n"
  set_disk_fault(:ok)
}

test "a submitter hears promptly of an unsure last addendum, though nobody sends anything" {
  with_server(() => {
    expect send("clerk", "SUBMIT po-1 1000 1 86400000\n") == ""
    post_unsure("ADD po-1 1 250\n")
    expect receive("clerk", 5s) == "CLEARED po-1 1250 1/1 full\n"
    expect list("LATE") == ["END 0"]
  })
}

test "a wait goes on after an unsure addendum that wasn't the last" {
  with_server(() => {
    expect send("clerk", "SUBMIT po-1 1000 2 86400000\n") == ""
    post_unsure("ADD po-1 1 250\n")
    wait(1m)
    expect receive("clerk") == ""
    expect send("operator", "STATUS po-1\n") == "WAITING po-1 1250 1/2\n"
    expect send("feed", "ADD po-1 2 -75\n") == "APPLIED\n"
    expect receive("clerk") == "CLEARED po-1 1175 2/2 full\n"
    wait(1m)
    expect receive("clerk") == ""
  })
}

test "a submission that was unsure but saved clears, and can't be upgraded" {
  with_server(() => {
    set_disk_fault(:error)
    expect send("clerk", "SUBMIT po-1 1000 1 600000\n", 1m) == "ERR unsure\n"
    set_disk_fault(:ok)
    wait(1m)
    expect send("clerk", "STATUS po-1\nADD po-1 1 250\nSUBMIT po-1 1000 1 0\n")
      == "CLEARED po-1 1000 0/1 downgraded interrupted\nLATE\nERR exists\n"
  })
}
