// Draws outages of the disk, and checks that clerks keep up with what operators are told.
import tasks
import server/scenarios { DiskFault, becomes_true, close, set_disk_fault, wait }
import ./scenes { receive, send, with_server }

with scenarios

table Fault   | disk: DiskFault {
  failing     | :error
  fails_later | :error_after(1)
  full        | :full
  slow        | :slow(3s)
}

table Length | time: Duration {
  brief      | 200ms
  seconds    | 7s
  minutes    | 3m
}

// Each item is sent just its first addendum, which is its last if it expects one.
type Expected = Int where 1 <= it <= 2
type Items = List<Expected> where 1 <= it.size <= 3

const wait_time = 10m
const brief = 100ms  // shorter than any outage

// Returns what STATUS says, as soon as it says anything about the item.
fn first_status(i: Size) -> Text {
  var status = ""
  expect becomes_true(1m, () => {
    status = send("operator-{i}", "STATUS po-{i}\n", 1m)
    not status.starts_with("ERR ")
  })

  status
}

test "a clerk is told once, within five seconds of STATUS, and otherwise waits to its deadline" (
  items: Items,
  fault: Fault,
  length: Length,
  do_feeds_leave: Bool,
) {
  with_server(() => {
    for i, expected in items {
      expect send("clerk-{i}", "SUBMIT po-{i} 1000 {expected} {wait_time.ms()}\n", brief) == ""
    }

    set_disk_fault(fault.disk, optional: true)
    for i in 0..items.size {
      _ = send("feed-{i}", "ADD po-{i} 1 250\n", brief)
      if do_feeds_leave { close("feed-{i}") }
    }

    wait(length.time)
    set_disk_fault(:ok)

    statuses = tasks.map_index(items.size, i => {
      status = first_status(i)
      expect receive("clerk-{i}", 5s) == if status.starts_with("CLEARED ") { status } else { "" }
      status
    })

    wait(wait_time)
    for i, status in statuses {
      rest =
        status.trim().strip_prefix("WAITING ").map(facts => "CLEARED {facts} downgraded timeout\n")
      expect receive("clerk-{i}", brief) == (rest else "")
    }

    expect send("auditor", "LIST LATE\n", brief) == "END 0\n"
  })
}
