// Has an operator move held addenda from a mistyped name, on the whole server.
import tasks
import server/scenarios { close, set_disk_fault, wait }
import ./scenes { Stop, expect_held, list, receive, restart, send, with_server }

with scenarios

fn operate(request: Str) -> Text { send("operator", "{request}\n") }

test "addenda that are moved to a name with no item keep their times and places" {
  with_server(() => {
    expect_held(["p0-1 2 -75", "other 1 9", "po-1 3 5", "p0-1 1 250"])
    before = operate("LIST HELD")
    wait(10m)
    expect operate("MOVE p0-1 po-1") == "MOVED 2\n"
    expect list("HELD")
      == ["HELD po-1 2 -75", "HELD other 1 9", "HELD po-1 3 5", "HELD po-1 1 250", "END 4"]
    expect operate("LIST HELD") == before.replace("p0-1", "po-1")
    expect send("clerk", "SUBMIT po-1 1000 3 0\n") == "CLEARED po-1 1180 3/3 full\n"
    expect list("LATE") == ["END 0"]
  })
}

test "a waiting item gets moved addenda at once, and its clerk hears when the last has come" {
  with_server(() => {
    expect_held(["other 1 9"])
    expect send("clerk", "SUBMIT po-2 500 3 600000\n") == ""
    expect send("feed", "ADD po-2 1 100\n") == "APPLIED\n"
    expect_held(["p0-2 2 20"])
    expect operate("MOVE p0-2 po-2\nSTATUS po-2") == "MOVED 1\nWAITING po-2 620 2/3\n"
    expect_held(["p0-2 3 3"])
    expect send("operator", "MOVE p0-2 po-2\n", 20ms) == "MOVED 1\n"
    expect receive("clerk", 10ms) == "CLEARED po-2 623 3/3 full\n"
    expect list("HELD") == ["HELD other 1 9", "END 1"]
  })
}

test "if an item can't take one of them, none is moved" {
  with_server(() => {
    expect_held(["other 1 9"])
    expect send("clerk", "SUBMIT po-3 300 2 600000\n") == ""
    expect_held(["p0-3 1 10", "p0-3 7 70"])
    expect operate("MOVE p0-3 po-3\nSTATUS po-3") == "ERR bad_sequence\nWAITING po-3 300 0/2\n"
    expect list("HELD 1") == ["HELD p0-3 1 10", "HELD p0-3 7 70", "END 2"]
  })
}

test "a refused move gets the error of the oldest that can't be taken, as the total then stands" {
  with_server(() => {
    expect send("clerk", "SUBMIT big 9223372036854775800 4 600000\n") == ""
    expect send("feed", "ADD big 4 0\n") == "APPLIED\n"
    expect_held(["a 1 5", "a 2 5", "a 9 1", "b 4 1", "b 9 1", "c 2 -10", "c 4 0", "c 1 15"])
    expect operate("MOVE a big\nMOVE b big\nMOVE b c\nSTATUS big")
      == "ERR overflow\nERR conflict\nERR conflict\nWAITING big 9223372036854775800 1/4\n"
    expect operate("MOVE c big\nSTATUS big") == "MOVED 3\nWAITING big 9223372036854775805 3/4\n"
    expect list("LATE") == ["END 0"]
  })
}

test "a move needs something held under a name with no item, and a refusal keeps the connection" {
  with_server(() => {
    expect_held(["p0-1 1 5", "other 1 9"])
    expect operate("MOVE p0-1 po-1\nSUBMIT po-1 1 1 0") == "MOVED 1\nCLEARED po-1 6 1/1 full\n"
    expect operate("MOVE p0-1 po-4\nMOVE po-1 po-4") == "ERR unknown_item\nERR exists\n"
    expect operate("MOVE other other\nMOVE other\nMOVE other a b")
      == "ERR bad_arguments\n".repeat(3)
    expect operate("MOVE other café") == "ERR bad_item\n"
    expect list("HELD") == ["HELD other 1 9", "END 1"]
  })
}

test "a move outlasts a restart, and leaves the old name free" {
  with_server(() => {
    expect_held(["other 1 9", "p0-3 1 10", "p0-3 7 70"])
    before = operate("LIST HELD")
    expect operate("MOVE other po-5") == "MOVED 1\n"
    restart(each(Stop.all))
    expect list("HELD") == ["HELD po-5 1 9", "HELD p0-3 1 10", "HELD p0-3 7 70", "END 3"]
    expect operate("LIST HELD") == before.replace("other", "po-5")
    expect send("clerk", "SUBMIT other 50 1 0\nSUBMIT po-5 50 1 0\n")
      == "CLEARED other 50 0/1 downgraded timeout\nCLEARED po-5 59 1/1 full\n"
  })
}

test "an addendum that's held under both names counts once, and keeps the right name's time" {
  with_server(() => {
    expect_held(["p0-1 1 250", "p0-1 2 -75", "po-1 1 250"])
    before = operate("LIST HELD 1")
    expect operate("MOVE p0-1 po-1") == "MOVED 2\n"
    expect operate("LIST HELD") == before.replace("p0-1", "po-1")
    expect send("clerk", "SUBMIT po-1 1000 2 0\n") == "CLEARED po-1 1175 2/2 full\n"
    expect list("LATE") == ["END 0"]
  })
}

test "what's moved after an item's last addendum is late, as of the move" {
  with_server(() => {
    expect send("clerk", "SUBMIT po-1 1000 2 86400000\n") == ""
    expect send("feed", "ADD po-1 1 250\n") == "APPLIED\n"
    expect_held(["p0-1 2 -75", "p0-1 7 70", "p0-1 1 250", "P0-1 2 4"])
    wait(2h)
    expect operate("MOVE p0-1 po-1\nMOVE P0-1 po-1\nLIST CLEARED")
      == "MOVED 3\nMOVED 1\nCLEARED po-1 1175 2/2 full\nEND 1\n"
    expect list("LATE")
      == ["LATE po-1 7 70 unapplied", "LATE po-1 1 250 repeat", "LATE po-1 2 4 unapplied", "END 3"]
    expect operate("LIST LATE").count(" 2027-03-01T11:00:") == 3
  })
}

test "a move can't upgrade an item whose wait is over, though its clearing isn't yet saved" {
  with_server(() => {
    expect_held(["p0-1 1 250"])
    (ending, wait_ms) = each(("hangup", 60_000), ("timeout", 500))
    set_disk_fault(:slow(3s))
    expect send("clerk", "SUBMIT po-1 1000 1 {wait_ms}\n") == ""
    if ending == "hangup" { close("clerk") }
    wait(10ms)
    expect send("operator", "MOVE p0-1 po-1\n", 20s) == "MOVED 1\n"
    expect send("operator", "STATUS po-1\n", 20s) == "CLEARED po-1 1000 0/1 downgraded {ending}\n"
    expect list("LATE") == ["LATE po-1 1 250 unapplied", "END 1"]
  })
}

test "a clerk hears promptly of the full grade, though the operator was unsure of the move" {
  with_server(() => {
    expect_held(["p0-1 1 250"])
    expect send("clerk", "SUBMIT po-1 1000 1 86400000\n") == ""
    set_disk_fault(:error)
    expect send("operator", "MOVE p0-1 po-1\n", 1m) == "ERR unsure\n"
    set_disk_fault(:ok)
    expect receive("clerk", 5s) == "CLEARED po-1 1250 1/1 full\n"
    expect operate("MOVE p0-1 po-1") == "ERR unknown_item\n"
  })
}

// These have been held under p0-1, for amounts whose digits show in a total how often each counted.
const mistyped: List<Text> = ["1 1", "2 10", "3 100"]

data Raced { move: Text, rival: Text, statuses: List<Text> }

// An operator moves them to po-1, as a clerk submits that, a rival sends a request of its own and
// somebody watches.
fn race(expected: Size, rival: Str) -> Raced {
  (move, _, rival_reply, statuses) = tasks.all(
    () => send("mover", "MOVE p0-1 po-1\n"),
    () => send("clerk", "SUBMIT po-1 0 {expected} 60000\n"),
    () => send("rival", "{rival}\n"),
    () => send("watcher", "STATUS po-1\n".repeat(4)),
  )
  Raced { move, rival: rival_reply, statuses: statuses.lines().map(line => copy line) }
}

// Returns none unless the line is a whole status.
fn total_in(line: Str) -> Int? {
  if line.contains("/") { line.words().get(2)?.to_int() } else { none }
}

// All three are in one place, just once, and that's where the operator was told they'd be.
fn expect_whole(raced: Raced) {
  for status in raced.statuses { expect total_in(status) is none | some(0) | some(111) }

  var places = List<Text>()
  listed = list("HELD") + list("LATE")
  for name in ["p0-1", "po-1", "po-2"] {
    total = total_in(operate("STATUS {name}"))
    expect total is none | some(0) | some(111)
    if total == 111 { places.push(name) }
    for kind in ["HELD", "LATE"] {
      lines = listed.filter(line => line.starts_with("{kind} {name} "))
      if lines.is_empty() { continue }
      expect lines.map(line => line.words().list()[2..4].join(" ")) == mistyped
      expect kind == "LATE" or total is none
      places.push(name)
    }
  }

  expect places.size == 1
  if raced.move == "MOVED 3\n" { expect places == ["po-1"] }
  if raced.move.starts_with("ERR ") and not raced.move.starts_with("ERR unsure") {
    expect places != ["po-1"]
  }
}

const rivals: List<Text> = ["DISCARD p0-1", "SUBMIT p0-1 0 3 0", "MOVE p0-1 po-2"]

test "of a move and a rival for the same addenda, just one gets them, and it gets them all" {
  with_server(() => {
    for addendum in mistyped { expect_held(["p0-1 {addendum}"]) }
    (expected, rival) = (each(3, 4), each(rivals))
    raced = simulate(only: [], () => race(expected, rival))
    expect raced.move is "MOVED 3\n" | "ERR unknown_item\n" | "ERR exists\n"
    expect (raced.move == "MOVED 3\n")
      == (raced.rival is "ERR unknown_item\n" | "CLEARED p0-1 0 0/3 downgraded timeout\n")
    expect_whole(raced)
  })
}

test "whatever fails, a move is whole or undone after a power cut, and nobody saw half of it" {
  with_server(() => {
    for addendum in mistyped { expect_held(["p0-1 {addendum}"]) }
    rival = each("LIST HELD", "DISCARD p0-1")
    raced = simulate(() => race(3, rival))
    wait(2m)
    _ = send("other", "SUBMIT other 1 0 0\n")  // This write builds on whatever a failed sync left.
    restart(:power_loss)
    expect_whole(raced)
  })
}
