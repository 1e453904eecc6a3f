// Sends the whole server addenda ahead of their items.
import tasks
import server/scenarios { move_clock, wait, write_bytes_until }
import ./engine
import ./scenes { Stop, expect_held, list, receive, restart, send, with_server, without_time }

with scenarios

test "an item whose addenda were all held clears at full grade, with no wait" {
  with_server(() => {
    expect_held(["po-1 2 -75", "po-1 1 250", "po-1 2 -75"])
    expect send("feed", "ADD po-1 2 -70\nADD po-1 0 5\nADD po-1 10001 5\nSTATUS po-1\n")
      == "ERR conflict\nERR bad_sequence\nERR bad_sequence\nERR unknown_item\n"
    expect list("HELD") == ["HELD po-1 2 -75", "HELD po-1 1 250", "END 2"]
    expect send("clerk", "SUBMIT po-1 1000 2 {each(0, 600_000)}\n")
      == "CLEARED po-1 1175 2/2 full\n"
    expect list("HELD") == ["END 0"] and list("LATE") == ["END 0"]
  })
}

test "held addenda that the item doesn't expect are set aside, and it waits for the rest" {
  with_server(() => {
    expect_held(["po-2 4 40", "po-2 1 100", "po-2 3 30"])
    expect send("clerk", "SUBMIT po-2 500 2 600000\n") == ""
    expect send("operator", "STATUS po-2\n") == "WAITING po-2 600 1/2\n"
    expect list("LATE") == ["LATE po-2 4 40 unexpected", "LATE po-2 3 30 unexpected", "END 2"]
    expect send("feed", "ADD po-2 1 100\nADD po-2 2 7\n") == "DUPLICATE\nAPPLIED\n"
    expect receive("clerk") == "CLEARED po-2 607 2/2 full\n"
  })
}

test "a held addendum that would overflow at its turn is set aside, and can be sent again" {
  with_server(() => {
    expect_held(["big 2 10", "big 1 -20"])
    expect send("clerk", "SUBMIT big 9223372036854775800 2 600000\n") == ""
    expect send("operator", "STATUS big\n") == "WAITING big 9223372036854775780 1/2\n"
    expect list("LATE") == ["LATE big 2 10 overflow", "END 1"]
    expect send("feed", "ADD big 2 10\n") == "APPLIED\n"
    expect receive("clerk") == "CLEARED big 9223372036854775790 2/2 full\n"
  })
}

test "a discard sets aside all that's held under a name, which is then free" {
  with_server(() => {
    expect send("clerk", "SUBMIT po-1 1 0 0\n") == "CLEARED po-1 1 0/0 full\n"
    expect_held(["p0-4 2 9", "other 1 1", "p0-4 1 8"])
    wait(2h)
    expect send("operator", "DISCARD p0-4\nDISCARD p0-4\nDISCARD po-1\n")
      == "DISCARDED 2\nERR unknown_item\nERR exists\n"

    restart(each(:kill, :sigterm))
    expect list("LATE") == ["LATE p0-4 2 9 discarded", "LATE p0-4 1 8 discarded", "END 2"]
    expect send("operator", "LIST LATE\n").count(" 2027-03-01T11:00:") == 2
    expect list("HELD") == ["HELD other 1 1", "END 1"]
    expect_held(["p0-4 1 3"])
    expect send("next", "SUBMIT p0-4 100 2 0\n") == "CLEARED p0-4 103 1/2 downgraded timeout\n"
  })
}

test "a held addendum outlasts a restart and a day, and is set aside at the submission's time" {
  with_server(() => {
    expect_held(["po-1 2 20", "po-1 3 300"])
    restart(each(Stop.all))
    wait(24h)
    expect send("clerk", "SUBMIT po-1 1000 2 0\n") == "CLEARED po-1 1020 1/2 downgraded timeout\n"
    expect send("clerk", "LIST LATE\n").starts_with("LATE po-1 3 300 unexpected 2027-03-02T09:0")
  })
}

test "a crash keeps what was taken in, and what's still held has its order and its times" {
  with_server(() => {
    expect_held(["po-5 1 11", "po-6 1 22", "po-7 1 33"])
    before = send("operator", "LIST HELD\n").lines().map(line => "{line}\n")
    expect send("clerk", "SUBMIT po-6 200 2 600000\n") == ""
    expect send("operator", "STATUS po-6\n") == "WAITING po-6 222 1/2\n"

    restart(each(Stop.all))
    expect send("operator", "STATUS po-6\n") == "CLEARED po-6 222 1/2 downgraded interrupted\n"
    expect list("HELD") == ["HELD po-5 1 11", "HELD po-7 1 33", "END 2"]
    expect send("operator", "LIST HELD\n") == "{before[0]}{before[2]}END 2\n"
    expect list("HELD 1") == ["HELD po-7 1 33", "END 1"]
    expect send("next", "SUBMIT po-7 300 0 600000\n") == "CLEARED po-7 300 0/0 full\n"
    expect list("LATE") == ["LATE po-7 1 33 unexpected", "END 1"]
  })
}

test "a held addendum is listed with the time that it first came, and in that order" {
  with_server(() => {
    wait(2h)
    expect_held(["po-1 1 5"])
    move_clock(-1h)
    expect_held(["po-2 1 5", "po-1 1 5"])
    lines = send("feed", "LIST HELD\n").lines()
    expect lines[0].starts_with("HELD po-1 1 5 2027-03-01T11:00:")
    expect lines[1].starts_with("HELD po-2 1 5 2027-03-01T10:00:")
  })
}

// The names are long, so that a few pages fill what the network holds for a reader who has paused.
fn long_name(i: Size) -> Text { i.zero_pad(64) }

// Holds an addendum for each of `count` names, and returns their lines as `list` does.
fn hold_many(count: Size) -> List<Text> {
  requests = List.filled_by(count, i => "ADD {long_name(i)} 1 5\n").join("")
  _ = write_bytes_until("feed", requests, 1m, reply => reply.bytes() == "HELD\n".repeat(count))
  List.filled_by(count, i => "HELD {long_name(i)} 1 5")
}

test "a held list of several pages comes whole, from wherever it's asked to start" {
  with_server(() => {
    count = 2 * engine.page_size + 1
    lines = hold_many(count)
    for skip in [0, 1, engine.page_size + 1, count] {
      expect list("HELD {skip}") == lines[skip..] + ["END {count - skip}"]
    }

    expect list("HELD {count + 1}") == ["END 0"]
  })
}

test "what stays held is listed once, though others are taken while the list is being sent" {
  with_server(() => {
    count = 10 * engine.page_size
    lines = hold_many(count)
    start_of_list = send("operator", "LIST HELD\n", 0s)

    // Each page loses its first row to a submission, and its last to a discard.
    var taken = List<Size>(), requests = ""
    for first in 0..count by engine.page_size {
      last = first + engine.page_size - 1
      requests.add("SUBMIT {long_name(first)} 1 1 0\nDISCARD {long_name(last)}\n")
      taken.extend([first, last])
    }

    expect send("clerk", requests).count("1/1 full\nDISCARDED 1\n") == 10

    whole = start_of_list + receive("operator")
    listed = whole.lines().map(line => without_time(line))
    expect listed.last() == "END {listed.size - 1}" and listed[..listed.size - 1].is_sorted()
    expect listed.has(lines[0]) and not listed.has(lines[count - 1])  // so it did pause midway
    for i, line in lines {
      times = listed.count(other => other == line)
      expect times == 1 or (times == 0 and taken.has(i))
    }
  })
}

test "a server that's stopping still clears an item whose addenda are all held, and no other" {
  with_server(() => {
    expect_held(["po-2 1 20", "po-3 1 30"])
    expect send("clerk", "SUBMIT po-1 1 1 60000\nSUBMIT po-2 2 1 60000\nSUBMIT po-3 3 2 60000\n")
      == ""
    restart(:sigterm)
    expect receive("clerk").lines() == [
      "CLEARED po-1 1 0/1 downgraded interrupted",
      "CLEARED po-2 22 1/1 full",
      "ERR unavailable",
    ]
    expect list("HELD") == ["HELD po-3 1 30", "END 1"]
  })
}

// Addendum n is for 10^n cents, so a total's digits say how often each one was counted. The item
// expects two, so the third is never applied.
fn addendum(n: Size) -> Text { "po-1 {n} {10.pow(n)}" }

// The first `early` of three addenda have been held. This posts the rest, as a clerk submits their
// item and an operator discards it, and returns the replies to all three.
fn race(early: Size, wait_ms: Size) -> List<Text> {
  (replies, _, _) = tasks.all(
    () => tasks.map_index(3, i => if i < early {
      "HELD\n"
    } else {
      send("feed-{i}", "ADD {addendum(i + 1)}\n")
    }),
    () => send("clerk", "SUBMIT po-1 0 2 {wait_ms}\n"),
    () => send("discarder", "DISCARD po-1\n"),
  )
  replies
}

fn hold_first(count: Size) {
  for n in 1..=count { expect_held([addendum(n)]) }
}

fn expect_each_in_one_place(replies: [Text]) {
  status = send("operator", "STATUS po-1\n")
  (held, late) = (list("HELD"), list("LATE"))
  is_submitted = status != "ERR unknown_item\n"
  if is_submitted { expect held == ["END 0"] }

  total = if is_submitted { status.words().get(2)?.to_int() else panic("no total") } else { 0 }
  for i, reply in replies {
    places = total / 10.pow(i + 1) % 10
      + held.count(line => line == "HELD {addendum(i + 1)}")
      + late.count(line => line.starts_with("LATE {addendum(i + 1)} "))
    match reply {
      "HELD\n" | "APPLIED\n" | "LATE\n" => expect places == 1
      "ERR bad_sequence\n" | "ERR unavailable\n" => expect places == 0
      else => expect places <= 1
    }
  }
}

test "however addenda race a submission and a discard, each ends in one place, and none is held" {
  with_server(() => {
    (early, wait_ms) = (each(0..=2), each(0, 60_000))
    hold_first(early)
    replies = simulate(only: [], () => race(early, wait_ms))
    expect replies.all(reply => reply is "HELD\n" | "APPLIED\n" | "LATE\n" | "ERR bad_sequence\n")
    expect list("HELD") == ["END 0"]
    expect_each_in_one_place(replies)
  })
}

test "whatever fails, an addendum that was held is in exactly one place after a power cut" {
  with_server(() => {
    early = each(1, 2)
    hold_first(early)
    replies = simulate(() => race(early, 60_000))
    wait(2m)
    _ = send("other", "SUBMIT po-2 1 0 0\n")  // This write builds on whatever a failed sync left.
    restart(:power_loss)
    expect_each_in_one_place(replies)
  })
}
