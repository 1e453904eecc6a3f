// Crowds a server that has room for only a few connections.
import tasks
import server/scenarios { close, set_disk_fault, wait, write_bytes }
import ./scenes { receive, restart, send, with_server }

with scenarios

// The numbers of connections that a server can take, and of clerks that may then wait.
table Room | connections: Int | places: Size {
  one      | 1                | 0
  two      | 2                | 1
  three    | 3                | 2
  four     | 4                | 3
  five     | 5                | 3
  eight    | 8                | 6
}

// A clerk who has heard nothing for this long is waiting. It's well short of the shortest wait.
const brief = 200ms

fn leave(connection: Str) {
  close(connection)
  wait(10ms)
}

// Asks on a new connection, as a feed or an operator who has just arrived.
fn visit(request: Str) -> Text {
  reply = send("visitor", request, 1m)
  leave("visitor")
  reply
}

fn expect_turned_away(connection: Str, requests: Str) {
  reply = write_bytes(connection, requests, 1s)
  expect reply.bytes() == "ERR server_full\n" and reply.is_closed()
}

type Exit = last_addendum | hang_up | timeout | hang_up_on_full_disk | timeout_on_full_disk

type Action =
  | try_to_wait
  | stop_waiting(Exit)
  | submit_without_waiting
  | submit_with_all_held
  | submit_used_name
  | submit_to_full_disk
  | submit_to_failing_disk

type Actions = List<Action> where it.size <= 8

// Each clerk has a connection that's named after its item. Only those that wait stay connected.
type Crowd {
  places: Size,
  waiting: List<Text> = [],
  count: Size = 0,  // of the names so far
}

fn Crowd.new_name(edit self) -> Text {
  @count += 1
  "po-{@count}"
}

fn Crowd.is_full(self) -> Bool { @waiting.size == @places }

// Returns whether the clerk was taken on.
fn Crowd.try_to_wait(edit self, time: Duration = 24h) -> Bool {
  id = @new_name()
  requests = "SUBMIT {id} 1000 1 {time.ms()}\n"
  if @is_full() {
    expect_turned_away(id, requests + "SUBMIT behind 5 0 0\n")
    expect visit("STATUS {id}\nSTATUS behind\n") == "ERR unknown_item\n".repeat(2)
    return false
  }

  expect send(id, requests, brief) == ""
  @waiting.push(id)
  true
}

fn Crowd.stop_waiting(edit self, exit: Exit) {
  // Only a new clerk has a short wait.
  if exit is :timeout | :timeout_on_full_disk and not @try_to_wait(1s) { return }
  id = @waiting.pop() else return
  match exit {
    :last_addendum => {
      expect visit("ADD {id} 1 250\n") == "APPLIED\n"
      expect receive(id, brief) == "CLEARED {id} 1250 1/1 full\n"
    }
    :hang_up => {}
    :timeout => expect receive(id, 2s) == "CLEARED {id} 1000 0/1 downgraded timeout\n"
    :hang_up_on_full_disk => set_disk_fault(:full)
    :timeout_on_full_disk => {
      set_disk_fault(:full)
      expect receive(id, 1m) == "ERR unsure\n"
    }
  }

  leave(id)
  if exit is :hang_up_on_full_disk | :timeout_on_full_disk {
    // The place is free though the item has yet to clear, so it's the disk that refuses this one.
    expect visit("SUBMIT {@new_name()} 1000 1 60000\n") == "ERR unavailable\n"
    @recover_disk()
  }
}

// The log is only reopened at the next write, and until then a failing disk refuses outright.
fn Crowd.recover_disk(edit self) {
  set_disk_fault(:ok)
  wait(1m)
  id = @new_name()
  expect visit("SUBMIT {id} 1 0 0\n") == "CLEARED {id} 1 0/0 full\n"
}

fn Crowd.expect_refused(self, id: Str, reply: Str) {
  expect visit("SUBMIT {id} 1000 1 60000\n") == if @is_full() { "ERR server_full\n" } else { reply }
}

fn Crowd.act(edit self, action: Action) {
  match action {
    :try_to_wait => _ = @try_to_wait()
    :stop_waiting(exit) => @stop_waiting(exit)
    :submit_without_waiting => {
      (first, second) = (@new_name(), @new_name())
      expect visit("SUBMIT {first} 700 0 600000\nSUBMIT {second} 800 2 0\n")
        == "CLEARED {first} 700 0/0 full\nCLEARED {second} 800 0/2 downgraded timeout\n"
    }
    :submit_with_all_held => {
      id = @new_name()
      expect visit("ADD {id} 2 20\nADD {id} 1 1\n") == "HELD\nHELD\n"
      expect visit("SUBMIT {id} 700 2 600000\n") == "CLEARED {id} 721 2/2 full\n"
    }
    :submit_used_name => {
      @expect_refused("used", "ERR exists\n")
      if @waiting.first() is some(id) { @expect_refused(id, "ERR busy\n") }
    }
    :submit_to_full_disk => {
      set_disk_fault(:full, optional: true)
      @expect_refused(@new_name(), "ERR unavailable\n")
      @recover_disk()
    }
    :submit_to_failing_disk => {
      set_disk_fault(:error, optional: true)
      @expect_refused(@new_name(), "ERR unsure\n")
      @recover_disk()
    }
  }
}

test "whatever clerks do, just three quarters can wait, and a feed gets in for each of them" (
  room: Room,
  starts_full: Bool,
  actions: Actions,
) {
  with_server(room.connections, () => {
    expect visit("SUBMIT used 1 0 0\n") == "CLEARED used 1 0/0 full\n"
    var crowd = Crowd { places: room.places }
    while starts_full and crowd.try_to_wait() {}
    for action in actions { crowd.act(action) }

    for _ in 0..=room.connections { _ = crowd.try_to_wait() }
    while not crowd.waiting.is_empty() { crowd.stop_waiting(:last_addendum) }
  })
}

test "a submission that a full disk refuses keeps no place, nor does one that's unsure" {
  with_server(max_connections: 2, () => {
    var crowd = Crowd { places: 1 }
    crowd.act(:submit_to_full_disk)
    crowd.act(:submit_to_failing_disk)
    expect crowd.try_to_wait()
  })
}

test "of clerks that try for the last places at once, just enough get one" {
  with_server(max_connections: 8, () => {
    replies = simulate(
      only: [],
      () => tasks.map_index(8, i => send("clerk-{i}", "SUBMIT po-{i} 1000 1 60000\n", brief)),
    )
    expect replies.sorted() == List<Text>.filled(6, "") + List<Text>.filled(2, "ERR server_full\n")
    for i, reply in replies {
      expect visit("ADD po-{i} 1 250\n") == if reply == "" { "APPLIED\n" } else { "HELD\n" }
    }
  })
}

test "a place is free as soon as its wait ends, while a slow disk is still saving that" {
  with_server(max_connections: 3, () => {
    expect send("a", "SUBMIT po-1 1000 1 60000\n", brief) == ""
    expect send("b", "SUBMIT po-2 1000 1 1000\n", brief) == ""
    set_disk_fault(:slow(3s))
    wait(1s)
    expect send("c", "SUBMIT po-3 1000 1 60000\n", brief) == ""
    set_disk_fault(:ok)
    expect receive("b", 10s) == "CLEARED po-2 1000 0/1 downgraded timeout\n"
    expect send("b", "STATUS po-3\n", 10s) == "WAITING po-3 1000 0/1\n"
  })
}

test "a clerk who is turned away first gets the replies to its earlier requests" {
  with_server(max_connections: 2, () => {
    expect send("a", "SUBMIT po-1 1000 1 60000\n", brief) == ""
    expect send(
      "b",
      "SUBMIT po-2 5 0 0\nSTATUS po-1\nSUBMIT po-3 1 1 60000\nADD po-1 1 250\n",
      brief,
    ) == "CLEARED po-2 5 0/0 full\nWAITING po-1 1000 0/1\nERR server_full\n"
    expect visit("STATUS po-1\n") == "WAITING po-1 1000 0/1\n"
  })
}

test "a feed that has yet to send anything isn't closed to make room for a clerk" {
  with_server(max_connections: 2, () => {
    expect send("clerk", "SUBMIT po-1 1000 1 600000\n", brief) == ""
    expect receive("feed", brief) == ""
    wait(1m)
    expect_turned_away("latecomer", "SUBMIT po-2 1000 1 600000\n")
    expect send("feed", "ADD po-1 1 250\n", brief) == "APPLIED\n"
  })
}

test "with no place free, an item's addenda stay held until they're all there, and it then clears" {
  with_server(max_connections: 2, () => {
    expect visit("ADD po-5 1 11\n") == "HELD\n"
    if each(true, false) { restart(:kill) }

    expect send("waiter", "SUBMIT po-1 1000 1 600000\n", brief) == ""
    expect_turned_away("early", "SUBMIT po-5 400 2 600000\n")
    held = visit("LIST HELD\n")
    expect held.starts_with("HELD po-5 1 11 ") and held.ends_with("Z\nEND 1\n")

    // A feed's repeat and its mistake mustn't make the server forget what's held.
    expect visit("ADD po-5 2 4\nADD po-5 2 4\nADD po-5 1 12\n") == "HELD\nHELD\nERR conflict\n"
    expect visit("SUBMIT po-5 400 2 600000\n") == "CLEARED po-5 415 2/2 full\n"
  })
}

test "an item that an overflow leaves short is turned away, with nothing set aside" {
  with_server(max_connections: 1, () => {
    expect visit("ADD big 1 10\n") == "HELD\n"
    expect_turned_away("clerk", "SUBMIT big 9223372036854775800 1 600000\n")
    expect visit("STATUS big\nLIST LATE\n") == "ERR unknown_item\nEND 0\n"
    expect visit("SUBMIT big 5 1 600000\n") == "CLEARED big 15 1/1 full\n"
  })
}

test "an addendum that was unsure but held spares its item the need for a place" {
  with_server(max_connections: 1, () => {
    set_disk_fault(:error)
    expect visit("ADD po-1 1 250\n") == "ERR unsure\n"
    set_disk_fault(:ok)
    wait(1m)
    expect visit("SUBMIT po-1 1000 1 600000\n") == "CLEARED po-1 1250 1/1 full\n"
  })
}

test "an item whose addenda are all held takes no place, even while a slow disk saves it" {
  with_server(max_connections: 2, () => {
    expect visit("ADD po-1 1 250\n") == "HELD\n"
    set_disk_fault(:slow(3s))
    expect send("a", "SUBMIT po-1 1000 1 60000\n", brief) == ""
    expect send("b", "SUBMIT po-2 1000 1 60000\n", brief) == ""
    expect receive("a", 10s) == "CLEARED po-1 1250 1/1 full\n"
    expect send("a", "STATUS po-2\n", 10s) == "WAITING po-2 1000 0/1\n"
  })
}

test "a clerk whose item lacks an addendum is turned away at once, however slow the disk is" {
  with_server(max_connections: 2, () => {
    _ = visit(
      each(
        "ADD po-1 1 5\n",
        "ADD po-1 2 5\nADD po-1 3 5\n",
        "ADD po-1 1 5\nADD po-1 1 5\nADD po-1 1 6\nDISCARD po-1\nADD po-1 2 5\n",
      )
    )
    set_disk_fault(:slow(3s))
    expect send("waiter", "SUBMIT po-0 1000 1 60000\n", brief) == ""
    expect_turned_away("clerk", "SUBMIT po-1 1000 2 60000\n")
  })
}

test "with no place free, a discard that races a submission leaves no clerk waiting" {
  with_server(max_connections: 5, () => {
    var crowd = Crowd { places: 3 }
    while crowd.try_to_wait() {}
    expect visit("ADD raced 1 250\n") == "HELD\n"
    replies = simulate(
      only: [],
      () => tasks.all(
        () => send("operator", "DISCARD raced\n", brief),
        () => send("clerk", "SUBMIT raced 1000 1 60000\n", brief),
      ),
    )
    expect replies == ("DISCARDED 1\n", "ERR server_full\n")
      or replies == ("ERR exists\n", "CLEARED raced 1250 1/1 full\n")
  })
}

test "a submission that's queued behind a discard is turned away, though its addenda were held" {
  with_server(max_connections: 5, () => {
    var crowd = Crowd { places: 3 }
    while crowd.try_to_wait() {}
    expect visit("ADD raced 1 250\n") == "HELD\n"
    set_disk_fault(:slow(3s))
    expect send("operator", "DISCARD raced\n", brief) == ""
    expect send("clerk", "SUBMIT raced 1000 1 60000\n", 20s) == "ERR server_full\n"
    expect send("operator", "STATUS raced\n", brief) == "DISCARDED 1\nERR unknown_item\n"
  })
}

test "an item that a move has completed needs no place, even if the move was unsure" {
  with_server(max_connections: 1, () => {
    expect visit("ADD p0-1 1 250\nADD po-1 2 -75\n") == "HELD\nHELD\n"
    if each(true, false) {
      expect visit("MOVE p0-1 po-1\n") == "MOVED 1\n"
    } else {
      set_disk_fault(:error)
      expect visit("MOVE p0-1 po-1\n") == "ERR unsure\n"
      set_disk_fault(:ok)
      wait(1m)
    }

    expect_turned_away("clerk", "SUBMIT p0-1 1000 1 600000\n")
    leave("clerk")
    expect visit("SUBMIT po-1 1000 2 600000\n") == "CLEARED po-1 1175 2/2 full\n"
  })
}

test "a submission that's queued behind the move that completes it needs no place" {
  with_server(max_connections: 5, () => {
    var crowd = Crowd { places: 3 }
    while crowd.try_to_wait() {}
    expect visit("ADD typo 1 250\n") == "HELD\n"
    set_disk_fault(:slow(3s))
    expect send("operator", "MOVE typo right\n", brief) == ""
    expect send("clerk", "SUBMIT right 1000 1 60000\n", 20s) == "CLEARED right 1250 1/1 full\n"
  })
}

test "once a move is answered, a clerk whose item lacks an addendum is again turned away at once" {
  with_server(max_connections: 2, () => {
    _ = visit(
      "ADD po-1 2 5\n" + each(
        "MOVE nothing po-1\n",
        "ADD p0-1 3 5\nMOVE p0-1 po-1\n",
        "ADD p0-1 1 5\nADD p0-1 2 6\nMOVE p0-1 po-1\n",
        "ADD po-1 1 5\nMOVE po-1 other\n",
        "ADD p0-1 1 5\nADD p0-1 2 5\nMOVE p0-1 po-1\nDISCARD po-1\nADD po-1 1 5\n",
      )
    )
    wait(1s)
    set_disk_fault(:slow(3s))
    expect send("waiter", "SUBMIT po-0 1000 1 60000\n", brief) == ""
    expect_turned_away("clerk", "SUBMIT po-1 1000 2 60000\n")
  })
}
