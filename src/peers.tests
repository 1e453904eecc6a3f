// Scripted submitters, feeds and operators, against the whole server on simulated sockets.
import fake_net
import sim
import system { FakeDisk, FakeEnv }
import test_peers { Client, Step, send, with_peers }
import server/listener
import ./main
import ./model { Model, Name, Small, line_for }
import ./scenes { without_time }
import ./talk

const port = 8090
const run_time = 8s

data Heard { peer: Text, line: Text }

// Keeps every line that the server has sent to any peer, in order.
shared port Transcript = Lines { add, all }

type Lines { lines: List<Heard> = [] }

fn Lines.add(edit self, take heard: Heard) { @lines.push(heard) }

fn Lines.all(self) -> List<Heard> { @lines }

with fake_net, Fs, Disk, FileInfo, FileControl = FakeDisk.new(), Transcript = Lines {}
with Env = FakeEnv { arguments: ["--listen", "127.0.0.1:{port}"] }

fn heard_by(peer: Str) -> List<Text> {
  Transcript.all().filter(heard => heard.peer == peer).map(heard => heard.line)
}

// The scripts begin this long into a run, since a simulation can make the server slow to listen.
const head_start = Step { after_ms: 5000, action: :wake }

// A peer that connects `at_ms` into the scripts, sends `text`, and then takes any further steps.
fn peer(name: Str, at_ms: Int, text: Str, then: [Step] = []) -> Client {
  Client {
    name,
    steps: [head_start, Step { after_ms: at_ms, action: :dial(port) }, send(0, text)] + then,
  }
}

fn note_lines(event: test_peers.PeerEvent, edit received: List<u8>) -> List<Step> {
  while test_peers.read_line(edit received) is some(line) {
    Transcript.add(Heard { peer: event.peer, line: line.utf8_lossy() })
  }

  []
}

fn play(clients: [Client], max_connections: Int? = none, time: Duration = run_time) {
  limits = listener.Options { ..talk.options, max_connections }
  outcome = with_peers(time, [], clients, note_lines, () => main.run(limits))
  expect outcome.unfinished_steps.is_empty()
}

test "however a submitter hangs up, its item clears with what it had, and the rest is late" {
  hang_up = each(test_peers.Action.close, :reset, :shutdown)
  play([
    peer("clerk", 100, "SUBMIT po-1 1000 2 60000\n", [Step { after_ms: 500, action: hang_up }]),
    peer("feed", 300, "ADD po-1 1 250\n", [send(500, "ADD po-1 2 40\nSTATUS po-1\n")]),
  ])

  cleared = "CLEARED po-1 1250 1/2 downgraded hangup"
  expect heard_by("feed") == ["APPLIED", "LATE", cleared]
  if hang_up is :shutdown { expect heard_by("clerk") == [cleared] }
}

test "no addendum counts after a hang-up, whichever connection the server turns to first" {
  hang_up = each(test_peers.Action.close, :reset, :shutdown)
  expected = each(1, 2)
  queued = each("", "STATUS po-1\n")
  addendum = "ADD po-1 1 250\n"
  sent_early = each(0, 1, addendum.size - 1)

  // These steps take no time, so the server only runs once they're all done.
  play([
    peer("clerk", 100, "SUBMIT po-1 1000 {expected} 60000\n"),
    peer("feed", 100, "", [
      send(each(20, 500), addendum[..sent_early]),
      Step { ..send(0, queued), peer: "clerk" },
      Step { action: hang_up, peer: "clerk" },
      send(0, "{addendum[sent_early..]}STATUS po-1\n"),
    ]),
  ])

  expect heard_by("feed") == ["LATE", "CLEARED po-1 1000 0/{expected} downgraded hangup"]
}

test "no moved addendum counts after a hang-up, whichever connection the server turns to first" {
  hang_up = each(test_peers.Action.close, :reset, :shutdown)
  request = "MOVE p0-1 po-1\n"
  sent_early = each(0, 1, request.size - 1)
  play([
    peer("clerk", 100, "SUBMIT po-1 1000 1 60000\n"),
    peer("operator", 100, "ADD p0-1 1 250\n", [
      send(each(20, 500), request[..sent_early]),
      Step { ..send(0, each("", "STATUS po-1\n")), peer: "clerk" },
      Step { action: hang_up, peer: "clerk" },
      send(0, "{request[sent_early..]}STATUS po-1\n"),
    ]),
  ])

  expect heard_by("operator") == ["HELD", "MOVED 1", "CLEARED po-1 1000 0/1 downgraded hangup"]
}

test "a hang-up ends the waits of the submissions that were sent ahead, too" {
  requests = "SUBMIT po-1 1 1 60000\nSUBMIT po-2 2 1 60000\nSUBMIT po-3 3 1 60000\n"
  clerk = peer("clerk", 100, requests, [Step { after_ms: each(0, 100), action: :shutdown }])
  play([clerk, peer("feed", 300, "ADD po-2 1 5\n")])

  expect heard_by("clerk") == [1, 2, 3].map(n => "CLEARED po-{n} {n} 0/1 downgraded hangup")
  expect heard_by("feed") == ["LATE"]
}

test "a batch is carried out though its sender has gone, and can't be sent the replies" {
  names = ["po-1", "po-2", "po-3", "po-4"]
  requests = names.map(name => "SUBMIT {name} 1000 1 60000\n").join("")
  leave = Step { after_ms: 100, action: each(test_peers.Action.close, :reset) }
  play([peer("clerk", 100, requests, [leave]), peer("feed", 500, "ADD po-4 1 5\nLIST CLEARED\n")])

  cleared = names.map(name => "CLEARED {name} 1000 0/1 downgraded hangup")
  expect heard_by("feed") == ["LATE"] + cleared + ["END 4"]
}

test "the lines that a clerk left behind are read by the same rules as any others" {
  requests = concat([
    "SUBMIT a 100 1 600000\r\n",
    "ADD caf",
    [0xe9],
    " 1 5\r\n",
    "ADD b 1 7".pad_end(256),
    "\r\nSUBMIT b 200 2 600000\r\n",
  ])
  play([
    peer("clerk", 100, "", [
      Step { action: :send(requests) },
      Step { after_ms: 200, action: :reset },
    ]),
    peer("operator", 200, "STATUS a\n", [send(500, "LIST CLEARED\nLIST HELD\n")]),
  ])

  expect heard_by("operator") == [
    "WAITING a 100 0/1",
    "CLEARED a 100 0/1 downgraded hangup",
    "CLEARED b 207 1/2 downgraded hangup",
    "END 2",
    "END 0",
  ]
}

test "a clerk who has hung up needs no place, so its batch is carried out when none is free" {
  names = ["po-1", "po-2", "po-3"]
  requests = names.map(name => "SUBMIT {name} 1000 1 60000\n").join("")
  leave = Step { action: each(test_peers.Action.close, :shutdown) }
  play(
    clients: [
      peer("waiter", 100, "SUBMIT po-0 1000 1 60000\n"),
      peer("clerk", 200, each("", "STATUS po-0\n") + requests, [leave]),
      peer("operator", 2000, "LIST CLEARED\n"),
    ],
    max_connections: 2,
  )

  cleared = names.map(name => "CLEARED {name} 1000 0/1 downgraded hangup")
  expect heard_by("operator") == cleared + ["END 3"]
  expect heard_by("waiter").is_empty()
}

fn from(address: Str, client: Client) -> Client {
  Client { ..client, steps: [Step { action: :set_source(address) }] + client.steps }
}

test "clerks who share a public address with their feed don't lock it out" {
  office = fake_net.nth_address(1)
  clerks = List.filled_by(6, i => peer("clerk-{i}", 100 + i, "SUBMIT po-{i} 1000 1 60000\n"))
  feed = peer("feed", 1000, "ADD po-0 1 250\n")
  play((clerks + [feed]).map(client => from(office, client)), max_connections: 8)

  expect heard_by("feed") == ["APPLIED"]
}

// When a feed connects and what it sends then, among clerks who come at 1 s and at 10 s.
table Arrival | at_ms: Int | greeting: Str {
  quiet       | 100        | ""
  talkative   | 100        | "STATUS po-0\n"
  between     | 2000       | ""
  after_all   | 11_000     | ""
}

// Each has the number of its address. The odd ones are public.
type Feeds = List<(Small, Arrival)> where it.size <= 3
type Offices = List<Small> where 1 <= it.size <= 3

test "the room that's kept from clerks serves every feed, wherever it is and whenever it speaks" (
  offices: Offices,
  feeds: Feeds,
) {
  // The simulated machine has few files, so there's room for 7 clerks and 3 feeds.
  expect talk.options.effective_max_connections() == 10

  var peers = List.filled_by(15, i => {
    at_ms = 20 * i + if i < 10 { 1000 } else { 10_000 }
    clerk = peer("clerk-{i}", at_ms, "SUBMIT po-{i} 1000 1 60000\n")
    from(fake_net.nth_address(offices[i % offices.size]), clerk)
  })

  for i, (address, arrival) in feeds {
    addendum = send(12_000 - arrival.at_ms, "ADD po-{i} 1 250\n")
    feed = peer("feed-{i}", arrival.at_ms, arrival.greeting, [addendum])
    peers.push(from(fake_net.nth_address(address), feed))
  }

  play(peers, time: 20s)
  for i in 0..feeds.size { expect heard_by("feed-{i}").last() == "APPLIED" }
  for i in 0..feeds.size {
    expect heard_by("clerk-{i}") == ["CLEARED po-{i} 1250 1/1 full"]
  }

  for i in feeds.size..7 { expect heard_by("clerk-{i}").is_empty() }
  for i in 7..15 { expect heard_by("clerk-{i}") == ["ERR server_full"] }
}

type Request =
  | submit(Name, Small)
  | add(Name, Small)
  | discard(Name)
  | move(Name, Name)
  | status(Name)
  | list
  | malformed

type Batch = List<Request> where it.size <= 12

table Departure | action: test_peers.Action | after_ms: Int {
  half_close    | :shutdown                 | 0
  close_at_once | :close                    | 0
  close_later   | :close                    | 100
  reset         | :reset                    | 100
}

// Returns the request's line, and takes its steps for a client that won't stay for any wait.
fn line_of(request: Request, edit model: Model) -> Text {
  match request {
    :submit(name, expected) => {
      _ = model.take_step(:submit(name, 1000, expected))
      _ = model.take_step(:end_wait(name, :hangup))
      "SUBMIT {name.name} 1000 {expected} 60000\n"
    }
    :add(name, sequence) => {
      _ = model.take_step(:post(name, sequence, 5, none))
      "ADD {name.name} {sequence} 5\n"
    }
    :discard(name) => {
      _ = model.take_step(:discard(name))
      "DISCARD {name.name}\n"
    }
    :move(mistyped, right) => {
      _ = model.take_step(:move(mistyped, right, none))
      "MOVE {mistyped.name} {right.name}\n"
    }
    :status(name) => "STATUS {name.name}\n"
    :list => "LIST CLEARED\n"
    :malformed => "ADD a\n"
  }
}

test "however a client leaves, each of its whole requests is carried out once, and no other" (
  batch: Batch,
  departure: Departure,
) {
  var model = Model {}, requests = ""
  for request in batch { requests.add(line_of(request, edit model)) }
  requests.add(
    each("SUBMIT cut 1 0 0", "HELO\nADD a 1 5\n", "ADD a 1 5".pad_end(257) + "\nADD a 1 5\n")
  )

  // The first item holds up the rest until the client has left.
  leave = Step { after_ms: departure.after_ms, action: departure.action }
  play([
    peer("client", 100, "SUBMIT first 1 1 60000\n" + requests, [leave]),
    peer("operator", 500, "LIST CLEARED\n"),
    peer("auditor", 500, "LIST LATE\n"),
  ])

  cleared =
    ["CLEARED first 1 0/1 downgraded hangup"] + model.items.map(item => copy line_for(item).trim())
  expect heard_by("operator") == cleared + ["END {cleared.size}"]

  late = model.late.map(((addendum, kind)) => "LATE {addendum.id} {addendum.sequence} 5 {kind}")
  expect heard_by("auditor").map(line => without_time(line)) == late + ["END {late.size}"]
}

test "a client that's cut off for not reading hasn't hung up, so its later items stay unsubmitted" {
  stop_reading = Step { action: :limit_reads(0, 1000) }
  requests = "ADD\n".repeat(10_000) + "SUBMIT po-1 1000 1 60000\n"
  peers = [
    peer("clerk", 100, "SUBMIT po-0 1 0 0\n", [stop_reading, send(0, requests)]),
    peer("operator", 90_000, "STATUS po-1\n"),
  ]

  _ = with_peers(99s, [], peers, note_lines, () => main.main())
  expect heard_by("operator") == ["ERR unknown_item"]
}

test "a client that's cut off once it has hung up has the rest carried out, with no wait for errors" {
  stop_reading = Step { action: :limit_reads(0, 1000) }
  requests = "ADD\n".repeat(10_000) + "SUBMIT\nSUBMIT po-1 1000 1 60000\n"
  steps = [stop_reading, send(0, requests), Step { action: :shutdown }]
  peers = [
    peer("clerk", 100, "SUBMIT po-0 1 0 0\n", steps),
    peer("operator", 30_000, "STATUS po-1\n", [send(60_000, "STATUS po-1\n")]),
  ]

  _ = with_peers(99s, [], peers, note_lines, () => main.main())
  expect heard_by("operator") == ["ERR unknown_item", "CLEARED po-1 1000 0/1 downgraded hangup"]
}

fn clearings() -> List<Text> {
  Transcript.all().map(heard => heard.line).filter(line => line.starts_with("CLEARED "))
}

fn item_in(line: Str) -> Text { line.words().get(1) else panic("a clearing names its item") }

// Everyone is told of the same clearing for an item, and a peer that has heard it never again hears
// that the item is waiting. Another peer may, since replies on two connections can cross.
fn no_clearing_has_changed() -> Bool {
  var first = Map<Text, Text>(), told = Set<(Text, Text)>()
  for heard in Transcript.all() {
    line = heard.line
    if line.starts_with("CLEARED ") {
      if first.get_or_insert(item_in(line), line) != line { return false }
      told.add((heard.peer, item_in(line)))
    }

    if line.starts_with("WAITING ") and told.has((heard.peer, item_in(line))) { return false }
  }

  true
}

// A peer that connects afresh for each request, so that it carries on after a crash.
fn redialing(name: Str, requests: [(Int, Text)]) -> Client {
  steps =
    requests.flat_map(((after_ms, text)) => [Step { after_ms, action: :dial(port) }, send(0, text)])
  Client { name, steps: [head_start] + steps }
}

// Each of the three items expects two addenda, of 10 and 200 cents. The second comes in time for
// `kept`, and just as the wait ends for the other two. Then the feed sends everything again.
fn racing_peers() -> List<Client> {
  ids = ["kept", "timed", "left"]
  firsts = ids.map(id => "ADD {id} 1 10\n").join("")
  seconds = ids.map(id => "ADD {id} 2 200\n").join("")
  [
    peer("a", 100, "SUBMIT kept 1000 2 60000\n"),
    peer("b", 100, "SUBMIT timed 1000 2 400\n"),
    peer("c", 100, "SUBMIT left 1000 2 60000\n", [Step { after_ms: 400, action: :close }]),
    redialing("feed", [(200, firsts), (290 + Sim.below(20), seconds), (300, firsts + seconds)]),
    redialing("operator", List.filled(10, (100, ids.map(id => "STATUS {id}\n").join("")))),
  ]
}

test "whatever fails, an item clears once, and nobody ever sees its grade or total change" {
  always(no_clearing_has_changed, () => {
    simulate(() => {
      _ = with_peers(
        run_time,
        [],
        racing_peers(),
        note_lines,
        () => sim.with_crashes(() => main.main()),
      )
    })

    Disk.restart(Sim.below(9))  // The power fails.
    play([peer("auditor", 100, "LIST CLEARED\n")])
  })

  listed = heard_by("auditor").filter(line => line.starts_with("CLEARED "))
  expect heard_by("auditor").last() == "END {listed.size}"
  expect clearings().all(line => listed.count(other => other == line) == 1)
  for line in listed {
    outcome = line.trim_prefix("CLEARED {item_in(line)} ").cut_text(" downgraded ").0
    expect ["1000 0/2", "1010 1/2", "1200 1/2", "1210 2/2 full"].has(outcome)
  }

  if not Sim.has_faults() {
    expect listed.size == 3 and heard_by("a") == ["CLEARED kept 1210 2/2 full"]
  }
}
