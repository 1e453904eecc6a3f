// Plays generated sessions against the whole server, and compares all that it says with the model.
import server/scenarios { close, start, wait, write_bytes_until }
import ./item { Cents, Ending }
import ./model { Amount, Model, Name, Small, line_for }
import ./scenes { Stop, list, receive, send, stop, with_server }

with scenarios

type Action =
  | submit(Name, Amount, Small)
  | add(Name, List<(Small, Amount)>)
  | discard(Name)
  | move(Name, Name)
  | hang_up(Name)
  | outlast_waits
  | restart(Stop)

type Actions = List<Action> where it.size <= 12

// A wait is longer than all the other actions of a session take together, since each is brief.
const wait_time = 5m
const brief = 200ms

// The empty write opens the connection if it isn't open, since only an open one can be closed.
fn disconnect(connection: Str) {
  expect receive(connection, brief) == ""
  close(connection)
}

// Each item's submitter has a connection that's named after the item.
type Session {
  model: Model = Model {},
  waiting: List<Name> = [],  // the submitters that are connected, and have had no reply
  listed: List<Text> = [],   // what LIST CLEARED last said
}

fn Session.end_waits(edit self, ending: Ending) {
  for name in Name.all { _ = @model.take_step(:end_wait(name, ending)) }
}

fn Session.submit(edit self, name: Name, base: Cents, expected: Small) {
  request = "SUBMIT {name.name} {base} {expected} {wait_time.ms()}\n"
  if @model.take_step(:submit(name, base, expected)) == "exists" {
    expect send("rival", request, brief)
      == if @waiting.has(name) { "ERR busy\n" } else { "ERR exists\n" }
  } else if @model.items.last() is some(item) and item.grade() is not none {
    expect send(name.name, request, brief) == line_for(item)
  } else {
    expect send(name.name, request, brief) == ""
    @waiting.push(name)
  }
}

// The addenda are sent together, as a busy feed would send them.
fn Session.add(edit self, name: Name, addenda: [(Small, Amount)]) {
  var requests = "", replies = ""
  for (sequence, amount) in addenda {
    requests.add("ADD {name.name} {sequence} {amount.cents}\n")
    answer = @model.take_step(:post(name, sequence, amount.cents, none))
    is_receipt = answer is "applied" | "duplicate" | "late" | "held"
    replies.add(if is_receipt { "{answer.upper_ascii()}\n" } else { "ERR {answer}\n" })
  }

  heard = write_bytes_until("feed", requests, 10s, reply => reply.bytes().size >= replies.size)
  expect heard.bytes() == replies
}

fn Session.discard(edit self, name: Name) {
  count = @model.held.count(addendum => addendum.id == name.name)
  answer = @model.take_step(:discard(name))
  expect send("operator", "DISCARD {name.name}\n", brief)
    == if answer == "ok" { "DISCARDED {count}\n" } else { "ERR {answer}\n" }
}

fn Session.move(edit self, from: Name, to: Name) {
  count = @model.held.count(addendum => addendum.id == from.name)
  answer = @model.take_step(:move(from, to, none))
  expect send("operator", "MOVE {from.name} {to.name}\n", brief)
    == if answer == "ok" { "MOVED {count}\n" } else { "ERR {answer}\n" }
}

fn Session.restart(edit self, how: Stop) {
  @end_waits(:interrupted)
  stop(how)
  if how is :sigterm { @check_submitters() }
  @waiting.clear()
  start([])
  for connection in ["a", "b", "rival", "feed", "operator"] { disconnect(connection) }
}

fn Session.act(edit self, action: Action) {
  match action {
    :submit(name, base, expected) => @submit(name, base.cents, expected)
    :add(name, addenda) => @add(name, addenda)
    :discard(name) => @discard(name)
    :move(from, to) => @move(from, to)
    :hang_up(name) => {
      disconnect(name.name)
      wait(10ms)
      _ = @model.take_step(:end_wait(name, :hangup))
      @waiting.retain(other => other != name)
    }
    :outlast_waits => {
      wait(wait_time)
      @end_waits(:timeout)
    }
    :restart(how) => @restart(how)
  }
}

// A submitter hears nothing until its item clears, and then hears how it did.
fn Session.check_submitters(edit self) {
  for item in @model.items {
    if not @waiting.has(item.name) { continue }
    has_cleared = item.grade() is not none
    expect receive(item.name.name, brief) == if has_cleared { line_for(item) } else { "" }
    if has_cleared { @waiting.retain(name => name != item.name) }
  }
}

fn clearings() -> List<Text> {
  var lines = send("operator", "LIST CLEARED\n", brief).lines().map(line => "{line}\n")
  end = lines.pop()
  expect end == "END {lines.size}\n"
  lines
}

fn Session.check_operator(edit self) {
  for name in Name.all {
    item = @model.items.first_where(each => each.name == name)
    expect send("operator", "STATUS {name.name}\n", brief)
      == (item.map(line_for) else "ERR unknown_item\n")
  }

  // Items that clear at the same moment may be listed in either order, but then keep their places.
  cleared = clearings()
  expect cleared.starts_with(@listed)
  expect cleared.sorted()
    == @model.items.filter(item => item.grade() is not none).map(line_for).sorted()
  @listed = cleared

  late = @model.late.map(((addendum, kind)) => {
    "LATE {addendum.id} {addendum.sequence} {addendum.cents} {kind}"
  })

  expect list("LATE", brief) == late + ["END {late.size}"]

  held = @model.held.map(addendum => "HELD {addendum.id} {addendum.sequence} {addendum.cents}")
  expect list("HELD", brief) == held + ["END {held.size}"]
}

fn play(actions: [Action]) {
  with_server(() => {
    var session = Session {}
    for action in actions {
      session.act(action)
      session.check_submitters()
      session.check_operator()
    }
  })
}

// A session begins with a waiting item, so that few of its actions are wasted on an empty book.
test "the server tells everyone what the model does" (base: Amount, actions: Actions) {
  play([Action.submit(:a, base, 2)] + actions)
}

type Interlude = List<Action> where it.size <= 4

test "the server does as the model with addenda that come first" (
  early: List<(Small, Amount)>,
  between: Interlude,
  base: Amount,
  expected: Small,
) {
  play([Action.add(:a, early)] + between + [:submit(:a, base, expected)])
}

test "the server does as the model with addenda that are moved" (
  mistyped: List<(Small, Amount)>,
  own: List<(Small, Amount)>,
  between: Interlude,
  base: Amount,
  expected: Small,
) {
  added = [Action.add(:a, mistyped), :add(:b, own)]
  (submission, move) = (Action.submit(:b, base, expected), Action.move(:a, :b))
  (first, last) = each((submission, move), (move, submission))
  play(added + [first] + between + [last])
}
