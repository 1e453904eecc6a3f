// Runs the server while its memory seems nearly full. test/memory_*.py really fill it.
import runtime
import tasks
import server/scenarios { wait, write_bytes, write_bytes_until }
import ./scenes { list, receive, send, with_server }

with scenarios

test "a clerk who doesn't fit is turned away with nothing recorded, and can come back" {
  with_server(() => {
    expect send("first", "SUBMIT po-1 1000 1 60000\n") == ""
    runtime.simulate_memory_shortage(true)
    reply = write_bytes("second", "SUBMIT po-2 1000 1 60000\nSUBMIT po-3 5 0 0\n", 1s)
    expect reply.bytes() == "ERR server_full\n" and reply.is_closed()
    expect send("operator", "STATUS po-1\nSTATUS po-2\nSTATUS po-3\n")
      == "WAITING po-1 1000 0/1\nERR unknown_item\nERR unknown_item\n"

    runtime.simulate_memory_shortage(false)
    expect send("again", "SUBMIT po-2 1000 1 60000\n") == ""
    expect send("operator", "STATUS po-2\n") == "WAITING po-2 1000 0/1\n"
  })
}

test "a clerk who has waited keeps its connection when its next submission doesn't fit" {
  with_server(() => {
    expect send("clerk", "SUBMIT po-1 1000 1 3000\nSUBMIT po-2 1000 1 3000\nSTATUS po-2\n") == ""
    runtime.simulate_memory_shortage(true)
    wait(3s)
    expect receive("clerk")
      == "CLEARED po-1 1000 0/1 downgraded timeout\nERR unavailable\nERR unknown_item\n"
  })
}

test "short memory refuses even a repeat, but a discard works and a move gets its own error" {
  with_server(() => {
    expect send("feed", "ADD typo 1 7\nADD typo 3 9\nADD junk 1 1\n") == "HELD\n".repeat(3)
    expect send("clerk", "SUBMIT w 100 2 600000\n") == ""
    runtime.simulate_memory_shortage(true)
    expect send("feed", "ADD junk 1 1\nSUBMIT junk 5 1 0\n") == "ERR unavailable\n".repeat(2)
    expect send("operator", "MOVE typo w\nSTATUS w\nDISCARD junk\n")
      == "ERR bad_sequence\nWAITING w 100 0/2\nDISCARDED 1\n"
    expect list("LATE") == ["LATE junk 1 1 discarded", "END 1"]
    expect list("HELD") == ["HELD typo 1 7", "HELD typo 3 9", "END 2"]
  })
}

// Sends an addendum of one cent for each number, all at once, and returns the replies.
fn post(feed: Str, id: Str, numbers: [Int]) -> List<Text> {
  if numbers.is_empty() { return [] }
  requests = numbers.map(number => "ADD {id} {number} 1\n").join("")
  heard = write_bytes_until(feed, requests, 1m, reply => {
    reply.bytes().count(byte => byte == '\n') == numbers.size
  })

  heard.bytes().utf8_lossy().lines().map(line => copy line)
}

fn expect_each(reply: Str, id: Str, after: Int, count: Size) {
  expect post("feed-{id}", id, List.filled_by(count, i => after + i + 1)).all(line => line == reply)
}

table Many | count: Size {
  no       | 0
  one      | 1
  ten      | 10
  hundred  | 100
}

// How many of an item's addenda are applied before memory runs short, are moved to it afterward,
// and are sent afterward. Its feed may also repeat itself, or send numbers that it doesn't expect.
data Plan { early: Many, moved: Many, sent: Many, mistakes: Many }
type Plans = List<Plan> where 1 <= it.size <= 3

// The last addendum is always one that's moved.
fn Plan.expected(self) -> Int { @early.count + @sent.count + @moved.count + 1 }

test "while memory is short, each waiting item gets its addenda, and nothing else is recorded" (
  plans: Plans,
) {
  with_server(() => {
    expect send("operator", "SUBMIT done 1 0 0\nADD stray 1 1\n")
      == "CLEARED done 1 0/0 full\nHELD\n"
    for i, plan in plans {
      expect send("clerk-{i}", "SUBMIT po-{i} 0 {plan.expected()} 3600000\n") == ""
      expect_each("APPLIED", "po-{i}", 0, plan.early.count)
      expect_each("HELD", "typo-{i}", plan.early.count + plan.sent.count, plan.moved.count + 1)
      scenarios.close("feed-typo-{i}")
    }

    runtime.simulate_memory_shortage(true)
    _ = tasks.map_index(plans.size, i => {
      (id, plan) = ("po-{i}", plans[i])
      expect_each("DUPLICATE", id, 0, min(plan.early.count, plan.mistakes.count))
      expect_each("ERR bad_sequence", id, plan.expected(), plan.mistakes.count)
      expect_each("APPLIED", id, plan.early.count, plan.sent.count)
      expect send("feed-{id}", "MOVE typo-{i} {id}\n") == "MOVED {plan.moved.count + 1}\n"
      total = plan.expected()
      expect receive("clerk-{i}") == "CLEARED {id} {total} {total}/{total} full\n"
    })

    others = "SUBMIT new 1 0 0\nADD new 1 1\nADD po-0 1 1\nMOVE stray new\nMOVE stray done\n"
    expect send("operator", "{others}LIST LATE\n") == "ERR unavailable\n".repeat(5) + "END 0\n"
  })
}

test "short memory allows a waiting item 100 addenda, which no other item can use up" {
  with_server(() => {
    for id in ["a", "b"] {
      expect send("clerk-{id}", "SUBMIT {id} 0 101 3600000\n") == ""
    }

    runtime.simulate_memory_shortage(true)
    for id in ["a", "b"] {
      expect_each("APPLIED", id, 0, 100)
      expect_each("ERR unavailable", id, 100, 1)
    }

    runtime.simulate_memory_shortage(false)
    expect_each("APPLIED", "a", 100, 1)
    expect receive("clerk-a") == "CLEARED a 101 101/101 full\n"
  })
}
