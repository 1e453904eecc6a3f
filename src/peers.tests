// Scripted submitters, feeds and operators, against the whole server on simulated sockets.
import fake_net
import sim
import system { FakeDisk, FakeEnv }
import test_peers { Client, Step, send, with_peers }
import ./main

const port = 8090

data Heard { peer: Text, line: Text }

// Keeps every line that the server has sent to any peer, in order.
shared port Transcript = Lines { add, all }

type Lines { lines: List<Heard> = [] }

fn Lines.add(edit self, take heard: Heard) { @lines.push(heard) }

fn Lines.all(self) -> List<Heard> { @lines }

with fake_net, Fs, Disk, FileInfo, FileControl = FakeDisk.new(), Transcript = Lines {}
with Env = FakeEnv { arguments: ["--listen", "127.0.0.1:{port}"] }

fn heard_by(peer: Str) -> List<Text> {
  Transcript.all().filter(heard => heard.peer == peer).map(heard => heard.line)
}

// A peer that connects `at_ms` into the run, sends `text`, and then takes any further steps.
fn peer(name: Str, at_ms: Int, text: Str, then: [Step] = []) -> Client {
  Client { name, steps: [Step { after_ms: at_ms, action: :dial(port) }, send(0, text)] + then }
}

fn play(clients: [Client], time: Duration) {
  outcome = with_peers(
    time,
    [],
    clients,
    (event, received) => {
      while test_peers.read_line(edit received) is some(line) {
        Transcript.add(Heard { peer: event.peer, line: line.utf8_lossy() })
      }

      []
    },
    () => main.main(),
  )
  expect outcome.unfinished_steps.is_empty()
}

test "however a submitter hangs up, its item clears with what it had, and the rest is late" {
  hang_up = each(test_peers.Action.close, :reset, :shutdown)
  play(
    [
      peer("clerk", 100, "SUBMIT po-1 1000 2 60000\n", [Step { after_ms: 500, action: hang_up }]),
      peer("feed", 300, "ADD po-1 1 250\n", [send(500, "ADD po-1 2 40\nSTATUS po-1\n")]),
    ],
    2s,
  )

  cleared = "CLEARED po-1 1250 1/2 downgraded hangup"
  expect heard_by("feed") == ["APPLIED", "LATE", cleared]
  if hang_up is :shutdown { expect heard_by("clerk") == [cleared] }
}

test "a hang-up ends the waits of the submissions that were sent ahead, too" {
  requests = "SUBMIT po-1 1 1 60000\nSUBMIT po-2 2 1 60000\nSUBMIT po-3 3 1 60000\n"
  clerk = peer("clerk", 100, requests, [Step { after_ms: each(0, 100), action: :shutdown }])
  play([clerk, peer("feed", 300, "ADD po-2 1 5\n")], 2s)

  expect heard_by("clerk") == [1, 2, 3].map(n => "CLEARED po-{n} {n} 0/1 downgraded hangup")
  expect heard_by("feed") == ["LATE"]
}
