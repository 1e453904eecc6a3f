// addendum-server --listen HOST:PORT [--data DIR]
//
// Clears purchase items once their addenda have arrived, or their submitters stop waiting.
// README.md describes the protocol.

import cli
import net
import system
import tasks
import server/listener
import server/state_machine
import ./background
import ./clearing
import ./engine { Engine }
import ./posting
import ./submitter
import ./talk
import ./tally { Counts, Tally }
import ./waits { Desk, Waits }

// No other code can change the book, so nothing goes around the checks that these make on a wait.
claim never uses state_machine.execute except [
  engine.submit,
  engine.submit_if_complete,
  engine.post,
  engine.end_wait,
  engine.discard,
  engine.move,
]

claim never uses state_machine.call_all except [state_machine.execute, state_machine.look_up]
claim never uses engine.submit except [submitter.Submitter.submit_and_wait]
claim never uses engine.submit_if_complete except [submitter.clear_at_once]
claim never uses engine.discard except [talk.respond]
claim never uses engine.move except [posting.move]
claim never uses engine.post except [posting.post]
claim never uses engine.end_wait except [clearing.save_ending]

data Options is cli.Cli {
  listen: net.Address,  // where submitters, feeds and operators connect
  data: cli.File?,      // the folder that holds the records (data by default)
}

fn serve(address: net.Address, folder: Path, limits: listener.Options) {
  with Engine = state_machine.new() {
    engine.run(folder, () => {
      with Waits = Desk.new(engine.waiting_ids(), limits.effective_max_connections()),
          Tally = Counts.new() {
        engine.each_held_page(0, page => tally.count_held(page))
        background.sweep()  // so that the first client already finds those items cleared
        listen(address, limits)
      }
    })
  }
}

fn listen(address: net.Address, limits: listener.Options) {
  has_listened = listener.serve(
    address.host,
    address.port,
    limits,
    port => Console.line("listening on {address.line_with_port(port)}"),
    connection => talk.handle_connection(edit connection),
    talk.send_goodbye,
    background: background.keep_catching_up,
  )
  if not has_listened { tasks.quit(1) }
}

// Tests call this with room for only a few connections.
pub fn run(limits: listener.Options) {
  system.private_file_modes()  // so that this machine's other users can't read what it saves
  options = cli.read<Options>("addendum-server")
  serve(options.listen, options.data?.path() else "data", limits)
}

// The exit code is 2 for a bad option, 3 if the data is in use, 4 if it's damaged, and 1 for any
// other failure.
fn main() { run(talk.options) }
