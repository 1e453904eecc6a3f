// Keeps the book on disk. Commands run one at a time, and are answered once they're saved.
import bytes { Bytes }
import error
import server/state_machine
import ./book { Addendum, Book, Status }
import ./item { Cents, Count, Ending, ItemId, Receipt }
import ./refusal { Refusal }

pub type Command =
  | submit(id: ItemId, base: Cents, expected: Count)
  | post(Addendum)
  | end_wait(id: ItemId, ending: Ending)

pub Command is Bytes

// How the command's item stands afterward. Only a post has a receipt.
pub data Answer { status: Status, receipt: Receipt? = none }

pub shared port Engine = state_machine.Machine<Book, Command, ItemId, Answer, Refusal, Status?>

// Loads the book from `folder`, and keeps it open while `serve` runs.
pub fn run(folder: Path, serve: concurrent fn() fails error.Error) {
  state_machine.run(
    Engine,
    folder,
    Book.new,
    state_machine.Config<Command> { may_grow },
    execute,
    (book, id) => book.status(id),
    serve,
  )
}

// An item that was let in can still clear when memory is short.
fn may_grow(command: Command) -> Bool { command is not :end_wait(_, _) }

fn execute(edit book: Book, command: Command) -> Answer {
  match command {
    :submit(id, base, expected) => {
      book.submit(id, base, expected)
      Answer { status: status_after(book, id) }
    }
    :post(addendum) => {
      receipt = book.post(addendum)
      Answer { status: status_after(book, addendum.id), receipt }
    }
    :end_wait(id, ending) => {
      book.end_wait(id, ending)
      Answer { status: status_after(book, id) }
    }
  }
}

fn status_after(book: Book, id: ItemId) -> Status {
  book.status(id) else panic("a command on an unknown item is refused")
}

pub fn submit(id: ItemId, base: Cents, expected: Count) -> Status {
  state_machine.execute(Engine, :submit(id, base, expected)).status
}

pub fn post(addendum: Addendum) -> (Receipt, Status) {
  answer = state_machine.execute(Engine, :post(addendum))
  (answer.receipt else panic("a post has a receipt"), answer.status)
}

pub fn end_wait(id: ItemId, ending: Ending) -> Status {
  state_machine.execute(Engine, :end_wait(id, ending)).status
}
