// Keeps the book on disk. Commands run one at a time, and are answered once they're saved.
import bytes { Bytes }
import error
import server/state_machine
import ./book { Book, Status }
import ./item { Cents, Count, Ending, ItemId }
import ./refusal { Refusal }

pub type Command =
  | submit(id: ItemId, base: Cents, expected: Count)
  | end_wait(id: ItemId, ending: Ending)

pub Command is Bytes

pub shared port Engine = state_machine.Machine<Book, Command, ItemId, Status, Refusal, Status?>

// Loads the book from `folder`, and keeps it open while `serve` runs.
pub fn run(folder: Path, serve: concurrent fn() fails error.Error) {
  state_machine.run(
    Engine,
    folder,
    Book.new,
    state_machine.Config<Command> { may_grow },
    execute,
    (book, id) => book.status(id),
    serve,
  )
}

// An item that was let in can still clear when memory is short.
fn may_grow(command: Command) -> Bool { command is not :end_wait(_, _) }

fn execute(edit book: Book, command: Command) -> Status {
  match command {
    :submit(id, base, expected) => {
      book.submit(id, base, expected)
      status_after(book, id)
    }
    :end_wait(id, ending) => {
      book.end_wait(id, ending)
      status_after(book, id)
    }
  }
}

fn status_after(book: Book, id: ItemId) -> Status {
  book.status(id) else panic("a command on an unknown item is refused")
}

pub fn submit(id: ItemId, base: Cents, expected: Count) -> Status {
  state_machine.execute(Engine, :submit(id, base, expected))
}

pub fn end_wait(id: ItemId, ending: Ending) -> Status {
  state_machine.execute(Engine, :end_wait(id, ending))
}
