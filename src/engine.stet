// Keeps the book on disk. Commands run one at a time, and are answered once they're saved.
import error
import server/state_machine
import ./addendum { Addendum, LateArrival }
import ./book { Book, Status }
import ./commands { Answer, Command, WaitState }
import ./holds { Held }
import ./item { Cents, Count, Ending, ItemId, Receipt }
import ./memory
import ./refusal { Refusal }
import ./tally

// Lists are read a page at a time, so that a long one doesn't hold up the commands.
pub const page_size = 200

pub type Query =
  | status(ItemId)
  | waiting
  | clearings(List<ItemId>)
  | cleared(skip: Size)
  | late(skip: Size)
  | held(from: Int, skip: Size)

pub type Found =
  | status(Status?)
  | ids(List<ItemId>)
  | statuses(List<Status>)
  | arrivals(List<LateArrival>)
  | held(List<Held>)

pub shared port Engine = state_machine.Machine<Book, Command, Query, Answer, Refusal, Found>

// Loads the book from `folder`, and keeps it open while `serve` runs.
pub fn run(folder: Path, serve: concurrent fn() fails error.Error) {
  state_machine.run(
    Engine,
    folder,
    Book.new,
    state_machine.Config<Command> { may_grow },
    commands.execute,
    look_up,
    serve,
  )
}

// When memory is short, an item that was let in can still get its addenda and clear, and a held
// addendum can still go.
fn may_grow(command: Command) -> Bool {
  claim result
    == (command is :submit(_, _, _, _) | :submit_if_complete(_, _, _, _)
      or (command is :post(_, wait, _) | :move(_, _, wait, _) and wait != :awaited))

  command is not :end_wait(_, _) | :discard(_, _) | :post(_, :awaited, _) | :move(_, _, :awaited, _)
}

fn look_up(book: Book, query: Query) -> Found {
  claim match query {
    :status(id) => result is :status(found)
      and if found is some(status) { book.is_status_of(id, status) } else { not book.items.has(id) }
    :waiting => result is :ids(ids) and ids == book.waiting_ids()
    :clearings(ids) => result is :statuses(rows) and book.are_clearings_of(ids, rows)
    :cleared(skip) => result is :statuses(rows) and book.is_cleared_page(skip, page_size, rows)
    :late(skip) => result is :arrivals(rows) and book.is_late_page(skip, page_size, rows)
    :held(from, skip) => result is :held(rows) and book.held.is_page(from, skip, page_size, rows)
  }

  claim never panics

  match query {
    :status(id) => :status(book.status(id))
    :waiting => :ids(book.waiting_ids())
    :clearings(ids) => :statuses(book.clearings(ids))
    :cleared(skip) => :statuses(book.cleared_page(skip, page_size))
    :late(skip) => :arrivals(book.late_page(skip, page_size))
    :held(from, skip) => :held(book.held.page(from, skip, page_size))
  }
}

// The functions below pass on just what they're given and told. Their one refusal is of a record
// that would take the memory that's kept for waiting clerks. Every change goes through this one,
// which keeps the tally in step with the book.
fn save(command: Command) -> Answer {
  claim if may_grow(command) and memory.is_short returned true {
    fails and state_machine.execute never called
  } else {
    state_machine.execute.calls.size == 1 and (succeeds or state_machine.execute failed _)
  }

  claim every state_machine.execute<Book, Command, Query, Answer>(_, sent) returned answer {
    succeeds and sent == command and result == answer
  }

  // Nothing is held before it's in the tally.
  claim before state_machine.execute { tally.begin(command) returned _ }

  if may_grow(command) and memory.is_short() { fail error.unavailable("memory is short") }
  tally.begin(command)
  answer = state_machine.execute(Engine, command) catch e {
    is_unsure = e is error.Error(failure) and not failure.had_no_effect()
    if not is_unsure { tally.cancel(command) }
    fail e
  }

  tally.confirm(command, answer)
  answer
}

fn ask(query: Query) -> Found {
  claim state_machine.look_up.calls.size == 1
  claim if fails { state_machine.look_up failed _ }
  claim every state_machine.look_up<Book, Command, Query, Answer, Refusal, Found>(
    _, asked,
  ) returned found {
    succeeds and asked == query and result == found
  }

  state_machine.look_up(Engine, query)
}

fn save_submission(command: Command) -> Status {
  claim before save(sent) { sent == command }
  claim if succeeds { last save returned answer and answer.status == result } else { save failed _ }

  save(command).status else panic("the item was submitted")
}

pub fn submit(id: ItemId, base: Cents, expected: Count) -> Status {
  claim before save_submission(command) {
    last Clock.now returned now and command == :submit(id, base, expected, now)
  }

  claim if succeeds { last save_submission returned result } else { save_submission failed _ }

  save_submission(:submit(id, base, expected, Clock.now()))
}

pub fn submit_if_complete(id: ItemId, base: Cents, expected: Count) -> Status {
  claim before save_submission(command) {
    last Clock.now returned now and command == :submit_if_complete(id, base, expected, now)
  }

  claim if succeeds { last save_submission returned result } else { save_submission failed _ }

  save_submission(:submit_if_complete(id, base, expected, Clock.now()))
}

pub fn post(addendum: Addendum, wait: WaitState) -> (Receipt, Status?) {
  claim before save(command) {
    last Clock.now returned now and command == :post(addendum, wait, now)
  }

  claim if succeeds {
    last save returned answer and answer.receipt == result.0 and answer.status == result.1
  } else {
    save failed _
  }

  answer = save(:post(addendum, wait, Clock.now()))
  (answer.receipt else panic("a post has a receipt"), answer.status)
}

pub fn end_wait(id: ItemId, ending: Ending) -> Status {
  claim before save(command) { command == :end_wait(id, ending) }
  claim if succeeds { last save returned answer and result == answer.status } else { save failed _ }

  save(:end_wait(id, ending)).status else panic("an unknown item's wait can't be ended")
}

// Returns how many addenda were set aside.
pub fn discard(id: ItemId) -> Size {
  claim before save(command) { last Clock.now returned now and command == :discard(id, now) }
  claim if succeeds {
    last save returned answer and result == answer.released.size
  } else {
    save failed _
  }

  save(:discard(id, Clock.now())).released.size
}

pub fn move(from: ItemId, to: ItemId, wait: WaitState) -> Answer {
  claim before save(command) {
    last Clock.now returned now and command == :move(from, to, wait, now)
  }

  claim if succeeds { last save returned result } else { save failed _ }

  save(:move(from, to, wait, Clock.now()))
}

pub fn status(id: ItemId) -> Status {
  claim if succeeds {
    ask(:status(id)) returned :status(some(result))
  } else {
    ask failed _ or ask(:status(id)) returned :status(none)
  }

  :status(found) = ask(:status(id)) else panic("expected a status")
  found else fail Refusal.unknown_item
}

pub fn waiting_ids() -> List<ItemId> {
  claim if succeeds { ask(:waiting) returned :ids(result) } else { ask failed _ }

  :ids(ids) = ask(:waiting) else panic("expected ids")
  ids
}

pub fn clearings(ids: List<ItemId>) -> List<Status> {
  claim if succeeds { ask(:clearings(ids)) returned :statuses(result) } else { ask failed _ }

  :statuses(rows) = ask(:clearings(ids)) else panic("expected statuses")
  rows
}

pub fn cleared_page(skip: Size) -> List<Status> {
  claim if succeeds { ask(:cleared(skip)) returned :statuses(result) } else { ask failed _ }

  :statuses(page) = ask(:cleared(skip)) else panic("expected statuses")
  page
}

pub fn late_page(skip: Size) -> List<LateArrival> {
  claim if succeeds { ask(:late(skip)) returned :arrivals(result) } else { ask failed _ }

  :arrivals(page) = ask(:late(skip)) else panic("expected arrivals")
  page
}

pub fn held_page(from: Int, skip: Size) -> List<Held> {
  claim if succeeds { ask(:held(from, skip)) returned :held(result) } else { ask failed _ }

  :held(page) = ask(:held(from, skip)) else panic("expected held addenda")
  page
}

// Addenda may be released between two pages, so each page starts from a serial and not a position.
pub fn each_held_page<E>(skip: Size, visit: fn([Held]) fails E) {
  var page = held_page(0, skip)
  loop {
    visit(page)
    if page.size < page_size { return }
    page = held_page(page[page.size - 1].serial + 1, 0)
  }
}
