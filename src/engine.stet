// Keeps the book on disk. Commands run one at a time, and are answered once they're saved.
import bytes { Bytes }
import error
import server/state_machine
import ./book { Addendum, Book, LateArrival, Status }
import ./holds { Held }
import ./item { Cents, Count, Ending, Item, ItemId, Receipt, Sequence }
import ./memory
import ./refusal { Refusal }

pub type Command =
  | submit(id: ItemId, base: Cents, expected: Count, now: Moment)
  | post(addendum: Addendum, ending: Ending?, now: Moment)
  | end_wait(id: ItemId, ending: Ending)
  | discard(id: ItemId, now: Moment)
  | submit_if_complete(id: ItemId, base: Cents, expected: Count, now: Moment)
  | move(from: ItemId, to: ItemId, ending: Ending?, now: Moment)
  // These do as `post` and `move` do, but may use the memory that's kept for a waiting item.
  | awaited_post(addendum: Addendum, ending: Ending?, now: Moment)
  | awaited_move(from: ItemId, to: ItemId, ending: Ending?, now: Moment)

pub Command is Bytes

pub data Answer {
  status: Status?,  // of the command's item afterward, unless nobody has submitted it
  receipt: Receipt? = none,  // for a post
  released: List<Sequence> = [],  // the held addenda that it took in, set aside or moved
  newly_held: List<Sequence> = [],  // those that a move added to what its new name holds
}

// Lists are read a page at a time, so that a long one doesn't hold up the commands.
pub const page_size = 200

pub type Query =
  | status(ItemId)
  | waiting
  | clearings(List<ItemId>)
  | cleared(skip: Size)
  | late(skip: Size)
  | held(from: Int, skip: Size)

pub type Found =
  | status(Status?)
  | ids(List<ItemId>)
  | statuses(List<Status>)
  | arrivals(List<LateArrival>)
  | held(List<Held>)

pub shared port Engine = state_machine.Machine<Book, Command, Query, Answer, Refusal, Found>

// Loads the book from `folder`, and keeps it open while `serve` runs.
pub fn run(folder: Path, serve: concurrent fn() fails error.Error) {
  state_machine.run(
    Engine,
    folder,
    Book.new,
    state_machine.Config<Command> { may_grow },
    execute,
    look_up,
    serve,
  )
}

// When memory is short, an item that was let in can still get its addenda and clear, and a held
// addendum can still go.
fn may_grow(command: Command) -> Bool {
  claim result
    == (command is :submit(_, _, _, _) | :submit_if_complete(_, _, _, _)
      or command is :post(_, _, _) | :move(_, _, _, _))

  command is not :end_wait(_, _) | :discard(_, _)
    and command is not :awaited_post(_, _, _) | :awaited_move(_, _, _, _)
}

spec fn Command.item_id(self) -> ItemId {
  match self {
    :submit(id, _, _, _) | :submit_if_complete(id, _, _, _) => id
    :end_wait(id, _) | :discard(id, _) => id
    :post(addendum, _, _) | :awaited_post(addendum, _, _) => addendum.id
    :move(_, to, _, _) | :awaited_move(_, to, _, _) => to
  }
}

// These are the only reasons to refuse a command.
spec fn refusal_of(book: Book, command: Command) -> Refusal? {
  match command {
    :submit(id, _, _, _) => if book.items.has(id) { :exists } else { none }
    :submit_if_complete(id, _, _, _) if book.items.has(id) => :exists
    :submit_if_complete(id, base, expected, now) => {
      if book.holds_all(id, base, expected, now) { none } else { :incomplete }
    }
    :post(addendum, ending, _) | :awaited_post(addendum, ending, _) =>
      book.refusal_of(addendum, ending)
    :end_wait(id, _) => if book.items.has(id) { none } else { :unknown_item }
    :discard(id, _) if book.items.has(id) => :exists
    :discard(id, _) => if book.held.under(id).size == 0 { :unknown_item } else { none }
    :move(from, to, ending, _) | :awaited_move(from, to, ending, _) =>
      book.refusal_of_move(from, to, ending)
  }
}

// Every change to the saved book is a call of this, both while serving and when the log is
// replayed.
fn execute(edit book: Book, command: Command) -> Answer {
  // The state machine rolls nothing back, so a refusal has to come before any change.
  claim if refusal_of(old book, command) is some(refusal) {
    fails refusal and identical(book, old book)
  } else {
    succeeds
      and if result.status is some(status) {
        book.is_status_of(command.item_id(), status)
      } else {
        not book.items.has(command.item_id())
      }
  }

  claim if succeeds and command is :submit(id, base, expected, now) {
    book.has_submitted(old book, id, base, expected, now)
  }

  claim if succeeds and command is :submit_if_complete(id, base, expected, now) {
    book.has_submitted(old book, id, base, expected, now) and book.items[id].grade == :full
  }

  claim if succeeds and command is :discard(id, now) { book.has_discarded(old book, id, now) }

  claim if succeeds
      and command is :move(from, to, ending, now) | :awaited_move(from, to, ending, now) {
    book.has_moved(old book, from, to, ending, now)
      and result.released == (old book).held.under(from).map(held => held.addendum.sequence)
  }

  claim if succeeds
      and command is not :post(_, _, _) | :awaited_post(_, _, _)
      and command is not :move(_, _, _, _) | :awaited_move(_, _, _, _) {
    result.released == (old book).held.under(command.item_id()).map(held => held.addendum.sequence)
  }

  claim if succeeds and command is :end_wait(id, ending) {
    book.items[id].is_ended_from((old book).items[id], ending) and book.late == old book.late
  }

  claim if succeeds
      and command is :post(addendum, ending, now) | :awaited_post(addendum, ending, now) {
    receipt = (old book).receipt_for(addendum, ending)
    result.receipt == receipt and match receipt {
      :applied => book.has_applied(old book, addendum)
      :duplicate | :held_again => identical(book, old book)
      :held => book.has_held(old book, addendum, now)
      :late => book.has_logged(old book, addendum, ending, now)
    }
  }

  claim if command is :move(from, to, _, _) | :awaited_move(from, to, _, _) {
    book.keeps_items_but(old book, from, to)
  } else {
    book.keeps_other_items(old book, command.item_id())
  }

  // No command alters an item that has cleared, or a line that an operator may have listed.
  claim every id, item in old book.items {
    item.grade is none or identical(book.items.get(id), item)
  }

  claim book.cleared.starts_with(old book.cleared) and book.late.starts_with(old book.late)

  // A panic here would end the server, and end it again whenever the log was replayed.
  claim never panics

  match command {
    :submit(id, base, expected, now) => {
      released = book.held.sequences_under(id)
      book.submit(id, base, expected, now)
      Answer { status: book.status(id), released }
    }
    :submit_if_complete(id, base, expected, now) => {
      released = book.held.sequences_under(id)
      book.submit_if_complete(id, base, expected, now)
      Answer { status: book.status(id), released }
    }
    :post(addendum, ending, now) | :awaited_post(addendum, ending, now) => {
      receipt = book.post(addendum, ending, now)
      Answer { status: book.status(addendum.id), receipt }
    }
    :end_wait(id, ending) => {
      book.end_wait(id, ending)
      Answer { status: book.status(id) }
    }
    :discard(id, now) => {
      released = book.held.sequences_under(id)
      book.discard(id, now)
      Answer { status: none, released }
    }
    :move(from, to, ending, now) | :awaited_move(from, to, ending, now) => {
      released = book.held.sequences_under(from)
      newly_held = book.move(from, to, ending, now)
      Answer { status: book.status(to), released, newly_held }
    }
  }
}

fn look_up(book: Book, query: Query) -> Found {
  claim match query {
    :status(id) => result is :status(found)
      and if found is some(status) { book.is_status_of(id, status) } else { not book.items.has(id) }
    :waiting => result is :ids(ids) and ids == book.waiting_ids()
    :clearings(ids) => result is :statuses(rows) and book.are_clearings_of(ids, rows)
    :cleared(skip) => result is :statuses(rows) and book.is_cleared_page(skip, page_size, rows)
    :late(skip) => result is :arrivals(rows) and book.is_late_page(skip, page_size, rows)
    :held(from, skip) => result is :held(rows) and book.held.is_page(from, skip, page_size, rows)
  }

  claim never panics

  match query {
    :status(id) => :status(book.status(id))
    :waiting => :ids(book.waiting_ids())
    :clearings(ids) => :statuses(book.clearings(ids))
    :cleared(skip) => :statuses(book.cleared_page(skip, page_size))
    :late(skip) => :arrivals(book.late_page(skip, page_size))
    :held(from, skip) => :held(book.held.page(from, skip, page_size))
  }
}

// The functions below pass on just what they're given and told. Their one refusal is of a record
// that would take the memory that's kept for waiting clerks.
fn save(command: Command) -> Answer {
  claim if may_grow(command) and memory.is_short returned true {
    fails and state_machine.execute never called
  } else {
    state_machine.execute.calls.size == 1 and (succeeds or state_machine.execute failed _)
  }

  claim every state_machine.execute<Book, Command, Query, Answer>(_, sent) returned answer {
    succeeds and sent == command and result == answer
  }

  if may_grow(command) and memory.is_short() { fail error.unavailable("memory is short") }
  state_machine.execute(Engine, command)
}

fn ask(query: Query) -> Found {
  claim state_machine.look_up.calls.size == 1
  claim if fails { state_machine.look_up failed _ }
  claim every state_machine.look_up<Book, Command, Query, Answer, Refusal, Found>(
    _, asked,
  ) returned found {
    succeeds and asked == query and result == found
  }

  state_machine.look_up(Engine, query)
}

pub data Submitted { status: Status, released: List<Sequence> }

fn save_submission(command: Command) -> Submitted {
  claim before save(sent) { sent == command }
  claim if succeeds {
    last save returned answer
      and answer.status == result.status
      and answer.released == result.released
  } else {
    save failed _
  }

  answer = save(command)
  Submitted {
    status: answer.status else panic("the item was submitted"),
    released: answer.released,
  }
}

pub fn submit(id: ItemId, base: Cents, expected: Count) -> Submitted {
  claim before save_submission(command) {
    last Clock.now returned now and command == :submit(id, base, expected, now)
  }

  claim if succeeds { last save_submission returned result } else { save_submission failed _ }

  save_submission(:submit(id, base, expected, Clock.now()))
}

pub fn submit_if_complete(id: ItemId, base: Cents, expected: Count) -> Submitted {
  claim before save_submission(command) {
    last Clock.now returned now and command == :submit_if_complete(id, base, expected, now)
  }

  claim if succeeds { last save_submission returned result } else { save_submission failed _ }

  save_submission(:submit_if_complete(id, base, expected, Clock.now()))
}

pub fn post(addendum: Addendum, ending: Ending?, is_awaited: Bool) -> (Receipt, Status?) {
  claim before save(command) {
    last Clock.now returned now
      and if is_awaited {
        command == :awaited_post(addendum, ending, now)
      } else {
        command == :post(addendum, ending, now)
      }
  }

  claim if succeeds {
    last save returned answer and answer.receipt == result.0 and answer.status == result.1
  } else {
    save failed _
  }

  at = Clock.now()
  answer =
    save(if is_awaited { :awaited_post(addendum, ending, at) } else { :post(addendum, ending, at) })
  (answer.receipt else panic("a post has a receipt"), answer.status)
}

pub fn end_wait(id: ItemId, ending: Ending) -> Status {
  claim before save(command) { command == :end_wait(id, ending) }
  claim if succeeds { last save returned answer and result == answer.status } else { save failed _ }

  save(:end_wait(id, ending)).status else panic("an unknown item's wait can't be ended")
}

pub fn discard(id: ItemId) -> List<Sequence> {
  claim before save(command) { last Clock.now returned now and command == :discard(id, now) }
  claim if succeeds {
    last save returned answer and result == answer.released
  } else {
    save failed _
  }

  save(:discard(id, Clock.now())).released
}

pub fn move(from: ItemId, to: ItemId, ending: Ending?, is_awaited: Bool) -> Answer {
  claim before save(command) {
    last Clock.now returned now
      and if is_awaited {
        command == :awaited_move(from, to, ending, now)
      } else {
        command == :move(from, to, ending, now)
      }
  }

  claim if succeeds { last save returned result } else { save failed _ }

  at = Clock.now()
  save(if is_awaited { :awaited_move(from, to, ending, at) } else { :move(from, to, ending, at) })
}

pub fn status(id: ItemId) -> Status {
  claim if succeeds {
    ask(:status(id)) returned :status(some(result))
  } else {
    ask failed _ or ask(:status(id)) returned :status(none)
  }

  :status(found) = ask(:status(id)) else panic("expected a status")
  found else fail Refusal.unknown_item
}

pub fn waiting_ids() -> List<ItemId> {
  claim if succeeds { ask(:waiting) returned :ids(result) } else { ask failed _ }

  :ids(ids) = ask(:waiting) else panic("expected ids")
  ids
}

pub fn clearings(ids: List<ItemId>) -> List<Status> {
  claim if succeeds { ask(:clearings(ids)) returned :statuses(result) } else { ask failed _ }

  :statuses(rows) = ask(:clearings(ids)) else panic("expected statuses")
  rows
}

pub fn cleared_page(skip: Size) -> List<Status> {
  claim if succeeds { ask(:cleared(skip)) returned :statuses(result) } else { ask failed _ }

  :statuses(page) = ask(:cleared(skip)) else panic("expected statuses")
  page
}

pub fn late_page(skip: Size) -> List<LateArrival> {
  claim if succeeds { ask(:late(skip)) returned :arrivals(result) } else { ask failed _ }

  :arrivals(page) = ask(:late(skip)) else panic("expected arrivals")
  page
}

pub fn held_page(from: Int, skip: Size) -> List<Held> {
  claim if succeeds { ask(:held(from, skip)) returned :held(result) } else { ask failed _ }

  :held(page) = ask(:held(from, skip)) else panic("expected held addenda")
  page
}

// Addenda may be released between two pages, so each page starts from a serial and not a position.
pub fn each_held_page<E>(skip: Size, visit: fn([Held]) fails E) {
  var page = held_page(0, skip)
  loop {
    visit(page)
    if page.size < page_size { return }
    page = held_page(page[page.size - 1].serial + 1, 0)
  }
}
