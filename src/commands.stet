// The commands that change the book. They're logged, and run again after a crash.
import bytes { Bytes }
import ./addendum { Addendum }
import ./book { Book, Status }
import ./item { Cents, Count, Ending, ItemId, Receipt, Sequence }
import ./refusal { Refusal }

// How an item's wait stood when an addendum or a move had its turn.
pub type WaitState =
  | over(Ending)  // The book may not have heard that yet.
  | awaited       // Its clerk is waiting, and this may use the memory that's kept for it.
  | ordinary      // There's no such wait, or the item has used up what was kept for it.

pub fn WaitState.ending(self) -> Ending? {
  claim every reason: Ending { (result == reason) == (self == :over(reason)) }

  if self is :over(reason) { reason } else { none }
}

pub type Command =
  | submit(id: ItemId, base: Cents, expected: Count, now: Moment)
  | post(addendum: Addendum, wait: WaitState, now: Moment)
  | end_wait(id: ItemId, ending: Ending)
  | discard(id: ItemId, now: Moment)
  | submit_if_complete(id: ItemId, base: Cents, expected: Count, now: Moment)
  | move(from: ItemId, to: ItemId, wait: WaitState, now: Moment)

pub Command is Bytes

pub data Answer {
  status: Status?,  // of the command's item afterward, unless nobody has submitted it
  receipt: Receipt? = none,  // for a post
  released: List<Sequence> = [],  // the held addenda that it took in, set aside or moved
  newly_held: List<Sequence> = [],  // those that a move added to what its new name holds
}

spec fn Command.item_id(self) -> ItemId {
  match self {
    :submit(id, _, _, _) | :submit_if_complete(id, _, _, _) => id
    :end_wait(id, _) | :discard(id, _) => id
    :post(addendum, _, _) => addendum.id
    :move(_, to, _, _) => to
  }
}

// These are the only reasons to refuse a command.
spec fn refusal_of(book: Book, command: Command) -> Refusal? {
  match command {
    :submit(id, _, _, _) => if book.items.has(id) { :exists } else { none }
    :submit_if_complete(id, _, _, _) if book.items.has(id) => :exists
    :submit_if_complete(id, base, expected, now) => {
      if book.holds_all(id, base, expected, now) { none } else { :incomplete }
    }
    :post(addendum, wait, _) => book.refusal_of(addendum, wait.ending())
    :end_wait(id, _) => if book.items.has(id) { none } else { :unknown_item }
    :discard(id, _) if book.items.has(id) => :exists
    :discard(id, _) => if book.held.under(id).size == 0 { :unknown_item } else { none }
    :move(from, to, wait, _) => book.refusal_of_move(from, to, wait.ending())
  }
}

// Every change to the saved book is a call of this, both while serving and when the log is
// replayed.
pub fn execute(edit book: Book, command: Command) -> Answer {
  // The state machine rolls nothing back, so a refusal has to come before any change.
  claim if refusal_of(old book, command) is some(refusal) {
    fails refusal and identical(book, old book)
  } else {
    succeeds
      and if result.status is some(status) {
        book.is_status_of(command.item_id(), status)
      } else {
        not book.items.has(command.item_id())
      }
  }

  claim if succeeds and command is :submit(id, base, expected, now) {
    book.has_submitted(old book, id, base, expected, now)
  }

  claim if succeeds and command is :submit_if_complete(id, base, expected, now) {
    book.has_submitted(old book, id, base, expected, now) and book.items[id].grade == :full
  }

  claim if succeeds and command is :discard(id, now) { book.has_discarded(old book, id, now) }

  claim if succeeds and command is :move(from, to, wait, now) {
    book.has_moved(old book, from, to, wait.ending(), now)
      and result.released == (old book).held.under(from).map(held => held.addendum.sequence)
  }

  claim if succeeds and command is not :post(_, _, _) | :move(_, _, _, _) {
    result.released == (old book).held.under(command.item_id()).map(held => held.addendum.sequence)
  }

  claim if succeeds and command is :end_wait(id, ending) {
    book.items[id].is_ended_from((old book).items[id], ending) and book.late == old book.late
  }

  claim if succeeds and command is :post(addendum, wait, now) {
    receipt = (old book).receipt_for(addendum, wait.ending())
    result.receipt == receipt and match receipt {
      :applied => book.has_applied(old book, addendum)
      :duplicate | :held_again => identical(book, old book)
      :held => book.has_held(old book, addendum, now)
      :late => book.has_logged(old book, addendum, wait.ending(), now)
    }
  }

  claim if command is :move(from, to, _, _) {
    book.keeps_items_and_held_except_two(old book, from, to)
  } else {
    book.keeps_items_and_held_except_one(old book, command.item_id())
  }

  // No command alters an item that has cleared, or a line that an operator may have listed.
  claim every id, item in old book.items {
    item.grade is none or identical(book.items.get(id), item)
  }

  claim book.cleared.starts_with(old book.cleared) and book.late.starts_with(old book.late)

  // A panic here would end the server, and end it again whenever the log was replayed.
  claim never panics

  match command {
    :submit(id, base, expected, now) => {
      released = book.held.sequences_under(id)
      book.submit(id, base, expected, now)
      Answer { status: book.status(id), released }
    }
    :submit_if_complete(id, base, expected, now) => {
      released = book.held.sequences_under(id)
      book.submit_if_complete(id, base, expected, now)
      Answer { status: book.status(id), released }
    }
    :post(addendum, wait, now) => {
      receipt = book.post(addendum, wait.ending(), now)
      Answer { status: book.status(addendum.id), receipt }
    }
    :end_wait(id, ending) => {
      book.end_wait(id, ending)
      Answer { status: book.status(id) }
    }
    :discard(id, now) => {
      released = book.held.sequences_under(id)
      book.discard(id, now)
      Answer { status: none, released }
    }
    :move(from, to, wait, now) => {
      released = book.held.sequences_under(from)
      newly_held = book.move(from, to, wait.ending(), now)
      Answer { status: book.status(to), released, newly_held }
    }
  }
}
