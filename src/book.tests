// Compares the book with a plain model.
import ./model { Amount, Model, Small, Step, id_of }

fn take_step(edit book: Book, step: Step, now: Moment) -> Text {
  match step {
    :submit(name, base, expected) => book.submit(id_of(name), base, expected, now)
    :submit_if_complete(name, base, expected) =>
      book.submit_if_complete(id_of(name), base, expected, now)
    :end_wait(name, ending) => book.end_wait(id_of(name), ending)
    :post(name, sequence, cents, ending) => {
      receipt = book.post(Addendum { id: id_of(name), sequence, cents }, ending, now)
      return if receipt is :held_again { "held" } else { receipt.name }
    }
    :discard(name) => book.discard(id_of(name), now)
    :move(from, to, ending) => _ = book.move(id_of(from), id_of(to), ending, now)
    :snapshot => {
      var restored = Book.new()
      book.each_row(row => {
        restored.restore(bytes.try_decode<SavedRow>(bytes.encode(row)) else panic("unreadable row"))
      })

      expect restored == book
      book = restored
    }
  }

  "ok"
}

fn compare_with_model(steps: [Step]) {
  var book = Book.new(), model = Model {}
  for at, step in steps {
    answer = take_step(edit book, step, Moment.epoch() + 1001us * at) catch refusal { refusal.name }
    expect answer == model.take_step(step)

    for item in model.items {
      status = book.status(id_of(item.name)) else panic("an item was lost")
      expect status.grade == item.grade() and status.total == item.total()
      expect status.applied == item.applied.size and status.expected == item.expected
      expect book.waiting_ids().has(status.id) == (item.grade() is none)
    }

    expect book.cleared_page(0, 10).map(status => status.id) == model.order.map(id_of)
    expect book.held.page(0, 0, steps.size).map(held => held.addendum) == model.held
    late = book.late_page(0, steps.size)
    expect late.map(arrival => (arrival.addendum, copy arrival.kind.name)) == model.late
  }
}

test "the book agrees with a plain model, and survives a snapshot" (steps: List<Step>) {
  compare_with_model(steps)
}

// Steps that are drawn freely seldom leave a move anything to do.
test "a move agrees with the model, whatever its two names have" (
  addenda: List<(Bool, Small, Amount)>,
  base: Amount,
  ending: Ending?,
) {
  posts = addenda.map(((is_mistyped, sequence, amount)) => {
    Step.post(if is_mistyped { :a } else { :b }, sequence, amount.cents, none)
  })

  submission = Step.submit(:b, base.cents, each(0..=3))
  move = Step.move(:a, :b, each(none, ending))
  compare_with_model(posts + [move, :snapshot, submission])
  compare_with_model(posts + [submission, move, :snapshot])
}
