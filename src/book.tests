// Compares the book with a model that's written from the spec, and works everything out afresh.

type Name = a | b
type Small = Int where 0 <= it <= 3

type Step =
  | submit(Name, Cents, Small)
  | post(Name, Small, Cents, Ending?)
  | end_wait(Name, Ending)
  | snapshot

data ModelItem {
  name: Name,
  base: Int,
  expected: Small,
  applied: List<(Int, Int)> = [],
  ending: Ending? = none,
}

fn ModelItem.total(self) -> i128 { i128(@base) + @applied.sum(((_, cents)) => i128(cents)) }

fn ModelItem.grade(self) -> Grade? {
  if @ending is some(ending) { return :downgraded(ending) }
  if @applied.size == @expected { :full } else { none }
}

data Model {
  items: List<ModelItem> = [],
  order: List<Name> = [],
  late: List<(Addendum, Bool)> = [],
}

// Returns the name of the receipt or the refusal, or else "ok".
fn Model.take_step(edit self, step: Step) -> Text {
  match step {
    :submit(name, base, expected) => {
      if @items.any(item => item.name == name) { return "exists" }
      @items.push(ModelItem { name, base, expected })
      "ok"
    }
    :end_wait(name, ending) => {
      edit item = @items.first_where(each => each.name == name) else return "unknown_item"
      if item.grade() is none { item.ending = ending }
      "ok"
    }
    :post(name, sequence, cents, ending) => {
      edit item = @items.first_where(each => each.name == name) else return "unknown_item"
      if item.grade() is none { item.ending = ending }
      is_repeat = item.applied.has((sequence, cents))
      if item.grade() is not none {
        @late.push((Addendum { id: id_of(name), sequence, cents }, is_repeat))
        return "late"
      }

      if is_repeat { return "duplicate" }
      if item.applied.any(((number, _)) => number == sequence) { return "conflict" }
      if not (1 <= sequence <= item.expected) { return "bad_sequence" }
      if Int.of(item.total() + cents) is none { return "overflow" }
      item.applied.push((sequence, cents))
      "applied"
    }
    :snapshot => "ok"
  }
}

fn id_of(name: Name) -> ItemId { name.name }

fn take_step(edit book: Book, step: Step) -> Text {
  match step {
    :submit(name, base, expected) => book.submit(id_of(name), base, expected)
    :end_wait(name, ending) => book.end_wait(id_of(name), ending)
    :post(name, sequence, cents, ending) => {
      return book.post(Addendum { id: id_of(name), sequence, cents }, ending, Moment.epoch()).name
    }
    :snapshot => {
      var restored = Book.new()
      book.each_row(row => {
        restored.restore(bytes.try_decode<SavedRow>(bytes.encode(row)) else panic("unreadable row"))
      })

      book = restored
    }
  }

  "ok"
}

test "the book agrees with a plain model, and survives a snapshot" (steps: List<Step>) {
  var book = Book.new(), model = Model {}
  for step in steps {
    answer = take_step(edit book, step) catch refusal { refusal.name }
    expect answer == model.take_step(step)

    for item in model.items {
      if item.grade() is not none { model.order.push_unique(item.name) }
      status = book.status(id_of(item.name)) else panic("an item was lost")
      expect status.grade == item.grade() and status.total == item.total()
      expect status.applied == item.applied.size and status.expected == item.expected
      expect book.waiting_ids().has(status.id) == (item.grade() is none)
    }

    expect book.cleared_page(0, 10).map(status => status.id) == model.order.map(id_of)
    late = book.late_page(0, steps.size)
    expect late.map(arrival => (arrival.addendum, arrival.is_repeat)) == model.late
  }
}
