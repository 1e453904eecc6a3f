// A model that's written from the spec, and works everything out afresh. The book and the whole
// server are both compared with it.
import ./addendum { Addendum }
import ./item { Cents, Ending, Grade, ItemId }

pub type Name = a | b
pub type Small = Int where 0 <= it <= 3

// Few amounts, so that repeats are common, and some that overflow.
pub table Amount | cents: Cents {
  surcharge      | 250
  correction     | -75
  largest        | Int.max_value()
  smallest       | Int.min_value()
}

pub type Step =
  | submit(Name, Cents, Small)
  | submit_if_complete(Name, Cents, Small)
  | post(Name, Small, Cents, Ending?)
  | end_wait(Name, Ending)
  | discard(Name)
  | move(from: Name, to: Name, ending: Ending?)
  | snapshot

pub data ModelItem {
  name: Name,
  base: Int,
  expected: Small,
  applied: List<(Int, Int)> = [],
  ending: Ending? = none,
}

pub fn ModelItem.total(self) -> i128 { i128(@base) + @applied.sum(((_, cents)) => i128(cents)) }

pub fn ModelItem.grade(self) -> Grade? {
  if @ending is some(ending) { return :downgraded(ending) }
  if @applied.size == @expected { :full } else { none }
}

pub fn line_for(item: ModelItem) -> Text {
  facts = "{item.name.name} {item.total()} {item.applied.size}/{item.expected}"
  if item.ending is some(ending) { return "CLEARED {facts} downgraded {ending.name}\n" }
  if item.grade() is none { "WAITING {facts}\n" } else { "CLEARED {facts} full\n" }
}

pub data Model {
  items: List<ModelItem> = [],
  order: List<Name> = [],
  held: List<Addendum> = [],
  late: List<(Addendum, Text)> = [],  // each with its kind
}

// Returns the name of the receipt or the refusal, or else "ok".
pub fn Model.take_step(edit self, step: Step) -> Text {
  answer = @answer(step)
  for item in @items {
    if item.grade() is not none { @order.push_unique(item.name) }
  }

  answer
}

fn Model.answer(edit self, step: Step) -> Text {
  match step {
    :submit(name, base, expected) => {
      if @items.any(item => item.name == name) { return "exists" }
      var item = ModelItem { name, base, expected }
      for addendum in @take_held(name) {
        if addendum.sequence > expected {
          @late.push((addendum, "unexpected"))
        } else if Int.of(item.total() + addendum.cents) is none {
          @late.push((addendum, "overflow"))
        } else {
          item.applied.push((addendum.sequence, addendum.cents))
        }
      }

      @items.push(item)
      "ok"
    }
    :submit_if_complete(name, base, expected) => {
      var trial = copy self
      answer = trial.answer(:submit(name, base, expected))
      if answer == "ok" and trial.items.last()?.grade() is none { return "incomplete" }
      self = trial
      answer
    }
    :end_wait(name, ending) => {
      edit item = @items.first_where(each => each.name == name) else return "unknown_item"
      if item.grade() is none { item.ending = ending }
      "ok"
    }
    :post(name, sequence, cents, ending) => {
      addendum = Addendum { id: id_of(name), sequence, cents }
      edit item = @items.first_where(each => each.name == name) else return @hold(addendum)
      if item.grade() is none { item.ending = ending }
      is_repeat = item.applied.has((sequence, cents))
      if item.grade() is not none {
        @late.push((addendum, if is_repeat { "repeat" } else { "unapplied" }))
        return "late"
      }

      if is_repeat { return "duplicate" }
      if item.applied.any(((number, _)) => number == sequence) { return "conflict" }
      if not (1 <= sequence <= item.expected) { return "bad_sequence" }
      if Int.of(item.total() + cents) is none { return "overflow" }
      item.applied.push((sequence, cents))
      "applied"
    }
    :discard(name) => {
      if @items.any(item => item.name == name) { return "exists" }
      taken = @take_held(name)
      for addendum in taken { @late.push((addendum, "discarded")) }
      if taken.is_empty() { "unknown_item" } else { "ok" }
    }
    :move(from, to, ending) => @move(from, to, ending)
    :snapshot => "ok"
  }
}

// A move is tried as the feed's own ADDs. If they're held, they then go back to their old places.
fn Model.move(edit self, from: Name, to: Name, ending: Ending?) -> Text {
  if from == to { return "bad_arguments" }
  if @items.any(item => item.name == from) { return "exists" }
  var trial = copy self
  taken = trial.take_held(from)
  if taken.is_empty() { return "unknown_item" }
  for addendum in taken {
    answer = trial.answer(:post(to, addendum.sequence, addendum.cents, ending))
    if answer is not "applied" | "duplicate" | "late" | "held" { return answer }
  }

  if not @items.any(item => item.name == to) {
    trial.held = @held.filter_map(addendum => {
      if addendum.id != id_of(from) { return addendum }
      renamed = Addendum { ..addendum, id: id_of(to) }
      if @held.has(renamed) { none } else { renamed }
    })
  }

  self = trial
  "ok"
}

// A test's steps are too few, and their numbers too small, to reach the limits on holding.
fn Model.hold(edit self, addendum: Addendum) -> Text {
  if addendum.sequence == 0 { return "bad_sequence" }
  if @held.has(addendum) { return "held" }
  if @held.any(other => other.id == addendum.id and other.sequence == addendum.sequence) {
    return "conflict"
  }

  @held.push(addendum)
  "held"
}

fn Model.take_held(edit self, name: Name) -> List<Addendum> {
  taken = @held.filter(addendum => addendum.id == id_of(name))
  @held.retain(addendum => addendum.id != id_of(name))
  taken
}

pub fn id_of(name: Name) -> ItemId { name.name }
