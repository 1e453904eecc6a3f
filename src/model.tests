// A model that's written from the spec, and works everything out afresh. The book and the whole
// server are both compared with it.
import ./book { Addendum }
import ./item { Cents, Ending, Grade, ItemId }

pub type Name = a | b
pub type Small = Int where 0 <= it <= 3

pub type Step =
  | submit(Name, Cents, Small)
  | post(Name, Small, Cents, Ending?)
  | end_wait(Name, Ending)
  | snapshot

pub data ModelItem {
  name: Name,
  base: Int,
  expected: Small,
  applied: List<(Int, Int)> = [],
  ending: Ending? = none,
}

pub fn ModelItem.total(self) -> i128 { i128(@base) + @applied.sum(((_, cents)) => i128(cents)) }

pub fn ModelItem.grade(self) -> Grade? {
  if @ending is some(ending) { return :downgraded(ending) }
  if @applied.size == @expected { :full } else { none }
}

pub fn line_for(item: ModelItem) -> Text {
  facts = "{item.name.name} {item.total()} {item.applied.size}/{item.expected}"
  if item.ending is some(ending) { return "CLEARED {facts} downgraded {ending.name}\n" }
  if item.grade() is none { "WAITING {facts}\n" } else { "CLEARED {facts} full\n" }
}

pub data Model {
  items: List<ModelItem> = [],
  order: List<Name> = [],
  late: List<(Addendum, Text)> = [],  // each with its kind
}

// Returns the name of the receipt or the refusal, or else "ok".
pub fn Model.take_step(edit self, step: Step) -> Text {
  answer = @answer(step)
  for item in @items {
    if item.grade() is not none { @order.push_unique(item.name) }
  }

  answer
}

fn Model.answer(edit self, step: Step) -> Text {
  match step {
    :submit(name, base, expected) => {
      if @items.any(item => item.name == name) { return "exists" }
      @items.push(ModelItem { name, base, expected })
      "ok"
    }
    :end_wait(name, ending) => {
      edit item = @items.first_where(each => each.name == name) else return "unknown_item"
      if item.grade() is none { item.ending = ending }
      "ok"
    }
    :post(name, sequence, cents, ending) => {
      edit item = @items.first_where(each => each.name == name) else return "unknown_item"
      if item.grade() is none { item.ending = ending }
      is_repeat = item.applied.has((sequence, cents))
      if item.grade() is not none {
        kind = if is_repeat { "repeat" } else { "unapplied" }
        @late.push((Addendum { id: id_of(name), sequence, cents }, kind))
        return "late"
      }

      if is_repeat { return "duplicate" }
      if item.applied.any(((number, _)) => number == sequence) { return "conflict" }
      if not (1 <= sequence <= item.expected) { return "bad_sequence" }
      if Int.of(item.total() + cents) is none { return "overflow" }
      item.applied.push((sequence, cents))
      "applied"
    }
    :snapshot => "ok"
  }
}

pub fn id_of(name: Name) -> ItemId { name.name }
