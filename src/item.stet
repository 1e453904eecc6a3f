// One purchase item, and the rules for clearing it. Other modules can't write its fields.
import bytes { Bytes }
import ./refusal { Refusal }

pub const max_addenda = 10_000

const id_bytes = ascii_set_where(c => c is '!'..='~')

// An id is printed in replies, so it can't have a space or a control character.
pub type ItemId = Text where 1 <= it.size <= 64 and it.bytes.all(byte => id_bytes.has(byte))
pub type Cents = Int
pub type Count = Int where 0 <= it <= max_addenda
pub type Sequence = Int where 0 <= it

// Why a submitter stopped waiting. A wait is interrupted if the server stops or fails.
pub type Ending = timeout | hangup | interrupted

pub type Grade = full | downgraded(Ending)

// What became of an addendum that wasn't refused.
pub type Receipt = applied | duplicate | late

pub type Item {
  pub readonly base: Cents,
  pub readonly expected: Count,
  pub readonly addenda: Map<Sequence, Cents> = Map(),  // those that were applied
  pub readonly total: Cents,
  pub readonly grade: Grade?,  // none until the item clears
}

pub Item is Bytes

pub fn Item.new(base: Cents, expected: Count) -> Item {
  Item { base, expected, total: base, grade: if expected == 0 { :full } else { none } }
}

pub fn Item.is_cleared(self) -> Bool { @grade is not none }

// Applies an addendum if it's new and in time. The last one clears the item at full grade.
pub fn Item.receive(edit self, sequence: Sequence, cents: Cents) -> Receipt {
  if @is_cleared() { return :late }
  if sequence < 1 or sequence > @expected { fail Refusal.bad_sequence }
  if @addenda.get(sequence) is some(earlier) {
    if earlier != cents { fail Refusal.conflict }
    return :duplicate
  }

  @total = @total.checked_add(cents) else fail Refusal.overflow
  @addenda[sequence] = cents
  if @addenda.size == @expected { @grade = :full }
  :applied
}

// Clears the item with what it has, unless it has cleared already.
pub fn Item.end_wait(edit self, ending: Ending) {
  if not @is_cleared() { @grade = :downgraded(ending) }
}
