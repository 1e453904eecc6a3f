// One purchase item, and the rules for clearing it. Other modules can't write its fields.
must only panic explicitly

import bytes { Bytes }
import ./refusal { Refusal }

pub const max_addenda = 10_000

const id_bytes = ascii_set_where(c => c is '!'..='~')

// An id is printed in replies, so it can't have a space or a control character.
pub type ItemId = Text where 1 <= it.size <= 64 and it.bytes.all(byte => id_bytes.has(byte))
pub type Cents = Int
pub type Count = Int where 0 <= it <= max_addenda
pub type Sequence = Int where 0 <= it

// Why a submitter stopped waiting. A wait is interrupted if the server stops or fails.
pub type Ending = timeout | hangup | interrupted

pub type Grade = full | downgraded(Ending)

// What became of an addendum that wasn't refused.
pub type Receipt = applied | duplicate | late | held | held_again

pub type Item {
  pub readonly base: Cents,
  pub readonly expected: Count,
  pub readonly addenda: Map<Sequence, Cents> = Map(),  // those that were applied
  pub readonly total: Cents,
  pub readonly grade: Grade?,  // none until the item clears
}
  // **Totals.** A total is exactly the base amount plus the applied addenda.
  claim @total == @base + @addenda.values().sum()

  // **Grades.** Only expected addenda are applied, and the grade is full exactly when all were.
  claim every sequence, _ in @addenda { 1 <= sequence <= @expected }
  claim @addenda.size <= @expected
  claim (@grade == :full) == (@addenda.size == @expected)

  claim every method {
    if old @grade is not none { identical(self, old self) }
  }

pub Item is Bytes

pub fn Item.new(base: Cents, expected: Count) -> Item {
  claim result.base == base and result.expected == expected and result.addenda.size == 0
  claim (result.grade is none) == (expected > 0)

  Item { base, expected, total: base, grade: if expected == 0 { :full } else { none } }
}

pub fn Item.is_cleared(self) -> Bool { @grade is not none }

// Applies an addendum if it's new and in time. The last one clears the item at full grade.
pub fn Item.receive(edit self, sequence: Sequence, cents: Cents) -> Receipt {
  spec is_wanted =
    old @grade is none and 1 <= sequence <= old @expected and not (old @addenda).has(sequence)
  spec fits = Int.min_value() <= old @total + cents <= Int.max_value()

  // A new addendum that's in time is applied, unless it would overflow the total.
  claim if is_wanted and fits {
    succeeds
      and result == :applied
      and @addenda.get(sequence) == cents
      and @total == old @total + cents
  }

  claim if is_wanted and not fits { fails :overflow }

  // **Repeats.** No other addendum changes anything, and none replaces an earlier one.
  claim if not (is_wanted and fits) { identical(self, old self) and (fails or result != :applied) }
  claim every other: Sequence {
    other == sequence or @addenda.get(other) == (old @addenda).get(other)
  }

  claim (succeeds and result == :late) == (old @grade is not none)
  claim @grade == old @grade or @grade == :full
  claim @base == old @base and @expected == old @expected

  if @is_cleared() { return :late }
  if sequence < 1 or sequence > @expected { fail Refusal.bad_sequence }
  if @addenda.get(sequence) is some(earlier) {
    if earlier != cents { fail Refusal.conflict }
    return :duplicate
  }

  @total = @total.checked_add(cents) else fail Refusal.overflow
  @addenda[sequence] = cents
  if @addenda.size == @expected { @grade = :full }
  :applied
}

// This is the item `before`, as it stands once its wait is over. Only a missing grade is filled in.
pub spec fn Item.is_ended_from(self, before: Item, ending: Ending) -> Bool {
  @grade == (before.grade else :downgraded(ending))
    and @base == before.base
    and @expected == before.expected
    and @total == before.total
    and identical(@addenda, before.addenda)
}

// Clears the item with what it has, unless it has cleared already.
pub fn Item.end_wait(edit self, ending: Ending) {
  claim @grade == (old @grade else :downgraded(ending))
  claim identical(self, Item { ..old self, grade: @grade })

  if not @is_cleared() { @grade = :downgraded(ending) }
}

// Nobody is given the full grade while an addendum that they expected is missing.
pub proof fn full_grade_lacks_nothing(item: Item, sequence: Sequence) {
  require item.grade == :full and 1 <= sequence <= item.expected
  claim item.addenda.has(sequence)

  if not item.addenda.has(sequence) {
    pigeonhole_in_range(item.addenda.keys() + [sequence], number => number, 1, item.expected + 1)
  }
}
