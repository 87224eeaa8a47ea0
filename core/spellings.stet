// Spells numbers as the digits of standard slots, with a timestamp in each lane of a vector.

import ./block { SlotPairs }
import ./calendar { Date }
import ./meaning { Stamp, decimal }
import ./shuffles { Digits, Lanes, Plane, Row, block_rows, slot_in }
import ./slots { digit_of }

// Fills a row's slots, from its year to its second. `minutes` counts from midnight.
pub inline fn spell(edit main: SlotPairs, row: Row, date: Date, minutes: u16, second: u16) {
  claim every other in 0..block_rows {
    other == row or pairs_in(main, other) == pairs_in(old main, other)
  }

  claim if date.year <= 9999
      and date.month < 100
      and date.day < 100
      and minutes < 1440
      and second < 100 {
    pairs_in(main, row)
      == main_pairs(date.year, date.month, date.day, minutes / 60, minutes % 60, second)
  }

  main[0][row] = spelling(date.year / 100)
  main[1][row] = spelling(date.year % 100)
  main[2][row] = spelling(date.month)
  main[3][row] = spelling(date.day)
  main[4][row] = spelling(minutes / 60)
  main[5][row] = spelling(minutes % 60)
  main[6][row] = spelling(second)
}

// Fills the slots for each row's fraction, and clears those for its offset.
pub inline fn store_fractions(edit fine: Plane, milli: Lanes, micro: Lanes, nano: Lanes) {
  claim every row in 0..block_rows {
    nanosecond = 1_000_000 * Int(milli[row]) + 1000 * Int(micro[row]) + nano[row]
    if are_groups_of(nanosecond, milli[row], micro[row], nano[row]) {
      has_fraction(fine, row, nanosecond)
    }
  }

  var pairs: SlotPairs = [[0; block_rows]; 8]
  for row in 0..block_rows {
    (pairs[0][row], pairs[1][row]) = long_spelling(milli[row])
    (pairs[2][row], pairs[3][row]) = long_spelling(micro[row])
    (pairs[4][row], pairs[5][row]) = long_spelling(nano[row])
  }

  block.store_pairs(edit fine, pairs)
  prove every row in 0..block_rows {
    nanosecond = 1_000_000 * Int(milli[row]) + 1000 * Int(micro[row]) + nano[row]
    if are_groups_of(nanosecond, milli[row], micro[row], nano[row]) {
      has_fraction(fine, row, nanosecond)
    }
  } by {
    stored_pairs_have_fraction(pairs, fine, row, milli[row], micro[row], nano[row])
  }
}

// Fills the slots for each row's century, which a year of two digits leaves at 0.
pub inline fn store_centuries(edit main: Plane, years: Lanes) {
  claim every row in 0..block_rows { has_century(old main, main, row, years[row]) }

  var pairs = block.load_pairs(main)
  spec loaded = pairs
  for row in 0..block_rows { pairs[0][row] = spelling(years[row] / 100) }

  block.store_pairs(edit main, pairs)
  prove every row in 0..block_rows { has_century(old main, main, row, years[row]) } by {
    stored_pairs_have_century(loaded, old main, pairs, main, row, years[row])
  }
}

// Returns the two slots that spell a number below 100. The factor is a tenth of 2^16, rounded up,
// and the last line is `tens + 256 * (number - 10 * tens)`.
pub inline fn spelling(number: u16) -> u16 {
  claim if number < 100 { result == pair_for(number) }

  tens = u16((u32(number) * 6554) >> 16)
  (number <<% 8) -% tens *% (10 * 256 - 1)
}

// Returns the four slots that spell a number below 1,000.
inline fn long_spelling(number: u16) -> (u16, u16) {
  claim if number < 1000 {
    result.0 == 256 * (number / 100) and result.1 == pair_for(number % 100)
  }

  ((number / 100) <<% 8, spelling(number % 100))
}

pub spec fn pair_for(number: Int) -> Int { number / 10 + 256 * (number % 10) }

// The first seven pairs of one row.
pub spec data RowPairs { a: Int, b: Int, c: Int, d: Int, e: Int, f: Int, g: Int }

pub spec fn pairs_in(pairs: SlotPairs, row: Int) -> RowPairs {
  require 0 <= row < block_rows

  RowPairs {
    a: pairs[0][row],
    b: pairs[1][row],
    c: pairs[2][row],
    d: pairs[3][row],
    e: pairs[4][row],
    f: pairs[5][row],
    g: pairs[6][row],
  }
}

pub spec fn main_pairs(
  year: Int,
  month: Int,
  day: Int,
  hour: Int,
  minute: Int,
  second: Int,
) -> RowPairs {
  RowPairs {
    a: pair_for(year / 100),
    b: pair_for(year % 100),
    c: pair_for(month),
    d: pair_for(day),
    e: pair_for(hour),
    f: pair_for(minute),
    g: pair_for(second),
  }
}

spec fn RowPairs.has_fraction(self, milli: Int, micro: Int, nano: Int) -> Bool {
  if milli >= 1000 or micro >= 1000 or nano >= 1000 { return true }
  (@a, @b) == (256 * (milli / 100), pair_for(milli % 100))
    and (@c, @d) == (256 * (micro / 100), pair_for(micro % 100))
    and (@e, @f) == (256 * (nano / 100), pair_for(nano % 100))
}

// Says that a row's pairs spell a timestamp, from its year to its second.
pub spec fn RowPairs.has_main(self, stamp: Stamp) -> Bool {
  opaque

  0 <= stamp.year <= 9999
    and 0 <= stamp.month < 100
    and 0 <= stamp.day < 100
    and 0 <= stamp.hour < 100
    and 0 <= stamp.minute < 100
    and 0 <= stamp.second < 100
    and self
      == main_pairs(stamp.year, stamp.month, stamp.day, stamp.hour, stamp.minute, stamp.second)
}

// Says the same of its slots.
pub spec fn has_main(main: Plane, row: Int, stamp: Stamp) -> Bool {
  opaque

  require 0 <= row < block_rows

  every slot in 0..14 { slot_in(main, row, slot) == digit_of(stamp, slot) }
}

pub spec fn has_fraction(fine: Plane, row: Int, nanosecond: Int) -> Bool {
  opaque

  require 0 <= row < block_rows

  every at in 0..9 {
    slot_in(fine, row, 1 + at + at / 3) == decimal(nanosecond, 8 - at)
  }
}

proof fn pair_has_two_digits(pairs: SlotPairs, plane: Plane, row: Int, n: Int, number: Int) {
  require 0 <= row < block_rows, 0 <= n < 8, block.are_pairs_of(pairs, plane)
  require 0 <= number < 100, pairs[n][row] == pair_for(number)
  claim slot_in(plane, row, 2 * n) == number / 10 and slot_in(plane, row, 2 * n + 1) == number % 10
}

pub proof fn stored_pairs_have_main(pairs: SlotPairs, main: Plane, row: Int, stamp: Stamp) {
  require 0 <= row < block_rows,
    block.are_pairs_of(pairs, main),
    pairs_in(pairs, row).has_main(stamp)
  claim has_main(main, row, stamp)

  pair_has_two_digits(pairs, main, row, 0, stamp.year / 100)
  pair_has_two_digits(pairs, main, row, 1, stamp.year % 100)
  pair_has_two_digits(pairs, main, row, 3, stamp.day)
  pair_has_two_digits(pairs, main, row, 5, stamp.minute)
  pair_has_two_digits(pairs, main, row, 6, stamp.second)
}

// Says that these are the three groups of a fraction's digits.
pub spec fn are_groups_of(nanosecond: Int, milli: Int, micro: Int, nano: Int) -> Bool {
  0 <= milli < 1000
    and 0 <= micro < 1000
    and 0 <= nano < 1000
    and nanosecond == 1_000_000 * milli + 1000 * micro + nano
}

pub proof fn groups_have_the_decimals(nanosecond: Int, milli: Int, micro: Int, nano: Int) {
  require are_groups_of(nanosecond, milli, micro, nano)
  claim decimal(nanosecond, 8) == milli / 100
  claim decimal(nanosecond, 7) == milli % 100 / 10
  claim decimal(nanosecond, 6) == milli % 100 % 10
  claim decimal(nanosecond, 5) == micro / 100
  claim decimal(nanosecond, 4) == micro % 100 / 10
  claim decimal(nanosecond, 3) == micro % 100 % 10
  claim decimal(nanosecond, 2) == nano / 100
  claim decimal(nanosecond, 1) == nano % 100 / 10
  claim decimal(nanosecond, 0) == nano % 100 % 10
}

proof fn stored_pairs_have_fraction(
  pairs: SlotPairs,
  fine: Plane,
  row: Int,
  milli: Int,
  micro: Int,
  nano: Int,
) {
  spec nanosecond = 1_000_000 * milli + 1000 * micro + nano

  require 0 <= row < block_rows,
    block.are_pairs_of(pairs, fine),
    are_groups_of(nanosecond, milli, micro, nano)
  require pairs_in(pairs, row).has_fraction(milli, micro, nano)

  claim has_fraction(fine, row, nanosecond)

  groups_have_the_decimals(nanosecond, milli, micro, nano)
  pair_has_two_digits(pairs, fine, row, 1, milli % 100)
  pair_has_two_digits(pairs, fine, row, 5, nano % 100)
}

// Says that a row's first two slots have a year's century, and that its others are unchanged.
pub spec fn has_century(before: Plane, after: Plane, row: Int, year: Int) -> Bool {
  opaque

  require 0 <= row < block_rows

  (every slot in 2..16 { slot_in(after, row, slot) == slot_in(before, row, slot) })
    and (year > 9999
      or (slot_in(after, row, 0) == decimal(year, 3)
        and slot_in(after, row, 1) == decimal(year, 2)))
}

proof fn stored_pairs_have_century(
  loaded: SlotPairs,
  before: Plane,
  pairs: SlotPairs,
  after: Plane,
  row: Int,
  year: u16,
) {
  require 0 <= row < block_rows,
    block.are_pairs_of(loaded, before),
    block.are_pairs_of(pairs, after)
  require every n in 1..8 { pairs[n] == loaded[n] }
  require year > 9999 or pairs[0][row] == pair_for(year / 100)
  claim has_century(before, after, row, year)
}

// Slots that were read already spell their timestamp, apart from a century that a window gave.
pub proof fn decimal_slots_spell_their_stamp(digits: Digits, row: Int, first_year: Int) {
  require 0 <= row < block_rows,
    block.is_decimal(digits, row),
    digits.slot(row, 24) != slots.comma,
    first_year >= 0

  spec stamp = block.stamp_in(digits, row, first_year)

  claim every slot in (if first_year == 0 { 0 } else { 2 })..14 {
    slot_in(digits.main, row, slot) == digit_of(stamp, slot)
  } by {
    prove digits.slot(row, slot / 2 * 2) <= 9 and digits.slot(row, slot / 2 * 2 + 1) <= 9
    prove digits.slot(row, 0) <= 9
      and digits.slot(row, 1) <= 9
      and digits.slot(row, 2) <= 9
      and digits.slot(row, 3) <= 9
  }

  claim every slot in 24..32 {
    not slots.is_for_offset(slot) or digits.slot(row, slot) == slots.zone_digit(stamp.zone, slot)
  }

  claim has_fraction(digits.fine, row, stamp.nanosecond) by {
    groups_have_the_decimals(
      stamp.nanosecond,
      block.three_slots(digits, row, 17),
      block.three_slots(digits, row, 21),
      block.three_slots(digits, row, 25),
    )
    prove every at in 0..9 {
      slot_in(digits.fine, row, 1 + at + at / 3) == decimal(stamp.nanosecond, 8 - at)
    }
  }
}
