part of spellings

pub spec fn pair_for(number: Int) -> Int { number / 10 + 256 * (number % 10) }

// One row's pairs in the main plane.
pub spec data MainPairs {
  century: Int,
  year: Int,
  month: Int,
  day: Int,
  hour: Int,
  minute: Int,
  second: Int,
}

pub spec fn main_pairs_in(pairs: SlotPairs, row: Int) -> MainPairs {
  require 0 <= row < block_rows

  MainPairs {
    century: pairs[0][row],
    year: pairs[1][row],
    month: pairs[2][row],
    day: pairs[3][row],
    hour: pairs[4][row],
    minute: pairs[5][row],
    second: pairs[6][row],
  }
}

pub spec fn main_pairs(
  year: Int,
  month: Int,
  day: Int,
  hour: Int,
  minute: Int,
  second: Int,
) -> MainPairs {
  MainPairs {
    century: pair_for(year / 100),
    year: pair_for(year % 100),
    month: pair_for(month),
    day: pair_for(day),
    hour: pair_for(hour),
    minute: pair_for(minute),
    second: pair_for(second),
  }
}

// Says that two of a row's pairs, from the `n`th on, spell a number below 1,000.
spec fn has_group(pairs: SlotPairs, row: Int, n: Int, number: Int) -> Bool {
  require 0 <= row < block_rows, 0 <= n < 7

  pairs[n][row] == 256 * (number / 100) and pairs[n + 1][row] == pair_for(number % 100)
}

// Says that a row's pairs spell a timestamp, from its year to its second.
pub spec fn MainPairs.has_main(self, stamp: Stamp) -> Bool {
  opaque

  0 <= stamp.year <= 9999
    and 0 <= stamp.month < 100
    and 0 <= stamp.day < 100
    and 0 <= stamp.hour < 100
    and 0 <= stamp.minute < 100
    and 0 <= stamp.second < 100
    and self
      == main_pairs(stamp.year, stamp.month, stamp.day, stamp.hour, stamp.minute, stamp.second)
}

// Says the same of its slots.
pub spec fn has_main(main: Plane, row: Int, stamp: Stamp) -> Bool {
  opaque

  require 0 <= row < block_rows

  every slot in 0..14 { slot_in(main, row, slot) == digit_of(stamp, slot) }
}

pub spec fn has_fraction(fine: Plane, row: Int, nanosecond: Int) -> Bool {
  opaque

  require 0 <= row < block_rows

  every at in 0..9 {
    slot_in(fine, row, 1 + at + at / 3) == decimal(nanosecond, 8 - at)
  }
}

proof fn pair_has_two_digits(pairs: SlotPairs, plane: Plane, row: Int, n: Int, number: Int) {
  require 0 <= row < block_rows, 0 <= n < 8, block.are_pairs_of(pairs, plane)
  require 0 <= number < 100, pairs[n][row] == pair_for(number)
  claim slot_in(plane, row, 2 * n) == number / 10 and slot_in(plane, row, 2 * n + 1) == number % 10
}

pub proof fn stored_pairs_have_main(pairs: SlotPairs, main: Plane, row: Int, stamp: Stamp) {
  require 0 <= row < block_rows,
    block.are_pairs_of(pairs, main),
    main_pairs_in(pairs, row).has_main(stamp)
  claim has_main(main, row, stamp)

  pair_has_two_digits(pairs, main, row, 0, stamp.year / 100)
  pair_has_two_digits(pairs, main, row, 1, stamp.year % 100)
  pair_has_two_digits(pairs, main, row, 3, stamp.day)
  pair_has_two_digits(pairs, main, row, 5, stamp.minute)
  pair_has_two_digits(pairs, main, row, 6, stamp.second)
}

// Says that these are the three groups of a fraction's digits.
pub spec fn are_groups_of(nanosecond: Int, milli: Int, micro: Int, nano: Int) -> Bool {
  0 <= milli < 1000
    and 0 <= micro < 1000
    and 0 <= nano < 1000
    and nanosecond == 1_000_000 * milli + 1000 * micro + nano
}

pub proof fn groups_have_the_decimals(nanosecond: Int, milli: Int, micro: Int, nano: Int) {
  require are_groups_of(nanosecond, milli, micro, nano)
  claim decimal(nanosecond, 8) == milli / 100
  claim decimal(nanosecond, 7) == milli % 100 / 10
  claim decimal(nanosecond, 6) == milli % 100 % 10
  claim decimal(nanosecond, 5) == micro / 100
  claim decimal(nanosecond, 4) == micro % 100 / 10
  claim decimal(nanosecond, 3) == micro % 100 % 10
  claim decimal(nanosecond, 2) == nano / 100
  claim decimal(nanosecond, 1) == nano % 100 / 10
  claim decimal(nanosecond, 0) == nano % 100 % 10
}

proof fn stored_pairs_have_fraction(
  pairs: SlotPairs,
  fine: Plane,
  row: Int,
  milli: Int,
  micro: Int,
  nano: Int,
) {
  spec nanosecond = 1_000_000 * milli + 1000 * micro + nano

  require 0 <= row < block_rows,
    block.are_pairs_of(pairs, fine),
    are_groups_of(nanosecond, milli, micro, nano)
  require has_group(pairs, row, 0, milli),
    has_group(pairs, row, 2, micro),
    has_group(pairs, row, 4, nano)

  claim has_fraction(fine, row, nanosecond)

  groups_have_the_decimals(nanosecond, milli, micro, nano)
  pair_has_two_digits(pairs, fine, row, 1, milli % 100)
  pair_has_two_digits(pairs, fine, row, 5, nano % 100)
}

// Says that a row's first two slots have a year's century, and that its others are unchanged.
pub spec fn has_century(before: Plane, after: Plane, row: Int, year: Int) -> Bool {
  opaque

  require 0 <= row < block_rows

  (every slot in 2..16 { slot_in(after, row, slot) == slot_in(before, row, slot) })
    and (year > 9999
      or (slot_in(after, row, 0) == decimal(year, 3)
        and slot_in(after, row, 1) == decimal(year, 2)))
}

proof fn stored_pairs_have_century(
  loaded: SlotPairs,
  before: Plane,
  pairs: SlotPairs,
  after: Plane,
  row: Int,
  year: u16,
) {
  require 0 <= row < block_rows,
    block.are_pairs_of(loaded, before),
    block.are_pairs_of(pairs, after)
  require every n in 1..8 { pairs[n] == loaded[n] }
  require year > 9999 or pairs[0][row] == pair_for(year / 100)
  claim has_century(before, after, row, year)
}

// Slots that were read already spell their timestamp, apart from a century that a window gave.
pub proof fn decimal_slots_spell_their_stamp(digits: Digits, row: Int, first_year: Int) {
  require 0 <= row < block_rows,
    block.is_decimal(digits, row),
    digits.slot(row, 24) != slots.comma,
    first_year >= 0

  spec stamp = block.stamp_in(digits, row, first_year)

  claim every slot in (if first_year == 0 { 0 } else { 2 })..14 {
    slot_in(digits.main, row, slot) == digit_of(stamp, slot)
  } by {
    prove digits.slot(row, slot / 2 * 2) <= 9 and digits.slot(row, slot / 2 * 2 + 1) <= 9
    prove digits.slot(row, 0) <= 9
      and digits.slot(row, 1) <= 9
      and digits.slot(row, 2) <= 9
      and digits.slot(row, 3) <= 9
  }

  claim every slot in 24..32 {
    not slots.is_for_offset(slot) or digits.slot(row, slot) == slots.zone_digit(stamp.zone, slot)
  }

  claim has_fraction(digits.fine, row, stamp.nanosecond) by {
    groups_have_the_decimals(
      stamp.nanosecond,
      block.three_slots(digits, row, 17),
      block.three_slots(digits, row, 21),
      block.three_slots(digits, row, 25),
    )
    prove every at in 0..9 {
      slot_in(digits.fine, row, 1 + at + at / 3) == decimal(stamp.nanosecond, 8 - at)
    }
  }
}
