// Spells numbers as the digits of standard slots, with a timestamp in each lane of a vector.

part proofs/spellings

import ./block { SlotPairs }
import ./calendar { Date }
import ./meaning { Stamp, decimal }
import ./shuffles { Digits, Lanes, Plane, Row, block_rows, slot_in }
import ./slots { digit_of, pair_of }

// Fills a row's slots, from its year to its second. `minutes` counts from midnight.
pub inline fn spell(edit main: SlotPairs, row: Row, date: Date, minutes: u16, second: u16) {
  claim every other in 0..block_rows {
    other == row or main_pairs_in(main, other) == main_pairs_in(old main, other)
  }

  claim if date.year <= 9999
      and date.month < 100
      and date.day < 100
      and minutes < block.minutes_per_day
      and second < 100 {
    main_pairs_in(main, row)
      == main_pairs(date.year, date.month, date.day, minutes / 60, minutes % 60, second)
  }

  main[pair_of(:century)][row] = spelling(date.year / 100)
  main[pair_of(:year)][row] = spelling(date.year % 100)
  main[pair_of(:month)][row] = spelling(date.month)
  main[pair_of(:day)][row] = spelling(date.day)
  main[pair_of(:hour)][row] = spelling(minutes / 60)
  main[pair_of(:minute)][row] = spelling(minutes % 60)
  main[pair_of(:second)][row] = spelling(second)
}

// Fills the slots for each row's fraction, and clears those for its offset.
pub inline fn store_fractions(edit fine: Plane, milli: Lanes, micro: Lanes, nano: Lanes) {
  claim every row in 0..block_rows {
    nanosecond = 1_000_000 * Int(milli[row]) + 1000 * Int(micro[row]) + nano[row]
    if are_groups_of(nanosecond, milli[row], micro[row], nano[row]) {
      has_fraction(fine, row, nanosecond)
    }
  }

  var pairs: SlotPairs = [[0; block_rows]; 8]
  for row in 0..block_rows {
    (pairs[pair_of(:milli)][row], pairs[pair_of(:milli) + 1][row]) = long_spelling(milli[row])
    (pairs[pair_of(:micro)][row], pairs[pair_of(:micro) + 1][row]) = long_spelling(micro[row])
    (pairs[pair_of(:nano)][row], pairs[pair_of(:nano) + 1][row]) = long_spelling(nano[row])
  }

  block.store_pairs(edit fine, pairs)
  prove every row in 0..block_rows {
    nanosecond = 1_000_000 * Int(milli[row]) + 1000 * Int(micro[row]) + nano[row]
    if are_groups_of(nanosecond, milli[row], micro[row], nano[row]) {
      has_fraction(fine, row, nanosecond)
    }
  } by {
    stored_pairs_have_fraction(pairs, fine, row, milli[row], micro[row], nano[row])
  }
}

// Fills the slots for each row's century, which a year of two digits leaves at 0.
pub inline fn store_centuries(edit main: Plane, years: Lanes) {
  claim every row in 0..block_rows { has_century(old main, main, row, years[row]) }

  var pairs = block.load_pairs(main)
  spec loaded = pairs
  for row in 0..block_rows { pairs[pair_of(:century)][row] = spelling(years[row] / 100) }

  block.store_pairs(edit main, pairs)
  prove every row in 0..block_rows { has_century(old main, main, row, years[row]) } by {
    stored_pairs_have_century(loaded, old main, pairs, main, row, years[row])
  }
}

// Returns the two slots that spell a number below 100. The factor is a tenth of 2^16, rounded up,
// and the last line is `tens + 256 * (number - 10 * tens)`.
pub inline fn spelling(number: u16) -> u16 {
  claim if number < 100 { result == pair_for(number) }

  tens = u16((u32(number) * 6554) >> 16)
  (number <<% 8) -% tens *% (10 * 256 - 1)
}

// Returns the four slots that spell a number below 1,000.
inline fn long_spelling(number: u16) -> (u16, u16) {
  claim if number < 1000 {
    result.0 == 256 * (number / 100) and result.1 == pair_for(number % 100)
  }

  ((number / 100) <<% 8, spelling(number % 100))
}
