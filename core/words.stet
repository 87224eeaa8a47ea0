// Turns a block's words into standard digits and back, with a timestamp in each lane of a vector.
// The calendar then works on digits alone, whether or not a layout has words.

part proofs/words

import ./block { Block, Number, SlotPairs, load_pairs, spelled, store_pairs }
import ./calendar
import ./laws
import ./meaning { Name, Stamp }
import ./pattern { Pattern }
import ./refusals { verdict_for }
import ./shuffles { Digits, Lanes, Plane, Row, block_rows, slot_in }
import ./slots { Group, pair_of }
import ./spellings { MainPairs, main_pairs_in, pair_for, spelling }

// A name's three letters in one number, with five bits for each one's place in the alphabet.
type Key = u16 where it < 32_768

fn key_of(name: [u8]) -> Key {
  require name.size == 3

  u16((name[0] -% 1) % 32) * 1024 + u16((name[1] -% 1) % 32) * 32 + u16((name[2] -% 1) % 32)
}

// A month's key is at its number. The table is padded so that any four bits can index it.
const month_keys: [Key; 16] = [
  0,
  key_of("jan"),
  key_of("feb"),
  key_of("mar"),
  key_of("apr"),
  key_of("may"),
  key_of("jun"),
  key_of("jul"),
  key_of("aug"),
  key_of("sep"),
  key_of("oct"),
  key_of("nov"),
  key_of("dec"),
  0,
  0,
  0,
]

const weekday_keys: [Key; 8] = [
  key_of("mon"),
  key_of("tue"),
  key_of("wed"),
  key_of("thu"),
  key_of("fri"),
  key_of("sat"),
  key_of("sun"),
  0,
]

// The letters of AM and PM, as places in the alphabet.
const letter_a: u16 = 0
const letter_m: u16 = 12
const letter_p: u16 = 15

pub table Kind | symbol: Str {
  month        | "Mmm"
  weekday      | "Www"
  am_pm        | "AM"
}

// Returns what kind of word this is, in any capitals, or none if no layout reads it.
pub inline fn kind_of(word: [u8]) -> Kind? {
  if word.size == 2 {
    return if word.equals_no_case_ascii("am") or word.equals_no_case_ascii("pm") {
      :am_pm
    } else {
      none
    }
  }

  if word.size != 3 or not word.all(byte => byte.is_letter()) { return none }

  key = key_of(word)
  if month_keys[1..13].has(key) { return :month }
  if weekday_keys[..7].has(key) { :weekday } else { none }
}

// The words that a layout has.
pub data Words { has_month: Bool, has_weekday: Bool, has_am_pm: Bool }

pub fn Words.new(pattern: Pattern) -> Words {
  claim result.are_of(pattern)

  Words {
    has_month: pattern.has_month_name(),
    has_weekday: pattern.has(:weekday),
    has_am_pm: pattern.has(:am_pm),
  }
}

// Fills the main plane's slots for the fields that were gathered as words, and makes a row a
// mismatch if they have a wrong character. A name that no month has becomes month 00, and an hour
// that a 12-hour clock doesn't have becomes 24, so that `decode` refuses them. It allows
// no 24:00 in a layout with AM or PM.
//
// `weekdays` gets each row's key, for `check_weekdays`.
pub simd fn Words.read(self, edit digits: Digits, edit mismatches: Lanes, edit weekdays: Lanes) {
  claim digits.fine == (old digits).fine
  claim every row in 0..block_rows {
    @has_read(old digits, (old mismatches)[row], digits, mismatches[row], weekdays[row], row)
  }

  found = load_pairs(digits.words)
  var main = load_pairs(digits.main)
  spec loaded = main
  for row in 0..block_rows {
    invariant every done in 0..row {
      @pairs_are_read(
        word_pairs_in(found, done),
        main_pairs_in(loaded, done),
        (old mismatches)[done],
        main_pairs_in(main, done),
        mismatches[done],
        weekdays[done],
      )
    }

    invariant every later in row..block_rows {
      main_pairs_in(main, later) == main_pairs_in(loaded, later)
        and mismatches[later] == (old mismatches)[later]
    }

    mark = found[pair_of(:am_pm)][row]
    is_right = are_letters(name_pairs(found, :month_name, row))
      & are_letters(name_pairs(found, :weekday, row))
      & (is_am_or_pm(mark) | (not @has_am_pm))
    mismatches[row] |= u16(not is_right)

    month = spelling(month_with(key_in(name_pairs(found, :month_name, row))))
    main[pair_of(:month)][row] = if @has_month { month } else { main[pair_of(:month)][row] }
    hour = spelling(hour_of_day(spelled(found[pair_of(:clock_hour)][row]), mark % 32 == letter_p))
    main[pair_of(:hour)][row] = if @has_am_pm { hour } else { main[pair_of(:hour)][row] }
    weekdays[row] = key_in(name_pairs(found, :weekday, row))
  }

  store_pairs(edit digits.main, main)
  prove every row in 0..block_rows {
    @has_read(old digits, (old mismatches)[row], digits, mismatches[row], weekdays[row], row)
  } by {
    @stored_pairs_are_read(
      found,
      loaded,
      main,
      old digits,
      (old mismatches)[row],
      digits,
      mismatches[row],
      weekdays[row],
      row,
    )
  }
}

// Refuses each decoded row whose date isn't on the weekday that it names.
pub inline fn check_weekdays(edit each: Block, named: Lanes) {
  claim every row in 0..block_rows { is_checked((old each).lane(row), named[row], each.lane(row)) }

  for row in 0..block_rows {
    spec before = each
    weekday = calendar.weekday(each.year[row], each.month[row], each.day[row])
    each.refuse_weekday_if(row, named[row] != weekday_keys[weekday])
    prove is_checked(before.lane(row), named[row], each.lane(row)) by {
      keys_have_the_weekday(before.year[row], before.month[row], before.day[row])
    }
  }
}

// A name is in two pairs of slots. The first has two letters, and the second has the third.
type NamePairs = (u16, u16)

inline fn name_pairs(pairs: SlotPairs, group: Group, row: Row) -> NamePairs {
  proved require group is :month_name | :weekday

  (pairs[pair_of(group)][row], pairs[pair_of(group) + 1][row])
}

inline fn are_letters(name: NamePairs) -> Bool {
  (front, back) = name
  (front % 32 < 26) & (front / 256 % 32 < 26) & (back % 32 < 26)
}

inline fn key_in(name: NamePairs) -> Key {
  (front, back) = name
  front % 32 * 1024 + front / 256 % 32 * 32 + back % 32
}

inline fn put_name(edit pairs: SlotPairs, group: Group, row: Row, key: Key) {
  proved require group is :month_name | :weekday

  pairs[pair_of(group)][row] = key / 1024 + key / 32 % 32 * 256
  pairs[pair_of(group) + 1][row] = key % 32
}

// Returns 0 if no month has this key.
inline fn month_with(key: Key) -> u16 {
  claim result == meaning.month_named(name_for(key))

  var found: u16 = 0
  for month in 1..13 {
    found = if key == month_keys[month] { u16(month) } else { found }
  }

  found
}

inline fn is_am_or_pm(mark: u16) -> Bool {
  ((mark % 32 == letter_a) | (mark % 32 == letter_p)) & (mark / 256 % 32 == letter_m)
}

inline fn hour_of_day(shown: Number, is_pm: Bool) -> u16 {
  hour = (if shown == 12 { 0 } else { shown }) + (if is_pm { 12 } else { 0 })
  if (shown >= 1) & (shown <= 12) { hour } else { 24 }
}

// Fills the slots for every word, from the date and time in the main plane.
pub simd fn spell(main: Plane, edit words: Plane) {
  claim every row in 0..block_rows { are_spelled(main, words, row) }

  numbers = load_pairs(main)
  var pairs: SlotPairs = [[0; block_rows]; 8]
  for row in 0..block_rows {
    invariant every done in 0..row {
      pairs_are_spelled(main_pairs_in(numbers, done), word_pairs_in(pairs, done))
    }

    month = spelled(numbers[pair_of(:month)][row])
    put_name(edit pairs, :month_name, row, month_keys[month % 16])

    year = spelled(numbers[pair_of(:century)][row]) * 100 + spelled(numbers[pair_of(:year)][row])
    weekday = calendar.weekday(year, month, spelled(numbers[pair_of(:day)][row]))
    put_name(edit pairs, :weekday, row, weekday_keys[weekday])

    hour = spelled(numbers[pair_of(:hour)][row])
    pairs[pair_of(:am_pm)][row] = (if hour < 12 { letter_a } else { letter_p }) + 256 * letter_m
    pairs[pair_of(:clock_hour)][row] =
      spelling(if hour == 0 { 12 } else if hour > 12 { hour - 12 } else { hour })
    prove pairs_are_spelled(main_pairs_in(numbers, row), word_pairs_in(pairs, row)) by {
      keys_have_the_month(month)
      keys_have_the_weekday(year, month, spelled(numbers[pair_of(:day)][row]))
    }
  }

  store_pairs(edit words, pairs)
  prove every row in 0..block_rows { are_spelled(main, words, row) } by {
    stored_pairs_are_spelled(numbers, main, pairs, words, row)
  }
}
