part of words

pub spec fn Words.are_of(self, pattern: Pattern) -> Bool {
  @has_month == pattern.is_word(:month)
    and @has_weekday == pattern.is_word(:weekday)
    and @has_am_pm == pattern.is_word(:am_pm)
}

// The name that a key stands for.
pub spec fn name_for(key: Int) -> Name {
  Name { first: 'a' + key / 1024, second: 'a' + key / 32 % 32, third: 'a' + key % 32 }
}

proof fn keys_have_the_month(month: u16) {
  claim if 1 <= month <= 12 { name_for(month_keys[month]) == meaning.month_name(month) }
}

proof fn keys_have_the_weekday(year: u16, month: u16, day: u16) {
  require year < 40_000, month < 256, day < 256
  claim if year <= 9999 and calendar.exists(year, month, day) {
    name_for(weekday_keys[calendar.weekday(year, month, day)])
      == meaning.weekday_name(calendar.weekday_of(year, month, day))
  }

  if year <= 9999 and calendar.exists(year, month, day) {
    calendar.weekday_counts_days(year, month, day)
  }
}

// One row's pairs in the words' plane. A name's front has two letters, and its back has the third.
spec data WordPairs {
  month_front: Int,
  month_back: Int,
  weekday_front: Int,
  weekday_back: Int,
  am_pm: Int,
  clock_hour: Int,
}

spec fn word_pairs_in(pairs: SlotPairs, row: Int) -> WordPairs {
  require 0 <= row < block_rows

  WordPairs {
    month_front: pairs[0][row],
    month_back: pairs[1][row],
    weekday_front: pairs[2][row],
    weekday_back: pairs[3][row],
    am_pm: pairs[4][row],
    clock_hour: pairs[5][row],
  }
}

// The number that a pair of slots spells, if it has two digits.
spec fn number_in(pair: Int) -> Int { 10 * (pair % 256) + pair / 256 }

spec fn is_decimal(pair: Int) -> Bool { 0 <= pair and pair % 256 <= 9 and pair / 256 <= 9 }

spec fn name_in(front: Int, back: Int) -> Name {
  Name { first: 'a' + front % 32, second: 'a' + front / 256 % 32, third: 'a' + back % 32 }
}

spec fn is_in_alphabet(name: Name) -> Bool {
  name.first <= 'z' and name.second <= 'z' and name.third <= 'z'
}

spec fn hour_for(shown: Int, mark: Int) -> Int {
  if not (1 <= shown <= 12) { 24 } else if mark % 32 == 15 { shown % 12 + 12 } else { shown % 12 }
}

// What `read` does to a row's pairs.
spec fn Words.pairs_are_read(
  self,
  found: WordPairs,
  loaded: MainPairs,
  old_mismatch: Int,
  main: MainPairs,
  mismatch: Int,
  weekday: Int,
) -> Bool {
  opaque

  (mismatch == 0)
      == (old_mismatch == 0
        and is_in_alphabet(name_in(found.month_front, found.month_back))
        and is_in_alphabet(name_in(found.weekday_front, found.weekday_back))
        and (not @has_am_pm or ((found.am_pm % 32 is 0 | 15) and found.am_pm / 256 % 32 == 12)))
    and name_for(weekday) == name_in(found.weekday_front, found.weekday_back)
    and MainPairs { ..main, month: loaded.month, hour: loaded.hour } == loaded
    and main.month
      == (if @has_month {
        pair_for(meaning.month_named(name_in(found.month_front, found.month_back)))
      } else {
        loaded.month
      })
    and if @has_am_pm {
      not is_decimal(found.clock_hour)
        or main.hour == pair_for(hour_for(number_in(found.clock_hour), found.am_pm))
    } else {
      main.hour == loaded.hour
    }
}

// The name whose letters begin at this slot.
spec fn name_at(digits: Digits, row: Int, slot: Int) -> Name {
  require 0 <= row < block_rows, 32 <= slot < 40

  Name {
    first: 'a' + Int(digits.slot(row, slot)) % 32,
    second: 'a' + Int(digits.slot(row, slot + 1)) % 32,
    third: 'a' + Int(digits.slot(row, slot + 2)) % 32,
  }
}

// What `read` does to a row's slots.
pub spec fn Words.has_read(
  self,
  before: Digits,
  old_mismatch: Int,
  after: Digits,
  mismatch: Int,
  weekday: Int,
  row: Int,
) -> Bool {
  opaque

  require 0 <= row < block_rows

  month = meaning.month_named(name_at(before, row, 32))
  (tens, ones) = (Int(before.slot(row, 42)), Int(before.slot(row, 43)))
  hour = hour_for(10 * tens + ones, before.slot(row, 40))
  (mismatch == 0)
      == (old_mismatch == 0
        and is_in_alphabet(name_at(before, row, 32))
        and is_in_alphabet(name_at(before, row, 36))
        and (not @has_am_pm
          or ((before.slot(row, 40) % 32 is 0 | 15) and before.slot(row, 41) % 32 == 12)))
    and name_for(weekday) == name_at(before, row, 36)
    and (not @has_month or (after.slot(row, 4) == month / 10 and after.slot(row, 5) == month % 10))
    and (not @has_am_pm
      or tens > 9
      or ones > 9
      or (after.slot(row, 8) == hour / 10 and after.slot(row, 9) == hour % 10))
    and every slot in 0..32 {
      @fills(slot) or after.slot(row, slot) == before.slot(row, slot)
    }
}

spec fn Words.fills(self, slot: Int) -> Bool {
  (@has_month and (slot is 4 | 5)) or (@has_am_pm and (slot is 8 | 9))
}

proof fn pair_has_its_slots(pairs: SlotPairs, plane: Plane, row: Int, n: Int) {
  require 0 <= row < block_rows, 0 <= n < 8, block.are_pairs_of(pairs, plane)
  claim slot_in(plane, row, 2 * n) == pairs[n][row] % 256
  claim slot_in(plane, row, 2 * n + 1) == pairs[n][row] / 256
  claim slot_in(plane, row, 2 * n) % 32 == pairs[n][row] % 32
}

proof fn Words.stored_pairs_are_read(
  self,
  found: SlotPairs,
  loaded: SlotPairs,
  main: SlotPairs,
  before: Digits,
  old_mismatch: Int,
  after: Digits,
  mismatch: Int,
  weekday: Int,
  row: Int,
) {
  require 0 <= row < block_rows, after.fine == before.fine, main[7] == loaded[7]
  require block.are_pairs_of(found, before.words), block.are_pairs_of(loaded, before.main)
  require block.are_pairs_of(main, after.main)
  require @pairs_are_read(
    word_pairs_in(found, row),
    main_pairs_in(loaded, row),
    old_mismatch,
    main_pairs_in(main, row),
    mismatch,
    weekday,
  )
  claim @has_read(before, old_mismatch, after, mismatch, weekday, row)

  prove every slot in 0..32 {
    @fills(slot) or after.slot(row, slot) == before.slot(row, slot)
  }

  prove name_at(before, row, 36) == name_in(found[2][row], found[3][row]) by {
    pair_has_its_slots(found, before.words, row, 2)
  }

  pair_has_its_slots(found, before.words, row, 4)
  pair_has_its_slots(main, after.main, row, 2)
  pair_has_its_slots(main, after.main, row, 4)
}

// Says that a row's first 32 slots have a text's digits, with its month and its 24-hour time in
// digits too, or else that it's sure to be refused for its characters.
pub spec fn is_in_digits(
  pattern: Pattern,
  text: [u8],
  digits: Digits,
  mismatch: Int,
  row: Int,
) -> Bool {
  opaque

  require 0 <= row < block_rows

  (mismatch != 0 or block.is_decimal(digits, row))
    and meaning.is_well_formed(pattern, text)
      == (mismatch == 0 and digits.slot(row, 24) != slots.comma)
    and (not meaning.is_well_formed(pattern, text) or has_digits(pattern, text, digits, row))
}

pub spec fn has_digits(pattern: Pattern, text: [u8], digits: Digits, row: Int) -> Bool {
  require 0 <= row < block_rows

  10 * Int(digits.slot(row, 4)) + digits.slot(row, 5) == meaning.month_in(pattern, text)
    and 10 * Int(digits.slot(row, 8)) + digits.slot(row, 9) == meaning.hour_in(pattern, text)
    and every slot in 0..32 {
      (slot is 4 | 5 | 8 | 9) or digits.slot(row, slot) == slots.digit_for(pattern, text, slot)
    }
}

pub proof fn wordless_row_is_in_digits(
  pattern: Pattern,
  text: [u8],
  digits: Digits,
  mismatch: u16,
  row: Int,
) {
  require 0 <= row < block_rows, pattern.is_valid(), not pattern.is_worded()
  require text.size == pattern.picture.size,
    shuffles.is_gathered(pattern, text, digits, mismatch, row)
  claim is_in_digits(pattern, text, digits, mismatch, row)

  slots.ranges_give_the_form(pattern, text)
  if meaning.is_well_formed(pattern, text) {
    prove every slot in 0..32 {
      digits.slot(row, slot) == slots.digit_for(pattern, text, slot)
    } by {
      slots.slot_has_its_digit(pattern, text, slot)
    }
  }
}

pub proof fn Words.read_row_is_in_digits(
  self,
  pattern: Pattern,
  text: [u8],
  before: Digits,
  old_mismatch: u16,
  after: Digits,
  mismatch: u16,
  weekday: Int,
  row: Int,
) {
  require 0 <= row < block_rows, pattern.is_valid(), pattern.is_worded(), @are_of(pattern)
  require text.size == pattern.picture.size,
    shuffles.is_gathered(pattern, text, before, old_mismatch, row)
  require @has_read(before, old_mismatch, after, mismatch, weekday, row)
  claim is_in_digits(pattern, text, after, mismatch, row)
  claim if @has_weekday and meaning.is_well_formed(pattern, text) {
    name_for(weekday) == meaning.name_in(pattern, text, :weekday)
  }

  pattern.has_usual_fields()
  slots.ranges_give_the_form(pattern, text)
  slots.strays_are_listed(pattern, text)
  unfold @has_read(before, old_mismatch, after, mismatch, weekday, row)

  if mismatch == 0 {
    prove before.slot(row, 42) <= 9 and before.slot(row, 43) <= 9
    prove every slot in 0..32 { after.slot(row, slot) <= slots.range_of(slot) }
  }

  if meaning.is_well_formed(pattern, text) {
    slots_have_the_words(pattern, text, before, row)
    prove every slot in 0..32 {
      @fills(slot) or after.slot(row, slot) == slots.digit_for(pattern, text, slot)
    } by {
      slots.slot_has_its_digit(pattern, text, slot)
    }
  }
}

proof fn slots_have_the_words(pattern: Pattern, text: [u8], digits: Digits, row: Int) {
  require 0 <= row < block_rows, pattern.is_valid(), meaning.is_well_formed(pattern, text)
  require every slot in 0..48 {
    digits.slot(row, slot) == slots.slot_value(pattern, text, slot)
  }

  claim if pattern.is_word(:month) {
    name_at(digits, row, 32) == meaning.name_in(pattern, text, :month)
  } by {
    // Each letter has a slot of its own, and the weekday's follow in the same way.
    prove every at in 0..3 {
      digits.slot(row, 32 + at) % 32 + 'a' == meaning.letter(pattern, text, :month, at)
    } by {
      slots.slot_has_its_letter(pattern, text, :month, at)
    }
  }

  claim if pattern.is_word(:weekday) {
    name_at(digits, row, 36) == meaning.name_in(pattern, text, :weekday)
  }

  claim if pattern.is_word(:am_pm) {
    hour_for(10 * Int(digits.slot(row, 42)) + digits.slot(row, 43), digits.slot(row, 40))
      == meaning.hour_in(pattern, text)
  } by {
    slots.slot_has_its_digit(pattern, text, 42)
    slots.slot_has_its_digit(pattern, text, 43)
  }
}

// What `check_weekdays` does to a lane.
pub spec fn is_checked(before: block.Lane, named: Int, after: block.Lane) -> Bool {
  opaque

  has_date = before.verdict == 0 or before.verdict > verdict_for(:no_such_day)
  if not has_date { return after == before }
  if before.year > 9999 or not calendar.exists(before.year, before.month, before.day) {
    return true
  }

  if name_for(named)
      == meaning.weekday_name(calendar.weekday_of(before.year, before.month, before.day)) {
    after == before
  } else {
    after.verdict == verdict_for(:wrong_weekday)
  }
}

// What `spell` does to a row's pairs.
spec fn pairs_are_spelled(numbers: MainPairs, pairs: WordPairs) -> Bool {
  opaque

  (year, month) =
    (100 * number_in(numbers.century) + number_in(numbers.year), number_in(numbers.month))
  (day, hour) = (number_in(numbers.day), number_in(numbers.hour))
  is_real = is_decimal(numbers.century)
    and is_decimal(numbers.year)
    and is_decimal(numbers.month)
    and is_decimal(numbers.day)
    and is_decimal(numbers.hour)
    and calendar.exists(year, month, day)
    and hour < 24
  not is_real
    or (spell_name(pairs.month_front, pairs.month_back, meaning.month_name(month))
      and spell_name(
        pairs.weekday_front,
        pairs.weekday_back,
        meaning.weekday_name(calendar.weekday_of(year, month, day)),
      )
      and pairs.am_pm == (if hour < 12 { 0 } else { 15 }) + 256 * 12
      and pairs.clock_hour == pair_for(meaning.clock_hour(hour)))
}

spec fn spell_name(front: Int, back: Int, name: Name) -> Bool {
  Name { first: 'a' + front % 256, second: 'a' + front / 256, third: 'a' + back % 256 } == name
}

// Says that a row's slots have the words for any real timestamp that its digits spell.
pub spec fn are_spelled(main: Plane, words: Plane, row: Int) -> Bool {
  opaque

  require 0 <= row < block_rows

  every stamp: Stamp {
    if laws.is_real(stamp) and spellings.has_main(main, row, stamp) { has_words(words, row, stamp) }
  }
}

pub spec fn has_words(words: Plane, row: Int, stamp: Stamp) -> Bool {
  opaque

  require 0 <= row < block_rows

  every at in 0..12 {
    at == 3 or at == 7 or slot_in(words, row, at) == slots.digit_of(stamp, 32 + at)
  }
}

proof fn stored_pairs_are_spelled(
  numbers: SlotPairs,
  main: Plane,
  pairs: SlotPairs,
  words: Plane,
  row: Int,
) {
  require 0 <= row < block_rows, block.are_pairs_of(numbers, main), block.are_pairs_of(pairs, words)
  require pairs_are_spelled(main_pairs_in(numbers, row), word_pairs_in(pairs, row))
  claim are_spelled(main, words, row)

  prove every stamp: Stamp {
    if laws.is_real(stamp) and spellings.has_main(main, row, stamp) { has_words(words, row, stamp) }
  } by {
    pairs_have_the_numbers(numbers, main, row, stamp)
    pairs_have_the_words(pairs, words, row, stamp)
  }
}

proof fn pairs_have_the_numbers(numbers: SlotPairs, main: Plane, row: Int, stamp: Stamp) {
  require 0 <= row < block_rows, block.are_pairs_of(numbers, main)
  require laws.is_real(stamp), spellings.has_main(main, row, stamp)
  claim every n in 0..5 { is_decimal(numbers[n][row]) } by {
    pair_has_its_slots(numbers, main, row, n)
  }

  claim 100 * number_in(numbers[0][row]) + number_in(numbers[1][row]) == stamp.year
  claim number_in(numbers[2][row]) == stamp.month
  claim number_in(numbers[3][row]) == stamp.day
  claim number_in(numbers[4][row]) == stamp.hour

  pair_has_its_slots(numbers, main, row, 0)
}

proof fn pairs_have_the_words(pairs: SlotPairs, words: Plane, row: Int, stamp: Stamp) {
  require 0 <= row < block_rows, block.are_pairs_of(pairs, words), 0 <= stamp.hour < 24
  require spell_name(pairs[0][row], pairs[1][row], meaning.month_name(stamp.month))
  require spell_name(pairs[2][row], pairs[3][row], stamp.weekday())
  require pairs[4][row] == (if stamp.hour < 12 { 0 } else { 15 }) + 256 * 12
  require pairs[5][row] == pair_for(meaning.clock_hour(stamp.hour))
  claim has_words(words, row, stamp)
}
