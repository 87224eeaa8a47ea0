part of slots

spec fn slot_for(field: Field, size: Int, digit: Int, has_am_pm: Bool) -> Int {
  digit + match field {
    :year => 4 - size
    :month => if size == 3 { 32 } else { 4 }
    :day => 6
    :hour => if has_am_pm { 42 } else { 8 }
    :minute => 10
    :second => 12
    :fraction => if digit < 3 { 17 } else if digit < 6 { 18 } else { 19 }
    :offset_sign => 24
    :offset_hour => 28
    :offset_minute => 30
    :weekday => 36
    :am_pm => 40
  }
}

spec fn field_in(pattern: Pattern, slot: Int) -> Field? {
  match slot {
    0..=3 => :year
    4 | 5 if not pattern.is_word(:month) => :month
    6 | 7 => :day
    8 | 9 if not pattern.is_word(:am_pm) => :hour
    10 | 11 => :minute
    12 | 13 => :second
    17..=19 | 21..=23 | 25..=27 => :fraction
    24 => :offset_sign
    28 | 29 => :offset_hour
    30 | 31 => :offset_minute
    32..=34 if pattern.is_word(:month) => :month
    36..=38 => :weekday
    40 | 41 => :am_pm
    42 | 43 if pattern.is_word(:am_pm) => :hour
    else => none
  }
}

// Which digit of its field a slot has, if that field has this size.
spec fn digit_in(slot: Int, size: Int) -> Int {
  match slot {
    0..=3 => slot + size - 4
    17..=19 => slot - 17
    21..=23 => slot - 18
    25..=27 => slot - 19
    32..=38 => slot % 4
    else => slot % 2
  }
}

// Says whether the picture may have this byte in a slot's column.
pub spec fn is_zero_for(slot: Int, byte: u8) -> Bool {
  if is_for_letter(slot) { return byte == 'A' or byte == 'a' }
  byte == if slot == 24 { '+' } else { '0' }
}

// No two columns share a slot.
pub proof fn column_has_its_slot(pattern: Pattern, column: Int) {
  require pattern.is_valid()

  spec slot = slot_at(pattern, column)

  claim -1 <= slot < slot_count(pattern)
  claim (slot < 0) == (pattern.field_at(column) is none)
  claim (slot == 24) == (pattern.field_at(column) == :offset_sign)
  claim is_for_letter(slot) == (pattern.field_at(column) is some(field) and pattern.is_word(field))
  claim if slot >= 0 {
    column_of(pattern, slot) == column
      and pattern.picture.get(column) is some(byte)
      and is_zero_for(slot, byte)
  }

  if pattern.field_at(column) is some(field) { pattern.field_has_its_columns(field, column) }
}

pub proof fn slot_has_its_column(pattern: Pattern, slot: Int) {
  require pattern.is_valid()

  spec column = column_of(pattern, slot)

  claim -1 <= column < pattern.picture.size
  claim if column >= 0 { slot >= 0 and slot_at(pattern, column) == slot }

  if field_in(pattern, slot) is some(field) { pattern.field_has_its_columns(field, column) }
}

pub proof fn only_the_width_is_read(pattern: Pattern, text: [u8], cell: [u8]) {
  require pattern.is_valid(),
    cell.size == pattern.picture.size,
    cell.size <= text.size,
    text[..cell.size] == cell
  claim is_all_in_range(pattern, text) == is_all_in_range(pattern, cell)
  claim every slot in 0..48 {
    slot_value(pattern, text, slot) == slot_value(pattern, cell, slot)
  }
}

// Every pattern has a year or an hour, whose first column refuses that byte.
pub proof fn no_digit_is_0xff(pattern: Pattern, text: [u8]) {
  require pattern.is_valid(), pattern.picture.size <= text.size
  require text[..pattern.picture.size] == repeated_byte(0xff, pattern.picture.size)
  claim not is_all_in_range(pattern, text)
}

// Says whether a slot's value is one that gets past `gather`, though its column doesn't allow it.
pub spec fn is_stray(pattern: Pattern, slot: Int, value: Int) -> Bool {
  match slot {
    24 => value == comma
    32..=39 => value % 32 >= 26
    40 => pattern.is_word(:am_pm) and value % 32 != 0 and value % 32 != 15
    41 => pattern.is_word(:am_pm) and value % 32 != 12
    else => false
  }
}

pub spec fn has_stray(pattern: Pattern, text: [u8]) -> Bool {
  opaque

  any slot in 0..48 { is_stray(pattern, slot, slot_value(pattern, text, slot)) }
}

// Only these slots can have one.
pub proof fn strays_are_listed(pattern: Pattern, text: [u8]) {
  require pattern.is_valid()
  claim has_stray(pattern, text)
    == (slot_value(pattern, text, 24) == comma
      or (pattern.is_worded()
        and (slot_value(pattern, text, 32) % 32 >= 26
          or slot_value(pattern, text, 33) % 32 >= 26
          or slot_value(pattern, text, 34) % 32 >= 26
          or slot_value(pattern, text, 36) % 32 >= 26
          or slot_value(pattern, text, 37) % 32 >= 26
          or slot_value(pattern, text, 38) % 32 >= 26
          or is_stray(pattern, 40, slot_value(pattern, text, 40))
          or is_stray(pattern, 41, slot_value(pattern, text, 41)))))
}

proof fn range_gives_the_kind(pattern: Pattern, text: [u8], column: Int) {
  require pattern.is_valid(), text.size == pattern.picture.size, 0 <= column < text.size
  claim meaning.is_right_kind(pattern, text, column)
    == (is_in_range(pattern, text, column)
      and not is_stray(pattern, slot_at(pattern, column), value_at(pattern, text, column)))

  column_has_its_slot(pattern, column)
}

// The shuffles' ranges let through just the well-formed texts, and those with a stray.
pub proof fn ranges_give_the_form(pattern: Pattern, text: [u8]) {
  require pattern.is_valid(), text.size == pattern.picture.size
  claim meaning.is_well_formed(pattern, text)
    == (is_all_in_range(pattern, text) and not has_stray(pattern, text))
  claim if is_all_in_range(pattern, text) {
    every slot in 0..48 { slot_value(pattern, text, slot) <= range_of(slot) }
  }

  if meaning.is_well_formed(pattern, text) {
    prove every column in 0..text.size { is_in_range(pattern, text, column) } by {
      range_gives_the_kind(pattern, text, column)
    }

    prove every slot in 0..48 { not is_stray(pattern, slot, slot_value(pattern, text, slot)) } by {
      slot_has_its_column(pattern, slot)
      if column_of(pattern, slot) >= 0 {
        range_gives_the_kind(pattern, text, column_of(pattern, slot))
      }
    }
  }

  if is_all_in_range(pattern, text) {
    prove every slot in 0..48 { slot_value(pattern, text, slot) <= range_of(slot) } by {
      slot_has_its_column(pattern, slot)
    }
  }

  if is_all_in_range(pattern, text) and not has_stray(pattern, text) {
    prove every column in 0..text.size { meaning.is_right_kind(pattern, text, column) } by {
      column_has_its_slot(pattern, column)
      range_gives_the_kind(pattern, text, column)
    }
  }
}

// A slot's value in a well-formed text, in terms of its field's digits.
pub spec fn digit_for(pattern: Pattern, text: [u8], slot: Int) -> Int {
  field = field_in(pattern, slot) else return 0
  at = digit_in(slot, pattern.size(field))
  if pattern.size(field) == 0 { return implied_value(pattern, slot) }
  if field is :offset_sign {
    return if text.get(pattern.start(field)) == '-' { minus } else { 0 }
  }

  if at < 0 { 0 } else { meaning.digit(pattern, text, field, at) }
}

pub proof fn slot_has_its_digit(pattern: Pattern, text: [u8], slot: Int) {
  require pattern.is_valid(), meaning.is_well_formed(pattern, text)
  require 0 <= slot < 48, not is_for_letter(slot)
  claim slot_value(pattern, text, slot) == digit_for(pattern, text, slot)

  column = column_of(pattern, slot)
  if field_in(pattern, slot) is some(field) and column >= 0 {
    pattern.field_has_its_columns(field, column)
  }
}

pub proof fn slot_has_its_letter(pattern: Pattern, text: [u8], field: Field, at: Int) {
  require pattern.is_valid(), meaning.is_well_formed(pattern, text)
  require pattern.is_word(field), 0 <= at < pattern.size(field)

  spec slot = slot_for(field, pattern.size(field), at, false)

  claim slot_value(pattern, text, slot) % 32 + 'a' == meaning.letter(pattern, text, field, at)

  column = pattern.start(field) + at
  pattern.field_has_its_columns(field, column)
  column_has_its_slot(pattern, column)
}

// A timestamp's byte is its picture's, plus the digit in that column's slot.
pub proof fn byte_has_its_slot(format: meaning.Format, stamp: Stamp, column: Int) {
  require format.is_valid(), 0 <= column < format.width()

  spec slot = slot_at(format.pattern, column)
  spec picture = format.pattern.picture[column]

  claim format.byte(stamp, column) == picture + if slot < 0 { 0 } else { digit_of(stamp, slot) }
  claim slot < 0
    or (is_zero_for(slot, picture)
      and 0 <= digit_of(stamp, slot) <= if is_for_letter(slot) { 25 } else { 9 })
  claim slot < 32 or (format.pattern.is_worded() and slot < 44 and slot != 35 and slot != 39)
  claim slot < 14
    or slot >= 32
    or if is_for_offset(slot) {
      format.pattern.size(:offset_sign) > 0
    } else {
      format.pattern.size(:fraction) > 0 and 17 <= slot <= 27 and slot != 20
    }

  if format.pattern.field_at(column) is some(field) {
    format.pattern.field_has_its_columns(field, column)
  }
}

pub proof fn text_is_utf8(format: meaning.Format, stamp: Stamp?) {
  require format.is_valid()
  claim is_utf8(format.text(stamp))

  text = format.text(stamp)
  if stamp is some(shown) {
    prove every at in 0..text.size {
      text[at] == format.pattern.picture[at]
        or (text[at] < 0x80 and format.pattern.picture[at] < 0x80)
    } by {
      byte_has_its_slot(format, shown, at)
    }

    format.pattern.keeps_text_whole(text)
  }
}
