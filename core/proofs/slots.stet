part of slots

spec fn slot_for(field: Field, size: Int, digit: Int, has_am_pm: Bool) -> Int {
  digit + match field {
    :year => 4 - size
    :month => if size == 3 { 32 } else { 4 }
    :day => 6
    :hour => if has_am_pm { 42 } else { 8 }
    :minute => 10
    :second => 12
    :fraction => if digit < 3 { 17 } else if digit < 6 { 18 } else { 19 }
    :offset_sign => 24
    :offset_hour => 28
    :offset_minute => 30
    :weekday => 36
    :am_pm => 40
  }
}

spec fn field_in(pattern: Pattern, slot: Int) -> Field? {
  match slot {
    0..=3 => :year
    4 | 5 if not pattern.is_word(:month) => :month
    6 | 7 => :day
    8 | 9 if not pattern.is_word(:am_pm) => :hour
    10 | 11 => :minute
    12 | 13 => :second
    17..=19 | 21..=23 | 25..=27 => :fraction
    24 => :offset_sign
    28 | 29 => :offset_hour
    30 | 31 => :offset_minute
    32..=34 if pattern.is_word(:month) => :month
    36..=38 => :weekday
    40 | 41 => :am_pm
    42 | 43 if pattern.is_word(:am_pm) => :hour
    else => none
  }
}

// Which digit of its field a slot has, if that field has this size.
spec fn digit_in(slot: Int, size: Int) -> Int {
  match slot {
    0..=3 => slot + size - 4
    17..=19 => slot - 17
    21..=23 => slot - 18
    25..=27 => slot - 19
    32..=38 => slot % 4
    else => slot % 2
  }
}

// No two columns share a slot.
pub proof fn column_has_its_slot(pattern: Pattern, column: Int) {
  require pattern.is_valid()

  spec slot = slot_at(pattern, column)

  claim -1 <= slot < 32
  claim (slot < 0) == (pattern.field_at(column) is none)
  claim (slot == 24) == (pattern.field_at(column) == :offset_sign)
  claim if slot >= 0 {
    column_of(pattern, slot) == column
      and pattern.picture.get(column) == if slot == 24 { '+' } else { '0' }
  }

  if pattern.field_at(column) is some(field) { pattern.field_has_its_columns(field, column) }
}

pub proof fn slot_has_its_column(pattern: Pattern, slot: Int) {
  require pattern.is_valid()

  spec column = column_of(pattern, slot)

  claim -1 <= column < pattern.picture.size
  claim if column >= 0 { slot >= 0 and slot_at(pattern, column) == slot }

  if field_in(pattern, slot) is some(field) { pattern.field_has_its_columns(field, column) }
}

pub proof fn only_the_width_is_read(pattern: Pattern, text: [u8], cell: [u8]) {
  require pattern.is_valid(),
    cell.size == pattern.picture.size,
    cell.size <= text.size,
    text[..cell.size] == cell
  claim is_all_in_range(pattern, text) == is_all_in_range(pattern, cell)
  claim every slot in 0..32 {
    slot_value(pattern, text, slot) == slot_value(pattern, cell, slot)
  }
}

// Every pattern has a year or an hour, whose first column refuses that byte.
pub proof fn no_digit_is_0xff(pattern: Pattern, text: [u8]) {
  require pattern.is_valid(), pattern.picture.size <= text.size
  require text[..pattern.picture.size] == repeated_byte(0xff, pattern.picture.size)
  claim not is_all_in_range(pattern, text)
}

// The shuffles' ranges let through just the well-formed texts, and those with a comma for a sign.
pub proof fn ranges_give_the_form(pattern: Pattern, text: [u8]) {
  require pattern.is_valid(), text.size == pattern.picture.size
  claim meaning.is_well_formed(pattern, text)
    == (is_all_in_range(pattern, text) and slot_value(pattern, text, 24) != comma)
  claim if is_all_in_range(pattern, text) {
    every slot in 0..32 { slot_value(pattern, text, slot) <= range_of(slot) }
  }

  slot_has_its_column(pattern, 24)
  prove every column in 0..text.size {
    meaning.is_right_kind(pattern, text, column)
      == (is_in_range(pattern, text, column)
        and not (column == column_of(pattern, 24) and value_at(pattern, text, column) == comma))
  } by {
    column_has_its_slot(pattern, column)
  }
}

// A slot's value in a well-formed text, in terms of its field's digits.
pub spec fn digit_for(pattern: Pattern, text: [u8], slot: Int) -> Int {
  field = field_in(pattern, slot) else return 0
  at = digit_in(slot, pattern.digits(field))
  if pattern.digits(field) == 0 { return implied_value(pattern, slot) }
  if field is :offset_sign {
    return if text.get(pattern.start(field)) == '-' { minus } else { 0 }
  }

  if at < 0 { 0 } else { meaning.digit(pattern, text, field, at) }
}

pub proof fn slot_has_its_digit(pattern: Pattern, text: [u8], slot: Int) {
  require pattern.is_valid(), meaning.is_well_formed(pattern, text), 0 <= slot < 32
  claim slot_value(pattern, text, slot) == digit_for(pattern, text, slot)

  column = column_of(pattern, slot)
  if field_in(pattern, slot) is some(field) and column >= 0 {
    pattern.field_has_its_columns(field, column)
  }
}

// A timestamp's byte is its picture's, plus the digit in that column's slot.
pub proof fn byte_has_its_slot(format: meaning.Format, stamp: Stamp, column: Int) {
  require format.is_valid(), 0 <= column < format.width()

  spec slot = slot_at(format.pattern, column)
  spec picture = format.pattern.picture[column]

  claim format.byte(stamp, column) == picture + if slot < 0 { 0 } else { digit_of(stamp, slot) }
  claim slot < 0
    or (picture == (if slot == 24 { '+' } else { '0' }) and 0 <= digit_of(stamp, slot) <= 9)
  claim slot < 14
    or if is_for_offset(slot) {
      format.pattern.digits(:offset_sign) > 0
    } else {
      format.pattern.digits(:fraction) > 0 and 17 <= slot <= 27 and slot != 20
    }

  if format.pattern.field_at(column) is some(field) {
    format.pattern.field_has_its_columns(field, column)
  }
}

pub proof fn text_is_utf8(format: meaning.Format, stamp: Stamp?) {
  require format.is_valid()
  claim is_utf8(format.text(stamp))

  text = format.text(stamp)
  if stamp is some(shown) {
    prove every at in 0..text.size {
      text[at] == format.pattern.picture[at]
        or (text[at] < 0x80 and format.pattern.picture[at] < 0x80)
    } by {
      byte_has_its_slot(format, shown, at)
    }

    format.pattern.keeps_text_whole(text)
  }
}
