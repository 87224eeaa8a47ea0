part of slots

spec fn slot_for(field: Field, size: Int, digit: Int) -> Int {
  digit + match field {
    :year => 4 - size
    :month => 4
    :day => 6
    :hour => 8
    :minute => 10
    :second => 12
    :fraction => if digit < 3 { 17 } else if digit < 6 { 18 } else { 19 }
    :offset_sign => 24
    :offset_hour => 28
    :offset_minute => 30
  }
}

spec fn field_in(slot: Int) -> Field? {
  match slot {
    0..=3 => :year
    4 | 5 => :month
    6 | 7 => :day
    8 | 9 => :hour
    10 | 11 => :minute
    12 | 13 => :second
    17..=19 | 21..=23 | 25..=27 => :fraction
    24 => :offset_sign
    28 | 29 => :offset_hour
    30 | 31 => :offset_minute
    else => none
  }
}

// Which digit of its field a slot has, if that field has this size.
spec fn digit_in(slot: Int, size: Int) -> Int {
  match slot {
    0..=3 => slot + size - 4
    17..=19 => slot - 17
    21..=23 => slot - 18
    25..=27 => slot - 19
    else => slot % 2
  }
}

// No two columns share a slot.
pub proof fn column_has_its_slot(pattern: Pattern, column: Int) {
  require pattern.is_valid()

  spec slot = slot_at(pattern, column)

  claim -1 <= slot < 32
  claim (slot < 0) == (pattern.field_at(column) is none)
  claim (slot == 24) == (pattern.field_at(column) == :offset_sign)
  claim if slot >= 0 {
    column_of(pattern, slot) == column
      and pattern.picture.get(column) == if slot == 24 { '+' } else { '0' }
  }

  unfold slot_at(pattern, column)
  if pattern.field_at(column) is some(field) {
    pattern.has_usual_fields()
    pattern.field_has_its_columns(field, column)
    unfold column_of(pattern, slot)
    cases field
  }
}

pub proof fn slot_has_its_column(pattern: Pattern, slot: Int) {
  require pattern.is_valid()

  spec column = column_of(pattern, slot)

  claim -1 <= column < pattern.picture.size
  claim if column >= 0 { slot >= 0 and slot_at(pattern, column) == slot }

  unfold column_of(pattern, slot)
  if field_in(slot) is some(field) {
    pattern.has_usual_fields()
    pattern.field_has_its_columns(field, column)
    unfold slot_at(pattern, column)
    cases field
  }
}

// A slot is filled from a column or implied, and never both.
pub proof fn filled_slot_is_not_implied(pattern: Pattern, slot: Int) {
  require column_of(pattern, slot) >= 0
  claim implied_value(pattern, slot) == 0

  unfold column_of(pattern, slot)
}

pub proof fn fine_slot_needs_its_field(pattern: Pattern, slot: Int) {
  require pattern.is_valid(), slot >= 16, column_of(pattern, slot) >= 0
  claim pattern.digits(:fraction) > 0 or pattern.digits(:offset_sign) > 0

  pattern.has_usual_fields()
  unfold column_of(pattern, slot)
}
