part of reader

// What's gathered for a cell: the cell itself, or if it has the wrong width, bytes that don't fit.
spec fn stand_in(cell: [u8], width: Size) -> [u8] {
  if cell.size == width { cell } else { repeated_byte(0xff, width) }
}

proof fn record_is_in_place(records: Records, first: Size, row: Int, width: Size, reach: Size) {
  require 0 <= row < block_rows, 0 < width <= reach, records.start + width <= records.stride
  require (first + block_rows - 1) * records.stride + records.start + reach <= records.bytes.size

  spec text = records.bytes[first * records.stride + records.start..]
  spec cell = Rows.records(records).text(first + row, width)

  claim row * records.stride + reach <= text.size
  claim cell.size == width and text[row * records.stride..][..reach][..width] == cell

  prove row * records.stride <= (block_rows - 1) * records.stride
  prove first + row < Rows.records(records).size()
  unfold Rows.records(records).text(first + row, width)
}

// Says that a row's slots have this cell's digits, or that it's a mismatch.
spec fn has_cell(pattern: Pattern, cell: [u8], digits: Digits, mismatch: u16, row: Int) -> Bool {
  opaque

  require 0 <= row < block_rows

  if cell.size != pattern.picture.size { return mismatch != 0 }
  shuffles.is_gathered(pattern, cell, digits, mismatch, row)
}

proof fn stand_in_is_gathered(
  pattern: Pattern,
  cell: [u8],
  text: [u8],
  digits: Digits,
  mismatch: u16,
  row: Int,
) {
  spec width = pattern.picture.size

  require 0 <= row < block_rows, pattern.is_valid(), text.size >= width
  require text[..width] == stand_in(cell, width),
    shuffles.is_gathered(pattern, text, digits, mismatch, row)

  claim has_cell(pattern, cell, digits, mismatch, row)

  unfold shuffles.is_gathered(pattern, text, digits, mismatch, row)
  unfold has_cell(pattern, cell, digits, mismatch, row)
  if cell.size == width {
    slots.only_the_width_is_read(pattern, text, cell)
    unfold shuffles.is_gathered(pattern, cell, digits, mismatch, row)
  } else {
    slots.no_digit_is_0xff(pattern, text)
  }
}

// Says that a lane has a cell's numbers and verdict, and that its slots have those digits. A cell
// of the wrong width is refused for its characters.
pub spec fn is_loaded(
  format: Format,
  cell: [u8],
  lane: block.Lane,
  digits: Digits,
  row: Int,
) -> Bool {
  opaque

  require 0 <= row < block_rows

  if not meaning.is_well_formed(format.pattern, cell) {
    return lane.verdict == verdict_for(:wrong_character)
  }

  lane.has(format.stamp(cell), 0) and has_stamp(format, format.stamp(cell), digits, row)
}

// The slots have no offset unless the format has a field for one.
pub spec fn has_stamp(format: Format, stamp: meaning.Stamp, digits: Digits, row: Int) -> Bool {
  require 0 <= row < block_rows

  zone = if format.pattern.digits(:offset_sign) > 0 { stamp.zone } else { meaning.zone_at(0) }
  block.is_decimal(digits, row)
    and digits.slot(row, 24) != slots.comma
    and block.stamp_in(digits, row, format.first_year) == meaning.Stamp { ..stamp, zone }
    and 0 <= stamp.year <= 9999
}

proof fn decoded_row_is_loaded(
  format: Format,
  cell: [u8],
  lane: block.Lane,
  digits: Digits,
  mismatch: u16,
  offset: Int,
  row: Int,
) {
  require 0 <= row < block_rows,
    format.is_valid(),
    has_cell(format.pattern, cell, digits, mismatch, row)
  require offset == if format.pattern.digits(:offset_sign) > 0 { 0 } else { format.offset }
  require lane.is_decoded(digits, row, mismatch, format.first_year, offset)
  claim is_loaded(format, cell, lane, digits, row)

  unfold has_cell(format.pattern, cell, digits, mismatch, row)
  unfold lane.is_decoded(digits, row, mismatch, format.first_year, offset)
  unfold is_loaded(format, cell, lane, digits, row)
  if cell.size == format.width() {
    unfold shuffles.is_gathered(format.pattern, cell, digits, mismatch, row)
    slots.ranges_give_the_form(format.pattern, cell)
    prove digits.slot(row, 24) == slots.slot_value(format.pattern, cell, 24)
    prove mismatch != 0 or block.is_decimal(digits, row) by { unfold block.is_decimal(digits, row) }
    if meaning.is_well_formed(format.pattern, cell) {
      slots_have_the_stamp(format, cell, digits, row)
      prove lane.has(format.stamp(cell), 0) by {
        prove format.pattern.digits(:offset_sign) > 0
            or format.stamp(cell).zone == meaning.zone_at(offset) by {
          unfold format.stamp(cell)
        }
      }
    }
  } else {
    unfold meaning.is_well_formed(format.pattern, cell)
  }
}

proof fn slots_have_the_stamp(format: Format, cell: [u8], digits: Digits, row: Int) {
  require 0 <= row < block_rows, format.is_valid(), meaning.is_well_formed(format.pattern, cell)
  require block.is_decimal(digits, row), digits.slot(row, 24) != slots.comma
  require every slot in 0..32 {
    digits.slot(row, slot) == slots.slot_value(format.pattern, cell, slot)
  }

  claim has_stamp(format, format.stamp(cell), digits, row)

  format.pattern.has_usual_fields()
  prove every slot in 0..32 {
    digits.slot(row, slot) == slots.digit_for(format.pattern, cell, slot)
  } by {
    slots.slot_has_its_digit(format.pattern, cell, slot)
  }

  unfold block.is_decimal(digits, row)
  unfold format.stamp(cell)
  (found, stamp) = (block.stamp_in(digits, row, format.first_year), format.stamp(cell))
  prove found.year == stamp.year and 0 <= stamp.year <= 9999
  prove found.month == stamp.month and found.day == stamp.day
  prove found.hour == stamp.hour and found.minute == stamp.minute and found.second == stamp.second
  prove found.nanosecond == stamp.nanosecond
}
