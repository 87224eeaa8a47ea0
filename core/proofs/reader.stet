part of reader

// What's gathered for a cell: the cell itself, or if it has the wrong width, bytes that don't fit.
spec fn stand_in(cell: [u8], width: Size) -> [u8] {
  if cell.size == width { cell } else { repeated_byte(0xff, width) }
}

// Says that a row's slots have this cell's digits, or that it's a mismatch.
spec fn has_cell(pattern: Pattern, cell: [u8], digits: Digits, mismatch: u16, row: Int) -> Bool {
  opaque

  require 0 <= row < block_rows

  if cell.size != pattern.picture.size { return mismatch != 0 }
  shuffles.is_gathered(pattern, cell, digits, mismatch, row)
}

proof fn stand_in_is_gathered(
  pattern: Pattern,
  cell: [u8],
  text: [u8],
  digits: Digits,
  mismatch: u16,
  row: Int,
) {
  spec width = pattern.picture.size

  require 0 <= row < block_rows, pattern.is_valid(), text.size >= width
  require text[..width] == stand_in(cell, width),
    shuffles.is_gathered(pattern, text, digits, mismatch, row)

  claim has_cell(pattern, cell, digits, mismatch, row)

  if cell.size == width {
    slots.only_the_width_is_read(pattern, text, cell)
  } else {
    slots.no_digit_is_0xff(pattern, text)
  }
}

// Says that a lane has a cell's numbers and verdict, and that its slots have those digits. A cell
// of the wrong width is refused for its characters.
pub spec fn is_loaded(
  format: Format,
  cell: [u8],
  lane: block.Lane,
  digits: Digits,
  row: Int,
) -> Bool {
  opaque

  require 0 <= row < block_rows

  if not meaning.is_well_formed(format.pattern, cell) {
    return lane.verdict == verdict_for(:wrong_character)
  }

  if format.has_wrong_weekday(cell) { return lane.verdict == verdict_for(:wrong_weekday) }
  lane.has(format.stamp(cell), format.allows_day_end(), 0)
    and has_stamp(format, format.stamp(cell), digits, row)
}

// The slots have no offset unless the format has a field for one.
pub spec fn has_stamp(format: Format, stamp: meaning.Stamp, digits: Digits, row: Int) -> Bool {
  require 0 <= row < block_rows

  zone = if format.pattern.size(:offset_sign) > 0 { stamp.zone } else { meaning.zone_at(0) }
  block.is_decimal(digits, row)
    and digits.slot(row, 24) != slots.comma
    and block.stamp_in(digits, row, format.first_year) == meaning.Stamp { ..stamp, zone }
    and 0 <= stamp.year <= 9999
}

// Says that a row is ready to be decoded, and that `weekday` is the key of any that it names.
spec fn has_digits(
  pattern: Pattern,
  cell: [u8],
  digits: Digits,
  mismatch: u16,
  weekday: u16,
  row: Int,
) -> Bool {
  opaque

  require 0 <= row < block_rows

  if cell.size != pattern.picture.size { return mismatch != 0 }
  words.is_in_digits(pattern, cell, digits, mismatch, row)
    and if pattern.is_word(:weekday) and meaning.is_well_formed(pattern, cell) {
      words.name_for(weekday) == meaning.name_in(pattern, cell, :weekday)
    } else {
      true
    }
}

proof fn Reader.row_has_its_digits(self, cell: [u8], before: Gathered, after: Gathered, row: Int) {
  spec pattern = @format.pattern

  require 0 <= row < block_rows, has_cell(pattern, cell, before.digits, before.mismatches[row], row)
  require if @words is some(present) {
    present.has_read(
      before.digits,
      before.mismatches[row],
      after.digits,
      after.mismatches[row],
      after.weekdays[row],
      row,
    )
  } else {
    after.digits == before.digits and after.mismatches == before.mismatches
  }

  claim has_digits(pattern, cell, after.digits, after.mismatches[row], after.weekdays[row], row)

  if cell.size != @width { return }
  if @words is some(present) {
    present.read_row_is_in_digits(
      pattern,
      cell,
      before.digits,
      before.mismatches[row],
      after.digits,
      after.mismatches[row],
      after.weekdays[row],
      row,
    )
  } else {
    words.wordless_row_is_in_digits(pattern, cell, after.digits, after.mismatches[row], row)
  }
}

proof fn decoded_row_is_loaded(
  format: Format,
  cell: [u8],
  unchecked: block.Lane,
  lane: block.Lane,
  digits: Digits,
  mismatch: u16,
  weekday: u16,
  offset: Int,
  row: Int,
) {
  require 0 <= row < block_rows,
    format.is_valid(),
    has_digits(format.pattern, cell, digits, mismatch, weekday, row)
  require offset == if format.pattern.size(:offset_sign) > 0 { 0 } else { format.offset }
  require unchecked.is_decoded(
    digits,
    row,
    mismatch,
    format.allows_day_end(),
    format.first_year,
    offset,
  )
  require if format.pattern.is_word(:weekday) {
    words.is_checked(unchecked, weekday, lane)
  } else {
    lane == unchecked
  }

  claim is_loaded(format, cell, lane, digits, row)

  if meaning.is_well_formed(format.pattern, cell) {
    slots_have_the_stamp(format, cell, digits, row)
  }
}

proof fn slots_have_the_stamp(format: Format, cell: [u8], digits: Digits, row: Int) {
  require 0 <= row < block_rows, format.is_valid(), meaning.is_well_formed(format.pattern, cell)
  require block.is_decimal(digits, row), digits.slot(row, 24) != slots.comma
  require words.has_digits(format.pattern, cell, digits, row)
  claim has_stamp(format, format.stamp(cell), digits, row)

  format.pattern.has_usual_fields()
  (found, stamp) = (block.stamp_in(digits, row, format.first_year), format.stamp(cell))
  prove found.year == stamp.year and 0 <= stamp.year <= 9999
  prove found.month == stamp.month and found.day == stamp.day
  prove found.hour == stamp.hour and found.minute == stamp.minute and found.second == stamp.second
}

pub spec fn Rows.is_part_of(self, whole: Rows, first: Int, count: Int) -> Bool {
  @size() == count and every width: Size {
    every row in 0..count { @text(row, width) == whole.text(first + row, width) }
  }
}

proof fn part_has_its_rows(whole: Rows, part: Rows, first: Size, count: Size) {
  require first + count <= whole.size()
  require match (whole, part) {
    (:cells(all), :cells(cells)) => cells == all[first..][..count]
    (:records(all), :records(records)) => is_cut_from(records, all, first, count)
    else => false
  }

  claim part.is_part_of(whole, first, count)

  if whole is :records(all) and part is :records(records) {
    cut_has_its_size(records, all, first, count)
  }
}

spec fn is_cut_from(records: Records, all: Records, first: Size, count: Size) -> Bool {
  start = first * all.stride
  records.stride == all.stride
    and records.start == all.start
    and start <= all.bytes.size
    and records.bytes == all.bytes[start..min(start + count * all.stride, all.bytes.size)]
}

proof fn cut_has_its_size(records: Records, all: Records, first: Size, count: Size) {
  require is_cut_from(records, all, first, count), first + count <= Rows.records(all).size()
  claim Rows.records(records).size() == count
}

// The verdict that `finish` leaves.
pub spec fn finished(verdict: Int, cell: [u8], width: Int) -> Int {
  if verdict != 0 and cell.size != width { verdict_for(:wrong_width) } else { verdict }
}

// What's true of a row before `finish`.
spec fn is_read(format: Format, cell: [u8], unit: Unit, value: Int, verdict: Int) -> Bool {
  opaque

  finished(verdict, cell, format.width()) == verdict_for(format.read_fault(cell, unit.per_second))
    and (verdict != 0 or value == format.read(cell, unit.per_second))
}

proof fn counted_row_is_read(
  format: Format,
  cell: [u8],
  lane: block.Lane,
  digits: Digits,
  row: Int,
  unit: Unit,
  value: Int,
  verdict: Int,
) {
  require 0 <= row < block_rows, is_loaded(format, cell, lane, digits, row)
  require lane.is_counted(unit.per_second, value, verdict), -32_768 <= lane.minutes < 32_768
  require lane.milli >= 0, lane.micro >= 0, lane.nano >= 0, lane.second >= 0
  claim is_read(format, cell, unit, value, verdict)
}

proof fn finished_row_is_right(format: Format, cell: [u8], unit: Unit, value: Int, verdict: Int) {
  require is_read(format, cell, unit, value, verdict)
  claim finished(verdict, cell, format.width())
    == verdict_for(format.read_fault(cell, unit.per_second))
  claim format.read(cell, unit.per_second) == if verdict == 0 { value } else { 0 }
}

pub proof fn cells_are_their_texts(cells: [Str], width: Size) {
  claim every row, cell in cells { Rows.cells(cells).text(row, width) == cell.bytes }
}
