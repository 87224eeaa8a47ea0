part of writer

spec fn Writer.can_convert(self, source: Format, shares_clock: Bool, line: Line) -> Bool {
  shares_clock == have_one_clock(source, @format)
    and line.format == @format
    and line.keeps_offsets == @format.keeps_offsets_of(source)
}

spec fn Writer.verdict_after(self, verdict: Int, year: Int) -> Int {
  if verdict == 0 and not @format.can_show(year) {
    verdict_for(:year_does_not_fit)
  } else {
    verdict
  }
}

// What's true of a row's verdict before `finish`.
spec fn Writer.is_decided(self, source: Format, cell: [u8], verdict: Int) -> Bool {
  opaque

  reader.finished(verdict, cell, source.width()) == verdict_for(@format.convert_fault(source, cell))
}

spec fn is_kept(before: Plane, after: Plane, row: Int, has_short_year: Bool, year: Int) -> Bool {
  require 0 <= row < block_rows

  if has_short_year { spellings.has_century(before, after, row, year) } else { after == before }
}

// What `rewrite` does to a row that shows another clock in this layout.
spec fn Writer.is_at_offset(self, lane: block.Lane, main: Plane, row: Int, year: Int) -> Bool {
  require 0 <= row < block_rows

  i16.of(lane.minutes) is some(universal)
    and is_moved(lane, @shift_to_offset(universal), main, row, year)
}

// What `rewrite` does to a row that shows the same clock in both layouts.
spec fn keeps_clock(
  lane: block.Lane,
  before: Plane,
  after: Plane,
  row: Int,
  has_short_year: Bool,
  year: Int,
) -> Bool {
  require 0 <= row < block_rows

  (u16.of(lane.clock) is some(clock)
      and is_moved(lane, shift_past_day_end(clock), after, row, year))
    or (lane.clock != block.day_end
      and year == lane.year
      and is_kept(before, after, row, has_short_year, year))
}

// Says whether a lane has a real date and second, and its shift is to a real time near that date.
spec fn can_move(lane: block.Lane, shift: Shift) -> Bool {
  0 <= lane.year <= 9999
    and calendar.exists(lane.year, lane.month, lane.day)
    and 0 <= lane.second < 60
    and -2 <= shift.days <= 2
    and shift.minutes < minutes_per_day
}

// The date and time that a shift takes a lane to, or none if that's outside the calendar.
spec fn moved(lane: block.Lane, shift: Shift) -> Stamp? {
  day = calendar.days_from_epoch(lane.year, lane.month, lane.day) + shift.days
  if not calendar.is_in_calendar(day) { return none }
  meaning.stamp_on(day, Int(shift.minutes) * 60 + lane.second, 0, 0)
}

// A timestamp's date and time alone, as `moved` gives them.
spec fn to_the_second(stamp: Stamp) -> Stamp {
  Stamp { ..stamp, nanosecond: 0, zone: meaning.zone_at(0) }
}

spec fn pairs_are_moved(
  lane: block.Lane,
  shift: Shift,
  pairs: spellings.MainPairs,
  year: Int,
) -> Bool {
  opaque

  if not can_move(lane, shift) { return true }
  stamp = moved(lane, shift) else return year > 9999
  year == stamp.year and pairs.has_main(stamp)
}

spec fn is_moved(lane: block.Lane, shift: Shift, main: Plane, row: Int, year: Int) -> Bool {
  opaque

  require 0 <= row < block_rows

  if not can_move(lane, shift) { return true }
  stamp = moved(lane, shift) else return year > 9999
  year == stamp.year and spellings.has_main(main, row, stamp)
}

proof fn nearby_date_is_moved(
  lane: block.Lane,
  shift: Shift,
  read: Date,
  date: Date,
  pairs: spellings.MainPairs,
) {
  spec (hour, minute) = (shift.minutes / 60, shift.minutes % 60)

  require read.year == lane.year, read.month == lane.month, read.day == lane.day
  require date == calendar.nearby(read, shift.days)
  require if date.year <= 9999 and date.month < 100 and date.day < 100 and can_move(lane, shift) {
    pairs == spellings.main_pairs(date.year, date.month, date.day, hour, minute, lane.second)
  }

  claim pairs_are_moved(lane, shift, pairs, date.year)

  if can_move(lane, shift) { calendar.nearby_finds_the_date(read, shift.days) }
}

proof fn stored_pairs_are_moved(
  lane: block.Lane,
  shift: Shift,
  pairs: SlotPairs,
  main: Plane,
  row: Int,
  year: Int,
) {
  require 0 <= row < block_rows,
    block.are_pairs_of(pairs, main),
    pairs_are_moved(lane, shift, main_pairs_in(pairs, row), year)
  claim is_moved(lane, shift, main, row, year)

  if can_move(lane, shift) and moved(lane, shift) is some(stamp) {
    spellings.stored_pairs_have_main(pairs, main, row, stamp)
  }
}

// A real date is the one that its own day has.
proof fn date_is_its_own(stamp: Stamp) {
  require 0 <= stamp.year <= 9999, calendar.exists(stamp.year, stamp.month, stamp.day)

  spec date = Date { year: u16(stamp.year), month: u16(stamp.month), day: u16(stamp.day) }
  spec day = calendar.days_from_epoch(stamp.year, stamp.month, stamp.day)

  claim calendar.is_in_calendar(day) and calendar.date_at(day) == date

  calendar.no_two_dates_share_a_day(date, calendar.date_at(day))
}

// Shifting a row past 24:00 does just what `rolled_over` says.
proof fn shift_rolls_over(lane: block.Lane, stamp: Stamp, allows_day_end: Bool) {
  require laws.is_readable(stamp), lane.has(stamp, allows_day_end, 0)

  spec (shift, shown) = (shift_past_day_end(u16(lane.clock)), stamp.rolled_over())

  claim can_move(lane, shift)
  claim moved(lane, shift) == if shown.year <= 9999 { to_the_second(shown) } else { none }

  laws.rolling_over_keeps_the_instant(stamp)
  if shown.year <= 9999 { date_is_its_own(shown) }
}

// A timestamp that's already at a format's offset is its own instant's.
proof fn stamp_is_its_own(format: Format, stamp: Stamp) {
  require format.is_valid(), laws.is_readable(stamp), stamp.zone == meaning.zone_at(format.offset)

  spec shown = stamp.rolled_over()

  claim format.stamp_for(stamp.seconds(), stamp.nanosecond)
    == if format.can_show(shown.year) { shown } else { none }

  laws.rolling_over_keeps_the_instant(stamp)
  if shown.year <= 9999 { date_is_its_own(shown) }
}

proof fn Writer.row_is_converted(
  self,
  source: Format,
  line: Line,
  cell: [u8],
  shares_clock: Bool,
  lane: block.Lane,
  found: Digits,
  digits: Digits,
  row: Int,
  year: Int,
  verdict: Int,
) {
  require 0 <= row < block_rows, source.is_valid(), @can_convert(source, shares_clock, line)
  require reader.is_loaded(source, cell, lane, found, row), digits.fine == found.fine
  require verdict == @verdict_after(lane.verdict, year)
  require if shares_clock {
    keeps_clock(lane, found.main, digits.main, row, source.pattern.size(:year) == 2, year)
  } else {
    @is_at_offset(lane, digits.main, row, year)
  }

  claim line.is_ready(@format.converted(source, cell), digits, row)
    and @is_decided(source, cell, verdict)

  if source.fault(cell) is none {
    if shares_clock {
      @kept_row_is_ready(source, line, source.stamp(cell), lane, found, digits, row, year)
      if source.pattern.size(:offset_sign) == 0 { stamp_is_its_own(@format, source.stamp(cell)) }
    } else {
      @moved_row_is_ready(source, line, source.stamp(cell), lane, found, digits, row, year)
    }
  }
}

proof fn Writer.kept_row_is_ready(
  self,
  source: Format,
  line: Line,
  stamp: Stamp,
  lane: block.Lane,
  found: Digits,
  digits: Digits,
  row: Int,
  year: Int,
) {
  spec shown = stamp.rolled_over()

  require 0 <= row < block_rows, source.is_valid(), @can_convert(source, true, line)
  require reader.has_stamp(source, stamp, found, row), digits.fine == found.fine
  require keeps_clock(lane, found.main, digits.main, row, source.pattern.size(:year) == 2, year)
  require laws.is_readable(stamp), lane.has(stamp, source.allows_day_end(), 0)

  claim if shown.year > 9999 {
    year > 9999
  } else {
    year == shown.year and line.is_ready(shown, digits, row)
  }

  spellings.decimal_slots_spell_their_stamp(found, row, source.first_year)
  shift_rolls_over(lane, stamp, source.allows_day_end())
  prove if shown.year > 9999 { year > 9999 } else { year == shown.year }
  prove shown.year > 9999 or spellings.has_main(digits.main, row, shown)
}

proof fn Writer.moved_row_is_ready(
  self,
  source: Format,
  line: Line,
  stamp: Stamp,
  lane: block.Lane,
  found: Digits,
  digits: Digits,
  row: Int,
  year: Int,
) {
  spec shown = @format.stamp_for(stamp.seconds(), stamp.nanosecond)

  require 0 <= row < block_rows, source.is_valid(), line.format == @format, not line.keeps_offsets
  require laws.is_readable(stamp)
  require reader.has_stamp(source, stamp, found, row), digits.fine == found.fine
  require lane.has(stamp, source.allows_day_end(), 0), @is_at_offset(lane, digits.main, row, year)

  claim line.is_ready(shown, digits, row) and (shown is none) == not @format.can_show(year)

  laws.instant_is_kept(@format, stamp.seconds(), stamp.nanosecond)
  shift = @shift_to_offset(i16(lane.minutes))
  local = stamp.seconds() + @offset * 60
  prove can_move(lane, shift)
  prove local.floor_div(seconds_per_day)
    == calendar.days_from_epoch(lane.year, lane.month, lane.day) + shift.days
  prove if shown is some(whole) { moved(lane, shift) == to_the_second(whole) }
  spellings.decimal_slots_spell_their_stamp(found, row, source.first_year)
}
