part of writer

spec fn Writer.can_convert(self, source: Format, shares_clock: Bool, line: Line) -> Bool {
  shares_clock == have_one_clock(source, @format)
    and line.format == @format
    and line.keeps_offsets == @format.keeps_offsets_of(source)
}

spec fn Writer.verdict_after(self, verdict: Int, year: Int) -> Int {
  if verdict == 0 and not @format.can_show(year) {
    verdict_for(:year_does_not_fit)
  } else {
    verdict
  }
}

// What's true of a row's verdict before `finish`.
spec fn Writer.is_decided(self, source: Format, cell: [u8], verdict: Int) -> Bool {
  opaque

  reader.finished(verdict, cell, source.width()) == verdict_for(@format.convert_fault(source, cell))
}

spec fn is_kept(before: Plane, after: Plane, row: Int, has_short_year: Bool, year: Int) -> Bool {
  require 0 <= row < block_rows

  if has_short_year { spellings.has_century(before, after, row, year) } else { after == before }
}

// What `rewrite` does to a row that shows the same clock in both layouts.
spec fn keeps_clock(
  lane: block.Lane,
  before: Plane,
  after: Plane,
  row: Int,
  has_short_year: Bool,
  year: Int,
) -> Bool {
  require 0 <= row < block_rows

  is_rolled_over(lane, after, row, year)
    or (lane.clock != 1440
      and year == lane.year
      and is_kept(before, after, row, has_short_year, year))
}

// A lane's own date and time, to the second.
spec fn own_stamp(lane: block.Lane) -> Stamp {
  Stamp {
    year: lane.year,
    month: lane.month,
    day: lane.day,
    hour: lane.clock / 60,
    minute: lane.clock % 60,
    second: lane.second,
    nanosecond: 0,
    zone: meaning.zone_at(0),
  }
}

spec fn pairs_are_rolled_over(lane: block.Lane, pairs: spellings.MainPairs, year: Int) -> Bool {
  opaque

  if not laws.is_readable(own_stamp(lane)) { return true }
  shown = own_stamp(lane).rolled_over()
  year == shown.year and (year > 9999 or pairs.has_main(shown))
}

spec fn is_rolled_over(lane: block.Lane, main: Plane, row: Int, year: Int) -> Bool {
  opaque

  require 0 <= row < block_rows

  if not laws.is_readable(own_stamp(lane)) { return true }
  shown = own_stamp(lane).rolled_over()
  year == shown.year and (year > 9999 or spellings.has_main(main, row, shown))
}

proof fn nearby_date_is_rolled_over(
  lane: block.Lane,
  read: Date,
  date: Date,
  pairs: spellings.MainPairs,
) {
  spec minutes = if lane.clock == 1440 { 0 } else { lane.clock }

  require read.year == lane.year, read.month == lane.month, read.day == lane.day
  require date == calendar.nearby(read, i16(lane.clock == 1440))
  require if date.year <= 9999
      and date.month < 100
      and date.day < 100
      and minutes < 1440
      and lane.second < 100 {
    pairs == spellings.main_pairs(
      date.year,
      date.month,
      date.day,
      minutes / 60,
      minutes % 60,
      lane.second,
    )
  }

  claim pairs_are_rolled_over(lane, pairs, date.year)
}

proof fn stored_pairs_are_rolled_over(
  lane: block.Lane,
  pairs: SlotPairs,
  main: Plane,
  row: Int,
  year: Int,
) {
  require 0 <= row < block_rows,
    block.are_pairs_of(pairs, main),
    pairs_are_rolled_over(lane, main_pairs_in(pairs, row), year)
  claim is_rolled_over(lane, main, row, year)

  if laws.is_readable(own_stamp(lane)) and year <= 9999 {
    spellings.stored_pairs_have_main(pairs, main, row, own_stamp(lane).rolled_over())
  }
}

// Says whether a lane has a real time, with an offset of less than a day.
spec fn is_real(lane: block.Lane) -> Bool {
  0 <= lane.year <= 9999
    and calendar.exists(lane.year, lane.month, lane.day)
    and -1439 <= lane.minutes <= 2879
    and 0 <= lane.second < 60
}

spec fn Writer.moved(self, lane: block.Lane) -> Stamp? {
  @format.stamp_for(lane.seconds(), 1_000_000 * lane.milli + 1000 * lane.micro + lane.nano)
}

spec fn Writer.pairs_are_moved(
  self,
  lane: block.Lane,
  pairs: spellings.MainPairs,
  year: Int,
) -> Bool {
  opaque

  if not is_real(lane) { return true }
  stamp = @moved(lane) else return not @format.can_show(year)
  @format.can_show(year) and pairs.has_main(stamp)
}

spec fn Writer.is_moved(self, lane: block.Lane, main: Plane, row: Int, year: Int) -> Bool {
  opaque

  require 0 <= row < block_rows

  if not is_real(lane) { return true }
  stamp = @moved(lane) else return not @format.can_show(year)
  @format.can_show(year) and spellings.has_main(main, row, stamp)
}

proof fn Writer.nearby_date_is_moved(
  self,
  lane: block.Lane,
  read: Date,
  minutes: u16,
  date: Date,
  pairs: spellings.MainPairs,
) {
  require read.year == lane.year, read.month == lane.month, read.day == lane.day
  require minutes == (lane.minutes + @offset + 2 * 1440).floor_mod(65_536)
  require date == calendar.nearby(read, i16(minutes / 1440) - 2)
  require if date.year <= 9999 and date.month < 100 and date.day < 100 and lane.second < 100 {
    pairs == spellings.main_pairs(
      date.year,
      date.month,
      date.day,
      minutes % 1440 / 60,
      minutes % 1440 % 60,
      lane.second,
    )
  }

  claim @pairs_are_moved(lane, pairs, date.year)

  if is_real(lane) {
    local = lane.seconds() + @offset * 60
    day = calendar.days_from_epoch(read.year, read.month, read.day) + minutes / 1440 - 2
    prove local.floor_div(seconds_per_day) == day
    prove local.floor_mod(seconds_per_day) == Int(minutes % 1440) * 60 + lane.second
    calendar.nearby_finds_the_date(read, i16(minutes / 1440) - 2)
  }
}

proof fn Writer.stored_pairs_are_moved(
  self,
  lane: block.Lane,
  pairs: SlotPairs,
  main: Plane,
  row: Int,
  year: Int,
) {
  require 0 <= row < block_rows,
    block.are_pairs_of(pairs, main),
    @pairs_are_moved(lane, main_pairs_in(pairs, row), year)
  claim @is_moved(lane, main, row, year)

  if is_real(lane) and @moved(lane) is some(stamp) {
    spellings.stored_pairs_have_main(pairs, main, row, stamp)
  }
}

// A timestamp that's already at a format's offset is its own instant's.
proof fn stamp_is_its_own(format: Format, stamp: Stamp) {
  require format.is_valid(), laws.is_readable(stamp), stamp.zone == meaning.zone_at(format.offset)

  spec shown = stamp.rolled_over()

  claim format.stamp_for(stamp.seconds(), stamp.nanosecond)
    == if format.can_show(shown.year) { shown } else { none }

  laws.rolling_over_keeps_the_instant(stamp)
  if shown.year > 9999 { return }

  date = Date { year: u16(shown.year), month: u16(shown.month), day: u16(shown.day) }
  day = calendar.days_from_epoch(shown.year, shown.month, shown.day)
  calendar.no_two_dates_share_a_day(date, calendar.date_at(day))
}

proof fn Writer.row_is_converted(
  self,
  source: Format,
  line: Line,
  cell: [u8],
  shares_clock: Bool,
  lane: block.Lane,
  found: Digits,
  digits: Digits,
  row: Int,
  year: Int,
  verdict: Int,
) {
  require 0 <= row < block_rows, source.is_valid(), @can_convert(source, shares_clock, line)
  require reader.is_loaded(source, cell, lane, found, row), digits.fine == found.fine
  require verdict == @verdict_after(lane.verdict, year)
  require if shares_clock {
    keeps_clock(lane, found.main, digits.main, row, source.pattern.size(:year) == 2, year)
  } else {
    @is_moved(lane, digits.main, row, year)
  }

  claim line.is_ready(@format.converted(source, cell), digits, row)
    and @is_decided(source, cell, verdict)

  if source.fault(cell) is none {
    laws.accepted_stamp_is_real(source, cell)
    if shares_clock {
      @kept_row_is_ready(source, line, source.stamp(cell), lane, found, digits, row, year)
      if source.pattern.size(:offset_sign) == 0 { stamp_is_its_own(@format, source.stamp(cell)) }
    } else {
      @moved_row_is_ready(source, line, source.stamp(cell), lane, found, digits, row, year)
    }
  }
}

proof fn Writer.kept_row_is_ready(
  self,
  source: Format,
  line: Line,
  stamp: Stamp,
  lane: block.Lane,
  found: Digits,
  digits: Digits,
  row: Int,
  year: Int,
) {
  spec shown = stamp.rolled_over()

  require 0 <= row < block_rows, source.is_valid(), @can_convert(source, true, line)
  require reader.has_stamp(source, stamp, found, row), digits.fine == found.fine
  require keeps_clock(lane, found.main, digits.main, row, source.pattern.size(:year) == 2, year)
  require laws.is_readable(stamp), lane.has(stamp, source.allows_day_end(), 0)

  claim year == shown.year and (year > 9999 or line.is_ready(shown, digits, row))

  laws.rolling_over_keeps_the_instant(stamp)
  spellings.decimal_slots_spell_their_stamp(found, row, source.first_year)
  prove own_stamp(lane) == Stamp { ..stamp, nanosecond: 0, zone: meaning.zone_at(0) }
  prove year == shown.year
  prove year > 9999 or spellings.has_main(digits.main, row, shown)
}

proof fn Writer.moved_row_is_ready(
  self,
  source: Format,
  line: Line,
  stamp: Stamp,
  lane: block.Lane,
  found: Digits,
  digits: Digits,
  row: Int,
  year: Int,
) {
  spec moved = @format.stamp_for(stamp.seconds(), stamp.nanosecond)

  require 0 <= row < block_rows, source.is_valid(), line.format == @format, not line.keeps_offsets
  require laws.is_readable(stamp)
  require reader.has_stamp(source, stamp, found, row), digits.fine == found.fine
  require lane.has(stamp, source.allows_day_end(), 0), @is_moved(lane, digits.main, row, year)

  claim line.is_ready(moved, digits, row) and (moved is none) == not @format.can_show(year)

  laws.instant_is_kept(@format, stamp.seconds(), stamp.nanosecond)
  prove is_real(lane) and @moved(lane) == moved
  spellings.decimal_slots_spell_their_stamp(found, row, source.first_year)
}
