part of writer

spec fn is_within_years(elapsed: Int, per_second: Int) -> Bool {
  days = calendar.last_day + 1 - calendar.first_day
  (per_second is 1 | 1000 | 1_000_000) and elapsed <= days * seconds_per_day * per_second
}

spec fn divides_into(elapsed: Int, per_second: Int, parts: Parts) -> Bool {
  parts.seconds < seconds_per_day
    and parts.fraction < per_second
    and (parts.days * seconds_per_day + parts.seconds) * per_second + parts.fraction == elapsed
}

// Together, `narrowed` and `split` are an exact division, for every count that can reach them.
pub proof fn splitting_divides(elapsed: u64, per_second: Int) {
  require is_within_years(elapsed, per_second)
  claim divides_into(elapsed, per_second, split(narrowed(elapsed, per_second), per_second))

  if per_second == 1 { seconds_divide(elapsed) }
  if per_second == 1000 { milliseconds_divide(elapsed) }
  if per_second == 1_000_000 { microseconds_divide(elapsed) }
}

proof fn seconds_divide(elapsed: u64) {
  require is_within_years(elapsed, 1)
  claim divides_into(elapsed, 1, split(narrowed(elapsed, 1), 1))
}

proof fn milliseconds_divide(elapsed: u64) {
  require is_within_years(elapsed, 1000)
  claim divides_into(elapsed, 1000, split(narrowed(elapsed, 1000), 1000))

  (days, ticks, _) = narrowed(elapsed, 1000)
  prove 0 <= elapsed - days * 86_400_000 < 2 * 86_400_000
}

proof fn microseconds_divide(elapsed: u64) {
  require is_within_years(elapsed, 1_000_000)
  claim divides_into(elapsed, 1_000_000, split(narrowed(elapsed, 1_000_000), 1_000_000))

  (days, ticks, _) = narrowed(elapsed, 1_000_000)
  prove 0 <= elapsed / 64 - days * 1_350_000_000 < 2 * 1_350_000_000
}

// The timestamp for a count of units, and the nanoseconds that come after those.
spec fn Writer.stamp_of(self, value: Int, per_second: Int, nano: Int) -> Stamp? {
  opaque

  if per_second < 1 { return none }
  @format.stamp_for(
    value.floor_div(per_second),
    value.floor_mod(per_second) * (1_000_000_000 / per_second) + nano,
  )
}

// How long a value is after the start of the layout's first year. One that's outside its years
// becomes the start of the year after its last.
spec fn Writer.moment(self, value: Int, per_second: Int) -> Parts {
  opaque

  require per_second is 1 | 1000 | 1_000_000
  claim result.days <= @last_day + 1 - @first_day
    and result.seconds < seconds_per_day
    and result.fraction < per_second

  local = value.floor_div(per_second) + @offset * 60
  day = local.floor_div(seconds_per_day) + calendar.epoch_day
  if not (@first_day <= day <= @last_day) {
    return Parts { days: @last_day + 1 - @first_day, seconds: 0, fraction: 0 }
  }

  Parts {
    days: u32(day - @first_day),
    seconds: u32(local.floor_mod(seconds_per_day)),
    fraction: u32(value.floor_mod(per_second)),
  }
}

spec fn is_narrowed(moment: Parts, per_second: Int, days: DayCount, ticks: u32, low: u32) -> Bool {
  opaque

  require per_second is 1 | 1000 | 1_000_000

  split((days, ticks, low), per_second) == moment
}

proof fn Writer.value_is_narrowed(
  self,
  value: Int,
  per_second: Int,
  earliest: Int,
  span: u64,
  elapsed: u64,
) {
  require per_second is 1 | 1000 | 1_000_000, Int.min_value() <= value <= Int.max_value()
  require earliest
    == ((@first_day - calendar.epoch_day) * seconds_per_day - @offset * 60) * per_second
  require span == (@last_day + 1 - @first_day) * seconds_per_day * per_second
  require Int.min_value() <= earliest <= Int.max_value(),
    elapsed == min(u64.wrap(value -% earliest), span)

  spec narrow = narrowed(elapsed, per_second)

  claim is_narrowed(@moment(value, per_second), per_second, narrow.0, narrow.1, narrow.2)

  prove is_within_years(elapsed, per_second)
      and divides_into(elapsed, per_second, @moment(value, per_second)) by {
    unfold @moment(value, per_second)
    prove elapsed == if earliest <= value < earliest + span { value - earliest } else { Int(span) }
  }

  splitting_divides(elapsed, per_second)
  division_has_one_answer(
    elapsed,
    per_second,
    split(narrow, per_second),
    @moment(value, per_second),
  )
}

proof fn division_has_one_answer(elapsed: Int, per_second: Int, a: Parts, b: Parts) {
  require per_second is 1 | 1000 | 1_000_000,
    divides_into(elapsed, per_second, a),
    divides_into(elapsed, per_second, b)
  claim a == b
}

spec fn Writer.has_day(
  self,
  moment: Parts,
  centuries: calendar.Centuries,
  day: calendar.DayOfCentury,
) -> Bool {
  opaque

  @first_day + moment.days <= @last_day + 1
    and (centuries, day) == calendar.split_centuries(@first_day + moment.days)
}

spec fn has_time(moment: Parts, fours: u16, seconds: u16) -> Bool {
  opaque

  moment.seconds < seconds_per_day
    and fours == moment.seconds / 4
    and seconds == moment.seconds % 65_536
}

spec fn has_groups(moment: Parts, per_second: Int, milli: u16, micro: u16) -> Bool {
  opaque

  milli < 1000
    and micro < 1000
    and 1000 * Int(milli) + micro
      == Int(moment.fraction) * if per_second == 1000 { 1000 } else { 1 }
}

// Says that a date is a moment's, or is after the layout's years if the moment is.
spec fn Writer.is_date_of(self, moment: Parts, date: Date) -> Bool {
  day = Int(@first_day) + moment.days
  if day > @last_day {
    date.year > @last_year
  } else {
    date == calendar.date_at(day - calendar.epoch_day)
  }
}

proof fn Writer.steps_give_the_date(
  self,
  moment: Parts,
  centuries: calendar.Centuries,
  day: calendar.DayOfCentury,
) {
  require @has_day(moment, centuries, day)
  claim @is_date_of(moment, calendar.date_in_century(centuries, day))
}

proof fn fours_give_the_time(moment: Parts, fours: u16, seconds: u16) {
  require has_time(moment, fours, seconds)
  claim fours / 15 == moment.seconds / 60 and seconds -% (fours / 15) *% 60 == moment.seconds % 60
}

// A day is in the layout's years exactly if it's between their first and last days.
proof fn Writer.stamp_is_for_its_days(self, seconds: Int, nanosecond: Int) {
  spec local = seconds + @offset * 60
  spec day = local.floor_div(seconds_per_day)

  claim if @first_day <= day + calendar.epoch_day <= @last_day {
    @format.stamp_for(seconds, nanosecond)
        == meaning.stamp_on(day, local.floor_mod(seconds_per_day), nanosecond, @offset)
      and @first_year <= calendar.date_at(day).year <= @last_year
  } else {
    @format.stamp_for(seconds, nanosecond) is none
  }

  if calendar.is_in_calendar(day) {
    calendar.years_hold_their_days(calendar.date_at(day), @first_year, @last_year)
  }
}

spec fn is_spelled(stamp: Stamp?, pairs: spellings.MainPairs, verdict: Int) -> Bool {
  opaque

  shown = stamp else return verdict == verdict_for(:year_does_not_fit)
  verdict == 0 and pairs.has_main(shown)
}

proof fn Writer.row_is_spelled(
  self,
  value: Int,
  per_second: Int,
  nano: Int,
  date: Date,
  minutes: u16,
  second: u16,
  pairs: spellings.MainPairs,
  verdict: Int,
) {
  require per_second is 1 | 1000 | 1_000_000, @is_date_of(@moment(value, per_second), date)
  require minutes == @moment(value, per_second).seconds / 60,
    second == @moment(value, per_second).seconds % 60
  require verdict == if date.year > @last_year { verdict_for(:year_does_not_fit) } else { 0 }
  require if date.year <= 9999 and date.month < 100 and date.day < 100 {
    pairs
      == spellings.main_pairs(date.year, date.month, date.day, minutes / 60, minutes % 60, second)
  }

  claim is_spelled(@stamp_of(value, per_second, nano), pairs, verdict)

  @stamp_is_for_its_days(
    value.floor_div(per_second),
    value.floor_mod(per_second) * (1_000_000_000 / per_second) + nano,
  )
}

// Says that a row's slots have its timestamp, at the layout's offset, or else that it's refused.
spec fn Writer.is_encoded(self, stamp: Stamp?, digits: Digits, row: Int, verdict: Int) -> Bool {
  opaque

  require 0 <= row < block_rows

  shown = stamp else return verdict == verdict_for(:year_does_not_fit)
  verdict == 0
    and shown.zone == meaning.zone_at(@offset)
    and spellings.has_main(digits.main, row, shown)
    and (not @has_fraction or spellings.has_fraction(digits.fine, row, shown.nanosecond))
}

proof fn Writer.row_is_encoded(
  self,
  value: Int,
  per_second: Int,
  milli: u16,
  micro: u16,
  nano: u16,
  main: SlotPairs,
  digits: Digits,
  row: Int,
  verdict: Int,
) {
  spec stamp = @stamp_of(value, per_second, nano)
  spec nanosecond = 1_000_000 * Int(milli) + 1000 * Int(micro) + nano

  require 0 <= row < block_rows, per_second is 1 | 1000 | 1_000_000, nano < 1000
  require is_spelled(stamp, main_pairs_in(main, row), verdict),
    block.are_pairs_of(main, digits.main)
  require has_groups(@moment(value, per_second), per_second, milli, micro)
  require if @has_fraction and spellings.are_groups_of(nanosecond, milli, micro, nano) {
    spellings.has_fraction(digits.fine, row, nanosecond)
  }

  claim @is_encoded(stamp, digits, row, verdict)

  if stamp is some(shown) {
    spellings.stored_pairs_have_main(main, digits.main, row, shown)
    unfold has_groups(@moment(value, per_second), per_second, milli, micro)
    prove shown.nanosecond == nanosecond and shown.zone == meaning.zone_at(@offset) by {
      unfold @moment(value, per_second)
      @stamp_is_for_its_days(
        value.floor_div(per_second),
        value.floor_mod(per_second) * (1_000_000_000 / per_second) + nano,
      )
    }
  }
}

spec fn Writer.splits_alike(self, value: Int) -> Bool {
  @format.written(value, 1) == @stamp_of(value, 1, 0)
    and @format.written(value, 1000) == @stamp_of(value, 1000, 0)
    and @format.written(value, 1_000_000) == @stamp_of(value, 1_000_000, 0)
    and @format.written(value, 1_000_000_000)
      == @stamp_of(value.floor_div(1000), 1_000_000, value.floor_mod(1000))
}
