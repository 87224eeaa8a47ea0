part of laws

// Says whether a format has room for this offset.
pub spec fn has_room_for(format: Format, zone: Zone) -> Bool {
  if format.pattern.size(:offset_sign) == 0 { return zone == meaning.zone_at(format.offset) }
  format.pattern.size(:offset_minute) > 0 or zone.minutes == 0
}

pub proof fn instant_is_kept(format: Format, seconds: Int, nanosecond: Int) {
  require format.is_valid(), 0 <= nanosecond < 1_000_000_000
  claim if format.stamp_for(seconds, nanosecond) is some(stamp) {
    is_real(stamp)
      and format.can_show(stamp.year)
      and has_room_for(format, stamp.zone)
      and stamp.seconds() == seconds
      and stamp.nanosecond == nanosecond
  }
}

proof fn digit_is_decimal(pattern: Pattern, text: [u8], field: Field, at: Int) {
  require pattern.is_valid(), meaning.is_well_formed(pattern, text), field != :offset_sign, at >= 0
  require not pattern.is_word(field)
  claim 0 <= meaning.digit(pattern, text, field, at) <= 9
}

pub proof fn accepted_stamp_is_real(format: Format, text: [u8]) {
  require format.is_valid(), format.fault(text) is none
  claim is_readable(format.stamp(text))
  claim format.pattern.size(:offset_sign) > 0
    or format.stamp(text).zone == meaning.zone_at(format.offset)
  claim has_room_for(format, format.stamp(text).zone)

  pattern = format.pattern
  prove every field: Field {
    every at in 0..9 {
      field == :offset_sign
        or pattern.is_word(field)
        or 0 <= meaning.digit(pattern, text, field, at) <= 9
    }
  } by {
    if field != :offset_sign and not pattern.is_word(field) {
      digit_is_decimal(pattern, text, field, at)
    }
  }
}

pub proof fn rolling_over_keeps_the_instant(stamp: Stamp) {
  require is_readable(stamp)

  spec shown = stamp.rolled_over()

  claim shown.seconds() == stamp.seconds()
  claim if shown.year <= 9999 {
    is_real(shown)
  } else {
    shown == Stamp { ..stamp, year: 10_000, month: 1, day: 1, hour: 0 }
  }

  unfold calendar.days_from_epoch(stamp.year, stamp.month, stamp.day)
  unfold calendar.days_from_epoch(shown.year, shown.month, shown.day)
}

proof fn text_is_well_formed(format: Format, stamp: Stamp) {
  require format.is_valid()
  claim meaning.is_well_formed(format.pattern, format.text(stamp))
}

// The text has this byte for one of a field's digits.
proof fn field_is_in_the_text(format: Format, stamp: Stamp, field: Field, at: Int) {
  require format.is_valid(), 0 <= at < format.pattern.size(field)

  spec column = format.pattern.start(field) + at

  claim format.pattern.field_at(column) == field
  claim format.text(stamp).get(column) == format.byte(stamp, column)

  format.pattern.field_has_its_columns(field, column)
}

spec fn number_in(format: Format, stamp: Stamp, field: Field) -> Int {
  match field {
    :year => stamp.year
    :month => stamp.month
    :day => stamp.day
    :hour => if format.pattern.is_word(:am_pm) {
      meaning.clock_hour(stamp.hour)
    } else {
      stamp.hour
    }
    :minute => stamp.minute
    :second => stamp.second
    :fraction => stamp.nanosecond
    :offset_sign | :weekday | :am_pm => 0
    :offset_hour => stamp.zone.hours
    :offset_minute => stamp.zone.minutes
  }
}

proof fn digit_reads_back(format: Format, stamp: Stamp, field: Field, at: Int) {
  require format.is_valid(), field != :offset_sign, not format.pattern.is_word(field), at >= 0

  spec size = format.pattern.size(field)
  spec after = if field is :fraction { 8 - at } else { size - 1 - at }

  claim meaning.digit(format.pattern, format.text(stamp), field, at)
    == if at < size { decimal(number_in(format, stamp, field), after) } else { 0 }

  if at < size { field_is_in_the_text(format, stamp, field, at) }
}

proof fn pair_reads_back(format: Format, stamp: Stamp, field: Field) {
  spec size = format.pattern.size(field)

  require format.is_valid(),
    field != :offset_sign,
    field != :fraction,
    not format.pattern.is_word(field),
    size == 0 or size == 2,
    number_in(format, stamp, field) >= 0

  claim meaning.two_digits(format.pattern, format.text(stamp), field, 0)
    == if size > 0 { number_in(format, stamp, field) % 100 } else { 0 }

  digit_reads_back(format, stamp, field, 0)
  digit_reads_back(format, stamp, field, 1)
}

proof fn letter_reads_back(format: Format, stamp: Stamp, field: Field, at: Int) {
  require format.is_valid(), format.pattern.is_word(field), 0 <= at < format.pattern.size(field)
  claim meaning.letter(format.pattern, format.text(stamp), field, at) == match field {
    :month => meaning.month_name(stamp.month).letter(at)
    :weekday => stamp.weekday().letter(at)
    else => meaning.am_pm_letter(stamp.hour, at)
  }

  field_is_in_the_text(format, stamp, field, at)
}

proof fn name_reads_back(format: Format, stamp: Stamp, field: Field) {
  require format.is_valid(), format.pattern.is_word(field), field != :am_pm
  claim meaning.name_in(format.pattern, format.text(stamp), field)
    == if field is :month { meaning.month_name(stamp.month) } else { stamp.weekday() }

  letter_reads_back(format, stamp, field, 0)
  letter_reads_back(format, stamp, field, 1)
  letter_reads_back(format, stamp, field, 2)
}

proof fn month_reads_back(format: Format, stamp: Stamp) {
  require format.is_valid(), 1 <= stamp.month <= 12
  claim meaning.month_in(format.pattern, format.text(stamp)) == carried(format, stamp).month

  if format.pattern.is_word(:month) {
    name_reads_back(format, stamp, :month)
  } else {
    pair_reads_back(format, stamp, :month)
  }
}

proof fn hour_reads_back(format: Format, stamp: Stamp) {
  require format.is_valid(), is_on_the_clock(format, stamp)
  claim meaning.hour_in(format.pattern, format.text(stamp)) == carried(format, stamp).hour

  pair_reads_back(format, stamp, :hour)
  if format.pattern.is_word(:am_pm) { letter_reads_back(format, stamp, :am_pm, 0) }
}

proof fn year_reads_back(format: Format, stamp: Stamp) {
  require format.is_valid(), format.can_show(stamp.year)
  claim format.stamp(format.text(stamp)).year == carried(format, stamp).year

  format.pattern.has_usual_fields()
  digit_reads_back(format, stamp, :year, 0)
  digit_reads_back(format, stamp, :year, 1)
  digit_reads_back(format, stamp, :year, 2)
  digit_reads_back(format, stamp, :year, 3)
}

spec fn place(nanosecond: Int, places: Int, at: Int) -> Int {
  if at < places { decimal(nanosecond, 8 - at) } else { 0 }
}

proof fn places_add_up(n: Int, places: Int) {
  require 0 <= n < 1_000_000_000, 0 <= places <= 9
  claim to_places(n, places)
    == 1_000_000 * (100 * place(n, places, 0) + 10 * place(n, places, 1) + place(n, places, 2))
      + 1000 * (100 * place(n, places, 3) + 10 * place(n, places, 4) + place(n, places, 5))
      + (100 * place(n, places, 6) + 10 * place(n, places, 7) + place(n, places, 8))
}

proof fn fraction_reads_back(format: Format, stamp: Stamp) {
  require format.is_valid(), 0 <= stamp.nanosecond < 1_000_000_000
  claim format.stamp(format.text(stamp)).nanosecond == carried(format, stamp).nanosecond

  places = format.pattern.size(:fraction)
  prove every at in 0..9 {
    meaning.digit(format.pattern, format.text(stamp), :fraction, at)
      == place(stamp.nanosecond, places, at)
  } by {
    digit_reads_back(format, stamp, :fraction, at)
  }

  places_add_up(stamp.nanosecond, places)
}

proof fn zone_reads_back(format: Format, stamp: Stamp) {
  require format.is_valid(), is_readable(stamp), has_room_for(format, stamp.zone)
  claim format.stamp(format.text(stamp)).zone == stamp.zone

  pair_reads_back(format, stamp, :offset_hour)
  if format.pattern.size(:offset_sign) > 0 { field_is_in_the_text(format, stamp, :offset_sign, 0) }
}

proof fn shown_stamp_reads_back(format: Format, stamp: Stamp) {
  require format.is_valid(),
    is_on_the_clock(format, stamp),
    format.can_show(stamp.year),
    has_room_for(format, stamp.zone)
  claim reads_back(format, stamp)

  text_is_well_formed(format, stamp)
  year_reads_back(format, stamp)
  month_reads_back(format, stamp)
  hour_reads_back(format, stamp)
  fraction_reads_back(format, stamp)
  zone_reads_back(format, stamp)
  format.pattern.has_usual_fields()
  pair_reads_back(format, stamp, :day)
  pair_reads_back(format, stamp, :minute)
  pair_reads_back(format, stamp, :second)
  if format.pattern.is_word(:weekday) { name_reads_back(format, stamp, :weekday) }
}
