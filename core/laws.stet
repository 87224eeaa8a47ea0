// Rules 3, 4, 9 and 10 of NOTES.md, and what rule 1 says of words, as facts about what timestamps
// mean. The claims in stamps.stet say that the real calls give these same answers.

part proofs/laws

import ./calendar
import ./meaning { Format, Stamp, Zone, decimal }
import ./pattern { Field, Pattern }

// Says whether a timestamp names a real time, in the years 0 to 9999 and the hours 0 to 23.
pub spec fn is_real(stamp: Stamp) -> Bool {
  stamp.fault(allows_day_end: false) is none
    and 0 <= stamp.year <= 9999
    and stamp.hour >= 0
    and stamp.minute >= 0
    and stamp.second >= 0
    and 0 <= stamp.nanosecond < 1_000_000_000
    and stamp.zone.hours >= 0
    and stamp.zone.minutes >= 0
}

// Says whether a timestamp names a real time, or the end of a real day.
pub spec fn is_readable(stamp: Stamp) -> Bool {
  is_real(if stamp.is_day_end() { Stamp { ..stamp, hour: 0 } } else { stamp })
}

// Says whether a format has this time of day.
spec fn is_on_the_clock(format: Format, stamp: Stamp) -> Bool {
  is_real(stamp) or (is_readable(stamp) and format.allows_day_end())
}

// A timestamp as this format can carry it. The fields that it lacks are those of the epoch.
pub spec fn carried(format: Format, stamp: Stamp) -> Stamp {
  pattern = format.pattern
  Stamp {
    year: if pattern.size(:year) > 0 { stamp.year } else { 1970 },
    month: if pattern.size(:month) > 0 { stamp.month } else { 1 },
    day: if pattern.size(:day) > 0 { stamp.day } else { 1 },
    hour: if pattern.size(:hour) > 0 { stamp.hour } else { 0 },
    minute: if pattern.size(:minute) > 0 { stamp.minute } else { 0 },
    second: if pattern.size(:second) > 0 { stamp.second } else { 0 },
    nanosecond: to_places(stamp.nanosecond, pattern.size(:fraction)),
    zone: stamp.zone,
  }
}

// Drops all but the first few of a fraction's nine places.
spec fn to_places(nanosecond: Int, places: Int) -> Int {
  nanosecond - match places {
    0 => nanosecond
    1 => nanosecond % 100_000_000
    2 => nanosecond % 10_000_000
    3 => nanosecond % 1_000_000
    4 => nanosecond % 100_000
    5 => nanosecond % 10_000
    6 => nanosecond % 1000
    7 => nanosecond % 100
    8 => nanosecond % 10
    else => 0
  }
}

// Says that a timestamp's text is accepted, and gives back all that the format can carry of it.
pub spec fn reads_back(format: Format, stamp: Stamp) -> Bool {
  text = format.text(stamp)
  format.fault(text) is none and format.stamp(text) == carried(format, stamp)
}

// A real timestamp is never refused in a coarser unit.
pub proof fn only_nanoseconds_overflow(format: Format, text: [u8], per_second: Int) {
  require format.is_valid(), per_second is 1 | 1000 | 1_000_000
  claim format.read_fault(text, per_second) == format.fault(text)

  unfold format.read_fault(text, per_second)
  if format.fault(text) is none { accepted_stamp_is_real(format, text) }
}

// A year that's read from two digits is in the century window.
pub proof fn short_year_is_in_the_window(format: Format, text: [u8]) {
  require format.pattern.size(:year) == 2
  claim format.first_year <= format.stamp(text).year < format.first_year + 100
}

// What's written is a real time in the format's years, is the value's own instant, and reads back.
pub proof fn written_reads_back(format: Format, value: Int, per_second: Int) {
  require format.is_valid(), per_second is 1 | 1000 | 1_000_000 | 1_000_000_000
  claim if format.written(value, per_second) is some(stamp) {
    is_real(stamp)
      and format.can_show(stamp.year)
      and stamp.count(per_second) == value
      and reads_back(format, stamp)
  }

  unfold format.written(value, per_second)
  nanosecond = value.floor_mod(per_second) * (1_000_000_000 / per_second)
  prove 0 <= nanosecond < 1_000_000_000
    and nanosecond * per_second / 1_000_000_000 == value.floor_mod(per_second)

  if format.written(value, per_second) is some(stamp) { shown_stamp_reads_back(format, stamp) }
}

// What's converted is a real time in the target's years, is the source's own instant, and reads
// back.
pub proof fn converted_reads_back(source: Format, target: Format, text: [u8]) {
  require source.is_valid(), target.is_valid()

  spec original = source.stamp(text)

  claim if target.converted(source, text) is some(stamp) {
    is_real(stamp)
      and target.can_show(stamp.year)
      and (stamp.seconds(), stamp.nanosecond) == (original.seconds(), original.nanosecond)
      and reads_back(target, stamp)
  }

  if target.converted(source, text) is some(stamp) {
    accepted_stamp_is_real(source, text)
    source.pattern.has_usual_fields()
    target.pattern.has_usual_fields()
    rolling_over_keeps_the_instant(original)
    instant_is_kept(target, original.seconds(), original.nanosecond)
    shown_stamp_reads_back(target, stamp)
  }
}

// Says that a text's weekday, if it has one, is that of the date that the text itself has.
pub spec fn has_its_weekday(format: Format, text: [u8]) -> Bool {
  not format.pattern.is_word(:weekday)
    or meaning.name_in(format.pattern, text, :weekday) == format.stamp(text).weekday()
}

// A row with any other weekday is never read, nor converted to any layout.
pub proof fn wrong_weekday_is_refused(source: Format, target: Format, text: [u8], per_second: Int) {
  require not has_its_weekday(source, text)
  claim source.read_fault(text, per_second) is not none
  claim target.convert_fault(source, text) is not none
}

// No such row is written.
pub proof fn written_has_its_weekday(format: Format, value: Int, per_second: Int) {
  require format.is_valid(), per_second is 1 | 1000 | 1_000_000 | 1_000_000_000
  claim if format.written(value, per_second) is some(stamp) {
    has_its_weekday(format, format.text(stamp))
  }

  written_reads_back(format, value, per_second)
}

pub proof fn converted_has_its_weekday(source: Format, target: Format, text: [u8]) {
  require source.is_valid(), target.is_valid()
  claim if target.converted(source, text) is some(stamp) {
    has_its_weekday(target, target.text(stamp))
  }

  converted_reads_back(source, target, text)
}

// Says that two formats have the same options and numbers, whether or not they show them in words.
pub spec fn differ_only_in_words(a: Format, b: Format) -> Bool {
  (a.first_year, a.offset) == (b.first_year, b.offset) and every field: Field {
    match field {
      :weekday | :am_pm => true
      :month => (a.pattern.size(field) > 0) == (b.pattern.size(field) > 0)
      else => a.pattern.size(field) == b.pattern.size(field)
    }
  }
}

// A timestamp gives the same integer with words as it does in digits on a 24-hour clock.
pub proof fn words_read_as_digits_do(worded: Format, plain: Format, stamp: Stamp, per_second: Int) {
  require worded.is_valid(), plain.is_valid(), differ_only_in_words(worded, plain)
  require is_on_the_clock(worded, stamp), is_on_the_clock(plain, stamp)
  require plain.can_show(stamp.year), has_room_for(plain, stamp.zone)

  spec (words, digits) = (worded.text(stamp), plain.text(stamp))

  claim worded.fault(words) is none
  claim worded.read_fault(words, per_second) == plain.read_fault(digits, per_second)
  claim worded.read(words, per_second) == plain.read(digits, per_second)

  shown_stamp_reads_back(worded, stamp)
  shown_stamp_reads_back(plain, stamp)
  prove carried(worded, stamp) == carried(plain, stamp)
}

// 24:00 is accepted on every real date, in every layout that has minutes and no AM or PM.
pub proof fn day_end_is_accepted(format: Format, midnight: Stamp) {
  require format.is_valid(), format.pattern.size(:minute) > 0, format.pattern.size(:am_pm) == 0
  require is_real(midnight), format.can_show(midnight.year), has_room_for(format, midnight.zone)

  spec end = Stamp { ..midnight, hour: 24, minute: 0, second: 0, nanosecond: 0 }

  claim format.fault(format.text(end)) is none

  shown_stamp_reads_back(format, end)
}

// Says that one timestamp is at 24:00, and the other at 00:00 on the next day, at the same offset.
spec fn is_one_midnight(end: Stamp, next: Stamp) -> Bool {
  (end.hour, end.minute, end.second, end.nanosecond) == (24, 0, 0, 0)
    and (next.hour, next.minute, next.second, next.nanosecond) == (0, 0, 0, 0)
    and next.zone == end.zone
    and calendar.days_from_epoch(next.year, next.month, next.day)
      == calendar.days_from_epoch(end.year, end.month, end.day) + 1
}

// A row at 24:00 gives the same integer as 00:00 on the next day does in any layout.
pub proof fn day_end_reads_as_the_next_day(
  format: Format,
  end: [u8],
  other: Format,
  next: [u8],
  per_second: Int,
) {
  require format.fault(end) is none, other.fault(next) is none
  require is_one_midnight(format.stamp(end), other.stamp(next))
  claim format.read_fault(end, per_second) == other.read_fault(next, per_second)
  claim format.read(end, per_second) == other.read(next, per_second)
}

// It's converted just as that row is, too.
pub proof fn day_end_converts_as_the_next_day(
  source: Format,
  target: Format,
  end: [u8],
  next: [u8],
) {
  require source.is_valid(), source.fault(end) is none, source.fault(next) is none
  require is_one_midnight(source.stamp(end), source.stamp(next))
  claim target.converted(source, end) == target.converted(source, next)

  accepted_stamp_is_real(source, end)
  rolling_over_keeps_the_instant(source.stamp(end))
  (a, b) = (source.stamp(end).rolled_over(), source.stamp(next))
  calendar.no_two_dates_share_a_day(
    calendar.Date { year: u16(a.year), month: u16(a.month), day: u16(a.day) },
    calendar.Date { year: u16(b.year), month: u16(b.month), day: u16(b.day) },
  )
}

// The number in a text's hour columns, on either clock.
spec fn shown_hour(format: Format, text: [u8]) -> Int {
  meaning.two_digits(format.pattern, text, :hour, 0)
}

// Hour 24 is never written.
pub proof fn written_hour_is_below_24(format: Format, value: Int, per_second: Int) {
  require format.is_valid(), per_second is 1 | 1000 | 1_000_000 | 1_000_000_000
  claim if format.written(value, per_second) is some(stamp) {
    shown_hour(format, format.text(stamp)) < 24
  }

  written_reads_back(format, value, per_second)
}

pub proof fn converted_hour_is_below_24(source: Format, target: Format, text: [u8]) {
  require source.is_valid(), target.is_valid()
  claim if target.converted(source, text) is some(stamp) {
    shown_hour(target, target.text(stamp)) < 24
  }

  converted_reads_back(source, target, text)
}

// No hour past 23 is accepted but 24:00 itself, with its minutes shown, and none but 01 to 12 with
// AM or PM.
pub proof fn no_other_hour_is_accepted(format: Format, text: [u8]) {
  require format.is_valid(), format.fault(text) is none

  spec (hour, stamp) = (shown_hour(format, text), format.stamp(text))

  claim if format.pattern.size(:am_pm) > 0 { 1 <= hour <= 12 }
  claim if hour > 23 {
    (hour, stamp.minute, stamp.second, stamp.nanosecond) == (24, 0, 0, 0)
      and format.pattern.size(:minute) > 0
  }
}
