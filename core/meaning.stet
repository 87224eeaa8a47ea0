// What a timestamp means, said plainly and one row at a time. The claims on reading, writing and
// converting are in these terms. None of it is compiled, and the real code calls none of it.

import ./calendar
import ./pattern { Field, Pattern }
import ./refusals { Reason }

// A layout's pattern and options. `first_year` is the century window, for a year of two digits.
// `offset` is in minutes, and is the one that's written, and that's read if a row states none.
pub spec data Format { pattern: Pattern, first_year: Int, offset: Int }

pub spec fn Format.is_valid(self) -> Bool {
  @pattern.is_valid()
    and 0 <= @first_year <= (if @pattern.size(:year) == 2 { 9900 } else { 0 })
    and -1439 <= @offset <= 1439
    and (@pattern.size(:offset_hour) == @pattern.size(:offset_minute) or @offset % 60 == 0)
}

pub spec fn Format.width(self) -> Int { @pattern.picture.size }

// Says whether a row may show the end of its day as 24:00.
pub spec fn Format.allows_day_end(self) -> Bool {
  @pattern.size(:minute) > 0 and not @pattern.is_word(:am_pm)
}

// A timestamp's numbers, whether or not they're possible.
pub spec data Stamp {
  year: Int,
  month: Int,
  day: Int,
  hour: Int,
  minute: Int,
  second: Int,
  nanosecond: Int,
  zone: Zone,
}

pub spec data Zone { is_behind: Bool, hours: Int, minutes: Int }

pub spec fn zone_at(offset: Int) -> Zone {
  Zone { is_behind: offset < 0, hours: offset.abs() / 60, minutes: offset.abs() % 60 }
}

pub spec fn Zone.offset(self) -> Int {
  if @is_behind { -(@hours * 60 + @minutes) } else { @hours * 60 + @minutes }
}

pub spec fn Stamp.is_day_end(self) -> Bool {
  @hour == 24 and @minute == 0 and @second == 0 and @nanosecond == 0
}

// The same timestamp, with 24:00 as 00:00 on the next day.
pub spec fn Stamp.rolled_over(self) -> Stamp {
  if not @is_day_end() { return self }
  if calendar.exists(@year, @month, @day + 1) { return Stamp { ..self, day: @day + 1, hour: 0 } }
  if @month < 12 { return Stamp { ..self, month: @month + 1, day: 1, hour: 0 } }
  Stamp { ..self, year: @year + 1, month: 1, day: 1, hour: 0 }
}

// The first reason why there's no such time.
pub spec fn Stamp.fault(self, allows_day_end: Bool) -> Reason? {
  if not (1 <= @month <= 12) { return :no_such_month }
  if not calendar.exists(@year, @month, @day) { return :no_such_day }
  if @hour > 23 and not (allows_day_end and @is_day_end()) { return :no_such_hour }
  if @minute > 59 { return :no_such_minute }
  if @second > 59 { return :no_such_second }
  if @zone.hours > 23 or @zone.minutes > 59 { return :no_such_offset }
  none
}

// Whole seconds since 1970-01-01T00:00:00Z.
pub spec fn Stamp.seconds(self) -> Int {
  days = calendar.days_from_epoch(@year, @month, @day)
  days * 86_400 + @hour * 3600 + @minute * 60 + @second - @zone.offset() * 60
}

// Units since then, rounded down.
pub spec fn Stamp.count(self, per_second: Int) -> Int {
  @seconds() * per_second + @nanosecond * per_second / 1_000_000_000
}

// Says whether each column has a byte of the right kind.
pub spec fn is_well_formed(pattern: Pattern, text: [u8]) -> Bool {
  opaque

  text.size == pattern.picture.size
    and every column in 0..text.size { is_right_kind(pattern, text, column) }
}

pub spec fn is_right_kind(pattern: Pattern, text: [u8], column: Int) -> Bool {
  byte = text.get(column) else return false
  match pattern.field_at(column) {
    none => pattern.picture.get(column) == byte
    some(:offset_sign) => byte == '+' or byte == '-'
    some(:am_pm) if column == pattern.start(:am_pm) => small(byte) == 'a' or small(byte) == 'p'
    some(:am_pm) => small(byte) == 'm'
    some(field) if pattern.is_word(field) => 'a' <= small(byte) <= 'z'
    else => '0' <= byte <= '9'
  }
}

pub spec fn small(byte: Int) -> Int {
  if 'A' <= byte <= 'Z' { byte - 'A' + 'a' } else { byte }
}

// Three letters, none of them a capital.
pub spec data Name { first: Int, second: Int, third: Int }

spec fn name(first: Int, second: Int, third: Int) -> Name { Name { first, second, third } }

pub spec fn Name.letter(self, at: Int) -> Int {
  if at == 0 { @first } else if at == 1 { @second } else { @third }
}

pub spec fn month_name(month: Int) -> Name {
  match month {
    1 => name('j', 'a', 'n')
    2 => name('f', 'e', 'b')
    3 => name('m', 'a', 'r')
    4 => name('a', 'p', 'r')
    5 => name('m', 'a', 'y')
    6 => name('j', 'u', 'n')
    7 => name('j', 'u', 'l')
    8 => name('a', 'u', 'g')
    9 => name('s', 'e', 'p')
    10 => name('o', 'c', 't')
    11 => name('n', 'o', 'v')
    else => name('d', 'e', 'c')
  }
}

pub spec fn weekday_name(weekday: Int) -> Name {
  match weekday {
    0 => name('m', 'o', 'n')
    1 => name('t', 'u', 'e')
    2 => name('w', 'e', 'd')
    3 => name('t', 'h', 'u')
    4 => name('f', 'r', 'i')
    5 => name('s', 'a', 't')
    else => name('s', 'u', 'n')
  }
}

// The weekday of the date that's shown, whatever the offset.
pub spec fn Stamp.weekday(self) -> Name { weekday_name(calendar.weekday_of(@year, @month, @day)) }

// The month that has this name, or 0 if none has.
pub spec fn month_named(given: Name) -> Int {
  opaque

  claim 0 <= result <= 12
  claim every month in 1..=12 { (result == month) == (month_name(month) == given) }

  range_list(1, 13).first_where(month => month_name(month) == given) else 0
}

// A word's letter, whatever its capitals.
pub spec fn letter(pattern: Pattern, text: [u8], field: Field, at: Int) -> Int {
  small(text.get(pattern.start(field) + at) else 0)
}

pub spec fn name_in(pattern: Pattern, text: [u8], field: Field) -> Name {
  name(
    letter(pattern, text, field, 0),
    letter(pattern, text, field, 1),
    letter(pattern, text, field, 2),
  )
}

// A field's digit, or 0 if it has no more.
pub spec fn digit(pattern: Pattern, text: [u8], field: Field, at: Int) -> Int {
  if at < pattern.size(field) { (text.get(pattern.start(field) + at) else '0') - '0' } else { 0 }
}

pub spec fn two_digits(pattern: Pattern, text: [u8], field: Field, at: Int) -> Int {
  10 * digit(pattern, text, field, at) + digit(pattern, text, field, at + 1)
}

spec fn three_decimals(pattern: Pattern, text: [u8], at: Int) -> Int {
  100 * digit(pattern, text, :fraction, at) + two_digits(pattern, text, :fraction, at + 1)
}

// The one year that ends in these digits, among the hundred that begin with `first_year`.
pub spec fn year_ending_in(digits: Int, first_year: Int) -> Int {
  first_year + (digits - first_year).floor_mod(100)
}

pub spec fn month_in(pattern: Pattern, text: [u8]) -> Int {
  if pattern.is_word(:month) { return month_named(name_in(pattern, text, :month)) }
  if pattern.size(:month) > 0 { two_digits(pattern, text, :month, 0) } else { 1 }
}

// The hour on a 24-hour clock. One that a 12-hour clock doesn't have becomes 24, which a
// format with AM or PM never allows.
pub spec fn hour_in(pattern: Pattern, text: [u8]) -> Int {
  hour = two_digits(pattern, text, :hour, 0)
  if not pattern.is_word(:am_pm) { return hour }
  if not (1 <= hour <= 12) { return 24 }
  if letter(pattern, text, :am_pm, 0) == 'p' { hour % 12 + 12 } else { hour % 12 }
}

// What a 12-hour clock shows.
pub spec fn clock_hour(hour: Int) -> Int {
  if hour % 12 == 0 { 12 } else { hour % 12 }
}

pub spec fn am_pm_letter(hour: Int, at: Int) -> Int {
  if at > 0 { 'm' } else if hour < 12 { 'a' } else { 'p' }
}

// The numbers in a well-formed text. Absent ones are those of 1970-01-01 00:00:00.
pub spec fn Format.stamp(self, text: [u8]) -> Stamp {
  opaque

  pattern = @pattern
  Stamp {
    year: match pattern.size(:year) {
      0 => 1970
      2 => year_ending_in(two_digits(pattern, text, :year, 0), @first_year)
      else => 100 * two_digits(pattern, text, :year, 0) + two_digits(pattern, text, :year, 2)
    },
    month: month_in(pattern, text),
    day: if pattern.size(:day) > 0 { two_digits(pattern, text, :day, 0) } else { 1 },
    hour: hour_in(pattern, text),
    minute: two_digits(pattern, text, :minute, 0),
    second: two_digits(pattern, text, :second, 0),
    nanosecond: 1_000_000 * three_decimals(pattern, text, 0)
      + 1000 * three_decimals(pattern, text, 3)
      + three_decimals(pattern, text, 6),
    zone: if pattern.size(:offset_sign) == 0 {
      zone_at(@offset)
    } else {
      Zone {
        is_behind: text.get(pattern.start(:offset_sign)) == '-',
        hours: two_digits(pattern, text, :offset_hour, 0),
        minutes: two_digits(pattern, text, :offset_minute, 0),
      }
    },
  }
}

// Says whether a well-formed text has a real date, and a weekday that isn't that date's.
pub spec fn Format.has_wrong_weekday(self, text: [u8]) -> Bool {
  opaque

  stamp = @stamp(text)
  @pattern.is_word(:weekday)
    and calendar.exists(stamp.year, stamp.month, stamp.day)
    and name_in(@pattern, text, :weekday) != stamp.weekday()
}

// Why a text isn't a timestamp of this format, or none if it is one.
pub spec fn Format.fault(self, text: [u8]) -> Reason? {
  if text.size != @width() { return :wrong_width }
  if not is_well_formed(@pattern, text) { return :wrong_character }
  if @has_wrong_weekday(text) { return :wrong_weekday }
  @stamp(text).fault(@allows_day_end())
}

// Why reading refuses a text, or none if it doesn't.
pub spec fn Format.read_fault(self, text: [u8], per_second: Int) -> Reason? {
  opaque

  if @fault(text) is some(reason) { return reason }
  fits = Int.min_value() <= @stamp(text).count(per_second) <= Int.max_value()
  if fits { none } else { :too_far_for_unit }
}

// The integer that reading gives, which is 0 for a refused row.
pub spec fn Format.read(self, text: [u8], per_second: Int) -> Int {
  opaque

  if @read_fault(text, per_second) is none { @stamp(text).count(per_second) } else { 0 }
}

// The timestamp of a second of a day, which is counted from 1970-01-01.
pub spec fn stamp_on(day: Int, second: Int, nanosecond: Int, offset: Int) -> Stamp {
  require calendar.is_in_calendar(day)

  date = calendar.date_at(day)
  Stamp {
    year: date.year,
    month: date.month,
    day: date.day,
    hour: second / 3600,
    minute: second / 60 % 60,
    second: second % 60,
    nanosecond,
    zone: zone_at(offset),
  }
}

pub spec fn Format.last_year(self) -> Int {
  if @pattern.size(:year) == 2 { @first_year + 99 } else { 9999 }
}

pub spec fn Format.can_show(self, year: Int) -> Bool { @first_year <= year <= @last_year() }

// An instant's timestamp at the format's offset, or none if the format can't show its year.
pub spec fn Format.stamp_for(self, seconds: Int, nanosecond: Int) -> Stamp? {
  opaque

  local = seconds + @offset * 60
  day = local.floor_div(86_400)
  if not calendar.is_in_calendar(day) { return none }
  stamp = stamp_on(day, local.floor_mod(86_400), nanosecond, @offset)
  if @can_show(stamp.year) { stamp } else { none }
}

// The timestamp that writing gives for a count of units, or none if it's refused.
pub spec fn Format.written(self, value: Int, per_second: Int) -> Stamp? {
  opaque

  if per_second < 1 { return none }
  @stamp_for(
    value.floor_div(per_second),
    value.floor_mod(per_second) * (1_000_000_000 / per_second),
  )
}

pub spec fn Format.offset_digits(self) -> Int {
  @pattern.size(:offset_hour) + @pattern.size(:offset_minute)
}

pub spec fn Format.keeps_offsets_of(self, source: Format) -> Bool {
  0 < source.offset_digits() <= @offset_digits()
}

// The timestamp that converting to this format gives, or none if the text is refused.
pub spec fn Format.converted(self, source: Format, text: [u8]) -> Stamp? {
  opaque

  if source.fault(text) is not none { return none }
  stamp = source.stamp(text)
  if not @keeps_offsets_of(source) { return @stamp_for(stamp.seconds(), stamp.nanosecond) }
  shown = stamp.rolled_over()
  if @can_show(shown.year) { shown } else { none }
}

// Why converting to this format refuses a text, or none if it doesn't.
pub spec fn Format.convert_fault(self, source: Format, text: [u8]) -> Reason? {
  if @converted(source, text) is not none {
    none
  } else {
    source.fault(text) else :year_does_not_fit
  }
}

// Why writing refuses a value, or none if it doesn't.
pub spec fn Format.write_fault(self, value: Int, per_second: Int) -> Reason? {
  if @written(value, per_second) is not none { none } else { :year_does_not_fit }
}

// The digit of a number that has this many others after it.
pub spec fn decimal(number: Int, after: Int) -> Int {
  leading = match after {
    0 => number
    1 => number / 10
    2 => number / 100
    3 => number / 1000
    4 => number / 10_000
    5 => number / 100_000
    6 => number / 1_000_000
    7 => number / 10_000_000
    else => number / 100_000_000
  }

  leading.floor_mod(10)
}

// A letter as it's written in one of a word's columns.
spec fn Format.cased(self, letter: Int, column: Int) -> u8 {
  require 'a' <= letter <= 'z'

  u8(if @pattern.picture.get(column) == 'A' { letter - 'a' + 'A' } else { letter })
}

// A timestamp's byte in a column.
pub spec fn Format.byte(self, stamp: Stamp, column: Int) -> u8 {
  opaque

  field = @pattern.field_at(column) else return @pattern.picture.get(column) else 0
  at = column - @pattern.start(field)
  after = @pattern.size(field) - 1 - at
  value = match field {
    :year => decimal(stamp.year, after)
    :month if @pattern.is_word(:month) => return @cased(month_name(stamp.month).letter(at), column)
    :month => decimal(stamp.month, after)
    :day => decimal(stamp.day, after)
    :hour if @pattern.is_word(:am_pm) => decimal(clock_hour(stamp.hour), after)
    :hour => decimal(stamp.hour, after)
    :minute => decimal(stamp.minute, after)
    :second => decimal(stamp.second, after)
    :fraction => decimal(stamp.nanosecond, 8 - at)
    :offset_sign => return if stamp.zone.is_behind { '-' } else { '+' }
    :offset_hour => decimal(stamp.zone.hours, after)
    :offset_minute => decimal(stamp.zone.minutes, after)
    :weekday => return @cased(stamp.weekday().letter(at), column)
    :am_pm => return @cased(am_pm_letter(stamp.hour, at), column)
  }

  u8('0' + value)
}

// A timestamp's text, or spaces for a row that's refused.
pub spec fn Format.text(self, stamp: Stamp?) -> [u8] {
  range_list(0, @width())
    .map(column => if stamp is some(shown) { @byte(shown, column) } else { u8(' ') })
}
