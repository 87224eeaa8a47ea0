// What a timestamp means, said plainly and one row at a time. The claims on reading, writing and
// converting are in these terms. None of it is compiled, and the real code calls none of it.

import ./calendar
import ./pattern { Field, Pattern }
import ./refusals { Reason }

// A layout's pattern and options. `first_year` is the century window, for a year of two digits.
// `offset` is in minutes, and is the one that's written, and that's read if a row states none.
pub spec data Format { pattern: Pattern, first_year: Int, offset: Int }

pub spec fn Format.is_valid(self) -> Bool {
  @pattern.is_valid()
    and 0 <= @first_year <= (if @pattern.digits(:year) == 2 { 9900 } else { 0 })
    and -1439 <= @offset <= 1439
    and (@pattern.digits(:offset_hour) == @pattern.digits(:offset_minute) or @offset % 60 == 0)
}

pub spec fn Format.width(self) -> Int { @pattern.picture.size }

// A timestamp's numbers, whether or not they're possible.
pub spec data Stamp {
  year: Int,
  month: Int,
  day: Int,
  hour: Int,
  minute: Int,
  second: Int,
  nanosecond: Int,
  zone: Zone,
}

pub spec data Zone { is_behind: Bool, hours: Int, minutes: Int }

pub spec fn zone_at(offset: Int) -> Zone {
  Zone { is_behind: offset < 0, hours: offset.abs() / 60, minutes: offset.abs() % 60 }
}

pub spec fn Zone.offset(self) -> Int {
  if @is_behind { -(@hours * 60 + @minutes) } else { @hours * 60 + @minutes }
}

// The first reason why there's no such time.
pub spec fn Stamp.fault(self) -> Reason? {
  if not (1 <= @month <= 12) { return :no_such_month }
  if not calendar.exists(@year, @month, @day) { return :no_such_day }
  if @hour > 23 { return :no_such_hour }
  if @minute > 59 { return :no_such_minute }
  if @second > 59 { return :no_such_second }
  if @zone.hours > 23 or @zone.minutes > 59 { return :no_such_offset }
  none
}

// Whole seconds since 1970-01-01T00:00:00Z.
pub spec fn Stamp.seconds(self) -> Int {
  days = calendar.days_from_epoch(@year, @month, @day)
  days * 86_400 + @hour * 3600 + @minute * 60 + @second - @zone.offset() * 60
}

// Units since then, rounded down.
pub spec fn Stamp.count(self, per_second: Int) -> Int {
  @seconds() * per_second + @nanosecond * per_second / 1_000_000_000
}

// Says whether each column has a byte of the right kind.
pub spec fn is_well_formed(pattern: Pattern, text: [u8]) -> Bool {
  opaque

  text.size == pattern.picture.size
    and every column in 0..text.size { is_right_kind(pattern, text, column) }
}

pub spec fn is_right_kind(pattern: Pattern, text: [u8], column: Int) -> Bool {
  byte = text.get(column) else return false
  match pattern.field_at(column) {
    none => pattern.picture.get(column) == byte
    some(:offset_sign) => byte == '+' or byte == '-'
    else => '0' <= byte <= '9'
  }
}

// A field's digit, or 0 if it has no more.
pub spec fn digit(pattern: Pattern, text: [u8], field: Field, at: Int) -> Int {
  if at < pattern.digits(field) { (text.get(pattern.start(field) + at) else '0') - '0' } else { 0 }
}

spec fn two_digits(pattern: Pattern, text: [u8], field: Field, at: Int) -> Int {
  10 * digit(pattern, text, field, at) + digit(pattern, text, field, at + 1)
}

spec fn three_decimals(pattern: Pattern, text: [u8], at: Int) -> Int {
  100 * digit(pattern, text, :fraction, at) + two_digits(pattern, text, :fraction, at + 1)
}

// The one year that ends in these digits, among the hundred that begin with `first_year`.
pub spec fn year_ending_in(digits: Int, first_year: Int) -> Int {
  first_year + (digits - first_year).floor_mod(100)
}

// The numbers in a well-formed text. Absent ones are those of 1970-01-01 00:00:00.
pub spec fn Format.stamp(self, text: [u8]) -> Stamp {
  opaque

  pattern = @pattern
  Stamp {
    year: match pattern.digits(:year) {
      0 => 1970
      2 => year_ending_in(two_digits(pattern, text, :year, 0), @first_year)
      else => 100 * two_digits(pattern, text, :year, 0) + two_digits(pattern, text, :year, 2)
    },
    month: if pattern.digits(:month) > 0 { two_digits(pattern, text, :month, 0) } else { 1 },
    day: if pattern.digits(:day) > 0 { two_digits(pattern, text, :day, 0) } else { 1 },
    hour: two_digits(pattern, text, :hour, 0),
    minute: two_digits(pattern, text, :minute, 0),
    second: two_digits(pattern, text, :second, 0),
    nanosecond: 1_000_000 * three_decimals(pattern, text, 0)
      + 1000 * three_decimals(pattern, text, 3)
      + three_decimals(pattern, text, 6),
    zone: if pattern.digits(:offset_sign) == 0 {
      zone_at(@offset)
    } else {
      Zone {
        is_behind: text.get(pattern.start(:offset_sign)) == '-',
        hours: two_digits(pattern, text, :offset_hour, 0),
        minutes: two_digits(pattern, text, :offset_minute, 0),
      }
    },
  }
}

// Why a text isn't a timestamp of this format, or none if it is one.
pub spec fn Format.fault(self, text: [u8]) -> Reason? {
  if text.size != @width() { return :wrong_width }
  if not is_well_formed(@pattern, text) { return :wrong_character }
  @stamp(text).fault()
}

// Why reading refuses a text, or none if it doesn't.
pub spec fn Format.read_fault(self, text: [u8], per_second: Int) -> Reason? {
  opaque

  if @fault(text) is some(reason) { return reason }
  fits = Int.min_value() <= @stamp(text).count(per_second) <= Int.max_value()
  if fits { none } else { :too_far_for_unit }
}

// The integer that reading gives, which is 0 for a refused row.
pub spec fn Format.read(self, text: [u8], per_second: Int) -> Int {
  opaque

  if @read_fault(text, per_second) is none { @stamp(text).count(per_second) } else { 0 }
}
