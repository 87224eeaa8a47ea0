// The Gregorian calendar, one date at a time. Vector loops inline these functions into each lane,
// so they use narrow integers, and no tables or early exits.
//
// A lane may hold a date that's about to be refused, so the arithmetic has to be safe for those
// too.

part proofs/calendar

// Day numbers count from 1 March of the year -400. That keeps them positive, and puts each leap day
// at the end of a counted year.
pub const first_day = 146_037   // 0000-01-01
pub const epoch_day = 865_565   // 1970-01-01
pub const last_day = 3_798_461  // 9999-12-31

pub data Date { year: u16, month: u16, day: u16 }

// The calendar as it's taught, for the claims.
spec fn has_leap_day(year: Int) -> Bool { year % 4 == 0 and (year % 100 != 0 or year % 400 == 0) }

pub spec fn exists(year: Int, month: Int, day: Int) -> Bool {
  length = match month {
    2 => if has_leap_day(year) { 29 } else { 28 }
    4 | 6 | 9 | 11 => 30
    else => 31
  }

  1 <= month <= 12 and 1 <= day <= length
}

// How many days a date is after 1970-01-01.
pub spec fn days_from_epoch(year: Int, month: Int, day: Int) -> Int {
  opaque

  days_before_year(year) + days_before_month(year, month) + day - 1 - days_before_year(1970)
}

// Counts from Monday, which is 0. 1970-01-01 was a Thursday.
pub spec fn weekday_of(year: Int, month: Int, day: Int) -> Int {
  (days_from_epoch(year, month, day) + 3).floor_mod(7)
}

// Says whether the day that's so many after 1970-01-01 is in the years 0 to 9999.
pub spec fn is_in_calendar(days: Int) -> Bool { first_day <= days + epoch_day <= last_day }

// That day's date. Only one date meets these claims, so it doesn't matter how it's found.
pub spec fn date_at(days: Int) -> Date {
  opaque

  require is_in_calendar(days)
  claim result.year <= 9999 and exists(result.year, result.month, result.day)
  claim days_from_epoch(result.year, result.month, result.day) == days

  proof date_of_undoes_day_number(u32(days + epoch_day))

  date = date_of(u32(days + epoch_day))
  proof day_number_counts_from_epoch(date.year, date.month, date.day)
  date
}

// This counts from the year 0, which is a leap year.
spec fn days_before_year(year: Int) -> Int {
  365 * year + (year + 3) / 4 - (year + 99) / 100 + (year + 399) / 400
}

spec fn days_before_month(year: Int, month: Int) -> Int {
  usual = match month {
    1 => 0
    2 => 31
    3 => 59
    4 => 90
    5 => 120
    6 => 151
    7 => 181
    8 => 212
    9 => 243
    10 => 273
    11 => 304
    else => 334
  }

  if month > 2 and has_leap_day(year) { usual + 1 } else { usual }
}

pub inline fn is_month(month: u16) -> Bool { (month >= 1) & (month <= 12) }

pub inline fn is_date(year: u16, month: u16, day: u16) -> Bool {
  claim result == exists(year, month, day)

  is_month(month) & (day >= 1) & (day <= month_length(year, month))
}

inline fn month_length(year: u16, month: u16) -> u16 {
  // Multiplying by the inverse of 25 takes its multiples to the lowest numbers. Such a year is a
  // leap year if it's a multiple of 16 too, and any other if it's a multiple of 4.
  leap_mask: u16 = if year *% 23_593 <= 65_535 / 25 { 15 } else { 3 }
  february: u16 = if year & leap_mask == 0 { 29 } else { 28 }
  if month == 2 { february } else { 30 + ((month ^ (month >> 3)) & 1) }
}

// Returns the date that's up to four weeks after another, or before it. The year before 0 is
// 65,535.
pub inline fn nearby(date: Date, days: i16) -> Date {
  day = i16.wrap(date.day) +% days
  length = month_length(date.year, date.month)
  is_earlier = day < 1
  is_later = day > i16(length)
  before = if date.month == 1 { 12 } else { date.month -% 1 }
  after = if date.month == 12 { 1 } else { date.month +% 1 }
  Date {
    year: date.year -% u16(is_earlier & (date.month == 1)) +% u16(is_later & (date.month == 12)),
    month: if is_earlier { before } else if is_later { after } else { date.month },
    day: u16.wrap(day)
      +% (if is_earlier { month_length(date.year, before) } else { 0 })
      -% (if is_later { length } else { 0 }),
  }
}

pub inline fn day_number(year: u16, month: u16, day: u16) -> u32 {
  require year < 65_000, month < 256, day < 256

  years = if month <= 2 { year + 399 } else { year + 400 }
  months = if month <= 2 { month + 9 } else { month - 3 }
  centuries = years / 100
  leap_days = years / 4 - centuries + centuries / 4
  u32(years) * 365 + u32(leap_days + (153 * months + 2) / 5 + day) - 1
}

// This follows `day_number`, but counts a year as one day and 52 weeks, so that it fits in 16 bits.
pub inline fn weekday(year: u16, month: u16, day: u16) -> u16 {
  require year < 40_000, month < 256, day < 256

  years = if month <= 2 { year + 399 } else { year + 400 }
  months = if month <= 2 { month + 9 } else { month - 3 }
  centuries = years / 100
  leap_days = years / 4 - centuries + centuries / 4
  (years + leap_days + (153 * months + 2) / 5 + day + 1) % 7
}

// Finding a date takes two steps, since only the first needs lanes of 32 bits.
pub inline fn date_of(number: u32) -> Date {
  require first_day <= number <= last_day

  (centuries, day) = split_centuries(number)
  date_in_century(centuries, day)
}

pub type Centuries = u16 where it < 500
pub type DayOfCentury = u16 where it <= 36_524

// The steps are mostly Neri and Schneider's, in "Euclidean affine functions and their application
// to calendar algorithms".
pub inline fn split_centuries(number: u32) -> (Centuries, DayOfCentury) {
  require number < 1 << 24

  quarters = 4 * number + 3
  (u16(quarters / 146_097), u16(quarters % 146_097 / 4))
}

// As in `nearby`, the year before 0 is 65,535.
pub inline fn date_in_century(centuries: Centuries, day: DayOfCentury) -> Date {
  leap_cycles = day / 1461
  quarters = day % 1461 * 4 + 3
  days = quarters % 1461 / 4
  months = (5 * days + 2) / 153
  year = centuries * 100 + leap_cycles * 4 + quarters / 1461
  Date {
    year: if months >= 10 { year -% 399 } else { year -% 400 },
    month: if months >= 10 { months - 9 } else { months + 3 },
    day: days - (153 * months + 2) / 5 + 1,
  }
}

// Returns the year that ends in `digits`, among the hundred that begin with `first_year`.
pub inline fn year_in_window(digits: u16, first_year: u16) -> u16 {
  require digits < 256, first_year <= 9900
  claim if digits < 100 {
    first_year <= result <= first_year + 99 and result % 100 == digits
  }

  year = first_year / 100 * 100 + digits
  if year < first_year { year + 100 } else { year }
}
