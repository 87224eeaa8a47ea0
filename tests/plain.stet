// The plain version that the shuffles are tested against. It takes one character at a time, and
// gets its calendar from the standard library. It shares no code with the package.
//
// Its patterns have no escapes, so each is exactly as wide as its timestamps.

import stamps { Reason }
import time

pub data Format { pattern: Text, century_window: Int = 1970, offset_minutes: Int = 0 }

pub data Instant { seconds: Int, nanoseconds: Int, offset_minutes: Int }

pub type Outcome<T> = accepted(T) | refused(Reason)

// Runs `work`, and returns its refusal as a value, for comparing.
pub fn outcome<T>(work: fn() -> T fails Reason) -> Outcome<T> {
  :accepted(work() catch reason { return :refused(reason) })
}

pub const months: [Str; 12] = [
  "Jan", "Feb", "Mar", "Apr", "May", "Jun", "Jul", "Aug", "Sep", "Oct", "Nov", "Dec",
]

pub const weekdays: [Str; 7] = ["Mon", "Tue", "Wed", "Thu", "Fri", "Sat", "Sun"]

const clock_face = [12, 1, 2, 3, 4, 5, 6, 7, 8, 9, 10, 11]

// Gives each word's symbol letters of its own, so that "MMmm" isn't searched for a month name.
pub fn marked(pattern: Str) -> Text {
  marks: List<(Str, Str)> = [
    ("MMM", "NNN"),
    ("MM", "MM"),
    ("Mmm", "Nnn"),
    ("AM", "PP"),
    ("am", "pp"),
  ]
  var bytes = List<u8>()
  while bytes.size < pattern.size {
    rest = pattern.bytes[bytes.size..]
    bytes.extend(marks.first_where(each => rest.starts_with(each.0))?.1.bytes else rest[..1])
  }

  bytes.utf8_lossy()
}

pub fn parse(format: Format, text: [u8]) -> Instant fails Reason {
  pattern = marked(format.pattern)
  if text.size != pattern.size { fail Reason.wrong_width }
  for at, byte in text {
    is_right = if is_digit_at(pattern, at) {
      byte.is_digit()
    } else if "NnWwPp".has(pattern[at]) {
      byte.is_letter()
    } else if is_sign_at(pattern, at) {
      byte == '+' or byte == '-'
    } else {
      byte == pattern[at]
    }

    if not is_right { fail Reason.wrong_character }
  }

  mark = word(pattern, text, "pp")?.lower_ascii()
  if mark is some(given) and given != "am".bytes and given != "pm".bytes {
    fail Reason.wrong_character
  }

  var year = number(pattern, text, "YYYY") else 1970
  if not pattern.contains("YYYY") and number(pattern, text, "YY") is some(digits) {
    year = format.century_window
    while year % 100 != digits { year += 1 }
  }

  var month = number(pattern, text, "MM") else 1
  if word(pattern, text, "nnn") is some(given) {
    month = 1 + (months.find_where(name => given.equals_no_case_ascii(name)) else -1)
  }

  if month < 1 or month > 12 { fail Reason.no_such_month }
  date = time.Date.of(year, month, number(pattern, text, "DD") else 1) else fail Reason.no_such_day
  if word(pattern, text, "www") is some(given)
      and not given.equals_no_case_ascii(weekday_of(date)) {
    fail Reason.wrong_weekday
  }

  var hour = number(pattern, text, "hh") else 0
  if mark is some(given) {
    hour = clock_face.find(hour) else fail Reason.no_such_hour
    if given == "pm".bytes { hour += 12 }
  }

  if hour > 23 and not is_day_end(pattern, text) { fail Reason.no_such_hour }
  minute = number(pattern, text, "mm") else 0
  if minute > 59 { fail Reason.no_such_minute }
  second = number(pattern, text, "ss") else 0
  if second > 59 { fail Reason.no_such_second }

  var nanoseconds = 0, place = 100_000_000
  for at, symbol in pattern.bytes {
    if symbol != 'f' { continue }
    nanoseconds += Int(text[at] - '0') * place
    place /= 10
  }

  offset_minutes = stated_offset(pattern, text) else format.offset_minutes
  local = date.day_number() * 86_400 + hour * 3600 + minute * 60 + second
  Instant { seconds: local - offset_minutes * 60, nanoseconds, offset_minutes }
}

// Says whether the hour is 24, with minutes, and every digit that's finer than the hour is 0.
fn is_day_end(pattern: Str, text: [u8]) -> Bool {
  for at, symbol in pattern.bytes {
    if "msf".has(symbol) and text[at] != '0' { return false }
  }

  number(pattern, text, "hh") == 24 and pattern.contains("mm")
}

pub fn read(format: Format, text: [u8], per_second: Int) -> Int fails Reason {
  instant = parse(format, text)
  exact = i128(instant.seconds) * per_second + instant.nanoseconds * per_second / 1_000_000_000
  Int.of(exact) else fail Reason.too_far_for_unit
}

pub fn write(format: Format, value: Int, per_second: Int) -> Text fails Reason {
  nanoseconds = value.floor_mod(per_second) * (1_000_000_000 / per_second)
  show(format, Instant {
    seconds: value.floor_div(per_second),
    nanoseconds,
    offset_minutes: format.offset_minutes,
  })
}

pub fn convert(source: Format, target: Format, text: [u8]) -> Text fails Reason {
  instant = parse(source, text)
  offset_digits = source.pattern.count("z")
  if offset_digits == 0 or target.pattern.count("z") < offset_digits {
    return show(target, Instant { ..instant, offset_minutes: target.offset_minutes })
  }

  // The row keeps its offset as it was written, even if that's -00:00.
  var bytes = show(target, instant).into_bytes()
  bytes[sign_column(target)] = text[sign_column(source)]
  bytes.utf8_lossy()
}

fn sign_column(format: Format) -> Int {
  format.pattern.find_bytes("+zz") else panic("the pattern has an offset")
}

fn show(format: Format, instant: Instant) -> Text fails Reason {
  offset = instant.offset_minutes
  local = instant.seconds.checked_add(offset * 60) else fail Reason.year_does_not_fit
  day = time.DayNumber.of(local.floor_div(86_400)) else fail Reason.year_does_not_fit
  date = time.Date.from_day_number(day)
  second = local.floor_mod(86_400)
  hour = second / 3600

  var text = marked(format.pattern).replace("YYYY", date.year.zero_pad(4))
  if text.contains("YY")
      and not (format.century_window <= date.year < format.century_window + 100) {
    fail Reason.year_does_not_fit
  }

  text = text.replace("+zz", (if offset < 0 { "-" } else { "+" }) + (offset.abs() / 60).zero_pad(2))
  fields: List<(Str, Int)> = [
    ("YY", date.year % 100),
    ("MM", date.month),
    ("DD", date.day),
    ("hh", if text.contains("PP") or text.contains("pp") { clock_face[hour % 12] } else { hour }),
    ("mm", second / 60 % 60),
    ("ss", second % 60),
    ("zz", offset.abs() % 60),
  ]
  for (symbol, value) in fields { text = text.replace(symbol, value.zero_pad(2)) }
  for digit in instant.nanoseconds.zero_pad(9).chars { text = text.replace_first("f", "{digit}") }

  mark = if hour < 12 { "AM" } else { "PM" }
  text = text.replace("pp", mark.lower_ascii()).replace("PP", mark)
  month = months[date.month - 1]
  text = text.replace("Nnn", month).replace("NNN", month.upper_ascii())

  // This comes last, since the N of SUN would be taken for part of a month.
  text.replace("Www", weekday_of(date)).replace("WWW", weekday_of(date).upper_ascii())
}

pub fn weekday_of(date: time.Date) -> Str { weekdays[date.weekday() - 1] }

fn is_digit_at(pattern: Str, at: Int) -> Bool { "YMDhmsfz".has(pattern[at]) }

fn is_sign_at(pattern: Str, at: Int) -> Bool { pattern.bytes[at..].starts_with("+zz") }

fn number(pattern: Str, text: [u8], symbol: Str) -> Int? {
  at = try pattern.find_bytes(symbol)
  text[at..at + symbol.size].to_int()
}

fn word(pattern: Str, text: [u8], symbol: Str) -> List<u8>? {
  at = try pattern.lower_ascii().find_bytes(symbol)
  text[at..at + symbol.size]
}

fn stated_offset(pattern: Str, text: [u8]) -> Int? fails Reason {
  at = try pattern.find_bytes("+zz")
  hours = try number(pattern, text, "zz")
  minutes = number(pattern[at + 3..], text[at + 3..], "zz") else 0
  if hours > 23 or minutes > 59 { fail Reason.no_such_offset }
  (hours * 60 + minutes) * if text[at] == '-' { -1 } else { 1 }
}
