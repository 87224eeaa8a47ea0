// Gives each column of a pattern the bytes that it allows, and the standard slot for its digit.
// A timestamp has 48 slots, and each holds the value of one digit or letter.
//
// The code finds every slot through `Group`. The spec functions here and in proofs/ write out the
// numbers for themselves, so that a slip in that table fails a proof.

part proofs/slots

import ./meaning { Stamp, decimal }
import ./pattern { Field, Pattern, Span }

pub type Slot = Int where 0 <= it < 48

// The slot map. Each group has two slots, or three for a name or for part of a fraction, and the
// sign has one. The slots that no group has stay at 0.
pub table Group | first: Slot {
  // The main plane, from slot 0. `year` has the two digits after the century.
  century       | 0
  year          | 2
  month         | 4
  day           | 6
  hour          | 8
  minute        | 10
  second        | 12

  // The fine plane, from slot 16. Each part of the fraction has its hundreds at the end of one
  // pair, and the rest in the next.
  milli         | 17
  micro         | 21
  offset_sign   | 24
  nano          | 25
  offset_hour   | 28
  offset_minute | 30

  // The words' plane, from slot 32, which words.stet turns into digits of the main one, and back.
  // `clock_hour` is the hour on a 12-hour clock.
  month_name    | 32
  weekday       | 36
  am_pm         | 40
  clock_hour    | 42
}

pub inline fn slot_of(group: Group) -> Slot { group.first }

// Returns which of its plane's eight pairs of slots a group begins in.
pub inline fn pair_of(group: Group) -> Size { group.first % 16 / 2 }

// A sign's slot holds its distance from '+'. A comma lies between the two, and gets past `gather`.
pub const comma = 1
pub const minus = 2

// What a column holds, and how far a byte that's read there may be above the lowest.
//
// A letter that's read has its distance from 'A', so the six marks between 'Z' and 'a' get past
// `gather` too. One that's written has its place in the alphabet, and its column has the capitals.
pub table Content | range: u8 {
  punctuation     | 0
  digit           | 9
  sign            | minus
  letter          | 'z' - 'A'
}

// Returns the slot for the column that's `at` places into a span.
fn slot_in_span(span: Span, at: Size, has_am_pm: Bool) -> Slot {
  require at < span.size
  proved require span.field is not :year or (span.size is 2 | 4)
  claim result == slot_for(span.field, span.size, at, has_am_pm)

  group: Group = match span.field {
    :year => if span.size == 2 { :year } else { :century }
    :month => if span.size == 3 { :month_name } else { :month }
    :day => :day
    :hour => if has_am_pm { :clock_hour } else { :hour }
    :minute => :minute
    :second => :second
    :fraction => if at < 3 { :milli } else if at < 6 { :micro } else { :nano }
    :offset_sign => :offset_sign
    :offset_hour => :offset_hour
    :offset_minute => :offset_minute
    :weekday => :weekday
    :am_pm => :am_pm
  }

  slot_of(group) + if span.field is :fraction { at % 3 } else { at }
}

// A column is written as `lowest` plus its slot, and may hold any byte up to its content's range
// above `lowest_read()`.
pub data Column { lowest: u8, content: Content = :punctuation, slot: Slot? = none }

pub fn Column.lowest_read(self) -> u8 {
  if @content is :letter { 'A' } else { @lowest }
}

pub fn columns_of(pattern: Pattern) -> List<Column> {
  proved require pattern.is_valid()
  claim are_columns_of(result, pattern)

  List.filled_by(pattern.width(), column => column_in(pattern, column))
}

fn column_in(pattern: Pattern, column: Size) -> Column {
  require column < pattern.picture.size
  proved require pattern.is_valid()
  claim is_column(result, pattern, column)

  lowest = pattern.picture[column]
  span = pattern.span_at(column) else return Column { lowest }
  content: Content = match lowest {
    '+' => :sign
    '0' => :digit
    else => :letter
  }

  Column { lowest, content, slot: slot_in_span(span, column - span.start, pattern.has(:am_pm)) }
}

// Returns the column of those timestamps that state this offset, which then counts as punctuation.
pub fn Column.at_offset(self, minutes: Int) -> Column {
  require -1439 <= minutes <= 1439
  claim if @slot is some(slot) and is_for_offset(slot) {
    result.slot is none
      and result.lowest
        == (if slot == 24 { '+' } else { '0' }) + zone_digit(meaning.zone_at(minutes), slot)
  } else {
    result == self
  }

  if @slot == slot_of(:offset_sign) {
    return Column { lowest: if minutes < 0 { '-' } else { '+' } }
  }

  @showing(:offset_hour, minutes.abs() / 60).showing(:offset_minute, minutes.abs() % 60)
}

// If the column has one of this group's two digits, this fixes it at that digit of `number`.
fn Column.showing(self, group: Group, number: Int) -> Column {
  require 0 <= number < 100

  if @slot == slot_of(group) { return Column { lowest: '0' + u8(number / 10) } }
  if @slot == slot_of(group) + 1 { Column { lowest: '0' + u8(number % 10) } } else { self }
}

pub spec fn are_columns_of(columns: [Column], pattern: Pattern) -> Bool {
  columns.size == pattern.picture.size
    and every at in 0..columns.size { is_column(columns[at], pattern, at) }
}

pub spec fn is_column(column: Column, pattern: Pattern, at: Int) -> Bool {
  pattern.picture.get(at) == column.lowest
    and column.content.range == range_of(slot_at(pattern, at))
    and (column.slot else -1) == slot_at(pattern, at)
}

pub spec fn range_of(slot: Int) -> Int {
  if slot < 0 { 0 } else if slot == 24 { 2 } else if is_for_letter(slot) { 57 } else { 9 }
}

pub spec fn is_for_letter(slot: Int) -> Bool { 32 <= slot < 42 }

// How many slots are gathered and scattered.
pub spec fn slot_count(pattern: Pattern) -> Int {
  if pattern.is_worded() { 48 } else { 32 }
}

// The slot for a column's digit, or -1 for punctuation.
pub spec fn slot_at(pattern: Pattern, column: Int) -> Int {
  opaque

  field = pattern.field_at(column) else return -1
  slot_for(field, pattern.size(field), column - pattern.start(field), pattern.is_word(:am_pm))
}

// The column for a slot's digit, or -1 if the pattern has none.
pub spec fn column_of(pattern: Pattern, slot: Int) -> Int {
  opaque

  field = field_in(pattern, slot) else return -1
  digit = digit_in(slot, pattern.size(field))
  if 0 <= digit < pattern.size(field) { pattern.start(field) + digit } else { -1 }
}

// How far a text's byte is above the lowest that its column allows. It wraps around if it's below.
pub spec fn value_at(pattern: Pattern, text: [u8], column: Int) -> u8 {
  opaque

  (text.get(column) else 0) -% lowest_at(pattern, column)
}

pub spec fn lowest_at(pattern: Pattern, column: Int) -> u8 {
  lowest = pattern.picture.get(column) else return 0
  if is_for_letter(slot_at(pattern, column)) { 'A' } else { lowest }
}

// Says whether a column has a byte that it allows, or one of those that get past `gather`.
pub spec fn is_in_range(pattern: Pattern, text: [u8], column: Int) -> Bool {
  opaque

  column >= pattern.picture.size
    or value_at(pattern, text, column) <= range_of(slot_at(pattern, column))
}

pub spec fn is_all_in_range(pattern: Pattern, text: [u8]) -> Bool {
  every column in 0..pattern.picture.size { is_in_range(pattern, text, column) }
}

// What a text puts in a slot.
pub spec fn slot_value(pattern: Pattern, text: [u8], slot: Int) -> u8 {
  column = column_of(pattern, slot)
  if column >= 0 { value_at(pattern, text, column) } else { implied_value(pattern, slot) }
}

// The digits of the fields that a pattern lacks are those of 1970-01-01, at midnight.
pub spec fn implied_value(pattern: Pattern, slot: Int) -> u8 {
  match slot {
    0 if pattern.size(:year) == 0 => 1
    1 if pattern.size(:year) == 0 => 9
    2 if pattern.size(:year) == 0 => 7
    5 if pattern.size(:month) == 0 => 1
    7 if pattern.size(:day) == 0 => 1
    else => 0
  }
}

// What a slot holds for a timestamp that's to be written.
pub spec fn digit_of(stamp: Stamp, slot: Int) -> Int {
  match slot {
    0..=3 => decimal(stamp.year, 3 - slot)
    4 | 5 => decimal(stamp.month, 5 - slot)
    6 | 7 => decimal(stamp.day, 7 - slot)
    8 | 9 => decimal(stamp.hour, 9 - slot)
    10 | 11 => decimal(stamp.minute, 11 - slot)
    12 | 13 => decimal(stamp.second, 13 - slot)
    17..=19 => decimal(stamp.nanosecond, 25 - slot)
    21..=23 => decimal(stamp.nanosecond, 26 - slot)
    25..=27 => decimal(stamp.nanosecond, 27 - slot)
    32..=34 => meaning.month_name(stamp.month).letter(slot - 32) - 'a'
    36..=38 => stamp.weekday().letter(slot - 36) - 'a'
    40 | 41 => meaning.am_pm_letter(stamp.hour, slot - 40) - 'a'
    42 | 43 => decimal(meaning.clock_hour(stamp.hour), 43 - slot)
    else => zone_digit(stamp.zone, slot)
  }
}

pub spec fn is_for_offset(slot: Int) -> Bool { slot == 24 or 28 <= slot < 32 }

pub spec fn zone_digit(zone: meaning.Zone, slot: Int) -> Int {
  match slot {
    24 => if zone.is_behind { minus } else { 0 }
    28 | 29 => decimal(zone.hours, 29 - slot)
    30 | 31 => decimal(zone.minutes, 31 - slot)
    else => 0
  }
}
