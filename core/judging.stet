// Decides whether a plan, as it lies on a sample, is worth proposing. There are three kinds of
// rule, and each rule's name says which it is:
// - `has_usual_…` has to be true, or this placement is dropped.
// - `has_wrong_…` drops this placement if it's true.
// - `has_suspect_…` drops all of the sample's placements if it's true of one that the others keep.

import ./pattern { universal_marks }
import ./placing { Placed, Placement }
import ./plans { Order, is_word }

// A suspect layout could read every row of a column, and still give the wrong times.
pub type Judgment = kept | dropped | suspect

pub fn judge(placement: Placement) -> Judgment {
  if not is_usual(placement) or is_wrong(placement) { return :dropped }
  if is_suspect(placement) { :suspect } else { :kept }
}

// These rules keep out readings that nobody means, such as a date in "10:20:30". Without them, no
// amount of samples would narrow the usual layouts down to one.
fn is_usual(placement: Placement) -> Bool {
  Placement { all, date, time, offset, order, .. } = placement
  has_usual_date(date)
    and has_usual_time(time, date)
    and has_usual_offset(offset)
    and has_usual_joins(date, time, offset, order)
    and has_usual_am_pm(all)
}

fn has_usual_date(date: [Placed]) -> Bool {
  // Cameras write YYYY:MM:DD.
  forbidden = if has_long_year(date) and has_one_separator(date) { "+" } else { "+:" }
  is_evenly_divided(date, forbidden)
}

fn has_usual_time(time: [Placed], date: [Placed]) -> Bool {
  // "15 14:05" and "14:05.50" aren't hours, minutes and seconds.
  clock = time.first_items(3)
  if not has_one_separator(clock) { return false }

  // File names have 10-20-30 after a date. Any other minus sign begins an offset.
  is_dashed = not date.is_empty() and time.get(1)?.gap == "-"
  if not is_evenly_divided(clock, if is_dashed { "+/" } else { "+/-" }) { return false }

  fraction = time.get(3) else return true
  match fraction.gap {
    "." | "," | ":" | "_" => true
    "-" => is_dashed
    "" => not date.is_empty()
    else => false
  }
}

fn has_usual_offset(offset: [Placed]) -> Bool {
  hours = offset.first() else return true
  ends_with_a_sign(hours.gap)
    and offset[1..].all(minutes => minutes.gap == "" or minutes.gap == ":")
}

// Says whether the date meets the time or the offset beside it in a usual way.
fn has_usual_joins(date: [Placed], time: [Placed], offset: [Placed], order: Order) -> Bool {
  if date.is_empty() { return true }

  // A time comes first only if it has colons.
  if order is :time_offset_date | :time_date_offset {
    if time.get(1)?.gap != ":" { return false }
    return if date[0].gap == "" { date[0].symbol == "Mmm" } else { can_meet(date, date[0].gap) }
  }

  next = time.first() else offset.first() else return true
  if next.gap != "" { return can_meet(date, next.gap) }
  if date.last()?.symbol == "Mmm" { return true }

  // A time touches its date only if the date's own fields touch. "20240315_14" has a whole date
  // before its punctuation, and no hour.
  separator = time.get(1)?.gap else ""
  date.size > 1
    and date[1..].all(each => each.gap == "")
    and (separator is "" | ":" or has_long_year(date))
}

// Says whether this gap can divide the date from the digits beside it. "24/12-99 10:20" has a date,
// but the date in "12-24 10:20" doesn't reach to the colon.
fn can_meet(date: [Placed], gap: Str) -> Bool {
  has_one_separator(date) or gap.bytes.any(byte => byte.is_space() or byte.is_letter())
}

// AM or PM follows its time with no word between them, so "10:20 UTC PM" isn't a time.
fn has_usual_am_pm(placed: [Placed]) -> Bool {
  placed.all(each => each.symbol != "AM" or not has_letter(each.gap))
}

// These rules keep out readings that would change the time. The last three are for a sample that
// has a month's name and no year, whose date would borrow digits from its time or its offset.
fn is_wrong(placement: Placement) -> Bool {
  Placement { all, rest, date, .. } = placement
  if has_wrong_sign(all, date) { return true }

  date.any(each => each.symbol == "Mmm")
    and (has_wrong_field_before_a_colon(all, rest)
      or has_wrong_field_before_the_hour(all)
      or has_wrong_field_after_a_time(all))
}

// A layout has no negative years or times, and would read "-0044-03-15" as the year 44.
fn has_wrong_sign(placed: [Placed], date: [Placed]) -> Bool {
  // A hyphen alone only joins a weekday to what follows.
  if placed is [first, next, ..]
      and first.symbol == "Www"
      and next.gap.ends_with("-")
      and next.gap != "-" {
    return true
  }

  placed.first_items(1).any(each => each.gap.ends_with("-"))
    or date.any(each => each.gap.ends_with(" -"))
}

// "Oct 15 13:15:36" isn't in 2013.
fn has_wrong_field_before_a_colon(placed: [Placed], rest: Str) -> Bool {
  for at, each in placed {
    after = placed.get(at + 1)?.gap else rest
    if after.starts_with(":") and could_be_the_true_hour(each) { return true }
  }

  false
}

// Nor is "Oct 15 13.15.36", "Oct 15 13-15-36" or "Oct 15 13.15".
fn has_wrong_field_before_the_hour(placed: [Placed]) -> Bool {
  at = placed.find_where(each => each.symbol == "hh") else return false
  before = placed.get(at - 1) else return false
  after_hour = placed.get(at + 1)?.gap else "."
  could_be_the_true_hour(before) and (after_hour is "." | "-") and placed[at].gap == after_hour
}

// Says whether this is two digits after a space, which the plan takes for something else.
fn could_be_the_true_hour(field: Placed) -> Bool {
  field.symbol.size == 2
    and field.gap.ends_with(" ")
    and field.symbol != "hh"
    and not is_word(field.symbol)
}

// "13:15:20 Oct 15" isn't in 2020 or 2015, and "Oct 15 13:15:36.1234" isn't in 1234.
fn has_wrong_field_after_a_time(placed: [Placed]) -> Bool {
  has_long = has_long_year(placed)
  for at, each in placed {
    could_be_lent = (each.symbol is "YY" | "YYYY") or (each.symbol == "DD" and not has_long)
    is_after_time = at > 0 and placed[at - 1].symbol is not "Www" | "Mmm" | "DD" | "YY" | "YYYY"
    if could_be_lent and is_after_time and could_continue_a_time(each.gap) { return true }
  }

  false
}

fn could_continue_a_time(gap: Str) -> Bool {
  (gap is "" | "." | "," | ":" | "_") or ends_with_a_sign(gap)
}

// These are README.md's five rules for a sample that proposes nothing, in the same order.
fn is_suspect(placement: Placement) -> Bool {
  Placement { all, date, time, offset, order, .. } = placement
  has_suspect_short_year(date, time, order)
    or has_suspect_interval(all)
    or has_suspect_fraction(time, offset)
    or has_suspect_zone(offset)
    or has_suspect_long_year(date, offset, order)
}

// "Oct 15 13.15 -0700" and "Oct 15 13_15_36" aren't in 2013.
fn has_suspect_short_year(date: [Placed], time: [Placed], order: Order) -> Bool {
  last = date.last() else return false
  hour = time.first() else return false
  order is :date_time_offset
    and date.any(each => each.symbol == "Mmm")
    and not has_long_year(date)
    and last.symbol.size == 2
    and (last.gap.ends_with(" ") or last.gap.ends_with("\t"))
    and (time.size == 1 or time[1].gap == hour.gap)
}

// "14:00-14:30" may be half an hour. After a T, it's taken for ISO 8601's time and offset.
fn has_suspect_interval(placed: [Placed]) -> Bool {
  at = placed.find_where(each => each.symbol == "hh") else return false
  [hour, minute, end_hour, end_minute, ..] = placed[at..] else return false
  not hour.gap.ends_with("T")
    and minute == Placed { gap: ":", symbol: "mm" }
    and end_hour == Placed { gap: "-", symbol: "zz" }
    and end_minute == Placed { gap: ":", symbol: "zz" }
}

// A file name has hyphens for its colons, so "14-16-08-05-00" may end in the offset -05:00.
fn has_suspect_fraction(time: [Placed], offset: [Placed]) -> Bool {
  time.has(Placed { gap: "-", symbol: "ff" }) and offset.size == 1
}

// "Z[+02:00]" and "UTC (+02:00)" only name the local zone, while "UTC +02:00" is an offset.
fn has_suspect_zone(offset: [Placed]) -> Bool {
  hours = offset.first() else return false
  universal_marks.any(mark => {
    after = hours.gap.cut_text(mark).1 else return false
    mark == "Z" or (after.trim_chars(" ") is not "+" | "-")
  })
}

// "13:15:36 Oct 15-0700" isn't in the year 700, but "14:08:30 25-03-2024" is a usual date.
fn has_suspect_long_year(date: [Placed], offset: [Placed], order: Order) -> Bool {
  if order is not :time_offset_date or not offset.is_empty() { return false }

  if date is [first, second, last]
      and last == Placed { gap: "-", symbol: "YYYY" }
      and second.gap == "-"
      and not first.gap.ends_with("-") {
    return false
  }

  date.any(each => each.symbol == "YYYY" and ends_with_a_sign(each.gap))
}

// Says whether the fields all touch, or all have punctuation between them that isn't forbidden. A
// name needs no punctuation to set it apart.
fn is_evenly_divided(fields: [Placed], forbidden: Str) -> Bool {
  if fields.is_empty() { return true }

  later = fields[1..]
  if later.all(each => each.gap == "") { return true }

  for at, each in later {
    is_beside_name = each.symbol == "Mmm" or fields[at].symbol == "Mmm"
    if each.gap == "" and not is_beside_name { return false }
    if each.gap.bytes.any(byte => byte.is_letter() or forbidden.has(byte)) { return false }
  }

  true
}

fn ends_with_a_sign(gap: Str) -> Bool { gap.ends_with("+") or gap.ends_with("-") }

fn has_letter(gap: Str) -> Bool { gap.bytes.any(byte => byte.is_letter()) }

fn has_one_separator(fields: [Placed]) -> Bool {
  fields.size < 3 or fields[2..].all(each => each.gap == fields[1].gap)
}

fn has_long_year(date: [Placed]) -> Bool { date.any(each => each.symbol == "YYYY") }
