// Proposes the patterns that a sample could have, going only by where its digits, words and
// punctuation are. Whether its numbers are in range is left to the layouts that the patterns
// compile to.

import ./pattern { universal_marks }
import ./placing { Marked, Placed }
import ./plans { Order, Plan, is_word }

// A suspect pattern could read every row of a column, and still give the wrong times.
data Proposal { pattern: Text, is_suspect: Bool }

pub fn patterns_for(sample: Str) -> List<Text> {
  outline = plans.outline_of(sample) else return []
  marked = placing.mark_words(sample) else return []
  proposals = outline.plans(marked.has_month).filter_map(plan => proposal_for(plan, marked))

  // Dropping just the suspect ones could leave another wrong pattern as the only fit.
  if proposals.any(each => each.is_suspect) { return [] }
  proposals.map(each => each.pattern)
}

fn proposal_for(plan: Plan, sample: Marked) -> Proposal? {
  placement = try placing.place(plan, sample)
  (placed, date, time, offset) = (placement.all, placement.date, placement.time, placement.offset)
  if drops_a_minus_sign(placed, date) { return none }
  if not (could_be_date(date) and could_be_time(time, date) and could_be_offset(offset)) {
    return none
  }

  if not could_be_together(date, time, offset, plan.order) { return none }
  if placed.any(each => each.symbol == "AM" and has_letter(each.gap)) { return none }
  if sample.has_month and could_lack_its_year(placed, placement.rest) { return none }

  Proposal {
    pattern: placement.pattern(),
    is_suspect: could_take_hour_for_year(date, time, plan.order)
      or could_be_an_interval(placed)
      or could_take_offset_for_fraction(time, offset)
      or could_shift_universal_time(offset)
      or could_take_offset_for_year(date, offset, plan.order),
  }
}

// A layout has no negative years or times, and would read "-0044-03-15" as the year 44.
fn drops_a_minus_sign(placed: [Placed], date: [Placed]) -> Bool {
  // A hyphen alone only joins a weekday to what follows.
  if placed is [first, next, ..]
      and first.symbol == "Www"
      and next.gap.ends_with("-")
      and next.gap != "-" {
    return true
  }

  placed.first_items(1).any(each => each.gap.ends_with("-"))
    or date.any(each => each.gap.ends_with(" -"))
}

// Says whether a sample with a month name may have no year, and have lent its date some digits of
// its time or its offset. `rest` is the text after the last symbol.
fn could_lack_its_year(placed: [Placed], rest: Str) -> Bool {
  has_long = has_long_year(placed)
  for at, each in placed {
    if is_word(each.symbol) or each.symbol == "hh" { continue }

    // "Oct 15 13:15:36" and "Oct 15 13.15.36" aren't in 2013.
    after = placed.get(at + 1)?.gap else rest
    if each.symbol.size == 2 and each.gap.ends_with(" ") {
      if after.starts_with(":") { return true }

      is_before_hour = placed.get(at + 1)?.symbol == "hh"
      after_hour = placed.get(at + 2)?.gap else "."
      if is_before_hour and (after is "." | "-") and after == after_hour { return true }
    }

    // Nor is "13:15:20 Oct 15" in 2020 or 2015, or "Oct 15 13:15:36.1234" in 1234.
    could_be_lent = (each.symbol is "YY" | "YYYY") or (each.symbol == "DD" and not has_long)
    is_after_time = at > 0 and placed[at - 1].symbol is not "Www" | "Mmm" | "DD" | "YY" | "YYYY"
    if could_be_lent and is_after_time and could_continue_a_time(each.gap) { return true }
  }

  false
}

fn could_continue_a_time(gap: Str) -> Bool {
  (gap is "" | "." | "," | ":" | "_") or ends_with_a_sign(gap)
}

// Each of the next rules makes a proposal suspect.

// "Oct 15 13.15 -0700" and "Oct 15 13_15_36" aren't in 2013.
fn could_take_hour_for_year(date: [Placed], time: [Placed], order: Order) -> Bool {
  last = date.last() else return false
  hour = time.first() else return false
  order is :date_time_offset
    and date.any(each => each.symbol == "Mmm")
    and not has_long_year(date)
    and last.symbol.size == 2
    and (last.gap.ends_with(" ") or last.gap.ends_with("\t"))
    and (time.size == 1 or time[1].gap == hour.gap)
}

// "14:00-14:30" may be half an hour. After a T, it's taken for ISO 8601's time and offset.
fn could_be_an_interval(placed: [Placed]) -> Bool {
  at = placed.find_where(each => each.symbol == "hh") else return false
  [hour, minute, end_hour, end_minute, ..] = placed[at..] else return false
  not hour.gap.ends_with("T")
    and minute == Placed { gap: ":", symbol: "mm" }
    and end_hour == Placed { gap: "-", symbol: "zz" }
    and end_minute == Placed { gap: ":", symbol: "zz" }
}

// A file name has hyphens for its colons, so "14-16-08-05-00" may end in the offset -05:00.
fn could_take_offset_for_fraction(time: [Placed], offset: [Placed]) -> Bool {
  time.has(Placed { gap: "-", symbol: "ff" }) and offset.size == 1
}

// "Z[+02:00]" and "UTC (+02:00)" only name the local zone, while "UTC +02:00" is an offset.
fn could_shift_universal_time(offset: [Placed]) -> Bool {
  hours = offset.first() else return false
  universal_marks.any(mark => {
    after = hours.gap.cut_text(mark).1 else return false
    mark == "Z" or (after.trim_chars(" ") is not "+" | "-")
  })
}

// "13:15:36 Oct 15-0700" isn't in the year 700, but "14:08:30 25-03-2024" is a usual date.
fn could_take_offset_for_year(date: [Placed], offset: [Placed], order: Order) -> Bool {
  if order is not :time_offset_date or not offset.is_empty() { return false }

  if date is [first, second, last]
      and last == Placed { gap: "-", symbol: "YYYY" }
      and second.gap == "-"
      and not first.gap.ends_with("-") {
    return false
  }

  date.any(each => each.symbol == "YYYY" and ends_with_a_sign(each.gap))
}

// The rules below keep out readings that nobody means, such as a date in "10:20:30". Without them,
// no amount of samples would narrow the usual layouts down to one.

fn could_be_date(date: [Placed]) -> Bool {
  // Cameras write YYYY:MM:DD.
  forbidden = if has_long_year(date) and has_one_separator(date) { "+" } else { "+:" }
  is_evenly_divided(date, forbidden)
}

fn could_be_time(time: [Placed], date: [Placed]) -> Bool {
  // "15 14:05" and "14:05.50" aren't hours, minutes and seconds.
  clock = time.first_items(3)
  if not has_one_separator(clock) { return false }

  // File names have 10-20-30 after a date. Any other minus sign begins an offset.
  is_dashed = not date.is_empty() and time.get(1)?.gap == "-"
  if not is_evenly_divided(clock, if is_dashed { "+/" } else { "+/-" }) { return false }

  fraction = time.get(3) else return true
  match fraction.gap {
    "." | "," | ":" | "_" => true
    "-" => is_dashed
    "" => not date.is_empty()
    else => false
  }
}

fn could_be_together(date: [Placed], time: [Placed], offset: [Placed], order: Order) -> Bool {
  if date.is_empty() { return true }

  // A time comes first only if it has colons.
  if order is :time_offset_date | :time_date_offset {
    if time.get(1)?.gap != ":" { return false }
    return if date[0].gap == "" { date[0].symbol == "Mmm" } else { can_meet(date, date[0].gap) }
  }

  next = time.first() else offset.first() else return true
  if next.gap != "" { return can_meet(date, next.gap) }
  if date.last()?.symbol == "Mmm" { return true }

  // A time touches its date only if the date's own fields touch. "20240315_14" has a whole date
  // before its punctuation, and no hour.
  separator = time.get(1)?.gap else ""
  date.size > 1
    and date[1..].all(each => each.gap == "")
    and (separator is "" | ":" or has_long_year(date))
}

// Says whether this gap can divide the date from the digits beside it. "24/12-99 10:20" has a date,
// but the date in "12-24 10:20" doesn't reach to the colon.
fn can_meet(date: [Placed], gap: Str) -> Bool {
  has_one_separator(date) or gap.bytes.any(byte => byte.is_space() or byte.is_letter())
}

fn could_be_offset(offset: [Placed]) -> Bool {
  hours = offset.first() else return true
  ends_with_a_sign(hours.gap)
    and offset[1..].all(minutes => minutes.gap == "" or minutes.gap == ":")
}

// Says whether the fields all touch, or all have punctuation between them that isn't forbidden. A
// name needs no punctuation to set it apart.
fn is_evenly_divided(fields: [Placed], forbidden: Str) -> Bool {
  if fields.is_empty() { return true }

  later = fields[1..]
  if later.all(each => each.gap == "") { return true }

  for at, each in later {
    is_beside_name = each.symbol == "Mmm" or fields[at].symbol == "Mmm"
    if each.gap == "" and not is_beside_name { return false }
    if each.gap.bytes.any(byte => byte.is_letter() or forbidden.has(byte)) { return false }
  }

  true
}

fn ends_with_a_sign(gap: Str) -> Bool { gap.ends_with("+") or gap.ends_with("-") }

fn has_letter(gap: Str) -> Bool { gap.bytes.any(byte => byte.is_letter()) }

fn has_one_separator(fields: [Placed]) -> Bool {
  fields.size < 3 or fields[2..].all(each => each.gap == fields[1].gap)
}

fn has_long_year(date: [Placed]) -> Bool { date.any(each => each.symbol == "YYYY") }
