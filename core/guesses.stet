// Proposes the patterns that a sample could have, going only by where its digits and punctuation
// are. Whether its numbers are in range is left to the layouts that the patterns compile to.

import ./pattern { universal_marks }

// The pattern symbols that a timestamp might have, and the order of its three parts.
data Plan { date: List<Text>, time: List<Text>, offset: List<Text>, order: Order }

type Order = date_time_offset | time_offset_date | time_date_offset

// A symbol, and the text between it and the digits before it.
data Placed { gap: Str, symbol: Str }

// Bit `n` stands for the place that has `n` digits before it.
type Breaks = u32

// `breaks` has the places where a symbol begins.
data Listed { plan: Plan, breaks: Breaks }

const most_digits = 27
const plans_by_digits = List.filled_by(most_digits + 1, digits => plans_with(digits))
const plans = all_plans()

pub fn patterns_for(sample: Str) -> List<Text> {
  var digits = 0, breaks: Breaks = 0
  for at, byte in sample.bytes {
    if not byte.is_digit() { continue }
    if digits == most_digits { return [] }
    if at > 0 and not sample[at - 1].is_digit() { breaks |= u32(1) << digits }
    digits += 1
  }

  if has_unknown_words(sample) { return [] }

  // Most plans would have punctuation inside a symbol, and needn't be tried.
  plans_by_digits[digits].filter_map(listed => {
    if breaks & ~listed.breaks == 0 { listed.plan.pattern_for(sample) } else { none }
  })
}

fn plans_with(digits: Int) -> List<Listed> {
  plans.filter(plan => plan.digits() == digits).map(plan => Listed { plan, breaks: plan.breaks() })
}

// Taking "PM", "EST" or "Jan" for punctuation would give a layout that fits, and reads wrong times.
fn has_unknown_words(sample: Str) -> Bool {
  if not sample.is_ascii() { return true }

  words = sample.bytes.split_where(byte => not byte.is_letter())
  not words.all(
    word => word.is_empty() or word == "T".bytes or universal_marks.any(mark => mark.bytes == word)
  )
}

fn all_plans() -> List<Plan> {
  var days = List<Text>(), months: List<Text> = ["YYYY"]
  for year in ["YYYY", "YY"] {
    days += ["{year} MM DD", "{year} DD MM", "DD MM {year}", "MM DD {year}"]
    months += ["{year} MM", "MM {year}"]
  }

  var times: List<Text> = ["hh mm", "hh mm ss"]
  for places in 1..=9 { times.push("hh mm ss " + "f".repeat(places)) }

  var all = months.map(month => Plan(month, "", ""))
  for offset in ["", "zz", "zz zz"] {
    for day in days {
      all += [Plan(day, "", offset), Plan(day, "hh", offset)]
      for time in times {
        all += [Plan(day, time, offset), Plan(day, time, offset, :time_offset_date)]
        if offset != "" { all.push(Plan(day, time, offset, :time_date_offset)) }
      }
    }

    for time in times { all.push(Plan("", time, offset)) }
  }

  all
}

fn Plan.new(date: Str, time: Str, offset: Str, order: Order = :date_time_offset) -> Plan {
  Plan { date: symbols(date), time: symbols(time), offset: symbols(offset), order }
}

fn symbols(text: Str) -> List<Text> { text.words().map(word => copy word) }

fn Plan.digits(self) -> Int { digits_in(@date) + digits_in(@time) + digits_in(@offset) }

fn digits_in(part: [Text]) -> Size { part.join("").size }

fn Plan.in_order(self) -> List<Text> {
  match @order {
    :date_time_offset => @date + @time + @offset
    :time_offset_date => @time + @offset + @date
    :time_date_offset => @time + @date + @offset
  }
}

fn Plan.breaks(self) -> Breaks {
  in_order = @in_order()
  starts = List.filled_by(in_order.size, at => digits_in(in_order[..at]))
  var breaks: Breaks = 0
  for digits in 0..most_digits {
    if starts.has(digits) { breaks |= u32(1) << digits }
  }

  breaks
}

fn Plan.pattern_for(self, sample: Str) -> Text? {
  var rest = sample
  placed = try place(@in_order(), edit rest)
  date = placed.filter(each => @date.has(each.symbol))
  time = placed.filter(each => @time.has(each.symbol))
  offset = placed.filter(each => @offset.has(each.symbol))
  if drops_a_minus_sign(placed, date) { return none }
  if not (could_be_date(date) and could_be_time(time, date) and could_be_offset(offset)) {
    return none
  }

  if not could_be_together(date, time, offset, @order) { return none }

  var text = ""
  for each in placed { text.add(each.gap + each.symbol) }

  // The sample's sign is only one of the two that the column may hold.
  (text + rest).replace("-zz", "+zz").replace(`\`, `\\`)
}

// Takes each symbol's digits from the front of `rest`, or returns none if punctuation divides some.
fn place(in_order: [Text], edit rest: Str) -> List<Placed>? {
  var placed = List<Placed>()
  for symbol in in_order {
    start = try rest.bytes.find_where(byte => byte.is_digit())
    digits = try rest.bytes.slice(start, start + symbol.size)
    if not digits.all(byte => byte.is_digit()) { return none }
    placed.push(Placed { gap: rest[..start], symbol })
    rest = rest[start + symbol.size..]
  }

  placed
}

// A layout has no negative years or times, and would read "-0044-03-15" as the year 44.
fn drops_a_minus_sign(placed: [Placed], date: [Placed]) -> Bool {
  placed.first_items(1).any(each => each.gap.ends_with("-"))
    or date.any(each => each.gap.ends_with(" -"))
}

// The rules below keep out readings that nobody means, such as a date in "10:20:30". Without them,
// no amount of samples would narrow the usual layouts down to one.

fn could_be_date(date: [Placed]) -> Bool {
  // Cameras write YYYY:MM:DD.
  forbidden = if has_long_year(date) and has_one_separator(date) { "+" } else { "+:" }
  is_evenly_divided(date, forbidden)
}

fn could_be_time(time: [Placed], date: [Placed]) -> Bool {
  // "15 14:05" and "14:05.50" aren't hours, minutes and seconds.
  clock = time.first_items(3)
  if not has_one_separator(clock) { return false }

  // File names have 10-20-30 after a date. Any other minus sign begins an offset.
  is_dashed = not date.is_empty() and time.get(1)?.gap == "-"
  if not is_evenly_divided(clock, if is_dashed { "+/" } else { "+/-" }) { return false }

  fraction = time.get(3) else return true
  match fraction.gap {
    "." | "," | ":" | "_" => true
    "-" => is_dashed
    "" => not date.is_empty()
    else => false
  }
}

fn could_be_together(date: [Placed], time: [Placed], offset: [Placed], order: Order) -> Bool {
  if date.is_empty() { return true }

  // A time comes first only if it has colons.
  if order is not :date_time_offset {
    return time.get(1)?.gap == ":" and date[0].gap != "" and can_meet(date, date[0].gap)
  }

  next = time.first() else offset.first() else return true
  if next.gap != "" { return can_meet(date, next.gap) }

  // A time touches its date only if the date's own fields touch. "20240315_14" has a whole date
  // before its punctuation, and no hour.
  separator = time.get(1)?.gap else ""
  date.get(1)?.gap == "" and (separator is "" | ":" or has_long_year(date))
}

// Says whether this gap can divide the date from the digits beside it. "24/12-99 10:20" has a date,
// but the date in "12-24 10:20" doesn't reach to the colon.
fn can_meet(date: [Placed], gap: Str) -> Bool {
  has_one_separator(date) or gap.bytes.any(byte => byte.is_space() or byte.is_letter())
}

fn could_be_offset(offset: [Placed]) -> Bool {
  hours = offset.first() else return true
  (hours.gap.ends_with("+") or hours.gap.ends_with("-"))
    and offset[1..].all(minutes => minutes.gap == "" or minutes.gap == ":")
}

// Says whether the fields all touch, or all have punctuation between them that isn't forbidden.
fn is_evenly_divided(fields: [Placed], forbidden: Str) -> Bool {
  if fields.is_empty() { return true }

  later = fields[1..]
  later.all(each => each.gap == "") or later.all(each => {
    each.gap != "" and not each.gap.bytes.any(byte => byte.is_letter() or forbidden.has(byte))
  })
}

fn has_one_separator(fields: [Placed]) -> Bool {
  fields.size < 3 or fields[2..].all(each => each.gap == fields[1].gap)
}

fn has_long_year(date: [Placed]) -> Bool { date.any(each => each.symbol == "YYYY") }
