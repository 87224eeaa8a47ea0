// Lists the usual layouts, each as its symbols in order, with no punctuation.

import ./words

// The pattern symbols that a timestamp might have, and the order of its three parts.
pub data Plan { date: List<Text>, time: List<Text>, offset: List<Text>, order: Order }

// In the last of these, `date` has only the month and the day.
pub type Order = date_time_offset | time_offset_date | time_date_offset | date_time_offset_year

// Bit `n` stands for the place that has `n` digits before it.
type Breaks = u32

// `breaks` has the places where a symbol begins.
data Listed { plan: Plan, breaks: Breaks }

// The second has the plans with a month's name, and the first has all the others.
pub const numbered = all_plans("MM")
pub const named = all_plans("Mmm")

const most_digits = 27
const numbered_by_digits = List.filled_by(most_digits + 1, digits => plans_with(numbered, digits))
const named_by_digits = List.filled_by(most_digits + 1, digits => plans_with(named, digits))

// How many digits a sample has, and the places where other text comes before one.
pub type Outline { digits: Int where 0 <= it <= most_digits, breaks: Breaks }

// Returns none if no plan has so many digits.
pub fn outline_of(sample: Str) -> Outline? {
  var digits = 0, breaks: Breaks = 0
  for at, byte in sample.bytes {
    if not byte.is_digit() { continue }
    if digits == most_digits { return none }
    if at > 0 and not sample[at - 1].is_digit() { breaks |= u32(1) << digits }
    digits += 1
  }

  Outline { digits, breaks }
}

// Returns the plans that are worth trying. Most would have punctuation inside a symbol.
pub fn Outline.plans(self, has_month_name: Bool) -> List<read Plan> {
  listed = if has_month_name { named_by_digits[@digits] } else { numbered_by_digits[@digits] }
  var found = List<read Plan>()
  for each in listed {
    if @breaks & ~each.breaks == 0 { found.push(each.plan) }
  }

  found
}

fn plans_with(all: [Plan], digits: Int) -> List<Listed> {
  all.filter(plan => plan.digits() == digits).map(plan => Listed { plan, breaks: plan.breaks() })
}

// `month` is the month's symbol. With a name, these are only the plans that have a month.
fn all_plans(month: Str) -> List<Plan> {
  is_named = month == "Mmm"
  var days = List<Text>(), months: List<Text> = if is_named { [] } else { ["YYYY"] }
  for year in ["YYYY", "YY"] {
    days += ["{year} {month} DD", "{year} DD {month}", "DD {month} {year}", "{month} DD {year}"]

    // Two digits beside a name may as well be a day.
    if year == "YYYY" or not is_named { months += ["{year} {month}", "{month} {year}"] }
  }

  var times: List<Text> = ["hh mm", "hh mm ss"]
  for places in 1..=9 { times.push("hh mm ss " + "f".repeat(places)) }

  var all = months.map(date => Plan(date, "", ""))
  for offset in ["", "zz", "zz zz"] {
    for day in days {
      all += [Plan(day, "", offset), Plan(day, "hh", offset)]
      for time in times {
        all += [Plan(day, time, offset), Plan(day, time, offset, :time_offset_date)]
        if offset != "" { all.push(Plan(day, time, offset, :time_date_offset)) }
      }
    }

    for time in times {
      all.push(
        if is_named {
          Plan("Mmm DD", time, offset, :date_time_offset_year)
        } else {
          Plan("", time, offset)
        }
      )
    }

    if is_named {
      all.push(Plan("Mmm DD", "hh", offset, :date_time_offset_year))
    }
  }

  all
}

fn Plan.new(date: Str, time: Str, offset: Str, order: Order = :date_time_offset) -> Plan {
  Plan { date: symbols(date), time: symbols(time), offset: symbols(offset), order }
}

fn symbols(text: Str) -> List<Text> { text.words().map(word => copy word) }

pub fn Plan.digits(self) -> Int { digits_in(@in_order()) }

fn digits_in(part: [Str]) -> Size { part.filter(symbol => not is_word(symbol)).join("").size }

pub fn is_word(symbol: Str) -> Bool { words.Kind.all.any(kind => kind.symbol == symbol) }

pub fn Plan.in_order(self) -> List<Str> {
  var all = List<Str>()
  parts: [[Text]; 3] = match @order {
    :date_time_offset | :date_time_offset_year => [@date, @time, @offset]
    :time_offset_date => [@time, @offset, @date]
    :time_date_offset => [@time, @date, @offset]
  }

  for part in parts {
    for symbol in part { all.push(symbol) }
  }

  if @order is :date_time_offset_year { all.push("YYYY") }
  all
}

fn Plan.breaks(self) -> Breaks {
  in_order = @in_order()
  starts = List.filled_by(in_order.size, at => digits_in(in_order[..at]))
  var breaks: Breaks = 0
  for digits in 0..most_digits {
    if starts.has(digits) { breaks |= u32(1) << digits }
  }

  breaks
}
