// Finds where a plan's symbols would lie in a sample, and what text that leaves between them.

import ./pattern { universal_marks }
import ./plans { Order, Plan, is_word }
import ./words

// A symbol, and the text between it and the symbol before it.
pub data Placed { gap: Str, symbol: Str }

// A plan as it lies on a sample. `all` has every symbol in order, with any weekday and AM/PM, and
// `rest` is the text after the last.
pub data Placement {
  all: List<Placed>,
  rest: Str,
  date: List<Placed>,
  time: List<Placed>,
  offset: List<Placed>,
  order: Order,
}

pub fn Placement.pattern(self) -> Text {
  var text = ""
  for each in @all { text.add(each.gap + each.symbol) }

  // The sample's sign is only one of the two that the column may hold.
  (text + @rest).replace("-zz", "+zz").replace(`\`, `\\`)
}

// A sample with "mmm", "www" or "am" in place of each of its words. It has no other small letters.
pub data Marked { text: Text, has_month: Bool, has_weekday: Bool, has_am_pm: Bool }

// Returns none for a word that no layout reads. Taking "EST" or "March" for punctuation would give
// a layout that fits, and reads wrong times.
pub fn mark_words(sample: Str) -> Marked? {
  if not sample.is_ascii() { return none }

  var bytes = List<u8>(), kinds = List<words.Kind>()
  bytes.reserve(sample.size)
  for run in sample.bytes.chunks_by(byte => byte.is_letter()) {
    if words.kind_of(run) is some(kind) {
      kinds.push(kind)
      bytes.extend(kind.symbol.lower_ascii())
    } else if is_taken_as_it_stands(run) {
      bytes.extend(run)
    } else {
      return none
    }
  }

  Marked {
    text: bytes.utf8_lossy(),
    has_month: kinds.has(:month),
    has_weekday: kinds.has(:weekday),
    has_am_pm: kinds.has(:am_pm),
  }
}

fn is_taken_as_it_stands(run: [u8]) -> Bool {
  not run.any(byte => byte.is_letter())
    or run == "T".bytes
    or universal_marks.any(mark => mark.bytes == run)
}

// Returns none if the sample's digits and words aren't those of the plan's symbols.
pub fn place(plan: Plan, sample: Marked) -> Placement? {
  var rest = sample.text[..]
  all = try take_symbols(try in_order_for(plan, sample), edit rest)
  date = all.filter(each => plan.date.has(each.symbol))
  time = all.filter(each => plan.time.has(each.symbol))
  offset = all.filter(each => plan.offset.has(each.symbol))
  Placement { all, rest, date, time, offset, order: plan.order }
}

// Returns the symbols with the sample's weekday and AM/PM among them, or none if they have no day
// or no time to go with.
fn in_order_for(plan: Plan, sample: Marked) -> List<Str>? {
  var in_order = plan.in_order()
  if sample.has_am_pm {
    last = try in_order.find_last_where(symbol => plan.time.has(symbol))
    in_order.insert(last + 1, "AM")
  }

  if sample.has_weekday {
    if not plan.date.has("DD") { return none }
    in_order.insert(0, "Www")
  }

  in_order
}

// Takes each symbol's digits or word from the front of `rest`. Returns none if punctuation divides
// some digits, or if a word is missing or out of place.
fn take_symbols(in_order: [Str], edit rest: Str) -> List<Placed>? {
  var placed = List<Placed>()
  for symbol in in_order {
    start = try rest.bytes.find_where(is_in_a_field)
    found = try rest.bytes.slice(start, start + symbol.size)
    if not is_picture_of(symbol, found) { return none }
    placed.push(Placed { gap: rest[..start], symbol })
    rest = rest[start + symbol.size..]
  }

  if rest.bytes.any(is_in_a_field) { none } else { placed }
}

fn is_in_a_field(byte: u8) -> Bool { byte.is_digit() or 'a' <= byte <= 'z' }

fn is_picture_of(symbol: Str, found: [u8]) -> Bool {
  if not is_word(symbol) { return found.all(byte => byte.is_digit()) }
  found.all(is_in_a_field) and found.equals_no_case_ascii(symbol)
}
