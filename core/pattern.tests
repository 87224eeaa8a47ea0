import random
import sim

test "each field is found in its columns" {
  pattern = Pattern.parse("DD/MM/YY hh+zz:zz")
  expect pattern.picture == "00/00/00 00+00:00".bytes
  expect pattern.spans.map(span => (span.field, span.start, span.size)) == [
    (:day, 0, 2),
    (:month, 3, 2),
    (:year, 6, 2),
    (:hour, 9, 2),
    (:offset_sign, 11, 1),
    (:offset_hour, 12, 2),
    (:offset_minute, 15, 2),
  ]
}

test "fields may touch, and other text stands for itself" {
  expect Pattern.parse("YYYYMMDDThhmmssfff+zzzz").picture == "00000000T000000000+0000".bytes
  expect Pattern.parse("YYYY年MM月").picture == "0000年00月".bytes
  expect Pattern.parse(`hh\hmm\\`).picture == `00h00\`.bytes
  expect not Pattern.parse("YYYY-MM-DD+hh:mm").has(:offset_sign)
}

test "a mark of universal time is noticed, unless it's escaped" {
  expect Pattern.parse(each("hh:mmZ", "hh:mm UTC", "GMT hh")).says_universal
  expect not Pattern.parse(`hh:mm\Z`).says_universal
}

test "a mistaken pattern is refused" {
  expect Pattern.parse("yyyy-MM-DD") fails :unknown_symbol(0)
  expect Pattern.parse("YYY-MM") fails :unknown_symbol(0)
  expect Pattern.parse("DD MMMM YYYY") fails :unknown_symbol(3)
  expect Pattern.parse("hh:mm:ss.ffffffffff") fails :unknown_symbol(9)
  expect Pattern.parse("hh:mm+02:00") fails :unknown_symbol(6)
  expect Pattern.parse("hh+zzz") fails :unknown_symbol(5)
  expect Pattern.parse(`hh\`) fails :unknown_symbol(2)
  expect Pattern.parse("YYYY-MM-DD hh:MM") fails :repeated_field(:month)
  expect Pattern.parse("YYYY-MM-DD Mmm") fails :repeated_field(:month)
  expect Pattern.parse("YYYY-mm-DD") fails :missing_field(:month)
  expect Pattern.parse(each("", "--", "+zz", "MM-DD hh:mm")) fails :missing_field(:year)
  expect Pattern.parse("YYYY-MM hh") fails :missing_field(:day)
  expect Pattern.parse("Www YYYY-MM-DD WWW") fails :repeated_field(:weekday)
  expect Pattern.parse(each("Www hh:mm", "Www", "Www YYYY", "WWW YYYY-MM")) fails :missing_field(
    :day
  )
  expect Pattern.parse(
    each("WWWW YYYY-MM-DD", "WW YYYY-MM-DD", "www YYYY-MM-DD")
  ) fails :unknown_symbol(0)
  expect Pattern.parse("hh AM am") fails :repeated_field(:am_pm)
  expect Pattern.parse(each("YYYY-MM-DD AM", "AM")) fails :missing_field(:hour)
  expect Pattern.parse(each("hh PM", "hh Am", "hh AA")) fails :unknown_symbol(3)
  expect Pattern.parse("mm:ss") fails :missing_field(:hour)
  expect Pattern.parse("hh:mm.fff") fails :missing_field(:second)
}

test "a weekday's missing day is reported first, and then AM/PM's missing hour" {
  expect Pattern.parse("Www AM") fails :missing_field(:day)
  expect Pattern.parse(each("DD AM", "Www DD AM")) fails :missing_field(:hour)
}

data Symbol { text: Str, picture: Str, fields: List<(Field, Size, Size)> = [] }

// Each field's first column is counted from the symbol's own start.
fn symbol(text: Str, field: Field) -> Symbol {
  Symbol { text, picture: "000000000"[..text.size], fields: [(field, 0, text.size)] }
}

fn word(text: Str, field: Field) -> Symbol {
  picture = if text == "am" {
    "aa"
  } else if text == "Mmm" or text == "Www" {
    "Aaa"
  } else {
    "AAA"[..text.size]
  }

  Symbol { text, picture, fields: [(field, 0, text.size)] }
}

fn any_punctuation() -> Symbol {
  (text, picture) = sim.one_of([
    ("", ""),
    ("", ""),
    ("-", "-"),
    ("+ ", "+ "),
    ("T", "T"),
    ("年", "年"),
    (`\年`, "年"),
    (`\\`, `\`),
    (`\Y`, "Y"),
    (`\Z`, "Z"),
    (`\0`, "0"),
    (`\+\z\z`, "+zz"),
  ])
  Symbol { text, picture }
}

test "any order of symbols gives their own columns" (seed: u64, count: u8, has_date: Bool) {
  var rng = random.new(seed)
  all = [
    symbol(sim.one_of(["YY", "YYYY"]), :year),
    if Sim.below(2) == 0 { symbol("MM", :month) } else { word(sim.one_of(["Mmm", "MMM"]), :month) },
    symbol("DD", :day),
    symbol("hh", :hour),
    symbol("mm", :minute),
    symbol("ss", :second),
    symbol("fffffffff"[..1 + Sim.below(9)], :fraction),
  ]
  var symbols = copy all[if has_date { 0 } else { 3 }..].first_items(1 + count % 7)
  if symbols.any(each => each.text == "hh") and Sim.below(2) == 0 {
    symbols.push(word(sim.one_of(["AM", "am"]), :am_pm))
  }

  if symbols.any(each => each.text == "DD") and Sim.below(2) == 0 {
    symbols.push(word(sim.one_of(["Www", "WWW"]), :weekday))
  }

  sign: (Field, Size, Size) = (:offset_sign, 0, 1)
  hours: (Field, Size, Size) = (:offset_hour, 1, 2)
  match Sim.below(4) {
    0 => symbols.push(Symbol { text: "+zz", picture: "+00", fields: [sign, hours] })
    1 => symbols.push(Symbol {
      text: "+zzzz",
      picture: "+0000",
      fields: [sign, hours, (:offset_minute, 3, 2)],
    })
    2 => symbols.push(Symbol {
      text: "+zz:zz",
      picture: "+00:00",
      fields: [sign, hours, (:offset_minute, 4, 2)],
    })
    else => {}
  }

  mark = sim.one_of(["", "Z", "UTC", "GMT"])
  symbols.push(Symbol { text: mark, picture: mark })
  rng.shuffle(edit symbols)

  var text = "", expected = Pattern { says_universal: mark != "" }
  for next in symbols {
    for each in [any_punctuation(), next] {
      for (field, start, size) in each.fields {
        expected.spans.push(Span { field, start: expected.picture.size + start, size })
      }

      text.add(each.text)
      expected.picture.extend(each.picture)
    }
  }

  expect Pattern.parse(text) == expected
}
