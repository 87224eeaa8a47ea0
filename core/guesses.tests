fn guessed(sample: Str) -> Text { patterns_for(sample).join(" | ") }

test guessed {
  "01/02/2024"          => "DD/MM/YYYY | MM/DD/YYYY"
  "01-02-2024"          => "DD-MM-YYYY | MM-DD-YYYY"
  "01/02/03"            => "YY/MM/DD | YY/DD/MM | DD/MM/YY | MM/DD/YY"
  "2024-01-02"          => "YYYY-MM-DD | YYYY-DD-MM"
  "01/2024"             => "MM/YYYY"
  "10:20:30"            => "hh:mm:ss"
  "10:20:30,123-05"     => "hh:mm:ss,fff+zz"
  "10:20-05:00"         => "hh:mm+zz:zz"
  "20240102T102030Z"    => "YYYYMMDDThhmmssZ | YYYYDDMMThhmmssZ | DDMMYYYYThhmmssZ | MMDDYYYYThhmmssZ"
  "[10:20 01.02.2024]"  => "[hh:mm DD.MM.YYYY] | [hh:mm MM.DD.YYYY]"
  "2024:01:02 10:20:30" => "YYYY:MM:DD hh:mm:ss | YYYY:DD:MM hh:mm:ss"
  `01\02\2024`          => `DD\\MM\\YYYY | MM\\DD\\YYYY`
}

test "nothing is proposed for words that could change the time" {
  expect patterns_for(each("01/02/2024 10:20 PM", "10:20 EST", "02 Jan 2024", "下午 10:20")) == []
}

test "nothing is proposed for digits that no plan has" {
  expect patterns_for(each("", "--", "7", "1/2/2024", "1".repeat(40))) == []
}

test "every proposal is a pattern as wide as its sample" (pieces: List<u8>) {
  texts = ["2024", "01", "02", "123", "-", "+", ":", ".", " ", "T", "Z", `\`]
  sample = pieces.map(piece => copy texts[piece % texts.size]).join("")
  for text in patterns_for(sample) + patterns_for("2024-01-02" + sample) {
    expect [sample.size, sample.size + 10].has(pattern.Pattern.parse(text).width())
  }
}

// Puts the day where the month was, and the month where the day was.
fn swapped(text: Str) -> Text {
  text.replace("DD", "??").replace("MM", "DD").replace("??", "MM")
}

test "day-first and month-first are always proposed together" (start: u8, pieces: List<u8>) {
  starts = ["", "20240102", "01/02/03", "01.02.2024", "10:20 01-02-", "2024:01:02 10:20:30"]
  texts = ["2024", "01", "02", "123", "-05", "+01", ":30", ".", "/", "-", " ", "T", "GMT", `\`]
  var sample = copy starts[start % starts.size]
  for piece in pieces.first_items(10) {
    proposed = patterns_for(sample)
    for text in proposed {
      if text.contains("DD") { expect proposed.has(swapped(text)) }
    }

    sample.add(texts[piece % texts.size])
  }
}

test "each plan with a day has a twin with the day and the month swapped" {
  for plan in plans {
    if plan.date.has("DD") {
      expect plans.has(Plan { ..plan, date: plan.date.map(swapped) })
    }
  }
}

expect plans.map(plan => plan.digits()).max() == most_digits

fn plain_patterns_for(sample: Str) -> List<Text> {
  if has_unknown_words(sample) { return [] }

  digits = sample.bytes.count(byte => byte.is_digit())
  plans.filter_map(plan => if plan.digits() == digits { plan.pattern_for(sample) } else { none })
}

test "no plan that's skipped would have proposed anything" (start: u8, pieces: List<u8>) {
  starts = ["", "20240102", "01/02/03 10", "10:20:30", "10:20+01 01.02.", "2024-01-02T10:20:30."]
  texts = ["2024", "01", "02", "123", "-05", "+01", ":30", ".", " ", "T", "Z"]
  var sample = copy starts[start % starts.size]
  for piece in pieces.first_items(8) {
    sample.add(texts[piece % texts.size])
    expect patterns_for(sample) == plain_patterns_for(sample)
  }
}
