// Which layouts `infer` tries for a sample.

import stamps { infer }
import ./helpers { dates, either_order, fitting, proposed, ruled_out, swapped, times }
import ./plain { Format }

test "a late sample of another shape proposes its layouts too" {
  var samples = List<Str>.filled(2000, "10:20")
  samples.push("01/2024")
  expect ruled_out(infer(samples, 1970))
    == [("hh:mm", 2000, :wrong_width), ("MM/YYYY", 0, :wrong_width)]
}

test "a day is never taken for an hour, nor a time's field for a year" {
  expect fitting(infer(["20240315-14:11:18"], 1970)) == ["YYYYMMDD-hh:mm:ss"]
  expect fitting(infer(["20240315_14"], 1970)) == ["YYYYMMDD_hh"]
  expect fitting(infer(["20240315 10:00:00", "20240315 25:00:00"], 1970)) == []
  expect fitting(infer(["20240315 10:00:00", "20240315 24:00:00"], 1970)) == ["YYYYMMDD hh:mm:ss"]
  expect fitting(infer([each("03-15 14:09:56", "14:15:38 15/03", "15 14:05:53")], 1970)) == []
}

test "what follows the minutes is only taken for seconds if it's divided as they are" {
  // ISO 8601 means half a minute by the first. The second's offset has lost its plus sign.
  expect fitting(infer([each("2024-03-15T14:15.50", "2024-03-15 14:03 05:00")], 1970)) == []
  expect fitting(infer(["2024-03-15T14-05:00"], 1970)) == ["YYYY-MM-DDThh+zz:zz"]
}

test "an offset may come last when the time comes first" {
  layout = infer(["14:08 15/03/2024 -0500", "14:08 15/03/2024 +0100"], 1970).only()
  expect layout.read(["14:08 15/03/2024 -0500"]).all() == [1_710_529_680]
  expect fitting(infer(["14:08 15/03/99 -0500"], 1970)) == ["hh:mm DD/MM/YY +zzzz"]
}

test "no proposal is preferred, even where no sample could decide" {
  expect fitting(infer(["2024-03"], 1970)) == ["YYYY-MM", "hhmm+zz"]
  expect fitting(infer(["2024-03-15-14"], 1970)) == ["YYYY-MM-DD-hh", "YYYY-MM-DD+zz"]
}

test "a date with two separators has to be set apart from its time" {
  expect fitting(infer(["24/12-99 10:20"], 1970)) == ["DD/MM-YY hh:mm"]
  expect proposed("24/12-99_10:20") == []
}

test "a negative year or time isn't read as a positive one" {
  expect fitting(infer([each("-0044-03-15", "-01:30", "10:20 25/12 -0500")], 1970)) == []
}

// These are all the kinds of layout that README.md says are tried.
test "each usual layout is found, with both orders of day and month" {
  year = each("YYYY", "YY")
  separator = each("/", "-", ".", "")
  offset = each("", "+zz", " +zzzz", "+zz:zz")
  offset_minutes = each(-300, 60)
  for date in ["Y M D", "Y D M", "D M Y", "M D Y"] {
    day = date.replace("Y", year).replace("M", "MM").replace("D", "DD").replace(" ", separator)
    var patterns: List<Text> = ["{day}{offset}", "{day} hh{offset}"]
    for time in ["hh:mm", "hh:mm:ss", "hh:mm:ss.f", "hh:mm:ss,fffffffff"] {
      // These are all the orders in which the offset comes after the time.
      patterns += ["{day}T{time}{offset}", "{time}{offset} {day}", "{time} {day}{offset}"]
    }

    for pattern in patterns {
      sample = plain.write(Format { pattern, offset_minutes }, either_order, 1)
      if pattern.starts_with("hh:mm+zz:zz") and offset_minutes < 0 {
        expect proposed(sample) == []  // It could be an interval.
      } else {
        found = fitting(infer([sample], 1970))
        expect found.has(pattern) and found.has(swapped(pattern))
      }
    }
  }
}

test "a time, a year, or a year and month is found alone" {
  pattern =
    each("hh:mm", "hhmmss", "hh:mm:ss.fff+zz:zz", "YYYY", "YYYY-MM", "MM/YYYY", "YY-MM", "MM/YY")
  expect fitting(infer([plain.write(Format { pattern }, either_order, 1)], 1970)).has(pattern)
}

// Shows what a pattern takes each column for: d for a date's digit, and t for a time's. An offset
// counts as part of the time.
fn roles(pattern: Str) -> Text {
  var text = pattern.replace("+zz", "-zz")
  for symbol in ["Y", "M", "D"] { text = text.replace(symbol, "d") }
  for symbol in ["h", "m", "s", "f", "z"] { text = text.replace(symbol, "t") }
  text
}

// Some of these dates have no year, so no layout can read them.
test "where a date and a time are plainly apart, no proposal mixes their digits" {
  date = each("YYYY MM DD", "DD MM YYYY", "DD MM YY", "MM DD", "DD")
    .replace(" ", each("", "/", "-", "."))
  between = each(" ", "T", "_", ", ")
  var patterns = List<Text>()
  for time in ["hh:mm", "hh:mm:ss", "hh:mm:ss.ff", "hh:mm:ss,fff", "hh:mm:ss:ff", "hh:mm+zz:zz"] {
    patterns.push(date + between + time)

    // Without colons or seconds, a time may as well be a month and a day.
    if time.contains("ss") {
      patterns += [".", "-"].map(separator => date + between + time.replace(":", separator))
    }

    // After a time, an underscore may begin its fraction.
    if between != "_" { patterns.push(time + between + date) }
  }

  offset_minutes = each(-300, 60)
  for pattern in patterns {
    sample = plain.write(Format { pattern, offset_minutes }, either_order, 1)
    for each in proposed(sample) { expect (sample, roles(each)) == (sample, roles(pattern)) }
  }
}

test "no layout drops the minus sign of a timestamp or of its date" {
  var patterns = List<Text>()
  for date in dates {
    for time in times { patterns.push("-{date}{time}") }
    for time in ["hh:mm", "hh:mm:ss.fff", "hh:mm+zz"] { patterns.push("{time} -{date}") }
  }

  patterns += ["-YYYY", "-YYYY-MM", "-hh:mm", "-hhmmss", "-hh:mm:ss.fff", "-hh:mm DD/MM/YY"]
  before = each("", " ", "[")
  for pattern in patterns {
    sample = before + plain.write(Format { pattern }, either_order, 1)
    expect (sample, proposed(sample)) == (sample, [])
  }
}
