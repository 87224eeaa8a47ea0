import sim
import stamps { Inference, Layout, Reason, RuledOut, infer, narrow }
import ./helpers { swapped }
import ./plain { Format }

fn fitting(inference: Inference) -> List<Text> { inference.fits.map(layout => layout.pattern) }

fn listed(ruled_out: [RuledOut]) -> List<(Text, Int, Reason)> {
  ruled_out.map(each => (each.pattern, Int(each.refusal.row), each.refusal.reason))
}

fn ruled_out(inference: Inference) -> List<(Text, Int, Reason)> { listed(inference.ruled_out) }

// The fit and the near misses that `only` fails with, or none if it has any other outcome.
fn doubt(inference: Inference) -> (Text, List<(Text, Int, Reason)>)? {
  _ = inference.only() catch error {
    if error is :doubtful(fit, near_misses) { return (fit, listed(near_misses)) }
  }

  none
}

test "day-first and month-first are both reported while both fit" {
  inference = infer(["01/02/2024", "12/11/2024"], 1970)
  expect fitting(inference) == ["DD/MM/YYYY", "MM/DD/YYYY"] and inference.ruled_out.is_empty()
  expect inference.only() fails :ambiguous(_)
}

test "the row that rules a layout out is named" {
  var samples = List<Str>.filled(1000, "01/02/2024")
  row = each(0, 255, 256, 999)
  samples[row] = "13/02/2024"
  inference = infer(samples, 1970)
  expect doubt(inference) == ("DD/MM/YYYY", [("MM/DD/YYYY", row, :no_such_month)])
  expect ruled_out(inference) == [("MM/DD/YYYY", row, :no_such_month)]
}

test "a bad sample is found at either end of every batch" {
  // Samples are read in batches of 32, 1,024, and then 32,768 at a time.
  row = each(31, 32, 1055, 1056, 33_823, 33_824, 66_591, 66_592)
  var samples = List<Str>.filled(row + each(1, 40), "01/02/2024")
  samples[row] = "13/02/2024"
  inference = narrow([Layout("DD/MM/YYYY"), Layout("MM/DD/YYYY")], samples)
  expect fitting(inference) == ["DD/MM/YYYY"]
  expect ruled_out(inference) == [("MM/DD/YYYY", row, :no_such_month)]
}

test "a late sample of another shape proposes its layouts too" {
  var samples = List<Str>.filled(2000, "10:20")
  samples.push("01/2024")
  expect ruled_out(infer(samples, 1970))
    == [("hh:mm", 2000, :wrong_width), ("MM/YYYY", 0, :wrong_width)]
}

test "a row of another shape rules everything out, wherever it is" {
  inference = infer(["10:20", "13/02/2024", "n/a"], 1970)
  expect inference.only() fails :no_layout_fits
  expect ruled_out(inference) == [
    ("hh:mm", 1, :wrong_width),
    ("DD/MM/YYYY", 0, :wrong_width),
    ("MM/DD/YYYY", 0, :wrong_width),
  ]
}

test "with no samples there's nothing to propose, and nothing to rule out" {
  expect infer([], 1970).only() fails :no_layout_fits
  expect fitting(narrow([Layout("hh")], [])) == ["hh"]
}

test "the caller's window and offset go to the layouts" {
  expect fitting(infer(["29/02/00"], 1950)) == ["DD/MM/YY"]
  expect fitting(infer(["29/02/00"], 1900)) == []
  expect infer(["10:00"], 1970, 330).only().read(["10:00"]).all() == [16_200]
  expect infer(["10:00+01", "10:00-01"], 1970, 330).only().read(["10:00+01"]).all() == [32_400]
}

test "samples that say Z, UTC or GMT are universal, whatever offset infer is given" {
  (sample, seconds) = each(
    ("2024-03-25T10:20:30Z", 1_711_362_030),
    ("2024-03-25 10:20:30 UTC", 1_711_362_030),
    ("2024-03-25 10:20:30 GMT", 1_711_362_030),
    (`2024-03-25 10:20:30\Z`, 1_711_362_030),
    ("2024-03-25T10:20:30", 1_711_358_430),
  )
  expect infer([sample], 1970, 60).only().read([sample]).all() == [seconds]
}

test "a caller's own layouts can be narrowed" {
  inference = narrow([Layout("YYYY年MM月DD日"), Layout("YYYY年DD月MM日")], ["2024年01月31日"])
  expect fitting(inference) == ["YYYY年MM月DD日"]
  expect ruled_out(inference) == [("YYYY年DD月MM日", 0, :no_such_month)]
}

fn march(year: Str) -> List<Text> { List.filled_by(31, at => "{(at + 1).zero_pad(2)}/03/{year}") }

fn copies(count: Size, sample: Str) -> List<Str> { List<Str>.filled(count, sample) }

test "one mistyped date doesn't leave only() with the wrong layout" {
  samples = march("24") + ["30/02/24"]
  inference = infer(samples.map(sample => sample[..]), 1970)
  expect fitting(inference) == ["YY/MM/DD"]
  expect doubt(inference) == ("YY/MM/DD", [("DD/MM/YY", 31, :no_such_day)])
}

test "one leap second doesn't leave only() with the wrong layout" {
  inference = infer(copies(19, "20240315141552") + ["20240315235960"], 1970)
  expect fitting(inference) == ["YYDDMMhhmmssff"]
  expect doubt(inference) == ("YYDDMMhhmmssff", [("YYYYMMDDhhmmss", 19, :no_such_second)])
}

test "fewer than twenty samples have no near miss" {
  inference = infer(copies(18, "20240315141552") + ["20240315235960"], 1970)
  expect inference.only().pattern == "YYDDMMhhmmssff"
}

test "a near miss refuses at most one sample in twenty, counting repeats" {
  layouts = [Layout("DD/MM/YYYY"), Layout("MM/DD/YYYY")]
  two = copies(38, "01/02/2024") + copies(2, "25/02/2024")
  expect doubt(each(infer(two, 1970), narrow(layouts, two)))
    == ("DD/MM/YYYY", [("MM/DD/YYYY", 38, :no_such_month)])

  three = copies(37, "01/02/2024") + copies(3, "25/02/2024")
  expect each(infer(three, 1970), narrow(layouts, three)).only().pattern == "DD/MM/YYYY"
}

test "refusals are added up over a long column, wherever they lie" {
  var samples = copies(5000, "01/02/2024")
  (first, step) = each((0, 1), (1, 20), (4750, 1))
  for at in 0..250 { samples[first + at * step] = "25/02/2024" }
  expect doubt(infer(samples, 1970)) == ("DD/MM/YYYY", [("MM/DD/YYYY", first, :no_such_month)])

  samples[3000] = "25/02/2024"
  expect infer(samples, 1970).only().pattern == "DD/MM/YYYY"
}

test "every near miss is named, in the order of ruled_out" {
  expect doubt(infer(copies(19, "01/02/03") + ["25/02/99"], 1970))
    == (
      "DD/MM/YY",
      [
        ("YY/MM/DD", 19, :no_such_day),
        ("YY/DD/MM", 19, :no_such_month),
        ("MM/DD/YY", 19, :no_such_month),
      ],
    )
}

test "layouts with one pattern are each judged by their own century window" {
  layouts = [Layout("hh"), Layout("DD/MM/YY", 1950), Layout("DD/MM/YY", 1900)]
  expect doubt(narrow(layouts, copies(19, "01/02/03") + ["29/02/00"]))
    == ("DD/MM/YY", [("DD/MM/YY", 19, :no_such_day)])
}

test "with several fits or none, only() says so, however nearly the others fit" {
  several = infer(copies(19, "01/02/03") + ["01/13/03"], 1970)
  expect several.only() fails :ambiguous(["YY/DD/MM", "MM/DD/YY"])

  samples = march("2024") + ["30/02/2024"]
  cells = samples.map(sample => sample[..])
  expect infer(cells[..31], 1970).only().pattern == "DD/MM/YYYY"
  expect infer(cells, 1970).only() fails :no_layout_fits
}

test "a day is never taken for an hour, nor a time's field for a year" {
  expect fitting(infer(["20240315-14:11:18"], 1970)) == ["YYYYMMDD-hh:mm:ss"]
  expect fitting(infer(["20240315_14"], 1970)) == ["YYYYMMDD_hh"]
  expect fitting(infer(["20240315 10:00:00", "20240315 25:00:00"], 1970)) == []
  expect fitting(infer(["20240315 10:00:00", "20240315 24:00:00"], 1970)) == ["YYYYMMDD hh:mm:ss"]
  expect fitting(infer([each("03-15 14:09:56", "14:15:38 15/03", "15 14:05:53")], 1970)) == []
}

test "what follows the minutes is only taken for seconds if it's divided as they are" {
  // ISO 8601 means half a minute by the first. The second's offset has lost its plus sign.
  expect fitting(infer([each("2024-03-15T14:15.50", "2024-03-15 14:03 05:00")], 1970)) == []
  expect fitting(infer(["2024-03-15T14-05:00"], 1970)) == ["YYYY-MM-DDThh+zz:zz"]
}

test "an offset may come last when the time comes first" {
  layout = infer(["14:08 15/03/2024 -0500", "14:08 15/03/2024 +0100"], 1970).only()
  expect layout.read(["14:08 15/03/2024 -0500"]).all() == [1_710_529_680]
  expect fitting(infer(["14:08 15/03/99 -0500"], 1970)) == ["hh:mm DD/MM/YY +zzzz"]
}

test "a negative year or time isn't read as a positive one" {
  expect fitting(infer([each("-0044-03-15", "-01:30", "10:20 25/12 -0500")], 1970)) == []
}

const dates: [Str; 8] = [
  "YYYY-MM-DD", "DD/MM/YYYY", "MM-DD-YYYY", "DD.MM.YY", "MM/DD/YY", "YYYYMMDD", "DDMMYYYY",
  "YYMMDD",
]

const times: [Str; 10] = [
  "",
  " hh",
  " hh:mm",
  "Thh:mm:ssZ",
  "Thhmmss+zzzz",
  "_hh-mm-ss",
  " hh:mm:ss,fff",
  " hh:mm:ss+zz",
  "Thh:mm:ss.fffffffff+zz:zz",
  "-hh.mm.ss.ffffff UTC",
]

fn samples_of(pattern: Str, seconds: [u32]) -> List<Text> {
  format = Format { pattern, offset_minutes: -300 }
  seconds.map(second => plain.write(format, 86_400 + Int(second) % 3_000_000_000, 1))
}

fn plainly_refused(pattern: Str, samples: [Text]) -> (Int, Reason)? {
  for row, sample in samples {
    _ = plain.parse(Format { pattern }, sample) catch reason { return (row, reason) }
  }

  none
}

test "the true layout is found, and every verdict is the plain parser's" (
  date: u8,
  time: u8,
  first: u32,
  others: List<u32>,
) {
  pattern = dates[date % dates.size] + times[time % times.size]
  samples = samples_of(pattern, [first] + others)
  inference = infer(samples.map(sample => sample[..]), 1970)
  expect fitting(inference).has(pattern)
  for each in fitting(inference) { expect plainly_refused(each, samples) is none }
  for (each, row, reason) in ruled_out(inference) {
    expect plainly_refused(each, samples) == (row, reason)
  }

  // The other order of day and month is reported exactly when it fits too.
  other = swapped(pattern)
  expect fitting(inference).has(other) == (plainly_refused(other, samples) is none)
}

// Copies of one timestamp, with about one in twenty that has two of its digits changed.
fn mostly_alike(pattern: Str) -> List<Text> {
  usual = plain.write(Format { pattern }, sim.one_of([36_800_000, 981_173_106, 1_710_512_152]), 1)
  odd_rows = 1 + Sim.below(3)
  usual_rows = 19 * odd_rows + sim.one_of([-1, 0, 1, Sim.below(36) - 18])
  var samples = List<Text>.filled(usual_rows, usual)
  at = pattern.find_bytes(sim.one_of(["DD", "MM", "YY"])) else panic("the pattern has a date")
  for _ in 0..odd_rows {
    digits = sim.one_of(["00", "12", "13", "30", "32", "99"])
    samples.insert(Sim.below(samples.size + 1), usual[..at] + digits + usual[at + 2..])
  }

  samples
}

fn plainly_read(pattern: Str, samples: [Text]) -> Size {
  samples.count(sample => {
    plain.outcome(() => plain.parse(Format { pattern }, sample)) is :accepted(_)
  })
}

test "only() gives a layout exactly when it reads every sample, and no other reads 19 in 20" (
  date: u8,
  time: u8,
) {
  samples = mostly_alike(dates[date % dates.size] + times[time % times.size])
  cells = samples.map(sample => sample[..])
  inferred = infer(cells, 1970)
  tried = fitting(inferred) + inferred.ruled_out.map(each => each.pattern)
  fits = tried.filter(pattern => plainly_read(pattern, samples) == samples.size)
  likely = tried.filter(pattern => 20 * plainly_read(pattern, samples) >= 19 * samples.size)
  for inference in [inferred, narrow(tried.map(pattern => Layout(pattern, 1970)), cells)] {
    match fits[..] {
      [] => expect inference.only() fails :no_layout_fits
      [fit] if likely == [fit] => expect inference.only().pattern == fit
      [fit] =>
        expect doubt(inference) == (fit, ruled_out(inference).filter(each => likely.has(each.0)))
      else => expect inference.only() fails :ambiguous(_)
    }
  }
}

test "an inferred layout gives the plain parser's integer, with the caller's window and offset" {
  format = Format { pattern: each(dates) + each(times), century_window: 1880, offset_minutes: 330 }
  sample = plain.write(Format { ..format, offset_minutes: -300 }, -2_000_000_000, 1)
  found = infer([sample], 1880, 330).fits.filter(layout => layout.pattern == format.pattern)

  is_universal = format.pattern.ends_with("Z") or format.pattern.ends_with("UTC")
  offset_minutes = if is_universal { 0 } else { 330 }
  expected = plain.read(Format { ..format, offset_minutes }, sample, 1)
  expect found.map(layout => layout.read([sample]).get(0)) == [expected]
}

// These are all the kinds of layout that README.md says are tried.
test "each usual layout is found, with both orders of day and month" {
  year = each("YYYY", "YY")
  separator = each("/", "-", ".", "")
  offset = each("", "+zz", " +zzzz", "+zz:zz")
  offset_minutes = each(-300, 60)
  for date in ["Y M D", "Y D M", "D M Y", "M D Y"] {
    day = date.replace("Y", year).replace("M", "MM").replace("D", "DD").replace(" ", separator)
    var patterns: List<Text> = ["{day}{offset}", "{day} hh{offset}"]
    for time in ["hh:mm", "hh:mm:ss", "hh:mm:ss.f", "hh:mm:ss,fffffffff"] {
      // These are all the orders in which the offset comes after the time.
      patterns += ["{day}T{time}{offset}", "{time}{offset} {day}", "{time} {day}{offset}"]
    }

    // On 2 March 1971, the day and the month can be told apart, and both orders fit.
    for pattern in patterns {
      sample = plain.write(Format { pattern, offset_minutes }, 36_800_000, 1)
      if pattern.starts_with("hh:mm+zz:zz") and offset_minutes < 0 {
        expect proposed(sample) == []  // It could be an interval.
      } else {
        found = fitting(infer([sample], 1970))
        expect found.has(pattern) and found.has(swapped(pattern))
      }
    }
  }
}

test "a time, a year, or a year and month is found alone" {
  pattern =
    each("hh:mm", "hhmmss", "hh:mm:ss.fff+zz:zz", "YYYY", "YYYY-MM", "MM/YYYY", "YY-MM", "MM/YY")
  expect fitting(infer([plain.write(Format { pattern }, 36_800_000, 1)], 1970)).has(pattern)
}

test "enough varied samples leave only the true layout" {
  pattern = each(dates) + each(times)
  samples = samples_of(pattern, List.filled_by(100, row => u32(row * 29_876_543)))
  expect fitting(infer(samples.map(sample => sample[..]), 1970)) == [pattern]
}

fn proposed(sample: Str) -> List<Text> {
  inference = infer([sample], 1970)
  fitting(inference) + inference.ruled_out.map(each => each.pattern)
}

// Shows what a pattern takes each column for: d for a date's digit, and t for a time's. An offset
// counts as part of the time.
fn roles(pattern: Str) -> Text {
  var text = pattern.replace("+zz", "-zz")
  for symbol in ["Y", "M", "D"] { text = text.replace(symbol, "d") }
  for symbol in ["h", "m", "s", "f", "z"] { text = text.replace(symbol, "t") }
  text
}

// Some of these dates have no year, so no layout can read them.
test "where a date and a time are plainly apart, no proposal mixes their digits" {
  date = each("YYYY MM DD", "DD MM YYYY", "DD MM YY", "MM DD", "DD")
    .replace(" ", each("", "/", "-", "."))
  between = each(" ", "T", "_", ", ")
  var patterns = List<Text>()
  for time in ["hh:mm", "hh:mm:ss", "hh:mm:ss.ff", "hh:mm:ss,fff", "hh:mm:ss:ff", "hh:mm+zz:zz"] {
    patterns.push(date + between + time)

    // Without colons or seconds, a time may as well be a month and a day.
    if time.contains("ss") {
      patterns += [".", "-"].map(separator => date + between + time.replace(":", separator))
    }

    // After a time, an underscore may begin its fraction.
    if between != "_" { patterns.push(time + between + date) }
  }

  offset_minutes = each(-300, 60)
  for pattern in patterns {
    sample = plain.write(Format { pattern, offset_minutes }, 36_800_000, 1)
    for each in proposed(sample) { expect (sample, roles(each)) == (sample, roles(pattern)) }
  }
}

test "no layout drops the minus sign of a timestamp or of its date" {
  var patterns = List<Text>()
  for date in dates {
    for time in times { patterns.push("-{date}{time}") }
    for time in ["hh:mm", "hh:mm:ss.fff", "hh:mm+zz"] { patterns.push("{time} -{date}") }
  }

  patterns += ["-YYYY", "-YYYY-MM", "-hh:mm", "-hhmmss", "-hh:mm:ss.fff", "-hh:mm DD/MM/YY"]
  before = each("", " ", "[")
  for pattern in patterns {
    sample = before + plain.write(Format { pattern }, 36_800_000, 1)
    expect (sample, proposed(sample)) == (sample, [])
  }
}

test "a sample with words has exactly one fit, whatever its capitals" {
  (sample, pattern) = each(
    ("10/Oct/2000:13:55:36 -0700", "DD/Mmm/YYYY:hh:mm:ss +zzzz"),
    ("Sun, 06 Nov 1994 08:49:37 GMT", "Www, DD Mmm YYYY hh:mm:ss GMT"),
    ("25-DEC-99", "DD-Mmm-YY"),
    ("25DEC1999", "DDMmmYYYY"),
    ("Dec 25, 2023", "Mmm DD, YYYY"),
    ("Mar-2024", "Mmm-YYYY"),
    ("12/25/2023 03:15:00 pm", "MM/DD/YYYY hh:mm:ss AM"),
    ("Wed Oct 10 20:19:24 +0000 2018", "Www Mmm DD hh:mm:ss +zzzz YYYY"),
    ("Tue 05/03/2024", "Www DD/MM/YYYY"),
  )
  expect fitting(infer([sample], 1970)) == [pattern]
  expect fitting(infer([sample, sample.upper_ascii()], 1970)) == [pattern]
}

test "a wrong weekday rules a layout out, and counts toward near misses" {
  expect ruled_out(infer(["Tue 05/03/2024"], 1970)) == [("Www MM/DD/YYYY", 0, :wrong_weekday)]
  expect doubt(infer(copies(19, "Sat 02/03/2024") + ["Tue 05/03/2024"], 1970))
    == ("Www DD/MM/YYYY", [("Www MM/DD/YYYY", 19, :wrong_weekday)])
}

test "words may leave two layouts that fit" {
  expect fitting(infer(["Sat 02/03/2024"], 1970)) == ["Www DD/MM/YYYY", "Www MM/DD/YYYY"]
  expect fitting(infer(["05-Mar-24"], 1970)) == ["YY-Mmm-DD", "DD-Mmm-YY"]
}

test "nothing is proposed for a date with no year, or for any other word" {
  expect proposed(each("25-Mar", "Oct 15 13:15:36", "25 March 2024", "12/25/2023 03:15 PM EST"))
    == []
}

test "each usual layout is found with words too" {
  year = each("YYYY", "YY")
  (month, separator) = each(("Mmm", "/"), ("Mmm", " "), ("Mmm", ""), ("MM", "-"))
  (weekday, mark) = each(("", " AM"), ("Www, ", ""), ("Www ", "AM"))
  offset = each("", " +zz:zz")
  var patterns = List<Text>(), refused = List<Text>()
  for date in ["Y M D", "Y D M", "D M Y", "M D Y"] {
    day = date.replace(" ", separator).replace("Y", year).replace("M", month).replace("D", "DD")
    patterns += ["{day}{offset}", "{day} hh{mark}{offset}"]

    // The date's last two digits may as well be the hour.
    if year == "YY" and separator == " " and not day.ends_with("Mmm") {
      refused.push("{day} hh{mark}{offset}")
    }

    for time in ["hh:mm{mark}", "hh:mm:ss.fff{mark}"] {
      patterns += ["{day} {time}{offset}", "{time}{offset} {day}", "{time} {day}{offset}"]
    }
  }

  patterns += ["hh:mm", "hh:mm:ss", "hh:mm:ss.ffffff"].map(
    time => "Mmm DD {time}{mark}{offset} YYYY"
  )
  for pattern in patterns {
    sample = plain.write(Format { pattern: weekday + pattern, offset_minutes: -300 }, 36_800_000, 1)
    if refused.has(pattern) {
      expect proposed(sample) == []
    } else {
      expect (sample, fitting(infer([sample], 1970)).has(weekday + pattern)) == (sample, true)
    }
  }
}

test "a sample at 24:00 fits, and one that's later in that hour doesn't" {
  samples: List<Str> = ["15/03/2024 23:30", "15/03/2024 24:00"]
  pattern = "DD/MM/YYYY hh:mm"
  expect fitting(infer(samples, 1970)) == [pattern]
  expect each(infer(samples, 1970), narrow([Layout(pattern)], samples)).only().pattern == pattern

  later = samples + ["15/03/2024 24:30"]
  expect ruled_out(infer(later, 1970)).has((pattern, 2, :no_such_hour))
  expect ruled_out(narrow([Layout(pattern)], later)) == [(pattern, 2, :no_such_hour)]
}

test "the end of a year is only taken for hour 24 if zeros for the minutes follow it" {
  expect fitting(infer(["25122024"], 1970)) == ["DDMMYYYY"]
  expect fitting(infer(["251220240030"], 1970)) == ["DDMMYYYYhhmm"]
  expect fitting(infer(["251220240000"], 1970)) == ["DDMMYYYYhhmm", "YYMMDDhhmmss", "DDMMYYhhmmss"]
  expect fitting(infer(["2400"], 1970)) == ["YYYY", "hhmm"]
}
