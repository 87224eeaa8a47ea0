// Samples that a wrong layout could read without refusing a row, and the honest ones beside them.

import stamps { infer, narrow }
import ./plain { Format }

fn proposes_nothing(samples: [Str]) -> Bool {
  inference = infer(samples, 1970)
  _ = inference.only() catch error {
    return error is :no_layout_fits and inference.fits.is_empty() and inference.ruled_out.is_empty()
  }

  false
}

fn only_pattern(sample: Str) -> Text { infer([sample], 1970).only().pattern }

fn only_reading(sample: Str) -> Int { infer([sample], 1970).only().read([sample]).get(0) }

// Returns the patterns that fit the sample, unless one of them gives a time that it could mean.
fn misreadings(sample: Str, meanings: [Int]) -> List<Text> {
  fits = infer([sample], 1970).fits
  if fits.any(layout => meanings.has(layout.read([sample]).get(0))) { return [] }
  fits.map(layout => layout.pattern)
}

// At 2004-03-02 08:05:06, each field could pass for any other. At 2024-10-25 14:16:48, few could,
// so a wrong layout is likelier to be the only fit.
const instants = [1_078_214_706, 1_729_865_808]

test "ten days of hourly readings with no year propose nothing" {
  rows = List.filled_by(240, at => "Oct {13 + at / 24} {(at % 24).zero_pad(2)}.00 +0100")
  expect proposes_nothing(rows.map(row => row[..]))
}

test "a sample whose hour could be its year proposes nothing" {
  sample = each(
    "Oct 15 13.15 -0700",
    "15 Oct 13.15 -0700",
    "Oct 13 01-00 +0100",
    "Oct 15 10.05 PM",
    "Oct 15 13_15_36",
    "Oct 13 00 00 00",
    "25 Dec 99 10 AM",
    "Oct\t13\t00:00:00",
  )
  expect proposes_nothing([sample])
}

test "a year that couldn't be an hour is still taken for the year" {
  expect only_pattern("25 Dec 99 10.20") == "DD Mmm YY hh.mm"
  expect only_pattern("25-DEC-99 10.20.30.123456 AM") == "DD-Mmm-YY hh.mm.ss.ffffff AM"
  expect only_pattern("25DEC99:10:20:30") == "DDMmmYY:hh:mm:ss"
  expect only_pattern("Dec 25, 99") == "Mmm DD, YY"
  expect only_pattern("Dec 25, 2023 10 AM") == "Mmm DD, YYYY hh AM"
}

test "nothing fits a month's name and a day before a time, however the time is written" {
  date = each("Mmm DD", "DD Mmm", "DD-Mmm", "Mmm-DD", "DDMmm", "Mmm\tDD", "Www, DD Mmm")
  between = each(" ", "\t", ", ")
  seconds = each(instants)
  for separator in [":", ".", "-", "_", " ", "\t"] {
    for time in ["hh:mm", "hh:mm:ss", "hh:mm:ss:ff", "hh:mm:ss.ffff"] {
      for after in ["", " AM", "+zz", "+zzzz", " +zz:zz", " AM +zzzz", " UTC"] {
        pattern = date + between + time.replace(":", separator) + after
        sample = plain.write(Format { pattern, offset_minutes: -60 }, seconds, 1)
        expect misreadings(sample, []) == []
      }
    }
  }
}

test "a sample whose offset could be the end of an interval proposes nothing" {
  sample = each(
    "2024-03-25 14:00-14:30",
    "09:00-09:30",
    "14:00-14:30 25/03/2024",
    "2024-03-25 14:00-05:00",
  )
  expect proposes_nothing([sample])
}

test "an offset that couldn't end an interval is still applied" {
  expect only_reading("2024-03-25T14:00-05:00") == 1_711_393_200
  expect only_reading("2024-03-25 14:00:00-05:00") == 1_711_393_200
  expect only_reading("2024-03-25 14:00 -05:00") == 1_711_393_200
  expect only_reading("2024-03-25 14:00-0500") == 1_711_393_200
}

test "the T of GMT rules out an interval, but that of a month or a weekday doesn't" {
  expect only_pattern("2024-03-25 GMT14:00-14:30") == "YYYY-MM-DD GMThh:mm+zz:zz"
  expect proposes_nothing([each("2024-25-OCT14:00-14:30", "SAT14:00-14:30 30/03/2024")])
  expect only_pattern("2024-25-OCT14:00+14:30") == "YYYY-DD-Mmmhh:mm+zz:zz"
}

test "a sample that proposes nothing is still read by another's layout, or the caller's" {
  (minus, plus) = ("2024-03-25 14:00-05:00", "2024-03-25 14:00+01:00")
  layout = each(infer([minus, plus], 1970), infer([plus, minus], 1970)).only()
  expect layout.pattern == "YYYY-MM-DD hh:mm+zz:zz"
  expect layout.read([minus, plus]).all() == [1_711_393_200, 1_711_371_600]
  expect narrow([layout], [minus]).only().pattern == layout.pattern
}

test "an interval's label is read as its start or its end, or not at all" {
  date = each("YYYY-MM-DD", "DD/MM/YY", "YYYYMMDD", "DD Mmm YYYY", "Www DD.MM.YYYY")
  start = each(instants) / 60 * 60
  end = start + 60 * each(15, 30, 60)
  var patterns: List<Text> = ["|", "[|]", "| {date}", "|, {date}", "{date} | UTC"]
  patterns += [" ", "\t", ", ", "_", "-", ":"].map(between => "{date}{between}|")
  for clock in ["hh:mm", "hh:mm:ss", "hh:mm AM"] {
    for dash in ["-", " - ", "/"] {
      label = [start, end].map(seconds => plain.write(Format { pattern: clock }, seconds, 1))
      for pattern in patterns {
        sample = plain.write(Format { pattern }, start, 1).replace("|", label.join(dash))
        meanings = if pattern.contains("YY") {
          [start, end]
        } else {
          [start % 86_400, end % 86_400]
        }

        expect misreadings(sample, meanings) == []
      }
    }
  }
}

test "a file name whose offset could be a fraction proposes nothing" {
  expect proposes_nothing([each("2024-10-25T14-16-08-05-00", "20241025T14-16-08-05-00")])
}

test "a file name whose fraction couldn't be an offset is still read" {
  expect only_reading("2024-10-25T14-16-08-123Z") == 1_729_865_768
  expect only_reading("2024-10-25T14-16-08-123-05") == 1_729_883_768
  expect only_reading("2024-10-25T14-16-08.12-05") == 1_729_883_768
}

test "a timestamp whose colons were replaced keeps its instant, or isn't read at all" {
  date = each("YYYY-MM-DD", "YYYYMMDD", "DD.MM.YY", "DD-Mmm-YYYY")
  between = each("T", "_", " ", "-")
  seconds = each(instants)
  for time in ["hh:mm:ss", "hh:mm:ss.ff", "hh:mm:ss:ff", "hh:mm:ss:fff"] {
    for offset_minutes in [-600, -300, -210, 0, 330] {
      format = Format { pattern: "{date}{between}{time}+zz:zz", offset_minutes }
      for colon in ["-", "_", ".", ""] {
        sample = plain.write(format, seconds, 1).replace(":", colon)
        expect misreadings(sample, [seconds]) == []
      }
    }
  }
}

test "a universal time with a local offset after it proposes nothing" {
  sample = each(
    "2024-03-25T14:08:30Z[+02:00]",
    "2024-03-25T14:08:30Z+02:00",
    "2024-03-25 14:08:30 UTC (+02:00)",
    "2024-03-25Z[+02:00]",
  )
  expect proposes_nothing([sample])
}

test "an offset that belongs to its UTC or GMT is still applied" {
  expect only_reading("2024-03-25 14:08:30 GMT+0200") == 1_711_368_510
  expect only_reading("2024-03-25 14:08:30 UTC +02:00") == 1_711_368_510
  expect only_reading("2024-03-25 14:08:30 (UTC+02:00)") == 1_711_368_510
  expect only_reading("2024-03-25 14:08:30 +0000 UTC") == 1_711_375_710
}

test "a time that's marked as universal stays so, whatever zone is named after it" {
  (stamp, step) = each(
    ("YYYY-MM-DDThh:mm:ss", 1),
    ("YYYYMMDDThhmmss.fff", 1),
    ("Www, DD Mmm YYYY hh:mm AM", 60),
    ("hh:mm DD/MM/YYYY", 60),
    ("YYYY-MM-DD", 86_400),
  )
  seconds = each(instants) / step * step
  universal = plain.write(Format { pattern: stamp }, seconds, 1)
  for mark in ["Z", " Z", " UTC", " GMT"] {
    for zone in ["[|]", " (|)", "/|", ", |", "\t|", " [UTC|]", " (GMT |)", " GMT|"] {
      for offset in ["+02", "-0500", "+05:30"] {
        expect misreadings(universal + mark + zone.replace("|", offset), [seconds]) == []
      }
    }
  }
}

test "a sample whose offset could be its year proposes nothing" {
  sample = each(
    "14:08:30,25-Mar-24-0500",
    "14:08:30_25-Mar-24-0500",
    "14:08:30,25 Mar 24-0500",
    "13:15:36 Oct 15-0700",
    "14:08:30 +0100 25/03",
    "14:08:30-2024-03-25",
  )
  expect proposes_nothing([sample])
}

test "a year that couldn't be an offset is still read after a time" {
  expect only_reading("14:08:30 25-03-2024") == 1_711_375_710
  expect only_reading("14:08:30,25-Mar-2024") == 1_711_375_710
  expect only_reading("14:08:30 - 25-03-2024") == 1_711_375_710
  expect only_reading("14:08:30 2024-03-25") == 1_711_375_710
  expect only_reading("14:08:30 +0100 25/03/2024") == 1_711_372_110
}

test "a year may follow a hyphen in a sample that has an offset too" {
  fits = infer(["14:08:30 +0100 25-03-2024"], 1970).fits
  expect fits.any(layout => layout.pattern == "hh:mm:ss +zzzz DD-MM-YYYY")
}

// Some dates with no year aren't here, since they're also honest samples of another layout:
// "25-03-0500" is a whole date, and "14:08:30,2503" has a fraction.
test "a time that comes first is read with its offset and its own year, or not at all" {
  date = each("DD/MM", "MM.DD", "Mmm DD", "DD Mmm", "DD-Mmm-YY", "DD Mmm YY", "DD-MM-YY")
  offset = each("+zzzz", " +zzzz", " GMT+zzzz")
  offset_minutes = each(-300, 60)
  seconds = each(instants) / 60 * 60
  meanings: List<Int> = if date.contains("YY") { [seconds] } else { [] }
  for time in ["hh:mm", "hh:mm:ss", "hh:mm:ss.fff", "hh:mm AM"] {
    for between in [" ", ",", "_", ", ", "-", "T"] {
      for pattern in ["{time}{between}{date}{offset}", "{time}{offset}{between}{date}"] {
        // The day passes for an offset, as in README.md's "14:08-02-Mar-24-0500".
        is_known_limit = offset_minutes < 0
          and (pattern.ends_with("-DD-Mmm-YY+zzzz") or pattern.ends_with("-DD Mmm YY+zzzz"))
        if is_known_limit { continue }

        sample = plain.write(Format { pattern, offset_minutes }, seconds, 1)
        expect misreadings(sample, meanings) == []
      }
    }
  }
}

// These match none of the rules.
test "the samples that README.md gives as its limit keep their wrong layouts" {
  expect only_pattern("Oct-15-13:15:36") == "Mmm-DD-YY:hh:mm"
  expect only_pattern("25 Oct 1415") == "DD Mmm YYYY"
  expect only_pattern("Oct 15 10") == "Mmm DD YY"
  expect only_pattern("1400-1430") == "hhmm+zzzz"
  expect only_pattern("2024-03-25T14:00-14:30") == "YYYY-MM-DDThh:mm+zz:zz"
  expect only_pattern("13:15:36 15-Oct-0700") == "hh:mm:ss DD-Mmm-YYYY"
  expect only_pattern("14:08-02-Mar-24-0500") == "hh:mm+zz-Mmm-DD-YYYY"
  expect only_pattern("2024-10-25T14-16-05-30") == "YYYY-MM-DDThh-mm-ss-ff"
}
