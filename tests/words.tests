// Month names, weekdays and AM/PM, in reading, writing, converting and inferring.

import stamps { Layout, Records, infer }
import ./helpers { copies, doubt, either_order, fitting, proposed, read_one, ruled_out, write_one }
import ./plain { Format }

const access_log = "DD/Mmm/YYYY:hh:mm:ss +zzzz"
const http = "Www, DD Mmm YYYY hh:mm:ss GMT"
const mail = "Www, DD Mmm YYYY hh:mm:ss +zzzz"

test "a month name is read in any capitals" {
  month = each("Oct", "oCT", "OCT", "oct")
  expect read_one(Layout(access_log), "10/{month}/2000:13:55:36 -0700") == 971_211_336
  expect read_one(Layout("DD-MMM-YY", 1970), "01-{month}-70") == 273 * 86_400
}

test "a bad month name is refused for what's wrong with it" {
  expect read_one(Layout(access_log), "10/Okt/2000:13:55:36 -0700") fails :no_such_month
  expect read_one(Layout(access_log), "10/0ct/2000:13:55:36 -0700") fails :wrong_character
  expect read_one(Layout(access_log), "31/Sep/2000:13:55:36 -0700") fails :no_such_day
  expect read_one(Layout(access_log), "10/Ökt/2000:13:55:36 -070") fails :wrong_character
}

test "a month name is written in its symbol's capitals" {
  expect write_one(Layout("DD Mmm YYYY"), -1) == "31 Dec 1969"
  expect write_one(Layout("DD-MMM-YY", 1970), 0) == "01-JAN-70"
}

test "a month and then a minute aren't taken for a month name" {
  expect read_one(Layout("YYYYMMmmDDhh"), "202403302510") == 1_711_362_600
  expect read_one(Layout(each("YYYYMmmmmDDhh", "YYYYMMMmmDDhh")), "2024Mar302510") == 1_711_362_600
}

test "with AM or PM, the hours run from 01 to 12" {
  clock = Layout("hh:mm AM")
  expect read_one(clock, "12:00 AM") == 0
  expect read_one(clock, "12:30 pm") == 45_000
  expect read_one(clock, "11:59 PM") == 86_340
  expect read_one(clock, each("00:30 AM", "13:00 PM")) fails :no_such_hour
  expect read_one(clock, each("01:00 XM", "01:00 AN", "13:00 XM")) fails :wrong_character
}

test "midnight is written as 12 AM, and noon as 12 PM" {
  expect [0, 3600, 43_199, 43_200, 46_800, -1].map(value => write_one(Layout("hh:mm AM"), value))
    == ["12:00 AM", "01:00 AM", "11:59 AM", "12:00 PM", "01:00 PM", "11:59 PM"]
  expect write_one(Layout("amhh"), 43_200) == "pm12"
}

test "a weekday has to be its date's" {
  expect read_one(Layout(http), "Sun, 06 Nov 1994 08:49:37 GMT") == 784_111_777
  wrong = "{each("Mon", "Xyz")}, 06 Nov 1994 {each("08", "25")}:49:37 GMT"
  expect read_one(Layout(http), wrong) fails :wrong_weekday
  expect read_one(Layout(http), "Sun, 06 Nov 1994 25:49:37 GMT") fails :no_such_hour
  expect read_one(Layout(http), "Sun, 31 Nov 1994 08:49:37 GMT") fails :no_such_day
  expect read_one(Layout(http), "Su., 31 Nov 1994 08:49:37 GMT") fails :wrong_character
}

test "a weekday is judged in the caller's century window, and before any offset" {
  expect read_one(Layout("WWW DD-MMM-YY", 1970), "SAT 25-DEC-99") == 946_080_000
  expect read_one(Layout("WWW DD-MMM-YY", 2000), "SAT 25-DEC-99") fails :wrong_weekday
  expect read_one(Layout(mail), "Sun, 31 Dec 2023 23:30:00 -0100") == 1_704_069_000
  expect read_one(Layout(mail), "Mon, 31 Dec 2023 23:30:00 -0100") fails :wrong_weekday
}

test "words belong to the date and time that are written" {
  expect [0, 43_200, -1].map(value => write_one(Layout("WWW DD-MMM-YYYY hh:mm am"), value))
    == ["THU 01-JAN-1970 12:00 am", "THU 01-JAN-1970 12:00 pm", "WED 31-DEC-1969 11:59 pm"]
  expect write_one(Layout("Www DD Mmm YYYY"), -62_167_219_200) == "Sat 01 Jan 0000"
  expect Layout("Www DD Mmm YYYY hh AM", offset_minutes: -60).write([0]).get(0)
    == "Wed 31 Dec 1969 11 PM"
}

test "converting gives the words of the date that's shown, and refuses a wrong weekday" {
  (target, expected) = each(
    (http, "Mon, 01 Jan 2024 00:30:00 GMT"),
    ("MM/DD/YYYY hh:mm AM +zz:zz", "12/31/2023 11:30 PM -01:00"),
    (mail, "Sun, 31 Dec 2023 23:30:00 -0100"),
  )
  cells: List<Str> = ["sun, 31 DEC 2023 23:30:00 -0100", "Mon, 31 DEC 2023 23:30:00 -0100"]
  column = Layout(mail).convert(cells, Layout(target))
  expect column.get(0) == expected
  expect column.refusals == [stamps.Refusal { row: 1, reason: :wrong_weekday }]
}

test "a converted weekday follows the source's century window" {
  expect Layout("DD/MM/YY", 2000).convert(["25/12/99"], Layout("Www DD Mmm YY", 2000)).get(0)
    == "Fri 25 Dec 99"
}

test "a value reads back from words as it does from digits" (value: i32, offset: stamps.Offset) {
  worded = Layout("Www DD MMM YYYY hh:mm:ss am +zzzz", offset_minutes: offset)
  digits = Layout("YYYYMMDDhhmmss", offset_minutes: -offset)
  written = worded.write([value])
  converted = worded.convert([written.get(0)], digits)
  back = digits.convert([converted.get(0)], worded)
  expect worded.read([written.get(0)]).all() == [value]
  expect digits.read([converted.get(0)]).all() == [value]
  expect back.get(0) == written.get(0)
}

// Compares each of the 256 bytes, in each of a timestamp's columns, with the plain version.
fn try_every_byte(pattern: Str, sample: Str) {
  var rows = List<List<u8>>()
  for column in 0..sample.size {
    for byte in 0..256 {
      var row = copy sample.bytes
      row[column] = u8(byte)
      rows.push(row)
    }
  }

  bytes = rows.flat_map(row => row)
  found = Layout(pattern, 1970).read_records(Records { bytes, stride: sample.size })
  for at, row in rows {
    expect (row, plain.outcome(() => found.get(at) catch refusal { fail refusal.reason }))
      == (row, plain.outcome(() => plain.read(Format { pattern }, row, 1)))
  }
}

test "a word's columns accept only its own letters" {
  try_every_byte(each("MmmYY", "MMMYY"), "Jun24")
  try_every_byte(each("hhAM", "hham"), each("10Am", "02pM"))
  try_every_byte(each("WwwDDMMYY", "WWWDDMMYY"), "Sat251299")
}

test "a sample with words has exactly one fit, whatever its capitals" {
  (sample, pattern) = each(
    ("10/Oct/2000:13:55:36 -0700", "DD/Mmm/YYYY:hh:mm:ss +zzzz"),
    ("Sun, 06 Nov 1994 08:49:37 GMT", "Www, DD Mmm YYYY hh:mm:ss GMT"),
    ("25-DEC-99", "DD-Mmm-YY"),
    ("25DEC1999", "DDMmmYYYY"),
    ("Dec 25, 2023", "Mmm DD, YYYY"),
    ("Mar-2024", "Mmm-YYYY"),
    ("12/25/2023 03:15:00 pm", "MM/DD/YYYY hh:mm:ss AM"),
    ("Wed Oct 10 20:19:24 +0000 2018", "Www Mmm DD hh:mm:ss +zzzz YYYY"),
    ("Tue 05/03/2024", "Www DD/MM/YYYY"),
  )
  expect fitting(infer([sample], 1970)) == [pattern]
  expect fitting(infer([sample, sample.upper_ascii()], 1970)) == [pattern]
}

test "a wrong weekday rules a layout out, and counts toward near misses" {
  expect ruled_out(infer(["Tue 05/03/2024"], 1970)) == [("Www MM/DD/YYYY", 0, :wrong_weekday)]
  expect doubt(infer(copies(19, "Sat 02/03/2024") + ["Tue 05/03/2024"], 1970))
    == ("Www DD/MM/YYYY", [("Www MM/DD/YYYY", 19, :wrong_weekday)])
}

test "words may leave two layouts that fit" {
  expect fitting(infer(["Sat 02/03/2024"], 1970)) == ["Www DD/MM/YYYY", "Www MM/DD/YYYY"]
  expect fitting(infer(["05-Mar-24"], 1970)) == ["YY-Mmm-DD", "DD-Mmm-YY"]
}

test "nothing is proposed for a date with no year, or for any other word" {
  expect proposed(each("25-Mar", "Oct 15 13:15:36", "25 March 2024", "12/25/2023 03:15 PM EST"))
    == []
}

test "each usual layout is found with words too" {
  year = each("YYYY", "YY")
  (month, separator) = each(("Mmm", "/"), ("Mmm", " "), ("Mmm", ""), ("MM", "-"))
  (weekday, mark) = each(("", " AM"), ("Www, ", ""), ("Www ", "AM"))
  offset = each("", " +zz:zz")
  var patterns = List<Text>(), refused = List<Text>()
  for date in ["Y M D", "Y D M", "D M Y", "M D Y"] {
    day = date.replace(" ", separator).replace("Y", year).replace("M", month).replace("D", "DD")
    patterns += ["{day}{offset}", "{day} hh{mark}{offset}"]

    // The date's last two digits may as well be the hour.
    if year == "YY" and separator == " " and not day.ends_with("Mmm") {
      refused.push("{day} hh{mark}{offset}")
    }

    for time in ["hh:mm{mark}", "hh:mm:ss.fff{mark}"] {
      patterns += ["{day} {time}{offset}", "{time}{offset} {day}", "{time} {day}{offset}"]
    }
  }

  patterns += ["hh:mm", "hh:mm:ss", "hh:mm:ss.ffffff"].map(
    time => "Mmm DD {time}{mark}{offset} YYYY"
  )
  for pattern in patterns {
    sample =
      plain.write(Format { pattern: weekday + pattern, offset_minutes: -300 }, either_order, 1)
    if refused.has(pattern) {
      expect proposed(sample) == []
    } else {
      expect (sample, fitting(infer([sample], 1970)).has(weekday + pattern)) == (sample, true)
    }
  }
}
