import stamps { Layout, Records }
import ./helpers { read_one, write_one }
import ./plain

const access_log = "DD/Mmm/YYYY:hh:mm:ss +zzzz"
const http = "Www, DD Mmm YYYY hh:mm:ss GMT"
const mail = "Www, DD Mmm YYYY hh:mm:ss +zzzz"

test "a month name is read in any capitals" {
  month = each("Oct", "oCT", "OCT", "oct")
  expect read_one(Layout(access_log), "10/{month}/2000:13:55:36 -0700") == 971_211_336
  expect read_one(Layout("DD-MMM-YY", 1970), "01-{month}-70") == 273 * 86_400
}

test "a bad month name is refused for what's wrong with it" {
  expect read_one(Layout(access_log), "10/Okt/2000:13:55:36 -0700") fails :no_such_month
  expect read_one(Layout(access_log), "10/0ct/2000:13:55:36 -0700") fails :wrong_character
  expect read_one(Layout(access_log), "31/Sep/2000:13:55:36 -0700") fails :no_such_day
  expect read_one(Layout(access_log), "10/Ökt/2000:13:55:36 -070") fails :wrong_character
}

test "a month name is written in its symbol's capitals" {
  expect write_one(Layout("DD Mmm YYYY"), -1) == "31 Dec 1969"
  expect write_one(Layout("DD-MMM-YY", 1970), 0) == "01-JAN-70"
}

test "a month and then a minute aren't taken for a month name" {
  expect read_one(Layout("YYYYMMmmDDhh"), "202403302510") == 1_711_362_600
  expect read_one(Layout(each("YYYYMmmmmDDhh", "YYYYMMMmmDDhh")), "2024Mar302510") == 1_711_362_600
}

test "with AM or PM, the hours run from 01 to 12" {
  clock = Layout("hh:mm AM")
  expect read_one(clock, "12:00 AM") == 0
  expect read_one(clock, "12:30 pm") == 45_000
  expect read_one(clock, "11:59 PM") == 86_340
  expect read_one(clock, each("00:30 AM", "13:00 PM")) fails :no_such_hour
  expect read_one(clock, each("01:00 XM", "01:00 AN", "13:00 XM")) fails :wrong_character
}

test "midnight is written as 12 AM, and noon as 12 PM" {
  expect [0, 3600, 43_199, 43_200, 46_800, -1].map(value => write_one(Layout("hh:mm AM"), value))
    == ["12:00 AM", "01:00 AM", "11:59 AM", "12:00 PM", "01:00 PM", "11:59 PM"]
  expect write_one(Layout("amhh"), 43_200) == "pm12"
}

test "a weekday has to be its date's" {
  expect read_one(Layout(http), "Sun, 06 Nov 1994 08:49:37 GMT") == 784_111_777
  wrong = "{each("Mon", "Xyz")}, 06 Nov 1994 {each("08", "25")}:49:37 GMT"
  expect read_one(Layout(http), wrong) fails :wrong_weekday
  expect read_one(Layout(http), "Sun, 06 Nov 1994 25:49:37 GMT") fails :no_such_hour
  expect read_one(Layout(http), "Sun, 31 Nov 1994 08:49:37 GMT") fails :no_such_day
  expect read_one(Layout(http), "Su., 31 Nov 1994 08:49:37 GMT") fails :wrong_character
}

test "a weekday is judged in the caller's century window, and before any offset" {
  expect read_one(Layout("WWW DD-MMM-YY", 1970), "SAT 25-DEC-99") == 946_080_000
  expect read_one(Layout("WWW DD-MMM-YY", 2000), "SAT 25-DEC-99") fails :wrong_weekday
  expect read_one(Layout(mail), "Sun, 31 Dec 2023 23:30:00 -0100") == 1_704_069_000
  expect read_one(Layout(mail), "Mon, 31 Dec 2023 23:30:00 -0100") fails :wrong_weekday
}

test "words belong to the date and time that are written" {
  expect [0, 43_200, -1].map(value => write_one(Layout("WWW DD-MMM-YYYY hh:mm am"), value))
    == ["THU 01-JAN-1970 12:00 am", "THU 01-JAN-1970 12:00 pm", "WED 31-DEC-1969 11:59 pm"]
  expect write_one(Layout("Www DD Mmm YYYY"), -62_167_219_200) == "Sat 01 Jan 0000"
  expect Layout("Www DD Mmm YYYY hh AM", offset_minutes: -60).write([0]).get(0)
    == "Wed 31 Dec 1969 11 PM"
}

test "converting gives the words of the date that's shown, and refuses a wrong weekday" {
  (target, expected) = each(
    (http, "Mon, 01 Jan 2024 00:30:00 GMT"),
    ("MM/DD/YYYY hh:mm AM +zz:zz", "12/31/2023 11:30 PM -01:00"),
    (mail, "Sun, 31 Dec 2023 23:30:00 -0100"),
  )
  cells: List<Str> = ["sun, 31 DEC 2023 23:30:00 -0100", "Mon, 31 DEC 2023 23:30:00 -0100"]
  column = Layout(mail).convert(cells, Layout(target))
  expect column.get(0) == expected
  expect column.refusals == [stamps.Refusal { row: 1, reason: :wrong_weekday }]
}

test "a converted weekday follows the source's century window" {
  expect Layout("DD/MM/YY", 2000).convert(["25/12/99"], Layout("Www DD Mmm YY", 2000)).get(0)
    == "Fri 25 Dec 99"
}

test "a value reads back from words as it does from digits" (value: i32, offset: stamps.Offset) {
  worded = Layout("Www DD MMM YYYY hh:mm:ss am +zzzz", offset_minutes: offset)
  digits = Layout("YYYYMMDDhhmmss", offset_minutes: -offset)
  written = worded.write([value])
  converted = worded.convert([written.get(0)], digits)
  back = digits.convert([converted.get(0)], worded)
  expect worded.read([written.get(0)]).all() == [value]
  expect digits.read([converted.get(0)]).all() == [value]
  expect back.get(0) == written.get(0)
}

// Compares each of the 256 bytes, in each of a timestamp's columns, with the plain version.
fn try_every_byte(pattern: Str, sample: Str) {
  var rows = List<List<u8>>()
  for column in 0..sample.size {
    for byte in 0..256 {
      var row = copy sample.bytes
      row[column] = u8(byte)
      rows.push(row)
    }
  }

  bytes = rows.flat_map(row => row)
  found = Layout(pattern, 1970).read_records(Records { bytes, stride: sample.size })
  for at, row in rows {
    expect (row, plain.outcome(() => found.get(at) catch refusal { fail refusal.reason }))
      == (row, plain.outcome(() => plain.read(plain.Format { pattern }, row, 1)))
  }
}

test "a word's columns accept only its own letters" {
  try_every_byte(each("MmmYY", "MMMYY"), "Jun24")
  try_every_byte(each("hhAM", "hham"), each("10Am", "02pM"))
  try_every_byte(each("WwwDDMMYY", "WWWDDMMYY"), "Sat251299")
}
