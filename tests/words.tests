import stamps { Layout, Reason, Records }
import ./plain { Outcome }

const access_log = "DD/Mmm/YYYY:hh:mm:ss +zzzz"
const http = "Www, DD Mmm YYYY hh:mm:ss GMT"
const mail = "Www, DD Mmm YYYY hh:mm:ss +zzzz"

fn read(pattern: Str, cell: Str, century_window: stamps.CenturyWindow = 1970) -> Outcome<Int> {
  column = Layout(pattern, century_window).read([cell])
  :accepted(column.get(0) catch refusal { return :refused(refusal.reason) })
}

fn write(pattern: Str, value: Int) -> Text { Layout(pattern, 1970).write([value]).get(0) }

test "a month name is read in any capitals" {
  month = each("Oct", "oCT", "OCT", "oct")
  expect read(access_log, "10/{month}/2000:13:55:36 -0700") == :accepted(971_211_336)
  expect read("DD-MMM-YY", "01-{month}-70") == :accepted(273 * 86_400)
}

test "a bad month name is refused for what's wrong with it" {
  expect read(access_log, "10/Okt/2000:13:55:36 -0700") == :refused(:no_such_month)
  expect read(access_log, "10/0ct/2000:13:55:36 -0700") == :refused(:wrong_character)
  expect read(access_log, "31/Sep/2000:13:55:36 -0700") == :refused(:no_such_day)
  expect read(access_log, "10/Ökt/2000:13:55:36 -070") == :refused(:wrong_character)
}

test "a month name is written in its symbol's capitals" {
  expect write("DD Mmm YYYY", -1) == "31 Dec 1969"
  expect write("DD-MMM-YY", 0) == "01-JAN-70"
}

test "a month and then a minute aren't taken for a month name" {
  expect read("YYYYMMmmDDhh", "202403302510") == :accepted(1_711_362_600)
  expect read(each("YYYYMmmmmDDhh", "YYYYMMMmmDDhh"), "2024Mar302510") == :accepted(1_711_362_600)
}

test "with AM or PM, the hours run from 01 to 12" {
  expect read("hh:mm AM", "12:00 AM") == :accepted(0)
  expect read("hh:mm AM", "12:30 pm") == :accepted(45_000)
  expect read("hh:mm AM", "11:59 PM") == :accepted(86_340)
  expect read("hh:mm AM", each("00:30 AM", "13:00 PM")) == :refused(:no_such_hour)
  expect read("hh:mm AM", each("01:00 XM", "01:00 AN", "13:00 XM")) == :refused(:wrong_character)
}

test "midnight is written as 12 AM, and noon as 12 PM" {
  expect [0, 3600, 43_199, 43_200, 46_800, -1].map(value => write("hh:mm AM", value))
    == ["12:00 AM", "01:00 AM", "11:59 AM", "12:00 PM", "01:00 PM", "11:59 PM"]
  expect write("amhh", 43_200) == "pm12"
}

test "a weekday has to be its date's" {
  expect read(http, "Sun, 06 Nov 1994 08:49:37 GMT") == :accepted(784_111_777)
  expect read(http, "{each("Mon", "Xyz")}, 06 Nov 1994 {each("08", "25")}:49:37 GMT")
    == :refused(:wrong_weekday)
  expect read(http, "Sun, 06 Nov 1994 25:49:37 GMT") == :refused(:no_such_hour)
  expect read(http, "Sun, 31 Nov 1994 08:49:37 GMT") == :refused(:no_such_day)
  expect read(http, "Su., 31 Nov 1994 08:49:37 GMT") == :refused(:wrong_character)
}

test "a weekday is judged in the caller's century window, and before any offset" {
  expect read("WWW DD-MMM-YY", "SAT 25-DEC-99") == :accepted(946_080_000)
  expect read("WWW DD-MMM-YY", "SAT 25-DEC-99", 2000) == :refused(:wrong_weekday)
  expect read(mail, "Sun, 31 Dec 2023 23:30:00 -0100") == :accepted(1_704_069_000)
  expect read(mail, "Mon, 31 Dec 2023 23:30:00 -0100") == :refused(:wrong_weekday)
}

test "words belong to the date and time that are written" {
  expect [0, 43_200, -1].map(value => write("WWW DD-MMM-YYYY hh:mm am", value))
    == ["THU 01-JAN-1970 12:00 am", "THU 01-JAN-1970 12:00 pm", "WED 31-DEC-1969 11:59 pm"]
  expect write("Www DD Mmm YYYY", -62_167_219_200) == "Sat 01 Jan 0000"
  expect Layout("Www DD Mmm YYYY hh AM", offset_minutes: -60).write([0]).get(0)
    == "Wed 31 Dec 1969 11 PM"
}

test "converting gives the words of the date that's shown, and refuses a wrong weekday" {
  (target, expected) = each(
    (http, "Mon, 01 Jan 2024 00:30:00 GMT"),
    ("MM/DD/YYYY hh:mm AM +zz:zz", "12/31/2023 11:30 PM -01:00"),
    (mail, "Sun, 31 Dec 2023 23:30:00 -0100"),
  )
  cells: List<Str> = ["sun, 31 DEC 2023 23:30:00 -0100", "Mon, 31 DEC 2023 23:30:00 -0100"]
  column = Layout(mail).convert(cells, Layout(target))
  expect column.get(0) == expected
  expect column.refusals == [stamps.Refusal { row: 1, reason: :wrong_weekday }]
}

test "a converted weekday follows the source's century window" {
  expect Layout("DD/MM/YY", 2000).convert(["25/12/99"], Layout("Www DD Mmm YY", 2000)).get(0)
    == "Fri 25 Dec 99"
}

test "a value reads back from words as it does from digits" (value: i32, offset: stamps.Offset) {
  worded = Layout("Www DD MMM YYYY hh:mm:ss am +zzzz", offset_minutes: offset)
  digits = Layout("YYYYMMDDhhmmss", offset_minutes: -offset)
  written = worded.write([value])
  converted = worded.convert([written.get(0)], digits)
  back = digits.convert([converted.get(0)], worded)
  expect worded.read([written.get(0)]).all() == [value]
  expect digits.read([converted.get(0)]).all() == [value]
  expect back.get(0) == written.get(0)
}

// Compares each of the 256 bytes, in each of a timestamp's columns, with the plain version.
fn try_every_byte(pattern: Str, sample: Str) {
  var rows = List<List<u8>>()
  for column in 0..sample.size {
    for byte in 0..256 {
      var row = copy sample.bytes
      row[column] = u8(byte)
      rows.push(row)
    }
  }

  bytes = rows.flat_map(row => row)
  found = Layout(pattern, 1970).read_records(Records { bytes, stride: sample.size })
  for at, row in rows {
    expect (row, plain.outcome(() => found.get(at) catch refusal { fail refusal.reason }))
      == (row, plain.outcome(() => plain.read(plain.Format { pattern }, row, 1)))
  }
}

test "a word's columns accept only its own letters" {
  try_every_byte(each("MmmYY", "MMMYY"), "Jun24")
  try_every_byte(each("hhAM", "hham"), each("10Am", "02pM"))
  try_every_byte(each("WwwDDMMYY", "WWWDDMMYY"), "Sat251299")
}
