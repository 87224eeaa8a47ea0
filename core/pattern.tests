test "each field is found in its columns" {
  pattern = Pattern.parse("DD/MM/YY hh+zz:zz")
  expect pattern.picture == "00/00/00 00+00:00".bytes
  expect pattern.spans.map(span => (span.field, span.start, span.size)) == [
    (:day, 0, 2),
    (:month, 3, 2),
    (:year, 6, 2),
    (:hour, 9, 2),
    (:offset_sign, 11, 1),
    (:offset_hour, 12, 2),
    (:offset_minute, 15, 2),
  ]
}

test "fields may touch, and other text stands for itself" {
  expect Pattern.parse("YYYYMMDDThhmmssfff+zzzz").picture == "00000000T000000000+0000".bytes
  expect Pattern.parse("YYYY年MM月").picture == "0000年00月".bytes
  expect Pattern.parse(`hh\hmm\\`).picture == `00h00\`.bytes
  expect not Pattern.parse("YYYY-MM-DD+hh:mm").has(:offset_sign)
}

test "a mark of universal time is noticed, unless it's escaped" {
  expect Pattern.parse(each("hh:mmZ", "hh:mm UTC", "GMT hh")).says_universal
  expect not Pattern.parse(`hh:mm\Z`).says_universal
}

test "a mistaken pattern is refused" {
  expect Pattern.parse("yyyy-MM-DD") fails :unknown_symbol(0)
  expect Pattern.parse("YYY-MM") fails :unknown_symbol(0)
  expect Pattern.parse("DD MMM YYYY") fails :unknown_symbol(3)
  expect Pattern.parse("hh:mm:ss.ffffffffff") fails :unknown_symbol(9)
  expect Pattern.parse("hh:mm+02:00") fails :unknown_symbol(6)
  expect Pattern.parse("hh+zzz") fails :unknown_symbol(5)
  expect Pattern.parse(`hh\`) fails :unknown_symbol(2)
  expect Pattern.parse("YYYY-MM-DD hh:MM") fails :repeated_field(:month)
  expect Pattern.parse("YYYY-mm-DD") fails :missing_field(:month)
  expect Pattern.parse(each("", "--", "+zz", "MM-DD hh:mm")) fails :missing_field(:year)
  expect Pattern.parse("YYYY-MM hh") fails :missing_field(:day)
  expect Pattern.parse("mm:ss") fails :missing_field(:hour)
  expect Pattern.parse("hh:mm.fff") fails :missing_field(:second)
}
