import ../tests/helpers { swapped }
import ./pattern

fn guessed(sample: Str) -> Text { patterns_for(sample).join(" | ") }

test guessed {
  "01/02/2024"          => "DD/MM/YYYY | MM/DD/YYYY"
  "01-02-2024"          => "DD-MM-YYYY | MM-DD-YYYY"
  "01/02/03"            => "YY/MM/DD | YY/DD/MM | DD/MM/YY | MM/DD/YY"
  "2024-01-02"          => "YYYY-MM-DD | YYYY-DD-MM"
  "01/2024"             => "MM/YYYY"
  "10:20:30"            => "hh:mm:ss"
  "10:20:30,123-05"     => "hh:mm:ss,fff+zz"
  "10:20+05:00"         => "hh:mm+zz:zz"
  "10:20-05:00"         => ""
  "20240102T102030Z"    => "YYYYMMDDThhmmssZ | YYYYDDMMThhmmssZ | DDMMYYYYThhmmssZ | MMDDYYYYThhmmssZ"
  "[10:20 01.02.2024]"  => "[hh:mm DD.MM.YYYY] | [hh:mm MM.DD.YYYY]"
  "2024:01:02 10:20:30" => "YYYY:MM:DD hh:mm:ss | YYYY:DD:MM hh:mm:ss"
  `01\02\2024`          => `DD\\MM\\YYYY | MM\\DD\\YYYY`
}

test "nothing is proposed for words that could change the time" {
  expect patterns_for(each("01/02/2024 10:20 P.M.", "10:20 EST", "02 January 2024", "下午 10:20"))
    == []
}

test guessed {
  "05-Mar-24"                  => "YY-Mmm-DD | DD-Mmm-YY"
  "2024 mar"                   => "YYYY Mmm"
  "25Dec 2023"                 => "DDMmm YYYY"
  "Dec25, 2023"                => "MmmDD, YYYY"
  "2023-25-Dec10:20"           => "YYYY-DD-Mmmhh:mm"
  "10:20Dec 25, 2023"          => "hh:mmMmm DD, YYYY"
  "10/Oct/00:13:55"            => "YY/Mmm/DD:hh:mm | DD/Mmm/YY:hh:mm"
  "Mon-25-Dec-2023"            => "Www-DD-Mmm-YYYY"
  "MON 10:20pm 25 Dec 2023"    => "Www hh:mmAM DD Mmm YYYY"
  "03:15:00.25 PM -01:00"      => "hh:mm:ss.ff AM +zz:zz"
  "[Wed Oct 10 08:19 PM 2018]" => "[Www Mmm DD hh:mm AM YYYY]"
  "Oct 10 20:19:24 UTC 2018"   => "Mmm DD hh:mm:ss UTC YYYY"
}

test "nothing is proposed for a word that's out of place" {
  expect patterns_for(
    each(
      "25/12/2023 Mon",
      "10:20 Mon 25/12/2023",
      "Mon 10:20",
      "Mon 12/2023",
      "Mon Tue 25/12/2023",
      "PM 10:20",
      "25/12/2023 PM",
      "10:20 +01:00 PM",
      "10:20 UTC PM",
      "10:20 AM PM",
      "25 Dec Jan 2023",
      "25/12/2023 Dec",
      "10:20 Dec",
      "Oct 10 20:19:24 18",
      "10 Oct 20:19:24 2018",
      "MonDec 25 2023",
      "Mon -10:20 25/12/2023",
      "Mon -0044-03-15",
      "Dec",
      "Mon",
      "AM",
    )
  ) == []
}

test "a date with no year doesn't pass for one that has it" {
  date = each("Oct 15", "15 Oct", "15-Oct", "Oct-15", "15Oct", "Sun Oct 15", "Sun, 15 Oct")
  expect patterns_for(date) == []
  for time in ["10:15", "10:15:20", "10:15:20.12", "10:15:20.1234", "10:15:20,123456", "10:15 PM"] {
    for offset in ["", "+01", "-05", " +0100", "-0500", " -0500", "+01:00", " UTC", " GMT+0100"] {
      expect patterns_for("{date} {time}{offset}") == []
      if not date.starts_with("Sun") { expect patterns_for("{time}{offset} {date}") == [] }
    }
  }

  for time in ["10.15", "10.15.20", "10-15-20", "10.15.20.1234"] {
    expect patterns_for("{date} {time}") == []
  }
}

test "nothing is proposed for digits that no plan has" {
  expect patterns_for(each("", "--", "7", "1/2/2024", "1".repeat(40))) == []
}

test "every proposal is a pattern as wide as its sample" (pieces: List<u8>) {
  texts = ["2024", "01", "02", "123", "-", "+", ":", ".", " ", "T", "Z", `\`]
  sample = pieces.map(piece => copy texts[piece % texts.size]).join("")
  for text in patterns_for(sample) + patterns_for("2024-01-02" + sample) {
    expect [sample.size, sample.size + 10].has(pattern.Pattern.parse(text).width())
  }
}

// Returns one of `starts`, and what it becomes as each piece adds one of `texts` to it.
fn growing_samples(starts: [Str], start: u8, texts: [Str], pieces: [u8]) -> List<Text> {
  var samples: List<Text> = [starts[start % starts.size]]
  for at, piece in pieces { samples.push(samples[at] + texts[piece % texts.size]) }
  samples
}

test "day-first and month-first are always proposed together" (start: u8, pieces: List<u8>) {
  starts = ["", "20240102", "01/02/03", "01.02.2024", "10:20 01-02-", "2024:01:02 10:20:30"]
  texts = ["2024", "01", "02", "123", "-05", "+01", ":30", ".", "/", "-", " ", "T", "GMT", `\`]
  for sample in growing_samples(starts, start, texts, pieces.first_items(10)) {
    proposed = patterns_for(sample)
    for text in proposed {
      if text.contains("DD") { expect proposed.has(swapped(text)) }
    }
  }
}

const counted_plans = (plans.numbered + plans.named).map(plan => (plan.digits(), plan))

// A sample, and the columns that a pattern takes for each of its fields.
type Reading { sample: Str, spans: List<pattern.Span> }

fn Reading.span(self, field: pattern.Field) -> pattern.Span? {
  @spans.first_where(span => span.field == field)
}

fn Reading.size(self, field: pattern.Field) -> Int { @span(field)?.size else 0 }

// The text between this field and the one before it, or none if the pattern lacks the field.
fn Reading.before(self, field: pattern.Field) -> Str? {
  at = try @spans.find_where(span => span.field == field)
  start = if at == 0 { 0 } else { @spans[at - 1].start + @spans[at - 1].size }
  @sample[start..@spans[at].start]
}

fn Reading.date(self) -> List<pattern.Span> {
  @spans.filter(span => span.field is :year | :month | :day)
}

// These are README.md's refusals, going only by a finished pattern and its sample.
fn Reading.is_refused(self) -> Bool {
  @has_hour_for_year()
    or @has_interval()
    or @has_offset_for_fraction()
    or @has_local_zone()
    or @has_offset_for_year()
}

fn Reading.has_hour_for_year(self) -> Bool {
  last = copy (@date().last() else return false)
  @size(:month) == 3
    and @size(:year) == 2
    and last.size == 2
    and (@before(last.field)?.bytes.last() is some(' ' | '\t'))
    and (@span(:hour) is some(hour) and hour.start > last.start)
    and (@size(:minute) == 0 or @before(:hour) == @before(:minute))
}

fn Reading.has_interval(self) -> Bool {
  hour = @span(:hour) else return false
  sign = @span(:offset_sign) else return false
  @before(:minute) == ":"
    and sign.start == hour.start + "hh:mm".size
    and @before(:offset_minute) == ":"
    and @sample[sign.start] == '-'
    and @before(:hour)?.bytes.last() != 'T'
}

fn Reading.has_offset_for_fraction(self) -> Bool {
  @size(:fraction) == 2
    and @before(:fraction)?.bytes.last() == '-'
    and @size(:offset_hour) > 0
    and @size(:offset_minute) == 0
}

fn Reading.has_local_zone(self) -> Bool {
  text = @before(:offset_sign) else return false
  for at in 0..text.size {
    rest = text.bytes[at..]
    if rest.starts_with("Z") { return true }
    if (rest.starts_with("UTC") or rest.starts_with("GMT")) and rest[3..].any(byte => byte != ' ') {
      return true
    }
  }

  false
}

fn Reading.has_offset_for_year(self) -> Bool {
  date = @date()
  if date.is_empty() { return false }

  is_exception = date.last()?.field == :year
    and date[1..].all(span => @before(span.field) == "-")
    and @before(date[0].field)?.bytes.last() != '-'
  (@span(:hour) is some(hour) and hour.start < date[0].start)
    and @size(:offset_sign) == 0
    and @size(:year) == 4
    and (@before(:year)?.bytes.last() is some('+' | '-'))
    and not is_exception
}

// Tries every plan with the sample's number of digits, and decides for itself what's suspect.
fn plain_patterns_for(sample: Str) -> List<Text> {
  marked = placing.mark_words(sample) else return []

  digits = sample.bytes.count(byte => byte.is_digit())
  texts = counted_plans.filter_map(((count, plan)) => {
    if count != digits { return none }
    placement = try placing.place(plan, marked)
    if judging.judge(placement) is :dropped { none } else { placement.pattern() }
  })

  readings = texts.map(text => Reading { sample, spans: pattern.Pattern.parse(text).spans })
  if readings.any(reading => reading.is_refused()) { [] } else { texts }
}

// A text between two bars is a gap. This tries every two texts in every two gaps.
test "a sample loses its proposals exactly when one of them is refused" {
  usual = each(
    "Oct| |15| |13|.|15| |PM",
    "15| |Oct| |13|_|15|_|36",
    "||10:20| |25| |Dec| |99| |+01",
    "25| |12| |99| |10|.|20",
    "2024-03-25| |14|:|00|-|14|:|30",
    "||14|:|00|-|14|:|30| |25/03/24",
    "20241025T14-16-08|-|05|-|00||",
    "20241025T14-16-08|-|05||1|-|00",
    "20241025T14-16-08|-|05|-|00|:|30",
    "2024-03-25| |14:08| |UTC| ||-|02||",
    "14:08 GMT||UTC||+02:00| |25/03/24",
    "2024-03-25||Z||+02:00",
    "14:08:30|,|25|-|Mar|-|24|-|0500",
    "14:08:30| |25|-|03|-|2024",
    "14:08:30| |2024|-|03|-|25",
    "14:08 +01| |25|-|03|-|2024",
  )
  texts = ["", " ", "\t", ", ", ".", ":", "_", "-", "+", " -", "--", "T", " T"]
  parts = usual.split('|').list()
  for second in 1..parts.size by 2 {
    for first in 1..second by 2 {
      for choice in 0..texts.size.pow(2) {
        var changed = copy parts
        (changed[first], changed[second]) = (texts[choice / texts.size], texts[choice % texts.size])
        sample = changed.join("")
        expect patterns_for(sample) == plain_patterns_for(sample)
      }
    }
  }
}

test "no plan that's skipped would have proposed anything" (start: u8, pieces: List<u8>) {
  starts = ["", "20240102", "01/02/03 10", "10:20:30", "10:20+01 01.02.", "2024-01-02T10:20:30."]
  texts = ["2024", "01", "02", "123", "-05", "+01", ":30", ".", " ", "T", "Z"]
  for sample in growing_samples(starts, start, texts, pieces.first_items(8)) {
    expect patterns_for(sample) == plain_patterns_for(sample)
  }
}

test "with words too, each proposal is as wide as its sample, and none is skipped" (
  start: u8,
  pieces: List<u8>,
) {
  starts = ["", "Mon ", "25DEC99", "Oct 15 ", "10:20", "sat 01/02/2024 ", "Wed Oct 10 20:19:24"]
  texts = ["2024", "01", "12", "-05", ":30", " ", " ", "-", "Mar", "pm", " AM", "Tue", " GMT", `\`]
  for sample in growing_samples(starts, start, texts, pieces.first_items(6)) {
    proposed = patterns_for(sample)
    expect proposed == plain_patterns_for(sample)
    for text in proposed {
      expect pattern.Pattern.parse(text).width() == sample.size
      if text.contains("DD") and not text.contains("Mmm") { expect proposed.has(swapped(text)) }
    }
  }
}
