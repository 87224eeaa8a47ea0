fn guessed(sample: Str) -> Text { patterns_for(sample).join(" | ") }

test guessed {
  "01/02/2024"          => "DD/MM/YYYY | MM/DD/YYYY"
  "01-02-2024"          => "DD-MM-YYYY | MM-DD-YYYY"
  "01/02/03"            => "YY/MM/DD | YY/DD/MM | DD/MM/YY | MM/DD/YY"
  "2024-01-02"          => "YYYY-MM-DD | YYYY-DD-MM"
  "01/2024"             => "MM/YYYY"
  "10:20:30"            => "hh:mm:ss"
  "10:20:30,123-05"     => "hh:mm:ss,fff+zz"
  "10:20-05:00"         => "hh:mm+zz:zz"
  "20240102T102030Z"    => "YYYYMMDDThhmmssZ | YYYYDDMMThhmmssZ | DDMMYYYYThhmmssZ | MMDDYYYYThhmmssZ"
  "[10:20 01.02.2024]"  => "[hh:mm DD.MM.YYYY] | [hh:mm MM.DD.YYYY]"
  "2024:01:02 10:20:30" => "YYYY:MM:DD hh:mm:ss | YYYY:DD:MM hh:mm:ss"
  `01\02\2024`          => `DD\\MM\\YYYY | MM\\DD\\YYYY`
}

test "nothing is proposed for words that could change the time" {
  expect patterns_for(each("01/02/2024 10:20 PM", "10:20 EST", "02 Jan 2024", "下午 10:20")) == []
}

test "nothing is proposed for digits that no plan has" {
  expect patterns_for(each("", "--", "7", "1/2/2024", "1".repeat(40))) == []
}

test "every proposal is a pattern as wide as its sample" (pieces: List<u8>) {
  texts = ["2024", "01", "02", "123", "-", "+", ":", ".", " ", "T", "Z", `\`]
  sample = pieces.map(piece => copy texts[piece % texts.size]).join("")
  for text in patterns_for(sample) + patterns_for("2024-01-02" + sample) {
    expect [sample.size, sample.size + 10].has(pattern.Pattern.parse(text).width())
  }
}
