// Samples that a wrong layout could read without refusing a row, and the honest ones beside them.

import stamps { infer }

fn proposes_nothing(samples: [Str]) -> Bool {
  inference = infer(samples, 1970)
  _ = inference.only() catch error {
    return error is :no_layout_fits and inference.fits.is_empty() and inference.ruled_out.is_empty()
  }

  false
}

fn only_pattern(sample: Str) -> Text { infer([sample], 1970).only().pattern }

test "ten days of hourly readings with no year propose nothing" {
  rows = List.filled_by(240, at => "Oct {13 + at / 24} {(at % 24).zero_pad(2)}.00 +0100")
  expect proposes_nothing(rows.map(row => row[..]))
}

test "a sample whose hour could be its year proposes nothing" {
  sample = each(
    "Oct 15 13.15 -0700",
    "15 Oct 13.15 -0700",
    "Oct 13 01-00 +0100",
    "Oct 15 10.05 PM",
    "Oct 15 13_15_36",
    "Oct 13 00 00 00",
    "25 Dec 99 10 AM",
    "Oct\t13\t00:00:00",
  )
  expect proposes_nothing([sample])
}

test only_pattern {
  "25 Dec 99 10.20"              => "DD Mmm YY hh.mm"
  "25-DEC-99 10.20.30.123456 AM" => "DD-Mmm-YY hh.mm.ss.ffffff AM"
  "25DEC99:10:20:30"             => "DDMmmYY:hh:mm:ss"
  "Dec 25, 99"                   => "Mmm DD, YY"
  "Dec 25, 2023 10 AM"           => "Mmm DD, YYYY hh AM"
}
