// What several files of tests share.

import stamps { Inference, Layout, Reason, RuledOut, Unit, infer }

// These three make a call with a single row, and fail with its reason if it's refused.

pub fn read_one(layout: Layout, cell: Str, unit: Unit = :seconds) -> Int fails Reason {
  layout.read([cell], unit).get(0) catch refusal { fail refusal.reason }
}

pub fn write_one(layout: Layout, value: Int, unit: Unit = :seconds) -> Text fails Reason {
  layout.write([value], unit).get(0) catch refusal { fail refusal.reason }
}

pub fn convert_one(source: Layout, cell: Str, target: Layout) -> Text fails Reason {
  source.convert([cell], target).get(0) catch refusal { fail refusal.reason }
}

// Puts the day where the month was, and the month where the day was.
pub fn swapped(pattern: Str) -> Text {
  pattern.replace("DD", "??").replace("MM", "DD").replace("??", "MM")
}

pub fn fitting(inference: Inference) -> List<Text> { inference.fits.map(layout => layout.pattern) }

fn listed(ruled_out: [RuledOut]) -> List<(Text, Int, Reason)> {
  ruled_out.map(each => (each.pattern, Int(each.refusal.row), each.refusal.reason))
}

pub fn ruled_out(inference: Inference) -> List<(Text, Int, Reason)> { listed(inference.ruled_out) }

// The fit and the near misses that `only` fails with, or none if it has any other outcome.
pub fn doubt(inference: Inference) -> (Text, List<(Text, Int, Reason)>)? {
  _ = inference.only() catch error {
    if error is :doubtful(fit, near_misses) { return (fit, listed(near_misses)) }
  }

  none
}

// Every pattern that was tried on this sample alone, whether it fits or not.
pub fn proposed(sample: Str) -> List<Text> {
  inference = infer([sample], 1970)
  fitting(inference) + inference.ruled_out.map(each => each.pattern)
}

pub fn copies(count: Size, sample: Str) -> List<Str> { List<Str>.filled(count, sample) }

// Any of these dates with any of these times is a usual layout.
pub const dates: [Str; 8] = [
  "YYYY-MM-DD", "DD/MM/YYYY", "MM-DD-YYYY", "DD.MM.YY", "MM/DD/YY", "YYYYMMDD", "DDMMYYYY",
  "YYMMDD",
]

pub const times: [Str; 10] = [
  "",
  " hh",
  " hh:mm",
  "Thh:mm:ssZ",
  "Thhmmss+zzzz",
  "_hh-mm-ss",
  " hh:mm:ss,fff",
  " hh:mm:ss+zz",
  "Thh:mm:ss.fffffffff+zz:zz",
  "-hh.mm.ss.ffffff UTC",
]

// 1971-03-02 22:13:20. Its day and its month can be told apart, and both orders of them fit.
pub const either_order = 36_800_000
