// What several files of tests share.

import stamps { Layout, Reason, Unit }

// These three make a call with a single row, and fail with its reason if it's refused.

pub fn read_one(layout: Layout, cell: Str, unit: Unit = :seconds) -> Int fails Reason {
  layout.read([cell], unit).get(0) catch refusal { fail refusal.reason }
}

pub fn write_one(layout: Layout, value: Int, unit: Unit = :seconds) -> Text fails Reason {
  layout.write([value], unit).get(0) catch refusal { fail refusal.reason }
}

pub fn convert_one(source: Layout, cell: Str, target: Layout) -> Text fails Reason {
  source.convert([cell], target).get(0) catch refusal { fail refusal.reason }
}

// Puts the day where the month was, and the month where the day was.
pub fn swapped(pattern: Str) -> Text {
  pattern.replace("DD", "??").replace("MM", "DD").replace("??", "MM")
}
