// When `only()` doubts the one layout that fits, because another reads nearly every sample.

import sim
import stamps { Layout, infer, narrow }
import ./helpers { copies, dates, doubt, either_order, fitting, ruled_out, times }
import ./plain { Format }

fn march(year: Str) -> List<Text> { List.filled_by(31, at => "{(at + 1).zero_pad(2)}/03/{year}") }

test "one mistyped date doesn't leave only() with the wrong layout" {
  samples = march("24") + ["30/02/24"]
  inference = infer(samples.map(sample => sample[..]), 1970)
  expect fitting(inference) == ["YY/MM/DD"]
  expect doubt(inference) == ("YY/MM/DD", [("DD/MM/YY", 31, :no_such_day)])
}

test "only the samples of narrow's own call count toward a near miss" {
  samples = march("24") + ["30/02/24"]
  cells = samples.map(sample => sample[..])
  earlier = infer(cells[..30], 1970)
  expect fitting(earlier) == ["YY/MM/DD", "DD/MM/YY"]
  expect narrow(earlier.fits, cells[30..]).only().pattern == "YY/MM/DD"
  expect doubt(narrow(earlier.fits, cells)) == ("YY/MM/DD", [("DD/MM/YY", 31, :no_such_day)])
}

test "one leap second doesn't leave only() with the wrong layout" {
  inference = infer(copies(19, "20240315141552") + ["20240315235960"], 1970)
  expect fitting(inference) == ["YYDDMMhhmmssff"]
  expect doubt(inference) == ("YYDDMMhhmmssff", [("YYYYMMDDhhmmss", 19, :no_such_second)])
}

test "fewer than twenty samples have no near miss" {
  inference = infer(copies(18, "20240315141552") + ["20240315235960"], 1970)
  expect inference.only().pattern == "YYDDMMhhmmssff"
}

test "a near miss refuses at most one sample in twenty, counting repeats" {
  layouts = [Layout("DD/MM/YYYY"), Layout("MM/DD/YYYY")]
  two = copies(38, "01/02/2024") + copies(2, "25/02/2024")
  expect doubt(each(infer(two, 1970), narrow(layouts, two)))
    == ("DD/MM/YYYY", [("MM/DD/YYYY", 38, :no_such_month)])

  three = copies(37, "01/02/2024") + copies(3, "25/02/2024")
  expect each(infer(three, 1970), narrow(layouts, three)).only().pattern == "DD/MM/YYYY"
}

test "refusals are added up over a long column, wherever they lie" {
  var samples = copies(5000, "01/02/2024")
  (first, step) = each((0, 1), (1, 20), (4750, 1))
  for at in 0..250 { samples[first + at * step] = "25/02/2024" }
  expect doubt(infer(samples, 1970)) == ("DD/MM/YYYY", [("MM/DD/YYYY", first, :no_such_month)])

  samples[3000] = "25/02/2024"
  expect infer(samples, 1970).only().pattern == "DD/MM/YYYY"
}

test "every near miss is named, in the order of ruled_out" {
  expect doubt(infer(copies(19, "01/02/03") + ["25/02/99"], 1970))
    == (
      "DD/MM/YY",
      [
        ("YY/MM/DD", 19, :no_such_day),
        ("YY/DD/MM", 19, :no_such_month),
        ("MM/DD/YY", 19, :no_such_month),
      ],
    )
}

test "layouts with one pattern are each judged by their own century window" {
  layouts = [Layout("hh"), Layout("DD/MM/YY", 1950), Layout("DD/MM/YY", 1900)]
  expect doubt(narrow(layouts, copies(19, "01/02/03") + ["29/02/00"]))
    == ("DD/MM/YY", [("DD/MM/YY", 19, :no_such_day)])
}

test "with several fits or none, only() says so, however nearly the others fit" {
  several = infer(copies(19, "01/02/03") + ["01/13/03"], 1970)
  expect several.only() fails :ambiguous(["YY/DD/MM", "MM/DD/YY"])

  samples = march("2024") + ["30/02/2024"]
  cells = samples.map(sample => sample[..])
  expect infer(cells[..31], 1970).only().pattern == "DD/MM/YYYY"
  expect infer(cells, 1970).only() fails :no_layout_fits
}

// Copies of one timestamp, with about one in twenty that has two of its digits changed.
fn mostly_alike(pattern: Str) -> List<Text> {
  usual = plain.write(Format { pattern }, sim.one_of([either_order, 981_173_106, 1_710_512_152]), 1)
  odd_rows = 1 + Sim.below(3)
  usual_rows = 19 * odd_rows + sim.one_of([-1, 0, 1, Sim.below(36) - 18])
  var samples = List<Text>.filled(usual_rows, usual)
  at = pattern.find_bytes(sim.one_of(["DD", "MM", "YY"])) else panic("the pattern has a date")
  for _ in 0..odd_rows {
    digits = sim.one_of(["00", "12", "13", "30", "32", "99"])
    samples.insert(Sim.below(samples.size + 1), usual[..at] + digits + usual[at + 2..])
  }

  samples
}

fn plainly_read(pattern: Str, samples: [Text]) -> Size {
  samples.count(sample => {
    plain.outcome(() => plain.parse(Format { pattern }, sample)) is :accepted(_)
  })
}

test "only() gives a layout exactly when it reads every sample, and no other reads 19 in 20" (
  date: u8,
  time: u8,
) {
  samples = mostly_alike(dates[date % dates.size] + times[time % times.size])
  cells = samples.map(sample => sample[..])
  inferred = infer(cells, 1970)
  tried = fitting(inferred) + inferred.ruled_out.map(each => each.pattern)
  fits = tried.filter(pattern => plainly_read(pattern, samples) == samples.size)
  likely = tried.filter(pattern => 20 * plainly_read(pattern, samples) >= 19 * samples.size)
  for inference in [inferred, narrow(tried.map(pattern => Layout(pattern, 1970)), cells)] {
    match fits[..] {
      [] => expect inference.only() fails :no_layout_fits
      [fit] if likely == [fit] => expect inference.only().pattern == fit
      [fit] =>
        expect doubt(inference) == (fit, ruled_out(inference).filter(each => likely.has(each.0)))
      else => expect inference.only() fails :ambiguous(_)
    }
  }
}
