// Narrows down an unknown layout, by reading the samples with each candidate.

part of stamps

// `refusal` is for the first sample that the layout can't read.
pub data RuledOut { pattern: Text, refusal: Refusal }

pub data Inference { fits: List<Layout> = [], ruled_out: List<RuledOut> = [] }

pub type Undecided = no_layout_fits | ambiguous(List<Text>)

Undecided is Shown {
  fn text(self) -> Text {
    match self {
      :no_layout_fits => "no layout fits every sample"
      :ambiguous(patterns) => "several layouts fit every sample: {patterns.join(" or ")}"
    }
  }
}

// Tries each usual layout that any sample's digits and punctuation suggest. README.md says which
// those are. The options are those of `Layout.new`, and are given to each layout that needs them.
pub fn infer(
  samples: [Str],
  century_window: CenturyWindow,
  offset_minutes: Offset = 0,
) -> Inference {
  claim never panics except [candidate]
  claim terminates

  // Each proposal is reported as fitting if it reads every sample, and nothing else is.
  claim every text in candidate_patterns(samples) {
    result.reports(candidate(text, century_window, offset_minutes), samples)
  }

  claim every layout in result.fits { layout.reads_all(samples) and layout.follows(century_window) }
  claim every each in result.ruled_out {
    candidate(each.pattern, century_window, offset_minutes).is_first_refusal(samples, each.refusal)
  }

  claim (result.only() returns _)
    == (result.fits.size == 1 and every text in candidate_patterns(samples) {
      layout = candidate(text, century_window, offset_minutes)
      layout.reads_all(samples) or not layout.reads_most(samples)
    })

  var inference = Inference {}
  patterns = candidate_patterns(samples)
  for at, text in patterns {
    invariant every done in 0..at {
      inference.reports(candidate(patterns[done], century_window, offset_minutes), samples)
    }

    invariant every layout in inference.fits {
      layout.reads_all(samples) and layout.follows(century_window)
    }

    invariant every each in inference.ruled_out {
      candidate(each.pattern, century_window, offset_minutes)
        .is_first_refusal(samples, each.refusal)
    }

    inference.consider(candidate(text, century_window, offset_minutes), samples)
  }

  inference
}

fn candidate(text: Str, century_window: CenturyWindow, offset_minutes: Offset) -> Layout {
  claim result.pattern == text and result.follows(century_window)

  offset = if text.contains("+zz") { 0 } else { offset_minutes }
  Layout(text, century_window, offset) catch e { panic("a proposed pattern was refused: {e}") }
}

// Tries layouts of the caller's choice, such as those that fitted earlier samples.
pub fn narrow(layouts: [Layout], samples: [Str]) -> Inference {
  claim never panics
  claim terminates
  claim result.divides(layouts, samples)
  claim (result.only() returns _)
    == (layouts.count(layout => layout.reads_all(samples)) == 1
      and every layout in layouts { layout.reads_all(samples) or not layout.reads_most(samples) })

  var inference = Inference {}
  for layout in layouts { inference.consider(layout, samples) }

  inference
}

spec fn Layout.reads_all(self, samples: [Str]) -> Bool {
  opaque

  every sample in samples { @format().fault(sample.bytes) is none }
}

spec fn Layout.reads_most(self, samples: [Str]) -> Bool {
  opaque

  20 * samples.count(sample => @format().fault(sample.bytes) is none) >= 19 * samples.size
}

spec fn Layout.is_first_refusal(self, samples: [Str], refusal: Refusal) -> Bool {
  opaque

  refusal.row < samples.size
    and @format().fault(samples[refusal.row].bytes) == refusal.reason
    and every row in 0..refusal.row { @format().fault(samples[row].bytes) is none }
}

// Rules 5 and 6: the layouts that read every sample all fit, and each of the others is ruled out by
// the first row that it can't read. Both lists are in the order of `layouts`.
spec fn Inference.divides(self, layouts: [Layout], samples: [Str]) -> Bool {
  others = layouts.filter(layout => not layout.reads_all(samples))
  identical(@fits, layouts.filter(layout => layout.reads_all(samples)))
    and @ruled_out.size == others.size
    and every at, each in @ruled_out {
      each.pattern == others[at].pattern and others[at].is_first_refusal(samples, each.refusal)
    }
}

spec fn Inference.reports(self, layout: Layout, samples: [Str]) -> Bool {
  if layout.reads_all(samples) {
    @fits.any(each => identical(each, layout))
  } else {
    @ruled_out.any(each => each.pattern == layout.pattern)
  }
}

// Returns the layout that fits, unless choosing one would be a guess.
pub fn Inference.only(self) -> Layout fails Undecided {
  claim succeeds == (@fits.size == 1)
  claim if succeeds { identical(result, @fits[0]) }

  match @fits[..] {
    [] => fail :no_layout_fits
    [layout] => layout
    else => fail :ambiguous(@fits.map(layout => layout.pattern))
  }
}

fn Inference.consider(edit self, take layout: Layout, samples: [Str]) {
  claim if layout.reads_all(samples) {
    identical(@fits, old @fits + [layout]) and @ruled_out == old @ruled_out
  } else {
    identical(@fits, old @fits)
      and @ruled_out.last() is some(last)
      and @ruled_out == old @ruled_out + [last]
      and last.pattern == layout.pattern
      and layout.is_first_refusal(samples, last.refusal)
  }

  if layout.first_refusal(samples) is some(refusal) {
    @ruled_out.push(RuledOut { pattern: layout.pattern, refusal })
  } else {
    @fits.push(layout)
  }
}

type BatchRows = Int where 0 < it <= 32_768

// Most candidates are refused early, so this reads one block, and then larger and larger batches.
fn Layout.first_refusal(self, samples: [Str]) -> Refusal? {
  claim (result is none) == @reads_all(samples)
  claim if result is some(refusal) { @is_first_refusal(samples, refusal) }

  if (try samples.first()).size != @width() { return Refusal { row: 0, reason: :wrong_width } }

  var first_row: Size = 0, batch_rows: BatchRows = block_rows
  while first_row < samples.size {
    invariant every row in 0..first_row {
      row < samples.size and @format().fault(samples[row].bytes) is none
    }

    decreases samples.size - first_row

    batch = samples[first_row..].first_items(batch_rows)
    column = @read(batch)
    prove every row in 0..batch.size {
      column.fault(row) == @format().fault(samples[first_row + row].bytes)
    } by {
      laws.only_nanoseconds_overflow(@format(), batch[row].bytes, 1)
    }

    if column.refusals.first() is some(refusal) {
      prove column.fault(refusal.row) == refusal.reason
        and every row in 0..refusal.row { column.fault(row) is none }
      return Refusal { ..refusal, row: first_row + refusal.row }
    }

    first_row += batch.size
    batch_rows = min(32 * batch_rows, 32_768)
  }

  none
}

// Every sample gets to propose, so that an odd first row doesn't hide the layout of all the others.
// Samples that differ only in their digits propose the same patterns, so just one of them is asked.
fn candidate_patterns(samples: [Str]) -> List<Text> {
  var patterns = Set<Text>()
  for sample in shapes.one_of_each(samples) { patterns.extend(guesses.patterns_for(sample)) }
  patterns.keys()
}
