// Narrows down an unknown layout, by reading the samples with each candidate.

part of stamps

// `refusal` is for the first sample that the layout can't read.
pub data RuledOut { pattern: Text, refusal: Refusal }

// If exactly one layout fits, `near_misses` has those of `ruled_out` that refuse at most one sample
// in twenty. Otherwise it's empty, since junk can propose about as many layouts as it has rows, and
// counting each one's refusals would take quadratic time.
pub data Inference {
  fits: List<Layout> = [],
  ruled_out: List<RuledOut> = [],
  near_misses: List<RuledOut> = [],
}

pub type Undecided =
  | no_layout_fits
  | ambiguous(List<Text>)
  | doubtful(fit: Text, near_misses: List<RuledOut>)

Undecided is Shown {
  fn text(self) -> Text {
    match self {
      :no_layout_fits => "no layout fits every sample"
      :ambiguous(patterns) => "several layouts fit every sample: {patterns.join(" or ")}"
      :doubtful(fit, near_misses) => {
        misses = near_misses.map(each => "{each.pattern} ({each.refusal})")
        "only {fit} fits every sample, but nearly all fit {misses.join(" or ")}"
      }
    }
  }
}

// Tries each usual layout that any sample's digits, words and punctuation suggest. README.md says
// which those are. The options are those of `Layout.new`, and are given to each layout that needs
// them.
pub fn infer(
  samples: [Str],
  century_window: CenturyWindow,
  offset_minutes: Offset = 0,
) -> Inference {
  claim never panics except [candidate]
  claim terminates

  // Each proposal is reported as fitting if it reads every sample, and nothing else is.
  claim every text in candidate_patterns(samples) {
    result.reports(candidate(text, century_window, offset_minutes), samples)
  }

  claim every layout in result.fits { layout.reads_all(samples) and layout.follows(century_window) }
  claim every each in result.ruled_out {
    candidate(each.pattern, century_window, offset_minutes).is_first_refusal(samples, each.refusal)
  }

  claim every each in result.near_misses {
    result.ruled_out.has(each)
      and candidate(each.pattern, century_window, offset_minutes).reads_most(samples)
  }

  // Rule 7: `only` gives a layout exactly when it alone reads every sample, and no other reads
  // most. So a second fit is never the first one again.
  claim result.fits.size < 2 or result.fits[0].pattern != result.fits[1].pattern
  claim (result.only() returns _)
    == (result.fits.size == 1 and every each in result.ruled_out {
      not candidate(each.pattern, century_window, offset_minutes).reads_most(samples)
    })

  var inference = Inference {}
  patterns = candidate_patterns(samples)
  for at, text in patterns {
    invariant every done in 0..at {
      inference.reports(candidate(patterns[done], century_window, offset_minutes), samples)
    }

    invariant every each in inference.ruled_out {
      candidate(each.pattern, century_window, offset_minutes)
        .is_first_refusal(samples, each.refusal)
    }

    invariant every layout in inference.fits { patterns[..at].has(layout.pattern) }

    // Junk can propose about as many layouts as it has rows, so those ruled out aren't kept.
    _ = inference.consider(candidate(text, century_window, offset_minutes), samples)
  }

  // If a layout fits, the samples are alike and proposed only a few, which are compiled again.
  if inference.fits.size == 1 {
    compiled =
      inference.ruled_out.map(each => candidate(each.pattern, century_window, offset_minutes))
    others: List<read Layout> = compiled.map(layout => layout)
    inference.near_misses = near_misses_among(inference.ruled_out, others, samples)
  }

  inference
}

// Compiles a proposal. The caller's offset is only for one whose timestamps don't state theirs.
fn candidate(text: Str, century_window: CenturyWindow, offset_minutes: Offset) -> Layout {
  claim result.pattern == text and result.follows(century_window)

  {
    parsed = pattern.Pattern.parse(text)
    compile(text, parsed, century_window, if parsed.states_offset() { 0 } else { offset_minutes })
  } catch e {
    panic("a proposed pattern was refused: {e}")
  }
}

// Tries layouts of the caller's choice. Only this call's own samples count, toward a fit or a near
// miss. So to narrow further when more samples arrive, pass the earlier ones again with them.
pub fn narrow(layouts: [Layout], samples: [Str]) -> Inference {
  claim never panics
  claim terminates
  claim result.divides(layouts, samples)
  claim result.has_near_misses_of(layouts, samples)

  // Rule 7: `only` gives a layout exactly when it alone reads every sample, and no other reads
  // most.
  claim (result.only() returns _)
    == (layouts.count(layout => layout.reads_all(samples)) == 1
      and every layout in layouts { layout.reads_all(samples) or not layout.reads_most(samples) })

  // `others` has the layout of each of `ruled_out`.
  var inference = Inference {}, others = List<read Layout>()
  for at, layout in layouts {
    invariant inference.divides(layouts[..at], samples) and inference.near_misses.is_empty()
    invariant identical(others, layouts[..at].filter(each => not each.reads_all(samples)))

    if not inference.consider(layout, samples) { others.push(layout) }
  }

  if inference.fits.size == 1 {
    inference.near_misses = near_misses_among(inference.ruled_out, others, samples)
    prove identical(others[..others.size], layouts.filter(layout => not layout.reads_all(samples)))
    prove rules_out(inference.near_misses, others.filter(each => each.reads_most(samples)), samples)
    prove identical(
      others.filter(each => each.reads_most(samples)),
      layouts
        .filter(layout => not layout.reads_all(samples))
        .filter(each => each.reads_most(samples)),
    )
  }

  inference
}

// Returns those of `ruled_out` whose layouts read nearly every sample. `layouts` has each one's.
fn near_misses_among(
  ruled_out: [RuledOut],
  layouts: [read Layout],
  samples: [Str],
) -> List<RuledOut> {
  proved require rules_out(ruled_out, layouts, samples)
  claim rules_out(result, layouts.filter(layout => layout.reads_most(samples)), samples)
  claim result.is_empty() == every layout in layouts { not layout.reads_most(samples) }
  claim every miss in result {
    any at in 0..layouts.size { miss == ruled_out[at] and layouts[at].reads_most(samples) }
  }

  var found = List<RuledOut>()
  for at, layout in layouts {
    if layout.nearly_fits(samples) { found.push(ruled_out[at]) }
  }

  found
}

spec fn Layout.reads_all(self, samples: [Str]) -> Bool {
  opaque

  every sample in samples { @format().fault(sample.bytes) is none }
}

spec fn Layout.count_read(self, samples: [Str]) -> Int {
  samples.count(sample => @format().fault(sample.bytes) is none)
}

spec fn Layout.reads_most(self, samples: [Str]) -> Bool {
  opaque

  20 * @count_read(samples) >= 19 * samples.size
}

spec fn Layout.is_first_refusal(self, samples: [Str], refusal: Refusal) -> Bool {
  opaque

  refusal.row < samples.size
    and @format().fault(samples[refusal.row].bytes) == refusal.reason
    and every row in 0..refusal.row { @format().fault(samples[row].bytes) is none }
}

// Rules 5 and 6: the layouts that read every sample all fit, and each of the others is ruled out by
// the first row that it can't read. Both lists are in the order of `layouts`.
spec fn Inference.divides(self, layouts: [Layout], samples: [Str]) -> Bool {
  others = layouts.filter(layout => not layout.reads_all(samples))
  identical(@fits, layouts.filter(layout => layout.reads_all(samples)))
    and rules_out(@ruled_out, others, samples)
}

spec fn Inference.has_near_misses_of(self, layouts: [Layout], samples: [Str]) -> Bool {
  if @fits.size != 1 { return @near_misses.is_empty() }

  others = layouts.filter(layout => not layout.reads_all(samples))
  rules_out(@near_misses, others.filter(layout => layout.reads_most(samples)), samples)
}

// Says that `listed` has each of these layouts in order, with the first row that it can't read.
spec fn rules_out(listed: [RuledOut], layouts: [Layout], samples: [Str]) -> Bool {
  listed.size == layouts.size and every at, each in listed {
    each.pattern == layouts[at].pattern and layouts[at].is_first_refusal(samples, each.refusal)
  }
}

spec fn Inference.reports(self, layout: Layout, samples: [Str]) -> Bool {
  if layout.reads_all(samples) {
    @fits.any(each => identical(each, layout))
  } else {
    @ruled_out.any(each => each.pattern == layout.pattern)
  }
}

// Returns the layout that fits, unless choosing one would be a guess.
pub fn Inference.only(self) -> Layout fails Undecided {
  claim succeeds == (@fits.size == 1 and @near_misses.is_empty())
  claim if succeeds { identical(result, @fits[0]) }
  claim if fails error {
    match error {
      :no_layout_fits => @fits.is_empty()
      :ambiguous(patterns) => @fits.size > 1 and patterns == @fits.map(layout => layout.pattern)
      :doubtful(fit, near_misses) =>
        @fits.size == 1 and fit == @fits[0].pattern and near_misses == @near_misses
    }
  }

  match @fits[..] {
    [] => fail :no_layout_fits
    [layout] if @near_misses.is_empty() => layout
    [layout] => fail :doubtful(layout.pattern, @near_misses)
    else => fail :ambiguous(@fits.map(layout => layout.pattern))
  }
}

// Adds a layout to `fits` or to `ruled_out`, and says whether it fits.
fn Inference.consider(edit self, layout: Layout, samples: [Str]) -> Bool {
  claim result == layout.reads_all(samples)
  claim @near_misses == old @near_misses
  claim if layout.reads_all(samples) {
    identical(@fits, old @fits + [layout]) and @ruled_out == old @ruled_out
  } else {
    identical(@fits, old @fits)
      and @ruled_out.last() is some(last)
      and @ruled_out == old @ruled_out + [last]
      and last.pattern == layout.pattern
      and layout.is_first_refusal(samples, last.refusal)
  }

  if layout.first_refusal(samples) is some(refusal) {
    @ruled_out.push(RuledOut { pattern: layout.pattern, refusal })
    false
  } else {
    @fits.push(layout)
    true
  }
}

const most_batch_rows = 32_768

type BatchRows = Int where 0 < it <= most_batch_rows

// Most candidates are refused early, so this reads one block, and then larger and larger batches.
fn Layout.first_refusal(self, samples: [Str]) -> Refusal? {
  claim (result is none) == @reads_all(samples)
  claim if result is some(refusal) { @is_first_refusal(samples, refusal) }

  if (try samples.first()).size != @width() { return Refusal { row: 0, reason: :wrong_width } }

  var first_row: Size = 0, batch_rows: BatchRows = block_rows
  while first_row < samples.size {
    invariant every row in 0..first_row {
      row < samples.size and @format().fault(samples[row].bytes) is none
    }

    decreases samples.size - first_row

    batch = samples[first_row..].first_items(batch_rows)
    column = @read(batch)
    prove every row in 0..batch.size {
      column.fault(row) == @format().fault(samples[first_row + row].bytes)
    } by {
      laws.only_nanoseconds_overflow(@format(), batch[row].bytes, 1)
    }

    if column.refusals.first() is some(refusal) {
      prove column.fault(refusal.row) == refusal.reason
        and every row in 0..refusal.row { column.fault(row) is none }
      return Refusal { ..refusal, row: first_row + refusal.row }
    }

    first_row += batch.size
    batch_rows = min(32 * batch_rows, most_batch_rows)
  }

  none
}

// Small enough that a layout which refuses many samples is soon given up.
const counting_rows = 256

// Says whether the layout refuses at most one sample in twenty.
fn Layout.nearly_fits(self, samples: [Str]) -> Bool {
  claim result == @reads_most(samples)

  var done: Size = 0, refused = 0
  while done < samples.size {
    invariant done <= samples.size and 0 <= refused <= samples.size / 20
    invariant refused + @count_read(samples[..done]) == done
    decreases samples.size - done

    batch = samples[done..].first_items(counting_rows)
    refused += @count_refused(batch)
    done += batch.size
    if refused > samples.size / 20 { return false }
  }

  true
}

fn Layout.count_refused(self, samples: [Str]) -> Size {
  claim result + @count_read(samples) == samples.size

  column = @read(samples)
  prove every row in 0..samples.size {
    column.fault(row) == @format().fault(samples[row].bytes)
  } by {
    laws.only_nanoseconds_overflow(@format(), samples[row].bytes, 1)
  }

  proof refusals.are_counted(
    column.refusals,
    column.verdicts,
    samples,
    sample => @format().fault(sample.bytes) is none,
  )
  column.refusals.size
}

// Every sample gets to propose, so that an odd first row doesn't hide the layout of all the others.
// Samples that differ only in their digits, or in which month, weekday or half of the day they
// name, propose the same patterns, so just one of them is asked.
fn candidate_patterns(samples: [Str]) -> List<Text> {
  claim every j in 0..result.size {
    every i in 0..j { result[i] != result[j] }
  }

  var patterns = Set<Text>()
  for sample in shapes.one_of_each(samples) { patterns.extend(guesses.patterns_for(sample)) }
  patterns.keys()
}
