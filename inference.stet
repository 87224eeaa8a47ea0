// Narrows down an unknown layout, by reading the samples with each candidate.

part of stamps

// `refusal` is for the first sample that the layout can't read.
pub data RuledOut { pattern: Text, refusal: Refusal }

pub data Inference { fits: List<Layout> = [], ruled_out: List<RuledOut> = [] }

pub type Undecided = no_layout_fits | ambiguous(List<Text>)

Undecided is Shown {
  fn text(self) -> Text {
    match self {
      :no_layout_fits => "no layout fits every sample"
      :ambiguous(patterns) => "several layouts fit every sample: {patterns.join(" or ")}"
    }
  }
}

// Tries each usual layout that any sample's digits and punctuation suggest. README.md says which
// those are. The options are those of `Layout.new`, and are given to each layout that needs them.
pub fn infer(
  samples: [Str],
  century_window: CenturyWindow,
  offset_minutes: Offset = 0,
) -> Inference {
  var inference = Inference {}
  for text in candidate_patterns(samples) {
    offset = if text.contains("+zz") { 0 } else { offset_minutes }
    layout = Layout(text, century_window, offset) catch e {
      panic("a proposed pattern was refused: {e}")
    }

    inference.consider(layout, samples)
  }

  inference
}

// Tries layouts of the caller's choice, such as those that fitted earlier samples.
pub fn narrow(layouts: [Layout], samples: [Str]) -> Inference {
  var inference = Inference {}
  for layout in layouts { inference.consider(layout, samples) }
  inference
}

// Returns the layout that fits, unless choosing one would be a guess.
pub fn Inference.only(self) -> Layout fails Undecided {
  claim succeeds == (@fits.size == 1)

  match @fits[..] {
    [] => fail :no_layout_fits
    [layout] => layout
    else => fail :ambiguous(@fits.map(layout => layout.pattern))
  }
}

fn Inference.consider(edit self, take layout: Layout, samples: [Str]) {
  if layout.first_refusal(samples) is some(refusal) {
    @ruled_out.push(RuledOut { pattern: layout.pattern, refusal })
  } else {
    @fits.push(layout)
  }
}

// Most candidates are refused early, so this reads one block, and then larger and larger batches.
fn Layout.first_refusal(self, samples: [Str]) -> Refusal? {
  if (try samples.first()).size != @width() { return Refusal { row: 0, reason: :wrong_width } }

  var first_row: Size = 0, batch_rows: Size = block_rows
  while first_row < samples.size {
    decreases samples.size - first_row

    column = @read(samples[first_row..].first_items(batch_rows))
    if column.refusals.first() is some(refusal) {
      return Refusal { ..refusal, row: first_row + refusal.row }
    }

    first_row += batch_rows
    batch_rows = min(32 * batch_rows, 32_768)
  }

  none
}

// Every sample gets to propose, so that an odd first row doesn't hide the layout of all the others.
// Samples that differ only in their digits propose the same patterns, so just one of them is asked.
fn candidate_patterns(samples: [Str]) -> Set<Text> {
  var patterns = Set<Text>()
  for sample in shapes.one_of_each(samples) { patterns.extend(guesses.patterns_for(sample)) }
  patterns
}
