// Proposes the patterns that a sample could have, going only by where its digits, words and
// punctuation are. Whether its numbers are in range is left to the layouts that the patterns
// compile to.

import ./judging
import ./placing
import ./plans

pub fn patterns_for(sample: Str) -> List<Text> {
  outline = plans.outline_of(sample) else return []
  marked = placing.mark_words(sample) else return []

  var patterns = List<Text>()
  for plan in outline.plans(marked.has_month) {
    placement = placing.place(plan, marked) else continue
    match judging.judge(placement) {
      :kept => patterns.push(placement.pattern())
      :dropped => {}

      // Dropping just the suspect one could leave another wrong pattern as the only fit.
      :suspect => return []
    }
  }

  patterns
}
