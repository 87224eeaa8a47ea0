part of pattern

pub spec fn is_size_of(field: Field, size: Int) -> Bool {
  match field {
    :year => size == 2 or size == 4
    :fraction => size >= 1
    :offset_sign => size == 1
    else => size == 2
  }
}

// The byte that the picture has in a field's columns.
pub spec fn zero_of(field: Field) -> u8 {
  if field is :offset_sign { '+' } else { '0' }
}

spec fn Pattern.spans_are_in_order(self) -> Bool {
  (every span in @spans {
    is_size_of(span.field, span.size)
      and span.start + span.size <= @picture.size
      and every column in span.start..span.start + span.size {
        @picture[column] == zero_of(span.field)
      }
  })
    and every j in 0..@spans.size {
      every i in 0..j { @spans[i].start + @spans[i].size <= @spans[j].start }
    }
}

spec fn Pattern.lists(self, field: Field) -> Bool { @spans.any(span => span.field == field) }

spec fn Pattern.is_laid_out(self) -> Bool {
  @spans_are_in_order()
    and @lists(:offset_sign) == @lists(:offset_hour)
    and (@lists(:offset_sign) or not @lists(:offset_minute))
}

spec fn Pattern.has_no_repeats(self) -> Bool {
  every j in 0..@spans.size {
    every i in 0..j { @spans[i].field != @spans[j].field }
  }
}

proof fn checked_pattern_is_valid(pattern: Pattern) {
  require pattern.is_laid_out(), pattern.has_no_gaps()
  require every field: Field { pattern.spans.count(span => span.field == field) <= 1 }
  claim pattern.is_valid()

  prove every j in 0..pattern.spans.size {
    every i in 0..j { pattern.spans[i].field != pattern.spans[j].field }
  } by {
    repeat_is_counted(pattern.spans, j)
  }

  prove every field: Field {
    if pattern.lists(field) {
      is_size_of(field, pattern.digits(field))
    } else {
      pattern.digits(field) == 0
    }
  } by {
    unfold pattern.digits(field)
  }

  prove pattern.has_usual_sizes()

  unfold pattern.is_valid()
}

proof fn repeat_is_counted(spans: [Span], j: Int) {
  require 0 <= j < spans.size, spans.count(span => span.field == spans[j].field) <= 1
  claim every i in 0..j { spans[i].field != spans[j].field }

  field = spans[j].field
  prove spans[j..].count(span => span.field == field) >= 1
  prove spans[..j].count(span => span.field == field) == 0
}

pub proof fn Pattern.has_usual_fields(self) {
  require @is_valid()
  claim @has_usual_sizes() and @has_no_gaps()

  unfold @is_valid()
}

// No two fields share a column, and each lies inside the timestamp.
pub proof fn Pattern.field_has_its_columns(self, field: Field, column: Int) {
  require @is_valid()
  claim (@field_at(column) == field) == @covers(field, column)
  claim if @covers(field, column) {
    0 <= column < @picture.size and @picture[column] == zero_of(field)
  }

  unfold @is_valid()
  unfold @field_at(column)
  unfold @start(field)
  unfold @digits(field)
}

pub proof fn Pattern.is_not_empty(self) {
  require @is_valid()
  claim @picture.size > 0

  @has_usual_fields()
  @field_has_its_columns(:year, @start(:year))
  @field_has_its_columns(:hour, @start(:hour))
}
