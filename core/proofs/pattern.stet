part of pattern

pub spec fn is_size_of(field: Field, size: Int) -> Bool {
  match field {
    :year => size == 2 or size == 4
    :fraction => size >= 1
    :offset_sign => size == 1
    else => size == 2
  }
}

// The byte that the picture has in a field's columns.
pub spec fn zero_of(field: Field) -> u8 {
  if field is :offset_sign { '+' } else { '0' }
}

spec fn Pattern.spans_are_in_order(self) -> Bool {
  (every span in @spans {
    is_size_of(span.field, span.size)
      and span.start + span.size <= @picture.size
      and every column in span.start..span.start + span.size {
        @picture[column] == zero_of(span.field)
      }
  })
    and every j in 0..@spans.size {
      every i in 0..j { @spans[i].start + @spans[i].size <= @spans[j].start }
    }
}

spec fn Pattern.lists(self, field: Field) -> Bool { @spans.any(span => span.field == field) }

spec fn Pattern.is_laid_out(self) -> Bool {
  @spans_are_in_order()
    and @lists(:offset_sign) == @lists(:offset_hour)
    and (@lists(:offset_sign) or not @lists(:offset_minute))
}

spec fn Pattern.has_no_repeats(self) -> Bool {
  every j in 0..@spans.size {
    every i in 0..j { @spans[i].field != @spans[j].field }
  }
}

proof fn checked_pattern_is_valid(pattern: Pattern) {
  require pattern.is_laid_out(), pattern.has_no_gaps(), is_utf8(pattern.picture)
  require every field: Field { pattern.spans.count(span => span.field == field) <= 1 }
  claim pattern.is_valid()

  prove every j in 0..pattern.spans.size {
    every i in 0..j { pattern.spans[i].field != pattern.spans[j].field }
  } by {
    repeat_is_counted(pattern.spans, j)
  }

  prove every field: Field {
    if pattern.lists(field) {
      is_size_of(field, pattern.digits(field))
    } else {
      pattern.digits(field) == 0
    }
  } by {
    unfold pattern.digits(field)
  }

  prove pattern.has_usual_sizes()

  unfold pattern.is_valid()
}

proof fn repeat_is_counted(spans: [Span], j: Int) {
  require 0 <= j < spans.size, spans.count(span => span.field == spans[j].field) <= 1
  claim every i in 0..j { spans[i].field != spans[j].field }

  field = spans[j].field
  prove spans[j..].count(span => span.field == field) >= 1
  prove spans[..j].count(span => span.field == field) == 0
}

pub proof fn Pattern.has_usual_fields(self) {
  require @is_valid()
  claim @has_usual_sizes() and @has_no_gaps()

  unfold @is_valid()
}

// No two fields share a column, and each lies inside the timestamp.
pub proof fn Pattern.field_has_its_columns(self, field: Field, column: Int) {
  require @is_valid()
  claim (@field_at(column) == field) == @covers(field, column)
  claim if @covers(field, column) {
    0 <= column < @picture.size and @picture[column] == zero_of(field)
  }

  unfold @is_valid()
  unfold @field_at(column)
  unfold @start(field)
  unfold @digits(field)
}

pub proof fn Pattern.is_not_empty(self) {
  require @is_valid()
  claim @picture.size > 0

  @has_usual_fields()
  @field_has_its_columns(:year, @start(:year))
  @field_has_its_columns(:hour, @start(:hour))
}

spec fn adds_ascii(before: [u8], after: [u8]) -> Bool {
  before.size <= after.size
    and (every at in 0..before.size { after[at] == before[at] })
    and every at in before.size..after.size { after[at] < 0x80 }
}

// Says that a symbol was copied to the picture, with or without its backslash, or else that both it
// and its picture are ASCII.
spec fn is_pictured(before: [u8], after: [u8], symbol: [u8]) -> Bool {
  after == before + symbol
    or (symbol.size == 2 and symbol[0] == '\\' and after == before + symbol[1..])
    or (adds_ascii(before, after) and every byte in symbol { byte < 0x80 })
}

proof fn symbol_keeps_utf8(before: [u8], after: [u8], rest: [u8], size: Int) {
  require 1 <= size <= rest.size, is_utf8(before + rest), is_pictured(before, after, rest[..size])
  claim is_utf8(after + rest[size..])

  if after == before + rest[..size] {
    prove after + rest[size..] == before + rest
  } else if size == 2 and rest[0] == '\\' and after == before + rest[1..2] {
    ascii_can_be_replaced(before, rest, 1, [])
    prove after + rest[size..] == before + rest[1..]
  } else {
    ascii_can_be_replaced(before, rest, size, after[before.size..])
    prove after == before + after[before.size..]
  }
}

proof fn ascii_can_be_replaced(before: [u8], rest: [u8], size: Int, other: [u8]) {
  require 1 <= size <= rest.size, is_utf8(before + rest)
  require (every at in 0..size { rest[at] < 0x80 }), every byte in other { byte < 0x80 }
  claim is_utf8(before + other + rest[size..])

  all = before + rest
  utf8_chars_around(all, before.size, _ => false)
  utf8_chars_around(all, before.size + size - 1, _ => false)
  prove all[..before.size] == before and all[before.size + size..] == rest[size..]
  utf8_ascii(other)
  utf8_join(before, other)
  utf8_join(before + other, rest[size..])
}

// Text that differs from the picture only in its ASCII is UTF-8 too.
pub proof fn Pattern.keeps_text_whole(self, text: [u8]) {
  require @is_valid(), text.size == @picture.size
  require every at in 0..text.size {
    text[at] == @picture[at] or (text[at] < 0x80 and @picture[at] < 0x80)
  }

  claim is_utf8(text)

  unfold @is_valid()
  mixture_is_utf8(@picture, text, text.size)
}

proof fn mixture_is_utf8(picture: [u8], text: [u8], end: Int) {
  require is_utf8(picture), text.size == picture.size, 0 <= end <= text.size
  require every at in 0..text.size {
    text[at] == picture[at] or (text[at] < 0x80 and picture[at] < 0x80)
  }

  decreases end
  claim is_utf8(text[..end] + picture[end..])

  if end > 0 {
    mixture_is_utf8(picture, text, end - 1)
    if text[end - 1] == picture[end - 1] {
      prove text[..end] + picture[end..] == text[..end - 1] + picture[end - 1..]
    } else {
      ascii_can_be_replaced(text[..end - 1], picture[end - 1..], 1, [text[end - 1]])
      prove text[..end] + picture[end..]
        == text[..end - 1] + [text[end - 1]] + picture[end - 1..][1..]
    }
  }
}
