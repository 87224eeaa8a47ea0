part of pattern

pub spec fn is_size_of(field: Field, size: Int) -> Bool {
  match field {
    :year => size == 2 or size == 4
    :month => size == 2 or size == 3
    :fraction => size >= 1
    :offset_sign => size == 1
    :weekday => size == 3
    else => size == 2
  }
}

// Says whether the picture may have this byte in a field's columns.
pub spec fn is_zero_of(field: Field, size: Int, byte: u8) -> Bool {
  if is_in_letters(field, size) { return byte == 'A' or byte == 'a' }
  byte == if field is :offset_sign { '+' } else { '0' }
}

spec fn Pattern.spans_are_in_order(self) -> Bool {
  (every span in @spans {
    is_size_of(span.field, span.size)
      and span.start + span.size <= @picture.size
      and every column in span.start..span.start + span.size {
        is_zero_of(span.field, span.size, @picture[column])
      }
  })
    and every j in 0..@spans.size {
      every i in 0..j { @spans[i].start + @spans[i].size <= @spans[j].start }
    }
}

spec fn Pattern.lists(self, field: Field) -> Bool { @spans.any(span => span.field == field) }

spec fn Pattern.is_laid_out(self) -> Bool {
  @spans_are_in_order()
    and @lists(:offset_sign) == @lists(:offset_hour)
    and (@lists(:offset_sign) or not @lists(:offset_minute))
}

spec fn Pattern.has_no_repeats(self) -> Bool {
  every j in 0..@spans.size {
    every i in 0..j { @spans[i].field != @spans[j].field }
  }
}

proof fn checked_pattern_is_valid(pattern: Pattern) {
  require pattern.is_laid_out(), pattern.has_no_gaps(), is_utf8(pattern.picture)
  require every field: Field { pattern.spans.count(span => span.field == field) <= 1 }
  claim pattern.is_valid()

  prove every j in 0..pattern.spans.size {
    every i in 0..j { pattern.spans[i].field != pattern.spans[j].field }
  }
}

pub proof fn Pattern.has_usual_fields(self) {
  require @is_valid()
  claim @has_usual_sizes() and @has_no_gaps()
}

// No two fields share a column, and each lies inside the timestamp.
pub proof fn Pattern.field_has_its_columns(self, field: Field, column: Int) {
  require @is_valid()
  claim (@field_at(column) == field) == @covers(field, column)
  claim if @covers(field, column) {
    0 <= column < @picture.size and is_zero_of(field, @size(field), @picture[column])
  }
}

spec fn adds_ascii(before: [u8], after: [u8]) -> Bool {
  before.size <= after.size
    and (every at in 0..before.size { after[at] == before[at] })
    and every at in before.size..after.size { after[at] < 0x80 }
}

// Says that a symbol was copied to the picture, with or without its backslash, or else that both it
// and its picture are ASCII.
spec fn is_pictured(before: [u8], after: [u8], symbol: [u8]) -> Bool {
  after == before + symbol
    or (symbol.size == 2 and symbol[0] == '\\' and after == before + symbol[1..])
    or (adds_ascii(before, after) and every byte in symbol { byte < 0x80 })
}

proof fn symbol_keeps_utf8(before: [u8], after: [u8], rest: [u8], size: Int) {
  require 1 <= size <= rest.size, is_utf8(before + rest), is_pictured(before, after, rest[..size])
  claim is_utf8(after + rest[size..])

  if after == before + rest[..size] { return }
  if size == 2 and rest[0] == '\\' and after == before + rest[1..2] {
    ascii_can_be_replaced(before, rest, 1, [])
  } else {
    ascii_can_be_replaced(before, rest, size, after[before.size..])
  }
}

proof fn ascii_can_be_replaced(before: [u8], rest: [u8], size: Int, other: [u8]) {
  require 1 <= size <= rest.size, is_utf8(before + rest)
  require (every at in 0..size { rest[at] < 0x80 }), every byte in other { byte < 0x80 }
  claim is_utf8(before + other + rest[size..])

  all = before + rest
  utf8_chars_around(all, before.size, _ => false)
  utf8_chars_around(all, before.size + size - 1, _ => false)
}

// Text that differs from the picture only in its ASCII is UTF-8 too.
pub proof fn Pattern.keeps_text_whole(self, text: [u8]) {
  require @is_valid(), text.size == @picture.size
  require every at in 0..text.size {
    text[at] == @picture[at] or (text[at] < 0x80 and @picture[at] < 0x80)
  }

  claim is_utf8(text)

  mixture_is_utf8(@picture, text, text.size)
}

proof fn mixture_is_utf8(picture: [u8], text: [u8], end: Int) {
  require is_utf8(picture), text.size == picture.size, 0 <= end <= text.size
  require every at in 0..text.size {
    text[at] == picture[at] or (text[at] < 0x80 and picture[at] < 0x80)
  }

  decreases end
  claim is_utf8(text[..end] + picture[end..])

  if end > 0 { mixture_is_utf8(picture, text, end - 1) }
}
