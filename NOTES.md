# Notes

## Rules that must always hold
Comments in stamps.stet, inference.stet and core/laws.stet cite these by number.

1. A valid timestamp gives exactly the integer that a plain parser gives, with its offset applied. That's the same integer with words as in digits on a 24-hour clock.
2. No row, however bad, stops my import. An impossible date is refused, with its row number, and the rows around it are read as if it weren't there.
3. A two-digit year is always in my century window. A year outside it is never written with two digits.
4. What's written or converted, with words or without, reads back as the same instant, apart from the fields that the layout doesn't have.
5. Day-first and month-first are proposed together, or not at all. If they're tried and both fit all my samples, I'm told of both.
6. A layout that's said to fit reads every sample, and one that's ruled out comes with a row that it can't read.
7. `only()` gives me a layout exactly when it alone reads every sample, and no other layout that was tried reads nineteen in twenty of them.
8. If `Layout` accepts my `offset_minutes`, that's the offset that it writes with, and that it applies to rows with no offset field.
9. A row whose weekday isn't that of its own date is always refused, and no such row is ever written.
10. A row at 24:00 gives the same integer as 00:00 on the next day, and hour 24 is never written. Any other time in hour 24 is no such hour, and so is 24 in a layout that has AM/PM or no minutes.

## Other rules
Neither SPEC.md nor README.md gives these.

### Layouts
- If a pattern lacks several fields, a weekday's day is reported first, then AM/PM's hour, and then any other. A missing century window is reported before a refused `offset_minutes`.
- A layout with `+zz` refuses an `offset_minutes` that isn't whole hours.

### Rows
- If a row has several faults, the reason given is the first of: width, character, month, day, weekday, hour, minute, second, offset, range.
- A non-letter in a name, or a mark that's neither AM nor PM, is a wrong character. Three letters that name no month are no such month, and any three but the date's own weekday are a wrong weekday.
- Cells aren't trimmed. A cell of another width is refused, so `Z` and `+02:00` can't share a column.
- A record that's too short for its timestamp is refused as the wrong width. Nothing outside the timestamp is checked.
- In nanoseconds, an instant outside 1677-09-21 to 2262-04-11 is refused, since it doesn't fit in an Int.
- Even a layout that has no date refuses to write or convert a year outside 0000 to 9999.
- A row that states no offset, in a layout that was given none, is in universal time.
- The offset `-00:00` is read as zero. A conversion that keeps a row's offset keeps that sign.

### Inference
- `infer` gives its `offset_minutes` only to layouts that have no offset field, and no `Z`, `UTC` or `GMT`. The others write at +00:00.
- `infer` reports every proposal that fits, and prefers none, even where no sample could decide. `2024-03` is also `hhmm+zz`, and `2024-03-15-14` is also `YYYY-MM-DD+zz`. With 24:00, `2400` is also `hhmm`, and `251220240000` is also `YYMMDDhhmmss` and `DDMMYYhhmmss`.
- `infer` leaves out readings that nobody means, such as a date in `10:20:30`, or one whose digits partly touch.
- For `infer`, hours, minutes and seconds have one separator, so `14:15.50` isn't a time. A date may have two, as in `24/12-99`, but then a space or a `T` has to divide it from its time.
- `infer` takes a minus after a space for a sign, so it never proposes a date's field there, as in `25/12 -0500`.
- For `infer`, a run of letters is one word, so `MonDec` and `DecT` propose nothing, just as `Sept` does.
- In `infer`'s rule for intervals, the last letter of `GMT` counts as a `T`, and that of `OCT` or `SAT` doesn't.
- With a month name, `infer` takes no year from the time or the offset in samples shaped like `Oct 15 13.15.36`, `13:15:20 Oct 15` or `Oct 15 13:15:36-0700`.
