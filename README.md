# stamps
This is a Stet package for tools that import columns of timestamps. It reads fixed-width timestamps as integers, in a few nanoseconds for each row, and refuses each bad row without stopping. If nobody wrote the column's layout down, it can find that from samples. It also writes integers as timestamps, and converts one layout to another.

## Importing a column
Add the package to your program with `stet add PATH/TO/THIS/FOLDER local/stamps`. That proves its guards again, which takes a minute or two, and your program's first `stet prove` takes about half a minute more. Put this in src/main.stet, and run it with `stet run src/main.stet`.

```stet
import local/stamps

fn main() {
  cells: List<Str> = ["25/12/99 09:15", "03/04/05 23:30", "31/06/05 12:00", "29/02/24 18:45"]

  // 1. Find the layout, from rows that you trust. Two-digit years will run from 1970 to 2069.
  layout = stamps.infer(cells[..2], century_window: 1970).only()
  Console.print("the layout is {layout.pattern}")

  // 2. Read the whole column, as seconds since 1970-01-01T00:00:00Z.
  column = layout.read(cells)

  // 3. Take each row's answer, or deal with its refusal.
  for row in 0..column.size() {
    seconds = column.get(row) catch refusal {
      Console.print("{refusal}")
      continue
    }

    Console.print("row {row} is {seconds}")
  }
}
```

It prints this:

```text
the layout is DD/MM/YY hh:mm
row 0 is 946113300
row 1 is 1112571000
row 2 is refused: the month has no such day
row 3 is 1709232300
```

1. **Describe the layout, or find it.** If you know it, write `layout = stamps.Layout("DD/MM/YY hh:mm", century_window: 1970)`, with the symbols under [Patterns](#patterns). Add `offset_minutes: 60` if the times are an hour ahead of universal time and don't say so. Otherwise `infer` lists the usual layouts that read every sample, and `only()` fails unless one is clearly left. From `01/02/2024` alone it fails, since both day-first and month-first fit. The one that's left can still be wrong, so look at its pattern, and see [Finding a layout](#finding-a-layout).
2. **Read the column.** Pass many rows in each call, since that's what makes it fast.
3. **Deal with the refused rows.** `get(row)` fails if that row was refused, and `all()` fails if any was. `refusals` lists each refused row, counted from 0, with its reason. `all_lossy()` gives every row, with 0 for those that were refused.

For a longer example, which also converts, run `stet build demo/main.stet -o tmp/demo && tmp/demo` in this folder.

## What's proved, and what's only tested
These are proved for every layout, every row and any number of rows:
- **Reading.** Each row gets exactly the integer that its own text means, or is refused with the first reason that applies. No other row affects it. A real timestamp is only refused if it's a leap second, or hour 24 in a layout with no minutes, or if its nanoseconds don't fit in an Int.
- **Writing and converting.** Each line is exactly its timestamp and the ending, and reads back as the same instant, apart from the fields that the layout lacks. A row is only refused if it's no timestamp of the source's layout, or if its year is outside 0000 to 9999, or outside the century window for `YY`.
- **Words.** They give the same integer as digits do. A row with a wrong weekday is never read, converted or written.
- **24:00.** In a layout with minutes and no AM or PM, it's read and converted as 00:00 on the next day. No other time past hour 23 is accepted, and hour 24 is never written.
- **Options.** A layout uses the `offset_minutes` that `Layout` accepted. A two-digit year is read in your century window, though an offset or 24:00 can then take the instant just outside it. No year outside the window is written with two digits.
- **Columns.** `refusals` has each refused row once, in order, and `get` and `all` fail for just those.
- **Narrowing.** A layout that's tried fits exactly if it reads every sample, and is otherwise ruled out by its first bad row. `only()` gives a layout exactly when it alone fits, and no other that was tried reads nineteen in twenty of the call's samples.
- **No row stops a call.** `Layout`, `narrow` and the calls that read, write and convert always end and never panic. The same goes for `infer`, apart from the one check below, and `get` never panics for a row that the column has.

These are only tested:
- **Reading a pattern's text.** Random patterns test that a good one is accepted, and that each symbol is taken for what it says, where you wrote it.
- **What `infer` proposes.** Nothing proves that the true layout is tried, or that day-first and month-first are tried together. The rules under [What `infer` tries](#what-infer-tries) and [Samples that propose nothing](#samples-that-propose-nothing) are tested, as is which layouts get `offset_minutes`. `infer` checks on every call that each proposal is a valid pattern, and would panic if it weren't.
- **That `infer` names every near miss, in order.** This is proved for `narrow`.
- **The size of each unit,** since the code and the claims share one table.

The claims are in the terms of core/meaning.stet, so review that file, core/laws.stet, and the plain calendar at the top of core/calendar.stet. The proofs trust the compiler and the standard library, including its parallel loops, and don't cover running out of memory. So an optimized build is also compared with a separate plain version (tests/plain.stet) on random layouts and rows, and with the standard library on every date.

## Patterns
A pattern is a picture of the timestamp. Its fields may be in any order, with any punctuation or none.

| Symbol | Stands for |
|-|-|
| `YYYY` | A year from 0000 to 9999, in the Gregorian calendar |
| `YY` | A year among the hundred that begin with `century_window`, which has no default |
| `MM` `DD` `hh` `mm` `ss` | Month, day, hour (00 to 23), minute and second. `24:00` is read too, as the end of a day |
| `Mmm` `MMM` | The month, as the first three letters of its English name: `Jan` or `JAN` |
| `Www` `WWW` | The weekday, in the same way: `Mon` or `MON`. It needs a day in the pattern |
| `AM` `am` | `AM` or `PM`, or `am` or `pm`. It needs an hour, which then runs from 01 to 12. 12 AM is midnight, and 12 PM is noon |
| `f` to `fffffffff` | A fraction of a second |
| `+zz` `+zzzz` `+zz:zz` | An offset from universal time, with either sign, up to 23:59 |
| `Z` `UTC` `GMT` | That text. The time is universal, unless the pattern has an offset too |
| `T`, punctuation, anything beyond ASCII | That text. Any other letter or digit, or a backslash, needs a backslash before it |

The fields have to run without a gap from the year, or from the hour if there's no date. Absent ones are those of 1970-01-01 00:00:00. `offset_minutes` is the offset of timestamps that don't state one, and the one that `write` uses. There are no leap seconds or time zone rules.

### Words
Words are read in any mix of capitals, and written in their symbol's. Full names, other languages and days padded with a space aren't read. A weekday has to be that of the date as the row writes it, in your century window and before any offset. Otherwise the row is refused with `:wrong_weekday`, even when it's converted to a layout that has none. Words that are written belong to the date and time that are shown, after any change of offset.

### 24:00
`24:00` is the midnight that ends the row's date, so it gives the same integer as 00:00 on the next day, or 86,400 seconds more than `00:00` if there's no date. The date has to exist, and any weekday is that date's. Any seconds and fraction have to be all zeros, whatever your unit, and the layout needs minutes and no AM or PM. Anything else in hour 24 is refused with `:no_such_hour`. `infer` and `narrow` accept the same rows.

Hour 24 is never written. Converting gives 00:00 on the next day, even in the row's own layout, and a target with no time shows that next day too. As with any row, the target has to be able to show the year. So `9999-12-31 24:00` is read, but converting it at the same offset is refused with `:year_does_not_fit`, and so is converting `31/12/69 24:00` to two digits of year in a window of 1970.

### Offsets
A date with no time is midnight at its layout's offset, so converting it to another offset can change the day. `2024-01-02` at +01:00 becomes `2024-01-01` in a layout at +00:00. To keep the day, give both layouts the same `offset_minutes`.

A pattern with an unescaped `Z`, `UTC` or `GMT`, and no offset field, refuses any `offset_minutes` but 0, with `:pattern_is_universal`. Those letters state universal time even inside another zone's name, so write NZDT as `\N\Z\DT`, and GMT+2 as `\G\MT+\2`, and give the zone's offset. `infer` takes any `offset_minutes`, and reads samples with those words and no offset as universal time.

## Calls
| Call | What it does |
|-|-|
| `layout.read(cells, unit)` | Gives each cell's count of `:seconds` (the default), `:milliseconds`, `:microseconds` or `:nanoseconds` since 1970-01-01T00:00:00Z, rounded down |
| `layout.write(values, unit, ending)` | Gives each value's timestamp and then `ending`, a newline by default. Whatever is finer than the layout's last field is dropped |
| `layout.convert(cells, target, ending)` | Rewrites each timestamp in another layout. A row keeps its offset if the target's offset field has at least as many digits, and is otherwise moved to the target's `offset_minutes` |
| `read_records`, `convert_records` | The same for `Records { bytes, stride, start }`, a buffer of fixed-size records that's read where it lies |
| `stamps.infer(samples, century_window)` | Lists the layouts that read every sample in `fits`, and the others in `ruled_out`, each with the first row that it can't read. `only()` returns the one that fits, and fails if there are none or several, or if there's a near miss |
| `stamps.narrow(layouts, samples)` | The same, among layouts of your own |

The first four return a column, which has `get`, `all`, `refusals` and `all_lossy` as above. In a column of text, `all_lossy()` has spaces for each refused timestamp.

## Finding a layout
`infer` proposes layouts from the shape of each sample, and then reads all the samples with each of them. `narrow` does the second step alone, with layouts of your own.

### What `infer` tries
`infer` tries dates in the orders year-month-day, year-day-month, day-month-year and month-day-year, with two or four digits of year. A date may have a time after it, or one with colons before it. An offset may come last, or straight after the time. It also tries a time, a year, or a year and month alone. It proposes nothing for a sample with non-ASCII text, or with any word but T, Z, UTC, GMT and those that a layout reads, since "March" or "EST" would change the time. Nor does it for a sample with a minus sign before its first field.

For samples with words, it proposes `Mmm`, `Www` and `AM`, whatever their capitals. A month name is only ever the month, and a name may touch the digits beside it. A weekday may come first, and AM or PM straight after the time. There's one more order, that of `Wed Oct 10 20:19:24 +0000 2018`: month name, day, time, any offset or mark of universal time, and four digits of year. So that a date with no year doesn't pass for one that has it, a month name with only a year needs four digits, and in a sample with a month name, two digits between a space and a colon are always the hour. Nothing fits `25-Mar` or `Oct 15 13:15:36`.

### Samples that propose nothing
Some samples could be misread with no row refused, however many there are. So if any layout that a sample would propose, whether it fits or not, matches one of these rules, that sample proposes nothing at all:
- **An hour could be the year,** as in `Oct 15 13.15 -0700`, `Oct 15 10.05 PM` or `Oct 15 13_15_36`. The date has a month name and a two-digit year, and ends in two digits straight after a space or a tab. A time follows that has no minutes, or has the same text before its hour as before its minutes.
- **The end of an interval could be an offset,** as in `2024-03-25 14:00-14:30`. `hh:mm` is followed at once by an offset that has a colon, the sample's sign is a minus, and no `T` comes straight before the hour.
- **An offset could be a fraction,** as in the file name `2024-10-25T14-16-08-05-00`. A two-digit fraction follows a hyphen, and the offset has hours alone.
- **An offset could only name the local zone,** as in `2024-03-25T14:08:30Z[+02:00]` or `14:08:30 UTC (+02:00)`. The text between an offset and the field before it has a `Z`, or has a `UTC` or `GMT` with anything but spaces between that and the sign.
- **An offset could be the year,** as in `14:08:30,25-Mar-24-0500` or `14:08:30 +0100 25/03`. The time comes before the date, there's no offset, and a four-digit year comes straight after a plus or a minus. The exception is a date like that of `14:08:30 25-03-2024`, which ends in that year, has just a hyphen between each two fields, and has none straight before it.

Such a sample is still read by the layouts that other samples propose, and by those that you give `narrow`. A few honest samples, such as `25 Dec 99 10 AM`, lose their proposals too, so describe their layouts yourself.

These rules don't catch every misreading. `only()` still takes `Oct-15-13:15:36` to be in 2013, `25 Oct 1415` in 1415 and `Oct 15 10` in 2010. It takes the end of the interval `1400-1430` or `2024-03-25T14:00-14:30` for an offset, the offset of `13:15:36 15-Oct-0700` or `14:08-02-Mar-24-0500` for a year, and that of `2024-10-25T14-16-05-30` for seconds and a fraction.

### Near misses
The one layout that fits isn't always the true one. A bad sample rules the true layout out, and may leave another: the days of March 2024 as `01/03/24` to `31/03/24`, and a mistyped `30/02/24`, only fit `YY/MM/DD`. So a ruled-out layout is a *near miss* if it refuses at most one in twenty of the samples, counting repeats. If one layout fits and there's a near miss, `only()` fails with `:doubtful(fit, near_misses)`, which has the pattern that fits, and each near miss with its first bad row, in the order of `ruled_out`. The inference has them too, in `near_misses`, which is empty unless exactly one layout fits. If you trust the samples, take the layout from `fits`.

Only the samples of one call count. If you infer from the first thirty of those days, and give `narrow` the two layouts that fit and just the last two samples, `only()` returns `YY/MM/DD`. So when more samples arrive, pass the earlier ones again with them.

With fewer than twenty samples, or more bad rows than one in twenty, `only()` can still return a wrong layout: `20240315` and `20240300` give `YYDDMMhh`. And a layout that isn't tried may pass for one that is, as a day and a month do for `YY/MM`. So if you don't trust the samples, look at `ruled_out` too, or give `narrow` the layouts that you expect.

## Speed
A layout compiles to SIMD shuffles, which move digits to and from standard slots, and the calendar is worked out for 32 rows at a time. If two layouts show the same clock, converting only checks the digits and moves them, unless one of the 32 rows is at 24:00.

A call with 4,096 rows or more, or with over 256 records that fill 64 KiB, is shared among the cores. That gives the same answers sooner, and uses more processor time. `STET_CORES=1` turns it off.

These are nanoseconds for each of ten million rows, which come from main memory, with one in a hundred refused. Each pair is for batches of 1,000 and of 65,536, on four cores of a 2.0 GHz Xeon with AVX-512.

| Layout | `read` | `read_records`, of 100 bytes | `write` | `convert` to ISO 8601 |
|-|-:|-:|-:|-:|
| `YYYYMMDD` | 6.3, 3.4 | 9.2, 4.8 | 5.9, 2.7 | 7.3, 4.4 |
| `YYYY-MM-DD hh:mm:ss` | 6.4, 3.6 | 9.6, 5.9 | 5.9, 4.1 | 7.2, 4.8 |
| `YYYY-MM-DDThh:mm:ss.ffffff+zz:zz` | 8.2, 4.3 | 10.4, 6.4 | 8.7, 4.2 | 9.1, 4.8 |
| `DD-MMM-YY` | 10.5, 4.6 | 11.5, 5.9 | 8.6, 3.4 | 11.9, 5.7 |
| `MM/DD/YYYY hh:mm:ss AM` | 10.7, 5.0 | 12.9, 7.0 | 8.9, 5.3 | 11.7, 6.0 |
| `Www, DD Mmm YYYY hh:mm:ss GMT` | 11.8, 5.1 | 15.3, 7.5 | 9.2, 5.8 | 12.8, 6.1 |

Wide records mostly wait for memory. From the cache, one core reads a row without words in about 3 ns. `get(row)` takes about 1 ns or less, and a call costs 100 to 200 ns by itself, so pass whole columns. Besides its answers, a column holds a byte for each row, and its refusals.

To measure your own, run `stet build bench/import.stet -o tmp/import && tmp/import`, which needs 1.5 GB for its input. bench/main.stet times packed records, and the standard library's parser.
