# Reviews

## 2027-01-08, at d0f6aeb
One bug, in what `infer` proposes. I found none in reading, writing, converting or `narrow`. The century window below is 1970.

### Bug: a date with a month name and no year gets its year from the hour or the offset
Each of these samples, alone, has exactly one fit, and `only()` returns it with no warning.

| Sample | `only()` gives | Which reads it as |
|-|-|-|
| `Oct 15 13.15 -0700` | `Mmm DD YY.hh +zzzz` | 2013-10-15 22:00 UTC |
| `Oct 15 10.05 PM` | `Mmm DD YY.hh AM` | 2010-10-15 17:00 |
| `Oct 15 13_15_36` | `Mmm DD YY_hh_mm` | 2013-10-15 15:36 |
| `13:15:36 Oct 15-0700` | `hh:mm:ss Mmm DD-YYYY` | 15 October 700, at 13:15:36 |

More samples needn't help. Ten days of hourly readings, `Oct 13 00.00 +0100`, `Oct 13 01.00 +0100` and so on, give the first layout too. No row is refused, and the first three are 971391600, 1002927600 and 1034463600, a year apart and not an hour. `Oct 13 01-00 +0100` does the same. The last shape did it with 200 random times.

The right answer is that nothing fits. NOTES.md says "With a month name, `infer` takes no year from what could be more of a time or an offset", and README.md gives the aim, "that a date with no year doesn't pass for one that has it". Nothing does fit `Oct 15 13.15`, `Oct 15 13.15.36 -0700` or `13:15:36 Oct 15 -0700`.

### For the owner to decide
These follow the documents, or fall in a gap that they name, but could hurt a user. I saw each one, and the worst come first.
- **A layout that isn't tried passes for one that is,** and `only()` returns it.
  - `2024-10-25T14-16-08-05-00`, which is ISO 8601 with dashes for its colons, gives `YYYY-MM-DDThh-mm-ss-ff+zz`. That's five hours out, on every row of a long column.
  - `1415 25 Oct 2024` gives `YYYY DD Mmm hhmm`, and `25 Oct 1415` gives `DD Mmm YYYY`. Both are read in the year 1415.
  - `Oct-15-13:15:36` and `10-25-14:16:08`, which have no year, are read in 2013 and 2014. `- 01:30` loses its minus sign.
- **One bad row among fewer than twenty.** `20240315` and `20240300` give `YYDDMMhh`, so the good row is read as 2020-03-24 15:00.
- **A date with no time can change its day.** `2024-01-02` with an `offset_minutes` of 60 converts to `01/01/2024` in a plain `Layout("DD/MM/YYYY")`.
- **A Z in another zone's name.** `YYYY-MM-DD hh:mm \NZ\DT` is accepted with no `offset_minutes`, and reads `2024-01-02 13:00 NZDT` as 13:00 UTC.
- **Some rows at 24:00 are read but not converted,** which is NOTES.md's open question. `31/12/69 24:00` is refused in its own layout, and `9999-12-31 24:00:00`, a common "no end" value, is refused even for `hh:mm:ss`.
- **Some usual columns never narrow to one layout.** A thousand varied rows like `25DEC2023:10:20:30` also fit `DDMmmYYhh:mm:ss:ff` and `YYMmmDDhh:mm:ss:ff`. With 24:00 accepted, so does `25DEC2024:00:00:00`. `2024-03-25+01:00` also fits `YYYY-MM-DD+hh:mm`. `only()` calls these ambiguous, so no answer is wrong.

### What I tried
All of it ran in optimized builds, through callers that aren't committed.
- Five million rows against a separate model in Python, with no difference. They covered the five calls on random layouts, words, 24:00, impossible fields, the ends of the windows, offsets and units, and batches of 1 to 5,000. I ran them with AVX-512, without it, and on one core.
- Writing and reading back 120 million rows in one call, and eight tasks that share one layout. Short records, and a stride of 2^56.
- `infer` on columns made from known times: about 200 real-world formats, 40,000 generated layouts, and 3,840 formats with a month name and no year. Day-first and month-first were always proposed together, and 600,000 random odd samples didn't reach its panic.
- `infer` on 200,000 junk samples (2 s), and on samples of a megabyte (0.6 s).
- `stet add` from a new project (about three minutes), and README.md's example there. `stet add` still counts "1 unproved guard" and doesn't name it. Nothing that I tried panicked.
