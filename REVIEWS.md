# Reviews

## 2027-01-08, at d0f6aeb
One bug, in what `infer` proposes. I found none in reading, writing, converting or `narrow`. The century window below is 1970.

### Bug: a date with a month name and no year gets its year from the hour or the offset
Each of these samples, alone, has exactly one fit, and `only()` returns it with no warning.

| Sample | `only()` gives | Which reads it as |
|-|-|-|
| `Oct 15 13.15 -0700` | `Mmm DD YY.hh +zzzz` | 2013-10-15 22:00 UTC |
| `Oct 15 10.05 PM` | `Mmm DD YY.hh AM` | 2010-10-15 17:00 |
| `Oct 15 13_15_36` | `Mmm DD YY_hh_mm` | 2013-10-15 15:36 |
| `13:15:36 Oct 15-0700` | `hh:mm:ss Mmm DD-YYYY` | 15 October 700, at 13:15:36 |

More samples needn't help. Ten days of hourly readings, `Oct 13 00.00 +0100`, `Oct 13 01.00 +0100` and so on, give the first layout too. No row is refused, and the first three are 971391600, 1002927600 and 1034463600, a year apart and not an hour. `Oct 13 01-00 +0100` does the same. The last shape did it with 200 random times.

The right answer is that nothing fits. NOTES.md says "With a month name, `infer` takes no year from what could be more of a time or an offset", and README.md gives the aim, "that a date with no year doesn't pass for one that has it". Nothing does fit `Oct 15 13.15`, `Oct 15 13.15.36 -0700` or `13:15:36 Oct 15 -0700`.

### For the owner to decide
These follow the documents, or fall in a gap that they name, but could hurt a user. I saw each one, and the worst come first.
- **A layout that isn't tried passes for one that is,** and `only()` returns it.
  - `2024-10-25T14-16-08-05-00`, which is ISO 8601 with dashes for its colons, gives `YYYY-MM-DDThh-mm-ss-ff+zz`. That's five hours out, on every row of a long column.
  - `1415 25 Oct 2024` gives `YYYY DD Mmm hhmm`, and `25 Oct 1415` gives `DD Mmm YYYY`. Both are read in the year 1415.
  - `Oct-15-13:15:36` and `10-25-14:16:08`, which have no year, are read in 2013 and 2014. `- 01:30` loses its minus sign.
- **One bad row among fewer than twenty.** `20240315` and `20240300` give `YYDDMMhh`, so the good row is read as 2020-03-24 15:00.
- **A date with no time can change its day.** `2024-01-02` with an `offset_minutes` of 60 converts to `01/01/2024` in a plain `Layout("DD/MM/YYYY")`.
- **A Z in another zone's name.** `YYYY-MM-DD hh:mm \NZ\DT` is accepted with no `offset_minutes`, and reads `2024-01-02 13:00 NZDT` as 13:00 UTC.
- **Some rows at 24:00 are read but not converted,** which is NOTES.md's open question. `31/12/69 24:00` is refused in its own layout, and `9999-12-31 24:00:00`, a common "no end" value, is refused even for `hh:mm:ss`.
- **Some usual columns never narrow to one layout.** A thousand varied rows like `25DEC2023:10:20:30` also fit `DDMmmYYhh:mm:ss:ff` and `YYMmmDDhh:mm:ss:ff`. With 24:00 accepted, so does `25DEC2024:00:00:00`. `2024-03-25+01:00` also fits `YYYY-MM-DD+hh:mm`. `only()` calls these ambiguous, so no answer is wrong.

### What I tried
All of it ran in optimized builds, through callers that aren't committed.
- Five million rows against a separate model in Python, with no difference. They covered the five calls on random layouts, words, 24:00, impossible fields, the ends of the windows, offsets and units, and batches of 1 to 5,000. I ran them with AVX-512, without it, and on one core.
- Writing and reading back 120 million rows in one call, and eight tasks that share one layout. Short records, and a stride of 2^56.
- `infer` on columns made from known times: about 200 real-world formats, 40,000 generated layouts, and 3,840 formats with a month name and no year. Day-first and month-first were always proposed together, and 600,000 random odd samples didn't reach its panic.
- `infer` on 200,000 junk samples (2 s), and on samples of a megabyte (0.6 s).
- `stet add` from a new project (about three minutes), and README.md's example there. `stet add` still counts "1 unproved guard" and doesn't name it. Nothing that I tried panicked.

## 2027-01-08, second review, at fcef842
The code is the same as in the review above, so its bug is still open. I found one more, of the same kind, and none in patterns, reading, writing, converting or `narrow`. The century window below is 1970.

### Bug: a timestamp that has its year gets another one from its offset
Give `infer` the sample `14:08:30,25-Mar-24-0500`, alone or with 999 random times of that shape.

It has exactly one fit, `hh:mm:ss,ff-Mmm-DD-YYYY`, and `only()` returns it with no warning. The day becomes a fraction, the year a day and the offset a year, so the sample is read as -46381542690, which is 24 March 500. No row is refused, and `ruled_out` is empty. `14:08:30_25-Mar-24-0500` and `14:08:30,25 Mar 24-0500` do the same.

The right answer is that `hh:mm:ss,DD-Mmm-YY+zzzz` fits and reads it as 1711393710, or that nothing fits, as with `14:08:30,25-Mar-24+0100`. NOTES.md says "With a month name, `infer` takes no year from what could be more of a time or an offset".

### More inputs for the first review's bug
Nothing should fit these either, by the same rule.
- `Oct 13 00 00 00` gives `Mmm DD YY hh mm`, and `Oct⇥13⇥00:00:00`, where ⇥ is a tab, gives `Mmm⇥DD⇥YY:hh:mm`. Ten days of hourly readings of either shape come out a year apart, with no row refused.

### For the owner to decide
These follow the documents, or fall in a gap that they name, and aren't in the list above. I saw each one, and the worst come first.
- **The end of an interval passes for an offset.** For a month of half-hourly readings labeled as `2024-03-25 14:00-14:30`, `only()` gives `YYYY-MM-DD hh:mm+zz:zz`. That row is read as 04:30 on the 26th, and the rows come out an hour apart.
- **Narrowing in batches loses the near-miss check.** `infer` calls the days `01/03/24` to `31/03/24`, with a mistyped `30/02/24`, doubtful. But infer from the first thirty, and give its `fits` and the last two to `narrow`, and `only()` returns `YY/MM/DD`. The comment on `narrow` suggests this use.
- **An offset overrides a Z.** `2024-03-25T14:08:30Z[+02:00]` is RFC 9557's form for 14:08:30 UTC. `only()` gives a layout that reads it as 12:08:30 UTC, and does the same for `2024-03-25 14:08:30 UTC (+02:00)`.
- **Dates in digits have no rule against a year from an offset.** `14:08:30 +0100 25/03` gives `hh:mm:ss +YYYY DD/MM`, and the year 100, for a thousand varied rows too.
- **A date passes for a time.** A thousand varied dates like `2024-0325` give `hhmm+zzzz`.
- **Some usual columns get no answer.** A thousand file stamps like `20240325-1408` still fit `YYYYMMDD+zzzz` too. Nothing fits git's `Mon Mar 25 14:08:30 2024 -0700`, though README.md's "An offset may come last" could be taken to cover it.

### What I tried
All of it ran through callers that aren't committed.
- 400,000 patterns, with fields that touch, escapes, stray letters, control characters and non-ASCII text, against a separate parser in Python that follows README.md. The two agreed on which are accepted (139,000), on what each writes, and on which state universal time.
- `infer` on 84,000 generated layouts, with 60 random or evenly spaced rows each, and on some 60 shapes chosen by hand. `only()` gave a wrong layout for 808. Apart from the bug's shape, those that I read through were odd layouts that `infer` doesn't try, mostly with digits that partly touch.
- Other builds. tests/built.stet passes as Wasm, with `--min` and with `--dev`, and tests/built_words.stet as Wasm and as JavaScript. As JavaScript, I stopped tests/built.stet after seven minutes, and ran 1,200 of its random trials instead, which pass. This toolchain can't build for ARM, so that's untried. `stet release` passes, with no guard left.
- Round trips with a layout that's a constant, at build time, inside the caller's own parallel loop, in a canceled task, and under limits on processor time and memory. Each was right or was stopped, and none gave part of a column.
- A column of 4.8 GB with non-ASCII text and words, and a pattern and an ending of 3 MB each.
- Times, with one argument changed: every row refused, every row at 24:00, nanoseconds, and non-ASCII text. None took over 20 ns a row. `infer` took 7 to 16 s on 200,000 dates that each end in different random punctuation.
