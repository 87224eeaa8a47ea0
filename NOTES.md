# Notes

## Open questions about the spec
- Which integer is a timestamp? Here it counts seconds, milliseconds, microseconds or nanoseconds from 1970-01-01T00:00:00Z, as the caller chooses.
- Is a leap second valid? Here `23:59:60` is refused, since it has no integer of its own. So is `24:00:00`.
- Who states an offset? Here a row may, and otherwise the caller may. With neither, the time is universal.
- Should every row that rules a layout out be listed? Here it's the first one. Reading the samples with that layout gives the rest.

## Rules that must always hold
1. A valid timestamp gives exactly the integer that a plain parser gives, with its offset applied.
2. An impossible date is refused, with its row number, and the rows around it are read as if it weren't there.
3. A two-digit year is always in my century window. A year outside it is never written with two digits.
4. What's written or converted reads back as the same instant, apart from the fields that the layout doesn't have.
5. If day-first and month-first both fit all my samples, I'm told of both.
6. A layout that's said to fit reads every sample, and one that's ruled out comes with a row that it can't read.
