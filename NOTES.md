# Notes

## Open questions about the spec
None.

## Rules that must always hold
1. Children are never told anything that isn't true on their feed, on that date.
2. A link never runs over its gap, at the pace of the voice that reads it, or by any length that's
   heeded for it: the library's, or else the earlier list's.
3. Every gap gets exactly one recording, or is listed as unfilled. It's unfilled only if there's
   nothing true to say that fits.
4. A line has at most one phrase of each part, in order, whether it's new or reused.
5. Every recording that's played is either made or scripted, never both. Nobody records a line
   that's never played, or records the same words twice.
6. A recording's name never comes to mean other words, and scripts are never overwritten.
7. The library that's written loses no made recording.
8. A pinned gap says just its phrase, or else the summary says why not.
9. With `--keep`, a gap whose recording still suits it never changes. Where a pin holds, no other
   words suit.
10. The producer is told that a column is missing only if the header lacks it.

## Other rules
These are the ones that neither SPEC.md nor README.md gives.

### What's true
- Bedtime is a time on the viewer's clock, so each feed has its own last programme before it, or
  none if a programme runs past it. That can be at any hour: if a feed is off air from 09:20 until
  bedtime, it's said at 09:10, unless the phrase also has a condition such as `from 17:00`.
- "Tomorrow" is the next calendar date on that feed, even just after midnight.
- A feed that has been on air since midnight has no `opening` that day. One that went off air at
  midnight exactly does have one.
- If a feed spills past midnight after the last day that's listed, `closing` and `last before`
  don't hold there, since the rest of that day is unknown.
- Times are said exactly and on a twelve-hour clock, so "six o'clock" may be reused at 18:00.

### Lines and their lengths
- A word is a run of letters. "Twenty-five" is two, and each digit or sign such as & is one. An
  estimate is rounded up to a hundredth of a second, and pauses are taken to be part of a pace.
- A line never has two phrases with the same words. If no `main` phrase is true and fits, another
  part can fill a gap alone. Nothing pads a line that's much shorter than its gap.
- A take that's too long for one gap is still played where it fits, and its words can be part of a
  new line. If "Last one: Pip." overruns, "Hello! Last one: Pip." is scripted where its estimate
  fits, even in a gap whose pin was dropped for that overrun.

### Reuse and rest
- After the pinned and kept gaps, the longest are planned first. A gap takes the first of these that
  suits it:
  1. a made recording that has had its rest, going by its measured length for half the gap;
  2. a rested line that another gap already has, even if a longer one could be written;
  3. a new line, which leaves out an optional phrase that's heard within half an hour, unless the
     line would then be an early repeat;
  4. a recording whose rest isn't over, and the one that's heard furthest away.

  Of equals, it takes the one whose phrases its feed has gone longest without.
- A made recording, or a gap's own in the earlier list, suits however its words divide into phrases.
  Other reuse goes phrase by phrase, which can cost a recording.

### Pins
- A pin matches a phrase's words exactly, capitals included, apart from extra spaces. If several
  phrases have those words, it's enough that one is true.
- A row for both feeds is judged on each by itself. A pin that's both untrue and too long is
  reported as untrue.
- Warnings about gaps.csv's columns come before those about phrases, by line and then from left to
  right. A phrase's words get one even in a row that has no gap.

### Voices
- Voices' names match whatever their case, or the marks between their words: "Mary-Jo" is "mary jo",
  but not "MaryJo". If voices.csv respells a voice that has recordings, their spelling is kept, and
  nothing is recorded again. If they have several, the earlier list's wins, or else the library's
  last. Recordings under the others stay in the library, but aren't played.

### Reading files
- The first mistake stops the run, and nothing is written. Overlapping programmes, two gaps at one
  time on a feed, and a gap where no programme starts or ends are mistakes.
- Every gap that's listed is planned, even if they span more than seven days.
- A file's separator is a comma, a semicolon, a tab or a bar: whichever finds the most of its
  columns in the header. Even an empty library needs its header.
- A missing closing quote with no other quote after it is reported at its own line.
- Seconds have at most two decimals, in every file.
- A library row with blank seconds isn't checked, and nor is an earlier row for a gap that has gone,
  beyond its feed, date and time. An earlier row with nothing but a length, such as a total, is
  skipped. In a row for one of this week's gaps, a `length` has to be seconds or blank even if it
  isn't heeded, and can be 0.
- An input file can't be a link to a file outside the week's folder. A recorded.csv that links to
  a missing file counts as no library.

### Writing files
- playout.csv is for a playout system, and has no byte-order mark.
- The library's scripted rows are in the scripts' order.
- A script's "About 1.50 s" is always the estimate.
- A cell of the playout list or the library that a spreadsheet would run as a formula gets a '
  before it, which is taken off when the file is read again.
