# Notes

## Open questions about the spec
None.

## Rules that must always hold
1. Children are never told anything that isn't true on their feed, on that date.
2. A link never runs over its gap, at the pace of the voice that reads it, or by any length that's
   heeded for it: the library's, or else the earlier list's.
3. Every gap gets exactly one recording, or is listed as unfilled.
4. No gap is left unfilled if there's something true to say that fits.
5. Nobody records a line that's never played, or records the same words twice.
6. A recording's name never comes to mean other words, and scripts are never overwritten.
7. A line has at most one phrase of each part, in order, whether it's new or reused.
8. Every recording that's played is either made or scripted, never both.
9. The library that's written loses no made recording.
10. With `--keep`, a gap whose recording still suits it never changes. Where a pin holds, no other
    words suit.
11. A pinned gap says just its phrase, or else the summary says why not.
12. The producer is told that a column is missing only if the header lacks it.

## Other rules
- Bedtime is a time on the viewer's clock, so each feed has its own last programme before it.
- If a programme runs past bedtime, neither it nor the one before is "the last one before bedtime".
- "The last one before bedtime" can be at any hour. If a feed is off air from 09:20 until bedtime,
  it's said at 09:10. Adding `from 17:00` to the phrase prevents that.
- "Tomorrow" is the next calendar date on that feed, even just after midnight.
- playout.csv is for a playout system, and has no byte-order mark. recorded.csv has one.
- A made recording, or one in the earlier list, suits its gap however its words divide into phrases.
  Reuse of one that isn't made goes phrase by phrase, which can cost a recording.
- A gap prefers a made recording that suits it and has had its rest. One that fills half the gap, by
  its measured length, comes first, or else the longest. Of equals, it takes the one whose phrases
  its feed has gone longest without.
- A take that's too long for one gap is still made. It's played where it fits, and never scripted.
- A line is worth recording even if a part of it has run long. If the take of "Last one: Pip."
  overruns, "Hello! Last one: Pip." is scripted where its estimate fits.
- If voices.csv respells a voice that has recordings, their spelling is kept, and nothing is
  recorded again. If they have several, the earlier list's wins, or else the library's last.
  Recordings under the others stay in the library, but aren't played.
- Measured seconds have at most two decimals, as a gap's do. An empty library still has its header.
- A library row with blank seconds isn't checked, and nor is an earlier row for a gap that has gone,
  beyond its feed, date and time.
- An earlier `length` can be 0, and has to be seconds or blank even where it isn't heeded, as in an
  `UNFILLED` row. A row with nothing but a length, such as a total, is skipped.
- A script's "About 1.50 s" is always the estimate, even if the earlier list has a longer length.
- The library that's written has just the four columns. Its scripted rows are in the scripts' order.
- A word is a run of letters. "Twenty-five" is two, and each digit or sign such as & is one. Length
  is rounded up to a hundredth of a second, and pauses are taken to be part of a voice's pace.
- A line may be much shorter than its gap. Nothing pads it, and a recording that's true is reused
  even where a longer line could be written.
- Pinned and kept gaps are settled first, and then the longest. So a gap reuses a line that was
  written for a shorter one only if that line is made, pinned or kept.
- A pin matches a phrase's words exactly, capitals included, apart from extra spaces. If several
  phrases have those words, it's enough that one is true.
- A pin that's both untrue and too long is reported as untrue. A row for both feeds still pins the
  one where it's true.
- Warnings about gaps.csv's columns come before those about phrases, by line and then from left to
  right. A phrase's words get one even in a row that has no gap.
- A gap that loses its pin is planned like any other, so it can keep its earlier recording, or say
  the pinned phrase as part of a line that fits. It gets its `Not pinned:` line either way.
- If no other line is possible, a recording is repeated before its rest is over. A longer gap
  doesn't give up a line because a shorter one nearby will need it.
- A new line prefers the phrases that its feed has gone longest without. It leaves out an optional
  one that's heard within half an hour, unless the line would then be an early repeat.
- A line never has two phrases with the same words.
- If no `main` phrase is true and fits, a greeting or another part can fill a gap alone.
- Times are said exactly and on a twelve-hour clock, so "six o'clock" may be reused at 18:00.
- Titles match exactly, capitals included. Voices' names match whatever their case, or the marks
  between their words: "Mary-Jo" is "mary jo", but not "MaryJo".
- A feed that has already been on air since midnight has no `opening` that day. One that went off
  air at midnight exactly does have one.
- If a feed spills past midnight after the last day that's listed, `closing` and `last before`
  don't hold there, since the rest of that day is unknown.
- An input file can't be a link to a file outside the week's folder. A recorded.csv that links to
  a missing file counts as no library.
- Overlapping programmes, two gaps at one time on a feed, and a gap where no programme starts or
  ends are mistakes. The first mistake stops the run, and nothing is written.
- A file's separator is a comma, a semicolon, a tab or a bar: whichever finds the most of its
  columns in the header.
- A quoted cell can have line breaks. So if its closing quote is missing, that's reported at the
  next quote in the file, which may be lines later, or at its own line if there's none.
- Every gap that's listed is planned, even if they span more than seven days.
- A cell of the playout list or the library that a spreadsheet would run as a formula gets a '
  before it, which is taken off when the file is read again.
