# Notes

## Open questions about the spec
- **Is bedtime an hour later on the later feed?** We say no. Bedtime is a time on the viewer's
  clock, so the two feeds have different last programmes before it.
- **Is a programme that runs past bedtime "the last one before bedtime"?** We say no, and nor is
  the one before it. That evening the phrase isn't used, since either could mislead.
- **What is "tomorrow" just after midnight?** We say the next calendar date on that feed.
- **When does tomorrow start on a feed that's on air past midnight?** We say at midnight. So the
  later feed's sign-off at 00:30 is `back later` and not `closing`, and a programme at 00:10 is
  "back tomorrow" at 23:30. That day has no `opening`, so `{first tomorrow}` and `{opening time}`
  aren't said the day before. A broadcast day, which starts at say 04:00, would change all of these.
- **Who chooses a gap's voice?** We say the producer, since announcers work to a rota.
- **Which wins, reuse or variety?** Variety for a few hours on one feed, and reuse otherwise.
- **Must every possible reuse be found?** We say no. Recordings are matched phrase by phrase, so
  "Hello! Here's Pip." as one phrase isn't found where it takes two, or the other way round. That
  can cost a recording, but nothing untrue is said.
- **How early can "the last one before bedtime" be?** We set no limit. If a feed is off air from
  09:20 until bedtime, it's said at 09:10. Adding `from 17:00` to the phrase prevents that.
- **Is a feed ever on air when the clocks change?** We assume not, and take times as they're
  written. An hour's programme from 00:30 that spring night seems to end at 01:30, with an hour off
  air before the next at 02:30, so `back later` would be said.
- **Is playout.csv read by a playout system or in Excel?** We assume a system, and write no
  byte-order mark. Without one Excel may garble "Zoë", in a recording's name too. With one, a system
  may not recognize the first column.

## Rules that must always hold
1. Children are never told anything that isn't true on their feed, on that date.
2. A link never runs over its gap, at the pace of the voice that reads it.
3. Every gap gets exactly one recording, or is listed as unfilled.
4. No gap is left unfilled if there's something true to say that fits.
5. Nobody records a line that's never played, or records the same words twice.
6. A recording's name never comes to mean other words, and scripts are never overwritten.
7. A line has at most one phrase of each part, in order, whether it's new or reused.

## Other rules
- A word is a run of letters. "Twenty-five" is two, and each digit or sign such as & is one. Length
  is rounded up to a hundredth of a second, and pauses are taken to be part of a voice's pace.
- A line may be much shorter than its gap. Nothing pads it, and a recording that's true is reused
  even where a longer line could be written.
- The longest gaps are planned first, so a gap never reuses a line written for a shorter one.
- If no other line is possible, a recording is repeated before its rest is over. A longer gap
  doesn't give up a line because a shorter one nearby will need it.
- A new line prefers the phrases that its feed has gone longest without. It leaves out an optional
  one that's heard within half an hour, unless the line would then be an early repeat.
- A line never has two phrases with the same words.
- If no `main` phrase is true and fits, a greeting or another part can fill a gap alone.
- Times are said exactly and on a twelve-hour clock, so "six o'clock" may be reused at 18:00.
- Titles match exactly, capitals included. Voices' names match whatever their case, or the marks
  between their words: "Mary-Jo" is "mary jo", but not "MaryJo".
- A feed that has already been on air since midnight has no `opening` that day. One that went off
  air at midnight exactly does have one.
- If a feed spills past midnight after the last day that's listed, `closing` and `last before`
  don't hold there, since the rest of that day is unknown.
- An input file can't be a link to a file outside the week's folder.
- Overlapping programmes, two gaps at one time on a feed, and a gap where no programme starts or
  ends are mistakes. The first mistake stops the run, and nothing is written.
- Every gap that's listed is planned, even if they span more than seven days.
- A cell of the playout list that a spreadsheet would run as a formula gets a ' before it.
