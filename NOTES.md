# Notes

## Open questions about the spec
- **Is bedtime an hour later on the later feed?** We say no. Bedtime is a time on the viewer's
  clock, so the two feeds have different last programmes before it.
- **Is a programme that runs past bedtime "the last one before bedtime"?** We say no, and nor is
  the one before it. That evening the phrase isn't used, since either could mislead.
- **What is "tomorrow" just after midnight?** We say the next calendar date on that feed.
- **Who chooses a gap's voice?** We say the producer, since announcers work to a rota.
- **Which wins, reuse or variety?** Variety for a few hours on one feed, and reuse otherwise.

## Rules that must always hold
1. Children are never told anything that isn't true on their feed, on that date.
2. A link never runs over its gap, at the pace of the voice that reads it.
3. Every gap gets exactly one recording, or is listed as unfilled.
4. No gap is left unfilled if there's something true to say that fits.
5. Nobody records a line that's never played, or records the same words twice.
6. A recording's name never comes to mean other words, and scripts are never overwritten.

## Other rules
